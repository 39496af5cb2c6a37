// Runs the outbox against a tax service that tells the truth, but whose requests and responses are
// lost, delayed, reordered and repeated. It checks that what's sent is safe, that the outbox agrees
// with the service's own records, and that everything is authorized once the outage ends.
//
// arbitrary_answers.tests has the answers that no truthful service would give.
import random
import ../documents { Document, Id, Issuer, Kind }
import ../intake
import ../outbox { Outbox }
import ../packing
import ../responses { Response, Verdict }
import ../runs { Input }
import ../samples { document, minute, response }
import ./history { History, Request, Run }
import ./shown { row }

const ids: List<Id> = ["a", "b", "c", "d", "e", "f"]

const issuers: List<Issuer?> = [none, "acme", "beta"]

type World {
  rng: random.Rng,
  history: History = History {},
  clock: Int = 0,
  is_mixed: Bool = false,  // whether the documents have several issuers and kinds
  has_withdrawals: Bool = false,
  in_transit: List<Request> = [],      // on their way to the service
  verdicts: Map<Id, Verdict> = Map(),  // the service's own records
  answers: List<Response> = [],        // all that the service has said
  withdrawn: Map<Id, Int> = Map(),     // the latest revision whose withdrawal wasn't refused
}

test "the rules hold through any outage, and everything is authorized after it" (seed: u64) {
  for is_mixed in [false, true] {
    var world = World { rng: random.new(seed), is_mixed }
    for _ in 0..120 { world.take_troubled_step() }
    for _ in 0..30 { world.take_calm_step() }
    expect ids.all(id => world.history.outbox.is_authorized(id))
  }
}

test "no withdrawn revision is sent through any outage, and a higher one is sent after it" (
  seed: u64,
) {
  var world = World { rng: random.new(seed), is_mixed: true, has_withdrawals: true }
  for _ in 0..200 { world.take_troubled_step() }
  world.has_withdrawals = false
  for _ in 0..30 { world.take_calm_step() }
  expect ids.all(id => world.history.outbox.is_authorized(id))
}

test "status names each revision that the service's authorizations are credited to" (seed: u64) {
  var world = World { rng: random.new(seed) }
  for _ in 0..200 { world.take_troubled_step() }
  world.run(world.draw_input([], world.answers))
  world.history.check_credits()
}

// The provider gives a document, some answers arrive, or a request reaches the service or is lost.
fn World.take_troubled_step(edit self) {
  match @rng.below(8) {
    0 => @run(@draw_input([@draft(@rng.below(ids.size))], []))
    1 | 2 | 3 => {
      var arrived = List<Response>()
      for _ in 0..@rng.below(4) {
        if @rng.choice(@answers.last_items(12)) is some(answer) { arrived.push(answer) }
      }

      @run(@draw_input([], arrived, if @rng.below(2) == 0 { none } else { @rng.below(3) }))
    }
    else => if not @in_transit.is_empty() {
      request = @in_transit.remove(@rng.below(@in_transit.size))
      is_lost = @rng.below(4) == 0
      if not is_lost { @serve(request, Verdict.all[@rng.below(3)]) }
    }
  }
}

// The service authorizes all that it's sent, and the provider mends whatever was rejected or
// withdrawn.
fn World.take_calm_step(edit self) {
  seen = @answers.size
  for request in replace(edit @in_transit, []) { @serve(request, :authorized) }
  var given = List<Document>()
  for index, id in ids {
    entry = @history.outbox.entries.get(id)
    if entry?.standing() is none | some(:rejected) or entry?.is_withdrawn == true {
      drafted = @draft(index)
      given.push(Document {
        ..drafted,
        issuer: @history.last_sending(id)?.issuer else drafted.issuer,
      })
    }
  }

  @run(@draw_input(given, copy @answers[seen..]))
}

// Depends only on earlier ids, so that every document can be authorized in the end.
fn World.draft(edit self, index: Int) -> Document {
  var needs = List<Id>()
  for id in ids[..index] {
    if @rng.below(4) == 0 { needs.push(id) }
  }

  revision = (@history.outbox.entries.get(ids[index])?.document.revision else 0) + 1
  drafted = Document { ..document(ids[index], @rng.below(5), needs), revision }
  if not @is_mixed { return drafted }
  Document { ..drafted, issuer: issuers[@rng.below(3)], kind: Kind.all[@rng.below(4)] }
}

// A run's input with these documents and responses, and perhaps a withdrawal.
fn World.draw_input(
  edit self,
  documents: List<Document>,
  responses: List<Response>,
  max_open: Size? = none,
) -> Input {
  var withdrawals = List<Id>()
  if @has_withdrawals and @rng.below(3) == 0 { withdrawals.push(ids[@rng.below(ids.size)]) }
  limits = packing.Limits { batch_size: 2, max_open }
  Input { documents, responses, withdrawals, limits, query_after: 5m }
}

// The service decides on a batch's document as told, unless it has authorized it already.
fn World.serve(edit self, request: Request, decision: Verdict) {
  Request { id, batch, query } = request
  if query == 0 and @verdicts.get(id) != :authorized { @verdicts[id] = decision }
  if query > 0 and @verdicts.get(id) == :processing { @verdicts[id] = decision }
  @answers.push(response(id, batch, @verdicts.get(id) else :not_received, query))
}

// Makes a run three minutes after the last, checks it, and sends its requests on their way.
fn World.run(edit self, input: Input) {
  @clock += 3
  run = @history.run(input, minute(@clock))
  @note_withdrawals(run)
  @check(run)
  @in_transit.extend(run.after.requests[run.before.requests.size..])
  @history = run.after
}

// A withdrawal is made unless the service has the document, or may have it.
fn World.note_withdrawals(edit self, run: Run) {
  for id in run.input.withdrawals {
    entry = run.after.outbox.entries.get(id) else continue
    if entry.standing() is not :authorized and not entry.is_in_doubt() {
      @withdrawn[id] = entry.document.revision
    }
  }
}

fn World.check(self, run: Run) {
  run.check_older_revisions()
  @check_refusals(run)
  @check_withdrawn(run.after.outbox)
  @check_batches(run)
  check_queries(run)
  @check_urgency(run)
  @check_authorizations(run.after)

  // Running again with the same files sends nothing.
  expect run.after.run(run.input, minute(@clock)).output.files() == []
}

// Apart from revisions of what the service may have, just the revisions that leave an issuer and
// the withdrawals that weren't made are refused.
fn World.check_refusals(self, run: Run) {
  moved = run.input.documents.filter(one => {
    run.before.last_sending(one.id)?.issuer is some(issuer) and one.issuer != issuer
  })

  expect run.output.refusals.filter(refusal => not refusal.contains("can't be revised"))
    == moved.map(one => intake.refusal_line(one.id, :other_issuer))
      + run.input.withdrawals.filter_map(id => @withdrawal_refusal(run.after.outbox, id))
}

fn World.withdrawal_refusal(self, outbox: Outbox, id: Id) -> Text? {
  entry = outbox.entries.get(id) else return intake.withdrawal_refusal_line(id, :unknown_document)
  if entry.standing() is :authorized {
    intake.withdrawal_refusal_line(id, :withdrawing_authorized)
  } else if @withdrawn.get(id) != entry.document.revision {
    intake.withdrawal_refusal_line(id, :withdrawing_in_doubt)
  } else {
    none
  }
}

// A withdrawal lasts until the document is revised or authorized.
fn World.check_withdrawn(self, outbox: Outbox) {
  for id, entry in outbox.entries {
    expect (row(outbox, id).standing == "withdrawn")
      == (@withdrawn.get(id) == entry.document.revision and entry.standing() is not :authorized)
  }
}

// Each batch is one call to the service, and no document goes twice in a run.
fn World.check_batches(self, run: Run) {
  var sent_ids = Set<Id>()
  for batch in run.output.batches {
    expect 1 <= batch.documents.size <= 2
    for sent in batch.documents {
      expect sent.issuer == batch.issuer and not sent_ids.has(sent.id)
      expect (batch.address is :invoices) == (sent.kind is :invoice | :return_note)
      @check_sending(run, sent)
      _ = sent_ids.add(sent.id)
    }
  }
}

// A document goes only once its dependencies are authorized, and its last sending was lost, or was
// rejected and has been mended.
fn World.check_sending(self, run: Run, sent: Document) {
  expect sent.depends_on.all(needed => not run.after.answers(needed, :authorized).is_empty())
  expect sent.revision > (@withdrawn.get(sent.id) else 0)

  last = run.before.last_sending(sent.id) else return
  if last.issuer is some(issuer) { expect sent.issuer == issuer }
  expect run.after.has_heard(sent.id, last.batch, :not_received)
    or (run.after.has_heard(sent.id, last.batch, :rejected) and sent.revision > last.revision)
}

// A query is about its documents' latest batch, and has that batch's issuer.
fn check_queries(run: Run) {
  for query in run.output.queries {
    expect not query.documents.is_empty()
    for id in query.documents {
      expect run.after.last_sending(id) is some(last)
        and last.batch == query.batch
        and last.issuer == query.issuer
    }
  }
}

// Only --max-open leaves a ready document behind, and no batch starts with a less urgent one. Where
// every document can share a batch, none at all overtakes a more urgent one.
fn World.check_urgency(self, run: Run) {
  (outbox, batches) = (run.after.outbox, run.output.batches)
  urgencies = batches.flat_map(batch => batch.documents.map(sent => urgency(outbox, sent.id)))
  expect @is_mixed or urgencies.is_sorted()
  for id, _ in outbox.entries {
    if not outbox.is_ready(id) { continue }
    expect run.input.limits.max_open is not none
    expect @is_mixed or urgencies.all(sent => sent <= urgency(outbox, id))
    expect batches.all(batch => urgency(outbox, batch.documents[0].id) <= urgency(outbox, id))
  }
}

// The earliest deadline of a document and of all that's queued behind it.
fn urgency(outbox: Outbox, id: Str) -> Moment {
  var earliest = outbox.entries[id].document.deadline
  for other, entry in outbox.entries {
    if entry.standing() is :queued
        and not entry.is_withdrawn
        and entry.document.depends_on.any(needed => needed == id) {
      earliest = min(earliest, urgency(outbox, other))
    }
  }

  earliest
}

// A document is authorized only if the service has authorized it, and hearing that is never
// ignored.
fn World.check_authorizations(self, after: History) {
  for id, entry in after.outbox.entries {
    if entry.standing() is :authorized { expect @verdicts.get(id) == :authorized }
    if not after.answers(id, :authorized).is_empty() {
      expect entry.standing() is :authorized or entry.is_disputed()
    }
  }
}
