// Runs the outbox against a tax service whose requests and responses are lost, delayed, reordered
// and repeated. The rules are checked from outside, by what went in and what came out.
import random
import ./documents { Id, Issuer, Kind }
import ./intake
import ./reports
import ./responses { Verdict }
import ./samples { document, minute, outbox_of, response }

const ids: List<Id> = ["a", "b", "c", "d", "e", "f"]

const issuers: List<Issuer?> = [none, "acme", "beta"]

// One document's part of a batch or a query.
data Question { id: Id, batch: Int, query: Size }

type World {
  rng: random.Rng,
  outbox: Outbox = Outbox(),
  clock: Int = 0,
  is_mixed: Bool = false,  // whether the documents have several issuers and kinds
  has_withdrawals: Bool = false,
  questions: List<Question> = [],          // on their way to the service
  verdicts: Map<Id, Verdict> = Map(),      // the service's own records
  answers: List<Response> = [],            // all that the service has said
  heard: List<Response> = [],              // what the outbox has been given of that
  last_sent: Map<Id, (Int, Int)> = Map(),  // the batch and the revision
  batch_issuers: List<Issuer?> = [],       // as in each batch's file
  withdrawn: Map<Id, Int> = Map(),         // the latest revision whose withdrawal wasn't refused
}

// Depends only on earlier ids, so that every document can be authorized in the end.
fn World.draft(edit self, index: Int) -> Document {
  var needs = List<Id>()
  for id in ids[..index] {
    if @rng.below(4) == 0 { needs.push(id) }
  }

  revision = (@outbox.entries.get(ids[index])?.document.revision else 0) + 1
  drafted = Document { ..document(ids[index], @rng.below(5), needs), revision }
  if not @is_mixed { return drafted }
  Document { ..drafted, issuer: issuers[@rng.below(3)], kind: Kind.all[@rng.below(4)] }
}

// The named issuer in whose batch the document last went, if any.
fn World.bound_issuer(self, id: Str) -> Issuer? {
  (batch, _) = try @last_sent.get(id)
  @batch_issuers[batch - 1]
}

// The service decides on a batch's document as told, unless it has authorized it already.
fn World.serve(edit self, question: Question, decision: Verdict) {
  Question { id, batch, query } = question
  if query == 0 and @verdicts.get(id) != :authorized { @verdicts[id] = decision }
  if query > 0 and @verdicts.get(id) == :processing { @verdicts[id] = decision }
  @answers.push(response(id, batch, @verdicts.get(id) else :not_received, query))
}

fn World.has_heard(self, id: Str, verdict: Verdict, batch: Int? = none) -> Bool {
  @heard.any(said => {
    said.document == id and said.outcome == verdict and (batch is none or said.batch == batch)
  })
}

// The earliest deadline of a document and of all that's queued behind it.
fn urgency(outbox: Outbox, id: Str) -> Moment {
  var earliest = outbox.entries[id].document.deadline
  for other, entry in outbox.entries {
    if entry.standing() is :queued
        and not entry.is_withdrawn
        and entry.document.depends_on.any(needed => needed == id) {
      earliest = min(earliest, urgency(outbox, other))
    }
  }

  earliest
}

fn World.check_sending(self, sent: Document) {
  expect sent.depends_on.all(needed => @has_heard(needed, :authorized))
  expect sent.revision > (@withdrawn.get(sent.id) else 0)
  if @bound_issuer(sent.id) is some(issuer) { expect sent.issuer == issuer }
  (batch, revision) = @last_sent.get(sent.id) else return
  expect @has_heard(sent.id, :not_received, batch)
    or (@has_heard(sent.id, :rejected, batch) and sent.revision > revision)
}

// The documents that have a remark about revisions in `status`, by arrival.
fn remarked(outbox: Outbox) -> List<Id> {
  outbox.entries.keys().filter(id => reports.status(outbox, [id]).contains("revision"))
}

// Expects the summary to name just the documents that have gained such a remark.
fn World.check_summary(self, output: Output, remarked_before: [Id]) {
  gained = remarked(@outbox).filter(id => not remarked_before.has(id))
  (_, rest) = reports.summary(@outbox, output, 0).cut_text("authorized in an older revision: ")
  more = if gained.size == 6 { " and 1 more" } else { "" }
  expect (rest else "").cut('\n').0 == gained.first_items(5).join(", ") + more
}

// Expects each withdrawal to be made unless the service may have the document, and then to last.
// Returns the refusals that are to be expected.
fn World.check_withdrawals(edit self, withdrawals: [Id]) -> List<Text> {
  var refusals = List<Text>()
  for id in withdrawals {
    entry = @outbox.entries.get(id) else {
      refusals.push(intake.withdrawal_refusal_line(id, :unknown_document))
      continue
    }

    if entry.standing() is :authorized {
      refusals.push(intake.withdrawal_refusal_line(id, :withdrawing_authorized))
    } else if not entry.is_in_doubt() {
      @withdrawn[id] = entry.document.revision
    } else if @withdrawn.get(id) != entry.document.revision {
      refusals.push(intake.withdrawal_refusal_line(id, :withdrawing_in_doubt))
    }
  }

  for id, entry in @outbox.entries {
    expect reports.status(@outbox, [id]).ends_with("withdrawn\n")
      == (@withdrawn.get(id) == entry.document.revision and entry.standing() is not :authorized)
  }

  refusals
}

fn World.run(edit self, given: List<Document>, responses: List<Response>, max_open: Size?) {
  var withdrawals = List<Id>()
  if @has_withdrawals and @rng.below(3) == 0 { withdrawals.push(ids[@rng.below(ids.size)]) }

  @clock += 3
  @heard.extend(responses)
  limits = packing.Limits { batch_size: 2, max_open }
  input = Input { documents: given, responses, withdrawals, limits, query_after: 5m }
  remarked_before = remarked(@outbox)
  output = perform(edit @outbox, input, [], minute(@clock))
  @check_summary(output, remarked_before)
  moved = given.filter(one => @bound_issuer(one.id) is some(issuer) and one.issuer != issuer)
  expect output.refusals.filter(refusal => not refusal.contains("can't be revised"))
    == moved.map(one => intake.refusal_line(one.id, :other_issuer))
      + @check_withdrawals(withdrawals)

  var urgencies = List<Moment>()
  for batch in output.batches {
    expect 1 <= batch.documents.size <= 2
    @batch_issuers.push(batch.issuer)
    for sent in batch.documents {
      expect sent.issuer == batch.issuer
      expect (batch.address is :invoices) == (sent.kind is :invoice | :return_note)
      @check_sending(sent)
      @last_sent[sent.id] = (batch.batch, sent.revision)
      @questions.push(Question { id: sent.id, batch: batch.batch, query: 0 })
      urgencies.push(urgency(@outbox, sent.id))
    }
  }

  for query in output.queries {
    expect query.issuer == @batch_issuers[query.batch - 1]
    for id in query.documents {
      expect @last_sent[id].0 == query.batch
      @questions.push(Question { id, batch: query.batch, query: query.query })
    }
  }

  // Where every document can share a batch, none overtakes a more urgent one.
  expect @is_mixed or urgencies.is_sorted()
  for id, entry in @outbox.entries {
    if @outbox.is_ready(id) {
      expect max_open is not none
      expect @is_mixed or urgencies.all(sent => sent <= urgency(@outbox, id))
      expect output.batches.all(batch => {
        urgency(@outbox, batch.documents[0].id) <= urgency(@outbox, id)
      })
    }

    if entry.standing() is :authorized { expect @verdicts.get(id) == :authorized }
    if @has_heard(id, :authorized) {
      expect entry.standing() is :authorized or entry.is_disputed()
    }
  }

  // Running again with the same files sends nothing.
  var again = copy @outbox
  expect perform(edit again, input, [], minute(@clock)).files() == []
}

fn World.take_troubled_step(edit self) {
  match @rng.below(8) {
    0 => @run([@draft(@rng.below(ids.size))], [], none)
    1 | 2 | 3 => {
      var arrived = List<Response>()
      for _ in 0..@rng.below(4) {
        if @rng.choice(@answers.last_items(12)) is some(answer) { arrived.push(answer) }
      }

      @run([], arrived, if @rng.below(2) == 0 { none } else { @rng.below(3) })
    }
    else => if not @questions.is_empty() {
      question = @questions.remove(@rng.below(@questions.size))
      is_lost = @rng.below(4) == 0
      if not is_lost { @serve(question, Verdict.all[@rng.below(3)]) }
    }
  }
}

// The service authorizes all that it's sent, and the provider mends whatever was rejected or
// withdrawn.
fn World.take_calm_step(edit self) {
  seen = @answers.size
  for question in replace(edit @questions, []) { @serve(question, :authorized) }
  var given = List<Document>()
  for index, id in ids {
    entry = @outbox.entries.get(id)
    if entry?.standing() is none | some(:rejected) or entry?.is_withdrawn == true {
      drafted = @draft(index)
      given.push(Document { ..drafted, issuer: @bound_issuer(id) else drafted.issuer })
    }
  }

  @run(given, copy @answers[seen..], none)
}

test "the rules hold through any outage, and everything is authorized after it" (seed: u64) {
  for is_mixed in [false, true] {
    var world = World { rng: random.new(seed), is_mixed }
    for _ in 0..120 { world.take_troubled_step() }
    for _ in 0..30 { world.take_calm_step() }
    expect ids.all(id => world.outbox.is_authorized(id))
  }
}

test "no withdrawn revision is sent through any outage, and a higher one is sent after it" (
  seed: u64,
) {
  var world = World { rng: random.new(seed), is_mixed: true, has_withdrawals: true }
  for _ in 0..200 { world.take_troubled_step() }
  world.has_withdrawals = false
  for _ in 0..30 { world.take_calm_step() }
  expect ids.all(id => world.outbox.is_authorized(id))
}

test "status names each older revision that the service has said is authorized" (seed: u64) {
  var world = World { rng: random.new(seed) }
  for _ in 0..200 { world.take_troubled_step() }
  world.run([], world.answers, none)

  for said in world.answers {
    entry = world.outbox.entries[said.document]
    if said.outcome is not :authorized or entry.standing() is not :authorized { continue }
    sent = entry.attempts.first_where(one => one.batch == said.batch) else panic("it was sent")
    if sent.revision == entry.document.revision { continue }

    // Such an answer may be credited to a later batch, which histories.tests checks.
    if said.query > 0 and sent.outcome is :rejected(_) { continue }
    (_, remark) = reports.status(world.outbox, [said.document]).cut('(')
    expect (remark else "").replace(",", "").words().has("{sent.revision}")
  }
}

// Returns the outbox after a run that's given just these responses, and sends nothing.
fn after_run(take outbox: Outbox, heard: List<Response>) -> Outbox {
  limits = packing.Limits { batch_size: 2, max_open: 0 }
  _ = perform(
    edit outbox,
    Input { documents: [], responses: heard, limits, query_after: 1h },
    [],
    minute(0),
  )
  outbox
}

// The document "a" was given up as lost in batch 1, and is unanswered in batch 2. Each batch has
// been queried twice.
fn sent_twice() -> Outbox {
  var outbox = outbox_of([document("a")])
  for batch in 1..=2 {
    if batch == 2 { outbox.hear(response("a", 1, :not_received, query: 1)) }
    _ = outbox.make_batch(["a"], minute(0))
    for _ in 0..2 { _ = outbox.query(batch, ["a"], minute(0)) }
  }

  outbox
}

// Each request that was made in `sent_twice`, as its batch and its query, the earliest first.
const requests_made: List<(Int, Size)> = [(1, 0), (1, 1), (1, 2), (2, 0), (2, 1), (2, 2)]

test "of a run's authorization and rejection, the answer to the later request stands" {
  for granted_at, (batch, query) in requests_made {
    for refused_at in 3..6 {
      refusal = response("a", 2, :rejected, requests_made[refused_at].1)
      entry =
        after_run(sent_twice(), [response("a", batch, :authorized, query), refusal]).entries["a"]
      if granted_at < refused_at {
        expect entry.standing() == :rejected and entry.is_disputed()
      } else {
        expect entry.standing() == :authorized
      }
    }
  }
}

test "of a run's authorizations, the answer to the latest request is the one that's kept" {
  all = requests_made.map(((batch, query)) => {
    Response { ..response("a", batch, :authorized, query), detail: "{batch}.{query}" }
  })

  for count in 1..=all.size {
    granted = after_run(sent_twice(), copy all[..count]).entries["a"].authorization
    expect granted?.protocol == all[count - 1].detail and granted?.batch == all[count - 1].batch
  }
}

test "the order of a run's responses makes no difference" {
  var all = List<Response>()
  for (batch, query) in requests_made {
    for verdict in Verdict.all {
      for detail in ["x", "y"] {
        all.push(Response { ..response("a", batch, verdict, query), detail })
      }
    }
  }

  outbox = sent_twice()
  for one in all {
    for other in all {
      expect after_run(outbox, [one, other]) == after_run(outbox, [other, one])
    }
  }
}

test "a late authorization's protocol number is kept, for a confirmation that has none" {
  late = Response { ..response("a", 1, :authorized), detail: "135" }
  disputed = after_run(sent_twice(), [late, response("a", 2, :rejected)])
  bare = Response { ..response("a", 2, :authorized, query: 2), detail: "" }
  expect after_run(disputed, [bare]).entries["a"].authorization?.protocol == "135"

  newer = Response { ..bare, query: 1, detail: "136" }
  expect after_run(disputed, [bare, newer]).entries["a"].authorization?.protocol == "136"
}
