// Gives runs any answers at all, in any order, and keeps a plain record of what was asked and said.
// What each run does and shows is checked against that record.
import random
import ./documents { Document, Id }
import ./outbox { Outbox }
import ./packing
import ./reports
import ./responses { Response, Verdict }
import ./runs { Input, Output }
import ./samples { document, minute, outbox_of }

const ids: List<Id> = ["a", "b"]

// One document's part of a batch or a query.
data Request { id: Id, batch: Int, query: Size }

data Sending { id: Id, batch: Int, revision: Int }

type History {
  outbox: Outbox,
  requests: List<Request> = [],
  sendings: List<Sending> = [],
  heard: List<Response> = [],
  credits: Map<Request, Sending> = Map(),  // for each request that was answered with `authorized`
  granted: Map<Id, Sending> = Map(),       // the credit of the authorization that was taken
}

// A run, and the history on each side of it.
data Run { before: History, input: Input, output: Output, after: History }

fn request_of(said: Response) -> Request {
  Request { id: said.document, batch: said.batch, query: said.query }
}

// Whether the outbox should take it.
fn History.counts(self, said: Response) -> Bool {
  @requests.has(request_of(said)) and (said.outcome is not :not_received or said.query > 0)
}

fn History.answers(self, id: Str, verdict: Verdict) -> List<Response> {
  @heard.filter(said => said.document == id and said.outcome == verdict)
}

fn History.was_rejected(self, id: Str, batch: Int) -> Bool {
  @answers(id, :rejected).any(said => said.batch == batch)
}

// Whether a later request was answered with a rejection.
fn History.is_overruled(self, asked: Request) -> Bool {
  @answers(asked.id, :rejected).any(said => (asked.batch, asked.query) < (said.batch, said.query))
}

// The sending that an `authorized` for this request would mean, if it came now.
fn History.credit(self, asked: Request) -> Sending {
  from_then = @sendings.filter(sent => sent.id == asked.id and sent.batch >= asked.batch)
  if asked.query == 0 { return from_then[0] }
  from_then.first_where(sent => not @was_rejected(sent.id, sent.batch)) else from_then[0]
}

fn History.note(edit self, responses: [Response]) {
  // An authorization is final, so nothing can reject its batch in a later run.
  taken = responses.filter(said => {
    @counts(said)
      and (said.outcome is not :rejected or @granted.get(said.document)?.batch != said.batch)
  })

  @heard += taken.sorted_by(said => said.detail[..])
  granting = taken.filter(said => said.outcome is :authorized).map(said => request_of(said))
  for asked in granting.sorted_by(one => (-one.batch, -one.query)) {
    if not @credits.has(asked) { @credits[asked] = @credit(asked) }
    if not @granted.has(asked.id) and not @is_overruled(asked) {
      @granted[asked.id] = @credits[asked]
    }
  }
}

fn History.run(self, input: Input) -> Run {
  var after = copy self
  output = runs.perform(edit after.outbox, input, [], minute(0))
  after.note(input.responses)
  for batch in output.batches {
    for sent in batch.documents {
      after.requests.push(Request { id: sent.id, batch: batch.batch, query: 0 })
      after.sendings.push(Sending { id: sent.id, batch: batch.batch, revision: sent.revision })
    }
  }

  for query in output.queries {
    for id in query.documents {
      after.requests.push(Request { id, batch: query.batch, query: query.query })
    }
  }

  Run { before: self, input, output, after }
}

// An authorization that isn't late ends a document's story, so most are made late.
fn History.any_response(self, edit rng: random.Rng) -> Response? {
  verdict = Verdict.all[rng.below(4)]
  is_late = verdict is :authorized and rng.below(8) > 0
  choices = if is_late {
    @requests.filter(asked => @is_overruled(asked))
  } else {
    copy @requests.last_items(if rng.below(4) == 0 { 20 } else { 5 })
  }

  var asked = try rng.choice(choices)
  if rng.below(6) == 0 { asked = stray(asked, edit rng) }
  Request { id, batch, query } = asked
  detail = if rng.below(2) == 0 { "" } else { "{rng.below(1000)}" }
  Response { document: id, batch, query, outcome: verdict, detail }
}

// Something like this request, which may never have been made.
fn stray(near: Request, edit rng: random.Rng) -> Request {
  Request {
    id: ids[rng.below(ids.size)],
    batch: near.batch + rng.below(4) / 3,
    query: rng.below(near.query + 3),
  }
}

fn History.any_input(self, edit rng: random.Rng) -> Input {
  var documents = List<Document>(), responses = List<Response>(), withdrawals = List<Id>()
  for id, entry in @outbox.entries {
    revision = entry.document.revision + 1
    if rng.below(4) == 0 { documents.push(Document { ..document(id), revision }) }
    if rng.below(8) == 0 { withdrawals.push(id) }
  }

  for _ in 0..rng.below(4) {
    if @any_response(edit rng) is some(said) { responses.push(said) }
  }

  limits = packing.Limits { batch_size: 2, max_open: if rng.below(3) == 0 { 0 } else { none } }
  Input { documents, responses, withdrawals, limits, query_after: 0s }
}

fn for_each_run(seed: u64, check: fn(Run)) {
  var rng = random.new(seed)
  for _ in 0..10 {
    var history = History { outbox: outbox_of(ids.map(id => document(id))) }
    for _ in 0..30 {
      run = history.run(history.any_input(edit rng))
      check(run)
      history = run.after
    }
  }
}

// The same run, with just some of its responses.
fn Run.with_only(self, is_kept: fn(Response) -> Bool) -> Run {
  @before.run(Input { ..@input, responses: @input.responses.filter(is_kept) })
}

// Whether it's a `not_received`, and a later query about its batch has said `processing`.
fn History.is_outdated(self, said: Response) -> Bool {
  said.outcome is :not_received and @answers(said.document, :processing)
    .any(other => { other.batch == said.batch and other.query > said.query })
}

test "a not_received changes nothing once a later query has said processing" (seed: u64) {
  for_each_run(seed, run => {
    without = run.with_only(said => not run.after.is_outdated(said))
    expect run.output.files() == without.output.files()
    expect run.after.outbox == without.after.outbox
  })
}

test "a rejection or any other not_received ends a dispute, if its query came after it" (
  seed: u64,
) {
  for_each_run(seed, run => {
    for id, entry in run.before.outbox.entries {
      // An authorization could end the dispute too, or start it afresh.
      if not entry.is_disputed() { continue }
      if run.input.responses.any(said => said.document == id and said.outcome is :authorized) {
        continue
      }

      latest = entry.attempts[entry.attempts.size - 1]
      is_settled = run.input.responses.any(said => {
        said.document == id
          and said.batch == latest.batch
          and latest.disputed_after is some(query)
          and said.query > query
          and said.outcome is :rejected | :not_received
          and run.before.counts(said)
          and not run.after.is_outdated(said)
      })

      expect run.after.outbox.entries[id].is_disputed() == not is_settled
    }
  })
}

test "a response counts just if its request named the document, and any other is refused" (
  seed: u64,
) {
  for_each_run(seed, run => {
    without = run.with_only(said => run.before.counts(said))
    expect not without.output.refusals.any(line => line.starts_with("the response"))
    expect run.output.refusals.size - without.output.refusals.size
      == run.input.responses.size - without.input.responses.size
    expect run.after.outbox == without.after.outbox
  })
}

// The last column of the document's row in `status`, if it starts with a batch.
fn History.detail(self, id: Id) -> Text {
  (_, rest) = reports.status(@outbox, [id]).cut_text("batch ")
  if rest is some(text) { "batch {text.trim()}" } else { "" }
}

// Whether `status` showed the document as withdrawn before the run, and as authorized after it.
fn Run.ends_withdrawal(self, id: Id) -> Bool {
  reports.status(@before.outbox, [id]).ends_with("withdrawn\n")
    and reports.status(@after.outbox, [id]).contains("  authorized  ")
}

test "a document that's authorized while withdrawn is named by that run, and marked for good" (
  seed: u64,
) {
  for_each_run(seed, run => {
    ended = ids.filter(id => run.ends_withdrawal(id))
    (_, rest) = reports.summary(run.after.outbox, run.output, 0).cut_text("though withdrawn: ")
    expect (rest else "").cut('\n').0 == ended.join(", ")
    for id in ids {
      expect run.after.detail(id).ends_with(" (was withdrawn)")
        == (ended.has(id) or run.before.detail(id).ends_with(" (was withdrawn)"))
    }
  })
}

// What `status` should say about an authorized document's revisions.
fn History.expected_remark(self, granted: Sending) -> Text {
  credited = @credits.values().filter(sent => sent.id == granted.id)
  revisions = Set.of(credited.map(sent => sent.revision)).keys().sorted().map(one => "{one}")
  latest = @outbox.entries[granted.id].document.revision
  if revisions.size > 1 {
    "revisions {revisions.join(" and ")} were each reported as authorized"
  } else if granted.revision < latest {
    "for revision {granted.revision}, and not {latest}"
  } else {
    ""
  }
}

test "status gives the batch and the revisions that the authorizations are credited to" (
  seed: u64,
) {
  for_each_run(seed, run => {
    for id in ids {
      expect run.after.outbox.is_authorized(id) == run.after.granted.has(id)
      granted = run.after.granted.get(id) else continue
      detail = run.after.detail(id)
      (start, remark) = detail.trim_suffix(" (was withdrawn)").cut_text(" (")
      expect start.cut(':').0 == "batch {granted.batch}"
      expect (remark else "").trim_suffix(")") == run.after.expected_remark(granted)
    }
  })
}

// The protocol number or the reason that `status` shows, if any.
fn History.shown_detail(self, id: Id) -> Text {
  @detail(id).cut_text(" (").0.cut_text(": ").1 else ""
}

// Of the answers that have a detail, that of the latest request. A tie goes to the first.
fn best_detail(answers: [Response]) -> Text? {
  full = answers.filter(said => not said.detail.is_empty())
  full.sorted_by(said => (-said.batch, -said.query)).first()?.detail
}

test "status has a protocol number if any was given for the revision, and it never changes" (
  seed: u64,
) {
  for_each_run(seed, run => {
    for id, granted in run.after.granted {
      shown = run.before.shown_detail(id)
      if run.before.granted.has(id) and not shown.is_empty() {
        expect run.after.shown_detail(id) == shown
        continue
      }

      given = run.after.answers(id, :authorized).filter(said => {
        run.after.credits[request_of(said)].revision == granted.revision
      })

      in_this_run = given.filter(said => run.input.responses.has(said))
      expect run.after.shown_detail(id)
        == (best_detail(in_this_run) else best_detail(given) else "")
    }
  })
}

test "status has the latest reason that was given about the rejected batch" (seed: u64) {
  for_each_run(seed, run => {
    for id, entry in run.after.outbox.entries {
      if entry.standing() is not :rejected or entry.is_withdrawn { continue }
      rejections = run.after.answers(id, :rejected)
      latest = rejections.map(said => said.batch).max()
      expect run.after.shown_detail(id)
        == (best_detail(rejections.filter(said => said.batch == latest)) else "")
    }
  })
}

test "giving a run all that was heard before changes nothing" (seed: u64) {
  for_each_run(seed, run => {
    again = run.after.run(Input { ..run.input, responses: run.after.heard })
    quiet = run.after.run(Input { ..run.input, responses: [] })
    expect again.after.outbox == quiet.after.outbox
  })
}
