// Gives runs any answers at all, in any order: late, contradictory, repeated or to requests that
// were never made. It checks just which of them count, and what's shown of them.
//
// No real service would say all of this, so there's no truth to compare with, and a document may
// never be authorized. truthful_service.tests checks those things.
import random
import ../documents { Document, Id }
import ../packing
import ../responses { Response, Verdict }
import ../runs { Input }
import ../samples { document, outbox_of }
import ./history { History, Request, Run, request_of }
import ./shown { check_named, row }

const ids: List<Id> = ["a", "b"]

// An authorization that isn't late ends a document's story, so most are made late.
fn any_response(past: History, edit rng: random.Rng) -> Response? {
  verdict = Verdict.all[rng.below(4)]
  is_late = verdict is :authorized and rng.below(8) > 0
  choices = if is_late {
    past.requests.filter(asked => past.is_overruled(asked))
  } else {
    copy past.requests.last_items(if rng.below(4) == 0 { 20 } else { 5 })
  }

  var asked = try rng.choice(choices)
  if rng.below(6) == 0 { asked = stray(asked, edit rng) }
  Request { id, batch, query } = asked
  detail = if rng.below(2) == 0 { "" } else { "{rng.below(1000)}" }
  Response { document: id, batch, query, outcome: verdict, detail }
}

// Something like this request, which may never have been made.
fn stray(near: Request, edit rng: random.Rng) -> Request {
  Request {
    id: ids[rng.below(ids.size)],
    batch: near.batch + rng.below(4) / 3,
    query: rng.below(near.query + 3),
  }
}

fn any_input(past: History, edit rng: random.Rng) -> Input {
  var documents = List<Document>(), responses = List<Response>(), withdrawals = List<Id>()
  for id, entry in past.outbox.entries {
    revision = entry.document.revision + 1
    if rng.below(4) == 0 { documents.push(Document { ..document(id), revision }) }
    if rng.below(8) == 0 { withdrawals.push(id) }
  }

  for _ in 0..rng.below(4) {
    if any_response(past, edit rng) is some(said) { responses.push(said) }
  }

  limits = packing.Limits { batch_size: 2, max_open: if rng.below(3) == 0 { 0 } else { none } }
  Input { documents, responses, withdrawals, limits, query_after: 0s }
}

fn for_each_run(seed: u64, check: fn(Run)) {
  var rng = random.new(seed)
  for _ in 0..10 {
    var past = History { outbox: outbox_of(ids.map(id => document(id))) }
    for _ in 0..30 {
      run = past.run(any_input(past, edit rng))
      check(run)
      past = run.after
    }
  }
}

// The same run, with just some of its responses.
fn with_only(run: Run, is_kept: fn(Response) -> Bool) -> Run {
  run.before.run(Input { ..run.input, responses: run.input.responses.filter(is_kept) })
}

// Whether it's a `not_received`, and a later query about its batch has said `processing`.
fn is_outdated(past: History, said: Response) -> Bool {
  said.outcome is :not_received and past.answers(said.document, :processing)
    .any(other => { other.batch == said.batch and other.query > said.query })
}

test "a not_received changes nothing once a later query has said processing" (seed: u64) {
  for_each_run(seed, run => {
    without = with_only(run, said => not is_outdated(run.after, said))
    expect run.output.files() == without.output.files()
    expect run.after.outbox == without.after.outbox
  })
}

test "a rejection or any other not_received ends a dispute, if its query came after it" (
  seed: u64,
) {
  for_each_run(seed, run => {
    for id, entry in run.before.outbox.entries {
      // An authorization could end the dispute too, or start it afresh.
      if not entry.is_disputed() { continue }
      if run.input.responses.any(said => said.document == id and said.outcome is :authorized) {
        continue
      }

      latest = entry.attempts[entry.attempts.size - 1]
      is_settled = run.input.responses.any(said => {
        said.document == id
          and said.batch == latest.batch
          and latest.disputed_after is some(query)
          and said.query > query
          and said.outcome is :rejected | :not_received
          and run.before.counts(said)
          and not is_outdated(run.after, said)
      })

      expect run.after.outbox.entries[id].is_disputed() == not is_settled
    }
  })
}

test "a response counts just if its request named the document, and any other is refused" (
  seed: u64,
) {
  for_each_run(seed, run => {
    without = with_only(run, said => run.before.counts(said))
    expect not without.output.refusals.any(line => line.starts_with("the response"))
    expect run.output.refusals.size - without.output.refusals.size
      == run.input.responses.size - without.input.responses.size
    expect run.after.outbox == without.after.outbox
  })
}

// Whether `status` showed the document as withdrawn before the run, and as authorized after it.
fn ends_withdrawal(run: Run, id: Id) -> Bool {
  row(run.before.outbox, id).standing == "withdrawn"
    and row(run.after.outbox, id).standing == "authorized"
}

test "a document that's authorized while withdrawn is named by that run, and marked for good" (
  seed: u64,
) {
  for_each_run(seed, run => {
    ended = ids.filter(id => ends_withdrawal(run, id))
    check_named(run.after.outbox, run.output, "authorized though withdrawn", ended)
    for id in ids {
      expect row(run.after.outbox, id).was_withdrawn
        == (ended.has(id) or row(run.before.outbox, id).was_withdrawn)
    }
  })
}

test "status gives the batch and the revisions that the authorizations are credited to" (
  seed: u64,
) {
  for_each_run(seed, run => run.after.check_credits())
}

test "a run names just the documents that gain a remark about their revisions" (seed: u64) {
  for_each_run(seed, run => run.check_older_revisions())
}

// Of the answers that have a detail, that of the latest request. A tie goes to the first.
fn best_detail(answers: [Response]) -> Text? {
  full = answers.filter(said => not said.detail.is_empty())
  full.sorted_by(said => (-said.batch, -said.query)).first()?.detail
}

test "status has a protocol number if any was given for the revision, and it never changes" (
  seed: u64,
) {
  for_each_run(seed, run => {
    for id, granted in run.after.granted {
      protocol = row(run.before.outbox, id).detail
      if run.before.granted.has(id) and not protocol.is_empty() {
        expect row(run.after.outbox, id).detail == protocol
        continue
      }

      given = run.after.answers(id, :authorized).filter(said => {
        run.after.credits[request_of(said)].revision == granted.revision
      })

      in_this_run = given.filter(said => run.input.responses.has(said))
      expect row(run.after.outbox, id).detail
        == (best_detail(in_this_run) else best_detail(given) else "")
    }
  })
}

test "status has the latest reason that was given about the rejected batch" (seed: u64) {
  for_each_run(seed, run => {
    for id, entry in run.after.outbox.entries {
      if entry.standing() is not :rejected or entry.is_withdrawn { continue }
      rejections = run.after.answers(id, :rejected)
      latest = rejections.map(said => said.batch).max()
      expect row(run.after.outbox, id).detail
        == (best_detail(rejections.filter(said => said.batch == latest)) else "")
    }
  })
}

test "giving a run all that was heard before changes nothing" (seed: u64) {
  for_each_run(seed, run => {
    again = run.after.run(Input { ..run.input, responses: run.after.heard })
    quiet = run.after.run(Input { ..run.input, responses: [] })
    expect again.after.outbox == quiet.after.outbox
  })
}
