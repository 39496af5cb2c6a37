import random
import ./samples { document, response }

// An entry that went out in batch 1.
fn sent() -> Entry {
  var entry = Entry(document("a"))
  entry.send(1)
  entry
}

test "a response settles a document that was sent" {
  expect Entry(document("a")).standing() == :queued
  var entry = sent()
  expect entry.standing() == :unanswered

  is_accepted = each(true, false)
  entry.hear(response("a", 1, if is_accepted { :authorized } else { :rejected }))
  expect entry.standing() == if is_accepted { :authorized } else { :rejected }
}

test "nothing undoes an authorization" {
  var entry = queried()
  entry.hear(response("a", 1, :authorized))
  before = copy entry
  entry.hear(response("a", 1, each(responses.Verdict.all), query: 1))
  expect entry == before
}

test "a response about another batch is refused" {
  var entry = sent()
  expect entry.hear(response("a", 2, :authorized)) fails :never_sent
}

// An entry that went out in batch 1, and has been queried twice.
fn queried() -> Entry {
  var entry = sent()
  entry.ask(1)
  entry.ask(2)
  entry
}

test "only the answer to a query that was made can say that a document was lost" {
  var entry = queried()
  expect entry.hear(response("a", 1, :not_received)) fails :needs_query
  expect entry.hear(response("a", 1, :not_received, query: 3)) fails :never_queried
  entry.hear(response("a", 1, :not_received, query: each(1, 2)))
  expect entry.standing() == :queued
}

test "the answer to the later query wins, whichever arrives first" {
  (earlier, later, standing) = each(
    (responses.Verdict.not_received, responses.Verdict.processing, Standing.unanswered),
    (:processing, :not_received, :queued),
    (:not_received, :rejected, :rejected),
    (:processing, :rejected, :rejected),
  )

  var entry = queried()
  answers = [response("a", 1, earlier, query: 1), response("a", 1, later, query: 2)]
  first = each(0, 1)
  entry.hear(answers[first])
  entry.hear(answers[1 - first])
  expect entry.standing() == standing
}

test "once a document is sent again, only an authorization in the earlier batch settles it" {
  var entry = queried()
  entry.hear(response("a", 1, :not_received, query: 1))
  entry.send(2)

  verdict = each(responses.Verdict.all)
  entry.hear(response("a", 1, verdict, query: 2))
  expect entry.standing() == if verdict is :authorized { :authorized } else { :unanswered }
}

test "a rejected document isn't queued again by a query that doesn't find it" {
  var entry = queried()
  entry.hear(response("a", 1, :rejected))
  entry.hear(response("a", 1, :not_received, query: 2))
  expect entry.standing() == :rejected
}

test "a rejection counts even if a query that didn't find the document is heard first" {
  var entry = queried()
  entry.hear(response("a", 1, :not_received, query: each(1, 2)))
  entry.hear(response("a", 1, :rejected, query: 1))
  expect entry.standing() == :rejected

  entry.hear(response("a", 1, :authorized))
  expect entry.is_disputed()
}

fn revision(number: Ordinal) -> Document {
  Document { ..document("a"), revision: number, content: "revision {number}" }
}

test "a higher revision queues a rejected document, and old input can't take that back" {
  var entry = sent()
  entry.hear(response("a", 1, :rejected))
  entry.revise(document("a"))
  expect entry.standing() == :rejected
  expect entry.revise(revision(1)) fails :conflict

  entry.revise(revision(2))
  entry.revise(document("a"))
  entry.hear(response("a", 1, :rejected))
  expect entry.standing() == :queued and entry.document == revision(2)
}

test "a document that the service has, or may have, can't be revised" {
  var entry = sent()
  expect entry.revise(revision(2)) fails :outcome_unknown
  entry.hear(response("a", 1, :authorized))
  expect entry.revise(revision(2)) fails :already_authorized
}

// An entry that was given up as lost in batch 1, and rejected in batch 2. Then batch 1's
// authorization turned up.
fn disputed() -> Entry {
  var entry = queried()
  entry.hear(response("a", 1, :not_received, query: 1))
  entry.send(2)
  entry.ask(1)
  entry.hear(response("a", 2, :rejected))
  entry.hear(response("a", 1, :authorized))
  entry
}

test "a late authorization leaves a later rejection standing, and has it queried" {
  var entry = disputed()
  expect entry.standing() == :rejected and entry.batch_to_query() == 2
  expect entry.revise(revision(2)) fails :outcome_unknown

  // This query was made before the dispute began.
  entry.hear(response("a", 2, :rejected, query: 1))
  expect entry.is_disputed()
}

test "a new query settles a dispute" {
  (verdict, standing, is_disputed) = each<(responses.Verdict, Standing, Bool)>(
    (:authorized, :authorized, false),
    (:rejected, :rejected, false),
    (:not_received, :rejected, false),
    (:processing, :rejected, true),
  )

  var entry = disputed()
  entry.ask(2)
  entry.hear(response("a", 1, :authorized))  // Hearing it again doesn't void the query.
  entry.hear(response("a", 2, verdict, query: 2))
  expect entry.standing() == standing and entry.is_disputed() == is_disputed
}

test "within one batch, an authorization overturns a rejection unless it's the earlier answer" {
  var entry = queried()
  entry.hear(response("a", 1, :rejected, query: 1))
  query = each(0, 1, 2)
  entry.hear(response("a", 1, :authorized, query))
  expect entry.standing() == if query == 0 { :rejected } else { :authorized }
}

// An entry that was rejected and revised. Then an earlier authorization turned up.
fn revised_and_disputed(is_sent_again: Bool) -> Entry {
  var entry = queried()
  entry.hear(response("a", 1, :rejected, query: 1))
  entry.revise(revision(2))
  if is_sent_again {
    entry.send(2)
    entry.ask(1)
  }

  entry.hear(response("a", 1, :authorized))
  entry
}

test "a late authorization holds a revision back, until a new query settles it" {
  var entry = revised_and_disputed(is_sent_again: false)
  expect entry.standing() == :rejected and entry.batch_to_query() == 1
  entry.ask(3)

  (verdict, standing) = each<(responses.Verdict, Standing)>(
    (:authorized, :authorized),
    (:rejected, :queued),
    (:not_received, :queued),
    (:processing, :rejected),
  )

  entry.hear(response("a", 1, verdict, query: 3))
  expect entry.standing() == standing
  if verdict is :authorized {
    expect entry.authorization?.revision == 1
  } else {
    expect entry.document == revision(2)
  }
}

test "a disputed document isn't sent again on the answer to a query from before the dispute" {
  var entry = revised_and_disputed(is_sent_again: true)
  expect entry.standing() == :unanswered
  entry.hear(response("a", 2, :not_received, query: 1))
  expect entry.standing() == :rejected and entry.batch_to_query() == 2
  expect entry.rejection() is some((sent, "rejected in 1")) and sent.batch == 1

  entry.ask(2)
  entry.hear(response("a", 2, :not_received, query: 2))
  expect entry.standing() == :queued
}

test "a not_received doesn't settle a dispute in an open batch, if a later query found it first" {
  var entry = revised_and_disputed(is_sent_again: true)
  for query in 2..=3 { entry.ask(query) }
  entry.hear(response("a", 2, :processing, query: 3))
  entry.hear(response("a", 2, :not_received, query: 2))
  expect entry.standing() == :unanswered and entry.is_disputed()
}

test "an authorized document's content is dropped, and a different one is still noticed" {
  var entry = sent()
  entry.hear(response("a", 1, :authorized))
  expect entry.document.content == ""
  entry.revise(document("a"))
  expect entry.revise(revision(1)) fails :conflict
  expect entry.revise(document("a", due: 1)) fails :conflict
}

// An entry that was given up as lost on the first of its two queries, and then withdrawn.
fn lost_and_withdrawn() -> Entry {
  var entry = queried()
  entry.hear(response("a", 1, :not_received, query: 1))
  entry.withdraw()
  entry
}

test "only a higher revision brings back a withdrawn document" {
  var entry = Entry(revision(2))
  if each(false, true) {
    entry.send(1)
    entry.hear(response("a", 1, :rejected))
  }

  entry.withdraw()
  before = copy entry
  entry.withdraw()
  for number in 1..=2 { entry.revise(revision(number)) }
  expect entry.revise(Document { ..revision(2), content: "other" }) fails :conflict
  expect entry == before and entry.is_withdrawn and not entry.is_to_send()

  entry.revise(revision(3))
  expect entry.is_to_send()
}

test "a document that the service has, or may have, can't be withdrawn" {
  var entry = each(queried(), disputed())
  expect entry.withdraw() fails :withdrawing_in_doubt
  entry.hear(response("a", entry.attempts.size, :authorized, query: 1))
  expect entry.withdraw() fails :withdrawing_authorized
  expect not entry.is_withdrawn
}

test "an authorization still counts once the document is withdrawn" {
  var entry = lost_and_withdrawn()
  entry.hear(response("a", 1, :authorized))
  expect entry.standing() == :authorized and not entry.is_withdrawn
}

test "a withdrawn document that's in doubt again is queried, and stays withdrawn" {
  var entry = lost_and_withdrawn()
  if each(false, true) {
    entry.hear(response("a", 1, :processing, query: 2))
  } else {
    entry.hear(response("a", 1, :rejected, query: 2))
    entry.hear(response("a", 1, :authorized))
  }

  expect entry.batch_to_query() == 1
  entry.withdraw()
  expect entry.revise(revision(2)) fails :outcome_unknown

  entry.ask(3)
  entry.hear(response("a", 1, :not_received, query: 3))
  expect entry.is_withdrawn and not entry.is_in_doubt() and not entry.is_to_send()
}

// Sends, queries, revises or withdraws the document, or gives it any answer to any of its requests.
// It returns the response if it was taken.
fn Entry.take_any_step(edit self, edit rng: random.Rng) -> Response? {
  if @attempts.is_empty() or (@is_to_send() and rng.below(2) == 0) {
    @send(@attempts.size + 1)
    return none
  }

  if rng.below(8) == 0 {
    @withdraw() catch _ {}
  }

  match rng.below(4) {
    0 => if @is_in_doubt() { @ask(@attempts[@attempts.size - 1].last_query + 1) }
    1 => @revise(revision(@document.revision + 1)) catch _ {}
    else => {
      about = @attempts[rng.below(@attempts.size)]
      verdict = responses.Verdict.all[rng.below(4)]
      said = response("a", about.batch, verdict, rng.below(about.last_query + 1))
      @hear(said) catch _ { return none }
      return said
    }
  }

  none
}

test "a response that was heard before changes nothing, whatever has happened since" (seed: u64) {
  var rng = random.new(seed)
  for _ in 0..20 {
    var entry = Entry(document("a")), heard = List<Response>()
    for _ in 0..40 {
      if entry.take_any_step(edit rng) is some(said) { heard.push(said) }
      for said in heard {
        var again = copy entry
        again.hear(said)
        expect again == entry
      }
    }
  }
}

test "a late authorization keeps the credit that it got when it was first heard" {
  var entry = queried()
  entry.hear(response("a", 1, :rejected, query: 2))
  entry.revise(revision(2))
  late = response("a", 1, :authorized, query: 1)
  is_before_batch = each(false, true)
  if is_before_batch {
    entry.hear(late)
    entry.ask(3)
    entry.hear(response("a", 1, :rejected, query: 3))
  }

  entry.send(2)
  entry.hear(late)
  expect entry.standing() == :unanswered and entry.is_disputed() == not is_before_batch

  entry.hear(response("a", 2, :authorized))
  expect entry.reported_revisions().size == if is_before_batch { 2 } else { 1 }
}

test "a rejection that follows the authorization still decides what a query is credited to" {
  var entry = queried()
  entry.hear(response("a", 1, :not_received, query: 1))
  entry.revise(revision(2))
  entry.send(2)
  entry.hear(response("a", 2, :authorized))

  // The second of these contradicts the authorization, and is dropped.
  for batch in 1..=2 { entry.hear(response("a", batch, :rejected)) }
  entry.hear(response("a", 1, :authorized, query: 2))
  expect not entry.is_authorized_in_older_revision()
}
