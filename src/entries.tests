import ./samples { document, response }

// An entry that went out in batch 1.
fn sent() -> Entry {
  var entry = Entry(document("a"))
  entry.send(1)
  entry
}

test "a response settles a document that was sent" {
  expect Entry(document("a")).standing() == :queued
  var entry = sent()
  expect entry.standing() == :unanswered

  is_accepted = each(true, false)
  entry.hear(response("a", 1, if is_accepted { :authorized } else { :rejected }))
  expect entry.standing() == if is_accepted { :authorized } else { :rejected }
}

test "nothing undoes an authorization" {
  var entry = queried()
  entry.hear(response("a", 1, :authorized))
  before = copy entry
  entry.hear(response("a", 1, each(responses.Verdict.all), query: 1))
  expect entry == before
}

test "a response about another batch is refused" {
  var entry = sent()
  expect entry.hear(response("a", 2, :authorized)) fails :never_sent
}

// An entry that went out in batch 1, and has been queried twice.
fn queried() -> Entry {
  var entry = sent()
  entry.ask(1)
  entry.ask(2)
  entry
}

test "only the answer to a query that was made can say that a document was lost" {
  var entry = queried()
  expect entry.hear(response("a", 1, :not_received)) fails :needs_query
  expect entry.hear(response("a", 1, :not_received, query: 3)) fails :never_queried
  entry.hear(response("a", 1, :not_received, query: each(1, 2)))
  expect entry.standing() == :queued
}

test "the answer to the later query wins, whichever arrives first" {
  (earlier, later, standing) = each(
    (responses.Verdict.not_received, responses.Verdict.processing, Standing.unanswered),
    (:processing, :not_received, :queued),
    (:not_received, :rejected, :rejected),
    (:processing, :rejected, :rejected),
  )

  var entry = queried()
  answers = [response("a", 1, earlier, query: 1), response("a", 1, later, query: 2)]
  first = each(0, 1)
  entry.hear(answers[first])
  entry.hear(answers[1 - first])
  expect entry.standing() == standing
}

test "once a document is sent again, only an authorization counts from the earlier batch" {
  var entry = queried()
  entry.hear(response("a", 1, :not_received, query: 1))
  entry.send(2)

  verdict = each(responses.Verdict.all)
  entry.hear(response("a", 1, verdict, query: 2))
  expect entry.standing() == if verdict is :authorized { :authorized } else { :unanswered }
}

test "a rejected document isn't queued again by a query that doesn't find it" {
  var entry = queried()
  entry.hear(response("a", 1, :rejected))
  entry.hear(response("a", 1, :not_received, query: 2))
  expect entry.standing() == :rejected
}

fn revision(number: Ordinal) -> Document {
  Document { ..document("a"), revision: number, content: "revision {number}" }
}

test "a higher revision queues a rejected document, and old input can't take that back" {
  var entry = sent()
  entry.hear(response("a", 1, :rejected))
  entry.revise(document("a"))
  expect entry.standing() == :rejected
  expect entry.revise(revision(1)) fails :conflict

  entry.revise(revision(2))
  entry.revise(document("a"))
  entry.hear(response("a", 1, :rejected))
  expect entry.standing() == :queued and entry.document == revision(2)
}

test "a document that the service has, or may have, can't be revised" {
  var entry = sent()
  expect entry.revise(revision(2)) fails :outcome_unknown
  entry.hear(response("a", 1, :authorized))
  expect entry.revise(revision(2)) fails :already_authorized
}
