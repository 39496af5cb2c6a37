import ./samples { document, response }

// An entry that went out in batch 1.
fn sent() -> Entry {
  var entry = Entry(document("a"))
  entry.send(1)
  entry
}

test "a response settles a document that was sent" {
  expect Entry(document("a")).standing() == :queued
  var entry = sent()
  expect entry.standing() == :unanswered

  is_accepted = each(true, false)
  entry.hear(response("a", 1, if is_accepted { :authorized } else { :rejected }))
  expect entry.standing() == if is_accepted { :authorized } else { :rejected }
}

test "nothing undoes an authorization" {
  var entry = sent()
  entry.hear(response("a", 1, :authorized))
  before = copy entry
  entry.hear(response("a", 1, each(responses.Verdict.all)))
  expect entry == before
}

test "a response about another batch is refused" {
  var entry = sent()
  expect entry.hear(response("a", 2, :authorized)) fails :never_sent
}
