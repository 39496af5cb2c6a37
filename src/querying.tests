import ./samples { document, minute, outbox_of, response }

// The sender has had a and b in batch 1 since minute 100, and c in batch 2 since minute 103.
fn waiting() -> Outbox {
  var outbox = outbox_of([document("a"), document("b"), document("c")])
  _ = outbox.make_batch(["a", "b"], minute(100))
  outbox.note_taken([], minute(100))
  _ = outbox.make_batch(["c"], minute(103))
  outbox.note_taken([], minute(103))
  outbox
}

// Returns the queries that are due after five minutes, each as its batch, its number and its ids.
// The sender takes them at once.
fn asked(edit outbox: Outbox, at: Int) -> Text {
  queries = query_due(edit outbox, 5m, minute(at))
  outbox.note_taken([], minute(at))
  queries.map(made => "{made.batch}.{made.query} {made.documents.join(" ")}").join(", ")
}

test "each wait brings a new query, for the documents that are still unanswered" {
  var outbox = waiting()
  expect asked(edit outbox, 104) == ""
  expect asked(edit outbox, 105) == "1.1 a b"
  expect asked(edit outbox, 109) == "2.1 c"

  outbox.hear(response("a", 1, :authorized, query: 1))
  outbox.hear(response("b", 1, :processing, query: 1))
  outbox.hear(response("c", 2, :not_received, query: 1))
  expect asked(edit outbox, 200) == "1.2 b"
}

test "a clock that was set back a little delays a query, and one that was far ahead doesn't" {
  var outbox = waiting()
  expect asked(edit outbox, 99) == ""
  expect asked(edit outbox, 1) == "1.1 a b, 2.1 c"
}

test "a disputed rejection is queried, and a plain one isn't" {
  var outbox = waiting()
  expect asked(edit outbox, 105) == "1.1 a b"
  for id in ["a", "b"] { outbox.hear(response(id, 1, :rejected, query: 1)) }
  outbox.hear(response("b", 1, :authorized))
  expect asked(edit outbox, 110) == "1.2 b, 2.1 c"
}
