import ./samples { document, minute, outbox_of, response }

// Packs batches of two, and returns their ids, as in "a b, c".
fn packed(edit outbox: Outbox, max_open: Size? = none) -> Text {
  batches = pack(edit outbox, Limits { batch_size: 2, max_open }, minute(50))
  batches.map(batch => batch.documents.map(sent => sent.id).join(" ")).join(", ")
}

test "the earliest deadline goes first, even if it has passed, and ties go by arrival" {
  var outbox = outbox_of([
    document("far", 4_000_000_000),
    document("z", 70),
    document("a", 70),
    document("late", 10),
    document("soon", 60),
  ])

  expect packed(edit outbox) == "late soon, z a, far"
  expect packed(edit outbox) == ""
}

test "a document waits until all of its dependencies are authorized" {
  var outbox = outbox_of([document("return", 1, ["a", "b"]), document("a")])
  expect packed(edit outbox) == "a"
  outbox.hear(response("a", 1, :authorized))
  expect packed(edit outbox) == ""

  outbox.add(document("b"))
  expect packed(edit outbox) == "b"
  is_accepted = each(true, false)
  outbox.hear(response("b", 2, if is_accepted { :authorized } else { :rejected }))
  expect packed(edit outbox) == if is_accepted { "return" } else { "" }
}

test "a batch counts against the limit until its last document is answered" {
  var outbox = outbox_of([document("a"), document("b"), document("c")])
  expect packed(edit outbox, max_open: 0) == ""
  expect packed(edit outbox, max_open: 1) == "a b"
  outbox.hear(response("a", 1, :rejected))
  expect packed(edit outbox, max_open: 1) == ""

  outbox.add(document("urgent", 1))
  outbox.hear(response("b", 1, :authorized))
  expect packed(edit outbox, max_open: 1) == "urgent c"
}

test "a document is as urgent as anything that's waiting for it" {
  var outbox = outbox_of([
    document("other", 70),
    document("cancellation", 60, ["correction"]),
    document("correction", 900, ["invoice"]),
    document("invoice", 800),
    document("first", 55),
  ])

  expect packed(edit outbox) == "first invoice, other"
}

test "documents that depend on each other wait, and don't stop the rest" {
  var outbox = outbox_of([document("a", 1, ["b"]), document("b", 2, ["a", "c"]), document("c")])
  expect packed(edit outbox) == "c"
  outbox.hear(response("c", 1, :authorized))
  expect packed(edit outbox) == ""
}
