import ./samples { document, minute, outbox_of, response }

test "a blocker lists all that's waiting for it, and a rejection that blocks nothing is left out" {
  var outbox = outbox_of([
    document("a"),
    document("b"),
    document("alone", 1),
    document("both", 80, ["a", "b", "a"]),
    document("behind", 70, ["both"]),
    document("urgent", 60, ["b"]),
  ])

  _ = outbox.open_batch(["a", "b", "alone"], minute(0))
  expect blockers(outbox) == []
  for id in ["a", "b", "alone"] { outbox.hear(response(id, 1, :rejected)) }
  expect blockers(outbox).map(found => "{found.document}: {found.blocks.join(" ")}")
    == ["b: urgent behind both", "a: behind both"]

  outbox.add(documents.Document { ..document("b"), revision: 2 })
  expect blockers(outbox).map(found => found.document) == ["a"]
}

test "cycles and missing dependencies are found, until a revision removes them" {
  var outbox = outbox_of([
    document("a", 1, ["b", "gone"]),
    document("b", 1, ["a"]),
    document("behind", 1, ["b", "gone"]),
  ])

  expect on_cycles(outbox) == ["a", "b"] and missing(outbox) == ["gone"]
  for id in ["a", "behind"] {
    outbox.add(documents.Document { ..document(id), revision: 2 })
  }

  expect on_cycles(outbox) == [] and missing(outbox) == []
}
