import random
import ./samples { document, minute, outbox_of, response }
import ./responses

test "a blocker lists all that's waiting for it, and a rejection that blocks nothing is left out" {
  var outbox = outbox_of([
    document("a"),
    document("b"),
    document("alone", 1),
    document("both", 80, ["a", "b", "a"]),
    document("behind", 70, ["both"]),
    document("urgent", 60, ["b"]),
  ])

  _ = outbox.make_batch(["a", "b", "alone"], minute(0))
  expect blockers(outbox) == []
  for id in ["a", "b", "alone"] { outbox.hear(response(id, 1, :rejected)) }
  expect blockers(outbox).map(found => "{found.document}: {found.blocks.join(" ")}")
    == ["b: urgent behind both", "a: behind both"]

  outbox.add(documents.Document { ..document("b"), revision: 2 })
  expect blockers(outbox).map(found => found.document) == ["a"]
}

test "cycles and missing dependencies are found, until a revision removes them" {
  var outbox = outbox_of([
    document("a", 1, ["b", "gone"]),
    document("b", 1, ["a"]),
    document("behind", 1, ["b", "gone"]),
  ])

  expect on_cycles(outbox) == ["a", "b"] and needed_but_missing(outbox) == ["gone"]
  for id in ["a", "behind"] {
    outbox.add(documents.Document { ..document(id), revision: 2 })
  }

  expect on_cycles(outbox) == [] and needed_but_missing(outbox) == []
}

test "a withdrawn document neither blocks nor is blocked, and no urgency goes by way of it" {
  var outbox = outbox_of([document("a", 90), document("b", 80, ["a"]), document("c", 70, ["b"])])
  _ = outbox.make_batch(["a"], minute(0))
  outbox.hear(response("a", 1, :rejected))

  (id, due, blocked, needed) = each<(Id, List<Int>, List<Id>, List<Id>)>(
    ("a", [70, 70, 70], [], ["a"]),
    ("b", [90, 70, 70], [], ["b"]),
    ("c", [80, 80, 70], ["b"], []),
  )

  outbox.withdraw(id)
  expect urgencies(outbox) == due.map(count => minute(count))
  expect blockers(outbox).flat_map(found => found.blocks) == blocked
  expect needed_but_withdrawn(outbox) == needed
}

test "a withdrawn document needs nothing, and is on no cycle" {
  var outbox = outbox_of([document("a", 1, ["b", "gone"]), document("b", 1, ["a"])])
  outbox.withdraw("a")
  expect on_cycles(outbox) == []
    and needed_but_missing(outbox) == []
    and needed_but_withdrawn(outbox) == ["a"]
  outbox.withdraw("b")
  expect needed_but_withdrawn(outbox) == []
}

const ids: List<Id> = ["a", "b", "c", "d", "e", "f", "missing"]

// Six documents in any standings, with few deadlines, and dependencies that may form cycles.
fn tangled_outbox(seed: u64) -> Outbox {
  var rng = random.new(seed), outbox = Outbox()
  for id in ids[..6] {
    var needs = List<Id>()
    for other in ids {
      if other != id and rng.below(5) == 0 { needs.push(other) }
    }

    outbox.add(document(id, rng.below(4), needs))
  }

  for _ in 0..rng.below(8) {
    id = ids[rng.below(6)]
    if not outbox.is_ready(id) { continue }
    batch = outbox.make_batch([id], minute(0))
    outbox.hear(response(id, batch.batch, responses.Verdict.all[rng.below(3)]))
  }

  outbox
}

// The plain way to find all that's waiting for a document, however indirectly, in arrival order.
fn waiting_for(outbox: Outbox, id: Id) -> List<Id> {
  if outbox.is_authorized(id) { return [] }
  var found = List<Id>()
  for _ in 0..outbox.entries.size {
    found = outbox.entries.keys().filter(other => {
      entry = outbox.entries[other]
      entry.standing() is :queued
        and not entry.is_withdrawn
        and entry.document.depends_on.any(needed => needed == id or found.has(needed))
    })
  }

  found
}

test "urgencies, blockers and cycles agree with a plain search" (seed: u64) {
  var outbox = tangled_outbox(seed)
  for id in each<List<Id>>([], ["a"], ["b", "c"]) {
    outbox.withdraw(id) catch _ {}
  }

  var earliest = List<Moment>(), cyclic = List<Id>(), blocking = List<(Id, Moment, List<Id>)>()
  for id, entry in outbox.entries {
    behind = waiting_for(outbox, id).sorted_by(other => outbox.entries[other].document.deadline)
    first_due = behind.first().map(other => outbox.entries[other].document.deadline)
    earliest.push(min(entry.document.deadline, first_due else entry.document.deadline))
    if behind.has(id) { cyclic.push(id) }
    if entry.standing() is :rejected and not entry.is_withdrawn and first_due is some(due) {
      blocking.push((id, due, behind))
    }
  }

  expect urgencies(outbox) == earliest
  expect on_cycles(outbox) == cyclic
  expect blockers(outbox).map(found => (found.document, found.earliest_deadline, found.blocks))
    == blocking.sorted_by(found => found.1)
}
