import random
import ./samples { document, minute, outbox_of, response }
import ./responses

test "a blocker lists all that's waiting for it, and a rejection that blocks nothing is left out" {
  var outbox = outbox_of([
    document("a"),
    document("b"),
    document("alone", 1),
    document("both", 80, ["a", "b", "a"]),
    document("behind", 70, ["both"]),
    document("urgent", 60, ["b"]),
  ])

  _ = outbox.open_batch(["a", "b", "alone"], minute(0))
  expect blockers(outbox) == []
  for id in ["a", "b", "alone"] { outbox.hear(response(id, 1, :rejected)) }
  expect blockers(outbox).map(found => "{found.document}: {found.blocks.join(" ")}")
    == ["b: urgent behind both", "a: behind both"]

  outbox.add(documents.Document { ..document("b"), revision: 2 })
  expect blockers(outbox).map(found => found.document) == ["a"]
}

test "cycles and missing dependencies are found, until a revision removes them" {
  var outbox = outbox_of([
    document("a", 1, ["b", "gone"]),
    document("b", 1, ["a"]),
    document("behind", 1, ["b", "gone"]),
  ])

  expect on_cycles(outbox) == ["a", "b"] and missing(outbox) == ["gone"]
  for id in ["a", "behind"] {
    outbox.add(documents.Document { ..document(id), revision: 2 })
  }

  expect on_cycles(outbox) == [] and missing(outbox) == []
}

const ids: List<Id> = ["a", "b", "c", "d", "e", "f", "missing"]

// Six documents in any standings, with few deadlines, and dependencies that may form cycles.
fn tangled_outbox(seed: u64) -> Outbox {
  var rng = random.new(seed), outbox = Outbox()
  for id in ids[..6] {
    var needs = List<Id>()
    for other in ids {
      if other != id and rng.below(5) == 0 { needs.push(other) }
    }

    outbox.add(document(id, rng.below(4), needs))
  }

  for _ in 0..rng.below(8) {
    id = ids[rng.below(6)]
    if not outbox.is_ready(id) { continue }
    batch = outbox.open_batch([id], minute(0))
    outbox.hear(response(id, batch.batch, responses.Verdict.all[rng.below(3)]))
  }

  outbox
}

// The plain way to find all that's waiting for a document, however indirectly, in arrival order.
fn waiting_for(outbox: Outbox, id: Id) -> List<Id> {
  if outbox.is_authorized(id) { return [] }
  var found = List<Id>()
  for _ in 0..outbox.entries.size {
    found = outbox.entries.keys().filter(other => {
      entry = outbox.entries[other]
      entry.standing() is :queued
        and entry.document.depends_on.any(needed => needed == id or found.has(needed))
    })
  }

  found
}

test "urgencies, blockers and cycles agree with a plain search" (seed: u64) {
  outbox = tangled_outbox(seed)
  var earliest = List<Moment>(), cyclic = List<Id>(), blocking = List<(Id, Moment, List<Id>)>()
  for id, entry in outbox.entries {
    behind = waiting_for(outbox, id).sorted_by(other => outbox.entries[other].document.deadline)
    first_due = behind.first().map(other => outbox.entries[other].document.deadline)
    earliest.push(min(entry.document.deadline, first_due else entry.document.deadline))
    if behind.has(id) { cyclic.push(id) }
    if entry.standing() is :rejected and first_due is some(due) { blocking.push((id, due, behind)) }
  }

  expect urgencies(outbox) == earliest
  expect on_cycles(outbox) == cyclic
  expect blockers(outbox).map(found => (found.document, found.earliest_deadline, found.blocks))
    == blocking.sorted_by(found => found.1)
}
