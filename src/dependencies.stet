// Which documents are holding up which. Dependencies may form a cycle, or name a missing document.
import graph { Graph }
import json { Json }
import ./documents { Id, Issuer, Kind, Ordinal }
import ./outbox { Outbox }

// A rejected document that others are waiting for.
pub data Blocker {
  document: Id,
  issuer: Issuer?,
  kind: Kind,
  revision: Ordinal,
  batch: Ordinal,
  reason: Text,
  disputed: Bool,
  earliest_deadline: Moment,  // of the documents that it blocks
  blocks: List<Id>,           // directly or not, by deadline
}

pub Blocker is Json

// Has a node for each position in the outbox's entries, and an edge from each document that isn't
// authorized to each one that's to be sent and depends on it.
fn holding_up(outbox: Outbox) -> Graph {
  needs = Graph.filled_by(outbox.entries.size, (edit edges, position) => {
    entry = outbox.entries.value_at(position)
    if not entry.is_to_send() { return }
    for id in entry.document.depends_on {
      if outbox.entries.position(id) is some(needed) and not outbox.is_authorized(id) {
        edges.add(needed)
      }
    }
  })

  needs.reversed()
}

fn deadline_at(outbox: Outbox, position: Int) -> Moment {
  outbox.entries.value_at(position).document.deadline
}

// For each entry, the earliest deadline among it and all that's waiting for it, however indirectly.
// So an invoice that's due next week goes first if its cancellation is due in an hour.
pub fn urgencies(outbox: Outbox) -> List<Moment> {
  claim result.size == outbox.entries.size

  positions = List.filled_by(outbox.entries.size, position => position)
  by_deadline = positions.sorted_by(position => deadline_at(outbox, position))

  // allow(slow-guard): it's one more pass over a list that has just been sorted
  holding_up(outbox).first_goal(by_deadline).map(rank => {
    deadline_at(outbox, by_deadline[rank else panic("every node reaches itself")])
  })
}

// The rejections that are blocking other documents, the most urgent first.
pub fn blockers(outbox: Outbox) -> List<Blocker> {
  claim every blocker in result { is_as_rejected(blocker, outbox) }

  edges = holding_up(outbox)
  var found = List<Blocker>(), is_marked = List.filled(outbox.entries.size, false)
  for position in 0..outbox.entries.size {
    invariant every blocker in found { is_as_rejected(blocker, outbox) }

    entry = outbox.entries.value_at(position)
    if entry.standing() is not :rejected or entry.is_withdrawn { continue }
    if edges.successors(position).is_empty() { continue }

    // Sharing the marks keeps each search as cheap as what it finds.
    reached = edges.mark_reached(edit is_marked, [position], (_, _) => true)
    for node in reached { is_marked[node] = false }
    blocked = reached[1..].sorted_by(node => (deadline_at(outbox, node), node))

    (sent, reason) = entry.rejection() else panic("a rejected document has a rejection")
    found.push(Blocker {
      document: entry.document.id,
      issuer: entry.document.issuer,
      kind: entry.document.kind,
      revision: sent.revision,
      batch: sent.batch,
      reason,
      disputed: entry.is_disputed(),
      earliest_deadline: deadline_at(outbox, blocked[0]),
      blocks: blocked.map(node => outbox.entries.key_at(node)),
    })
  }

  found.sorted_by(blocker => blocker.earliest_deadline)
}

// Whether it gives what the service last rejected, even if the document has been revised since, and
// the document isn't withdrawn.
spec fn is_as_rejected(blocker: Blocker, outbox: Outbox) -> Bool {
  outbox.entries.get(blocker.document) is some(entry)
    and entry.standing() is :rejected
    and not entry.is_withdrawn
    and entry.is_latest_rejection(blocker.batch, blocker.revision, blocker.reason)
    and blocker.issuer == entry.document.issuer
    and blocker.kind == entry.document.kind
    and blocker.disputed == entry.is_disputed()
}

// The documents that depend on themselves by way of others. Only a revision can free them.
pub fn on_cycles(outbox: Outbox) -> List<Id> {
  var ids = List<Id>()
  for position, cycle in holding_up(outbox).cycles() {
    if cycle is not none { ids.push(outbox.entries.key_at(position)) }
  }

  ids
}

// The ids that are needed, and that the outbox hasn't been given.
pub fn needed_but_missing(outbox: Outbox) -> List<Id> {
  needed_where(outbox, id => not outbox.entries.has(id))
}

// The documents that are needed, and are withdrawn.
pub fn needed_but_withdrawn(outbox: Outbox) -> List<Id> {
  needed_where(outbox, id => outbox.entries.get(id)?.is_withdrawn == true)
}

// Some of the ids that the documents to be sent depend on, in the order of their first mention.
fn needed_where(outbox: Outbox, is_wanted: fn(Id) -> Bool) -> List<Id> {
  var ids = Set<Id>()
  for _, entry in outbox.entries {
    if entry.is_to_send() { ids.extend(entry.document.depends_on.filter(is_wanted)) }
  }

  ids.keys()
}
