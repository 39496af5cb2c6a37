// Which documents are holding up which. Dependencies may form a cycle, or name a missing document.
import graph { Graph }
import ./outbox { Outbox }

// Has a node for each position in the outbox's entries, and an edge from each document that isn't
// authorized to each queued one that depends on it.
fn holding_up(outbox: Outbox) -> Graph {
  needs = Graph.filled_by(outbox.entries.size, (edit edges, position) => {
    entry = outbox.entries.value_at(position)
    if entry.standing() is not :queued { return }
    for id in entry.document.depends_on {
      if outbox.entries.position(id) is some(needed) and not outbox.is_authorized(id) {
        edges.add(needed)
      }
    }
  })

  needs.reversed()
}

fn deadline_at(outbox: Outbox, position: Int) -> Moment {
  outbox.entries.value_at(position).document.deadline
}

// For each entry, the earliest deadline among it and all that's waiting for it, however indirectly.
// So an invoice that's due next week goes first if its cancellation is due in an hour.
pub fn urgencies(outbox: Outbox) -> List<Moment> {
  positions = List.filled_by(outbox.entries.size, position => position)
  by_deadline = positions.sorted_by(position => deadline_at(outbox, position))
  holding_up(outbox).first_goal(by_deadline).map(rank => {
    deadline_at(outbox, by_deadline[rank else panic("every node reaches itself")])
  })
}
