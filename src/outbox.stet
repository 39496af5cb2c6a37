// The outbox as a whole, and every change that a run can make to it. Nothing here uses a port.
import bytes { Bytes }
import ./documents { Document, Id }
import ./entries { Entry, Refusal }

pub type Outbox {
  pub readonly entries: Map<Id, Entry> = Map(),  // in the order of their arrival
}
  claim every id, entry in @entries { entry.document.id == id }

  // No document is ever dropped.
  claim every method {
    every id, _ in old @entries { @entries.has(id) }
  }

pub Outbox is Bytes { is_saved = true }

pub fn Outbox.new() -> Outbox { Outbox {} }

// Takes in a document. Giving the same one again changes nothing, so a run can be repeated.
pub fn Outbox.add(edit self, take document: Document) {
  claim if succeeds { @entries.has((old document).id) }

  if @entries.get(document.id) is some(entry) {
    if entry.document != document { fail Refusal.conflict }
    return
  }

  @entries.put(document.id, Entry(document))
}
