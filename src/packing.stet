// Chooses which documents go in which batch.
import ./documents { Id, Ordinal }
import ./outbox { Outbox }
import ./requests { Batch }

pub data Limits {
  batch_size: Ordinal,
  max_open: Size? = none,  // how many batches may be unanswered at once
}

// Packs the documents that are ready into new batches, the most urgent first.
pub fn pack(edit outbox: Outbox, limits: Limits, now: Moment) -> List<Batch> {
  already_open = outbox.open_batches().size
  queue = ready_by_urgency(outbox)
  var batches = List<Batch>()
  for ids in queue.chunks(limits.batch_size) {
    if limits.max_open is some(most) and already_open + batches.size >= most { break }
    batches.push(outbox.open_batch(ids, now))
  }

  batches
}

// Documents that are equally urgent stay in the order of their arrival.
fn ready_by_urgency(outbox: Outbox) -> List<Id> {
  ready = outbox.entries.keys().filter(id => outbox.is_ready(id))
  ready.sorted_by(id => outbox.entries[id].document.deadline)
}
