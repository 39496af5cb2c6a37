// Chooses which documents go in which batch.
import ./dependencies
import ./documents { Id, Ordinal }
import ./outbox { Outbox }
import ./requests { Batch }

pub data Limits {
  batch_size: Ordinal,
  max_open: Size? = none,  // how many batches may be unanswered at once
}

// Packs the documents that are ready into new batches, the most urgent first.
pub fn pack(edit outbox: Outbox, limits: Limits, now: Moment) -> List<Batch> {
  claim every batch in result { 1 <= batch.documents.size <= limits.batch_size }

  // Nothing that's ready is held back, except by the limit on open batches.
  claim if limits.max_open is none {
    every id, _ in (old outbox).entries {
      if (old outbox).is_ready(id) { outbox.entries.get(id)?.open_batch() is not none }
    }
  }

  // An entry is left alone, or else it was ready and is sent once.
  claim every id, _ in outbox.entries { (old outbox).entries.has(id) }
  claim every id, before in (old outbox).entries {
    outbox.entries.get(id) is some(after)
      and (after == before
        or ((old outbox).is_ready(id)
          and after.open_batch() is some(batch)
          and after.is_after_sending(before, batch)))
  }

  already_open = outbox.open_batches().size
  queue = ready_by_urgency(outbox)
  var batches = List<Batch>(), start = 0
  while start < queue.size {
    invariant 0 <= start <= queue.size
    invariant every i in start..queue.size { outbox.is_ready(queue[i]) }
    invariant every i in 0..start { outbox.entries.get(queue[i])?.open_batch() is not none }
    invariant every id, before in (old outbox).entries {
      outbox.entries.get(id) is some(after)
        and (after == before
          or ((old outbox).is_ready(id)
            and after.open_batch() is some(batch)
            and after.is_after_sending(before, batch)))
    }

    if limits.max_open is some(most) and already_open + batches.size >= most { break }
    end = start + min(limits.batch_size, queue.size - start)
    batches.push(outbox.open_batch(queue[start..end], now))
    start = end
  }

  batches
}

// Documents that are equally urgent stay in the order of their arrival.
fn ready_by_urgency(outbox: Outbox) -> List<Id> {
  claim every id in result { outbox.is_ready(id) }
  claim every id, _ in outbox.entries {
    if outbox.is_ready(id) { result.has(id) }
  }

  claim result.all_distinct(id => id)

  ready = outbox.entries.keys().filter(id => outbox.is_ready(id))
  urgencies = dependencies.urgencies(outbox)
  ready.sorted_by(id => urgencies[outbox.entries.position(id) else panic("it's one of the keys")])
}
