// Chooses which batches to ask about.
import ./documents { Id, Ordinal }
import ./outbox { Outbox }
import ./requests { Query }
import ./rules

// Makes a query for each batch that still has a document in doubt, `wait` after the sender took its
// requests.
pub fn query_due(edit outbox: Outbox, wait: Duration, now: Moment) -> List<Query> {
  claim outbox.batches.size == (old outbox).batches.size
  claim every id, _ in outbox.entries { (old outbox).entries.has(id) }
  claim every i, record in (old outbox).batches {
    outbox.batches[i].query_count >= record.query_count
  }

  claim is_queried(old outbox, outbox, result)

  // A batch is queried only when its wait is over, and the next wait hasn't started yet.
  claim every query in result {
    (old outbox).batches.get(query.batch - 1) is some(record)
      and rules.is_over(record.taken_at, wait, now)
  }

  claim every i, record in (old outbox).batches {
    outbox.batches[i].taken_at
      == if result.any(query => query.batch == i + 1) { none } else { record.taken_at }
  }

  // Once the wait is over, no document in doubt goes without a query.
  claim every id, entry in (old outbox).entries {
    if entry.batch_to_query() is some(batch)
        and (old outbox).batches.get(batch - 1) is some(record)
        and rules.is_over(record.taken_at, wait, now) {
      any query in result { query.batch == batch and query.documents.has(id) }
    }
  }

  in_doubt = documents_in_doubt(outbox)
  batches = in_doubt.keys().sorted()
  var queries = List<Query>()
  for at, batch in batches {
    invariant outbox.batches.size == (old outbox).batches.size
    invariant is_queried(old outbox, outbox, queries)
    invariant every query in queries { batches[..at].has(query.batch) }
    invariant every i, record in (old outbox).batches {
      batches[..at].has(i + 1) or outbox.batches[i] == record
    }

    invariant every id, entry in (old outbox).entries {
      outbox.entries.get(id)?.batch_to_query() == entry.batch_to_query()
    }

    invariant every done in batches[..at] {
      if (old outbox).batches.get(done - 1) is some(record)
          and rules.is_over(record.taken_at, wait, now) {
        any query in queries { query.batch == done and query.documents == in_doubt[done] }
      }
    }

    if outbox.batches[batch - 1].taken_at is some(taken_at) and is_due(taken_at, wait, now) {
      queries.push(outbox.query(batch, in_doubt[batch], now))
    }
  }

  queries
}

// Whether `after` is `before` with these queries made, at most one about each batch.
pub spec fn is_queried(before: Outbox, after: Outbox, queries: [Query]) -> Bool {
  queries.all_distinct(query => query.batch)
    and (every query in queries {
      after.knows_query(query)
        and before.batches.get(query.batch - 1)?.query_count == query.query - 1
    })
    and every id, was in before.entries {
      after.entries.get(id) is some(entry)
        and (entry == was or any query in queries {
          query.documents.has(id)
            and was.batch_to_query() == query.batch
            and entry.is_after_asking(was, query.query)
        })
    }
}

// The documents whose outcome is in doubt, by the batch to ask about.
fn documents_in_doubt(outbox: Outbox) -> Map<Ordinal, List<Id>> {
  claim every batch, ids in result {
    every id in ids { outbox.entries.get(id)?.batch_to_query() == batch }
  }

  claim every id, entry in outbox.entries {
    if entry.batch_to_query() is some(batch) { result.get(batch) is some(ids) and ids.has(id) }
  }

  var in_doubt = Map<Ordinal, List<Id>>()
  for id, entry in outbox.entries {
    if entry.batch_to_query() is some(batch) { in_doubt.get_or_insert(batch, []).push(id) }
  }

  in_doubt
}

// A time that's far ahead came from a wrong clock, and the query mustn't wait for that date.
fn is_due(taken_at: Moment, wait: Duration, now: Moment) -> Bool {
  now - taken_at >= wait or taken_at - now >= wait
}
