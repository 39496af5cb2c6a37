// Chooses which batches to ask about.
import ./documents { Id, Ordinal }
import ./outbox { Outbox }
import ./requests { Query }
import ./rules

// Makes a query for each batch that still has a document in doubt, `wait` after its latest request.
pub fn query_due(edit outbox: Outbox, wait: Duration, now: Moment) -> List<Query> {
  claim outbox.batches.size == (old outbox).batches.size
  claim every id, _ in outbox.entries { (old outbox).entries.has(id) }
  claim every id, before in (old outbox).entries {
    outbox.entries.get(id) is some(after)
      and rules.keeps_answers(before, after)
      and after.attempts.size == before.attempts.size
      and after.document == before.document
  }

  var in_doubt = Map<Ordinal, List<Id>>()
  for id, entry in outbox.entries {
    if entry.batch_to_query() is some(batch) { in_doubt.get_or_insert(batch, []).push(id) }
  }

  var queries = List<Query>()
  for batch in in_doubt.keys().sorted() {
    if is_due(outbox.batches[batch - 1].last_request_at, wait, now) {
      queries.push(outbox.query(batch, in_doubt[batch], now))
    }
  }

  queries
}

// A request that's dated far ahead was made under a wrong clock, and mustn't wait for that date.
fn is_due(requested_at: Moment, wait: Duration, now: Moment) -> Bool {
  now - requested_at >= wait or requested_at - now >= wait
}
