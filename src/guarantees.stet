// What a run guarantees, by subject. `runs.perform` claims each of these, and none of it is built.
//
// `before` and `after` are the outbox at the start and the end of the run. rules.stet has the terms
// that are about one document.
part proofs/guarantees

import ./documents { Document, Id }
import ./entries { Entry }
import ./intake
import ./outbox { Outbox }
import ./packing { Limits }
import ./querying
import ./requests { Batch, Name, Query }
import ./responses { Response }
import ./rules
import ./runs

// No document is dropped, and each one's outcome follows from all of the responses together. None
// of them can be about a document that's new.
pub spec fn hears_responses(before: Outbox, after: Outbox, heard: [Response]) -> Bool {
  (every id, was in before.entries {
    after.entries.get(id) is some(entry) and rules.follows_responses(was, entry, heard)
  })
    and every id, entry in after.entries {
      before.entries.has(id) or entry.standing() is :queued | :unanswered
    }
}

// Each document is as the provider gave it. A higher revision replaces its document, unless a still
// higher one does, or else is refused.
pub spec fn takes_documents(
  before: Outbox,
  after: Outbox,
  given: [Document],
  refusals: [Text],
) -> Bool {
  (every id, entry in after.entries { rules.is_as_given(before.entries.get(id), entry, given) })
    and (every document in given {
      intake.is_taken_or_refused(document, before, after, refusals)
    })
    // Each is kept, and only stays at a lower revision for one of these reasons.
    and every document in given {
      after.entries.get(document.id) is some(entry)
        and (entry.document.revision >= document.revision
          or may_be_with_service(entry, before)
          or before.leaves_issuer(document))
    }
}

// A withdrawal lasts until the document is revised or authorized. No other document is withdrawn,
// and none is withdrawn while it's in doubt. Each withdrawal is made, or else is refused.
pub spec fn makes_withdrawals(before: Outbox, after: Outbox, ids: [Id], refusals: [Text]) -> Bool {
  (every id, entry in after.entries {
    rules.withdraws_rightly(before.entries.get(id), entry, ids.has(id))
  })
    and (every id in ids { intake.is_made_or_refused(id, after, refusals) })
    // It's only not made if the document is unknown, or the service may have it.
    and every id in ids {
      if after.entries.get(id) is some(entry) {
        entry.is_withdrawn or may_be_with_service(entry, before)
      }
    }
}

// Whether the document is authorized, or is in doubt in a batch that an earlier run made.
spec fn may_be_with_service(entry: Entry, before: Outbox) -> Bool {
  entry.authorization is not none
    or (entry.batch_to_query() is some(batch) and batch <= before.batches.size)
}

// These are just the withdrawn documents that the run found to be authorized.
pub spec fn names_ended_withdrawals(before: Outbox, after: Outbox, named: [Id]) -> Bool {
  every id: Id {
    named.has(id)
      == (before.entries.get(id) is some(was) and was.is_withdrawn and after.is_authorized(id))
  }
}

// Each query has a new number, and the outbox records it.
pub spec fn records_queries(before: Outbox, after: Outbox, queries: [Query]) -> Bool {
  (every i, record in before.batches {
    after.batches.get(i) is some(kept) and kept.query_count >= record.query_count
  })
    and queries.all_distinct(query => query.batch)
    and (every query in queries {
      after.knows_query(query)
        and before.batches.get(query.batch - 1)?.query_count == query.query - 1
    })
}

// A document counts as queried only if one of the queries names it. Those that left it out stay on
// record as such, whatever names it later.
pub spec fn records_named_documents(before: Outbox, after: Outbox, queries: [Query]) -> Bool {
  (every id, entry in after.entries {
    every i, sent in entry.attempts {
      sent.last_query == (before.entries.get(id)?.attempts.get(i)?.last_query else 0)
        or any query in queries {
          query.batch == sent.batch and query.query == sent.last_query and query.documents.has(id)
        }
    }
  })
    and every id, entry in after.entries {
      every i, sent in entry.attempts {
        if before.entries.get(id)?.attempts.get(i) is some(was) {
          sent.is_named_as(was)
        } else {
          sent.gaps.is_empty()
        }
      }
    }
}

// The wait starts at the first run that finds all of the batch's requests taken, and not before. No
// later run moves it, until there's another request.
pub spec fn starts_waits(
  before: Outbox,
  after: Outbox,
  queries: [Query],
  untaken: [Name],
  now: Moment,
) -> Bool {
  every i, record in after.batches {
    record.taken_at
      == if before.batches.get(i) is some(was) and not queries.any(query => query.batch == i + 1) {
        rules.wait_start(was, i + 1, untaken, now)
      } else {
        none
      }
  }
}

// No batch is queried while the sender lacks any of its requests, or before its wait is over. Once
// that's over, no document in doubt goes without a query.
pub spec fn queries_when_due(
  before: Outbox,
  after: Outbox,
  queries: [Query],
  untaken: [Name],
  wait: Duration,
  now: Moment,
) -> Bool {
  (every query in queries {
    (every name in untaken { name.batch != query.batch })
      and before.batches.get(query.batch - 1) is some(record)
      and rules.is_over(record.taken_at else now, wait, now)
  })
    and every id, entry in after.entries {
      if entry.batch_to_query() is some(batch)
          and before.batches.get(batch - 1) is some(record)
          and rules.is_over(rules.wait_start(record, batch, untaken, now), wait, now) {
        any query in queries { query.batch == batch and query.documents.has(id) }
      }
    }
}

// Each batch has a new number, and is the one open batch of each of its documents. So no document
// is in two of them.
pub spec fn records_batches(before: Outbox, after: Outbox, batches: [Batch]) -> Bool {
  after.batches.size == before.batches.size + batches.size
    and (every i, batch in batches {
      batch.batch == before.batches.size + 1 + i
        and after.knows_batch(batch)
        and batch.documents.all_distinct(document => document.id)
    })
    // An earlier batch keeps its issuer.
    and (every i, record in before.batches { after.batches[i].issuer == record.issuer })
}

// A sending is recorded only if it's in one of the new batches.
pub spec fn records_sendings(before: Outbox, after: Outbox, batches: [Batch]) -> Bool {
  every id, entry in after.entries {
    entry.attempts.size == (before.entries.get(id)?.attempts.size else 0)
      or any batch in batches { batch.documents.has(entry.document) }
  }
}

// Nothing is sent before its dependencies are authorized, or while its outcome is unknown.
pub spec fn sends_safely(
  before: Outbox,
  after: Outbox,
  heard: [Response],
  batches: [Batch],
) -> Bool {
  every batch in batches {
    every document in batch.documents {
      (every needed in document.depends_on { after.is_authorized(needed) })
        and if before.entries.get(document.id) is some(was) { rules.may_send(document, was, heard) }
    }
  }
}

// A withdrawn document goes in no batch until a higher revision is taken, and nor does one that
// this run was asked to withdraw.
pub spec fn sends_nothing_withdrawn(before: Outbox, withdrawals: [Id], batches: [Batch]) -> Bool {
  every batch in batches {
    every document in batch.documents {
      not withdrawals.has(document.id)
        and if before.entries.get(document.id) is some(was) and was.is_withdrawn {
          document.revision > was.document.revision
        }
    }
  }
}

// No batch is empty or too large, mixes issuers or addresses, or is for an issuer that's held. With
// no limit on open batches, just the held issuers' documents are held back.
pub spec fn keeps_to_limits(after: Outbox, limits: Limits, batches: [Batch]) -> Bool {
  (every batch in batches {
    1 <= batch.documents.size <= limits.batch_size
      and batch.is_one_call()
      and if batch.issuer is some(name) { not limits.held.has(name) }
  })
    and if limits.max_open is none and limits.max_open_per_issuer is none {
      every id, entry in after.entries {
        if after.is_ready(id) {
          entry.document.issuer is some(name) and limits.held.has(name)
        }
      }
    }
}
