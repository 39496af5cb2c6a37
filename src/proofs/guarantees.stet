// Why what's guaranteed once a run has taken its input still holds when it has made its requests.
//
// The outbox is `before` at the start, `unqueried` once the input is taken, `unpacked` once the
// queries are made, and `after` at the end.
part of guarantees

pub proof fn hold_after_requests(
  before: Outbox,
  unqueried: Outbox,
  unpacked: Outbox,
  after: Outbox,
  input: runs.Input,
  refusals: [Text],
  queries: [Query],
  batches: [Batch],
) {
  require hears_responses(before, unqueried, input.responses)
  require takes_documents(before, unqueried, input.documents, refusals)
  require makes_withdrawals(before, unqueried, input.withdrawals, refusals)
  require intake.makes_no_request(before, unqueried), unqueried.batches.size == before.batches.size
  require makes_requests(unqueried, unpacked, after, queries, batches)

  claim is_undisturbed(unqueried, after)
  claim hears_responses(before, after, input.responses)
  claim takes_documents(before, after, input.documents, refusals)
  claim makes_withdrawals(before, after, input.withdrawals, refusals)
  claim records_named_documents(before, after, queries)
  claim every query in queries { after.knows_query(query) }
  claim records_sendings(before, after, batches)
  claim sends_safely(before, after, input.responses, batches)
  claim sends_nothing_withdrawn(before, input.withdrawals, batches)

  // What's still ready is what packing left out.
  claim every id, entry in after.entries {
    if after.is_ready(id) {
      unpacked.entries.get(id) == entry and unpacked.is_ready(id) and entry.open_batch() is none
    }
  }

  requests_disturb_nothing(unqueried, unpacked, after, queries, batches)
  outcomes_stand(before, unqueried, after, input.responses)
  documents_stand(before, unqueried, after, input.documents, refusals)
  withdrawals_stand(before, unqueried, after, input.withdrawals, refusals, batches)
  requests_are_recorded(before, unqueried, unpacked, after, queries, batches)
  ready_may_be_sent(before, unqueried, after, input.responses, batches)
}

// Whether these queries, and then these batches, are all that has happened since `unqueried`.
spec fn makes_requests(
  unqueried: Outbox,
  unpacked: Outbox,
  after: Outbox,
  queries: [Query],
  batches: [Batch],
) -> Bool {
  querying.is_queried(unqueried, unpacked, queries)
    and unpacked.batches.size == unqueried.batches.size
    and (every id, _ in unpacked.entries { unqueried.entries.has(id) })
    and packing.is_packed(unpacked, after, batches)
    and unpacked.batches.is_prefix_of(after.batches)
    and every id, _ in after.entries { unpacked.entries.has(id) }
}

// Whether no document, withdrawal or answer has changed. The same documents are in doubt too, apart
// from ready ones that are now in a new batch.
spec fn is_undisturbed(unqueried: Outbox, after: Outbox) -> Bool {
  (every id, _ in after.entries { unqueried.entries.has(id) })
    and every id, was in unqueried.entries {
      after.entries.get(id) is some(entry)
        and entry.document == was.document
        and entry.is_withdrawn == was.is_withdrawn
        and rules.keeps_answers(was, entry)
        and ((entry.standing() == was.standing() and entry.batch_to_query() == was.batch_to_query())
          or (unqueried.is_ready(id)
            and entry.open_batch() is some(batch)
            and batch > unqueried.batches.size))
    }
}

// Whether each document in these batches was ready, and is just as it was.
spec fn were_ready(batches: [Batch], unqueried: Outbox) -> Bool {
  every batch in batches {
    every document in batch.documents {
      unqueried.is_ready(document.id) and unqueried.entries.get(document.id)?.document == document
    }
  }
}

proof fn requests_disturb_nothing(
  unqueried: Outbox,
  unpacked: Outbox,
  after: Outbox,
  queries: [Query],
  batches: [Batch],
) {
  require makes_requests(unqueried, unpacked, after, queries, batches)
  claim is_undisturbed(unqueried, after)
  claim were_ready(batches, unqueried)

  // Querying changes no document, and leaves the same ones in doubt and the same ones ready.
  prove every id, was in unqueried.entries {
    unpacked.entries.get(id) is some(entry)
      and entry.document == was.document
      and entry.is_withdrawn == was.is_withdrawn
      and rules.keeps_answers(was, entry)
      and entry.attempts.size == was.attempts.size
      and entry.standing() == was.standing()
      and entry.batch_to_query() == was.batch_to_query()
  }

  prove every id: Text { unpacked.is_ready(id) == unqueried.is_ready(id) }
}

proof fn outcomes_stand(before: Outbox, unqueried: Outbox, after: Outbox, heard: [Response]) {
  require hears_responses(before, unqueried, heard), intake.makes_no_request(before, unqueried)
  require is_undisturbed(unqueried, after)
  claim hears_responses(before, after, heard)
}

proof fn documents_stand(
  before: Outbox,
  unqueried: Outbox,
  after: Outbox,
  given: [Document],
  refusals: [Text],
) {
  require takes_documents(before, unqueried, given, refusals), is_undisturbed(unqueried, after)
  claim takes_documents(before, after, given, refusals)
}

proof fn withdrawals_stand(
  before: Outbox,
  unqueried: Outbox,
  after: Outbox,
  ids: [Id],
  refusals: [Text],
  batches: [Batch],
) {
  require makes_withdrawals(before, unqueried, ids, refusals)
  require is_undisturbed(unqueried, after), were_ready(batches, unqueried)
  claim makes_withdrawals(before, after, ids, refusals)
  claim sends_nothing_withdrawn(before, ids, batches)
}

proof fn requests_are_recorded(
  before: Outbox,
  unqueried: Outbox,
  unpacked: Outbox,
  after: Outbox,
  queries: [Query],
  batches: [Batch],
) {
  require intake.makes_no_request(before, unqueried),
    makes_requests(unqueried, unpacked, after, queries, batches)
  claim records_named_documents(before, after, queries)
  claim every query in queries { after.knows_query(query) }
  claim records_sendings(before, after, batches)

  // The queries add no sending, and packing leaves alone whatever is in doubt.
  prove records_named_documents(before, unpacked, queries)
  prove every id, entry in unpacked.entries {
    entry.attempts.size == (before.entries.get(id)?.attempts.size else 0)
  }

  prove every id, entry in unpacked.entries {
    if entry.is_in_doubt() { after.entries.get(id) == entry }
  }
}

proof fn ready_may_be_sent(
  before: Outbox,
  unqueried: Outbox,
  after: Outbox,
  heard: [Response],
  batches: [Batch],
) {
  require hears_responses(before, unqueried, heard), intake.makes_no_request(before, unqueried)
  require is_undisturbed(unqueried, after), were_ready(batches, unqueried)
  claim sends_safely(before, after, heard, batches)

  // Whatever the responses left queued may be sent.
  prove every id, was in before.entries {
    unqueried.entries.get(id) is some(entry)
      and if entry.standing() is :queued { rules.may_send(entry.document, was, heard) }
  }
}
