// One run, as a change to the outbox. Nothing here uses a port.
import ./dependencies { Blocker }
import ./documents { Document, Id }
import ./intake
import ./outbox { Outbox }
import ./packing
import ./querying
import ./requests { Batch, File, Name, Query }
import ./responses { Response }
import ./rules

pub data Input {
  documents: List<Document>,
  responses: List<Response>,
  withdrawals: List<Id> = [],
  limits: packing.Limits,
  query_after: Duration,
}

pub data Output {
  batches: List<Batch>,
  queries: List<Query>,
  blockers: List<Blocker>,
  refusals: List<Text>,
  older_revisions: List<Id>,    // the documents that this run found to be authorized in one
  ended_withdrawals: List<Id>,  // the withdrawn documents that this run found to be authorized
}

// `untaken` has every request that an earlier run made and the sender hasn't taken.
pub fn perform(edit outbox: Outbox, input: Input, untaken: [Name], now: Moment) -> Output {
  // No document is dropped, and each one's outcome follows from all of the responses together.
  claim every id, before in (old outbox).entries {
    outbox.entries.get(id) is some(after)
      and rules.follows_responses(before, after, input.responses)
  }

  // No response of this run can be about a document that's new.
  claim every id, after in outbox.entries {
    (old outbox).entries.has(id) or after.standing() is :queued | :unanswered
  }

  // Each batch has a new number, and is the one open batch of each of its documents. So no document
  // is in two of them.
  claim outbox.batches.size == (old outbox).batches.size + result.batches.size
  claim every i, batch in result.batches {
    batch.batch == (old outbox).batches.size + 1 + i
      and outbox.knows_batch(batch)
      and batch.documents.all_distinct(document => document.id)
      and 1 <= batch.documents.size <= input.limits.batch_size
  }

  // No batch mixes issuers or addresses, and an earlier one keeps its issuer.
  claim every batch in result.batches { batch.is_one_call() }
  claim every i, record in (old outbox).batches { outbox.batches[i].issuer == record.issuer }

  // Nothing is sent before its dependencies are authorized, or while its outcome is unknown.
  claim every batch in result.batches {
    every document in batch.documents {
      (every needed in document.depends_on { outbox.is_authorized(needed) })
        and if (old outbox).entries.get(document.id) is some(before) {
          rules.may_send(document, before, input.responses)
        }
    }
  }

  // So `pack`'s claims about urgency and the limits on open batches hold for the run.
  claim any packing.pack(_, limits, _) returned packed {
    limits == input.limits and result.batches == packed
  }

  // A sending is recorded only if it's in one of those batches.
  claim every id, after in outbox.entries {
    after.attempts.size == ((old outbox).entries.get(id)?.attempts.size else 0)
      or any batch in result.batches { batch.documents.has(after.document) }
  }

  // What's waiting to be authorized is just as the provider gave it, and is never an older
  // revision.
  claim every id, after in outbox.entries {
    rules.is_as_given((old outbox).entries.get(id), after, input.documents)
  }

  // A higher revision replaces its document, unless a still higher one does, or else is refused.
  claim every document in input.documents {
    intake.is_taken_or_refused(document, old outbox, outbox, result.refusals)
  }

  // Each document that's given is kept. It only stays at a lower revision if it's authorized, if an
  // earlier run's batch is in doubt, or if the revision would leave an issuer whose batch it has
  // gone in.
  claim every document in input.documents {
    outbox.entries.get(document.id) is some(after)
      and (after.document.revision >= document.revision
        or after.authorization is not none
        or (after.batch_to_query() is some(batch) and batch <= (old outbox).batches.size)
        or (old outbox).leaves_issuer(document))
  }

  // A withdrawn document goes in no batch until a higher revision is taken, and nor does one that
  // this run was asked to withdraw.
  claim every batch in result.batches {
    every document in batch.documents {
      not input.withdrawals.has(document.id)
        and if (old outbox).entries.get(document.id) is some(before) and before.is_withdrawn {
          document.revision > before.document.revision
        }
    }
  }

  // Each withdrawal is made, or else is refused. It's only not made if the document is unknown or
  // authorized, or an earlier run's batch is in doubt.
  claim every id in input.withdrawals { intake.is_made_or_refused(id, outbox, result.refusals) }
  claim every id in input.withdrawals {
    if outbox.entries.get(id) is some(after) {
      after.is_withdrawn
        or after.authorization is not none
        or (after.batch_to_query() is some(batch) and batch <= (old outbox).batches.size)
    }
  }

  // A withdrawal lasts until the document is revised or authorized. No other document is withdrawn,
  // and none is withdrawn while it's in doubt.
  claim every id, after in outbox.entries {
    rules.withdraws_rightly((old outbox).entries.get(id), after, input.withdrawals.has(id))
  }

  // The run names just the withdrawn documents that it found to be authorized.
  claim every id: Id {
    result.ended_withdrawals.has(id)
      == ((old outbox).entries.get(id) is some(before)
        and before.is_withdrawn
        and outbox.is_authorized(id))
  }

  // With no limit on open batches, just the held issuers' documents are held back.
  claim every batch in result.batches {
    if batch.issuer is some(name) { not input.limits.held.has(name) }
  }

  claim if input.limits.max_open is none and input.limits.max_open_per_issuer is none {
    every id, entry in outbox.entries {
      if outbox.is_ready(id) {
        entry.document.issuer is some(name) and input.limits.held.has(name)
      }
    }
  }

  // Each query has a new number, and a document counts as queried only if one of them names it.
  claim every i, record in (old outbox).batches {
    outbox.batches[i].query_count >= record.query_count
  }

  claim result.queries.all_distinct(query => query.batch)
  claim every query in result.queries {
    outbox.knows_query(query)
      and (old outbox).batches.get(query.batch - 1)?.query_count == query.query - 1
  }

  claim every id, after in outbox.entries {
    every i, sent in after.attempts {
      sent.last_query == ((old outbox).entries.get(id)?.attempts.get(i)?.last_query else 0)
        or any query in result.queries {
          query.batch == sent.batch and query.query == sent.last_query and query.documents.has(id)
        }
    }
  }

  // The queries that left a document out stay on record as such, whatever names it later.
  claim every id, after in outbox.entries {
    every i, sent in after.attempts {
      if (old outbox).entries.get(id)?.attempts.get(i) is some(was) {
        sent.is_named_as(was)
      } else {
        sent.gaps.is_empty()
      }
    }
  }

  // No batch is queried while the sender lacks any of its requests, or before its wait is over.
  claim every query in result.queries {
    (every name in untaken { name.batch != query.batch })
      and (old outbox).batches.get(query.batch - 1) is some(record)
      and rules.is_over(record.taken_at else now, input.query_after, now)
  }

  // The wait starts at the first run that finds all of the batch's requests taken, and not before.
  // No later run moves it, until there's another request.
  claim every i in (old outbox).batches.size..outbox.batches.size {
    outbox.batches[i].taken_at is none
  }

  claim every i, before in (old outbox).batches {
    is_queried = result.queries.any(query => query.batch == i + 1)
    outbox.batches[i].taken_at
      == if is_queried { none } else { rules.wait_start(before, i + 1, untaken, now) }
  }

  // Once the wait is over, no document in doubt goes without a query.
  claim every id, after in outbox.entries {
    if after.batch_to_query() is some(batch)
        and (old outbox).batches.get(batch - 1) is some(record)
        and rules.is_over(rules.wait_start(record, batch, untaken, now), input.query_after, now) {
      any query in result.queries { query.batch == batch and query.documents.has(id) }
    }
  }

  known = Set.of(outbox.authorized_in_older_revision())
  withdrawn = outbox.withdrawn()
  outbox.note_taken(untaken, now)
  var refusals = intake.take_responses(edit outbox, input.responses)
  spec answered = outbox
  prove every document in input.documents {
    if answered.leaves_issuer(document) { (old outbox).leaves_issuer(document) }
  }

  // These come after the responses, so that a rejection and its revision can arrive together.
  refusals += intake.take_documents(edit outbox, input.documents)

  // Each document is the old one or one that was given, and a higher revision isn't withdrawn.
  spec revised = outbox
  prove every id, entry in revised.entries {
    rules.is_as_given((old outbox).entries.get(id), entry, input.documents)
  }

  prove every id, entry in revised.entries {
    entry.is_withdrawn
      == ((old outbox).entries.get(id) is some(was)
        and was.is_withdrawn
        and entry.authorization is none
        and entry.document.revision <= was.document.revision)
  }

  refusals += intake.take_withdrawals(edit outbox, input.withdrawals)

  // Withdrawing changes nothing else, and no query is recorded yet.
  spec unqueried = outbox
  prove every id, entry in unqueried.entries {
    revised.entries.get(id) is some(was)
      and entry.is_after_withdrawing(was, input.withdrawals.has(id))
  }

  prove every id, entry in answered.entries {
    unqueried.entries.get(id) is some(after)
      and after.attempts == entry.attempts
      and after.authorization == entry.authorization
  }

  prove every id, entry in unqueried.entries {
    every i, sent in entry.attempts {
      (old outbox).entries.get(id)?.attempts.get(i)?.last_query == sent.last_query
    }
  }

  prove every id, entry in unqueried.entries {
    rules.is_as_given((old outbox).entries.get(id), entry, input.documents)
  }

  // The claims on withdrawals hold already, and no query or batch will change that.
  prove every id, entry in unqueried.entries {
    rules.withdraws_rightly((old outbox).entries.get(id), entry, input.withdrawals.has(id))
  }

  prove every id in input.withdrawals { intake.is_made_or_refused(id, unqueried, refusals) }

  // The queries come first, so that a batch is never queried in the run that writes it.
  queries = querying.query_due(edit outbox, input.query_after, now)

  // Since the responses, no outcome has changed. So whatever is queued may be sent.
  spec unpacked = outbox
  prove every id, before in (old outbox).entries {
    unpacked.entries.get(id) is some(entry)
      and entry.attempts.size == before.attempts.size
      and rules.keeps_answers(answered.entries[id], entry)
  }

  prove every id, before in (old outbox).entries {
    unpacked.entries.get(id) is some(entry)
      and if entry.standing() is :queued { rules.may_send(entry.document, before, input.responses) }
  }

  // Only the queries have changed what counts as queried.
  prove every id, entry in unpacked.entries {
    every i, sent in entry.attempts {
      sent.last_query == ((old outbox).entries.get(id)?.attempts.get(i)?.last_query else 0)
        or any query in queries {
          query.batch == sent.batch and query.query == sent.last_query and query.documents.has(id)
        }
    }
  }

  // Querying changes no document, and leaves the same ones in doubt.
  prove every id, entry in unpacked.entries {
    unqueried.entries.get(id) is some(was)
      and was.document == entry.document
      and was.authorization == entry.authorization
      and was.is_withdrawn == entry.is_withdrawn
      and was.batch_to_query() == entry.batch_to_query()
  }

  prove every id, entry in unpacked.entries {
    rules.withdraws_rightly((old outbox).entries.get(id), entry, input.withdrawals.has(id))
  }

  // So a document that's ready wasn't named for withdrawal, and has been revised since any earlier
  // one.
  prove every id in input.withdrawals { not unpacked.is_ready(id) }
  prove every id, before in (old outbox).entries {
    unpacked.entries.get(id) is some(entry)
      and if before.is_withdrawn and unpacked.is_ready(id) {
        entry.document.revision > before.document.revision
      }
  }

  prove every document in input.documents { unpacked.entries.has(document.id) }

  batches = packing.pack(edit outbox, input.limits, now)

  // Packing changes no document, no authorization and nothing that's in doubt.
  prove every id, entry in unpacked.entries {
    outbox.entries.get(id) is some(after)
      and after.document == entry.document
      and after.authorization == entry.authorization
      and after.is_withdrawn == entry.is_withdrawn
  }

  prove every id in input.withdrawals { outbox.entries.get(id) == unpacked.entries.get(id) }

  prove every id, entry in unpacked.entries {
    if entry.batch_to_query() is not none { outbox.entries.get(id) == entry }
  }

  prove every id: Text { outbox.is_authorized(id) == unpacked.is_authorized(id) }

  prove every id, after in outbox.entries {
    unqueried.entries.get(id) is some(was)
      and was.document == after.document
      and was.authorization == after.authorization
      and was.is_withdrawn == after.is_withdrawn
  }

  prove every id, after in outbox.entries {
    if after.batch_to_query() is some(batch) and batch <= unpacked.batches.size {
      unqueried.entries.get(id)?.batch_to_query() == batch
    }
  }

  // What's still ready is what packing left out.
  prove every id, after in outbox.entries {
    if outbox.is_ready(id) {
      unpacked.entries.get(id) == after and unpacked.is_ready(id) and after.open_batch() is none
    }
  }

  blockers = dependencies.blockers(outbox)
  older_revisions = outbox.authorized_in_older_revision().filter(id => not known.has(id))
  ended_withdrawals = withdrawn.filter(id => outbox.is_authorized(id))
  Output { batches, queries, blockers, refusals, older_revisions, ended_withdrawals }
}

pub fn Output.files(self) -> List<File> {
  claim result.size == @batches.size + @queries.size
  claim every i, batch in @batches { result[i] == batch.file() }
  claim every i, query in @queries { result[@batches.size + i] == query.file() }
  claim every file in result {
    @batches.any(batch => file.name.batch == batch.batch and file.name.query == 0)
      or @queries.any(query => file.name.batch == query.batch and file.name.query == query.query)
  }

  @batches.map(batch => batch.file()) + @queries.map(query => query.file())
}
