// One run, as a change to the outbox. Nothing here uses a port.
import ./dependencies { Blocker }
import ./documents { Document, Id }
import ./guarantees
import ./intake
import ./outbox { Outbox }
import ./packing
import ./querying
import ./requests { Batch, File, Name, Query }
import ./responses { Response }
import ./rules

pub data Input {
  documents: List<Document>,
  responses: List<Response>,
  withdrawals: List<Id> = [],
  limits: packing.Limits,
  query_after: Duration,
}

pub data Output {
  batches: List<Batch>,
  queries: List<Query>,
  blockers: List<Blocker>,
  refusals: List<Text>,
  older_revisions: List<Id>,    // the documents that this run found to be authorized in one
  ended_withdrawals: List<Id>,  // the withdrawn documents that this run found to be authorized
}

// `untaken` has every request that an earlier run made and the sender hasn't taken.
pub fn perform(edit outbox: Outbox, input: Input, untaken: [Name], now: Moment) -> Output {
  spec before = old outbox
  claim guarantees.hears_responses(before, outbox, input.responses)
  claim guarantees.takes_documents(before, outbox, input.documents, result.refusals)
  claim guarantees.makes_withdrawals(before, outbox, input.withdrawals, result.refusals)
  claim guarantees.names_ended_withdrawals(before, outbox, result.ended_withdrawals)

  claim guarantees.records_queries(before, outbox, result.queries)
  claim guarantees.starts_waits(before, outbox, result.queries, untaken, now)
  claim guarantees.queries_when_due(before, outbox, result.queries, untaken, input.query_after, now)

  claim guarantees.records_batches(before, outbox, result.batches)
  claim guarantees.sends_safely(before, outbox, input.responses, result.batches)
  claim guarantees.sends_nothing_withdrawn(before, input.withdrawals, result.batches)
  claim guarantees.keeps_to_limits(outbox, input.limits, result.batches)

  // So `pack`'s claims about urgency and the limits on open batches hold for the run.
  claim any packing.pack(_, limits, _) returned packed {
    limits == input.limits and result.batches == packed
  }

  known = Set.of(outbox.authorized_in_older_revision())
  withdrawn = outbox.withdrawn()
  outbox.note_taken(untaken, now)
  var refusals = intake.take_responses(edit outbox, input.responses)
  spec answered = outbox
  prove every document in input.documents {
    if answered.leaves_issuer(document) { (old outbox).leaves_issuer(document) }
  }

  // These come after the responses, so that a rejection and its revision can arrive together.
  refusals += intake.take_documents(edit outbox, input.documents)

  // Each document is the old one or one that was given, and a higher revision isn't withdrawn.
  spec revised = outbox
  prove every id, entry in revised.entries {
    rules.is_as_given((old outbox).entries.get(id), entry, input.documents)
  }

  prove every id, entry in revised.entries {
    entry.is_withdrawn
      == ((old outbox).entries.get(id) is some(was)
        and was.is_withdrawn
        and entry.authorization is none
        and entry.document.revision <= was.document.revision)
  }

  refusals += intake.take_withdrawals(edit outbox, input.withdrawals)

  // Withdrawing changes nothing else, and no query is recorded yet.
  spec unqueried = outbox
  prove every id, entry in unqueried.entries {
    revised.entries.get(id) is some(was)
      and entry.is_after_withdrawing(was, input.withdrawals.has(id))
  }

  prove every id, entry in answered.entries {
    unqueried.entries.get(id) is some(after)
      and after.attempts == entry.attempts
      and after.authorization == entry.authorization
  }

  prove every id, entry in unqueried.entries {
    every i, sent in entry.attempts {
      (old outbox).entries.get(id)?.attempts.get(i)?.last_query == sent.last_query
    }
  }

  prove every id, entry in unqueried.entries {
    rules.is_as_given((old outbox).entries.get(id), entry, input.documents)
  }

  // The claims on withdrawals hold already, and no query or batch will change that.
  prove every id, entry in unqueried.entries {
    rules.withdraws_rightly((old outbox).entries.get(id), entry, input.withdrawals.has(id))
  }

  prove every id in input.withdrawals { intake.is_made_or_refused(id, unqueried, refusals) }

  // The queries come first, so that a batch is never queried in the run that writes it.
  queries = querying.query_due(edit outbox, input.query_after, now)

  // Since the responses, no outcome has changed. So whatever is queued may be sent.
  spec unpacked = outbox
  prove every id, earlier in (old outbox).entries {
    unpacked.entries.get(id) is some(entry)
      and entry.attempts.size == earlier.attempts.size
      and rules.keeps_answers(answered.entries[id], entry)
  }

  prove every id, earlier in (old outbox).entries {
    unpacked.entries.get(id) is some(entry)
      and if entry.standing() is :queued {
        rules.may_send(entry.document, earlier, input.responses)
      }
  }

  // Only the queries have changed what counts as queried.
  prove every id, entry in unpacked.entries {
    every i, sent in entry.attempts {
      sent.last_query == ((old outbox).entries.get(id)?.attempts.get(i)?.last_query else 0)
        or any query in queries {
          query.batch == sent.batch and query.query == sent.last_query and query.documents.has(id)
        }
    }
  }

  // Querying changes no document, and leaves the same ones in doubt.
  prove every id, entry in unpacked.entries {
    unqueried.entries.get(id) is some(was)
      and was.document == entry.document
      and was.authorization == entry.authorization
      and was.is_withdrawn == entry.is_withdrawn
      and was.batch_to_query() == entry.batch_to_query()
  }

  prove every id, entry in unpacked.entries {
    rules.withdraws_rightly((old outbox).entries.get(id), entry, input.withdrawals.has(id))
  }

  // So a document that's ready wasn't named for withdrawal, and has been revised since any earlier
  // one.
  prove every id in input.withdrawals { not unpacked.is_ready(id) }
  prove every id, earlier in (old outbox).entries {
    unpacked.entries.get(id) is some(entry)
      and if earlier.is_withdrawn and unpacked.is_ready(id) {
        entry.document.revision > earlier.document.revision
      }
  }

  prove every document in input.documents { unpacked.entries.has(document.id) }

  batches = packing.pack(edit outbox, input.limits, now)

  // Packing changes no document, no authorization and nothing that's in doubt.
  prove every id, entry in unpacked.entries {
    outbox.entries.get(id) is some(after)
      and after.document == entry.document
      and after.authorization == entry.authorization
      and after.is_withdrawn == entry.is_withdrawn
  }

  prove every id in input.withdrawals { outbox.entries.get(id) == unpacked.entries.get(id) }

  prove every id, entry in unpacked.entries {
    if entry.batch_to_query() is not none { outbox.entries.get(id) == entry }
  }

  prove every id: Text { outbox.is_authorized(id) == unpacked.is_authorized(id) }

  prove every id, after in outbox.entries {
    unqueried.entries.get(id) is some(was)
      and was.document == after.document
      and was.authorization == after.authorization
      and was.is_withdrawn == after.is_withdrawn
  }

  prove every id, after in outbox.entries {
    if after.batch_to_query() is some(batch) and batch <= unpacked.batches.size {
      unqueried.entries.get(id)?.batch_to_query() == batch
    }
  }

  // What's still ready is what packing left out.
  prove every id, after in outbox.entries {
    if outbox.is_ready(id) {
      unpacked.entries.get(id) == after and unpacked.is_ready(id) and after.open_batch() is none
    }
  }

  blockers = dependencies.blockers(outbox)
  older_revisions = outbox.authorized_in_older_revision().filter(id => not known.has(id))
  ended_withdrawals = withdrawn.filter(id => outbox.is_authorized(id))
  Output { batches, queries, blockers, refusals, older_revisions, ended_withdrawals }
}

pub fn Output.files(self) -> List<File> {
  claim result.size == @batches.size + @queries.size
  claim every i, batch in @batches { result[i] == batch.file() }
  claim every i, query in @queries { result[@batches.size + i] == query.file() }
  claim every file in result {
    @batches.any(batch => file.name.batch == batch.batch and file.name.query == 0)
      or @queries.any(query => file.name.batch == query.batch and file.name.query == query.query)
  }

  @batches.map(batch => batch.file()) + @queries.map(query => query.file())
}
