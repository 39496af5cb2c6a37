// One run, as a change to the outbox. Nothing here uses a port.
import ./dependencies { Blocker }
import ./documents { Document, Id }
import ./guarantees
import ./intake
import ./outbox { Outbox }
import ./packing
import ./querying
import ./requests { Batch, File, Name, Query }
import ./responses { Response }

pub data Input {
  documents: List<Document>,
  responses: List<Response>,
  withdrawals: List<Id> = [],
  limits: packing.Limits,
  query_after: Duration,
}

pub data Output {
  batches: List<Batch>,
  queries: List<Query>,
  blockers: List<Blocker>,
  refusals: List<Text>,
  older_revisions: List<Id>,    // the documents that this run found to be authorized in one
  ended_withdrawals: List<Id>,  // the withdrawn documents that this run found to be authorized
}

// `untaken` has every request that an earlier run made and the sender hasn't taken.
pub fn perform(edit outbox: Outbox, input: Input, untaken: [Name], now: Moment) -> Output {
  // guarantees.stet says what each of these means.
  spec before = old outbox
  claim guarantees.hears_responses(before, outbox, input.responses)
  claim guarantees.takes_documents(before, outbox, input.documents, result.refusals)
  claim guarantees.makes_withdrawals(before, outbox, input.withdrawals, result.refusals)
  claim guarantees.names_ended_withdrawals(before, outbox, result.ended_withdrawals)

  claim guarantees.records_queries(before, outbox, result.queries)
  claim guarantees.records_named_documents(before, outbox, result.queries)
  claim guarantees.starts_waits(before, outbox, result.queries, untaken, now)
  claim guarantees.queries_when_due(before, outbox, result.queries, untaken, input.query_after, now)

  claim guarantees.records_batches(before, outbox, result.batches)
  claim guarantees.records_sendings(before, outbox, result.batches)
  claim guarantees.sends_safely(before, outbox, input.responses, result.batches)
  claim guarantees.sends_nothing_withdrawn(before, input.withdrawals, result.batches)
  claim guarantees.keeps_to_limits(outbox, input.limits, result.batches)

  // So `pack`'s claims about urgency and the limits on open batches hold for the run.
  claim any packing.pack(_, limits, _) returned packed {
    limits == input.limits and result.batches == packed
  }

  // The run names only what it finds out itself.
  known = Set.of(outbox.authorized_in_older_revision())
  withdrawn = outbox.withdrawn()

  outbox.note_taken(untaken, now)
  refusals = intake.take_input(edit outbox, input.responses, input.documents, input.withdrawals)
  spec unqueried = outbox

  // The queries come first, so that a batch is never queried in the run that writes it.
  queries = querying.query_due(edit outbox, input.query_after, now)
  spec unpacked = outbox
  batches = packing.pack(edit outbox, input.limits, now)
  proof guarantees.hold_after_requests(
    before, unqueried, unpacked, outbox, input, refusals, queries, batches,
  )

  blockers = dependencies.blockers(outbox)
  older_revisions = outbox.authorized_in_older_revision().filter(id => not known.has(id))
  ended_withdrawals = withdrawn.filter(id => outbox.is_authorized(id))
  Output { batches, queries, blockers, refusals, older_revisions, ended_withdrawals }
}

pub fn Output.files(self) -> List<File> {
  claim result.size == @batches.size + @queries.size
  claim every i, batch in @batches { result[i] == batch.file() }
  claim every i, query in @queries { result[@batches.size + i] == query.file() }
  claim every file in result {
    @batches.any(batch => file.name.batch == batch.batch and file.name.query == 0)
      or @queries.any(query => file.name.batch == query.batch and file.name.query == query.query)
  }

  @batches.map(batch => batch.file()) + @queries.map(query => query.file())
}
