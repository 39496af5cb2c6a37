// One run, as a change to the outbox. Nothing here uses a port.
import ./dependencies { Blocker }
import ./documents { Document }
import ./outbox { Outbox }
import ./packing
import ./querying
import ./requests { Batch, File, Query }
import ./responses { Response }

pub data Input {
  documents: List<Document>,
  responses: List<Response>,
  limits: packing.Limits,
  query_after: Duration,
}

pub data Output {
  batches: List<Batch>,
  queries: List<Query>,
  blockers: List<Blocker>,
  refusals: List<Text>,
}

pub fn perform(edit outbox: Outbox, input: Input, now: Moment) -> Output {
  var refusals = List<Text>()
  for response in responses.in_order(input.responses) {
    outbox.hear(response) catch e {
      refusals.push("the response about {response.document} in batch {response.batch}: {e.message}")
    }
  }

  // These come after the responses, so that a rejection and its revision can arrive together.
  for document in input.documents {
    outbox.add(document) catch e { refusals.push("document {document.id}: {e.message}") }
  }

  // The queries come first, so that a batch is never queried in the run that writes it.
  queries = querying.query_due(edit outbox, input.query_after, now)
  batches = packing.pack(edit outbox, input.limits, now)
  Output { batches, queries, blockers: dependencies.blockers(outbox), refusals }
}

pub fn Output.files(self) -> List<File> {
  @batches.map(batch => batch.file()) + @queries.map(query => query.file())
}
