// One run, as a change to the outbox. Nothing here uses a port.
import ./dependencies { Blocker }
import ./documents { Document }
import ./outbox { Outbox }
import ./packing
import ./querying
import ./requests { Batch, File, Query }
import ./responses { Response }
import ./rules

pub data Input {
  documents: List<Document>,
  responses: List<Response>,
  limits: packing.Limits,
  query_after: Duration,
}

pub data Output {
  batches: List<Batch>,
  queries: List<Query>,
  blockers: List<Blocker>,
  refusals: List<Text>,
}

pub fn perform(edit outbox: Outbox, input: Input, now: Moment) -> Output {
  // No document is dropped, and each one's outcome follows from all of the responses together.
  claim every id, before in (old outbox).entries {
    outbox.entries.get(id) is some(after)
      and rules.authorizes_rightly(before, after, input.responses)
      and rules.settles_rightly(before, after, input.responses)
  }

  // A document that's new is kept, and no response of this run can be about it.
  claim every document in input.documents { outbox.entries.has(document.id) }
  claim every id, after in outbox.entries {
    (old outbox).entries.has(id) or after.standing() is :queued | :unanswered
  }

  var refusals = take_responses(edit outbox, input.responses)

  // These come after the responses, so that a rejection and its revision can arrive together.
  refusals += take_documents(edit outbox, input.documents)

  // The queries come first, so that a batch is never queried in the run that writes it.
  queries = querying.query_due(edit outbox, input.query_after, now)
  batches = packing.pack(edit outbox, input.limits, now)
  Output { batches, queries, blockers: dependencies.blockers(outbox), refusals }
}

// Returns a line for each response that's refused.
fn take_responses(edit outbox: Outbox, given: [Response]) -> List<Text> {
  claim outbox.batches == (old outbox).batches
  claim every id, _ in outbox.entries { (old outbox).entries.has(id) }
  claim every id, before in (old outbox).entries {
    outbox.entries.get(id) is some(after)
      and rules.authorizes_rightly(before, after, given)
      and rules.settles_rightly(before, after, given)
      and rules.has_same_requests(before, after)
  }

  heard = responses.in_order(given)
  prove rules.is_by_verdict(heard)
  var refusals = List<Text>()
  for at, response in heard {
    invariant every id, before in (old outbox).entries {
      outbox.entries.get(id) is some(entry) and rules.has_heard(before, entry, heard, at)
    }

    spec was = outbox
    outbox.hear(response) catch e {
      refusals.push("the response about {response.document} in batch {response.batch}: {e.message}")
    }

    prove every id, before in (old outbox).entries {
      outbox.entries.get(id) is some(entry) and rules.has_heard(before, entry, heard, at + 1)
    } by {
      rules.heard_next(before, was.entries[id], outbox.entries[id], heard, at)
    }
  }

  prove every id, before in (old outbox).entries {
    outbox.entries.get(id) is some(after)
      and rules.authorizes_rightly(before, after, given)
      and rules.settles_rightly(before, after, given)
      and rules.has_same_requests(before, after)
  } by {
    rules.heard_all(before, outbox.entries[id], heard, given)
  }

  refusals
}

// Returns a line for each document that's refused.
fn take_documents(edit outbox: Outbox, given: [Document]) -> List<Text> {
  claim outbox.batches == (old outbox).batches
  claim every document in given { outbox.entries.has(document.id) }
  claim every id, before in (old outbox).entries {
    outbox.entries.get(id) is some(after)
      and after.attempts == before.attempts
      and after.authorization == before.authorization
  }

  claim every id, after in outbox.entries {
    (old outbox).entries.has(id) or (after.attempts.is_empty() and after.authorization is none)
  }

  var refusals = List<Text>()
  for document in given {
    outbox.add(document) catch e { refusals.push("document {document.id}: {e.message}") }
  }

  refusals
}

pub fn Output.files(self) -> List<File> {
  @batches.map(batch => batch.file()) + @queries.map(query => query.file())
}
