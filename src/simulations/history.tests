// A plain record of what a series of runs asked, and of what they were told. Both of this folder's
// simulations make their runs through it, and check the outbox against it.
import ../documents { Id, Issuer }
import ../outbox { Outbox }
import ../responses { Response, Verdict }
import ../runs { Input, Output }
import ../samples { minute }
import ./shown { check_named, row }

// One document's part of a batch or a query.
pub data Request { id: Id, batch: Int, query: Size }

// One document's part of a batch, with the issuer that the batch's file gives.
pub data Sending { id: Id, batch: Int, revision: Int, issuer: Issuer? }

pub data History {
  outbox: Outbox = Outbox(),
  requests: List<Request> = [],
  sendings: List<Sending> = [],
  heard: List<Response> = [],
  credits: Map<Request, Sending> = Map(),  // for each request that was answered with `authorized`
  granted: Map<Id, Sending> = Map(),       // the credit of the authorization that was taken
}

// A run, and the history on each side of it.
pub data Run { before: History, input: Input, output: Output, after: History }

pub fn request_of(said: Response) -> Request {
  Request { id: said.document, batch: said.batch, query: said.query }
}

// Whether the outbox should take it.
pub fn History.counts(self, said: Response) -> Bool {
  @requests.has(request_of(said)) and (said.outcome is not :not_received or said.query > 0)
}

pub fn History.answers(self, id: Str, verdict: Verdict) -> List<Response> {
  @heard.filter(said => said.document == id and said.outcome == verdict)
}

pub fn History.has_heard(self, id: Str, batch: Int, verdict: Verdict) -> Bool {
  @answers(id, verdict).any(said => said.batch == batch)
}

pub fn History.last_sending(self, id: Str) -> Sending? {
  @sendings.last_where(sent => sent.id == id)
}

// Whether a later request was answered with a rejection.
pub fn History.is_overruled(self, asked: Request) -> Bool {
  @answers(asked.id, :rejected).any(said => (asked.batch, asked.query) < (said.batch, said.query))
}

// The sending that an `authorized` for this request would mean, if it came now.
fn History.credit(self, asked: Request) -> Sending {
  from_then = @sendings.filter(sent => sent.id == asked.id and sent.batch >= asked.batch)
  if asked.query == 0 { return from_then[0] }
  from_then.first_where(sent => not @has_heard(sent.id, sent.batch, :rejected)) else from_then[0]
}

fn History.note(edit self, responses: [Response]) {
  // An authorization is final, so nothing can reject its batch in a later run.
  taken = responses.filter(said => {
    @counts(said)
      and (said.outcome is not :rejected or @granted.get(said.document)?.batch != said.batch)
  })

  @heard += taken.sorted_by(said => said.detail[..])
  granting = taken.filter(said => said.outcome is :authorized).map(said => request_of(said))
  for asked in granting.sorted_by(one => (-one.batch, -one.query)) {
    if not @credits.has(asked) { @credits[asked] = @credit(asked) }
    if not @granted.has(asked.id) and not @is_overruled(asked) {
      @granted[asked.id] = @credits[asked]
    }
  }
}

pub fn History.run(self, input: Input, now: Moment = minute(0)) -> Run {
  var after = copy self
  output = runs.perform(edit after.outbox, input, [], now)
  after.note(input.responses)
  for batch in output.batches {
    for sent in batch.documents {
      after.requests.push(Request { id: sent.id, batch: batch.batch, query: 0 })
      after.sendings.push(Sending {
        id: sent.id,
        batch: batch.batch,
        revision: sent.revision,
        issuer: batch.issuer,
      })
    }
  }

  for query in output.queries {
    for id in query.documents {
      after.requests.push(Request { id, batch: query.batch, query: query.query })
    }
  }

  Run { before: self, input, output, after }
}

// What `status` should say about an authorized document's revisions.
fn History.expected_remark(self, granted: Sending) -> Text {
  credited = @credits.values().filter(sent => sent.id == granted.id)
  revisions = Set.of(credited.map(sent => sent.revision)).keys().sorted().map(one => "{one}")
  latest = @outbox.entries[granted.id].document.revision
  if revisions.size > 1 {
    "revisions {revisions.join(" and ")} were each reported as authorized"
  } else if granted.revision < latest {
    "for revision {granted.revision}, and not {latest}"
  } else {
    ""
  }
}

// Expects `status` to give the batch and the revisions that the authorizations are credited to.
pub fn History.check_credits(self) {
  for id, _ in @outbox.entries {
    expect @outbox.is_authorized(id) == @granted.has(id)
    granted = @granted.get(id) else continue
    expect row(@outbox, id).batch == granted.batch
    expect row(@outbox, id).remark == @expected_remark(granted)
  }
}

// Expects the summary to name just the documents that have gained a remark about their revisions.
pub fn Run.check_older_revisions(self) {
  gained = @after.outbox.entries.keys().filter(id => {
    @after.remarks_on_revisions(id) and not @before.remarks_on_revisions(id)
  })

  check_named(@after.outbox, @output, "authorized in an older revision", gained)
}

fn History.remarks_on_revisions(self, id: Id) -> Bool {
  @outbox.entries.has(id) and row(@outbox, id).remark.contains("revision")
}
