// What the outbox remembers about one document, and how each event changes that.
import bytes { Bytes }
import ./documents { Document, Ordinal }
import ./responses { Response }

pub type Standing = queued | unanswered | authorized | rejected

pub type Outcome = unknown | rejected(reason: Text)

// One sending of the document.
pub data Attempt { batch: Ordinal, outcome: Outcome = :unknown }

pub data Authorization { batch: Ordinal, protocol: Text }

pub type Entry {
  pub readonly document: Document,
  pub readonly attempts: List<Attempt> = [],  // oldest first
  pub readonly authorization: Authorization? = none,
}
  // The document is in at most one open batch: every batch before its latest has an outcome.
  claim every i in 1..@attempts.size { @attempts[i - 1].outcome is not :unknown }

  // An authorization is final.
  claim every method {
    if old @authorization is not none { @authorization == old @authorization }
  }

pub Entry is Bytes

// Why a line of input was refused. The rest of the run goes on without it.
pub table Refusal  | message: Str {
  conflict         | "it differs from the document in the outbox"
  unknown_document | "the outbox has no such document"
  never_sent       | "the document wasn't in that batch"
}

pub fn Entry.new(take document: Document) -> Entry { Entry { document } }

pub fn Entry.standing(self) -> Standing {
  if @authorization is not none { return :authorized }
  latest = @attempts.last() else return :queued
  match latest.outcome {
    :unknown => :unanswered
    :rejected(_) => :rejected
  }
}

// The batch whose answer the document is waiting for, if any.
pub fn Entry.open_batch(self) -> Ordinal? {
  if @standing() is :unanswered { @attempts.last()?.batch } else { none }
}

// Records that the document goes out in this batch.
pub fn Entry.send(edit self, batch: Ordinal) {
  proved require @standing() is :queued
  claim @open_batch() == batch

  @attempts.push(Attempt { batch })
}

// Applies a response about this document. One that's late or repeated changes nothing.
pub fn Entry.hear(edit self, response: Response) {
  claim if fails { self == old self }

  // Only the service's own word, about a batch that held the document, authorizes it.
  claim if @authorization != old @authorization {
    response.outcome is :authorized and (old @attempts).any(sent => sent.batch == response.batch)
  }

  index = @attempts.find_where(sent => sent.batch == response.batch) else fail Refusal.never_sent
  if @standing() is not :unanswered { return }
  match response.outcome {
    :authorized => {
      @authorization = Authorization { batch: response.batch, protocol: response.detail }
    }
    :rejected => @attempts[index].outcome = :rejected(response.detail)
  }
}
