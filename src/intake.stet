// Takes a run's responses, documents and withdrawals into the outbox.
import ./documents { Document, Id }
import ./entries { Entry }
import ./guarantees
import ./outbox { Outbox }
import ./refusals { Refusal }
import ./responses { Response }
import ./rules

// Returns a line for each part of the input that's refused.
pub fn take_input(
  edit outbox: Outbox,
  heard: [Response],
  given: [Document],
  withdrawals: [Id],
) -> List<Text> {
  claim guarantees.hears_responses(old outbox, outbox, heard)
  claim guarantees.takes_documents(old outbox, outbox, given, result)
  claim guarantees.makes_withdrawals(old outbox, outbox, withdrawals, result)
  claim outbox.batches == (old outbox).batches and makes_no_request(old outbox, outbox)

  // The responses come first, so that a rejection and its revision can arrive together.
  var refusals = take_responses(edit outbox, heard)
  refusals += take_documents(edit outbox, given)
  refusals += take_withdrawals(edit outbox, withdrawals)
  refusals
}

// Whether no document has been sent or queried since `before`.
pub spec fn makes_no_request(before: Outbox, after: Outbox) -> Bool {
  every id, entry in after.entries {
    if before.entries.get(id) is some(was) {
      rules.has_same_requests(was, entry)
    } else {
      entry.attempts.is_empty()
    }
  }
}

// Returns a line for each response that's refused.
fn take_responses(edit outbox: Outbox, given: [Response]) -> List<Text> {
  claim outbox.batches == (old outbox).batches
  claim every id, _ in outbox.entries { (old outbox).entries.has(id) }
  claim every id, before in (old outbox).entries {
    outbox.entries.get(id) is some(after)
      and rules.follows_responses(before, after, given)
      and rules.has_same_requests(before, after)
      and after.document.revision == before.document.revision
      and (after.authorization is not none or after.document == before.document)
      and after.is_withdrawn == (before.is_withdrawn and after.authorization is none)
  }

  heard = responses.in_order(given)
  var refusals = List<Text>()
  for at, response in heard {
    // Each entry reflects just the responses so far. proofs/responses.stet says what that means.
    invariant every id, before in (old outbox).entries {
      outbox.entries.get(id) is some(entry) and rules.has_heard(before, entry, heard, at)
    }

    // Only an authorization changes a document, by dropping its content, or ends a withdrawal.
    invariant every id, before in (old outbox).entries {
      outbox.entries.get(id) is some(entry)
        and (entry.authorization is not none or entry.document == before.document)
        and entry.is_withdrawn == (before.is_withdrawn and entry.authorization is none)
    }

    spec was = outbox
    outbox.hear(response) catch e {
      refusals.push("the response about {response.document} in batch {response.batch}: {e.message}")
    }

    prove every id, before in (old outbox).entries {
      outbox.entries.get(id) is some(entry) and rules.has_heard(before, entry, heard, at + 1)
    } by {
      rules.heard_next(before, was.entries[id], outbox.entries[id], heard, at)
    }
  }

  prove every id, before in (old outbox).entries {
    outbox.entries.get(id) is some(after)
      and rules.follows_responses(before, after, given)
      and rules.has_same_requests(before, after)
  } by {
    rules.heard_all(before, outbox.entries[id], heard, given)
  }

  outbox.recall_protocols()
  refusals
}

// Returns a line for each document that's refused.
fn take_documents(edit outbox: Outbox, given: [Document]) -> List<Text> {
  claim outbox.batches == (old outbox).batches
  claim every id, before in (old outbox).entries {
    outbox.entries.get(id) is some(after) and is_at_most_revised(before, after, given)
  }

  claim every id, after in outbox.entries {
    (old outbox).entries.has(id)
      or (after.attempts.is_empty()
        and after.authorization is none
        and not after.is_withdrawn
        and given.has(after.document))
  }

  claim every document in given { is_taken_or_refused(document, old outbox, outbox, result) }
  claim every document in given {
    outbox.entries.get(document.id) is some(after)
      and (after.document.revision >= document.revision
        or after.authorization is not none
        or after.is_in_doubt()
        or (old outbox).leaves_issuer(document))
  }

  var refusals = List<Text>()
  for at, document in given {
    invariant every id, entry in outbox.entries {
      entry.authorization is none or (old outbox).entries.get(id) == entry
    }

    invariant every id, before in (old outbox).entries {
      outbox.entries.get(id) is some(after) and is_at_most_revised(before, after, given)
    }

    invariant every id, entry in outbox.entries {
      (old outbox).entries.has(id) or (entry.attempts.is_empty() and not entry.is_withdrawn)
    }

    invariant outbox.batches == (old outbox).batches
    invariant every done in given[..at] { is_taken_or_refused(done, old outbox, outbox, refusals) }
    invariant every done in given[..at] {
      outbox.entries.get(done.id) is some(entry)
        and (entry.document.revision >= done.revision
          or entry.authorization is not none
          or entry.is_in_doubt()
          or (old outbox).leaves_issuer(done))
    }

    prove if outbox.leaves_issuer(document) { (old outbox).leaves_issuer(document) }
    outbox.add(document) catch e { refusals.push(refusal_line(document.id, e)) }
  }

  refusals
}

// Whether the only change, if any, is to one of the given revisions, which ends a withdrawal.
spec fn is_at_most_revised(before: Entry, after: Entry, given: [Document]) -> Bool {
  after.attempts == before.attempts
    and after.authorization == before.authorization
    and after.document.revision >= before.document.revision
    and (after.document == before.document or given.has(after.document))
    and after.is_withdrawn
      == (before.is_withdrawn and after.document.revision == before.document.revision)
}

pub fn refusal_line(id: Id, reason: Refusal) -> Text { "document {id}: {reason.message}" }

// Whether a document that's new, or a higher revision, is in the outbox, has been overtaken there
// by a still higher one, or is named in a refusal.
pub spec fn is_taken_or_refused(
  given: Document,
  before: Outbox,
  after: Outbox,
  refusals: [Text],
) -> Bool {
  given.revision <= (before.entries.get(given.id)?.document.revision else 0)
    or (after.entries.get(given.id) is some(entry)
      and (entry.document == given or entry.document.revision > given.revision))
    or any reason in Refusal.all { refusals.has(refusal_line(given.id, reason)) }
}

// Returns a line for each withdrawal that's refused.
fn take_withdrawals(edit outbox: Outbox, ids: [Id]) -> List<Text> {
  claim outbox.batches == (old outbox).batches
  claim every id, _ in outbox.entries { (old outbox).entries.has(id) }
  claim every id, before in (old outbox).entries {
    outbox.entries.get(id) is some(after) and after.is_after_withdrawing(before, ids.has(id))
  }

  claim every id in ids { is_made_or_refused(id, outbox, result) }

  var refusals = List<Text>()
  for at, id in ids {
    invariant every other, before in (old outbox).entries {
      outbox.entries.get(other) is some(after)
        and after.is_after_withdrawing(before, ids[..at].has(other))
    }

    invariant every done in ids[..at] { is_made_or_refused(done, outbox, refusals) }

    outbox.withdraw(id) catch e { refusals.push(withdrawal_refusal_line(id, e)) }
  }

  refusals
}

pub fn withdrawal_refusal_line(id: Id, reason: Refusal) -> Text {
  "the withdrawal of {id}: {reason.message}"
}

// Whether the document is withdrawn, or its withdrawal is named in a refusal.
pub spec fn is_made_or_refused(id: Id, outbox: Outbox, refusals: [Text]) -> Bool {
  (outbox.entries.get(id) is some(entry) and entry.is_withdrawn)
    or any reason in Refusal.all { refusals.has(withdrawal_refusal_line(id, reason)) }
}
