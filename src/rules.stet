// The terms in which the claims about a whole run are stated. None of this is built.
//
// `before` and `after` are one document's entry at the start and the end of a run, and `heard` is
// all of that run's responses, in any order.
part proofs/responses

import ./attempts { Attempt }
import ./authorizations { Authorization, is_kept }
import ./documents { Document }
import ./entries { Entry }
import ./outbox { BatchRecord }
import ./requests { Name }
import ./responses { Response }

// Whether it answers a request that was really made about this sending of the document.
pub spec fn is_about(said: Response, entry: Entry, sent: Attempt) -> Bool {
  said.document == entry.document.id and said.batch == sent.batch and sent.is_named_in(said.query)
}

// Whether it's about the document's latest sending.
pub spec fn answers(said: Response, entry: Entry) -> Bool {
  entry.attempts.last() is some(sent) and is_about(said, entry, sent)
}

// Whether it's an authorization that answers a request about any of the document's sendings.
pub spec fn is_authorization(said: Response, entry: Entry) -> Bool {
  said.outcome is :authorized and any sent in entry.attempts { is_about(said, entry, sent) }
}

// Whether it's a rejection of this sending.
pub spec fn rejects(said: Response, entry: Entry, sent: Attempt) -> Bool {
  said.outcome is :rejected and is_about(said, entry, sent)
}

// Whether a later request was answered with a rejection, in this run or an earlier one. It makes no
// difference whether the document has since been revised or sent again.
pub spec fn is_late(said: Response, before: Entry, heard: [Response]) -> Bool {
  any sent in before.attempts {
    (sent.outcome is :rejected(_) and said.is_before(sent.batch, sent.as_of))
      or any other in heard {
        rejects(other, before, sent) and said.is_before(other.batch, other.query)
      }
  }
}

// Whether the sending was rejected, in this run or an earlier one.
pub spec fn is_rejected(sent: Attempt, before: Entry, heard: [Response]) -> Bool {
  sent.outcome is :rejected(_) or any said in heard { rejects(said, before, sent) }
}

// Whether this authorization is to be reported as that sending's. A batch's own answer is that
// batch's. A query's goes to the first sending from there on that wasn't rejected, if there is one.
pub spec fn is_credited(said: Response, sent: Attempt, before: Entry, heard: [Response]) -> Bool {
  if said.query == 0 { return sent.batch == said.batch }
  if is_rejected(sent, before, heard) {
    sent.batch == said.batch and every other in before.attempts {
      if other.batch >= said.batch { is_rejected(other, before, heard) }
    }
  } else {
    sent.batch >= said.batch and every other in before.attempts {
      if said.batch <= other.batch < sent.batch { is_rejected(other, before, heard) }
    }
  }
}

// Whether the document's outcome follows from all of the responses together.
pub spec fn follows_responses(before: Entry, after: Entry, heard: [Response]) -> Bool {
  authorizes_rightly(before, after, heard)
    and keeps_rejections(before, after, heard)
    and keeps_reasons(before, after, heard)
    and keeps_processing(before, after, heard)
    and invents_no_outcome(before, after, heard)
    and disputes_rightly(before, after, heard)
}

// A document becomes authorized only by an authorization of it, for a request that named it, that
// isn't late. And any that isn't late does authorize it. It records whether it ended a withdrawal.
pub spec fn authorizes_rightly(before: Entry, after: Entry, heard: [Response]) -> Bool {
  if before.authorization is some(granted) { return is_kept(after.authorization, granted) }
  if after.authorization is some(granted) {
    granted.was_withdrawn == before.is_withdrawn and any said in heard {
      is_authorization(said, before)
        and not is_late(said, before, heard)
        and any sent in before.attempts {
          sent.batch == granted.batch
            and sent.revision == granted.revision
            and is_credited(said, sent, before, heard)
        }
    }
  } else {
    every said in heard {
      if is_authorization(said, before) { is_late(said, before, heard) }
    }
  }
}

// A new authorization that isn't taken leaves the document disputed, so it's queried and not sent.
// A dispute ends only on the answer to a query that was made after it began.
pub spec fn disputes_rightly(before: Entry, after: Entry, heard: [Response]) -> Bool {
  if after.authorization is not none { return true }
  was = before.attempts.last() else return true
  now = after.attempts.get(before.attempts.size - 1) else return false
  if now.disputed_after == was.last_query { return true }
  if heard.any(said => is_new_authorization(said, before)) { return false }
  query = was.disputed_after else return now.disputed_after is none
  now.disputed_after == query or heard.any(said => ends_dispute(said, before, query, heard))
}

// Whether it's an authorization, and isn't a repeat of one that wasn't taken.
pub spec fn is_new_authorization(said: Response, entry: Entry) -> Bool {
  is_authorization(said, entry) and not entry.has_other_authorization(said)
}

// Whether it ends a dispute that began after this query, by saying in answer to a later one that
// the document isn't authorized.
pub spec fn ends_dispute(said: Response, entry: Entry, query: Int, heard: [Response]) -> Bool {
  answers(said, entry)
    and said.query > query
    and (said.outcome is :rejected
      or (said.outcome is :not_received and not is_outdated(said, entry, heard)))
}

// Whether a later query about the latest sending has said `processing`, in this run or an earlier
// one.
pub spec fn is_outdated(said: Response, entry: Entry, heard: [Response]) -> Bool {
  (entry.attempts.last() is some(sent) and said.query < sent.last_processing)
    or any other in heard {
      other.outcome is :processing and answers(other, entry) and said.query < other.query
    }
}

// The latest `processing` about the latest sending is recorded, so that a later run can tell what's
// outdated.
pub spec fn keeps_processing(before: Entry, after: Entry, heard: [Response]) -> Bool {
  if after.authorization is not none { return true }
  was = before.attempts.last() else return true
  now = after.attempts.get(before.attempts.size - 1) else return false
  now.last_processing >= was.last_processing and every said in heard {
    if said.outcome is :processing and answers(said, before) { now.last_processing >= said.query }
  }
}

// Whether a query didn't find the document, that isn't outdated, and none of this run's answers to
// that query or a later one says that the service has it.
pub spec fn is_lost(before: Entry, heard: [Response]) -> Bool {
  any said in heard {
    said.outcome is :not_received
      and said.query >= 1
      and answers(said, before)
      and not is_outdated(said, before, heard)
      and every other in heard {
        if answers(other, before) and other.query >= said.query { other.outcome is :not_received }
      }
  }
}

// Each sending's rejection is recorded, and stays, so that a later run can tell what's late.
pub spec fn keeps_rejections(before: Entry, after: Entry, heard: [Response]) -> Bool {
  before.authorization is not none or every i, was in before.attempts {
    after.attempts.get(i) is some(now)
      and (if was.outcome is :rejected(_) {
        now.outcome is :rejected(_) and now.as_of >= was.as_of
      })
      and every said in heard {
        if rejects(said, before, was) { now.outcome is :rejected(_) and now.as_of >= said.query }
      }
  }
}

// Until the document is authorized, a sending has a reason if it had one or any rejection gives
// one.
pub spec fn keeps_reasons(before: Entry, after: Entry, heard: [Response]) -> Bool {
  before.authorization is not none or every i, was in before.attempts {
    after.attempts.get(i) is some(now)
      and (if has_reason(was) { has_reason(now) })
      and every said in heard {
        if rejects(said, before, was) and not said.detail.is_empty() { has_reason(now) }
      }
  }
}

spec fn has_reason(sent: Attempt) -> Bool {
  sent.outcome is :rejected(reason) and not reason.is_empty()
}

// The latest sending's outcome is only ever what the service said about it.
pub spec fn invents_no_outcome(before: Entry, after: Entry, heard: [Response]) -> Bool {
  was = before.attempts.last() else return true
  now = after.attempts.get(before.attempts.size - 1) else return false
  match now.outcome {
    :rejected(_) => is_rejected(was, before, heard)
    :not_received =>
      was.outcome is :not_received or (was.outcome is :unknown and is_lost(before, heard))
    :unknown => was.outcome is not :rejected(_)
  }
}

// Whether a run may send this revision of the document without risking a duplicate.
pub spec fn may_send(document: Document, before: Entry, heard: [Response]) -> Bool {
  if before.authorization is not none { return false }
  was = before.attempts.last() else return true
  was.outcome is :not_received
    or (was.outcome is :unknown and is_lost(before, heard))
    or (is_rejected(was, before, heard) and document.revision > was.revision)
}

// What's waiting to be authorized is just as the provider gave it, and is never an older revision.
pub spec fn is_as_given(before: Entry?, after: Entry, given: [Document]) -> Bool {
  after.document.revision >= (before?.document.revision else 1)
    and (after.authorization is not none
      or after.document == before?.document
      or given.has(after.document))
}

// A document stays withdrawn unless it's authorized or a higher revision is taken. Otherwise it's
// withdrawn only if the run is asked to, and the service neither has it nor may have it.
pub spec fn withdraws_rightly(before: Entry?, after: Entry, is_asked: Bool) -> Bool {
  if after.authorization is not none { return not after.is_withdrawn }
  if before is some(was) and was.is_withdrawn and after.document.revision <= was.document.revision {
    return after.is_withdrawn
  }

  after.is_withdrawn == (is_asked and not after.is_in_doubt())
}

// Whether they have the same sendings and queries, whatever their outcomes.
pub spec fn has_same_requests(before: Entry, after: Entry) -> Bool {
  after.attempts.size == before.attempts.size and every i, sent in before.attempts {
    after.attempts[i].batch == sent.batch
      and after.attempts[i].revision == sent.revision
      and after.attempts[i].last_query == sent.last_query
      and after.attempts[i].gaps == sent.gaps
  }
}

// Whether all that the service has said about the document is left as it was, except that an
// authorization that wasn't taken may gain a missing protocol number.
pub spec fn keeps_answers(before: Entry, after: Entry) -> Bool {
  after.authorization == before.authorization
    and has_same_outcomes(before, after)
    and has_same_other_authorizations(before, after)
}

spec fn has_same_outcomes(before: Entry, after: Entry) -> Bool {
  after.attempts.size >= before.attempts.size and every i, sent in before.attempts {
    after.attempts[i].outcome == sent.outcome
      and after.attempts[i].as_of == sent.as_of
      and after.attempts[i].reason_as_of == sent.reason_as_of
      and after.attempts[i].last_processing == sent.last_processing
      and after.attempts[i].disputed_after == sent.disputed_after
      and after.attempts[i].batch == sent.batch
      and after.attempts[i].revision == sent.revision
  }
}

spec fn has_same_other_authorizations(before: Entry, after: Entry) -> Bool {
  every i, sent in before.attempts {
    others = after.attempts[i].other_authorizations
    others.size == sent.other_authorizations.size and every j, was in sent.other_authorizations {
      others[j].query == was.query
        and others[j].revision == was.revision
        and (was.protocol.is_empty() or others[j].protocol == was.protocol)
    }
  }
}

// When the wait for a batch's answer starts, for a run that finds these requests untaken. It's none
// while any of them is about the batch.
pub spec fn wait_start(before: BatchRecord, batch: Int, untaken: [Name], now: Moment) -> Moment? {
  if any name in untaken { name.batch == batch } { none } else { before.taken_at else now }
}

// Whether the wait has started, and has either lasted or started that far ahead of the clock.
pub spec fn is_over(start: Moment?, wait: Duration, now: Moment) -> Bool {
  start is some(time) and (now - time >= wait or time - now >= wait)
}
