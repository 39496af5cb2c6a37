// Why a run's responses, taken one at a time, keep the rules about all of them together.
part of rules

pub spec fn is_by_verdict(heard: [Response]) -> Bool {
  every j in 0..heard.size {
    every i in 0..j { Int(heard[i].outcome) <= Int(heard[j].outcome) }
  }
}

// What's known of an entry once it has heard the first `count` responses.
pub spec fn has_heard(before: Entry, entry: Entry, heard: [Response], count: Int) -> Bool {
  opaque
  0 <= count <= heard.size
    and has_same_requests(before, entry)
    and entry.document.id == before.document.id
    and entry.document.revision == before.document.revision
    and if before.authorization is none
        and before.attempts.last() is some(was)
        and entry.attempts.last() is some(now) {
          (every i, sent in before.attempts {
            rejections_so_far(before, sent, entry.attempts[i], heard, count)
          })
            and authorizations_so_far(before, entry, heard, count)
            and (every i, sent in before.attempts {
              reasons_so_far(before, sent, entry.attempts[i], heard, count)
            })
            and processing_so_far(before, entry, was, now, heard, count)
            and disputes_so_far(before, entry, was, now, heard, count)
            and losses_so_far(before, entry, was, now, heard, count)
            and ((any i in 0..count { heard[i].outcome is not :rejected })
              or (entry.authorization is none and every i, sent in before.attempts {
                entry.attempts[i].outcome is :rejected(_)
                  or (entry.attempts[i].outcome == sent.outcome
                    and entry.attempts[i].as_of == sent.as_of)
              }))
        } else if before.authorization is some(granted) {
          is_kept(entry.authorization, granted) and every i, sent in before.attempts {
            entry.attempts[i].outcome == sent.outcome
              or (entry.attempts[i].outcome is :rejected(_)
                and any j in 0..count { rejects(heard[j], before, sent) })
          }
        } else {
          entry.authorization is none
        }
}

// The sending is rejected as of the latest request that any rejection has answered.
spec fn rejections_so_far(
  before: Entry,
  was: Attempt,
  now: Attempt,
  heard: [Response],
  count: Int,
) -> Bool {
  (if was.outcome is :rejected(_) { now.outcome is :rejected(_) and now.as_of >= was.as_of })
    and (every i in 0..count {
      if rejects(heard[i], before, was) {
        now.outcome is :rejected(_) and now.as_of >= heard[i].query
      }
    })
    and if now.outcome is :rejected(_) {
      (was.outcome is :rejected(_) and now.as_of == was.as_of) or any i in 0..count {
        rejects(heard[i], before, was) and heard[i].query == now.as_of
      }
    }
}

spec fn reasons_so_far(
  before: Entry,
  was: Attempt,
  now: Attempt,
  heard: [Response],
  count: Int,
) -> Bool {
  (if has_reason(was) { has_reason(now) }) and every i in 0..count {
    if rejects(heard[i], before, was) and not heard[i].detail.is_empty() { has_reason(now) }
  }
}

spec fn processing_so_far(
  before: Entry,
  entry: Entry,
  was: Attempt,
  now: Attempt,
  heard: [Response],
  count: Int,
) -> Bool {
  now.last_processing >= was.last_processing
    and (entry.authorization is not none or every i in 0..count {
      if heard[i].outcome is :processing and answers(heard[i], before) {
        now.last_processing >= heard[i].query
      }
    })
}

spec fn is_overruled(said: Response, entry: Entry) -> Bool {
  any sent in entry.attempts {
    sent.outcome is :rejected(_) and said.is_before(sent.batch, sent.as_of)
  }
}

// A run hears its rejections first, so they're all in the entry by the time of an authorization,
// and no list of responses has any to add.
spec fn is_credited_on_record(said: Response, sent: Attempt, entry: Entry) -> Bool {
  is_credited(said, sent, entry, heard: [])
}

// Whether the authorization has the batch and the revision that this response is credited to.
spec fn is_due_to(granted: Authorization, said: Response, entry: Entry) -> Bool {
  any sent in entry.attempts {
    sent.batch == granted.batch
      and sent.revision == granted.revision
      and is_credited_on_record(said, sent, entry)
  }
}

// The rejections have all been heard by now, so the entry itself shows which authorizations are
// late.
spec fn authorizations_so_far(before: Entry, entry: Entry, heard: [Response], count: Int) -> Bool {
  if entry.authorization is some(granted) {
    granted.was_withdrawn == before.is_withdrawn and any i in 0..count {
      is_authorization(heard[i], before)
        and not is_overruled(heard[i], entry)
        and is_due_to(granted, heard[i], entry)
    }
  } else {
    entry.is_withdrawn == before.is_withdrawn and every i in 0..count {
      if is_authorization(heard[i], before) { is_overruled(heard[i], entry) }
    }
  }
}

// A dispute that began in this run is as of the latest query, so nothing in the run can settle it.
spec fn disputes_so_far(
  before: Entry,
  entry: Entry,
  was: Attempt,
  now: Attempt,
  heard: [Response],
  count: Int,
) -> Bool {
  entry.authorization is not none
    or now.disputed_after == was.last_query
    or ((every i in 0..count { not is_new_authorization(heard[i], before) })
      and has_same_other_authorizations(before, entry)
      and (now.disputed_after == was.disputed_after
        or (now.disputed_after is none
          and was.disputed_after is some(query)
          and any i in 0..count { ends_dispute(heard[i], before, query, heard) })))
}

// An unanswered sending is lost only as of a query that's later than every sign of its arrival.
spec fn losses_so_far(
  before: Entry,
  entry: Entry,
  was: Attempt,
  now: Attempt,
  heard: [Response],
  count: Int,
) -> Bool {
  if was.outcome is not :unknown or now.outcome is :rejected(_) { return true }
  if now.outcome is :unknown {
    entry.authorization is not none or every i in 0..count {
      if answers(heard[i], before) and heard[i].outcome is not :not_received {
        heard[i].query <= now.as_of and heard[i].outcome is :processing
      }
    }
  } else {
    (any i in 0..count {
      heard[i].outcome is :not_received
        and answers(heard[i], before)
        and heard[i].query == now.as_of
    })
      and now.as_of >= was.last_processing
      and every i in 0..count {
        if answers(heard[i], before) and heard[i].outcome is not :not_received {
          heard[i].query < now.as_of
        }
      }
  }
}

pub proof fn heard_none(entry: Entry, heard: [Response]) { claim has_heard(entry, entry, heard, 0) }

pub proof fn heard_next(before: Entry, entry: Entry, next: Entry, heard: [Response], count: Int) {
  require is_by_verdict(heard), count < heard.size, has_heard(before, entry, heard, count)
  require next == entry.having_heard(heard[count])
  claim has_heard(before, next, heard, count + 1)

  heard_one(entry, next, heard[count])
  if before.authorization is none
      and before.attempts.last() is some(was)
      and next.attempts.last() is some(now) {
    prove has_same_requests(before, entry) and entry.document.id == before.document.id

    // The rejections come first, so what's late can't change once an authorization is heard.
    prove if heard[count].outcome is :rejected {
      every i in 0..count { heard[i].outcome is :rejected }
    }

    prove is_authorization(heard[count], before) == is_authorization(heard[count], entry)
    prove every said: Response {
      if heard[count].outcome is not :rejected {
        is_overruled(said, next) == is_overruled(said, entry)
      }
    }

    prove authorizations_so_far(before, entry, heard, count)
    prove if entry.authorization is some(granted) and next.authorization is some(kept) {
      every said: Response {
        if is_due_to(granted, said, entry) { is_due_to(kept, said, next) }
      }
    }

    prove authorizations_so_far(before, next, heard, count + 1)
    latest = entry.attempts[entry.attempts.size - 1]
    prove processing_so_far(before, entry, was, latest, heard, count)
    prove processing_so_far(before, next, was, now, heard, count + 1)
    prove disputes_so_far(before, entry, was, latest, heard, count)
    prove disputes_so_far(before, next, was, now, heard, count + 1)
    prove losses_so_far(before, entry, was, latest, heard, count)
    prove losses_so_far(before, next, was, now, heard, count + 1)
  }
}

// What one response can do to each sending, to the authorization and to a dispute.
proof fn heard_one(entry: Entry, next: Entry, said: Response) {
  require next == entry.having_heard(said)
  claim has_same_requests(entry, next)
  claim if entry.authorization is some(granted) { is_kept(next.authorization, granted) }
  claim if entry.authorization is not none {
    every i, was in entry.attempts {
      next.attempts[i].outcome == was.outcome
        or (next.attempts[i].outcome is :rejected(_) and rejects(said, entry, was))
    }
  }

  claim if entry.authorization is not none and said.outcome is not :rejected {
    has_same_outcomes(entry, next)
  }

  claim if entry.authorization is none {
    every i, was in entry.attempts { records_rejection(entry, was, next.attempts[i], said) }
  }

  claim if entry.authorization is none {
    (next.authorization is not none)
      == (is_authorization(said, entry) and not is_overruled(said, entry))
  }

  claim if entry.authorization is none and next.authorization is some(granted) {
    is_due_to(granted, said, next) and granted.was_withdrawn == entry.is_withdrawn
  }

  claim if next.authorization is none { next.is_withdrawn == entry.is_withdrawn }
  claim every i, was in entry.attempts {
    next.attempts[i].last_processing >= was.last_processing
      and if has_reason(was)
          or (entry.authorization is none
            and rejects(said, entry, was)
            and not said.detail.is_empty()) {
              has_reason(next.attempts[i])
            }
  }

  claim if entry.authorization is none and said.outcome is :processing and answers(said, entry) {
    next.attempts.last() is some(now) and now.last_processing >= said.query
  }

  claim if next.authorization is none
      and entry.attempts.last() is some(was)
      and next.attempts.last() is some(now) {
    if is_new_authorization(said, entry) {
      now.disputed_after == was.last_query
    } else {
      has_same_other_authorizations(entry, next)
        and now.disputed_after
          == if was.disputed_after is some(query) and ends_dispute(said, entry, query, [said]) {
            none
          } else {
            was.disputed_after
          }
    }
  }

  // So a response is about at most one sending.
  prove every j in 0..entry.attempts.size {
    every i in 0..j { entry.attempts[i].batch < entry.attempts[j].batch }
  }
}

// Whether a rejection of the sending is recorded just if this response is one, or it was already.
spec fn records_rejection(entry: Entry, was: Attempt, now: Attempt, said: Response) -> Bool {
  if rejects(said, entry, was) {
    now.outcome is :rejected(_)
      and now.as_of
        == if was.outcome is :rejected(_) { max(was.as_of, said.query) } else { said.query }
  } else if was.outcome is :rejected(_) or said.outcome is :rejected | :authorized {
    now.outcome == was.outcome and now.as_of == was.as_of
  } else {
    now.outcome is not :rejected(_)
  }
}

pub proof fn heard_all(before: Entry, after: Entry, heard: [Response], given: [Response]) {
  require has_heard(before, after, heard, heard.size), is_permutation(heard, given)
  claim follows_responses(before, after, given)
  claim has_same_requests(before, after)

  // By now the entry itself shows which sendings were rejected, so it shows what's credited.
  if before.authorization is none and after.authorization is some(granted) {
    prove has_same_requests(before, after)
    prove every i, sent in before.attempts {
      (after.attempts[i].outcome is :rejected(_)) == is_rejected(sent, before, given)
    }

    prove every said in given { is_overruled(said, after) == is_late(said, before, given) }
    prove every said in given {
      every i, sent in before.attempts {
        if is_credited_on_record(said, after.attempts[i], after) {
          is_credited(said, sent, before, given)
        }
      }
    }

    prove authorizations_so_far(before, after, heard, heard.size)
  }
}
