// Why a run's responses, taken one at a time, keep the rules about all of them together.
part of rules

pub spec fn is_by_verdict(heard: [Response]) -> Bool {
  every j in 0..heard.size {
    every i in 0..j { Int(heard[i].outcome) <= Int(heard[j].outcome) }
  }
}

// What's known of an entry once it has heard the first `count` responses.
pub spec fn has_heard(before: Entry, entry: Entry, heard: [Response], count: Int) -> Bool {
  opaque
  0 <= count <= heard.size
    and has_same_requests(before, entry)
    and entry.document.id == before.document.id
    and entry.document.revision == before.document.revision
    and if before.authorization is none
        and before.attempts.last() is some(was)
        and entry.attempts.last() is some(now) {
          rejections_so_far(before, was, now, heard, count)
            and authorizations_so_far(before, entry, heard, count)
            and losses_so_far(before, entry, was, now, heard, count)
            and ((any i in 0..count { heard[i].outcome is not :rejected })
              or (entry.authorization is none
                and (now.outcome is :rejected(_)
                  or (now.outcome == was.outcome and now.as_of == was.as_of))))
        } else {
          entry == before
        }
}

// The sending is rejected as of the latest request that any rejection has answered.
spec fn rejections_so_far(
  before: Entry,
  was: Attempt,
  now: Attempt,
  heard: [Response],
  count: Int,
) -> Bool {
  (if was.outcome is :rejected(_) { now.outcome is :rejected(_) and now.as_of >= was.as_of })
    and (every i in 0..count {
      if rejects(heard[i], before, was) {
        now.outcome is :rejected(_) and now.as_of >= heard[i].query
      }
    })
    and if now.outcome is :rejected(_) {
      (was.outcome is :rejected(_) and now.as_of == was.as_of) or any i in 0..count {
        heard[i].outcome is :rejected
          and answers(heard[i], before)
          and heard[i].query == now.as_of
          and (was.outcome is not :not_received or heard[i].query > was.as_of)
      }
    }
}

spec fn is_overruled(said: Response, entry: Entry) -> Bool {
  entry.attempts.last() is some(sent)
    and sent.outcome is :rejected(_)
    and sent.revision >= entry.document.revision
    and said.is_before(sent.batch, sent.as_of)
}

// The rejections have all been heard by now, so the entry itself shows which authorizations are
// late.
spec fn authorizations_so_far(before: Entry, entry: Entry, heard: [Response], count: Int) -> Bool {
  if entry.authorization is some(granted) {
    any i in 0..count {
      heard[i].outcome is :authorized
        and heard[i].document == before.document.id
        and heard[i].batch == granted.batch
        and before.attempts.any(sent => sent.batch == granted.batch)
        and not is_overruled(heard[i], entry)
    }
  } else {
    every i in 0..count {
      if heard[i].outcome is :authorized and answers(heard[i], before) {
        is_overruled(heard[i], entry)
      }
    }
  }
}

// An unanswered sending is lost only as of a query that's later than every sign of its arrival.
spec fn losses_so_far(
  before: Entry,
  entry: Entry,
  was: Attempt,
  now: Attempt,
  heard: [Response],
  count: Int,
) -> Bool {
  if was.outcome is not :unknown or now.outcome is :rejected(_) { return true }
  if now.outcome is :unknown {
    entry.authorization is not none or every i in 0..count {
      if answers(heard[i], before) and heard[i].outcome is not :not_received {
        heard[i].query <= now.as_of and heard[i].outcome is :processing
      }
    }
  } else {
    (any i in 0..count {
      heard[i].outcome is :not_received
        and answers(heard[i], before)
        and heard[i].query == now.as_of
    })
      and every i in 0..count {
        if answers(heard[i], before) and heard[i].outcome is not :not_received {
          heard[i].query < now.as_of
        }
      }
  }
}

pub proof fn heard_none(entry: Entry, heard: [Response]) { claim has_heard(entry, entry, heard, 0) }

pub proof fn heard_next(before: Entry, entry: Entry, next: Entry, heard: [Response], count: Int) {
  require is_by_verdict(heard), count < heard.size, has_heard(before, entry, heard, count)
  require next == entry.having_heard(heard[count])
  claim has_heard(before, next, heard, count + 1)
}

pub proof fn heard_all(before: Entry, after: Entry, heard: [Response], given: [Response]) {
  require has_heard(before, after, heard, heard.size), is_permutation(heard, given)
  claim authorizes_rightly(before, after, given)
  claim keeps_rejections(before, after, given)
  claim settles_rightly(before, after, given)
  claim has_same_requests(before, after)
}
