// One sending of a document, and what the service has said about it.
import bytes { Bytes }
import ./authorizations { OtherAuthorization }
import ./documents { Ordinal }
import ./responses { Response }

pub type Outcome = unknown | not_received | rejected(reason: Text)

// The queries between these two requests left the document out.
pub data Gap { after: Size, before: Size }

// One sending of the document. Its requests are numbered: 0 is the batch, and then come the
// queries.
pub data Attempt {
  batch: Ordinal,
  revision: Ordinal,
  outcome: Outcome = :unknown,
  as_of: Size = 0,         // the request whose answer gave that outcome
  reason_as_of: Size = 0,  // the one whose answer gave a rejection's reason
  last_query: Size = 0,    // the latest request that named the document
  gaps: List<Gap> = [],    // the earlier ones that didn't

  // The latest request that was answered with `processing`, even if a rejection stands.
  last_processing: Size = 0,

  // Set while a late authorization contradicts a rejection of this sending or an earlier one. Only
  // a query after this one can say which of the two is right.
  disputed_after: Size? = none,

  // The authorizations that answered its requests and weren't taken. `Entry.hear_late` adds those
  // that a rejection overrules, and `Entry.hear_further` those that follow the one that was taken.
  // They share a list because the saved state doesn't tell them apart, and nothing needs to.
  other_authorizations: List<OtherAuthorization> = [],
}

// Whether this request about the sending's batch named the document.
pub fn Attempt.is_named_in(self, request: Size) -> Bool {
  request <= @last_query and not @gaps.any(gap => gap.after < request < gap.before)
}

// Whether the requests that named the document are those that had in `before`, and its latest.
pub spec fn Attempt.is_named_as(self, before: Attempt) -> Bool {
  every request: Size {
    @is_named_in(request) == (before.is_named_in(request) or request == @last_query)
  }
}

// The one of its other authorizations that answers this request, if any.
pub fn Attempt.other_authorization(self, request: Size) -> edit OtherAuthorization? {
  @other_authorizations.first_where(other => other.query == request)
}

// Applies a response about this sending, other than an authorization.
pub fn Attempt.hear(edit self, response: Response) {
  if response.outcome is :not_received and response.query < @last_processing { return }
  if response.outcome is :processing { @last_processing = max(@last_processing, response.query) }

  is_after_dispute = @disputed_after is some(query) and response.query > query
  if is_after_dispute and response.outcome is not :processing { @disputed_after = none }

  if response.outcome is :rejected { return @reject(response.query, response.detail) }
  if @outcome is not :rejected(_) and response.query > @as_of {
    @outcome = if response.outcome is :not_received { :not_received } else { :unknown }
    @as_of = response.query
  }
}

// A rejection is a decision, so it counts even if a later query found none.
fn Attempt.reject(edit self, request: Size, detail: Text) {
  @as_of = if @outcome is :rejected(_) { max(@as_of, request) } else { request }
  if @outcome is :rejected(reason)
      and (detail.is_empty() or (not reason.is_empty() and request <= @reason_as_of)) {
    return
  }

  @outcome = :rejected(detail)
  @reason_as_of = request
}

pub Attempt is Bytes {
  version = 2
  other_authorizations as "set_aside"

  fn upgrade(take old: AttemptV1) -> Attempt {
    Attempt {
      batch: old.batch,
      revision: old.revision,
      outcome: old.outcome,
      as_of: old.as_of,
      reason_as_of: old.as_of,
      last_query: old.last_query,
      gaps: [],  // They weren't recorded, so every query up to the last is taken to have named it.
      last_processing: if old.outcome is :unknown { old.as_of } else { 0 },
      disputed_after: old.disputed_after,
      other_authorizations: old.set_aside.map(query => OtherAuthorization {
        query,
        revision: old.revision,
      }),
    }
  }
}

// An Attempt as earlier releases saved it.
data AttemptV1 {
  batch: Ordinal,
  revision: Ordinal,
  outcome: Outcome = :unknown,
  as_of: Size = 0,
  last_query: Size = 0,
  disputed_after: Size? = none,
  set_aside: List<Size> = [],
}

pub AttemptV1 is Bytes
