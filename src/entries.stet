// What the outbox remembers about one document, and how each event changes that.
import bytes { Bytes }
import xxh
import ./attempts { Attempt, Gap }
import ./authorizations { Authorization, OtherAuthorization, is_kept }
import ./documents { Document, Ordinal }
import ./refusals { Refusal }
import ./responses { Response }
import ./rules

pub type Standing = queued | unanswered | authorized | rejected

pub type Entry {
  pub readonly document: Document,
  pub readonly attempts: List<Attempt> = [],  // oldest first
  pub readonly authorization: Authorization? = none,

  // The provider doesn't want this revision sent. It's apart from the standing, which a late
  // response can still change.
  pub readonly is_withdrawn: Bool = false,
}
  // The document is in at most one open batch: every batch before its latest has an outcome.
  claim every i in 1..@attempts.size { @attempts[i - 1].outcome is not :unknown }

  // A batch's number is enough to tell which sending a response is about.
  claim every i in 1..@attempts.size { @attempts[i - 1].batch < @attempts[i].batch }

  // Only a rejection is disputed, and the document isn't sent again until that's settled.
  claim every i in 1..@attempts.size { @attempts[i - 1].disputed_after is none }
  claim if @attempts.last()?.disputed_after is not none {
    @attempts.any(sent => sent.outcome is :rejected(_))
  }

  // An outcome is the answer to a request that was made, and a disputed one predates the dispute.
  claim every sent in @attempts {
    sent.as_of <= sent.last_query
      and if sent.outcome is not :unknown and sent.disputed_after is some(query) {
        sent.as_of <= query
      }
  }

  // A sending counts as lost only on the answer to a query that was really made.
  claim every sent in @attempts {
    if sent.outcome is :not_received { 1 <= sent.as_of <= sent.last_query }
  }

  // The batch itself and the latest query named the document.
  claim every sent in @attempts {
    every gap in sent.gaps { gap.before <= sent.last_query }
  }

  // A document never goes back to a revision before one that was sent.
  claim every sent in @attempts { sent.revision <= @document.revision }

  // An authorization is final, and so is its protocol number once it has one.
  claim every method {
    if old @authorization is some(granted) { is_kept(@authorization, granted) }
  }

  // A withdrawn document isn't sent, and stays withdrawn until it's revised or authorized.
  claim every method {
    if old @is_withdrawn {
      @attempts.size == (old @attempts).size
        and (@is_withdrawn
          or @document.revision > (old @document).revision
          or @authorization is not none)
    }
  }

  // A withdrawal never hides an authorization.
  claim if @is_withdrawn { @authorization is none }

  // Nothing but a response takes a document out of its open batch.
  claim every method except [hear, hear_authorization, authorize] {
    if (old self).open_batch() is some(batch) { @open_batch() == batch }
  }

pub Entry is Bytes { is_saved = true }

pub fn Entry.new(take document: Document) -> Entry { Entry { document } }

pub fn Entry.standing(self) -> Standing {
  claim (result is :authorized) == (@authorization is not none)
  claim (result is :unanswered)
    == (@authorization is none and @attempts.any(sent => sent.outcome is :unknown))
  claim (result is :rejected)
    == (@authorization is none
      and @attempts.last() is some(sent)
      and sent.outcome is not :unknown
      and (sent.disputed_after is not none
        or (sent.outcome is :rejected(_) and sent.revision >= @document.revision)))

  // A document that was sent is queued only if a query didn't find it, or it was rejected and
  // revised.
  claim if result is :queued and @attempts.last() is some(sent) {
    (sent.outcome is :not_received and 1 <= sent.as_of <= sent.last_query)
      or (sent.outcome is :rejected(_) and sent.revision < @document.revision)
  }

  if @authorization is not none { return :authorized }
  latest = @attempts.last() else return :queued
  match latest.outcome {
    :unknown => :unanswered
    _ if @is_disputed() => :rejected
    :not_received => :queued
    :rejected(_) => if latest.revision < @document.revision { :queued } else { :rejected }
  }
}

// Whether the document is to be sent, as soon as all that it depends on is authorized.
pub fn Entry.is_to_send(self) -> Bool { @standing() is :queued and not @is_withdrawn }

// The batch whose answer the document is waiting for, if any.
pub fn Entry.open_batch(self) -> Ordinal? {
  claim if @authorization is none {
    every sent in @attempts {
      if sent.outcome is :unknown { result == sent.batch }
    }
  }

  claim (result is none) == (@standing() is not :unanswered)

  if @standing() is :unanswered { @attempts.last()?.batch } else { none }
}

pub fn Entry.is_disputed(self) -> Bool {
  @authorization is none and @attempts.last()?.disputed_after is not none
}

// The latest sending that was rejected, and the service's reason.
pub fn Entry.rejection(self) -> (Attempt, Text)? {
  claim if @standing() is :rejected { result is not none }
  claim if result is some((sent, reason)) {
    @is_latest_rejection(sent.batch, sent.revision, reason)
  }

  for sent in reverse @attempts {
    if sent.outcome is :rejected(reason) { return (sent, reason) }
  }

  none
}

// Whether this revision was sent in this batch and rejected for this reason, and no later sending
// was rejected.
pub spec fn Entry.is_latest_rejection(self, batch: Int, revision: Int, reason: Text) -> Bool {
  any i, sent in @attempts {
    sent.batch == batch
      and sent.revision == revision
      and sent.outcome == :rejected(reason)
      and every j in i + 1..@attempts.size { @attempts[j].outcome is not :rejected(_) }
  }
}

// Each revision that the service has reported as authorized. A query only names the document, so
// its answer may be due to another sending, and there can be several.
pub fn Entry.reported_revisions(self) -> List<Ordinal> {
  var revisions = List<Ordinal>()
  if @authorization is some(granted) { revisions.push(granted.revision) }
  for sent in @attempts {
    for other in sent.other_authorizations { _ = revisions.push_unique(other.revision) }
  }

  revisions.sort()
  revisions
}

// Whether it's authorized, and the valid content may not be that of its latest revision.
pub fn Entry.is_authorized_in_older_revision(self) -> Bool {
  @authorization is some(granted)
    and (granted.revision != @document.revision or @reported_revisions().size > 1)
}

// Whether the service may have the document, though it isn't known to be authorized. It's then
// queried, and can't be sent, revised or withdrawn.
pub fn Entry.is_in_doubt(self) -> Bool {
  claim result == (@standing() is :unanswered or @is_disputed())

  @batch_to_query() is not none
}

// The batch to ask about, if the document is in doubt.
pub fn Entry.batch_to_query(self) -> Ordinal? {
  claim match @standing() {
    :unanswered => result == @open_batch()
    :rejected => @attempts.last() is some(sent)
      and if sent.disputed_after is none { result is none } else { result == sent.batch }
    :queued | :authorized => result is none
  }

  if @is_disputed() { @attempts.last()?.batch } else { @open_batch() }
}

// Takes the document again. A higher revision replaces it, and an earlier one changes nothing.
pub fn Entry.revise(edit self, take document: Document) {
  claim @document == old @document or @document == old document
  claim @attempts == old @attempts and @authorization == old @authorization

  // What the service has, or may have, is never replaced.
  claim if (old self).standing() is :authorized or (old self).is_in_doubt() { self == old self }

  // Anything else can be mended, and that brings back a withdrawn document.
  claim if (old self).standing() is not :authorized
      and not (old self).is_in_doubt()
      and (old document).revision > (old @document).revision {
    succeeds and @document == old document and @standing() is :queued and not @is_withdrawn
  }

  if document.revision < @document.revision or @holds(document) { return }
  if document.revision == @document.revision { fail Refusal.conflict }
  if @authorization is not none { fail Refusal.already_authorized }
  if @is_in_doubt() { fail Refusal.outcome_unknown }
  @document = document
  @is_withdrawn = false
}

fn Entry.holds(self, document: Document) -> Bool {
  granted = @authorization else return document == @document
  Document { ..document, content: "" } == @document
    and xxh.xxh64(document.content) == granted.content_hash
}

// Keeps the document from being sent. Doing that again changes nothing.
pub fn Entry.withdraw(edit self) {
  claim @document == old @document and @attempts == old @attempts
  claim @authorization == old @authorization and @is_withdrawn == succeeds

  // It's refused just if the service has the document, or may have it.
  claim fails
    == (not old @is_withdrawn
      and ((old self).standing() is :authorized or (old self).is_in_doubt()))

  if @is_withdrawn { return }
  if @authorization is not none { fail Refusal.withdrawing_authorized }
  if @is_in_doubt() { fail Refusal.withdrawing_in_doubt }
  @is_withdrawn = true
}

// Whether this is `before`, withdrawn if that was asked for and can be done, with no other change.
pub spec fn Entry.is_after_withdrawing(self, before: Entry, is_asked: Bool) -> Bool {
  @document == before.document
    and @attempts == before.attempts
    and @authorization == before.authorization
    and @is_withdrawn
      == (before.is_withdrawn
        or (is_asked and before.authorization is none and not before.is_in_doubt()))
}

// Records that the document goes out in this batch.
pub fn Entry.send(edit self, batch: Ordinal) {
  proved require @standing() is :queued and not @is_withdrawn
  proved require every sent in @attempts { sent.batch < batch }
  claim @open_batch() == batch
  claim @is_after_sending(old self, batch)

  @attempts.push(Attempt { batch, revision: @document.revision })
}

// Whether this is `before` with one more sending, in this batch, and no other change.
pub spec fn Entry.is_after_sending(self, before: Entry, batch: Int) -> Bool {
  @document == before.document
    and @authorization == before.authorization
    and @is_withdrawn == before.is_withdrawn
    and @attempts.size == before.attempts.size + 1
    and (every i, sent in before.attempts { @attempts[i] == sent })
    and @attempts.last() is some(latest)
    and latest.batch == batch
    and latest.revision == @document.revision
    and latest.outcome is :unknown
    and latest.last_query == 0
    and latest.gaps.is_empty()
    and latest.other_authorizations.is_empty()
}

// Records that this query asks about the document's latest sending.
pub fn Entry.ask(edit self, query: Ordinal) {
  claim @standing() == (old self).standing()
  claim @is_after_asking(old self, query)

  edit latest = @attempts.last() else panic("only a document that was sent is queried")
  if query <= latest.last_query { panic("a batch's queries are numbered in order") }
  if query > latest.last_query + 1 {
    latest.gaps.push(Gap { after: latest.last_query, before: query })
  }

  latest.last_query = query
}

// Whether this is `before` with this query made about its latest sending, and no other change.
pub spec fn Entry.is_after_asking(self, before: Entry, query: Ordinal) -> Bool {
  @document == before.document
    and @authorization == before.authorization
    and @is_withdrawn == before.is_withdrawn
    and @attempts.size == before.attempts.size
    and (every i in 0..@attempts.size - 1 { @attempts[i] == before.attempts[i] })
    and before.attempts.last() is some(was)
    and @attempts.last() is some(latest)
    and latest.last_query == query
    and latest.is_named_as(was)
    and Attempt { ..latest, last_query: was.last_query, gaps: was.gaps } == was
}

// Applies a response about this document. It may be late, repeated or out of order.
pub fn Entry.hear(edit self, response: Response) {
  claim if fails { self == old self }

  // It counts just if its request named the document.
  claim succeeds
    == ((response.outcome is not :not_received or response.query >= 1)
      and (old @attempts).any(
        sent => sent.batch == response.batch and sent.is_named_in(response.query)
      ))

  claim if @authorization is none {
    @document == old @document and @is_withdrawn == old @is_withdrawn
  }

  // Only the service's own word, about a batch that held the document, authorizes it.
  claim if @authorization != old @authorization {
    response.outcome is :authorized and (old @attempts).any(sent => sent.batch == response.batch)
  }

  // An unanswered document is queued again only by an answer about its open batch: a query didn't
  // find it, or the service rejected a revision that has since been replaced.
  claim if (old self).open_batch() is some(batch) and @standing() is :queued {
    response.batch == batch and match response.outcome {
      :not_received => response.query >= 1
      :rejected => @attempts.last() is some(latest) and latest.revision < @document.revision
      :authorized | :processing => false
    }
  }

  // An answer to an earlier request than any that was rejected never authorizes the document.
  claim every sent in old @attempts {
    if sent.outcome is :rejected(_) and response.is_before(sent.batch, sent.as_of) {
      (@authorization is none) == (old @authorization is none)
    }
  }

  // A rejection gives way only to an authorization, and not to one from an earlier request.
  claim if (old self).standing() is :rejected
      and (old @attempts).last() is some(rejection)
      and rejection.outcome is :rejected(_)
      and rejection.revision >= (old @document).revision {
    is_late = response.is_before(rejection.batch, rejection.as_of)
    if is_late or response.outcome is not :authorized { @standing() is :rejected }
  }

  // "Not received" doesn't undo the answer to a later query, nor touch a later batch.
  claim if response.outcome is :not_received and (old @attempts).last() is some(sent) {
    if response.batch != sent.batch or response.query <= sent.as_of {
      @standing() == (old self).standing()
    }
  }

  // It changes nothing at all once a later query about its batch has said `processing`.
  claim every sent in old @attempts {
    if response.outcome is :not_received
        and response.batch == sent.batch
        and response.query < sent.last_processing {
      self == old self
    }
  }

  // A response with no detail leaves every reason as it was.
  claim every i, sent in old @attempts {
    if response.detail.is_empty() and sent.outcome is :rejected(_) {
      @attempts.get(i)?.outcome == sent.outcome
    }
  }

  // An authorization is only ignored if it's late, and has been heard before.
  claim if succeeds and response.outcome is :authorized {
    @standing() is :authorized
      or ((old self).is_late(response)
        and if (old self).has_other_authorization(response) {
          rules.keeps_answers(old self, self) and rules.has_same_requests(old self, self)
        } else {
          @is_disputed()
        })
  }

  // No other response comes to count as a repeat.
  claim every said: Response {
    if @has_other_authorization(said) and not (old self).has_other_authorization(said) {
      response.outcome is :authorized
        and said.batch == response.batch
        and said.query == response.query
    }
  }

  index =
    @attempts.find_last_where(sent => sent.batch == response.batch) else fail Refusal.never_sent
  if not @attempts[index].is_named_in(response.query) { fail Refusal.never_queried }
  if response.outcome is :not_received and response.query == 0 { fail Refusal.needs_query }

  // No other sending was in that batch.
  prove every i in 0..@attempts.size { (@attempts[i].batch == response.batch) == (i == index) }

  match response.outcome {
    :authorized => @hear_authorization(index, response)

    // Another sending's rejection is kept too, since it decides what's late and what's credited.
    :rejected => if @authorization?.batch != response.batch { @attempts[index].hear(response) }
    :processing | :not_received => if @authorization is none and index == @attempts.size - 1 {
      @attempts[index].hear(response)
    }
  }
}

// Applies an authorization that answers a request about the sending at this index.
fn Entry.hear_authorization(edit self, index: Size, response: Response) {
  proved require index < @attempts.size

  if @authorization is none and not @is_late(response) {
    @authorize(index, response)
  } else if @attempts[index].other_authorization(response.query) is not none {
    @hear_repeat(index, response)
  } else if @authorization is none {
    @hear_late(index, response)
  } else {
    @hear_further(index, response)
  }
}

// Takes the authorization. It counts even if its batch was given up as lost, since another sending
// would be a duplicate.
fn Entry.authorize(edit self, index: Size, response: Response) {
  proved require index < @attempts.size and @authorization is none

  credited = @attempts[@credited(index, response.query)]
  @authorization = Authorization {
    batch: credited.batch,
    revision: credited.revision,
    protocol: response.detail,
    content_hash: xxh.xxh64(@document.content),
    was_withdrawn: @is_withdrawn,
  }

  @document.content = ""
  @is_withdrawn = false
}

// An authorization that has been heard before keeps its credit, and starts no dispute. All that it
// can add is a protocol number.
fn Entry.hear_repeat(edit self, index: Size, response: Response) {
  proved require index < @attempts.size

  edit first = @attempts[index].other_authorization(response.query) else panic("it's a repeat")
  first.fill_in_protocol(response.detail)
  if edit @authorization is some(granted) {
    granted.fill_in_protocol(first.revision, response.detail)
  }
}

// An authorization that a later rejection overrules starts a dispute, or starts it afresh.
fn Entry.hear_late(edit self, index: Size, response: Response) {
  proved require index < @attempts.size and @is_late(response)

  @remember(index, response, @attempts[@credited(index, response.query)].revision)
  edit latest = @attempts[@attempts.size - 1]
  latest.disputed_after = latest.last_query
}

// One that follows the authorization may have its protocol number. If it's credited to another
// batch, it's remembered too, since it may be for another revision.
fn Entry.hear_further(edit self, index: Size, response: Response) {
  proved require index < @attempts.size

  Attempt { batch, revision, .. } = @attempts[@credited(index, response.query)]
  edit granted = @authorization else panic("the document is authorized")
  granted.fill_in_protocol(revision, response.detail)
  if batch != granted.batch { @remember(index, response, revision) }
}

fn Entry.remember(edit self, index: Size, response: Response, revision: Ordinal) {
  proved require index < @attempts.size

  other = OtherAuthorization { query: response.query, revision, protocol: response.detail }
  @attempts[index].other_authorizations.push(other)
}

// Offers the authorization the protocol numbers of the others, the latest request's first. That
// waits until all of a run's responses are heard, since one of those may have a newer number.
pub fn Entry.recall_protocol(edit self) {
  claim @document == old @document and @attempts == old @attempts
  claim @is_withdrawn == old @is_withdrawn
  claim (@authorization is none) == (old @authorization is none)

  edit granted = @authorization else return
  for sent in reverse @attempts {
    if not granted.protocol.is_empty() { return }
    for other in sent.other_authorizations.sorted_by(one => -one.query) {
      granted.fill_in_protocol(other.revision, other.protocol)
    }
  }
}

// The index of the sending that an authorization is credited to, if it answers this request about
// the one at `index`. A query names no revision, so once its own batch is rejected, it's likelier
// to have found a later sending.
fn Entry.credited(self, index: Size, request: Size) -> Size {
  proved require index < @attempts.size
  claim index <= result < @attempts.size
  claim every i in index..result { @attempts[i].outcome is :rejected(_) }
  claim if request == 0
      or (every i in index..@attempts.size { @attempts[i].outcome is :rejected(_) }) {
    result == index
  } else {
    @attempts[result].outcome is not :rejected(_)
  }

  if request == 0 { return index }

  // If every sending from there on was rejected, the credit stays with the one that was asked
  // about.
  offset = @attempts[index..].find_where(sent => sent.outcome is not :rejected(_)) else return index
  index + offset
}

// Whether a later request than the one that this answers was answered with a rejection.
fn Entry.is_late(self, response: Response) -> Bool {
  @attempts.any(sent => {
    sent.outcome is :rejected(_) and (response.batch, response.query) < (sent.batch, sent.as_of)
  })
}

// Whether an authorization that answers the same request has been heard, and wasn't taken.
pub spec fn Entry.has_other_authorization(self, response: Response) -> Bool {
  any sent in @attempts {
    sent.batch == response.batch
      and sent.other_authorizations.any(other => other.query == response.query)
  }
}

// The entry after any response, which may be refused or be about another document. It's for claims.
pub fn Entry.having_heard(self, response: Response) -> Entry {
  var entry = copy self
  if response.document == @document.id {
    entry.hear(response) catch _ {}
  }

  entry
}
