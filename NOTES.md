# Notes

## Open questions
None.

## Rules that must always hold
1. A document whose outcome is unknown is never sent again until a status query has found that the
   service doesn't have it, or the service has rejected it and the provider has revised it.
2. Nothing is sent until every document that it depends on is authorized.
3. No document is in two open batches.
4. A late response never undoes a later confirmed status, and an authorization is final. It can only
   gain a missing protocol number.
5. No batch starts with a document while a more urgent one that may be sent is left out, and none
   passes over a more urgent one that could share it.
6. A crash or a second run at the same time never loses an accepted document, and never hands the
   sender the same batch twice. This needs a journaling file system. On another, a power cut can
   undo half of a move, and a file that the sender then takes is handed over again.
7. A batch is never queried until the sender has had its latest request for the whole wait, so long
   as the clock is right.
8. Once that wait is over, every document in doubt is queried.
9. A higher revision either replaces its document or is refused aloud.
10. No new batch mixes issuers or addresses.
11. An issuer that's held, or at its limit, gets no new batch, and never keeps another's ready
    document back while `--max-open` leaves room.
12. A batch keeps the issuer that it was written with, and a document that has gone in a named
    issuer's batch keeps that issuer.
13. A withdrawn document goes in no new batch until a higher revision of it is taken.
14. Each withdrawal is either made or refused aloud.
15. A `not_received` changes nothing if a later query about that batch has already said `processing`.
16. A response counts only if its request named the document, and is otherwise refused.
17. A document that's authorized while withdrawn is always shown as such.
18. A protocol number, once shown, never changes, and no response without a detail erases one or a
    reason.

## Other rules
- The formats are the outbox's own JSON, and a document's content is passed on unread.
- An `issuer` of `null` is none. The issuer with no name has its own `--max-open-per-issuer`, and
  can't be named in `--hold` or `--issuer`.
- An open batch counts against the issuer that it was written with, even if one of its documents has
  another by now. So an earlier release's batches count against the issuer with no name.
- A held issuer's open batches still count against `--max-open`, and a batch of its that a crash held
  up is still handed over.
- The issuer is part of the document, so giving one to a document that's already in the outbox takes
  a higher revision.
- A revision that leaves a named issuer is refused for that reason, whatever the document's standing.
- `status --issuer` with ids that are all another's shows just the heading. An unknown id still fails.
- A document is still sent after its deadline, ahead of those that aren't late.
- A document is as urgent as the earliest deadline among it and all that's waiting for it, however
  indirectly, whatever its issuer and even if that's held. No urgency comes from a withdrawn document,
  or by way of one. Ties go by first arrival.
- Dependencies are only those that the provider lists. None is inferred from a document's kind, and
  an authorized cancellation doesn't change its invoice's standing. A correction, cancellation or
  return that lists none is sent at once.
- A dependency that isn't in the outbox, or a cycle, makes a document wait, and each run names the
  first few. A document that lists itself is malformed, as is a line with an unknown field.
- A document leaves its batch as soon as it's authorized, rejected or not received. A batch is open
  until all of its documents have left.
- Only `authorized` and `rejected` count as confirmed. So a late one of those overrules a later
  query's `processing` or `not_received`, though a rejection does that only within its own batch.
- "Late" goes by the request that a response answers, by batch and then by query, and never by clocks.
- An authorization from a batch that was given up as lost still counts, unless a later request was
  rejected. If it was revised meanwhile, `status` says which revision was authorized.
- Every authorization is credited when it's first heard, even a late one, and a repeat keeps that
  credit. An earlier release's credits stand too, but it didn't record which request's authorization
  it took. So a repeat of that one counts as new, and `status` may then name a second revision.
- Once a document is authorized, a later run's rejection about the authorized batch is dropped. One
  about another batch only changes what later answers to queries are credited to.
- If the service reports several revisions as authorized, `status` names them all.
- A run names a document as authorized in an older revision only when `status` first gains a remark
  about its revisions. The names go by arrival. A crash may lose the line, but not the remark.
- A document is *disputed* if an earlier request turns out to have authorized it and a later one was
  rejected, even if it has been revised or sent again since. It's queried, and neither sent nor
  revised, until a newer answer settles it.
- A disputed document shows as rejected, unless it's in an open batch. It's queried in its latest
  batch, and a revision that it already holds is sent once a new query finds it rejected or missing.
- A run applies rejections, then authorizations, `processing` and `not_received`, whatever the order
  of the files. So an authorization can be late for a rejection in the same run. Of several
  authorizations, it keeps the answer to the latest request. It takes the new documents after those.
- A `not_received` that has ended a dispute isn't undone by a `processing` in a later run. Nor is it
  stopped by one for the same query, or by one that an earlier release heard after a rejection.
- An empty `detail` is none. Of the reasons given about a batch, the latest request's is shown, and a
  later batch's rejection never shows an earlier batch's reason. Earlier releases didn't keep a reason
  that a bare rejection had erased, so it comes back only if its line is given again.
- A missing protocol number comes from the run's answer to the latest request that has one for that
  revision, or else from a late authorization in an earlier run. Earlier releases didn't keep those.
- A late authorization starts a dispute only the first time that it's given. One that answers another
  request starts it afresh.
- The same document again, or an earlier revision, changes nothing. A different one with the same id
  and revision is refused. So is a revision of one that's authorized, unanswered or disputed, and the
  outbox doesn't keep it for later.
- Responses about a withdrawn document still count. An authorization that's taken ends the
  withdrawal, even if the same run is given a higher revision. A crash may lose the run's line about
  that, but not the remark in `status`. There's no remark if an earlier release took the authorization.
- If a late response puts a withdrawn document in doubt again, it's queried, as rule 8 requires, and
  its batch may be open again. It stays withdrawn in every other way, and can't be revised meanwhile.
- A withdrawal is of whichever revision the outbox has, even one that the same run took. A revision
  that's refused leaves the document withdrawn.
- A withdrawn document keeps its content, and is on no cycle of dependencies.
- Earlier releases recorded only the latest query that named a document. So an answer to one of their
  queries before that one is taken, whatever it named.
- Queries are repeated without limit, and don't count against `--max-open`. A wait that started
  `--query-after` or more ahead of the clock ends at once.
- A request that a crash held up counts as not taken, and so does one that comes back to `outgoing/`.
  In a state from an earlier release, every wait starts afresh.
- A response counts even if the request that it answers is still in `outgoing/`.
- The outbox isn't an archive: it drops a document's content once it's authorized.
- A folder with a missing or unreadable state is an error, and is never taken for an empty outbox.
  `init` refuses one that has no state but has `staged/`, `blocking.json` or a request in `outgoing/`.
- A run fails if `outgoing/` has a request that the state doesn't know, as after restoring a backup.
  Once the sender has taken those files, an old state can't be told from the latest. Runs then
  carry on and reuse batch numbers, and a response about a batch that the state lacks is only refused.
- A request's file has no checksum, so one that's damaged in `staged/` or `outgoing/` is sent as it is.
- The state has a checksum, which catches accidents and not forgery. A state from the first release
  has none: it's read as it is, and gets one at the next run.
