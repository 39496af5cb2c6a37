# Notes

## Open questions
None.

## Rules that must always hold
1. A document in doubt is never sent again until a query has found that the service doesn't have it,
   or the service has rejected it and the provider has revised it.
2. Nothing is sent until every document that it depends on is authorized.
3. No document is in two open batches.
4. A late response never undoes a later confirmed status, and an authorization is final. It can only
   gain a missing protocol number. No response without a detail erases a number or a reason.
5. A response counts only if its request named the document, and is otherwise refused.
6. A `not_received` changes nothing if a later query about that batch has already said `processing`.
7. No batch starts with a document while a more urgent one that may be sent is left out, and none
   passes over a more urgent one that could share it.
8. No new batch mixes issuers or addresses. A batch keeps the issuer that it was written with, and a
   document that has gone in a named issuer's batch keeps that issuer.
9. An issuer that's held, or at its limit, gets no new batch, and never keeps another's ready
   document back while `--max-open` leaves room.
10. A batch is never queried until the sender has had its latest request for the whole wait, so long
    as the clock is right. Once that wait is over, every document in doubt is queried.
11. Each higher revision and each withdrawal is either taken or refused aloud.
12. A withdrawn document goes in no new batch until a higher revision of it is taken. If it's
    authorized meanwhile, it's always shown as such.
13. A crash or a second run at the same time never loses an accepted document, and never hands the
    sender the same batch twice. This needs a journaling file system. On another, a power cut can
    undo half of a move, and a file that the sender then takes is handed over again.

## Other rules
These are the ones that neither SPEC.md nor README.md gives.

### Documents
- A line with an unknown field is malformed, as is a document that depends on itself.
- Dependencies are only those that the provider lists, so a correction, cancellation or return that
  lists none is sent at once. An authorized cancellation doesn't change its invoice's standing.
- The same document again, or an earlier revision, changes nothing. A different one with the same id
  and revision is refused, and so is a revision of one that's authorized.
- The outbox isn't an archive: it drops a document's content once it's authorized.

### Issuers
- An `issuer` of `null` is none. The issuer with no name has its own `--max-open-per-issuer`, and
  can't be named in `--hold` or `--issuer`.
- Giving an issuer to a document that's already in the outbox takes a higher revision. A revision that
  leaves a named issuer is refused for that reason, whatever the document's standing.
- An open batch counts against the issuer that it was written with, even if one of its documents has
  another by now.
- A held issuer's documents still pass on their urgency, its open batches still count against
  `--max-open`, and a batch of its that a crash held up is still handed over.
- `status --issuer` with ids that are all another's shows just the heading. An unknown id fails.

### Responses
- A run applies rejections, then authorizations, `processing` and `not_received`, whatever the order
  of the files, and takes the new documents after those. So an authorization can be late for a
  rejection in the same run. Of several authorizations, it keeps the answer to the latest request.
- A response counts even if the request that it answers is still in `outgoing/`.
- Only `authorized` and `rejected` are confirmed statuses, so a late one of those overrules a later
  query's `processing` or `not_received`. An authorization counts even if its batch was given up as
  lost, unless a later request was rejected.
- Every authorization is credited when it's first heard, even a late one, and a repeat keeps that
  credit. `status` names every revision that has been credited.
- Once a document is authorized, a later run's rejection about another batch still changes what later
  answers to queries are credited to. One about the authorized batch is dropped.
- An empty `detail` is none. Of the reasons given about a batch, the latest request's is shown, and a
  later batch's rejection never shows an earlier batch's reason.
- A missing protocol number comes from the run's answer to the latest request that has one for that
  revision, or else from a late authorization in an earlier run.
- A run names a document as authorized in an older revision only when `status` first gains a remark
  about its revisions, and the names go by arrival. A crash may lose that line, or the one about a
  withdrawn document, but not the remark.

### Disputes
- A disputed document shows as rejected, unless it's in an open batch. It's queried in its latest
  batch, and a revision that it already holds is sent once a new query finds it rejected or missing.
- A late authorization that answers another request starts the dispute afresh.
- A `not_received` that ends a dispute isn't stopped by a `processing` for the same query, or undone
  by one in a later run.

### Withdrawals
- A withdrawal is of whichever revision the outbox has, even one that the same run took. A revision
  that's refused leaves the document withdrawn.
- A withdrawn document keeps its content, and is on no cycle of dependencies.
- Responses about a withdrawn document still count. An authorization that's taken ends the withdrawal,
  even if the same run is given a higher revision.

### Queries
- Queries are repeated without limit, and don't count against `--max-open`.
- A request that a crash held up counts as not taken, and so does one that comes back to `outgoing/`.

### The folder
- `init` leaves an outbox as it is. It refuses a folder that has no state but has `staged/`,
  `blocking.json` or a request in `outgoing/`.

### States from earlier releases
They all open, but what a release didn't record can't be recovered:
- The first release's state has no checksum. It's read as it is, and gets one at the next run.
- A wait with no recorded start begins afresh, and a batch with no recorded issuer counts against the
  issuer with no name.
- A `processing` that was heard after a rejection doesn't stop a `not_received`.
- An earlier release's credits stand, but a repeat of the authorization that it took counts as new, so
  `status` may then name a second revision.
- A withdrawn document that an earlier release found to be authorized has no `(was withdrawn)`.
- A reason that a bare rejection erased, or a late authorization's protocol number, comes back only if
  its line is given again.
