# Reviews

## 2027-01-08, of 05f6a2f
Tried on the built program:
- Late, repeated and contradictory responses, where they meet revisions, disputes and withdrawals.
- Odd ids, issuers, dates and JSON. Links, a pipe, its own files as input, and the last release's state.
- A state cut short, or with a bit changed, at each byte. 300 runs, three at once beside a sender, of
  which 73 were killed and run again.
- Urgency and `blocking.json` on 400 random graphs with withdrawals, against a plain search.
- A million documents, a 2.5 GB state, a chain and a cycle of 100,000, and 100,000 refusals.

Only the first of those found bugs. All three need responses that arrive out of order.

### Bugs
Run each in an empty folder, after these:
```sh
doc() { echo '{"id":"'$1'","kind":"invoice","revision":'$2',"deadline":"2027-01-10T12:00:00Z","content":"x"}' >> d; }
say() { echo '{"document":"'$1'","batch":'$2',"query":'$3',"outcome":"'$4'"}' >> r; }
run() { touch d r; outbox run box --documents d --responses r --query-after 0s "$@"; rm -f d r box/outgoing/*; }
outbox init box
```

**1. A late `not_received` has a disputed document sent again, though the newest query says `processing`.**
```sh
doc a 1; run; run                                  # batch 1, query 1
say a 1 1 rejected; say a 1 0 authorized; run; run # disputed. Queries 2 and 3
say a 1 3 processing; say a 1 2 not_received; doc a 2; run
```
- Right: `a` stays disputed and is queried again, and revision 2 is refused. The service's latest word
  is that it has the document and hasn't decided, so the outcome is unknown (SPEC.md, and rule 1).
  README.md also said that a `not_received` doesn't undo the answer to a later query. An unanswered
  document that gets the same two answers does go on waiting.
- Seen: `batch 2: 1 document` and exit code 0, so the invoice may be authorized twice. It's the same
  if the two answers come in separate runs, with revision 2 taken before the dispute.

**2. An answer to a query that never named the document is taken, and ends a later dispute.**
```sh
doc a 1; doc b 1; run; run                  # batch 1, and query 1 about a and b
say a 1 1 rejected; doc a 2; run --max-open 0  # query 2, about b alone
say a 1 2 rejected; run --max-open 0        # refused, rightly. Query 3, about b alone
say a 1 0 authorized; run                   # a is disputed. Query 4, about a and b
say a 1 2 rejected; run                     # the refused line again
```
- Right: the line is refused again, since "a response is refused if the outbox never made that request
  about that document" (NOTES.md). Query 2 also came before the dispute, so it can't settle it. A sender
  gives such a line if the service answers for a whole batch, and response files may be repeated.
- Seen: exit code 0 and `batch 2: 1 document`. Revision 2 goes out with query 4 unanswered.

**3. A late rejection doesn't overrule a later batch's `not_received`.** This one is minor.
```sh
doc a 1; run; run                # batch 1, query 1
say a 1 1 not_received; run; run # batch 2, and its query 1
say a 1 0 rejected; say a 2 1 not_received; run
```
- Right: `a` is rejected. NOTES.md says that a late rejection "overrules a later query's `processing`
  or `not_received`", and the service's only decision is that this very revision is bad.
- Seen: `batch 3: 1 document` sends revision 1 again, and the rejection is shown nowhere. If that's
  wanted, NOTES.md should limit the rule to one batch.

### For the owner to decide
Each of these was seen, and looks deliberate.
- **A dropped sale can still be sent.** Withdrawing an unanswered document is refused and forgotten,
  even while its batch is in `outgoing/`. If the batch is lost, the next one has the document again.
  The ticket leaves withdrawn documents out of queries, which suggests that these can be withdrawn.
- **A withdrawn invoice can turn out to be authorized, and no line says so.** The run exits with 0
  and sends its dependents. Nobody is prompted to cancel it.
- **A withdrawn document that's in doubt again is queried,** against the ticket's words. Its batch
  also fills `--max-open 1` and keeps others back, while the totals say `0 unanswered`.
- **A settled dispute hides the authorization.** Batch 1 is given up as lost, batch 2 is rejected, and
  then batch 1's authorization comes. Only batch 2 is queried. If that says `rejected` again, `status`
  shows a plain rejection, and the protocol number is kept nowhere.
- **A late authorization doesn't recall a resend** that's still in `outgoing/`, so a duplicate goes out.
- **A misspelled `--hold` holds nothing, and says nothing.** `--hold Acme` lets acme's batch go.
- **A restored backup reuses batch numbers without warning,** once the sender has taken the newer
  files. An answer to the old batch 1 then authorizes whatever content the new batch 1 has for that id.
- **There's no going back to the last release,** which calls this one's state damaged. Only NOTES.md
  says so.

## 2027-01-08, of 34aceee
The code is the same as in the review above, so bugs 1 to 3 are still open. Tried on the built program:
- 1,500 random histories of 30 runs, most begun on one of the five earlier releases and upgraded on the
  way. Every state opened with the same `status`, and repeating a run of this release changed nothing.
- 600 outages, with a slow sender that keeps to README.md and a truthful service that looks documents
  up by id. Nothing was sent once authorized, or ahead of its dependencies. They found bug 4.
- Responses that agree but differ in `detail`, and ids that two issuers share.
- The edges of each option, clocks that jump by centuries, the furthest deadlines, `null`s and Latin-1.
- Odd folder names, one outbox in another, a state of zeros, and output that can't be written.
- 100,000 issuers with a batch and a query each, 20,000 `--hold`s, a million responses, a document
  with 100,000 dependencies, and one of 200 MB. None was slow.

### Bugs
Run each in an empty folder, after the four lines that the first review's bugs start with.

**4. A rejected revision is reported as the authorized one, when it's the mended one that was.**
```sh
doc a 1; run                               # batch 1, whose answer is slow
outbox run box --query-after 0s            # query 1, which the sender hasn't taken yet
say a 1 0 rejected; doc a 2
outbox run box --documents d --responses r # batch 2, with revision 2
rm d r box/outgoing/*                      # in the order of their names: batch 2, and then query 1
say a 1 1 authorized; run                  # the service took revision 2, and only this answer came
outbox status box
```
- Right: revision 2 is authorized, or else batch 2 is queried to find out. The outbox knows that
  revision 1 was rejected, and README.md itself has the sender send the old query after batch 2. That
  query names only the document, so the service's answer is true.
- Seen: `authorized in an older revision: a`, and `batch 1 (for revision 1, and not 2)`. Batch 2 is
  never queried. The provider is told that the bad content is the valid invoice, and may cancel a good one.
- With `say a 2 0 authorized` before the last `run`, no message is lost or out of order. The run still
  names `a`, and `status` says `revisions 1 and 2 were each reported as authorized`.
- This follows from NOTES.md's rule that a query's `authorized` means its batch's revision. But the
  only harm that it owns to is when "a lost batch arrives after all", and no batch is lost here.

**5. A response with no `detail` loses the protocol number, or the reason for a rejection.**
```sh
doc a 1; doc b 1; run; run # batch 1, query 1
echo '{"document":"a","batch":1,"outcome":"authorized","detail":"135270000000001"}' >> r
echo '{"document":"b","batch":1,"outcome":"rejected","detail":"bad NCM"}' >> r
say a 1 1 authorized; say b 1 1 rejected; run
outbox status box
```
- Right: `batch 1: 135270000000001` and `batch 1: bad NCM`. README.md makes `detail` optional, and the
  query's answers only confirm the batch's.
- Seen: just `batch 1` for both, with exit code 0. Neither text is in the state, and giving the first
  two lines again doesn't bring them back. If something waits for `b`, `blocking.json` has `"reason": ""`.
- It's the same across runs: a bare `rejected` for a later query erases a reason that `status` was
  showing, and a protocol number that follows a bare `authorized` is dropped.

**6. A deadline at the end of 9999, in Brazil's time, is written in another format.** This one is minor.
```sh
echo '{"id":"a","kind":"invoice","deadline":"9999-12-31T23:59:59-03:00","content":"x"}' > d
outbox run box --documents d; cat box/outgoing/*; outbox status box
```
- Right: the line is refused, or the batch has an RFC 3339 time that `status` agrees with. That date is
  a common way to say "no deadline", and the field can't be left out.
- Seen: the batch has `+010000-01-01T02:59:59.000Z`, and `status` has `9999-12-31T23:59:59.999Z`.
  Python's `datetime.fromisoformat` reads the given time and fails on the batch's. So a sender that
  parses deadlines can fail on the whole batch.

### For the owner to decide
Each of these was seen, and looks deliberate.
- **Two issuers that use one id can lose an invoice, with exit code 0.** Beta's `1001` at revision 2
  replaces acme's unsent `1001`. Beta's `1002` at revision 1 is ignored if acme's is at revision 2.
  README.md doesn't say that ids must be unique across issuers.
- **An invoice that's authorized twice isn't reported.** If a batch that was given up as lost and its
  resend are both authorized, with different protocol numbers, only one is kept and nothing is said.
- **A rejection that contradicts an authorization from an earlier run is dropped without a word,**
  even if it answers a later request, and the dependents are sent. In one run, the two start a dispute.
- **A `processing` about a batch that was given up as lost is ignored, once the document is resent.**
  If the resend is rejected, the document can be withdrawn, and isn't queried again, though the
  service's last word on the first batch was that it's still deciding.
- **One malformed line stops every issuer's run,** as with `"detail":null`, `"query":null` or an empty
  `issuer`. The error is clear, but the run takes no good line and writes no query.
- **Nothing says that a deadline has passed,** in a run's lines or in `status`.
- **`outgoing/` can't be a link to the sender's folder.** Every run then fails before it changes
  anything, with advice to edit package.stet. README.md doesn't say so.
