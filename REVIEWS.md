# Reviews

## 2027-01-08, of 05f6a2f
Tried on the built program:
- Late, repeated and contradictory responses, where they meet revisions, disputes and withdrawals.
- Odd ids, issuers, dates and JSON. Links, a pipe, its own files as input, and the last release's state.
- A state cut short, or with a bit changed, at each byte. 300 runs, three at once beside a sender, of
  which 73 were killed and run again.
- Urgency and `blocking.json` on 400 random graphs with withdrawals, against a plain search.
- A million documents, a 2.5 GB state, a chain and a cycle of 100,000, and 100,000 refusals.

Only the first of those found bugs. All three need responses that arrive out of order.

### Bugs
Run each in an empty folder, after these:
```sh
doc() { echo '{"id":"'$1'","kind":"invoice","revision":'$2',"deadline":"2027-01-10T12:00:00Z","content":"x"}' >> d; }
say() { echo '{"document":"'$1'","batch":'$2',"query":'$3',"outcome":"'$4'"}' >> r; }
run() { touch d r; outbox run box --documents d --responses r --query-after 0s "$@"; rm -f d r box/outgoing/*; }
outbox init box
```

**1. A late `not_received` has a disputed document sent again, though the newest query says `processing`.**
```sh
doc a 1; run; run                                  # batch 1, query 1
say a 1 1 rejected; say a 1 0 authorized; run; run # disputed. Queries 2 and 3
say a 1 3 processing; say a 1 2 not_received; doc a 2; run
```
- Right: `a` stays disputed and is queried again, and revision 2 is refused. The service's latest word
  is that it has the document and hasn't decided, so the outcome is unknown (SPEC.md, and rule 1).
  README.md also said that a `not_received` doesn't undo the answer to a later query. An unanswered
  document that gets the same two answers does go on waiting.
- Seen: `batch 2: 1 document` and exit code 0, so the invoice may be authorized twice. It's the same
  if the two answers come in separate runs, with revision 2 taken before the dispute.

**2. An answer to a query that never named the document is taken, and ends a later dispute.**
```sh
doc a 1; doc b 1; run; run                  # batch 1, and query 1 about a and b
say a 1 1 rejected; doc a 2; run --max-open 0  # query 2, about b alone
say a 1 2 rejected; run --max-open 0        # refused, rightly. Query 3, about b alone
say a 1 0 authorized; run                   # a is disputed. Query 4, about a and b
say a 1 2 rejected; run                     # the refused line again
```
- Right: the line is refused again, since "a response is refused if the outbox never made that request
  about that document" (NOTES.md). Query 2 also came before the dispute, so it can't settle it. A sender
  gives such a line if the service answers for a whole batch, and response files may be repeated.
- Seen: exit code 0 and `batch 2: 1 document`. Revision 2 goes out with query 4 unanswered.

**3. A late rejection doesn't overrule a later batch's `not_received`.** This one is minor.
```sh
doc a 1; run; run                # batch 1, query 1
say a 1 1 not_received; run; run # batch 2, and its query 1
say a 1 0 rejected; say a 2 1 not_received; run
```
- Right: `a` is rejected. NOTES.md says that a late rejection "overrules a later query's `processing`
  or `not_received`", and the service's only decision is that this very revision is bad.
- Seen: `batch 3: 1 document` sends revision 1 again, and the rejection is shown nowhere. If that's
  wanted, NOTES.md should limit the rule to one batch.

### For the owner to decide
Each of these was seen, and looks deliberate.
- **A dropped sale can still be sent.** Withdrawing an unanswered document is refused and forgotten,
  even while its batch is in `outgoing/`. If the batch is lost, the next one has the document again.
  The ticket leaves withdrawn documents out of queries, which suggests that these can be withdrawn.
- **A withdrawn invoice can turn out to be authorized, and no line says so.** The run exits with 0
  and sends its dependents. Nobody is prompted to cancel it.
- **A withdrawn document that's in doubt again is queried,** against the ticket's words. Its batch
  also fills `--max-open 1` and keeps others back, while the totals say `0 unanswered`.
- **A settled dispute hides the authorization.** Batch 1 is given up as lost, batch 2 is rejected, and
  then batch 1's authorization comes. Only batch 2 is queried. If that says `rejected` again, `status`
  shows a plain rejection, and the protocol number is kept nowhere.
- **A late authorization doesn't recall a resend** that's still in `outgoing/`, so a duplicate goes out.
- **A misspelled `--hold` holds nothing, and says nothing.** `--hold Acme` lets acme's batch go.
- **A restored backup reuses batch numbers without warning,** once the sender has taken the newer
  files. An answer to the old batch 1 then authorizes whatever content the new batch 1 has for that id.
- **There's no going back to the last release,** which calls this one's state damaged. Only NOTES.md
  says so.
