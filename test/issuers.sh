#!/bin/sh
# Takes many customers' backlog through the built program: 200 issuers, each with 100 invoices and
# 50 corrections that arrive in turns.
set -eu

awk 'BEGIN {
  line = "{\"id\":\"d%d\",\"issuer\":\"c%d\",\"kind\":\"%s\",\"deadline\":\"2027-01-09T12:00:00Z\",\"content\":\"x\"}\n"
  for (i = 0; i < 30000; i++) printf line, i, i % 200, (i < 20000 ? "invoice" : "correction")
}' > documents

"$PROGRAM" init box
"$PROGRAM" run box --documents documents --max-open-per-issuer 1 --hold c7 > out
[ "$(grep -c '^batch [0-9]* for c[0-9]*: 50 documents$' out)" -eq 199 ]
grep -qx 'issuers held back: c7, c0, c1, c2, c3 and 195 more' out
grep -qx '20050 ready, 0 waiting, 9950 unanswered, 0 authorized, 0 rejected' out

# Each issuer needs two batches of invoices, and three of events.
"$PROGRAM" run box > out
grep -qx '0 ready, 0 waiting, 30000 unanswered, 0 authorized, 0 rejected' out
[ "$(grep -l '"address":"invoices"' box/outgoing/* | wc -l)" -eq 400 ]
[ "$(grep -l '"address":"events"' box/outgoing/* | wc -l)" -eq 600 ]
[ "$("$PROGRAM" status box --issuer c7 | wc -l)" -eq 151 ]
