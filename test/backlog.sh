#!/bin/sh
# Takes a long outage's backlog through the built program: 20,000 invoices of 2 KB, and a chain of
# 20,000 corrections that all hang on the first invoice.
set -eu

awk 'BEGIN {
  content = sprintf("%2000s", "")
  line = "{\"id\":\"%s\",\"kind\":\"%s\",\"deadline\":\"2027-01-09T12:00:00Z\",\"depends_on\":[%s],\"content\":\"%s\"}\n"
  answer = "{\"document\":\"i%d\",\"batch\":%d,\"query\":1,\"outcome\":\"%s\"}\n"
  for (i = 0; i < 20000; i++) {
    printf line, "i" i, "invoice", "", content > "documents"
    printf line, "c" i, "correction", (i ? "\"c" (i - 1) "\"" : "\"i0\""), "c" > "documents"
    printf answer, i, int(i / 50) + 1, (i ? "authorized" : "rejected") > "responses"
  }
}'

"$PROGRAM" init box
"$PROGRAM" run box --documents documents --now 2027-01-08T10:00:00Z > out
grep -qx '0 ready, 20000 waiting, 20000 unanswered, 0 authorized, 0 rejected' out

# The sender takes the 400 batches, and none is answered.
mkdir taken
mv box/outgoing/* taken
"$PROGRAM" run box --now 2027-01-08T10:01:00Z > out
"$PROGRAM" run box --now 2027-01-08T11:00:00Z > out
[ "$(ls taken | wc -l)" -eq 400 ]
[ "$(ls box/outgoing | wc -l)" -eq 400 ]

"$PROGRAM" run box --responses responses --now 2027-01-08T11:01:00Z > out
grep -qx '0 ready, 20000 waiting, 0 unanswered, 19999 authorized, 1 rejected' out
[ "$(grep -c '"c[0-9]' box/blocking.json)" -eq 20000 ]
[ "$("$PROGRAM" status box | wc -l)" -eq 40001 ]

# The 40 MB of authorized content is gone.
[ "$(wc -c < box/state)" -lt 5000000 ]

# Every other correction is withdrawn, and each of the rest needs one of those.
"$PROGRAM" run box $(seq -f '--withdraw c%g' 0 2 19999) --now 2027-01-08T11:02:00Z > out
grep -qx 'needed, but withdrawn: c0, c2, c4, c6, c8 and 9995 more' out
grep -qx '0 ready, 10000 waiting, 0 unanswered, 19999 authorized, 1 rejected, 10000 withdrawn' out
[ "$(cat box/blocking.json)" = '[]' ]
