#!/bin/sh
# Checks that a past cancellation takes no longer to replay than a past withdrawal, with 100,000 folders
# and ten pieces of work on the whole. It starts in an empty folder.
set -eu
ulimit -t 60

{
  awk -f "$(dirname "$0")/big_collection.awk"
  seq -f '{"type":"work","id":"w%.0f","part":"all","kind":"cataloging","date":"2016-01-01","cost":99999.99}' 0 9
} > start

# Awk that writes bills and notes. Each piece of work costs f0 99 cents, and every other folder 100.
lines='
function money(cents) { return sprintf("%d.%02d", cents / 100, cents % 100) }
function share(f) { return f ? 100 : 99 }
function names(first, last, after,  f, text) {
  for (f = last; f >= first; f--) text = text (f < last ? "," : "") "\"f" f "\"" after
  return text
}
function charges(first, last,  f, w, list, text) {
  total = 0
  for (f = first; f <= last; f++) {
    list = list (f > first ? "," : "") "{\"folder\":\"f" f "\",\"share\":" money(share(f))
    list = list ",\"basis\":{\"years_open\":0},\"amount\":" money(share(f)) "}"
    total += 10 * share(f)
  }
  for (w = 0; w < 10; w++) text = text (w ? "," : "") "\"w" w "\":[" list "]"
  return "{" text "}"
}
function bill(f,  text) {
  text = charges(f, f)
  printf "{\"type\":\"withdrawal\",\"request\":{\"date\":\"2027-01-08\",\"parts\":[\"f%d\"]},", f
  printf "\"releases\":{\"f%d\":{\"date\":\"2027-04-08\"}},\"gifts\":[],", f
  printf "\"charges\":%s,\"grants\":{},\"total\":%s}\n", text, money(total)
}
function note(first, last,  text) {
  text = charges(first, last)
  balance -= total
  printf "{\"type\":\"cancellation\",\"cancellation\":{\"date\":\"2027-01-08\",\"parts\":[%s]},", names(first, last)
  printf "\"called_off\":{%s},\"released\":{},", names(first, last, ":\"2027-01-08\"")
  printf "\"credits\":%s,\"grants\":{},\"total\":%s,\"balance\":%s}\n", text, money(total), money(balance)
}'

# Prints the milliseconds of CPU that `bills` takes on a journal.
time_bills() {
  ("$PROGRAM" bills "$1" > bills; times) > times
  awk -F '[ms ]+' 'NR == 2 { printf "%d", 1000 * (60 * ($1 + $3) + $2 + $4) }' times
}

# The journal should take twice as long as the withdrawals alone, or less. The rest is for noise.
expect_quick() {
  taken=$(time_bills journal)
  [ "$(tail -n 1 bills)" = "Billed to date, less credits: $1" ]
  [ "$taken" -le $((4 * withdrawals)) ] || { echo "$taken ms, against $withdrawals ms"; exit 1; }
}

{ cat start; awk "$lines"' BEGIN { for (f = 0; f < 1000; f++) bill(f) }'; } > billed
withdrawals=$(time_bills billed)

cp billed journal
awk "$lines"' BEGIN { balance = 999990; for (f = 0; f < 1000; f++) note(f, f) }' >> journal
expect_quick 0.00

# Each note has folders from two bills, and names them out of order.
cp billed journal
awk "$lines"' BEGIN { balance = 999990; for (f = 0; f < 1000; f += 2) note(f, f + 1) }' >> journal
expect_quick 0.00

# Each note has one of the many folders on a bill.
cp start journal
"$PROGRAM" withdraw journal $(seq -f 's%.0f' 0 9) --date 2027-01-08 > bill
awk "$lines"' BEGIN { balance = 9999990; for (f = 0; f < 1000; f++) note(f, f) }' >> journal
expect_quick 90,000.00
