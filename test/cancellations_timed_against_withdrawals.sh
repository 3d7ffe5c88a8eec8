#!/bin/sh
# Checks that a past cancellation takes no longer to replay than a past withdrawal, with 100,000 folders
# and ten pieces of work on the whole.
. "$(dirname "$0")/helpers/common.sh"
ulimit -t 60

journal_lines 'big_collection(); for (w = 0; w < 10; w++) work("w" w, "all", "99999.99")' > start

# Awk that prices bills and notes. Each piece of work costs f0 99 cents, and every other folder 100.
pricing='
function money(cents) { return sprintf("%d.%02d", cents / 100, cents % 100) }
function share(f) { return f ? 100 : 99 }
function owed(first, last,    f, cents) {
  for (f = first; f <= last; f++) cents += 10 * share(f)
  return cents
}
function lines_for(first, last,    f, w, list, text) {
  for (f = first; f <= last; f++) {
    list = list (f > first ? "," : "") "{\"folder\":" quoted("f" f) ",\"share\":" money(share(f))
    list = list ",\"basis\":{\"years_open\":0},\"amount\":" money(share(f)) "}"
  }
  for (w = 0; w < 10; w++) text = text (w ? "," : "") quoted("w" w) ":[" list "]"
  return text
}
function withdraw(f) { bill("f" f, "repay", "2027-04-08", lines_for(f, f), "", money(owed(f, f))) }
function cancel(first, last,    f, ids) {
  for (f = last; f >= first; f--) ids = ids " f" f
  standing -= owed(first, last)
  note(ids, "2027-01-08", lines_for(first, last), money(owed(first, last)), money(standing))
}'

# Prints the milliseconds of CPU that `bills` takes on a journal.
time_bills() {
  ("$PROGRAM" bills "$1" > bills; times) > times
  awk -F '[ms ]+' 'NR == 2 { printf "%d", 1000 * (60 * ($1 + $3) + $2 + $4) }' times
}

# The journal should take twice as long as the withdrawals alone, or less. The rest is for noise.
expect_quick() {
  taken=$(time_bills journal)
  expect_equal "$(tail -n 1 bills)" "Billed to date, less credits: $1"
  [ "$taken" -le $((4 * withdrawals)) ] || { echo "$taken ms, against $withdrawals ms"; exit 1; }
}

{ cat start; journal_lines 'for (f = 0; f < 1000; f++) withdraw(f)' "$pricing"; } > billed
withdrawals=$(time_bills billed)

cp billed journal
journal_lines 'standing = 999990; for (f = 0; f < 1000; f++) cancel(f, f)' "$pricing" >> journal
expect_quick 0.00

# Each note has folders from two bills, and names them out of order.
cp billed journal
journal_lines 'standing = 999990; for (f = 0; f < 1000; f += 2) cancel(f, f + 1)' "$pricing" >> journal
expect_quick 0.00

# Each note has one of the many folders on a bill.
cp start journal
"$PROGRAM" withdraw journal $(seq -f 's%.0f' 0 9) --date 2027-01-08 > bill
journal_lines 'standing = 9999990; for (f = 0; f < 1000; f++) cancel(f, f)' "$pricing" >> journal
expect_quick 90,000.00
