#!/bin/sh
# Runs forty withdrawals at the same time on one journal.
. "$(dirname "$0")/helpers/common.sh"

# Twenty folders share a cost of 100.01, and one grant needs half of them.
mkdir records
journal_lines '
  agreement(30)
  for (f = 1; f <= 20; f++) folder("f" f, "all", 3)
  work("w", "all", "100.01")
  grant("g", "all", 500, 50, "2030-01-01")
' > records/journal

expect_last_line "Total due: 600.01" quote records/journal all --date 2027-01-08

# Every folder is asked for twice. One request for each is refused.
for n in $(seq 20) $(seq 20); do
  { "$PROGRAM" withdraw records/journal "f$n" --date 2027-01-08 >> out 2>> err || echo $? >> codes; } &
done
wait

expect_equal "$(grep -cx 1 codes) of $(grep -c . codes)" "20 of 20"
"$PROGRAM" bills records/journal > bills
expect_equal "$(grep -c 'to be repaid' bills)" 1
expect_equal "$(awk '/^Total due/ { n++; sum += $3 } END { printf "%d %.2f", n, sum }' bills)" "20 600.01"
