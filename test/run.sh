#!/bin/sh
# Runs the built command, $PROGRAM, on real files. It starts in an empty folder.
set -eu

expect_equal() {
  [ "$1" = "$2" ] || { echo "expected '$2', but got '$1'"; exit 1; }
}

# Twenty folders share a cost of 100.01, and one grant needs half of them.
mkdir records
{
  echo '{"type":"agreement","collection":"all","term_ends":"2040-01-01","notice_days":30,"percent_off_per_year":5}'
  for n in $(seq 20); do
    echo '{"type":"folder","id":"f'"$n"'","parent":"all","pages":3,"received":"2015-01-01","tenure":"deposit"}'
  done
  echo '{"type":"work","id":"w","part":"all","kind":"cataloging","date":"2016-01-01","cost":100.01}'
  echo '{"type":"grant","id":"g","part":"all","amount":500,"awarded":"2016-01-01","ends":"2030-01-01","keep_percent":50}'
} > records/journal

expect_equal "$("$PROGRAM" quote records/journal all --date 2027-01-08 | tail -n 1)" "Total due: 600.01"

# Every folder is asked for twice, all at the same time. One request for each is refused.
for n in $(seq 20) $(seq 20); do
  { "$PROGRAM" withdraw records/journal "f$n" --date 2027-01-08 >> out 2>> err || echo $? >> codes; } &
done
wait

expect_equal "$(grep -cx 1 codes) of $(grep -c . codes)" "20 of 20"
"$PROGRAM" bills records/journal > bills
expect_equal "$(grep -c 'to be repaid' bills)" 1
expect_equal "$(awk '/^Total due/ { n++; sum += $3 } END { printf "%d %.2f", n, sum }' bills)" "20 600.01"
