#!/bin/sh
# Hands over tens of thousands of folders one by one, shortly before a grant ends. Each command takes
# under a second of CPU, and over a minute if a handover counts a grant's pages, or reads every grant.
# It starts in an empty folder.
set -eu
ulimit -t 15

awk -f "$(dirname "$0")/big_collection.awk" > collection

# Prints a grant that keeps $1 percent for each part on standard input.
grants() {
  awk -v keep="$1" '{
    printf "{\"type\":\"grant\",\"id\":\"%s\",\"part\":\"%s\",\"amount\":1000,", $1, $1
    printf "\"awarded\":\"2016-01-01\",\"ends\":\"2027-03-01\",\"keep_percent\":%s}\n", keep
  }'
}

handovers() { seq -f '{"type":"handover","part":"f%.0f","date":"2027-02-01"}' "$@"; }

withdraw_series() {
  "$PROGRAM" withdraw journal $(seq -f 's%.0f' 0 $(($1 - 1))) --date 2027-01-08 > bill
}

expect_accepted() { "$PROGRAM" bills journal > bills && cmp bills bill; }

# The journal's last line has to be the one that's refused.
expect_refused_for() {
  "$PROGRAM" bills journal 2>&1 |
    grep -q "^papers: line $(grep -c '' journal): .* would break the grant \"$1\""
}

{
  cat collection
  echo '{"type":"work","id":"w","part":"all","kind":"cataloging","date":"2016-01-01","cost":100000}'
  echo all | grants 50
} > start

cp start journal
withdraw_series 40
handovers 0 39999 >> journal
expect_accepted
[ "$(tail -n 1 bills)" = "Total due: 40,000.00" ]

cp start journal
withdraw_series 51
handovers 0 49999 >> journal
expect_accepted
handovers 50000 50000 >> journal
expect_refused_for all

# However many grants there are, and whether or not they have pages to spare.
{
  cat collection
  { echo all; seq -f 's%.0f' 0 39; seq -f 'b%.0f' 0 1999; seq -f 'f%.0f' 0 39999; } | grants 0
  { seq -f 's%.0f' 40 99; seq -f 'b%.0f' 2000 4999; seq -f 'f%.0f' 40000 99999; } | grants 100
} > journal
withdraw_series 41
handovers 0 39999 >> journal
expect_accepted
handovers 40999 40999 >> journal
expect_refused_for s40

# A grant that was recorded after the request stops none of them, though they leave it short.
cp collection journal
withdraw_series 40
{ echo all | grants 100; handovers 0 39999; } >> journal
expect_accepted

# Every other folder is called off in between.
{ cat collection; echo all | grants 60; } > journal
withdraw_series 81
handovers 0 2 79998 | awk '{
  print
  f = 2 * NR - 1
  printf "{\"type\":\"cancellation\",\"cancellation\":{\"date\":\"2027-02-01\",\"parts\":[\"f%d\"]},", f
  printf "\"called_off\":{\"f%d\":\"2027-01-08\"},", f
  print "\"released\":{},\"credits\":{},\"grants\":{},\"total\":0,\"balance\":0}"
}' >> journal
handovers 80000 80000 >> journal
expect_refused_for all
