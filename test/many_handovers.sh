#!/bin/sh
# Withdraws 100,000 folders, half of which wait for a grant, and hands the others over one by one.
# Each command takes about a second of CPU, and far longer if every handover counts the grant's pages.
# It starts in an empty folder.
set -eu
ulimit -t 15

awk 'BEGIN {
  printf "{\"type\":\"agreement\",\"collection\":\"all\",\"term_ends\":\"2040-01-01\","
  print "\"notice_days\":90,\"percent_off_per_year\":5}"
  for (f = 0; f < 100000; f++) {
    printf "{\"type\":\"folder\",\"id\":\"f%d\",\"parent\":\"all\",\"pages\":1,", f
    print "\"received\":\"2015-01-01\",\"tenure\":\"deposit\"}"
  }
  printf "{\"type\":\"grant\",\"id\":\"g\",\"part\":\"all\",\"amount\":1000,"
  print "\"awarded\":\"2016-01-01\",\"ends\":\"2030-01-01\",\"keep_percent\":50}"
}' > journal

"$PROGRAM" withdraw journal all --date 2027-01-08 --wait > bill
awk 'BEGIN {
  for (f = 0; f < 50000; f++) {
    printf "{\"type\":\"handover\",\"part\":\"f%d\",\"date\":\"2027-02-01\"}\n", f
  }
}' >> journal

"$PROGRAM" cancel journal all --date 2027-03-01 --preview > note
[ "$(grep -c '^f.* 2027-02-01$' note) $(grep -c '^f.* 2027-01-08$' note)" = "50000 50000" ]
"$PROGRAM" bills journal | cmp - bill

# The grant can't spare the rest.
echo '{"type":"handover","part":"all","date":"2029-12-31"}' >> journal
"$PROGRAM" bills journal 2>&1 | grep -q '^papers: line 150004: .* would break the grant "g"'
