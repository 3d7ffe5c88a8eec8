#!/bin/sh
# Withdraws 100,000 folders, half of which wait for a grant, and hands the others over one by one. A
# cancellation then has to tell the two halves apart. Each command takes about a second of CPU, and far
# longer if every handover counts the grant's pages.
. "$(dirname "$0")/helpers/common.sh"
ulimit -t 15

journal_lines '
  agreement(90)
  for (f = 0; f < 100000; f++) folder("f" f, "all", 1)
  grant("g", "all", 1000, 50, "2030-01-01")
' > journal

"$PROGRAM" withdraw journal all --date 2027-01-08 --wait > bill
journal_lines 'for (f = 0; f < 50000; f++) handover("f" f, "2027-02-01")' >> journal

"$PROGRAM" cancel journal all --date 2027-03-01 --preview > note
expect_equal "$(grep -c '^f.* 2027-02-01$' note) $(grep -c '^f.* 2027-01-08$' note)" "50000 50000"
"$PROGRAM" bills journal | cmp - bill

# The grant can't spare the rest.
journal_lines 'handover("all", "2029-12-31")' >> journal
"$PROGRAM" bills journal 2>&1 | grep -q '^papers: line 150004: .* would break the grant "g"'
