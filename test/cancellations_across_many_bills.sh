#!/bin/sh
# Calls off 100,000 folders, each on a bill of its own: half of them one by one, and the rest in one
# note. Each command takes about a second of CPU, and far longer if a note reads all the bills, notes
# or folders before it.
. "$(dirname "$0")/helpers/common.sh"
ulimit -t 15

journal_lines '
  agreement(1)
  for (f = 0; f < 100000; f++) {
    folder("f" f, "all", 1)
    bill("f" f, "repay", "2027-01-09", "", "", 0)
    if (f >= 75000) note("f" f, "2027-01-08", "", 0, 0)
  }
  for (f = 0; f < 25000; f++) note("f" f, "2027-01-08", "", 0, 0)
' > journal

expect_equal "$("$PROGRAM" cancel journal all --date 2027-01-08 | grep -c '^f.* 2027-01-08$')" 50000
expect_equal "$("$PROGRAM" bills journal | grep -c '^Total credit: 0.00$')" 50001
expect_equal "$("$PROGRAM" quote journal all --date 2020-01-01 | grep -c '^f.* 2020-01-02$')" 100000
