#!/bin/sh
# Runs each command on a journal of 40,000 bills, of both kinds. Each takes under a second of CPU,
# and over a minute if a bill costs more than the one before it.
. "$(dirname "$0")/helpers/common.sh"
ulimit -t 15

journal_lines '
  agreement(0)
  folder("kept", "all", 1)
  for (g = 0; g < 5; g++) {
    grant("g" g, "kept", 100, 100, "2030-01-01")
    checks = checks (g ? "," : "") quoted("g" g)
    checks = checks ":{\"covered_pages\":1,\"kept_pages\":1,\"outcome\":\"satisfied\",\"amount\":0}"
  }
  for (f = 0; f < 40000; f++) {
    folder("f" f, "all", 1)
    bill("f" f, f % 2 ? "wait" : "repay", "2027-01-08", "", checks, 0)
  }
' > journal

expect_last_line "Total due: 500.00" quote journal all --date 2027-01-08
expect_last_line "Total due: 0.00" withdraw journal all --date 2027-01-08 --wait
expect_equal "$("$PROGRAM" bills journal | grep -c '^Total due: 0.00$')" 40001
expect_equal "$("$PROGRAM" bills journal --json | grep -c '"total":0.00}$')" 40001
