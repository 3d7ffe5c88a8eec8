#!/bin/sh
# Adds 100,000 folders to a collection of as many, with work recorded throughout it. Half of them go
# 20,000 series deep. Each command takes about a second of CPU, and minutes if adding a folder reads
# all the work, or all the parts around it.
. "$(dirname "$0")/helpers/common.sh"
ulimit -t 15

journal_lines '
  agreement(30)
  for (s = 1; s <= 20000; s++) series("s" s, s > 1 ? "s" (s - 1) : "all")
  for (b = 0; b < 5000; b++) {
    box("b" b, "all")
    for (f = 0; f < 20; f++) {
      folder("b" b "f" f, "b" b, 1)
      work("b" b "f" f, "b" b "f" f, 1)
    }
    work("b" b, "b" b, 20)
  }
  work("all", "all", 100000)
  for (f = 0; f < 50000; f++) {
    folder("wide" f, "b" (f % 5000), 1, "2016-01-02")
    folder("deep" f, "s20000", 1, "2016-01-02")
  }
' > journal

expect_last_line "Total due: 60.00" quote journal b0 deep0 --date 2027-01-08

echo '{"type":"folder","id":"late","parent":"s20000","pages":1,"received":"2016-01-01","tenure":"gift"}' >> journal
code=0
"$PROGRAM" bills journal 2> error || code=$?
expect_equal $code 2
grep -q '"late" has to be recorded before the work "all"' error
