#!/bin/sh
# Adds 100,000 folders to a collection of as many, with work recorded throughout it. Half of them go
# 20,000 series deep. Each command takes about a second of CPU, and minutes if adding a folder reads
# all the work, or all the parts around it. It starts in an empty folder.
set -eu
ulimit -t 15

awk '
function part(type, id, parent, more) {
  printf "{\"type\":\"%s\",\"id\":\"%s\",\"parent\":\"%s\"%s}\n", type, id, parent, more
}
function folder(id, parent, received) {
  part("folder", id, parent, ",\"pages\":1,\"received\":\"" received "\",\"tenure\":\"deposit\"")
}
function work(id, cost) {
  printf "{\"type\":\"work\",\"id\":\"%s\",\"part\":\"%s\",\"kind\":\"cataloging\",", id, id
  printf "\"date\":\"2016-01-01\",\"cost\":%s}\n", cost
}
BEGIN {
  printf "{\"type\":\"agreement\",\"collection\":\"all\",\"term_ends\":\"2040-01-01\","
  print "\"notice_days\":30,\"percent_off_per_year\":5}"
  for (s = 1; s <= 20000; s++) part("series", "s" s, s > 1 ? "s" (s - 1) : "all", "")
  for (b = 0; b < 5000; b++) {
    part("box", "b" b, "all", "")
    for (f = 0; f < 20; f++) {
      folder("b" b "f" f, "b" b, "2015-01-01")
      work("b" b "f" f, 1)
    }
    work("b" b, 20)
  }
  work("all", 100000)
  for (f = 0; f < 50000; f++) {
    folder("wide" f, "b" (f % 5000), "2016-01-02")
    folder("deep" f, "s20000", "2016-01-02")
  }
}' > journal

[ "$("$PROGRAM" quote journal b0 deep0 --date 2027-01-08 | tail -n 1)" = "Total due: 60.00" ]

echo '{"type":"folder","id":"late","parent":"s20000","pages":1,"received":"2016-01-01","tenure":"gift"}' >> journal
code=0
"$PROGRAM" bills journal 2> error || code=$?
[ $code = 2 ]
grep -q '"late" has to be recorded before the work "all"' error
