#!/bin/sh
# Runs each command on a journal of 40,000 bills, of both kinds. Each takes under a second of CPU,
# and over a minute if a bill costs more than the one before it. It starts in an empty folder.
set -eu
ulimit -t 15

awk '
function folder(id) {
  printf "{\"type\":\"folder\",\"id\":\"%s\",\"parent\":\"all\",\"pages\":1,", id
  print "\"received\":\"2015-01-01\",\"tenure\":\"deposit\"}"
}
BEGIN {
  printf "{\"type\":\"agreement\",\"collection\":\"all\",\"term_ends\":\"2040-01-01\","
  print "\"notice_days\":0,\"percent_off_per_year\":5}"
  folder("kept")
  for (g = 0; g < 5; g++) {
    printf "{\"type\":\"grant\",\"id\":\"g%d\",\"part\":\"kept\",\"amount\":100,", g
    print "\"awarded\":\"2016-01-01\",\"ends\":\"2030-01-01\",\"keep_percent\":100}"
    checks = checks (g ? "," : "") "\"g" g "\":{\"covered_pages\":1,\"kept_pages\":1,"
    checks = checks "\"outcome\":\"satisfied\",\"amount\":0}"
  }
  for (f = 0; f < 40000; f++) {
    folder("f" f)
    printf "{\"type\":\"withdrawal\",\"request\":{\"date\":\"2027-01-08\",\"parts\":[\"f%d\"],", f
    printf "\"grants\":\"%s\"},", f % 2 ? "wait" : "repay"
    printf "\"releases\":{\"f%d\":{\"date\":\"2027-01-08\"}},", f
    printf "\"gifts\":[],\"charges\":{},\"grants\":{%s},\"total\":0}\n", checks
  }
}' > journal

[ "$("$PROGRAM" quote journal all --date 2027-01-08 | tail -n 1)" = "Total due: 500.00" ]
[ "$("$PROGRAM" withdraw journal all --date 2027-01-08 --wait | tail -n 1)" = "Total due: 0.00" ]
[ "$("$PROGRAM" bills journal | grep -c '^Total due: 0.00$')" = 40001 ]
[ "$("$PROGRAM" bills journal --json | grep -c '"total":0.00}$')" = 40001 ]
