#!/bin/sh
# Calls off 100,000 folders, each on a bill of its own: half of them one by one, and the rest in one
# note. Each command takes about a second of CPU, and far longer if a note reads all the bills, notes
# or folders before it. It starts in an empty folder.
set -eu
ulimit -t 15

awk '
function bill(f) {
  printf "{\"type\":\"withdrawal\",\"request\":{\"date\":\"2027-01-08\",\"parts\":[\"f%d\"],", f
  printf "\"grants\":\"repay\"},\"releases\":{\"f%d\":{\"date\":\"2027-01-09\"}},", f
  print "\"gifts\":[],\"charges\":{},\"grants\":{},\"total\":0}"
}
function note(f) {
  printf "{\"type\":\"cancellation\",\"cancellation\":{\"date\":\"2027-01-08\",\"parts\":[\"f%d\"]},", f
  printf "\"called_off\":{\"f%d\":\"2027-01-08\"},", f
  print "\"released\":{},\"credits\":{},\"grants\":{},\"total\":0,\"balance\":0}"
}
BEGIN {
  printf "{\"type\":\"agreement\",\"collection\":\"all\",\"term_ends\":\"2040-01-01\","
  print "\"notice_days\":1,\"percent_off_per_year\":5}"
  for (f = 0; f < 100000; f++) {
    printf "{\"type\":\"folder\",\"id\":\"f%d\",\"parent\":\"all\",\"pages\":1,", f
    print "\"received\":\"2015-01-01\",\"tenure\":\"deposit\"}"
    bill(f)
    if (f >= 75000) note(f)
  }
  for (f = 0; f < 25000; f++) note(f)
}' > journal

[ "$("$PROGRAM" cancel journal all --date 2027-01-08 | grep -c '^f.* 2027-01-08$')" = 50000 ]
[ "$("$PROGRAM" bills journal | grep -c '^Total credit: 0.00$')" = 50001 ]
[ "$("$PROGRAM" quote journal all --date 2020-01-01 | grep -c '^f.* 2020-01-02$')" = 100000 ]
