#!/bin/sh
# Withdraws a collection of 100,000 folders, with work and grants at every level, in several
# requests, and calls them off. Together they have to cost exactly what was spent, and all of that has
# to be credited. It starts in an empty folder.
set -eu

awk '
function part(type, id, parent, more) {
  printf "{\"type\":\"%s\",\"id\":\"%s\",\"parent\":\"%s\"%s}\n", type, id, parent, more
}
function work(id, cost) {
  printf "{\"type\":\"work\",\"id\":\"%s\",\"part\":\"%s\",\"kind\":\"cataloging\",", id, id
  printf "\"date\":\"2016-01-01\",\"cost\":%s}\n", cost
}
function grant(id) {
  printf "{\"type\":\"grant\",\"id\":\"%s\",\"part\":\"%s\",\"amount\":1000,", id, id
  printf "\"awarded\":\"2016-01-01\",\"ends\":\"2030-01-01\",\"keep_percent\":50}\n"
}
BEGIN {
  printf "{\"type\":\"agreement\",\"collection\":\"all\",\"term_ends\":\"2040-01-01\","
  print "\"notice_days\":30,\"percent_off_per_year\":5}"
  for (s = 0; s < 100; s++) {
    part("series", "s" s, "all", "")
    for (b = 0; b < 50; b++) {
      box = "s" s "b" b
      part("box", box, "s" s, "")
      for (f = 0; f < 20; f++) {
        pages = 1 + (s + b * f) % 97
        part("folder", box "f" f, box, ",\"pages\":" pages ",\"received\":\"2015-01-01\",\"tenure\":\"deposit\"")
        work(box "f" f, "0.07")
      }
      work(box, "10.01")
    }
    work("s" s, "333.33")
    grant("s" s)
  }
  work("all", "99999.99")
  grant("all")
}' > journal

# Work of 7,000 + 50,050 + 33,333 + 99,999.99, and grants of 101,000.
[ "$("$PROGRAM" quote journal all --date 2027-01-08 | tail -n 1)" = "Total due: 291,382.99" ]
[ "$("$PROGRAM" quote journal all --date 2027-01-08 --wait | tail -n 1)" = "Total due: 190,382.99" ]

for part in s0b0f0 s0b0 s0 s1 all; do
  "$PROGRAM" withdraw journal $part --date 2027-01-08 > /dev/null
done

"$PROGRAM" bills journal > bills
[ "$(awk '/^Total due/ { gsub(",", ""); sum += $3 } END { printf "%.2f", sum }' bills)" = 291382.99 ]

# One note calls off the first folder, and the next all the rest, from four bills.
"$PROGRAM" cancel journal s0b0f0 --date 2027-01-09 > /dev/null
[ "$("$PROGRAM" cancel journal all --date 2027-01-09 | tail -n 1)" = "Billed to date, less credits: 0.00" ]
"$PROGRAM" bills journal > bills
[ "$(awk '/^Total credit/ { gsub(",", ""); sum += $3 } END { printf "%.2f", sum }' bills)" = 291382.99 ]
[ "$("$PROGRAM" quote journal all --date 2020-01-08 | tail -n 1)" = "Total due: 291,382.99" ]
