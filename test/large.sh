#!/bin/sh
# Withdraws a collection of 100,000 folders, with work and grants at every level, in several
# requests, and calls them off. Together they have to cost exactly what was spent, and all of that has
# to be credited.
. "$(dirname "$0")/helpers/common.sh"

journal_lines '
  agreement(30)
  for (s = 0; s < 100; s++) {
    series("s" s, "all")
    for (b = 0; b < 50; b++) {
      box_id = "s" s "b" b
      box(box_id, "s" s)
      for (f = 0; f < 20; f++) {
        folder(box_id "f" f, box_id, 1 + (s + b * f) % 97)
        work(box_id "f" f, box_id "f" f, "0.07")
      }
      work(box_id, box_id, "10.01")
    }
    work("s" s, "s" s, "333.33")
    grant("s" s, "s" s, 1000, 50, "2030-01-01")
  }
  work("all", "all", "99999.99")
  grant("all", "all", 1000, 50, "2030-01-01")
' > journal

# Adds up the totals that `bills` prints after some words.
sum_of() {
  "$PROGRAM" bills journal > bills
  awk "/^$1/"' { gsub(",", ""); sum += $3 } END { printf "%.2f", sum }' bills
}

# Work of 7,000 + 50,050 + 33,333 + 99,999.99, and grants of 101,000.
expect_last_line "Total due: 291,382.99" quote journal all --date 2027-01-08
expect_last_line "Total due: 190,382.99" quote journal all --date 2027-01-08 --wait

for part in s0b0f0 s0b0 s0 s1 all; do
  "$PROGRAM" withdraw journal $part --date 2027-01-08 > /dev/null
done

billed=$(sum_of "Total due")
expect_equal "$billed" 291382.99

# One note calls off the first folder, and the next all the rest, from four bills.
"$PROGRAM" cancel journal s0b0f0 --date 2027-01-09 > /dev/null
expect_last_line "Billed to date, less credits: 0.00" cancel journal all --date 2027-01-09
credited=$(sum_of "Total credit")
expect_equal "$credited" 291382.99
expect_last_line "Total due: 291,382.99" quote journal all --date 2020-01-08
