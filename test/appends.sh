#!/bin/sh
# Appends a gift to the journal while a command adds to it.
. "$(dirname "$0")/helpers/common.sh"

gift='{"type":"gift","part":"tom"}'

# The gift has to hold, and `bills` has to print what the commands did.
check() {
  expect_equal "$("$PROGRAM" quote journal tom --date 2027-01-08 2>&1 | tail -n 1)" \
    'papers: "tom" was given to the archive, and can'"'"'t be withdrawn'
  "$PROGRAM" bills journal | cmp - printed
}

# A script holds the journal open across the command.
cat "$hale" > journal
{ "$PROGRAM" withdraw journal edith --date 2027-01-08 > printed; echo "$gift"; } >> journal
expect_equal "$(tail -n 1 printed)" "Total due: 320.00"
check

cat "$hale" > journal
{ "$PROGRAM" withdraw journal edith --date 2027-01-08; echo; } > printed
{ "$PROGRAM" cancel journal edith --date 2027-03-01 >> printed; echo "$gift"; } >> journal
expect_equal "$(grep '^Total credit' printed)" "Total credit: 320.00"
check

# The gift comes from 0 to 9 ms after the command starts.
for n in $(seq 300); do
  cat "$hale" > journal
  "$PROGRAM" withdraw journal edith --date 2027-01-08 > printed &
  sleep "0.00$((n % 10))"
  echo "$gift" >> journal
  wait $!
  check
done
