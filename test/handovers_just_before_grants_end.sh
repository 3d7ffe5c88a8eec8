#!/bin/sh
# Hands over tens of thousands of folders one by one, shortly before a grant ends. Each command takes
# under a second of CPU, and over a minute if a handover counts a grant's pages, or reads every grant.
. "$(dirname "$0")/helpers/common.sh"
ulimit -t 15

journal_lines 'big_collection()' > collection

grant_on_all() { journal_lines "grant(\"all\", \"all\", 1000, $1, \"2027-03-01\")"; }

# Prints a grant that keeps $1 percent for each of the parts whose ids are $2 and a number from $3 to $4.
grants() {
  journal_lines "for (n = $3; n <= $4; n++) grant(\"$2\" n, \"$2\" n, 1000, $1, \"2027-03-01\")"
}

# Prints a handover for each of the folders from number $1 to number $2.
handovers() { journal_lines "for (f = $1; f <= $2; f++) handover(\"f\" f, \"2027-02-01\")"; }

withdraw_series() {
  "$PROGRAM" withdraw journal $(seq -f 's%.0f' 0 $(($1 - 1))) --date 2027-01-08 > bill
}

expect_accepted() { "$PROGRAM" bills journal > bills && cmp bills bill; }

# The journal's last line has to be the one that's refused.
expect_refused_for() {
  "$PROGRAM" bills journal 2>&1 |
    grep -q "^papers: line $(grep -c '' journal): .* would break the grant \"$1\""
}

{ cat collection; journal_lines 'work("w", "all", 100000)'; grant_on_all 50; } > start

cp start journal
withdraw_series 40
handovers 0 39999 >> journal
expect_accepted
expect_equal "$(tail -n 1 bills)" "Total due: 40,000.00"

cp start journal
withdraw_series 51
handovers 0 49999 >> journal
expect_accepted
handovers 50000 50000 >> journal
expect_refused_for all

# However many grants there are, and whether or not they have pages to spare.
{
  cat collection
  grant_on_all 0; grants 0 s 0 39; grants 0 b 0 1999; grants 0 f 0 39999
  grants 100 s 40 99; grants 100 b 2000 4999; grants 100 f 40000 99999
} > journal
withdraw_series 41
handovers 0 39999 >> journal
expect_accepted
handovers 40999 40999 >> journal
expect_refused_for s40

# A grant that was recorded after the request stops none of them, though they leave it short.
cp collection journal
withdraw_series 40
{ grant_on_all 100; handovers 0 39999; } >> journal
expect_accepted

# Every other folder is called off in between.
{ cat collection; grant_on_all 60; } > journal
withdraw_series 81
journal_lines '
  for (f = 0; f < 80000; f += 2) {
    handover("f" f, "2027-02-01")
    note("f" (f + 1), "2027-02-01", "", 0, 0)
  }
' >> journal
handovers 80000 80000 >> journal
expect_refused_for all
