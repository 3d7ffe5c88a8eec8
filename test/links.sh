#!/bin/sh
# Withdraws through a symbolic link and a hard link to a journal that ends in an unended comment.
. "$(dirname "$0")/helpers/common.sh"

{ cat "$hale"; printf '# Tom called.'; } > journal
ln -s journal symbolic
ln journal hard

"$PROGRAM" withdraw symbolic edith --date 2027-01-08 > printed
expect_equal "$(tail -n 1 printed)" "Total due: 320.00"
echo >> printed
"$PROGRAM" withdraw hard tom --date 2027-01-08 >> printed
expect_equal "$(tail -n 1 printed)" "Total due: 2,713.33"

grep -qx '# Tom called.' journal
for name in journal symbolic hard; do "$PROGRAM" bills $name | cmp - printed; done

code=0
"$PROGRAM" withdraw journal tom --date 2027-01-08 2> error || code=$?
expect_equal "$code $(cat error)" '1 papers: the deposited papers in "tom" have already been requested'
