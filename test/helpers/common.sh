# What the scripts in test/ share. Each starts in an empty folder, and runs the built command, $PROGRAM.
set -eu

here=$(dirname "$0")
hale=$here/../examples/hale.jsonl

# Prints the journal lines that some awk statements write, with the functions in journal.awk. Any second
# argument has more functions.
journal_lines() { awk "$(cat "$here/helpers/journal.awk") ${2-} BEGIN { $1 }"; }

expect_equal() {
  [ "$1" = "$2" ] || { echo "expected '$2', but got '$1'"; exit 1; }
}

# Runs the command with the other arguments, and checks the last line that it prints.
expect_last_line() {
  expected=$1
  shift
  expect_equal "$("$PROGRAM" "$@" | tail -n 1)" "$expected"
}
