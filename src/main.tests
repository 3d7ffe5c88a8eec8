// Helpers for the tests in command/, which run the real main on a simulated machine. Its file
// "hale" is a journal that starts as the Hale example.
import server/scenarios { CommandResult, read_file, read_file_bytes, run_command, write_file }

pub const hale: Str = embed "../examples/hale.jsonl"

pub fn with_tool(scene: fn()) {
  scenarios.run(main, autostart: false, files: [("hale", hale)], scene)
}

// Tom's letters wait until 2031, Edith's leave in April, and the letters about the mill are a gift.
pub fn with_letters_withdrawn(scene: fn()) {
  with_tool(() => {
    _ = withdraw_for("letters --wait", "447.99")
    scene()
  })
}

// For a test's own program, which can't otherwise call main.
pub fn run_main() -> u8 { main() }

pub fn saved_text() -> Text { read_file("hale") else panic("the journal is there") }

pub fn saved_bytes() -> List<u8> { read_file_bytes("hale") else panic("the journal is there") }

pub fn add_line(line: Str) { write_file("hale", "{saved_text()}{line}\n") }

pub fn last_note() -> CreditNote {
  deposit = journal.read(saved_text())
  deposit.notes.last() else panic("a note has been issued")
}

pub fn quote_for(part: Str, date: Str = "2027-01-08") -> Bill {
  json.decode<Bill>(run_command("quote hale {part} --date {date} --json").stdout)
}

pub fn expect_quote(arguments: Str, total: Str) {
  quote = run_command("quote hale {arguments} --date 2027-03-01")
  expect quote.stdout.ends_with("Total due: {total}\n")
}

// Checks the bill's total, and returns its text.
pub fn withdraw_for(arguments: Str, total: Str, date: Str = "2027-01-08") -> Text {
  bill = run_command("withdraw hale {arguments} --date {date}").stdout
  expect bill.ends_with("Total due: {total}\n")
  bill
}

// Checks the credit note's sums, and returns its text.
pub fn cancel_for(arguments: Str, total: Str, balance: Str, date: Str = "2027-03-01") -> Text {
  note = run_command("cancel hale {arguments} --date {date}").stdout
  expect note.ends_with("\nTotal credit: {total}\nBilled to date, less credits: {balance}\n")
  note
}

pub fn expect_accepted() { expect run_command("bills hale").exit_code == 0 }

pub fn failure(exit_code: u8, message: Str) -> CommandResult {
  CommandResult { exit_code, stderr: "papers: {message}\n" }
}

// Each command has to fail in the same way, and leave the journal alone.
fn expect_failure(commands: [Str], arguments: Str, expected: CommandResult) {
  before = saved_text()
  for command in commands {
    expect run_command("{command} hale {arguments}") == expected
    expect saved_text() == before
  }
}

pub fn expect_request_refused(parts: Str, date: Str, reason: Str) {
  expect_failure(["quote", "withdraw"], "{parts} --date {date}", failure(1, reason))
}

pub fn expect_cancellation_refused(parts: Str, date: Str, reason: Str) {
  expect_failure(["cancel", "cancel --preview"], "{parts} --date {date}", failure(1, reason))
}

// The journal's last line has to be the one that's refused.
pub fn expect_line_refused(reason: Str) {
  refused = failure(2, "line {saved_text().lines().size}: {reason}")
  expect_failure(["bills"], "", refused)
  expect_failure(["quote", "withdraw"], "diaries --date 2027-01-08", refused)
}
