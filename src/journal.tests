import tasks
import ./bill { Request }
import ./credit { Cancellation }
import ./samples { day }

const hale: Str = embed "../examples/hale.jsonl"
const issued: Str = embed "fixtures/issued.jsonl"

fn withdraw(journal: Str, part: Text) -> Text {
  var deposit = read(journal)
  with_bill(journal, deposit.withdraw(Request { date: day("2027-01-08"), parts: [part] }))
}

fn cancel(journal: Str, part: Text) -> Text {
  var deposit = read(journal)
  with_note(journal, deposit.cancel(Cancellation { date: day("2027-03-01"), parts: [part] }))
}

fn problem_in(journal: Str) -> Text {
  _ = read(journal) catch e { return "{e}" }
  "none"
}

test "every kind of line is read" {
  deposit = read(hale)
  expect deposit.collection.gifts.keys() == ["mill", "diary-1921"]
  expect deposit.collection.opened.keys() == ["edith", "tom", "mill"]
  expect deposit.costs.keys() == ["survey", "listing", "repairs"]
  expect deposit.pledges.keys() == ["heritage"]
}

test "a bill is still there when the journal is read again" {
  journal = each(hale, hale.trim_end(), "\u{feff}" + hale.replace("\n", "\r\n"))
  deposit = read(withdraw(withdraw(journal, "edith"), "tom"))
  expect deposit.bills.map(bill => bill.total) == [320, 2713.33]
  expect deposit.is_repaid("heritage")
}

test "an edit that would change a bill is refused, and other edits aren't" {
  journal = withdraw(hale, "edith")
  expect problem_in(journal.replace(`"pages":80`, `"pages":800`))
    == "line 21: {Mistake.bill_has_changed}"
  expect problem_in(journal.replace("Tom to Edith", "Thomas to Edith")) == "none"
}

// Reading prices each bill again, so a change to the rules or the format could lock an archive out
// of its own journal.
test "a journal that an earlier release wrote is still read" {
  expect read(issued).bills.map(bill => bill.total) == [320, 2713.33, 0]
}

test "a bill that has been tampered with, or repeated, is refused" {
  (before, after) = each(
    (`"total":2713.33`, `"total":213.33`),
    (`"outcome":"repaid",`, `"outcome":"satisfied",`),
    (`"amount":133.33`, `"amount":133.32`),
    (`"tom":{"date":"2027-05-02"}`, `"tom":{"date":"2027-05-01"}`),
    (`"gifts":["mill"]`, `"gifts":[]`),
  )

  expect problem_in(issued.replace(before, after)) == "line 25: {Mistake.bill_has_changed}"
  expect problem_in(issued + issued.lines()[22])
    == "line 27: a request can't be dated before the last one, of 2027-03-01"
  expect problem_in(issued + issued.lines()[25])
    == `line 27: the deposited papers in "diaries" have already been requested`
}

test "a credit note is still there when the journal is read again" {
  journal = withdraw(hale, "letters")
  deposit = read(withdraw(cancel(each(journal, journal.trim_end()), "tom"), "tom"))
  expect deposit.bills.map(bill => bill.total) == [3033.33, 2713.33]
  expect deposit.notes.map(note => note.total) == [2713.33] and deposit.balance == 3033.33
}

test "a credit note that has been tampered with, repeated or left with no bill is refused" {
  (before, after) = each(
    (`"total":2713.33`, `"total":2713.34`),
    (`"balance":320.00`, `"balance":0`),
    (`"is_credited":true`, `"is_credited":false`),
    (`"amount":133.33`, `"amount":133.34`),
    (`"tom":"2027-01-08"`, `"tom":"2027-01-09"`),
  )

  billed = withdraw(hale, "letters")
  note = cancel(billed, "tom").lines()[21]
  expect problem_in(billed + note.replace(before, after)) == "line 22: {Mistake.note_has_changed}"
  expect problem_in("{billed}{note}\n{note}") == `line 23: no papers in "tom" are waiting to leave`
  expect problem_in(hale + note) == `line 21: no papers in "tom" are waiting to leave`
}

test "a mistake is reported with its line" {
  expect problem_in("") == "line 1: a journal has to begin with its agreement"
  expect problem_in(`{"type":"gift","part":"a"}`)
    == "line 1: a journal has to begin with its agreement"
  expect problem_in(hale + hale) == "line 22: a journal can have only one agreement"
  expect problem_in(hale.replace(`"id":"tom"`, `"id":"edith"`))
    == `line 8: the id "edith" is already in use`
}

fn problem_with(before: Str, after: Str) -> Text { problem_in(hale.replace(before, after)) }

test "a field that's missing, misspelled or repeated is refused" {
  expect problem_with(`,"tenure":"gift"`, "") == `line 10: "tenure": is needed`
  expect problem_with("paid_by", "payed_by") == "line 20: the name at column 100 isn't allowed here"
  expect problem_with(`"tenure":"gift"`, `"tenure":"gift","tenure":"deposit"`)
    == `line 10: "tenure": appears twice`
}

test "a value that's out of range is refused" {
  expect problem_with("1400", "1400.005")
    == `line 15: "cost": must have at most 2 digits after the point`
  expect problem_with("1400", "-1400") == `line 15: "cost": must be at least 0`
  expect problem_with(":80", ":0") == `line 8: "pages": must be at least 1`
  expect problem_with(":60", ":100.01") == `line 19: "keep_percent": must be 0 to 100`
  expect problem_with("2017-01-01", "2017-02-29")
    == `line 17: "date": must be a date, such as 2026-01-02`
  expect problem_with("2031-04-01", "2021-04-01")
    == "line 19: a grant has to end after it's awarded"
}

test "a damaged journal is read or refused, and doesn't panic or hang" (
  position: u16,
  new_byte: u8?,
) {
  var bytes = copy cancel(withdraw(hale, "letters"), "tom").bytes
  at = Int(position) % bytes.size
  if new_byte is some(byte) { bytes[at] = byte } else { bytes.truncate(at) }
  _ = tasks.isolated(limits: tasks.Limits { cpu: :total(1s) }, () => problem_in(bytes.utf8_lossy()))
}
