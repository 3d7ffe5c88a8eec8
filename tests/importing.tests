// These tests import the library by its name, and so see only what another project would.
import json
import papers {
  Agreement, BadJournal, Bill, Cancellation, Container, Deposit, Folder, Grant, Request, Work,
}
import time { Date }

const hale: Str = embed "../examples/hale.jsonl"

fn new_year(year: Int) -> Date { Date.of(year, 1, 1) else panic("that's a date") }

test "another project can record a deposit, have it priced, and tell why it's refused" {
  var deposit = Deposit.new(Agreement {
    collection: "hale",
    term_ends: new_year(2040),
    notice_days: 90,
    percent_off_per_year: 5,
  })

  date = new_year(2020)
  deposit.add_series(Container { id: "travel", parent: "hale" })
  deposit.add_box(Container { id: "box", parent: "travel" })
  for (id, pages) in [("diary", 200), ("maps", 100)] {
    deposit.add_folder(Folder { id, parent: "box", pages, received: date, tenure: :deposit })
  }

  deposit.give("maps")
  deposit.record_work(Work { id: "list", part: "box", kind: :cataloging, date, cost: 300 })
  deposit.open("diary", new_year(2023))
  deposit.record_grant(Grant {
    id: "fund",
    part: "box",
    amount: 500,
    awarded: date,
    ends: new_year(2030),
    keep_percent: 50,
  })

  request = Request { date: new_year(2027), parts: ["hale"] }
  expect deposit.quote(Request { ..request, grants: :wait }).total == 130

  bill = deposit.withdraw(request)
  expect bill.total == 660 and bill.gifts == ["maps"] and deposit.is_repaid("fund")
  expect json.decode<Bill>(json.encode(bill)) == bill
  expect deposit.collection.withdrawn["diary"].released == bill.releases["diary"].date
  expect deposit.costs["list"].shares.map(share => share.amount) == [200, 100]
  expect deposit.quote(request) fails :already_requested("hale")
}

test "another project can keep a journal, and lay a bill out" {
  var deposit = papers.read_journal(hale)
  bill = deposit.withdraw(Request { date: new_year(2027), parts: ["edith"] })
  expect papers.bill_text(deposit, bill).ends_with("Total due: 320.00\n")
  expect papers.read_journal(papers.journal_with_bill(hale, bill)).bills == [bill]
  expect papers.read_journal("") fails BadJournal { line: 1, .. }
}

test "the library adds a line for a bill, and none for a gift that was recorded before it" {
  var deposit = papers.read_journal(hale)
  date = Date.of(2027, 1, 8) else panic("that's a date")
  deposit.give("tom")
  bill = deposit.withdraw(Request { date, parts: ["diaries"] })
  expect bill.total == 400 and deposit.collection.gifts.keys() == ["mill", "diary-1921", "tom"]
  expect deposit.collection.folders["tom"].tenure == :deposit

  journal = papers.journal_with_bill(hale, bill)
  expect journal.lines().size == hale.lines().size + 1
  reread = papers.read_journal(journal)
  expect not reread.collection.gifts.has("tom")
  expect reread.quote(Request { date, parts: ["tom"] }).total == 213.33
}

test "another project can call a withdrawal off, and keep and lay out the credit note" {
  var deposit = papers.read_journal(hale)
  bill = deposit.withdraw(Request { date: new_year(2027), parts: ["letters"] })
  cancellation = Cancellation { date: new_year(2027), parts: ["tom"] }
  preview = deposit.preview(cancellation)
  note = deposit.cancel(cancellation)
  expect note == preview and note.grants["heritage"].is_credited
  expect papers.note_text(deposit, note).ends_with("less credits: 320.00\n")
  expect deposit.cancel(cancellation) fails :nothing_waiting("tom")

  journal = papers.journal_with_note(papers.journal_with_bill(hale, bill), note)
  expect papers.read_journal(journal).notes == [note]
}

test "another project can record a handover, and tell why one is refused" {
  var deposit = papers.read_journal(hale)
  date = new_year(2027)
  _ = deposit.withdraw(Request { date, parts: ["letters"], grants: :wait })
  expect deposit.hand_over("edith", new_year(2026)) fails :not_yet_requested("edith", date)
  expect deposit.hand_over("tom", date) fails :needed_by_grant("tom", "heritage", _)
  deposit.hand_over("edith", date)
  expect deposit.preview(Cancellation { date, parts: ["letters"] }).released["edith"] == date
  misdated = Cancellation { date: new_year(2026), parts: ["letters"] }
  expect deposit.cancel(misdated) fails :handed_over("edith", date)
}

test "another project can tell why a folder or a piece of work is refused" {
  var deposit = papers.read_journal(hale)
  found = Folder { id: "found", parent: "box-2", pages: 9, received: new_year(2015), tenure: :gift }
  expect deposit.add_folder(found) fails :late_for_work("found", "survey")
  later = Folder { ..found, received: new_year(2020) }
  expect deposit.add_folder(later) fails :late_for_grant("found", "heritage")

  work = Work { id: "rebind", part: "tom", kind: :conservation, date: new_year(2028), cost: 0 }
  funded = Work { ..work, part: "diaries", paid_by: "heritage" }
  expect deposit.record_work(funded) fails :outside_grant("heritage", "letters", "diaries")

  _ = deposit.withdraw(Request { date: new_year(2027), parts: ["tom"] })
  expect deposit.record_work(work) fails :already_requested_by("tom", work.date)
  early = Work { ..work, date: new_year(2015) }
  expect deposit.record_work(early) fails :nothing_held_on("tom", early.date)
}
