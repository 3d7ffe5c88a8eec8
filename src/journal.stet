// A deposit's history as text: one JSON object on each line, in the order that things were
// recorded. The archivist writes every line but the withdrawals and the cancellations.
import json { Json }
import time { Date }
import ./agreement { Agreement }
import ./bill { Bill }
import ./collection { Container, Folder }
import ./costs { Work }
import ./credit { CreditNote }
import ./deposit { Deposit, Issued }
import ./grants { Grant }

data Gift { part: Text }
data Opening { part: Text, date: Date }
data Handover { part: Text, date: Date }

type Entry =
  | agreement(Agreement)
  | series(Container)
  | box(Container)
  | folder(Folder)
  | gift(Gift)
  | opening(Opening)
  | work(Work)
  | grant(Grant)
  | withdrawal(Bill)
  | cancellation(CreditNote)
  | handover(Handover)

Entry is Json {
  tag = :member("type")
  is_saved = true
}

pub data BadJournal { line: Int, problem: Text }

pub BadJournal is Shown {
  fn text(self) -> Text { "line {@line}: {@problem}" }
}

type Mistake = no_agreement | second_agreement | bill_has_changed | note_has_changed

Mistake is Shown {
  fn text(self) -> Text {
    match self {
      :no_agreement => "a journal has to begin with its agreement"
      :second_agreement => "a journal can have only one agreement"
      :bill_has_changed => no_longer_given("bill")
      :note_has_changed => no_longer_given("credit note")
    }
  }
}

fn no_longer_given(kind: Str) -> Text {
  "the lines above no longer give the {kind} that was issued here; record new things at the end"
}

// Replays a journal. Blank lines and lines that start with # are skipped.
pub fn read(journal: Str) -> Deposit {
  var deposit: Deposit? = none
  for at, line in journal.trim_prefix("\u{feff}").lines() {
    if line.is_blank() or line.trim_start().starts_with("#") { continue }
    replay(edit deposit, json.decode_strict<Entry>(line)) catch problem {
      // The JSON reader sees one line at a time, so its own line number would mislead.
      fail BadJournal { line: at + 1, problem: "{problem}".trim_prefix("line 1: ") }
    }
  }

  deposit else fail BadJournal { line: 1, problem: "{Mistake.no_agreement}" }
}

fn replay(edit so_far: Deposit?, entry: Entry) {
  edit deposit = so_far else {
    :agreement(agreement) = entry else fail Mistake.no_agreement
    so_far = Deposit.new(agreement)
    return
  }

  match entry {
    :agreement(_) => fail Mistake.second_agreement
    :series(series) => deposit.add_series(series)
    :box(box) => deposit.add_box(box)
    :folder(folder) => deposit.add_folder(folder)
    :gift(gift) => deposit.give(gift.part)
    :opening(opening) => deposit.open(opening.part, opening.date)
    :work(work) => deposit.record_work(work)
    :grant(grant) => deposit.record_grant(grant)
    :handover(handover) => deposit.hand_over(handover.part, handover.date)
    // An edit above could otherwise move a share that has been paid onto a folder that's still
    // here.
    :withdrawal(issued) => if deposit.withdraw(issued.request) != issued {
      fail Mistake.bill_has_changed
    }
    :cancellation(issued) => if deposit.cancel(issued.cancellation) != issued {
      fail Mistake.note_has_changed
    }
  }
}

// Returns the journal with a line added for a bill that its deposit has just issued.
pub fn with_bill(journal: Str, bill: Bill) -> Text {
  claim result.starts_with(journal)

  journal + line_after(journal, :withdrawal(bill))
}

// Returns the journal with a line added for a credit note that its deposit has just issued.
pub fn with_note(journal: Str, note: CreditNote) -> Text {
  claim result.starts_with(journal)

  journal + line_after(journal, :cancellation(note))
}

// Returns what to append to the journal for a bill or a note that its deposit has just issued.
pub fn line_to_append(journal: Str, deposit: Deposit, issued: Issued) -> Text {
  line_after(journal, match issued {
    :bill(at) => :withdrawal(deposit.bills[at])
    :note(at) => :cancellation(deposit.notes[at])
  })
}

// This begins with a line break if the journal's last line has none.
fn line_after(journal: Str, entry: Entry) -> Text {
  line_break = if journal.ends_with("\n") { "" } else { "\n" }
  "{line_break}{json.encode(entry)}\n"
}
