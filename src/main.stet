// The command that drives the library. It's the only module that reads or writes anything.
import cli
import io
import json
import system
import time { Date }
import ./bill { Bill, Request }
import ./credit { Cancellation, CreditNote }
import ./deposit { Deposit }
import ./journal { BadJournal }
import ./refusal { Refusal }
import ./report

// An archivist may append to the journal at any moment, so it's never replaced or cut short.
claim never uses files except [
  files.read,
  io.File.lock,
  io.open_appender,
  io.Appender.add,
  io.open_to_write,
  io.File.write_at,
  io.File.sync,
  io.sync_parent,
]

claim before io.open_appender(_, _, _, append_only) { append_only }

// Nothing is written over, except what was found to be blank.
claim before io.File.write_at(file, at, data) {
  any io.File.read_exact(source, read_at, size) returned some(found) {
    source.name == file.name
      and read_at == at
      and size == data.size
      and found.all(byte => byte is ' ' | '\n')
  }
}

// Prices a family's withdrawal of the papers that it deposited with an archive.
data Options {
  json: Bool,  // print each bill or credit note as a line of JSON
  command: Command,
}

type Command =
  | quote(journal: cli.File, parts: Parts, Terms)     // print the bill, and change nothing
  | withdraw(journal: cli.File, parts: Parts, Terms)  // add the bill to the journal, and print it
  // add a credit note to the journal, and print it
  | cancel(journal: cli.File, parts: Parts, CancelTerms)
  | bills(journal: cli.File)  // print the bills and credit notes, as issued

type Parts = List<Text> where it.size > 0

data Terms {
  date: Date,  // the day of the request, such as 2027-01-08
  wait: Bool,  // wait for a grant to end instead of repaying it
}

data CancelTerms {
  date: Date,     // the day of the cancellation, such as 2027-03-01
  preview: Bool,  // print the credit note, and change nothing
}

Options is cli.Cli { command as "COMMAND" }
Terms is cli.Cli { date as "--date DATE" }
CancelTerms is cli.Cli { date as "--date DATE" }

fn Terms.request(self, parts: [Text]) -> Request {
  Request { date: @date, parts, grants: if @wait { :wait } else { :repay } }
}

fn Options.show(self, deposit: Deposit, bill: Bill) -> Text {
  if @json { json.encode(bill) + "\n" } else { report.bill_text(deposit, bill) }
}

fn Options.show_note(self, deposit: Deposit, note: CreditNote) -> Text {
  if @json { json.encode(note) + "\n" } else { report.note_text(deposit, note) }
}

// Returns what to print.
fn run(options: Options) -> Text {
  match options.command {
    :quote(file, parts, terms) => {
      deposit = journal.read(journal_text(file.path()))
      options.show(deposit, deposit.quote(terms.request(parts)))
    }
    :withdraw(file, parts, terms) => withdraw(options, file.path(), terms.request(parts))
    :cancel(file, parts, terms) => {
      cancellation = Cancellation { date: terms.date, parts }
      if not terms.preview { return cancel(options, file.path(), cancellation) }
      deposit = journal.read(journal_text(file.path()))
      options.show_note(deposit, deposit.preview(cancellation))
    }
    :bills(file) => {
      deposit = journal.read(journal_text(file.path()))
      deposit.issued
        .map(issued => match issued {
          :bill(at) => options.show(deposit, deposit.bills[at])
          :note(at) => options.show_note(deposit, deposit.notes[at])
        })
        .join(if options.json { "" } else { "\n" })
    }
  }
}

fn withdraw(options: Options, path: Path, request: Request) -> Text {
  var output = ""
  update_journal(path, text => {
    var deposit = journal.read(text)
    bill = deposit.withdraw(request)
    output = options.show(deposit, bill)
    journal.with_bill(text, bill)
  })

  output
}

fn cancel(options: Options, path: Path, cancellation: Cancellation) -> Text {
  var output = ""
  update_journal(path, text => {
    var deposit = journal.read(text)
    note = deposit.cancel(cancellation)
    output = options.show_note(deposit, note)
    journal.with_note(text, note)
  })

  output
}

// Waits for any run that's adding to the journal, so as not to see half of its line.
fn journal_text(path: Path) -> Text {
  file = io.open(path)

  // No run can add to a journal on a disk that has no locks.
  file.lock(shared: true) catch io.Error { reason: :unsupported, .. } {}
  text_in(file)
}

fn text_in(file: io.File) -> Text {
  saved = file.read_all()
  if saved.utf8() is some(text) { return text }

  // A crash can cut the last line off in the middle of a character.
  (above, last) = saved.trim_end().cut_last('\n')
  if last is none or above.utf8() is none { fail file.error(:not_utf8) }
  fail BadJournal { line: above.count(byte => byte == '\n') + 2, problem: "it isn't UTF-8 text" }
}

// `change` returns the journal with a line added. If someone else adds one first, it's called
// again.
fn update_journal(path: Path, change: fn(Str) -> Text fails Refusal | BadJournal) {
  loop {
    return take_turn(path, change) catch io.Error { reason: :changed, .. } { continue }
  }
}

// Runs on the same journal take turns, so two of them can't both bill or credit the same folder or
// grant. An archivist's `>>` waits for nobody, and could get in ahead of a line that it makes
// wrong. So this appends blanks, which do no harm anywhere, and only writes the line over them if
// they came straight after the text that it's based on.
fn take_turn(path: Path, change: fn(Str) -> Text fails Refusal | BadJournal) {
  file = io.open_to_write(path, create: false)
  var turn = io.open_appender(path, append_only: true)
  text = text_in(file)
  line = change(text).bytes[text.size..]
  blanks = line.map(byte => if byte == '\n' { byte } else { ' ' })

  turn.add(blanks)
  if file.read_exact(text.size, blanks.size) != blanks { fail file.error(:changed) }
  {
    file.write_at(text.size, line)
    turn.file.sync()
    io.sync_parent(path)
  } catch e {
    // Cutting the line off could take someone else's with it. A handle whose sync has failed can't
    // be written to, which is why that wasn't this one.
    file.write_at(text.size, blanks)
    file.sync()
    fail e
  }
}

fn report_error(exit_code: u8, message: Str) -> u8 {
  io.report(exit_code, "papers: {system.unquoted_line(message)}")
}

fn main() -> u8 {
  options = cli.read<Options>("papers") catch e { return cli.report(e) }
  output = run(options) catch e {
    return match e {
      Refusal(refusal) => report_error(1, "{refusal}")
      BadJournal(problem) => report_error(2, "{problem}")
      io.Error(problem) => report_error(2, "{problem}")
    }
  }

  io.write_stdout(output) catch e {
    return report_error(3, "output was lost, but `bills` shows any bill that was issued: {e}")
  }

  0
}
