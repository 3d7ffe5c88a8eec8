// The command that drives the library. It's the only module that reads or writes anything.
import cli
import io
import json
import system
import time { Date }
import ./bill { Bill, Request }
import ./credit { Cancellation, CreditNote }
import ./deposit { Deposit, Issued }
import ./journal { BadJournal }
import ./refusal { Refusal }
import ./report

// An archivist may append to the journal at any moment, so it's never replaced or cut short.
claim never uses files except [
  files.read,
  io.File.lock,
  io.open_appender,
  io.Appender.add,
  io.open_to_write,
  io.File.write_at,
  io.File.sync,
  io.sync_parent,
]

claim before io.open_appender(_, _, _, append_only) { append_only }

// Nothing is written over, except what was found to be blank.
claim before io.File.write_at(file, at, data) {
  any io.File.read_exact(source, read_at, size) returned some(found) {
    source.name == file.name
      and read_at == at
      and size == data.size
      and found.all(byte => byte is ' ' | '\n')
  }
}

// Prices a family's withdrawal of the papers that it deposited with an archive.
data Options {
  json: Bool,  // print each bill or credit note as a line of JSON
  command: Command,
}

type Command =
  | quote(journal: cli.File, parts: Parts, Terms)     // print the bill, and change nothing
  | withdraw(journal: cli.File, parts: Parts, Terms)  // add the bill to the journal, and print it
  // add a credit note to the journal, and print it
  | cancel(journal: cli.File, parts: Parts, CancelTerms)
  | bills(journal: cli.File)  // print the bills and credit notes, as issued

type Parts = List<Text> where it.size > 0

data Terms {
  date: Date,  // the day of the request, such as 2027-01-08
  wait: Bool,  // wait for a grant to end instead of repaying it
}

data CancelTerms {
  date: Date,     // the day of the cancellation, such as 2027-03-01
  preview: Bool,  // print the credit note, and change nothing
}

Options is cli.Cli { command as "COMMAND" }
Terms is cli.Cli { date as "--date DATE" }
CancelTerms is cli.Cli { date as "--date DATE" }

fn Terms.request(self, parts: [Text]) -> Request {
  Request { date: @date, parts, grants: if @wait { :wait } else { :repay } }
}

fn Options.show_bill(self, deposit: Deposit, bill: Bill) -> Text {
  if @json { json.encode(bill) + "\n" } else { report.bill_text(deposit, bill) }
}

fn Options.show_note(self, deposit: Deposit, note: CreditNote) -> Text {
  if @json { json.encode(note) + "\n" } else { report.note_text(deposit, note) }
}

fn Options.show(self, deposit: Deposit, issued: Issued) -> Text {
  match issued {
    :bill(at) => @show_bill(deposit, deposit.bills[at])
    :note(at) => @show_note(deposit, deposit.notes[at])
  }
}

// Returns what to print.
fn run(options: Options) -> Text {
  match options.command {
    :quote(file, parts, terms) => {
      deposit = journal.read(journal_text(file.path()))
      options.show_bill(deposit, deposit.quote(terms.request(parts)))
    }
    :withdraw(file, parts, terms) => record(options, file.path(), :withdraw(terms.request(parts)))
    :cancel(file, parts, terms) => {
      cancellation = Cancellation { date: terms.date, parts }
      if not terms.preview { return record(options, file.path(), :cancel(cancellation)) }
      deposit = journal.read(journal_text(file.path()))
      options.show_note(deposit, deposit.preview(cancellation))
    }
    :bills(file) => {
      deposit = journal.read(journal_text(file.path()))
      deposit.issued
        .map(issued => options.show(deposit, issued))
        .join(if options.json { "" } else { "\n" })
    }
  }
}

// What a command can add to the journal.
type Change = withdraw(Request) | cancel(Cancellation)

fn Change.make(self, edit deposit: Deposit) -> Issued {
  match self {
    :withdraw(request) => _ = deposit.withdraw(request)
    :cancel(cancellation) => _ = deposit.cancel(cancellation)
  }

  deposit.issued.last() else panic("a bill or a note has just been issued")
}

// Adds a change's bill or credit note to the journal, and returns what to print. If someone else
// adds a line first, it starts again.
fn record(options: Options, path: Path, change: Change) -> Text {
  loop {
    return try_to_record(options, path, change) catch io.Error { reason: :changed, .. } { continue }
  }
}

fn try_to_record(options: Options, path: Path, change: Change) -> Text {
  var turn = Turn.wait_for(path)
  text = text_in(turn.editor)
  var deposit = journal.read(text)
  issued = change.make(edit deposit)
  output = options.show(deposit, issued)
  turn.append(journal.line_to_append(text, deposit, issued), text.size)
  output
}

// Waits for any run that's adding to the journal, so as not to see half of its line.
fn journal_text(path: Path) -> Text {
  file = io.open(path)

  // No run can add to a journal on a disk that has no locks.
  file.lock(shared: true) catch io.Error { reason: :unsupported, .. } {}
  text_in(file)
}

fn text_in(file: io.File) -> Text {
  saved = file.read_all()
  if saved.utf8() is some(text) { return text }

  // A crash can cut the last line off in the middle of a character.
  (above, last) = saved.trim_end().cut_last('\n')
  if last is none or above.utf8() is none { fail file.error(:not_utf8) }
  fail BadJournal { line: above.count(byte => byte == '\n') + 2, problem: "it isn't UTF-8 text" }
}

// One run's turn at adding to the journal. Other runs wait until it's dropped, so two of them can't
// both bill or credit the same folder or grant. It needs two handles on the file, since one that
// appends can't write anywhere else, and one that writes at a position can't safely append.
type Turn {
  path: Path,
  // This holds the lock, and adds bytes at the end, wherever that is by then.
  appender: io.Appender,
  // This reads the journal, and writes over the bytes that the appender has added.
  editor: io.File,
}

fn Turn.wait_for(path: Path) -> Turn {
  // This comes first, since opening an appender would create a journal that's missing.
  editor = io.open_to_write(path, create: false)
  Turn { path, appender: io.open_appender(path, append_only: true), editor }
}

// Adds a line that's only right straight after the journal's first `size` bytes. An archivist's
// `>>` waits for nobody, and could get in ahead of it. So this appends blanks, which do no harm
// anywhere, and writes the line over them only if they came at that place. Otherwise it fails with
// `:changed`.
fn Turn.append(edit self, line: [u8], size: Size) {
  blanks = line.map(byte => if byte == '\n' { byte } else { ' ' })
  @appender.add(blanks)
  if @editor.read_exact(size, blanks.size) != blanks { fail @editor.error(:changed) }
  {
    @editor.write_at(size, line)

    // Either handle would sync the whole file. But one whose sync has failed refuses every later
    // write, and the editor may still have to blank the line out.
    @appender.file.sync()
    io.sync_parent(@path)
  } catch e {
    // Cutting the line off instead could take someone else's with it.
    @editor.write_at(size, blanks)
    @editor.sync()
    fail e
  }
}

fn report_error(exit_code: u8, message: Str) -> u8 {
  io.report(exit_code, "papers: {system.unquoted_line(message)}")
}

fn main() -> u8 {
  options = cli.read<Options>("papers") catch e { return cli.report(e) }
  output = run(options) catch e {
    return match e {
      Refusal(refusal) => report_error(1, "{refusal}")
      BadJournal(problem) => report_error(2, "{problem}")
      io.Error(problem) => report_error(2, "{problem}")
    }
  }

  io.write_stdout(output) catch e {
    return report_error(3, "output was lost, but `bills` shows any bill that was issued: {e}")
  }

  0
}
