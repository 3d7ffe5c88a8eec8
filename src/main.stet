// The command that drives the library. It's the only module that reads or writes anything.
import cli
import io
import json
import system
import time { Date }
import ./bill { Bill, Request }
import ./deposit { Deposit }
import ./journal { BadJournal }
import ./refusal { Refusal }
import ./report

// Prices a family's withdrawal of the papers that it deposited with an archive.
data Options {
  json: Bool,  // print each bill as a line of JSON
  command: Command,
}

type Command =
  | quote(journal: cli.File, parts: Parts, Terms)     // print the bill, and change nothing
  | withdraw(journal: cli.File, parts: Parts, Terms)  // add the bill to the journal, and print it
  | bills(journal: cli.File)                          // print the bills that have been issued

type Parts = List<Text> where it.size > 0

data Terms {
  date: Date,  // the day of the request, such as 2027-01-08
  wait: Bool,  // wait for a grant to end instead of repaying it
}

Options is cli.Cli { command as "COMMAND" }
Terms is cli.Cli { date as "--date DATE" }

fn Terms.request(self, parts: [Text]) -> Request {
  Request { date: @date, parts, grants: if @wait { :wait } else { :repay } }
}

fn Options.show(self, deposit: Deposit, bill: Bill) -> Text {
  if @json { json.encode(bill) + "\n" } else { report.bill_text(deposit, bill) }
}

// Returns what to print.
fn run(options: Options) -> Text {
  match options.command {
    :quote(file, parts, terms) => {
      deposit = journal.read(io.read_text(file.path()))
      options.show(deposit, deposit.quote(terms.request(parts)))
    }
    :withdraw(file, parts, terms) => withdraw(options, file.path(), terms.request(parts))
    :bills(file) => {
      deposit = journal.read(io.read_text(file.path()))
      deposit.bills
        .map(bill => options.show(deposit, bill))
        .join(if options.json { "" } else { "\n" })
    }
  }
}

// Runs on the same journal take turns, so two of them can't both bill the same folder or grant.
fn withdraw(options: Options, path: Path, request: Request) -> Text {
  var output = ""
  io.update(path, contents => {
    saved = contents else fail io.error(path, :missing)
    text = saved.utf8() else fail io.error(path, :not_utf8)
    var deposit = journal.read(text)
    bill = deposit.withdraw(request)
    output = options.show(deposit, bill)
    journal.with_bill(text, bill).into_bytes()
  })

  output
}

fn report_error(exit_code: u8, message: Str) -> u8 {
  io.report(exit_code, "papers: {system.unquoted_line(message)}")
}

fn main() -> u8 {
  options = cli.read<Options>("papers") catch e { return cli.report(e) }
  output = run(options) catch e {
    return match e {
      Refusal(refusal) => report_error(1, "{refusal}")
      BadJournal(problem) => report_error(2, "{problem}")
      io.Error(problem) => report_error(2, "{problem}")
    }
  }

  io.write_stdout(output) catch e {
    return report_error(3, "output was lost, but `bills` shows any bill that was issued: {e}")
  }

  0
}
