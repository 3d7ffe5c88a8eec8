# Family Papers Withdrawn

A library that prices a family's withdrawal of the papers it deposited with an archive, and a small
command that drives it. It divides past cataloging and conservation among the collection's folders,
reduces each share for years of public access, and checks what remains against each grant. The
answer is an itemized bill, with the earliest release date for each folder.

## The command

    stet release -o out/papers
    cp examples/hale.jsonl journal.jsonl
    out/papers quote journal.jsonl letters --date 2027-01-08
    out/papers withdraw journal.jsonl letters --date 2027-01-08 --wait
    out/papers bills journal.jsonl --json

A request names any series, boxes or folders, or the whole collection. `quote` prints its bill, and
`withdraw` also adds that bill to the journal. A grant that the request would break is repaid, so
the quote above comes to 3,033.33. With `--wait`, the folders that the grant can't spare stay until
it ends, and the bill is 447.99.

The exit code is 1 for a request that's refused, 2 for a bad command line or a journal that can't be
read or saved, and 3 if the output was lost.

## The journal

Each line is a JSON object with a `type`, and can only refer to the lines above it. Blank lines and
those that start with `#` are skipped. Amounts and percentages have up to two decimal places.
[examples/hale.jsonl](examples/hale.jsonl) has each kind of line that an archivist writes.

| `type` | Fields (`?` is optional) | Meaning |
|-|-|-|
| `agreement` | `collection`, `title?`, `term_ends`, `notice_days`, `percent_off_per_year` | It comes first. `collection` is the id of the whole tree. |
| `series`, `box` | `id`, `parent`, `title?` | A series holds anything, and a box holds folders. |
| `folder` | `id`, `parent`, `title?`, `pages`, `received`, `tenure` | `tenure` is `deposit` or `gift`. |
| `gift` | `part` | The family gives the part's folders outright. |
| `opening` | `part`, `date` | The part's folders are open to the public from that day. |
| `work` | `id`, `part`, `kind`, `date`, `cost`, `paid_by?` | `kind` is `cataloging` or `conservation`. `paid_by` is a grant's id. |
| `grant` | `id`, `part`, `amount`, `awarded`, `ends`, `keep_percent` | That much of the part's pages has to stay until `ends`. |
| `withdrawal` | the bill | `withdraw` writes this. |

Add new lines at the end. An edit that would change a bill that has been issued is refused when the
journal is next read. The journal is the only record, though: deleting a withdrawal's line undoes it.

## The library

src/deposit.stet is the entry point, and src/bill.stet describes the answer. src/journal.stet and
src/report.stet read the journal and lay out a bill. Only src/main.stet touches files. This program,
saved in src/, prints `160.00`.

```stet
import time { Date }
import ./agreement { Agreement }
import ./bill { Request }
import ./collection { Folder }
import ./costs { Work }
import ./deposit { Deposit }

fn new_year(year: Int) -> Date { Date.of(year, 1, 1) else panic("that's a date") }

fn main() {
  var deposit = Deposit.new(Agreement {
    collection: "hale",
    term_ends: new_year(2040),
    notice_days: 90,
    percent_off_per_year: 5,
  })

  received = new_year(2020)
  deposit.add_folder(Folder { id: "diary", parent: "hale", pages: 200, received, tenure: :deposit })
  deposit.add_folder(Folder { id: "maps", parent: "hale", pages: 100, received, tenure: :gift })
  deposit.record_work(Work { id: "list", part: "hale", kind: :cataloging, date: received, cost: 300 })
  deposit.open("diary", new_year(2023))

  bill = deposit.withdraw(Request { date: new_year(2027), parts: ["hale"] })
  Console.print("{bill.total}")
}
```

## What's proved

These hold for a `Deposit`, after any series of calls.

- No bill releases a folder that's marked as a gift, and the mark is never removed. No folder is
  released twice.
- The shares of a cost add up to it exactly.
- All the bills together never charge more for a piece of work than the shares of the folders that
  have been withdrawn, and so never more than it cost.
- A grant is repaid in full by one bill, or by none. A bill repays it exactly when the grant had been
  awarded and not yet repaid, and the request takes some of its papers before it ends and leaves too
  few.
- The reduction for access never raises a share or takes it below zero, and more years never cost
  more.
- A bill's total is the sum of its lines. `withdraw` issues the bill that `quote` gives, bills are
  never changed or dropped, and a call that's refused changes nothing.

## What's only tested

- Finding the folders that a request, a gift, an opening, a piece of work or a grant covers. Each
  folder's amount, its years of access, and that no charge is left off a bill. That release dates
  are the earliest, and that waiting never repays a grant. These are compared with a slow model on
  random histories.
- Reading the journal, the bill's text and JSON, and the command, including withdrawals that run at
  the same time or are cut off by a crash.
- Size: a quote for 100,000 folders with work at every level takes about 1.5 s and 420 MB. Every
  run replays the journal, so each past withdrawal adds a little.

The ranges of numbers and dates are checked at run time, as they come in. [NOTES.md](NOTES.md) has
the choices that were made where the spec is silent.
