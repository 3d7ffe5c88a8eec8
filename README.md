# Family Papers Withdrawn

A library that prices a family's withdrawal of the papers it deposited with an archive, and a small
command that drives it. It divides past cataloging and conservation among the collection's folders,
reduces each share for years of public access, and checks what remains against each grant. The
answer is an itemized bill, with the earliest release date for each folder. A family that changes
its mind can call a withdrawal off, and gets a credit note. If it collects papers early, the archivist
records a handover.

## The command

    stet release -o out/papers
    cp examples/hale.jsonl journal.jsonl
    out/papers quote journal.jsonl letters --date 2027-01-08
    out/papers withdraw journal.jsonl letters --date 2027-01-08 --wait
    out/papers bills journal.jsonl --json

A request names any series, boxes or folders, or the whole collection. `quote` prints its bill, and
`withdraw` also adds that bill to the journal. A grant that the request would break is repaid, so
the quote above comes to 3,033.33. With `--wait`, the folders that the grant can't spare stay until
it ends, and the bill is 447.99.

`cancel` calls off every requested folder in its parts whose release date is after `--date`, whichever
bill it's on. It adds a credit note to the journal and prints it, or with `--preview` only prints it.
After the withdrawal above:

    $ out/papers cancel journal.jsonl letters --date 2028-06-01
    Hale family papers: cancellation of 2028-06-01

    Staying  Title                  Requested
    tom      Tom to Edith, 1915-17  2027-01-08

    Already released  Title                  Released
    edith             Edith to Tom, 1915-18  2027-04-08

    Work                                            Cost     Share  Reduced for         Credit
    survey: cataloging of hale, 2015-06-01      1,400.00
      tom                                                   160.00  14 years of access   48.00
    listing: cataloging of letters, 2016-03-01  1,000.00
      tom                                                   266.66  14 years of access   79.99
    repairs: conservation of box-1, 2022-02-01  2,500.00
      tom                                                 1,000.00  grant funding         0.00

    Total credit: 127.99
    Billed to date, less credits: 320.00

Each folder is credited what its bill charged it, and is no longer requested. A repaid grant on it is
credited too, if enough pages now stay, or if none of the grant's folders still leaves early on a bill
from after the grant was recorded. `bills` prints bills and notes in the order issued. With `--json`,
a note has a `cancellation` member where a bill has `request`, and its sums are `total` and `balance`.

A folder that's called off is on deposit again, unless a part that it's in was given while it was
requested. Then it's a gift, though the note doesn't say so. It gains any opening that it missed in the
same way, but work and grants keep just the folders that they had. **So to give only the rest of a
series, name those parts,** each on a line of its own, and not the series.

When the family collects papers before their release date, add a line to the journal:

    {"type":"handover","part":"edith","date":"2027-02-01"}

Each requested folder in the part that was still waiting is now released on that day, whichever bill
it's on, and later cancellations and grant checks go by that. Nothing is priced again, and `bills`
prints each bill and note as it was issued. The line is refused if the part has no requested folders,
or has one that was requested after that day. It's also refused if it would break a grant that isn't
repaid, as it would for `tom` after the withdrawal above:

    line 22: handing over "tom" before 2031-04-01 would break the grant "heritage", which isn't repaid

To let such papers go, take the line out, call them off, and withdraw them again without `--wait`,
which repays the grant. Then add the handover. If the grant ends during the notice, no bill repays it,
and the papers that it needs have to stay until it ends.

A folder that was handed over can't be called off, whatever the cancellation's date, and even if the
handover came after its release date. A cancellation or a preview that would do so is refused:

    "edith" was handed over on 2027-02-01, and can't be called off

**The program knows that papers were collected only if a handover says so.** Otherwise they count as
released from the date on their bill, even if they're still on the shelf or went sooner, and a
cancellation that's dated before then calls off papers that may since have gone.

The exit code is 1 for a request or a cancellation that's refused, 2 for a bad command line or a
journal that can't be read or saved, and 3 if the output was lost.

## The journal

Each line is a JSON object with a `type`, and can only refer to the lines above it. Blank lines and
those that start with `#` are skipped. Amounts and percentages have up to two decimal places.
[examples/hale.jsonl](examples/hale.jsonl) has each kind of line that an archivist writes, apart from
a handover.

| `type` | Fields (`?` is optional) | Meaning |
|-|-|-|
| `agreement` | `collection`, `title?`, `term_ends`, `notice_days`, `percent_off_per_year` | It comes first. `collection` is the id of the whole tree. |
| `series`, `box` | `id`, `parent`, `title?` | A series holds anything, and a box holds folders. |
| `folder` | `id`, `parent`, `title?`, `pages`, `received`, `tenure` | `tenure` is `deposit` or `gift`. |
| `gift` | `part` | The family gives the part's folders outright. |
| `opening` | `part`, `date` | The part's folders are open to the public from that day. |
| `work` | `id`, `part`, `kind`, `date`, `cost`, `paid_by?` | `kind` is `cataloging` or `conservation`. `paid_by` is the id of a grant on that part, or on one that it's in. |
| `grant` | `id`, `part`, `amount`, `awarded`, `ends`, `keep_percent` | That much of the part's pages has to stay until `ends`. |
| `handover` | `part`, `date` | The family collected the part's requested folders on that day. |
| `withdrawal` | the bill | `withdraw` writes this. |
| `cancellation` | the credit note | `cancel` writes this. |

Add new lines at the end. An edit that would change an issued bill's release dates, gifts, charges or
grant checks is refused when the journal is next read, and so is one that would change a credit note's
folders, credits, grant checks or sums. Other edits aren't, and `bills` prints titles, each piece of
work's details and each grant's terms as the journal has them now. The journal is the only record:
deleting a withdrawal's, a handover's or a cancellation's line undoes it, unless that changes a later
bill or note, or makes a later line be refused. A journal from an earlier release is refused too, until
it's corrected, if it calls off papers that were handed over, or has a bill that ignores a gift or an
opening from while its folder was requested.

A line that's appended, as with `>>`, stays even if `withdraw` or `cancel` is running. The command
starts again if the line came before its own, and may leave a blank line. Runs take turns, by a lock
on the journal. These limits remain:
- Append whole lines, each in one write, and end every line with a line break. A line that's written in
  pieces can be split, and is then refused. One that's added to an unended comment is part of it.
- Don't edit the journal in any other way while a command runs or a script has it open. An editor
  saves the copy that it loaded, without the lines that were added since.
- On a network disk such as NFS, two machines that append at once can overwrite each other.
- A crash, or a disk that fails partway through a line, can leave that line unfinished. It's refused by
  its number, and its bill or note wasn't issued, so delete it, but keep anything appended to it.
- A save that fails is blanked out, unless the disk refuses that too, so run `bills` to be sure. After a
  disk error, carry on in a fresh copy of the journal, as the old one's end may not survive a power cut.

A folder, deposit or gift, is refused if a line above has work or a grant on a part that it would be
in, and it was received on or before the date of that work or award:

    line 21: "found" has to be recorded before the work "survey", since it had been received by then

The cure is to move its line up, above all such work and grants, along with any new series or box
that it's in. Take care if that puts it above a `gift` or an `opening` of a part that it's in, since
the folder is then given or opened too.

Where the move would change a bill or a note, record the folder as received on the day it was found,
and it falls under no earlier work or grant. Work or a grant that's dated that day or later still
has to come after it, so move that line down.

## The library

Add it to a Stet project with `stet add DIR local/papers`, where DIR is this folder.
[papers.stet](papers.stet) lists what it offers, which includes reading a journal and laying out a
bill or a note. src/deposit.stet has a `Deposit`'s methods, such as `hand_over(part, date)`.
src/bill.stet describes the answer from `quote` and `withdraw`, and src/credit.stet the one from
`preview` and `cancel`. A call that's refused fails with a `Refusal` from src/refusal.stet, which has a
case for each reason, such as `:already_requested(part)`. The library touches no files. This program
prints `160.00`.

```stet
import time { Date }
import local/papers { Agreement, Deposit, Folder, Request, Work }

fn new_year(year: Int) -> Date { Date.of(year, 1, 1) else panic("that's a date") }

fn main() {
  var deposit = Deposit.new(Agreement {
    collection: "hale",
    term_ends: new_year(2040),
    notice_days: 90,
    percent_off_per_year: 5,
  })

  received = new_year(2020)
  deposit.add_folder(Folder { id: "diary", parent: "hale", pages: 200, received, tenure: :deposit })
  deposit.add_folder(Folder { id: "maps", parent: "hale", pages: 100, received, tenure: :gift })
  deposit.record_work(Work { id: "list", part: "hale", kind: :cataloging, date: received, cost: 300 })
  deposit.open("diary", new_year(2023))

  bill = deposit.withdraw(Request { date: new_year(2027), parts: ["hale"] })
  Console.print("{bill.total}")
}
```

## What's proved

These hold for one `Deposit`, after any series of calls. They go by what it was told, and take all
dates on trust. So a misdated request can avoid a grant, a misdated cancellation can credit papers that
have gone with no handover recorded, and a bill that's deleted from the journal can be issued again.

They use these words:
- A part is *in* its parent, and in whatever that parent is in.
- A request *stands* for a folder until it's called off. The folder counts as *requested*, or
  *withdrawn*, for as long as it stands.
- A part *held* a folder on a day if the folder had been received by then, and not requested before.
  That's settled when the work or the grant is recorded.
- A grant is *broken* if too few of its pages stay until it ends, and some of the others leave on a
  bill that was issued after the grant was recorded.
- A grant *stands repaid* from the bill that repays it until a note credits it.

**Gifts and requests**
- Giving a series or a box marks every folder in it, and no other: at once, or for one that's
  requested, when it's called off. A folder is otherwise a gift only if it arrived as one. The mark is
  never removed, and no request stands for a folder that has it.
- No request takes a folder that was in a part when the part was given. No folder is released twice,
  unless it was called off in between.
- A request takes every deposited folder in its parts and no other, and lists the gifts there.
- A request is refused only if it names nothing, names a part with nothing that can go, is dated
  before a request that stands or before one of its folders arrived, or has a notice that runs past
  the year 9999. It's always refused then.
- A refusal says that a part was given to the archive only if it has folders and all are gifts. It
  says that a part's papers have already been requested only if a request stands for one of its
  folders and none is left on deposit, and that the archive holds no papers in a part only if it has
  no folders.
- A refusal says that the archive held no papers in a part on a day only if none had been received by
  then. It says that they had already been requested by a day only if some had been received by then,
  and all of those were requested before it.

**Costs**
- Each folder that the part held on the day of the work has one share, and no other folder has any.
  Each share is within a cent of its proportion by pages. They add up to the cost, and never shift.
- A bill has a line for each of its folders' shares of the recorded work that was done by the day of
  the request, and no others. Each line has exactly the amount and the reason that the rules give: the
  full years of access, the end of the term, or a grant's funding. It goes by the release date on the
  bill, even if the folder is handed over sooner.
- An opening covers all the folders that its part has when it's recorded, for every bill from then on.
  A folder's earliest opening counts.
- The reduction for access never raises a share or takes it below zero, and more years never cost
  more.
- Bills less credits never charge more for a piece of work than the shares of the folders that have
  been withdrawn, and so never more than it cost.

**Grants**
- A grant covers the folders that its part held on the day of its award. But a request that's dated
  before that day takes its folders out of the grant while it stands, even if it's recorded after the
  grant. Their pages don't count in the rules below, so they leave with nothing repaid.
- A grant pays only for work on its own part or within it, and that work never costs more than the
  grant.
- A bill gives the right pages and outcome for every grant that had been awarded by the day of its
  request.
- A bill repays a grant in full or not at all. It does so exactly when the grant had been awarded and
  doesn't stand repaid, and the request takes some of its papers before it ends and leaves too few.
- A broken grant always stands repaid. A grant can still be left short and unpaid by bills that were
  issued before it was recorded, or by handovers of their papers.
- A request that waits never repays a grant.
- A bill releases a folder on the day that the notice is over, unless the family waits. Then it may be
  on the day that the grant named on the bill ends, but only if leaving any sooner would break that
  grant, given the other folders' dates.

**Handovers**
- A handover gives its date to every requested folder in its part whose release date is after that,
  and changes no other folder's. While a request stands, its release date never becomes later.
- It's refused exactly when its part has no requested folders, or has one that was requested after its
  date, or when it would break a grant that doesn't stand repaid. Any folder or grant that the refusal
  blames really is at fault.
- Once a handover is recorded, no cancellation of any date calls off a folder that was requested in its
  part then.

**Cancellations**
- A cancellation calls off every requested folder in its parts whose release date is after its own,
  and no other, and lists the other requested ones as released. Every other release date stands.
- It's refused exactly when it names nothing, names a part with nothing to call off, or would call off
  a folder that was handed over. A refusal says that a part's papers had been released only if it has
  requested folders and all had been, and that none are waiting only if it has no requested folders.
  It blames a handover only if there's no other reason, and then gives such a folder and the day of its
  earliest handover.
- A note has exactly the lines that its folders had on their latest bills. For each folder and piece
  of work, bills less credits come to what its standing bill charged, or to nothing if there's none.
  So nothing is credited that wasn't billed, or credited twice.
- A note checks each grant that stands repaid and covers a called-off folder, and no other, and gives
  the right pages. It credits the grant in full exactly when the grant is no longer broken. Bills less
  credits repay a grant once or not at all.
- Calling off just the folders of the latest bill, with nothing recorded in between, credits its total.
  It leaves the folders, work, grants, repayments and the last request's date as they were before that
  bill. That each quote then comes out the same is only tested.

**The record**
- No folder escapes a share of work, or a grant's cover, by being recorded after it. One that's
  called off gains no share or cover that it missed while it was requested. A folder that's refused
  as late did miss the work or the grant that's named, and a grant is named only if it missed no work.
- Work and grants are accepted exactly when the id is new, the part held papers on that day, the
  amounts can be counted, and any grant that's to pay has enough left and is on the work's part or on
  one that it's in.
- A bill's or a note's total is the sum of its lines, and a note's balance is all the bills so far
  less all the notes. `withdraw` issues the bill that `quote` gives, and `cancel` the note that
  `preview` gives. Neither is ever changed or dropped, and a call that's refused changes nothing.

The proofs stop at the `Bill`, the `CreditNote` or the `Refusal` that the library gives. All that's
proved of the journal is that adding a bill or a note keeps the text that was there, that the command
never replaces the file or cuts it short, and that it only writes over bytes that it has found to be
blank. The proofs don't show that a call ends, or that it can't panic.

## What's only tested

- Everything that depends on order: which folder gets an odd cent, that a whole box or series is
  within a cent of its proportion, which folders leave first when a grant can spare only some, and
  the order of a bill's or a note's lines. Also which part, folder or grant a refusal names, and the
  reasons for refusal beyond what's said above. A slow model checks whole bills and notes, and why
  calls are refused, on random agreements and histories.
- That a history without a handover gets the answers that it did before there were handovers,
  unless it calls off a folder whose part was given or opened meanwhile.
- That a late folder is refused for the first recorded of the work or grants that it missed, and when
  a series, a box or a folder can otherwise be added.
- Reading the journal, including one that an earlier release wrote. The text and JSON of bills and
  notes, a refusal's words, and the command, including withdrawals and cancellations that run at the
  same time, are cut off by a crash, or have a line appended as they run.
- Size: a quote for 100,000 folders with work at every level takes about 1.5 s and 420 MB. Every
  run replays the journal, and each past withdrawal takes time in proportion to all the work and
  grants that were recorded before it. At that size it's about 8 ms each, or 8 s for 1,000. Adding
  a folder takes no longer for the work that's recorded, or for its depth in the tree. Work that a
  grant pays for takes a step for each level between its part and the grant's. Cancelling all 100,000
  folders takes about one and a half times as long as withdrawing them, since it reads their bill
  too. A past cancellation takes about as long to replay as a past withdrawal, or less. A handover
  takes time in proportion to its part, and a step for each grant on each folder whose date it moves.

## What's checked at run time

- The ranges of numbers and dates, as they come in.
- That each bill and note in a journal is still what the lines above it give, whenever it's read.
- Overflow and indexes, where the compiler hasn't ruled them out. A failure stops the program.

[NOTES.md](NOTES.md) has the rules that apply where the spec is silent.
