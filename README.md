# Family Papers Withdrawn

A family that deposits its papers with an archive may agree to repay the archive's costs if it takes
them back early. This program works out that bill, and the earliest day on which each folder can leave.
It's a library, with a small command that drives it.

## An example

The archive keeps its records of a collection in a text file, called the *journal*.
[examples/hale.jsonl](examples/hale.jsonl) is the journal of the Hale family papers. Run these commands
in this folder to build the program, and to ask what it would cost the family to take back its letters.
The first build proves and tests the program, which takes a few minutes.

    stet release -o out/papers
    cp examples/hale.jsonl journal.jsonl
    out/papers quote journal.jsonl letters --date 2027-01-08

The last command prints this bill:

    Hale family papers: request of 2027-01-08

    Withdrawn  Title                  Earliest release
    edith      Edith to Tom, 1915-18  2027-04-08
    tom        Tom to Edith, 1915-17  2027-04-08

    Gifts that stay  Title
    mill             Letters about the mill

    Work                                            Cost     Share  Reduced for            Due
    survey: cataloging of hale, 2015-06-01      1,400.00
      edith                                                 240.00  10 years of access  120.00
      tom                                                   160.00  10 years of access   80.00
    listing: cataloging of letters, 2016-03-01  1,000.00
      edith                                                 400.00  10 years of access  200.00
      tom                                                   266.66  10 years of access  133.33
    repairs: conservation of box-1, 2022-02-01  2,500.00
      edith                                               1,500.00  grant funding         0.00
      tom                                                 1,000.00  grant funding         0.00

    Grant     Has to keep                      Pages kept  Outcome            Due
    heritage  60% of letters until 2031-04-01  100 of 300  to be repaid  2,500.00

    Total due: 3,033.33

A request names one or more *parts*. A part is a series, a box, a folder or the whole collection. The
bill says what leaves, and what's owed for it.

- **What leaves.** The folders that are on deposit are released once the agreed notice is over. Gifts
  belong to the archive, so they stay.
- **What's owed for work.** The cost of each piece of cataloging or conservation is divided by pages
  among the folders that its part held on that day, and the archive bears the gifts' shares. The agreed
  percentage comes off a share for each full year of public access. Nothing is owed for work that a
  grant paid for, or for a folder that's released on or after the day that the agreed term ends.
- **What's owed for grants.** A grant requires that a percentage of its part's pages, gifts included,
  stays until the grant ends. A request that would leave too few repays the whole grant.

## Withdrawing papers

`quote` changes nothing. `withdraw` issues the same bill and adds it to the journal, and `bills` prints
everything that has been issued, in order.

    out/papers withdraw journal.jsonl letters --date 2027-01-08 --wait
    out/papers bills journal.jsonl

With `--wait`, the family waits for a grant to end instead of repaying it. The grant can't spare `tom`,
so that folder stays until 2031-04-01, and this bill comes to 447.99.

With `--json`, any command prints each bill as a line of JSON. The exit code is 1 for a request or a
cancellation that's refused, 2 for a bad command line or a journal that can't be read or saved, and 3 if
the output was lost.

### If the family changes its mind

`cancel` calls off every requested folder in its parts whose release date is after `--date`, whichever
bill it's on. It adds a credit note to the journal and prints it, or with `--preview` only prints it.

    out/papers cancel journal.jsonl letters --date 2028-06-01 --preview

By then `edith` has been released, so this note calls off only `tom`, and credits the 127.99 that its
bill charged. A repaid grant on a called-off folder is credited too, unless the papers that still leave
break it. In JSON, a note has a `cancellation` member where a bill has `request`, and its sums are
`total` and `balance`.

A folder that's called off is on deposit again, unless a part that it's in was given while it was
requested. Then it's a gift, though the note doesn't say so. It gains any opening that it missed in the
same way. **So to give only the rest of a series, name those parts,** and not the series.

### If the family collects papers early

The archivist records a *handover* by adding a line to the journal:

    {"type":"handover","part":"edith","date":"2027-02-01"}

Each requested folder in the part that was still waiting is now released on that day, and later
cancellations and grant checks go by that. None of the part's requested folders can be called off any
more, even if the handover came after its release date. Nothing is priced again.

A handover is refused if it would break a grant that isn't repaid, as it would for `tom` here. To let
such papers go, take the line out, call them off, and withdraw them again without `--wait`, which repays
the grant. Then add the handover.

## The journal

Each line is a JSON object with a `type`, and can only refer to the lines above it. Blank lines and
those that start with `#` are skipped. Amounts and percentages have up to two decimal places.

| `type` | Fields (`?` is optional) | Meaning |
|-|-|-|
| `agreement` | `collection`, `title?`, `term_ends`, `notice_days`, `percent_off_per_year` | It comes first. `collection` is the id of the whole tree. |
| `series`, `box` | `id`, `parent`, `title?` | A series holds anything, and a box holds folders. |
| `folder` | `id`, `parent`, `title?`, `pages`, `received`, `tenure` | `tenure` says how the folder arrived, as a `deposit` or a `gift`. |
| `gift` | `part` | The family gives the part's folders outright. |
| `opening` | `part`, `date` | The part's folders are open to the public from that day. |
| `work` | `id`, `part`, `kind`, `date`, `cost`, `paid_by?` | `kind` is `cataloging` or `conservation`. `paid_by` is the id of a grant on that part, or on one that it's in. |
| `grant` | `id`, `part`, `amount`, `awarded`, `ends`, `keep_percent` | That much of the part's pages has to stay until `ends`. |
| `handover` | `part`, `date` | The family collected the part's requested folders on that day. |
| `withdrawal` | the bill | `withdraw` writes this. |
| `cancellation` | the credit note | `cancel` writes this. |

Add new lines at the end. A line that's appended, as with `>>`, stays even if `withdraw` or `cancel` is
running. The command starts again if the line came before its own, and may leave a blank line. Commands
take turns, by a lock on the journal.

Every command reads the whole journal, and stops at the first line that's refused. That includes a bill
or a note that the lines above it no longer give.

A folder is refused if it's recorded after work or a grant that should have covered it, because it had
been received by that date. Move its line above all such work and grants, along with any new series or
box that it's in. If that also puts it above a `gift` or an `opening` of a part that it's in, it's given
or opened too. Where the move would change a bill or a note, record the folder as received on the day it
was found, and move any work or grant that's dated that day or later below it.

## The library

Add it to a Stet project with `stet add DIR local/papers`, where DIR is this folder.
[papers.stet](papers.stet) lists what it offers, and says where each thing is described. A call that's
refused fails with a `Refusal`, which has a case for each reason, such as `:already_requested(part)`.
The library touches no files. This program prints `160.00`.

```stet
import time { Date }
import local/papers { Agreement, Deposit, Folder, Request, Work }

fn new_year(year: Int) -> Date { Date.of(year, 1, 1) else panic("that's a date") }

fn main() {
  var deposit = Deposit.new(Agreement {
    collection: "hale",
    term_ends: new_year(2040),
    notice_days: 90,
    percent_off_per_year: 5,
  })

  received = new_year(2020)
  deposit.add_folder(Folder { id: "diary", parent: "hale", pages: 200, received, tenure: :deposit })
  deposit.add_folder(Folder { id: "maps", parent: "hale", pages: 100, received, tenure: :gift })
  deposit.record_work(Work { id: "list", part: "hale", kind: :cataloging, date: received, cost: 300 })
  deposit.open("diary", new_year(2023))

  bill = deposit.withdraw(Request { date: new_year(2027), parts: ["hale"] })
  Console.print("{bill.total}")
}
```

## Limits

**The program knows only what it's told.**
- It takes every date on trust, and doesn't know today's. A request that's dated before a grant's award
  avoids that grant.
- It knows that papers were collected only if a handover says so. Otherwise they count as released from
  the date on their bill, so a cancellation that's dated before then credits papers that may have gone.
- A handover that's recorded late passes over a folder that was already called off, and that folder's
  credit stands.

**The archive bears some costs.**
- Papers that were priced for a later day can be collected inside the term at that price, even if it's
  nothing.
- A folder's share of work isn't billed if the work is dated after its request, or recorded after its
  bill. Work and grants keep just the folders that they had, so one that's called off gains no share or
  cover that it missed.
- Bills from before a grant was recorded, or handovers of their papers, can leave it short and unpaid.
  Later bills show it as "already short", until a request that takes more of its papers early repays it.
- A grant can pay for work on papers that came after its award, which it doesn't protect. They can
  leave with nothing paid for that work.

**A grant can hold a family up.**
- A repayment can stand for a request that asked to wait. Such a request doesn't wait for a grant that's
  already repaid, so its papers can keep the grant broken after the request that repaid it is called off.
- If a grant ends during the notice, no bill repays it, and the papers that it needs can't be handed over
  until it ends.
- The cure for a handover that a grant refuses fails if a later request stands. The new request can't be
  dated before that one, and the handover can't be dated before the new request.

**The journal is the only record.**
- The library writes journal lines only for bills and notes. Its caller has to write the others, or a
  gift, a handover or anything else that it recorded is missing when the journal is next read.
- An edit is noticed only if it changes a bill or a note, or makes a line be refused. `bills` prints
  titles, the details of work and the terms of grants as the journal has them now. Deleting a
  withdrawal, a handover or a cancellation undoes it, so a deleted bill can be issued again.
- A journal from an earlier release is refused until it's corrected if it calls off papers that were
  handed over, or has a bill that ignores a gift or an opening from while its folder was requested.
- Append whole lines, each in one write and ending with a line break. A line that's written in pieces
  can be split, and is then refused. One that's added to an unended comment is part of it.
- Don't edit the journal in any other way while a command runs or a script has it open, since an editor
  saves the copy that it loaded. On a network disk such as NFS, two machines that append at once can
  overwrite each other.
- A crash or a failing disk can leave a line unfinished. It's refused by its number, and its bill or
  note wasn't issued, so delete it, but keep anything appended to it.
- A save that fails is blanked out, unless the disk refuses that too, so run `bills` to be sure. After a
  disk error, carry on in a fresh copy of the journal, as the old one's end may not survive a power cut.

**Large journals take longer.**
- A quote for 100,000 folders with work at every level takes about 1.5 s and 420 MB. Cancelling them all
  takes about one and a half times as long as withdrawing them.
- Every run replays the journal. Each past withdrawal takes time in proportion to the work and the
  number of grants that were recorded before it, which at that size is under 10 ms. A past cancellation
  takes about as long, or less. A handover only takes time in proportion to its part, and to the grants
  on the folders whose dates it moves.

## What's proved

The compiler proves these rules for one `Deposit`, after any series of calls. They use three words:
- A folder is *requested* from the day of its request, unless that's called off.
- A part *held* a folder on a day if the folder had been received by then, and not requested before.
  That's settled when the work or the grant is recorded.
- A grant is *broken* if too few of its pages stay until it ends, and some of the others leave on a
  bill that was issued after the grant was recorded.

**Gifts and requests**
- Giving a part makes every folder in it a gift for good, and no other. A requested folder becomes one
  when it's called off. No request takes a gift, or a folder that was in a part when it was given.
- A request takes every deposited folder in its parts and no other, and lists the gifts there. No folder
  is released twice, unless it was called off in between.
- A request is refused exactly when it names nothing, names a part with nothing that can go, is dated
  before a request that still stands or before one of its folders arrived, or has a notice that runs
  past the year 9999.
- When a refusal says that a part's papers were given, requested or released, that there are none, or
  that none are waiting to leave, it's true.

**Costs**
- Each folder that the part held on the day of the work has one share, and no other folder has any.
  Each share is within a cent of its proportion by pages. They add up to the cost, and never shift.
- A bill has a line for each of its folders' shares of the work that was done by the day of the request,
  and no others. Each line has exactly the amount and the reason that the rules give for the folder's
  release date. A folder's earliest opening counts.
- Public access never raises a share or takes it below zero, and more years never cost more.
- Bills less credits never charge more for a piece of work than the shares of the requested folders, and
  so never more than it cost.

**Grants**
- A grant covers the folders that its part held on the day of its award. A request that's dated before
  that day takes its folders out of the grant while it stands, even if it's recorded afterwards.
- A bill gives the right pages and outcome for every grant that had been awarded by the day of its
  request.
- A bill repays such a grant, in full, exactly when it doesn't already stand repaid, and the request
  takes some of its papers before it ends and leaves too few. A broken grant always stands repaid, and
  bills less credits repay it only once.
- A request that waits never repays a grant. A folder only stays past the notice if the family waits,
  and then only until the end of a grant that can't spare it, given the other folders' dates.
- A grant pays only for work on its own part or within it, and never for more than its amount.

**Handovers and cancellations**
- A handover gives its date to every requested folder in its part whose release date is after that,
  and changes no other folder's. While a folder is requested, its release date never becomes later.
- A handover is refused exactly when its part has no requested folders, or has one that was requested
  after its date, or when it would break a grant that doesn't stand repaid.
- A cancellation calls off every requested folder in its parts whose release date is after its own, and
  no other. It lists the other requested folders as released.
- A cancellation is refused exactly when it names nothing, names a part with nothing to call off, or
  would call off a folder that was handed over, whatever the dates.
- A note has exactly the lines that its folders had on their latest bills, so nothing is credited that
  wasn't billed, or credited twice. It checks each repaid grant that covers those folders, gives the
  right pages, and credits the grant in full exactly when it's no longer broken.
- Calling off just the folders of the latest bill, with nothing recorded in between, credits its total,
  and leaves the folders, work and grants as they were before that bill.

**The record**
- No folder escapes a share of work, or a grant's cover, by being recorded after it.
- Work and grants are accepted exactly when the id is new, the part held papers on that day, the amounts
  can be counted, and any grant that's to pay has enough left and is for that part or one around it.
- A bill's or a note's total is the sum of its lines, and a note's balance is all the bills so far less
  all the notes. `withdraw` issues the bill that `quote` gives, and `cancel` the note that `preview`
  gives. Neither is ever changed or dropped, and a call that's refused changes nothing.

The proofs stop at the `Bill`, the `CreditNote` or the `Refusal` that the library gives. All that's
proved of the journal is that the library keeps the text that was there when it adds a line, and that
the command never replaces the file or cuts it short, and only writes over bytes that it has found to be
blank. The proofs don't show that a call ends, or that it can't panic.

## What's only tested

- Everything that depends on order is only tested. That's which folder gets an odd cent, that a whole
  box or series is within a cent of its proportion, which folders leave first when a grant can spare
  only some, the order of the lines, and which part, folder, work or grant a refusal names.
- So are the other reasons for a refusal, when a series, a box or a folder can be added, and that every
  quote is as it was once a bill is called off. A slow model checks whole bills, notes and refusals on
  random agreements and histories.
- So is reading the journal, including one that an earlier release wrote, and the text and JSON of
  bills, notes and refusals.
- So is the command, including runs that happen at the same time, are cut off by a crash, or have a line
  appended as they run. Scripts check its speed on journals of 100,000 folders.

Three things are checked as the program runs: the ranges of numbers and dates as they come in, that each
bill and note in a journal is still what the lines above it give, and any overflow or index that the
compiler hasn't ruled out, which stops the program.

[NOTES.md](NOTES.md) has the finer rules, and [AGENTS.md](AGENTS.md) is where a programmer starts.
