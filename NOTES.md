# Notes

## Rules that must always hold
1. Anything given outright to the archive is never withdrawn. No later request takes a folder that
   was in a part when the part was given, even if an earlier request for it is called off.
2. A cost is divided exactly among the contents of what it's recorded on. No cent is lost or made up.
3. However many requests a family makes or calls off, bills less credits recover no cost twice and
   repay no grant twice. Nothing is credited that wasn't billed, or credited twice.
4. Papers never leave in breach of a grant that was recorded before their request, unless that grant
   stands repaid. No cancellation or handover leaves such a grant broken and unpaid.
5. Public access never raises a charge, or turns it into a payment to the family.
6. A request, a handover or a cancellation that's refused changes nothing.
7. A refusal says that a part was given to the archive only if every folder in it was, and that the
   archive held no papers in a part on a day only if none had been received by then.
8. No folder escapes a share of work, or a grant's cover, by being recorded after it.
9. A grant pays only for work on its own part or within it.
10. Calling off just the folders of the latest bill, with nothing recorded in between, credits its
    total and leaves every quote as it was before that bill.
11. An issued bill or note never changes, and no handover makes a release date later. A folder is
    released again only after it's been called off.
12. No cancellation, of any date, calls off papers that are recorded as handed over.
13. No line that's appended to the journal is silently lost.

## Other rules
These are the ones that neither SPEC.md nor README.md gives.

**Folders, gifts and openings**
- A folder that has missed work is refused for the first recorded such work, whatever its date, and
  even if a grant paid for it. Only if there's none is the first recorded such grant named, even one
  that has ended or been repaid. Any other reason to refuse the folder comes before these.
- A gift or an opening doesn't cover folders that are added to its part later. A gift takes effect at
  once, whatever date a later request has.
- A gift or an opening is refused if its part has no folders, or if all of them have already been
  requested.

**Requests**
- If several parts of a request are refused, the first that's named gives the reason.
- A part with nothing that can go gets the first reason that fits:
  1. Its deposited papers have already been requested, if a request stands for any of its folders,
     whether that has left or still waits, and whether or not the part also has gifts.
  2. It was given to the archive, if it has folders and all of them are gifts.
  3. The archive holds no papers in it, if it has no folders.

**Costs**
- Odd cents are carried from folder to folder in the order of the tree.
- The years of public access start at the later of the opening and the work, so new work on papers
  that have long been open isn't free. They run until the release date on the bill.
- A reduced share is rounded down. A year from 29 February is full on 1 March.
- Work that a grant pays for can be dated before the award. Work that's outside the grant's part is
  refused for any other reason first.
- Work or a grant on a part that held no papers on its day is refused with the reason that the archive
  held none, if none had been received by then. Otherwise the reason is that they had already been
  requested, whether they've left or still wait.

**Grants**
- A collection has one owner and one agreement, so whichever request breaks a grant repays all of it.
  That holds after the end of the term too.
- When a family waits, its folders get their dates in the order that it named them, and then in the
  order of the tree. Each gets the earliest date that the ones before it leave possible.
- If a folder waits for several grants that end on the same day, the bill names the first recorded.
- A release date stands once it's issued, even if a later request repays the grant that it waits for,
  or other folders are called off. Only a handover moves it.

**Handovers**
- A handover gets the first reason to refuse it that fits:
  1. Its part is unknown.
  2. No papers in the part are waiting to leave, if it has no requested folders.
  3. A folder wasn't requested until after its date. The first in the order of the tree is named.
  4. It would break a grant that doesn't stand repaid. The first recorded such grant is named.
- A handover says nothing about a folder that's requested afterwards.

**Cancellations**
- A cancellation's date can be before the request's, or before an earlier cancellation's. Its parts
  may overlap.
- If several parts have nothing to call off, the first that's named gives the reason. That's that the
  part is unknown, or else that its requested papers had been released if it has any, or else that
  none are waiting to leave.
- Only if no part is refused is a cancellation refused for a folder that was handed over. It names the
  first such folder in the note's order, and its earliest handover.
- A note also checks a repaid grant that covers a folder only now, because the request that's called
  off was dated before the award. A grant that's credited binds again.
- A called-off folder has its shares, its grants and its opening again. Refusals, and whatever is
  recorded from then on, of any date, treat it as never requested. It gains the gifts and openings that
  it missed whatever their dates.
- Bills and notes list folders as they were named and then as in the tree, work and grants as they
  were recorded, and each piece of work's lines as in the tree.
