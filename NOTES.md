# Notes

## Open questions
**Should a handover that's recorded late be refused if a note has already called off some of its
papers?** Withdraw `letters`, call off `edith` on 2027-03-01, and only then record that `letters` was
handed over on 2027-02-01. The line is accepted for `tom`, and the credit for `edith` stands. Rule 16 is
taken to be about handovers that were recorded before the cancellation.

## Rules that must always hold
1. Anything given outright to the archive is never withdrawn.
2. A cost is divided exactly among the contents of what it's recorded on. No cent is lost or made up.
3. However many requests a family makes or calls off, bills less credits recover no cost twice.
4. However many requests a family makes or calls off, bills less credits repay no grant twice.
5. Papers never leave in breach of a grant that was recorded before their request, unless that grant
   is repaid.
6. Public access never raises a charge, or turns it into a payment to the family.
7. A request, a handover or a cancellation that's refused changes nothing.
8. A refusal says that a part was given to the archive only if every folder in it was.
9. No folder escapes a share of work, or a grant's cover, by being recorded after it.
10. A grant pays only for work on its own part or within it.
11. A refusal says that the archive held no papers in a part on a day only if none had been received
    by then.
12. Nothing is credited that wasn't billed, or credited twice.
13. No cancellation leaves a grant broken and unpaid by a request that was recorded after the grant.
14. Calling off just the folders of the latest bill, with nothing recorded in between, credits its
    total and leaves every quote as it was before that bill.
15. An issued bill never changes, and a folder is released again only after it's been called off.
16. No cancellation, of any date, calls off papers that are recorded as handed over.
17. A handover never makes a release date later, or changes an issued bill or note.
18. A journal without a handover gives the same answers as before there were handovers, as quickly,
    unless it calls off a folder whose part was given or opened while it was requested.
19. No line that's appended to the journal is silently lost.
20. A folder that was in a part when the part was given is never taken by a later request.

## Other rules
**Folders**
- A folder that has missed work is refused for the first recorded such work, whatever its date, and
  even if a grant paid for it. Only if there's none is the first recorded such grant named, even one
  that has ended or been repaid. Any other reason to refuse the folder comes before these.

**Requests**
- A collection has one owner and one agreement, so whichever request breaks a grant repays all of it.
- A request for a series or a box takes its deposited folders, and lists the gifts that stay. If any
  part that it names has nothing that can go, the whole request is refused. The first part named
  that's refused gives the reason.
- A part with nothing that can go gets the first reason that fits:
  1. Its deposited papers have already been requested, if an issued bill releases any of its
     folders and that hasn't been called off, whether it has left or still waits, and whether or not
     the part also has gifts.
  2. It was given to the archive, if it has folders and all of them are gifts.
  3. The archive holds no papers in it, if it has no folders.
- A gift or an opening of a part whose folders have all been requested is refused with reason 1.
- A request can't be dated before the last one, or before one of its folders was received. Its date
  isn't checked against today's. A request that's wholly called off doesn't count as the last.
- A folder counts as withdrawn from the day of its request, unless that's called off. A gift or an
  opening only applies to it once it's called off, and it takes no share of later work.
- A gift or an opening covers the folders that its part holds when it's recorded, and no later ones.
  That includes a late folder whose line is moved above it. A gift takes effect at once, whatever
  date a later request has.

**Costs**
- A cost is divided by pages. Every folder that the archive held on the day of the work takes a
  share, gifts included, and the archive bears the gifts' shares.
- Public access takes off a percentage that the agreement sets, for each full year. The years start
  at the later of the opening and the work, so new work on papers that have long been open isn't
  free. Papers that have been opened count as open until they're released.
- Work that a grant paid for is never billed as work. Otherwise a family that repaid the grant would
  pay for the same work twice.
- Shares are fixed when the work is recorded. Odd cents are carried from folder to folder in the order
  of the tree, so each folder, box and series is within a cent of its exact proportion.
- Each folder is priced as of the release date on its bill. It owes nothing for work if that's on or
  after the end of the term, though a grant can still be broken then.
- A reduced share is rounded down. A year from 29 February is full on 1 March.
- The archive bears a folder's share of work that's dated after its request, or recorded after its
  bill.
- Work that names a grant can't cost more than that grant has left. It can be of any date, and on
  papers that came to the grant's part after the award. Work that's outside that part is refused for
  any other reason first.
- Work and grants are refused if no folder in their part had been received by their date, with the
  reason that the archive held no papers. They're also refused if all that had been received were
  requested before that date, whether they've left or still wait, with the reason that the papers had
  already been requested.

**Grants**
- A grant requires that a percentage of the pages it covers stays until a date. If a request would
  break that, the owner chooses: repay the whole grant, or wait for it to end.
- A grant covers the folders that its part held on the day of its award, gifts included. It doesn't
  bind a request that's dated before that day.
- When a family waits, its folders get their dates in the order that it named them, and then in the
  order of the tree. Each gets the earliest date that the ones before it leave possible.
- If a folder waits for several grants that end on the same day, the bill names the first recorded.
- A release date stands once it's issued, even if a later request repays the grant that it waits for,
  or other folders are called off. Only a handover moves it.
- A grant that's broken only by withdrawals from before it was recorded, or by their handovers, shows
  as "already short". The next request that takes any of its papers early repays it, or waits for it.
  An issued bill stands, even while its papers wait, so the archive bears the loss if no such request
  comes.

**Handovers**
- A handover releases each requested folder in its part on its own date, if that's before the folder's
  release date, whichever bill it's on. Cancellations and grant checks go by the new date from that
  line on. Nothing is priced again, even if the folder now leaves before the end of the term.
- A handover gets the first reason to refuse it that fits:
  1. Its part is unknown.
  2. No papers in the part are waiting to leave, if it has no requested folders.
  3. A folder wasn't requested until after its date. The first in the order of the tree is named.
  4. It would break a grant that doesn't stand repaid: too few pages would stay, and some of the others
     would leave early on a bill that was issued after the grant was recorded. The first recorded such
     grant is named. This keeps rule 5, since a handover never bills. So if a grant ends during the
     notice, the papers that it can't spare can only be handed over from the day that it ends.
- A handover is of all the requests that stand in its part when it's recorded, even those whose date it
  doesn't move. It says nothing about a folder that's requested afterwards.

**Cancellations**
- A cancellation calls off each requested folder in its parts whose release date is after its own
  date, whichever bill it's on. The other requested folders have been released. Its date can be
  before the request's, or before an earlier cancellation's.
- If any part that it names has nothing to call off, all of it is refused, for the first such part.
  The reason is that the part is unknown, or else that its requested papers had been released if it
  has any, or else that none are waiting to leave. Parts may overlap.
- Only if no part is refused is a cancellation refused for a folder that it would call off and that was
  handed over. It names the first such folder in the note's order, and its earliest handover.
- Each folder is credited exactly what its bill charged it, line by line. Nothing is priced again.
- A grant is checked if it stands repaid and covers a called-off folder. That includes a folder that
  it covers only now, because the request that's called off was dated before the award.
- A checked grant is credited in full, whichever bill repaid it, if enough of its pages now stay, or
  if none of its folders still leaves before it ends, on a bill that was issued after the grant was
  recorded. Otherwise the repayment stands, and a later cancellation may credit it. A credited grant
  binds again. Only after a handover can a bill from before the one that repaid it keep it repaid, as
  rule 13 needs.
- A called-off folder has its shares, its grants and its opening again. Refusals, and whatever is
  recorded from then on, of any date, treat it as never requested. It gains each gift and opening that
  was accepted meanwhile for a part that it's in, whatever their dates, and is otherwise on deposit. Work
  and grants that were recorded meanwhile keep just the folders that they had.
- A note is in a bill's order: folders as they were named and then as in the tree, work and grants as
  they were recorded, and each piece of work's credits as in the tree.
