# Reviews

## 2027-01-09, at 773b41f
No wrong amount, wrong date or panic was found. There are two bugs of speed, in very large journals.

### What was tried
- 3,000 random journals through the built command, against a separate model of NOTES.md: about 11,600
  bills, 6,200 notes and 6,000 handovers, with leap days, tied dates, overlapping grants and odd ids.
  Every amount, date and decision to refuse agreed.
- The largest amounts and page counts, the years 0 and 9999, malformed numbers, repeated or misspelled
  fields, control characters and CR LF.
- A journal that's cut short, doubled, linked, piped in or added to by the command's own output. One
  that's added to or replaced during a withdrawal, a kill during one, and 20 runs at once.
- 200,000 levels of series, a bill of 3 million lines, and README.md's program as a separate project.

### Bugs
Both start from an agreement for `all` with 90 days' notice, and 100 series of 50 boxes of 20 deposited
folders, each of 10 pages and received on 2015-01-01. Every command replays the journal, so every
command pays these times.

1. **Handovers just before a grant ends take minutes to read.**
   - Input: one piece of work on `all`, and a grant on `all` that keeps 50% from 2016-01-01 until
     2027-03-01. Withdraw the first 40 series on 2027-01-08. Add a handover dated 2027-02-01 for each
     of those 40,000 folders, and run `bills`.
   - Right: about a second. All are accepted, and the same lines dated 2027-03-01 take 0.2 s.
   - Seen: 96 s. With a handover for each of the 2,000 boxes instead, it's 5 s. README.md says that
     such a handover counts the grant's pages, but not that this can come to minutes.
2. **A past cancellation can take nearly 20 times as long to replay as a past withdrawal.**
   - Input: ten pieces of work on `all`, each of 99,999.99 and dated 2016-01-01. Withdraw the first
     1,000 folders one at a time on 2027-01-08, cancel them one at a time that day, and run `bills`.
   - Right: about 4 s. README.md says "A past cancellation takes about as long to replay as a past
     withdrawal", and `bills` takes 0.3 s before the withdrawals and 1.9 s after them.
   - Seen: 31 s.

### For the owner to decide
These follow README.md or NOTES.md, but could hurt someone, and all but 3 and 6 pass with no warning.
Each was seen on the Hale example. Requests are dated 2027-01-08 unless it says otherwise.

1. **A misdated cancellation refunds papers that have gone.** Withdraw `letters` (3,033.33), and hand it
   over on 2027-02-01. A cancellation dated 2026-03-01, before the request itself, credits all of it and
   puts the letters back on deposit. If they're requested again, the handover no longer counts. Should a
   cancellation that's dated before its request, or before a recorded handover, be refused?
2. **A request's date is taken on trust.** `withdraw letters --date 2021-03-31`, the day before
   `heritage` was awarded, costs 853.32 and repays nothing, though the grant is already in the journal
   and 200 of its 300 pages leave on 2021-06-29. Later bills show it as "100 of 100, satisfied". And
   `edith` with 2072 mistyped for 2027 costs 0.00, and blocks every earlier request until it's called off.
3. **Some real handovers can't be recorded.** NOTES.md asks about a grant that ends during the notice:
   withdraw `letters` on 2031-01-15, and a handover on 2031-02-01 is refused. README.md's cure for other
   grants can fail too. Withdraw `letters --wait`, and `diaries` on 2027-03-01, and then learn that `tom`
   was collected on 2027-02-01. Its new request can't be dated before 2027-03-01, so the handover gets
   `"tom" wasn't requested until 2027-03-01`. Either way, no command works until the line is taken out.
4. **A gift or an opening skips a folder that's waiting.** Withdraw `edith`, record a gift of `letters`,
   and cancel `edith`. It can then be withdrawn again, though its series was given outright. With an
   opening of `diaries` on 2027-02-01 while `diary-1920` waits, and then a cancellation, that diary is
   quoted at 400.00 on 2037-01-08, and not 200.00. Should they apply once the folder is called off?
5. **Papers that are collected inside the term can be free.** `diary-1920` costs 400.00 if it's requested
   on 2039-10-02. Requested a day later and handed over at once, it costs 0.00. The ticket asks that
   nothing be priced again.
6. **Work on papers that are waiting is refused.** After `withdraw letters --wait`, `tom` stays until
   2031, but conservation of it in 2028 can't be recorded.
7. **What's recorded after a bill falls on the archive.** Withdraw `edith` (320.00), and then record
   1,000.00 of work on `box-1` dated 2026-01-01. Its share isn't billed, unless the family cancels and
   asks again, when the bill is 890.00. A grant that's recorded late can be left short too, and bills
   say "already short" only until it ends. Then they say "ended".
8. **Nothing shows that a journal's history was changed.** Delete the last bill's line, and `tom` is
   billed and `heritage` repaid a second time. A withdrawal through a hard link splits the journal in
   two, with the same effect. Change `heritage` to keep 50%, and an issued bill is reprinted with those
   terms.
