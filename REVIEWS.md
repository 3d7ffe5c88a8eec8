# Reviews

## 2027-01-09, at 773b41f
No wrong amount, wrong date or panic was found. There are two bugs of speed, in very large journals.

### What was tried
- 3,000 random journals through the built command, against a separate model of NOTES.md: about 11,600
  bills, 6,200 notes and 6,000 handovers, with leap days, tied dates, overlapping grants and odd ids.
  Every amount, date and decision to refuse agreed.
- The largest amounts and page counts, the years 0 and 9999, malformed numbers, repeated or misspelled
  fields, control characters and CR LF.
- A journal that's cut short, doubled, linked, piped in or added to by the command's own output. One
  that's added to or replaced during a withdrawal, a kill during one, and 20 runs at once.
- 200,000 levels of series, a bill of 3 million lines, and README.md's program as a separate project.

### Bugs
Both start from an agreement for `all` with 90 days' notice, and 100 series of 50 boxes of 20 deposited
folders, each of 10 pages and received on 2015-01-01. Every command replays the journal, so every
command pays these times.

1. **Handovers just before a grant ends take minutes to read.**
   - Input: one piece of work on `all`, and a grant on `all` that keeps 50% from 2016-01-01 until
     2027-03-01. Withdraw the first 40 series on 2027-01-08. Add a handover dated 2027-02-01 for each
     of those 40,000 folders, and run `bills`.
   - Right: about a second. All are accepted, and the same lines dated 2027-03-01 take 0.2 s.
   - Seen: 96 s. With a handover for each of the 2,000 boxes instead, it's 5 s. README.md says that
     such a handover counts the grant's pages, but not that this can come to minutes.
2. **A past cancellation can take nearly 20 times as long to replay as a past withdrawal.**
   - Input: ten pieces of work on `all`, each of 99,999.99 and dated 2016-01-01. Withdraw the first
     1,000 folders one at a time on 2027-01-08, cancel them one at a time that day, and run `bills`.
   - Right: about 4 s. README.md says "A past cancellation takes about as long to replay as a past
     withdrawal", and `bills` takes 0.3 s before the withdrawals and 1.9 s after them.
   - Seen: 31 s.

### For the owner to decide
These follow README.md or NOTES.md, but could hurt someone, and all but 3 and 6 pass with no warning.
Each was seen on the Hale example. Requests are dated 2027-01-08 unless it says otherwise.

1. **A misdated cancellation refunds papers that have gone.** Withdraw `letters` (3,033.33), and hand it
   over on 2027-02-01. A cancellation dated 2026-03-01, before the request itself, credits all of it and
   puts the letters back on deposit. If they're requested again, the handover no longer counts. Should a
   cancellation that's dated before its request, or before a recorded handover, be refused?
2. **A request's date is taken on trust.** `withdraw letters --date 2021-03-31`, the day before
   `heritage` was awarded, costs 853.32 and repays nothing, though the grant is already in the journal
   and 200 of its 300 pages leave on 2021-06-29. Later bills show it as "100 of 100, satisfied". And
   `edith` with 2072 mistyped for 2027 costs 0.00, and blocks every earlier request until it's called off.
3. **Some real handovers can't be recorded.** NOTES.md asks about a grant that ends during the notice:
   withdraw `letters` on 2031-01-15, and a handover on 2031-02-01 is refused. README.md's cure for other
   grants can fail too. Withdraw `letters --wait`, and `diaries` on 2027-03-01, and then learn that `tom`
   was collected on 2027-02-01. Its new request can't be dated before 2027-03-01, so the handover gets
   `"tom" wasn't requested until 2027-03-01`. Either way, no command works until the line is taken out.
4. **A gift or an opening skips a folder that's waiting.** Withdraw `edith`, record a gift of `letters`,
   and cancel `edith`. It can then be withdrawn again, though its series was given outright. With an
   opening of `diaries` on 2027-02-01 while `diary-1920` waits, and then a cancellation, that diary is
   quoted at 400.00 on 2037-01-08, and not 200.00. Should they apply once the folder is called off?
5. **Papers that are collected inside the term can be free.** `diary-1920` costs 400.00 if it's requested
   on 2039-10-02. Requested a day later and handed over at once, it costs 0.00. The ticket asks that
   nothing be priced again.
6. **Work on papers that are waiting is refused.** After `withdraw letters --wait`, `tom` stays until
   2031, but conservation of it in 2028 can't be recorded.
7. **What's recorded after a bill falls on the archive.** Withdraw `edith` (320.00), and then record
   1,000.00 of work on `box-1` dated 2026-01-01. Its share isn't billed, unless the family cancels and
   asks again, when the bill is 890.00. A grant that's recorded late can be left short too, and bills
   say "already short" only until it ends. Then they say "ended".
8. **Nothing shows that a journal's history was changed.** Delete the last bill's line, and `tom` is
   billed and `heritage` repaid a second time. A withdrawal through a hard link splits the journal in
   two, with the same effect. Change `heritage` to keep 50%, and an issued bill is reprinted with those
   terms.

## 2027-01-09, a second look, at 0aacbab
One new bug was found: a line can be lost from the journal. No wrong amount, wrong date or panic was
found. The code hasn't changed since the review above, whose bugs and questions weren't tried again.

### What was tried
- Lines added to the journal at every moment of a withdrawal or a cancellation, thousands of times.
- Closed and full outputs, a save that hits a file size limit, file permissions, named pipes, other
  encodings, and a journal that a JSON tool has reformatted and sorted.
- Malformed dates and options, ids that look like options, huge notices, and percentages on either side
  of a grant's limit.
- At 100,000 folders: 80,000 parts in one request or cancellation, a grant on every folder, a gift and
  an opening for each, and 120 pieces of work on the whole. Each took under 3 s. Reading 1,000
  handovers of the whole collection took 12 s.
- Records made while papers wait, handovers that are recorded late, README.md's release command, and
  the library with a copied deposit and with records made between reading and saving a journal.

### Bug
1. **A line that's added just as `withdraw` or `cancel` saves the journal is lost, so a gift can be
   withdrawn.** It's rare, since the line has to arrive at the moment of the save.
   - Input: run this from the project's top.

         for i in $(seq 1000); do
           cp examples/hale.jsonl tmp/j
           tmp/main withdraw tmp/j edith --date 2027-01-08 > /dev/null &
           sleep 0.00$((i % 10))
           echo '{"type":"gift","part":"tom"}' >> tmp/j
           wait
           grep -q '"gift","part":"tom"' tmp/j || tmp/main withdraw tmp/j tom --date 2027-01-08
         done

   - Right: no bill for `tom`. The gift stays in the journal, or somebody is told that it didn't.
     README.md tells the archivist to add lines at the end, and gives no warning about doing so while a
     command runs. The journal is the only record, and a gift is never withdrawn (rule 1).
   - Seen: the gift was lost 32 times in nine sets of 1,000 runs, one with the released command. One
     set lost none, so it may take a second try. Both writers succeeded, and `tom` was then withdrawn
     for 2,713.33. `cancel` loses lines too, in 3 of 300 runs at 100,000 folders.
   - It happens every time if a script has the journal open across the command. With `papers` for the
     command, `{ papers withdraw j edith --date 2027-01-08 > bill; echo "$gift"; } >> j` loses the gift.

### For the owner to decide
These follow the documented rules, but could hurt someone, and give no warning. Each was seen on the
Hale example. Requests are dated 2027-01-08 unless it says otherwise.

1. **A request that's called off frees its folders from a grant for good.** Withdraw `diary-1920`.
   Record a grant of 5,000.00, awarded on 2027-02-01, that keeps 100% of `diaries` until 2037. Cancel on
   2027-03-01. The diary never left, but it's quoted at 400.00 in 2030, with the grant "satisfied". If
   the same grant's line comes after the cancellation, it's 5,400.00. Work is alike: 1,000.00 on `box-1`
   while `edith` waits falls wholly on `tom`, which then costs 1,213.33, and not 613.33.
2. **A grant can pay for work on papers that it doesn't protect, and then nobody repays it.** Add a
   folder `maps` to `box-2`, received in 2024, and a grant of 5,000.00, awarded in 2023, that keeps 100%
   of `letters` until 2037. Spend all of it on conserving `maps` in 2025. `maps` leaves for 0.00.
3. **A family can keep the price of waiting, and not wait.** Record a grant of 100.00, awarded in 2023,
   that keeps 100% of `hale` until 2041. Withdraw `diary-1920 --wait` (0.00, since the term ends first),
   and then `tom` (313.33, which repays the grant). A handover of the diary on 2027-04-08 is accepted.
   Asked for together, with that release date, they cost 713.33.
4. **A family that chose to wait can be left paying a grant.** Record a grant of 5,000.00, awarded in
   2025, that keeps 90% of `hale` until 2035. Withdraw `tom`, which repays it, and `diary-1920 --wait`,
   which now has nothing to wait for. Cancel `tom` on 2027-02-01. The repayment stands, and the balance
   is 5,400.00, though the only request left is one that asked to wait instead of repaying.
5. **A handover that's recorded late passes over a folder that was refunded.** Withdraw `letters`, and
   cancel `edith` on 2027-03-01, for a credit of 2,820.00. Then record that `letters` was handed over on
   2027-02-01. It's accepted, the credit stands, and `edith` is on deposit though it has gone. A
   handover of `edith` alone would be refused, but not in words that point to the note.
6. **The library saves only bills and notes.** Call `read_journal`, then `give("tom")` or
   `hand_over("edith", …)`, then withdraw `diaries` and save with `journal_with_bill`. That journal is
   read with no complaint, but lacks the gift and the handover, so `tom` can be withdrawn and `edith`
   refunded. A note that depends on the handover makes it unreadable. The caller has to write those
   lines itself, and neither README.md nor papers.stet says so.
