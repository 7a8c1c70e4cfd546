# Reviews

## 2027-01-07, after days off (ee52f39)

**No bug found.**

### What I tried, against the built server
- About 15,000 random edits, days off, sendings and withdrawals, with a kill now and then. After each, the plans, reasons and `changes` matched a separate model written from NOTES.md, the sheet had the same jobs and starts, the page had each day off, and a day off left the other date alone.
- Eight dispatchers at once, with 40 kills. No confirmed day off was lost, and every day became ready with each booking once and no job for a crew that was off. 450 days off sent at once stopped at 400.
- Another company's ids, an ended session and its open stream, wrong join codes, a reused idempotency key, requests from another site, and joining again under a closed account's name.
- Formulas, markup, line breaks and NULs in names, dates from 0000 to 9999, both sides of `day_over`, times up to 47:59, and the poles.
- The limits: 10,000 jobs in 10,000 buildings with 1,000 crews, 10,000 one-minute jobs for seven crews, and 200,000 jobs on 2,000 days. A small firm's edit took 0.64 s at worst, while 50 callers asked for the largest page.
- Data reached through a link opens, and a second server on the same data refuses to start. With its log cut short by hand, the server logs that and opens what's left, as an earlier day that's ready.
- The page's script ran only in the project's own stand-in for a browser, since there's no real one here. I didn't try an earlier build's data.

One failure isn't counted, since no real company has such names. On the largest sent day, with 9,998 changes and 194 quotation marks in every name and label, the page gets 507 `over_memory`. The JSON and the sheet still work. So does the page, with 200-byte names that have ordinary punctuation.

### For the owner to decide
Each of these follows README.md or NOTES.md, but could hurt a user. I saw each one, and the worst come first. Unless it says otherwise, a job takes 60 minutes, and depots are at the building.

1. **Cancelling a sent day's last job tells nobody.** Send a day on which A has only P, and cancel P. The plan then has `"sent": false` and no `changes`, though A still holds a sheet with P on it. Book Q, and that isn't listed either. Should the record outlast the last job?
2. **A day off for today hands out jobs whose time has passed.** A was sent P at 06:00 and Q at 15:00. At 17:04, give A today off. B gets P at 06:00 and Q at 15:00, and nothing is unplaced. So when a crew goes home sick, its finished jobs are given out again, and missed ones look covered.
3. **Correcting a building's place tells nobody.** Send P at 09:00, then rename its building and move it 11 km. The crew can still be there by 09:00, so `changes` is empty, while its sheet has the old name and travel time.
4. **A later booking can vanish from `changes`.** On a sent day, book Q, which is listed as given to A. Tell A, don't send again, and cancel Q. The list is empty, so nothing says to call A back.
5. **A cancellation can unplace another job,** on a day that isn't sent. A works 08:00 to 12:00, and B 08:00 to 09:00. Book P (at 08:00 exactly, 30 minutes), Q (at 08:00) and R (at 08:30, 120 minutes) on different floors, and all are placed. Cancel P, and Q moves to A, and R is `crews_busy` while B has nothing.
6. **An urgent day waits behind the company's other days.** With 1,000 crews and 540 jobs on each of 365 days, edit a crew, and then give another tomorrow off. Tomorrow's plan is out of date, and has no sheet, for 23 s. Alone it takes 0.1 s. Should the nearest date go first?
7. **Two crews can be sent to one floor at once.** With two crews, book two jobs on one floor with the window 08:00 to 10:00. Both start at 08:00, though one crew could have done them with time to dry.
8. **Editing a past job rewrites that day's history.** Delete the crew that did P three days ago, and then correct P's label. The plan now says that P was unplaced, with `no_crews`.
9. **Each date is planned alone.** A crew that works 00:00 to 24:00 ends a job at 24:00, 45 minutes from its depot, and is given one at the depot at 00:00 on the next date. And a job booked for 01:00 gets `outside_shifts`, though a crew works 22:00 to 30:00 every night.

## 2027-01-07, a second look (e0eac54)

**No bug found.**

### What I tried, against the built server
I looked where the review above didn't.
- **Earlier builds' data,** in each of the three earlier layouts, with 20,000 jobs. The old server was killed with 200 days out of date, and the new one was killed six times as it started. Every plan came back with the same stops, nobody was off, and the sessions, idempotency keys and the one record were kept. The old builds then refused the data, and left it usable.
- **Running out of room,** by a limit on file size and by `STET_MEMORY=200M`. Writes got 507, and unfinished plans said `rebuilding`. They became ready once there was room. No confirmed booking was lost to the full disk.
- **Rule 4 from one plan to the next,** while eight callers booked and moved jobs, through 52 kills. In about 640 plans, sent or not, no placed job changed its crew or its order.
- **Many companies and viewers.** With 560 companies, a restart just after each changed its settings had all plans ready in 1.5 s. Each of a company's 100 streams got its event, and further ones got 429. Forty callers at once got the largest sent day's page, JSON and sheet.
- **Closing an account** that had 110,000 jobs, with a kill partway. Its data went, and another firm's edit took 0.03 s at worst.
- **Requests:** a proxy's headers with `HOSTS` and `JOIN_CODE`, a stranger's guesses (the owner still signs in at once), names and passwords with accents and `&` sent as a form, odd paths and JSON, and edits that change nothing.
- I read the page's script and headers for what a real browser would refuse, and saw nothing. There's still none here to run it in. I didn't run the server through a midnight.

One departure from NOTES.md isn't counted, since it hurts nobody. Two days that go out of date within about a millisecond may be rebuilt in either order. With edits 2 ms apart, 40 runs all kept the order.

### For the owner to decide
These are new, and I saw each one. The worst come first, and the defaults are as above.

10. **A change to the crews today rewrites yesterday.** A works 08:00 to 09:00. Yesterday it was sent P, and Q was unplaced, both for 08:00 exactly. Add crew B today, and yesterday's plan says that B had Q. Delete A, and it says that B had P. That's the plan which then stays as the day's history.
11. **Correcting a label tells nobody,** though only the label can say which room. Send "Flat 12", and change it to "Flat 14". `changes` is empty, so the crew goes to the wrong door.
12. **A day that keeps changing has no sheet.** On the largest day, with one edit a second, all 90 requests for the sheet got 409. Sending needs a ready plan too, so everyone has to stop editing for either.
13. **An edit can silently undo a colleague's.** One dispatcher moves Q to the next date. Another, who had read Q earlier, corrects its label. Both get 200, and Q is back on the old date. Also, an edit that leaves out `label` erases it.
14. **The sheet can't tell namesakes apart.** Add two crews called "Early", and two buildings called "Mill" that are 11 km apart. Book a job in each for 09:00 exactly. Both rows begin `2030-03-04,Early,1,09:00,10:00,Mill`, with no id or place for either.
15. **Withdrawing needs no version,** unlike sending. Send P at 08:00 and Q at 09:00, and cancel P. Anyone who withdraws, even without having read the plan, drops the note to tell the crew about P, and Q moves to 08:00 unlisted. The page does ask first.
16. **A closed account's data stays in the files for a while.** A building's name was still there 20 s after `DELETE /me`, and gone after a restart. The store's setting allows up to 24 hours, and NOTES.md gives no delay.
