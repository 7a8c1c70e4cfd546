# Notes

## Open questions about the spec
None.

## Rules that must always hold
1. No booking is lost or done twice. In a plan that's ready, whether or not its day is sent, every booked job is in exactly one crew's day, or in the unplaced list with a reason.
2. Every placed job starts inside its customer's window, and is over by the end of its crew's shift. The crew has time to get there.
3. No crew works on a floor that it has left wet. Two jobs on the same floor of the same building in one crew's day are at least the drying time apart, from the end of one to the start of the other.
4. Inserting a job never changes the order of the jobs already placed, whether it's a new booking or was moved from another date.
5. A plan that's out of date says so, and is rebuilt, even after a crash.
6. A small firm's edit doesn't wait for a large company's rebuild to finish.
7. No company sees or changes another's data.
8. A job is unplaced only if no working crew had room for it among the jobs placed before it, and its reason is true.
9. Once a password change is confirmed, no earlier session and no earlier password reads or changes that company's data, even after a crash.
10. While a join code is set, no company is created without it. The code appears in no reply and no log.
11. On a sent day, no booking, edit or cancellation changes the crew or order of the unedited sent jobs, or starts one earlier than was sent, even after a crash. Only a change to crews (a day off is one), buildings or settings since the sending can.
12. A dispatcher sends only the plan that they saw, and sending moves nothing.
13. Until a sent day is sent again, withdrawn or over, its ready plan lists exactly the jobs whose `was` and `now` differ, even with no jobs left, and after a crash.
14. A ready plan gives no job to a crew on its day off, even after a crash.
15. A day off changes no other date's plan or version.
16. Saved data still opens, with the same stops. In data from before there were days off, nobody is off.
17. On a day that's over and ready, relabelling, cancelling or moving away a job changes no other job's crew, times or reason.

## Other rules
- A job may end on the very minute that its crew's shift ends: 16:00 to 17:00 fits a shift that ends at 17:00.
- A crew needn't be back at its depot by the end of its shift. The drive home does count toward a position's cost.
- A change to a job rebuilds its date's plan, whether that's tomorrow's or not, unless it only tidies a day that's over. So a change to today's bookings rebuilds today's plan from the start of the shifts.
- A travel time is that of the straight line between two places, at the company's average speed.
- On a day that isn't sent, jobs are placed in the order that they were booked for their date, so one that's new or moved from another date never takes an earlier one's place.
- Sending records each crew's jobs, order and times, in place of any earlier record. It gets 409 if the version isn't current, the plan is rebuilding or the day has no jobs and isn't sent. Sending and withdrawing both get 409 once the day is over.
- A job is *sent* if it's in the record, and hasn't since been cancelled or left that date, even to come back. It's *edited* while its building, floor, window or duration differs from the record.
- A sent day is always rebuilt from its record, in three steps. First each crew keeps its unedited sent jobs, in their recorded order, each if it fits after those kept before it, and none before its recorded start. Then each other sent job, in booking order, takes the cheapest position in its recorded crew, or failing that in any. Then the rest are placed in booking order. The later steps may delay a kept job within its window.
- Only the record is kept steady. A later booking, or a sent job that was displaced, can move again at the next edit. If it goes back to where the record has it, or was never in the record and is cancelled, it just leaves the list of changes.
- Withdrawing a day plans it as if it had never been sent.
- A sent day that loses its last job stays sent, and its empty plan is ready at once, with a new version. If it's still empty when it's over, it stays listed until `DELETE /days/:date`.
- Sending rebuilds nothing, so the version and the unplaced jobs' reasons stay as they were until the next change.
- A plan's version changes with every rebuild, even one that moves nothing, and whenever a past plan is tidied. It's good only for its own company and date.
- Unplaced jobs are listed in the order that they were tried, so on a sent day the sent ones come first. There the page and the sheet say that busy crews have "earlier bookings or sent jobs".
- A day off is for the date of the plan, so a night shift is off whole, and the night before is still worked to its end. The date needn't have jobs.
- Giving a day off or taking it back rebuilds only that date's plan, and nothing if there's nothing to change. On a sent day the record stays, so the crew's sent jobs go to others, and come back if the day off is taken back.
- Giving a day off gets 409 once that day is over, even if the crew already has it. Taking it back still removes the date, and the plan stays as it was, unless it's still being rebuilt.
- A day off has no reason of its own for an unplaced job, so the reasons count only the crews that are working. A job that only an absent crew's shift could hold gets `outside_shifts`.
- Days off that are past count toward a crew's 400, so a crew that reaches 400 needs its old ones taken back.
- A crew's days off are kept when it's edited, and go when it's deleted.
- A crew that's off keeps its place in the plan. On such a day, the page and the sheet word `no_crews` as "Every crew has the day off.", and speak of "working" crews in the other reasons that would otherwise be false.
- A change has its job's present label, or the recorded one if the job has left the day. The page names a crew or a building as the plan does, or as the record does if the plan no longer has it. It adds a building's recorded name, or both locations, only for a job that's in the same building in `was` and `now`.
- Sending records each building's location, even if the plan is an earlier build's and has none.
- The sheet and the page write a latitude or a longitude in full, with no exponent.
- Drying is kept within one crew's day, so a second crew may be sent to a floor that's still wet.
- Each date is planned alone. So a crew with a 24-hour shift may end one day far from its depot, and start the next there a minute later.
- After a cancellation or an edit that rebuilds a day, any later booking, other than a kept sent job, may change its crew or its turn, or even become unplaced.
- A day is over once it's before yesterday in UTC, whatever the company's time zone. Its plan is then a record, which still says "Up to date" after a crew is deleted.
- While a day is being rebuilt, its last plan is still shown, marked as out of date. A new booking isn't in that plan yet, or in its changes.
- A plan's page that's in view shows a new plan within two minutes at worst, or says that it has lost touch. A hidden tab catches up when it's shown. Over plain HTTP, more than five in view at once in one browser hold each other up.
- A change to the crews (other than a day off), a building or the settings rebuilds every day from yesterday (in UTC) on. Older plans stay as they were, unless they're still being rebuilt.
- A day that's over is tidied at once, and is never out of date for it. Travel, waiting, the drive home and reasons stay as they were, so they may no longer add up. But if that day is still being rebuilt, any change to its jobs plans it afresh.
- A company's days are rebuilt one at a time, in the order that they went out of date.
- A crew works the same shift every day that it isn't off, of at most 24 hours. It leaves its depot as the shift begins, and each job starts as early as it can, or as its record lets it, so a wait before the first job counts as waiting.
- Of positions that add the same travel and waiting, the one with the least travel wins, then the crew that was added first, and then the latest position in its day.
- A job that's edited keeps its place in its day's order of booking. One that's moved to another date comes after the jobs that are already there, even if it's moved back.
- A job goes only to its own date's shifts. For last night's crew to do one at 01:00, book it on the day before, at 25:00. Clock changes are ignored.
- Travel is rounded up to a whole minute, and moving inside a building takes no time.
- A building can't be deleted while it has jobs.
- A day with no jobs has an empty plan, which lists no crews.
- A company may have 1,000 crews, 10,000 buildings, 10,000 jobs on a day, 200,000 jobs in all, and 2,000 days that have jobs or are sent, and a crew may have 400 days off. Past those, a write gets 409. Records don't count toward the 200,000.
- A name or a label has at most 200 bytes. A floor is -1,000 to 1,000, a job takes 1 to 1,440 minutes, drying takes 0 to 1,440, and the speed is 1 to 200 km/h.
- A company has one account, which its dispatchers share.
- A wrong old password gets 403, and a new one that isn't allowed gets 400. After five wrong ones, guesses are slowed.
- A new password that equals the present one gets 400. Older ones aren't remembered.
- Nobody can reset a password, not even the host. So whoever knows it can lock the company out by changing it.
- When a session ends, its event streams end, and a request that it was still sending gets 401, or 503 if that had taken some seconds.
- If a password change gets no clear reply, its form says that the change may have been made.
- While a join code is set, a sign-up without it gets the same 403 whatever its name and password are, even if its body can't be read.
- Closing an account deletes all of its data.
