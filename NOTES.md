# Notes

## Open questions about the spec
None.

## Rules that must always hold
1. No booking is lost or done twice. In a plan that's ready, every booked job is in exactly one crew's day, or in the unplaced list with a true reason. It's unplaced only if no working crew had room for it among the jobs placed before it.
2. Every placed job starts inside its customer's window, and is over by the end of its crew's shift. The crew has time to get there.
3. No crew works on a floor that it has left wet. Two jobs on the same floor of the same building in one crew's day are at least the drying time apart, from the end of one to the start of the other.
4. Inserting a job never changes the order of the jobs already placed, whether it's a new booking or was moved from another date.
5. A plan that's out of date says so, and is rebuilt, even after a crash.
6. A small firm's edit doesn't wait for a large company's rebuild to finish.
7. A dispatcher sends only the plan that they saw, and sending moves nothing.
8. On a sent day, no booking, edit or cancellation changes the crew or order of the unedited sent jobs, or starts one earlier than was sent, even after a crash. Only a change to crews (a day off is one), buildings or settings since the sending can.
9. Until a sent day is sent again, withdrawn or over, its ready plan lists exactly the jobs whose `was` and `now` differ, even with no jobs left, and after a crash.
10. A ready plan gives no job to a crew on its day off, even after a crash, and a day off changes no other date's plan or version.
11. On a day that's over and ready, relabelling, cancelling or moving away a job changes no other job's crew, times or reason.
12. No company sees or changes another's data.
13. Once a password change is confirmed, no earlier session and no earlier password reads or changes that company's data, even after a crash.
14. While a join code is set, no company is created without it. The code appears in no reply and no log.
15. Saved data still opens, with the same stops. In data from before there were days off, nobody is off.

## Other rules
SPEC.md and README.md give the rest.

**Placing jobs**
- A crew works the same shift every day that it isn't off. It leaves its depot as the shift begins, and each job starts as early as it can, or as its record lets it, so a wait before the first job counts as waiting.
- A job may end on the very minute that the shift does. The crew needn't be home by then, but the drive home counts toward a position's cost.
- Travel is the straight line at the company's speed, rounded up to a whole minute. Moving inside a building takes no time.
- Of positions that add the same travel and waiting, the one with the least travel wins, then the crew that was added first, and then the latest position in its day.
- A job that's edited keeps its place in its day's order of booking. One that's moved to another date comes after the jobs that are already there, even if it's moved back.
- A job goes only to its own date's shifts. For last night's crew to do one at 01:00, book it on the day before, at 25:00. Clock changes are ignored.

**Rebuilding**
- A change to a job rebuilds its date's plan, unless it only tidies it. That's so for any date, and today's plan is rebuilt from the start of the shifts.
- A company's days are rebuilt one at a time, in the order that they went out of date. Meanwhile a day shows its last plan, marked as out of date, and a new booking isn't in that plan or its changes yet.
- A plan's version changes with every rebuild or tidying, even one that moves nothing. It's good only for its own company and date.
- A day with no jobs has an empty plan, which lists no crews. When a sent day loses its last job, that plan is ready at once, with a new version.

**Sent days**
- A job is *sent* if it's in the day's latest record, and hasn't since been cancelled or left that date, even to come back. It's *edited* while its building, floor, window or duration differs from the record.
- Sending rebuilds nothing, so the version and the unplaced jobs' reasons stay as they were until the next change.
- A sent day is always rebuilt from its record, in three steps. First each crew keeps its unedited sent jobs, in their recorded order, each if it fits after those kept before it, and none before its recorded start. Then each other sent job, in booking order, takes the cheapest position in its recorded crew, or failing that in any. Then the rest are placed in booking order. Unplaced jobs are listed in the order that they were tried.
- Only the record is kept steady. A later booking, or a sent job that was displaced, can move again at the next edit. If it goes back to where the record has it, or was never in the record and is cancelled, it just leaves the list of changes.
- A change has its job's present label, or the recorded one if the job has left the day. The page names a crew or a building as the plan does, or else as the record does. It adds a building's recorded name, or both locations, only if `was` and `now` are in the same building.

**Days off and days that are over**
- A crew's days off outlast an edit, and go when it's deleted. It keeps its place in the plan, and still works the night before to its end. Giving or taking back a day off rebuilds nothing if there's nothing to change, and on a sent day, taking it back returns the crew's sent jobs.
- Once a day is over, giving it off gets 409 even if the crew has it, but taking it back still removes the date. Its plan is tidied at once, and still says "Up to date" after a crew is deleted. But while it's still being rebuilt, any change to its jobs, crews, days off, buildings or settings plans it afresh. A sent day that's already empty stays listed until `DELETE /days/:date`.

**The page and the sheet**
- On a sent day, `crews_busy` is worded as "earlier bookings or sent jobs". If a crew is off, `no_crews` is "Every crew has the day off.", and `outside_shifts` and `too_far` speak of "working" crews.
- A latitude or a longitude is written in full, with no exponent.
- A plan's page that's in view shows a new plan within two minutes at worst, or says that it has lost touch. A hidden tab catches up when it's shown. Over plain HTTP, more than five in view at once in one browser hold each other up.

**Accounts and buildings**
- A wrong old password gets 403, and after five, guesses are slowed. A new one gets 400 if it isn't allowed, or equals the present one. Older ones aren't remembered. If a change gets no clear reply, its form says that it may have been made.
- When a session ends, its event streams end, and a request that it was still sending gets 401, or 503 if that had taken some seconds.
- While a join code is set, a sign-up without it gets the same 403 whatever its name and password are, even if its body can't be read.
- A building can't be deleted while it has jobs.
