# Notes

## Open questions about the spec
- **May the new password be one that was used before?** We refuse the present one with 400, since the change would shut nobody out. Older ones aren't remembered, so going back to one lets in whoever knew it.
- **What if the dispatcher who left changes the password first?** They know it too, so they can lock the company out, and nothing recovers the account. We add no way for the host to reset one.

## Rules that must always hold
1. No booking is lost or done twice. In a plan that's ready, every booked job is in exactly one crew's day, or in the unplaced list with a reason.
2. Every placed job starts inside its customer's window, and is over by the end of its crew's shift. The crew has time to get there.
3. No crew works on a floor that it has left wet. Two jobs on the same floor of the same building in one crew's day are at least the drying time apart, from the end of one to the start of the other.
4. Inserting a job never changes the order of the jobs already placed, whether it's a new booking or was moved from another date.
5. A plan that's out of date says so, and is rebuilt, even after a crash.
6. A small firm's edit doesn't wait for a large company's rebuild to finish.
7. No company sees or changes another's data.
8. A job is unplaced only if no crew had room for it among the earlier bookings, and its reason is true.
9. Once a password change is confirmed, no earlier session and no earlier password reads or changes that company's data, even after a crash.
10. While a join code is set, no company is created without it. The code appears in no reply and no log.

## Other rules
- A job may end on the very minute that its crew's shift ends: 16:00 to 17:00 fits a shift that ends at 17:00.
- A crew needn't be back at its depot by the end of its shift. The drive home does count toward a position's cost.
- A change to a job rebuilds its date's plan, whether that's tomorrow's or not. So a change to today's bookings rebuilds today's plan from the start of the shifts.
- A travel time is that of the straight line between two places, at the company's average speed.
- Jobs are placed in the order that they were booked for their date, so one that's new or moved from another date never takes an earlier one's place.
- Drying is kept within one crew's day, so a second crew may be sent to a floor that's still wet.
- Each date is planned alone. So a crew with a 24-hour shift may end one day far from its depot, and start the next there a minute later.
- After a cancellation or an edit, any later booking may change its crew or its turn, or even become unplaced.
- A day is over once it's before yesterday in UTC, whatever the company's time zone. Its plan is then a record, which still says "Up to date" after a crew is deleted.
- While a day is being rebuilt, its last plan is still shown, marked as out of date. A new booking isn't in that plan yet.
- A plan's page that's in view shows a new plan within two minutes at worst, or says that it has lost touch. A hidden tab catches up when it's shown. Over plain HTTP, more than five in view at once in one browser hold each other up.
- A change to the crews, a building or the settings rebuilds every day from yesterday (in UTC) on. Older plans stay as they were, unless their own jobs change or they're still being rebuilt.
- A company's days are rebuilt one at a time, in the order that they went out of date.
- A crew works the same shift every day, of at most 24 hours. It leaves its depot as the shift begins, and each job starts as early as it can, so a wait before the first job counts as waiting.
- Of positions that add the same travel and waiting, the one with the least travel wins, then the crew that was added first, and then the latest position in its day.
- A job that's edited keeps its place in its day's order of booking. One that's moved to another date comes after the jobs that are already there, even if it's moved back.
- A job goes only to its own date's shifts. For last night's crew to do one at 01:00, book it on the day before, at 25:00. Clock changes are ignored.
- Travel is rounded up to a whole minute, and moving inside a building takes no time.
- A building can't be deleted while it has jobs.
- A day with no jobs has an empty plan, which lists no crews.
- A company may have 1,000 crews, 10,000 buildings, 10,000 jobs on a day, 200,000 jobs in all, and jobs on 2,000 days. Past those, a write gets 409.
- A name or a label has at most 200 bytes. A floor is -1,000 to 1,000, a job takes 1 to 1,440 minutes, drying takes 0 to 1,440, and the speed is 1 to 200 km/h.
- A company has one account, which its dispatchers share.
- A wrong old password gets 403, and a new one that isn't allowed gets 400. After five wrong ones, guesses are slowed.
- When a session ends, its event streams end, and a request that it was still sending gets 401, or 503 if that had taken some seconds.
- If a password change gets no clear reply, its form says that the change may have been made.
- While a join code is set, a sign-up without it gets the same 403 whatever its name and password are, even if its body can't be read.
- Closing an account deletes all of its data.
