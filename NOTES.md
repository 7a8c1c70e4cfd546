# Notes

## Open questions about the spec
- **May a job end on the very minute that the shift ends?** We say yes: 16:00 to 17:00 fits a shift that ends at 17:00.
- **Must a crew be back at its depot by the end of its shift?** We say no, since the spec only asks that of the job. The drive home does count toward a position's cost.
- **Which day is "the next day"?** A job is booked for a date, and a change rebuilds that date's plan, whether it's tomorrow's or not. So a change to today's bookings rebuilds today's plan from the start of the shifts.
- **Where do travel times come from?** The straight line between two places, at the company's average speed.
- **In what order are jobs placed?** The order of booking, so a new booking never takes an earlier one's place.
- **Does each dispatcher need a login?** A company has one account, which its dispatchers share.

## Rules that must always hold
1. No booking is lost or done twice. In a plan that's ready, every booked job is in exactly one crew's day, or in the unplaced list with a reason.
2. Every placed job starts inside its customer's window, and is over by the end of its crew's shift. The crew has time to get there.
3. Nobody works on a wet floor. Two jobs on the same floor of the same building in one crew's day are at least the drying time apart, from the end of one to the start of the other.
4. Inserting a job never changes the order of the jobs already placed.
5. A plan that's out of date says so, and is rebuilt, even after a crash.
6. A small firm's edit doesn't wait for a large company's rebuild to finish.
7. No company sees or changes another's data.
