# Cleaning Crew Day Builder

This is an HTTP service for cleaning companies. A company enters its crews and buildings, and books jobs that each have a time window. The service works out which crew does each job and when, leaving time to travel, and for a floor to dry between two jobs on it.

It takes a day's jobs in the order that they were booked for that day, and puts each where it adds the least travel and waiting. A job that doesn't fit is listed with the reason. Plans are rebuilt in the background as bookings change, with companies taking turns. Dispatchers watch a plan on a page that refreshes itself, export it as a CSV sheet, and send it out to the crews.

## Planning a first day

Build the server and start it. It listens on 127.0.0.1:8080, and keeps its data in data/.

    stet build
    tmp/main

In another terminal, sign a company up, give it a crew and a building, and book two rooms on one floor. This needs curl 7.82 or later.

```sh
cookies=$(mktemp)
api() {
  route=$1; shift
  curl -s -w '\n' -b "$cookies" -c "$cookies" "127.0.0.1:8080$route" "$@"
}

api /join --json '{"name": "sparkle", "password": "a long password"}'
api /crews --json '{"name": "Early", "depot": {"latitude": 51.50, "longitude": -0.12},
  "shift": {"from": "06:00", "to": "14:00"}}'
mill=$(api /buildings --json '{"name": "The Mill", "location": {"latitude": 51.52, "longitude": -0.08}}' |
  cut -d'"' -f4)
for room in Kitchen Boardroom; do
  api /jobs --json '{"label": "'$room'", "date": "2030-03-04", "building": "'$mill'", "floor": 2,
    "window": {"from": "07:00", "to": "10:00"}, "duration_minutes": 45}'
done
```

Each reply is a line of JSON. Give the plan a moment to be built, and then read four columns of its sheet:

```sh
sleep 1
api /days/2030-03-04/plan.csv | cut -d, -f2,4,5,8
```

```text
crew,start,end,label
Early,07:00,07:45,Kitchen
Early,08:15,09:00,Boardroom
```

The boardroom waits half an hour for the floor to dry. To watch the plan, open http://127.0.0.1:8080/ and sign in as `sparkle`.

## Sending a day out

Once the crews have their sheets, press **Send this plan** on its page, or post the `version` of the plan that you read. That records each crew's jobs, order and times. It doesn't contact anyone. To go on with the example, here the kitchen is cancelled afterward:

```sh
version=$(api /days/2030-03-04/plan | sed 's/.*"version":"\([^"]*\)".*/\1/')
api /days/2030-03-04/send --json '{"version": "'$version'"}'
kitchen=$(api '/jobs?date=2030-03-04' | cut -d'"' -f6)
api /jobs/$kitchen -X DELETE
sleep 1
api /days/2030-03-04/plan
```

The boardroom stays at 08:15, and the plan says whom to tell:

```json
"changes": [{"job_id": "…", "label": "Kitchen", "now": null,
  "was": {"crew": "…", "building": "…", "floor": 2, "start": "07:00", "end": "07:45",
    "label": "Kitchen", "building_name": "The Mill",
    "location": {"latitude": 51.52, "longitude": -0.08}}}]
```

A sent job keeps its crew and its order, and never starts earlier than was sent, unless you edit its building, floor, window or duration, or change the crews, buildings or settings. Another job may still delay it within its window. An edited job stays with its crew if there's room, and new bookings are fitted in last. A job that's moved to another date and back is a new booking.

A sent job is also listed if you correct its label, or its building's name or location, and the page gives both the old and the new. A new label or name moves nothing, and renaming a crew lists nothing.

`changes` always compares with the record, so **send again once you've told the crews.** That empties the list, and holds the new jobs steady too. Withdrawing plans the day as if it had never been sent.

A day stays sent when its last job is cancelled or moved away, so that its changes are still listed. Sending it again, or withdrawing it, then removes it from the list of days. A day that's over goes with its last job.

## Giving a crew a day off

When a crew is sick or on leave, give it that date off. To go on with the example:

```sh
early=$(api /crews | cut -d'"' -f6)
api /crews/$early/days-off/2030-03-04 -X PUT
sleep 1
api /days/2030-03-04/plan
api /crews/$early/days-off/2030-03-04 -X DELETE
```

Only that date's plan is rebuilt. The crew stays in it, with `"off": true` and no stops, and the page says "Day off" under its name. Its jobs go to the other crews. Here there are none, so the boardroom is unplaced until the last line takes the day off back. On a sent day it counts as a change to crews, and `changes` says whom to tell.

The date needn't have any jobs yet. It's the date of the plan, so a night shift is off whole.

## Tidying up a past day

A day is over once it's before yesterday in UTC, whatever the company's time zone. Its plan then says who did the work, and ignores later changes to crews, buildings and settings. If that plan is ready, correcting a job's label changes only the label, and cancelling a job or moving it to another date only takes it out. Everything else stays as it was, including travel, waiting and reasons.

**Booking a job on such a day, moving one onto it, or changing one's building, floor, window or duration there plans the day afresh,** with the crews, buildings and settings as they are now.

## Serving other machines

Set `HOST`, `PORT` and `DATA` to change where the server listens and keeps its data. Sessions are cookies, so put it behind an HTTPS proxy, and set `STET_BEHIND_PROXY=https` and `HOSTS` to the proxy's name.

**Set `JOIN_CODE` too, or anyone may join.** Give it only to your customers. `POST /join` then needs a field `code` that equals it exactly, and gets 403 otherwise. Companies that have joined sign in without it, so you can change it at any restart. If it has fewer than 16 bytes, or is empty, the server refuses to start.

## Routes

| Route | What it does |
|-|-|
| `POST /join`, `/login`, `/logout`, `DELETE /me` | A company's account, by `name` and `password`. Joining also takes the `code`, if one is set |
| `PUT /me/password` | Changes the password, by `old_password` and `new_password`. Every session ends, and the reply's cookie begins a new one for the caller |
| `GET`, `PUT /settings` | `drying_minutes` and `speed_kmh`, both 30 at first |
| `GET`, `POST /crews`, and `PUT`, `DELETE /crews/:id` | Crews, with the fields above. A reply also has each one's `days_off`, from the earliest |
| `PUT /crews/:id/days-off/:date` | Gives the crew that date off. It gets 409 for a 401st date, or with `day_over` for one before yesterday in UTC |
| `DELETE /crews/:id/days-off/:date` | Takes it back, if the crew had it. The plan of a day that's over stays as it was |
| `GET`, `POST /buildings`, and `PUT`, `DELETE /buildings/:id` | Buildings |
| `GET /jobs?date=`, `POST /jobs`, and `PUT`, `DELETE /jobs/:id` | Bookings. `window` is when the job may start, and `label` is optional |
| `GET /days`, `DELETE /days/:date` | Lists the days that have jobs or are `sent`, or cancels all of one's jobs. That also removes a day that's over, even if it has none |
| `GET /days/:date/plan` | The plan: its `status` (`ready` or `rebuilding`), its `version`, whether it's `sent`, its `crews` with their `stops` and whether each is `off`, the `unplaced` jobs, and the `changes` since it was sent |
| `GET /days/:date/plan.csv` | The stops and the unplaced jobs as a sheet, or 409 while the plan is being rebuilt. Each row ends with `job_id`, `crew_id` (empty if it's unplaced), `building_id`, and the `latitude` and `longitude` that the plan was made with |
| `POST /days/:date/send` | Sends the plan with that `version`. A 409 says why not: `day_over` (before yesterday in UTC), `no_jobs` (unless the day is sent), `rebuilding` or `old_version` |
| `DELETE /days/:date/send` | Withdraws the day, if it was sent, or gets 409 with `day_over` |
| `GET /days/:date/events` | A server-sent `changed` event at the start, and when the plan goes out of date, is rebuilt or tidied, is sent or is withdrawn |
| `GET /`, `GET /days/:date`, `GET /me/password` | The dispatcher's pages: the days, a day's plan, and the form for a new password |

Times are by the company's own clocks, and run on past midnight, so a night shift is `22:00` to `30:00`. A write may carry an `idempotency-key` header, which makes it safe to retry. If a password change was made but its reply was lost, a retry gets 401, so sign in with the new password.

An unplaced job has the first of these reasons that applies: `no_crews`, `outside_shifts`, `too_far` (from every depot), `floor_wet` (it would fit but for its floor's drying time) or `crews_busy`. Crews that are off don't count, so `no_crews` may mean that all of them are.

## Limits

**In a plan**
- A plan doesn't know which jobs are already done. A change during the day may put a job at a time that has passed, or move one that's finished.
- A change to the crews, a building or the settings rebuilds yesterday's plan too, and every later one.
- Drying is kept within one crew's day, so a second crew may be sent to a floor that's still wet.
- Each date is planned alone, with every crew starting from its depot, wherever it ended the day before.
- A cancellation or an edit may reshuffle later bookings that aren't sent, or even leave one unplaced.
- An urgent day waits behind the company's other days that are out of date.
- A day that changes faster than it's rebuilt has no sheet, and can't be sent.

**For dispatchers**
- The last edit to a job wins, and one that leaves out `label` erases it.
- Withdrawing takes no version, so it may drop changes that the dispatcher hasn't seen.
- In the sheet, text that a spreadsheet would run or turn into a number has a `'` in front. Now and then that's an id, as in `'06648098394ee0671715159880428852`.
- A company's dispatchers share one account, so change its password **before** one of them leaves. Nobody can reset it, not even the host, so the account is lost if it's forgotten, or if whoever left changes it first.
- Closing an account deletes all of its data, but that may stay in the files for up to 24 hours.

**Sizes**
- A company may have 1,000 crews, 10,000 buildings, 10,000 jobs on a day, 200,000 jobs in all, and 2,000 days that have jobs or are sent. A crew may have 400 days off, including those that are past. Beyond those, a write gets 409.
- A name or a label has at most 200 bytes. A floor is -1,000 to 1,000, a job takes 1 to 1,440 minutes, a shift is at most 24 hours, drying takes 0 to 1,440 minutes, and the speed is 1 to 200 km/h.
- Nothing limits the total of all companies. One with 1,000 crews and jobs on 2,000 days takes about 300 MB of memory, so choose who joins. A sent day's record takes about as much as its plan did, and keeps its cancelled jobs, which don't count toward the 200,000.
- On four cores, the largest day is rebuilt in about 2 s. Saving or tidying its plan holds up other writes for about 0.1 s.

**Older data.** Plans and records have held their buildings' locations since layout 5 of the stored data (saved/0005-\*.saved), and a build from before then can't open today's data. In an older plan or record, locations are null in `changes` and empty in the sheet, and never count as a difference. Send such a day again to record them, or moving one of its buildings may tell nobody.

## What's proved, and what's only tested

**It's proved that a rebuild makes a plan that the crews can work, and that loses no booking.** The service around that, which decides when to rebuild, saves the plan and shows it, is tested. To check it all, run `stet prove --thorough` and `stet test --thorough --scripts`.

### Proved

These hold of every plan that a rebuild makes, for the data that it read:
1. Each booking is in exactly one crew's day, or in the unplaced list, as it was booked and with its building's location. The plan has each crew, says which are off, and gives those no jobs.
2. Each placed job starts inside its window, lasts as long as was booked, and is over by the end of its crew's shift. The crew has time to get there in a straight line.
3. Any two jobs on one floor of one building in a crew's day are at least the drying time apart.
4. Within a rebuild, placing more jobs never changes the crew or the order of those already placed.
5. A job is unplaced only if no working crew had room for it when its turn came, and its reason is the first that applies. Making room may delay earlier jobs, but not reorder them, give them to other crews, or start an unedited sent job early. So a different sharing out might still have fitted it in.
6. On a sent day, the unedited sent jobs keep their crews and their order, and start no earlier than was sent. After a change to the crews, buildings or settings, that holds so long as **all** of them can still be done as they were sent.

The proofs cover reading the stored data and making a plan from it, and they trust the store. They don't cover passing that data along or saving the plan. So the server also checks rules 1 to 3, apart from the locations, before it saves a rebuilt plan as ready. It's proved that this check passes no plan that breaks them. That it's always run, and passes every good plan, is only tested.

Three more things are proved:
- Tidying a past day leaves every other job with its crew, times, travel and waiting, or its reason. Choosing when to tidy, and which jobs, is only tested.
- A route can read only the signed-in company's crews, buildings, jobs, settings, plans and records. That trusts sign-in, and doesn't cover which of them exist or how many. Rebuilds, and the checks and bookkeeping after each write, are only tested to pick the right company.
- Every sign-up has to pass the check of the join code, and if there's a code, only that exact one passes. Reading it from `JOIN_CODE` and from the request is only tested.

### Checked as it runs

A change is saved only if it touches one company's rows, leaves each job with its building, and keeps within a company's limits. A tidied plan has to have each booking once, with the crew and times, or the reason, that it had. Each request's session is checked again once its data is read, or as its change is saved. And a rebuild checks that it gets its own crews and jobs back from the queue that companies share.

### Only tested

- **The planner's choices** are compared with a slow, plain model. That covers the cheapest position, a sent job trying its own crew first, and which sent jobs stay steady once some can't. The order of booking from one plan to the next, turning degrees into distances, and the drive home are only tested too.
- **What a dispatcher sees** is compared with the bookings after generated edits. That covers the JSON, the sheet, the page, that `changes` lists exactly the jobs that differ, and that a day off changes no other date. Rule 6 relies on tested code to record what was sent, and to note that a job has left its date.
- **That a confirmed change holds, and reaches the plan,** is tested through races, crashes and disk faults. That covers bookings, sending, withdrawing, days off and tidying. It also covers sending only the plan that was seen, and a new password ending every earlier session.
- **Privacy** is tested further by checking that no reply tells others of a company's new building, job, crew or settings, and that the join code reaches no reply, log or file. How long a reply takes isn't compared.
- **The built server** is run on the largest day, on one small company's older data, and with a small firm getting ahead of large ones. slow/most_days_off.stet is run by hand, and says how.
- **The page's script** runs against that server in Node.js, with a stand-in for the browser. It hasn't been run in a real one, and the test is skipped on a machine with no `nodejs` command.
