# Cleaning Crew Day Builder

An HTTP service that builds each cleaning crew's day from a company's bookings. It places jobs in the order that they were booked for that day, each where it adds the least travel and waiting, and leaves time for a floor to dry between two jobs on it. Plans are rebuilt in the background, with companies taking turns. Dispatchers watch a page that refreshes itself, export it as a CSV sheet, and send it out, after which it stays steady and lists whom to tell of each change.

## Running it

    stet build
    tmp/main

It listens on 127.0.0.1:8080 and keeps its data in data/. Set `HOST`, `PORT` and `DATA` to change those. Sessions are cookies, so to serve other machines, put it behind an HTTPS proxy, and set `STET_BEHIND_PROXY=https` and `HOSTS` to its name.

**If you serve other machines, set `JOIN_CODE`,** and give it only to your customers. `POST /join` then needs a field `code` that equals it exactly, and gets 403 otherwise. Companies that have joined sign in without it, so you can change it at any restart. If it has fewer than 16 bytes, or is empty, the server refuses to start. If it isn't set, anyone may join, as here:

```sh
api() { path=$1; shift; curl -s -b /tmp/cookies -c /tmp/cookies "127.0.0.1:8080$path" "$@"; }

api /join --json '{"name": "sparkle", "password": "a long password"}'
api /crews --json '{"name": "Early", "depot": {"latitude": 51.50, "longitude": -0.12},
  "shift": {"from": "06:00", "to": "14:00"}}'
mill=$(api /buildings --json '{"name": "The Mill", "location": {"latitude": 51.52, "longitude": -0.08}}' |
  cut -d'"' -f4)
for room in Kitchen Boardroom; do
  api /jobs --json '{"label": "'$room'", "date": "2030-03-04", "building": "'$mill'", "floor": 2,
    "window": {"from": "07:00", "to": "10:00"}, "duration_minutes": 45}'
done
sleep 1
api /days/2030-03-04/plan.csv
```

The kitchen is cleaned at 07:00, and the boardroom at 08:15, once the floor is dry. To watch the plan, open http://127.0.0.1:8080/ and sign in.

## Sending a day out

Once the crews have their sheets, press **Send this plan** on its page, or post the `version` of the plan that you read. That records each crew's jobs, order and times. It doesn't contact anyone. To go on with the example, here the kitchen is cancelled afterward:

```sh
version=$(api /days/2030-03-04/plan | sed 's/.*"version":"\([^"]*\)".*/\1/')
api /days/2030-03-04/send --json '{"version": "'$version'"}'
kitchen=$(api '/jobs?date=2030-03-04' | cut -d'"' -f6)
api /jobs/$kitchen -X DELETE
sleep 1
api /days/2030-03-04/plan
```

The boardroom stays at 08:15, and the plan says whom to tell:

```json
"changes": [{"job_id": "…", "label": "Kitchen", "now": null,
  "was": {"crew": "…", "building": "…", "floor": 2, "start": "07:00", "end": "07:45",
    "label": "Kitchen", "building_name": "The Mill",
    "location": {"latitude": 51.52, "longitude": -0.08}}}]
```

A sent job keeps its crew and its order, and never starts earlier than was sent, unless you edit its building, floor, window or duration, or change the crews, buildings or settings. Another job may still delay it within its window. An edited job stays with its crew if there's room, and new bookings are fitted in last. A job that's moved to another date and back is a new booking.

A sent job is also listed if you correct its label, or its building's name or location, and the page gives both the old and the new. A new label or name moves nothing, and renaming a crew lists nothing.

`changes` always compares with the record, so **send again once you've told the crews.** That empties the list, and holds the new jobs steady too. Withdrawing plans the day as if it had never been sent.

A day stays sent when its last job is cancelled or moved away, so that its changes are still listed. Sending it again, or withdrawing it, then removes it from the list of days. A day that's over goes with its last job.

**A plan doesn't know which jobs are already done.** A change during the day may put a job at a time that has passed, or move one that's finished.

## Giving a crew a day off

When a crew is sick or on leave, give it that date off. To go on with the example:

```sh
early=$(api /crews | cut -d'"' -f6)
api /crews/$early/days-off/2030-03-04 -X PUT
sleep 1
api /days/2030-03-04/plan
api /crews/$early/days-off/2030-03-04 -X DELETE
```

Only that date's plan is rebuilt. The crew stays in it, with `"off": true` and no stops, and the page says "Day off" under its name. Its jobs go to the other crews. Here there are none, so the boardroom is unplaced until the last line takes the day off back. On a sent day it counts as a change to crews, and `changes` says whom to tell.

The date needn't have any jobs yet. It's the date of the plan, so a night shift is off whole. A crew may have 400 days off, including those that are past.

## Tidying up a past day

A day is over once it's before yesterday in UTC. Its plan then says who did the work, and ignores later changes to crews, buildings and settings. If that plan is ready, correcting a job's label changes only the label, and cancelling a job or moving it to another date only takes it out. Everything else stays as it was, including travel, waiting and reasons.

**Booking a job on such a day, moving one onto it, or changing one's building, floor, window or duration there plans the day afresh,** with the crews, buildings and settings as they are now.

## Routes

| Route | What it does |
|-|-|
| `POST /join`, `/login`, `/logout`, `DELETE /me` | A company's account, by `name` and `password`. Joining also takes the `code`, if one is set |
| `PUT /me/password` | Changes the password, by `old_password` and `new_password`. Every session ends, and the reply's cookie begins a new one for the caller |
| `GET`, `PUT /settings` | `drying_minutes` and `speed_kmh`, both 30 at first |
| `GET`, `POST /crews`, and `PUT`, `DELETE /crews/:id` | Crews, with the fields above. A reply also has each one's `days_off`, from the earliest |
| `PUT /crews/:id/days-off/:date` | Gives the crew that date off. It gets 409 for a 401st date, or with `day_over` for one before yesterday in UTC |
| `DELETE /crews/:id/days-off/:date` | Takes it back, if the crew had it. The plan of a day that's over stays as it was |
| `GET`, `POST /buildings`, and `PUT`, `DELETE /buildings/:id` | Buildings |
| `GET /jobs?date=`, `POST /jobs`, and `PUT`, `DELETE /jobs/:id` | Bookings. `window` is when the job may start, and `label` is optional |
| `GET /days`, `DELETE /days/:date` | Lists the days that have jobs or are `sent`, or cancels all of one's jobs. That also removes a day that's over, even if it has none |
| `GET /days/:date/plan` | The plan: its `status` (`ready` or `rebuilding`), its `version`, whether it's `sent`, its `crews` with their `stops` and whether each is `off`, the `unplaced` jobs, and the `changes` since it was sent |
| `GET /days/:date/plan.csv` | The stops and the unplaced jobs as a sheet, or 409 while the plan is being rebuilt. Each row ends with `job_id`, `crew_id` (empty if it's unplaced), `building_id`, and the `latitude` and `longitude` that the plan was made with |
| `POST /days/:date/send` | Sends the plan with that `version`. A 409 says why not: `day_over` (before yesterday in UTC), `no_jobs` (unless the day is sent), `rebuilding` or `old_version` |
| `DELETE /days/:date/send` | Withdraws the day, if it was sent, or gets 409 with `day_over` |
| `GET /days/:date/events` | A server-sent `changed` event at the start, and when the plan goes out of date, is rebuilt or tidied, is sent or is withdrawn |
| `GET /`, `GET /days/:date`, `GET /me/password` | The dispatcher's pages: the days, a day's plan, and the form for a new password |

Times are by the company's own clocks, and run on past midnight, so a night shift is `22:00` to `30:00`. A write may carry an `idempotency-key` header, which makes it safe to retry. If a password change was made but its reply was lost, a retry gets 401, so sign in with the new password.

An unplaced job has the first of these reasons that applies: `no_crews`, `outside_shifts`, `too_far` (from every depot), `floor_wet` (it would fit but for its floor's drying time) or `crews_busy`. Crews that are off don't count, so `no_crews` may mean that all of them are.

## Limits

- Each company has its own limits, in NOTES.md, but nothing limits the total of all companies. One with 1,000 crews and jobs on 2,000 days takes about 300 MB of memory, so choose who joins, with `JOIN_CODE`.
- A company's dispatchers share one account, so change its password **before** one of them leaves. Nobody can reset it, so the account is lost if it's forgotten, or if whoever left changes it first.
- Drying is kept within one crew's day, not between crews.
- Each date is planned alone, with every crew starting from its depot.
- A cancellation or an edit may reshuffle later bookings that aren't sent.
- A sent day's record takes about as much memory as its plan did, and keeps its cancelled jobs, which don't count toward the company's limit. A sent day with no jobs left still counts toward the company's 2,000 days.
- An earlier build can't open this one's data.
- A plan or a record that an earlier build saved may have no locations. They're then null in `changes`, empty in the sheet, and never count as a difference. So send such a day again, or moving one of its buildings may tell nobody.

## What's proved, and what isn't

**Proved,** of every plan that a rebuild makes, for the bookings, crews and settings that it read:
1. The plan has each of the company's crews, says exactly which have that date off, and gives those no jobs. Each of the day's bookings is in exactly one crew's day, or in the unplaced list, with the details that were booked, and the plan has its building's location.
2. Each placed job starts inside its window, lasts as long as was booked, and is over by the end of its crew's shift. The crew has the time to get there in a straight line.
3. Any two jobs on one floor of one building in a crew's day are at least the drying time apart.
4. Within a rebuild, placing more jobs never moves a placed job to another crew, or changes the order of those already placed.
5. A job is unplaced only if no working crew had room for it when its turn came, and its reason is the first that applies. Making room may delay earlier jobs, but not reorder them, give them to other crews, or start an unedited sent job early. So a different sharing out might still have fitted it in.
6. On a sent day, the unedited sent jobs keep their crews and their order, and start no earlier than was sent, whatever is booked, edited or cancelled. After a change to the crews, buildings or settings, that holds so long as **all** of those jobs can still be done as they were sent. Once one can't, as when its crew gets the day off, it's only tested that the rest stay steady.

The proofs cover reading the stored data (src/booked_day.stet) and making a plan from it (src/plan.stet), and they trust the store. Passing the data from the one to the other, and saving the plan, aren't proved: rules 1 to 3 are checked again as it's saved, apart from the locations, but 4 to 6 aren't. It's only tested that a change leads to a rebuild, and that the saved plan is the one that's shown. Rule 6 also relies on tested code to record what was sent, and to note that a job has left its date.

It's proved that when jobs are relabelled or taken out of a past day's plan, every other job keeps its crew, times, travel and waiting, or its reason. Choosing those jobs, and tidying the plan in place of rebuilding it, are only tested.

It's also proved that a route can read only the signed-in company's crews, buildings, jobs, settings, plans and records. That trusts sign-in, and doesn't cover which of them exist or how many. Nor does it cover rebuilds, or the checks and bookkeeping after each write, which are only tested to pick the right company.

And it's proved that every sign-up has to pass the check of the join code, and that if the server has read a code, only that exact code passes. Reading it from `JOIN_CODE` and from the request, and refusing a short one, are only tested.

**Checked at run time:**
- A read is given a company's data only if its session is still live after that data was taken. The store checks a write's session as it saves.
- The planner that comes back from the companies' shared queue has the crews, jobs and record that it went in with.
- A past day's tidied plan is only saved if it has each of the day's bookings once, with the crew and times, or the reason, that it had.
- Any other plan is only saved as ready if it keeps rules 1 to 3 for the company's data at that moment. It's proved that this check passes no plan that breaks them. That it's run on each such plan, and passes every good one, is only tested.
- A change is only saved if it touches one company's rows, leaves each job with its building, and keeps within the limits in NOTES.md.

**Only tested:**
- That the position is the cheapest, that an edited or displaced job tries its recorded crew first, and which sent jobs stay steady once some can't be done as they were sent. They're compared with a slow, plain model.
- That only the plan that was seen is sent, and that a confirmed sending or withdrawal holds, through races, crashes and disk faults.
- That a day off is saved, outlasts an edit to its crew, and has its date's plan rebuilt, through races, crashes and disk faults. Also that it changes no other date's plan or version.
- That `changes` lists exactly the jobs whose `was` and `now` differ, after generated edits, corrections and crashes, even with no jobs left.
- That a past day is tidied for just the edits named above, and that the rest of its plan and its sheet stay as they were, after generated edits, and through races, crashes and disk faults.
- That an earlier build's data opens with the same stops, and can be corrected, sent and tidied. test/earlier_data.stet has one small company's.
- That a job that's new or moved from another date comes last in its day's order, so that the jobs in the day's previous plan keep their crews and their order.
- Turning a latitude and a longitude into a point, and the drive home that a plan shows.
- That the JSON, the sheet and the page show the saved plan. They're compared with each other and with the bookings, after generated edits.
- That each change leads to a rebuild and an event, through races, and to a rebuild through crashes and disk faults.
- That a small firm's edit is rebuilt ahead of eight of the largest days, and of a company with 2,000 days.
- That no reply tells others of a company's new building, job, crew or settings. How long a reply takes isn't compared.
- That a password change ends every earlier session on every route, and the old password, through races, crashes and disk faults. That includes open streams and requests that are still being sent. The passwords and sessions themselves are kept by Stet's server library.
- That the join code reaches no reply, log or file.
- The page's script: signing in and out, changing the password, sending and withdrawing, refreshing, and recovering from slow replies, outages and dead connections, in up to eight tabs. It runs against the real server in Node.js, with a stand-in for the browser, and hasn't been run in a real one. The test is skipped on a machine with no `nodejs` command.

On four cores, the largest day (10,000 jobs and 1,000 crews) is rebuilt in about 2 s. While eight of those were under way, a small firm's took about 50 ms. Checking and saving such a plan holds up other writes for about 0.1 s. Sending it takes about 50 ms, and its rebuild after a cancellation then takes about 0.5 s. Once it's over, each new label or cancellation saves its whole plan, which takes about 0.1 s. While 64 callers did that, a small firm's edit took about 0.3 s at worst. With 400 days off for each of 1,000 crews, listing the crews takes about 30 ms, and each rebuild about 6 ms longer. slow/most_days_off.stet runs that size, and says how to start it.
