// The rules that every change to the stored data has to keep. If one is broken, nothing is saved.
import time { Date }
import server/private_rows { Private }
import server/saved_state { Tx }
import ./access { Viewer }
import ./booked_day { BookedDay }
import ./changed_rows
import ./day_status
import ./plan_check
import ./state { State }

pub fn guard_change(before: State, after: State, edit tx: Tx) {
  viewer = access.writer_for(tx)
  guard_ownership(before, after, edit tx)
  guard_references(before, after, viewer, edit tx)
  guard_plans(before, after, viewer, edit tx)
  guard_quotas(before, after, viewer, edit tx)
}

fn guard_ownership(before: State, after: State, edit tx: Tx) {
  // A new table won't compile until it's listed here.
  State { settings, crews, buildings, jobs, plans, records, days, revisions } = after
  me = tx.user_id
  only_own_rows = settings.all_changes(before.settings, (key, _, row) => is_own(me, key, row))
    and crews.all_changes(before.crews, (key, _, row) => is_own(me, key.0, row))
    and buildings.all_changes(before.buildings, (key, _, row) => is_own(me, key.0, row))
    and jobs.all_changes(before.jobs, (key, _, row) => is_own(me, key.0, row))
    and plans.all_changes(before.plans, (key, _, row) => is_own(me, key.0, row))
    and records.all_changes(before.records, (key, _, row) => is_own(me, key.0, row))
    and days.all_changes(before.days, (key, _, _) => key.0 == me)
    and revisions.all_changes(before.revisions, (key, _, _) => key == me)
  tx.guard_rule("a company changes only its own rows", only_own_rows)
}

// Whether a changed row is filed under `company`, and can be read by nobody else.
fn is_own<T>(company: Str, filed_under: Str, row: Private<T>?) -> Bool {
  filed_under == company and (row is none or row?.owner == company)
}

fn guard_references(before: State, after: State, viewer: Viewer, edit tx: Tx) {
  building_exists = after.jobs.all_changes(before.jobs, (key, _, row) => {
    job = viewer.open_if_own(row) else return true
    after.buildings.has((key.0, job.building))
  })

  tx.guard_rule("a job is in one of its company's buildings", building_exists)

  no_jobs_left = after.buildings.all_changes(before.buildings, (key, _, row) => {
    row is not none or after.jobs.count_by(it => it.building, key) == 0
  })

  tx.guard_rule(
    "a building that has jobs isn't deleted",
    no_jobs_left,
    message: "Jobs are booked in this building. Cancel or move them first.",
  )
}

fn guard_plans(before: State, after: State, viewer: Viewer, edit tx: Tx) {
  // A rebuild changes both rows of a day. The largest takes a while to test, so it's tested once.
  var keys = Set<(Text, Date)>()
  changed_rows.for_each(before.days, after.days, (key, _, _) => keys.add(key))
  changed_rows.for_each(before.plans, after.plans, (key, _, _) => keys.add(key))

  are_right = keys.all(key => {
    if after.days.get(key) is some(day) and not day.is_ready() { return true }
    if not after.plans.has(key) { return not after.has_jobs_on(key) }

    if day_status.is_history(before, key, tx.now) {
      keeps_history(before, after, viewer, key)
    } else {
      fits_rows(after, viewer, key)
    }
  })

  tx.guard_rule("a plan that's ready is right for its day's bookings", are_right)
}

// Whether the day's plan keeps the spec's rules, for the rows as they are.
fn fits_rows(after: State, viewer: Viewer, key: (Text, Date)) -> Bool {
  plan = viewer.open_if_own(after.plans.get(key)) else return false
  booked = bookings_for(after, viewer, key.1) else return false
  plan_check.is_right(plan, booked)
}

// Whether the day's plan has each booking with the crew and times, or the reason, that it had.
fn keeps_history(before: State, after: State, viewer: Viewer, key: (Text, Date)) -> Bool {
  plan = viewer.open_if_own(after.plans.get(key)) else return false
  was = viewer.open_if_own(before.plans.get(key)) else return false
  booked = bookings_for(after, viewer, key.1) else return false
  plan_check.is_tidied(plan, was, booked.jobs)
}

// Returns none if a job's building is gone, and then no plan is right.
fn bookings_for(after: State, viewer: Viewer, date: Date) -> BookedDay? {
  booked_day.read_rows(after, viewer, date) catch _ { none }
}

fn guard_quotas(before: State, after: State, viewer: Viewer, edit tx: Tx) {
  day_has_room = after.jobs.all_changes(before.jobs, (key, _, row) => {
    job = viewer.open_if_own(row) else return true
    after.jobs.count_by(it => it.day, (key.0, job.date)) <= 10_000
  })

  tx.guard_rule(
    "a day has at most 10,000 jobs",
    day_has_room,
    message: "A day can have at most 10,000 jobs.",
  )
  tx.guard_rule(
    "a company has at most 200,000 jobs",
    after.jobs.count_under(tx.user_id) <= 200_000,
    message: "A company can have at most 200,000 jobs. Delete some that are past.",
  )
  tx.guard_rule(
    "a company has at most 2,000 days that have jobs or are sent",
    after.days.count_under(tx.user_id) <= 2_000,
    message: "A company can have jobs on at most 2,000 days. Delete some that are past.",
  )
  tx.guard_rule(
    "a company has at most 1,000 crews",
    after.crews.count_under(tx.user_id) <= 1_000,
    message: "A company can have at most 1,000 crews.",
  )

  few_days_off = after.crews.all_changes(before.crews, (_, _, row) => {
    crew = viewer.open_if_own(row) else return true
    crew.days_off.size <= 400
  })

  tx.guard_rule(
    "a crew has at most 400 days off",
    few_days_off,
    message: "A crew can have at most 400 days off. Take back some that are past.",
  )
  tx.guard_rule(
    "a company has at most 10,000 buildings",
    after.buildings.count_under(tx.user_id) <= 10_000,
    message: "A company can have at most 10,000 buildings.",
  )
}
