// The stored data, and the rules that it follows.
import time { Date }
import server/private_rows { Private, Reader }
import server/saved_state { Tx }
import server/store
import ./access { Viewer }
import ./booked_day
import ./changed_rows
import ./clock { Shift, Window }
import ./day_status { Day }
import ./day_upkeep
import ./place { Location, Speed }
import ./plan { Plan }
import ./plan_check
import ./record { Record }
import ./route { DryingMinutes, WorkMinutes }

pub type Name = Text where not it.is_blank() and it.size <= 200, "must have 1 to 200 bytes of text"

pub data Settings { drying_minutes: DryingMinutes = 30, speed_kmh: Speed = 30 }

// `days_off` has each date once, from the earliest.
pub data Crew { name: Name, depot: Location, shift: Shift, days_off: List<Date> = [] }

pub data Building { name: Name, location: Location }

pub type Label = Text where it.size <= 200
pub type Level = Int where -1_000 <= it <= 1_000

// A job as it was booked. `move_id` is an id that was made when it was last moved to another date.
pub data Booking {
  label: Label,
  date: Date,
  building: Text,
  floor: Level,
  window: Window,
  duration_minutes: WorkMinutes,
  move_id: Text? = none,
}

// Ids rise with time, so this sorts a day's jobs in the order that they were booked for that day.
pub fn Booking.rank(self, id: Str) -> Text { @move_id else Text(id) }

pub data JobIndexes { day: store.Index<(Text, Date)>, building: store.Index<(Text, Text)> }

pub JobIndexes is store.Indexes<(Text, Text), Private<Booking>> {
  fn add_keys(edit self, key: (Text, Text), job: Private<Booking>) {
    @day.add((key.0, job.read_for_index(@day).date))
    @building.add((key.0, job.read_for_index(@building).building))
  }
}

// Every key begins with the id of a company's account. Code can only look inside a `Private` row
// through access.stet.
pub type State {
  pub settings: store.Table<Text, Private<Settings>> = store.Table(),
  pub crews: store.Table<(Text, Text), Private<Crew>> = store.Table(),
  pub buildings: store.Table<(Text, Text), Private<Building>> = store.Table(),
  pub jobs: store.Table<(Text, Text), Private<Booking>, store.InMemory, JobIndexes> = store.Table(),
  pub plans: store.Table<(Text, Date), Private<Plan>> = store.Table(),
  pub records: store.Table<(Text, Date), Private<Record>> = store.Table(),

  // These hold only counters. A company's revision rises with each change to any of its days.
  pub days: store.Table<(Text, Date), Day> = store.Table(),
  pub revisions: store.Table<Text, Int> = store.Table(),
}

pub State is store.Tables

pub const database = saved_state.Database<State>.new()

pub fn State.has_jobs_on(self, day: (Text, Date)) -> Bool { @jobs.count_by(it => it.day, day) > 0 }

pub fn State.remove_jobs_on(edit self, company: Str, date: Date) {
  for key in @jobs.all_with_key(it => it.day, (company, date)).keys() { @jobs.remove(key) }
}

// Deletes some rows of a company that has closed its account, and returns whether there may be
// more. The library calls it as that company.
pub fn State.remove_company(edit self, edit tx: Tx, _company: Str) -> Bool {
  // A new table won't compile until it's listed here.
  State {
    settings: _,
    crews: _,
    buildings: _,
    jobs: _,
    plans: _,
    records: _,
    days: _,
    revisions: _,
  } = self

  company = tx.user_id

  // A day and its plan go once it has no jobs and no record.
  if @days.all().under(company).limit(1).keys() is [(_, date)] {
    @remove_jobs_on(company, date)
    @records.remove((company, date))
    return true
  }

  @revisions.remove(company)
  @settings.remove(company)
  _ = @crews.remove_range(:under(company))
  _ = @buildings.remove_range(:under(company))
  false
}

pub State is saved_state.Stored {
  keeps_members = true
  keeps_jobs = true

  fn add_to_change(before: State, edit after: State, edit tx: Tx) {
    day_upkeep.update_days(before, edit after, edit tx)
  }

  // This runs after every change. If a rule is broken, nothing is saved.
  fn rules(before: State, after: State, edit tx: Tx) {
    guard_ownership(before, after, edit tx)
    reader = private_rows.read_as(tx.user_id)
    guard_references(before, after, reader, edit tx)
    guard_plans(before, after, reader, edit tx)
    guard_quotas(before, after, reader, edit tx)
  }
}

fn guard_ownership(before: State, after: State, edit tx: Tx) {
  // A new table won't compile until it's listed here.
  State { settings, crews, buildings, jobs, plans, records, days, revisions } = after
  me = tx.user_id
  only_own_rows = settings.all_changes(before.settings, (key, _, row) => is_own(me, key, row))
    and crews.all_changes(before.crews, (key, _, row) => is_own(me, key.0, row))
    and buildings.all_changes(before.buildings, (key, _, row) => is_own(me, key.0, row))
    and jobs.all_changes(before.jobs, (key, _, row) => is_own(me, key.0, row))
    and plans.all_changes(before.plans, (key, _, row) => is_own(me, key.0, row))
    and records.all_changes(before.records, (key, _, row) => is_own(me, key.0, row))
    and days.all_changes(before.days, (key, _, _) => key.0 == me)
    and revisions.all_changes(before.revisions, (key, _, _) => key == me)
  tx.guard_rule("a company changes only its own rows", only_own_rows)
}

// Whether a changed row is filed under `company`, and can be read by nobody else.
fn is_own<T>(company: Str, filed_under: Str, row: Private<T>?) -> Bool {
  filed_under == company and (row is none or row?.owner == company)
}

fn guard_references(before: State, after: State, reader: Reader, edit tx: Tx) {
  building_exists = after.jobs.all_changes(before.jobs, (key, _, row) => {
    job = row?.read(reader) else return true
    after.buildings.has((key.0, job.building))
  })

  tx.guard_rule("a job is in one of its company's buildings", building_exists)

  no_jobs_left = after.buildings.all_changes(before.buildings, (key, _, row) => {
    row is not none or after.jobs.count_by(it => it.building, key) == 0
  })

  tx.guard_rule(
    "a building that has jobs isn't deleted",
    no_jobs_left,
    message: "Jobs are booked in this building. Cancel or move them first.",
  )
}

fn guard_plans(before: State, after: State, reader: Reader, edit tx: Tx) {
  // A rebuild changes both rows of a day, and the largest takes a while to test.
  var keys = Set<(Text, Date)>()
  changed_rows.for_each(before.days, after.days, (key, _, _) => keys.add(key))

  viewer = access.writer_for(tx)
  are_honest = keys.all(key => is_honest(before, after, reader, viewer, key, tx.now))
    and after.plans.all_changes(
      before.plans,
      (key, _, _) => keys.has(key) or is_honest(before, after, reader, viewer, key, tx.now),
    )
  tx.guard_rule("a plan that's ready is right for its day's bookings", are_honest)
}

// Whether the day is out of date, or else its plan keeps the spec's rules for the rows as they are.
// One that was history keeps the crews and times that it had.
fn is_honest(
  before: State,
  state: State,
  reader: Reader,
  viewer: Viewer,
  key: (Text, Date),
  now: Moment,
) -> Bool {
  if state.days.get(key) is some(day) and not day.is_ready() { return true }

  stored = state.plans.get(key) else return not state.has_jobs_on(key)
  plan = stored.read(reader) else return false

  // This fails if a job's building is gone, and then no plan is right.
  booked = booked_day.read_rows(state, viewer, key.1) catch _ { return false }
  if not day_status.is_history(before, key, now) { return plan_check.is_right(plan, booked) }

  earlier = before.plans.get(key) else return false
  plan_check.is_tidied(plan, earlier.read(reader) else return false, booked.jobs)
}

fn guard_quotas(before: State, after: State, reader: Reader, edit tx: Tx) {
  day_has_room = after.jobs.all_changes(before.jobs, (key, _, row) => {
    job = row?.read(reader) else return true
    after.jobs.count_by(it => it.day, (key.0, job.date)) <= 10_000
  })

  tx.guard_rule(
    "a day has at most 10,000 jobs",
    day_has_room,
    message: "A day can have at most 10,000 jobs.",
  )
  tx.guard_rule(
    "a company has at most 200,000 jobs",
    after.jobs.count_under(tx.user_id) <= 200_000,
    message: "A company can have at most 200,000 jobs. Delete some that are past.",
  )
  tx.guard_rule(
    "a company has jobs on at most 2,000 days",
    after.days.count_under(tx.user_id) <= 2_000,
    message: "A company can have jobs on at most 2,000 days. Delete some that are past.",
  )
  tx.guard_rule(
    "a company has at most 1,000 crews",
    after.crews.count_under(tx.user_id) <= 1_000,
    message: "A company can have at most 1,000 crews.",
  )

  few_days_off = after.crews.all_changes(before.crews, (_, _, row) => {
    crew = row?.read(reader) else return true
    crew.days_off.size <= 400
  })

  tx.guard_rule(
    "a crew has at most 400 days off",
    few_days_off,
    message: "A crew can have at most 400 days off. Take back some that are past.",
  )
  tx.guard_rule(
    "a company has at most 10,000 buildings",
    after.buildings.count_under(tx.user_id) <= 10_000,
    message: "A company can have at most 10,000 buildings.",
  )
}
