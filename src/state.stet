// The stored data. guards.stet has the rules that every change to it has to keep.
import time { Date }
import server/private_rows { Private }
import server/saved_state { Tx }
import server/store
import ./clock { Shift, Window }
import ./day_status { Day }
import ./day_upkeep
import ./guards
import ./place { Location, Speed }
import ./plan { Plan }
import ./record { Record }
import ./route { DryingMinutes, WorkMinutes }

pub type Name = Text where not it.is_blank() and it.size <= 200, "must have 1 to 200 bytes of text"

pub data Settings { drying_minutes: DryingMinutes = 30, speed_kmh: Speed = 30 }

// `days_off` has each date once, from the earliest.
pub data Crew { name: Name, depot: Location, shift: Shift, days_off: List<Date> = [] }

pub data Building { name: Name, location: Location }

pub type Label = Text where it.size <= 200
pub type Level = Int where -1_000 <= it <= 1_000

// A job as it was booked. `move_id` is an id that was made when it was last moved to another date.
pub data Booking {
  label: Label,
  date: Date,
  building: Text,
  floor: Level,
  window: Window,
  duration_minutes: WorkMinutes,
  move_id: Text? = none,
}

// Ids rise with time, so this sorts a day's jobs in the order that they were booked for that day.
pub fn Booking.rank(self, id: Str) -> Text { @move_id else Text(id) }

pub data JobIndexes { day: store.Index<(Text, Date)>, building: store.Index<(Text, Text)> }

pub JobIndexes is store.Indexes<(Text, Text), Private<Booking>> {
  fn add_keys(edit self, key: (Text, Text), job: Private<Booking>) {
    @day.add((key.0, job.read_for_index(@day).date))
    @building.add((key.0, job.read_for_index(@building).building))
  }
}

// Every key begins with the id of a company's account. Code can only look inside a `Private` row
// through access.stet.
pub type State {
  pub settings: store.Table<Text, Private<Settings>> = store.Table(),
  pub crews: store.Table<(Text, Text), Private<Crew>> = store.Table(),
  pub buildings: store.Table<(Text, Text), Private<Building>> = store.Table(),
  pub jobs: store.Table<(Text, Text), Private<Booking>, store.InMemory, JobIndexes> = store.Table(),
  pub plans: store.Table<(Text, Date), Private<Plan>> = store.Table(),
  pub records: store.Table<(Text, Date), Private<Record>> = store.Table(),

  // These hold only counters. A company's revision rises with each change to any of its days.
  pub days: store.Table<(Text, Date), Day> = store.Table(),
  pub revisions: store.Table<Text, Int> = store.Table(),
}

pub State is store.Tables

pub const database = saved_state.Database<State>.new()

pub fn State.has_jobs_on(self, day: (Text, Date)) -> Bool { @jobs.count_by(it => it.day, day) > 0 }

pub fn State.remove_jobs_on(edit self, company: Str, date: Date) {
  for key in @jobs.all_with_key(it => it.day, (company, date)).keys() { @jobs.remove(key) }
}

// Deletes some rows of a company that has closed its account, and returns whether there may be
// more. The library calls it as that company.
pub fn State.remove_company(edit self, edit tx: Tx, _company: Str) -> Bool {
  // A new table won't compile until it's listed here.
  State {
    settings: _,
    crews: _,
    buildings: _,
    jobs: _,
    plans: _,
    records: _,
    days: _,
    revisions: _,
  } = self

  company = tx.user_id

  // A day and its plan go once it has no jobs and no record.
  if @days.all().under(company).limit(1).keys() is [(_, date)] {
    @remove_jobs_on(company, date)
    @records.remove((company, date))
    return true
  }

  @revisions.remove(company)
  @settings.remove(company)
  _ = @crews.remove_range(:under(company))
  _ = @buildings.remove_range(:under(company))
  false
}

pub State is saved_state.Stored {
  keeps_members = true
  keeps_jobs = true

  fn add_to_change(before: State, edit after: State, edit tx: Tx) {
    day_upkeep.update_days(before, edit after, edit tx)
  }

  fn rules(before: State, after: State, edit tx: Tx) { guards.guard_change(before, after, edit tx) }
}
