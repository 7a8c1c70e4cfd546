import server/private_rows { Private }
import ./clock { ClockTime, Shift, Window }
import ./day_status
import ./place { Location }
import ./record { Record }
import ./state { Booking, Building, Settings }

const here = Location { latitude: 0.0, longitude: 0.0 }
const noon = ClockTime { minute: 720 }

fn march(day: time.Day) -> Date { Date { year: 2027, month: 3, day } }

fn put_job(edit state: State, id: Str, day: time.Day) {
  window = Window { from: noon, to: noon }
  job = Booking {
    label: "",
    date: march(day),
    building: "a",
    floor: 1,
    window,
    duration_minutes: 5,
  }

  state.jobs.put(("ann", id), Private("ann", job))
}

fn put_building(edit state: State, id: Str, name: Str) {
  state.buildings.put(("ann", id), Private("ann", Building { name, location: here }))
}

fn put_crew(edit state: State, id: Str, days_off: [time.Day] = [], name: Str = "Day") {
  shift = Shift { from: ClockTime { minute: 0 }, to: noon }
  crew = Crew { name, depot: here, shift, days_off: days_off.map(day => march(day)) }
  state.crews.put(("ann", id), Private("ann", crew))
}

// Ann has plans for the 8th to the 11th, and makes an edit on the 10th. Returns the days of the
// month that are then out of date.
fn stale_after(make_edit: fn(edit State)) -> List<Int> {
  var before = State {}
  put_building(edit before, "a", "Mill")
  put_job(edit before, "second", 10)
  put_crew(edit before, "away", [8, 11])
  before.revisions.put("ann", 1)
  for day in 8..=11 {
    put_job(edit before, "{day}", day)
    before.days.put(("ann", march(day)), day_status.Day { revision: 1, planned: 1 })
  }

  var after = copy before, tx = saved_state.fake_tx("ann", march(10).start_of_day())
  make_edit(edit after)
  update_days(before, edit after, edit tx)
  after.days.all()
    .to_list()
    .filter(((_, day)) => not day.is_ready())
    .map(((key, _)) => Int(key.1.day))
}

test "a job puts its own day out of date, even if that's past" {
  expect stale_after(state => put_job(edit state, "new", 8)) == [8]
  expect stale_after(state => put_job(edit state, "new", 20)) == [20]
}

test "a job that leaves a day puts it out of date" {
  expect stale_after(state => put_job(edit state, "second", 11)) == [10, 11]
  expect stale_after(state => state.jobs.remove(("ann", "second"))) == [10]
}

test "a crew, a building or the settings put every day from yesterday out of date" {
  expect stale_after(state => put_crew(edit state, "a")) == [9, 10, 11]
  expect stale_after(state => put_crew(edit state, "away", [8, 11], "Night")) == [9, 10, 11]
  expect stale_after(state => state.crews.remove(("ann", "away"))) == [9, 10, 11]
  expect stale_after(state => put_building(edit state, "a", "Old Mill")) == [9, 10, 11]
  expect stale_after(state => state.settings.put("ann", Private("ann", Settings {}))) == [9, 10, 11]
}

test "a day off puts only its own date out of date, if that has jobs and isn't over" {
  expect stale_after(state => put_crew(edit state, "away", [8, 9, 11])) == [9]
  expect stale_after(state => put_crew(edit state, "away", [8])) == [11]
  expect stale_after(state => put_crew(edit state, "away", [8, 11, 20])) == []
  expect stale_after(state => put_crew(edit state, "away", [11])) == []
}

test "a new building, or a job that's saved as it was, changes no plan" {
  expect stale_after(state => put_building(edit state, "b", "Barn")) == []
  expect stale_after(state => put_job(edit state, "10", 10)) == []
}

test "an older day that's being rebuilt is rebuilt again if its settings or days off change" {
  var before = State {}
  put_crew(edit before, "away", [1])
  put_building(edit before, "a", "Mill")
  put_job(edit before, "old", 1)
  before.revisions.put("ann", 2)
  before.days.put(("ann", march(1)), day_status.Day { revision: 2, planned: 1 })

  var after = copy before, tx = saved_state.fake_tx("ann", march(10).start_of_day())
  match each("settings", "day off") {
    "settings" => after.settings.put("ann", Private("ann", Settings {}))
    else => put_crew(edit after, "away", [])
  }

  update_days(before, edit after, edit tx)
  expect after.days.get(("ann", march(1))) == day_status.Day { revision: 3, planned: 1 }
}

// Returns what becomes of a ready day on the 10th, when the 8th is over and the 9th isn't.
fn fate(day: time.Day, events: [Event], has_jobs: Bool = true, is_sent: Bool = false) -> Fate {
  var state = State {}
  key = (Text("ann"), march(day))
  state.days.put(key, Day { revision: 1, planned: 1 })
  if has_jobs { put_job(edit state, "a", day) }
  if is_sent {
    state.records.put(key, Private("ann", Record { id: "", stops: [] }))
  }

  fate_of(state, key, events, march(10).start_of_day())
}

test "only a day that's over is tidied, and only for a new label or a job that's gone" {
  tidying = each(Event.job_gone("b"), Event.job_relabelled("a", "Hall"))
  expect fate(8, [tidying]) == :tidied and fate(9, [tidying]) == :rebuilt
  expect fate(8, [tidying, each(Event.job_booked, Event.job_edited)]) == :rebuilt
}

test "sending a day rebuilds nothing, but withdrawing it does" {
  expect fate(9, [:sent], is_sent: true) == :left_alone and fate(9, [:withdrawn]) == :rebuilt
}

test "a day with no jobs stays only while there are crews to tell" {
  expect fate(9, [:job_gone("a")], has_jobs: false, is_sent: true) == :emptied
  expect fate(9, [:job_gone("a")], has_jobs: false) == :removed
  expect fate(8, [:job_gone("a")], has_jobs: false, is_sent: true) == :removed
  expect fate(9, [:sent], has_jobs: false, is_sent: true) == :removed
  expect fate(8, [:setup_changed], has_jobs: false, is_sent: true) == :left_alone
}
