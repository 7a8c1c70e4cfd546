// These tests break each guard on purpose. The routes never do, so nothing else would
// notice if one were weakened or removed. `run_rules` runs day_upkeep.stet first, as a change does.
import ./clock { ClockTime, Shift, Window }
import ./day_status { Day }
import ./place { Location }
import ./plan { CrewDay, Plan, PlanJob, PlanStop, UnplacedJob }
import ./record { Record }
import ./route { DryingMinutes }
import ./state { Booking, Building, Crew, Settings }

const here = Location { latitude: 0.0, longitude: 0.0 }
const mill = Building { name: "Mill", location: here }
const shift = Shift { from: ClockTime { minute: 480 }, to: ClockTime { minute: 960 } }

fn add_building(edit state: State, company: Str, number: Int) {
  state.buildings.put((company, "{number}"), Private(company, mill))
}

fn add_crew(edit state: State, company: Str, number: Int) {
  state.crews.put((company, "{number}"), Private(company, Crew { name: "Day", depot: here, shift }))
}

// Scenes begin on the first of this month too.
fn march(day: time.Day) -> Date { Date { year: 2027, month: 3, day } }

fn add_job(edit state: State, company: Str, number: Int, day: time.Day = 2, building: Str = "0") {
  window = Window { from: shift.from, to: shift.to }
  job = Booking { label: "", date: march(day), building, floor: 1, window, duration_minutes: 60 }
  state.jobs.put((company, "{number}"), Private(company, job))
}

// Gives Ann a day that's waiting for its first plan.
fn add_day(edit state: State, number: Int) {
  date = march(2).plus_days(number) else panic("that's a date")
  state.days.put(("ann", date), Day { revision: 1, planned: 0 })
}

fn add_record(edit state: State, owner: Str) {
  state.records.put(("ann", march(2)), Private(owner, Record { id: "0", stops: [] }))
}

fn set_up(edit state: State, company: Str) {
  state.settings.put(company, Private(company, Settings {}))
  add_crew(edit state, company, 0)
  add_building(edit state, company, 0)
  add_job(edit state, company, 0)
}

// Returns whether the rules let `company` make this edit, once Ann is set up.
fn is_allowed(company: Str, make_edit: fn(edit State)) -> Bool {
  var before = State {}
  set_up(edit before, "ann")
  var after = copy before, tx = saved_state.fake_tx(company, Moment.epoch())
  make_edit(edit after)
  saved_state.run_rules(before, after, edit tx)
  tx.broken_rule is none
}

test "a company changes only its own rows" {
  company = each("ann", "bo")
  is_ann = company == "ann"
  expect is_allowed(company, state => state.settings.remove("ann")) == is_ann
  expect is_allowed(company, state => add_crew(edit state, "ann", 1)) == is_ann
  expect is_allowed(company, state => add_building(edit state, "ann", 1)) == is_ann
  expect is_allowed(company, state => add_job(edit state, "ann", 1)) == is_ann
  expect is_allowed(company, state => state.revisions.put("ann", 9)) == is_ann
  expect is_allowed(company, state => add_day(edit state, 0)) == is_ann
  expect is_allowed(company, state => add_record(edit state, "ann")) == is_ann
  expect not is_allowed("ann", state => add_record(edit state, "bo"))
  expect not is_allowed("bo", state => state.buildings.remove(("ann", "0")))
  expect not is_allowed("bo", state => state.buildings.insert(("bo", "1"), Private("ann", mill)))
}

test "a job's building exists" {
  expect not is_allowed("ann", state => add_job(edit state, "ann", 1, building: "1"))
  expect not is_allowed("ann", state => state.buildings.remove(("ann", "0")))
}

fn plan_job(id: Str) -> PlanJob {
  PlanJob {
    id,
    label: "",
    building: "0",
    building_name: "Mill",
    floor: 1,
    window: Window { from: shift.from, to: shift.to },
    duration_minutes: 60,
  }
}

// Saves a plan for Ann's day, which is then ready. Her crew does the `placed` jobs, an hour apart.
fn add_plan(edit state: State, ids: [Str], owner: Str = "ann", placed: [Str] = []) {
  stops = List.filled_by(placed.size, i => PlanStop {
    job: plan_job(placed[i]),
    start: ClockTime { minute: 480 + 120 * i },
    end: ClockTime { minute: 540 + 120 * i },
    travel_minutes: 0,
    wait_minutes: if i == 0 { 0 } else { 60 },
  })

  crew = CrewDay { id: "0", name: "Day", shift, stops, travel_home_minutes: 0 }
  unplaced = ids.map(id => UnplacedJob { job: plan_job(id), reason: :crews_busy })
  state.plans.put(("ann", march(2)), Private(owner, Plan { crews: [crew], unplaced }))
  state.days.put(("ann", march(2)), Day { revision: 1, planned: 1 })
}

test "a plan that's ready has each of its day's jobs once" {
  expect is_allowed("ann", state => add_plan(edit state, ["0"]))
  expect not is_allowed("ann", state => add_plan(edit state, []))
  expect not is_allowed("ann", state => add_plan(edit state, ["0", "0"]))
  expect not is_allowed("ann", state => add_plan(edit state, ["1"]))
  expect not is_allowed("ann", state => add_plan(edit state, ["0"], owner: "bo"))
  expect not is_allowed("ann", state => {
    state.days.put(("ann", march(2)), Day { revision: 1, planned: 1 })
  })
}

// Returns whether a plan that places two of Ann's jobs can be saved as ready along with this edit.
fn plan_survives(make_edit: fn(edit State)) -> Bool {
  is_allowed("ann", state => {
    add_job(edit state, "ann", 1)
    add_plan(edit state, [], placed: ["0", "1"])
    make_edit(edit state)
  })
}

fn set_drying(edit state: State, drying_minutes: DryingMinutes) {
  state.settings.put("ann", Private("ann", Settings { drying_minutes }))
}

fn set_days_off(edit state: State, days_off: [Date]) {
  state.crews.put(("ann", "0"), Private("ann", Crew { name: "Day", depot: here, shift, days_off }))
}

test "a plan that's ready gives no job to a crew on its day off" {
  expect plan_survives(state => set_days_off(edit state, [march(1), march(3)]))
  expect not plan_survives(state => set_days_off(edit state, [march(1), march(2)]))
}

test "a plan that's ready is right for the rows as they are" {
  expect plan_survives(state => set_drying(edit state, 60))
  expect not plan_survives(state => set_drying(edit state, 61))
  expect not plan_survives(state => add_job(edit state, "ann", 1, day: 3))
  expect not plan_survives(state => add_crew(edit state, "ann", 1))
  expect not plan_survives(state => {
    short_shift = Shift { ..shift, to: ClockTime { minute: 659 } }
    state.crews.put(("ann", "0"), Private("ann", Crew {
      name: "Day",
      depot: here,
      shift: short_shift,
    }))
  })

  expect not plan_survives(state => {
    moved = Building { ..mill, location: Location { latitude: 0.1, longitude: 0.0 } }
    state.buildings.put(("ann", "0"), Private("ann", moved))
  })
}

test "a ready day's plan can't be replaced by a wrong one" {
  var before = State {}, tx = saved_state.fake_tx("ann", Moment.epoch())
  set_up(edit before, "ann")
  add_plan(edit before, ["0"])
  var after = copy before
  after.plans.put(("ann", march(2)), Private("ann", Plan {}))
  saved_state.run_rules(before, after, edit tx)
  expect tx.broken_rule is not none
}

// Ann's crew did two jobs on a day that's over, and has been deleted. Returns whether she may
// cancel the first, and save the plan without it along with this edit.
fn past_plan_survives(make_edit: fn(edit State, edit Plan)) -> Bool {
  var before = State {}, tx = saved_state.fake_tx("ann", march(10).start_of_day())
  set_up(edit before, "ann")
  add_job(edit before, "ann", 1)
  add_plan(edit before, [], placed: ["0", "1"])
  before.crews.remove(("ann", "0"))

  var after = copy before
  var plan =
    copy access.writer_for(tx).open(before.plans.get(("ann", march(2))) else panic("it's saved"))
  after.jobs.remove(("ann", "0"))
  _ = plan.crews[0].stops.remove(0)
  make_edit(edit after, edit plan)
  after.plans.put(("ann", march(2)), Private("ann", plan))
  saved_state.run_rules(before, after, edit tx)
  tx.broken_rule is none
}

test "a past day's plan has each of its jobs once, with the crew and times that it had" {
  expect past_plan_survives((_, _) => {})
  expect not past_plan_survives((state, _) => add_job(edit state, "ann", 0))
  expect not past_plan_survives((_, plan) => plan.crews[0].stops[0].job.id = "2")
  expect not past_plan_survives((_, plan) => plan.crews.push(copy plan.crews[0]))
  expect not past_plan_survives((_, plan) => plan.crews[0].id = "1")
  expect not past_plan_survives((_, plan) => plan.crews[0].stops[0].start = shift.from)
  expect not past_plan_survives((_, plan) => plan.crews[0].stops[0].job.label = "Hall")
  expect not past_plan_survives((_, plan) => plan.crews[0].stops[0].job.floor = 2)
  expect not past_plan_survives((_, plan) => {
    plan = Plan { unplaced: [UnplacedJob { job: plan_job("1"), reason: :no_crews }] }
  })
}

test "a day has at most 10,000 jobs" {
  expect is_allowed("ann", state => for i in 1..10_000 { add_job(edit state, "ann", i) })
  expect not is_allowed("ann", state => for i in 1..10_001 { add_job(edit state, "ann", i) })
}

test "a company has at most 200,000 jobs" {
  set_time_limit(120s)
  count = each(200_000, 200_001)
  expect is_allowed("ann", state => for i in 1..count { add_job(edit state, "ann", i, 2 + i % 25) })
    == (count == 200_000)
}

test "a company has at most 2,000 days that have jobs or are sent" {
  expect is_allowed("ann", state => for i in 0..2_000 { add_day(edit state, i) })
  expect not is_allowed("ann", state => for i in 0..2_001 { add_day(edit state, i) })
}

test "a sent day with no jobs is one of the 2,000" {
  var before = State {}, tx = saved_state.fake_tx("ann", Moment.epoch())
  before.days.put(("ann", march(1)), Day { revision: 1, planned: 1 })
  before.records.put(("ann", march(1)), Private("ann", Record { id: "0", stops: [] }))
  var after = copy before
  others = each(1_999, 2_000)
  for i in 0..others { add_day(edit after, i) }
  saved_state.run_rules(before, after, edit tx)
  expect (tx.broken_rule is none) == (others == 1_999)
}

test "a company has at most 1,000 crews" {
  expect is_allowed("ann", state => for i in 1..1_000 { add_crew(edit state, "ann", i) })
  expect not is_allowed("ann", state => for i in 1..1_001 { add_crew(edit state, "ann", i) })
}

test "a company has at most 10,000 buildings" {
  expect is_allowed("ann", state => for i in 1..10_000 { add_building(edit state, "ann", i) })
  expect not is_allowed("ann", state => for i in 1..10_001 { add_building(edit state, "ann", i) })
}
