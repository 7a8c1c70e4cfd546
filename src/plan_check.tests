import random
import ./clock { ClockTime, Minute, Shift, Window }
import ./place { Point }
import ./plan { PlanJob, UnplacedJob, prepare }
import ./state { Settings }

fn at(minute: Minute) -> ClockTime { ClockTime { minute } }

fn job(number: Int, building: Str, floor: Int, from: Minute, to: Minute) -> PlanJob {
  PlanJob {
    id: number.zero_pad(2),
    label: "",
    building,
    building_name: building,
    floor,
    window: Window { from: at(from), to: at(to) },
    duration_minutes: 10,
  }
}

// The mill and the barn are side by side, 5 minutes from the depot, and the shed is at the depot.
fn booked_day(jobs: [PlanJob], shift_ends: Minute = 200, drying_minutes: u8 = 30) -> BookedDay {
  (depot, farm) = (Point { x: 0, y: 0, z: 0 }, Point { x: 5_000, y: 0, z: 0 })
  BookedDay {
    settings: Settings { drying_minutes, speed_kmh: 60 },
    crews: [
      BookedCrew { id: "a", name: "Day", depot, shift: Shift { from: at(0), to: at(shift_ends) } },
    ],
    jobs,
    travel_points: Map.of_pairs([("mill", farm), ("barn", farm), ("shed", depot)]),
  }
}

fn plan_for(booked: BookedDay) -> Plan {
  prepared = prepare(booked)
  var planner = copy prepared.planner
  planner.advance(booked.jobs.size)
  prepared.describe(planner)
}

// These start at 10, 20 and 50, and the last has no place.
const sample_jobs: List<PlanJob> = [
  job(0, "mill", 1, 10, 10),
  job(1, "barn", 1, 20, 30),
  job(2, "mill", 1, 0, 60),
  job(3, "shed", 1, 300, 300),
]

// Returns whether the plan is still right after this edit.
fn survives(make_edit: fn(edit Plan)) -> Bool {
  var plan = plan_for(booked_day(sample_jobs))
  expect plan.crews[0].stops.map(stop => Int(stop.start.minute)) == [10, 20, 50]
  make_edit(edit plan)
  is_right(plan, booked_day(sample_jobs))
}

// Moves the last stop, and keeps its times adding up.
fn move_last(edit plan: Plan, start: Minute) {
  edit stop = plan.crews[0].stops[2]
  stop.wait_minutes += start - stop.start.minute
  stop.start = at(start)
  stop.end = at(start + 10)
}

test "a job stays inside its window and off a wet floor, even with another job between" {
  start = each(49, 50, 60, 61)
  expect survives(plan => move_last(edit plan, start)) == (50 <= start <= 60)
}

test "a job is over by the end of the shift" {
  shift_ends = each(59, 60)
  var plan = plan_for(booked_day(sample_jobs))
  plan.crews[0].shift.to = at(shift_ends)
  expect is_right(plan, booked_day(sample_jobs, shift_ends)) == (shift_ends == 60)
}

test "a plan's times add up" {
  expect not survives(plan => plan.crews[0].stops[2].end = at(59))
  expect not survives(plan => plan.crews[0].stops[2].wait_minutes += 1)
  expect not survives(plan => {
    plan.crews[0].stops[0].travel_minutes -= 1
    plan.crews[0].stops[0].wait_minutes += 1
  })
}

test "a plan has its crews and jobs once each, as they were booked" {
  expect not survives(plan => plan.unplaced.clear())
  expect not survives(plan => plan.unplaced.push(UnplacedJob {
    job: sample_jobs[0],
    reason: :crews_busy,
  }))

  expect not survives(plan => plan.crews[0].stops[2].job.floor = 2)
  expect not survives(plan => plan.crews[0].stops[2].job.window.to = at(70))
  expect not survives(plan => plan.crews[0].shift.to = at(300))
  expect not survives(plan => plan.crews[0].name = "Night")
}

test "a plan says who is off, and gives them no job" {
  var booked = booked_day(sample_jobs)
  var working = plan_for(booked)
  booked.crews[0].is_off = true
  var resting = plan_for(booked)
  expect is_right(resting, booked) and not is_right(resting, booked_day(sample_jobs))

  working.crews[0].off = true
  resting.crews[0].off = false
  expect not is_right(working, booked) and not is_right(resting, booked)
}

// A check that refused a good plan would leave its day out of date for ever.
test "every plan that the planner makes is accepted" (seed: u64) {
  var rng = random.new(seed)
  random_jobs = List.filled_by(rng.below(20), number => {
    (building, from) = (["mill", "barn", "shed"][rng.below(3)], rng.below(100))
    job(number, building, rng.below(2), from, from + rng.below(100))
  })

  booked = booked_day(random_jobs, 1 + rng.below(200), u8(rng.below(3) * 15))
  expect is_right(plan_for(booked), booked)
}
