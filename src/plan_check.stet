// Tests a plan against a day's bookings, without the planner. The rule on saved plans uses this, so
// it also stops a plan that was right for some other day, or for this one before it changed.
import ./booked_day { BookedCrew, BookedDay }
import ./clock { ClockTime }
import ./place { travel_minutes }
import ./plan {
  CrewDay, Plan, PlanJob, accounts_for_travel, is_on_time, is_plan_for, keeps_rules,
  lets_floors_dry, listed_jobs,
}
import ./planner { Reason }

pub fn is_right(plan: Plan, booked: BookedDay) -> Bool {
  claim if result { is_plan_for(plan, booked) }

  if plan.crews.size != booked.crews.size { return false }
  for i, crew in booked.crews {
    day = plan.crews[i]
    if day.id != crew.id or day.name != crew.name or day.shift != crew.shift { return false }
    if day.off != crew.is_off or (crew.is_off and not day.stops.is_empty()) { return false }
    if not has_right_times(day, crew, booked) { return false }
    if not has_dry_floors(day, booked.settings.drying_minutes) { return false }
  }

  var jobs =
    plan.crews.flat_map(day => day.stops.map(stop => stop.job)) + plan.unplaced.map(it => it.job)
  jobs.sort_by(job => job.id[..])
  jobs == booked.jobs.sorted_by(job => job.id[..])
}

fn has_right_times(day: CrewDay, crew: BookedCrew, booked: BookedDay) -> Bool {
  claim if result {
    is_on_time(day) and accounts_for_travel(day, crew.depot, booked)
  }

  var here = crew.depot, free_at = day.shift.from.minute
  for at, stop in day.stops {
    invariant if at == 0 {
      here == crew.depot and free_at == day.shift.from.minute
    } else {
      booked.travel_points.get(day.stops[at - 1].job.building) == here
        and free_at == day.stops[at - 1].end.minute
    }

    (job, start, end) = (stop.job, stop.start.minute, stop.end.minute)
    there = booked.travel_points.get(job.building) else return false
    is_reached = stop.travel_minutes == travel_minutes(here, there, booked.settings.speed_kmh)
      and stop.wait_minutes >= 0
      and stop.wait_minutes == start - free_at - stop.travel_minutes
    is_in_time = job.window.from.minute <= start <= job.window.to.minute
      and end - start == job.duration_minutes
      and day.shift.from.minute <= start
      and end <= day.shift.to.minute
    if not (is_reached and is_in_time) { return false }
    here = there
    free_at = end
  }

  true
}

fn has_dry_floors(day: CrewDay, drying_minutes: Int) -> Bool {
  claim if result { lets_floors_dry(day, drying_minutes) }

  var mopped_at = Map<(Text, Int), Int>()
  for at, stop in day.stops {
    invariant every i in 0..at {
      mopped_at.get((day.stops[i].job.building, day.stops[i].job.floor)) is some(mopped)
        and day.stops[i].end.minute <= mopped
    }

    floor = (stop.job.building, stop.job.floor)
    last = mopped_at.get(floor)
    if last is some(mopped) and stop.start.minute - mopped < drying_minutes { return false }
    mopped_at[floor] = max(last else 0, stop.end.minute)
  }

  true
}

// Whether the plan has each of `jobs` once, with the crew and times, or the reason, that `was` gave
// it. A building may have been renamed since.
pub fn is_tidied(plan: Plan, was: Plan, jobs: [PlanJob]) -> Bool {
  var unlisted = Map.of(jobs, job => (job.id, job))
  earlier = Map.of(outcomes(was), it => (it.job.id, it))
  for it in outcomes(plan) {
    booked = unlisted.swap_remove(it.job.id) else return false
    then = earlier.get(it.job.id) else return false
    if it.job != PlanJob { ..booked, building_name: then.job.building_name } { return false }
    if it != Outcome { ..then, job: PlanJob { ..then.job, label: booked.label } } { return false }
  }

  unlisted.is_empty()
}

type Fate = placed(crew: Text, start: ClockTime, end: ClockTime) | unplaced(Reason)
data Outcome { job: PlanJob, fate: Fate }

fn outcomes(plan: Plan) -> List<Outcome> {
  plan.crews.flat_map(day => day.stops.map(it => Outcome {
    job: it.job,
    fate: :placed(day.id, it.start, it.end),
  })) + plan.unplaced.map(it => Outcome { job: it.job, fate: :unplaced(it.reason) })
}
