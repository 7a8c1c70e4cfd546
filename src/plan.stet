// A day's plan as dispatchers see it, and the way from a day's bookings to the planner and back.
// A plan has its own copy of everything that it shows, so later edits can't make it contradict
// itself.
part proofs/plan

import json { Json }
import ./booked_day { BookedCrew, BookedDay }
import ./clock { ClockTime, Shift, Window }
import ./keeping { Sent, still_fits }
import ./place { Location, Point, travel_minutes }
import ./planner { Planner, Reason }
import ./route { Floor, Route, Span, Step }
import ./steady { is_steady, is_steady_day, record_fits, unedited }

pub data PlanJob {
  id: Text,
  label: Text,
  building: Text,
  building_name: Text,
  floor: Int,
  window: Window,
  duration_minutes: Int,
}

// The crew travels and then waits, before `start`.
pub data PlanStop {
  job: PlanJob,
  start: ClockTime,
  end: ClockTime,
  travel_minutes: Int,
  wait_minutes: Int,
}

pub data CrewDay {
  id: Text,
  name: Text,
  shift: Shift,
  stops: List<PlanStop>,
  travel_home_minutes: Int,
  off: Bool = false,
}

pub data UnplacedJob { job: PlanJob, reason: Reason }

// `locations` says where each job's building was, by its id. Plans and records gained it in layout
// 5 of the stored data (saved/0005-*.saved), so it's empty in those that were saved before that.
pub data Plan {
  crews: List<CrewDay> = [],
  unplaced: List<UnplacedJob> = [],
  locations: Map<Text, Location> = Map(),
}

pub Plan is Json

spec fn is_same_floor(a: PlanJob, b: PlanJob) -> Bool {
  a.building == b.building and a.floor == b.floor
}

// Whether the planner has exactly this day's crews and jobs. Two jobs share a floor for it just
// when they do for the dispatcher.
spec fn is_for(planner: Planner, booked: BookedDay) -> Bool {
  planner.routes.size == booked.crews.size
    and planner.jobs.size == booked.jobs.size
    and (every i, crew in booked.crews { is_same_crew(planner.routes[i].crew, crew, booked) })
    and (every i, job in booked.jobs { is_same_job(planner.jobs[i], job, booked) })
    and every i, a in booked.jobs {
      every j, b in booked.jobs {
        (planner.jobs[i].floor == planner.jobs[j].floor) == is_same_floor(a, b)
      }
    }
}

spec fn is_same_crew(given: route.Crew, crew: BookedCrew, booked: BookedDay) -> Bool {
  given.depot == crew.depot
    and given.shift.from == crew.shift.from.minute
    and given.shift.to == crew.shift.to.minute
    and given.speed == booked.settings.speed_kmh
    and given.drying == booked.settings.drying_minutes
    and given.is_off == crew.is_off
}

spec fn is_as_booked(given: route.Job, job: PlanJob, booked: BookedDay) -> Bool {
  booked.travel_points.get(job.building) == given.point
    and given.window.from == job.window.from.minute
    and given.window.to == job.window.to.minute
    and given.minutes == job.duration_minutes
}

// The same, once the job has its step.
spec fn is_same_job(given: route.Job, job: PlanJob, booked: BookedDay) -> Bool {
  booked.travel_points.get(job.building) == given.point
    and (given.step is :unsent) == not booked.sent.has(job.id)
    and given.window.from == earliest_start(job, given.step, booked)
    and given.window.to == job.window.to.minute
    and given.minutes == job.duration_minutes
}

// Only a kept job is bound by its recorded start.
spec fn earliest_start(job: PlanJob, step: Step, booked: BookedDay) -> Int {
  sent = booked.sent.get(job.id) else return job.window.from.minute
  if step is :kept {
    max(job.window.from.minute, sent.start.minute)
  } else {
    job.window.from.minute
  }
}

// A day's bookings, and a planner for them that has placed only the kept jobs.
pub type Prepared { pub readonly booked: BookedDay, pub readonly planner: Planner }
  claim is_for(@planner, @booked) and @planner.done == 0
  claim every i, job in @booked.jobs { @planner.sent.get(i) == sent_job(job, @booked) }
  claim if record_fits(@booked) {
    every i, job in @booked.jobs {
      unedited(job, @booked) is none or @planner.jobs.get(i)?.step == :kept
    }
  }

pub fn prepare(take booked: BookedDay) -> Prepared {
  claim identical(result.booked, old booked)

  crews = booked.crews.map(crew => route.Crew {
    depot: crew.depot,
    shift: Span { from: crew.shift.from.minute, to: crew.shift.to.minute },
    speed: booked.settings.speed_kmh,
    drying: booked.settings.drying_minutes,
    is_off: crew.is_off,
  })

  var jobs = List<route.Job>(), building_numbers = Map<Text, Size>()
  for number, job in booked.jobs {
    invariant jobs.size == number and planner.is_numbered(jobs)
    invariant every i, it in jobs { is_as_booked(it, booked.jobs[i], booked) }
    invariant every i, it in jobs {
      building_numbers.get(booked.jobs[i].building) == it.floor.building
        and it.floor.level == booked.jobs[i].floor
    }

    invariant every _, n in building_numbers { n < building_numbers.size }
    invariant every a, m in building_numbers {
      every b, n in building_numbers { a == b or m != n }
    }

    next_number = building_numbers.size
    building = building_numbers.get_or_insert(job.building, next_number)
    jobs.push(route.Job {
      number,
      point: booked.travel_points.get(job.building) else panic("a job's building was read with it"),
      floor: Floor { building, level: job.floor },
      window: Span { from: job.window.from.minute, to: job.window.to.minute },
      minutes: job.duration_minutes,
    })
  }

  sent = sent_jobs(booked)
  prove if record_fits(booked) { still_fits(crews, jobs, sent) }
  Prepared { booked, planner: Planner(crews, jobs, sent) }
}

// The record as the planner sees it, with numbers in place of ids.
fn sent_jobs(booked: BookedDay) -> Map<Size, Sent> {
  claim every i, job in booked.jobs { result.get(i) == sent_job(job, booked) }
  claim every number, _ in result { number < booked.jobs.size }

  var sent = Map<Size, Sent>()
  for number, job in booked.jobs {
    invariant every i in 0..number { sent.get(i) == sent_job(booked.jobs[i], booked) }
    invariant every i, _ in sent { i < number }

    if sent_job(job, booked) is some(it) { sent[number] = it }
  }

  sent
}

fn sent_job(job: PlanJob, booked: BookedDay) -> Sent? {
  stop = try booked.sent.get(job.id)
  crew = booked.crews.find_where(it => it.id == stop.crew)
  Sent { crew, start: stop.start.minute, is_edited: stop.is_edited(job) }
}

// Each job starts inside its window, takes as long as was booked, and is done within the shift.
pub spec fn is_on_time(day: CrewDay) -> Bool {
  every stop in day.stops {
    stop.job.window.from.minute <= stop.start.minute <= stop.job.window.to.minute
      and stop.end.minute == stop.start.minute + stop.job.duration_minutes
      and day.shift.from.minute <= stop.start.minute
      and stop.end.minute <= day.shift.to.minute
  }
}

pub spec fn lets_floors_dry(day: CrewDay, drying_minutes: Int) -> Bool {
  every later in 0..day.stops.size {
    every earlier in 0..later {
      if is_same_floor(day.stops[earlier].job, day.stops[later].job) {
        day.stops[later].start.minute - day.stops[earlier].end.minute >= drying_minutes
      }
    }
  }
}

// The crew has time for the drive to each job, and waits for the rest of the time since its last.
pub spec fn accounts_for_travel(day: CrewDay, depot: Point, booked: BookedDay) -> Bool {
  every i, stop in day.stops {
    last = day.stops.get(i - 1)
    origin: Point? = if last is some(it) {
      booked.travel_points.get(it.job.building)
    } else {
      depot
    }

    origin is some(from)
      and booked.travel_points.get(stop.job.building) is some(to)
      and stop.travel_minutes == travel_minutes(from, to, booked.settings.speed_kmh)
      and stop.wait_minutes >= 0
      and stop.start.minute
        == (last?.end else day.shift.from).minute + stop.travel_minutes + stop.wait_minutes
  }
}

pub spec fn keeps_rules(day: CrewDay, crew: BookedCrew, booked: BookedDay) -> Bool {
  (day.id == crew.id and day.name == crew.name and day.shift == crew.shift)
    and day.off == crew.is_off
    and (not crew.is_off or day.stops.is_empty())
    and is_on_time(day)
    and lets_floors_dry(day, booked.settings.drying_minutes)
    and accounts_for_travel(day, crew.depot, booked)
}

// Whether the day lists the route's jobs, in the route's order and at its times.
spec fn shows(day: CrewDay, route: Route, booked: BookedDay) -> Bool {
  day.stops.size == route.stops.size and every i, stop in route.stops {
    booked.jobs.get(stop.job.number) == day.stops[i].job and day.stops[i].start.minute == stop.start
  }
}

pub spec fn listed_jobs(plan: Plan) -> [PlanJob] {
  plan.crews.flat_map(day => day.stops.map(stop => stop.job)) + plan.unplaced.map(it => it.job)
}

// The spec's rules, for what a dispatcher is shown.
pub spec fn is_plan_for(plan: Plan, booked: BookedDay) -> Bool {
  is_permutation(listed_jobs(plan), booked.jobs)
    and plan.crews.size == booked.crews.size
    and (every i, crew in booked.crews { keeps_rules(plan.crews[i], crew, booked) })
}

pub fn Prepared.describe(self, finished: Planner) -> Plan {
  // A proof can't follow the planner through the queue that companies share, so this is tested.
  require finished.is_finished()
  require finished.jobs == @planner.jobs and finished.crews() == @planner.crews()
  require finished.sent == @planner.sent
  claim is_plan_for(result, @booked) and identical(result.locations, @booked.entered_locations)
  claim if record_fits(@booked) { is_steady(result, @booked) }

  // So the planner's claims about order and unplaced jobs hold of the plan too.
  claim every i, day in result.crews { shows(day, finished.routes[i], @booked) }
  claim result.unplaced.size == finished.unplaced.size
  claim every i, it in finished.unplaced {
    result.unplaced[i].job == @booked.jobs[it.job.number] and result.unplaced[i].reason == it.reason
  }

  var crews = List<CrewDay>()
  for i, crew in @booked.crews { crews.push(crew_day(@booked, crew, finished.routes[i])) }
  unplaced =
    finished.unplaced.map(it => UnplacedJob { job: @booked.jobs[it.job.number], reason: it.reason })
  plan = Plan { crews, unplaced, locations: @booked.entered_locations }
  proof lists_each_job(plan, finished, @booked)
  prove if record_fits(@booked) {
    every day in plan.crews { is_steady_day(day, @booked) }
  } by {
    prove every i, day in plan.crews { is_steady_day(day, @booked) } by {
      shows_steady_day(day, i, finished, @booked)
    }
  }

  plan
}

fn crew_day(booked: BookedDay, crew: BookedCrew, day: Route) -> CrewDay {
  proved require is_same_crew(day.crew, crew, booked)
  proved require every stop in day.stops {
    booked.jobs.get(stop.job.number) is some(job) and is_same_job(stop.job, job, booked)
  }

  proved require every a in day.stops {
    every b in day.stops {
      if is_same_floor(booked.jobs[a.job.number], booked.jobs[b.job.number]) {
        a.job.floor == b.job.floor
      }
    }
  }

  claim keeps_rules(result, crew, booked) and shows(result, day, booked)

  var stops = List<PlanStop>()
  for i, stop in day.stops {
    (previous, free_at) = day.crew.after(day.stops[..i])
    travel = day.crew.travel(previous, stop.job.point)
    stops.push(PlanStop {
      job: booked.jobs[stop.job.number],
      start: ClockTime { minute: stop.start },
      end: ClockTime { minute: stop.end() },
      travel_minutes: travel,
      wait_minutes: stop.start - free_at - travel,
    })
  }

  travel_home_minutes = day.crew.travel(day.crew.after(day.stops).0, day.crew.depot)
  CrewDay {
    id: crew.id,
    name: crew.name,
    shift: crew.shift,
    stops,
    travel_home_minutes,
    off: crew.is_off,
  }
}
