// A day's plan as dispatchers see it, and the way from a day's bookings to the planner and back.
// A plan has its own copy of everything that it shows, so later edits can't make it contradict
// itself.
import json { Json }
import ./booked_day { BookedCrew, BookedDay }
import ./clock { ClockTime, Shift, Window }
import ./planner { Planner, Reason }
import ./route { Floor, Route, Span }

pub data PlanJob {
  id: Text,
  label: Text,
  building: Text,
  building_name: Text,
  floor: Int,
  window: Window,
  duration_minutes: Int,
}

// The crew travels and then waits, before `start`.
pub data PlanStop {
  job: PlanJob,
  start: ClockTime,
  end: ClockTime,
  travel_minutes: Int,
  wait_minutes: Int,
}

pub data CrewDay {
  id: Text,
  name: Text,
  shift: Shift,
  stops: List<PlanStop>,
  travel_home_minutes: Int,
}

pub data UnplacedJob { job: PlanJob, reason: Reason }

pub data Plan { crews: List<CrewDay> = [], unplaced: List<UnplacedJob> = [] }
pub Plan is Json

pub fn Plan.job_ids(self) -> List<Text> {
  @crews.flat_map(crew => crew.stops.map(stop => stop.job.id)) + @unplaced.map(it => it.job.id)
}

// Returns a planner for the day, which has yet to place any job.
pub fn prepare(booked: BookedDay) -> Planner {
  crews = booked.crews.map(crew => route.Crew {
    depot: crew.depot,
    shift: Span { from: crew.shift.from.minute, to: crew.shift.to.minute },
    speed: booked.settings.speed_kmh,
    drying: booked.settings.drying_minutes,
  })

  var jobs = List<route.Job>(), building_numbers = Map<Text, Size>()
  for number, job in booked.jobs {
    next_number = building_numbers.size
    building = building_numbers.get_or_insert(job.building, next_number)
    jobs.push(route.Job {
      number,
      point: booked.buildings.get(job.building) else panic("a job's building was read with it"),
      floor: Floor { building, level: job.floor },
      window: Span { from: job.window.from.minute, to: job.window.to.minute },
      minutes: job.duration_minutes,
    })
  }

  Planner(crews, jobs)
}

pub fn describe(booked: BookedDay, finished: Planner) -> Plan {
  require finished.is_finished()

  var crews = List<CrewDay>()
  for i, crew in booked.crews { crews.push(crew_day(booked, crew, finished.routes[i])) }
  unplaced =
    finished.unplaced.map(it => UnplacedJob { job: booked.jobs[it.job.number], reason: it.reason })
  Plan { crews, unplaced }
}

fn crew_day(booked: BookedDay, crew: BookedCrew, day: Route) -> CrewDay {
  var stops = List<PlanStop>()
  for i, stop in day.stops {
    (previous, free_at) = day.crew.after(day.stops[..i])
    travel_minutes = day.crew.travel(previous, stop.job.point)
    stops.push(PlanStop {
      job: booked.jobs[stop.job.number],
      start: ClockTime { minute: stop.start },
      end: ClockTime { minute: stop.end() },
      travel_minutes,
      wait_minutes: stop.start - free_at - travel_minutes,
    })
  }

  travel_home_minutes = day.crew.travel(day.crew.after(day.stops).0, day.crew.depot)
  CrewDay { id: crew.id, name: crew.name, shift: crew.shift, stops, travel_home_minutes }
}
