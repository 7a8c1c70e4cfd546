// A day's plan as dispatchers see it, and the way from a company's rows to the planner and back.
// A plan has its own copy of everything that it shows, so later edits can't make it contradict
// itself.
import json { Json }
import time { Date }
import ./access { Viewer }
import ./clock { ClockTime, Shift, Window }
import ./planner { Planner, Reason }
import ./route { Floor, Route, Span }
import ./state { Crew, State }

pub data PlanJob {
  id: Text,
  label: Text,
  building: Text,
  building_name: Text,
  floor: Int,
  window: Window,
  duration_minutes: Int,
}

// The crew travels and then waits, before `start`.
pub data PlanStop {
  job: PlanJob,
  start: ClockTime,
  end: ClockTime,
  travel_minutes: Int,
  wait_minutes: Int,
}

pub data CrewDay {
  id: Text,
  name: Text,
  shift: Shift,
  stops: List<PlanStop>,
  travel_home_minutes: Int,
}

pub data UnplacedJob { job: PlanJob, reason: Reason }

pub data Plan { crews: List<CrewDay> = [], unplaced: List<UnplacedJob> = [] }
pub Plan is Json

pub fn Plan.job_ids(self) -> List<Text> {
  @crews.flat_map(crew => crew.stops.map(stop => stop.job.id)) + @unplaced.map(it => it.job.id)
}

// What the planner's numbers stand for. These lists are in the order of its routes and its jobs.
pub type Legend { crews: List<(Text, Crew)>, jobs: List<PlanJob> }

// Returns a planner for the company's jobs on `date`, which has yet to place any.
pub fn prepare(state: State, viewer: Viewer, date: Date) -> (Planner, Legend) {
  settings = viewer.settings(state)
  crew_rows = state.crews.all().under(viewer.company())
  var legend = Legend {
    crews: crew_rows.map(row => (row.key().1, viewer.open(row.value()))),
    jobs: [],
  }

  crews = legend.crews.map(((_, crew)) => route.Crew {
    depot: crew.depot.point(),
    shift: Span { from: crew.shift.from.minute, to: crew.shift.to.minute },
    speed: settings.speed_kmh,
    drying: settings.drying_minutes,
  })

  var jobs = List<route.Job>(), building_numbers = Map<Text, Size>()
  for row in state.jobs.all_with_key(it => it.day, (viewer.company(), date)) {
    booking = viewer.open(row.value())
    building = viewer.find(state.buildings, booking.building)
    next_number = building_numbers.size
    building_number = building_numbers.get_or_insert(booking.building, next_number)
    jobs.push(route.Job {
      number: jobs.size,
      point: building.location.point(),
      floor: Floor { building: building_number, level: booking.floor },
      window: Span { from: booking.window.from.minute, to: booking.window.to.minute },
      minutes: booking.duration_minutes,
    })

    legend.jobs.push(PlanJob {
      id: row.key().1,
      label: booking.label,
      building: booking.building,
      building_name: building.name,
      floor: booking.floor,
      window: booking.window,
      duration_minutes: booking.duration_minutes,
    })
  }

  (Planner(crews, jobs), legend)
}

pub fn Legend.describe(self, finished: Planner) -> Plan {
  require finished.is_finished()

  var crews = List<CrewDay>()
  for i, (id, crew) in @crews { crews.push(@crew_day(id, crew, finished.routes[i])) }
  unplaced =
    finished.unplaced.map(it => UnplacedJob { job: @jobs[it.job.number], reason: it.reason })
  Plan { crews, unplaced }
}

fn Legend.crew_day(self, id: Str, crew: Crew, day: Route) -> CrewDay {
  var stops = List<PlanStop>()
  for i, stop in day.stops {
    (previous, free_at) = day.crew.after(day.stops[..i])
    travel_minutes = day.crew.travel(previous, stop.job.point)
    stops.push(PlanStop {
      job: @jobs[stop.job.number],
      start: ClockTime { minute: stop.start },
      end: ClockTime { minute: stop.end() },
      travel_minutes,
      wait_minutes: stop.start - free_at - travel_minutes,
    })
  }

  travel_home_minutes = day.crew.travel(day.crew.after(day.stops).0, day.crew.depot)
  CrewDay { id, name: crew.name, shift: crew.shift, stops, travel_home_minutes }
}
