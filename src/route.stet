// One crew's day: the order of its jobs, and when each begins. A Route can only be made here, and
// its claims are the rules about time.
import ./clock { Minute, minutes_in_day }
import ./place { Point, Speed, travel_minutes }

pub type WorkMinutes = Int where 1 <= it <= minutes_in_day
pub type DryingMinutes = Int where 0 <= it <= minutes_in_day

// Both ends are included.
pub data Span { from: Minute, to: Minute }

pub data Floor { building: Size, level: Int }

// `number` is the job's place in the day's order of booking. It has to start inside `window`.
pub data Job { number: Size, point: Point, floor: Floor, window: Span, minutes: WorkMinutes }

pub data Crew { depot: Point, shift: Span, speed: Speed, drying: DryingMinutes }

pub data Stop { job: Job, start: Minute }

pub fn Stop.end(self) -> Int { @start + @job.minutes }

pub type Route { pub readonly crew: Crew, pub readonly stops: List<Stop> }
  claim every stop in @stops { is_on_time(@crew, stop) }
  claim leaves_time_to_travel(@crew, @stops)
  claim lets_floors_dry(@crew, @stops)

// The job starts inside its customer's window, and is done within the crew's shift.
spec fn is_on_time(crew: Crew, stop: Stop) -> Bool {
  stop.job.window.from <= stop.start <= stop.job.window.to
    and crew.shift.from <= stop.start
    and stop.start + stop.job.minutes <= crew.shift.to
}

// The crew is never needed in two places at once, or sooner than it can get there.
spec fn leaves_time_to_travel(crew: Crew, stops: [Stop]) -> Bool {
  every i in 0..stops.size {
    (from, free_at) = if i == 0 {
      (crew.depot, crew.shift.from)
    } else {
      (stops[i - 1].job.point, stops[i - 1].start + stops[i - 1].job.minutes)
    }

    free_at + travel_minutes(from, stops[i].job.point, crew.speed) <= stops[i].start
  }
}

// This covers any two jobs on a floor, even if the crew does others between them.
spec fn lets_floors_dry(crew: Crew, stops: [Stop]) -> Bool {
  every later in 0..stops.size {
    every earlier in 0..later {
      if stops[earlier].job.floor == stops[later].job.floor {
        stops[later].start - (stops[earlier].start + stops[earlier].job.minutes) >= crew.drying
      }
    }
  }
}

pub fn Route.new(crew: Crew) -> Route {
  claim result.crew == crew and result.stops.is_empty()

  Route { crew, stops: [] }
}

pub fn Route.jobs(self) -> List<Job> { @stops.map(stop => stop.job) }

// Where the stop at `position` is. After the last one, the crew goes back to its depot.
pub fn Route.point_at(self, position: Size) -> Point {
  @stops.get(position)?.job.point else @crew.depot
}

// Returns the route with `job` before the stop at `position`, or none if the day then doesn't fit.
// The other jobs may start later than they did, but they keep their order.
pub fn Route.with_job(self, job: Job, position: Size) -> Route? {
  require position <= @stops.size
  claim if result is some(longer) {
    longer.crew == @crew and longer.jobs() == @jobs()[..position] + [job] + @jobs()[position..]
  }

  var jobs = @jobs()
  jobs.insert(position, job)
  schedule(@crew, jobs)
}

// Starts each job as early as it can be. Returns none if one misses its window or the shift's end.
fn schedule(crew: Crew, jobs: [Job]) -> Route? {
  claim if result is some(route) { route.crew == crew and route.jobs() == jobs }

  var stops = List<Stop>(), dry_at = Map<Floor, Int>()
  for job in jobs {
    invariant lets_floors_dry(crew, stops)
    invariant every stop in stops {
      dry_at.get(stop.job.floor) is some(dry) and stop.end() + crew.drying <= dry
    }

    var start = max(crew.arrival(stops, job.point), job.window.from)
    if dry_at.get(job.floor) is some(dry) { start = max(start, dry) }
    if start > crew.latest_start(job) { return none }
    stops.push(Stop { job, start })
    dry_at[job.floor] = start + job.minutes + crew.drying
  }

  Route { crew, stops }
}

// The last minute at which the job's window and the crew's shift both let it start.
pub fn Crew.latest_start(self, job: Job) -> Int { min(job.window.to, @shift.to - job.minutes) }

pub fn Crew.travel(self, from: Point, to: Point) -> Int { travel_minutes(from, to, @speed) }

// Where the crew is once it has made these stops, and from when.
pub fn Crew.after(self, stops: [Stop]) -> (Point, Int) {
  last = stops.last() else return (@depot, @shift.from)
  (last.job.point, last.end())
}

// When the crew gets to `point`, if it goes straight there after these stops.
pub fn Crew.arrival(self, stops: [Stop], point: Point) -> Int {
  (from, free_at) = @after(stops)
  free_at + @travel(from, point)
}
