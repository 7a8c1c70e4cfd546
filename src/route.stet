// One crew's day: the order of its jobs, and when each begins. A Route can only be made here, and
// its claims are the rules about time.
part proofs/route

import ./clock { Minute, minutes_in_day }
import ./place { Point, Speed, travel_minutes }

pub type WorkMinutes = Int where 1 <= it <= minutes_in_day
pub type DryingMinutes = Int where 0 <= it <= minutes_in_day

// Both ends are included.
pub data Span { from: Minute, to: Minute }

pub data Floor { building: Size, level: Int }

// The steps of a rebuild, in order: the sent jobs that their crews keep, the other sent jobs, and
// the rest. A day that isn't sent has only the last.
pub type Step = kept | sent | unsent

// `number` is the job's place in the day's order of booking. It has to start inside `window`.
pub data Job {
  number: Size,
  point: Point,
  floor: Floor,
  window: Span,
  minutes: WorkMinutes,
  step: Step = :unsent,
}

pub data Crew {
  depot: Point,
  shift: Span,
  speed: Speed,
  drying: DryingMinutes,
  is_off: Bool = false,
}

pub data Stop { job: Job, start: Minute }

pub fn Stop.end(self) -> Int { @start + @job.minutes }

pub type Route { pub readonly crew: Crew, pub readonly stops: List<Stop> }
  claim every stop in @stops { is_on_time(@crew, stop) }
  claim leaves_time_to_travel(@crew, @stops)
  claim lets_floors_dry(@crew, @stops)
  claim starts_promptly(@crew, @stops)

// The job starts inside its customer's window, and is done within the crew's shift. A crew that's
// off has no such time.
pub spec fn is_on_time(crew: Crew, stop: Stop) -> Bool {
  not crew.is_off
    and stop.job.window.from <= stop.start <= stop.job.window.to
    and crew.shift.from <= stop.start
    and stop.start + stop.job.minutes <= crew.shift.to
}

// The crew is never needed in two places at once, or sooner than it can get there.
pub spec fn leaves_time_to_travel(crew: Crew, stops: [Stop]) -> Bool {
  every i, stop in stops { arrives_at(crew, stops, i, stop.job.point) <= stop.start }
}

// When the crew gets to `point`, if it goes there after the first `count` stops.
pub spec fn arrives_at(crew: Crew, stops: [Stop], count: Int, point: Point) -> Int {
  last =
    stops.get(count - 1) else return crew.shift.from + travel_minutes(crew.depot, point, crew.speed)
  last.start + last.job.minutes + travel_minutes(last.job.point, point, crew.speed)
}

// This covers any two jobs on a floor, even if the crew does others between them.
spec fn lets_floors_dry(crew: Crew, stops: [Stop]) -> Bool {
  every later in 0..stops.size {
    every earlier in 0..later {
      if stops[earlier].job.floor == stops[later].job.floor {
        stops[later].start - (stops[earlier].start + stops[earlier].job.minutes) >= crew.drying
      }
    }
  }
}

// No crew waits for nothing, so no time is lost that another job could have had.
pub spec fn starts_promptly(crew: Crew, stops: [Stop]) -> Bool {
  every i, stop in stops { is_prompt(crew, stops, i, stop.job, crew.drying, stop.start) }
}

// After the first `count` stops, `start` is when the crew gets to the job, when its window opens
// or when its floor is dry.
pub spec fn is_prompt(
  crew: Crew,
  stops: [Stop],
  count: Int,
  job: Job,
  drying: Int,
  start: Int,
) -> Bool {
  start == arrives_at(crew, stops, count, job.point)
    or start == job.window.from
    or any i, stop in stops {
      i < count and stop.job.floor == job.floor and start == stop.start + stop.job.minutes + drying
    }
}

// A crew's day with one more job, which is at `position` in `stops`.
pub spec data LongerDay { position: Int, stops: List<Stop> }

// Whether the day's times keep the three rules above, except that its new job need only be `drying`
// minutes from the others on its floor. So 0 asks whether it would fit but for the wet floor.
pub spec fn is_workable(crew: Crew, day: LongerDay, drying: Int) -> Bool {
  stops = day.stops
  stops.all(stop => is_on_time(crew, stop))
    and leaves_time_to_travel(crew, stops)
    and every later in 0..stops.size {
      every earlier in 0..later {
        gap = if earlier == day.position or later == day.position { drying } else { crew.drying }
        if stops[earlier].job.floor == stops[later].job.floor {
          stops[later].start - (stops[earlier].start + stops[earlier].job.minutes) >= gap
        }
      }
    }
}

pub spec fn inserts(day: LongerDay, jobs: [Job], job: Job) -> Bool {
  0 <= day.position <= jobs.size
    and day.stops.map(stop => stop.job) == jobs[..day.position] + [job] + jobs[day.position..]
}

// Whether there are any times at all at which the crew could do `jobs` with `job` at `position`.
pub spec fn has_room_at(crew: Crew, jobs: [Job], job: Job, drying: Int, position: Int) -> Bool {
  any day: LongerDay {
    day.position == position and inserts(day, jobs, job) and is_workable(crew, day, drying)
  }
}

pub spec fn has_room(crew: Crew, jobs: [Job], job: Job, drying: Int) -> Bool {
  any position in 0..jobs.size + 1 { has_room_at(crew, jobs, job, drying, position) }
}

pub fn Route.new(crew: Crew) -> Route {
  claim result.crew == crew and result.stops.is_empty()

  Route { crew, stops: [] }
}

pub fn Route.jobs(self) -> List<Job> { @stops.map(stop => stop.job) }

// Where the stop at `position` is. After the last one, the crew goes back to its depot.
pub fn Route.point_at(self, position: Size) -> Point {
  @stops.get(position)?.job.point else @crew.depot
}

// Returns the route with `job` before the stop at `position`, or none if the day then doesn't fit.
// The other jobs may start later than they did, but they keep their order.
pub fn Route.with_job(self, job: Job, position: Size) -> Route? {
  require position <= @stops.size
  claim if result is some(longer) {
    longer.crew == @crew and longer.jobs() == @jobs()[..position] + [job] + @jobs()[position..]
  }

  claim if has_room_at(@crew, @jobs(), job, @crew.drying, position) { result is not none }

  var jobs = @jobs()
  jobs.insert(position, job)
  schedule(@crew, jobs)
}

// Whether the crew could make this stop, if it had no other.
pub spec fn can_make(crew: Crew, stop: Stop) -> Bool {
  is_on_time(crew, stop) and arrives_at(crew, [], 0, stop.job.point) <= stop.start
}

// Whether the crew could go straight from one stop to the next, and find its floor dry.
pub spec fn can_follow(crew: Crew, first: Stop, next: Stop) -> Bool {
  gap = next.start - first.end()
  gap >= crew.travel(first.job.point, next.job.point)
    and (first.job.floor != next.job.floor or gap >= crew.drying)
}

// Adds `job` after the last stop, and returns whether it fitted. Unlike `with_job`, this doesn't
// time the other stops again, so it's quick enough to put back a whole day.
pub fn Route.append(edit self, job: Job) -> Bool {
  claim @crew == old @crew
  claim @jobs() == if result { (old self).jobs() + [job] } else { (old self).jobs() }
  claim result or @stops == old @stops
  spec prompt = Stop { job, start: job.window.from }
  claim if can_make(@crew, prompt)
      and every stop in old @stops { can_follow(@crew, stop, prompt) } {
    result and @stops == old @stops + [prompt]
  }

  var start = max(@crew.arrival(@stops, job.point), job.window.from)
  for at, stop in @stops {
    invariant start >= max(arrives_at(@crew, @stops, @stops.size, job.point), job.window.from)
    invariant every i in 0..at {
      if @stops[i].job.floor == job.floor { @stops[i].end() + @crew.drying <= start }
    }

    if stop.job.floor == job.floor { start = max(start, stop.end() + @crew.drying) }
  }

  if start > @crew.latest_start(job) { return false }
  @stops.push(Stop { job, start })
  true
}

// Starts each job as early as it can be. Returns none if one misses its window or the shift's end.
fn schedule(crew: Crew, jobs: [Job]) -> Route? {
  claim if result is some(route) { route.crew == crew and route.jobs() == jobs }
  claim every day: LongerDay {
    if day.stops.map(stop => stop.job) == jobs and is_workable(crew, day, crew.drying) {
      result is not none
    }
  }

  var stops = List<Stop>(), dry_at = Map<Floor, Int>()
  for at, job in jobs {
    invariant stops.map(stop => stop.job) == jobs[..at]
    invariant every floor, dry in dry_at {
      any stop in stops { stop.job.floor == floor and dry == stop.end() + crew.drying }
    }

    invariant every stop in stops {
      dry_at.get(stop.job.floor) is some(dry) and stop.end() + crew.drying <= dry
    }

    var start = max(crew.arrival(stops, job.point), job.window.from)
    if dry_at.get(job.floor) is some(dry) { start = max(start, dry) }
    prove is_prompt(crew, stops, at, job, crew.drying, start)
    prove every day: LongerDay {
      if day.stops.map(stop => stop.job) == jobs and is_workable(crew, day, crew.drying) {
        start <= day.stops[at].start <= crew.latest_start(job)
      }
    } by {
      no_day_is_sooner(crew, stops, at, day, crew.drying, start)
    }

    if start > crew.latest_start(job) { return none }
    stops.push(Stop { job, start })
    dry_at[job.floor] = start + job.minutes + crew.drying
  }

  Route { crew, stops }
}

// The last minute at which the job's window and the crew's shift both let it start. It's negative
// if the crew is off, so that every minute of the day is too late.
pub fn Crew.latest_start(self, job: Job) -> Int {
  if @is_off { -1 } else { min(job.window.to, @shift.to - job.minutes) }
}

pub fn Crew.travel(self, from: Point, to: Point) -> Int { travel_minutes(from, to, @speed) }

// Where the crew is once it has made these stops, and from when.
pub fn Crew.after(self, stops: [Stop]) -> (Point, Int) {
  last = stops.last() else return (@depot, @shift.from)
  (last.job.point, last.end())
}

// When the crew gets to `point`, if it goes straight there after these stops.
pub fn Crew.arrival(self, stops: [Stop], point: Point) -> Int {
  (from, free_at) = @after(stops)
  free_at + @travel(from, point)
}
