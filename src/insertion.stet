// Finds a job's cheapest position in a route, without timing the route again for each position.
// `Route.with_job` is what keeps the rules. The claims here say that no position is overlooked.
part proofs/insertion

import ./clock { Minute }
import ./route {
  DryingMinutes, Floor, Job, LongerDay, Route, Stop, arrives_at, has_room, has_room_at, inserts,
  is_prompt, is_workable, is_on_time, leaves_time_to_travel, no_day_is_sooner,
}

// What a position adds to a crew's day, in minutes. Filling a wait makes `travel_and_waiting`
// negative. A detour during a wait doesn't change it, so `travel` breaks the ties.
pub data Cost { travel_and_waiting: Int, travel: Int }
pub Cost is Ordered

pub data Opening { position: Size, cost: Cost }

// What delaying one stop does to the rest of the day. The day still fits if the stop starts by
// `latest_start`, and the crew is home no sooner than `minutes_to_home` after it starts.
pub data Slack { latest_start: Int, minutes_to_home: Int }

// Whether these are the slacks of this route, as far as `latest_start` goes.
pub spec fn are_slacks(route: Route, slacks: [Slack]) -> Bool { are_slacks_from(route, slacks, 0) }

// The slack of something that has to start at least `gap` minutes before this does.
fn Slack.earlier_by(self, gap: Int) -> Slack {
  Slack { latest_start: @latest_start - gap, minutes_to_home: @minutes_to_home + gap }
}

fn Slack.tighten(edit self, other: Slack) {
  @latest_start = min(@latest_start, other.latest_start)
  @minutes_to_home = max(@minutes_to_home, other.minutes_to_home)
}

// The slack of `job`, if it's followed by the stops from `position` on. It holds up two of them
// directly: the next one, and the next on its floor, whose slack is `on_floor`.
fn slack_before(
  route: Route,
  slacks: [Slack],
  position: Size,
  job: Job,
  on_floor: Slack?,
  drying: DryingMinutes,
) -> Slack {
  proved require slacks.size == route.stops.size and position <= slacks.size
  proved require is_next_on_floor(route, slacks, position, job.floor, on_floor)
  claim is_latest(route, slacks, position, job, drying, result.latest_start)

  leaves_after = job.minutes + route.crew.travel(job.point, route.point_at(position))
  var slack = Slack { latest_start: route.crew.latest_start(job), minutes_to_home: leaves_after }
  if slacks.get(position) is some(next) { slack.tighten(next.earlier_by(leaves_after)) }
  if on_floor is some(next) { slack.tighten(next.earlier_by(job.minutes + drying)) }
  slack
}

// Returns each stop's slack.
pub fn slacks_of(route: Route) -> List<Slack> {
  claim are_slacks(route, result)

  var slacks = List.filled(route.stops.size, Slack { latest_start: 0, minutes_to_home: 0 })
  var next_on_floor = Map<Floor, Slack>()
  for i, stop in reverse route.stops {
    invariant are_slacks_from(route, slacks, i)
    invariant every j in i..route.stops.size {
      next_on_floor.get(route.stops[j].job.floor) is some(next)
        and next.latest_start <= slacks[j].latest_start
    }

    invariant every floor, next in next_on_floor {
      any j in i..route.stops.size { route.stops[j].job.floor == floor and next == slacks[j] }
    }

    on_floor = next_on_floor.get(stop.job.floor)
    slacks[i] = slack_before(route, slacks, i + 1, stop.job, on_floor, route.crew.drying)
    next_on_floor[stop.job.floor] = slacks[i]
  }

  slacks
}

// Returns the cheapest position at which the day still fits. Of equally cheap ones it's the last,
// which delays the fewest jobs. `drying` is how far the job has to be from the others on its floor.
pub fn cheapest(route: Route, slacks: [Slack], job: Job, drying: DryingMinutes) -> Opening? {
  proved require are_slacks(route, slacks)
  claim (result is not none) == has_room(route.crew, route.jobs(), job, drying)
  claim if result is some(it) {
    has_room_at(route.crew, route.jobs(), job, drying, it.position)
  }

  (crew, stops) = (route.crew, route.stops[..])
  home_at = crew.arrival(stops, crew.depot)
  var best: Opening? = none, earliest = Int(job.window.from)
  var next_on_floor = first_on_floor(route, job.floor, from: 0)
  for position in 0..stops.size + 1 {
    invariant if best is some(it) { has_room_at(crew, route.jobs(), job, drying, it.position) }
    invariant if best is none {
      every tried in 0..position { not has_room_at(crew, route.jobs(), job, drying, tried) }
    }

    // These two are a position behind, until the `if` below catches them up.
    invariant is_first_on_floor(route, job.floor, max(position - 1, 0), next_on_floor)
    invariant is_dry_from(route, max(position - 1, 0), job, drying, earliest)

    if next_on_floor is some(passed) and passed < position {
      earliest = max(earliest, stops[passed].end() + drying)
      next_on_floor = first_on_floor(route, job.floor, from: position)
    }

    prove is_first_on_floor(route, job.floor, position, next_on_floor)
    (previous, free_at) = crew.after(stops[..position])
    prove if free_at > crew.latest_start(job) {
      every later in position..stops.size + 1 {
        not has_room_at(crew, route.jobs(), job, drying, later)
      }
    } by {
      too_late_from(route, position, job, drying)
    }

    if free_at > crew.latest_start(job) { break }

    travel_there = crew.travel(previous, job.point)
    start = max(free_at + travel_there, earliest)
    slack = slack_before(route, slacks, position, job, next_on_floor.map(i => slacks[i]), drying)
    proof room_is_slack(route, slacks, position, job, drying, earliest, start, slack.latest_start)
    if start > slack.latest_start { continue }

    // From the start of its shift until it's home, a crew is working, traveling or waiting.
    next = route.point_at(position)
    cost = Cost {
      travel_and_waiting: max(start + slack.minutes_to_home - home_at, 0) - job.minutes,
      travel: travel_there + crew.travel(job.point, next) - crew.travel(previous, next),
    }

    if best is some(so_far) and so_far.cost < cost { continue }
    best = Opening { position, cost }
  }

  best
}

fn first_on_floor(route: Route, floor: Floor, from: Size) -> Size? {
  claim is_first_on_floor(route, floor, from, result)

  from + try route.stops[from..].find_where(stop => stop.job.floor == floor)
}
