// Finds a job's cheapest position in a route, without timing the route again for each position.
// This only proposes a position. `Route.with_job` is what keeps the rules.
import ./route { DryingMinutes, Floor, Job, Route }

// What a position adds to a crew's day, in minutes. Filling a wait makes `travel_and_waiting`
// negative. A detour during a wait doesn't change it, so `travel` breaks the ties.
pub data Cost { travel_and_waiting: Int, travel: Int }
pub Cost is Ordered

pub data Opening { position: Size, cost: Cost }

// What delaying one stop does to the rest of the day. The day still fits if the stop starts by
// `latest_start`, and the crew is home no sooner than `minutes_to_home` after it starts.
pub data Slack { latest_start: Int, minutes_to_home: Int }

// The slack of something that has to start at least `gap` minutes before this does.
fn Slack.earlier_by(self, gap: Int) -> Slack {
  Slack { latest_start: @latest_start - gap, minutes_to_home: @minutes_to_home + gap }
}

fn Slack.tighten(edit self, other: Slack) {
  @latest_start = min(@latest_start, other.latest_start)
  @minutes_to_home = max(@minutes_to_home, other.minutes_to_home)
}

// The slack of `job`, if it's followed by the stops from `position` on. It holds up two of them
// directly: the next one, and the next on its floor, whose slack is `on_floor`.
fn slack_before(
  route: Route,
  slacks: [Slack],
  position: Size,
  job: Job,
  on_floor: Slack?,
  drying: DryingMinutes,
) -> Slack {
  leaves_after = job.minutes + route.crew.travel(job.point, route.point_at(position))
  var slack = Slack { latest_start: route.crew.latest_start(job), minutes_to_home: leaves_after }
  if slacks.get(position) is some(next) { slack.tighten(next.earlier_by(leaves_after)) }
  if on_floor is some(next) { slack.tighten(next.earlier_by(job.minutes + drying)) }
  slack
}

// Returns each stop's slack.
pub fn slacks_of(route: Route) -> List<Slack> {
  var slacks = List.filled(route.stops.size, Slack { latest_start: 0, minutes_to_home: 0 })
  var next_on_floor = Map<Floor, Slack>()
  for i, stop in reverse route.stops {
    on_floor = next_on_floor.get(stop.job.floor)
    slacks[i] = slack_before(route, slacks, i + 1, stop.job, on_floor, route.crew.drying)
    next_on_floor[stop.job.floor] = slacks[i]
  }

  slacks
}

// Returns the cheapest position at which the day still fits. Of equally cheap ones it's the last,
// which delays the fewest jobs. `drying` is how far the job has to be from the others on its floor.
pub fn cheapest(route: Route, slacks: [Slack], job: Job, drying: DryingMinutes) -> Opening? {
  (crew, stops) = (route.crew, route.stops[..])
  home_at = crew.arrival(stops, crew.depot)
  var best: Opening? = none, earliest = Int(job.window.from)
  var next_on_floor = first_on_floor(route, job.floor, from: 0)
  for position in 0..=stops.size {
    if next_on_floor is some(passed) and passed < position {
      earliest = max(earliest, stops[passed].end() + drying)
      next_on_floor = first_on_floor(route, job.floor, from: position)
    }

    (previous, free_at) = crew.after(stops[..position])
    if free_at > crew.latest_start(job) { break }

    travel_there = crew.travel(previous, job.point)
    start = max(free_at + travel_there, earliest)
    slack = slack_before(route, slacks, position, job, next_on_floor.map(i => slacks[i]), drying)
    if start > slack.latest_start { continue }

    // From the start of its shift until it's home, a crew is working, traveling or waiting.
    next = route.point_at(position)
    cost = Cost {
      travel_and_waiting: max(start + slack.minutes_to_home - home_at, 0) - job.minutes,
      travel: travel_there + crew.travel(job.point, next) - crew.travel(previous, next),
    }

    if best is some(so_far) and so_far.cost < cost { continue }
    best = Opening { position, cost }
  }

  best
}

fn first_on_floor(route: Route, floor: Floor, from: Size) -> Size? {
  from + try route.stops[from..].find_where(stop => stop.job.floor == floor)
}
