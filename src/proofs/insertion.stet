// Shows that a position has room exactly when the job's earliest start there is no later than its
// latest. No workable day is sooner than the one or later than the other. And if they don't cross,
// putting off every later stop for as long as it can wait makes a workable day.
part of insertion

spec fn are_slacks_from(route: Route, slacks: [Slack], from: Int) -> Bool {
  slacks.size == route.stops.size and every i, stop in route.stops {
    if i >= from {
      stop.start <= slacks[i].latest_start
        and is_latest(route, slacks, i + 1, stop.job, route.crew.drying, slacks[i].latest_start)
    }
  }
}

// Whether `latest` is the last start for `job` that lets each stop from `position` on start by its
// own latest. It meets every limit, and equals one of them.
spec fn is_latest(
  route: Route,
  slacks: [Slack],
  position: Int,
  job: Job,
  drying: Int,
  latest: Int,
) -> Bool {
  if slacks.size != route.stops.size or position < 0 { return false }

  own_limit = if route.crew.is_off {
    -1
  } else {
    min(job.window.to, route.crew.shift.to - job.minutes)
  }

  limit = if position < slacks.size {
    travel = route.crew.travel(job.point, route.stops[position].job.point)
    min(own_limit, slacks[position].latest_start - travel - job.minutes)
  } else {
    own_limit
  }

  dry_at = latest + job.minutes + drying
  latest <= limit
    and (every i in position..slacks.size {
      if route.stops[i].job.floor == job.floor { dry_at <= slacks[i].latest_start }
    })
    and (latest == limit or any i in position..slacks.size {
      route.stops[i].job.floor == job.floor and dry_at == slacks[i].latest_start
    })
}

// Whether `next` is the tightest slack of the stops from `position` on that are on `floor`.
spec fn is_next_on_floor(
  route: Route,
  slacks: [Slack],
  position: Size,
  floor: Floor,
  next: Slack?,
) -> Bool {
  if slacks.size != route.stops.size { return false }

  (every i in position..slacks.size {
    if route.stops[i].job.floor == floor {
      next is some(it) and it.latest_start <= slacks[i].latest_start
    }
  })
    and (next is none
      or any i in position..slacks.size { route.stops[i].job.floor == floor and next == slacks[i] })
}

spec fn is_first_on_floor(route: Route, floor: Floor, from: Int, found: Size?) -> Bool {
  (every i, stop in route.stops {
    if from <= i < (found else route.stops.size) { stop.job.floor != floor }
  })
    and if found is some(i) {
      from <= i < route.stops.size and route.stops[i].job.floor == floor
    }
}

// Whether `earliest` is the first minute at which, after the stops before `position`, the job's
// window is open and its floor is dry.
spec fn is_dry_from(route: Route, position: Int, job: Job, drying: Int, earliest: Int) -> Bool {
  earliest >= job.window.from
    and (every i, stop in route.stops {
      if i < position and stop.job.floor == job.floor { stop.end() + drying <= earliest }
    })
    and (earliest == job.window.from or any i, stop in route.stops {
      i < position and stop.job.floor == job.floor and stop.end() + drying == earliest
    })
}

proof fn room_is_slack(
  route: Route,
  slacks: [Slack],
  position: Size,
  job: Job,
  drying: DryingMinutes,
  earliest: Int,
  start: Int,
  latest: Int,
) {
  require position <= route.stops.size, are_slacks(route, slacks)
  require is_dry_from(route, position, job, drying, earliest)
  require start == max(arrives_at(route.crew, route.stops, position, job.point), earliest)
  require is_latest(route, slacks, position, job, drying, latest)
  claim has_room_at(route.crew, route.jobs(), job, drying, position) == (start <= latest)

  prove every day: LongerDay {
    if day.position == position
        and inserts(day, route.jobs(), job)
        and is_workable(route.crew, day, drying) {
      start <= latest
    }
  } by {
    jobs_around(route, job, day)
    no_day_is_sooner(route.crew, route.stops, position, day, drying, start)
    no_day_is_later(route, slacks, position, day, drying, latest)
  }

  if start <= latest {
    day = LongerDay {
      position,
      stops: range_list(0, route.stops.size + 1)
        .map(i => put_off(route, slacks, position, Stop { job, start }, i)),
    }

    prove inserts(day, route.jobs(), job)
    prove every stop in day.stops { is_on_time(route.crew, stop) }
    prove leaves_time_to_travel(route.crew, day.stops)
    prove is_workable(route.crew, day, drying)
  }
}

// Stop `i` of the day that has `new` at `position`, and each later stop as late as it can be.
spec fn put_off(route: Route, slacks: [Slack], position: Int, new: Stop, i: Int) -> Stop {
  if i < position { return route.stops.get(i) else new }
  if i == position { return new }
  stop = route.stops.get(i - 1) else return new
  slack = slacks.get(i - 1) else return new
  Stop { job: stop.job, start: Minute.of(slack.latest_start) else 0 }
}

proof fn jobs_around(route: Route, job: Job, day: LongerDay) {
  require inserts(day, route.jobs(), job)
  claim day.stops.size == route.stops.size + 1 and day.stops[day.position].job == job
  claim every i in 0..day.position { day.stops[i].job == route.stops[i].job }
  claim every i in day.position..route.stops.size { day.stops[i + 1].job == route.stops[i].job }
}

// A workable day's stop at `at`, which is the new one or a later one, starts by its latest start.
proof fn no_day_is_later(
  route: Route,
  slacks: [Slack],
  at: Int,
  day: LongerDay,
  drying: Int,
  latest: Int,
) {
  require 0 <= day.position <= at <= route.stops.size, day.stops.size == route.stops.size + 1
  require every i in day.position..route.stops.size { day.stops[i + 1].job == route.stops[i].job }
  require are_slacks(route, slacks), is_workable(route.crew, day, drying)
  require is_latest(
    route,
    slacks,
    at,
    day.stops[at].job,
    if at == day.position { drying } else { route.crew.drying },
    latest,
  )
  claim day.stops[at].start <= latest
  decreases route.stops.size - at

  prove every i in at..route.stops.size { day.stops[i + 1].start <= slacks[i].latest_start } by {
    no_day_is_later(route, slacks, i + 1, day, drying, slacks[i].latest_start)
  }
}

// Once the crew is busy past the job's latest start, it is at every later position too.
proof fn too_late_from(route: Route, position: Size, job: Job, drying: Int) {
  require position <= route.stops.size
  require route.crew.after(route.stops[..position]).1 > route.crew.latest_start(job)
  claim every later in position..route.stops.size + 1 {
    not has_room_at(route.crew, route.jobs(), job, drying, later)
  }

  decreases route.stops.size - position

  prove every day: LongerDay {
    if day.position == position and inserts(day, route.jobs(), job) {
      not is_workable(route.crew, day, drying)
    }
  } by {
    if is_workable(route.crew, day, drying) {
      no_day_is_sooner(
        route.crew,
        route.stops,
        position,
        day,
        drying,
        arrives_at(route.crew, route.stops, position, job.point),
      )
    }
  }

  if position < route.stops.size { too_late_from(route, position + 1, job, drying) }
}
