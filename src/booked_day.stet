// What a day's plan is made from: a copy of a company's rows, as they were at one moment.
import time { Date }
import ./access { Viewer }
import ./clock { Shift }
import ./place { Location, Point }
import ./plan { PlanJob }
import ./record { SentStop }
import ./state { Crew, Settings, State }

pub data BookedCrew { id: Text, name: Text, depot: Point, shift: Shift, is_off: Bool = false }

pub data BookedDay {
  settings: Settings,
  crews: List<BookedCrew>,
  jobs: List<PlanJob>,  // in the order of booking

  // Where each job's building is, by its id. Travel is measured between the points. A point can't
  // be turned back into the exact degrees that were entered, so those are kept for the plan to
  // show.
  travel_points: Map<Text, Point>,
  entered_locations: Map<Text, Location> = Map(),

  // What the record says of each sent job, by the job's id.
  sent: Map<Text, SentStop> = Map(),
}

// Whether `crews` is all of the company's crews as they're stored, once each, in the order of ids.
spec fn are_stored_crews(crews: [BookedCrew], state: State, viewer: Viewer, date: Date) -> Bool {
  (every crew in crews { is_stored_crew(crew, state, viewer, date) })
    and (every id: Text {
      if viewer.row(state.crews, id) is not none {
        any crew in crews { crew.id == id }
      }
    })
    and every later in 0..crews.size {
      every i in 0..later { crews[i].id < crews[later].id }
    }
}

spec fn is_stored_crew(crew: BookedCrew, state: State, viewer: Viewer, date: Date) -> Bool {
  viewer.row(state.crews, crew.id) is some(stored)
    and crew.name == stored.name
    and crew.shift == stored.shift
    and crew.depot == stored.depot.point()
    and crew.is_off == stored.days_off.has(date)
}

// The same, for the jobs that are booked on `date`, in the order of their ranks.
spec fn are_stored_jobs(jobs: [PlanJob], state: State, viewer: Viewer, date: Date) -> Bool {
  (every job in jobs { is_stored_job(job, state, viewer, date) })
    and (every id: Text {
      if viewer.row(state.jobs, id)?.date == date {
        any job in jobs { job.id == id }
      }
    })
    and every later in 0..jobs.size {
      every i in 0..later {
        jobs[i].id != jobs[later].id
          and rank_of(jobs[i].id, state, viewer) <= rank_of(jobs[later].id, state, viewer)
      }
    }
}

spec fn rank_of(id: Text, state: State, viewer: Viewer) -> Text {
  viewer.row(state.jobs, id)?.rank(id) else id
}

spec fn is_stored_job(job: PlanJob, state: State, viewer: Viewer, date: Date) -> Bool {
  viewer.row(state.jobs, job.id) is some(booking)
    and booking.date == date
    and job.label == booking.label
    and job.building == booking.building
    and job.building_name == viewer.row(state.buildings, booking.building)?.name
    and job.floor == booking.floor
    and job.window == booking.window
    and job.duration_minutes == booking.duration_minutes
}

spec fn are_stored_points(points: Map<Text, Point>, state: State, viewer: Viewer) -> Bool {
  every id, point in points {
    viewer.row(state.buildings, id) is some(building) and point == building.location.point()
  }
}

spec fn has_stored_location(
  locations: Map<Text, Location>,
  job: PlanJob,
  state: State,
  viewer: Viewer,
) -> Bool {
  viewer.row(state.buildings, job.building) is some(building)
    and identical(locations.get(job.building), some(building.location))
}

// Whether `sent` has just the recorded jobs that have stayed on the day, as they were recorded.
spec fn are_sent_jobs(sent: Map<Text, SentStop>, state: State, viewer: Viewer, date: Date) -> Bool {
  stored = state.records.row((viewer.company(), date)) else return sent.is_empty()
  stops = viewer.open(stored).stops
  (every id, stop in sent {
    stop.job.id == id and stops.has(stop) and has_stayed(stop, state, viewer)
  }) and every stop in stops { not has_stayed(stop, state, viewer) or sent.has(stop.job.id) }
}

spec fn has_stayed(stop: SentStop, state: State, viewer: Viewer) -> Bool {
  viewer.row(state.jobs, stop.job.id) is some(booking) and booking.move_id == stop.move_id
}

pub fn read_rows(state: State, viewer: Viewer, date: Date) -> BookedDay {
  claim if succeeds {
    result.settings == viewer.settings(state)
      and are_stored_crews(result.crews, state, viewer, date)
      and are_stored_jobs(result.jobs, state, viewer, date)
      and are_stored_points(result.travel_points, state, viewer)
      and (every job in result.jobs {
        has_stored_location(result.entered_locations, job, state, viewer)
      })
      and are_sent_jobs(result.sent, state, viewer, date)
  }

  jobs = read_jobs(state, viewer, date)
  var travel_points = Map<Text, Point>(), entered_locations = Map<Text, Location>()
  for at, job in jobs {
    invariant every i in 0..at { entered_locations.has(jobs[i].building) }
    invariant every id, it in entered_locations {
      viewer.row(state.buildings, id) is some(stored) and identical(it, stored.location)
    }

    if entered_locations.has(job.building) { continue }
    location = viewer.find(state.buildings, job.building).location
    travel_points[job.building] = location.point()
    entered_locations[job.building] = location
  }

  (crews, sent) = (read_crews(state, viewer, date), read_sent(state, viewer, date))
  BookedDay {
    settings: viewer.settings(state),
    crews,
    jobs,
    travel_points,
    entered_locations,
    sent,
  }
}

// Leaves out the recorded jobs that have been cancelled or moved, even if they were moved back.
fn read_sent(state: State, viewer: Viewer, date: Date) -> Map<Text, SentStop> {
  claim are_sent_jobs(result, state, viewer, date)

  var sent = Map<Text, SentStop>()
  stored = state.records.get((viewer.company(), date)) else return sent
  for stop in viewer.open(stored).stops {
    booking = state.jobs.get(viewer.key(stop.job.id)) else continue
    if viewer.open(booking).move_id == stop.move_id { sent[stop.job.id] = stop }
  }

  sent
}

fn read_crews(state: State, viewer: Viewer, date: Date) -> List<BookedCrew> {
  claim if succeeds { are_stored_crews(result, state, viewer, date) }

  keys = state.crews.all().under(viewer.company()).keys()
  prove every key in keys { key.0 == viewer.company() }
  prove every later in 0..keys.size {
    every i in 0..later { keys[i].1 < keys[later].1 }
  }

  prove every id: Text {
    if viewer.row(state.crews, id) is not none {
      any key in keys { key.1 == id }
    }
  }

  var crews = List<BookedCrew>()
  for at, key in keys {
    invariant crews.size == at
    invariant every i, crew in crews {
      crew.id == keys[i].1 and is_stored_crew(crew, state, viewer, date)
    }

    Crew { name, depot, shift, days_off } = viewer.find(state.crews, key.1)
    is_off = days_off.has(date)
    crews.push(BookedCrew { id: key.1, name, depot: depot.point(), shift, is_off })
  }

  crews
}

data RankedJob { rank: Text, job: PlanJob }

fn read_jobs(state: State, viewer: Viewer, date: Date) -> List<PlanJob> {
  claim if succeeds { are_stored_jobs(result, state, viewer, date) }

  keys = state.jobs.all_with_key(it => it.day, (viewer.company(), date)).keys()
  prove every key in keys { key.0 == viewer.company() }
  prove every key in keys {
    if viewer.row(state.jobs, key.1) is some(booking) { booking.date == date }
  }

  prove every id: Text {
    if viewer.row(state.jobs, id)?.date == date {
      any key in keys { key.1 == id }
    }
  }

  prove every later in 0..keys.size {
    every i in 0..later { keys[i].1 < keys[later].1 }
  }

  var ranked = List<RankedJob>()
  for at, key in keys {
    invariant ranked.size == at
    invariant every i, it in ranked {
      it.job.id == keys[i].1
        and is_stored_job(it.job, state, viewer, date)
        and it.rank == rank_of(it.job.id, state, viewer)
    }

    booking = viewer.find(state.jobs, key.1)
    job = PlanJob {
      id: key.1,
      label: booking.label,
      building: booking.building,
      building_name: viewer.find(state.buildings, booking.building).name,
      floor: booking.floor,
      window: booking.window,
      duration_minutes: booking.duration_minutes,
    }

    ranked.push(RankedJob { rank: booking.rank(key.1), job })
  }

  ranked.sort_by(it => it.rank[..])
  ranked.map(it => it.job)
}
