// A sent day's `changes`, which say whom to tell: the jobs that aren't as the crews were told.
import json { Json }
import ./clock { ClockTime }
import ./place { Location }
import ./plan { Plan, PlanJob }
import ./record { Record }

// Who does a job, where and when. `crew` and `building` are ids. There's no location if the plan or
// the record is from before layout 5 (see `Plan`).
pub data Assignment {
  crew: Text,
  building: Text,
  floor: Int,
  start: ClockTime,
  end: ClockTime,
  label: Text,
  building_name: Text,
  location: Location?,
}

pub Assignment is Json { writes_null = true }

pub data Change { job_id: Text, label: Text, was: Assignment? = none, now: Assignment? = none }
pub Change is Json { writes_null = true }

fn assignment_of(
  job: PlanJob,
  crew: Str,
  start: ClockTime,
  end: ClockTime,
  locations: Map<Text, Location>,
) -> Assignment {
  PlanJob { label, building, building_name, floor, id: _, window: _, duration_minutes: _ } = job
  Assignment {
    crew,
    building,
    floor,
    start,
    end,
    label,
    building_name,
    location: locations.get(building),
  }
}

// Locations count only if both sides have one.
fn differ(was: Assignment?, now: Assignment?) -> Bool {
  (some(a), some(b)) = (was, now) else return was != now
  if a.location is not none and b.location is not none { return a != b }
  Assignment { ..a, location: none } != Assignment { ..b, location: none }
}

// Lists them by job id. One that has left the day has the label that it was sent with.
pub fn between(sent: Record, plan: Plan) -> List<Change> {
  var jobs = Map<Text, Change>()
  for stop in sent.stops {
    was = assignment_of(stop.job, stop.crew, stop.start, stop.end, sent.locations)
    jobs[stop.job.id] = Change { job_id: stop.job.id, label: stop.job.label, was }
  }

  for crew in plan.crews {
    for stop in crew.stops {
      was = jobs.get(stop.job.id)?.was
      now = assignment_of(stop.job, crew.id, stop.start, stop.end, plan.locations)
      jobs[stop.job.id] = Change { job_id: stop.job.id, label: stop.job.label, was, now }
    }
  }

  for it in plan.unplaced {
    if edit jobs.get(it.job.id) is some(change) { change.label = it.job.label }
  }

  var changes = jobs.values()
  changes.retain(change => differ(change.was, change.now))
  changes.sort_by(change => change.job_id[..])
  changes
}

// Has the name of every crew and building that a change can mention, by id. The plan's are newer.
pub fn names_in(sent: Record, plan: Plan) -> Map<Text, Text> {
  var names = Map<Text, Text>()
  for stop in sent.stops {
    names[stop.crew] = stop.crew_name
    names[stop.job.building] = stop.job.building_name
  }

  for crew in plan.crews {
    names[crew.id] = crew.name
    for stop in crew.stops { names[stop.job.building] = stop.job.building_name }
  }

  for it in plan.unplaced { names[it.job.building] = it.job.building_name }
  names
}
