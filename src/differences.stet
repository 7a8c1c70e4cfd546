// Whom to tell: the jobs that aren't where the crews were told.
import json { Json }
import ./clock { ClockTime }
import ./plan { Plan }
import ./record { Record, SentStop }

// `crew` and `building` are ids.
pub data Place {
  crew: Text,
  building: Text,
  floor: Int,
  start: ClockTime,
  end: ClockTime,
  label: Text,
}

pub data Change { job_id: Text, label: Text, was: Place? = none, now: Place? = none }
pub Change is Json { writes_null = true }

fn place_of(stop: SentStop) -> Place {
  SentStop { crew, job, start, end, crew_name: _, move_id: _ } = stop
  Place { crew, building: job.building, floor: job.floor, start, end, label: job.label }
}

// Lists them by job id. One that has left the day has the label that it was sent with.
pub fn between(sent: Record, plan: Plan) -> List<Change> {
  var jobs = Map<Text, Change>()
  for stop in sent.stops {
    jobs[stop.job.id] = Change { job_id: stop.job.id, label: stop.job.label, was: place_of(stop) }
  }

  for stop in record.stops_of(plan) {
    was = jobs.get(stop.job.id)?.was
    jobs[stop.job.id] = Change {
      job_id: stop.job.id,
      label: stop.job.label,
      was,
      now: place_of(stop),
    }
  }

  for it in plan.unplaced {
    if edit jobs.get(it.job.id) is some(change) { change.label = it.job.label }
  }

  var changes = jobs.values()
  changes.retain(change => change.was != change.now)
  changes.sort_by(change => change.job_id[..])
  changes
}

// Has the name of every crew and building that a change can mention, by id. The plan's are newer.
pub fn names_in(sent: Record, plan: Plan) -> Map<Text, Text> {
  var names = Map<Text, Text>()
  for stop in sent.stops {
    names[stop.crew] = stop.crew_name
    names[stop.job.building] = stop.job.building_name
  }

  for crew in plan.crews {
    names[crew.id] = crew.name
    for stop in crew.stops { names[stop.job.building] = stop.job.building_name }
  }

  for it in plan.unplaced { names[it.job.building] = it.job.building_name }
  names
}
