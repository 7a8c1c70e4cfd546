// What a day's crews were sent. It has its own copy of each name, so it outlasts a deleted job,
// crew or building.
import ./clock { ClockTime }
import ./place { Location }
import ./plan { Plan, PlanJob }

// `move_id` is the booking's. If that has changed, the job has left the day since.
pub data SentStop {
  crew: Text,
  crew_name: Text,
  job: PlanJob,
  start: ClockTime,
  end: ClockTime,
  move_id: Text? = none,
}

// A new label, or a new name for its building, doesn't make a job edited.
pub fn SentStop.is_edited(self, job: PlanJob) -> Bool {
  job.building != @job.building
    or job.floor != @job.floor
    or job.window != @job.window
    or job.duration_minutes != @job.duration_minutes
}

// Each sending has a new `id`. `locations` is by building id, and is empty in a record from before
// layout 5 (see `Plan`).
pub data Record { id: Text, stops: List<SentStop>, locations: Map<Text, Location> = Map() }

pub spec fn is_in_plan(sent: SentStop, plan: Plan) -> Bool {
  any day in plan.crews {
    day.id == sent.crew
      and any stop in day.stops { stop.job == sent.job and stop.start == sent.start }
  }
}

// The stops to record when the plan is sent, crew by crew. `move_ids` is by job id, and has only
// the jobs that were moved from another date.
pub fn stops_to_send(plan: Plan, move_ids: Map<Text, Text>) -> List<SentStop> {
  claim every stop in result { is_in_plan(stop, plan) }
  claim result.map(stop => stop.job) == plan.crews.flat_map(day => day.stops.map(stop => stop.job))

  plan.crews.flat_map(crew => crew.stops.map(stop => {
    SentStop {
      crew: crew.id,
      crew_name: crew.name,
      job: stop.job,
      start: stop.start,
      end: stop.end,
      move_id: move_ids.get(stop.job.id),
    }
  }))
}
