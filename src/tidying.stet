// Corrects the plan of a day that's over, without changing who did the work.
import ./plan { CrewDay, Plan, PlanJob, PlanStop, UnplacedJob }

// The jobs that have left a day, and the new labels of those that have only been relabelled, by id.
pub data Tidying { gone: Set<Text> = Set(), labels: Map<Text, Text> = Map() }

fn Tidying.relabel(self, job: PlanJob) -> PlanJob {
  PlanJob { ..job, label: @labels.get(job.id) else job.label }
}

spec fn Tidying.spares(self, job: PlanJob) -> Bool {
  not @gone.has(job.id) and not @labels.has(job.id)
}

pub fn Tidying.applied_to(self, was: Plan) -> Plan {
  // Every other job keeps its crew and its whole stop, or its reason.
  claim result.crews.size == was.crews.size
  claim every i, day in was.crews {
    result.crews[i].id == day.id
      and every stop in day.stops { not @spares(stop.job) or result.crews[i].stops.has(stop) }
  }

  claim every it in was.unplaced { not @spares(it.job) or result.unplaced.has(it) }

  crews = was.crews.map(day => CrewDay {
    ..day,
    stops: day.stops
      .filter(it => not @gone.has(it.job.id))
      .map(it => PlanStop { ..it, job: @relabel(it.job) }),
  })

  unplaced = was.unplaced
    .filter(it => not @gone.has(it.job.id))
    .map(it => UnplacedJob { ..it, job: @relabel(it.job) })
  Plan { ..was, crews, unplaced }
}
