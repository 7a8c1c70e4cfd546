// Corrects the plan of a day that's over, without changing who did the work.
import ./plan { CrewDay, Plan, PlanJob, PlanStop, UnplacedJob }

// The jobs that have left a day, and the new labels of those that have only been relabelled, by id.
pub data Tidying { gone: Set<Text> = Set(), labels: Map<Text, Text> = Map() }

fn Tidying.relabel(self, job: PlanJob) -> PlanJob {
  PlanJob { ..job, label: @labels.get(job.id) else job.label }
}

pub fn Tidying.applied_to(self, was: Plan) -> Plan {
  crews = was.crews.map(day => CrewDay {
    ..day,
    stops: day.stops
      .filter(it => not @gone.has(it.job.id))
      .map(it => PlanStop { ..it, job: @relabel(it.job) }),
  })

  unplaced = was.unplaced
    .filter(it => not @gone.has(it.job.id))
    .map(it => UnplacedJob { ..it, job: @relabel(it.job) })
  Plan { ..was, crews, unplaced }
}
