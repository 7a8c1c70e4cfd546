part of planner

// The Planner's claim that no job is lost, as one list.
pub proof fn has_each_job(planner: Planner) {
  require planner.is_finished()
  claim is_permutation(
    planner.routes.flat_map(route => route.jobs()) + planner.unplaced.map(it => it.job),
    planner.jobs,
  )

  placed = planner.routes.flat_map(route => route.jobs())
  unplaced = planner.unplaced.map(it => it.job)
  prove every job: Job {
    (placed + unplaced).count_of(job) == planner.jobs.count_of(job)
  } by {
    counts_placed(planner.routes, job)
  }
}

proof fn counts_placed(routes: [Route], job: Job) {
  claim routes.flat_map(route => route.jobs()).count_of(job) == times_placed(routes, job)

  if routes.last() is some(last) { counts_placed(routes[..routes.size - 1], job) }
}
