part of plan

// The planner has each job once, and the plan is the same list with each job looked up by number.
proof fn lists_each_job(plan: Plan, finished: Planner, booked: BookedDay) {
  require finished.is_finished() and finished.jobs.size == booked.jobs.size
  require plan.crews.size == finished.routes.size and plan.unplaced.size == finished.unplaced.size
  require every i, day in plan.crews { shows(day, finished.routes[i], booked) }
  require every i, it in finished.unplaced { plan.unplaced[i].job == booked.jobs[it.job.number] }
  claim is_permutation(listed_jobs(plan), booked.jobs)

  placed = finished.routes.flat_map(route => route.jobs())
  unplaced = finished.unplaced.map(it => it.job)
  prove is_permutation(placed + unplaced, finished.jobs) by { planner.has_each_job(finished) }
  if booked.jobs.first() is some(first) {
    // Every number is in range. `first` is only there to give the lookup a value for any job.
    permutation_map(placed + unplaced, finished.jobs, job => booked.jobs.get(job.number) else first)
    prove finished.jobs.map(job => booked.jobs.get(job.number) else first) == booked.jobs
    prove unplaced.map(job => booked.jobs.get(job.number) else first)
      == plan.unplaced.map(it => it.job)
    shows_placed(plan.crews, finished.routes, booked, first)
  }
}

proof fn shows_placed(days: [CrewDay], routes: [Route], booked: BookedDay, other: PlanJob) {
  require days.size == routes.size, every i, day in days { shows(day, routes[i], booked) }
  claim routes.flat_map(route => route.jobs()).map(job => booked.jobs.get(job.number) else other)
    == days.flat_map(day => day.stops.map(stop => stop.job))

  if days.size > 0 {
    last = days.size - 1
    shows_placed(days[..last], routes[..last], booked, other)
    prove routes[last].jobs().map(job => booked.jobs.get(job.number) else other)
      == days[last].stops.map(stop => stop.job)
  }
}

// The planner holds its kept jobs to the record, and they're all of the unedited ones.
proof fn shows_steady_day(day: CrewDay, crew: Size, finished: Planner, booked: BookedDay) {
  require crew < booked.crews.size and crew < finished.routes.size
  require day.id == booked.crews[crew].id and shows(day, finished.routes[crew], booked)
  require finished.jobs.size == booked.jobs.size
  require every i, job in booked.jobs {
    is_same_job(finished.jobs[i], job, booked)
      and finished.sent.get(i) == sent_job(job, booked)
      and (unedited(job, booked) is none or finished.jobs[i].step is :kept)
  }

  claim is_steady_day(day, booked)

  route = finished.routes[crew]
  prove every i, stop in day.stops {
    if unedited(stop.job, booked) is some(sent) {
      route.jobs()[i].step is :kept
        and finished.sent.get(route.jobs()[i].number)?.start == sent.start.minute
        and day.id == sent.crew
        and stop.start.minute >= sent.start.minute
    }
  }
}
