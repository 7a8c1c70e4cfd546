// Builds every crew's day by cheapest insertion. It places one job at a time, so a caller can stop
// between any two and let other work have a turn.
part proofs/planner

import ./clock { Minute }
import ./insertion { Opening, Slack, are_slacks }
import ./keeping { Sent, follows_record, is_marked, still_fits }
import ./route { Crew, Job, Route, Step, Stop, has_room, has_room_at, is_on_time }

// Why a job has no place. Each applies only if the ones before it don't. Crews that are off don't
// count. `true_reason` says what each one means, and reasons.stet has their words.
pub type Reason = no_crews | outside_shifts | too_far | floor_wet | crews_busy

pub data Unplaced { job: Job, reason: Reason }

// Each step goes through `jobs`, and deals with those that are its own. The present one has passed
// the first `done`. `routes` and `slacks` have an item for each crew.
pub type Planner {
  pub readonly jobs: List<Job>,
  pub readonly sent: Map<Size, Sent>,
  pub readonly step: Step,
  pub readonly done: Size,
  pub readonly routes: List<Route>,
  pub readonly unplaced: List<Unplaced>,
  slacks: List<List<Slack>>,
}
  claim @done <= @jobs.size and @step is not :kept
  claim is_numbered(@jobs)
  claim @slacks.size == @routes.size and every i, route in @routes { are_slacks(route, @slacks[i]) }

  // No job is lost, repeated, altered or made up.
  claim every job: Job {
    times_placed(@routes, job) + @unplaced.count(it => it.job == job)
      == Int(@jobs.get(job.number) == job and is_before(job, @step, @done))
  }
  claim every route in @routes {
    every job in route.jobs() {
      @jobs.get(job.number) == job and is_before(job, @step, @done)
    }
  }
  claim every it in @unplaced {
    @jobs.get(it.job.number) == it.job and is_before(it.job, @step, @done)
  }

  // A kept job stays with the crew that it was sent to, in its recorded order.
  claim every crew, route in @routes { follows_record(route.jobs(), crew, @sent) }
  claim every it in @unplaced { it.job.step is not :kept }

  // No customer is turned away if a crew could have fitted the job in among those placed before it.
  claim every it in @unplaced {
    every route in @routes { not had_room(route, it.job, route.crew.drying) }
  }
  claim every it in @unplaced { it.reason == true_reason(@routes, it.job) }

pub spec fn is_numbered(jobs: [Job]) -> Bool {
  every i, job in jobs { job.number == i }
}

pub spec fn times_placed(routes: [Route], job: Job) -> Int {
  routes.sum(route => route.jobs().count(it => it == job))
}

// Whether the job's turn comes before that of job `number` in `step`.
spec fn is_before(job: Job, step: Step, number: Int) -> Bool {
  Int(job.step) < Int(step) or (job.step == step and job.number < number)
}

// The jobs on a route that were placed before that turn, in the route's order.
spec fn placed_before(route: Route, step: Step, number: Int) -> [Job] {
  route.jobs().filter(job => is_before(job, step, number))
}

// Whether the route had room for the job when its turn came.
spec fn had_room(route: Route, job: Job, drying: Int) -> Bool {
  has_room(route.crew, placed_before(route, job.step, job.number), job, drying)
}

// What each reason means, for a job that had no room.
spec fn true_reason(routes: [Route], job: Job) -> Reason {
  if every route in routes { route.crew.is_off } { return :no_crews }
  if every route in routes { not shift_holds(route.crew, job) } { return :outside_shifts }
  if every route in routes { not has_room(route.crew, [], job, 0) } { return :too_far }
  if any route in routes { had_room(route, job, 0) } { :floor_wet } else { :crews_busy }
}

spec fn shift_holds(crew: Crew, job: Job) -> Bool {
  any start: Minute { is_on_time(crew, Stop { job, start }) }
}

// `after` has all of `before` in the same order, and perhaps `job` too.
spec fn keeps_order(before: [Job], after: [Job], job: Job) -> Bool {
  after == before or any at in 0..before.size + 1 { after == before[..at] + [job] + before[at..] }
}

// The crews start with the sent jobs that they can keep. `sent` is by the jobs' numbers.
pub fn Planner.new(
  crews: [Crew],
  take jobs: List<Job>,
  take sent: Map<Size, Sent> = Map(),
) -> Planner {
  proved require is_numbered(jobs)
  claim result.crews() == crews and identical(result.sent, old sent)
  claim result.jobs.size == old jobs.size and result.done == 0
  claim every i, job in result.jobs { is_marked(job, (old jobs)[i], result.sent.get(i)) }
  claim if still_fits(crews, old jobs, result.sent) {
    every number, it in result.sent { it.is_edited or result.jobs.get(number)?.step == :kept }
  }

  routes = keeping.keep(crews, edit jobs, sent)
  slacks = routes.map(route => insertion.slacks_of(route))
  step: Step = if sent.is_empty() { :unsent } else { :sent }
  Planner { jobs, sent, step, done: 0, routes, unplaced: [], slacks }
}

pub fn Planner.crews(self) -> List<Crew> { @routes.map(route => route.crew) }

pub fn Planner.is_finished(self) -> Bool { @step is :unsent and @done == @jobs.size }

spec fn Planner.jobs_dealt_with(self) -> Int {
  @routes.sum(route => route.stops.size) + @unplaced.size
}

// Deals with the next `count` jobs, or all that are left if that's fewer.
pub fn Planner.advance(edit self, count: Size) {
  claim @jobs == old @jobs and identical(@sent, old @sent)
  claim @is_finished() or @jobs_dealt_with() == (old self).jobs_dealt_with() + count

  // Each crew keeps the jobs that it had, in the order that it had them.
  claim @routes.size == old @routes.size
  claim every i in 0..@routes.size {
    @routes[i].crew == (old @routes)[i].crew
      and placed_before(@routes[i], old @step, old @done) == (old @routes)[i].jobs()
  }

  var left = count
  while left > 0 and not @is_finished() {
    invariant @jobs_dealt_with() + left == (old self).jobs_dealt_with() + count
    invariant Int(old @step) < Int(@step) or (@step == old @step and old @done <= @done)
    invariant every i in 0..@routes.size {
      @routes[i].crew == (old @routes)[i].crew
        and placed_before(@routes[i], old @step, old @done) == (old @routes)[i].jobs()
    }

    if @done == @jobs.size {
      @step = :unsent
      @done = 0
    } else if @jobs[@done].step != @step {
      @done += 1
    } else {
      @place_next()
      left -= 1
    }
  }
}

fn Planner.place_next(edit self) {
  require @done < @jobs.size and @jobs[@done].step == @step
  claim @jobs == old @jobs and identical(@sent, old @sent) and @routes.size == old @routes.size
  claim @step == old @step and @done == old @done + 1
  claim @jobs_dealt_with() == (old self).jobs_dealt_with() + 1
  claim every i in 0..@routes.size {
    @routes[i].crew == (old @routes)[i].crew
      and keeps_order((old @routes)[i].jobs(), @routes[i].jobs(), @jobs[old @done])
  }

  job = @jobs[@done]
  if @cheapest_opening(job) is some((crew, opening)) {
    longer = @routes[crew].with_job(job, opening.position)
    prove longer is not none  // So a rebuild can't stop at the next line.
    route = longer else panic("an opening fits its job")
    @slacks[crew] = insertion.slacks_of(route)
    @routes[crew] = route
  } else {
    @unplaced.push(Unplaced { job, reason: @reason_for(job) })
  }

  @done += 1
}

// Returns a crew's index with its opening. A sent job stays with its recorded crew if that has
// room. Otherwise a tie goes to the first crew.
fn Planner.cheapest_opening(self, job: Job) -> (Size, Opening)? {
  claim match result {
    some((i, opening)) => i < @routes.size
      and has_room_at(
        @routes[i].crew,
        @routes[i].jobs(),
        job,
        @routes[i].crew.drying,
        opening.position,
      )
    none => every route in @routes {
      not has_room(route.crew, route.jobs(), job, route.crew.drying)
    }
  }

  if @sent.get(job.number)?.crew is some(crew) {
    route = @routes[crew]
    if insertion.cheapest(route, @slacks[crew], job, route.crew.drying) is some(opening) {
      return (crew, opening)
    }
  }

  var best: (Size, Opening)? = none
  for crew, route in @routes {
    opening = insertion.cheapest(route, @slacks[crew], job, route.crew.drying) else continue
    if best is some((_, so_far)) and so_far.cost <= opening.cost { continue }
    best = (crew, opening)
  }

  best
}

fn Planner.reason_for(self, job: Job) -> Reason {
  proved require job.step == @step and job.number == @done
  claim result == true_reason(@routes, job)

  if @routes.all(route => route.crew.is_off) { return :no_crews }
  if not @routes.any(route => is_on_shift(route.crew, job)) { return :outside_shifts }
  if not @routes.any(route => could_do_alone(route.crew, job)) { return :too_far }
  for crew, route in @routes {
    if insertion.cheapest(route, @slacks[crew], job, drying: 0) is not none { return :floor_wet }
  }

  :crews_busy
}

fn is_on_shift(crew: Crew, job: Job) -> Bool {
  claim result == shift_holds(crew, job)

  max(crew.shift.from, job.window.from) <= crew.latest_start(job)
}

fn could_do_alone(crew: Crew, job: Job) -> Bool {
  claim result == has_room(crew, [], job, 0)

  start = max(crew.arrival([], job.point), job.window.from)
  prove if start <= crew.latest_start(job) { has_room_at(crew, [], job, 0, 0) } by {
    day = route.LongerDay { position: 0, stops: [Stop { job, start }] }
    prove route.inserts(day, [], job) and route.is_workable(crew, day, 0)
  }

  start <= crew.latest_start(job)
}
