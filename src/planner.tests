import random
import ./model
import ./samples { crew, job, random_crew, random_job }

fn planned(crews: [Crew], jobs: [Job]) -> Planner {
  var planner = Planner(crews, jobs)
  planner.advance(jobs.size)
  expect planner.is_finished()
  planner
}

fn numbers(crews: [Crew], jobs: [Job]) -> List<List<Int>> {
  planned(crews, jobs).routes.map(route => route.stops.map(stop => Int(stop.job.number)))
}

fn reasons(crews: [Crew], jobs: [Job]) -> List<Reason> {
  planned(crews, jobs).unplaced.map(it => it.reason)
}

test "a job goes to the crew that travels least" {
  expect numbers([crew(km: 0), crew(km: 20)], [job(0, km: 18), job(1, km: 3)]) == [[1], [0]]
}

test "a job goes to a farther crew if the nearer would wait longer" {
  expect numbers([crew(), crew(km: 5, from: 100)], [job(0, from: 105)]) == [[], [0]]
}

test "a tie goes to the first crew" {
  expect numbers([crew(), crew()], [job(0), job(1, level: 1)]) == [[0, 1], []]
}

test "an earlier booking keeps its place" {
  expect numbers([crew()], [job(0, km: 5, to: 5), job(1, to: 0)]) == [[0]]
}

test "a day with no jobs is finished at once" { expect Planner([crew()], []).is_finished() }

test "each unplaced job has its reason" {
  expect reasons([], [job(0)]) == [:no_crews]
  expect reasons([crew(from: 100)], [job(0, to: 99), job(1, from: 471)])
    == [:outside_shifts, :outside_shifts]
  expect reasons([crew()], [job(0, km: 20, to: 19), job(1, km: 471)]) == [:too_far, :too_far]
  expect reasons([crew()], [job(0, to: 0), job(1, to: 39)]) == [:floor_wet]
  expect reasons([crew()], [job(0, to: 0), job(1, to: 9)]) == [:crews_busy]
}

test "the plan is the plain model's, however the work is divided" (seed: u64) {
  var rng = random.new(seed), crews = List<Crew>(), jobs = List<Job>()
  for _ in 0..rng.below(4) { crews.push(random_crew(edit rng)) }
  for number in 0..rng.below(30) { jobs.push(random_job(edit rng, number)) }

  var planner = Planner(crews, jobs)
  while not planner.is_finished() { planner.advance(rng.below(10)) }

  (days, unplaced) = model.plan(crews, jobs)
  expect planner.routes.map(route => route.jobs()) == days
  expect planner.unplaced.map(it => it.job) == unplaced
  for i, route in planner.routes {
    expect route.stops.map(stop => Int(stop.start)) == model.time_day(crews[i], days[i])?.starts
  }
}
