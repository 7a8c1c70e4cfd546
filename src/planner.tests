import random
import ./model { Recorded }
import ./samples { crew, job, off, random_crew, random_job }

fn planned(crews: [Crew], jobs: [Job]) -> Planner {
  var planner = Planner(crews, jobs)
  planner.advance(jobs.size)
  expect planner.is_finished()
  planner
}

fn numbers(crews: [Crew], jobs: [Job]) -> List<List<Int>> {
  planned(crews, jobs).routes.map(route => route.stops.map(stop => Int(stop.job.number)))
}

fn reasons(crews: [Crew], jobs: [Job]) -> List<Reason> {
  planned(crews, jobs).unplaced.map(it => it.reason)
}

test "a job goes to the crew that travels least" {
  expect numbers([crew(km: 0), crew(km: 20)], [job(0, km: 18), job(1, km: 3)]) == [[1], [0]]
}

test "a job goes to a farther crew if the nearer would wait longer" {
  expect numbers([crew(), crew(km: 5, from: 100)], [job(0, from: 105)]) == [[], [0]]
}

test "a tie goes to the first crew" {
  expect numbers([crew(), crew()], [job(0), job(1, level: 1)]) == [[0, 1], []]
}

test "an earlier booking keeps its place" {
  expect numbers([crew()], [job(0, km: 5, to: 5), job(1, to: 0)]) == [[0]]
}

test "a day with no jobs is finished at once" { expect Planner([crew()], []).is_finished() }

test "each unplaced job has its reason" {
  expect reasons([], [job(0)]) == [:no_crews]
  expect reasons([crew(from: 100)], [job(0, to: 99), job(1, from: 471)])
    == [:outside_shifts, :outside_shifts]
  expect reasons([crew()], [job(0, km: 20, to: 19), job(1, km: 471)]) == [:too_far, :too_far]
  expect reasons([crew()], [job(0, to: 0), job(1, to: 39)]) == [:floor_wet]
  expect reasons([crew()], [job(0, to: 0), job(1, to: 9)]) == [:crews_busy]
}

test "a crew that's off gets no job, even if it's the nearest" {
  expect numbers([off(crew()), crew(km: 20)], [job(0)]) == [[], [0]]
}

test "a job's reason counts only the crews that are working" {
  expect reasons([off(crew()), off(crew())], [job(0)]) == [:no_crews]
  expect reasons([off(crew()), crew(from: 100)], [job(0, to: 99)]) == [:outside_shifts]
  expect reasons([off(crew()), crew(km: 20)], [job(0, to: 19)]) == [:too_far]
  expect reasons([off(crew()), crew()], [job(0, to: 0), job(1, to: 39)]) == [:floor_wet]
  expect reasons([off(crew()), crew()], [job(0, to: 0), job(1, to: 9)]) == [:crews_busy]
}

test "a day off is planned as if the crew weren't there" (seed: u64) {
  var rng = random.new(seed)
  working = List.filled_by(rng.below(4), _ => random_crew(edit rng))
  jobs = List.filled_by(rng.below(30), number => random_job(edit rng, number))
  at = rng.below(working.size + 1)
  var crews = copy working, expected = numbers(working, jobs)
  crews.insert(at, off(random_crew(edit rng)))
  expected.insert(at, [])
  expect numbers(crews, jobs) == expected
  expect planned(crews, jobs).unplaced == planned(working, jobs).unplaced
}

test "the plan is the plain model's, however the work is divided" (seed: u64) {
  var rng = random.new(seed), crews = List<Crew>(), jobs = List<Job>()
  for _ in 0..rng.below(4) { crews.push(random_crew(edit rng)) }
  for number in 0..rng.below(30) { jobs.push(random_job(edit rng, number)) }

  var planner = Planner(crews, jobs)
  while not planner.is_finished() { planner.advance(rng.below(10)) }

  (days, unplaced) = model.plan(crews, jobs)
  expect planner.routes.map(route => route.jobs()) == days
  expect planner.unplaced.map(it => it.job) == unplaced
  for i, route in planner.routes {
    expect route.stops.map(stop => Int(stop.start)) == model.time_day(crews[i], days[i])?.starts
  }
}

test "a job's reason is judged against the sent jobs, even those booked after it" {
  jobs = [job(0, from: 20, to: 20), job(1, to: 20)]
  for (start, reason) in [(0, Reason.floor_wet), (20, Reason.crews_busy)] {
    var planner =
      Planner([crew()], jobs, Map.of_pairs([(1, Sent { crew: 0, start, is_edited: false })]))
    planner.advance(1)
    expect planner.unplaced == [Unplaced { job: jobs[0], reason }]
  }
}

// Plans and sends a day. Then some of its jobs leave and come back, some are edited, and some of
// its crews change, are off or go.
fn sent_and_changed(edit rng: random.Rng) -> (List<Crew>, List<Job>, List<List<Recorded>>) {
  var crews = List.filled_by(rng.below(5), _ => random_crew(edit rng))
  var jobs = List.filled_by(rng.below(30), number => random_job(edit rng, number))
  var record = List<List<Recorded>>()
  for route in planned(crews, jobs).routes {
    var sent = List<Recorded>()
    for stop in route.stops {
      (number, is_edited) = (stop.job.number, rng.below(5) == 0)
      if is_edited { jobs[number] = random_job(edit rng, number) }
      if rng.below(5) > 0 { sent.push(Recorded { number, start: stop.start, is_edited }) }
    }

    record.push(sent)
  }

  for edit it in crews {
    if rng.below(3) == 0 { it = random_crew(edit rng) }
    it.is_off = rng.below(6) == 0
  }

  if rng.below(3) == 0 { _ = crews.pop() }
  (crews, jobs, record)
}

fn without_steps(jobs: [Job]) -> List<Job> { jobs.map(it => Job { ..it, step: :unsent }) }

test "a sent day's plan is the plain model's, however the work is divided" (seed: u64) {
  var rng = random.new(seed), sent = Map<Size, Sent>()
  (crews, jobs, record) = sent_and_changed(edit rng)
  for i, stops in record {
    to: Size? = if i < crews.size { i } else { none }
    for it in stops.sorted_by(it => it.number) {
      sent[it.number] = Sent { crew: to, start: it.start, is_edited: it.is_edited }
    }
  }

  var planner = Planner(crews, jobs, sent)
  while not planner.is_finished() { planner.advance(rng.below(10)) }

  (days, unplaced) = model.plan(crews, jobs, record)
  expect planner.routes.map(route => without_steps(route.jobs())) == days
  expect without_steps(planner.unplaced.map(it => it.job)) == unplaced
  for i, route in planner.routes {
    expect route.stops.map(stop => Int(stop.start)) == model.time_day(crews[i], days[i])?.starts
  }
}
