import random
import ./samples { crew, job, random_crew, random_job }

fn starts(team: Crew, jobs: [Job]) -> List<Int>? {
  (try schedule(team, jobs)).stops.map(stop => Int(stop.start))
}

test "a job starts once the crew is there and the window is open" {
  expect starts(crew(from: 60), [job(0, km: 5), job(1, km: 7, from: 200)]) == [65, 200]
}

test "a job may start on its window's last minute, and no later" {
  expect starts(crew(), [job(0, km: 5, to: 5)]) == [5]
  expect starts(crew(), [job(0, km: 5, to: 4)]) is none
}

test "a job may end with the shift, and no later" {
  expect starts(crew(to: 15), [job(0, km: 5)]) == [5]
  expect starts(crew(to: 14), [job(0, km: 5)]) is none
}

test "a floor dries before its next job" {
  expect starts(crew(), [job(0), job(1), job(2)]) == [0, 40, 80]
  expect starts(crew(drying: 0), [job(0), job(1)]) == [0, 10]
}

test "a short job elsewhere doesn't cut the drying time" {
  expect starts(crew(), [job(0), job(1, level: 1), job(2)]) == [0, 10, 40]
}

test "the same floor of another building isn't wet" {
  expect starts(crew(), [job(0), job(1, km: 1)]) == [0, 11]
}

test "an inserted job delays those after it, unless one would be late" {
  one = Route(crew()).with_job(job(0, to: 40), 0) else panic("it fits")
  two = one.with_job(job(1), 0) else panic("it fits")
  expect two.stops.map(stop => (stop.job.number, stop.start)) == [(1, 0), (0, 40)]
  expect two.with_job(job(2, level: 1), 0) is none
}

test "appending a job is the same as inserting it last" (seed: u64) {
  var rng = random.new(seed)
  var route = Route(random_crew(edit rng))
  for number in 0..15 {
    new = random_job(edit rng, number)
    longer = route.with_job(new, route.stops.size)
    expected = copy (longer else route).stops
    expect route.append(new) == (longer is not none)
    expect route.stops == expected
  }
}
