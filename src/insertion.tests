import random
import ./model
import ./route { Crew }
import ./samples { crew, job, random_crew, random_job }

fn opening_after(team: Crew, placed: [Job], new: Job) -> Opening? {
  var route = Route(team)
  for each_job in placed {
    route = route.with_job(each_job, route.stops.size) else panic("the example fits")
  }

  cheapest(route, slacks_of(route), new, team.drying)
}

test "a job goes where it's on the way" {
  placed = [job(0, km: 10), job(1, km: 20), job(2, km: 5)]
  expect opening_after(crew(), placed, job(3, km: 15, to: 40))
    == Opening { position: 1, cost: Cost { travel_and_waiting: 0, travel: 0 } }
}

test "a job on another floor fills the wait for a floor to dry" {
  expect opening_after(crew(), [job(0), job(1)], job(2, level: 1))
    == Opening { position: 1, cost: Cost { travel_and_waiting: -10, travel: 0 } }
}

test "a job can't wet a floor that's needed two stops later" {
  placed = [job(0, level: 1, from: 10, to: 10), job(1, from: 20, to: 39)]
  expect opening_after(crew(), placed, job(2, to: 0)) is none
  expect opening_after(crew(drying: 29), placed, job(2, to: 0))?.position == 0
}

test "the position and its cost are those of trying every one" (seed: u64) {
  var rng = random.new(seed)
  var route = Route(random_crew(edit rng))
  for number in 0..25 {
    new = random_job(edit rng, number)
    found = cheapest(route, slacks_of(route), new, route.crew.drying)
    expect found.map(it => (it.position, (it.cost.travel_and_waiting, it.cost.travel)))
      == model.best_choice(route.crew, route.jobs(), new).map(it => (it.position, it.cost))

    if found is some(opening) {
      route = route.with_job(new, opening.position) else panic("the opening doesn't fit")
    }
  }
}
