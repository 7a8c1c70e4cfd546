// Crews and jobs for the planner's tests. They're on one road, where a kilometer takes a minute.
import random
import ./clock { Minute }
import ./place { Point }
import ./route { Crew, DryingMinutes, Floor, Job, Span, WorkMinutes }

fn at_km(km: Size) -> Point { Point { x: km * 1000, y: 0, z: 0 } }

pub fn crew(km: Size = 0, from: Minute = 0, to: Minute = 480, drying: DryingMinutes = 30) -> Crew {
  Crew { depot: at_km(km), shift: Span { from, to }, speed: 60, drying }
}

pub fn off(team: Crew) -> Crew { Crew { ..team, is_off: true } }

// Each kilometer has one building.
pub fn job(
  number: Size,
  km: Size = 0,
  level: Int = 0,
  from: Minute = 0,
  to: Minute = 480,
  minutes: WorkMinutes = 10,
) -> Job {
  floor = Floor { building: km, level }
  Job { number, point: at_km(km), floor, window: Span { from, to }, minutes }
}

pub fn random_crew(edit rng: random.Rng) -> Crew {
  from = rng.below(60)
  crew(rng.below(20), from, from + 1 + rng.below(300), drying: rng.below(5) * 15)
}

// There are few floors, so that jobs often share one.
pub fn random_job(edit rng: random.Rng, number: Size) -> Job {
  from = rng.below(2) * rng.below(300)
  to = from + rng.below(3) * rng.below(150)
  job(number, rng.below(4) * 6, rng.below(2), from, to, minutes: 1 + rng.below(25))
}
