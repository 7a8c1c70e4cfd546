// The two days that most scenes start from. Each has one building, Mill, where its crews' depots
// are too. Each job takes an hour, and may start from 08:00 to 10:00.
import ./scenes { add, building, crew, sign_up }
import ./test_day { TestDay }

pub const first_plan = "A: P 08:00, Q 09:00, R 10:00 | B: S 08:00"

// Crews A and B work 08:00 to 11:00, and have `first_plan`. P and R share a floor.
pub fn busy_day(company: Str = "ann", idle_crews: [Str] = []) -> TestDay {
  floors = Map<Text, Int>.of_pairs([("P", 1), ("Q", 2), ("R", 1), ("S", 3), ("T", 4), ("U", 5)])
  var day = TestDay { client: sign_up(company), floors }
  for name in ["A", "B"] + idle_crews {
    day.ids[name] = add(day.client, "/crews", crew(name, to: "11:00"))
  }

  day.ids["Mill"] = add(day.client, "/buildings", building("Mill"))
  for name in ["P", "Q", "R", "S"] { day.book(name) }
  expect day.outline() == first_plan + idle_crews.map(name => " | {name}: ").join("")
  day
}

// Crew A works 08:00 to 17:00 in London, and has only these jobs. No two share a floor.
pub fn one_crew_day(jobs: [Str]) -> TestDay {
  floors = Map<Text, Int>.of_pairs([("P", 1), ("Q", 2), ("R", 3), ("T", 4)])
  var day = TestDay { client: sign_up("ann"), floors }
  day.ids["A"] = add(day.client, "/crews", crew("A", 51.5, "08:00", "17:00", -0.12))
  day.ids["Mill"] = add(day.client, "/buildings", building("Mill", 51.5, -0.12))
  for name in jobs { day.book(name) }
  day
}
