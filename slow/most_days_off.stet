// Gives each of the most crews the most days off through the built server, and then reads them,
// plans a day around them and closes the account. It's too slow for the gate, so after
// `stet build`:
//
//     DATA=$(mktemp -d) PROGRAM=tmp/main PORT=8090 URL=http://127.0.0.1:8090 \
//       stet run slow/most_days_off.stet
import exec
import json { Json }
import random
import tasks
import time { Date }
import ../test/support/api {
  Company, Job, NewBuilding, NewCrew, check, hours, sign_up, somewhere, start,
}

const crew_count = 1_000
const day_count = 400
const first_date = Date { year: 2999, month: 1, day: 4 }

data Crew is Json { days_off: List<Date> }
data CrewList is Json { crews: List<Crew> }
data CrewDay is Json { off: Bool }
data Plan is Json { crews: List<CrewDay> }

fn crews_off(company: Company, date: Date) -> Size {
  company.ready_plan<Plan>("{date}").crews.count(crew => crew.off)
}

fn main() {
  var server = start(), rng = random.new(1)
  company = sign_up("ann")
  name = "n".repeat(200)
  ids = company.add_all("/crews", List.filled_by(crew_count, _ => {
    NewCrew { name, depot: somewhere(edit rng), shift: hours(8, 16) }
  }))

  dates = List.filled_by(day_count, i => first_date.plus_days(i) else panic("that's a date"))
  _ = tasks.map(ids, max_tasks: 64, id => {
    for date in reverse dates { _ = company.call("PUT", "/crews/{id}/days-off/{date}") }
  })

  _ = exec.stop(server, :kill, 0s)
  server = start()
  listed = json.decode<CrewList>(company.call("GET", "/crews")).crews
  check(listed.size == crew_count and listed.all(it => it.days_off == dates), "each date is listed")

  last = dates[day_count - 1]
  building = company.add_all("/buildings", [NewBuilding { name, location: somewhere(edit rng) }])[0]
  _ = company.add_all("/jobs", [
    Job {
      label: "",
      date: "{last}",
      building,
      floor: 1,
      window: hours(8, 16),
      duration_minutes: 5,
    },
  ])
  check(crews_off(company, last) == crew_count, "every crew is off")
  _ = company.call("DELETE", "/crews/{ids[0]}/days-off/{last}")
  check(crews_off(company, last) == crew_count - 1, "a day off can be taken back")

  _ = company.call("DELETE", "/me")
  check(exec.stop(server, :term, 10s) is :exited(0), "the server stops cleanly")
}
