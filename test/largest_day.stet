// Runs the largest day through the built server, kills it during a rebuild, and checks the plan
// that it then serves against the spec's rules. Then it sends the day, changes it, gives
// crews the day off and clears it. Last, it tidies up a past day of the same size.
import csv
import exec
import json { Json }
import random
import tasks
import ./support/api {
  Company, Job, NewBuilding, NewCrew, Row, Span, check, hours, sign_up, somewhere, start,
}

const crew_count = 1_000
const building_count = 10_000
const job_count = 10_000
const drying_minutes = 45
const date = "2999-01-04"
const past_date = "2020-01-04"

data Stop is Json { job: Row, start: Text }
data CrewDay is Json { id: Text, off: Bool, shift: Span, stops: List<Stop> }
data Unplaced is Json { job: Row, reason: Text }
data Change is Json { job_id: Text }

data Plan is Json {
  version: Text,
  crews: List<CrewDay>,
  unplaced: List<Unplaced>,
  changes: List<Change>,
}

fn Plan.placed(self) -> List<Text> { @crews.flat_map(crew => crew.stops.map(stop => stop.job.id)) }

fn minute_of(time: Str) -> Int {
  (time[..2].to_int() else panic("bad hour")) * 60 + (time[3..].to_int() else panic("bad minute"))
}

// Returns the jobs by their ids. They're in few of the buildings, so that many share a floor.
fn book_largest_day(company: Company) -> Map<Text, Job> {
  var rng = random.new(1)
  name = "n".repeat(200)
  _ = company.add_all("/crews", List.filled_by(crew_count, i => {
    NewCrew { name, depot: somewhere(edit rng), shift: hours(6 + i % 12, 14 + i % 12) }
  }))

  buildings = company.add_all("/buildings", List.filled_by(building_count, _ => {
    NewBuilding { name, location: somewhere(edit rng) }
  }))

  jobs = List.filled_by(job_count, _ => {
    (building, floor, opens) = (buildings[rng.below(300)], rng.below(3), 4 + rng.below(20))
    window = hours(opens, opens + rng.below(8))
    Job { label: name, date, building, floor, window, duration_minutes: 5 + rng.below(60) }
  })

  var by_id = Map<Text, Job>()
  for i, id in company.add_all("/jobs", jobs) { by_id[id] = jobs[i] }
  by_id
}

fn check_crew_day(crew: CrewDay, jobs: Map<Text, Job>) {
  var free_at = minute_of(crew.shift.from), mopped_at = Map<(Text, Int), Int>()
  for stop in crew.stops {
    job = jobs.get(stop.job.id) else panic("a job was made up")
    starts = minute_of(stop.start)
    check(free_at <= starts, "a crew does one job at a time")
    check(minute_of(job.window.from) <= starts <= minute_of(job.window.to), "windows are kept")
    if mopped_at.get((job.building, job.floor)) is some(mopped) {
      check(starts - mopped >= drying_minutes, "floors dry")
    }

    free_at = starts + job.duration_minutes
    mopped_at[(job.building, job.floor)] = free_at
  }

  check(free_at <= minute_of(crew.shift.to), "jobs end within the shift")
}

fn set_speed(company: Company, speed_kmh: Int) {
  settings = json.object().put("drying_minutes", drying_minutes).put("speed_kmh", speed_kmh)
  _ = company.call("PUT", "/settings", settings.finish())
}

fn check_sending(company: Company, sent: Plan, jobs: Map<Text, Job>) {
  company.send(date, sent.version)
  gone = sent.placed()[0]
  _ = company.call("DELETE", "/jobs/{gone}")
  steady = company.ready_plan<Plan>(date)
  was_placed = Set.of(sent.placed())
  for i, crew in steady.crews {
    kept = crew.stops.map(stop => stop.job.id).filter(id => was_placed.has(id))
    told = sent.crews[i].stops.map(stop => stop.job.id).filter(id => id != gone)
    check(kept == told, "a cancellation moves no other sent job")
  }

  check(steady.changes.any(it => it.job_id == gone), "the cancellation is listed")

  set_speed(company, 5)
  slowed = company.ready_plan<Plan>(date)
  for crew in slowed.crews { check_crew_day(crew, jobs) }
  check(slowed.placed().size + slowed.unplaced.size == job_count - 1, "no job is lost")
  check(slowed.changes.size > job_count / 2, "slow travel changes most jobs")
  page = company.call("GET", "/days/{date}")
  check(page.count("<li>") == slowed.changes.size, "the page has each change")

  _ = company.call("DELETE", "/days/{date}/send")
  withdrawn = company.ready_plan<Plan>(date)
  check(withdrawn.changes.is_empty(), "the day can be withdrawn")

  // So the steps that follow have a record too.
  company.send(date, withdrawn.version)
}

fn check_days_off(company: Company, jobs: Map<Text, Job>) {
  before = company.ready_plan<Plan>(date)
  absent = before.crews[..crew_count / 2].map(crew => crew.id)
  _ = tasks.map(absent, max_tasks: 64, id => company.call("PUT", "/crews/{id}/days-off/{date}"))
  short = company.ready_plan<Plan>(date)
  for crew in short.crews {
    check(crew.off == absent.has(crew.id), "the plan says who is off")
    check(not crew.off or crew.stops.is_empty(), "a crew that's off has no jobs")
    check_crew_day(crew, jobs)
  }

  check(short.placed().size + short.unplaced.size == job_count - 1, "no job is lost")
  page = company.call("GET", "/days/{date}")
  check(page.count("Day off") == absent.size, "the page has each day off")

  _ = tasks.map(absent, max_tasks: 64, id => company.call("DELETE", "/crews/{id}/days-off/{date}"))
  check(company.ready_plan<Plan>(date).crews == before.crews, "the sent plan comes back")
}

fn check_corrections(company: Company, jobs: Map<Text, Job>) {
  sent = company.ready_plan<Plan>(date)
  var rng = random.new(2)
  name = "m".repeat(200)
  _ = tasks.map(sent.placed(), max_tasks: 64, id => {
    company.call("PUT", "/jobs/{id}", json.encode(Job { ..jobs[id], label: name }))
  })

  relabelled = company.ready_plan<Plan>(date)
  check(relabelled.crews == sent.crews, "new labels move nothing")
  check(relabelled.changes.size == sent.placed().size, "each new label is listed")

  for id in Set.of(jobs.values().map(job => job.building)) {
    _ = company.call("PUT", "/buildings/{id}", json.encode(NewBuilding {
      name,
      location: somewhere(edit rng),
    }))
  }

  still_placed = Set.of(company.ready_plan<Plan>(date).placed()).intersection(Set.of(sent.placed()))
  page = company.call("GET", "/days/{date}")
  for words in ["Its label was", "was called", "is now at"] {
    check(page.count(words) == still_placed.size, "the page has each correction")
  }

  _ = company.call("DELETE", "/days/{date}")
  cleared = company.ready_plan<Plan>(date)
  check(cleared.crews.is_empty(), "the day can be cleared")
  check(cleared.changes.map(it => it.job_id) == sent.placed().sorted(), "each sent job is listed")
}

fn check_tidying(company: Company, jobs: [Job]) {
  ids = company.add_all("/jobs", jobs.map(job => Job { ..job, date: past_date }))
  var expected = company.ready_plan<Plan>(past_date)
  set_speed(company, 200)
  _ = company.call("PUT", "/jobs/{ids[0]}", json.encode(Job {
    ..jobs[0],
    date: past_date,
    label: "Hall",
  }))

  _ = company.call("PUT", "/jobs/{ids[1]}", json.encode(jobs[1]))
  _ = company.call("DELETE", "/jobs/{ids[2]}")

  for edit crew in expected.crews { crew.stops.retain(it => not ids[1..3].has(it.job.id)) }
  expected.unplaced.retain(it => not ids[1..3].has(it.job.id))
  tidied = company.ready_plan<Plan>(past_date)
  check(tidied == Plan { ..expected, version: tidied.version }, "tidying moves no other job")
}

fn main() {
  var server = start()
  company = sign_up("ann")
  jobs = book_largest_day(company)

  set_speed(company, 25)
  _ = exec.stop(server, :kill, 0s)
  server = start()

  plan = company.ready_plan<Plan>(date)
  for crew in plan.crews { check_crew_day(crew, jobs) }
  placed = plan.placed()
  listed = placed + plan.unplaced.map(it => it.job.id)
  check(listed.sorted() == jobs.keys().sorted(), "each job is in the plan once")
  check(placed.size > job_count / 2, "most jobs are placed")

  sheet = csv.rows(company.call("GET", "/days/{date}/plan.csv"), ',')
  check(sheet.size == job_count + 1, "the sheet has a row for each job")
  check(company.call("GET", "/days/{date}").count("<tr><td>") == job_count, "the page has each job")
  check(company.call("GET", "/jobs?date={date}").count(`"id"`) == job_count, "each job is listed")
  check(
    company.call("GET", "/buildings").count(`"id"`) == building_count,
    "each building is listed",
  )

  check_sending(company, plan, jobs)
  check_days_off(company, jobs)
  check_corrections(company, jobs)
  check_tidying(company, jobs.values())
  check(exec.stop(server, :term, 10s) is :exited(0), "the server stops cleanly")
}
