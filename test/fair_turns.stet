// Has a small firm edit its day through the built server while large companies are being rebuilt.
// It checks who finishes first, and not how long they take, so a slow machine doesn't fail it.
import exec
import json { Json }
import random
import tasks
import time { Date }
import ./support/api { Company, Job, NewBuilding, NewCrew, check, hours, sign_up, somewhere, start }

// Twice as many as src/turns.stet has workers, so that there's never one to spare.
const large_count = 8

const first_date = Date { year: 2999, month: 1, day: 4 }

data Day is Json { status: Text }
data DayList is Json { days: List<Day> }

fn days_waiting(company: Company) -> Size {
  json.decode<DayList>(company.call("GET", "/days")).days.count(day => day.status != "ready")
}

fn wait_for_plans(company: Company) {
  for _ in 0..24_000 {
    if days_waiting(company) == 0 { return }
    _ = tasks.sleep(10ms)
  }

  panic("the plans were never rebuilt")
}

fn random_job(edit rng: random.Rng, buildings: [Text], days_later: Int) -> Job {
  opens = 4 + rng.below(20)
  Job {
    label: "",
    date: "{first_date.plus_days(days_later) else panic("that's a date")}",
    building: buildings[rng.below(buildings.size)],
    floor: rng.below(3),
    window: hours(opens, opens + rng.below(8)),
    duration_minutes: 5 + rng.below(60),
  }
}

// The crews come last, since until then each rebuild is quick.
fn set_up(name: Str, crew_count: Size, job_count: Size, day_count: Size) -> Company {
  var rng = random.new(1)
  company = sign_up(name)
  buildings = company.add_all("/buildings", List.filled_by(100, _ => {
    NewBuilding { name, location: somewhere(edit rng) }
  }))

  _ = company.add_all("/jobs", List.filled_by(job_count, i => {
    random_job(edit rng, buildings, i % day_count)
  }))

  _ = company.add_all("/crews", List.filled_by(crew_count, i => {
    NewCrew { name, depot: somewhere(edit rng), shift: hours(6 + i % 12, 14 + i % 12) }
  }))

  wait_for_plans(company)
  company
}

// This puts all of the company's days out of date.
fn set_drying(company: Company, minutes: Int) {
  _ = company.call("PUT", "/settings", "\{\"drying_minutes\":{minutes},\"speed_kmh\":25}")
}

fn rebuild(company: Company, drying_minutes: Int) {
  set_drying(company, drying_minutes)
  wait_for_plans(company)
}

fn main() {
  server = start()
  small = set_up("small", crew_count: 2, job_count: 20, day_count: 1)

  large = tasks.map_index(large_count, i => {
    set_up("large{i}", crew_count: 1_000, job_count: 10_000, day_count: 1)
  })

  for company in large { set_drying(company, 45) }
  _ = tasks.sleep(200ms)  // so that they have taken every worker
  rebuild(small, 45)
  check(large.all(it => days_waiting(it) == 1), "a small firm gets ahead of the largest days")
  for company in large { wait_for_plans(company) }

  busy = set_up("busy", crew_count: 100, job_count: 10_000, day_count: 2_000)
  set_drying(busy, 50)
  rebuild(small, 50)
  check(days_waiting(busy) > 1_000, "a small firm gets ahead of a company with the most days")
  wait_for_plans(busy)

  check(exec.stop(server, :term, 10s) is :exited(0), "the server stops cleanly")
}
