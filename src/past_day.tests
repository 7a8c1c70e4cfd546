// Tidying up a day that's over, through the server.
import csv
import json
import random
import tasks
import server/scenarios { kill, move_clock, start }
import ./plan { Plan, PlanJob }
import ./sample_days { one_crew_day }
import ./scenes { add, building, crew, job, with_server }
import ./test_day { TestDay, send_version }

const past = "2020-03-04"

// Crew A did P, Q and R, and has since been deleted.
fn with_past_day(scene: fn(edit TestDay)) {
  with_server(() => {
    var day = one_crew_day([])
    for name in ["P", "Q", "R"] { day.book(name, past) }
    expect day.outline(past) == "A: P 08:00, Q 09:00, R 10:00"
    expect day.client.delete("/crews/{day.id("A")}").status() == 204
    scene(edit day)
  })
}

test "relabelling, moving and cancelling leave who did the work as it was" with scenarios {
  with_past_day(day => {
    earlier = day.plan(past).text_at("version")
    day.change("P", day.booking("P", past, label: "Hall"))
    expect day.outline(past) == "A: Hall 08:00, Q 09:00, R 10:00"
    expect day.plan(past).text_at("version") != earlier

    day.change("Q", day.booking("Q"))
    expect day.outline() == "Q no_crews"
    kill()
    start([])
    expect day.outline(past) == "A: Hall 08:00, R 10:00"
    expect day.plan(past).int_at("crews.0.stops.1.wait_minutes") == 0

    day.cancel("P")
    expect day.outline(past) == "A: R 10:00"
    day.cancel("R")
    expect not day.is_listed(past)
  })
}

test "booking, moving onto it or any other edit plans a past day afresh" with scenarios {
  with_past_day(day => {
    match each("book", "move", "building", "floor", "window", "duration") {
      "book" => day.book("T", past)
      "move" => {
        day.book("T", "2020-03-05")
        day.change("T", day.booking("T", past))
      }
      "building" => {
        day.ids["Barn"] = add(day.client, "/buildings", building("Barn"))
        day.change("P", day.booking("P", past, building: "Barn"))
      }
      "floor" => day.change("P", job(day.id("Mill"), "P", past, floor: 9, to: "10:00"))
      "window" => day.change("P", day.booking("P", past, to: "11:00"))
      else => day.change("P", day.booking("P", past, minutes: 5))
    }

    expect day.outline(past).starts_with("P no_crews | Q no_crews | R no_crews")
  })
}

test "a move between two past days tidies the first, and plans the second afresh" with scenarios {
  with_server(() => {
    var day = one_crew_day([])
    next = "2020-03-05"
    for name in ["P", "Q"] { day.book(name, past) }
    day.book("R", next)
    expect day.outline(past) == "A: P 08:00, Q 09:00" and day.outline(next) == "A: R 08:00"

    expect day.client.delete("/crews/{day.id("A")}").status() == 204
    day.change("P", day.booking("P", next))
    expect day.outline(past) == "A: Q 09:00"
    expect day.outline(next) == "R no_crews | P no_crews"
  })
}

test "a watcher is told when a past day is tidied, and not if nothing changes" with scenarios {
  with_past_day(day => {
    events = day.client.stream("/days/{past}/events")
    expect events.read_for(5s).size == 1
    for count in [1, 0] {
      day.change("P", day.booking("P", past, label: "Hall"))
      expect events.read_for(5s).size == count
    }

    day.cancel("Q")
    expect events.read_for(5s).size == 1
  })
}

test "dispatchers who tidy at once, with or without a new booking, lose nothing" with scenarios {
  has_booking = each(false, true)
  with_past_day(day => {
    _ = simulate(
      only: [],
      () => tasks.all(
        () => day.change("P", day.booking("P", past, label: "Hall")),
        () => day.cancel("Q"),
        () => if has_booking { _ = add(day.client, "/jobs", day.booking("T", past)) },
      ),
    )

    expect day.outline(past)
      == if has_booking {
        "Hall no_crews | R no_crews | T no_crews"
      } else {
        "A: Hall 08:00, R 10:00"
      }
  })
}

// Each run has a different fault: a crash, a power loss, a full disk or a failed sync.
test "whatever fails, a past day loses just the job that was cancelled" with scenarios {
  set_time_limit(120s)
  with_past_day(day => {
    reply = simulate(() => day.client.delete("/jobs/{day.id("Q")}"))
    is_booked = day.client.get("/jobs?date={past}").contains(day.id("Q"))
    expect not is_booked or reply.end is not :status(204)
    expect day.outline(past)
      == if is_booked { "A: P 08:00, Q 09:00, R 10:00" } else { "A: P 08:00, R 10:00" }
  })
}

// Scenes begin on 2027-03-01, so this day can still be sent, and is over 24 hours later.
const yesterday = "2027-02-28"

// Has travel, waiting, unplaced jobs and perhaps a day off and a record.
fn random_day_that_is_over(edit rng: random.Rng) -> TestDay {
  var day = one_crew_day([])
  day.ids["B"] = add(day.client, "/crews", crew("B", 51.55, to: "11:00"))
  sites = [day.id("Mill"), add(day.client, "/buildings", building("Barn", 51.53))]
  for number in 0..7 {
    (site, floor, from) = (sites[rng.below(2)], rng.below(2), ["08:00", "09:30"][rng.below(2)])
    _ = add(day.client, "/jobs", job(site, "Room {number}", yesterday, floor, from, "10:00"))
  }

  if rng.below(3) == 0 { day.give_off("B", yesterday) }
  version = day.plan(yesterday).text_at("version")
  if rng.below(2) == 0 {
    expect send_version(day.client, version, yesterday).status() == 204
  }

  move_clock(24h)
  day
}

// Changes something that a new plan would depend on.
fn move_on(day: TestDay, edit rng: random.Rng) {
  match rng.below(5) {
    0 => _ = day.client.delete("/crews/{day.id(["A", "B"][rng.below(2)])}")
    1 => _ = add(day.client, "/crews", crew("C", 51.5))
    2 => day.set_drying(rng.below(90))
    3 => _ = day.client.put("/buildings/{day.id("Mill")}", building("Wharf", 51.6))
    else => _ = day.client.delete(day.day_off_path("B", yesterday))
  }
}

fn rebooked(it: PlanJob, label: Str, on: Str) -> Text {
  job(it.building, label, on, it.floor, "{it.window.from}", "{it.window.to}", it.duration_minutes)
}

// The sheet's rows without their stop numbers, which count the jobs that are left.
fn sheet_rows(day: TestDay) -> List<Text> {
  rows = csv.rows(day.client.get("/days/{yesterday}/plan.csv").body, ',')
  rows.map(row => (row[..2] + row[3..]).join("|"))
}

test "whatever has changed since, tidying a job changes nothing else in a past day" (seed: u64)
    with scenarios {
  set_time_limit(120s)
  with_server(() => {
    var rng = random.new(seed)
    day = random_day_that_is_over(edit rng)
    for step in 0..6 {
      (before, rows) = (day.plan(yesterday), sheet_rows(day))
      var expected = json.decode<Plan>(before.body)
      jobs = expected.crews.flat_map(it => it.stops.map(stop => stop.job))
        + expected.unplaced.map(it => it.job)
      chosen = jobs[rng.below(jobs.size)]
      path = "/jobs/{chosen.id}"
      move_on(day, edit rng)

      if rng.below(2) == 0 {
        label = if rng.below(3) == 0 { chosen.label } else { "Flat {step}" }
        expect day.client.put(path, rebooked(chosen, label, yesterday)).status() == 200
        expected = json.decode<Plan>(before.body.replace(chosen.label, label))
        _ = day.plan(yesterday)
        expect sheet_rows(day) == rows.map(row => row.replace(chosen.label, label))
      } else {
        reply = match rng.below(3) {
          0 => day.client.delete(path)
          1 => day.client.put(path, rebooked(chosen, "Moved", past))
          else => day.client.put(path, rebooked(chosen, chosen.label, test_day.date))
        }

        expect reply.status() < 300
        for edit it in expected.crews { it.stops.retain(stop => stop.job != chosen) }
        expected.unplaced.retain(it => it.job != chosen)
        _ = day.plan(yesterday)
        expect sheet_rows(day) == rows.filter(row => not row.contains(chosen.id))
      }

      if rng.below(4) == 0 {
        kill()
        start([])
      }

      after = day.plan(yesterday)
      expect json.decode<Plan>(after.body) == expected
        and after.json_at("sent") == before.json_at("sent")
      expect (after.text_at("version") == before.text_at("version"))
        == (expected == json.decode<Plan>(before.body))
    }
  })
}
