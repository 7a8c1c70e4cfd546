// A sent day that has lost its last job, through the server.
import csv
import tasks
import server/scenarios { becomes_true, kill, move_clock, start, stored_rows, wait }
import ./sample_days { one_crew_day }
import ./scenes { add, with_server }
import ./test_day { TestDay, date, send_version }

fn with_sent_jobs(jobs: [Str], scene: fn(edit TestDay)) {
  with_server(() => {
    var day = one_crew_day(jobs)
    day.send()
    scene(edit day)
  })
}

fn expect_day_is_gone(day: TestDay) {
  expect not day.is_sent() and day.changes() == [] and not day.is_listed()
}

test "a sent day lists its last job as cancelled, even after a crash" with scenarios {
  with_sent_jobs(["P"], day => {
    day.cancel("P")
    kill()
    start([])
    expect day.is_sent() and day.outline() == ""
    expect day.changes() == ["P: A 08:00-09:00 to none"]
    expect day.changes_on_page() == ["P: taken from A at 08:00–09:00 (Mill, floor 1)."]
    expect day.client.get("/days/{date}").contains("No jobs are booked.")
    expect day.client.get("/days").json_at("days")
      == `[{"date":"2030-03-04","jobs":0,"status":"ready","sent":true}]`
    expect csv.rows(day.client.get("/days/{date}/plan.csv").body, ',').size == 1

    day.book("Q")
    expect day.outline() == "A: Q 08:00"
    expect day.changes() == ["P: A 08:00-09:00 to none", "Q: none to A 08:00-09:00"]
  })
}

test "a day whose last job was moved away stays sent, until it's sent again" with scenarios {
  with_sent_jobs(["P"], day => {
    earlier = day.plan().text_at("version")
    day.change("P", day.booking("P", "2030-03-05"))
    expect day.changes() == ["P: A 08:00-09:00 to none"]
    refusal = send_version(day.client, earlier)
    expect refusal.status() == 409 and refusal.contains("old_version")

    day.send()
    expect_day_is_gone(day)
    again = send_version(day.client, day.plan().text_at("version"))
    expect again.status() == 409 and again.contains("no_jobs")
  })
}

test "a day that was cleared stays sent, until it's withdrawn" with scenarios {
  with_sent_jobs(["P", "Q"], day => {
    for _ in 0..2 {
      expect day.client.delete("/days/{date}").status() == 204
      expect day.changes() == ["P: A 08:00-09:00 to none", "Q: A 09:00-10:00 to none"]
    }

    day.withdraw()
    expect_day_is_gone(day)
  })
}

test "a watcher is told when the last job goes, and when the day is then sent again"
    with scenarios {
  with_sent_jobs(["P"], day => {
    events = day.client.stream("/days/{date}/events")
    expect events.read_for(5s).size == 1
    day.cancel("P")
    expect events.read_for(5s).size == 1
    day.send()
    expect events.read_for(5s).size == 1
  })
}

// Scenes begin on 2027-03-01.
test "a sent day that's over goes with its last job, or when it's cleared" with scenarios {
  loses_job_in_time = each(false, true)
  with_server(() => {
    (day, on) = (one_crew_day([]), "2027-02-28")
    path = "/jobs/{add(day.client, "/jobs", day.booking("P", on))}"
    expect send_version(day.client, day.plan(on).text_at("version"), on).status() == 204
    if loses_job_in_time { expect day.client.delete(path).status() == 204 }

    move_clock(24h)
    day.end_shift("A", "12:00")
    expect day.is_listed(on) and day.plan(on).json_at("sent") == "true"
    expect day.client.delete(if loses_job_in_time { "/days/{on}" } else { path }).status() == 204
    expect not day.is_listed(on) and day.plan(on).json_at("sent") == "false"
  })
}

test "a closed account's sent days are deleted, with jobs or without" with scenarios {
  with_sent_jobs(["P"], day => {
    if each(false, true) { day.cancel("P") }
    expect day.client.delete("/me").status() == 204
    expect becomes_true(
      1m,
      () => ["records", "days", "crews"].all(it => stored_rows(it).is_empty()),
    )
  })
}

test "a rebuild that races with the last job's cancellation doesn't bring it back" with scenarios {
  with_sent_jobs(["P", "Q"], day => {
    _ = simulate(
      only: [],
      () => tasks.all(() => day.cancel("P"), () => day.cancel("Q"), () => day.set_drying(5)),
    )

    wait(1s)
    expect day.outline() == ""
    expect day.changes() == ["P: A 08:00-09:00 to none", "Q: A 09:00-10:00 to none"]
  })
}

// Each run has a different fault: a crash, a power loss, a full disk or a failed sync.
test "whatever fails, a sent job is in the plan or in the changes" with scenarios {
  set_time_limit(120s)
  with_sent_jobs(["P"], day => {
    reply = simulate(() => day.client.delete("/jobs/{day.id("P")}"))
    expect day.is_sent()
    if day.changes() == [] {
      expect day.outline() == "A: P 08:00" and reply.end is not :status(204)
    } else {
      expect day.outline() == "" and day.changes() == ["P: A 08:00-09:00 to none"]
    }
  })
}
