// A sent day that has lost its last job, through the server.
import csv
import server/scenarios { kill, start }
import ./sample_day { SampleDay, date, send_version }
import ./scenes { with_server }

fn with_sent_jobs(jobs: [Str], scene: fn(edit SampleDay)) {
  with_server(() => {
    var day = SampleDay.of_one_crew(jobs)
    day.send()
    scene(edit day)
  })
}

fn expect_day_is_gone(day: SampleDay) {
  expect not day.is_sent() and day.changes() == [] and not day.is_listed()
}

test "a sent day lists its last job as cancelled, even after a crash" with scenarios {
  with_sent_jobs(["P"], day => {
    day.cancel("P")
    kill()
    start([])
    expect day.is_sent() and day.outline() == ""
    expect day.changes() == ["P: A 08:00-09:00 to none"]
    expect day.changes_on_page() == ["P: taken from A at 08:00–09:00 (Mill, floor 1)."]
    expect day.client.get("/days/{date}").contains("No jobs are booked.")
    expect day.client.get("/days").json_at("days")
      == `[{"date":"2030-03-04","jobs":0,"status":"ready","sent":true}]`
    expect csv.rows(day.client.get("/days/{date}/plan.csv").body, ',').size == 1

    day.book("Q")
    expect day.outline() == "A: Q 08:00"
    expect day.changes() == ["P: A 08:00-09:00 to none", "Q: none to A 08:00-09:00"]
  })
}

test "a day whose last job was moved away stays sent, until it's sent again" with scenarios {
  with_sent_jobs(["P"], day => {
    earlier = day.plan().text_at("version")
    day.change("P", day.booking("P", "2030-03-05"))
    expect day.changes() == ["P: A 08:00-09:00 to none"]
    refusal = send_version(day.client, earlier)
    expect refusal.status() == 409 and refusal.contains("old_version")

    day.send()
    expect_day_is_gone(day)
    again = send_version(day.client, day.plan().text_at("version"))
    expect again.status() == 409 and again.contains("no_jobs")
  })
}

test "a day that was cleared stays sent, until it's withdrawn" with scenarios {
  with_sent_jobs(["P", "Q"], day => {
    for _ in 0..2 {
      expect day.client.delete("/days/{date}").status() == 204
      expect day.changes() == ["P: A 08:00-09:00 to none", "Q: A 09:00-10:00 to none"]
    }

    day.withdraw()
    expect_day_is_gone(day)
  })
}
