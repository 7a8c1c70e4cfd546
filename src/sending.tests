import server/scenarios { anonymous, set_disk_fault, wait }
import ./sample_day { SampleDay, date, first_plan, send_version }
import ./scenes { add, ready_plan, with_server }

test "sending changes nothing in the plan but `sent`, and withdrawing takes that back"
    with scenarios {
  with_server(() => {
    (day, others) = (SampleDay(), SampleDay("bo"))
    before = day.plan().body
    day.send()
    expect day.client.get("/days/{date}/plan").body == before.replace(`"sent":false`, `"sent":true`)
    expect day.is_sent() and day.client.get("/days").json_at("days.0.sent") == "true"
    expect not others.is_sent() and others.client.get("/days").json_at("days.0.sent") == "false"

    day.withdraw()
    expect not day.is_sent() and day.client.get("/days").json_at("days.0.sent") == "false"
  })
}

test "a dispatcher sends only the plan that they saw" with scenarios {
  with_server(() => {
    var day = SampleDay()
    seen = day.plan().text_at("version")
    day.book("T")
    latest = day.plan().text_at("version")
    refusal = send_version(day.client, seen)
    expect refusal.status() == 409 and refusal.contains("old_version")
    expect day.client.post("/days/{date}/send", `{}`).status() == 400
    expect day.client.post("/days/{date}/send", "").status() == 400
    expect send_version(anonymous(), latest).status() == 401
    expect not day.is_sent()
  })
}

test "a plan that's being rebuilt can't be sent" with scenarios {
  with_server(() => {
    day = SampleDay()
    for earlier in 10..15 {
      _ = add(day.client, "/jobs", day.booking("T", "2030-02-{earlier}"))
    }

    wait(1m)

    // The earlier days are rebuilt first, and a slow disk makes that last.
    set_disk_fault(:slow(2s))
    _ = day.client.put("/settings", `{"drying_minutes":90,"speed_kmh":30}`)
    early = send_version(day.client, day.client.get("/days/{date}/plan").text_at("version"))
    expect early.status() == 409 and early.contains("rebuilding")
    expect not day.is_sent()
  })
}

test "a day with no jobs can't be sent" with scenarios {
  with_server(() => {
    ann = SampleDay().client
    version = ready_plan(ann, "2030-03-05").text_at("version")
    expect send_version(ann, version, "2030-03-05").status() == 409
    expect ann.delete("/days/2030-03-05/send").status() == 204
  })
}

// Scenes begin on 2027-03-01.
test "a day before yesterday can't be sent or withdrawn" with scenarios {
  (on, status) = each(("2020-03-04", 409), ("2027-02-27", 409), ("2027-02-28", 204))
  with_server(() => {
    day = SampleDay()
    _ = add(day.client, "/jobs", day.booking("T", on))
    expect send_version(day.client, ready_plan(day.client, on).text_at("version"), on).status()
      == status
    expect day.client.delete("/days/{on}/send").status() == status
  })
}

test "a sent day stays sent once it's over" with scenarios {
  with_server(() => {
    (day, on) = (SampleDay(), "2027-02-28")
    _ = add(day.client, "/jobs", day.booking("T", on))
    _ = send_version(day.client, ready_plan(day.client, on).text_at("version"), on)
    wait(24h)
    expect day.client.delete("/days/{on}/send").status() == 409
    expect ready_plan(day.client, on).json_at("sent") == "true"
  })
}

test "withdrawing a day that isn't sent changes nothing" with scenarios {
  with_server(() => {
    day = SampleDay()
    before = day.plan().body
    day.withdraw()
    expect day.plan().body == before and day.outline() == first_plan
  })
}

test "the record goes with the day's last job" with scenarios {
  with_server(() => {
    var day = SampleDay()
    day.send()
    expect day.client.delete("/days/{date}").status() == 204
    expect not day.is_sent()
    day.book("P")
    expect not day.is_sent()
  })
}

test "a watcher is told when the day is sent, sent again and withdrawn" with scenarios {
  with_server(() => {
    day = SampleDay()
    events = day.client.stream("/days/{date}/events")
    expect events.read_for(5s).size == 1
    for _ in 0..2 {
      day.send()
      expect events.read_for(5s).size == 1
    }

    day.withdraw()
    expect not events.read_for(5s).is_empty()
  })
}
