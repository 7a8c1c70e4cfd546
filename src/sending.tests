import tasks
import server/scenarios { anonymous, set_disk_fault, wait }
import ./sample_days { busy_day, first_plan }
import ./scenes { add, ready_plan, with_server }
import ./test_day { TestDay, date, send_version }

test "sending changes nothing in the plan but `sent`, and withdrawing takes that back"
    with scenarios {
  with_server(() => {
    (day, others) = (busy_day(), busy_day("bo"))
    before = day.plan().body
    day.send()
    expect day.client.get("/days/{date}/plan").body == before.replace(`"sent":false`, `"sent":true`)
    expect day.is_sent() and day.client.get("/days").json_at("days.0.sent") == "true"
    expect not others.is_sent() and others.client.get("/days").json_at("days.0.sent") == "false"

    day.withdraw()
    expect not day.is_sent() and day.client.get("/days").json_at("days.0.sent") == "false"
  })
}

test "a dispatcher sends only the plan that they saw" with scenarios {
  with_server(() => {
    var day = busy_day()
    seen = day.plan().text_at("version")
    day.book("T")
    latest = day.plan().text_at("version")
    refusal = send_version(day.client, seen)
    expect refusal.status() == 409 and refusal.contains("old_version")
    expect day.client.post("/days/{date}/send", `{}`).status() == 400
    expect day.client.post("/days/{date}/send", "").status() == 400
    expect send_version(anonymous(), latest).status() == 401
    expect not day.is_sent()
  })
}

test "a plan that's being rebuilt can't be sent" with scenarios {
  with_server(() => {
    day = busy_day()
    for earlier in 10..15 {
      _ = add(day.client, "/jobs", day.booking("T", "2030-02-{earlier}"))
    }

    wait(1m)

    // The earlier days are rebuilt first, and a slow disk makes that last.
    set_disk_fault(:slow(2s))
    _ = day.client.put("/settings", `{"drying_minutes":90,"speed_kmh":30}`)
    early = send_version(day.client, day.client.get("/days/{date}/plan").text_at("version"))
    expect early.status() == 409 and early.contains("rebuilding")
    expect not day.is_sent()
  })
}

test "a day with no jobs can't be sent" with scenarios {
  with_server(() => {
    ann = busy_day().client
    version = ready_plan(ann, "2030-03-05").text_at("version")
    expect send_version(ann, version, "2030-03-05").status() == 409
    expect ann.delete("/days/2030-03-05/send").status() == 204
  })
}

// Scenes begin on 2027-03-01.
test "a day before yesterday can't be sent or withdrawn" with scenarios {
  (on, status) = each(("2020-03-04", 409), ("2027-02-27", 409), ("2027-02-28", 204))
  with_server(() => {
    day = busy_day()
    _ = add(day.client, "/jobs", day.booking("T", on))
    expect send_version(day.client, ready_plan(day.client, on).text_at("version"), on).status()
      == status
    expect day.client.delete("/days/{on}/send").status() == status
  })
}

test "a sent day stays sent once it's over" with scenarios {
  with_server(() => {
    (day, on) = (busy_day(), "2027-02-28")
    _ = add(day.client, "/jobs", day.booking("T", on))
    _ = send_version(day.client, ready_plan(day.client, on).text_at("version"), on)
    wait(24h)
    expect day.client.delete("/days/{on}/send").status() == 409
    expect ready_plan(day.client, on).json_at("sent") == "true"
  })
}

test "withdrawing a day that isn't sent changes nothing" with scenarios {
  with_server(() => {
    day = busy_day()
    before = day.plan().body
    day.withdraw()
    expect day.plan().body == before and day.outline() == first_plan
  })
}

test "a watcher is told when the day is sent, sent again and withdrawn" with scenarios {
  with_server(() => {
    day = busy_day()
    events = day.client.stream("/days/{date}/events")
    expect events.read_for(5s).size == 1
    for _ in 0..2 {
      day.send()
      expect events.read_for(5s).size == 1
    }

    day.withdraw()
    expect not events.read_for(5s).is_empty()
  })
}

test "a sending that races with edits records the plan that was seen, or nothing" with scenarios {
  with_server(() => {
    day = busy_day()
    seen = day.plan().text_at("version")
    (first, second, _) = simulate(
      only: [],
      () => tasks.all(
        () => send_version(day.client, seen).status(),
        () => send_version(day.client, seen).status(),
        () => day.cancel("P"),
      ),
    )

    expect [204, 409].has(first) and [204, 409].has(second)
    expect_only_p_is_gone(day, is_sent: first == 204 or second == 204)
  })
}

fn expect_only_p_is_gone(day: TestDay, is_sent: Bool) {
  expect day.is_sent() == is_sent
  if is_sent {
    expect day.outline() == "A: Q 09:00, R 10:00 | B: S 08:00"
    expect day.changes() == ["P: A 08:00-09:00 to none"]
  } else {
    expect day.outline() == "A: Q 08:00, R 09:00, S 10:00 | B: " and day.changes() == []
  }
}

test "a withdrawal that races with a rebuild leaves no trace of the record" with scenarios {
  with_server(() => {
    day = busy_day()
    day.send()
    _ = simulate(only: [], () => tasks.all(() => day.cancel("P"), () => day.withdraw()))
    expect_only_p_is_gone(day, is_sent: false)
  })
}

// Each run has a different fault: a crash, a power loss, a full disk or a failed sync.
test "whatever fails, a confirmed sending holds" with scenarios {
  set_time_limit(120s)
  with_server(() => {
    day = busy_day()
    seen = day.plan().text_at("version")
    reply = simulate(() => send_version(day.client, seen))
    is_sent = day.is_sent()
    expect is_sent or reply.end is not :status(204)
    day.cancel("P")
    expect_only_p_is_gone(day, is_sent)
  })
}

test "whatever fails, a confirmed withdrawal holds, and reaches the plan" with scenarios {
  set_time_limit(120s)
  with_server(() => {
    day = busy_day()
    day.send()
    day.cancel("P")
    reply = simulate(() => {
      withdrawal = day.client.delete("/days/{date}/send")
      wait(1s)  // so that faults strike the rebuilds too
      withdrawal
    })

    is_sent = day.is_sent()
    expect not is_sent or reply.end is not :status(204)
    expect_only_p_is_gone(day, is_sent)
  })
}
