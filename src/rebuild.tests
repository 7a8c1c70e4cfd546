import tasks
import server/scenarios { Reply, TestClient }
import ./sample_days { one_crew_day }
import ./scenes {
  add, building, crew, job, job_ids, outline, ready_plan, sign_up, tomorrow, with_server,
}

test "a plan follows each change to the bookings, crews, buildings and settings" with scenarios {
  with_server(() => {
    ann = sign_up("ann")
    mill = add(ann, "/buildings", building("Mill", 0.1))
    hall = add(ann, "/jobs", job(mill, "Hall"))
    expect outline(ready_plan(ann)) == "Hall no_crews"

    day_crew = add(ann, "/crews", crew("Day"))
    expect outline(ready_plan(ann)) == "Day: Hall 08:23"

    office = add(ann, "/jobs", job(mill, "Office"))
    expect outline(ready_plan(ann)) == "Day: Hall 08:23, Office 09:53"

    _ = ann.put("/settings", `{"drying_minutes":10,"speed_kmh":60}`)
    expect outline(ready_plan(ann)) == "Day: Hall 08:12, Office 09:22"

    _ = ann.put("/buildings/{mill}", building("Mill"))
    expect outline(ready_plan(ann)) == "Day: Hall 08:00, Office 09:10"

    _ = ann.put("/crews/{day_crew}", crew("Day", to: "10:00"))
    expect outline(ready_plan(ann)) == "Day: Hall 08:00 | Office floor_wet"

    _ = ann.put("/jobs/{hall}", job(mill, "Hall", date: "2027-03-03"))
    expect outline(ready_plan(ann)) == "Day: Office 08:00"
    expect outline(ready_plan(ann, "2027-03-03")) == "Day: Hall 08:00"

    _ = ann.delete("/jobs/{office}")
    empty = ready_plan(ann)
    expect empty.body.replace(empty.text_at("version"), "v")
      == `{"date":"2027-03-02","status":"ready","version":"v","sent":false,`
        + `"crews":[],"unplaced":[],"changes":[]}`
  })
}

test "a job that's moved from another day doesn't take a placed job's place" with scenarios {
  with_server(() => {
    ann = sign_up("ann")
    _ = add(ann, "/crews", crew("Day"))
    mill = add(ann, "/buildings", building("Mill"))
    attic = add(ann, "/jobs", job(mill, "Attic", date: "2027-03-09"))
    _ = add(ann, "/jobs", job(mill, "Hall", to: "08:00"))
    expect outline(ready_plan(ann)) == "Day: Hall 08:00"

    _ = ann.put("/jobs/{attic}", job(mill, "Attic", to: "08:00"))
    expect outline(ready_plan(ann)) == "Day: Hall 08:00 | Attic crews_busy"

    // It stays between the earlier and the later bookings when it's edited on that day.
    _ = add(ann, "/jobs", job(mill, "Porch", to: "08:00"))
    _ = ann.put("/jobs/{attic}", job(mill, "Loft", to: "08:00"))
    expect outline(ready_plan(ann)) == "Day: Hall 08:00 | Loft crews_busy | Porch crews_busy"
  })
}

test "a job that's moved from another day leaves the placed jobs in their order" with scenarios {
  with_server(() => {
    ann = sign_up("ann")
    _ = add(ann, "/crews", crew("Day"))
    [near, middle, far] = [0.02, 0.04, 0.1].map(it => add(ann, "/buildings", building("Mill", it)))
      else panic("there are three")
    attic = add(ann, "/jobs", job(far, "Attic", date: "2027-03-09"))
    _ = add(ann, "/jobs", job(near, "Hall"))
    _ = add(ann, "/jobs", job(middle, "Office"))
    expect outline(ready_plan(ann)) == "Day: Hall 08:05, Office 09:10"

    _ = ann.put("/jobs/{attic}", job(far, "Attic", to: "08:30"))
    expect outline(ready_plan(ann)) == "Day: Attic 08:23, Hall 09:41, Office 10:46"
  })
}

test "on a day that isn't sent, a cancellation can leave a later booking unplaced" with scenarios {
  with_server(() => {
    var day = one_crew_day([])
    _ = add(day.client, "/crews", crew("B", 51.5, "08:00", "09:00", -0.12))
    for (name, at, minutes) in [("P", "08:00", 30), ("Q", "08:00", 60), ("R", "08:30", 120)] {
      day.ids[name] =
        add(day.client, "/jobs", day.booking(name, from: at, to: at, minutes: minutes))
    }

    expect day.outline() == "A: P 08:00, R 08:30 | B: Q 08:00"
    day.cancel("P")
    expect day.outline() == "A: Q 08:00 | B:  | R crews_busy"
  })
}

test "a night shift works on past midnight" with scenarios {
  with_server(() => {
    ann = sign_up("ann")
    _ = add(ann, "/crews", crew("Night", from: "22:00", to: "30:00"))
    _ = add(
      ann,
      "/jobs",
      job(add(ann, "/buildings", building("Mill")), "Hall", from: "25:30", to: "26:00"),
    )
    expect outline(ready_plan(ann)) == "Night: Hall 25:30"
  })
}

fn expect_every_booking_in_plan(client: TestClient) {
  booked = json.parse(client.get("/jobs?date={tomorrow}").body)
  var ids = List<Text>()
  for item in booked.at("jobs").items() { ids.push(item.at("id").text()) }
  expect job_ids(json.decode<Plan>(ready_plan(client).body)).sorted() == ids
}

test "edits that race with a rebuild all reach the plan" with scenarios {
  with_server(() => {
    ann = sign_up("ann")
    mill = add(ann, "/buildings", building("Mill"))
    clears_day = each(false, true)
    simulate(only: [], () => tasks.each_index(3, i => {
      _ = add(ann, "/jobs", job(mill))
      if i == 0 and clears_day { expect ann.delete("/days/{tomorrow}").status() == 204 }
      _ = add(ann, "/jobs", job(mill))
    }))

    expect_every_booking_in_plan(ann)
  })
}

// Each run has a different fault: a crash, a power loss, a full disk or a failed sync.
test "whatever fails, a saved booking reaches the plan, and a retry doesn't book it twice"
    with scenarios {
  set_time_limit(120s)
  with_server(() => {
    ann = sign_up("ann")
    _ = add(ann, "/crews", crew("Day"))
    mill = add(ann, "/buildings", building("Mill"))
    clients = ["a", "b"].map(key => ann.with_header("idempotency-key", key))
    replies = simulate(() => {
      sent = tasks.map(clients, client => client.post("/jobs", job(mill)))
      scenarios.wait(1s)  // so that faults strike the rebuild too
      sent
    })

    expect_every_booking_in_plan(ann)
    for reply in replies {
      if reply.end is :status(201) { expect ready_plan(ann).contains(reply.text_at("id")) }
    }

    for client in clients { _ = add(client, "/jobs", job(mill)) }
    expect ready_plan(ann).int_at("crews.0.stops.size") == 2
  })
}

fn days_waiting(client: TestClient) -> Size { client.get("/days").body.count("rebuilding") }

// A scene's work takes no time, so here it's a slow disk that makes each rebuild last. Large days
// are in test/fair_turns.stet.
test "a small firm's edit waits for only a few of a large company's many days" with scenarios {
  with_server(() => {
    (large, small) = (sign_up("large"), sign_up("small"))
    tower = add(large, "/buildings", building("Tower"))
    for day in 10..30 { _ = add(large, "/jobs", job(tower, date: "2027-03-{day}")) }
    mill = add(small, "/buildings", building("Mill"))
    expect scenarios.becomes_true(1m, () => days_waiting(large) == 0)

    scenarios.set_disk_fault(:slow(1s))
    _ = add(large, "/crews", crew("Day"))
    _ = add(small, "/jobs", job(mill, "Hall"))
    expect outline(ready_plan(small)) == "Hall no_crews"
    expect days_waiting(large) >= 15

    // The large company isn't starved either.
    expect scenarios.becomes_true(1m, () => days_waiting(large) == 0)
  })
}
