import server/scenarios { set_disk_fault }
import ./scenes { add, building, crew, job, ready_plan, sign_up, tomorrow, with_server }

test "a day is listed while it has jobs, and can be cleared at once" with scenarios {
  with_server(() => {
    ann = sign_up("ann")
    mill = add(ann, "/buildings", building("Mill"))
    for date in ["2027-03-05", tomorrow, tomorrow] { _ = add(ann, "/jobs", job(mill, date: date)) }
    days = ann.get("/days")
    expect days.text_at("days.0.date") == tomorrow and days.int_at("days.0.jobs") == 2
    expect days.text_at("days.1.date") == "2027-03-05" and days.int_at("days.1.jobs") == 1

    expect ann.delete("/days/{tomorrow}").status() == 204
    expect ann.get("/jobs?date={tomorrow}").int_at("jobs.size") == 0
    expect ann.get("/days").int_at("days.size") == 1
  })
}

test "a watcher is told when the plan goes out of date, and when the new one is ready"
    with scenarios {
  with_server(() => {
    ann = sign_up("ann")
    mill = add(ann, "/buildings", building("Mill"))
    _ = add(ann, "/jobs", job(mill))
    _ = ready_plan(ann)
    events = ann.stream("/days/{tomorrow}/events")
    expect events.read_for(5s).size == 1

    // A slow disk holds the rebuild back, so that the plan can be seen in between.
    set_disk_fault(:slow(2s))
    _ = add(ann, "/jobs", job(mill))
    expect events.next(1s).header("event") == "changed"
    waiting = ann.get("/days/{tomorrow}/plan")
    expect waiting.text_at("status") == "rebuilding" and waiting.int_at("unplaced.size") == 1
    expect ann.get("/days/{tomorrow}/plan.csv").status() == 409

    expect events.next(30s).header("event") == "changed"
    rebuilt = ann.get("/days/{tomorrow}/plan")
    expect rebuilt.text_at("status") == "ready" and rebuilt.int_at("unplaced.size") == 2
  })
}

test "a watcher hears nothing of other days or companies, but does when the day is cleared"
    with scenarios {
  with_server(() => {
    (ann, bo) = (sign_up("ann"), sign_up("bo"))
    mill = add(ann, "/buildings", building("Mill"))
    _ = add(ann, "/jobs", job(mill))
    _ = ready_plan(ann)
    events = ann.stream("/days/{tomorrow}/events")
    expect events.read_for(5s).size == 1

    _ = add(ann, "/jobs", job(mill, date: "2027-03-03"))
    _ = add(bo, "/jobs", job(add(bo, "/buildings", building("Barn"))))
    expect events.read_for(5s).is_empty()

    _ = ann.delete("/days/{tomorrow}")
    expect events.read_for(5s).size == 1
  })
}

test "no two plans have the same version, even if a day is cleared and booked again"
    with scenarios {
  with_server(() => {
    var versions = List<Text>()
    for client in [sign_up("ann"), sign_up("bo")] {
      mill = add(client, "/buildings", building("Mill"))
      hall = add(client, "/jobs", job(mill, "Hall"))
      versions.push(ready_plan(client).text_at("version"))

      _ = add(client, "/jobs", job(mill, date: "2027-03-03"))
      expect ready_plan(client).text_at("version") == versions.last()

      // This rebuilds both days at the same revision.
      _ = add(client, "/crews", crew("Day"))
      versions.push(ready_plan(client).text_at("version"))
      versions.push(ready_plan(client, "2027-03-03").text_at("version"))

      _ = client.delete("/jobs/{hall}")
      versions.push(ready_plan(client).text_at("version"))
      _ = add(client, "/jobs", job(mill, "Attic"))
      versions.push(ready_plan(client).text_at("version"))
    }

    expect Set.of(versions).size == 10
  })
}
