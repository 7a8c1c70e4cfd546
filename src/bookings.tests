import tasks
import server/scenarios { move_clock }
import ./scenes { add, building, job, sign_up, tomorrow, with_server }

test "a job can be booked, moved to another day and canceled" with scenarios {
  with_server(() => {
    ann = sign_up("ann")
    mill = add(ann, "/buildings", building("Mill"))
    path = "/jobs/{add(ann, "/jobs", job(mill, "Lobby"))}"
    expect ann.get("/jobs?date={tomorrow}").text_at("jobs.0.label") == "Lobby"

    expect ann.put(path, job(mill, "Lobby", date: "2027-03-05")).status() == 200
    expect ann.get("/jobs?date={tomorrow}").int_at("jobs.size") == 0
    expect ann.get("/jobs?date=2027-03-05").int_at("jobs.size") == 1

    expect ann.delete(path).status() == 204
    expect ann.get("/jobs?date=2027-03-05").int_at("jobs.size") == 0
    expect ann.delete(path).status() == 404 and ann.put(path, job(mill)).status() == 404
  })
}

test "a job that makes no sense is refused, with the field at fault" with scenarios {
  with_server(() => {
    ann = sign_up("ann")
    mill = add(ann, "/buildings", building("Mill"))
    for (body, field) in [
      (job(add(sign_up("bo"), "/buildings", building("Barn"))), "building"),
      (job("a".repeat(60_000)), "building"),
      (job(mill, date: "2027-02-29"), "date"),
      (job(mill, from: "10:00", to: "09:59"), "window"),
      (job(mill, from: "9"), "window.from"),
      (job(mill, minutes: 0), "duration_minutes"),
    ] {
      reply = ann.post("/jobs", body)
      expect reply.status() == 400 and reply.text_at("field") == field
    }
  })
}

test "a label, a floor and a duration may reach their limits, but not pass them" with scenarios {
  with_server(() => {
    ann = sign_up("ann")
    mill = add(ann, "/buildings", building("Mill"))
    for (at_limit, past_limit, field) in [
      (job(mill, "n".repeat(200)), job(mill, "n".repeat(201)), "label"),
      (job(mill, floor: -1_000), job(mill, floor: -1_001), "floor"),
      (job(mill, floor: 1_000), job(mill, floor: 1_001), "floor"),
      (job(mill, minutes: 1_440), job(mill, minutes: 1_441), "duration_minutes"),
    ] {
      expect ann.post("/jobs", at_limit).status() == 201
      refusal = ann.post("/jobs", past_limit)
      expect refusal.status() == 400 and refusal.text_at("field") == field
    }
  })
}

test "jobs keep their order of booking, even if the clock is set back" with scenarios {
  with_server(() => {
    ann = sign_up("ann")
    mill = add(ann, "/buildings", building("Mill"))
    _ = add(ann, "/jobs", job(mill, "First"))
    move_clock(-1h)
    _ = add(ann, "/jobs", job(mill, "Second"))
    expect ann.get("/jobs?date={tomorrow}").text_at("jobs.0.label") == "First"
  })
}

test "a building is deleted or gets a job, but never both" with scenarios {
  with_server(() => {
    ann = sign_up("ann")
    mill = add(ann, "/buildings", building("Mill"))
    statuses = simulate(
      only: [],
      () => tasks.all(
        () => ann.post("/jobs", job(mill)).status(),
        () => ann.delete("/buildings/{mill}").status(),
      ),
    )

    expect statuses is (201, 409) | (400, 204)
  })
}
