// How a sent day is rebuilt, and what it lists as changed, through the server.
import json
import server/scenarios { kill, start }
import ./sample_days { busy_day, first_plan, one_crew_day }
import ./scenes { with_server }
import ./test_day { TestDay, date }

fn with_sent_day(scene: fn(edit TestDay)) {
  with_server(() => {
    var day = busy_day()
    day.send()
    scene(edit day)
  })
}

test "a cancellation moves no other job, even after a crash" with scenarios {
  with_sent_day(day => {
    expect day.outline() == first_plan and day.changes() == []
    kill()
    start([])
    day.cancel("P")
    expect day.outline() == "A: Q 09:00, R 10:00 | B: S 08:00" and day.is_sent()
    was = json.object()
      .put("crew", day.id("A"))
      .put("building", day.id("Mill"))
      .put("floor", 1)
      .put("start", "08:00")
      .put("end", "09:00")
      .put("label", "P")
      .put("building_name", "Mill")
      .object("location", json.object().put("latitude", 0).put("longitude", 0))
      .finish()
    expect day.plan().json_at("changes")
      == `[{"job_id":"` + day.id("P") + `","label":"P","was":` + was + `,"now":null}]`
  })
}

test "a new booking fills a gap, and a withdrawn day is planned as if never sent" with scenarios {
  with_sent_day(day => {
    day.cancel("P")
    day.book("T")
    expect day.outline() == "A: T 08:00, Q 09:00, R 10:00 | B: S 08:00"
    expect day.changes() == ["P: A 08:00-09:00 to none", "T: none to A 08:00-09:00"]
    expect day.plan().json_at("changes.1.was") == "null"

    day.send()
    expect day.outline() == "A: T 08:00, Q 09:00, R 10:00 | B: S 08:00" and day.changes() == []

    day.withdraw()
    expect day.outline() == "A: Q 08:00, R 09:00, S 10:00 | B: T 08:00" and not day.is_sent()
    expect day.changes() == []
  })
}

test "an edited job stays with its crew if it can, and goes back when the edit is undone"
    with scenarios {
  with_sent_day(day => {
    relabelled = "Quay: A 09:00-10:00 to A 09:00-10:00"
    day.change("Q", day.booking("Q", label: "Quay"))
    expect day.outline() == first_plan.replace("Q", "Quay") and day.changes() == [relabelled]

    day.change("S", day.booking("S", minutes: 30))
    expect day.outline() == first_plan.replace("Q", "Quay")
    expect day.changes() == [relabelled, "S: B 08:00-09:00 to B 08:00-08:30"]

    day.change("P", day.booking("P", from: "10:00"))
    expect day.outline() == "A: Quay 09:00, R 10:00 | B: S 08:00, P 10:00"

    for name in ["P", "S"] { day.change(name, day.booking(name)) }
    expect day.outline() == first_plan.replace("Q", "Quay") and day.changes() == [relabelled]
  })
}

test "a sent job that loses its place comes before later bookings" with scenarios {
  with_sent_day(day => {
    for name in ["T", "U"] { day.book(name) }
    full_day = "A: P 08:00, Q 09:00, R 10:00 | B: S 08:00, T 09:00, U 10:00"
    expect day.outline() == full_day

    day.end_shift("A", "10:00")
    expect day.outline() == "A: P 08:00, Q 09:00 | B: S 08:00, R 09:00, T 10:00 | U crews_busy"
    expect day.changes() == ["R: A 10:00-11:00 to B 09:00-10:00", "T: none to B 10:00-11:00"]

    day.end_shift("A", "11:00")
    expect day.outline() == full_day
  })
}

test "a longer drying time or a deleted crew moves only the jobs that it has to" with scenarios {
  with_sent_day(day => {
    day.set_drying(90)
    expect day.outline() == "A: P 08:00, Q 09:00 | B: S 08:00, R 09:00"

    day.set_drying(30)
    expect day.client.delete("/crews/{day.id("A")}").status() == 204
    expect day.outline() == "B: S 08:00, P 09:00, Q 10:00 | R crews_busy"
    expect day.changes() == [
      "P: A 08:00-09:00 to B 09:00-10:00",
      "Q: A 09:00-10:00 to B 10:00-11:00",
      "R: A 10:00-11:00 to none",
    ]
    expect day.client.get("/days/{date}").body.count(" A at ") == 3

    // R was booked before S, so it isn't only earlier bookings that are in its way.
    for path in ["/days/{date}", "/days/{date}/plan.csv"] {
      expect day.client.get(path).contains("busy with earlier bookings or sent jobs.")
    }
  })
}

test "a job that's moved away and back is a new booking, until it's sent again" with scenarios {
  with_sent_day(day => {
    day.change("P", day.booking("P", "2030-03-05"))
    day.book("T")
    day.change("P", day.booking("P"))
    expect day.outline() == "A: T 08:00, Q 09:00, R 10:00 | B: S 08:00, P 09:00"
    expect day.changes() == ["P: A 08:00-09:00 to B 09:00-10:00", "T: none to A 08:00-09:00"]

    day.send()
    day.cancel("T")
    expect day.outline() == "A: Q 09:00, R 10:00 | B: S 08:00, P 09:00"
  })
}

test "a job that's back in its recorded place isn't listed, though it was away" with scenarios {
  with_sent_day(day => {
    day.change("P", day.booking("P", "2030-03-05"))
    expect day.changes() == ["P: A 08:00-09:00 to none"]
    day.change("P", day.booking("P"))
    expect day.outline() == first_plan and day.changes() == []
  })
}

test "a change has its job's present label, even if that's unplaced" with scenarios {
  with_sent_day(day => {
    day.change("P", day.booking("P", label: "Porch", minutes: 600))
    expect day.changes() == ["Porch: A 08:00-09:00 to none"]
  })
}

test "a later booking that's cancelled just leaves the changes" with scenarios {
  with_server(() => {
    var day = one_crew_day(["P"])
    day.send()
    day.book("Q")
    expect day.changes() == ["Q: none to A 09:00-10:00"]
    day.cancel("Q")
    expect day.is_sent() and day.outline() == "A: P 08:00" and day.changes() == []
  })
}
