// Giving a crew a day off, and taking it back, through the server.
import csv
import json { Json }
import tasks
import time { Date }
import server/scenarios { anonymous, kill, start, wait }
import ./sample_days { busy_day }
import ./scenes { add, crew, job, with_server }
import ./test_day { TestDay, date }

const all_working = "A: P 08:00, Q 09:00, R 10:00 | B: S 08:00 | C: "
const a_is_off = "A (off):  | B: P 08:00, Q 09:00, R 10:00 | C: S 08:00"

fn with_three_crews(scene: fn(edit TestDay)) {
  with_server(() => {
    var day = busy_day(idle_crews: ["C"])
    scene(edit day)
  })
}

data Listed is Json { days_off: List<Text> }
data CrewList is Json { crews: List<Listed> }

fn days_off(day: TestDay) -> List<List<Text>> {
  json.decode<CrewList>(day.client.get("/crews").body).crews.map(it => it.days_off)
}

test "a crew that's off keeps its place but gets no jobs, until that's taken back" with scenarios {
  with_three_crews(day => {
    day.give_off("A")
    expect day.outline() == a_is_off and days_off(day) == [[date], [], []]
    expect [0, 1, 2].map(i => day.plan().json_at("crews.{i}.off")) == ["true", "false", "false"]
    sheet = csv.rows(day.client.get("/days/{date}/plan.csv").body, ',')
    expect sheet.map(row => row[1]) == ["crew", "B", "B", "B", "C"]

    day.take_back("A")
    expect day.outline() == all_working and days_off(day) == [[], [], []]
  })
}

test "a day off changes no other date's plan or version" with scenarios {
  with_three_crews(day => {
    next = "2030-03-05"
    _ = add(day.client, "/jobs", day.booking("T", next))
    before = day.plan(next).body
    day.give_off("A")
    expect day.plan(next).body == before and day.outline(next) == "A: T 08:00 | B:  | C: "
    day.take_back("A")
    expect day.plan(next).body == before
  })
}

test "days off need no jobs, and outlast an edit, a crash and their day's last job" with scenarios {
  with_three_crews(day => {
    for on in ["2030-03-07", "2030-03-06"] { day.give_off("A", on) }
    renamed = day.client.put("/crews/{day.id("A")}", crew("Early", to: "11:00"))
    expect renamed.json_at("days_off") == `["2030-03-06","2030-03-07"]`
    listed = day.client.get("/days")
    expect listed.int_at("days.size") == 1 and listed.text_at("days.0.date") == date

    kill()
    start([])
    for _ in 0..2 {
      id = add(day.client, "/jobs", day.booking("T", "2030-03-06"))
      expect day.outline("2030-03-06") == "Early (off):  | B: T 08:00 | C: "
      expect day.client.delete("/jobs/{id}").status() == 204
    }
  })
}

test "a crew's days off go when it's deleted, and a new one has none" with scenarios {
  with_three_crews(day => {
    day.give_off("C")
    expect day.client.delete("/crews/{day.id("C")}").status() == 204
    expect day.client.put(day.day_off_path("C"), "").status() == 404
    expect day.client.post("/crews", crew("C", to: "11:00")).json_at("days_off") == "[]"
    expect day.outline() == all_working and days_off(day) == [[], [], []]
  })
}

test "no plan is rebuilt when there's nothing to change" with scenarios {
  with_three_crews(day => {
    day.give_off("A")
    before = day.plan().body
    day.give_off("A")
    day.take_back("B")
    expect day.plan().body == before and days_off(day) == [[date], [], []]
  })
}

test "a day off needs a session, one of the company's crews and a real date" with scenarios {
  with_three_crews(day => {
    others = busy_day("bo")
    for method in ["PUT", "DELETE"] {
      for path in [
        "/crews/nobody/days-off/{date}",
        "/crews/nobody/days-off/2020-03-04",
        others.day_off_path("A"),
        day.day_off_path("A", "2030-02-30"),
      ] {
        expect day.client.call(method, path, "").status() == 404
      }

      expect anonymous().call(method, day.day_off_path("A"), "").status() == 401
    }

    expect days_off(day) == [[], [], []] and days_off(others) == [[], []]
  })
}

// Scenes begin on 2027-03-01.
test "a day before yesterday can't be given off, but can be taken back" with scenarios {
  with_three_crews(day => {
    for on in ["2020-03-04", "2027-02-27"] {
      refusal = day.client.put(day.day_off_path("A", on), "")
      expect refusal.status() == 409 and refusal.contains("day_over")
      day.take_back("A", on)
    }

    on = "2027-02-28"
    _ = add(day.client, "/jobs", day.booking("T", on))
    day.give_off("A", on)
    expect day.outline(on) == "A (off):  | B: T 08:00 | C: "
    before = day.plan(on).body

    wait(24h)
    expect day.client.put(day.day_off_path("A", on), "").status() == 409
    day.take_back("A", on)
    expect day.plan(on).body == before and days_off(day) == [[], [], []]
  })
}

test "a crew may have 400 days off" with scenarios {
  with_three_crews(day => {
    first = Date { year: 2031, month: 1, day: 1 }
    for i in 0..400 {
      day.give_off("C", "{first.plus_days(i) else panic("that's a date")}")
    }

    expect day.client.put(day.day_off_path("C"), "").status() == 409
    expect day.outline() == all_working and days_off(day)[2].size == 400

    day.give_off("C", "{first}")
    day.take_back("C", "{first}")
    day.give_off("C")
    expect day.outline() == all_working.replace("C", "C (off)")
  })
}

test "a night shift is off whole, and the night before is still worked" with scenarios {
  with_three_crews(day => {
    night = crew("A", from: "22:00", to: "30:00")
    expect day.client.put("/crews/{day.id("A")}", night).status() == 200
    for on in ["2030-03-05", "2030-03-06"] {
      _ = add(day.client, "/jobs", job(day.id("Mill"), "T", on, from: "25:00", to: "25:00"))
    }

    day.give_off("A", "2030-03-06")
    expect day.outline("2030-03-05") == "A: T 25:00 | B:  | C: "
    expect day.outline("2030-03-06") == "A (off):  | B:  | C:  | T outside_shifts"
  })
}

test "on a sent day, only the absent crew's jobs move, and they come back" with scenarios {
  with_three_crews(day => {
    day.send()
    day.give_off("A")
    expect day.outline() == "A (off):  | B: S 08:00, P 09:00, Q 10:00 | C: R 08:00"
      and day.is_sent()
    expect day.changes() == [
      "P: A 08:00-09:00 to B 09:00-10:00",
      "Q: A 09:00-10:00 to B 10:00-11:00",
      "R: A 10:00-11:00 to C 08:00-09:00",
    ]

    day.take_back("A")
    expect day.outline() == all_working and day.changes() == []
  })
}

test "days off that race with each other, an edit and a rebuild are all kept" with scenarios {
  with_three_crews(day => {
    _ = simulate(
      only: [],
      () => tasks.all(
        () => day.end_shift("A", "12:00"),
        () => day.give_off("A"),
        () => day.give_off("A", "2030-03-03"),
      ),
    )

    expect day.outline() == a_is_off and days_off(day) == [["2030-03-03", date], [], []]
  })
}

// Each run has a different fault: a crash, a power loss, a full disk or a failed sync.
test "whatever fails, a confirmed day off or its return holds, and reaches the plan"
    with scenarios {
  set_time_limit(120s)
  method = each("PUT", "DELETE")
  with_three_crews(day => {
    if method == "DELETE" { day.give_off("A") }
    _ = day.plan()
    reply = simulate(() => {
      sent = day.client.call(method, day.day_off_path("A"), "")
      wait(1s)  // so that faults strike the rebuild too
      sent
    })

    is_off = days_off(day)[0] == [date]
    expect is_off == (method == "PUT") or reply.end is not :status(204)
    expect day.outline() == if is_off { a_is_off } else { all_working }
  })
}
