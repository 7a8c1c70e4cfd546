// The example in README.md. Change the two together.
import csv
import server/scenarios { anonymous, as_user, wait }
import ./scenes { add, job, outline, ready_plan, with_server }
import ./test_day { send_version }

test "with no join code, README.md's example runs as it's shown" with scenarios {
  with_server(() => {
    joined = anonymous().post("/join", `{"name": "sparkle", "password": "a long password"}`)
    sparkle = as_user("sparkle").with_login(joined)
    early = add(
      sparkle,
      "/crews",
      """
        \{"name": "Early", "depot": \{"latitude": 51.50, "longitude": -0.12},
        "shift": \{"from": "06:00", "to": "14:00"}}
        """,
    )
    mill = add(
      sparkle,
      "/buildings",
      `{"name": "The Mill", "location": {"latitude": 51.52, "longitude": -0.08}}`,
    )
    for room in ["Kitchen", "Boardroom"] {
      _ = add(sparkle, "/jobs", job(mill, room, "2030-03-04", 2, "07:00", "10:00", minutes: 45))
    }

    wait(1s)
    sheet = sparkle.get("/days/2030-03-04/plan.csv")
    expect csv.rows(sheet.body, ',').map(row => [1, 3, 4, 7].map(at => row[at]).join(","))
      == ["crew,start,end,label", "Early,07:00,07:45,Kitchen", "Early,08:15,09:00,Boardroom"]
    expect sheet.contains("07:00,07:45,The Mill,2,Kitchen")
    expect sheet.contains("08:15,09:00,The Mill,2,Boardroom")

    expect send_version(sparkle, ready_plan(sparkle, "2030-03-04").text_at("version")).status()
      == 204
    kitchen = sparkle.get("/jobs?date=2030-03-04").text_at("jobs.0.id")
    _ = sparkle.delete("/jobs/{kitchen}")
    plan = ready_plan(sparkle, "2030-03-04")
    expect plan.text_at("crews.0.stops.0.start") == "08:15" and plan.int_at("changes.size") == 1
    expect plan.text_at("changes.0.label") == "Kitchen"
      and plan.text_at("changes.0.was.end") == "07:45"

    day_off = "/crews/{early}/days-off/2030-03-04"
    _ = sparkle.put(day_off, "")
    expect outline(ready_plan(sparkle, "2030-03-04")) == "Early (off):  | Boardroom no_crews"
    _ = sparkle.delete(day_off)
    expect outline(ready_plan(sparkle, "2030-03-04")) == "Early: Boardroom 08:15"
  })
}
