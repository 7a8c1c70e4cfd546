// Correcting a label or a building on a sent day, through the server.
import json
import server/scenarios
import ./sample_days { one_crew_day }
import ./scenes { add, building, crew, job, with_server }
import ./test_day { TestDay, date }

test "a corrected label is listed, and moves nothing" with scenarios {
  with_server(() => {
    var day = one_crew_day([])
    day.ids["P"] = add(day.client, "/jobs", day.booking("P", label: "Flat 12"))
    day.book("Q")
    day.send()

    day.change("P", day.booking("P", label: "Flat 14"))
    expect day.outline() == "A: Flat 14 08:00, Q 09:00"
    expect day.changes() == ["Flat 14: A 08:00-09:00 to A 08:00-09:00"]
    expect ["was", "now"].map(it => day.plan().text_at("changes.0.{it}.label"))
      == ["Flat 12", "Flat 14"]
    expect day.changes_on_page()
      == ["Flat 14: still with A at 08:00–09:00 (Mill, floor 1). Its label was “Flat 12”."]

    day.change("P", day.booking("P", label: "Flat 12"))
    expect day.changes() == []
    renamed = crew("Early", 51.5, "08:00", "17:00", -0.12)
    expect day.client.put("/crews/{day.id("A")}", renamed).status() == 200
    expect day.outline() == "Early: Flat 12 08:00, Q 09:00" and day.changes() == []
  })
}

test "the page escapes the label that was sent, and says if there was none" with scenarios {
  (label, words) = each(("<b>", "Its label was “&lt;b&gt;”."), ("", "It had no label."))
  with_server(() => {
    day = one_crew_day(["P"])
    day.change("P", day.booking("P", label: label))
    day.send()
    day.change("P", day.booking("P", label: "Hall"))
    expect day.changes_on_page() == ["Hall: still with A at 08:00–09:00 (Mill, floor 1). {words}"]
  })
}

test "an edit that leaves out the label erases it" with scenarios {
  with_server(() => {
    day = one_crew_day(["P"])
    day.send()
    body = json.object()
      .put("date", date)
      .put("building", day.id("Mill"))
      .put("floor", 1)
      .object("window", json.object().put("from", "08:00").put("to", "10:00"))
      .put("duration_minutes", 60)
      .finish()
    expect day.client.put("/jobs/{day.id("P")}", body).text_at("label") == ""
    expect day.changes_on_page()
      == ["A job with no label: still with A at 08:00–09:00 (Mill, floor 1). Its label was “P”."]
  })
}

fn correct_mill(day: TestDay, name: Str, latitude: F64) {
  body = building(name, latitude, -0.12)
  expect day.client.put("/buildings/{day.id("Mill")}", body).status() == 200
}

fn was_and_now(day: TestDay, field: Str) -> List<Text> {
  ["was", "now"].map(it => day.plan().json_at("changes.0.{it}.{field}"))
}

test "a building that's moved or renamed has its sent jobs listed" with scenarios {
  with_server(() => {
    day = one_crew_day([])
    _ = add(day.client, "/jobs", job(day.id("Mill"), "P", date, from: "09:00", to: "09:00"))
    day.send()

    correct_mill(day, "Mill", 51.6)
    expect day.outline() == "A: P 09:00"
      and day.plan().int_at("crews.0.stops.0.travel_minutes") == 23
    expect day.changes() == ["P: A 09:00-10:00 to A 09:00-10:00"]
    expect was_and_now(day, "location")
      == [`{"latitude":51.5,"longitude":-0.12}`, `{"latitude":51.6,"longitude":-0.12}`]
    expect day.changes_on_page() == [
      "P: still with A at 09:00–10:00 (Mill, floor 1). "
        + "The building was at 51.5, -0.12, and is now at 51.6, -0.12.",
    ]

    day.send()
    expect day.changes() == []

    correct_mill(day, "Wharf", 51.6)
    expect was_and_now(day, "building_name") == [`"Mill"`, `"Wharf"`]
    expect day.changes_on_page()
      == ["P: still with A at 09:00–10:00 (Wharf, floor 1). The building was called “Mill”."]
  })
}

test "a new label, name and location are one change" with scenarios {
  with_server(() => {
    var day = one_crew_day([])
    day.ids["P"] = add(day.client, "/jobs", day.booking("P", from: "09:00", to: "09:00"))
    day.send()
    day.change("P", day.booking("P", label: "Hall", from: "09:00", to: "09:00"))
    correct_mill(day, "Wharf", 51.6)
    expect day.changes_on_page() == [
      "Hall: still with A at 09:00–10:00 (Wharf, floor 1). Its label was “P”. "
        + "The building was called “Mill”. "
        + "The building was at 51.5, -0.12, and is now at 51.6, -0.12.",
    ]
    expect day.client.get("/days/{date}").contains("Then 23 min back to the depot.")
  })
}
