import server/scenarios { anonymous }
import ./sample_days { busy_day, one_crew_day }
import ./scenes { add, building, crew, job, ready_plan, sign_up, tomorrow, with_server }
import ./test_day { TestDay, listed_changes }

test "a dispatcher signs in, and finds the day's plan" with scenarios {
  with_server(() => {
    ann = sign_up("ann")
    _ = add(ann, "/crews", crew("Day crew"))
    mill = add(ann, "/buildings", building("Mill", 0.1))
    _ = add(ann, "/jobs", job(mill, "<b>Hall</b>"))
    _ = add(ann, "/jobs", job(mill, "Attic", from: "20:00", to: "21:00"))
    _ = ready_plan(ann)

    var browser = anonymous().with_cookies()
    stranger = browser.get("/days/{tomorrow}")
    expect stranger.status() == 401
    expect stranger.contains("Sign in") and not stranger.contains("Mill")
    expect browser.post("/login", "name=ann&password=ann+password").status() == 200
    expect browser.get("/").contains("/days/{tomorrow}")

    shown = browser.get("/days/{tomorrow}")
    for text in [
      "Day crew",
      "08:23–09:23",
      "Attic",
      "can hold it inside its window",
      "/days/{tomorrow}/plan.csv",
    ] {
      expect shown.contains(text)
    }

    expect shown.body.contains("&lt;b&gt;Hall")
    expect browser.get("/pages.js").contains("EventSource")
  })
}

fn listed_days(day: TestDay) -> List<Text> {
  day.client.get("/").body.split_text("<li>").list()[1..].map(item => {
    (item.cut('>').1 else panic("each day is a link")).cut_text("</li>").0.replace("</a>", "")
  })
}

test "the first page lists the days from the latest, with their numbers of jobs" with scenarios {
  with_server(() => {
    var day = one_crew_day([])
    expect day.client.get("/").contains("No jobs are booked.")
    day.book("P")
    for name in ["Q", "R"] { day.book(name, "2030-03-05") }
    expect listed_days(day) == ["2030-03-05: 2 jobs", "2030-03-04: 1 job"]

    day.send()
    day.cancel("P")
    expect listed_days(day) == ["2030-03-05: 2 jobs", "2030-03-04: 0 jobs"]
  })
}

test "every signed-in page leads to the form for a new password" with scenarios {
  with_server(() => {
    ann = sign_up("ann")
    for path in ["/", "/days/{tomorrow}", "/me/password"] {
      expect ann.get(path).body.contains(`<a href="/me/password">Change password</a>`)
    }

    expect ann.get("/me/password").body.count(`type="password"`) == 3
  })
}

test "a plan that's out of date says so, and offers no sheet" {
  date = Date { year: 2027, month: 3, day: 2 }
  view = PlanView { date, status: :rebuilding, version: "1", is_sent: false, plan: Plan {} }
  shown = plan_of(view, changes: "")
  expect shown.text().contains("Out of date") and not shown.text().contains("plan.csv")
}

fn page_of(day: TestDay) -> Text {
  _ = day.plan()
  day.client.get("/days/{test_day.date}").body
}

test "the page says whether the day is sent, and lists the changes above the crews" with scenarios {
  with_server(() => {
    var day = busy_day()
    expect page_of(day).contains("This day is not sent.")
    day.send()
    expect page_of(day).contains("This day is sent.") and listed_changes(page_of(day)) == []

    day.cancel("P")
    day.change("S", day.booking("S", label: "<b>", minutes: 30))
    _ = add(day.client, "/jobs", day.booking("T", label: ""))
    _ = day.client.put("/crews/{day.id("A")}", crew("Early", to: "11:00"))
    expect listed_changes(page_of(day).cut_text("<h2>Early").0) == [
      "P: taken from Early at 08:00–09:00 (Mill, floor 1).",
      "&lt;b&gt;: was with B at 08:00–09:00 (Mill, floor 3), "
        + "and is now with B at 08:00–08:30 (Mill, floor 3). Its label was “S”.",
      "A job with no label: given to Early at 08:00–09:00 (Mill, floor 4).",
    ]
  })
}

test "the changes still name a crew and a building that were deleted" with scenarios {
  with_server(() => {
    var day = busy_day()
    day.send()
    day.ids["Barn"] = add(day.client, "/buildings", building("Barn"))
    for name in ["P", "Q", "R", "S"] { day.change(name, day.booking(name, building: "Barn")) }

    expect day.client.delete("/buildings/{day.id("Mill")}").status() == 204
    expect day.client.delete("/crews/{day.id("A")}").status() == 204
    expect listed_changes(page_of(day)) == [
      "P: was with A at 08:00–09:00 (Mill, floor 1), and is now with B at 08:00–09:00 (Barn, floor 1).",
      "Q: was with A at 09:00–10:00 (Mill, floor 2), and is now with B at 09:00–10:00 (Barn, floor 2).",
      "R: was with A at 10:00–11:00 (Mill, floor 1), and is now with B at 10:00–11:00 (Barn, floor 1).",
      "S: taken from B at 08:00–09:00 (Mill, floor 3).",
    ]
  })
}

// Returns what the page says under a crew that has no stops.
fn words_under(page: Str, name: Str) -> Text {
  section = page.cut_text("<h2>{name} <small>08:00–11:00</small></h2><p>").1
  (section else panic("the page has no such crew")).cut_text("</p>").0
}

test "the page tells a day off from a day with no jobs" with scenarios {
  with_server(() => {
    day = busy_day(idle_crews: ["C", "D"])
    day.give_off("A")
    shown = page_of(day)
    expect words_under(shown, "A") == "Day off" and words_under(shown, "D") == "No jobs."
    expect shown.count("Day off") == 1 and shown.count("No jobs.") == 1

    day.take_back("A")
    expect not page_of(day).contains("Day off")
  })
}

test "a reason stays true on the page and the sheet when crews are off" with scenarios {
  with_server(() => {
    day = busy_day()
    (ann, mill) = (day.client, day.id("Mill"))
    _ = ann.put("/crews/{day.id("A")}", crew("A"))
    _ = ann.put("/crews/{day.id("B")}", crew("B", 0.1, to: "11:00"))
    _ = add(ann, "/jobs", job(mill, "Early", from: "08:00", to: "08:00"))
    _ = add(ann, "/jobs", job(mill, "Late", from: "14:00"))
    expect ready_plan(ann).int_at("unplaced.size") == 0

    for (name, sentences) in [
      ("A", ["No working crew can get there", "No working crew's shift can hold it"]),
      ("B", ["Every crew has the day off."]),
    ] {
      day.give_off(name, tomorrow)
      _ = ready_plan(ann)
      for path in ["/days/{tomorrow}", "/days/{tomorrow}/plan.csv"] {
        shown = ann.get(path).body.replace("&#39;", "'")
        expect sentences.all(it => shown.contains(it)) and not shown.contains("No crew")
      }
    }

    expect ready_plan(ann).text_at("unplaced.0.reason") == "no_crews"
  })
}
