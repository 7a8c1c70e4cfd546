import server/scenarios { anonymous }
import ./scenes { add, building, crew, job, ready_plan, sign_up, tomorrow, with_server }

test "a dispatcher signs in, and finds the day's plan" with scenarios {
  with_server(() => {
    ann = sign_up("ann")
    _ = add(ann, "/crews", crew("Day crew"))
    mill = add(ann, "/buildings", building("Mill", 0.1))
    _ = add(ann, "/jobs", job(mill, "<b>Hall</b>"))
    _ = add(ann, "/jobs", job(mill, "Attic", from: "20:00", to: "21:00"))
    _ = ready_plan(ann)

    var browser = anonymous().with_cookies()
    stranger = browser.get("/days/{tomorrow}")
    expect stranger.status() == 401
    expect stranger.contains("Sign in") and not stranger.contains("Mill")
    expect browser.post("/login", "name=ann&password=ann+password").status() == 200
    expect browser.get("/").contains("/days/{tomorrow}")

    shown = browser.get("/days/{tomorrow}")
    for text in [
      "Day crew",
      "08:23–09:23",
      "Attic",
      "can hold it inside its window",
      "/days/{tomorrow}/plan.csv",
    ] {
      expect shown.contains(text)
    }

    expect shown.body.contains("&lt;b&gt;Hall")
    expect browser.get("/pages.js").contains("EventSource")
  })
}

test "every signed-in page leads to the form for a new password" with scenarios {
  with_server(() => {
    ann = sign_up("ann")
    for path in ["/", "/days/{tomorrow}", "/me/password"] {
      expect ann.get(path).body.contains(`<a href="/me/password">Change password</a>`)
    }

    expect ann.get("/me/password").body.count(`type="password"`) == 3
  })
}

test "a plan that's out of date says so, and offers no sheet" {
  date = Date { year: 2027, month: 3, day: 2 }
  shown = plan_of(PlanView { date, status: :rebuilding, version: "1", crews: [], unplaced: [] })
  expect shown.text().contains("Out of date") and not shown.text().contains("plan.csv")
}
