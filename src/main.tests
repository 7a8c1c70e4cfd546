// Tests of the whole server. Most of them find each route by themselves.
import server/access_test { Customer }
import server/request_search
import server/scenarios { anonymous, becomes_true, day, stored_rows, wait }
import server/two_worlds
import ./scenes { add, building, crew, job, log_in, ready_plan, sign_up, tomorrow, with_server }
import ./test_day { send_version }

fn set_up_company(name: Str) -> Customer {
  founder = sign_up(name)
  renewal = "old_password={name}+password&new_password={name}+new+password"
  owner = founder.with_login(founder.put("/me/password", renewal, :form))
  spare = log_in(name, "{name}+new+password")
  _ = owner.put("/settings", `{"drying_minutes":20,"speed_kmh":25}`)
  team = add(owner, "/crews", crew("{name} crew"))
  _ = owner.delete("/crews/{team}/days-off/2027-03-09")
  _ = owner.put("/crews/{team}/days-off/2027-03-09", "")
  tower = add(owner, "/buildings", building("{name} tower"))
  _ = add(owner, "/buildings", building("{name} annex", 0.1))
  _ = add(owner, "/jobs", job(tower, "{name} lobby"))
  _ = owner.get("/jobs?date={tomorrow}")
  _ = owner.delete("/days/{tomorrow}/send")
  expect send_version(owner, ready_plan(owner).text_at("version"), tomorrow).status() == 204
  _ = owner.delete("/days/2027-03-09")
  Customer { people: [owner], leavers: [(spare, spare.new_request("POST", "/logout", ""))] }
}

test "each route keeps companies apart" with scenarios {
  set_time_limit(5m)
  access_test.run(with_server, set_up_company)
}

// This fails if a generated request breaks a rule in guards.stet, causes a panic or gets a 500.
test "no sequence of requests breaks a rule" (seed: request_search.Seed) with scenarios {
  request_search.run(with_server, seed, set_up_company)
}

// This runs in two worlds, and Ann adds her row in only one. Then Bo and a guest try every route,
// and the test fails if they're sent anything different.
test "nobody else can tell that Ann has a new building" with scenarios {
  two_worlds.run(with_server, worlds => {
    (ann, bo) = (set_up_company("ann").people[0], set_up_company("bo").people[0])
    _ = worlds.secretly(
      owner: ann,
      outsiders: [bo, anonymous()],
      () => ann.post("/buildings", building("Embassy")),
    )
  })
}

// A job also makes a day, a plan and a revision, and the others rebuild the plan that Ann has.
test "nobody else can tell that Ann has booked a job, withdrawn a day, or changed her crews or settings"
    with scenarios {
  set_time_limit(5m)
  secret = each("job", "withdrawal", "crew", "day off", "settings")
  two_worlds.run(with_server, worlds => {
    (ann, bo) = (set_up_company("ann").people[0], set_up_company("bo").people[0])
    embassy = add(ann, "/buildings", building("Embassy"))
    team = ann.get("/crews").text_at("crews.0.id")
    _ = worlds.secretly(owner: ann, outsiders: [bo, anonymous()], () => match secret {
      "job" => ann.post("/jobs", job(embassy, "Vault"))
      "withdrawal" => ann.delete("/days/{tomorrow}/send")
      "crew" => ann.post("/crews", crew("Night watch"))
      "day off" => ann.put("/crews/{team}/days-off/{tomorrow}", "")
      else => ann.put("/settings", `{"drying_minutes":77,"speed_kmh":25}`)
    })
  })
}

test "an old session needs the password to delete the account" with scenarios {
  with_server(() => {
    ann = sign_up("ann")
    wait(day)
    expect ann.delete("/me").status() == 403
    expect ann.call("DELETE", "/me", `{"password":"ann password"}`).status() == 204
  })
}

test "a closed account's rows are deleted, and nobody else's are" with scenarios {
  with_server(() => {
    ann = set_up_company("ann").people[0]
    _ = add(ann, "/jobs", job(add(ann, "/buildings", building("Mill")), date: "2027-04-01"))
    bo = set_up_company("bo").people[0]
    expect ann.delete("/me").status() == 204

    // Bo has two buildings, and one row in each other table.
    tables = ["settings", "crews", "jobs", "plans", "records", "days", "revisions"]
    expect becomes_true(1m, () => tables.all(name => stored_rows(name).size == 1))
    expect stored_rows("buildings").size == 2
    expect bo.get("/days").int_at("days.0.jobs") == 1
  })
}
