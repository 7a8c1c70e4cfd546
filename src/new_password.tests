import json
import tasks
import server/scenarios {
  Reply, TestClient, anonymous, as_user, checkpoint, count_writes_containing, fill_in_path, kill,
  power_loss, served_routes, start, stored_rows, wait,
}
import ./scenes { add, building, crew, job, log_in, ready_plan, sign_up, tomorrow, with_server }

// sign_up gives Ann the first of these.
const first = "ann password"
const second = "another long password"

fn try_password(password: Str) -> Reply {
  anonymous().post("/login", json.object().put("name", "ann").put("password", password).finish())
}

fn send_change(client: TestClient, from: Str, to: Str) -> Reply {
  client.put(
    "/me/password",
    json.object().put("old_password", from).put("new_password", to).finish(),
  )
}

// Returns the client with the cookie that it holds afterward.
fn change(client: TestClient, from: Str = first, to: Str = second) -> TestClient {
  reply = send_change(client, from, to)
  expect reply.status() == 200
  client.with_login(reply)
}

test "a new password shuts out a dispatcher who has left, even after a kill" with scenarios {
  with_server(() => {
    (ann, leaver, bo) = (sign_up("ann"), log_in("ann"), sign_up("bo"))
    _ = add(ann, "/crews", crew("Early"))
    mill = add(ann, "/buildings", building("Mill"))
    renewed = change(ann)
    if each(false, true) {
      kill()
      start([])
    }

    for ended in [leaver, ann] {
      expect ended.get("/crews").status() == 401
      expect ended.post("/jobs", job(mill)).status() == 401
      expect ended.delete("/me").status() == 401
    }

    expect renewed.get("/crews").text_at("crews.0.name") == "Early"
    expect bo.get("/crews").status() == 200
    expect try_password(first).status() == 401
    expect try_password(second).status() == 200
  })
}

test "a change that's refused says why, and changes nothing" with scenarios {
  (from, to, status, why) = each(
    ("not the password", second, 403, "the password is wrong"),
    (first, "abc", 400, "too short"),
    (first, "password123", 400, "too common"),
    (first, first, 400, "the same as the old"),
  )
  with_server(() => {
    (ann, colleague) = (sign_up("ann"), log_in("ann"))
    reply = send_change(ann, from, to)
    expect reply.status() == status and reply.text_at("message").contains(why)
    expect send_change(anonymous(), first, second).status() == 401

    expect ann.get("/crews").status() == 200 and colleague.get("/crews").status() == 200
    expect try_password(first).status() == 200
    expect try_password(second).status() == 401
  })
}

// Sends a request to each route that needs a session, including any that's added later.
fn try_every_route(client: TestClient) -> List<Reply> {
  public = ["/join", "/login", "/pages.js", "/healthz"]
  served_routes().filter(route => not public.has(route.1)).flat_map(((method, pattern)) => {
    fill_in_path(pattern, [tomorrow]).map(path => client.call(method, path, ""))
  })
}

type Step = sign_in | change_password(by: u8) | lose_power
type Steps = List<Step> where it.size <= 8

test "only the latest password, and the sessions since it was set, get in" (steps: Steps)
    with scenarios {
  set_time_limit(120s)
  with_server(() => {
    var passwords: List<Text> = [first], live: List<TestClient> = [sign_up("ann")]
    var ended = List<TestClient>()
    for i, step in steps {
      password = passwords[passwords.size - 1]
      match step {
        :sign_in => live.push(as_user("ann").with_login(try_password(password)))
        :change_password(by) => {
          renewed = change(live[Int(by) % live.size], password, "{second} {i}")
          ended.append(replace(edit live, [renewed]))
          passwords.push("{second} {i}")
        }
        :lose_power => {
          power_loss()
          start([])
        }
      }
    }

    for client in ended {
      expect try_every_route(client).all(reply => reply.status() == 401)
    }

    for client in live { expect client.get("/crews").status() == 200 }
    for i, password in passwords {
      expect try_password(password).status() == if i == passwords.size - 1 { 200 } else { 401 }
    }
  })
}

// Each run has a different fault: a crash, a power loss, a full disk or a failed sync.
test "whatever fails, a change that's confirmed holds, and none is half done" with scenarios {
  set_time_limit(120s)
  with_server(() => {
    (ann, leaver) = (sign_up("ann"), log_in("ann"))
    reply = simulate(() => send_change(ann, first, second))
    power_loss()
    start([])

    is_changed = try_password(second).status() == 200
    if reply.end is :status(200) {
      expect is_changed and ann.with_login(reply).get("/crews").status() == 200
    }

    for earlier in [try_password(first), ann.get("/crews"), leaver.get("/crews")] {
      expect earlier.status() == if is_changed { 401 } else { 200 }
    }
  })
}

test "of two changes at once one wins, and a sign-in that races them doesn't last" with scenarios {
  with_server(() => {
    clients = [sign_up("ann"), log_in("ann")]
    replies = simulate(only: [], () => tasks.map_index(4, i => {
      if i < 2 { send_change(clients[i], first, "{second} {i}") } else { try_password(first) }
    }))

    expect replies[..2].count(reply => reply.status() == 200) == 1
    for i, reply in replies {
      has_won = i < 2 and reply.status() == 200
      expect try_password("{second} {i}").status() == if has_won { 200 } else { 401 }
      if reply.status() == 200 {
        expect as_user("ann").with_login(reply).get("/crews").status()
          == if has_won { 200 } else { 401 }
      }
    }
  })
}

test "the old password can't be kept by spelling its accent another way" with scenarios {
  with_server(() => {
    ann = change(sign_up("ann"), to: "caf\u{e9} password")
    expect try_password("cafe\u{301} password").status() == 200
    expect send_change(ann, "caf\u{e9} password", "cafe\u{301} password").status() == 400
  })
}

// Returns how many milliseconds eight wrong guesses take.
fn time_guesses(status: Int, guess: fn() -> Reply) -> Int {
  began = checkpoint().at
  for _ in 0..8 { expect guess().status() == status }
  checkpoint().at - began
}

test "guessing the old password is slowed as it is at sign-in" with scenarios {
  with_server(() => {
    ann = sign_up("ann")

    // After five, there's one every 1.5 s.
    expect time_guesses(401, () => try_password("a guess")) >= 4_000
    expect time_guesses(403, () => send_change(ann, "a guess", second)) >= 4_000
    _ = change(ann)
  })
}

test "a new password changes no other data, and isn't logged or stored" with scenarios {
  with_server(() => {
    ann = sign_up("ann")
    _ = ann.put("/settings", `{"drying_minutes":20,"speed_kmh":25}`)
    _ = add(ann, "/crews", crew("Early"))
    _ = add(ann, "/jobs", job(add(ann, "/buildings", building("Mill"))))
    plan = ready_plan(ann).body

    // A rebuild would change `days` and `revisions`.
    tables = ["settings", "crews", "buildings", "jobs", "plans", "days", "revisions"]
    rows = tables.map(name => stored_rows(name))
    since = checkpoint()
    renewed = change(ann)
    wait(1m)
    expect tables.map(name => stored_rows(name)) == rows
    expect renewed.get("/days/{tomorrow}/plan").body == plan

    expect since.was_logged("has a new password")
    for password in [first, second] {
      expect since.places_reached(password).is_empty() and count_writes_containing(password) == 0
    }
  })
}
