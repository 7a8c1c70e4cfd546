// A session that ends while one of its requests is under way.
import tasks
import test_server { RequestEnd }
import server/scenarios { Call, fill_in_path, served_routes, wait }
import ./scenes { add, building, crew, job, log_in, sign_up, tomorrow, with_server }

const renewal = "old_password=ann+password&new_password=another+long+password"

test "a read that's held open across a password change isn't sent later data" with scenarios {
  with_server(() => {
    (ann, leaver) = (sign_up("ann"), log_in("ann"))
    (held, _) = tasks.all(
      () => leaver.with_slow_body(800ms).call("GET", "/buildings", "a slow body"),
      () => {
        wait(200ms)
        renewed = ann.with_login(ann.put("/me/password", renewal, :form))
        add(renewed, "/buildings", building("Embassy"))
      },
    )

    expect held.status() == 401 and not held.contains("Embassy")
  })
}

test "a stream that's open across a password change hears of no later booking" with scenarios {
  with_server(() => {
    (ann, leaver, bo) = (sign_up("ann"), log_in("ann"), sign_up("bo"))
    mill = add(ann, "/buildings", building("Mill"))
    (ended, others) =
      (leaver.stream("/days/{tomorrow}/events"), bo.stream("/days/{tomorrow}/events"))
    expect ended.read_for(1s).size == 1 and others.read_for(1s).size == 1

    _ = add(ann.with_login(ann.put("/me/password", renewal, :form)), "/jobs", job(mill, "Vault"))
    expect ended.next(5s).end is :truncated

    _ = add(bo, "/jobs", job(add(bo, "/buildings", building("Barn"))))
    expect others.next(5s).header("event") == "changed"
  })
}

// This finds each route by itself, including any that's added later.
test "however a session ends, every request that it had begun gets 401" with scenarios {
  ending = each("a new password", "signing out")
  with_server(() => {
    (ann, leaver) = (sign_up("ann"), log_in("ann"))
    _ = add(ann, "/jobs", job(add(ann, "/buildings", building("Mill"))))
    _ = add(leaver.with_header("idempotency-key", "k"), "/buildings", building("Shed"))
    day_off = "/crews/{add(ann, "/crews", crew("Day"))}/days-off/{tomorrow}"

    // The library itself gives up on an ended session's request, with 503, after a few seconds.
    slow = leaver.with_slow_body(800ms)
    var calls: List<Call> = [
      slow.new_request("POST", "/buildings", building("Barn")),
      slow.with_header("idempotency-key", "k").new_request("POST", "/buildings", building("Shed")),
      slow.new_request("PUT", "/settings", `{"drying_minutes":1,"speed_kmh":1}`),
      slow.new_request("DELETE", "/days/{tomorrow}", `{"slow":true}`),
      slow.new_request("POST", "/days/{tomorrow}/send", `{"version":"1"}`),
      slow.new_request("DELETE", "/days/{tomorrow}/send", `{"slow":true}`),
      slow.new_request("PUT", day_off, `{"slow":true}`),
      slow.new_request("DELETE", day_off, `{"slow":true}`),
      slow.new_request("DELETE", "/me", `{"slow":true}`),
    ]
    for (method, pattern) in served_routes() {
      if method != "GET" or ["/pages.js", "/healthz"].has(pattern) { continue }
      for path in fill_in_path(pattern, [tomorrow]) {
        calls.push(slow.new_request(method, "{path}?date={tomorrow}", "a slow body"))
      }
    }

    (replies, _) = tasks.all(
      () => tasks.map(calls, max_tasks: calls.size, call => call.send()),
      () => {
        wait(200ms)
        match ending {
          "a new password" => ann.put("/me/password", renewal, :form)
          else => leaver.post("/logout", "")
        }
      },
    )

    expect replies.map(reply => reply.end) == calls.map(_ => RequestEnd.status(401))
  })
}
