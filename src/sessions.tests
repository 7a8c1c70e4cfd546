// A session that ends while one of its requests is under way.
import tasks
import server/scenarios { wait }
import ./scenes { add, building, job, log_in, sign_up, tomorrow, with_server }

const renewal = "old_password=ann+password&new_password=another+long+password"

test "a read that's held open across a password change isn't sent later data" with scenarios {
  with_server(() => {
    (ann, leaver) = (sign_up("ann"), log_in("ann"))
    (held, _) = tasks.all(
      () => leaver.with_slow_body(800ms).call("GET", "/buildings", "a slow body"),
      () => {
        wait(200ms)
        renewed = ann.with_login(ann.put("/me/password", renewal, :form))
        add(renewed, "/buildings", building("Embassy"))
      },
    )

    expect held.status() == 401 and not held.contains("Embassy")
  })
}

test "a stream that's open across a password change hears of no later booking" with scenarios {
  with_server(() => {
    (ann, leaver, bo) = (sign_up("ann"), log_in("ann"), sign_up("bo"))
    mill = add(ann, "/buildings", building("Mill"))
    (ended, others) =
      (leaver.stream("/days/{tomorrow}/events"), bo.stream("/days/{tomorrow}/events"))
    expect ended.read_for(1s).size == 1 and others.read_for(1s).size == 1

    _ = add(ann.with_login(ann.put("/me/password", renewal, :form)), "/jobs", job(mill, "Vault"))
    expect ended.next(5s).end is :truncated

    _ = add(bo, "/jobs", job(add(bo, "/buildings", building("Barn"))))
    expect others.next(5s).header("event") == "changed"
  })
}
