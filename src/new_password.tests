import json
import server/scenarios { Reply, TestClient, anonymous, kill, start }
import ./scenes { add, building, crew, job, log_in, sign_up, with_server }

// sign_up gives Ann the first of these.
const first = "ann password"
const second = "another long password"

fn try_password(password: Str) -> Reply {
  anonymous().post("/login", json.object().put("name", "ann").put("password", password).finish())
}

fn send_change(client: TestClient, from: Str, to: Str) -> Reply {
  client.put(
    "/me/password",
    json.object().put("old_password", from).put("new_password", to).finish(),
  )
}

// Returns the client with the cookie that it holds afterward.
fn change(client: TestClient, from: Str = first, to: Str = second) -> TestClient {
  reply = send_change(client, from, to)
  expect reply.status() == 200
  client.with_login(reply)
}

test "a new password shuts out a dispatcher who has left, even after a kill" with scenarios {
  with_server(() => {
    (ann, leaver, bo) = (sign_up("ann"), log_in("ann"), sign_up("bo"))
    _ = add(ann, "/crews", crew("Early"))
    mill = add(ann, "/buildings", building("Mill"))
    renewed = change(ann)
    if each(false, true) {
      kill()
      start([])
    }

    for ended in [leaver, ann] {
      expect ended.get("/crews").status() == 401
      expect ended.post("/jobs", job(mill)).status() == 401
      expect ended.delete("/me").status() == 401
    }

    expect renewed.get("/crews").text_at("crews.0.name") == "Early"
    expect bo.get("/crews").status() == 200
    expect try_password(first).status() == 401
    expect try_password(second).status() == 200
  })
}

test "a change that's refused says why, and changes nothing" with scenarios {
  (from, to, status, why) = each(
    ("not the password", second, 403, "the password is wrong"),
    (first, "abc", 400, "too short"),
    (first, "password123", 400, "too common"),
    (first, first, 400, "the same as the old"),
  )
  with_server(() => {
    (ann, colleague) = (sign_up("ann"), log_in("ann"))
    reply = send_change(ann, from, to)
    expect reply.status() == status and reply.text_at("message").contains(why)
    expect send_change(anonymous(), first, second).status() == 401

    expect ann.get("/crews").status() == 200 and colleague.get("/crews").status() == 200
    expect try_password(first).status() == 200
    expect try_password(second).status() == 401
  })
}
