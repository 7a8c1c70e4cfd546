import json
import server/scenarios {
  BodyType, Reply, anonymous, checkpoint, count_writes_containing, main_host, start, start_command,
  stored_rows,
}
import ./main
import ./scenes { log_in, sign_up, with_server }

const join_code = "mops-and-buckets-2030"

fn try_joining(name: Str, code: Str?) -> Reply {
  body = json.object().put("name", name).put("password", "{name} password")
  anonymous()
    .post("/join", if code is some(it) { body.put("code", it).finish() } else { body.finish() })
}

test "with a join code, only those who have it can join" with scenarios {
  with_server(() => {
    _ = sign_up("sparkle")
    since = checkpoint()
    start(["JOIN_CODE={join_code}"])

    replies = [
      try_joining("shine", none),
      try_joining("shine", "mops-and-buckets-203"),
      try_joining("shine", "MOPS-AND-BUCKETS-2030"),
      try_joining("sparkle", none),
    ]
    expect replies.all(reply => reply.status() == 403 and reply.body == replies[0].body)

    (joined, taken) = (try_joining("shine", join_code), try_joining("sparkle", join_code))
    expect joined.status() == 200 and taken.status() == 409
    expect log_in("sparkle").get("/crews").status() == 200

    // Once it's changed, the old code is no good, and nobody needs one to sign in.
    start(["JOIN_CODE=sixteen-bytes-ok"])
    expect try_joining("gleam", join_code).status() == 403
    expect try_joining("gleam", "sixteen-bytes-ok").status() == 200
    for name in ["sparkle", "shine"] { expect log_in(name).get("/crews").status() == 200 }

    expect not [joined, taken, replies[0]].any(reply => reply.contains(join_code))
    expect since.places_reached(join_code).is_empty() and not since.output().contains(join_code)
    expect count_writes_containing(join_code) == 0
  })
}

test "a join code of under 16 bytes stops the server before it opens its data" with scenarios {
  code = each("", "short", "only-15-bytes-x")
  scenarios.run(main.main, autostart: false, () => {
    server = start_command("JOIN_CODE={code} PORT=8090 DATA=fresh")
    expect server.wait_for_exit(1m) == 2
    expect server.stderr().contains("JOIN_CODE") and server.stderr().contains("at least 16 bytes")
    expect code.is_empty() or not server.stderr().contains(code)
    expect main_host().edit_disk(disk => disk.files.is_empty() and not disk.is_folder("fresh"))
  })
}

// With a code set, each body gets the very reply that an empty one does, and nothing is stored.
fn expect_refused(bodies: [(Text, BodyType)]) {
  with_server(() => {
    _ = sign_up("sparkle")
    start(["JOIN_CODE={join_code}"])
    (rows, since) = (stored_rows(), checkpoint())
    refusal = anonymous().post("/join", "").body
    for (body, body_type) in bodies {
      reply = anonymous().post("/join", body, body_type)
      expect reply.status() == 403 and reply.body == refusal
    }

    expect stored_rows() == rows and since.places_reached(join_code).is_empty()
  })
}

type Place = Int where 0 <= it <= join_code.size

// It draws a part of the code to replace, so that most of its tries are near misses.
test "no other code creates a company, or tells which names are taken" (
  from: Place,
  to: Place,
  slip: Text,
) with scenarios {
  code = "{join_code[..from]}{slip}{join_code[to..]}"
  if code == join_code { return }

  var bodies = List<(Text, BodyType)>()
  for name in ["shine", "sparkle"] {
    fields = json.object().put("name", name).put("password", "a long password").put("code", code)
    bodies.push((fields.finish(), :json))
    bodies.push(("name={name}&password=a+long+password&code={code.percent_encode()}", :form))
  }

  expect_refused(bodies)
}

test "a code that can't be read is refused in the same way" with scenarios {
  var bodies: List<(Text, BodyType)> = [
    ("\{\"code\":\"{join_code}\"", :json),
    ("name=shine&password=a+long+password&code=%ff", :form),
    ("name=shine&password=abc", :form),
    (join_code, :text),
  ]
  for code in ["null", "true", "2030", "[\"{join_code}\"]", "\"{join_code}\\u0000\""] {
    bodies.push(("\{\"name\":\"shine\",\"password\":\"a long password\",\"code\":{code}}", :json))
  }

  expect_refused(bodies)
}
