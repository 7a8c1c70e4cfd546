// What the scripts share: starting the built server, and calling it as a company.
import exec
import json { Json }
import random
import settings
import tasks
import web

pub data Span is Json { from: Text, to: Text }
pub data Location is Json { latitude: F64, longitude: F64 }
pub data NewCrew is Json { name: Text, depot: Location, shift: Span }
pub data NewBuilding is Json { name: Text, location: Location }

pub data Job is Json {
  label: Text,
  date: Text,
  building: Text,
  floor: Int,
  window: Span,
  duration_minutes: Int,
}

pub data Row is Json { id: Text }

pub fn check(holds: Bool, rule: Str) {
  if not holds { panic("it isn't true that {rule}") }
}

pub fn start() -> exec.Child {
  program = settings.program("PROGRAM") else panic("PROGRAM isn't set")
  options = exec.Start { output: :pipe, overrides: exec.any_environment() }
  :started(server) = exec.start(program, options) else panic("the server didn't start")
  check(Exec.stream(server, :output)?.next() is not none, "the server starts")
  server
}

pub data Company { api: web.Client, cookie: Text }

pub fn sign_up(name: Str) -> Company { begin_session("/join", name) }
pub fn log_in(name: Str) -> Company { begin_session("/login", name) }

fn begin_session(path: Url, name: Str) -> Company {
  api = web.Client { site: web.site(settings.url("URL") else panic("URL isn't set")) }
  account = json.object().put("name", name).put("password", "a long password").finish()
  reply = api.post(path, :json(account))
  cookie = reply.headers.get("set-cookie") else panic("there's no session")
  Company { api, cookie: cookie.cut(';').0 }
}

pub fn Company.call(self, method: Str, path: Url, body: Str = "") -> Text {
  request = web.Request {
    method,
    headers: [("cookie", @cookie)],
    body: if body.is_empty() { :empty } else { :json(body) },
    credential_headers: web.allow_credential_headers(),
    max_body: 64 << 20,
  }

  @api.request(path, request).body.utf8_lossy()
}

// Returns the new rows' ids.
pub fn Company.add_all<T: Json>(self, path: Url, rows: [T]) -> List<Text> {
  tasks.map(rows, max_tasks: 64, row => json.decode<Row>(@call("POST", path, json.encode(row))).id)
}

// Waits until a day has been rebuilt, and returns the parts of its plan that `T` has.
pub fn Company.ready_plan<T: Json + Owned>(self, date: Str) -> T {
  for _ in 0..600 {
    body = @call("GET", "/days/{date}/plan")
    if json.parse(body).at("status").text() == "ready" { return json.decode<T>(body) }
    _ = tasks.sleep(200ms)
  }

  panic("the plan was never rebuilt")
}

pub fn Company.send(self, date: Str, version: Str) {
  _ = @call("POST", "/days/{date}/send", json.object().put("version", version).finish())
}

pub fn hours(from: Int, to: Int) -> Span {
  Span { from: "{from.zero_pad(2)}:00", to: "{to.zero_pad(2)}:00" }
}

pub fn somewhere(edit rng: random.Rng) -> Location {
  Location { latitude: 51.4 + rng.float() * 0.2, longitude: rng.float() * 0.3 }
}
