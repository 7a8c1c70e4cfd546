// What the scenes share. A scene runs the real server on a simulated network, disk and clock.
import json
import server/scenarios { Reply, TestClient, anonymous, as_user, becomes_true }
import ./main
import ./plan { Plan }

pub fn with_server(scene: fn()) { scenarios.run(main.main, scene) }

pub fn sign_up(name: Str) -> TestClient {
  as_user(name).with_login(anonymous().post("/join", "name={name}&password={name}+password", :form))
}

pub fn log_in(name: Str, password: Str? = none) -> TestClient {
  form = "name={name}&password={password else "{name}+password"}"
  as_user(name).with_login(anonymous().post("/login", form, :form))
}

// A tenth of a degree of latitude is 11.1 km.
fn location(latitude: F64, longitude: F64) -> json.Writer {
  json.object().put("latitude", latitude).put("longitude", longitude)
}

pub fn building(name: Str, latitude: F64 = 0.0, longitude: F64 = 0.0) -> Text {
  json.object().put("name", name).object("location", location(latitude, longitude)).finish()
}

pub fn crew(
  name: Str,
  latitude: F64 = 0.0,
  from: Str = "08:00",
  to: Str = "16:00",
  longitude: F64 = 0.0,
) -> Text {
  json.object()
    .put("name", name)
    .object("depot", location(latitude, longitude))
    .object("shift", json.object().put("from", from).put("to", to))
    .finish()
}

// Scenes begin on 2027-03-01.
pub const tomorrow = "2027-03-02"

pub fn job(
  building_id: Str,
  label: Str = "",
  date: Str = tomorrow,
  floor: Int = 1,
  from: Str = "08:00",
  to: Str = "16:00",
  minutes: Int = 60,
) -> Text {
  json.object()
    .put("label", label)
    .put("date", date)
    .put("building", building_id)
    .put("floor", floor)
    .object("window", json.object().put("from", from).put("to", to))
    .put("duration_minutes", minutes)
    .finish()
}

// Posts a new row, and returns its id.
pub fn add(client: TestClient, path: Str, body: Str) -> Text {
  reply = client.post(path, body)
  expect reply.status() == 201
  reply.text_at("id")
}

// Waits until a day has been rebuilt, and returns its plan.
pub fn ready_plan(client: TestClient, date: Str = tomorrow) -> Reply {
  path = "/days/{date}/plan"
  expect becomes_true(5m, () => client.get(path).text_at("status") == "ready")
  client.get(path)
}

// Lists each crew's stops, and then the unplaced jobs.
pub fn outline(reply: Reply) -> Text {
  Plan { crews, unplaced, locations: _ } = json.decode<Plan>(reply.body)
  days = crews.map(day => {
    stops = day.stops.map(it => "{it.job.label} {it.start}").join(", ")
    "{day.name}{if day.off { " (off)" } else { "" }}: {stops}"
  })

  (days + unplaced.map(it => "{it.job.label} {it.reason.name}")).join(" | ")
}

pub fn job_ids(plan: Plan) -> List<Text> {
  plan.crews.flat_map(day => day.stops.map(it => it.job.id)) + plan.unplaced.map(it => it.job.id)
}
