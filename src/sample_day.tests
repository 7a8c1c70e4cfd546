// A small day for the tests of sending and of days off. Its crews work 08:00 to 11:00 at the only
// building. Each job takes an hour, and may start from 08:00 to 10:00.
import json { Json }
import server/scenarios { Reply, TestClient }
import ./differences { Change, Place }
import ./plan { Plan }
import ./scenes { add, building, crew, job, ready_plan, sign_up }

pub const date = "2030-03-04"
pub const first_plan = "A: P 08:00, Q 09:00, R 10:00 | B: S 08:00"

// `ids` has the crews, the building and the jobs, by their names.
pub data SampleDay { client: TestClient, ids: Map<Text, Text> }

pub fn SampleDay.new(company: Str = "ann", idle_crews: [Str] = []) -> SampleDay {
  var day = SampleDay { client: sign_up(company), ids: Map() }
  for name in ["A", "B"] + idle_crews {
    day.ids[name] = add(day.client, "/crews", crew(name, to: "11:00"))
  }

  day.ids["Mill"] = add(day.client, "/buildings", building("Mill"))
  for name in ["P", "Q", "R", "S"] { day.book(name) }
  expect day.outline() == first_plan + idle_crews.map(name => " | {name}: ").join("")
  day
}

// Another day, in London, that has only these jobs, and only crew A, which works until 17:00.
pub fn SampleDay.of_one_crew(jobs: [Str]) -> SampleDay {
  var day = SampleDay { client: sign_up("ann"), ids: Map() }
  day.ids["A"] = add(day.client, "/crews", crew("A", 51.5, "08:00", "17:00", -0.12))
  day.ids["Mill"] = add(day.client, "/buildings", building("Mill", 51.5, -0.12))
  for name in jobs { day.book(name) }
  day
}

pub fn SampleDay.id(self, name: Str) -> Text { @ids.get(name) else panic("nothing has that name") }

table floor_of(name: Str) -> Int {
  "P" or "R" => 1
  "Q"        => 2
  "S"        => 3
  "T"        => 4
  else       => 5
}

pub fn SampleDay.booking(
  self,
  name: Str,
  on: Str = date,
  from: Str = "08:00",
  minutes: Int = 60,
) -> Text {
  job(@id("Mill"), name, on, floor_of(name), from, "10:00", minutes)
}

pub fn SampleDay.book(edit self, name: Str) { @ids[name] = add(@client, "/jobs", @booking(name)) }

pub fn SampleDay.change(self, name: Str, booking: Str) {
  expect @client.put("/jobs/{@id(name)}", booking).status() == 200
}

pub fn SampleDay.cancel(self, name: Str) {
  expect @client.delete("/jobs/{@id(name)}").status() == 204
}

pub fn SampleDay.end_shift(self, name: Str, at: Str) {
  expect @client.put("/crews/{@id(name)}", crew(name, to: at)).status() == 200
}

pub fn SampleDay.set_drying(self, minutes: Int) {
  body = json.object().put("drying_minutes", minutes).put("speed_kmh", 30).finish()
  expect @client.put("/settings", body).status() == 200
}

pub fn SampleDay.day_off_path(self, name: Str, on: Str = date) -> Text {
  "/crews/{@id(name)}/days-off/{on}"
}

pub fn SampleDay.give_off(self, name: Str, on: Str = date) {
  expect @client.put(@day_off_path(name, on), "").status() == 204
}

pub fn SampleDay.take_back(self, name: Str, on: Str = date) {
  expect @client.delete(@day_off_path(name, on)).status() == 204
}

pub fn SampleDay.plan(self, on: Str = date) -> Reply { ready_plan(@client, on) }

pub fn SampleDay.is_sent(self) -> Bool { @plan().json_at("sent") == "true" }

pub fn SampleDay.is_listed(self, on: Str = date) -> Bool { @client.get("/days").contains(on) }

pub fn listed_changes(page: Str) -> List<Text> {
  page.split_text("<li>").list()[1..].map(item => Text(item.cut_text("</li>").0))
}

pub fn SampleDay.changes_on_page(self) -> List<Text> {
  _ = @plan()
  listed_changes(@client.get("/days/{date}").body)
}

// Lists each crew's stops, and then the unplaced jobs.
pub fn SampleDay.outline(self, on: Str = date) -> Text {
  Plan { crews, unplaced, locations: _ } = json.decode<Plan>(@plan(on).body)
  days = crews.map(day => {
    stops = day.stops.map(it => "{it.job.label} {it.start}").join(", ")
    "{day.name}{if day.off { " (off)" } else { "" }}: {stops}"
  })

  (days + unplaced.map(it => "{it.job.label} {it.reason.name}")).join(" | ")
}

data Changes is Json { changes: List<Change> }

pub fn changes_in(plan: Reply) -> List<Change> { json.decode<Changes>(plan.body).changes }

pub fn SampleDay.changes(self) -> List<Text> {
  changes_in(@plan()).map(it => "{it.label}: {@describe(it.was)} to {@describe(it.now)}")
}

fn SampleDay.describe(self, place: Place?) -> Text {
  it = place else return "none"
  name = @ids.keys().first_where(name => @id(name) == it.crew) else panic("that's a crew's id")
  "{name} {it.start}-{it.end}"
}

pub fn send_version(client: TestClient, version: Str, on: Str = date) -> Reply {
  client.post("/days/{on}/send", json.object().put("version", version).finish())
}

pub fn SampleDay.send(self) {
  expect send_version(@client, @plan().text_at("version")).status() == 204
}

pub fn SampleDay.withdraw(self) { expect @client.delete("/days/{date}/send").status() == 204 }
