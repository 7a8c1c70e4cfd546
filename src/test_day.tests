// Drives one company's day through the server, calling its crews, buildings and jobs by name.
// sample_days.tests has the days that tests start from.
import json { Json }
import server/scenarios { Reply, TestClient }
import ./plan_changes { Assignment, Change }
import ./scenes { add, crew, job, ready_plan }

pub const date = "2030-03-04"

// `ids` has the crews, the buildings and the jobs by their names, and `floors` has each job's
// floor.
pub data TestDay { client: TestClient, ids: Map<Text, Text> = Map(), floors: Map<Text, Int> }

pub fn TestDay.id(self, name: Str) -> Text { @ids.get(name) else panic("nothing has that name") }

// The body of a request to book or edit a job. Its label is its name, unless it's given another.
pub fn TestDay.booking(
  self,
  name: Str,
  on: Str = date,
  label: Str? = none,
  building: Str = "Mill",
  from: Str = "08:00",
  to: Str = "10:00",
  minutes: Int = 60,
) -> Text {
  job(@id(building), label else name, on, @floors[name], from, to, minutes)
}

pub fn TestDay.book(edit self, name: Str, on: Str = date) {
  @ids[name] = add(@client, "/jobs", @booking(name, on))
}

pub fn TestDay.change(self, name: Str, booking: Str) {
  expect @client.put("/jobs/{@id(name)}", booking).status() == 200
}

pub fn TestDay.cancel(self, name: Str) {
  expect @client.delete("/jobs/{@id(name)}").status() == 204
}

pub fn TestDay.end_shift(self, name: Str, at: Str) {
  expect @client.put("/crews/{@id(name)}", crew(name, to: at)).status() == 200
}

pub fn TestDay.set_drying(self, minutes: Int) {
  body = json.object().put("drying_minutes", minutes).put("speed_kmh", 30).finish()
  expect @client.put("/settings", body).status() == 200
}

pub fn TestDay.day_off_path(self, name: Str, on: Str = date) -> Text {
  "/crews/{@id(name)}/days-off/{on}"
}

pub fn TestDay.give_off(self, name: Str, on: Str = date) {
  expect @client.put(@day_off_path(name, on), "").status() == 204
}

pub fn TestDay.take_back(self, name: Str, on: Str = date) {
  expect @client.delete(@day_off_path(name, on)).status() == 204
}

pub fn TestDay.plan(self, on: Str = date) -> Reply { ready_plan(@client, on) }

pub fn TestDay.is_sent(self) -> Bool { @plan().json_at("sent") == "true" }

pub fn TestDay.is_listed(self, on: Str = date) -> Bool { @client.get("/days").contains(on) }

pub fn listed_changes(page: Str) -> List<Text> {
  page.split_text("<li>").list()[1..].map(item => Text(item.cut_text("</li>").0))
}

pub fn TestDay.changes_on_page(self) -> List<Text> {
  _ = @plan()
  listed_changes(@client.get("/days/{date}").body)
}

pub fn TestDay.outline(self, on: Str = date) -> Text { scenes.outline(@plan(on)) }

data Changes is Json { changes: List<Change> }

pub fn changes_in(plan: Reply) -> List<Change> { json.decode<Changes>(plan.body).changes }

pub fn TestDay.changes(self) -> List<Text> {
  changes_in(@plan()).map(it => "{it.label}: {@describe(it.was)} to {@describe(it.now)}")
}

fn TestDay.describe(self, assignment: Assignment?) -> Text {
  it = assignment else return "none"
  name = @ids.keys().first_where(name => @id(name) == it.crew) else panic("that's a crew's id")
  "{name} {it.start}-{it.end}"
}

pub fn send_version(client: TestClient, version: Str, on: Str = date) -> Reply {
  client.post("/days/{on}/send", json.object().put("version", version).finish())
}

pub fn TestDay.send(self) {
  expect send_version(@client, @plan().text_at("version")).status() == 204
}

pub fn TestDay.withdraw(self) { expect @client.delete("/days/{date}/send").status() == 204 }
