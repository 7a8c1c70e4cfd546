// Makes generated edits through the server, and after each compares all that a dispatcher can read
// with a plain record of what was booked.
import csv
import json { Json }
import random
import server/scenarios { TestClient, kill, start }
import ./clock { ClockTime }
import ./place { Location }
import ./plan { Plan, PlanJob, UnplacedJob }
import ./planner { Reason }
import ./scenes { add, building, crew, job, job_ids, ready_plan, sign_up, with_server }
import ./test_day { listed_changes, send_version }

// There are few of each thing, so that jobs often share a floor and compete for a crew.
type Few = Int where 0 <= it <= 2
type Which = Int where 0 <= it <= 1

data Booked { date: Which, site: Which, floor: Which, opens: Few, slack: Few, length: Few }

type Edit =
  | book(Booked)
  | rebook(Few, Booked)
  | relabel(Few, Few)
  | cancel(Few)
  | clear(Which)
  | set_shift(Which, Few)
  | dismiss(Which)
  | set_day_off(crew: Which, date: Which, is_off: Bool)
  | correct_site(site: Which, name: Which, distance: Few)
  | set_drying(Few)
  | send(Which)
  | withdraw(Which)
  | crash

type Edits = List<Edit> where it.size <= 8

const dates: List<Text> = ["2027-03-02", "2027-03-03"]

fn Booked.window(self) -> (Int, Int) { (480 + 45 * @opens, 480 + 45 * @opens + 100 * @slack) }
fn Booked.minutes(self) -> Int { 20 + 25 * @length }
fn time_at(minute: Int) -> Text { "{(minute / 60).zero_pad(2)}:{(minute % 60).zero_pad(2)}" }

// What a day's crews were told. `jobs` loses each one that leaves the day, and `is_upset` is set by
// any change to the crews, their days off on that date, a building's location or the settings.
data Told { errands: Map<Text, Errand>, jobs: Map<Text, Booked>, is_upset: Bool = false }

// Every shift begins at 08:00, and `shift_ends` is by crew id. `days_off` has crews' ids and dates,
// and `locations` is by building id.
type Firm {
  client: TestClient,
  sites: List<Text>,
  locations: Map<Text, Location> = Map(),
  jobs: Map<Text, Booked> = Map(),
  shift_ends: Map<Text, Int> = Map(),
  days_off: Set<(Text, Int)> = Set(),
  drying: Int = 30,
  told: Map<Which, Told> = Map(),
}

fn Firm.job_body(self, it: Booked, room: Int? = none) -> Text {
  (from, to) = it.window()
  label = "Room {room else @jobs.size}"
  job(@sites[it.site], label, dates[it.date], it.floor, time_at(from), time_at(to), it.minutes())
}

fn Firm.has_jobs(self, date: Which) -> Bool { @jobs.any((_, it) => it.date == date) }

fn Firm.set_day_off(edit self, id: Str, date: Which, is_off: Bool) {
  is_change = @days_off.has((id, date)) != is_off
  before = dates.map(it => ready_plan(@client, it).body)
  method = if is_off { "PUT" } else { "DELETE" }
  expect @client.call(method, "/crews/{id}/days-off/{dates[date]}", "").status() == 204
  for which, it in dates {
    expect (is_change and which == date) or ready_plan(@client, it).body == before[which]
  }

  if is_off { @days_off.add((id, date)) } else { _ = @days_off.swap_remove((id, date)) }
  if is_change and edit @told.get(date) is some(told) { told.is_upset = true }
}

fn Firm.correct_site(edit self, site: Which, name: Which, distance: Few) {
  (id, latitude) = (@sites[site], [0.02, 0.021, 0.04][distance])
  location = Location { latitude, longitude: -0.001 }
  body = building(["Mill", "Barn"][name], location.latitude, location.longitude)
  expect @client.put("/buildings/{id}", body).status() == 200
  if @locations.get(id) != location {
    for _, edit told in @told { told.is_upset = true }
  }

  @locations[id] = location
}

fn Firm.apply(edit self, change: Edit) {
  match change {
    :book(it) => @jobs[add(@client, "/jobs", @job_body(it))] = it
    :rebook(at, it) => if @jobs.keys().get(at) is some(id) {
      expect @client.put("/jobs/{id}", @job_body(it)).status() == 200
      @jobs[id] = it
    }
    :relabel(at, room) => if @jobs.keys().get(at) is some(id) {
      expect @client.put("/jobs/{id}", @job_body(@jobs[id], room)).status() == 200
    }
    :cancel(at) => if @jobs.keys().get(at) is some(id) {
      expect @client.delete("/jobs/{id}").status() == 204
      _ = @jobs.swap_remove(id)
    }
    :clear(date) => {
      expect @client.delete("/days/{dates[date]}").status() == 204
      @jobs.retain((_, it) => it.date != date)
    }
    :set_shift(at, length) => {
      ends = 570 + 120 * length
      body = crew("Crew {at}", 0.05 * F64(at), to: time_at(ends))
      id = @shift_ends.keys().get(at) else add(@client, "/crews", body)
      expect @client.put("/crews/{id}", body).status() == 200
      @shift_ends[id] = ends
    }
    :dismiss(at) => if @shift_ends.keys().get(at) is some(id) {
      expect @client.delete("/crews/{id}").status() == 204
      _ = @shift_ends.swap_remove(id)
    }
    :set_day_off(at, date, is_off) => if @shift_ends.keys().get(at) is some(id) {
      @set_day_off(id, date, is_off)
    }
    :correct_site(site, name, distance) => @correct_site(site, name, distance)
    :set_drying(steps) => {
      @drying = 40 * steps
      body = json.object().put("drying_minutes", @drying).put("speed_kmh", 30).finish()
      expect @client.put("/settings", body).status() == 200
    }
    :send(date) => {
      reply = ready_plan(@client, dates[date])
      status = send_version(@client, reply.text_at("version"), dates[date]).status()
      expect status == if @has_jobs(date) or @told.has(date) { 204 } else { 409 }
      @told[date] = Told { errands: @errands(json.decode<Plan>(reply.body)), jobs: @jobs }
      if not @has_jobs(date) { _ = @told.swap_remove(date) }
    }
    :withdraw(date) => {
      expect @client.delete("/days/{dates[date]}/send").status() == 204
      _ = @told.swap_remove(date)
    }
    :crash => {
      kill()
      start([])
    }
  }

  jobs = copy @jobs
  for date, edit told in @told {
    told.jobs.retain((id, _) => jobs.get(id)?.date == date)
    if change is :set_shift(_, _) | :dismiss(_) | :set_drying(_) { told.is_upset = true }
  }
}

// All that says who goes to which door, and when. This isn't the program's own `Assignment`, so
// that it can notice what that leaves out.
data Errand {
  crew: Text,
  building: Text,
  building_name: Text?,
  location: Location?,
  floor: Int,
  label: Text?,
  start: ClockTime,
  end: ClockTime,
}

data Listed { job_id: Text, was: Errand?, now: Errand? }
data Changes is Json { changes: List<Listed> }

// These are in the order that the crews do them.
fn Firm.errands(self, plan: Plan) -> Map<Text, Errand> {
  Map.of_pairs(plan.crews.flat_map(day => day.stops.map(it => {
    PlanJob { id, building, building_name, floor, label, .. } = it.job
    (crew, location, start, end) = (day.id, @locations[building], it.start, it.end)
    (id, Errand { crew, building, building_name, location, floor, label, start, end })
  })))
}

// Where a job had a place and still has one, the page has what the crew was told, and what's right.
fn expect_changes_on_page(page: Str, changes: [Listed]) {
  for i, words in listed_changes(page) {
    (some(was), some(now)) = (changes[i].was, changes[i].now) else continue
    for it in [was, now] {
      expect it.label is some(label) and words.contains(label)
      if was.building != now.building { continue }
      expect it.building_name is some(name) and words.contains(name)
      expect it.location is some(at)
        and words.contains("{at.latitude}, {at.longitude}") == (was.location != now.location)
    }
  }
}

fn Firm.expect_steady(self, date: Which) {
  reply = ready_plan(@client, dates[date])
  expect reply.json_at("sent") == "{@told.has(date)}"
  Changes { changes } = json.decode<Changes>(reply.body)
  told = @told.get(date) else {
    expect changes.is_empty()
    return
  }

  (was, now) = (told.errands, @errands(json.decode<Plan>(reply.body)))
  ids = Set.of(was.keys() + now.keys()).keys().sorted()
  expect changes.map(it => it.job_id) == ids.filter(id => was.get(id) != now.get(id))
  expect_changes_on_page(@client.get("/days/{dates[date]}").body, changes)
  for it in changes {
    expect it.was == was.get(it.job_id) and it.now == now.get(it.job_id)
  }

  if told.is_upset { return }

  unedited = was.keys().filter(id => told.jobs.has(id) and told.jobs.get(id) == @jobs.get(id))
  expect now.keys().filter(id => unedited.has(id)) == unedited
  for id in unedited {
    expect now[id].crew == was[id].crew and now[id].start.minute >= was[id].start.minute
  }
}

fn Firm.expect_rules(self, plan: Plan, date: Which) {
  var listed = plan.unplaced.map(it => it.job.id)
  for day in plan.crews {
    expect day.off == @days_off.has((day.id, date)) and (not day.off or day.stops.is_empty())
    var dry_at = Map<(Int, Int), Int>()
    for stop in day.stops {
      it = @jobs.get(stop.job.id) else panic("the job isn't booked")
      (starts, ends) = (stop.start.minute, stop.start.minute + it.minutes())
      expect it.window().0 <= starts <= it.window().1
      expect @shift_ends.get(day.id) is some(shift_ends) and ends <= shift_ends
      expect starts >= (dry_at.get((it.site, it.floor)) else 0)
      dry_at[(it.site, it.floor)] = ends + @drying
      listed.push(stop.job.id)
    }
  }

  expect listed.sorted() == @jobs.keys().filter(id => @jobs.get(id)?.date == date).sorted()
  expect listed.is_empty() or plan.crews.map(day => day.id) == @shift_ends.keys().sorted()
}

fn cells(it: PlanJob, between_times: Str) -> Text {
  "{it.building_name}|{it.floor}|{it.label}|{it.window.from}{between_times}{it.window.to}"
}

table usual_words(reason: Reason) -> Str {
  :no_crews       => "There are no crews."
  :outside_shifts => "No crew's shift can hold it inside its window."
  :too_far        => "No crew can get there in time from its depot."
  :floor_wet      => "A crew has room for it, but not for the floor to dry."
  :crews_busy     => "The crews that could do it are busy with earlier bookings."
}

fn reason_in_words(it: UnplacedJob, plan: Plan, is_sent: Bool) -> Text {
  var words = Text(usual_words(it.reason))
  if is_sent { words = words.replace("bookings", "bookings or sent jobs") }
  if plan.crews.all(day => not day.off) { return words }
  if plan.crews.all(day => day.off) { return "Every crew has the day off." }
  words.replace("No crew", "No working crew")
}

fn Firm.site_cells(self, it: PlanJob) -> Text {
  "{it.building}|{@locations[it.building].latitude}|{@locations[it.building].longitude}"
}

fn Firm.expect_sheet_shows(self, sheet: Str, plan: Plan, date: Str, is_sent: Bool) {
  var rows = List<Text>()
  for day in plan.crews {
    for i, it in day.stops {
      rows.push(
        "{date}|{day.name}|{i + 1}|{it.start}|{it.end}|{cells(it.job, "|")}"
          + "|{it.job.duration_minutes}|{it.travel_minutes}|{it.wait_minutes}||{it.job.id}"
          + "|{day.id}|{@site_cells(it.job)}"
      )
    }
  }

  for it in plan.unplaced {
    reason = reason_in_words(it, plan, is_sent)
    rows.push(
      "{date}|||||{cells(it.job, "|")}|{it.job.duration_minutes}|||{reason}|{it.job.id}"
        + "||{@site_cells(it.job)}"
    )
  }

  expect csv.rows(sheet, ',')[1..].map(row => row.join("|")) == rows
}

// Returns the page's second-level headings and its tables' cells, in order.
fn texts_on(page: Str) -> Text {
  var texts = List<Text>()
  for tag in page.split('<') {
    (name, text) = tag.cut('>')
    if name == "h2" or name == "small" or name == "td" { texts.push((text else "").trim()) }
  }

  texts.join("|").replace("&#39;", "'")
}

fn expect_page_shows(page: Str, plan: Plan, is_sent: Bool, change_count: Int) {
  expect page.contains("This day is sent.") == is_sent and page.count("<li>") == change_count
  expect page.count("Day off") == plan.crews.count(day => day.off)
  var texts = List<Text>()
  if change_count > 0 { texts.push("Changes to tell the crews") }
  if not plan.unplaced.is_empty() { texts.push("Unplaced") }
  for it in plan.unplaced {
    texts.push("{cells(it.job, "–")}|{reason_in_words(it, plan, is_sent)}")
  }

  for day in plan.crews {
    texts.push("{day.name}|{day.shift.from}–{day.shift.to}")
    for it in day.stops {
      texts.push(
        "{it.start}–{it.end}|{cells(it.job, "–")}|{it.travel_minutes} min|{it.wait_minutes} min"
      )
    }
  }

  expect texts_on(page) == texts.join("|")
}

// Has two crews, and three jobs on the first day.
fn new_firm() -> Firm {
  client = sign_up("ann")
  var firm = Firm {
    client,
    sites: List.filled_by(2, _ => add(client, "/buildings", building("New"))),
  }

  for at in 0..2 {
    firm.apply(:correct_site(at, name: at, distance: 2 * at))
    firm.apply(:set_shift(at, 1))
  }

  for opens in 0..3 {
    firm.apply(:book(Booked { date: 0, site: 0, floor: 0, opens, slack: 1, length: 0 }))
  }

  firm
}

fn Firm.plan(self, date: Str) -> Plan { json.decode<Plan>(ready_plan(@client, date).body) }

fn Firm.expect_all_is_right(self) {
  for which, date in dates {
    (plan, is_sent) = (@plan(date), @told.has(which))
    @expect_rules(plan, which)
    @expect_steady(which)
    expect @client.get("/days").contains(date) == (is_sent or @has_jobs(which))
    @expect_sheet_shows(@client.get("/days/{date}/plan.csv").body, plan, date, is_sent)
    change_count = ready_plan(@client, date).int_at("changes.size")
    expect_page_shows(@client.get("/days/{date}").body, plan, is_sent, change_count)
  }
}

test "after any edits, the plan keeps the rules, and the sheet and the page show it" (edits: Edits)
    with scenarios {
  set_time_limit(120s)
  with_server(() => {
    var firm = new_firm()
    for change in edits {
      firm.apply(change)
      firm.expect_all_is_right()
    }
  })
}

// Lists each placed job's crew and id, in the order that the crews do them.
fn placements(plan: Plan) -> List<(Text, Text)> {
  plan.crews.flat_map(day => day.stops.map(stop => (day.id, stop.job.id)))
}

fn random_booking(edit rng: random.Rng) -> Booked {
  Booked {
    date: rng.below(2),
    site: rng.below(2),
    floor: rng.below(2),
    opens: rng.below(3),
    slack: rng.below(3),
    length: rng.below(3),
  }
}

test "however a day gains a job, those that were placed keep their crews and order" (seed: u64)
    with scenarios {
  set_time_limit(120s)
  with_server(() => {
    var rng = random.new(seed), firm = new_firm()
    var plans = dates.map(date => firm.plan(date))
    for _ in 0..20 {
      it = random_booking(edit rng)
      if rng.below(8) == 0 { firm.apply(:send(it.date)) }
      firm.apply(if rng.below(2) == 0 { :book(it) } else { :rebook(rng.below(3), it) })

      latest = dates.map(date => firm.plan(date))
      (before, after) = (plans[it.date], latest[it.date])
      old_ids = job_ids(before)
      if job_ids(after).size > old_ids.size {
        expect placements(after).filter(((_, id)) => old_ids.has(id)) == placements(before)
      }

      plans = latest
    }
  })
}

// Makes `count` edits, and checks everything after each.
fn Firm.check_edits(edit self, count: Size, next_edit: fn() -> Edit) {
  for _ in 0..count {
    @apply(next_edit())
    @expect_all_is_right()
  }
}

test "a busy day that's sent stays steady, and lists exactly what has changed" (seed: u64)
    with scenarios {
  set_time_limit(120s)
  with_server(() => {
    var rng = random.new(seed), firm = new_firm()
    for _ in 0..8 {
      firm.apply(:book(Booked { ..random_booking(edit rng), date: 0 }))
    }

    firm.apply(:send(0))
    firm.check_edits(12, () => match rng.below(12) {
      0 => :send(0)
      1 => :set_drying(rng.below(3))
      2..=4 => :cancel(rng.below(3))
      5..=8 => :rebook(rng.below(3), random_booking(edit rng))
      else => :book(random_booking(edit rng))
    })
  })
}

test "days off come and go among bookings, sendings and crashes" (seed: u64) with scenarios {
  set_time_limit(120s)
  with_server(() => {
    var rng = random.new(seed), firm = new_firm()
    firm.check_edits(12, () => match rng.below(10) {
      0 => :send(rng.below(2))
      1 => :crash
      2 => :set_shift(rng.below(2), rng.below(3))
      3..=4 => :book(random_booking(edit rng))
      else => :set_day_off(rng.below(2), rng.below(2), is_off: rng.below(3) > 0)
    })
  })
}

test "however a sent day loses its jobs, what the crews were told is kept" (seed: u64)
    with scenarios {
  set_time_limit(120s)
  with_server(() => {
    var rng = random.new(seed), firm = new_firm()
    for _ in 0..rng.below(3) { firm.apply(:cancel(0)) }
    firm.apply(:send(0))
    firm.check_edits(10, () => match rng.below(12) {
      0 => :send(rng.below(2))
      1 => :withdraw(rng.below(2))
      2 => :crash
      3 => :set_shift(rng.below(2), rng.below(3))
      4 => :clear(rng.below(2))
      5..=6 => :book(random_booking(edit rng))
      7..=9 => :rebook(0, random_booking(edit rng))
      else => :cancel(0)
    })
  })
}

test "whatever is corrected on a sent day, the crews that it misleads are told" (seed: u64)
    with scenarios {
  set_time_limit(120s)
  with_server(() => {
    var rng = random.new(seed), firm = new_firm()
    firm.apply(:book(Booked { ..random_booking(edit rng), date: 0, site: 1 }))
    firm.apply(:send(0))
    firm.check_edits(10, () => match rng.below(8) {
      0 => :send(0)
      1 => :crash
      2 => :rebook(rng.below(3), random_booking(edit rng))
      3..=5 => :correct_site(rng.below(2), rng.below(2), rng.below(3))
      else => :relabel(rng.below(3), rng.below(3))
    })
  })
}
