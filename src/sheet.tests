import json
import server/scenarios
import ./place { Location }
import ./plan { Plan }
import ./sample_days { one_crew_day }
import ./scenes { add, building, crew, job, ready_plan, sign_up, tomorrow, with_server }
import ./test_day

test "the sheet has a row for each placed job, and then each unplaced one" with scenarios {
  with_server(() => {
    ann = sign_up("ann")
    team = add(ann, "/crews", crew("Day"))
    mill = add(ann, "/buildings", building("Mill, \"old\"", 0.1))
    late = add(ann, "/jobs", job(mill, "=1+1", from: "18:00", to: "19:00"))
    hall = add(ann, "/jobs", job(mill, "Hall", floor: -1, from: "09:00"))
    _ = ready_plan(ann)

    reply = ann.get("/days/{tomorrow}/plan.csv")
    expect reply.header("content-disposition").contains("plan-2027-03-02.csv")
    expect csv.rows(reply.body, ',').map(row => row.join("|")) == [
      "date|crew|stop|start|end|building|floor|label|window_from|window_to|duration_minutes"
        + "|travel_minutes|wait_minutes|unplaced_reason|job_id|crew_id|building_id|latitude|longitude",
      "2027-03-02|Day|1|09:00|10:00|Mill, \"old\"|-1|Hall|09:00|16:00|60|23|37||{hall}"
        + "|{team}|{mill}|0.1|0",
      "2027-03-02|||||Mill, \"old\"|1|'=1+1|18:00|19:00|60|||"
        + "No crew's shift can hold it inside its window.|{late}||{mill}|0.1|0",
    ]
  })
}

test "the sheet tells crews and buildings of the same name apart" with scenarios {
  with_server(() => {
    (ann, on) = (sign_up("ann"), "2030-03-04")
    crews = List.filled_by(2, _ => add(ann, "/crews", crew("A", 51.5, "08:00", "17:00", -0.12)))
    mills = [51.5, 51.6].map(it => add(ann, "/buildings", building("Mill", it, -0.12)))
    p = add(ann, "/jobs", job(mills[0], "P", on, 1, "09:00", "09:00"))
    q = add(ann, "/jobs", job(mills[1], "Q", on, 2, "09:00", "09:00"))
    r = add(ann, "/jobs", job(mills[0], "R", on, 3, "20:00", "20:00"))
    _ = ready_plan(ann, on)

    sheet = ann.get("/days/{on}/plan.csv").body
    expect sheet.count("\n2030-03-04,A,1,09:00,10:00,Mill,") == 2
    rows = csv.rows(sheet, ',')
    expect rows.map(row => row.last_items(5).join(",")) == [
      "job_id,crew_id,building_id,latitude,longitude",
      "{p},{crews[0]},{mills[0]},51.5,-0.12",
      "{q},{crews[1]},{mills[1]},51.6,-0.12",
      "{r},,{mills[0]},51.5,-0.12",
    ]
  })
}

test "a plan that's out of date isn't exported" {
  date = Date { year: 2027, month: 3, day: 2 }
  view = PlanView { date, status: :rebuilding, version: "1", is_sent: false, plan: Plan {} }
  expect sheet_of(view) fails error.Error { status: 409, .. }
}

// Each has a crew's depot, and a building with a job that's placed and one that isn't.
type Sites = List<Location> where it.size <= 4

fn cell(rows: [List<Text>], row: Size, heading: Str) -> Text {
  rows[row][rows[0].find(heading) else panic("the sheet has no {heading}")]
}

// Returns none unless it has only digits, a point and a minus sign.
fn plain_number(text: Str) -> F64? {
  if not text.bytes.all(it => it is '0'..='9' | '.' | '-') { return none }
  text.to_float()
}

test "a label that a spreadsheet would change is marked, but only in the sheet" with scenarios {
  with_server(() => {
    day = one_crew_day([])
    _ = add(day.client, "/jobs", day.booking("P", label: "007"))
    _ = add(day.client, "/jobs", day.booking("Q", label: "12"))
    expect day.outline() == "A: 007 08:00, 12 09:00"
    rows = csv.rows(day.client.get("/days/{test_day.date}/plan.csv").body, ',')
    expect [1, 2].map(row => cell(rows, row, "label")) == ["'007", "12"]
  })
}

test "whatever they're called, each row says which crew goes to which place" (sites: Sites)
    with scenarios {
  with_server(() => {
    ann = sign_up("ann")
    var booked = Map<Text, (Text, Location)>()
    for it in sites + [Location { latitude: 0.0000001, longitude: -0.0000001 }] {
      _ = add(ann, "/crews", crew("Early", it.latitude, longitude: it.longitude))
      mill = add(ann, "/buildings", building("Mill", it.latitude, it.longitude))
      for at in ["09:00", "20:00"] {
        booked[add(ann, "/jobs", job(mill, from: at, to: at))] = (mill, it)
      }
    }

    crews = json.decode<Plan>(ready_plan(ann).body).crews
    rows = csv.rows(ann.get("/days/{tomorrow}/plan.csv").body, ',')
    expect rows.size == booked.size + 1
    for row in 1..rows.size {
      id = cell(rows, row, "job_id")
      (mill, location) = booked[id]
      doer = crews.first_where(day => day.stops.any(stop => stop.job.id == id))
      expect cell(rows, row, "crew_id") == (doer?.id else "")
      expect cell(rows, row, "building_id") == mill
      expect plain_number(cell(rows, row, "latitude")) == location.latitude
      expect plain_number(cell(rows, row, "longitude")) == location.longitude
    }
  })
}
