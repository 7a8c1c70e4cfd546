// Exports a day's plan as a CSV sheet, with one row for each job.
import csv
import error
import time { Date }
import server/http { Request, Response, SignedIn }
import server/sheets
import server/verbs { Verbs }
import ./access
import ./plan { PlanJob }
import ./plan_view { PlanView }
import ./reasons

pub fn add_routes(edit router: http.Router<Text>) {
  router.read("GET /days/:date/plan.csv", download)
}

// Times and degrees are :general, or they'd get a ' in front.
table Column       | format: csv.ColumnFormat {
  date             | :general
  crew             | :words
  stop             | :general
  start            | :general
  end              | :general
  building         | :words
  floor            | :general
  label            | :words
  window_from      | :general
  window_to        | :general
  duration_minutes | :general
  travel_minutes   | :general
  wait_minutes     | :general
  unplaced_reason  | :words
  job_id           | :words
  crew_id          | :words
  building_id      | :words
  latitude         | :general
  longitude        | :general
}

// A column that's left out is empty.
type Line = Map<Column, Text>

fn download(caller: SignedIn<Text>, request: Request, date: Date) -> Response {
  access.read(request, caller, (state, viewer) => {
    sheets.download("plan-{date}.csv", sheet_of(plan_view.read_plan(state, viewer, date)))
  })
}

fn sheet_of(view: PlanView) -> csv.Writer {
  // A sheet is handed to crews and isn't refreshed, so it mustn't be out of date from the start.
  if view.status is :rebuilding {
    fail error.conflict("The plan is being rebuilt. Try again shortly.", code: "rebuilding")
  }

  var sheet = csv.Writer.for_people(',', Column.all.map(column => column.format))
  sheet.write_row(Column.all.map(column => Text(column.name)))
  for crew in view.plan.crews {
    for i, stop in crew.stops {
      var line = line_for(view, stop.job)
      line[:crew] = crew.name
      line[:crew_id] = crew.id
      line[:stop] = "{i + 1}"
      line[:start] = "{stop.start}"
      line[:end] = "{stop.end}"
      line[:travel_minutes] = "{stop.travel_minutes}"
      line[:wait_minutes] = "{stop.wait_minutes}"
      write_line(edit sheet, line)
    }
  }

  words = reasons.in_words(view)
  for it in view.plan.unplaced {
    var line = line_for(view, it.job)
    line[:unplaced_reason] = words[it.reason]
    write_line(edit sheet, line)
  }

  sheet
}

// This goes cell by cell, since a row that's written whole has all of its cells quoted if one is
// negative, as a longitude often is.
fn write_line(edit sheet: csv.Writer, line: Line) {
  for column in Column.all { sheet.write_cell(line.get(column) else "") }
  sheet.end_row()
}

fn line_for(view: PlanView, job: PlanJob) -> Line {
  var line = Map<Column, Text>()
  line[:date] = "{view.date}"
  line[:building] = job.building_name
  line[:floor] = "{job.floor}"
  line[:label] = job.label
  line[:window_from] = "{job.window.from}"
  line[:window_to] = "{job.window.to}"
  line[:duration_minutes] = "{job.duration_minutes}"
  line[:job_id] = job.id
  line[:building_id] = job.building

  // A plan from before layout 5 has no locations (see `Plan`).
  if view.plan.locations.get(job.building) is some(location) {
    line[:latitude] = location.latitude.without_exponent()
    line[:longitude] = location.longitude.without_exponent()
  }

  line
}
