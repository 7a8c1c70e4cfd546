// Exports a day's plan as a CSV sheet, with one row for each job.
import csv
import error
import time { Date }
import server/http { Request, Response, SignedIn }
import server/sheets
import server/verbs { Verbs }
import ./access
import ./days { PlanView }
import ./plan { PlanJob }

pub fn add_routes(edit router: http.Router<Text>) {
  router.read("GET /days/:date/plan.csv", download)
}

// A job that's unplaced has a reason, and no crew or times.
data Line is csv.Csv {
  date: Date,
  crew: Text = "",
  stop: Int? = none,
  start: Text = "",
  end: Text = "",
  building: Text,
  floor: Int,
  label: Text,
  window_from: Text,
  window_to: Text,
  duration_minutes: Int,
  travel_minutes: Int? = none,
  wait_minutes: Int? = none,
  unplaced_reason: Text = "",
  job_id: Text,
}

// These are for a Line's columns up to `window_to`. Times are :general, or they'd get a ' in front.
const column_formats: List<csv.ColumnFormat> = [
  :general,
  :words,
  :general,
  :general,
  :general,
  :words,
  :general,
  :words,
  :general,
  :general,
]

fn download(caller: SignedIn<Text>, request: Request, date: Date) -> Response {
  access.read(request, caller, (state, viewer) => {
    sheets.download("plan-{date}.csv", sheet_of(days.plan_view(state, viewer, date)))
  })
}

fn sheet_of(view: PlanView) -> csv.Writer {
  // A sheet is handed to crews and isn't refreshed, so it mustn't be out of date from the start.
  if view.status is :rebuilding {
    fail error.conflict("The plan is being rebuilt. Try again shortly.", code: "rebuilding")
  }

  var sheet = csv.Writer.for_people(',', column_formats)
  sheet.write_header<Line>()
  for line in lines(view) {
    sheet.write_record(line) catch _ { panic("a Line has the header's columns") }
  }

  sheet
}

fn lines(view: PlanView) -> List<Line> {
  var all = List<Line>()
  for crew in view.crews {
    for i, stop in crew.stops {
      all.push(Line {
        ..line_for(view.date, stop.job),
        crew: crew.name,
        stop: i + 1,
        start: "{stop.start}",
        end: "{stop.end}",
        travel_minutes: stop.travel_minutes,
        wait_minutes: stop.wait_minutes,
      })
    }
  }

  for it in view.unplaced {
    all.push(Line { ..line_for(view.date, it.job), unplaced_reason: view.explain(it.reason) })
  }

  all
}

fn line_for(date: Date, job: PlanJob) -> Line {
  Line {
    date,
    building: job.building_name,
    floor: job.floor,
    label: job.label,
    window_from: "{job.window.from}",
    window_to: "{job.window.to}",
    duration_minutes: job.duration_minutes,
    job_id: job.id,
  }
}
