// The routes for a company's days.
import json { Json }
import time { Date }
import server/http { Request, Response, SignedIn }
import server/verbs { Verbs }
import ./access { Viewer }
import ./changes { Day }
import ./state { State, database }

pub fn add_routes(edit router: http.Router<Text>) {
  router.read("GET /days", list)
  router.write("DELETE /days/:date", clear)
}

pub type Status = ready | rebuilding

fn status_of(day: Day) -> Status {
  if day.is_ready() { :ready } else { :rebuilding }
}

pub data DaySummary { date: Date, jobs: Int, status: Status }
data DayList is Json { days: List<DaySummary> }

// Lists the days that have jobs, from the earliest.
pub fn summaries(state: State, viewer: Viewer) -> List<DaySummary> {
  state.days.all().under(viewer.company()).map(row => DaySummary {
    date: row.key().1,
    jobs: state.jobs.count_by(it => it.day, row.key()),
    status: status_of(row.value()),
  })
}

fn list(caller: SignedIn<Text>, request: Request) -> DayList {
  database.read(request, state => DayList { days: summaries(state, access.viewer_for(caller)) })
}

// Cancels all of a day's jobs.
fn clear(caller: SignedIn<Text>, request: Request, date: Date) -> Response {
  database.write(request, caller, (state, tx) => {
    state.remove_jobs_on(access.writer_for(tx).company(), date)
    http.empty(204)
  })
}
