// The routes for a company's days.
import json { Json }
import time { Date }
import server/http { Request, Response, SignedIn }
import server/updates
import server/verbs { Verbs }
import ./access { Viewer }
import ./day_status { Status }
import ./day_upkeep
import ./plan { CrewDay, Plan, UnplacedJob }
import ./plan_changes { Change }
import ./plan_view { PlanView }
import ./state { State, database }

pub fn add_routes(edit router: http.Router<Text>) {
  router.read("GET /days", list)
  router.read("GET /days/:date/plan", show_plan)
  router.stream("GET /days/:date/events", watch)

  // Clearing the largest day takes nearly all of the usual 250 ms.
  router.with(http.Options { cpu: 1s }, group => group.write("DELETE /days/:date", clear))
}

pub data DaySummary { date: Date, jobs: Int, status: Status, sent: Bool }
data DayList is Json { days: List<DaySummary> }

// Lists the days that have jobs or are sent, from the earliest.
pub fn summaries(state: State, viewer: Viewer) -> List<DaySummary> {
  state.days.all().under(viewer.company()).map(row => DaySummary {
    date: row.key().1,
    jobs: state.jobs.count_by(it => it.day, row.key()),
    status: row.value().status(),
    sent: state.records.has(row.key()),
  })
}

fn list(caller: SignedIn<Text>, request: Request) -> DayList {
  access.read(request, caller, (state, viewer) => DayList { days: summaries(state, viewer) })
}

data PlanReply is Json {
  date: Date,
  status: Status,
  version: Text,
  sent: Bool,
  crews: List<CrewDay>,
  unplaced: List<UnplacedJob>,
  changes: List<Change>,
}

fn show_plan(caller: SignedIn<Text>, request: Request, date: Date) -> Response {
  access.read(request, caller, (state, viewer) => {
    view = plan_view.read_plan(state, viewer, date)
    PlanView { status, version, is_sent, plan, date: _ } = take view
    changes = viewer.read_day(state.records, date, sent => plan_changes.between(sent, plan)) else []
    Plan { crews, unplaced, locations: _ } = take plan
    http.json_of(200, PlanReply { date, status, version, sent: is_sent, crews, unplaced, changes })
  })
}

// Sends `changed` at once, when the plan goes out of date, when there's a new one, and when the
// day is sent or withdrawn.
fn watch(caller: SignedIn<Text>, edit out: http.Stream, date: Date, request: Request) {
  updates.notify_on_change(request, caller.id, edit out, () => {
    (state, viewer) = access.state_for(caller)
    sending = viewer.read_day(state.records, date, sent => copy sent.id)
    some((progress(state, viewer, date), sending))
  })
}

// This never goes back to an earlier value, so a change that's soon undone still sends an event.
// That's why a day that isn't listed goes by its company's revision.
fn progress(state: State, viewer: Viewer, date: Date) -> (Int, Status) {
  if state.days.get((viewer.company(), date)) is some(day) { return (day.planned, day.status()) }
  (state.revisions.get(viewer.company()) else 0, :ready)
}

fn clear(caller: SignedIn<Text>, request: Request, date: Date) -> Response {
  database.write(request, caller, (state, tx) => {
    day_upkeep.clear(edit state, (access.writer_for(tx).company(), date), tx.now)
    http.empty(204)
  })
}
