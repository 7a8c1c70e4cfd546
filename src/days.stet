// The routes for a company's days.
import json { Json }
import time { Date }
import server/http { Request, Response, SignedIn }
import server/updates
import server/verbs { Verbs }
import ./access { Viewer }
import ./day_status { Status }
import ./day_upkeep
import ./place { Location }
import ./plan { CrewDay, Plan, UnplacedJob }
import ./plan_changes { Change }
import ./planner { Reason }
import ./state { State, database }

pub fn add_routes(edit router: http.Router<Text>) {
  router.read("GET /days", list)
  router.read("GET /days/:date/plan", show_plan)
  router.stream("GET /days/:date/events", watch)

  // Clearing the largest day takes nearly all of the usual 250 ms.
  router.with(http.Options { cpu: 1s }, group => group.write("DELETE /days/:date", clear))
}

pub data DaySummary { date: Date, jobs: Int, status: Status, sent: Bool }
data DayList is Json { days: List<DaySummary> }

// Lists the days that have jobs or are sent, from the earliest.
pub fn summaries(state: State, viewer: Viewer) -> List<DaySummary> {
  state.days.all().under(viewer.company()).map(row => DaySummary {
    date: row.key().1,
    jobs: state.jobs.count_by(it => it.day, row.key()),
    status: row.value().status(),
    sent: state.records.has(row.key()),
  })
}

fn list(caller: SignedIn<Text>, request: Request) -> DayList {
  access.read(request, caller, (state, viewer) => DayList { days: summaries(state, viewer) })
}

// Whatever changes a plan also raises `planned`. Other days and companies have the same numbers, so
// those are named too.
pub fn version_of(state: State, viewer: Viewer, date: Date) -> Text {
  planned = state.days.get((viewer.company(), date))?.planned else 0
  "{viewer.company()}.{date}.{planned}"
}

pub data PlanView {
  date: Date,
  status: Status,
  version: Text,
  sent: Bool = false,
  crews: List<CrewDay>,
  unplaced: List<UnplacedJob>,
  changes: List<Change> = [],
  names: Map<Text, Text> = Map(),          // for the ids in `changes`
  locations: Map<Text, Location> = Map(),  // by building id
  is_anyone_off: Bool = false,
}

PlanView is Json { skip names, locations, is_anyone_off }

// On a sent day, a job that was booked later may have been placed first. And a crew that's off
// might have had the shift or the depot for it.
pub fn PlanView.explain(self, reason: Reason) -> Text {
  match reason {
    :crews_busy if @sent =>
      "The crews that could do it are busy with earlier bookings or sent jobs."
    :no_crews if @is_anyone_off => "Every crew has the day off."
    :outside_shifts if @is_anyone_off => "No working crew's shift can hold it inside its window."
    :too_far if @is_anyone_off => "No working crew can get there in time from its depot."
    else => reason.words
  }
}

// While a day is being rebuilt, this is its last plan. A day with no jobs has an empty one.
pub fn plan_view(state: State, viewer: Viewer, date: Date) -> PlanView {
  key = (Text(viewer.company()), date)
  status: Status = if state.days.get(key) is some(day) { day.status() } else { :ready }
  plan = state.plans.read(key, stored => copy viewer.open(stored)) else Plan {}
  changes =
    state.records.read(key, stored => plan_changes.between(viewer.open(stored), plan)) else []
  names =
    state.records.read(key, stored => plan_changes.names_in(viewer.open(stored), plan)) else Map()
  Plan { crews, unplaced, locations } = take plan
  version = version_of(state, viewer, date)
  (sent, is_anyone_off) = (state.records.has(key), crews.any(crew => crew.off))
  PlanView {
    date,
    status,
    version,
    sent,
    crews,
    unplaced,
    changes,
    names,
    locations,
    is_anyone_off,
  }
}

fn show_plan(caller: SignedIn<Text>, request: Request, date: Date) -> Response {
  access.read(request, caller, (state, viewer) => http.json_of(200, plan_view(state, viewer, date)))
}

// Sends `changed` at once, when the plan goes out of date, when there's a new one, and when the
// day is sent or withdrawn.
fn watch(caller: SignedIn<Text>, edit out: http.Stream, date: Date, request: Request) {
  updates.notify_on_change(request, caller.id, edit out, () => {
    (state, viewer) = access.state_for(caller)
    sending = viewer.read_day(state.records, date, sent => copy sent.id)
    some((progress(state, viewer, date), sending))
  })
}

// This never goes back to an earlier value, so a change that's soon undone still sends an event.
// That's why a day that isn't listed goes by its company's revision.
fn progress(state: State, viewer: Viewer, date: Date) -> (Int, Status) {
  if state.days.get((viewer.company(), date)) is some(day) { return (day.planned, day.status()) }
  (state.revisions.get(viewer.company()) else 0, :ready)
}

fn clear(caller: SignedIn<Text>, request: Request, date: Date) -> Response {
  database.write(request, caller, (state, tx) => {
    day_upkeep.clear(edit state, (access.writer_for(tx).company(), date), tx.now)
    http.empty(204)
  })
}
