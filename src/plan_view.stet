// A day's plan as it stands, which the JSON, the page and the sheet each show in their own way.
import time { Date }
import ./access { Viewer }
import ./day_status { Status }
import ./plan { Plan }
import ./state { State }

// While a day is being rebuilt, `plan` is its last one. A day with no jobs has an empty one.
pub data PlanView { date: Date, status: Status, version: Text, is_sent: Bool, plan: Plan }

pub fn read_plan(state: State, viewer: Viewer, date: Date) -> PlanView {
  key = (Text(viewer.company()), date)
  PlanView {
    date,
    status: state.days.get(key)?.status() else :ready,
    version: version_of(state, viewer, date),
    is_sent: state.records.has(key),
    plan: viewer.read_day(state.plans, date, plan => copy plan) else Plan {},
  }
}

// Whatever changes a plan also raises `planned`. Other days and companies have the same numbers, so
// those are named too.
pub fn version_of(state: State, viewer: Viewer, date: Date) -> Text {
  planned = state.days.get((viewer.company(), date))?.planned else 0
  "{viewer.company()}.{date}.{planned}"
}
