// The routes that send a day's plan out to its crews, and withdraw it.
import error
import json { Json }
import time { Date }
import server/http { Request, Response, SignedIn }
import server/verbs { Verbs }
import ./access { Viewer }
import ./day_status { refuse_if_over }
import ./place { Location }
import ./plan { Plan }
import ./plan_view
import ./record { Record }
import ./state { State, database }

pub fn add_routes(edit router: http.Router<Text>) {
  // The largest day's record has some megabytes.
  router.with(http.Options { cpu: 1s }, group => {
    group.write("POST /days/:date/send", send)
    group.write("DELETE /days/:date/send", withdraw)
  })
}

data Seen is Json { version: Text }

fn send(caller: SignedIn<Text>, request: Request, date: Date, seen: Seen) -> Response {
  database.write(request, caller, (state, tx) => {
    viewer = access.writer_for(tx)
    key = (Text(viewer.company()), date)
    refuse_if_over(date, tx.now)
    day = state.days.get(key) else fail error.conflict("The day has no jobs.", code: "no_jobs")
    if not day.is_ready() {
      fail error.conflict("The plan is being rebuilt. Wait for the new one.", code: "rebuilding")
    }

    if seen.version != plan_view.version_of(state, viewer, date) {
      fail error.conflict("The plan has changed. Look at the new one first.", code: "old_version")
    }

    // A day with no jobs has no saved plan. day_upkeep.stet decides what then becomes of it.
    id = tx.new_id()
    sent = viewer.read_day(state.plans, date, plan => record_of(plan, id, state, viewer))
      else Record { id, stops: [] }
    state.records.put(key, viewer.own(sent))
    http.empty(204)
  })
}

// The plan has to be ready, so that its jobs and buildings are still as they're stored.
fn record_of(plan: Plan, id: Str, state: State, viewer: Viewer) -> Record {
  // A plan from before layout 5 has no locations (see `Plan`), so these come from the buildings.
  var move_ids = Map<Text, Text>(), locations = Map<Text, Location>()
  for crew in plan.crews {
    for stop in crew.stops {
      job = stop.job
      if viewer.find(state.jobs, job.id).move_id is some(move_id) { move_ids[job.id] = move_id }
      locations[job.building] = viewer.find(state.buildings, job.building).location
    }
  }

  Record { id, stops: record.stops_to_send(plan, move_ids), locations }
}

fn withdraw(caller: SignedIn<Text>, request: Request, date: Date) -> Response {
  database.write(request, caller, (state, tx) => {
    refuse_if_over(date, tx.now)
    state.records.remove((access.writer_for(tx).company(), date))
    http.empty(204)
  })
}
