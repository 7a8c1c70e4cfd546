// The routes that send a day's plan out to its crews, and withdraw it.
import error
import json { Json }
import time { Date }
import server/http { Request, Response, SignedIn }
import server/verbs { Verbs }
import ./access
import ./day_status { refuse_if_over }
import ./days
import ./place { Location }
import ./record { Record }
import ./state { database }

pub fn add_routes(edit router: http.Router<Text>) {
  // The largest day's record has some megabytes.
  router.with(http.Options { cpu: 1s }, group => {
    group.write("POST /days/:date/send", send)
    group.write("DELETE /days/:date/send", withdraw)
  })
}

data Seen is Json { version: Text }

fn send(caller: SignedIn<Text>, request: Request, date: Date, seen: Seen) -> Response {
  database.write(request, caller, (state, tx) => {
    viewer = access.writer_for(tx)
    key = (Text(viewer.company()), date)
    refuse_if_over(date, tx.now)
    day = state.days.get(key) else fail error.conflict("The day has no jobs.", code: "no_jobs")
    if not day.is_ready() {
      fail error.conflict("The plan is being rebuilt. Wait for the new one.", code: "rebuilding")
    }

    if seen.version != days.version_of(state, viewer, date) {
      fail error.conflict("The plan has changed. Look at the new one first.", code: "old_version")
    }

    // A day with no jobs has no saved plan. day_upkeep.stet decides what then becomes of it.
    var stops = viewer.read_day(state.plans, date, plan => record.stops_of(plan)) else []

    // An earlier build's plan has no locations. But it's ready, so no building has moved since.
    var locations = Map<Text, Location>()
    for edit stop in stops {
      stop.move_id = viewer.find(state.jobs, stop.job.id).move_id
      locations[stop.job.building] = viewer.find(state.buildings, stop.job.building).location
    }

    state.records.put(key, viewer.own(Record { id: tx.new_id(), stops, locations }))
    http.empty(204)
  })
}

fn withdraw(caller: SignedIn<Text>, request: Request, date: Date) -> Response {
  database.write(request, caller, (state, tx) => {
    refuse_if_over(date, tx.now)
    state.records.remove((access.writer_for(tx).company(), date))
    http.empty(204)
  })
}
