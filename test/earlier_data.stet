// Opens data in layout 4 (saved/0004-*.saved), the last whose plans and records had no locations.
// In it, Ann's crew A does P and then Q in Mill on each of three days. One is sent, and one is
// past.
import csv
import exec
import io
import json { Json }
import ./support/api { Company, Job, Location, NewBuilding, check, hours, log_in, start }

const saved_files = embed "support/earlier_data/"
const sent_day = "2999-03-04"
const unsent_day = "2999-03-05"
const past_day = "2020-03-04"

data PlanJob { id: Text, label: Text, building: Text }
data Stop { job: PlanJob, start: Text }
data CrewDay { id: Text, name: Text, stops: List<Stop> }
data Place { location: Location? }
data Change { label: Text, was: Place, now: Place }

data Plan is Json { version: Text, sent: Bool, crews: List<CrewDay>, changes: List<Change> }

fn Plan.outline(self) -> Text {
  @crews.flat_map(crew => crew.stops.map(it => "{crew.name} {it.job.label} {it.start}")).join(", ")
}

fn locations_in_sheet(ann: Company, date: Str) -> List<Text> {
  csv.rows(ann.call("GET", "/days/{date}/plan.csv"), ',')[1..]
    .map(row => row.last_items(2).join(","))
}

fn relabel_p(ann: Company, date: Str) {
  PlanJob { id, building, label: _ } = ann.ready_plan<Plan>(date).crews[0].stops[0].job
  job = Job { label: "Hall", date, building, floor: 1, window: hours(8, 10), duration_minutes: 60 }
  _ = ann.call("PUT", "/jobs/{id}", json.encode(job))
}

fn main() {
  io.make_folders("data")
  for (name, bytes) in saved_files { io.save("data/{name}", bytes) }
  server = start()
  ann = log_in("ann")
  for date in [sent_day, unsent_day, past_day] {
    plan = ann.ready_plan<Plan>(date)
    check(plan.outline() == "A P 08:00, A Q 09:00", "the stops are the same")
    check(plan.sent == (date == sent_day) and plan.changes.is_empty(), "nothing has changed")
    check(locations_in_sheet(ann, date) == [",", ","], "the sheet has no locations")
  }

  relabel_p(ann, sent_day)
  mill = Location { latitude: 51.5, longitude: -0.12 }
  hall = Change { label: "Hall", was: Place { location: none }, now: Place { location: mill } }
  check(ann.ready_plan<Plan>(sent_day).changes == [hall], "only the relabelled job is listed")

  earlier = ann.ready_plan<Plan>(unsent_day)
  ann.send(unsent_day, earlier.version)
  check(
    ann.ready_plan<Plan>(unsent_day).changes.is_empty(),
    "sending an earlier plan lists nothing",
  )

  // This is too small a move to change any times.
  moved = Location { ..mill, latitude: 51.500_001 }
  building = earlier.crews[0].stops[0].job.building
  _ = ann.call("PUT", "/buildings/{building}", json.encode(NewBuilding {
    name: "Mill",
    location: moved,
  }))

  check(
    ann.ready_plan<Plan>(sent_day).changes.size == 1,
    "an earlier record's location never differs",
  )
  check(
    ann.ready_plan<Plan>(unsent_day).changes.map(it => (it.was.location, it.now.location))
      == [(mill, moved), (mill, moved)],
    "a new record has its locations",
  )

  _ = ann.call("DELETE", "/crews/{earlier.crews[0].id}")
  relabel_p(ann, past_day)
  check(
    ann.ready_plan<Plan>(past_day).outline() == "A Hall 08:00, A Q 09:00",
    "a past day can be tidied",
  )
  check(locations_in_sheet(ann, past_day) == [",", ","], "a past day gains no locations")
  check(exec.stop(server, :term, 10s) is :exited(0), "the server stops cleanly")
}
