import ./clock { Shift, Window }
import ./plan { CrewDay, PlanStop }

// Crew A does job P in a building that's at this latitude, if the plan says where.
fn plan_at(latitude: place.Latitude?) -> Plan {
  (start, end) = (ClockTime { minute: 480 }, ClockTime { minute: 540 })
  job = PlanJob {
    id: "P",
    label: "",
    building: "mill",
    building_name: "Mill",
    floor: 1,
    window: Window { from: start, to: start },
    duration_minutes: 60,
  }

  stops: List<PlanStop> = [PlanStop { job, start, end, travel_minutes: 0, wait_minutes: 0 }]
  var made = Plan {
    crews: [
      CrewDay {
        id: "A",
        name: "A",
        shift: Shift { from: start, to: end },
        stops,
        travel_home_minutes: 0,
      },
    ],
  }

  if latitude is some(it) {
    made.locations["mill"] = Location { latitude: it, longitude: 0.0 }
  }

  made
}

fn record_of(sent: Plan) -> Record {
  Record { id: "", stops: record.stops_to_send(sent, move_ids: Map()), locations: sent.locations }
}

test "a location is a difference only if the record and the plan both have one" {
  (was, now) = (each(none, 1.0, 2.0), each(none, 1.0, 2.0))
  is_moved = (was == 1.0 and now == 2.0) or (was == 2.0 and now == 1.0)
  expect between(record_of(plan_at(was)), plan_at(now)).size == if is_moved { 1 } else { 0 }
}

test "a location that's missing is null, and hides no other difference" {
  var renamed = plan_at(none)
  renamed.crews[0].stops[0].job.building_name = "Wharf"
  changes = between(record_of(plan_at(each(none, 1.0))), renamed)
  expect json.encode(changes).ends_with(`"building_name":"Wharf","location":null}}]`)
}
