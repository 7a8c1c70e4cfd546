import time { Date }
import server/saved_state
import ./access
import ./booked_day
import ./place { Location }
import ./state { Booking, Building, Crew, Settings, State }

fn at(text: Str) -> ClockTime { ClockTime.read(text) else panic("that's a time") }

test "a plan shows the company's jobs for the day, by its own settings" {
  viewer = access.writer_for(saved_state.fake_tx("ann", Moment.epoch()))
  var state = State {}
  state.settings.put("ann", viewer.own(Settings { drying_minutes: 45, speed_kmh: 60 }))

  depot = Location { latitude: 0.0, longitude: 0.0 }
  shift = Shift { from: at("08:00"), to: at("16:00") }
  state.crews.put(viewer.key("day"), viewer.own(Crew { name: "Day", depot, shift }))

  // The two are next door to each other, 11.1 km from the depot.
  for name in ["Mill", "Barn"] {
    location = Location { latitude: 0.1, longitude: 0.0 }
    state.buildings.put(viewer.key(name), viewer.own(Building { name, location }))
  }

  for (id, day, building, from, to) in [
    ("a", 2, "Mill", "09:00", "09:00"),
    ("b", 2, "Mill", "09:00", "16:00"),
    ("c", 2, "Barn", "09:00", "16:00"),
    ("d", 2, "Mill", "17:00", "18:00"),
    ("e", 3, "Mill", "09:00", "16:00"),
  ] {
    date = Date { year: 2027, month: 3, day }
    window = Window { from: at(from), to: at(to) }
    booking = Booking { label: "", date, building, floor: 1, window, duration_minutes: 30 }
    state.jobs.put(viewer.key(id), viewer.own(booking))
  }

  prepared = prepare(booked_day.read_rows(state, viewer, Date { year: 2027, month: 3, day: 2 }))
  var planner = copy prepared.planner
  planner.advance(10)
  Plan { crews, unplaced, locations: _ } = prepared.describe(planner)
  expect crews[0].stops.map(stop => {
    "{stop.job.id} {stop.start}-{stop.end}, travel {stop.travel_minutes}, wait {stop.wait_minutes}"
  })
    == [
      "a 09:00-09:30, travel 12, wait 48",
      "c 09:30-10:00, travel 0, wait 0",
      "b 10:15-10:45, travel 0, wait 15",
    ]
  expect crews[0].travel_home_minutes == 12
  expect unplaced.size == 1 and unplaced[0].job.id == "d" and unplaced[0].reason is :outside_shifts
}
