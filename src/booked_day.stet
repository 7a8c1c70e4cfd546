// What a day's plan is made from: a copy of a company's rows, as they were at one moment.
import time { Date }
import ./access { Viewer }
import ./clock { Shift }
import ./place { Point }
import ./plan { PlanJob }
import ./state { Settings, State }

pub data BookedCrew { id: Text, name: Text, depot: Point, shift: Shift }

// `jobs` are in the order of booking, and `buildings` says where each of theirs is, by its id.
pub data BookedDay {
  settings: Settings,
  crews: List<BookedCrew>,
  jobs: List<PlanJob>,
  buildings: Map<Text, Point>,
}

pub fn read_rows(state: State, viewer: Viewer, date: Date) -> BookedDay {
  var crews = List<BookedCrew>()
  for key in state.crews.all().under(viewer.company()).keys() {
    crew = viewer.find(state.crews, key.1)
    crews.push(BookedCrew {
      id: key.1,
      name: crew.name,
      depot: crew.depot.point(),
      shift: crew.shift,
    })
  }

  var jobs = List<PlanJob>(), buildings = Map<Text, Point>()
  for key in state.jobs.all_with_key(it => it.day, (viewer.company(), date)).keys() {
    booking = viewer.find(state.jobs, key.1)
    building = viewer.find(state.buildings, booking.building)
    buildings[booking.building] = building.location.point()
    jobs.push(PlanJob {
      id: key.1,
      label: booking.label,
      building: booking.building,
      building_name: building.name,
      floor: booking.floor,
      window: booking.window,
      duration_minutes: booking.duration_minutes,
    })
  }

  BookedDay { settings: viewer.settings(state), crews, jobs, buildings }
}
