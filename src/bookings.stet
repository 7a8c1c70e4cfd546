// The routes for booked jobs.
import error
import json { Json }
import time { Date }
import server/http { Created, Reply, Request, Response, SignedIn }
import server/verbs { Verbs }
import ./access { Viewer }
import ./clock { Window }
import ./route { WorkMinutes }
import ./state { Booking, Label, Level, State, database }

pub fn add_routes(edit router: http.Router<Text>) {
  router.read("GET /jobs", list)
  router.write("POST /jobs", book)

  // On a day that's over, these save its whole plan, and the largest has some megabytes.
  router.with(http.Options { cpu: 1s }, group => {
    group.write("PUT /jobs/:id", change)
    group.write("DELETE /jobs/:id", cancel)
  })
}

data JobInput is Json {
  label: Label = "",
  date: Date,
  building: Text,
  floor: Level,
  window: Window,
  duration_minutes: WorkMinutes,
}

data JobView is Json {
  id: Text,
  label: Text,
  date: Date,
  building: Text,
  floor: Int,
  window: Window,
  duration_minutes: Int,
}

fn view(id: Str, job: Booking) -> JobView {
  Booking { label, date, building, floor, window, duration_minutes, move_id: _ } = job
  JobView { id, label, date, building, floor, window, duration_minutes }
}

data OnDate is http.Query { date: Date }
data JobList is Json { jobs: List<JobView> }

fn list(caller: SignedIn<Text>, request: Request, wanted: OnDate) -> JobList {
  access.read(request, caller, (state, viewer) => {
    rows = state.jobs.all_with_key(it => it.day, (viewer.company(), wanted.date))
    JobList { jobs: rows.map(row => view(row.key().1, viewer.open(row.value()))) }
  })
}

fn book(caller: SignedIn<Text>, request: Request, input: JobInput) -> Response {
  database.write(request, caller, (state, tx) => {
    id = tx.new_id()
    Created(save(edit state, access.writer_for(tx), id, input, move_id: none)).respond()
  })
}

fn change(caller: SignedIn<Text>, request: Request, id: Str, input: JobInput) -> Response {
  database.write(request, caller, (state, tx) => {
    viewer = access.writer_for(tx)
    job = viewer.find(state.jobs, id)

    // On another date, it comes after the jobs that are already there, so it can't displace them.
    move_id: Text? = if input.date == job.date { job.move_id } else { tx.new_id() }
    http.json_of(200, save(edit state, viewer, id, input, move_id))
  })
}

fn save(edit state: State, viewer: Viewer, id: Str, input: JobInput, move_id: Text?) -> JobView {
  JobInput { label, date, building, floor, window, duration_minutes } = input
  _ = error.check_field(
    "building",
    state.buildings.get(viewer.key(building)),
    "must be the id of one of your buildings",
  )

  job = Booking { label, date, building, floor, window, duration_minutes, move_id }
  state.jobs.put(viewer.key(id), viewer.own(job))
  view(id, job)
}

fn cancel(caller: SignedIn<Text>, request: Request, id: Str) -> Response {
  database.write(request, caller, (state, tx) => {
    viewer = access.writer_for(tx)
    _ = viewer.find(state.jobs, id)
    state.jobs.remove(viewer.key(id))
    http.empty(204)
  })
}
