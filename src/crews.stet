// The routes for a company's crews, and their days off.
import json { Json }
import time { Date }
import server/http { Created, Reply, Request, Response, SignedIn }
import server/verbs { Verbs }
import ./access
import ./clock { Shift }
import ./day_status
import ./place { Location }
import ./state { Crew, Name, database }

pub fn add_routes(edit router: http.Router<Text>) {
  router.read("GET /crews", list)
  router.write("POST /crews", create)
  router.write("PUT /crews/:id", change)
  router.write("DELETE /crews/:id", delete)
  router.write("PUT /crews/:id/days-off/:date", give_day_off)
  router.write("DELETE /crews/:id/days-off/:date", take_back_day_off)
}

data CrewInput is Json { name: Name, depot: Location, shift: Shift }
data CrewView is Json { id: Text, name: Text, depot: Location, shift: Shift, days_off: List<Date> }

fn CrewInput.row(self, days_off: [Date]) -> Crew {
  Crew { name: @name, depot: @depot, shift: @shift, days_off }
}

fn view(id: Str, crew: Crew) -> CrewView {
  CrewView { id, name: crew.name, depot: crew.depot, shift: crew.shift, days_off: crew.days_off }
}

data CrewList is Json { crews: List<CrewView> }

fn list(caller: SignedIn<Text>, request: Request) -> CrewList {
  access.read(request, caller, (state, viewer) => {
    rows = state.crews.all().under(viewer.company())
    CrewList { crews: rows.map(row => view(row.key().1, viewer.open(row.value()))) }
  })
}

fn create(caller: SignedIn<Text>, request: Request, input: CrewInput) -> Response {
  database.write(request, caller, (state, tx) => {
    viewer = access.writer_for(tx)
    id = tx.new_id()
    crew = input.row(days_off: [])
    state.crews.insert(viewer.key(id), viewer.own(crew))
    Created(view(id, crew)).respond()
  })
}

fn change(caller: SignedIn<Text>, request: Request, id: Str, input: CrewInput) -> Response {
  database.write(request, caller, (state, tx) => {
    viewer = access.writer_for(tx)
    crew = input.row(viewer.find(state.crews, id).days_off)
    state.crews.put(viewer.key(id), viewer.own(crew))
    http.json_of(200, view(id, crew))
  })
}

fn delete(caller: SignedIn<Text>, request: Request, id: Str) -> Response {
  database.write(request, caller, (state, tx) => {
    viewer = access.writer_for(tx)
    _ = viewer.find(state.crews, id)
    state.crews.remove(viewer.key(id))
    http.empty(204)
  })
}

// A guard refuses this with 409 if the crew already has the most days off.
fn give_day_off(caller: SignedIn<Text>, request: Request, id: Str, date: Date) -> Response {
  database.write(request, caller, (state, tx) => {
    viewer = access.writer_for(tx)
    var crew = viewer.find(state.crews, id)
    day_status.refuse_if_over(date, tx.now)
    crew.days_off.push_unique(date)
    crew.days_off.sort()
    state.crews.put(viewer.key(id), viewer.own(crew))
    http.empty(204)
  })
}

fn take_back_day_off(caller: SignedIn<Text>, request: Request, id: Str, date: Date) -> Response {
  database.write(request, caller, (state, tx) => {
    viewer = access.writer_for(tx)
    var crew = viewer.find(state.crews, id)
    crew.days_off.retain(it => it != date)
    state.crews.put(viewer.key(id), viewer.own(crew))
    http.empty(204)
  })
}
