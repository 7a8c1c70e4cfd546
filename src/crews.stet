// The routes for a company's crews.
import json { Json }
import server/http { Created, Reply, Request, Response, SignedIn }
import server/verbs { Verbs }
import ./access
import ./clock { Shift }
import ./place { Location }
import ./state { Crew, Name, database }

pub fn add_routes(edit router: http.Router<Text>) {
  router.read("GET /crews", list)
  router.write("POST /crews", create)
  router.write("PUT /crews/:id", change)
  router.write("DELETE /crews/:id", delete)
}

data CrewInput is Json { name: Name, depot: Location, shift: Shift }
data CrewView is Json { id: Text, name: Text, depot: Location, shift: Shift }

fn CrewInput.row(self) -> Crew { Crew { name: @name, depot: @depot, shift: @shift } }

fn view(id: Str, crew: Crew) -> CrewView {
  CrewView { id, name: crew.name, depot: crew.depot, shift: crew.shift }
}

data CrewList is Json { crews: List<CrewView> }

fn list(caller: SignedIn<Text>, request: Request) -> CrewList {
  access.read(request, caller, (state, viewer) => {
    rows = state.crews.all().under(viewer.company())
    CrewList { crews: rows.map(row => view(row.key().1, viewer.open(row.value()))) }
  })
}

fn create(caller: SignedIn<Text>, request: Request, input: CrewInput) -> Response {
  database.write(request, caller, (state, tx) => {
    viewer = access.writer_for(tx)
    id = tx.new_id()
    state.crews.insert(viewer.key(id), viewer.own(input.row()))
    Created(view(id, input.row())).respond()
  })
}

fn change(caller: SignedIn<Text>, request: Request, id: Str, input: CrewInput) -> Response {
  database.write(request, caller, (state, tx) => {
    viewer = access.writer_for(tx)
    _ = viewer.find(state.crews, id)
    state.crews.put(viewer.key(id), viewer.own(input.row()))
    http.json_of(200, view(id, input.row()))
  })
}

fn delete(caller: SignedIn<Text>, request: Request, id: Str) -> Response {
  database.write(request, caller, (state, tx) => {
    viewer = access.writer_for(tx)
    _ = viewer.find(state.crews, id)
    state.crews.remove(viewer.key(id))
    http.empty(204)
  })
}
