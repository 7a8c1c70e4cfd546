// The routes for the buildings that a company cleans.
import json { Json }
import server/http { Created, Reply, Request, Response, SignedIn }
import server/verbs { Verbs }
import ./access
import ./place { Location }
import ./state { Building, Name, database }

pub fn add_routes(edit router: http.Router<Text>) {
  router.read("GET /buildings", list)
  router.write("POST /buildings", create)
  router.write("PUT /buildings/:id", change)
  router.write("DELETE /buildings/:id", delete)
}

data BuildingInput is Json { name: Name, location: Location }
data BuildingView is Json { id: Text, name: Text, location: Location }

fn BuildingInput.row(self) -> Building { Building { name: @name, location: @location } }

fn view(id: Str, building: Building) -> BuildingView {
  BuildingView { id, name: building.name, location: building.location }
}

data BuildingList is Json { buildings: List<BuildingView> }

fn list(caller: SignedIn<Text>, request: Request) -> BuildingList {
  access.read(request, caller, (state, viewer) => {
    rows = state.buildings.all().under(viewer.company())
    BuildingList { buildings: rows.map(row => view(row.key().1, viewer.open(row.value()))) }
  })
}

fn create(caller: SignedIn<Text>, request: Request, input: BuildingInput) -> Response {
  database.write(request, caller, (state, tx) => {
    viewer = access.writer_for(tx)
    id = tx.new_id()
    state.buildings.insert(viewer.key(id), viewer.own(input.row()))
    Created(view(id, input.row())).respond()
  })
}

fn change(caller: SignedIn<Text>, request: Request, id: Str, input: BuildingInput) -> Response {
  database.write(request, caller, (state, tx) => {
    viewer = access.writer_for(tx)
    _ = viewer.find(state.buildings, id)
    state.buildings.put(viewer.key(id), viewer.own(input.row()))
    http.json_of(200, view(id, input.row()))
  })
}

// A guard refuses this with 409 while the building has jobs.
fn delete(caller: SignedIn<Text>, request: Request, id: Str) -> Response {
  database.write(request, caller, (state, tx) => {
    viewer = access.writer_for(tx)
    _ = viewer.find(state.buildings, id)
    state.buildings.remove(viewer.key(id))
    http.empty(204)
  })
}
