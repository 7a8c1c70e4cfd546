// The routes for a company's drying time and travel speed.
import json { Json }
import server/http { Request, Response, SignedIn }
import server/verbs { Verbs }
import ./access
import ./place { Speed }
import ./route { DryingMinutes }
import ./state { Settings, database }

pub fn add_routes(edit router: http.Router<Text>) {
  router.read("GET /settings", show)
  router.write("PUT /settings", change)
}

// Both fields are required, so that leaving one out can't put it back to its default.
data SettingsBody is Json { drying_minutes: DryingMinutes, speed_kmh: Speed }

fn show(caller: SignedIn<Text>) -> SettingsBody {
  (state, viewer) = access.state_for(caller)
  Settings { drying_minutes, speed_kmh } = viewer.settings(state)
  SettingsBody { drying_minutes, speed_kmh }
}

fn change(caller: SignedIn<Text>, request: Request, input: SettingsBody) -> Response {
  database.write(request, caller, (state, tx) => {
    viewer = access.writer_for(tx)
    settings = Settings { drying_minutes: input.drying_minutes, speed_kmh: input.speed_kmh }
    state.settings.put(viewer.company(), viewer.own(settings))
    http.json_of(200, input)
  })
}
