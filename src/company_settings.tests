import server/scenarios
import ./scenes { sign_up, with_server }

test "a company has default settings until it saves valid ones" with scenarios {
  with_server(() => {
    ann = sign_up("ann")
    for invalid in [
      `{"drying_minutes":-1,"speed_kmh":20}`,
      `{"drying_minutes":45,"speed_kmh":0}`,
      `{"speed_kmh":20}`,
    ] {
      expect ann.put("/settings", invalid).status() == 400
    }

    expect ann.get("/settings").body == `{"drying_minutes":30,"speed_kmh":30}`
    expect ann.put("/settings", `{"drying_minutes":45,"speed_kmh":20}`).status() == 200
    expect ann.get("/settings").body == `{"drying_minutes":45,"speed_kmh":20}`
  })
}

test "drying may take up to a day, and the speed may be up to 200 km/h" with scenarios {
  with_server(() => {
    ann = sign_up("ann")
    expect ann.put("/settings", `{"drying_minutes":1440,"speed_kmh":200}`).status() == 200
    expect ann.put("/settings", `{"drying_minutes":1441,"speed_kmh":200}`).status() == 400
    expect ann.put("/settings", `{"drying_minutes":1440,"speed_kmh":201}`).status() == 400
  })
}
