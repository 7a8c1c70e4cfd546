import server/scenarios
import ./scenes { add, crew, sign_up, with_server }

test "a crew can be added, changed and deleted" with scenarios {
  with_server(() => {
    ann = sign_up("ann")
    path = "/crews/{add(ann, "/crews", crew("Day"))}"
    expect ann.put(path, crew("Night", from: "22:00", to: "30:00")).status() == 200
    expect ann.get("/crews").json_at("crews.0.shift") == `{"from":"22:00","to":"30:00"}`

    expect ann.delete(path).status() == 204
    expect ann.get("/crews").int_at("crews.size") == 0
    expect ann.delete(path).status() == 404 and ann.put(path, crew("Day")).status() == 404
  })
}

test "a shift ends after it begins, and within 24 hours" with scenarios {
  with_server(() => {
    ann = sign_up("ann")
    for (to, status) in [("06:00", 400), ("08:00", 400), ("32:01", 400), ("32:00", 201)] {
      expect ann.post("/crews", crew("Day", to: to)).status() == status
    }
  })
}
