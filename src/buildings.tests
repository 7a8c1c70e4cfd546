import server/scenarios { kill, start }
import ./scenes { add, building, sign_up, with_server }

test "a building is saved once for each idempotency key, and survives a crash" with scenarios {
  with_server(() => {
    ann = sign_up("ann").with_header("idempotency-key", "k")
    for _ in 0..2 {
      expect ann.post("/buildings", building("Mill")).status() == 201
    }

    kill()
    start([])
    expect ann.get("/buildings").int_at("buildings.size") == 1
  })
}

test "a building needs a name and a place on Earth" with scenarios {
  with_server(() => {
    body = each(building(" "), building("a".repeat(201)), building("Mill", 90.1), `{"name":"a"}`)
    expect sign_up("ann").post("/buildings", body).status() == 400
  })
}

test "a building can be changed and deleted" with scenarios {
  with_server(() => {
    ann = sign_up("ann")
    path = "/buildings/{add(ann, "/buildings", building("Mill"))}"
    expect ann.put(path, building("Old Mill", 0.5)).status() == 200
    expect ann.get("/buildings").text_at("buildings.0.name") == "Old Mill"
    expect ann.get("/buildings").json_at("buildings.0.location.latitude") == "0.5"

    expect ann.delete(path).status() == 204
    expect ann.get("/buildings").int_at("buildings.size") == 0
    expect ann.delete(path).status() == 404 and ann.put(path, building("Mill")).status() == 404
  })
}
