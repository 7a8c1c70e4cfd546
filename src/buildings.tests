import server/scenarios { kill, start }
import ./scenes { building, sign_up, with_server }

test "a building is saved once for each idempotency key, and survives a crash" with scenarios {
  with_server(() => {
    ann = sign_up("ann").with_header("idempotency-key", "k")
    for _ in 0..2 {
      expect ann.post("/buildings", building("Mill")).status() == 201
    }

    kill()
    start([])
    expect ann.get("/buildings").int_at("buildings.size") == 1
  })
}

test "a building needs a name and a place on Earth" with scenarios {
  with_server(() => {
    body = each(building(" "), building("a".repeat(201)), building("Mill", 90.1), `{"name":"a"}`)
    expect sign_up("ann").post("/buildings", body).status() == 400
  })
}
