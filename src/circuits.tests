import server/scenarios { anonymous }
import ./scenes { circuit_json, sign_up, with_server }

test "a tenant creates a circuit" with scenarios {
  with_server(() => {
    body = circuit_json("Leeds to York", 10, "0.5", 6)
    created = sign_up("ann").post("/circuits", body)
    expect created.status() == 201
    expect created.json_at("rule") == `{"loss_threshold":0.500000,"run_length":6}`
    expect anonymous().post("/circuits", body).status() == 401
  })
}

test "a circuit's settings have to make sense" with scenarios {
  with_server(() => {
    ann = sign_up("ann")
    for body in [
      circuit_json("", 10, "0.5", 6),
      circuit_json("a", 0, "0.5", 6),
      circuit_json("a", 7, "0.5", 6),
      circuit_json("a", 10, "1", 6),
      circuit_json("a", 10, "-0.1", 6),
      circuit_json("a", 10, "0.0000001", 6),
      circuit_json("a", 10, "0.5", 0),
    ] {
      expect ann.post("/circuits", body).status() == 400
    }
  })
}
