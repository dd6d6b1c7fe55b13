import server/scenarios
import ../scenes { add_circuit, add_collector, circuit_json, sign_up, upload, with_server }

const february = "2027-02-01T00:00:00Z"

test "a collector uploads to its own tenant's circuits until its key is revoked" with scenarios {
  with_server(() => {
    (ann, bo) = (sign_up("ann"), sign_up("bo"))
    (circuit, (collector, key)) = (add_circuit(ann), add_collector(ann))
    expect upload(collector, circuit, february, "..").int_at("added") == 2
    expect upload(collector, add_circuit(bo), february, "..").status() == 404
    expect ann.get("/keys").int_at("keys.size") == 1

    expect bo.delete(key).status() == 404
    expect ann.delete(key).status() == 204
    expect upload(collector, circuit, february, "...").status() == 401
  })
}

test "a collector can't do anything else" with scenarios {
  with_server(() => {
    (collector, key) = add_collector(sign_up("ann"))
    expect collector.post("/circuits", circuit_json("a", 1, "0.1", 3)).status() == 401
    expect collector.get("/keys").status() == 401
    expect collector.delete(key).status() == 401
  })
}

test "a new key takes the password" with scenarios {
  with_server(() => {
    expect sign_up("ann").post("/keys", `{"label":"probe"}`).status() == 403
  })
}
