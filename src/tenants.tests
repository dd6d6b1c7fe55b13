// The operator may say who can add circuits.
import server/scenarios { TestClient, start }
import ./main
import ./scenes { add_circuit, circuit_json, declare_window, report, sign_up, upload }

const february = "2027-02-01T00:00:00Z"

fn with_tenants(names: Str, scene: fn()) {
  scenarios.run(main.main, settings: ["TENANTS={names}"], scene)
}

// Tries to add a circuit. A refusal has to say why, and leave the client's list as it was.
fn can_add_circuit(client: TestClient) -> Bool {
  before = client.get("/circuits").body
  reply = client.post("/circuits", circuit_json("Leeds to York", 3600, "0.1", 3))
  if reply.status() == 201 { return true }

  expect reply.status() == 403 and reply.text_at("error") == "not_a_tenant"
  expect client.get("/circuits").body == before
  false
}

test "a stranger can't add a circuit under a name like a carrier's, but anyone can be a viewer"
    with scenarios {
  with_tenants("northline, southwire", () => {
    (north, south) = (sign_up("northline"), sign_up("southwire"))
    expect can_add_circuit(north) and can_add_circuit(south)

    impostor = sign_up("northIine")
    expect not can_add_circuit(impostor)
    expect impostor.post("/circuits", `{"name":""}`).status() == 403
    expect impostor.get("/circuits").int_at("circuits.size") == 0

    (eve, circuit) = (sign_up("eve"), add_circuit(north))
    _ = upload(north, circuit, february, "xxx")
    expect north.put("{circuit}/viewers/eve", "").status() == 204
    expect report(eve, circuit, "2027-02").int_at("unavailable") == 3
    expect not can_add_circuit(eve)
  })
}

test "a carrier that's no longer listed adds no circuits, and its old ones work as before"
    with scenarios {
  with_tenants("northline, southwire", () => {
    (north, eve) = (sign_up("northline"), sign_up("eve"))
    circuit = add_circuit(north)
    _ = north.put("{circuit}/viewers/eve", "")

    start(["TENANTS=southwire"])
    expect not can_add_circuit(north)
    expect upload(north, circuit, february, "xx").status() == 200
    expect upload(scenes.add_collector(north).0, circuit, february, "??.").status() == 200
    expect declare_window(north, circuit, february, "2027-02-01T01:00:00Z").status() == 201
    expect north.put("{circuit}/rule", `{"loss_threshold":0.1,"run_length":2}`).status() == 200
    expect north.delete("{circuit}/viewers/eve").status() == 204
    expect north.put("{circuit}/viewers/eve", "").status() == 204
    figures = report(eve, circuit, "2027-02")
    expect figures.int_at("unavailable") == 2 and figures.int_at("maintenance") == 1

    start(["TENANTS="])  // In a scene, this unsets it.
    expect can_add_circuit(north) and can_add_circuit(eve)
  })
}
