import server/scenarios { anonymous }
import ../scenes { add_circuit, circuit_json, report, set_rule, sign_up, upload, with_server }

test "a tenant creates a circuit" with scenarios {
  with_server(() => {
    body = circuit_json("Leeds to York", 10, "0.5", 6)
    created = sign_up("ann").post("/circuits", body)
    expect created.status() == 201
    expect created.json_at("rule") == `{"loss_threshold":0.500000,"run_length":6}`
    expect anonymous().post("/circuits", body).status() == 401
  })
}

test "a circuit's settings have to make sense" with scenarios {
  with_server(() => {
    ann = sign_up("ann")
    for body in [
      circuit_json("", 10, "0.5", 6),
      circuit_json("a", 0, "0.5", 6),
      circuit_json("a", 7, "0.5", 6),
      circuit_json("a", 10, "1", 6),
      circuit_json("a", 10, "-0.1", 6),
      circuit_json("a", 10, "0.0000001", 6),
      circuit_json("a", 10, "0.5", 0),
    ] {
      expect ann.post("/circuits", body).status() == 400
    }
  })
}

test "a new rule reprocesses every month" with scenarios {
  with_server(() => {
    ann = sign_up("ann")
    circuit = add_circuit(ann)
    for month in ["2026-06", "2027-02"] {
      _ = upload(ann, circuit, "{month}-10T00:00:00Z", ".xx...")
    }

    expect report(ann, circuit, "2026-06").int_at("unavailable") == 0

    set_rule(ann, circuit, "0.1", 2)
    for month in ["2026-06", "2027-02"] {
      expect report(ann, circuit, month).int_at("unavailable") == 2
      expect report(ann, circuit, month).int_at("rule.run_length") == 2
    }

    set_rule(ann, circuit, "0.6", 2)
    expect report(ann, circuit, "2027-02").int_at("unavailable") == 0
  })
}

test "circuits are listed in pages" with scenarios {
  with_server(() => {
    ann = sign_up("ann")
    paths = List.filled_by(3, _ => add_circuit(ann))
    _ = ann.put("{paths[0]}/viewers/ann", "")
    first = ann.get("/circuits?limit=2")
    second = ann.get("/circuits?limit=2&cursor={first.text_at("next")}")
    expect first.int_at("circuits.size") == 2 and second.json_at("next") == "null"
    expect second.json_at("circuits") == "[{ann.get(paths[2]).body}]"
  })
}
