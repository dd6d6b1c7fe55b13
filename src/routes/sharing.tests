import server/scenarios { as_user }
import ../scenes {
  add_circuit, declare_window, put_rule, report, sign_up, try_join, try_login, upload, with_server,
}

test "an engineer sees a circuit only while it's shared, and none of the tenant's others"
    with scenarios {
  with_server(() => {
    (ann, eve) = (sign_up("ann"), sign_up("eve"))
    (circuit, other) = (add_circuit(ann), add_circuit(ann))
    _ = upload(ann, circuit, "2027-02-01T00:00:00Z", "xxx")
    expect eve.get(circuit).status() == 404

    for _ in 0..2 { expect ann.put("{circuit}/viewers/eve", "").status() == 204 }
    expect ann.get("{circuit}/viewers").body == `{"viewers":["eve"]}`
    expect report(eve, circuit, "2027-02").int_at("unavailable") == 3
    expect eve.get(circuit).text_at("tenant") == "ann"
    expect eve.get("/circuits").int_at("circuits.size") == 1
    expect eve.get("{other}/reports").status() == 404

    expect ann.delete("{circuit}/viewers/eve").status() == 204
    expect eve.get("{circuit}/reports/2027-02").status() == 404
    expect eve.get("/circuits").int_at("circuits.size") == 0
  })
}

test "an engineer can't change a circuit, or see who else has it" with scenarios {
  with_server(() => {
    (ann, eve, _) = (sign_up("ann"), sign_up("eve"), sign_up("bo"))
    circuit = add_circuit(ann)
    _ = ann.put("{circuit}/viewers/eve", "")
    (start, end) = ("2027-02-01T00:00:00Z", "2027-02-02T00:00:00Z")
    window_id = declare_window(ann, circuit, start, end).text_at("id")
    for reply in [
      upload(eve, circuit, start, "xxx"),
      declare_window(eve, circuit, start, end),
      eve.delete("{circuit}/maintenance/{window_id}"),
      put_rule(eve, circuit, "0", 1),
      eve.put("{circuit}/viewers/bo", ""),
      eve.delete("{circuit}/viewers/eve"),
      eve.get("{circuit}/viewers"),
    ] {
      expect reply.status() == 404
    }
  })
}

test "a circuit is shared with accounts that exist, and at most 100" with scenarios {
  with_server(() => {
    ann = sign_up("ann")
    circuit = add_circuit(ann)
    expect ann.put("{circuit}/viewers/nobody", "").status() == 404
    for i in 0..=100 {
      _ = sign_up("eve{i}")
      expect ann.put("{circuit}/viewers/eve{i}", "").status() == if i < 100 { 204 } else { 409 }
    }
  })
}

test "an engineer who tries an email address as a name is told to choose another" with scenarios {
  with_server(() => {
    refused = try_join("eve@example.com")
    expect refused.status() == 400 and refused.text_at("error") == "bad_name"
    expect try_login("eve@example.com").status() == 401
  })
}

test "a circuit can be shared with any account, whatever its name" with scenarios {
  with_server(() => {
    ann = sign_up("ann")
    circuit = add_circuit(ann)
    var joined = 0
    for mark in ` !"#$%&'()*+,-./:;<=>?@[\]^_{|}~éß東`.char_list() {
      for name in ["{mark}", "{mark}{mark}", "{mark}Eve", "Eve{mark}", "eve{mark}example.com"] {
        reply = try_join(name)
        if reply.status() == 400 { continue }

        joined += 1
        eve = as_user("eve{joined}").with_login(reply)
        path = "{circuit}/viewers/{name.percent_encode()}"
        expect ann.put(path, "").status() == 204 and eve.get(circuit).status() == 200
        expect ann.delete(path).status() == 204 and eve.get(circuit).status() == 404
      }
    }

    expect joined >= 150  // Refusing the odd names isn't the answer.
  })
}
