import json
import server/scenarios { Reply, TestClient, anonymous, as_user, kill, power_loss, start }
import ./scenes { add_circuit, add_collector, sign_up, upload, with_server }

fn try_login(name: Str, password: Str) -> Reply {
  anonymous().post("/login", json.object().put("name", name).put("password", password).finish())
}

fn post_password(client: TestClient, password: Str, new_password: Str?) -> Reply {
  body = json.object().put("password", password).opt_text("new_password", new_password)
  client.post("/password", body.finish())
}

test "a new password ends the old one and its sessions, but not keys or sharing" with scenarios {
  with_server(() => {
    (ann, eve) = (sign_up("ann"), sign_up("eve"))
    other = as_user("ann").with_login(try_login("ann", "ann password"))
    (circuit, (collector, _)) = (add_circuit(ann), add_collector(ann))
    _ = ann.put("{circuit}/viewers/eve", "")

    for (name, sessions) in [("ann", [ann, other]), ("eve", [eve, eve])] {
      changed = post_password(sessions[0], "{name} password", "a better secret")
      expect changed.status() == 200
      if each(false, true) { power_loss() } else { kill() }
      start([])

      for session in sessions { expect session.get("/circuits").status() == 401 }
      expect try_login(name, "{name} password").status() == 401
      expect as_user(name).with_login(changed).get("/circuits").int_at("circuits.size") == 1
      expect try_login(name, "a better secret").status() == 200
      expect upload(collector, circuit, "2027-02-01T00:00:00Z", ".").status() == 200
      if name == "ann" { expect eve.get(circuit).status() == 200 }
    }
  })
}

test "a change of password that's refused changes nothing" with scenarios {
  with_server(() => {
    ann = sign_up("ann")
    other = as_user("ann").with_login(try_login("ann", "ann password"))
    refusals: List<(TestClient, Text, Text?, Int)> = [
      (ann, "not her password", "a better secret", 403),
      (ann, "ann password", "short", 400),
      (ann, "ann password", none, 400),
      (add_collector(ann).0, "ann password", "a better secret", 401),
      (anonymous(), "ann password", "a better secret", 401),
    ]
    for (client, password, new_password, status) in refusals {
      expect post_password(client, password, new_password).status() == status
      expect try_login("ann", "ann password").status() == 200
      for session in [ann, other] { expect session.get("/circuits").status() == 200 }
    }
  })
}
