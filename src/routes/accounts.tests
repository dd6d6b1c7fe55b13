import json
import tasks
import server/scenarios { Reply, TestClient, anonymous, as_user, kill, power_loss, start }
import ../scenes {
  add_circuit, add_collector, refusal, sign_up, try_join, try_login, upload, with_server,
}

fn post_password(client: TestClient, password: Str, new_password: Str?) -> Reply {
  body = json.object().put("password", password).opt_text("new_password", new_password)
  client.post("/password", body.finish())
}

test "a new password ends the old one and its sessions, but not keys or sharing" with scenarios {
  with_server(() => {
    (ann, eve) = (sign_up("ann"), sign_up("eve"))
    other = as_user("ann").with_login(try_login("ann", "ann password"))
    (circuit, (collector, _)) = (add_circuit(ann), add_collector(ann))
    _ = ann.put("{circuit}/viewers/eve", "")

    for (name, sessions) in [("ann", [ann, other]), ("eve", [eve, eve])] {
      changed = post_password(sessions[0], "{name} password", "a better secret")
      expect changed.status() == 200
      if each(false, true) { power_loss() } else { kill() }
      start([])

      for session in sessions { expect session.get("/circuits").status() == 401 }
      expect try_login(name, "{name} password").status() == 401
      expect as_user(name).with_login(changed).get("/circuits").int_at("circuits.size") == 1
      expect try_login(name, "a better secret").status() == 200
      expect upload(collector, circuit, "2027-02-01T00:00:00Z", ".").status() == 200
      if name == "ann" { expect eve.get(circuit).status() == 200 }
    }
  })
}

test "a change to the same password still ends the sessions" with scenarios {
  with_server(() => {
    ann = sign_up("ann")
    other = as_user("ann").with_login(try_login("ann", "ann password"))
    changed = post_password(ann, "ann password", "ann password")
    expect changed.status() == 200
    for session in [ann, other] { expect session.get("/circuits").status() == 401 }
    expect as_user("ann").with_login(changed).get("/circuits").status() == 200
    expect try_login("ann", "ann password").status() == 200
  })
}

test "a change of password that's refused changes nothing" with scenarios {
  with_server(() => {
    ann = sign_up("ann")
    other = as_user("ann").with_login(try_login("ann", "ann password"))
    refusals: List<(TestClient, Text, Text?, Int)> = [
      (ann, "not her password", "a better secret", 403),
      (ann, "ann password", "short", 400),
      (ann, "ann password", none, 400),
      (add_collector(ann).0, "ann password", "a better secret", 401),
      (anonymous(), "ann password", "a better secret", 401),
    ]
    for (client, password, new_password, status) in refusals {
      expect post_password(client, password, new_password).status() == status
      expect try_login("ann", "ann password").status() == 200
      for session in [ann, other] { expect session.get("/circuits").status() == 200 }
    }
  })
}

test "a new password is taken just when signing up would take it" with scenarios {
  with_server(() => {
    name = "Straßenbau"
    passwords: List<Text> = [
      "",
      "7 chars",
      "8 chars!",
      "password",
      "k8".repeat(2048),
      "k8".repeat(2049),
      name,
      " STRASSENBAU\n",
      "{name}\u{0}",
      name.pad_end(4000),
    ]
    password = each(passwords)
    joined = try_join(name, password)
    if joined.status() == 200 {
      expect post_password(as_user(name).with_login(joined), password, password).status() == 200
    } else {
      expect refusal(post_password(sign_up(name), "{name} password", password)) == refusal(joined)
    }
  })
}

test "a session alone can't change the password" with scenarios {
  with_server(() => {
    expect sign_up("ann").post("/password", `{"new_password":"a better secret"}`).status() == 403
  })
}

test "whatever fails, a changed password shuts out a thief who's logging in just then"
    with scenarios {
  set_time_limit(5m)
  with_server(() => {
    ann = sign_up("ann")
    replies = simulate(() => tasks.map_index(3, at => {
      if at == 1 { return post_password(ann, "ann password", "a better secret") }
      try_login("ann", "ann password")
    }))

    // A change whose reply was lost may have been saved, but only as a whole.
    is_changed = try_login("ann", "a better secret").status() == 200
    expect is_changed or replies[1].end is not :status(200)
    thieves = [replies[0], replies[2]]
      .filter(reply => reply.end is :status(200))
      .map(reply => as_user("thief").with_login(reply))
    old_status = if is_changed { 401 } else { 200 }
    for session in thieves + [ann] { expect session.get("/circuits").status() == old_status }
    expect try_login("ann", "ann password").status() == old_status
  })
}

test "of two sessions that change the password at once, only one keeps the account" with scenarios {
  with_server(() => {
    sessions = [sign_up("ann"), as_user("thief").with_login(try_login("ann", "ann password"))]
    replies = simulate(only: [], () => tasks.map_index(2, at => {
      post_password(sessions[at], "ann password", "a better secret {at}")
    }))

    expect replies.count(reply => reply.status() == 200) == 1
    for at, reply in replies {
      expect sessions[at].get("/circuits").status() == 401
      expect try_login("ann", "a better secret {at}").status()
        == if reply.status() == 200 { 200 } else { 401 }
    }
  })
}

test "an event stream ends with its session" with scenarios {
  with_server(() => {
    ann = sign_up("ann")
    events = ann.stream("{add_circuit(ann)}/events")
    expect events.response.status() == 200
    expect post_password(ann, "ann password", "a better secret").status() == 200
    expect events.wait_for_close(31s) is not none
  })
}
