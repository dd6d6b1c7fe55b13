// The operator may say who can add circuits.
import settings
import server/members
import server/rules
import server/saved_state
import server/saved_state_disk
import server/scenarios { TestClient, as_user, start }
import ./access { Tenants }
import ./main
import ./scenes {
  add_circuit, circuit_json, declare_window, report, set_rule, sign_up, try_join, try_login, upload,
}
import ./state { database }

const february = "2027-02-01T00:00:00Z"

fn with_tenants(names: Str, scene: fn()) {
  scenarios.run(main.main, settings: ["TENANTS={names}"], scene)
}

// Tries to add a circuit. A refusal has to say why, and leave the client's list as it was.
fn can_add_circuit(client: TestClient) -> Bool {
  before = client.get("/circuits").body
  reply = client.post("/circuits", circuit_json("Leeds to York", 3600, "0.1", 3))
  if reply.status() == 201 { return true }

  expect reply.status() == 403 and reply.text_at("error") == "not_a_tenant"
  expect client.get("/circuits").body == before
  false
}

test "a stranger can't add a circuit under a name like a carrier's, but anyone can be a viewer"
    with scenarios {
  with_tenants("northline, southwire", () => {
    (north, south) = (sign_up("northline"), sign_up("southwire"))
    expect can_add_circuit(north) and can_add_circuit(south)

    impostor = sign_up("northIine")
    expect not can_add_circuit(impostor)
    expect impostor.post("/circuits", `{"name":""}`).status() == 403
    expect impostor.get("/circuits").int_at("circuits.size") == 0

    (eve, circuit) = (sign_up("eve"), add_circuit(north))
    _ = upload(north, circuit, february, "xxx")
    expect north.put("{circuit}/viewers/eve", "").status() == 204
    expect report(eve, circuit, "2027-02").int_at("unavailable") == 3
    expect not can_add_circuit(eve)
  })
}

test "a carrier that's no longer listed adds no circuits, and its old ones work as before"
    with scenarios {
  with_tenants("northline, southwire", () => {
    (north, eve) = (sign_up("northline"), sign_up("eve"))
    circuit = add_circuit(north)
    _ = north.put("{circuit}/viewers/eve", "")

    start(["TENANTS=southwire"])
    expect not can_add_circuit(north)
    expect upload(north, circuit, february, "xx").status() == 200
    expect upload(scenes.add_collector(north).0, circuit, february, "??.").status() == 200
    expect declare_window(north, circuit, february, "2027-02-01T01:00:00Z").status() == 201
    set_rule(north, circuit, "0.1", 2)
    expect north.delete("{circuit}/viewers/eve").status() == 204
    expect north.put("{circuit}/viewers/eve", "").status() == 204
    figures = report(eve, circuit, "2027-02")
    expect figures.int_at("unavailable") == 2 and figures.int_at("maintenance") == 1

    start(["TENANTS="])  // In a scene, this unsets it.
    expect can_add_circuit(north) and can_add_circuit(eve)
  })
}

// test/strangers.py tries a TENANTS that's empty, which a scene can't set.
test "if TENANTS names nobody, nobody adds a circuit" with scenarios {
  with_tenants(each(" ", ",", " , ,"), () => { expect not can_add_circuit(sign_up("northline")) })
}

// Some of these are one name, and others only look alike. The last few have no account.
const spellings: List<Text> = [
  "northline",
  "NorthLine",
  "northIine",
  "north",
  "north line",
  "north  line",
  " northline",
  "northline ",
  "northline,north",
  "Ωmega",
  "ωMEGA",
  "straße",
  "STRASSE",
  "İpek",
  "ipek",
  "caf\u{e9}",
  "cafe\u{301}",
  "line",
  "*",
]

test "a name in TENANTS lets in the account that it would log in to, and no other" with scenarios {
  with_tenants("nobody", () => {
    var accounts = List<(Text, TestClient)>()
    for at, name in spellings[..spellings.size - 2] {
      reply = try_join(name)
      if reply.status() != 200 { continue }
      accounts.push((reply.text_at("id"), as_user("account{at}").with_login(reply)))
    }

    expect accounts.size >= 10
    for spelling in spellings {
      start(["TENANTS=nobody ,  {spelling} ,"])
      logins = spelling.split(',').map(name => try_login(name.trim()))
      listed = logins.filter(login => login.status() == 200).map(login => login.text_at("id"))
      for (id, client) in accounts { expect can_add_circuit(client) == listed.has(id) }
    }
  })
}

// Sign-up refuses an email address as a name, but an older store may have one.
fn add_old_account() {
  with saved_state.Store = saved_state_disk.open(database),
      settings.Given = settings.give(Tenants { names: none }) {
    password = members.hash_password("a long one", database)
    database.change(rules.no_caller(), (_, tx) => {
      _ = members.add_account(edit tx, "noc@north.example", password, database)
    })
  }
}

fn main_with_old_account() -> u8 {
  add_old_account() catch _ { return 1 }
  main.main()
}

test "the operator can name an account whose name is an email address" with scenarios {
  scenarios.run(main_with_old_account, settings: ["TENANTS=NOC@north.example"], () => {
    expect can_add_circuit(as_user("north").with_login(try_login("noc@north.example")))
  })
}
