// Each test has outsiders try the routes with a secret and without it, and they have to be sent the
// same both times.
import settings
import server/saved_state
import server/saved_state_disk
import server/scenarios { TestClient, anonymous }
import server/two_worlds
import ./main
import ./scenes {
  add_circuit, add_collector, circuit_json, declare_window, example_terms, put_terms, renew_session,
  report, sign_up, upload, with_server, withdraw,
}
import ./state { database }

const february = "2027-02-01T00:00:00Z"

// With the longer routes too, two_worlds would send more requests than a test can hold. The last
// test covers those.
fn with_short_routes(scene: fn()) { scenarios.run(serve_short_routes, scene) }

fn serve_short_routes() -> u8 {
  {
    setup = main.read_setup()
    with saved_state.Store = saved_state_disk.open(database),
        settings.Given = settings.give(setup.quota),
        settings.Given = settings.give(setup.tenants) {
      main.serve(setup, main.add_short_routes)
    }
  } catch _ {
    return 1
  }

  0
}

// Adds a circuit that has terms, a withdrawal, a report and a statement, and returns its path.
fn add_reported_circuit(tenant: TestClient) -> Text {
  circuit = add_circuit(tenant)
  put_terms(tenant, circuit, "2027-02", example_terms)
  _ = upload(tenant, circuit, february, "....")
  _ = withdraw(tenant, circuit, "2027-02-01T03:00:00Z", "2027-02-01T04:00:00Z")
  _ = report(tenant, circuit, "2027-02")
  _ = tenant.post("{circuit}/reports/2027-02/statements", `{"note":"February"}`)
  circuit
}

// Returns another tenant and its collector, a viewer of another of Ann's circuits, and a stranger.
fn add_outsiders(ann: TestClient) -> List<TestClient> {
  (bo, eve) = (renew_session(sign_up("bo")), sign_up("eve"))
  _ = add_reported_circuit(bo)
  _ = ann.put("{add_reported_circuit(ann)}/viewers/eve", "")
  [bo, add_collector(bo).0, eve, anonymous()]
}

test "outsiders can't tell that a circuit exists" with scenarios {
  set_time_limit(5m)
  two_worlds.run(with_short_routes, worlds => {
    ann = sign_up("ann")
    outsiders = add_outsiders(ann)
    _ = worlds.secretly(
      ann,
      outsiders,
      () => ann.post("/circuits", circuit_json("secret", 60, "0.1", 3)),
    )
    worlds.also_get(["/circuits?limit=1"])
  })
}

test "outsiders can't tell that a circuit had an outage, maintenance, terms or a statement"
    with scenarios {
  set_time_limit(5m)
  two_worlds.run(with_short_routes, worlds => {
    ann = sign_up("ann")
    (circuit, outsiders) = (add_reported_circuit(ann), add_outsiders(ann))
    _ = worlds.secretly(ann, outsiders, () => {
      _ = upload(ann, circuit, "2027-01-31T21:00:00Z", "xxx")
      window = declare_window(ann, circuit, february, "2027-02-01T01:00:00Z")
      _ = withdraw(ann, circuit, "2027-02-01T02:00:00Z", "2027-02-01T03:00:00Z")
      put_terms(ann, circuit, "2027-01", example_terms)
      _ = report(ann, circuit, "2027-02")
      _ = ann.post("{circuit}/reports/2027-01/statements", "")
      window
    })

    for month in ["2027-01", "2027-02"] {
      pages = ["", "/periods", "/intervals", "/intervals.csv", "/statements"]
      worlds.also_get(pages.map(page => "{circuit}/reports/{month}{page}"))
    }
  })
}

test "a viewer can't tell who else a circuit is shared with" with scenarios {
  set_time_limit(5m)
  two_worlds.run(with_short_routes, worlds => {
    (ann, eve, _) = (sign_up("ann"), renew_session(sign_up("eve")), sign_up("bo"))
    circuit = add_reported_circuit(ann)
    _ = ann.put("{circuit}/viewers/eve", "")
    _ = worlds.secretly(ann, [eve], () => ann.put("{circuit}/viewers/bo", ""))

    // The test can't make up a request for a key, or for terms, by itself.
    _ = add_collector(eve)
    _ = add_reported_circuit(eve)
  })
}

test "outsiders can't tell whether a statement exists, or its month or circuit" with scenarios {
  with_server(() => {
    ann = sign_up("ann")
    (circuit, outsiders) = (add_reported_circuit(ann), add_outsiders(ann))
    var tried = 0
    for (method, pattern) in scenarios.served_routes() {
      if pattern.count(":") <= 2 { continue }
      tried += 1
      path = pattern
        .replace("/circuits/:id", circuit)
        .replace(":month", "2027-02")
        .replace(":version", "1")
      expect ann.call(method, path, "").status() == 200
      for outsider in outsiders {
        refused = outsider.call(method, path, "")
        expect refused.status() is 401 | 404
        for (real, made_up) in [
          (circuit, "/circuits/0"),
          ("2027-02", "2027-01"),
          ("statements/1", "statements/2"),
        ] {
          other = outsider.call(method, path.replace(real, made_up), "")
          expect other.status() == refused.status() and other.body == refused.body
        }
      }
    }

    expect tried >= 3  // Otherwise this test has stopped trying what it's for.
  })
}
