// Tests that find every route by themselves. If one can't make a request work, send that route one
// in `set_up_customer`.
import server/access_test { Customer }
import server/request_search
import server/scenarios { anonymous, as_user }
import ./scenes {
  add_circuit, add_collector, declare_window, example_terms, put_terms, renew_session, report,
  sign_up, upload, with_server, withdraw,
}

fn set_up_customer(name: Str) -> Customer {
  tenant = renew_session(sign_up(name))
  spare = as_user(name)
    .with_login(anonymous().post("/login", "name={name}&password={name}+password", :form))
  circuit = add_circuit(tenant)
  (collector, _) = add_collector(tenant)
  _ = upload(collector, circuit, "2027-02-01T00:00:00Z", "..xxx...")
  _ = declare_window(tenant, circuit, "2027-02-01T00:00:00Z", "2027-02-01T01:00:00Z")
  _ = withdraw(tenant, circuit, "2027-02-01T07:00:00Z", "2027-02-01T08:00:00Z")
  put_terms(tenant, circuit, "2027-02", example_terms)
  engineer = sign_up("{name}_engineer")
  former_engineer = sign_up("{name}_former")
  for viewer in [engineer, former_engineer] {
    _ = tenant.put("{circuit}/viewers/{viewer.name}", "")
  }

  _ = report(tenant, circuit, "2027-02")
  _ = tenant.post("{circuit}/reports/2027-02/statements", "\{\"note\":\"by {name}\"}")
  Customer {
    people: [tenant, engineer, collector],
    leavers: [
      (spare, spare.new_request("POST", "/logout", "")),
      (
        former_engineer,
        tenant.new_request("DELETE", "{circuit}/viewers/{former_engineer.name}", ""),
      ),
    ],
    refused: [(collector, "/* except /circuits/:id/samples /join /login /healthz")],
  }
}

test "each route keeps tenants apart" with scenarios {
  set_time_limit(5m)

  // An engineer may be a customer of several carriers, so any tenant may share with any account.
  access_test.run(with_server, set_up_customer, [
    :shared_input("PUT DELETE /circuits/:id/viewers/:name", "name"),
  ])
}

test "no sequence of requests breaks a rule" (seed: request_search.Seed) with scenarios {
  request_search.run(with_server, seed, set_up_customer)
}
