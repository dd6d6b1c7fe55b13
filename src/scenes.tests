// Steps that the scenario tests share. They run the real server on a simulated network, disk and
// clock, which starts at 2027-03-01 09:00 UTC.
import server/scenarios { TestClient, anonymous, as_user }
import ./main

pub fn with_server(scenario: fn()) { scenarios.run(main.main, scenario) }

pub fn sign_up(name: Str) -> TestClient {
  as_user(name).with_login(anonymous().post("/join", "name={name}&password={name}+password", :form))
}

pub fn circuit_json(name: Str, interval_seconds: Int, threshold: Str, run_length: Int) -> Text {
  rule = "\{\"loss_threshold\":{threshold},\"run_length\":{run_length}}"
  "\{\"name\":\"{name}\",\"interval_seconds\":{interval_seconds},\"rule\":{rule}}"
}

// Adds a circuit with hourly intervals, where three in a row that lose over 10% are an outage.
// Returns its path.
pub fn add_circuit(tenant: TestClient) -> Text {
  reply = tenant.post("/circuits", circuit_json("{tenant.name} to Leeds", 3600, "0.1", 3))
  "/circuits/{reply.text_at("id")}"
}
