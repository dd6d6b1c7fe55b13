// The month that the tests of verdicts and statements share, which is June 2026. Its circuit has
// hourly intervals, where two in a row that lose over 10% are an outage.
import json
import server/scenarios { Reply, TestClient }
import ./scenes {
  add_circuit, declare_window, example_terms, moment, put_terms, report, upload, withdraw,
}

// Uploads ten frames for each hour of a picture: . loses none, x loses all and ? is left out.
pub fn post_hours(tenant: TestClient, circuit: Str, from: Str, picture: Str) -> Reply {
  upload(tenant, circuit, from, picture, sent: 10, lost: 10)
}

pub fn send_hours(tenant: TestClient, circuit: Str, from: Str, picture: Str) {
  expect post_hours(tenant, circuit, from, picture).status() == 200
}

pub const tenth = "2026-06-10T00:00:00Z"

// Adds a circuit whose June is clean, but for a picture that starts on the 10th. Returns its path
// once June is computed.
pub fn add_june_without_terms(tenant: TestClient, picture: Str) -> Text {
  circuit = add_circuit(tenant, run_length: 2)
  whole_month = "{".".repeat(9 * 24)}{picture}".pad_end(720, '.')
  send_hours(tenant, circuit, "2026-06-01T00:00:00Z", whole_month)
  _ = report(tenant, circuit, "2026-06")
  circuit
}

pub fn add_june(tenant: TestClient, picture: Str) -> Text {
  circuit = add_june_without_terms(tenant, picture)
  put_terms(tenant, circuit, "2026-01", example_terms)
  circuit
}

// Declares a window over the first hours of the 10th.
pub fn excuse_hours(tenant: TestClient, circuit: Str, hours: Int) {
  expect declare_window(tenant, circuit, tenth, "{moment(tenth) + 1h * hours}").status() == 201
}

// Withdraws the samples of the first hours of the 10th.
pub fn withdraw_hours(tenant: TestClient, circuit: Str, hours: Int) {
  expect withdraw(tenant, circuit, tenth, "{moment(tenth) + 1h * hours}").status() == 201
}

// Asks for a statement, once the background has caught up.
pub fn issue_june(tenant: TestClient, circuit: Str, note: Str? = none) -> Reply {
  _ = report(tenant, circuit, "2026-06")
  body = json.object().opt_text("note", note).finish()
  tenant.post("{circuit}/reports/2026-06/statements", body)
}

// Returns the availability, verdict and credit of a report or a statement.
pub fn outcome(reply: Reply) -> Text {
  ["availability_percent", "verdict", "credit_percent"]
    .map(field => reply.json_at(field).replace(`"`, "").replace(".000000", ""))
    .join(" ")
}

pub fn june_outcome(client: TestClient, circuit: Str) -> Text {
  outcome(report(client, circuit, "2026-06"))
}

pub fn june_row(client: TestClient, circuit: Str) -> Text {
  sheet = client.get("{circuit}/reports.csv").body
  sheet.lines().first_where(row => row.starts_with("2026-06,")) else panic("June has samples")
}
