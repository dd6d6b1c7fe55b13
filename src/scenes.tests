// Steps that the scenario tests share. They run the real server on a simulated network, disk and
// clock, which starts at 2027-03-01 09:00 UTC.
import json
import time
import server/scenarios { Reply, TestClient, anonymous, as_user, checkpoint, move_clock }
import ./main

pub fn with_server(scenario: fn()) { scenarios.run(main.main, scenario) }

pub fn sign_up(name: Str) -> TestClient {
  as_user(name).with_login(anonymous().post("/join", "name={name}&password={name}+password", :form))
}

pub fn try_join(name: Str, password: Str = "a long one") -> Reply {
  post_credentials("/join", name, password)
}

pub fn try_login(name: Str, password: Str = "a long one") -> Reply {
  post_credentials("/login", name, password)
}

fn post_credentials(path: Str, name: Str, password: Str) -> Reply {
  anonymous().post(path, json.object().put("name", name).put("password", password).finish())
}

// Changes the password to what it already is, so that a test which copies requests has one to copy.
pub fn renew_session(client: TestClient) -> TestClient {
  form = "password={client.name}+password&new_password={client.name}+password"
  as_user(client.name).with_login(client.post("/password", form, :form))
}

fn rule_json(threshold: Str, run_length: Int) -> Text {
  "\{\"loss_threshold\":{threshold},\"run_length\":{run_length}}"
}

pub fn circuit_json(name: Str, interval_seconds: Int, threshold: Str, run_length: Int) -> Text {
  rule = rule_json(threshold, run_length)
  "\{\"name\":\"{name}\",\"interval_seconds\":{interval_seconds},\"rule\":{rule}}"
}

// Adds a circuit whose intervals are lossy if they lose over 10%, and returns its path.
pub fn add_circuit(tenant: TestClient, interval_seconds: Int = 3600, run_length: Int = 3) -> Text {
  body = circuit_json("{tenant.name} to Leeds", interval_seconds, "0.1", run_length)
  "/circuits/{tenant.post("/circuits", body).text_at("id")}"
}

pub fn put_rule(client: TestClient, circuit: Str, threshold: Str, run_length: Int) -> Reply {
  client.put("{circuit}/rule", rule_json(threshold, run_length))
}

pub fn set_rule(tenant: TestClient, circuit: Str, threshold: Str, run_length: Int) {
  expect put_rule(tenant, circuit, threshold, run_length).status() == 200
}

pub fn moment(text: Str) -> Moment { time.parse(text) else panic("that's a time") }

pub fn set_clock(to: Moment) { move_clock(to - Moment.from_ms(checkpoint().at)) }

// Returns a reply's status and error code, as in "409 not_ready".
pub fn refusal(reply: Reply) -> Text { "{reply.status()} {reply.text_at("error")}" }

pub fn reading_json(start: Moment, sent: Int, lost: Int) -> Text {
  "\{\"start\":\"{start}\",\"sent\":{sent},\"lost\":{lost}}"
}

pub fn batch_json(readings: [Text]) -> Text { "\{\"samples\":[{readings.join(",")}]}" }

// Uploads a picture with a mark for each interval. Of the `sent` frames, . loses none and x loses
// `lost`. A ? is left out.
pub fn upload(
  client: TestClient,
  circuit: Str,
  from: Str,
  picture: Str,
  step: Duration = 1h,
  sent: Int = 100,
  lost: Int = 60,
) -> Reply {
  var readings = List<Text>()
  for at, mark in picture.bytes {
    if mark == '?' { continue }
    readings.push(reading_json(moment(from) + step * at, sent, if mark == 'x' { lost } else { 0 }))
  }

  client.post("{circuit}/samples", batch_json(readings))
}

// Returns a client that has a new key, and that key's path.
pub fn add_collector(tenant: TestClient) -> (TestClient, Text) {
  reply = tenant.post("/keys", "label={tenant.name}+probe&password={tenant.name}+password", :form)
  collector =
    as_user("{tenant.name} collector").with_header("authorization", "Bearer {reply.text_at("key")}")
  (collector, "/keys/{reply.text_at("id")}")
}

pub fn is_caught_up(client: TestClient, circuit: Str) -> Bool {
  client.get("{circuit}/reports").int_at("pending_months.size") == 0
}

// Returns a month's report, once the background has caught up.
pub fn report(client: TestClient, circuit: Str, month: Str) -> Reply {
  expect scenarios.becomes_true(1m, () => is_caught_up(client, circuit))
  client.get("{circuit}/reports/{month}")
}

pub fn declare_window(tenant: TestClient, circuit: Str, start: Str, end: Str) -> Reply {
  window = json.object().put("start", start).put("end", end).put("note", "by {tenant.name}")
  tenant.post("{circuit}/maintenance", window.finish())
}

pub fn withdraw(
  client: TestClient,
  circuit: Str,
  start: Str,
  end: Str,
  note: Str? = none,
) -> Reply {
  body = json.object().put("start", start).put("end", end).put("note", note else "by {client.name}")
  client.post("{circuit}/withdrawals", body.finish())
}

// Each credit is its `below` and its `percent`.
pub fn terms_json(promised_percent: Str, credits: [(Text, Text)]) -> Text {
  listed = credits.map(((below, percent)) => "\{\"below\":{below},\"percent\":{percent}}")
  "\{\"promised_percent\":{promised_percent},\"credits\":[{listed.join(",")}]}"
}

pub const example_terms = terms_json("99.5", [("99.5", "10"), ("99", "25")])

pub fn put_terms(tenant: TestClient, circuit: Str, month: Str, terms: Str) {
  expect tenant.put("{circuit}/terms/{month}", terms).status() == 200
}
