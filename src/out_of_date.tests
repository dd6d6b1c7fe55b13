// Whatever shows a report's figures or labels has to say when they're out of date.
import server/scenarios { Reply, TestClient, set_disk_fault }
import ./scenes {
  add_circuit, batch_json, declare_window, moment, reading_json, report, set_rule, sign_up, upload,
  with_server,
}

// Adds a circuit whose June begins with three hours of 50% loss. Returns its path once June is
// computed. From then on the disk is slow, so each recomputation takes 2 s.
fn add_lossy_june(tenant: TestClient) -> Text {
  circuit = add_circuit(tenant, run_length: 2)
  _ = upload(tenant, circuit, "2026-06-01T00:00:00Z", "xxx", sent: 10, lost: 5)
  _ = report(tenant, circuit, "2026-06")
  set_disk_fault(:slow(2s))
  circuit
}

fn raise_threshold(tenant: TestClient, circuit: Str) { set_rule(tenant, circuit, "0.9", 2) }

// June's report, periods, intervals and export all have to say this. `label` is the first hour's.
fn expect_june(client: TestClient, circuit: Str, label: Str, is_current: Bool, computed_at: Str) {
  june = "{circuit}/reports/2026-06"
  lines = client.get("{june}/intervals.csv").body.lines().map(line => "{line}")
  expect lines[0] == "start,label,reason,sent,lost,is_current"
  expect lines[1] == "2026-06-01T00:00:00Z,{label},10,5,{is_current}"
  expect lines.size == 1 + 720 and lines[1..].all(line => line.ends_with(",{is_current}"))

  for kind in ["periods", "intervals"] {
    page = client.get("{june}/{kind}")
    expect "{page.text_at("{kind}.0.label")},{page.text_at("{kind}.0.reason")}" == label
  }

  for page in ["", "/periods", "/intervals"] {
    reply = client.get("{june}{page}")
    expect reply.json_at("is_current") == "{is_current}"
    expect reply.text_at("computed_at") == computed_at
  }
}

test "labels say that they're out of date from a new rule until their month is recomputed"
    with scenarios {
  with_server(() => {
    ann = sign_up("ann")
    circuit = add_lossy_june(ann)
    first = report(ann, circuit, "2026-06").text_at("computed_at")
    expect_june(ann, circuit, "unavailable,lossy", is_current: true, computed_at: first)

    raise_threshold(ann, circuit)
    expect_june(ann, circuit, "unavailable,lossy", is_current: false, computed_at: first)

    second = report(ann, circuit, "2026-06").text_at("computed_at")
    expect second != first
    expect_june(ann, circuit, "available,clean", is_current: true, computed_at: second)
  })
}

test "a month that waits for its first report is exported, and later labels aren't current"
    with scenarios {
  with_server(() => {
    ann = sign_up("ann")
    circuit = add_lossy_june(ann)
    raise_threshold(ann, circuit)
    computed_at = report(ann, circuit, "2026-06").text_at("computed_at")

    _ = upload(ann, circuit, "2026-04-10T00:00:00Z", ".")
    expect ann.get("{circuit}/reports.csv").body.lines()[1..] == [
      "2026-04,,,,,,,,,,,false,,,,,,",
      "2026-06,100.000000,3,0,717,0,717,3600,0.900000,2,false,false,{computed_at},,,,,",
    ]
    for page in ["periods", "intervals", "intervals.csv"] {
      expect ann.get("{circuit}/reports/2026-04/{page}").status() == 409
    }

    expect_june(ann, circuit, "available,clean", is_current: false, computed_at: computed_at)

    _ = report(ann, circuit, "2026-04")
    expect_june(ann, circuit, "available,clean", is_current: true, computed_at: computed_at)
  })
}

// Returns the reason and frames of June's second and third days.
fn early_june(page: Reply) -> List<Text> {
  [1, 2].map(day => {
    ["reason", "sent", "lost"].map(field => page.json_at("intervals.{day}.{field}")).join(" ")
  })
}

test "out-of-date labels leave out a later batch, under a window too" with scenarios {
  with_server(() => {
    ann = sign_up("ann")
    circuit = add_circuit(ann, interval_seconds: 86_400, run_length: 2)
    june = moment("2026-06-01T00:00:00Z")
    history = List.filled_by(10_000, day => reading_json(june - 24h * day, 10, 0))
    _ = ann.post("{circuit}/samples", batch_json(history))
    _ = declare_window(ann, circuit, "2026-06-03T00:00:00Z", "2026-06-04T00:00:00Z")
    computed_at = report(ann, circuit, "2026-06").text_at("computed_at")

    set_disk_fault(:slow(2s))
    set_rule(ann, circuit, "0.1", 2)
    late = [1, 2].map(day => reading_json(june + 24h * day, 7, 7))
    expect ann.post("{circuit}/samples", batch_json(late)).int_at("added") == 2
    path = "{circuit}/reports/2026-06/intervals"
    expect ann.get(path).text_at("computed_at") == computed_at
    expect early_june(ann.get(path)) == [`"no_sample" null null`, `"maintenance" null null`]

    set_disk_fault(:ok)
    _ = report(ann, circuit, "2026-06")
    expect early_june(ann.get(path)) == [`"lossy" 7 7`, `"maintenance" 7 7`]
  })
}

// This finds a new route by itself.
test "any page that a recomputation is going to change says that it isn't current" with scenarios {
  with_server(() => {
    ann = sign_up("ann")
    circuit = add_lossy_june(ann)
    expect ann.post("{circuit}/reports/2026-06/statements", "").status() == 201
    paths = scenarios.served_routes().filter_map(((method, pattern)) => {
      if method != "GET" or pattern.ends_with("/events") { return none }  // A stream has no end.
      pattern
        .replace("/circuits/:id", circuit)
        .replace(":month", "2026-06")
        .replace(":version", "1")
    })

    raise_threshold(ann, circuit)
    waiting = paths.map(path => ann.get(path).body)
    _ = report(ann, circuit, "2026-06")
    var changed = 0
    for at, path in paths {
      if ann.get(path).body == waiting[at] { continue }
      changed += 1
      expect says_out_of_date(waiting[at])
    }

    expect changed >= 6  // Otherwise this test has stopped trying what it's for.
  })
}

fn says_out_of_date(body: Str) -> Bool {
  if body.starts_with("\{") { return body.contains(`"is_current":false`) }
  rows = body.lines()
  column = rows[0].split(',').list().find("is_current") else return false
  rows[1..].all(row => row.split(',').get(column) == "false")
}
