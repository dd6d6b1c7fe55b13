import json
import tasks
import server/scenarios { TestClient, becomes_true, power_loss, set_disk_fault, start, wait }
import ../june {
  add_june, add_june_without_terms, excuse_hours, issue_june, outcome, send_hours, tenth,
}
import ../scenes {
  add_circuit, add_collector, example_terms, moment, put_terms, refusal, report, set_clock, sign_up,
  upload, with_server,
}

test "a statement has its report's fields, and keeps them when the report changes" with scenarios {
  with_server(() => {
    ann = sign_up("ann")
    circuit = add_june(ann, "xxxx")
    path = "{circuit}/reports/2026-06/statements"
    expect ann.get(path).body == `{"statements":[]}`

    reported = report(ann, circuit, "2026-06")
    first = ann.post(path, "")
    expect first.status() == 201 and outcome(first) == "99.444444 missed 10"
    expect first.int_at("version") == 1 and first.text_at("note") == ""
    expect first.is_time_near("issued_at", 0s)
    expect first.json_at("credits")
      == `[{"below":99.500000,"percent":10.000000},{"below":99.000000,"percent":25.000000}]`
    for field in json.parse(reported.body).root().entries() {
      if field.name is "is_current" | "statement_version" | "statement_stands" {
        expect not first.contains(field.name)
      } else {
        expect first.json_at(field.name) == reported.json_at(field.name)
      }
    }

    excuse_hours(ann, circuit, 4)
    _ = ann.delete("{circuit}/terms/2026-01")
    second = issue_june(ann, circuit, "Agreed works")
    expect second.int_at("version") == 2 and second.text_at("note") == "Agreed works"
    expect outcome(second) == "100 null null"
    expect ann.get("{path}/1").body == first.body and ann.get("{path}/2").body == second.body
    expect ann.get(path).body == "\{\"statements\":[{first.body},{second.body}]}"
    for version in ["0", "3", "-1", "latest"] { expect ann.get("{path}/{version}").status() == 404 }
  })
}

test "a month can be issued without terms, and each has its own versions" with scenarios {
  with_server(() => {
    ann = sign_up("ann")
    circuit = add_june_without_terms(ann, "")
    send_hours(ann, circuit, "2026-05-01T00:00:00Z", ".")
    june = issue_june(ann, circuit)
    expect outcome(june) == "100 null null"
    expect june.json_at("credits") == "null" and june.json_at("promised_percent") == "null"
    expect ann.post("{circuit}/reports/2026-05/statements", `{"note":null}`).int_at("version") == 1
  })
}

test "a note has at most 500 characters" with scenarios {
  with_server(() => {
    ann = sign_up("ann")
    circuit = add_june(ann, "")
    expect issue_june(ann, circuit, "é".repeat(501)).status() == 400
    expect issue_june(ann, circuit, "é".repeat(500)).int_at("version") == 1
  })
}

test "a month that never had a sample lists no statements, and a long note is refused first"
    with scenarios {
  with_server(() => {
    ann = sign_up("ann")
    circuit = add_circuit(ann)
    expect issue_june(ann, circuit, "é".repeat(501)).status() == 400
    expect refusal(issue_june(ann, circuit, "é".repeat(500))) == "404 no_samples"
    listed = ann.get("{circuit}/reports/2026-06/statements")
    expect listed.status() == 200 and listed.body == `{"statements":[]}`
  })
}

// Keeps the tenant's earlier circuits from being recomputed for several seconds. A slow disk isn't
// enough, since a write would wait behind the job's. So this adds circuits whose turns come first.
fn hold_up_jobs(tenant: TestClient) {
  others = List.filled_by(12, _ => add_circuit(tenant))
  set_disk_fault(:slow(1s))
  _ = tasks.map(others, other => upload(tenant, other, "2026-01-01T00:00:00Z", ".").status())
}

test "a month is issued only if it has samples, has ended and has a current report" with scenarios {
  with_server(() => {
    set_clock(moment("2026-06-30T23:58:00Z"))
    ann = sign_up("ann")
    circuit = add_june(ann, "")
    (april, june) = ("{circuit}/reports/2026-04", "{circuit}/reports/2026-06")
    set_clock(moment("2026-06-30T23:59:59Z"))
    expect refusal(ann.post("{june}/statements", `{}`)) == "409 month_open"
    for month in ["2026-05", "2026-07", "9999-12"] {
      expect refusal(ann.post("{circuit}/reports/{month}/statements", "")) == "404 no_samples"
    }

    set_clock(moment("2026-07-01T00:00:00Z"))
    issued = ann.post("{june}/statements", "")
    expect issued.status() == 201

    hold_up_jobs(ann)
    send_hours(ann, circuit, "2026-04-10T00:00:00Z", ".")
    expect ann.get("{june}/statements/1").body == issued.body
    expect ann.get(june).json_at("statement_stands") == "null"
    expect ann.get(june).int_at("statement_version") == 1
    expect ann.get("{circuit}/reports.csv").body.lines()[1] == "2026-04,,,,,,,,,,,false,,,,,,"
    for month in [april, june] {
      expect refusal(ann.post("{month}/statements", "")) == "409 not_ready"
    }
  })
}

test "a month that's open says so, even before its first report" with scenarios {
  with_server(() => {
    ann = sign_up("ann")
    circuit = add_june(ann, "")
    hold_up_jobs(ann)
    send_hours(ann, circuit, "2027-03-01T00:00:00Z", ".")
    expect refusal(ann.get("{circuit}/reports/2027-03")) == "409 not_ready"
    expect refusal(ann.post("{circuit}/reports/2027-03/statements", "")) == "409 month_open"
  })
}

test "a viewer hears of terms and statements and reads them, and nobody else does" with scenarios {
  with_server(() => {
    (ann, eve, bo) = (sign_up("ann"), sign_up("eve"), sign_up("bo"))
    (circuit, (collector, _)) = (add_june_without_terms(ann, "xxxx"), add_collector(ann))
    _ = ann.put("{circuit}/viewers/eve", "")
    page = eve.stream("{circuit}/events")
    expect page.read_for(2s).size == 1
    put_terms(ann, circuit, "2026-01", example_terms)
    expect page.next(2s).contains("changed")
    _ = issue_june(ann, circuit)
    expect page.next(2s).contains("changed")

    statements = "{circuit}/reports/2026-06/statements"
    paths = ["", "/1", "/1/periods", "/1/intervals.csv"].map(rest => "{statements}{rest}")
      + ["{circuit}/terms"]
    for path in paths { expect eve.get(path).status() == 200 }
    before = paths.map(path => eve.get(path).body)
    power_loss()
    start([])
    expect paths.map(path => eve.get(path).body) == before

    for (client, status) in [(eve, 404), (bo, 404), (collector, 401)] {
      expect client.put("{circuit}/terms/2026-01", example_terms).status() == status
      expect client.delete("{circuit}/terms/2026-01").status() == status
      expect client.post(statements, "").status() == status
    }

    _ = ann.delete("{circuit}/viewers/eve")
    for (client, status) in [(eve, 404), (bo, 404), (collector, 401)] {
      for path in paths { expect client.get(path).status() == status }
    }
  })
}

test "whatever fails, a month that several ask for at once is issued once" with scenarios {
  set_time_limit(5m)
  with_server(() => {
    ann = sign_up("ann")
    circuit = add_june(ann, "xxxx")
    path = "{circuit}/reports/2026-06/statements"
    replies = simulate(() => tasks.map([1, 2, 3], n => ann.post(path, "\{\"note\":\"{n}\"}")))
    issued = (replies + [ann.post(path, "")]).filter(reply => reply.end is :status(201))
    expect issued.size <= 1 and issued.all(reply => reply.body == ann.get("{path}/1").body)
    expect ann.get(path).int_at("statements.size") == 1
    expect ann.get("{path}/1/intervals.csv").body.count(",unavailable,") == 4
    expect refusal(ann.post(path, "")) == "409 unchanged"
  })
}

test "those who upload and issue at once each find their sample in a statement" with scenarios {
  with_server(() => {
    ann = sign_up("ann")
    circuit = add_june(ann, "???")
    june = "{circuit}/reports/2026-06"
    excuse_hours(ann, circuit, 1)
    simulate(only: [], () => tasks.each_index(3, hour => {
      wait(20ms * hour)
      from = "{moment(tenth) + 1h * hour}"
      send_hours(ann, circuit, from, "x")
      expect becomes_true(1m, () => {
        reply = ann.post("{june}/statements", `{"note":"Late"}`)
        reply.status() == 201 or refusal(reply) == "409 unchanged"
      })

      latest = "{june}/statements/{ann.get(june).int_at("statement_version")}"
      sheet = ann.get("{latest}/intervals.csv").body
      expect sheet.lines()[1 + 9 * 24 + hour].ends_with(",10,10")
      expect ann.get(latest).int_at("unavailable") == sheet.count(",unavailable,")
    }))

    expect report(ann, circuit, "2026-06").json_at("statement_stands") == "true"
  })
}
