import json
import tasks
import server/scenarios { TestClient, set_disk_fault }
import ./june { add_june, add_june_without_terms, excuse_hours, issue_june, outcome, send_hours }
import ./scenes { add_circuit, moment, refusal, report, set_clock, sign_up, upload, with_server }

test "a statement has its report's fields, and keeps them when the report changes" with scenarios {
  with_server(() => {
    ann = sign_up("ann")
    circuit = add_june(ann, "xxxx")
    path = "{circuit}/reports/2026-06/statements"
    expect ann.get(path).body == `{"statements":[]}`

    reported = report(ann, circuit, "2026-06")
    first = ann.post(path, "")
    expect first.status() == 201 and outcome(first) == "99.444444 missed 10"
    expect first.int_at("version") == 1 and first.text_at("note") == ""
    expect first.is_time_near("issued_at", 0s)
    expect first.json_at("credits")
      == `[{"below":99.500000,"percent":10.000000},{"below":99.000000,"percent":25.000000}]`
    for field in json.parse(reported.body).root().entries() {
      if field.name is "is_current" | "statement_version" | "statement_stands" {
        expect not first.contains(field.name)
      } else {
        expect first.json_at(field.name) == reported.json_at(field.name)
      }
    }

    excuse_hours(ann, circuit, 4)
    _ = ann.delete("{circuit}/terms/2026-01")
    second = issue_june(ann, circuit, "Agreed works")
    expect second.int_at("version") == 2 and second.text_at("note") == "Agreed works"
    expect outcome(second) == "100 null null"
    expect ann.get("{path}/1").body == first.body and ann.get("{path}/2").body == second.body
    expect ann.get(path).body == "\{\"statements\":[{first.body},{second.body}]}"
    for version in ["0", "3", "-1", "latest"] { expect ann.get("{path}/{version}").status() == 404 }
  })
}

test "a month can be issued without terms, and each has its own versions" with scenarios {
  with_server(() => {
    ann = sign_up("ann")
    circuit = add_june_without_terms(ann, "")
    send_hours(ann, circuit, "2026-05-01T00:00:00Z", ".")
    june = issue_june(ann, circuit)
    expect outcome(june) == "100 null null"
    expect june.json_at("credits") == "null" and june.json_at("promised_percent") == "null"
    expect ann.post("{circuit}/reports/2026-05/statements", `{"note":null}`).int_at("version") == 1
  })
}

test "a note has at most 500 characters" with scenarios {
  with_server(() => {
    ann = sign_up("ann")
    circuit = add_june(ann, "")
    expect issue_june(ann, circuit, "é".repeat(501)).status() == 400
    expect issue_june(ann, circuit, "é".repeat(500)).int_at("version") == 1
  })
}

// Keeps the tenant's earlier circuits from being recomputed for several seconds. A slow disk isn't
// enough, since a write would wait behind the job's. So this adds circuits whose turns come first.
fn hold_up_jobs(tenant: TestClient) {
  others = List.filled_by(12, _ => add_circuit(tenant))
  set_disk_fault(:slow(1s))
  _ = tasks.map(others, other => upload(tenant, other, "2026-01-01T00:00:00Z", ".").status())
}

test "a month is issued only if it has samples, has ended and has a current report" with scenarios {
  with_server(() => {
    set_clock(moment("2026-06-30T23:58:00Z"))
    ann = sign_up("ann")
    circuit = add_june(ann, "")
    (april, june) = ("{circuit}/reports/2026-04", "{circuit}/reports/2026-06")
    set_clock(moment("2026-06-30T23:59:59Z"))
    expect refusal(ann.post("{june}/statements", `{}`)) == "409 month_open"
    for month in ["2026-05", "2026-07", "9999-12"] {
      expect refusal(ann.post("{circuit}/reports/{month}/statements", "")) == "404 no_samples"
    }

    set_clock(moment("2026-07-01T00:00:00Z"))
    issued = ann.post("{june}/statements", "")
    expect issued.status() == 201

    hold_up_jobs(ann)
    send_hours(ann, circuit, "2026-04-10T00:00:00Z", ".")
    expect ann.get("{june}/statements/1").body == issued.body
    expect ann.get(june).json_at("statement_stands") == "null"
    expect ann.get(june).int_at("statement_version") == 1
    expect ann.get("{circuit}/reports.csv").body.lines()[1] == "2026-04,,,,,,,,,,,false,,,,,,"
    for month in [april, june] {
      expect refusal(ann.post("{month}/statements", "")) == "409 not_ready"
    }
  })
}

test "a month that's open says so, even before its first report" with scenarios {
  with_server(() => {
    ann = sign_up("ann")
    circuit = add_june(ann, "")
    hold_up_jobs(ann)
    send_hours(ann, circuit, "2027-03-01T00:00:00Z", ".")
    expect refusal(ann.get("{circuit}/reports/2027-03")) == "409 not_ready"
    expect refusal(ann.post("{circuit}/reports/2027-03/statements", "")) == "409 month_open"
  })
}
