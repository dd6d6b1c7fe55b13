import server/scenarios { TestClient }
import ../june { add_june, issue_june }
import ../scenes { add_circuit, report, sign_up, upload, with_server }

// Returns the path of a report for February, which has an outage from 02:00 to 07:00 on the 1st.
fn february(tenant: TestClient) -> Text {
  circuit = add_circuit(tenant)
  _ = upload(tenant, circuit, "2027-02-01T00:00:00Z", "x.xxx.x...")
  _ = report(tenant, circuit, "2027-02")
  "{circuit}/reports/2027-02"
}

test "a report lists its unavailable periods, and why each was" with scenarios {
  with_server(() => {
    ann = sign_up("ann")
    path = "{february(ann)}/periods"
    expect ann.get(path).int_at("periods.size") == 7

    first = ann.get("{path}?label=unavailable&limit=2")
    expect first.json_at("periods.0")
      == `{"start":"2027-02-01T02:00:00Z","end":"2027-02-01T05:00:00Z",`
        + `"intervals":3,"label":"unavailable","reason":"lossy"}`
    expect first.text_at("periods.1.reason") == "awaiting_recovery"

    second = ann.get("{path}?label=unavailable&limit=2&from={first.text_at("next")}")
    expect second.int_at("periods.size") == 1 and second.json_at("next") == "null"
    expect second.text_at("periods.0.end") == "2027-02-01T07:00:00Z"
    expect ann.get("{path}?label=broken").status() == 400
  })
}

test "each interval is shown with the sample behind its label" with scenarios {
  with_server(() => {
    ann = sign_up("ann")
    path = "{february(ann)}/intervals"
    first = ann.get("{path}?limit=10")
    expect first.json_at("intervals.0")
      == `{"start":"2027-02-01T00:00:00Z","label":"available","reason":"brief_loss","sent":100,"lost":60}`
    expect ann.get("{path}?from={first.text_at("next")}").json_at("intervals.0")
      == `{"start":"2027-02-01T10:00:00Z","label":"excluded","reason":"no_sample","sent":null,"lost":null}`

    whole = ann.get("{path}?from=0000-01-01T00:00:00Z&limit=1000")
    expect whole.int_at("intervals.size") == 28 * 24 and whole.json_at("next") == "null"
    expect ann.get("{path}?from=9999-01-01T00:00:00Z").body
      == `{"intervals":[],"next":null,"is_current":true,"computed_at":`
        + "{first.json_at("computed_at")}}"
  })
}

test "a page begins with the period or the interval that `from` is in" with scenarios {
  with_server(() => {
    ann = sign_up("ann")
    circuit = add_june(ann, "xxxx")
    _ = issue_june(ann, circuit)
    (june, query) = ("{circuit}/reports/2026-06", "?limit=1&from=2026-06-10T02:30:00Z")
    for path in [june, "{june}/statements/1"] {
      page = ann.get("{path}/periods{query}")
      expect page.json_at("periods")
        == `[{"start":"2026-06-10T00:00:00Z","end":"2026-06-10T04:00:00Z",`
          + `"intervals":4,"label":"unavailable","reason":"lossy"}]`
      expect page.text_at("next") == "2026-06-10T04:00:00Z"
    }

    hour = ann.get("{june}/intervals{query}")
    expect hour.json_at("intervals")
      == `[{"start":"2026-06-10T02:00:00Z","label":"unavailable","reason":"lossy","sent":10,"lost":10}]`
    expect hour.text_at("next") == "2026-06-10T03:00:00Z"
    for kind in ["periods", "intervals"] {
      for limit in [0, 1001] {
        expect ann.get("{june}/{kind}?limit={limit}").status() == 400
      }
    }
  })
}
