import server/scenarios
import ../june { add_june, excuse_hours, issue_june, send_hours, tenth }
import ../scenes { add_circuit, report, sign_up, upload, with_server }

test "a statement keeps its periods when a window changes the report's" with scenarios {
  with_server(() => {
    ann = sign_up("ann")
    circuit = add_june(ann, "xxxx")
    june = "{circuit}/reports/2026-06"
    _ = issue_june(ann, circuit)
    excuse_hours(ann, circuit, 4)
    _ = issue_june(ann, circuit, "Agreed works")

    expect ann.get("{june}/statements/1/periods?label=unavailable").body
      == `{"periods":[{"start":"2026-06-10T00:00:00Z","end":"2026-06-10T04:00:00Z",`
        + `"intervals":4,"label":"unavailable","reason":"lossy"}],"next":null}`
    for query in ["", "?label=unavailable", "?limit=1", "?from={tenth}&limit=1"] {
      issued = ann.get("{june}/statements/2/periods{query}")
      reported = ann.get("{june}/periods{query}")
      for field in ["periods", "next"] { expect issued.json_at(field) == reported.json_at(field) }
    }

    expect ann.get("{june}/statements/1/periods?label=broken").status() == 400
    for page in ["periods", "intervals.csv"] {
      expect ann.get("{june}/statements/3/{page}").status() == 404
    }
  })
}

test "a sample that comes late under a window isn't in the statement's export" with scenarios {
  with_server(() => {
    ann = sign_up("ann")
    circuit = add_june(ann, "?x?")
    june = "{circuit}/reports/2026-06"
    excuse_hours(ann, circuit, 2)
    _ = issue_june(ann, circuit)
    issued = ann.get("{june}/statements/1/intervals.csv")
    expect issued.header("content-type") == ann.get("{june}/intervals.csv").header("content-type")
    expect issued.body.starts_with("\u{feff}start,label,reason,sent,lost\r\n")
    lines = issued.body.lines()
    expect lines.size == 1 + 720
    expect lines[1 + 9 * 24..].first_items(4) == [
      "2026-06-10T00:00:00Z,excluded,maintenance,,",
      "2026-06-10T01:00:00Z,excluded,maintenance,10,10",
      "2026-06-10T02:00:00Z,excluded,no_sample,,",
      "2026-06-10T03:00:00Z,available,clean,10,0",
    ]

    send_hours(ann, circuit, tenth, "xxx")
    _ = report(ann, circuit, "2026-06")
    expect ann.get("{june}/intervals.csv").contains("{tenth},excluded,maintenance,10,10,true")
    expect ann.get("{june}/statements/1/intervals.csv").body == issued.body
  })
}

test "a statement's export has the report's rows, however many batches they take" with scenarios {
  with_server(() => {
    ann = sign_up("ann")
    circuit = add_circuit(ann, interval_seconds: 300, run_length: 2)
    june = "{circuit}/reports/2026-06"

    // These straddle the end of the first batch.
    _ = upload(ann, circuit, "2026-06-15T05:10:00Z", "x?x.?.", step: 5m)
    _ = issue_june(ann, circuit)
    reported = ann.get("{june}/intervals.csv").body
    expect ann.get("{june}/statements/1/intervals.csv").body
      == reported.replace(",is_current\r\n", "\r\n").replace(",true\r\n", "\r\n")
  })
}
