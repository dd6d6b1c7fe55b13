import server/scenarios
import ../exports
import ../june { add_june, issue_june }
import ../scenes {
  add_circuit, declare_window, example_terms, put_terms, report, sign_up, upload, with_server,
}

test "a circuit's monthly figures are exported" with scenarios {
  with_server(() => {
    ann = sign_up("ann")
    circuit = add_circuit(ann)
    _ = upload(ann, circuit, "2027-01-31T21:00:00Z", ".xxx")
    _ = declare_window(ann, circuit, "2027-02-01T00:00:00Z", "2027-02-01T02:00:00Z")
    put_terms(ann, circuit, "2027-02", example_terms)
    computed =
      ["2027-01", "2027-02"].map(month => report(ann, circuit, month).text_at("computed_at"))
    sheet = ann.get("{circuit}/reports.csv")
    expect sheet.header("content-type") == sheets.content_type
    expect sheet.body.lines() == [
      "month,availability_percent,available,unavailable,excluded,maintenance,no_sample,"
        + "interval_seconds,loss_threshold,run_length,follows_outage,is_current,computed_at,"
        + "promised_percent,verdict,credit_percent,statement_version,statement_stands",
      "2027-01,33.333333,1,2,741,0,741,3600,0.100000,3,false,true,{computed[0]},,,,,",
      "2027-02,,0,0,672,2,670,3600,0.100000,3,true,true,{computed[1]},99.500000,unproven,0.000000,,",
    ]
  })
}

test "every interval of a month is exported once" with scenarios {
  with_server(() => {
    ann = sign_up("ann")
    circuit = add_circuit(ann, interval_seconds: 300, run_length: 2)

    // These straddle the end of the first batch.
    _ = upload(ann, circuit, "2027-02-15T05:10:00Z", "xx.?", step: 5m)
    _ = report(ann, circuit, "2027-02")
    sheet = ann.get("{circuit}/reports/2027-02/intervals.csv")
    expect sheet.header("content-type") == sheets.content_type
    lines = sheet.body.lines()
    expect lines.size == 1 + 28 * 24 * 12
    expect sheet.body.starts_with("\u{feff}start,label,reason,sent,lost,is_current\r\n")
    expect lines[exports.batch_size - 1..exports.batch_size + 3] == [
      "2027-02-15T05:10:00Z,unavailable,lossy,100,60,true",
      "2027-02-15T05:15:00Z,unavailable,lossy,100,60,true",
      "2027-02-15T05:20:00Z,unavailable,awaiting_recovery,100,0,true",
      "2027-02-15T05:25:00Z,excluded,no_sample,,,true",
    ]
    expect ann.get("{circuit}/reports/2027-01/intervals.csv").status() == 404
  })
}

test "an export is named for its circuit, month and version" with scenarios {
  with_server(() => {
    ann = sign_up("ann")
    circuit = add_june(ann, "xxxx")
    _ = issue_june(ann, circuit)
    id = circuit.trim_prefix("/circuits/")
    for (path, name) in [
      ("reports.csv", "availability-{id}.csv"),
      ("reports/2026-06/intervals.csv", "intervals-{id}-2026-06.csv"),
      ("reports/2026-06/statements/1/intervals.csv", "intervals-{id}-2026-06-v1.csv"),
    ] {
      expect ann.get("{circuit}/{path}").header("content-disposition")
        == "attachment; filename=\"{name}\"; filename*=UTF-8''{name}"
    }
  })
}

test "only those who may see a circuit can export it" with scenarios {
  with_server(() => {
    (ann, eve) = (sign_up("ann"), sign_up("eve"))
    circuit = add_circuit(ann)
    _ = upload(ann, circuit, "2027-02-01T00:00:00Z", ".")
    _ = report(ann, circuit, "2027-02")
    paths = ["{circuit}/reports.csv", "{circuit}/reports/2027-02/intervals.csv"]
    for path in paths { expect eve.get(path).status() == 404 }
    _ = ann.put("{circuit}/viewers/eve", "")
    for path in paths { expect eve.get(path).body == ann.get(path).body }
  })
}
