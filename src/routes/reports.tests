import server/scenarios { set_disk_fault }
import ../scenes { add_circuit, moment, report, sign_up, upload, with_server }

test "a month's report has its figures" with scenarios {
  with_server(() => {
    ann = sign_up("ann")
    circuit = add_circuit(ann)
    _ = upload(ann, circuit, "2027-02-01T00:00:00Z", ".x.xxx.x...?.")
    february = report(ann, circuit, "2027-02")
    expect february.json_at("availability_percent") == "58.333333"
    expect february.int_at("available") == 7 and february.int_at("unavailable") == 5
    expect february.int_at("excluded") == 28 * 24 - 12
    expect february.json_at("is_current") == "true"
    expect ann.get("{circuit}/reports").json_at("reports.0") == february.body
    expect ann.get("{circuit}/reports/2027-01").status() == 404
    expect ann.get("{circuit}/reports/2027-13").status() == 404
  })
}

test "a late batch changes the months on both sides of its gap" with scenarios {
  with_server(() => {
    ann = sign_up("ann")
    circuit = add_circuit(ann)
    _ = upload(ann, circuit, "2027-01-31T21:00:00Z", ".xx?..")
    expect report(ann, circuit, "2027-01").json_at("availability_percent") == "100.000000"

    _ = upload(ann, circuit, "2027-02-01T00:00:00Z", "x")
    expect report(ann, circuit, "2027-01").int_at("unavailable") == 2
    expect report(ann, circuit, "2027-02").int_at("unavailable") == 3
    expect report(ann, circuit, "2027-02").json_at("follows_outage") == "true"
  })
}

test "a report says when it's waiting for a recomputation" with scenarios {
  with_server(() => {
    ann = sign_up("ann")
    circuit = add_circuit(ann)
    _ = upload(ann, circuit, "2027-01-10T00:00:00Z", ".")
    _ = upload(ann, circuit, "2027-02-10T00:00:00Z", ".")
    _ = report(ann, circuit, "2027-02")

    set_disk_fault(:slow(2s))
    _ = upload(ann, circuit, "2026-12-10T00:00:00Z", "xxx")
    expect ann.get("{circuit}/reports/2026-12").status() == 409
    expect ann.get("{circuit}/reports/2027-02").json_at("is_current") == "false"
    expect report(ann, circuit, "2027-02").int_at("unavailable") == 1
  })
}

test "an open page hears of each recomputation, until it loses access" with scenarios {
  with_server(() => {
    (ann, eve) = (sign_up("ann"), sign_up("eve"))
    (circuit, other) = (add_circuit(ann), add_circuit(ann))
    expect eve.get("{circuit}/events").status() == 404
    _ = ann.put("{circuit}/viewers/eve", "")
    page = eve.stream("{circuit}/events")
    expect page.read_for(2s).size == 1

    _ = upload(ann, other, "2027-02-01T00:00:00Z", "xxx")
    expect page.read_for(5s).is_empty()

    _ = upload(ann, circuit, "2027-02-01T00:00:00Z", "xxx")
    expect page.next(2s).contains("changed")
    expect eve.get("{circuit}/reports/2027-02").int_at("unavailable") == 3

    _ = ann.delete("{circuit}/viewers/eve")
    _ = page.wait_for_close(2s)
  })
}

test "gaps keep an outage going, until a missing sample is sent" with scenarios {
  with_server(() => {
    ann = sign_up("ann")
    circuit = add_circuit(ann, interval_seconds: 60, run_length: 10)
    june = moment("2026-06-01T00:00:00Z")
    picture = "x".repeat(10) + "?.........".repeat(4319)
    for at in 0..picture.size by 7200 {
      expect upload(ann, circuit, "{june + 1m * at}", picture[at..at + 7200], step: 1m).status()
        == 200
    }

    down = report(ann, circuit, "2026-06")
    expect down.json_at("availability_percent") == "0.000000" and down.int_at("no_sample") == 4319
    periods = ann.get("{circuit}/reports/2026-06/periods?label=unavailable")
    expect periods.text_at("periods.1.reason") == "awaiting_recovery"

    _ = upload(ann, circuit, "{june + 20m}", ".")
    mended = report(ann, circuit, "2026-06")
    counts = ["unavailable", "available", "no_sample"].map(field => mended.int_at(field))
    expect counts == [10, 38_872, 4318]
    first = ann.get("{circuit}/reports/2026-06/periods?label=available")
    expect first.text_at("periods.0.start") == "2026-06-01T00:11:00Z"
  })
}
