import json
import server/scenarios
import ../june { add_june, tenth }
import ../scenes { add_circuit, declare_window, moment, report, sign_up, upload, with_server }

test "a window leaves out the intervals that it touches, until it's removed" with scenarios {
  with_server(() => {
    ann = sign_up("ann")
    circuit = add_circuit(ann)
    _ = upload(ann, circuit, "2027-01-31T20:00:00Z", "..xxxx...")
    expect report(ann, circuit, "2027-01").int_at("unavailable") == 2

    window = declare_window(ann, circuit, "2027-01-31T23:30:00Z", "2027-02-01T01:00:00Z")
    expect ann.get("{circuit}/maintenance").json_at("windows.0") == window.body
    for month in ["2027-01", "2027-02"] {
      expect report(ann, circuit, month).int_at("maintenance") == 1
      expect report(ann, circuit, month).int_at("unavailable") == 1
    }

    path = "{circuit}/maintenance/{window.text_at("id")}"
    expect ann.delete(path).status() == 204
    expect ann.delete(path).status() == 404
    expect report(ann, circuit, "2027-02").int_at("unavailable") == 2
  })
}

test "a window that covers all time leaves nothing to count" with scenarios {
  with_server(() => {
    ann = sign_up("ann")
    circuit = add_circuit(ann)
    expect declare_window(ann, circuit, "0000-01-01T00:00:00Z", "9999-12-31T23:59:59Z").status()
      == 201
    _ = upload(ann, circuit, "2027-02-01T00:00:00Z", "xxx")
    expect report(ann, circuit, "2027-02").json_at("availability_percent") == "null"
    expect ann.get("{circuit}/reports").int_at("reports.size") == 1
  })
}

test "windows may be a microsecond long and have no note, and are listed in pages" with scenarios {
  with_server(() => {
    ann = sign_up("ann")
    circuit = add_june(ann, "xxxx")
    path = "{circuit}/maintenance"
    declared = List.filled_by(3, hour => {
      start = moment(tenth) + 1h * hour
      ann.post(path, json.object().put("start", "{start}").put("end", "{start + 1us}").finish())
    })

    for window in declared { expect window.text_at("note") == "" }
    first = ann.get("{path}?limit=2")
    expect first.json_at("windows") == "[{declared[0].body},{declared[1].body}]"
    expect ann.get("{path}?limit=2&cursor={first.text_at("next")}").body
      == "\{\"windows\":[{declared[2].body}],\"next\":null}"

    june = report(ann, circuit, "2026-06")
    expect june.json_at("availability_percent") == "99.860529"
    counts = ["available", "unavailable", "maintenance"].map(field => june.int_at(field))
    expect counts == [716, 1, 3]
  })
}

test "a window has to end after it starts" with scenarios {
  with_server(() => {
    ann = sign_up("ann")
    noon = "2027-02-01T12:00:00Z"
    expect declare_window(ann, add_circuit(ann), noon, noon).status() == 400
  })
}
