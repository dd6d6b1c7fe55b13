import server/scenarios
import ../june { add_june, add_june_without_terms, excuse_hours, june_outcome, june_row }
import ../scenes {
  add_circuit, declare_window, example_terms, put_terms, report, sign_up, terms_json, with_server,
}

test "terms are listed in month order, until they're replaced or removed" with scenarios {
  with_server(() => {
    ann = sign_up("ann")
    (circuit, other) = (add_circuit(ann), add_circuit(ann))
    put_terms(ann, circuit, "2026-10", terms_json("100", []))
    put_terms(ann, circuit, "2025-12", example_terms)
    january =
      ann.put("{circuit}/terms/2026-01", terms_json("99.999999", [("0", "100"), ("9", "0")]))
    expect january.body
      == `{"from":"2026-01","promised_percent":99.999999,"credits":[`
        + `{"below":9.000000,"percent":0.000000},{"below":0.000000,"percent":100.000000}]}`

    put_terms(ann, circuit, "2026-10", terms_json("0", []))
    expect ann.delete("{circuit}/terms/2025-12").status() == 204
    expect ann.delete("{circuit}/terms/2026-02").status() == 404
    expect ann.get("{circuit}/terms").body
      == "\{\"terms\":[{january.body},"
        + `{"from":"2026-10","promised_percent":0.000000,"credits":[]}]}`
    expect ann.get("{other}/terms").body == `{"terms":[]}`
  })
}

fn many_credits(count: Int) -> List<(Text, Text)> { List.filled_by(count, at => ("{at}", "5")) }

test "terms that make no sense are refused, and change nothing" with scenarios {
  with_server(() => {
    ann = sign_up("ann")
    circuit = add_circuit(ann)
    put_terms(ann, circuit, "2026-01", terms_json("99", many_credits(10)))
    before = ann.get("{circuit}/terms").body
    for terms in [
      terms_json("100.1", []),
      terms_json("-0.000001", []),
      terms_json("99.9999999", []),
      terms_json(`"99"`, []),
      terms_json("99", [("98", `"10"`)]),
      terms_json("99", [("99.5", "10")]),
      terms_json("99", [("98", "5"), ("99.000001", "10")]),
      terms_json("99.5", [("99", "10"), ("99", "25")]),
      terms_json("99.5", [("99", "10"), ("98", "25"), ("99.0", "10")]),
      terms_json("99", [("-1", "10")]),
      terms_json("99", [("98", "100.000001")]),
      terms_json("99", [("98", "0.0000001")]),
      terms_json("99", many_credits(11)),
      `{"promised_percent":99}`,
      `{"credits":[]}`,
    ] {
      expect ann.put("{circuit}/terms/2026-01", terms).status() == 400
      expect ann.get("{circuit}/terms").body == before
    }
  })
}

test "a circuit that has 100 sets of terms can replace one, but not add one" with scenarios {
  with_server(() => {
    ann = sign_up("ann")
    circuit = add_circuit(ann)
    for year in 2000..2100 { put_terms(ann, circuit, "{year}-01", example_terms) }
    expect ann.put("{circuit}/terms/2100-01", example_terms).status() == 409
    put_terms(ann, circuit, "2000-01", terms_json("1", []))
    expect ann.get("{circuit}/terms").int_at("terms.size") == 100
  })
}

test "an open page hears when terms are set or removed" with scenarios {
  with_server(() => {
    ann = sign_up("ann")
    circuit = add_circuit(ann)
    page = ann.stream("{circuit}/events")
    expect page.read_for(2s).size == 1
    put_terms(ann, circuit, "2026-01", example_terms)
    expect page.next(2s).contains("changed")
    _ = ann.delete("{circuit}/terms/2026-01")
    expect page.next(2s).contains("changed")
  })
}

test "a month that misses its promise is owed the largest credit that it's below" with scenarios {
  with_server(() => {
    ann = sign_up("ann")
    expect june_outcome(ann, add_june(ann, "xxx")) == "99.583333 met 0"
    expect june_outcome(ann, add_june(ann, "xxxx")) == "99.444444 missed 10"
    circuit = add_june(ann, "x".repeat(9))
    expect june_outcome(ann, circuit) == "98.750000 missed 25"
    expect june_row(ann, circuit).ends_with(",99.500000,missed,25.000000,,")
  })
}

test "a month is judged by the latest terms that start no later, which change no label"
    with scenarios {
  with_server(() => {
    ann = sign_up("ann")
    circuit = add_june(ann, "x".repeat(9))
    labels = ann.get("{circuit}/reports/2026-06/periods").body
    lenient = terms_json("98.75", [("98.75", "50")])
    put_terms(ann, circuit, "2026-06", lenient)
    expect june_outcome(ann, circuit) == "98.750000 met 0"
    expect report(ann, circuit, "2026-06").json_at("promised_percent") == "98.750000"

    _ = ann.delete("{circuit}/terms/2026-06")
    expect june_outcome(ann, circuit) == "98.750000 missed 25"
    put_terms(ann, circuit, "2026-07", lenient)
    put_terms(ann, circuit, "2025-12", lenient)
    expect june_outcome(ann, circuit) == "98.750000 missed 25"
    expect ann.get("{circuit}/reports/2026-06/periods").body == labels
  })
}

test "a month is unproven if its silent hours could have missed the promise" with scenarios {
  with_server(() => {
    ann = sign_up("ann")
    expect june_outcome(ann, add_june(ann, "???")) == "100 met 0"
    expect june_outcome(ann, add_june(ann, "xx..??")) == "99.721448 unproven 0"
    circuit = add_june(ann, "????")
    expect june_outcome(ann, circuit) == "100 unproven 0"
    excuse_hours(ann, circuit, 4)
    expect june_outcome(ann, circuit) == "100 met 0"
    _ = declare_window(ann, circuit, "2026-06-01T00:00:00Z", "2026-07-01T00:00:00Z")
    expect june_outcome(ann, circuit) == "null unproven 0"
  })
}

test "a month that no terms apply to has no verdict" with scenarios {
  with_server(() => {
    ann = sign_up("ann")
    circuit = add_june_without_terms(ann, "xxxx")
    put_terms(ann, circuit, "2026-07", example_terms)
    june = report(ann, circuit, "2026-06")
    expect june_outcome(ann, circuit) == "99.444444 null null"
    expect june.json_at("promised_percent") == "null"
    expect june_row(ann, circuit).ends_with(",{june.text_at("computed_at")},,,,,")
  })
}
