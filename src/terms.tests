import server/scenarios
import ./scenes { add_circuit, example_terms, put_terms, sign_up, terms_json, with_server }

test "terms are listed in month order, until they're replaced or removed" with scenarios {
  with_server(() => {
    ann = sign_up("ann")
    (circuit, other) = (add_circuit(ann), add_circuit(ann))
    put_terms(ann, circuit, "2026-10", terms_json("100", []))
    put_terms(ann, circuit, "2025-12", example_terms)
    january =
      ann.put("{circuit}/terms/2026-01", terms_json("99.999999", [("0", "100"), ("9", "0")]))
    expect january.body
      == `{"from":"2026-01","promised_percent":99.999999,"credits":[`
        + `{"below":9.000000,"percent":0.000000},{"below":0.000000,"percent":100.000000}]}`

    put_terms(ann, circuit, "2026-10", terms_json("0", []))
    expect ann.delete("{circuit}/terms/2025-12").status() == 204
    expect ann.delete("{circuit}/terms/2026-02").status() == 404
    expect ann.get("{circuit}/terms").body
      == "\{\"terms\":[{january.body},"
        + `{"from":"2026-10","promised_percent":0.000000,"credits":[]}]}`
    expect ann.get("{other}/terms").body == `{"terms":[]}`
  })
}

fn many_credits(count: Int) -> List<(Text, Text)> { List.filled_by(count, at => ("{at}", "5")) }

test "terms that make no sense are refused, and change nothing" with scenarios {
  with_server(() => {
    ann = sign_up("ann")
    circuit = add_circuit(ann)
    put_terms(ann, circuit, "2026-01", terms_json("99", many_credits(10)))
    before = ann.get("{circuit}/terms").body
    for terms in [
      terms_json("100.1", []),
      terms_json("-0.000001", []),
      terms_json("99.9999999", []),
      terms_json(`"99"`, []),
      terms_json("99", [("98", `"10"`)]),
      terms_json("99", [("99.5", "10")]),
      terms_json("99", [("98", "5"), ("99.000001", "10")]),
      terms_json("99.5", [("99", "10"), ("99", "25")]),
      terms_json("99.5", [("99", "10"), ("98", "25"), ("99.0", "10")]),
      terms_json("99", [("-1", "10")]),
      terms_json("99", [("98", "100.000001")]),
      terms_json("99", [("98", "0.0000001")]),
      terms_json("99", many_credits(11)),
      `{"promised_percent":99}`,
      `{"credits":[]}`,
    ] {
      expect ann.put("{circuit}/terms/2026-01", terms).status() == 400
      expect ann.get("{circuit}/terms").body == before
    }
  })
}

test "a circuit that has 100 sets of terms can replace one, but not add one" with scenarios {
  with_server(() => {
    ann = sign_up("ann")
    circuit = add_circuit(ann)
    for year in 2000..2100 { put_terms(ann, circuit, "{year}-01", example_terms) }
    expect ann.put("{circuit}/terms/2100-01", example_terms).status() == 409
    put_terms(ann, circuit, "2000-01", terms_json("1", []))
    expect ann.get("{circuit}/terms").int_at("terms.size") == 100
  })
}

test "an open page hears when terms are set or removed" with scenarios {
  with_server(() => {
    ann = sign_up("ann")
    circuit = add_circuit(ann)
    page = ann.stream("{circuit}/events")
    expect page.read_for(2s).size == 1
    put_terms(ann, circuit, "2026-01", example_terms)
    expect page.next(2s).contains("changed")
    _ = ann.delete("{circuit}/terms/2026-01")
    expect page.next(2s).contains("changed")
  })
}
