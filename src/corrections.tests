// A report says whether its latest statement still stands, and a correction is a new version.
import server/scenarios { TestClient }
import ./june {
  add_june, add_june_without_terms, excuse_hours, issue_june, june_outcome, june_row, outcome,
  send_hours, tenth, withdraw_hours,
}
import ./scenes {
  declare_window, example_terms, put_terms, refusal, report, set_rule, sign_up, terms_json, upload,
  with_server, withdraw,
}

// Returns June's `statement_version` and `statement_stands`.
fn standing(client: TestClient, circuit: Str) -> Text {
  june = report(client, circuit, "2026-06")
  "{june.json_at("statement_version")} {june.json_at("statement_stands")}"
}

test "a late window calls for a second version, which needs a note" with scenarios {
  with_server(() => {
    ann = sign_up("ann")
    circuit = add_june(ann, "xxxx")
    path = "{circuit}/reports/2026-06/statements"
    first = issue_june(ann, circuit)
    expect june_row(ann, circuit).ends_with(",missed,10.000000,1,true")
    expect refusal(issue_june(ann, circuit)) == "409 unchanged"
    expect refusal(issue_june(ann, circuit, "Again")) == "409 unchanged"

    excuse_hours(ann, circuit, 4)
    expect june_outcome(ann, circuit) == "100 met 0" and standing(ann, circuit) == "1 false"
    expect ann.get("{path}/1").body == first.body
    expect refusal(issue_june(ann, circuit)) == "400 note_needed"
    for blank in ["", " \t\n", "\u{a0}\u{3000}"] {
      expect refusal(issue_june(ann, circuit, blank)) == "400 note_needed"
    }

    expect issue_june(ann, circuit, "Agreed works").int_at("version") == 2
    expect standing(ann, circuit) == "2 true" and ann.get(path).int_at("statements.size") == 2
  })
}

test "a month with no terms and no statements has five empty fields" with scenarios {
  with_server(() => {
    ann = sign_up("ann")
    circuit = add_june_without_terms(ann, "")
    expect standing(ann, circuit) == "null null" and june_row(ann, circuit).ends_with("Z,,,,,")
    _ = issue_june(ann, circuit)
    expect june_row(ann, circuit).ends_with("Z,,,,1,true")
    put_terms(ann, circuit, "2026-01", example_terms)
    expect standing(ann, circuit) == "1 false"
  })
}

test "a late sample under a window changes no figure, but the statement doesn't stand"
    with scenarios {
  with_server(() => {
    ann = sign_up("ann")
    circuit = add_june(ann, "?")
    excuse_hours(ann, circuit, 1)
    issued = issue_june(ann, circuit)
    send_hours(ann, circuit, tenth, "x")
    expect standing(ann, circuit) == "1 false"
    reported = report(ann, circuit, "2026-06")
    for count in ["available", "unavailable", "maintenance", "no_sample"] {
      expect reported.int_at(count) == issued.int_at(count)
    }
  })
}

test "a window that's moved changes no figure, but the statement doesn't stand" with scenarios {
  with_server(() => {
    ann = sign_up("ann")
    circuit = add_june(ann, "")
    window = declare_window(ann, circuit, "2026-06-01T00:00:00Z", "2026-06-01T01:00:00Z")
    _ = issue_june(ann, circuit)
    _ = ann.delete("{circuit}/maintenance/{window.text_at("id")}")
    excuse_hours(ann, circuit, 1)
    expect standing(ann, circuit) == "1 false"
  })
}

test "a statement stands again once what was changed is put back" with scenarios {
  with_server(() => {
    ann = sign_up("ann")
    circuit = add_june(ann, "x".pad_start(21 * 24, '.'))
    issued = issue_june(ann, circuit)
    expect outcome(issued) == "100 met 0"
    for (threshold, run_length) in [("0.2", 2), ("0.1", 3), ("0.1", 1)] {
      set_rule(ann, circuit, threshold, run_length)
      expect standing(ann, circuit) == "1 false"
      set_rule(ann, circuit, "0.1", 2)
      expect standing(ann, circuit) == "1 true"
    }

    for terms in [
      terms_json("99.6", [("99.5", "10"), ("99", "25")]),
      terms_json("99.5", [("99.5", "10"), ("99", "26")]),
      terms_json("99.5", [("99.5", "10")]),
    ] {
      put_terms(ann, circuit, "2026-06", terms)
      expect standing(ann, circuit) == "1 false"
      put_terms(ann, circuit, "2026-06", terms_json("99.50", [("99", "25"), ("99.5", "10")]))
      expect standing(ann, circuit) == "1 true"
    }

    // This completes a run that starts in June's last hour.
    send_hours(ann, circuit, "2026-07-01T00:00:00Z", "x")
    expect june_outcome(ann, circuit) == "99.861111 met 0" and standing(ann, circuit) == "1 false"
    statement = "{circuit}/reports/2026-06/statements/1"
    expect ann.get(statement).body == issued.body
    expect ann.get("{statement}/intervals.csv").body
      .ends_with("2026-06-30T23:00:00Z,available,brief_loss,10,10\r\n")
  })
}

test "each statement keeps its own frames, however often they're withdrawn and replaced"
    with scenarios {
  with_server(() => {
    ann = sign_up("ann")
    circuit = add_june(ann, "xxxx")
    path = "{circuit}/reports/2026-06/statements"
    var issued = List<(Text, Text)>()
    for picture in ["????", "..?.", "x?..", "xxxx"] {
      statement = issue_june(ann, circuit, "Faulty probe")
      issued.push((statement.body, ann.get("{path}/{issued.size + 1}/intervals.csv").body))
      withdraw_hours(ann, circuit, 5 + issued.size)
      send_hours(ann, circuit, tenth, picture)
      expect standing(ann, circuit) == "{issued.size} false"
    }

    expect issued[0].1.count(",unavailable,lossy,10,10\r\n") == 4
    for at, (statement, sheet) in issued {
      expect ann.get("{path}/{at + 1}").body == statement
      expect ann.get("{path}/{at + 1}/intervals.csv").body == sheet
    }
  })
}

test "a statement stands again with the same frames, but not with others that give the same reason"
    with scenarios {
  with_server(() => {
    ann = sign_up("ann")
    circuit = add_june(ann, "xxxx")
    if each(false, true) { excuse_hours(ann, circuit, 1) }
    _ = issue_june(ann, circuit)
    for (sent, lost) in [(10, 9), (10, 10), (11, 10), (10, 10)] {
      withdraw_hours(ann, circuit, 1)
      expect standing(ann, circuit) == "1 false"
      _ = upload(ann, circuit, tenth, "x", sent: sent, lost: lost)
      expect standing(ann, circuit) == "1 {sent == 10 and lost == 10}"
    }

    expect refusal(issue_june(ann, circuit, "Again")) == "409 unchanged"
  })
}

test "a statement stands when a sample of the next month is replaced" with scenarios {
  with_server(() => {
    ann = sign_up("ann")
    circuit = add_june(ann, "")
    send_hours(ann, circuit, "2026-07-01T00:00:00Z", ".")
    _ = issue_june(ann, circuit)
    expect withdraw(ann, circuit, "2026-07-01T00:00:00Z", "2026-07-01T01:00:00Z").status() == 201
    send_hours(ann, circuit, "2026-07-01T00:00:00Z", "x")
    expect standing(ann, circuit) == "1 true"
  })
}

test "a statement stands after another month's withdrawal, and once its own frames are back"
    with scenarios {
  with_server(() => {
    ann = sign_up("ann")
    circuit = add_june(ann, "xxxx")
    send_hours(ann, circuit, "2026-07-15T00:00:00Z", ".")
    expect issue_june(ann, circuit).status() == 201
    expect withdraw(ann, circuit, "2026-07-15T00:00:00Z", "2026-07-15T01:00:00Z").status() == 201
    set_rule(ann, circuit, "0.1", 2)
    expect standing(ann, circuit) == "1 true"
    expect refusal(issue_june(ann, circuit)) == "409 unchanged"

    for lost in [9, 10] {
      withdraw_hours(ann, circuit, 4)
      expect upload(ann, circuit, tenth, "xxxx", sent: 10, lost: lost).int_at("added") == 4
      expect standing(ann, circuit) == "1 {lost == 10}"
    }
  })
}

test "only the latest statement can stand" with scenarios {
  with_server(() => {
    ann = sign_up("ann")
    circuit = add_june(ann, "xxxx")
    _ = issue_june(ann, circuit)
    window = declare_window(ann, circuit, tenth, "2026-06-11T00:00:00Z")
    _ = issue_june(ann, circuit, "Agreed works")
    _ = ann.delete("{circuit}/maintenance/{window.text_at("id")}")
    expect standing(ann, circuit) == "2 false"
    expect outcome(issue_june(ann, circuit, "Not agreed")) == "99.444444 missed 10"
  })
}

test "a month has at most 100 statements" with scenarios {
  with_server(() => {
    ann = sign_up("ann")
    circuit = add_june(ann, "")
    for version in 1..=101 {
      put_terms(ann, circuit, "2026-06", terms_json("0.{version.zero_pad(3)}", []))
      expect issue_june(ann, circuit, "New terms").status()
        == if version <= 100 { 201 } else { 409 }
    }

    expect standing(ann, circuit) == "100 false"
    expect ann.get("{circuit}/reports/2026-06/statements").int_at("statements.99.version") == 100
  })
}
