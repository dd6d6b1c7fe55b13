// Labels from before statements don't say which intervals under a window had a sample.
import tasks
import server/scenarios { TestClient, set_disk_fault, wait }
import ./june { add_june_without_terms, excuse_hours, send_hours, tenth }
import ./scenes { refusal, report, sign_up }
import ./tampering

// Adds a June whose 10th begins with two hours under a window. Only the second has a sample.
fn add_old_june(tenant: TestClient) -> Text {
  circuit = add_june_without_terms(tenant, "?x")
  excuse_hours(tenant, circuit, 2)
  _ = report(tenant, circuit, "2026-06")
  expect tenant.delete("{circuit}/maintenance_gaps/2026-06").status() == 204
  circuit
}

// Returns how many frames an export says were lost in those two hours.
fn lost_under_window(client: TestClient, path: Str) -> List<Text> {
  rows = client.get("{path}/intervals.csv").body.lines()
  rows.filter(row => row.contains(",maintenance,")).map(row => "{row.split(',').list()[4]}")
}

test "an old month is issued as it is, and shows no later frames" with scenarios {
  scenarios.run(tampering.serve, () => {
    ann = sign_up("ann")
    circuit = add_old_june(ann)
    june = "{circuit}/reports/2026-06"
    expect lost_under_window(ann, june) == ["", "10"]
    expect ann.post("{june}/statements", "").status() == 201

    set_disk_fault(:slow(2s))
    send_hours(ann, circuit, tenth, ".")
    expect lost_under_window(ann, june) == ["", ""]
    expect report(ann, circuit, "2026-06").json_at("statement_stands") == "false"
    expect lost_under_window(ann, june) == ["0", "10"]
    expect lost_under_window(ann, "{june}/statements/1") == ["", "10"]
  })
}

test "an old month that gets a sample as it's issued has it just if its statement stands"
    with scenarios {
  scenarios.run(tampering.serve, () => {
    ann = sign_up("ann")
    circuit = add_old_june(ann)
    june = "{circuit}/reports/2026-06"
    delay = 1ms * each(0, 1, 2, 20)
    (_, issued) = simulate(
      only: [],
      () => tasks.all(
        () => send_hours(ann, circuit, tenth, "."),
        () => {
          wait(delay)
          ann.post("{june}/statements", "")
        },
      ),
    )

    if issued.status() == 201 {
      stands = report(ann, circuit, "2026-06").json_at("statement_stands") == "true"
      expect lost_under_window(ann, "{june}/statements/1") == [if stands { "0" } else { "" }, "10"]
    } else {
      expect refusal(issued) == "409 not_ready"
    }
  })
}
