import tasks
import server/scenarios { TestClient, becomes_true, power_loss, set_disk_fault, start, wait }
import ./scenes { add_circuit, is_caught_up, put_rule, report, sign_up, upload, with_server }

fn months_left(tenant: TestClient, circuit: Str) -> Int {
  tenant.get("{circuit}/reports").int_at("pending_months.size")
}

test "a carrier that's reprocessing a year doesn't hold up a small tenant" with scenarios {
  with_server(() => {
    (carrier, small) = (sign_up("carrier"), sign_up("small"))
    circuits = List.filled_by(8, _ => add_circuit(carrier))
    for circuit in circuits {
      _ = upload(carrier, circuit, "2026-01-15T00:00:00Z", ".".repeat(12), step: 720h)
    }

    expect becomes_true(1m, () => circuits.all(circuit => is_caught_up(carrier, circuit)))
    only_circuit = add_circuit(small)

    // Computing takes no simulated time, so a slow disk stands for it.
    set_disk_fault(:slow(1s))
    _ = tasks.map(circuits, circuit => put_rule(carrier, circuit, "0.2", 3).status())

    _ = upload(small, only_circuit, "2027-02-01T00:00:00Z", "xxx")
    expect becomes_true(5s, () => is_caught_up(small, only_circuit))
    pending = circuits.map(circuit => months_left(carrier, circuit))
    expect pending.sum() >= 85

    // The carrier's own circuits take turns too.
    wait(30s)
    left = circuits.map(circuit => months_left(carrier, circuit))
    expect left.all(count => 0 < count < 12)
  })
}

test "more carriers than workers take even turns, and a small tenant waits for one round"
    with scenarios {
  with_server(() => {
    // Tenants are scanned in the order that they signed up, so the small one tries both ends.
    tenants = List.filled_by(3 * workers + 1, at => sign_up("tenant{at}"))
    var carriers = tenants.map(tenant => (tenant, add_circuit(tenant)))
    (small, only_circuit) = carriers.remove(each(0, 3 * workers))

    set_disk_fault(:slow(1s))
    _ = tasks.map(carriers, ((carrier, circuit)) => {
      upload(carrier, circuit, "2025-01-15T00:00:00Z", ".".repeat(24), step: 720h).status()
    })

    wait(5s)
    expect upload(small, only_circuit, "2027-02-01T00:00:00Z", "xxx").status() == 200
    before = carriers.map(((carrier, circuit)) => months_left(carrier, circuit))
    expect becomes_true(20s, () => is_caught_up(small, only_circuit))
    after = carriers.map(((carrier, circuit)) => months_left(carrier, circuit))

    // A carrier may finish the month that it was on, and one more.
    for at in 0..carriers.size { expect after[at] >= 15 and before[at] - after[at] <= 2 }

    wait(30s)
    left = carriers.map(((carrier, circuit)) => months_left(carrier, circuit))
    for at, count in left {
      expect 0 < count < after[at] and left.all(other => count <= other + 1)
    }
  })
}

test "work that a power failure cuts short is finished after the restart" with scenarios {
  with_server(() => {
    ann = sign_up("ann")
    circuit = add_circuit(ann)
    set_disk_fault(:slow(1s))
    expect upload(ann, circuit, "2026-01-15T00:00:00Z", "x".repeat(12), step: 720h).status() == 200
    expect not is_caught_up(ann, circuit)
    power_loss()
    set_disk_fault(:ok)
    start([])
    expect report(ann, circuit, "2026-12").int_at("available") == 1
  })
}

test "work that a full disk refuses is tried again" with scenarios {
  with_server(() => {
    ann = sign_up("ann")
    circuit = add_circuit(ann)
    set_disk_fault(:slow(1s))
    _ = upload(ann, circuit, "2026-01-15T00:00:00Z", "x".repeat(12), step: 720h)
    set_disk_fault(:full)
    wait(30s)
    expect not is_caught_up(ann, circuit)
    set_disk_fault(:ok)
    expect report(ann, circuit, "2026-12").int_at("available") == 1
  })
}
