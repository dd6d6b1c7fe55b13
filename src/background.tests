import tasks
import server/scenarios { becomes_true, power_loss, set_disk_fault, start, wait }
import ./scenes { add_circuit, is_caught_up, report, sign_up, upload, with_server }

test "a carrier that's reprocessing a year doesn't hold up a small tenant" with scenarios {
  with_server(() => {
    (carrier, small) = (sign_up("carrier"), sign_up("small"))
    circuits = List.filled_by(8, _ => add_circuit(carrier))
    for circuit in circuits {
      _ = upload(carrier, circuit, "2026-01-15T00:00:00Z", ".".repeat(12), step: 720h)
    }

    expect becomes_true(1m, () => circuits.all(circuit => is_caught_up(carrier, circuit)))
    only_circuit = add_circuit(small)

    // Computing takes no simulated time, so a slow disk stands for it.
    set_disk_fault(:slow(1s))
    _ = tasks.map(circuits, circuit => {
      carrier.put("{circuit}/rule", `{"loss_threshold":0.2,"run_length":3}`).status()
    })

    _ = upload(small, only_circuit, "2027-02-01T00:00:00Z", "xxx")
    expect becomes_true(5s, () => is_caught_up(small, only_circuit))
    pending =
      circuits.map(circuit => carrier.get("{circuit}/reports").int_at("pending_months.size"))
    expect pending.sum() >= 85

    // The carrier's own circuits take turns too.
    wait(30s)
    left = circuits.map(circuit => carrier.get("{circuit}/reports").int_at("pending_months.size"))
    expect left.all(count => 0 < count < 12)
  })
}

test "work that a power failure cuts short is finished after the restart" with scenarios {
  with_server(() => {
    ann = sign_up("ann")
    circuit = add_circuit(ann)
    set_disk_fault(:slow(1s))
    expect upload(ann, circuit, "2026-01-15T00:00:00Z", "x".repeat(12), step: 720h).status() == 200
    expect not is_caught_up(ann, circuit)
    power_loss()
    set_disk_fault(:ok)
    start([])
    expect report(ann, circuit, "2026-12").int_at("available") == 1
  })
}

test "work that a full disk refuses is tried again" with scenarios {
  with_server(() => {
    ann = sign_up("ann")
    circuit = add_circuit(ann)
    set_disk_fault(:slow(1s))
    _ = upload(ann, circuit, "2026-01-15T00:00:00Z", "x".repeat(12), step: 720h)
    set_disk_fault(:full)
    wait(30s)
    expect not is_caught_up(ann, circuit)
    set_disk_fault(:ok)
    expect report(ann, circuit, "2026-12").int_at("available") == 1
  })
}
