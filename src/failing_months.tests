// However many months can't be recomputed, only their own circuits may wait.
import random
import sim
import server/scenarios { TestClient, becomes_true, checkpoint, set_disk_fault, wait }
import ./scenes { add_circuit, is_caught_up, sign_up, upload }
import ./tampering

fn with_damage(scene: fn()) {
  sim.allow_panics(1000)
  scenarios.run(tampering.serve, scene)
}

// Uploads a sample for each of that many months, from January 2025 on.
fn upload_months(tenant: TestClient, circuit: Str, months: Int) {
  reply = upload(tenant, circuit, "2025-01-15T00:00:00Z", ".".repeat(months), step: 720h)
  expect reply.int_at("added") == months
}

// Adds a circuit whose first month can't be recomputed.
fn add_failing(tenant: TestClient, months: Int = 1) -> Text {
  circuit = add_circuit(tenant)
  expect tenant.put("{circuit}/damage/2025-01", "").status() == 204
  upload_months(tenant, circuit, months)
  circuit
}

// Waits that many seconds, and returns the second and the circuit of each job that fails meanwhile.
fn watch_failures(seconds: Int) -> List<(Int, Text)> {
  var failures = List<(Int, Text)>()
  for second in 0..seconds {
    since = checkpoint()
    wait(1s)
    for line in since.log_lines() {
      if line.cut_text("couldn't recompute circuit ").1 is some(rest) {
        failures.push((second, "/circuits/{rest.cut(':').0}"))
      }
    }
  }

  failures
}

data Tenant { client: TestClient, sound: List<Text> = [], failing: List<Text> = [] }

test "whichever circuits fail, the others don't wait, and each is tried again in its turn" (
  seed: u64,
) with scenarios {
  set_time_limit(5m)
  with_damage(() => {
    var rng = random.new(seed)
    var tenants = List.filled_by(6, at => Tenant { client: sign_up("tenant{at}") })
    for edit tenant in tenants {
      for _ in 0..1 + rng.below(6) {
        if rng.below(3) == 0 {
          tenant.sound.push(add_circuit(tenant.client))
        } else {
          tenant.failing.push(add_failing(tenant.client, 1 + rng.below(3)))
        }
      }
    }

    wait(500ms * rng.below(20))
    for Tenant { client, sound, .. } in tenants {
      for circuit in sound { upload_months(client, circuit, 1 + rng.below(24)) }
      expect becomes_true(2s, () => sound.all(circuit => is_caught_up(client, circuit)))
    }

    // A tenant has one retry in 5 s, however many of its circuits fail.
    wait(1s)
    failures = watch_failures(40)
    for Tenant { client, failing, .. } in tenants {
      seconds = failures.filter(failure => failing.has(failure.1)).map(failure => failure.0)
      for at in 1..seconds.size { expect 5 <= seconds[at] - seconds[at - 1] <= 6 }
      for circuit in failing {
        expect failures.any(failure => failure.1 == circuit)
        expect not client.get("{circuit}/reports").contains(`"is_current":true`)
      }
    }

    for Tenant { client, failing, .. } in tenants {
      circuit = rng.choice(failing) else continue
      expect client.delete("{circuit}/damage/2025-01").status() == 204
      expect becomes_true(6s * failing.size, () => is_caught_up(client, circuit))
    }
  })
}

test "a circuit is found among hundreds that fail, with many months each" with scenarios {
  set_time_limit(5m)
  with_damage(() => {
    (ann, bo) = (sign_up("ann"), sign_up("bo"))
    var sound: List<(TestClient, Text)> = [(bo, add_circuit(bo)), (ann, add_circuit(ann))]
    for _ in 0..2 {
      for _ in 0..100 { _ = add_failing(ann, 12) }
      sound.push((ann, add_circuit(ann)))
    }

    for (tenant, circuit) in sound {
      upload_months(tenant, circuit, 24)
      expect becomes_true(2s, () => is_caught_up(tenant, circuit))
    }
  })
}

test "a circuit that fails once isn't kept behind those that always do" with scenarios {
  with_damage(() => {
    ann = sign_up("ann")
    for _ in 0..8 { _ = add_failing(ann) }
    wait(1m)
    since = checkpoint()
    circuit = add_failing(ann)
    wait(1s)
    expect since.was_logged("couldn't recompute circuit {circuit.trim_prefix("/circuits/")}")
    expect ann.delete("{circuit}/damage/2025-01").status() == 204
    expect becomes_true(6s, () => is_caught_up(ann, circuit))
  })
}

test "circuits that all failed on a full disk catch up together" with scenarios {
  with_damage(() => {
    ann = sign_up("ann")
    all = List.filled_by(8, _ => add_circuit(ann))
    set_disk_fault(:slow(1s))
    for circuit in all { upload_months(ann, circuit, 24) }
    set_disk_fault(:full)
    wait(1m)
    expect not all.any(circuit => is_caught_up(ann, circuit))
    set_disk_fault(:ok)
    expect becomes_true(10s, () => all.all(circuit => is_caught_up(ann, circuit)))
  })
}
