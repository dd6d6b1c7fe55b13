import random
import server/private_rows { Private }
import server/saved_state
import ./rule { Rule }
import ./state { Circuit }

fn with_one_circuit() -> State {
  rule = Rule { loss_threshold: 0.1, run_length: 3 }
  var state = State {}
  state.circuits.put("c", Private("ann", Circuit { name: "c", interval_seconds: 60, rule }))
  state
}

fn permit_for(state: State) -> Permit {
  access.to_manage(state, saved_state.fake_tx("ann", Moment.epoch()), "c")
}

fn withdraw_and_count(edit state: State, range: Stretch) -> List<Int> {
  permit = permit_for(state)
  counted = Circuit { ..permit.circuit, withdrawal_count: permit.circuit.withdrawal_count + 1 }
  state.circuits.put("c", permit.seal(counted))
  withdraw(edit state, permit, range)
}

// It's short, and near the edge of one of the first three blocks.
fn random_stretch(edit rng: random.Rng) -> Stretch {
  first = block_size * (1 + rng.below(2)) - 3 + rng.below(5)
  Stretch { first, end: first + [0, 1, 2, 3, block_size - 2][rng.below(5)] }
}

const three_blocks = Stretch { first: 0, end: 3 * block_size }

test "samples read back as they were at any time, whatever has been withdrawn since" (seed: u64) {
  var state = with_one_circuit(), rng = random.new(seed)

  // `past` has the count of withdrawals and the samples after each step.
  var stored: List<Sample?> = List.filled(three_blocks.end, none)
  var past = List<(Int, List<Sample?>)>()
  for _ in 0..20 {
    (permit, range) = (permit_for(state), random_stretch(edit rng))
    intervals = List.filled_by(range.size(), at => range.first + at)
    if rng.below(2) == 0 {
      sample = Sample { sent: 10, lost: u32(rng.below(2)) }
      batch = intervals.map(interval => (interval, stored[interval] else sample))
      _ = samples.add(edit state, permit, batch)
      for (interval, sent) in batch { stored[interval] = sent }
    } else {
      expect withdraw_and_count(edit state, range) == intervals.filter(at => stored[at] is not none)
      for interval in intervals { stored[interval] = none }
    }

    expect samples.map(state, permit, three_blocks, sample => sample) == stored
    past.push((permit_for(state).circuit.withdrawal_count, stored))
  }

  for (withdrawal_count, earlier) in past {
    stretch = random_stretch(edit rng)
    for at, sample in samples_as_of(state, permit_for(state), stretch, withdrawal_count) {
      if earlier[stretch.first + at] is some(had) { expect sample == had }
    }

    // An interval that had no sample then may or may not count as replaced.
    (was, now) = (earlier[stretch.first..stretch.end], stored[stretch.first..stretch.end])
    if was.map(sample => sample is none) == now.map(sample => sample is none) {
      expect has_replacement(state, permit_for(state), stretch, withdrawal_count) == (was != now)
    }
  }
}

test "only the first copy since then counts, and only within the stretch" {
  var state = with_one_circuit()
  interval = each(block_size - 1, block_size)
  one = Stretch { first: interval, end: interval + 1 }
  losses: List<u32> = [1, 2, 1, 3, 1]
  for at, lost in losses {
    if at > 0 { _ = withdraw_and_count(edit state, one) }
    permit = permit_for(state)
    _ = samples.add(edit state, permit, [(interval, Sample { sent: 10, lost })])
  }

  permit = permit_for(state)
  for withdrawal_count, lost in losses {
    expect samples_as_of(state, permit, one, withdrawal_count)[0]?.lost == lost
    for stretch in [one, three_blocks] {
      expect has_replacement(state, permit, stretch, withdrawal_count) == (lost != 1)
    }

    for (first, end) in [(0, one.first), (one.end, three_blocks.end)] {
      expect not has_replacement(state, permit, Stretch { first, end }, withdrawal_count)
    }
  }
}
