// What a withdrawal may do, and what has to outlast it, in terms of the stored rows.
//
// The 256 here, as in `samples.sample_at`, is the size of the blocks that are already on disk. If
// these laws named `block_size`, a change to that would misplace every stored sample, and still be
// proved.
import ./calendar { Stretch }
import ./rule { Sample }
import ./samples { sample_at }
import ./state { Block, inside, State }

// Whether `later` is block `number` without its samples in `range`.
spec fn is_cleared(earlier: Block, later: Block, number: Int, range: Stretch) -> Bool {
  later.slots.size == earlier.slots.size and every at, sample in later.slots {
    sample == if range.has(number * 256 + at) { none } else { earlier.slots[at] }
  }
}

// Whether the blocks and the archive differ only in that some of the circuit's blocks have lost
// their samples in `range`, and have been copied as they were for the withdrawal `serial`.
pub spec fn only_withdraws(
  before: State,
  after: State,
  tenant: Str,
  id: Str,
  serial: Int,
  range: Stretch,
) -> Bool {
  copies_are_new = every key: (Text, Int, Int) {
    identical(after.archive.row(key), before.archive.row(key))
      or (key.0 == id
        and key.2 == serial
        and before.archive.row(key) is none
        and after.archive.row(key)?.owner == tenant
        and identical(after.archive.row(key), before.samples.row((id, key.1))))
  }

  copies_are_new and every key: (Text, Int) {
    (old_row, new_row) = (before.samples.row(key), after.samples.row(key))
    identical(new_row, old_row)
      or (key.0 == id
        and old_row?.owner == tenant
        and new_row?.owner == tenant
        and identical(after.archive.row((id, key.1, serial)), old_row)
        and inside(old_row) is some(earlier)
        and inside(new_row) is some(later)
        and is_cleared(earlier, later, key.1, range))
  }
}

// Whether each copy is for a withdrawal that its circuit has counted.
pub spec fn copies_are_counted(state: State) -> Bool {
  every key: (Text, Int, Int) {
    state.archive.row(key) is none
      or (inside(state.circuits.row(key.0)) is some(circuit) and key.2 <= circuit.withdrawal_count)
  }
}

// Whether `serial` is the first withdrawal after that count which copied block `number`.
pub spec fn is_first_copy(
  state: State,
  id: Str,
  number: Int,
  withdrawal_count: Int,
  serial: Int,
) -> Bool {
  withdrawal_count < serial
    and state.archive.row((id, number, serial)) is not none
    and every other: Int {
      not (withdrawal_count < other < serial) or state.archive.row((id, number, other)) is none
    }
}

spec fn is_uncopied(state: State, id: Str, number: Int, withdrawal_count: Int) -> Bool {
  every serial: Int {
    serial <= withdrawal_count or state.archive.row((id, number, serial)) is none
  }
}

// The sample that an interval has in the copy that the withdrawal `serial` made.
pub spec fn copied_at(state: State, id: Str, serial: Int, interval: Int) -> Sample? {
  block = try inside(state.archive.row((id, interval.floor_div(256), serial)))
  try block.slots.get(interval.floor_mod(256))
}

// Whether this is the interval's sample for labels from when there had been that many withdrawals.
pub spec fn is_kept(
  state: State,
  id: Str,
  withdrawal_count: Int,
  interval: Int,
  sample: Sample,
) -> Bool {
  number = interval.floor_div(256)
  (is_uncopied(state, id, number, withdrawal_count) and sample_at(state, id, interval) == sample)
    or any serial: Int {
      is_first_copy(state, id, number, withdrawal_count, serial)
        and copied_at(state, id, serial, interval) == sample
    }
}

// Whether each sample that's stored in `stretch` has the frames that are kept for its interval from
// when there had been that many withdrawals, if any are.
pub spec fn has_same_frames(
  state: State,
  id: Str,
  withdrawal_count: Int,
  stretch: Stretch,
) -> Bool {
  every interval: Int {
    every kept: Sample {
      if stretch.has(interval) and is_kept(state, id, withdrawal_count, interval, kept) {
        sample_at(state, id, interval) is none or sample_at(state, id, interval) == kept
      }
    }
  }
}

// Whether a change keeps each sample that there was at any earlier time.
pub spec fn keeps_frames(before: State, after: State) -> Bool {
  every key: (Text, Int, Int) {
    (id, withdrawal_count, interval) = key
    every sample: Sample {
      if inside(before.circuits.row(id)) is some(circuit)
          and withdrawal_count <= circuit.withdrawal_count
          and is_kept(before, id, withdrawal_count, interval, sample) {
        is_kept(after, id, withdrawal_count, interval, sample)
      }
    }
  }
}

// Labels that are given the circuit's count of withdrawals start out with the stored samples.
pub proof fn stored_samples_are_kept(state: State, id: Str, interval: Int) {
  require copies_are_counted(state)
  claim if inside(state.circuits.row(id)) is some(circuit)
      and sample_at(state, id, interval) is some(sample) {
    is_kept(state, id, circuit.withdrawal_count, interval, sample)
  }
}
