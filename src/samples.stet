// Stores a circuit's samples, in blocks of intervals.
import error
import ./access { Permit }
import ./calendar { Stretch }
import ./rule { Sample }
import ./state { Block, block_size, inside, State, Usage }

// The sample that's stored for one of a circuit's intervals. This is the layout of the data that's
// already on disk, so it doesn't follow `block_size`.
pub spec fn sample_at(state: State, id: Str, interval: Int) -> Sample? {
  in_block(try inside(state.samples.row((id, interval.floor_div(256)))), interval.floor_mod(256))
}

spec fn in_block(block: Block, slot: Int) -> Sample? { try block.slots.get(slot) }

// Whether the circuit's samples differ only at the intervals in `added`, each of which was a gap
// that the batch has a sample for.
spec fn fills_just(
  before: State,
  after: State,
  permit: Permit,
  batch: [(Int, Sample)],
  added: [Int],
) -> Bool {
  every interval: Int {
    if added.has(interval) {
      sample_at(before, permit.id, interval) is none and any item in batch { item.0 == interval }
    } else {
      sample_at(after, permit.id, interval) == sample_at(before, permit.id, interval)
    }
  }
}

// Whether the blocks differ only in that this circuit's have been added to, for its tenant.
spec fn only_adds(before: State, after: State, permit: Permit) -> Bool {
  every key: (Text, Int) {
    (old_row, new_row) = (before.samples.row(key), after.samples.row(key))
    identical(new_row, old_row)
      or (key.0 == permit.id
        and new_row?.owner == permit.tenant()
        and (old_row is none
          or (old_row?.owner == permit.tenant()
            and inside(old_row) is some(earlier)
            and inside(new_row) is some(later)
            and later.has_all_of(earlier))))
  }
}

// Whether the batch gives an interval two different samples, or one that isn't the stored one.
spec fn has_conflict(state: State, permit: Permit, batch: [(Int, Sample)]) -> Bool {
  any (interval, sample) in batch {
    (sample_at(state, permit.id, interval) is some(stored) and stored != sample)
      or any other in batch { other.0 == interval and other.1 != sample }
  }
}

// Saves the samples by interval, and returns the intervals that had none. A sample that's already
// there is skipped, so a batch can be sent again, but one that differs fails with 409.
pub fn add(edit state: State, permit: Permit, batch: [(Int, Sample)]) -> List<Int> {
  claim only_adds(old state, state, permit)
  claim fails == has_conflict(old state, permit, batch)
  claim if succeeds { fills_just(old state, state, permit, batch, result) }
  claim if succeeds {
    every (interval, sample) in batch { sample_at(state, permit.id, interval) == some(sample) }
  }

  var added = List<Int>()
  groups = batch.group_by(((interval, _)) => interval.floor_div(block_size))
  for number, group in groups {
    invariant every (interval, sample) in batch {
      _rest.has(interval.floor_div(block_size))
        or sample_at(state, permit.id, interval) == some(sample)
    }

    invariant only_adds(old state, state, permit)
    invariant fills_just(old state, state, permit, batch, added)

    invariant every interval in added { not _rest.has(interval.floor_div(block_size)) }

    added.append(add_to_block(edit state, permit, number, group))
  }

  added
}

// Does what `add` does, for samples that all belong in block `number`.
fn add_to_block(
  edit state: State,
  permit: Permit,
  number: Int,
  group: [(Int, Sample)],
) -> List<Int> {
  proved require every (interval, _) in group { interval.floor_div(block_size) == number }
  claim if succeeds {
    every (interval, sample) in group { sample_at(state, permit.id, interval) == some(sample) }
  }

  claim if succeeds { fills_just(old state, state, permit, group, result) }
  claim only_adds(old state, state, permit)
  claim if fails { has_conflict(old state, permit, group) }

  var block = Block {}, added = List<Int>()
  if state.samples.get((permit.id, number)) is some(stored) { block = permit.open(stored) }

  spec before = block
  prove every interval: Int {
    if interval.floor_div(block_size) == number {
      sample_at(state, permit.id, interval) == in_block(before, interval.floor_mod(block_size))
    }
  }

  for done, (interval, sample) in group {
    invariant every item in group[..done] {
      in_block(block, item.0.floor_mod(block_size)) == some(item.1)
    }

    invariant block.has_all_of(before)
    invariant every filled in added {
      in_block(before, filled.floor_mod(block_size)) is none
        and any item in group { item.0 == filled }
    }

    invariant every at in 0..block_size {
      added.has(number * block_size + at) or in_block(block, at) == in_block(before, at)
    }

    // Each sample in the block was stored before, or came from this batch.
    invariant every at in 0..block_size {
      in_block(block, at) == in_block(before, at) or any item in group {
        item.0 == number * block_size + at and in_block(block, at) == some(item.1)
      }
    }

    slot = interval.floor_mod(block_size)
    if block.slots.size <= slot { block.slots.grow_to(slot + 1, none) }
    if block.slots[slot] is some(earlier) {
      if earlier != sample { fail conflict_at(permit, interval) }
    } else {
      block.slots[slot] = sample
      added.push(interval)
    }
  }

  spec after = block
  if not added.is_empty() { state.samples.put((permit.id, number), permit.seal(block)) }
  prove every interval: Int {
    if interval.floor_div(block_size) == number {
      sample_at(state, permit.id, interval) == in_block(after, interval.floor_mod(block_size))
    }
  }

  added
}

fn conflict_at(permit: Permit, interval: Int) -> error.Error {
  start = permit.circuit.calendar().start_of(interval)
  error.conflict("The interval at {start} already has a different sample.", code: "sample_differs")
}

// Counts new samples toward the tenant's quota, or fails with 409 if they don't fit.
pub fn charge(edit state: State, permit: Permit, count: Size, quota: Int) {
  if count == 0 { return }
  used = if state.usage.get(permit.tenant()) is some(stored) {
    permit.open(stored).samples
  } else {
    0
  }

  if count > quota - used {
    fail error.conflict("You have too many samples.", code: "over_quota")
  }

  state.usage.put(permit.tenant(), permit.seal(Usage { samples: used + count }))
}

// Returns `f` of each interval's sample, or of none if it has no sample.
pub fn map<T: Copy + Owned>(
  state: State,
  permit: Permit,
  stretch: Stretch,
  f: pure fn(Sample?) -> T,
) -> List<T> {
  claim result.size == stretch.end - stretch.first
  claim every at in 0..result.size {
    identical(result[at], f(sample_at(state, permit.id, stretch.first + at)))
  }

  var results = List.filled(stretch.size(), f(none))
  blocks = state.samples.all()
    .from((permit.id, stretch.first.floor_div(block_size)))
    .through((permit.id, (stretch.end - 1).floor_div(block_size)))
  for row in blocks {
    invariant every at in 0..results.size {
      is_unread =
        _rest.rows_left().get((permit.id, (stretch.first + at).floor_div(block_size))) is not none
      identical(
        results[at],
        f(if is_unread { none } else { sample_at(state, permit.id, stretch.first + at) }),
      )
    }

    stored = row.value()
    write_block(edit results, stretch.first, row.key().1, permit.open(stored), f)
  }

  results
}

// Puts `f` of each of a block's slots in `results`, which are for the intervals from `first` on.
pub fn write_block<T: Copy + Owned>(
  edit results: [T],
  first: Int,
  number: Int,
  block: Block,
  f: pure fn(Sample?) -> T,
) {
  claim every at in 0..results.size {
    slot = first + at - number * block_size
    identical(
      results[at],
      if 0 <= slot < block.slots.size { f(block.slots[slot]) } else { (old results)[at] },
    )
  }

  for slot, sample in block.slots {
    at = number * block_size + slot - first
    if 0 <= at < results.size { results[at] = f(sample) }
  }
}
