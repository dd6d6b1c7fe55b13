// Takes withdrawn samples out of their blocks, and keeps each block as it was just before.
//
// Labels don't copy their frames, but have the circuit's `withdrawal_count` from when they were
// computed. A block's first copy after that has all that the block had then, and so does the block
// itself if there's no such copy. Either may also have samples that came later.
import ./access { Permit }
import ./calendar { Stretch }
import ./rule { Sample }
import ./samples { sample_at }
import ./state { Block, block_size, State }
import ./withdrawal_laws { copied_at, has_same_frames, is_first_copy, only_withdraws }

// Removes the samples in `range` for the circuit's next withdrawal, and returns their intervals.
pub fn withdraw(edit state: State, permit: Permit, range: Stretch) -> List<Int> {
  claim only_withdraws(
    old state,
    state,
    permit.tenant(),
    permit.id,
    permit.circuit.withdrawal_count + 1,
    range,
  )
  claim every interval: Int {
    result.has(interval)
      == (range.has(interval) and sample_at(old state, permit.id, interval) is not none)
  }

  claim every interval: Int {
    sample_at(state, permit.id, interval)
      == if range.has(interval) { none } else { sample_at(old state, permit.id, interval) }
  }

  var removed = List<Int>()
  for number in range.first.floor_div(block_size)..range.end.ceil_div(block_size) {
    invariant every interval: Int {
      is_done = range.has(interval) and interval.floor_div(block_size) < number
      had = sample_at(old state, permit.id, interval)
      removed.has(interval) == (is_done and had is not none)
        and sample_at(state, permit.id, interval) == if is_done { none } else { had }
    }

    removed.append(withdraw_from_block(edit state, permit, number, range))
  }

  removed
}

fn withdraw_from_block(
  edit state: State,
  permit: Permit,
  number: Int,
  range: Stretch,
) -> List<Int> {
  claim only_withdraws(
    old state,
    state,
    permit.tenant(),
    permit.id,
    permit.circuit.withdrawal_count + 1,
    range,
  )
  claim state.samples.differs_only_at((old state).samples, (permit.id, number))
  claim every interval: Int {
    is_taken = range.has(interval) and interval.floor_div(block_size) == number
    had = sample_at(old state, permit.id, interval)
    result.has(interval) == (is_taken and had is not none)
      and sample_at(state, permit.id, interval) == if is_taken { none } else { had }
  }

  stored = state.samples.get((permit.id, number)) else return []
  earlier = permit.open(stored)
  var later = copy earlier, removed = List<Int>()
  for slot, sample in earlier.slots {
    invariant later.slots.size == earlier.slots.size and every at, kept in later.slots {
      kept
        == if at < slot and range.has(number * block_size + at) { none } else { earlier.slots[at] }
    }

    invariant every other: Int {
      at = other - number * block_size
      removed.has(other) == (0 <= at < slot and range.has(other) and earlier.slots[at] is not none)
    }

    interval = number * block_size + slot
    if sample is not none and range.first <= interval < range.end {
      later.slots[slot] = none
      removed.push(interval)
    }
  }

  if removed.is_empty() { return [] }
  state.archive.insert(
    (permit.id, number, permit.circuit.withdrawal_count + 1),
    permit.seal(earlier),
  )
  state.samples.put((permit.id, number), permit.seal(later))
  removed
}

// Returns the withdrawal that made the first copy of each of the stretch's blocks after that count.
// It's one walk, since starting one can read a large row of another table, and take milliseconds.
// A proof can't follow such a walk over keys with three parts, so archive.tests checks what's read.
fn first_copies(
  state: State,
  permit: Permit,
  stretch: Stretch,
  withdrawal_count: Int,
) -> Map<Int, Int> {
  var serials = Map<Int, Int>()
  if withdrawal_count == permit.circuit.withdrawal_count { return serials }
  copies = state.archive.all()
    .from((permit.id, stretch.first.floor_div(block_size)))
    .through((permit.id, (stretch.end - 1).floor_div(block_size)))
    .keys()
  for (_, number, serial) in copies {
    if withdrawal_count < serial and not (serials.get(number) is some(first) and first < serial) {
      serials[number] = serial
    }
  }

  serials
}

fn read_copy(state: State, permit: Permit, number: Int, serial: Int) -> Block {
  stored = state.archive.get((permit.id, number, serial)) else panic("it was just found")
  permit.open(stored)
}

// Returns the samples that were stored when the circuit had had that many withdrawals. An interval
// that had none then may be given a later one, which the caller has to leave out.
pub fn samples_as_of(
  state: State,
  permit: Permit,
  stretch: Stretch,
  withdrawal_count: Int,
) -> List<Sample?> {
  var found = samples.map(state, permit, stretch, sample => sample)
  for number, serial in first_copies(state, permit, stretch, withdrawal_count) {
    block = read_copy(state, permit, number, serial)
    samples.write_block(edit found, stretch.first, number, block, sample => sample)
  }

  found
}

// Whether an interval's sample has been withdrawn after that count, and it now has another.
pub fn has_replacement(
  state: State,
  permit: Permit,
  stretch: Stretch,
  withdrawal_count: Int,
) -> Bool {
  claim if withdrawal_count == permit.circuit.withdrawal_count { not result }
  claim if has_same_frames(state, permit.id, withdrawal_count, stretch) { not result }

  // A walk for each block would be slow. So the one walk picks a block that seems to differ, and
  // only that block gets its own, which a proof can follow.
  for number, serial in first_copies(state, permit, stretch, withdrawal_count) {
    if first_replaced(state, permit, stretch, number, serial) is none { continue }
    first = first_copy(state, permit, number, withdrawal_count) else panic("the block has a copy")
    if first_replaced(state, permit, stretch, number, first) is not none { return true }
  }

  false
}

// Returns the first withdrawal after that count which copied block `number`.
fn first_copy(state: State, permit: Permit, number: Int, withdrawal_count: Int) -> Int? {
  claim if result is some(serial) {
    is_first_copy(state, permit.id, number, withdrawal_count, serial)
  }

  state.archive.all()
    .under((permit.id, number))
    .keys()
    .first_where(key => withdrawal_count < key.2)?.2
}

// Returns an interval of the stretch that has one sample in a block's copy, and another now.
fn first_replaced(
  state: State,
  permit: Permit,
  stretch: Stretch,
  number: Int,
  serial: Int,
) -> Int? {
  claim if result is some(interval) {
    stretch.has(interval)
      and interval.floor_div(block_size) == number
      and copied_at(state, permit.id, serial, interval) is some(copied)
      and sample_at(state, permit.id, interval) is some(latest)
      and copied != latest
  }

  earlier = read_copy(state, permit, number, serial)
  stored = state.samples.get((permit.id, number)) else panic("a block is never removed")
  later = permit.open(stored)
  for slot, sample in earlier.slots {
    interval = number * block_size + slot
    if stretch.first <= interval < stretch.end
        and sample is not none
        and later.slots[slot] is some(latest)
        and sample != latest {
      return interval
    }
  }

  none
}
