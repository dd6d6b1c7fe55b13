// Stores a circuit's samples, in blocks of intervals.
import error
import ./access { Permit }
import ./calendar { Stretch }
import ./rule { Sample }
import ./state { Block, block_size, State, Usage }

// Saves the samples by interval, and returns the intervals that had none. A sample that's already
// there is skipped, so a batch can be sent again, but one that differs fails with 409.
pub fn add(edit state: State, permit: Permit, batch: [(Int, Sample)]) -> List<Int> {
  var added = List<Int>()
  for number, group in batch.group_by(((interval, _)) => interval.floor_div(block_size)) {
    var block = Block {}
    if state.samples.get((permit.id, number)) is some(stored) { block = permit.open(stored) }

    added_before = added.size
    for (interval, sample) in group {
      slot = interval.floor_mod(block_size)
      if block.slots.size <= slot { block.slots.grow_to(slot + 1, none) }
      if block.slots[slot] is some(earlier) {
        if earlier != sample { fail conflict_at(permit, interval) }
      } else {
        block.slots[slot] = sample
        added.push(interval)
      }
    }

    if added.size > added_before { state.samples.put((permit.id, number), permit.seal(block)) }
  }

  added
}

fn conflict_at(permit: Permit, interval: Int) -> error.Error {
  start = permit.circuit.calendar().start_of(interval)
  error.conflict("The interval at {start} already has a different sample.", code: "sample_differs")
}

// Counts new samples toward the tenant's quota, or fails with 409 if they don't fit.
pub fn charge(edit state: State, permit: Permit, count: Size, quota: Int) {
  if count == 0 { return }
  used = if state.usage.get(permit.tenant()) is some(stored) {
    permit.open(stored).samples
  } else {
    0
  }

  if count > quota - used {
    fail error.conflict("You have too many samples.", code: "over_quota")
  }

  state.usage.put(permit.tenant(), permit.seal(Usage { samples: used + count }))
}

// Returns `f` of each interval's sample, or of none if it has no sample.
pub fn map<T: Copy + Owned>(
  state: State,
  permit: Permit,
  stretch: Stretch,
  f: fn(Sample?) -> T,
) -> List<T> {
  var results = List.filled(stretch.size(), f(none))
  blocks = state.samples.all()
    .from((permit.id, stretch.first.floor_div(block_size)))
    .through((permit.id, (stretch.end - 1).floor_div(block_size)))
  for row in blocks {
    stored = row.value()
    for slot, sample in permit.open(stored).slots {
      interval = row.key().1 * block_size + slot
      if stretch.first <= interval < stretch.end { results[interval - stretch.first] = f(sample) }
    }
  }

  results
}
