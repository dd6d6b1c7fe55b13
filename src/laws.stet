// The spec's definition of downtime, and what follows from it. labels.stet is proved against this.
import ./rule { Quality }

// Whether the `length` intervals from `start` on all have this quality.
pub spec fn is_run(qualities: [Quality], start: Int, length: Int, quality: Quality) -> Bool {
  0 <= start
    and start + length <= qualities.size
    and every at in start..start + length { qualities[at] == quality }
}

// Whether the circuit is down in interval `at`. `was_down` is for the one before the first.
pub spec fn is_down(qualities: [Quality], length: Int, was_down: Bool, at: Int) -> Bool {
  decreases at + 1

  if at < 0 { return was_down }
  if is_run(qualities, at, length, :lossy) { return true }
  if is_run(qualities, at, length, :clean) { return false }
  is_down(qualities, length, was_down, at - 1)
}

// Whether `after` is `before` with some of its gaps filled.
spec fn fills_gaps(before: [Quality], after: [Quality]) -> Bool {
  before.size == after.size
    and every at in 0..before.size { before[at] is :missing or before[at] == after[at] }
}

spec fn completes_run(before: [Quality], after: [Quality], start: Int, length: Int) -> Bool {
  (is_run(after, start, length, :lossy) and not is_run(before, start, length, :lossy))
    or (is_run(after, start, length, :clean) and not is_run(before, start, length, :clean))
}

// A late batch changes nothing before the start of the first run that it completes.
pub proof fn late_batch_reaches_no_earlier(
  before: [Quality],
  after: [Quality],
  length: Int,
  was_down: Bool,
  at: Int,
) {
  require length >= 1, fills_gaps(before, after)
  require every start in 0..at + 1 { not completes_run(before, after, start, length) }
  decreases at + 1
  claim is_down(after, length, was_down, at) == is_down(before, length, was_down, at)

  if at >= 0 {
    late_batch_reaches_no_earlier(before, after, length, was_down, at - 1)
  }
}

// A month can be worked out from how the last one ended, its own intervals (`first..end`) and the
// `length - 1` that follow. That gives the same answers as the circuit's whole history would.
pub proof fn month_agrees_with_history(
  history: [Quality],
  length: Int,
  first: Int,
  end: Int,
  at: Int,
) {
  require length >= 1,
    0 <= first,
    first - 1 <= at < end,
    first <= end,
    end + length - 1 <= history.size
  decreases at + 1 - first
  claim is_down(history, length, false, at) == is_down(
    history[first..end + length - 1],
    length,
    is_down(history, length, false, first - 1),
    at - first,
  )

  if at >= first {
    month_agrees_with_history(history, length, first, end, at - 1)
  }
}

// Nobody is told of an outage without a whole lossy run to show for it.
pub proof fn outage_needs_a_lossy_run(qualities: [Quality], length: Int, at: Int) {
  require length >= 1, is_down(qualities, length, false, at)
  decreases at + 1
  claim any start in 0..at + 1 { is_run(qualities, start, length, :lossy) }

  if not is_run(qualities, at, length, :lossy) {
    outage_needs_a_lossy_run(qualities, length, at - 1)
  }
}

// Every interval of a long enough lossy run is down, and none of a long enough clean run is.
pub proof fn whole_run_counts(
  qualities: [Quality],
  length: Int,
  was_down: Bool,
  start: Int,
  at: Int,
) {
  require start <= at < start + length
  decreases at - start
  claim if is_run(qualities, start, length, :lossy) { is_down(qualities, length, was_down, at) }
  claim if is_run(qualities, start, length, :clean) { not is_down(qualities, length, was_down, at) }

  if at > start { whole_run_counts(qualities, length, was_down, start, at - 1) }
}
