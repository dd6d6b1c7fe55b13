// Keeps a statement's labels and frames as they were at issue.
//
// A sample is never changed or removed, so the frames aren't copied. It's enough to know which
// intervals had none yet. The labels don't say that, since a window hides whether one had.
import error
import time { YearMonth }
import ./access { Permit }
import ./calendar { Stretch }
import ./samples
import ./state { Snapshot, State }
import ./windows

// The month has to have a report.
pub fn capture(state: State, permit: Permit, month: YearMonth) -> Snapshot {
  stored = state.labels.get((permit.id, month)) else panic("a report is saved with its labels")
  intervals = permit.circuit.calendar().intervals_in(month)
  is_missing = samples.map(state, permit, intervals, sample => sample is none)
  Snapshot { spans: permit.open(stored).spans, gaps: gaps_in(intervals.first, is_missing) }
}

// `is_missing` is for the intervals from `first` on.
fn gaps_in(first: Int, is_missing: [Bool]) -> List<Stretch> {
  var gaps = List<Stretch>(), start = 0
  while start < is_missing.size {
    var end = start + 1
    while end < is_missing.size and is_missing[end] == is_missing[start] { end += 1 }
    if is_missing[start] {
      gaps.push(Stretch { first: first + start, end: first + end })
    }

    start = end
  }

  gaps
}

// Returns whether each of the month's intervals had no sample.
pub fn was_missing(snapshot: Snapshot, month: Stretch) -> List<Bool> {
  windows.coverage(month, snapshot.gaps)
}

// Fails with 404 if the month has no such version.
pub fn find(state: State, permit: Permit, month: YearMonth, version: Int) -> Snapshot {
  stored = error.found(state.snapshots.get((permit.id, month, version)))
  permit.open(stored)
}

test "gaps read back as they were stored" (is_missing: List<Bool>) {
  snapshot = Snapshot { spans: [], gaps: gaps_in(7, is_missing) }
  expect was_missing(snapshot, Stretch { first: 7, end: 7 + is_missing.size }) == is_missing
}
