// Keeps a statement's labels and frames as they were at issue.
//
// A sample is never changed or removed, so the frames aren't copied. It's enough to know which
// intervals had none yet. The labels don't say that, since a window hides whether one had.
import error
import time { YearMonth }
import ./access { Permit }
import ./calendar { Stretch }
import ./labels { Reason }
import ./rule { Quality }
import ./samples
import ./spans
import ./state { Snapshot, State }
import ./windows

// The month has to have a report.
pub fn capture(state: State, permit: Permit, month: YearMonth) -> Snapshot {
  stored = state.labels.get((permit.id, month)) else panic("a report is saved with its labels")
  intervals = permit.circuit.calendar().intervals_in(month)
  is_missing = samples.map(state, permit, intervals, sample => sample is none)
  Snapshot { spans: permit.open(stored).spans, gaps: gaps_in(intervals.first, is_missing) }
}

// `is_missing` is for the intervals from `first` on.
fn gaps_in(first: Int, is_missing: [Bool]) -> List<Stretch> {
  var gaps = List<Stretch>(), start = 0
  while start < is_missing.size {
    var end = start + 1
    while end < is_missing.size and is_missing[end] == is_missing[start] { end += 1 }
    if is_missing[start] {
      gaps.push(Stretch { first: first + start, end: first + end })
    }

    start = end
  }

  gaps
}

// A snapshot with an item for each interval.
pub data Unpacked { reasons: List<Reason>, was_missing: List<Bool> }

pub fn unpack(snapshot: Snapshot, month: Stretch) -> Unpacked {
  Unpacked {
    reasons: spans.unpack(snapshot.spans),
    was_missing: windows.coverage(month, snapshot.gaps),
  }
}

// Whether each interval has the same reason and frames as at issue. `qualities` may go on after the
// month.
pub fn Unpacked.is_same_as(self, reasons: [Reason], qualities: [Quality]) -> Bool {
  @reasons == reasons
    and every at, was_missing in @was_missing { was_missing == (qualities[at] is :missing) }
}

// Fails with 404 if the month has no such version.
pub fn find(state: State, permit: Permit, month: YearMonth, version: Int) -> Snapshot {
  stored = error.found(state.snapshots.get((permit.id, month, version)))
  permit.open(stored)
}

test "gaps read back as they were stored" (is_missing: List<Bool>) {
  snapshot = Snapshot { spans: [], gaps: gaps_in(7, is_missing) }
  expect unpack(snapshot, Stretch { first: 7, end: 7 + is_missing.size }).was_missing == is_missing
}
