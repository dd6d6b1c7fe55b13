// Keeps labels and their frames as they were when a statement was issued, or a report computed.
//
// A sample is never changed, and archive.stet keeps one that's withdrawn, so the frames aren't
// copied. It's enough to know how many withdrawals there had been, and which intervals had no
// sample. Their reasons say that, except under a window. So the stretches of maintenance that have
// no samples are kept with the labels, and are called gaps here.
import error
import time { YearMonth }
import ./access { Permit }
import ./calendar { Stretch }
import ./labels { Reason }
import ./samples
import ./spans
import ./state { inside, Labels, Snapshot, State }
import ./statement_laws { are_maintenance_gaps }
import ./windows { is_in_any }

// The month has to have a current report. `old_gaps` is from `read_old_gaps`, at any earlier time.
pub fn capture(
  state: State,
  permit: Permit,
  month: YearMonth,
  old_gaps: List<Stretch>?,
) -> Snapshot {
  claim inside(state.labels.row((permit.id, month))) is some(labeled)
    and result.spans == labeled.spans
    and (labeled.maintenance_gaps is none or labeled.maintenance_gaps == result.maintenance_gaps)
  claim result.withdrawal_count == permit.circuit.withdrawal_count

  stored = state.labels.get((permit.id, month)) else panic("a report is saved with its labels")
  labeled = permit.open(stored)
  gaps =
    labeled.maintenance_gaps else old_gaps else panic("labels that have no gaps were read earlier")
  Snapshot {
    spans: labeled.spans,
    maintenance_gaps: gaps,
    withdrawal_count: permit.circuit.withdrawal_count,
  }
}

// Finds the month's gaps, if it isn't stale and its labels were saved without them. They hold for
// as long as `capture` needs them: a change to its samples makes the month stale, and the job that
// ends that saves labels with gaps of their own.
pub fn read_old_gaps(state: State, permit: Permit, month: YearMonth) -> List<Stretch>? {
  if state.stale.has((permit.tenant(), permit.id, month)) { return none }
  report = try state.reports.get((permit.id, month))
  if permit.open(report).figures.maintenance == 0 { return some([]) }

  stored = state.labels.get((permit.id, month)) else panic("a report is saved with its labels")
  labeled = permit.open(stored)
  if labeled.maintenance_gaps is not none { return none }
  first = permit.circuit.calendar().intervals_in(month).first
  read_gaps(state, permit, first, spans.unpack(labeled.spans))
}

// Returns whether each interval that `reasons` is for, from `first` on, is to be shown without
// frames because it was in a gap when the month's labels were computed.
pub fn in_report_gaps(
  state: State,
  permit: Permit,
  month: YearMonth,
  labeled: Labels,
  first: Int,
  reasons: [Reason],
) -> List<Bool> {
  stretch = Stretch { first, end: first + reasons.size }
  if labeled.maintenance_gaps is some(gaps) { return windows.coverage(stretch, gaps) }

  // These were saved without their gaps. The samples still show them, unless the month has changed,
  // and then any sample under a window may have come later.
  if state.stale.has((permit.tenant(), permit.id, month)) {
    return reasons.map(reason => reason is :maintenance)
  }

  windows.coverage(stretch, read_gaps(state, permit, first, reasons))
}

// Finds the gaps for labels that were saved without them. `reasons` starts at the interval `first`.
fn read_gaps(state: State, permit: Permit, first: Int, reasons: [Reason]) -> List<Stretch> {
  claim are_maintenance_gaps(state, permit.id, first, reasons, result)

  if not reasons.has(:maintenance) { return [] }

  // It's one walk, and not one for each window, since starting one can take milliseconds.
  stretch = Stretch { first, end: first + reasons.size }
  is_missing = samples.map(state, permit, stretch, sample => sample is none)
  stretches_where(first, reasons.size, at => reasons[at] is :maintenance and is_missing[at])
}

// Returns those of `size` intervals from `first` on whose place among them passes the test.
pub fn stretches_where(first: Int, size: Size, test: pure fn(Int) -> Bool) -> List<Stretch> {
  claim every stretch in result { first <= stretch.first and stretch.end <= first + size }
  claim every at in 0..size { is_in_any(result, first + at) == test(at) }

  var found = List<Stretch>(), at = 0
  while at < size {
    invariant every stretch in found { first <= stretch.first and stretch.end <= first + at }
    invariant every done in 0..at { is_in_any(found, first + done) == test(done) }

    while at < size and not test(at) { at += 1 }
    start = at
    while at < size and test(at) { at += 1 }
    if start < at {
      found.push(Stretch { first: first + start, end: first + at })
    }
  }

  found
}

// A snapshot with an item for each interval.
pub data Unpacked { reasons: List<Reason>, in_maintenance_gap: List<Bool> }

pub fn unpack(snapshot: Snapshot, month: Stretch) -> Unpacked {
  claim result.reasons == spans.spelled_out(snapshot.spans)
  claim result.in_maintenance_gap.size == month.end - month.first
  claim every at, in_gap in result.in_maintenance_gap {
    in_gap == is_in_any(snapshot.maintenance_gaps, month.first + at)
  }

  Unpacked {
    reasons: spans.unpack(snapshot.spans),
    in_maintenance_gap: windows.coverage(month, snapshot.maintenance_gaps),
  }
}

// Fails with 404 if the month has no such version.
pub fn find(state: State, permit: Permit, month: YearMonth, version: Int) -> Snapshot {
  stored = error.found(state.snapshots.get((permit.id, month, version)))
  permit.open(stored)
}

test "gaps read back as they were stored" (in_gap: List<Bool>) {
  snapshot = Snapshot {
    spans: [],
    maintenance_gaps: stretches_where(7, in_gap.size, at => in_gap[at]),
  }

  expect unpack(snapshot, Stretch { first: 7, end: 7 + in_gap.size }).in_maintenance_gap == in_gap
}
