// The one way to read a report's or a statement's labels with the frames that they came from.
//
// A sample is never changed, and archive.stet keeps one that's withdrawn, so labels don't copy
// their frames. It's enough to know how many withdrawals there had been, and which intervals were
// gaps. Their reasons say that, except under a window, so the maintenance gaps are kept with the
// labels.
import json { Json }
import time { Timestamp, YearMonth }
import ./access { Permit }
import ./archive
import ./calendar { Stretch }
import ./labels { Label, Reason }
import ./old_labels
import ./reports
import ./spans
import ./state { Snapshot, State }
import ./windows { is_in_any }

// The labels of a stretch, and all that it takes to find their frames in any later state. The lists
// have an item for each interval.
pub type Labeling {
  pub readonly stretch: Stretch,
  pub readonly reasons: List<Reason>,
  pub readonly in_maintenance_gap: List<Bool>,
  withdrawal_count: Size,
}

// The month has to have a report, and `stretch` has to be within it.
pub fn Labeling.of_report(
  state: State,
  permit: Permit,
  month: YearMonth,
  stretch: Stretch,
) -> Labeling {
  stored = reports.stored_labels(state, permit, month)
  first = permit.circuit.calendar().intervals_in(month).first
  var reasons = spans.unpack(stored.spans)
  reasons.truncate(stretch.end - first)
  reasons.remove_range(0, stretch.first - first)

  in_maintenance_gap = if stored.maintenance_gaps is some(maintenance_gaps) {
    windows.coverage(stretch, maintenance_gaps)
  } else {
    old_labels.in_maintenance_gap(state, permit, month, stretch, reasons)
  }

  Labeling { stretch, reasons, in_maintenance_gap, withdrawal_count: stored.withdrawal_count }
}

pub fn Labeling.of_snapshot(snapshot: Snapshot, whole_month: Stretch) -> Labeling {
  claim result.reasons == spans.spelled_out(snapshot.spans)
  claim result.in_maintenance_gap.size == whole_month.end - whole_month.first
  claim every at, is_in in result.in_maintenance_gap {
    is_in == is_in_any(snapshot.maintenance_gaps, whole_month.first + at)
  }

  Labeling {
    stretch: whole_month,
    reasons: spans.unpack(snapshot.spans),
    in_maintenance_gap: windows.coverage(whole_month, snapshot.maintenance_gaps),
    withdrawal_count: snapshot.withdrawal_count,
  }
}

pub data IntervalView { start: Timestamp, label: Label, reason: Reason, sent: u32?, lost: u32? }
pub IntervalView is Json { writes_null = true }

// Puts the frames beside the labels in `wanted`, which has to be within this stretch.
pub fn Labeling.views(self, state: State, permit: Permit, wanted: Stretch) -> List<IntervalView> {
  calendar = permit.circuit.calendar()
  stored = archive.samples_as_of(state, permit, wanted, @withdrawal_count)
  skipped = wanted.first - @stretch.first
  List.filled_by(wanted.size(), at => {
    reason = @reasons[skipped + at]

    // A sample that came after the labels were computed had no part in this one.
    was_gap = reason is :no_sample or @in_maintenance_gap[skipped + at]
    sample = if was_gap { none } else { stored[at] }
    start = Timestamp.of(calendar.start_of(wanted.first + at))
    IntervalView { start, label: reason.label, reason, sent: sample?.sent, lost: sample?.lost }
  })
}

test "maintenance gaps read back as they were stored" (is_missing: List<Bool>) {
  maintenance_gaps = windows.stretches_where(7, is_missing.size, at => is_missing[at])
  month = Stretch { first: 7, end: 7 + is_missing.size }
  labeling = Labeling.of_snapshot(Snapshot { spans: [], maintenance_gaps }, month)
  expect labeling.in_maintenance_gap == is_missing
}
