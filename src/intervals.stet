// Shows a month's labels with their frames.
import json { Json }
import time { Timestamp, YearMonth }
import ./access { Permit }
import ./archive
import ./calendar { Stretch }
import ./labels { Label, Reason }
import ./reports { ReportView }
import ./state { Labels, State }

// Returns a month's labels with their report, which says whether they're current. Fails as
// `reports.find` does if the month has no report.
pub fn labels_in(state: State, permit: Permit, month: YearMonth) -> (ReportView, Labels) {
  report = reports.find(state, permit, month)
  stored = state.labels.get((permit.id, month)) else panic("a report is saved with its labels")
  (report, permit.open(stored))
}

pub data IntervalView { start: Timestamp, label: Label, reason: Reason, sent: u32?, lost: u32? }
pub IntervalView is Json { writes_null = true }

// Puts the samples beside `reasons`, which are for the intervals from `first` on, and were
// worked out when the circuit had had that many `withdrawals`. `in_gap` says which of them were
// under a window and had no sample then.
pub fn views(
  state: State,
  permit: Permit,
  first: Int,
  reasons: [Reason],
  in_gap: [Bool],
  withdrawals: Size,
) -> List<IntervalView> {
  require in_gap.size == reasons.size

  calendar = permit.circuit.calendar()
  stretch = Stretch { first, end: first + reasons.size }
  stored = archive.samples_as_of(state, permit, stretch, withdrawals)
  List.filled_by(reasons.size, at => {
    reason = reasons[at]

    // A sample that came after the report was computed had no part in this label.
    sample = if reason is :no_sample or in_gap[at] { none } else { stored[at] }
    start = Timestamp.of(calendar.start_of(first + at))
    IntervalView { start, label: reason.label, reason, sent: sample?.sent, lost: sample?.lost }
  })
}
