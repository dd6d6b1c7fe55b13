// The routes that show how each interval of a report was labeled, and why.
import json { Json }
import time { Timestamp, YearMonth }
import server/http { Request, SignedIn }
import server/verbs { Verbs }
import ../access { Permit }
import ../archive
import ../calendar { Calendar, Stretch }
import ../labels { Label, Reason }
import ../paging { PageSize }
import ../snapshots
import ../spans { Span }
import ../state { database, Labels, State }
import ./reports { ReportView }

pub fn add_routes(edit router: http.Router<Text>) {
  router.read("GET /circuits/:id/reports/:month/periods", list_periods)
  router.read("GET /circuits/:id/reports/:month/intervals", list_intervals)
}

// Returns a month's labels with their report, which says whether they're current. Fails as
// `reports.find` does if the month has no report.
pub fn labels_in(state: State, permit: Permit, month: YearMonth) -> (ReportView, Labels) {
  report = reports.find(state, permit, month)
  stored = state.labels.get((permit.id, month)) else panic("a report is saved with its labels")
  (report, permit.open(stored))
}

// Returns the interval that a page begins with, which is the month's end if `from` is after that.
fn page_start(calendar: Calendar, month: Stretch, from: Timestamp?) -> Int {
  moment = from?.moment() else return month.first
  calendar.interval_at(moment).clamp(month.first, month.end)
}

// Intervals in a row that have the same reason.
pub data Period is Json {
  start: Timestamp,
  end: Timestamp,
  intervals: Int,
  label: Label,
  reason: Reason,
}

// `next` is the following page's `from`. `is_current` and `computed_at` are the report's.
data PeriodList {
  periods: List<Period>,
  next: Timestamp?,
  is_current: Bool,
  computed_at: Timestamp,
}

PeriodList is Json { writes_null = true }

pub data WantedPeriods { label: Label?, from: Timestamp?, limit: PageSize = 100 }
pub WantedPeriods is http.Query

// Returns a page of a month's periods, and the following page's `from`.
pub fn page_of_periods(
  calendar: Calendar,
  month: YearMonth,
  month_spans: [Span],
  wanted: WantedPeriods,
) -> (List<Period>, Timestamp?) {
  whole_month = calendar.intervals_in(month)
  from = page_start(calendar, whole_month, wanted.from)
  var periods = List<Period>(), end = whole_month.first
  for span in month_spans {
    end += span.size
    if end <= from or (wanted.label is some(label) and span.reason.label != label) { continue }

    start = Timestamp.of(calendar.start_of(end - span.size))
    if periods.size == wanted.limit { return (periods, start) }

    periods.push(Period {
      start,
      end: Timestamp.of(calendar.start_of(end)),
      intervals: span.size,
      label: span.reason.label,
      reason: span.reason,
    })
  }

  (periods, none)
}

fn list_periods(
  caller: SignedIn<Text>,
  request: Request,
  id: Str,
  month: YearMonth,
  wanted: WantedPeriods,
) -> PeriodList {
  database.read(request, state => {
    permit = access.to_view(state, caller, id)
    (report, labeled) = labels_in(state, permit, month)
    (periods, next) = page_of_periods(permit.circuit.calendar(), month, labeled.spans, wanted)
    PeriodList { periods, next, is_current: report.is_current, computed_at: report.computed_at }
  })
}

pub data IntervalView { start: Timestamp, label: Label, reason: Reason, sent: u32?, lost: u32? }
IntervalView is Json { writes_null = true }

// Puts the samples beside `reasons`, which are for the intervals from `first` on, and were
// worked out when the circuit had had that many `withdrawals`. `in_gap` says which of them were
// under a window and had no sample then.
pub fn views(
  state: State,
  permit: Permit,
  first: Int,
  reasons: [Reason],
  in_gap: [Bool],
  withdrawals: Size,
) -> List<IntervalView> {
  require in_gap.size == reasons.size

  calendar = permit.circuit.calendar()
  stretch = Stretch { first, end: first + reasons.size }
  stored = archive.samples_as_of(state, permit, stretch, withdrawals)
  List.filled_by(reasons.size, at => {
    reason = reasons[at]

    // A sample that came after the report was computed had no part in this label.
    sample = if reason is :no_sample or in_gap[at] { none } else { stored[at] }
    start = Timestamp.of(calendar.start_of(first + at))
    IntervalView { start, label: reason.label, reason, sent: sample?.sent, lost: sample?.lost }
  })
}

data IntervalList {
  intervals: List<IntervalView>,
  next: Timestamp?,
  is_current: Bool,
  computed_at: Timestamp,
}

IntervalList is Json { writes_null = true }

data WantedIntervals is http.Query { from: Timestamp?, limit: PageSize = 100 }

fn list_intervals(
  caller: SignedIn<Text>,
  request: Request,
  id: Str,
  month: YearMonth,
  wanted: WantedIntervals,
) -> IntervalList {
  database.read(request, state => {
    permit = access.to_view(state, caller, id)
    calendar = permit.circuit.calendar()
    whole_month = calendar.intervals_in(month)
    (report, labeled) = labels_in(state, permit, month)
    reasons = spans.unpack(labeled.spans)
    first = page_start(calendar, whole_month, wanted.from)
    page = reasons[first - whole_month.first..].first_items(wanted.limit)
    end = first + page.size
    in_gap = snapshots.in_report_gaps(state, permit, month, labeled, first, page)
    IntervalList {
      intervals: views(state, permit, first, page, in_gap, labeled.withdrawal_count),
      next: if end < whole_month.end { Timestamp.of(calendar.start_of(end)) } else { none },
      is_current: report.is_current,
      computed_at: report.computed_at,
    }
  })
}
