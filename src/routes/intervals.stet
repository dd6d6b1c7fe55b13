// The routes that show how each interval of a report was labeled, and why.
import json { Json }
import time { Timestamp, YearMonth }
import server/http { Request, SignedIn }
import server/verbs { Verbs }
import ../access
import ../intervals { IntervalView, labels_in, views }
import ../paging { page_start, PageSize }
import ../periods { page_of_periods, Period, WantedPeriods }
import ../snapshots
import ../spans
import ../state { database }

pub fn add_routes(edit router: http.Router<Text>) {
  router.read("GET /circuits/:id/reports/:month/periods", list_periods)
  router.read("GET /circuits/:id/reports/:month/intervals", list_intervals)
}

// `next` is the following page's `from`. `is_current` and `computed_at` are the report's.
data PeriodList {
  periods: List<Period>,
  next: Timestamp?,
  is_current: Bool,
  computed_at: Timestamp,
}

PeriodList is Json { writes_null = true }

fn list_periods(
  caller: SignedIn<Text>,
  request: Request,
  id: Str,
  month: YearMonth,
  wanted: WantedPeriods,
) -> PeriodList {
  database.read(request, state => {
    permit = access.to_view(state, caller, id)
    (report, labeled) = labels_in(state, permit, month)
    (periods, next) = page_of_periods(permit.circuit.calendar(), month, labeled.spans, wanted)
    PeriodList { periods, next, is_current: report.is_current, computed_at: report.computed_at }
  })
}

data IntervalList {
  intervals: List<IntervalView>,
  next: Timestamp?,
  is_current: Bool,
  computed_at: Timestamp,
}

IntervalList is Json { writes_null = true }

data WantedIntervals is http.Query { from: Timestamp?, limit: PageSize = 100 }

fn list_intervals(
  caller: SignedIn<Text>,
  request: Request,
  id: Str,
  month: YearMonth,
  wanted: WantedIntervals,
) -> IntervalList {
  database.read(request, state => {
    permit = access.to_view(state, caller, id)
    calendar = permit.circuit.calendar()
    whole_month = calendar.intervals_in(month)
    (report, labeled) = labels_in(state, permit, month)
    reasons = spans.unpack(labeled.spans)
    first = page_start(calendar, whole_month, wanted.from)
    page = reasons[first - whole_month.first..].first_items(wanted.limit)
    end = first + page.size
    in_gap = snapshots.in_report_gaps(state, permit, month, labeled, first, page)
    IntervalList {
      intervals: views(state, permit, first, page, in_gap, labeled.withdrawal_count),
      next: if end < whole_month.end { Timestamp.of(calendar.start_of(end)) } else { none },
      is_current: report.is_current,
      computed_at: report.computed_at,
    }
  })
}
