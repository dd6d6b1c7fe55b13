// The routes that show how each interval of a report was labeled, and why.
import json { Json }
import time { Timestamp, YearMonth }
import server/http { Request, SignedIn }
import server/verbs { Verbs }
import ../access
import ../labelings { IntervalView, Labeling }
import ../paging { page_start, PageSize }
import ../periods { page_of_periods, Period, WantedPeriods }
import ../reports
import ../state { database }

pub fn add_routes(edit router: http.Router<Text>) {
  router.read("GET /circuits/:id/reports/:month/periods", list_periods)
  router.read("GET /circuits/:id/reports/:month/intervals", list_intervals)
}

// `next` is the following page's `from`. `is_current` and `computed_at` are the report's.
data PeriodList {
  periods: List<Period>,
  next: Timestamp?,
  is_current: Bool,
  computed_at: Timestamp,
}

PeriodList is Json { writes_null = true }

fn list_periods(
  caller: SignedIn<Text>,
  request: Request,
  id: Str,
  month: YearMonth,
  wanted: WantedPeriods,
) -> PeriodList {
  database.read(request, state => {
    permit = access.to_view(state, caller, id)
    report = reports.find(state, permit, month)
    spans = reports.stored_labels(state, permit, month).spans
    (periods, next) = page_of_periods(permit.circuit.calendar(), month, spans, wanted)
    PeriodList { periods, next, is_current: report.is_current, computed_at: report.computed_at }
  })
}

data IntervalList {
  intervals: List<IntervalView>,
  next: Timestamp?,
  is_current: Bool,
  computed_at: Timestamp,
}

IntervalList is Json { writes_null = true }

data WantedIntervals is http.Query { from: Timestamp?, limit: PageSize = 100 }

fn list_intervals(
  caller: SignedIn<Text>,
  request: Request,
  id: Str,
  month: YearMonth,
  wanted: WantedIntervals,
) -> IntervalList {
  database.read(request, state => {
    permit = access.to_view(state, caller, id)
    calendar = permit.circuit.calendar()
    whole_month = calendar.intervals_in(month)
    report = reports.find(state, permit, month)
    page = whole_month.page(page_start(calendar, whole_month, wanted.from), wanted.limit)
    IntervalList {
      intervals: Labeling.of_report(state, permit, month, page).views(state, permit, page),
      next: if page.end < whole_month.end {
        Timestamp.of(calendar.start_of(page.end))
      } else {
        none
      },
      is_current: report.is_current,
      computed_at: report.computed_at,
    }
  })
}
