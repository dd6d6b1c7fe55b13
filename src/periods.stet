// Shows a month's labels as periods, for its report or a statement.
import json { Json }
import time { Timestamp, YearMonth }
import server/http
import ./calendar { Calendar }
import ./labels { Label, Reason }
import ./paging { page_start, PageSize }
import ./spans { Span }

// Intervals in a row that have the same reason.
pub data Period is Json {
  start: Timestamp,
  end: Timestamp,
  intervals: Int,
  label: Label,
  reason: Reason,
}

pub data WantedPeriods { label: Label?, from: Timestamp?, limit: PageSize = 100 }
pub WantedPeriods is http.Query

// Returns a page of a month's periods, and the following page's `from`.
pub fn page_of_periods(
  calendar: Calendar,
  month: YearMonth,
  month_spans: [Span],
  wanted: WantedPeriods,
) -> (List<Period>, Timestamp?) {
  whole_month = calendar.intervals_in(month)
  from = page_start(calendar, whole_month, wanted.from)
  var periods = List<Period>(), end = whole_month.first
  for span in month_spans {
    end += span.size
    if end <= from or (wanted.label is some(label) and span.reason.label != label) { continue }

    start = Timestamp.of(calendar.start_of(end - span.size))
    if periods.size == wanted.limit { return (periods, start) }

    periods.push(Period {
      start,
      end: Timestamp.of(calendar.start_of(end)),
      intervals: span.size,
      label: span.reason.label,
      reason: span.reason,
    })
  }

  (periods, none)
}
