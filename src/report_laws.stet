// What a report has to say, in terms of the stored rows. recompute.stet is proved against this.
import time { YearMonth }
import ./calendar { Calendar, Stretch }
import ./labels { Reason }
import ./laws
import ./samples { sample_at }
import ./spans { spelled_out }
import ./state { Circuit, inside, Report, State, Window }

pub spec fn is_stale(state: State, tenant: Str, id: Str, month: YearMonth) -> Bool {
  state.stale.row((tenant, id, month)) is not none
}

pub spec fn has_report(state: State, id: Str, month: YearMonth) -> Bool {
  state.reports.row((id, month)) is not none
}

pub spec fn is_tracked(state: State, tenant: Str, id: Str, month: YearMonth) -> Bool {
  has_report(state, id, month) or is_stale(state, tenant, id, month)
}

// Whether the marks differ only in that some of this circuit's months have new ones.
pub spec fn only_marks(before: State, after: State, tenant: Str, id: Str) -> Bool {
  every key: (Text, Text, YearMonth) {
    identical(after.stale.row(key), before.stale.row(key))
      or (key.0 == tenant and key.1 == id and after.stale.row(key)?.owner == tenant)
  }
}

// Whether an interval's sample is one of those that `is_right_report` reads for the month.
pub spec fn depends_on(circuit: Circuit, month: YearMonth, interval: Int) -> Bool {
  Stretch { first, end } = circuit.calendar().intervals_in(month)
  first <= interval < end + circuit.rule.run_length - 1
}

pub spec fn touches(window: Window, calendar: Calendar, month: YearMonth) -> Bool {
  any interval: Int {
    calendar.is_in(interval, month) and calendar.overlaps(interval, window.start, window.end)
  }
}

// Whether an interval overlaps any of the circuit's windows.
pub spec fn is_in_window(state: State, id: Str, calendar: Calendar, interval: Int) -> Bool {
  any (key, stored) in state.windows.entries() {
    key.0 == id
      and inside(some(stored)) is some(window)
      and calendar.overlaps(interval, window.start, window.end)
  }
}

// Whether `later` comes after `earlier`, and no month between them has a report.
pub spec fn are_neighbors(state: State, id: Str, earlier: YearMonth, later: YearMonth) -> Bool {
  earlier < later and every month: YearMonth {
    not (earlier < month < later and has_report(state, id, month))
  }
}

// Whether the circuit's last report before `month` ended in an outage.
pub spec fn follows_outage(state: State, id: Str, month: YearMonth) -> Bool {
  any last: YearMonth {
    are_neighbors(state, id, last, month)
      and inside(state.reports.row((id, last))) is some(report)
      and report.ends_down
  }
}

// Whether a report, and the reason that it gives for each interval, are what the stored samples and
// windows call for, given how the last report ended.
pub spec fn is_right_report(
  state: State,
  id: Str,
  circuit: Circuit,
  month: YearMonth,
  report: Report,
  reasons: [Reason],
) -> Bool {
  (rule, calendar) = (circuit.rule, circuit.calendar())
  Stretch { first, end } = calendar.intervals_in(month)
  qualities = range_list(first, end + rule.run_length - 1)
    .map(interval => rule.quality_of(sample_at(state, id, interval)))

  report.rule == rule
    and report.was_down == follows_outage(state, id, month)
    and report.ends_down
      == laws.is_down(qualities, rule.run_length, report.was_down, end - first - 1)
    and report.figures.are_of(reasons)
    and reasons.size == end - first
    and every at, reason in reasons {
      is_down = laws.is_down(qualities, rule.run_length, report.was_down, at)
      labels.is_true_of(
        reason,
        qualities[at],
        is_in_window(state, id, calendar, first + at),
        is_down,
      )
    }
}

// Whether a change gives a month new samples or takes some away, or alters anything that its report
// was worked out from.
spec fn affects(before: State, after: State, id: Str, circuit: Circuit, month: YearMonth) -> Bool {
  calendar = circuit.calendar()
  is_reported = has_report(before, id, month)
  has_new_rule = inside(before.circuits.row(id)) is some(earlier) and earlier.rule != circuit.rule
  has_new_sample = any interval: Int {
    sample_at(after, id, interval) != sample_at(before, id, interval)
      and (calendar.is_in(interval, month)
        or (is_reported and depends_on(circuit, month, interval)))
  }

  has_new_window = any interval: Int {
    calendar.is_in(interval, month)
      and is_in_window(after, id, calendar, interval)
        != is_in_window(before, id, calendar, interval)
  }

  has_new_sample or (is_reported and (has_new_rule or has_new_window))
}

// Whether every month that a change affects is stale after it.
pub spec fn marks_all_it_affects(before: State, after: State) -> Bool {
  every id: Text {
    every month: YearMonth {
      if after.circuits.row(id) is some(stored)
          and inside(some(stored)) is some(circuit)
          and affects(before, after, id, circuit, month) {
        is_stale(after, stored.owner, id, month)
      }
    }
  }
}

// Whether each month that had a report, or was waiting for its first, still has one or is waiting.
pub spec fn forgets_no_month(before: State, after: State) -> Bool {
  every key: (Text, Text, YearMonth) {
    if is_tracked(before, key.0, key.1, key.2) { is_tracked(after, key.0, key.1, key.2) }
  }
}

// Whether each sample that a change adds is for an interval that ends by `deadline`.
pub spec fn adds_only_ended(before: State, after: State, deadline: Moment) -> Bool {
  every id: Text {
    every interval: Int {
      if inside(after.circuits.row(id)) is some(circuit)
          and sample_at(after, id, interval) is not none
          and sample_at(after, id, interval) != sample_at(before, id, interval) {
        circuit.calendar().micros_at(interval + 1) <= deadline.micros()
      }
    }
  }
}

// Whether a month's report, if it has one, has the figures of the labels that are stored with it.
pub spec fn counts_its_labels(state: State, key: (Text, YearMonth)) -> Bool {
  report = inside(state.reports.row(key)) else return true
  labeled = inside(state.labels.row(key)) else return false
  report.figures.are_of(spelled_out(labeled.spans))
}
