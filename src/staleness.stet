// Keeps track of which reports are out of date.
//
// A month depends on its own samples and windows, on its circuit's rule, and on the first few
// samples after it. A change to those marks it as stale at once.
import time { YearMonth }
import server/saved_state { Tx }
import ./access { Permit }
import ./calendar { Calendar, is_in_one_month, Stretch }
import ./report_laws { depends_on, has_report, is_stale, is_tracked, only_marks, touches }
import ./state { Circuit, Stale, State, Window }

pub fn mark(edit state: State, edit tx: Tx, permit: Permit, months: [YearMonth]) {
  claim every month in months { is_stale(state, permit.tenant(), permit.id, month) }
  claim only_marks(old state, state, permit.tenant(), permit.id)

  for done, month in months {
    invariant every earlier in months[..done] {
      is_stale(state, permit.tenant(), permit.id, earlier)
    }

    invariant only_marks(old state, state, permit.tenant(), permit.id)

    state.stale.put((permit.tenant(), permit.id, month), permit.seal(Stale { stamp: tx.new_id() }))
  }
}

// Returns the months that have reports, in order. There are a few hundred at most, and a proof
// can't follow a walk that's narrowed by month.
pub fn reported_months(state: State, permit: Permit) -> List<YearMonth> {
  claim every month: YearMonth { result.has(month) == has_report(state, permit.id, month) }
  claim result.is_sorted()

  state.reports.all().under(permit.id).keys().map(key => key.1)
}

pub fn stale_months(state: State, permit: Permit) -> List<YearMonth> {
  claim every month: YearMonth {
    result.has(month) == is_stale(state, permit.tenant(), permit.id, month)
  }

  keys = state.stale.all().under((permit.tenant(), permit.id)).keys()
  prove every key in keys {
    key.0 == permit.tenant() and key.1 == permit.id and state.stale.row(key) is not none
  }

  keys.map(key => key.2)
}

// A month is tracked from its first sample on, even if all of them are withdrawn. So each of these
// has a report, or is waiting for its first.
pub fn tracked_months(state: State, permit: Permit) -> List<YearMonth> {
  claim every month: YearMonth {
    result.has(month) == is_tracked(state, permit.tenant(), permit.id, month)
  }

  Set.of(reported_months(state, permit) + stale_months(state, permit)).keys()
}

pub fn mark_all_months(edit state: State, edit tx: Tx, permit: Permit) {
  claim only_marks(old state, state, permit.tenant(), permit.id)
  claim every month: YearMonth {
    if has_report(old state, permit.id, month) {
      is_stale(state, permit.tenant(), permit.id, month)
    }
  }

  mark(edit state, edit tx, permit, tracked_months(state, permit))
}

// Marks the tracked months that the window touches.
pub fn mark_window(edit state: State, edit tx: Tx, permit: Permit, window: Window) {
  claim only_marks(old state, state, permit.tenant(), permit.id)
  claim every month: YearMonth {
    if has_report(old state, permit.id, month)
        and touches(window, permit.circuit.calendar(), month) {
      is_stale(state, permit.tenant(), permit.id, month)
    }
  }

  calendar = permit.circuit.calendar()
  touched = calendar.touched_by(window.start, window.end)
  months = tracked_months(state, permit).filter(month => {
    intervals = calendar.intervals_in(month)
    intervals.first < touched.end and touched.first < intervals.end
  })

  mark(edit state, edit tx, permit, months)
}

// Marks the months of samples that are new or withdrawn, and any earlier ones with a run that they
// may complete or break.
pub fn mark_intervals(edit state: State, edit tx: Tx, permit: Permit, intervals: [Int]) {
  claim only_marks(old state, state, permit.tenant(), permit.id)
  claim every month: YearMonth {
    every interval in intervals {
      if permit.circuit.calendar().is_in(interval, month)
          or (has_report(old state, permit.id, month)
            and depends_on(permit.circuit, month, interval)) {
        is_stale(state, permit.tenant(), permit.id, month)
      }
    }
  }

  sorted = intervals.sorted()
  own = months_of(permit.circuit.calendar(), sorted)
  candidates = tracked_months(state, permit)
  var dependent = List<YearMonth>()
  for done, month in candidates {
    invariant every earlier in candidates[..done] {
      if any interval in sorted { depends_on(permit.circuit, earlier, interval) } {
        dependent.has(earlier)
      }
    }

    if depends_on_any(permit.circuit, month, sorted) { dependent.push(month) }
  }

  months = Set.of(own + dependent).keys()
  prove every month: YearMonth {
    every interval in intervals {
      if permit.circuit.calendar().is_in(interval, month) { months.has(month) }
    }
  }

  prove every month: YearMonth {
    every interval in intervals {
      if has_report(state, permit.id, month) and depends_on(permit.circuit, month, interval) {
        months.has(month)
      }
    }
  }

  mark(edit state, edit tx, permit, months)
}

fn depends_on_any(circuit: Circuit, month: YearMonth, intervals: [Int]) -> Bool {
  proved require intervals.is_sorted()
  claim result == any interval in intervals { depends_on(circuit, month, interval) }

  Stretch { first, end } = circuit.calendar().intervals_in(month)
  next = intervals.get(intervals.partition_point(interval => interval < first)) else return false
  next < end + circuit.rule.run_length - 1
}

// Returns the months that the intervals are in. If they're sorted, it has each of those once.
fn months_of(calendar: Calendar, intervals: [Int]) -> List<YearMonth> {
  claim every month: YearMonth {
    every interval in intervals {
      if calendar.is_in(interval, month) { result.has(month) }
    }
  }

  var months = List<YearMonth>(), latest = Stretch { first: 0, end: 0 }
  for interval in intervals {
    invariant every month: YearMonth {
      every other: Int {
        if calendar.is_in(other, month) and latest.has(other) { months.has(month) }
      }
    }

    if latest.first <= interval < latest.end { continue }
    its_month = calendar.month_of(interval)
    months.push(its_month)
    latest = calendar.intervals_in(its_month)
    prove every month: YearMonth {
      every other: Int {
        if calendar.is_in(other, month) and calendar.is_in(other, its_month) { month == its_month }
      }
    } by {
      is_in_one_month(calendar, other, month, its_month)
    }
  }

  months
}

// Returns the circuit's earliest stale month. Its report and all later ones may yet change.
pub fn first_stale_month(state: State, permit: Permit) -> YearMonth? {
  claim if result is some(month) { is_stale(state, permit.tenant(), permit.id, month) }
  claim every month: YearMonth {
    if is_stale(state, permit.tenant(), permit.id, month) {
      result is some(first) and first <= month
    }
  }

  state.stale.all().under((permit.tenant(), permit.id)).limit(1).keys().first()?.2
}
