// Keeps track of which reports are out of date, and works them out again.
//
// A month depends on its own samples and windows, and on the first few samples after it. A change
// to those marks it as stale at once. It also depends on whether the month before ended in an
// outage. That's passed on as each report is saved, so a circuit's months go in order.
import time { YearMonth }
import server/saved_state { Tx }
import ./access { Permit }
import ./calendar { Stretch }
import ./figures { Figures }
import ./labels
import ./report_laws { follows_outage, has_report, is_in_window, is_right_report, is_stale }
import ./samples
import ./spans
import ./state { Circuit, inside, Labels, Report, Stale, State }
import ./windows

fn mark(edit state: State, edit tx: Tx, permit: Permit, month: YearMonth) {
  state.stale.put((permit.tenant(), permit.id, month), permit.seal(Stale { stamp: tx.new_id() }))
}

// Marks the months from `first` through `last` that have samples. Each of those has a report, or is
// waiting for its first.
pub fn mark_months(
  edit state: State,
  edit tx: Tx,
  permit: Permit,
  first: YearMonth,
  last: YearMonth,
) {
  (tenant, id) = (permit.tenant(), permit.id)
  reported = state.reports.all().from((id, first)).through((id, last)).map(row => row.key().1)
  waiting =
    state.stale.all().from((tenant, id, first)).through((tenant, id, last)).map(row => row.key().2)
  for month in Set.of(reported + waiting) { mark(edit state, edit tx, permit, month) }
}

pub fn mark_all_months(edit state: State, edit tx: Tx, permit: Permit) {
  (first, last) = (YearMonth { year: 0, month: 1 }, YearMonth { year: 9999, month: 12 })
  mark_months(edit state, edit tx, permit, first, last)
}

// Marks the months of new samples, and any earlier ones with a run that they may complete.
pub fn mark_intervals(edit state: State, edit tx: Tx, permit: Permit, intervals: [Int]) {
  calendar = permit.circuit.calendar()

  // A long run can span many months, so this doesn't go back over those that it has dealt with.
  var done_until = 0  // No sample is from before 1970.
  for interval in intervals.sorted() {
    if interval < done_until { continue }
    month = calendar.month_of(interval)
    run_start = max(interval - (permit.circuit.rule.run_length - 1), done_until)
    mark(edit state, edit tx, permit, month)
    mark_months(edit state, edit tx, permit, calendar.month_of(run_start), month)
    done_until = calendar.intervals_in(month).end
  }
}

// Returns the circuit's earliest stale month. Its report and all later ones may yet change.
pub fn first_stale_month(state: State, permit: Permit) -> YearMonth? {
  claim if result is some(month) { is_stale(state, permit.tenant(), permit.id, month) }
  claim every month: YearMonth {
    if is_stale(state, permit.tenant(), permit.id, month) {
      result is some(first) and first <= month
    }
  }

  state.stale.all().under((permit.tenant(), permit.id)).limit(1).keys().first()?.2
}

// `stamp` is the one that the month's mark had when the rest was worked out.
pub data Computed { month: YearMonth, stamp: Text, report: Report, labels: Labels }

// Works out the circuit's earliest stale month, if it has one.
pub fn compute(state: State, permit: Permit, now: Moment) -> Computed? {
  claim every month: YearMonth {
    if is_stale(state, permit.tenant(), permit.id, month) {
      result is some(computed) and computed.month <= month
    }
  }

  claim if result is some(computed) {
    inside(state.stale.row((permit.tenant(), permit.id, computed.month)))?.stamp == computed.stamp
  }

  claim if result is some(computed) {
    reasons = spans.spelled_out(computed.labels.spans)
    is_right_report(state, permit.id, permit.circuit, computed.month, computed.report, reasons)
  }

  month = try first_stale_month(state, permit)
  stale = state.stale.get((permit.tenant(), permit.id, month)) else panic("it was just found")
  rule = permit.circuit.rule
  calendar = permit.circuit.calendar()
  intervals = calendar.intervals_in(month)
  with_overhang = Stretch { first: intervals.first, end: intervals.end + rule.run_length - 1 }
  qualities = samples.map(state, permit, with_overhang, sample => rule.quality_of(sample))

  prove qualities == range_list(intervals.first, intervals.end + rule.run_length - 1)
    .map(interval => rule.quality_of(samples.sample_at(state, permit.id, interval)))
  in_maintenance = maintenance_in(state, permit, intervals)
  was_down = was_down_before(state, permit, month)
  labeled = labels.label_month(qualities, in_maintenance, rule.run_length, was_down)
  figures = Figures.of_reasons(labeled.reasons)
  Computed {
    month,
    stamp: permit.open(stale).stamp,
    report: Report { rule, figures, was_down, ends_down: labeled.ends_down, computed_at: now },
    labels: Labels { spans: spans.pack(labeled.reasons) },
  }
}

fn maintenance_in(state: State, permit: Permit, intervals: Stretch) -> List<Bool> {
  claim result.size == intervals.end - intervals.first
  claim every at in 0..result.size {
    result[at] == is_in_window(state, permit.id, permit.circuit.calendar(), intervals.first + at)
  }

  rows = state.windows.all().under(permit.id).to_list()
  declared = rows.map(((_, stored)) => {
    window = permit.open(stored)
    permit.circuit.calendar().touched_by(window.start, window.end)
  })

  prove every row in rows {
    row.0.0 == permit.id and identical(state.windows.row(row.0), some(row.1))
  }

  prove every row in rows {
    any entry in state.windows.entries() { identical(entry, row) }
  }

  prove every entry in state.windows.entries() {
    if entry.0.0 == permit.id {
      any row in rows { identical(entry, row) }
    }
  }

  prove every at in 0..rows.size {
    inside(some(rows[at].1)) is some(window) and every interval: Int {
      declared[at].has(interval)
        == permit.circuit.calendar().overlaps(interval, window.start, window.end)
    }
  }

  windows.coverage(intervals, declared)
}

// A month with no samples has no report, and leaves the circuit as it was.
fn was_down_before(state: State, permit: Permit, month: YearMonth) -> Bool {
  claim result == follows_outage(state, permit.id, month)

  last = reported_months(state, permit).last_where(reported => reported < month) else return false
  stored = state.reports.get((permit.id, last)) else panic("it was just found")
  permit.open(stored).ends_down
}

// Returns the months that have reports, in order. There are a few hundred at most, and a proof
// can't follow a walk that's narrowed by month.
fn reported_months(state: State, permit: Permit) -> List<YearMonth> {
  claim every month: YearMonth { result.has(month) == has_report(state, permit.id, month) }
  claim result.is_sorted()

  state.reports.all().under(permit.id).keys().map(key => key.1)
}

// If the month changed while it was being worked out, it stays stale. The result is saved all the
// same, or a circuit whose samples never stop arriving would never get a report.
pub fn save(edit state: State, edit tx: Tx, permit: Permit, computed: Computed) {
  Computed { month, stamp, report, labels: month_labels } = computed
  key = (permit.id, month)
  state.reports.put(key, permit.seal(report))
  state.labels.put(key, permit.seal(month_labels))
  recomputations = permit.circuit.recomputations + 1
  state.circuits.put(permit.id, permit.seal(Circuit { ..permit.circuit, recomputations }))

  mark_key = (permit.tenant(), permit.id, month)
  if state.stale.get(mark_key) is some(stale) and permit.open(stale).stamp == stamp {
    state.stale.remove(mark_key)
  }

  later = state.reports.all().under(permit.id).after(key).limit(1).to_list()
  if later.first() is some(((_, next_month), next))
      and permit.open(next).was_down != report.ends_down {
    mark(edit state, edit tx, permit, next_month)
  }
}
