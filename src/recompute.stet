// Keeps track of which reports are out of date, and works them out again.
//
// A month depends on its own samples and windows, and on the first few samples after it. A change
// to those marks it as stale at once. It also depends on whether the month before ended in an
// outage. That's passed on as each report is saved, so a circuit's months go in order.
import time { YearMonth }
import server/saved_state { Tx }
import ./access { Permit }
import ./calendar { Stretch }
import ./figures { Figures }
import ./labels
import ./samples
import ./spans
import ./state { Circuit, Labels, Report, Stale, State }
import ./windows

fn mark(edit state: State, edit tx: Tx, permit: Permit, month: YearMonth) {
  state.stale.put((permit.tenant(), permit.id, month), permit.seal(Stale { stamp: tx.new_id() }))
}

// Marks the months from `first` through `last` that have samples. Each of those has a report, or is
// waiting for its first.
pub fn mark_months(
  edit state: State,
  edit tx: Tx,
  permit: Permit,
  first: YearMonth,
  last: YearMonth,
) {
  (tenant, id) = (permit.tenant(), permit.id)
  reported = state.reports.all().from((id, first)).through((id, last)).map(row => row.key().1)
  waiting =
    state.stale.all().from((tenant, id, first)).through((tenant, id, last)).map(row => row.key().2)
  for month in Set.of(reported + waiting) { mark(edit state, edit tx, permit, month) }
}

pub fn mark_all_months(edit state: State, edit tx: Tx, permit: Permit) {
  (first, last) = (YearMonth { year: 0, month: 1 }, YearMonth { year: 9999, month: 12 })
  mark_months(edit state, edit tx, permit, first, last)
}

// Marks the months of new samples, and any earlier ones with a run that they may complete.
pub fn mark_intervals(edit state: State, edit tx: Tx, permit: Permit, intervals: [Int]) {
  calendar = permit.circuit.calendar()

  // A long run can span many months, so this doesn't go back over those that it has dealt with.
  var done_until = 0  // No sample is from before 1970.
  for interval in intervals.sorted() {
    if interval < done_until { continue }
    month = calendar.month_of(interval)
    run_start = max(interval - (permit.circuit.rule.run_length - 1), done_until)
    mark(edit state, edit tx, permit, month)
    mark_months(edit state, edit tx, permit, calendar.month_of(run_start), month)
    done_until = calendar.intervals_in(month).end
  }
}

// Returns the circuit's earliest stale month. Its report and all later ones may yet change.
pub fn first_stale_month(state: State, permit: Permit) -> YearMonth? {
  state.stale.all().under((permit.tenant(), permit.id)).limit(1).keys().first()?.2
}

// `stamp` is the one that the month's mark had when the rest was worked out.
pub data Computed { month: YearMonth, stamp: Text, report: Report, labels: Labels }

// Works out the circuit's earliest stale month, if it has one.
pub fn compute(state: State, permit: Permit, now: Moment) -> Computed? {
  month = try first_stale_month(state, permit)
  stale = state.stale.get((permit.tenant(), permit.id, month)) else panic("it was just found")
  rule = permit.circuit.rule
  calendar = permit.circuit.calendar()
  intervals = calendar.intervals_in(month)
  with_overhang = Stretch { first: intervals.first, end: intervals.end + rule.run_length - 1 }
  qualities = samples.map(state, permit, with_overhang, sample => rule.quality_of(sample))

  declared = state.windows.all().under(permit.id).values().map(stored => {
    window = permit.open(stored)
    calendar.touched_by(window.start, window.end)
  })

  in_maintenance = windows.coverage(intervals, declared)

  // A month with no samples has no report, and leaves the circuit as it was.
  earlier =
    state.reports.all().under(permit.id).before((permit.id, month)).reversed().limit(1).values()
  was_down = earlier.first() is some(last) and permit.open(last).ends_down

  labeled = labels.label_month(qualities, in_maintenance, rule.run_length, was_down)
  figures = Figures.of_reasons(labeled.reasons)
  Computed {
    month,
    stamp: permit.open(stale).stamp,
    report: Report { rule, figures, was_down, ends_down: labeled.ends_down, computed_at: now },
    labels: Labels { spans: spans.pack(labeled.reasons) },
  }
}

// If the month changed while it was being worked out, it stays stale. The result is saved all the
// same, or a circuit whose samples never stop arriving would never get a report.
pub fn save(edit state: State, edit tx: Tx, permit: Permit, computed: Computed) {
  Computed { month, stamp, report, labels: month_labels } = computed
  key = (permit.id, month)
  state.reports.put(key, permit.seal(report))
  state.labels.put(key, permit.seal(month_labels))
  recomputations = permit.circuit.recomputations + 1
  state.circuits.put(permit.id, permit.seal(Circuit { ..permit.circuit, recomputations }))

  mark_key = (permit.tenant(), permit.id, month)
  if state.stale.get(mark_key) is some(stale) and permit.open(stale).stamp == stamp {
    state.stale.remove(mark_key)
  }

  later = state.reports.all().under(permit.id).after(key).limit(1).to_list()
  if later.first() is some(((_, next_month), next))
      and permit.open(next).was_down != report.ends_down {
    mark(edit state, edit tx, permit, next_month)
  }
}
