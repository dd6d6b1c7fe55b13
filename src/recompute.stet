// Works out the reports that are out of date.
//
// A month depends on whether the one before ended in an outage. That's passed on as each report is
// saved, so a circuit's months go in order.
import time { YearMonth }
import server/saved_state { Tx }
import ./access { Permit }
import ./archive
import ./calendar { Stretch }
import ./figures { Figures }
import ./labelings { Labeling }
import ./labels { Reason }
import ./open_pages
import ./report_laws { are_neighbors, follows_outage, is_in_window, is_right_report, is_stale }
import ./reports
import ./rule { Quality }
import ./samples
import ./spans
import ./staleness { first_stale_month, mark, reported_months }
import ./state { inside, Labels, Report, State }
import ./statement_laws { are_maintenance_gaps, is_latest, is_same }
import ./statements
import ./windows
import ./withdrawal_laws { has_same_frames }

// `stamp` is the one that the month's mark had when the rest was worked out.
pub type Computed {
  pub readonly month: YearMonth,
  pub readonly stamp: Text,
  pub readonly report: Report,
  pub readonly labels: Labels,
}
  claim @report.figures.are_of(spans.spelled_out(@labels.spans))

// Works out the circuit's earliest stale month, if it has one.
pub fn compute(state: State, permit: Permit, now: Moment) -> Computed? {
  claim every month: YearMonth {
    if is_stale(state, permit.tenant(), permit.id, month) {
      result is some(computed) and computed.month <= month
    }
  }

  claim if result is some(computed) {
    inside(state.stale.row((permit.tenant(), permit.id, computed.month)))?.stamp == computed.stamp
  }

  claim if result is some(computed) {
    reasons = spans.spelled_out(computed.labels.spans)
    is_right_report(state, permit.id, permit.circuit, computed.month, computed.report, reasons)
  }

  claim if result is some(computed) {
    first = permit.circuit.calendar().intervals_in(computed.month).first
    reasons = spans.spelled_out(computed.labels.spans)
    computed.labels.maintenance_gaps is some(maintenance_gaps)
      and are_maintenance_gaps(state, permit.id, first, reasons, maintenance_gaps)
  }

  // It names a statement only when that's the latest, and has the same labels and gaps. It always
  // does then, unless a withdrawal since has let one of the month's own samples get other frames.
  claim if result is some(computed) and computed.labels.maintenance_gaps is some(maintenance_gaps) {
    intervals = permit.circuit.calendar().intervals_in(computed.month)
    reasons = spans.spelled_out(computed.labels.spans)
    every version: Int {
      if is_latest(state, permit.id, computed.month, version)
          and inside(state.snapshots.row((permit.id, computed.month, version))) is some(snapshot)
          and is_same(snapshot, intervals.first, reasons, maintenance_gaps) {
        computed.report.same_intervals_as == version
          or (snapshot.withdrawal_count != permit.circuit.withdrawal_count
            and not has_same_frames(state, permit.id, snapshot.withdrawal_count, intervals))
      } else {
        computed.report.same_intervals_as != version
      }
    }
  }

  claim if result is some(computed) {
    computed.labels.withdrawal_count == permit.circuit.withdrawal_count
  }

  month = try first_stale_month(state, permit)
  stale = state.stale.get((permit.tenant(), permit.id, month)) else panic("it was just found")

  // Read these before the large lists are made. When memory is short, a read of the disk can ask
  // for as much again as the task is using.
  was_down = was_down_before(state, permit, month)
  issued = latest_issued(state, permit, month)
  rule = permit.circuit.rule
  calendar = permit.circuit.calendar()
  intervals = calendar.intervals_in(month)
  with_overhang = Stretch { first: intervals.first, end: intervals.end + rule.run_length - 1 }
  qualities = samples.map(state, permit, with_overhang, sample => rule.quality_of(sample))

  prove qualities == range_list(intervals.first, intervals.end + rule.run_length - 1)
    .map(interval => rule.quality_of(samples.sample_at(state, permit.id, interval)))
  in_maintenance = maintenance_in(state, permit, intervals)
  labeled = labels.label_month(qualities, in_maintenance, rule.run_length, was_down)
  figures = Figures.of_reasons(labeled.reasons)
  maintenance_gaps = maintenance_gaps_in(intervals.first, labeled.reasons, figures, qualities)
  same_intervals_as = if issued is some((version, labeling))
      and labeling.reasons == labeled.reasons
      and labeling.in_maintenance_gap == windows.coverage(intervals, maintenance_gaps) {
    some(version)
  } else {
    none
  }

  Computed {
    month,
    stamp: permit.open(stale).stamp,
    report: Report {
      rule,
      figures,
      was_down,
      ends_down: labeled.ends_down,
      computed_at: now,
      same_intervals_as,
    },
    labels: Labels {
      spans: spans.pack(labeled.reasons),
      maintenance_gaps,
      withdrawal_count: permit.circuit.withdrawal_count,
    },
  }
}

// Returns the intervals in maintenance that have no sample. The lists start at interval `first`.
fn maintenance_gaps_in(
  first: Int,
  reasons: [Reason],
  figures: Figures,
  qualities: [Quality],
) -> List<Stretch> {
  proved require figures.are_of(reasons), reasons.size <= qualities.size
  claim every at, reason in reasons {
    windows.is_in_any(result, first + at) == (reason is :maintenance and qualities[at] is :missing)
  }

  if figures.maintenance == 0 { return [] }
  windows.stretches_where(
    first,
    reasons.size,
    at => reasons[at] is :maintenance and qualities[at] is :missing,
  )
}

// Returns the version and the labels of the month's latest statement, if it has one, and none of
// its frames have been withdrawn and replaced by others.
fn latest_issued(state: State, permit: Permit, month: YearMonth) -> (Int, Labeling)? {
  version = try statements.latest_version(state, permit, month)
  stored =
    state.snapshots.get((permit.id, month, version)) else panic("it's saved with its statement")
  snapshot = permit.open(stored)
  intervals = permit.circuit.calendar().intervals_in(month)
  if archive.has_replacement(state, permit, intervals, snapshot.withdrawal_count) { return none }
  (version, Labeling.of_snapshot(snapshot, intervals))
}

fn maintenance_in(state: State, permit: Permit, intervals: Stretch) -> List<Bool> {
  claim result.size == intervals.end - intervals.first
  claim every at in 0..result.size {
    result[at] == is_in_window(state, permit.id, permit.circuit.calendar(), intervals.first + at)
  }

  rows = state.windows.all().under(permit.id).to_list()
  declared = rows.map(((_, stored)) => {
    window = permit.open(stored)
    permit.circuit.calendar().touched_by(window.start, window.end)
  })

  prove every row in rows {
    row.0.0 == permit.id and identical(state.windows.row(row.0), some(row.1))
  }

  prove every row in rows {
    any entry in state.windows.entries() { identical(entry, row) }
  }

  prove every entry in state.windows.entries() {
    if entry.0.0 == permit.id {
      any row in rows { identical(entry, row) }
    }
  }

  prove every at in 0..rows.size {
    inside(some(rows[at].1)) is some(window) and every interval: Int {
      declared[at].has(interval)
        == permit.circuit.calendar().overlaps(interval, window.start, window.end)
    }
  }

  windows.coverage(intervals, declared)
}

// A month that never had samples has no report, and leaves the circuit as it was.
fn was_down_before(state: State, permit: Permit, month: YearMonth) -> Bool {
  claim result == follows_outage(state, permit.id, month)

  last = reported_months(state, permit).last_where(reported => reported < month) else return false
  reports.stored_report(state, permit, last).ends_down
}

// If the month changed while it was being worked out, it stays stale. The result is saved all the
// same, or a circuit whose samples never stop arriving would never get a report.
pub fn save(edit state: State, edit tx: Tx, permit: Permit, computed: Computed) {
  claim inside(state.reports.row((permit.id, computed.month))) == computed.report
  claim inside(state.labels.row((permit.id, computed.month))) == computed.labels

  // No mark is lost, but for the one that this was worked out for.
  claim every month: YearMonth {
    if inside((old state).stale.row((permit.tenant(), permit.id, month))) is some(stale) {
      is_stale(state, permit.tenant(), permit.id, month)
        == not (month == computed.month and stale.stamp == computed.stamp)
    }
  }

  // If the next report assumed that this month ended the other way, it's now stale.
  claim every next: YearMonth {
    if are_neighbors(old state, permit.id, computed.month, next)
        and inside((old state).reports.row((permit.id, next))) is some(report)
        and report.was_down != computed.report.ends_down {
      is_stale(state, permit.tenant(), permit.id, next)
    }
  }

  Computed { month, stamp, report, labels: month_labels } = computed
  next_month = reported_months(state, permit).first_where(reported => reported > month)
  key = (permit.id, month)
  state.reports.put(key, permit.seal(report))
  state.labels.put(key, permit.seal(month_labels))
  open_pages.tell(edit state, permit)

  mark_key = (permit.tenant(), permit.id, month)
  if state.stale.get(mark_key) is some(stale) and permit.open(stale).stamp == stamp {
    state.stale.remove(mark_key)
  }

  if next_month is some(next)
      and reports.stored_report(state, permit, next).was_down != report.ends_down {
    mark(edit state, edit tx, permit, [next])
  }
}
