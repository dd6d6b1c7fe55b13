// What terms and statements have to say, in terms of the stored rows.
import time { YearMonth }
import ./calendar { Stretch }
import ./labels { Reason }
import ./promise { Terms }
import ./report_laws { is_stale }
import ./samples { sample_at }
import ./spans { spelled_out }
import ./state { Circuit, inside, Report, Snapshot, State, Statement, StatementKey }
import ./windows { is_in_any }

// Whether `promised` is the terms of the last month up to this one that has any.
pub spec fn is_in_force(state: State, id: Str, month: YearMonth, promised: Terms?) -> Bool {
  if promised is none {
    return every from: YearMonth { from > month or state.terms.row((id, from)) is none }
  }

  any from: YearMonth {
    from <= month and inside(state.terms.row((id, from))) == promised and every later: YearMonth {
      not (from < later <= month) or state.terms.row((id, later)) is none
    }
  }
}

// Whether `version` is the month's latest, or is none and the month has no statement.
pub spec fn is_latest(state: State, id: Str, month: YearMonth, version: Int?) -> Bool {
  (version is none
      or (version is some(last) and state.statements.row((id, month, last)) is not none))
    and every other: Int {
      state.statements.row((id, month, other)) is none or (version is some(last) and other <= last)
    }
}

// Whether the stretches have just the intervals in maintenance that have no sample. `reasons` is
// for the intervals from `first` on.
pub spec fn are_maintenance_gaps(
  state: State,
  id: Str,
  first: Int,
  reasons: [Reason],
  maintenance_gaps: [Stretch],
) -> Bool {
  every at, reason in reasons {
    is_in_any(maintenance_gaps, first + at)
      == (reason is :maintenance and sample_at(state, id, first + at) is none)
  }
}

// Whether two sets of labels and maintenance gaps are the same for each interval from `first` on.
pub spec fn is_same(
  snapshot: Snapshot,
  first: Int,
  reasons: [Reason],
  maintenance_gaps: [Stretch],
) -> Bool {
  spelled_out(snapshot.spans) == reasons and every at in 0..reasons.size {
    is_in_any(snapshot.maintenance_gaps, first + at) == is_in_any(maintenance_gaps, first + at)
  }
}

// Whether the month has ended, and neither it nor an earlier one is waiting to be recomputed.
pub spec fn may_issue(
  state: State,
  tenant: Str,
  id: Str,
  circuit: Circuit,
  month: YearMonth,
  now: Moment,
) -> Bool {
  calendar = circuit.calendar()
  calendar.micros_at(calendar.intervals_in(month).end) <= now.micros()
    and every other: YearMonth { other > month or not is_stale(state, tenant, id, other) }
}

// Whether a snapshot has its month's labels.
pub spec fn copies_labels(state: State, id: Str, month: YearMonth, snapshot: Snapshot) -> Bool {
  labeled = inside(state.labels.row((id, month))) else return false
  snapshot.spans == labeled.spans
    and (labeled.maintenance_gaps is none or labeled.maintenance_gaps == snapshot.maintenance_gaps)
}

// Whether a statement has its month's report, and is judged by the terms that apply.
pub spec fn copies_report(state: State, key: StatementKey, statement: Statement) -> Bool {
  (id, month, version) = key
  report = inside(state.reports.row((id, month))) else return false

  statement.report == Report { ..report, same_intervals_as: version }
    and is_in_force(state, id, month, statement.terms)
    and match (statement.terms, statement.assessment) {
      (some(promised), some(assessment)) => assessment.is_right(promised, report.figures)
      (none, none) => true
      else => false
    }
}

// Whether each statement that a change adds copies a current report on a month that has ended.
pub spec fn issues_only_current(before: State, after: State, now: Moment) -> Bool {
  every key: StatementKey {
    if before.statements.row(key) is none and after.statements.row(key) is not none {
      before.circuits.row(key.0) is some(stored)
        and inside(some(stored)) is some(circuit)
        and may_issue(before, stored.owner, key.0, circuit, key.1, now)
        and inside(after.statements.row(key)) is some(statement)
        and inside(after.snapshots.row(key)) is some(snapshot)
        and copies_report(before, key, statement)
        and copies_labels(before, key.0, key.1, snapshot)
        and snapshot.withdrawal_count == circuit.withdrawal_count
    }
  }
}

// Whether each statement that a change adds has the figures of its own labels.
pub spec fn figures_agree(before: State, after: State) -> Bool {
  every key: StatementKey {
    if before.statements.row(key) is none and inside(after.statements.row(key)) is some(statement) {
      inside(after.snapshots.row(key)) is some(snapshot)
        and statement.report.figures.are_of(spelled_out(snapshot.spans))
    }
  }
}
