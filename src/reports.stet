// Finds a circuit's monthly reports, and says how each one now stands.
import error
import format { Flat }
import json { Json }
import time { Timestamp, YearMonth }
import ./access { Permit }
import ./month_views { AssessmentView, FiguresView }
import ./report_laws { has_report, is_stale, is_tracked }
import ./staleness
import ./state { Labels, Report, State }
import ./statement_laws { is_latest }
import ./statements
import ./terms

// The month has to have a report.
pub fn stored_report(state: State, permit: Permit, month: YearMonth) -> Report {
  row = state.reports.get((permit.id, month)) else panic("the month has a report")
  permit.open(row)
}

// The month has to have a report. To show these with their frames, use a Labeling.
pub fn stored_labels(state: State, permit: Permit, month: YearMonth) -> Labels {
  row = state.labels.get((permit.id, month)) else panic("a report is saved with its labels")
  permit.open(row)
}

// `is_current` is false while a recomputation that may change the report is still to finish.
pub data ReportView {
  figures: Flat<FiguresView>,
  is_current: Bool,
  computed_at: Timestamp,
  assessment: Flat<AssessmentView>,
  statement_version: Int?,
  statement_stands: Bool?,
}

pub ReportView is Json { writes_null = true }

// What all of a circuit's reports depend on. A list reads it once, and not again for each month.
data Context { first_stale: YearMonth?, terms_starts: List<YearMonth> }

spec fn Context.is_for(self, state: State, permit: Permit) -> Bool {
  terms.are_starts(state, permit.id, @terms_starts)
    and (@first_stale is none
      or (@first_stale is some(first) and is_stale(state, permit.tenant(), permit.id, first)))
    and every month: YearMonth {
      not is_stale(state, permit.tenant(), permit.id, month)
        or (@first_stale is some(first) and first <= month)
    }
}

fn Context.new(state: State, permit: Permit) -> Context {
  claim result.is_for(state, permit)

  Context {
    first_stale: staleness.first_stale_month(state, permit),
    terms_starts: terms.all_starts(state, permit),
  }
}

fn view(
  state: State,
  permit: Permit,
  context: Context,
  month: YearMonth,
  report: Report,
) -> ReportView {
  proved require context.is_for(state, permit)

  // An earlier month that's stale may yet pass an outage on to this one.
  claim result.is_current == every other: YearMonth {
    other > month or not is_stale(state, permit.tenant(), permit.id, other)
  }

  claim is_latest(state, permit.id, month, result.statement_version)
  claim (result.statement_stands is none)
    == (result.statement_version is none or not result.is_current)

  is_current = not (context.first_stale is some(stale) and stale <= month)
  promised = terms.in_force_among(state, permit, context.terms_starts, month)
  assessment = promised.map(it => it.assess(report.figures))
  statement_version = statements.latest_version(state, permit, month)
  statement_stands = if is_current and statement_version is some(version) {
    some(statements.stands(state, permit, month, version, report, promised))
  } else {
    none
  }

  ReportView {
    figures: Flat(FiguresView(permit.circuit, month, report)),
    is_current,
    computed_at: Timestamp.of(report.computed_at),
    assessment: Flat(AssessmentView(assessment)),
    statement_version,
    statement_stands,
  }
}

// Returns the circuit's reports, oldest first.
pub fn all(state: State, permit: Permit) -> List<ReportView> {
  context = Context(state, permit)
  state.reports.all()
    .under(permit.id)
    .to_list()
    .map((((_, month), stored)) => { view(state, permit, context, month, permit.open(stored)) })
}

// Returns none until the month's first report is saved.
fn saved(state: State, permit: Permit, context: Context, month: YearMonth) -> ReportView? {
  proved require context.is_for(state, permit)
  claim (result is not none) == has_report(state, permit.id, month)

  stored = try state.reports.get((permit.id, month))
  view(state, permit, context, month, permit.open(stored))
}

// Returns each tracked month, oldest first, with its report if it has one yet.
pub fn by_month(state: State, permit: Permit) -> List<(YearMonth, ReportView?)> {
  claim every month: YearMonth {
    result.any(row => row.0 == month) == is_tracked(state, permit.tenant(), permit.id, month)
  }

  claim every (month, report) in result {
    (report is not none) == has_report(state, permit.id, month)
  }

  months = staleness.tracked_months(state, permit).sorted()
  context = Context(state, permit)
  months.map(month => (month, saved(state, permit, context, month)))
}

// Fails with 404 if the month never had samples, and with 409 if its first report isn't ready.
pub fn find(state: State, permit: Permit, month: YearMonth) -> ReportView {
  if saved(state, permit, Context(state, permit), month) is some(report) { return report }
  check_is_tracked(state, permit, month)
  fail not_ready()
}

// Fails with 404 if the month has never had a sample.
pub fn check_is_tracked(state: State, permit: Permit, month: YearMonth) {
  if not state.reports.has((permit.id, month))
      and not state.stale.has((permit.tenant(), permit.id, month)) {
    fail error.new(404, "That month has no samples.", code: "no_samples")
  }
}

pub fn not_ready() -> error.Error {
  error.conflict("That month's report is still being computed.", code: "not_ready")
}
