// Finds a month's statements, and says whether its latest still stands.
import error
import format { Flat }
import json { Json }
import time { Timestamp, YearMonth }
import ./access { Permit }
import ./month_views { AssessmentView, FiguresView }
import ./promise { Credit, Terms }
import ./state { Report, State, Statement }
import ./statement_laws { is_latest }

pub data StatementView {
  version: Int,
  issued_at: Timestamp,
  note: Text,
  credits: List<Credit>?,
  figures: Flat<FiguresView>,
  computed_at: Timestamp,
  assessment: Flat<AssessmentView>,
}

pub StatementView is Json { writes_null = true }

pub fn view(permit: Permit, month: YearMonth, version: Int, statement: Statement) -> StatementView {
  Statement { issued_at, note, report, terms: promised, assessment } = statement
  StatementView {
    version,
    issued_at: Timestamp.of(issued_at),
    note,
    credits: promised?.credits,
    figures: Flat(FiguresView(permit.circuit, month, report)),
    computed_at: Timestamp.of(report.computed_at),
    assessment: Flat(AssessmentView(assessment)),
  }
}

pub fn latest_version(state: State, permit: Permit, month: YearMonth) -> Int? {
  claim is_latest(state, permit.id, month, result)

  state.statements.all().under((permit.id, month)).reversed().limit(1).keys().first()?.2
}

// Whether the month's latest statement, which is `version`, agrees with its current report and
// terms.
pub fn stands(
  state: State,
  permit: Permit,
  month: YearMonth,
  version: Int,
  report: Report,
  promised: Terms?,
) -> Bool {
  stored = state.statements.get((permit.id, month, version)) else panic("that's its latest")
  statement = permit.open(stored)
  report.same_intervals_as == version
    and report.rule == statement.report.rule
    and promised == statement.terms
}

pub fn find(state: State, permit: Permit, month: YearMonth, version: Int) -> StatementView {
  stored = error.found(state.statements.get((permit.id, month, version)))
  view(permit, month, version, permit.open(stored))
}
