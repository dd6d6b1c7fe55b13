// Finds a month's statements, and says whether its latest still stands.
import error
import json { Json }
import time { Timestamp, YearMonth }
import ./access { Permit }
import ./figures { Percent }
import ./promise { Credit, Percentage, Terms, Verdict }
import ./rule { Rule }
import ./state { Report, State, Statement }
import ./statement_laws { is_latest }

pub data StatementView {
  version: Int,
  issued_at: Timestamp,
  note: Text,
  credits: List<Credit>?,
  month: YearMonth,
  availability_percent: Percent?,
  available: Int,
  unavailable: Int,
  excluded: Int,
  maintenance: Int,
  no_sample: Int,
  interval_seconds: Int,
  rule: Rule,
  follows_outage: Bool,
  computed_at: Timestamp,
  promised_percent: Percentage?,
  verdict: Verdict?,
  credit_percent: Percentage?,
}

pub StatementView is Json { writes_null = true }

pub fn view(permit: Permit, month: YearMonth, version: Int, statement: Statement) -> StatementView {
  Statement { issued_at, note, report, terms: promised, assessment } = statement
  figures = report.figures
  StatementView {
    version,
    issued_at: Timestamp.of(issued_at),
    note,
    credits: promised?.credits,
    month,
    availability_percent: figures.percent(),
    available: figures.available,
    unavailable: figures.unavailable,
    excluded: figures.excluded(),
    maintenance: figures.maintenance,
    no_sample: figures.no_sample,
    interval_seconds: permit.circuit.interval_seconds,
    rule: report.rule,
    follows_outage: report.was_down,
    computed_at: Timestamp.of(report.computed_at),
    promised_percent: assessment?.promised_percent,
    verdict: assessment?.verdict,
    credit_percent: assessment?.credit_percent,
  }
}

pub fn latest_version(state: State, permit: Permit, month: YearMonth) -> Int? {
  claim is_latest(state, permit.id, month, result)

  state.statements.all().under((permit.id, month)).reversed().limit(1).keys().first()?.2
}

// Whether the month's latest statement, which is `version`, agrees with its current report and
// terms.
pub fn stands(
  state: State,
  permit: Permit,
  month: YearMonth,
  version: Int,
  report: Report,
  promised: Terms?,
) -> Bool {
  stored = state.statements.get((permit.id, month, version)) else panic("that's its latest")
  statement = permit.open(stored)
  report.same_intervals_as == version
    and report.rule == statement.report.rule
    and promised == statement.terms
}

pub fn find(state: State, permit: Permit, month: YearMonth, version: Int) -> StatementView {
  stored = error.found(state.statements.get((permit.id, month, version)))
  view(permit, month, version, permit.open(stored))
}
