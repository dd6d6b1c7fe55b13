// The routes that issue a month's report as a statement, and list those that have been issued.
import error
import json { Json }
import time { YearMonth }
import unicode
import server/http { Created, Reply, Request, Response, SignedIn }
import server/verbs { Verbs }
import ../access { Permit }
import ../old_labels { Survey }
import ../open_pages
import ../reports
import ../route_options
import ../snapshots
import ../staleness
import ../state { database, Note, Report, State, Statement }
import ../statement_laws { copies_report, is_latest, may_issue }
import ../statements { latest_version, stands, StatementView, view }
import ../terms

pub fn add_routes(edit router: http.Router<Text>) {
  router.read("GET /circuits/:id/reports/:month/statements", list)
  router.with(route_options.large_month, group => {
    group.write("POST /circuits/:id/reports/:month/statements", create)
  })
}

data StatementList is Json { statements: List<StatementView> }

fn list(caller: SignedIn<Text>, request: Request, id: Str, month: YearMonth) -> StatementList {
  database.read(request, state => {
    permit = access.to_view(state, caller, id)
    rows = state.statements.all().under((permit.id, month)).to_list()
    StatementList {
      statements: rows.map(((key, stored)) => view(permit, month, key.2, permit.open(stored))),
    }
  })
}

data NewStatement is Json { note: Note? }

// The report is checked and copied in one change, so nothing can be acknowledged between the two.
fn create(
  caller: SignedIn<Text>,
  request: Request,
  id: Str,
  month: YearMonth,
  as_sent: http.Body,
  body: http.Later<NewStatement>,
) -> Response {
  // This may read all of the month's samples, which is too much for a change.
  survey = database.read(request, state => Survey(state, access.to_view(state, caller, id), month))

  database.write(request, caller, (state, tx) => {
    permit = access.to_manage(state, tx, id)
    note = if as_sent.bytes.is_empty() { none } else { body.read().note }
    version = next_version(state, permit, month, note else "", tx.now)
    statement = draft(state, permit, month, version, note else "", tx.now)
    snapshot = snapshots.capture(state, permit, month, survey)
    state.statements.insert((permit.id, month, version), permit.seal(statement))
    state.snapshots.insert((permit.id, month, version), permit.seal(snapshot))
    state.reports.put((permit.id, month), permit.seal(statement.report))
    open_pages.tell(edit state, permit)
    Created(view(permit, month, version, statement)).respond()
  })
}

// Returns the version that the month would be issued as, or fails with the first reason not to.
fn next_version(state: State, permit: Permit, month: YearMonth, note: Note, now: Moment) -> Int {
  claim if succeeds {
    may_issue(state, permit.tenant(), permit.id, permit.circuit, month, now)
  }

  claim if succeeds {
    (result == 1 and is_latest(state, permit.id, month, none))
      or is_latest(state, permit.id, month, result - 1)
  }

  reports.check_is_tracked(state, permit, month)
  calendar = permit.circuit.calendar()
  if now < calendar.start_of(calendar.intervals_in(month).end) {
    fail error.conflict("That month hasn't ended.", code: "month_open")
  }

  if staleness.first_stale_month(state, permit) is some(stale) and stale <= month {
    fail reports.not_ready()
  }

  latest = latest_version(state, permit, month) else return 1
  report = reports.stored_report(state, permit, month)
  if stands(state, permit, month, latest, report, terms.in_force(state, permit, month)) {
    fail error.conflict("That month's latest statement still stands.", code: "unchanged")
  }

  error.check(not unicode.trim(note).is_empty(), "A correction needs a note.", code: "note_needed")
  latest + 1
}

// Copies the month as it's now reported.
fn draft(
  state: State,
  permit: Permit,
  month: YearMonth,
  version: Int,
  note: Note,
  now: Moment,
) -> Statement {
  claim copies_report(state, (permit.id, month, version), result)
  claim result.issued_at == now and result.note == note

  report = Report { ..reports.stored_report(state, permit, month), same_intervals_as: version }
  promised = terms.in_force(state, permit, month)
  assessment = promised.map(it => it.assess(report.figures))
  Statement { issued_at: now, note, report, terms: promised, assessment }
}
