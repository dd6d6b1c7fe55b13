// The routes that show one version of a month's statement, with its labels and frames.
import json { Json }
import time { Timestamp, YearMonth }
import server/http { Request, SignedIn }
import server/verbs { Verbs }
import ../access
import ../exports
import ../periods { page_of_periods, Period, WantedPeriods }
import ../route_options
import ../snapshots
import ../state { database }
import ../statements { StatementView }

pub fn add_routes(edit router: http.Router<Text>) {
  router.read("GET /circuits/:id/reports/:month/statements/:version", show)
  router.read("GET /circuits/:id/reports/:month/statements/:version/periods", list_periods)
  router.with(route_options.large_month, group => {
    group.stream("GET /circuits/:id/reports/:month/statements/:version/intervals.csv", export)
  })
}

fn show(
  caller: SignedIn<Text>,
  request: Request,
  id: Str,
  month: YearMonth,
  version: Int,
) -> StatementView {
  database.read(request, state => {
    statements.find(state, access.to_view(state, caller, id), month, version)
  })
}

data PeriodList { periods: List<Period>, next: Timestamp? }
PeriodList is Json { writes_null = true }

fn list_periods(
  caller: SignedIn<Text>,
  request: Request,
  id: Str,
  month: YearMonth,
  version: Int,
  wanted: WantedPeriods,
) -> PeriodList {
  database.read(request, state => {
    permit = access.to_view(state, caller, id)
    spans = snapshots.find(state, permit, month, version).spans
    (periods, next) = page_of_periods(permit.circuit.calendar(), month, spans, wanted)
    PeriodList { periods, next }
  })
}

fn export(caller: SignedIn<Text>, edit out: http.Stream, id: Str, month: YearMonth, version: Int) {
  exports.send_intervals(caller, edit out, id, month, :statement(version))
}
