// The routes that show a circuit's monthly reports.
import json { Json }
import time { YearMonth }
import server/http { Request, SignedIn }
import server/updates
import server/verbs { Verbs }
import ../access
import ../reports { ReportView }
import ../staleness
import ../state { database }

pub fn add_routes(edit router: http.Router<Text>) {
  router.read("GET /circuits/:id/reports", list)
  router.read("GET /circuits/:id/reports/:month", show)
  router.stream("GET /circuits/:id/events", watch)
}

data ReportList is Json { reports: List<ReportView>, pending_months: List<YearMonth> }

fn list(caller: SignedIn<Text>, request: Request, id: Str) -> ReportList {
  database.read(request, state => {
    permit = access.to_view(state, caller, id)
    ReportList {
      reports: reports.all(state, permit),
      pending_months: staleness.stale_months(state, permit),
    }
  })
}

fn show(caller: SignedIn<Text>, request: Request, id: Str, month: YearMonth) -> ReportView {
  database.read(request, state => reports.find(state, access.to_view(state, caller, id), month))
}

// Sends `changed` at once, and again when any of the circuit's months has been recomputed, since
// that can make a later one current. It's also sent when terms change or a statement is issued. An
// open page then reads its report again.
fn watch(caller: SignedIn<Text>, edit out: http.Stream, id: Str, request: Request) {
  updates.notify_on_change(request, caller.id, edit out, () => {
    access.to_view(database.state(), caller, id).circuit.updates
  })
}
