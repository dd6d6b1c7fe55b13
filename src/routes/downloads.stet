// The routes that export a circuit's monthly figures and interval labels as CSV.
import time { YearMonth }
import server/http { Request, Response, SignedIn }
import server/sheets
import server/verbs { Verbs }
import ../access
import ../exports
import ../reports
import ../route_options
import ../state { database }

pub fn add_routes(edit router: http.Router<Text>) {
  router.read("GET /circuits/:id/reports.csv", export_figures)
  router.with(route_options.large_month, group => {
    group.stream("GET /circuits/:id/reports/:month/intervals.csv", export_intervals)
  })
}

fn export_figures(caller: SignedIn<Text>, request: Request, id: Str) -> Response {
  months =
    database.read(request, state => reports.by_month(state, access.to_view(state, caller, id)))
  sheets.download("availability-{id}.csv", exports.figures_sheet(months))
}

fn export_intervals(caller: SignedIn<Text>, edit out: http.Stream, id: Str, month: YearMonth) {
  exports.send_intervals(caller, edit out, id, month, :report)
}
