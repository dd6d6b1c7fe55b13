// The routes that export a circuit's monthly figures and interval labels as CSV.
import csv
import time { YearMonth }
import server/exports
import server/http { Request, Response, SignedIn }
import server/sheets
import server/store
import server/verbs { Verbs }
import ./access
import ./intervals { IntervalView }
import ./reports { ReportView }
import ./spans
import ./state { database }

pub fn add_routes(edit router: http.Router<Text>) {
  router.read("GET /circuits/:id/reports.csv", export_figures)

  // A month of one-second intervals takes seconds to write. Others get turns between its batches.
  router.with(http.Options { ..exports.long, cpu: 60s }, group => {
    group.stream("GET /circuits/:id/reports/:month/intervals.csv", export_intervals)
  })
}

const figure_columns: List<Text> = [
  "month", "availability_percent", "available", "unavailable", "excluded", "maintenance",
  "no_sample", "interval_seconds", "loss_threshold", "run_length", "follows_outage", "is_current",
  "computed_at",
]

fn figure_cells(report: ReportView) -> List<Text> {
  [
    "{report.month}",
    cell(report.availability_percent),
    "{report.available}",
    "{report.unavailable}",
    "{report.excluded}",
    "{report.maintenance}",
    "{report.no_sample}",
    "{report.interval_seconds}",
    "{report.rule.loss_threshold}",
    "{report.rule.run_length}",
    "{report.follows_outage}",
    "{report.is_current}",
    "{report.computed_at}",
  ]
}

const interval_columns: List<Text> = ["start", "label", "reason", "sent", "lost"]

fn interval_cells(interval: IntervalView) -> List<Text> {
  [
    "{interval.start}",
    interval.label.name,
    interval.reason.name,
    cell(interval.sent),
    cell(interval.lost),
  ]
}

fn cell<T: Shown>(value: T?) -> Text {
  if value is some(shown) { "{shown}" } else { "" }
}

fn export_figures(caller: SignedIn<Text>, request: Request, id: Str) -> Response {
  months = database.read(request, state => reports.all(state, access.to_view(state, caller, id)))
  var sheet = csv.Writer.for_people(',')
  sheet.write_row(figure_columns)
  for report in months { sheet.write_row(figure_cells(report)) }
  sheets.download("availability-{id}.csv", sheet)
}

// A month can have millions of intervals, so this many are read at a time.
const batch_size = 4096

fn export_intervals(caller: SignedIn<Text>, edit out: http.Stream, id: Str, month: YearMonth) {
  (first, reasons) = store.read_state(database.state(), state => {
    permit = access.to_view(state, caller, id)
    (
      permit.circuit.calendar().intervals_in(month).first,
      spans.unpack(intervals.spans_in(state, permit, month)),
    )
  })

  exports.send_with(
    database.upload_folder().path,
    caller.id,
    exports.File { name: "intervals-{id}-{month}.csv", content_type: sheets.content_type },
    spool => {
      var sheet = csv.Writer.for_people(',')
      sheet.write_row(interval_columns)

      // Samples never change, so each batch can read the latest state.
      for at in 0..reasons.size by batch_size {
        batch = store.read_state(database.state(), state => {
          permit = access.to_view(state, caller, id)
          intervals.views(state, permit, first + at, reasons[at..].first_items(batch_size))
        })

        for interval in batch { sheet.write_row(interval_cells(interval)) }
        sheets.add(edit spool, edit sheet)
      }
    },
    () => access.may_view(database.state(), caller, id),
    edit out,
  )
}
