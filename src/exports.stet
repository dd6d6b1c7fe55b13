// Writes a circuit's monthly figures, and a month's intervals, as CSV.
import csv
import error
import time { YearMonth }
import server/http { SignedIn }
import server/sheets
import server/slots
import server/store
import ./access { Permit }
import ./labelings { IntervalView, Labeling }
import ./reports { ReportView }
import ./snapshots
import ./state { database, State }

fn cell<T: Shown>(value: T?) -> Text {
  if value is some(shown) { "{shown}" } else { "" }
}

const figure_columns: List<Text> = [
  "month", "availability_percent", "available", "unavailable", "excluded", "maintenance",
  "no_sample", "interval_seconds", "loss_threshold", "run_length", "follows_outage", "is_current",
  "computed_at", "promised_percent", "verdict", "credit_percent", "statement_version",
  "statement_stands",
]

fn figure_cells(report: ReportView) -> List<Text> {
  (figures, assessment) = (report.figures.value, report.assessment.value)
  [
    "{figures.month}",
    cell(figures.availability_percent),
    "{figures.available}",
    "{figures.unavailable}",
    "{figures.excluded}",
    "{figures.maintenance}",
    "{figures.no_sample}",
    "{figures.interval_seconds}",
    "{figures.rule.loss_threshold}",
    "{figures.rule.run_length}",
    "{figures.follows_outage}",
    "{report.is_current}",
    "{report.computed_at}",
    cell(assessment.promised_percent),
    cell(assessment.verdict?.name),
    cell(assessment.credit_percent),
    cell(report.statement_version),
    cell(report.statement_stands),
  ]
}

// The row of a month that's waiting for its first report.
fn waiting_cells(month: YearMonth) -> List<Text> {
  figure_columns.map(column => match column {
    "month" => "{month}"
    "is_current" => "false"
    else => ""
  })
}

// A month that's waiting for its first report has none in `months`.
pub fn figures_sheet(months: [(YearMonth, ReportView?)]) -> csv.Writer {
  var sheet = csv.Writer.for_people(',')
  sheet.write_row(figure_columns)
  for (month, saved) in months {
    sheet.write_row(if saved is some(report) { figure_cells(report) } else { waiting_cells(month) })
  }

  sheet
}

// Whose labels to export.
pub type Source = report | statement(version: Int)

// What an export reads as it begins. Only a report's has the column `is_current`.
data Export { file_name: Text, labeling: Labeling, is_current: Bool? }

fn Export.new(state: State, permit: Permit, month: YearMonth, source: Source) -> Export {
  whole_month = permit.circuit.calendar().intervals_in(month)
  match source {
    :report => {
      report = reports.find(state, permit, month)
      Export {
        file_name: "intervals-{permit.id}-{month}.csv",
        labeling: Labeling.of_report(state, permit, month, whole_month),
        is_current: report.is_current,
      }
    }
    :statement(version) => Export {
      file_name: "intervals-{permit.id}-{month}-v{version}.csv",
      labeling: Labeling.of_snapshot(snapshots.find(state, permit, month, version), whole_month),
      is_current: none,
    }
  }
}

fn Export.columns(self) -> List<Text> {
  columns: List<Text> = ["start", "label", "reason", "sent", "lost"]
  if @is_current is none { columns } else { columns + ["is_current"] }
}

// There may be millions of rows, so each is made at its full size.
fn Export.cells(self, interval: IntervalView) -> List<Text> {
  IntervalView { start, label, reason, sent, lost } = interval
  if @is_current is some(is_current) {
    ["{start}", label.name, reason.name, cell(sent), cell(lost), "{is_current}"]
  } else {
    ["{start}", label.name, reason.name, cell(sent), cell(lost)]
  }
}

// A month can have millions of intervals, so this many are read at a time.
pub const batch_size = 4096

// Each export holds a month's labels for as long as its client takes to read it.
const exports_per_caller = slots.Limit { name: "exports", max_per_key: 8 }

pub fn send_intervals(
  caller: SignedIn<Text>,
  edit out: http.Stream,
  id: Str,
  month: YearMonth,
  source: Source,
) {
  _ = slots.try_run(exports_per_caller, caller.id, () => {
    export = store.read_state(database.state(), state => {
      Export(state, access.to_view(state, caller, id), month, source)
    })

    export.send(caller, edit out, id)
  }) else fail error.new(429, "You have too many exports under way.", code: "too_many")
}

fn Export.send(self, caller: SignedIn<Text>, edit out: http.Stream, id: Str) {
  out.send_with(http.bytes(200, sheets.content_type, []).as_attachment(@file_name), to => {
    to.add("\u{feff}")  // the byte-order mark, as `sheets.download` adds
    var sheet = csv.Writer.for_people(',')
    sheet.write_row(@columns())

    // Withdrawn samples are archived, so each batch can read the latest state. That checks access
    // again too.
    whole_month = @labeling.stretch
    for first in whole_month.first..whole_month.end by batch_size {
      batch = store.read_state(database.state(), state => {
        permit = access.to_view(state, caller, id)
        @labeling.views(state, permit, whole_month.page(first, batch_size))
      })

      for interval in batch { sheet.write_row(@cells(interval)) }
      to.add(sheet.take_text())
    }
  })
}
