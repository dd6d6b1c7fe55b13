// Writes a circuit's monthly figures, and a month's intervals, as CSV.
import csv
import error
import time { YearMonth }
import server/http { SignedIn }
import server/sheets
import server/slots
import server/store
import ./access { Permit }
import ./intervals { IntervalView }
import ./reports { ReportView }
import ./snapshots { Unpacked }
import ./spans
import ./state { database, State }

fn cell<T: Shown>(value: T?) -> Text {
  if value is some(shown) { "{shown}" } else { "" }
}

const figure_columns: List<Text> = [
  "month", "availability_percent", "available", "unavailable", "excluded", "maintenance",
  "no_sample", "interval_seconds", "loss_threshold", "run_length", "follows_outage", "is_current",
  "computed_at", "promised_percent", "verdict", "credit_percent", "statement_version",
  "statement_stands",
]

fn figure_cells(report: ReportView) -> List<Text> {
  (figures, assessment) = (report.figures.value, report.assessment.value)
  [
    "{figures.month}",
    cell(figures.availability_percent),
    "{figures.available}",
    "{figures.unavailable}",
    "{figures.excluded}",
    "{figures.maintenance}",
    "{figures.no_sample}",
    "{figures.interval_seconds}",
    "{figures.rule.loss_threshold}",
    "{figures.rule.run_length}",
    "{figures.follows_outage}",
    "{report.is_current}",
    "{report.computed_at}",
    cell(assessment.promised_percent),
    cell(assessment.verdict?.name),
    cell(assessment.credit_percent),
    cell(report.statement_version),
    cell(report.statement_stands),
  ]
}

// The row of a month that's waiting for its first report.
fn waiting_cells(month: YearMonth) -> List<Text> {
  figure_columns.map(column => match column {
    "month" => "{month}"
    "is_current" => "false"
    else => ""
  })
}

// A month that's waiting for its first report has none in `months`.
pub fn figures_sheet(months: [(YearMonth, ReportView?)]) -> csv.Writer {
  var sheet = csv.Writer.for_people(',')
  sheet.write_row(figure_columns)
  for (month, saved) in months {
    sheet.write_row(if saved is some(report) { figure_cells(report) } else { waiting_cells(month) })
  }

  sheet
}

// Whose labels are being exported.
type Source = report(is_current: Bool) | statement

fn Source.columns(self) -> List<Text> {
  match self {
    :report(_) => ["start", "label", "reason", "sent", "lost", "is_current"]
    :statement => ["start", "label", "reason", "sent", "lost"]
  }
}

fn Source.cells(self, interval: IntervalView) -> List<Text> {
  IntervalView { start, label, reason, sent, lost } = interval
  match self {
    :report(is_current) => [
      "{start}",
      label.name,
      reason.name,
      cell(sent),
      cell(lost),
      "{is_current}",
    ]
    :statement => ["{start}", label.name, reason.name, cell(sent), cell(lost)]
  }
}

// A month can have millions of intervals, so this many are read at a time.
pub const batch_size = 4096

// Each export holds a month's labels for as long as its client takes to read it.
const exports_per_caller = slots.Limit { name: "exports", max_per_key: 8 }

// Exports the intervals of one of the month's statements, or of its report if `version` is none.
pub fn export_labels(
  caller: SignedIn<Text>,
  edit out: http.Stream,
  id: Str,
  month: YearMonth,
  version: Int?,
) {
  _ = slots.try_run(
    exports_per_caller,
    caller.id,
    () => send_intervals(caller, edit out, id, month, version),
  ) else fail error.new(429, "You have too many exports under way.", code: "too_many")
}

// Returns the labels, whose they are, and how many withdrawals the circuit had had by then.
fn read_labels(
  state: State,
  permit: Permit,
  month: YearMonth,
  version: Int?,
) -> (Unpacked, Source, Size) {
  whole_month = permit.circuit.calendar().intervals_in(month)
  if version is some(issued) {
    snapshot = snapshots.find(state, permit, month, issued)
    return (snapshots.unpack(snapshot, whole_month), :statement, snapshot.withdrawal_count)
  }

  (report, labeled) = intervals.labels_in(state, permit, month)
  reasons = spans.unpack(labeled.spans)
  in_gap = snapshots.in_report_gaps(state, permit, month, labeled, whole_month.first, reasons)
  (
    Unpacked { reasons, in_maintenance_gap: in_gap },
    :report(report.is_current),
    labeled.withdrawal_count,
  )
}

fn send_intervals(
  caller: SignedIn<Text>,
  edit out: http.Stream,
  id: Str,
  month: YearMonth,
  version: Int?,
) {
  (first, (unpacked, source, withdrawals)) = store.read_state(database.state(), state => {
    permit = access.to_view(state, caller, id)
    (
      permit.circuit.calendar().intervals_in(month).first,
      read_labels(state, permit, month, version),
    )
  })

  suffix = if version is some(issued) { "-v{issued}" } else { "" }
  response =
    http.bytes(200, sheets.content_type, []).as_attachment("intervals-{id}-{month}{suffix}.csv")
  out.send_with(response, to => {
    to.add("\u{feff}")  // the byte-order mark, as `sheets.download` adds
    var sheet = csv.Writer.for_people(',')
    sheet.write_row(source.columns())

    // Withdrawn samples are archived, so each batch can read the latest state. That checks access
    // again too.
    for at in 0..unpacked.reasons.size by batch_size {
      batch = store.read_state(database.state(), state => {
        permit = access.to_view(state, caller, id)
        intervals.views(
          state,
          permit,
          first + at,
          unpacked.reasons[at..].first_items(batch_size),
          unpacked.in_maintenance_gap[at..].first_items(batch_size),
          withdrawals,
        )
      })

      for interval in batch { sheet.write_row(source.cells(interval)) }
      to.add(sheet.take_text())
    }
  })
}
