// Whatever order things happen in, the server's reports have to be as model.tests says.
import json { Json }
import random
import tasks
import time { Timestamp }
import server/scenarios { TestClient, becomes_true, kill, set_disk_fault, start, wait }
import ./contract { Contract, Facts, random_promise }
import ./model { Change, Model, Month, at_second, interval_lengths }
import ./scenes {
  add_circuit, batch_json, declare_window, is_caught_up, moment, put_terms, reading_json, refusal,
  set_rule, sign_up, terms_json, upload, with_server, withdraw,
}

// A circuit on the server, and the same one in the model.
type Twins {
  tenant: TestClient,
  path: Text,
  model: Model,
  window_ids: List<Text> = [],
  contract: Contract = Contract {},
}

fn Twins.new(tenant: TestClient, interval_seconds: Int) -> Twins {
  Twins { tenant, path: add_circuit(tenant, interval_seconds), model: Model(interval_seconds) }
}

fn Twins.apply(edit self, change: Change) {
  match change {
    :send(batch) => {
      readings = batch.map(((interval, lost)) => reading_json(@model.start_of(interval), 100, lost))
      expect @tenant.post("{@path}/samples", batch_json(readings)).status() == 200
    }
    :withdraw_samples(first, end) => {
      reply = withdraw(@tenant, @path, "{at_second(first)}", "{at_second(end)}")
      expect reply.int_at("withdrawn") == @model.samples_in(first, end).size
    }
    :declare(first, end) => {
      window = declare_window(@tenant, @path, "{at_second(first)}", "{at_second(end)}")
      @window_ids.push(window.text_at("id"))
    }
    :remove_latest_window => {
      id = @window_ids.pop() else panic("the model has a window")
      expect @tenant.delete("{@path}/maintenance/{id}").status() == 204
    }
    :set_rule(threshold, run_length) => {
      set_rule(@tenant, @path, "0.{threshold.zero_pad(2)}", run_length)
    }
  }

  @model.apply(change)
}

data Period is Json { start: Moment, end: Moment, intervals: Int, label: Text, reason: Text }
data Periods is Json { periods: List<Period> }

data Report is Json {
  month: Text,
  is_current: Bool,
  available: Int,
  unavailable: Int,
  excluded: Int,
  maintenance: Int,
  no_sample: Int,
}

data Reports is Json { reports: List<Report>, pending_months: List<Text> }

fn Twins.expect_month(self, month: Month, report: Report) {
  expect report == Report {
    month: month.name,
    is_current: true,
    available: month.count("available"),
    unavailable: month.count("unavailable"),
    excluded: month.count("excluded"),
    maintenance: month.count("excluded,maintenance"),
    no_sample: month.count("excluded,no_sample"),
  }

  shown = @tenant.get("{@path}/reports/{month.name}/periods?limit=1000")
  var labels = List<Text>()
  for period in json.decode<Periods>(shown.body).periods {
    expect period.start == @model.start_of(month.first + labels.size)
    labels.grow_by(period.intervals, "{period.label},{period.reason}")
    expect period.end == @model.start_of(month.first + labels.size)
  }

  expect labels == month.labels
}

// Waits for the background to catch up, and then compares every month.
fn Twins.expect_reports(self) {
  expect becomes_true(1m, () => is_caught_up(@tenant, @path))
  expected = @model.reports()
  for (name, _, _) in model.months {
    if expected.first_where(month => month.name == name) is some(month) {
      @expect_month(month, json.decode<Report>(@tenant.get("{@path}/reports/{name}").body))
    } else {
      expect @tenant.get("{@path}/reports/{name}").status() == 404
    }
  }
}

// Compares the reports that say they're current, without waiting. Returns whether there were some
// while another month was still stale.
fn Twins.expect_current_reports(self) -> Bool {
  Reports { reports, pending_months } = json.decode<Reports>(@tenant.get("{@path}/reports").body)
  for month in @model.reports() {
    if reports.first_where(report => report.month == month.name) is some(report) {
      if report.is_current { @expect_month(month, report) }
    } else {
      expect pending_months.has(month.name)
    }
  }

  not pending_months.is_empty() and reports.any(report => report.is_current)
}

data Interval is Json { start: Moment, label: Text, reason: Text, sent: Int?, lost: Int? }
data Intervals is Json { intervals: List<Interval> }

// Each interval has to be shown at its own time and with its own sample, as JSON and as CSV.
fn Twins.expect_intervals(self, month: Month) {
  path = "{@path}/reports/{month.name}/intervals"
  listed = json.decode<Intervals>(@tenant.get("{path}?limit=1000").body).intervals
  lines = @tenant.get("{path}.csv").body.lines().map(line => "{line}")
  expect listed.size == month.labels.size and lines.size == 1 + listed.size
  for at, shown in listed {
    (began, lost) = (@model.start_of(month.first + at), @model.lost[month.first + at])
    expect "{shown.label},{shown.reason}" == month.labels[at]
    expect shown.start == began and shown.lost == lost and shown.sent == lost.map(_ => 100)
    frames = if lost is some(count) { "100,{count}" } else { "," }
    expect lines[1 + at] == "{Timestamp.of(began)},{month.labels[at]},{frames},true"
  }
}

data Status is Json { is_current: Bool, computed_at: Moment }

// Without waiting, the month's labels have to say what its report does, and be right if that's
// current. A job may end between two requests, so the report is read before and after.
fn Twins.expect_status(self, month: Month) {
  path = "{@path}/reports/{month.name}"
  report = @tenant.get(path)
  if report.status() == 409 { return }

  pages = ["periods", "intervals"].map(kind => @tenant.get("{path}/{kind}?limit=1").body)
  sheet = @tenant.get("{path}/intervals.csv").body
  allowed = [report, @tenant.get(path)].map(reply => json.decode<Status>(reply.body))
  for page in pages { expect allowed.has(json.decode<Status>(page)) }
  expect allowed.any(status => sheet.count(",{status.is_current}\r\n") == month.labels.size)
  if allowed[1].is_current { @expect_intervals(month) }
}

// Without waiting, the export has to list just the months that have had samples, in order.
fn Twins.expect_exported_months(self) {
  exported = @tenant.get("{@path}/reports.csv").body.lines()[1..].map(row => "{row.cut(',').0}")
  expect exported == @model.reports().map(month => month.name)
}

test "reports match a plain model after any steps" (seed: u64) with scenarios {
  set_time_limit(5m)
  with_server(() => {
    ann = sign_up("ann")
    var rng = random.new(seed)
    for _ in 0..8 {
      var twins = Twins(ann, interval_lengths[rng.below(interval_lengths.size)])
      for _ in 0..24 {
        match rng.below(40) {
          0 => {
            kill()
            start([])
          }
          1..=9 => twins.expect_reports()
          else => twins.apply(twins.model.random_change(edit rng))
        }
      }

      twins.expect_reports()
      for month in twins.model.reports() { twins.expect_intervals(month) }
    }
  })
}

test "a report that says it's current is right, while other months still wait" (seed: u64)
    with scenarios {
  set_time_limit(5m)
  with_server(() => {
    ann = sign_up("ann")
    var rng = random.new(seed), times_behind = 0

    // Computing takes no simulated time, so a slow disk keeps the background behind.
    set_disk_fault(:slow(1s))
    for _ in 0..8 {
      var twins = Twins(ann, interval_lengths[rng.below(interval_lengths.size)])
      for _ in 0..24 {
        if rng.below(3) == 0 {
          wait(500ms * rng.below(6))
        } else {
          twins.apply(twins.model.random_change(edit rng))
        }

        if twins.expect_current_reports() { times_behind += 1 }
        twins.expect_exported_months()
        if rng.choice(twins.model.reports()) is some(month) { twins.expect_status(month) }
      }

      twins.expect_reports()
    }

    expect times_behind >= 10  // Otherwise this test has stopped trying what it's for.
  })
}

// Without waiting, returns when a month's labels were computed, and each interval's label, reason
// and frames. They're read in pages, or as an export. It's none if a job ended meanwhile.
fn Twins.read_rows(self, month: Month, is_export: Bool) -> (Moment, List<Text>)? {
  path = "{@path}/reports/{month.name}"
  report = @tenant.get(path)
  if report.status() == 409 { return none }

  var rows = List<Text>()
  if is_export {
    for line in @tenant.get("{path}/intervals.csv").body.lines()[1..] {
      rows.push(line.split(',').list()[1..5].join(","))
    }
  } else {
    while rows.size < month.labels.size {
      from = Timestamp.of(@model.start_of(month.first + rows.size))
      page = @tenant.get("{path}/intervals?limit=19&from={from}")
      for shown in json.decode<Intervals>(page.body).intervals {
        frames = [shown.sent, shown.lost].map(count => count.map(it => "{it}") else "")
        rows.push("{shown.label},{shown.reason},{frames.join(",")}")
      }
    }
  }

  computed_at = json.decode<Status>(report.body).computed_at
  if json.decode<Status>(@tenant.get(path).body).computed_at != computed_at { return none }
  (computed_at, rows)
}

test "labels always come with the frames that they were computed from" (seed: u64) with scenarios {
  set_time_limit(5m)
  with_server(() => {
    ann = sign_up("ann")
    var rng = random.new(seed), times_behind = 0
    set_disk_fault(:slow(1s))
    for _ in 0..4 {
      var twins = Twins(ann, interval_lengths[rng.below(2)])
      var past = Set<List<Text>>(), seen = Map<(Text, Moment), List<Text>>()

      // About half of the changes fall under this window.
      twins.apply(:declare(30 * 86_400, 61 * 86_400))
      for _ in 0..24 {
        if rng.below(4) == 0 { wait(2s) }
        twins.apply(twins.model.random_change(edit rng))
        for month in twins.model.reports() {
          latest = twins.contract.facts(twins.model, month).rows
          past.add(latest)
          (computed_at, rows) = twins.read_rows(month, is_export: rng.below(2) == 0) else continue

          // The month was once like that, and those labels have never been shown any other way.
          expect past.has(rows)
          expect seen.get_or_insert((month.name, computed_at), rows) == rows
          if rows != latest { times_behind += 1 }
        }
      }
    }

    expect times_behind >= 10  // Otherwise this test has stopped trying what it's for.
  })
}

fn Twins.change_terms(edit self, edit rng: random.Rng) {
  month = model.months[rng.below(model.months.size)].0
  if rng.below(2) == 0 and @contract.terms.swap_remove(month) is not none {
    expect @tenant.delete("{@path}/terms/{month}").status() == 204
    return
  }

  promise = random_promise(edit rng)
  var credits = promise.credits.map(((below, percent)) => ("{below}", "{percent}"))
  rng.shuffle(edit credits)
  put_terms(@tenant, @path, month, terms_json("{promise.percent}", credits))
  @contract.terms[month] = promise
}

fn outcome_in(reply: scenarios.Reply) -> List<Text> {
  ["promised_percent", "verdict", "credit_percent"].map(field => reply.json_at(field))
}

// Asks for a statement without waiting, and returns how that ended.
fn Twins.issue(edit self, month: Month) -> Text {
  was_caught_up = is_caught_up(@tenant, @path)
  reply = @tenant.post("{@path}/reports/{month.name}/statements", `{"note":"Late"}`)
  if not was_caught_up and reply.contains("not_ready") { return refusal(reply) }

  (facts, earlier) = (@contract.facts(@model, month), @contract.statements(month.name))
  if earlier.last() == facts {
    expect refusal(reply) == "409 unchanged"
    return refusal(reply)
  }

  expect reply.status() == 201 and reply.int_at("version") == earlier.size + 1
  @contract.issued[month.name] = earlier + [facts]
  "201"
}

// Without waiting, a report has to know its latest statement, and be judged right if it's current.
fn Twins.expect_standing(self, month: Month) {
  report = @tenant.get("{@path}/reports/{month.name}")
  if report.status() == 409 { return }

  (facts, issued) = (@contract.facts(@model, month), @contract.statements(month.name))
  is_current = report.json_at("is_current") == "true"
  if is_current { expect outcome_in(report) == facts.outcome() }
  expect report.json_at("statement_version")
    == if issued.is_empty() { "null" } else { "{issued.size}" }
  expect report.json_at("statement_stands")
    == if is_current and not issued.is_empty() { "{issued.last() == facts}" } else { "null" }
}

fn Twins.expect_statement(self, month: Month, version: Int, facts: Facts) {
  path = "{@path}/reports/{month.name}/statements/{version}"
  statement = @tenant.get(path)
  expect outcome_in(statement) == facts.outcome()
  expect statement.int_at("rule.run_length") == facts.run_length
  for label in ["available", "unavailable", "excluded"] {
    expect statement.int_at(label) == facts.count(label)
  }

  for reason in ["maintenance", "no_sample"] {
    expect statement.int_at(reason) == facts.count("excluded,{reason}")
  }

  rows = List.filled_by(
    facts.rows.size,
    at => "{Timestamp.of(@model.start_of(month.first + at))},{facts.rows[at]}",
  )
  expect @tenant.get("{path}/intervals.csv").body.lines()[1..].map(row => "{row}") == rows
  var at = 0
  for period in json.decode<Periods>(@tenant.get("{path}/periods?limit=1000").body).periods {
    expect period.start == @model.start_of(month.first + at)
    expect facts.rows[at..at + period.intervals].all(
      row => row.starts_with("{period.label},{period.reason},")
    )
    at += period.intervals
  }

  expect at == facts.rows.size
}

test "a statement has all that came before it, and nothing that came after" (seed: u64)
    with scenarios {
  set_time_limit(5m)
  with_server(() => {
    ann = sign_up("ann")
    var rng = random.new(seed), endings = Set<Text>()
    set_disk_fault(:slow(1s))
    for _ in 0..8 {
      var twins = Twins(ann, interval_lengths[rng.below(2)])
      for _ in 0..48 {
        match rng.below(40) {
          0 => {
            kill()
            set_disk_fault(:ok)  // A start takes many writes, and a scene waits only 10 s for it.
            start([])
            set_disk_fault(:slow(1s))
          }
          1..=4 => twins.change_terms(edit rng)
          5..=8 => wait(5s)
          9..=24 => if rng.choice(twins.model.reports()) is some(month) {
            endings.add(twins.issue(month))
          }
          else => twins.apply(twins.model.random_change(edit rng))
        }

        for month in twins.model.reports() { twins.expect_standing(month) }
      }

      twins.expect_reports()
      for month in twins.model.reports() {
        twins.expect_standing(month)
        for at, facts in twins.contract.statements(month.name) {
          twins.expect_statement(month, at + 1, facts)
        }
      }
    }

    expect endings.size == 3  // Otherwise this test has stopped trying what it's for.
  })
}

// Together these make a run across the end of November, and an outage that lasts into January.
const batches: List<(Int, Text)> = [(28, "xx"), (30, "x."), (61, ".x...")]

fn Twins.upload_days(self, first: Int, picture: Str) -> scenarios.Reply {
  upload(@tenant, @path, "{@model.start_of(first)}", picture, step: 24h)
}

test "whatever fails, each acknowledged batch reaches the reports" with scenarios {
  set_time_limit(5m)
  with_server(() => {
    var twins = Twins(sign_up("ann"), 86_400)
    replies = simulate(() => {
      sent = tasks.map(batches, ((first, picture)) => twins.upload_days(first, picture))
      wait(1s)  // so that the recomputations meet faults too
      sent
    })

    // A collector sends a batch again only if it wasn't acknowledged.
    for at, (first, picture) in batches {
      if replies[at].end is not :status(200) {
        expect twins.upload_days(first, picture).status() == 200
      }

      for offset, mark in picture.bytes {
        twins.model.lost[first + offset] = if mark == 'x' { 60 } else { 0 }
      }
    }

    twins.expect_reports()
  })
}

test "whatever fails, just the withdrawals that are listed reach the reports" with scenarios {
  set_time_limit(5m)
  with_server(() => {
    var twins = Twins(sign_up("ann"), 86_400)
    twins.apply(:send(List.filled_by(40, at => (25 + at, 60))))
    twins.expect_reports()
    november = twins.model.reports()[0]
    expect twins.issue(november) == "201"

    // The first two overlap, and the last takes all of January's samples.
    ranges = [(28, 31), (30, 33), (61, 70)].map(((first, end)) => (first * 86_400, end * 86_400))
    replies = simulate(() => {
      sent = tasks.map(ranges, ((first, end)) => {
        withdraw(twins.tenant, twins.path, "{at_second(first)}", "{at_second(end)}")
      })

      wait(1s)  // so that the recomputations meet faults too
      sent
    })

    list = twins.tenant.get("{twins.path}/withdrawals")
    for reply in replies {
      if reply.end is :status(201) { expect list.contains(reply.body) }
    }

    for at in 0..list.int_at("withdrawals.size") {
      began = moment(list.text_at("withdrawals.{at}.start"))
      (first, end) =
        ranges.first_where(range => at_second(range.0) == began) else panic("it was sent")
      expect list.int_at("withdrawals.{at}.withdrawn") == twins.model.samples_in(first, end).size
      twins.model.apply(:withdraw_samples(first, end))
    }

    twins.expect_reports()
    twins.expect_standing(twins.model.reports()[0])
    twins.expect_statement(november, 1, twins.contract.statements(november.name)[0])
  })
}

test "collectors that upload at once each find their batch in a current report" with scenarios {
  with_server(() => {
    twins = Twins(sign_up("ann"), 86_400)
    _ = twins.upload_days(29, ".")
    expect becomes_true(1m, () => is_caught_up(twins.tenant, twins.path))
    simulate(only: [], () => tasks.each_index(3, day => {
      wait(20ms * day)
      expect twins.upload_days(day, ".").status() == 200
      november = "{twins.path}/reports/2023-11"
      expect becomes_true(1m, () => twins.tenant.get(november).json_at("is_current") == "true")
      expect twins.tenant.get("{november}/intervals").text_at("intervals.{day}.reason") == "clean"
    }))

    expect twins.tenant.get("{twins.path}/reports/2023-11").int_at("available") == 4
  })
}
