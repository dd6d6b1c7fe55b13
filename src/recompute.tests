import random
import server/private_rows { Private }
import server/saved_state
import ./model { at_second, Change, interval_lengths, Model }
import ./old_labels
import ./rule { Ratio, Rule, Sample }
import ./scenes { moment }
import ./snapshots
import ./state { Circuit, Window }
import ./withdrawals

// One circuit, with runs of three. Its intervals are days, unless a test says otherwise.
type Bench { state: State, tx: Tx }

fn Bench.new(interval_seconds: Int = 86_400) -> Bench {
  rule = Rule { loss_threshold: 0.1, run_length: 3 }
  var state = State {}
  state.circuits.put("c", Private("ann", Circuit { name: "c", interval_seconds, rule }))
  Bench { state, tx: saved_state.fake_tx("ann", Moment.epoch()) }
}

fn Bench.permit(self) -> Permit { access.to_manage(@state, @tx, "c") }

// In the picture, . is a clean day and x is a lossy one.
fn Bench.upload(edit self, day: Str, picture: Str) {
  permit = @permit()
  first = permit.circuit.calendar().interval_at(moment("{day}T00:00:00Z"))
  batch = List.filled_by(picture.size, at => {
    (first + at, Sample { sent: 1, lost: if picture[at] == 'x' { 1 } else { 0 } })
  })

  added = samples.add(edit @state, permit, batch)
  staleness.mark_intervals(edit @state, edit @tx, permit, added)
}

fn Bench.withdraw(edit self, start: Moment, end: Moment) {
  permit = @permit()
  _ = withdrawals.record(edit @state, edit @tx, permit, start, end, "Faulty probe")
}

fn Bench.compute_next(self) -> Computed? { compute(@state, @permit(), Moment.epoch()) }

fn Bench.finish(edit self, computed: Computed) {
  permit = @permit()
  save(edit @state, edit @tx, permit, computed)
}

// Returns the months that it recomputed, each with its count of unavailable days.
fn Bench.catch_up(edit self) -> List<Text> {
  var done = List<Text>()
  loop {
    computed = @compute_next() else return done
    done.push("{computed.month}: {computed.report.figures.unavailable}")
    @finish(computed)
  }
}

test "a run that the next month completes changes this month's report" {
  var bench = Bench()
  bench.upload("2027-01-29", ".xx")
  expect bench.catch_up() == ["2027-01: 0"]
  bench.upload("2027-02-01", "x")
  expect bench.catch_up() == ["2027-01: 2", "2027-02: 1"]
}

test "a late outage is passed on through later months, until one recovers" {
  var bench = Bench()
  for day in ["2027-03-10", "2027-05-10", "2027-06-10"] {
    bench.upload(day, if day == "2027-05-10" { "x..." } else { ".." })
  }

  expect bench.catch_up() == ["2027-03: 0", "2027-05: 0", "2027-06: 0"]
  bench.upload("2027-01-10", "xxx")
  expect bench.catch_up() == ["2027-01: 3", "2027-03: 2", "2027-05: 1"]
}

test "a batch recomputes no month that it can't affect" {
  var bench = Bench()
  bench.upload("2027-01-30", "....")
  _ = bench.catch_up()
  bench.upload("2027-01-30", "....")
  expect bench.catch_up().is_empty()
  bench.upload("2027-02-03", "x")
  expect bench.catch_up() == ["2027-02: 0"]
}

test "a batch that arrives during a recomputation isn't missed" {
  var bench = Bench()
  bench.upload("2027-01-30", "xx")
  computed = bench.compute_next() else panic("January is stale")
  bench.upload("2027-02-01", "x")
  bench.finish(computed)
  expect bench.catch_up() == ["2027-01: 2", "2027-02: 1"]
}

test "a month that's emptied before its first report gets one, and passes an outage on" {
  var bench = Bench()
  for (day, picture) in [("2027-01-10", "xxx"), ("2027-02-10", "..."), ("2027-03-10", ".")] {
    bench.upload(day, picture)
  }

  bench.withdraw(moment("2027-02-01T00:00:00Z"), moment("2027-03-01T00:00:00Z"))
  expect bench.catch_up() == ["2027-01: 3", "2027-02: 0", "2027-03: 1"]
}

// Returns the month's intervals as a route would show them.
fn Bench.views(self, month: YearMonth) -> List<labelings.IntervalView> {
  permit = @permit()
  whole_month = permit.circuit.calendar().intervals_in(month)
  Labeling.of_report(@state, permit, month, whole_month).views(@state, permit, whole_month)
}

test "labels keep the frames that they were worked out from, until they're worked out again" {
  var bench = Bench()
  bench.upload("1970-01-01", "x")
  computed = bench.compute_next() else panic("January is stale")
  bench.withdraw(Moment.epoch(), Moment.epoch() + 24h)
  bench.upload("1970-01-01", ".")
  bench.finish(computed)
  for (reason, lost) in [(Reason.brief_loss, 1), (Reason.clean, 0)] {
    shown = bench.views(computed.month)[0]
    expect shown.reason == reason and shown.lost == u32(lost)
    _ = bench.catch_up()
  }
}

// Makes the change as its route would.
fn Bench.apply(edit self, model: Model, change: Change) {
  permit = @permit()
  match change {
    :send(sent) => {
      first = permit.circuit.calendar().interval_at(model.start_of(0))
      batch = sent.map(((at, lost)) => (first + at, Sample { sent: 100, lost: u32(lost) }))
      added = samples.add(edit @state, permit, batch)
      staleness.mark_intervals(edit @state, edit @tx, permit, added)
    }
    :withdraw_samples(start, end) => @withdraw(at_second(start), at_second(end))
    :declare(start, end) => {
      window = Window {
        start: at_second(start),
        end: at_second(end),
        note: "",
        declared_at: @tx.now,
      }

      @state.windows.insert(("c", "{model.windows.size}"), permit.seal(window))
      staleness.mark_window(edit @state, edit @tx, permit, window)
    }
    :remove_latest_window => {
      key = ("c", "{model.windows.size - 1}")
      stored = @state.windows.get(key) else panic("the model has a window")
      @state.windows.remove(key)
      staleness.mark_window(edit @state, edit @tx, permit, permit.open(stored))
    }
    :set_rule(threshold, run_length) => {
      rule = Rule { loss_threshold: Ratio.units(threshold * 10_000), run_length }
      @state.circuits.put("c", permit.seal(Circuit { ..permit.circuit, rule }))
      staleness.mark_all_months(edit @state, edit @tx, permit)
    }
  }
}

test "a window that's declared during a month's first computation isn't missed" {
  var bench = Bench()
  bench.upload("2023-11-01", "xxx")
  computed = bench.compute_next() else panic("November is stale")
  bench.apply(Model(86_400), :declare(0, 1))
  bench.finish(computed)
  expect bench.catch_up() == ["2023-11: 2"]
}

fn Bench.expect_current_reports(self, model: Model) {
  permit = @permit()
  expected = model.reports()
  for report in reports.all(@state, permit).filter(report => report.is_current) {
    reported = report.figures.value.month
    stored = reports.stored_labels(@state, permit, reported)
    labels = spans.unpack(stored.spans).map(reason => "{reason.label.name},{reason.name}")
    expect labels == expected.first_where(month => month.name == "{reported}")?.labels
  }
}

// A job reads the state, and saves later. Any changes may come in between, which a server's timing
// seldom arranges.
test "a report that says it's current is right, however jobs and changes interleave" (seed: u64) {
  var rng = random.new(seed)
  var model = Model(interval_lengths[rng.below(2)])
  var bench = Bench(model.interval_seconds), job: Computed? = none
  for _ in 0..80 {
    if rng.below(5) < 2 {
      change = model.random_change(edit rng)
      bench.apply(model, change)
      model.apply(change)
    } else if job.take() is some(computed) {
      bench.finish(computed)
    } else {
      job = bench.compute_next()
    }

    bench.expect_current_reports(model)
  }

  _ = bench.catch_up()
  bench.expect_current_reports(model)
  expect reports.all(bench.state, bench.permit()).count(report => report.is_current)
    == model.reports().size
}

test "labels that were saved without their gaps give the same snapshot" (seed: u64) {
  var rng = random.new(seed)
  var model = Model(interval_lengths[rng.below(2)])
  var bench = Bench(model.interval_seconds)
  for _ in 0..40 {
    change = model.random_change(edit rng)
    bench.apply(model, change)
    model.apply(change)
  }

  _ = bench.catch_up()
  permit = bench.permit()
  for month in reported_months(bench.state, permit) {
    expected = snapshots.capture(bench.state, permit, month, :not_old)
    bench.state.labels.put(("c", month), permit.seal(Labels { spans: expected.spans }))
    survey = old_labels.Survey(bench.state, permit, month)
    expect snapshots.capture(bench.state, permit, month, survey) == expected
  }
}

test "labels that were saved without their gaps never show frames that came later" (seed: u64) {
  var rng = random.new(seed)
  var model = Model(interval_lengths[rng.below(2)])
  var bench = Bench(model.interval_seconds)
  for step in 0..40 {
    change = if step == 0 {
      :declare(30 * 86_400, 61 * 86_400)
    } else {
      model.random_change(edit rng)
    }

    bench.apply(model, change)
    model.apply(change)
  }

  _ = bench.catch_up()
  permit = bench.permit()
  computed = reported_months(bench.state, permit).map(month => (month, bench.views(month)))
  for (month, _) in computed {
    labeled = reports.stored_labels(bench.state, permit, month)
    bench.state.labels.put(("c", month), permit.seal(Labels { ..labeled, maintenance_gaps: none }))
  }

  for _ in 0..10 {
    for (month, expected) in computed {
      has_changed = staleness.stale_months(bench.state, permit).has(month)
      expect bench.views(month) == expected.map(view => {
        if not has_changed or view.reason is not :maintenance { return view }
        labelings.IntervalView { ..view, sent: none, lost: none }
      })
    }

    change = model.random_change(edit rng)
    bench.apply(model, change)
    model.apply(change)
  }
}
