import server/private_rows { Private }
import server/saved_state
import ./rule { Rule, Sample }
import ./scenes { moment }
import ./state { Circuit }

// One circuit, with daily intervals and runs of three.
type Bench { state: State, tx: Tx }

fn Bench.new() -> Bench {
  rule = Rule { loss_threshold: 0.1, run_length: 3 }
  var state = State {}
  state.circuits.put("c", Private("ann", Circuit { name: "c", interval_seconds: 86_400, rule }))
  Bench { state, tx: saved_state.fake_tx("ann", Moment.epoch()) }
}

fn Bench.permit(self) -> Permit { access.to_manage(@state, @tx, "c") }

// In the picture, . is a clean day and x is a lossy one.
fn Bench.upload(edit self, day: Str, picture: Str) {
  permit = @permit()
  first = permit.circuit.calendar().interval_at(moment("{day}T00:00:00Z"))
  batch = List.filled_by(picture.size, at => {
    (first + at, Sample { sent: 1, lost: if picture[at] == 'x' { 1 } else { 0 } })
  })

  added = samples.add(edit @state, permit, batch)
  staleness.mark_intervals(edit @state, edit @tx, permit, added)
}

fn Bench.compute_next(self) -> Computed? { compute(@state, @permit(), Moment.epoch()) }

fn Bench.finish(edit self, computed: Computed) {
  permit = @permit()
  save(edit @state, edit @tx, permit, computed)
}

// Returns the months that it recomputed, each with its count of unavailable days.
fn Bench.catch_up(edit self) -> List<Text> {
  var done = List<Text>()
  loop {
    computed = @compute_next() else return done
    done.push("{computed.month}: {computed.report.figures.unavailable}")
    @finish(computed)
  }
}

test "a run that the next month completes changes this month's report" {
  var bench = Bench()
  bench.upload("2027-01-29", ".xx")
  expect bench.catch_up() == ["2027-01: 0"]
  bench.upload("2027-02-01", "x")
  expect bench.catch_up() == ["2027-01: 2", "2027-02: 1"]
}

test "a late outage is passed on through later months, until one recovers" {
  var bench = Bench()
  for day in ["2027-03-10", "2027-05-10", "2027-06-10"] {
    bench.upload(day, if day == "2027-05-10" { "x..." } else { ".." })
  }

  expect bench.catch_up() == ["2027-03: 0", "2027-05: 0", "2027-06: 0"]
  bench.upload("2027-01-10", "xxx")
  expect bench.catch_up() == ["2027-01: 3", "2027-03: 2", "2027-05: 1"]
}

test "a batch recomputes no month that it can't affect" {
  var bench = Bench()
  bench.upload("2027-01-30", "....")
  _ = bench.catch_up()
  bench.upload("2027-01-30", "....")
  expect bench.catch_up().is_empty()
  bench.upload("2027-02-03", "x")
  expect bench.catch_up() == ["2027-02: 0"]
}

test "a batch that arrives during a recomputation isn't missed" {
  var bench = Bench()
  bench.upload("2027-01-30", "xx")
  computed = bench.compute_next() else panic("January is stale")
  bench.upload("2027-02-01", "x")
  bench.finish(computed)
  expect bench.catch_up() == ["2027-01: 2", "2027-02: 1"]
}
