// These tests break each rule in `State.rules` on purpose. The routes never do, so nothing else
// would notice if a rule were weakened or removed.

import settings
import ./access { Tenants }

with settings.Given = settings.give(Tenants { names: none })

const circuit = Circuit {
  name: "Leeds to York",
  interval_seconds: 60,
  rule: Rule { loss_threshold: 0.1, run_length: 3 },
}

const sample = Sample { sent: 10, lost: 1 }

fn put_block(edit state: State, slots: List<Sample?>, number: Int = 0) {
  state.samples.put(("a", number), Private("ann", Block { slots }))
}

// Returns whether the rules let `user_id` make this edit, when Ann has a circuit called "a" with
// one sample and one statement.
fn is_allowed(user_id: Str, make_edit: fn(edit State)) -> Bool {
  var before = State {}
  before.circuits.put("a", Private("ann", circuit))
  put_block(edit before, [none, sample])
  put_statement(edit before, 1)
  is_allowed_from(before, user_id, make_edit)
}

fn is_allowed_from(before: State, user_id: Str, make_edit: fn(edit State)) -> Bool {
  var after = copy before, tx = saved_state.fake_tx(user_id, Moment.epoch())
  make_edit(edit after)
  saved_state.run_rules(before, after, edit tx)
  tx.broken_rule is none
}

test "only a tenant changes its own circuits" {
  renamed = Private("ann", Circuit { ..circuit, name: "York to Leeds" })
  expect is_allowed("ann", state => state.circuits.put("a", renamed))
  expect not is_allowed("bo", state => state.circuits.put("a", renamed))
  expect not is_allowed("bo", state => state.circuits.remove("a"))
  expect not is_allowed("bo", state => state.circuits.put("a", Private("bo", circuit)))
  expect not is_allowed("bo", state => state.circuits.put("b", Private("ann", circuit)))
}

test "a circuit is never removed, and keeps its tenant and its interval" {
  new_rule = Circuit { ..circuit, rule: Rule { loss_threshold: 0.5, run_length: 1 } }
  new_interval = Circuit { ..circuit, interval_seconds: 30 }
  expect is_allowed("ann", state => state.circuits.put("a", Private("ann", new_rule)))
  expect is_allowed("ann", state => state.circuits.put("b", Private("ann", new_interval)))
  expect not is_allowed("ann", state => state.circuits.put("a", Private("ann", new_interval)))
  expect not is_allowed("ann", state => state.circuits.put("a", Private("bo", circuit)))
  expect not is_allowed("ann", state => state.circuits.remove("a"))
}

test "once the operator names the tenants, nobody else adds a circuit" {
  with settings.Given = settings.give(Tenants { names: some(["bo"]) }) {
    expect not is_allowed("ann", state => state.circuits.put("b", Private("ann", circuit)))
    renamed = Private("ann", Circuit { ..circuit, name: "York to Leeds" })
    expect is_allowed("ann", state => state.circuits.put("a", renamed))
  }
}

test "only a tenant adds samples" {
  expect is_allowed("ann", state => put_block(edit state, [sample], number: 1))
  expect not is_allowed("bo", state => put_block(edit state, [sample], number: 1))
  expect not is_allowed("key:1", state => put_block(edit state, [sample], number: 1))
}

test "without a withdrawal, a sample is never changed or removed" {
  expect is_allowed("ann", state => put_block(edit state, [sample, sample, sample]))
  expect not is_allowed("ann", state => put_block(edit state, [none, Sample { sent: 10, lost: 0 }]))
  expect not is_allowed("ann", state => put_block(edit state, [sample, none]))
  expect not is_allowed("ann", state => put_block(edit state, [sample]))
  expect not is_allowed("ann", state => state.samples.remove(("a", 0)))
}

fn count_withdrawals(edit state: State, withdrawals: Size) {
  state.circuits.put("a", Private("ann", Circuit { ..circuit, withdrawal_count: withdrawals }))
}

// Its range is one minute, so it has just that interval.
fn put_withdrawal(edit state: State, serial: Int, minute: Int = 1, owner: Str = "ann") {
  start = Moment.epoch() + 1m * minute
  withdrawal = Withdrawal { start, end: start + 1m, note: "", withdrawn_at: start, withdrawn: 1 }
  state.withdrawals.put(("a", serial), Private(owner, withdrawal))
}

fn archive_block(edit state: State, serial: Int, slots: List<Sample?>, owner: Str = "ann") {
  state.archive.put(("a", 0, serial), Private(owner, Block { slots }))
}

// Withdraws Ann's one sample, as the route would.
fn withdraw(edit state: State, serial: Size = 1) {
  count_withdrawals(edit state, serial)
  put_withdrawal(edit state, serial)
  archive_block(edit state, serial, [none, sample])
  put_block(edit state, [none, none])
}

fn is_allowed_with_withdrawal(make_edit: fn(edit State)) -> Bool {
  is_allowed("ann", state => {
    withdraw(edit state)
    make_edit(edit state)
  })
}

test "only a tenant's withdrawal removes a sample, which has to be in its range and archived" {
  expect is_allowed("ann", state => withdraw(edit state))
  expect not is_allowed(each("bo", "key:1"), state => withdraw(edit state))
  expect not is_allowed_with_withdrawal(state => put_withdrawal(edit state, 1, minute: each(0, 2)))
  expect not is_allowed_with_withdrawal(state => put_withdrawal(edit state, 1, owner: "bo"))
  expect not is_allowed_with_withdrawal(state => state.withdrawals.remove(("a", 1)))
  expect not is_allowed_with_withdrawal(state => state.archive.remove(("a", 0, 1)))
  expect not is_allowed_with_withdrawal(state => archive_block(edit state, 1, [none, none]))
  expect not is_allowed_with_withdrawal(state => archive_block(edit state, 1, [none, sample], "bo"))
  other = Sample { sent: 10, lost: 0 }
  expect not is_allowed_with_withdrawal(state => put_block(edit state, [none, other]))
}

// Returns whether Ann may make this edit, when her sample has been withdrawn and sent again.
fn is_allowed_after_withdrawal(serial: Size, make_edit: fn(edit State)) -> Bool {
  var before = State {}
  withdraw(edit before, serial)
  put_block(edit before, [none, sample])
  is_allowed_from(before, "ann", make_edit)
}

test "a withdrawal is never changed or removed, and can't be used again" {
  expect not is_allowed_after_withdrawal(1, state => put_withdrawal(edit state, 1, minute: 2))
  expect not is_allowed_after_withdrawal(1, state => state.withdrawals.remove(("a", 1)))
  expect not is_allowed_after_withdrawal(1, state => archive_block(edit state, 1, []))
  expect not is_allowed_after_withdrawal(1, state => state.archive.remove(("a", 0, 1)))
  expect not is_allowed_after_withdrawal(1, state => put_block(edit state, [none, none]))
}

test "a circuit counts its withdrawals from 1, and has at most 10,000" {
  expect not is_allowed("ann", state => withdraw(edit state, each(0, 2)))
  expect not is_allowed("ann", state => put_withdrawal(edit state, 1))
  expect not is_allowed("ann", state => archive_block(edit state, 1, []))
  expect not is_allowed_after_withdrawal(1, state => count_withdrawals(edit state, each(0, 2)))
  expect is_allowed_after_withdrawal(9999, state => withdraw(edit state, 10_000))
  expect not is_allowed_after_withdrawal(10_000, state => withdraw(edit state, 10_001))
}

fn add_circuits(edit state: State, count: Int) {
  for i in 0..count { state.circuits.put("{i}", Private("ann", circuit)) }
}

test "a tenant has at most 100,000 circuits" {
  expect is_allowed("ann", state => add_circuits(edit state, 99_999))
  expect not is_allowed("ann", state => add_circuits(edit state, 100_000))
}

fn add_windows(edit state: State, count: Int) {
  start = Moment.epoch()
  window = Window { start, end: start + 1h, note: "", declared_at: start }
  for i in 0..count { state.windows.put(("a", "{i}"), Private("ann", window)) }
}

test "only a tenant declares its windows, and a circuit has at most 10,000" {
  expect not is_allowed("bo", state => add_windows(edit state, 1))
  expect is_allowed("ann", state => add_windows(edit state, 10_000))
  expect not is_allowed("ann", state => add_windows(edit state, 10_001))
}

const month = YearMonth { year: 2027, month: 2 }

const report = Report {
  rule: circuit.rule,
  figures: Figures { available: 1, unavailable: 0, maintenance: 0, no_sample: 0 },
  was_down: false,
  ends_down: false,
  computed_at: Moment.epoch(),
}

const no_credits = Terms { promised_percent: 99, credits: [] }

test "only a tenant changes its own reports, terms, marks and usage" {
  user = each("ann", "bo")
  for allowed in [
    is_allowed(user, state => state.reports.put(("a", month), Private("ann", report))),
    is_allowed(user, state => state.labels.put(("a", month), Private("ann", Labels { spans: [] }))),
    is_allowed(user, state => state.stale.put(("ann", "a", month), Private("ann", Stale {
      stamp: "1",
    }))),
    is_allowed(user, state => state.terms.put(("a", month), Private("ann", no_credits))),
    is_allowed(user, state => state.usage.put("ann", Private("ann", Usage { samples: 1 }))),
  ] {
    expect allowed == (user == "ann")
  }
}

const statement = Statement {
  issued_at: Moment.epoch(),
  note: "",
  report,
  terms: none,
  assessment: none,
}

fn put_statement(edit state: State, version: Int, note: Note = "") {
  state.statements.put(("a", month, version), Private("ann", Statement { ..statement, note }))
  put_snapshot(edit state, version)
}

const snapshot = Snapshot { spans: [], maintenance_gaps: [] }

fn put_snapshot(edit state: State, version: Int, gaps: List<Stretch> = []) {
  state.snapshots.put(("a", month, version), Private("ann", Snapshot {
    ..snapshot,
    maintenance_gaps: gaps,
  }))
}

test "only a tenant issues its statements, each with the next version" {
  expect is_allowed("ann", state => put_statement(edit state, 2))
  expect not is_allowed("bo", state => put_statement(edit state, 2))
  expect not is_allowed("bo", state => put_snapshot(edit state, 2))
  expect not is_allowed("ann", state => put_statement(edit state, each(-1, 0, 3)))
}

test "a statement is never changed or removed" {
  expect not is_allowed("ann", state => put_statement(edit state, 1, note: "Sorry"))
  expect not is_allowed("ann", state => state.statements.remove(("a", month, 1)))
  expect not is_allowed("ann", state => put_snapshot(edit state, 1, [Stretch { first: 0, end: 1 }]))
  expect not is_allowed("ann", state => state.snapshots.remove(("a", month, 1)))
}

test "nobody adds a row of their own to another's circuit, or to one that doesn't exist" {
  (user, id) = (each("ann", "bo"), each("a", "b"))
  window = Window {
    start: report.computed_at,
    end: report.computed_at + 1h,
    note: "",
    declared_at: report.computed_at,
  }

  march = YearMonth { year: 2027, month: 3 }
  stale = Private(user, Stale { stamp: "1" })
  for allowed in [
    is_allowed(user, state => state.samples.put((id, 1), Private(user, Block {}))),
    is_allowed(user, state => state.windows.put((id, "1"), Private(user, window))),
    is_allowed(user, state => state.reports.put((id, month), Private(user, report))),
    is_allowed(user, state => state.labels.put((id, month), Private(user, Labels { spans: [] }))),
    is_allowed(user, state => state.terms.put((id, month), Private(user, no_credits))),
    is_allowed(user, state => state.statements.put((id, march, 1), Private(user, statement))),
    is_allowed(user, state => state.snapshots.put((id, march, 1), Private(user, snapshot))),
    is_allowed(user, state => state.stale.put((user, id, month), stale)),
  ] {
    expect allowed == (user == "ann" and id == "a")
  }

  // A mark under another tenant would take that tenant's turns.
  expect not is_allowed(user, state => state.stale.put(("cy", id, month), stale))
}

fn is_on_disk<K: store.SavedKey, V: Copy + Owned, In: store.Place<V>>(
  _table: store.Table<K, V, In>,
) -> Bool {
  In.is_on_disk
}

// Tenants share the memory, and once it's full nobody can upload.
test "a circuit takes the same memory, however much is stored for it" {
  // A new table won't compile until it's listed here. Leave it in memory only if it has at most one
  // row for each circuit or tenant, as the first two do.
  State {
    circuits: _,
    usage: _,
    samples,
    withdrawals,
    archive,
    windows,
    stale,
    reports,
    labels,
    terms,
    statements,
    snapshots,
  } = State {}

  expect is_on_disk(samples)
  expect is_on_disk(withdrawals)
  expect is_on_disk(archive)
  expect is_on_disk(windows)
  expect is_on_disk(stale)
  expect is_on_disk(reports)
  expect is_on_disk(labels)
  expect is_on_disk(terms)
  expect is_on_disk(statements)
  expect is_on_disk(snapshots)
}
