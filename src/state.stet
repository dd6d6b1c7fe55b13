// The stored data, and the rules that every change to it has to pass.
import time { YearMonth }
import server/api_keys
import server/private_rows { Private }
import server/saved_state { Tx }
import server/store
import ./access
import ./calendar { Calendar, IntervalSeconds, Stretch }
import ./figures { Figures }
import ./promise { Assessment, Terms }
import ./report_laws
import ./rule { Rule, Sample }
import ./spans { Span }
import ./statement_laws
import ./withdrawal_laws

pub type Name = Text where 1 <= it.char_count() <= 200

pub const max_viewers = 100

// `viewers` has the ids of the members that it's shared with. `updates` counts the changes that
// the pages which are watching it have to hear of. `withdrawal_count` is how many rows it has in
// `State.withdrawals`.
pub data Circuit {
  name: Name,
  interval_seconds: IntervalSeconds,
  rule: Rule,
  viewers: List<Text> = [],
  updates: Int = 0,
  withdrawal_count: Size = 0,
} where viewers.size <= max_viewers

pub Circuit is store.Row {
  updates as "recomputations"
  withdrawal_count as "withdrawals"
}

pub fn Circuit.calendar(self) -> Calendar { Calendar { interval_seconds: @interval_seconds } }

pub data CircuitIndexes { tenant: store.Index<Text>, visible_to: store.Index<Text> }

pub CircuitIndexes is store.Indexes<Text, Private<Circuit>> {
  fn add_keys(edit self, _id: Text, stored: Private<Circuit>) {
    @tenant.add(stored.owner)
    @visible_to.add(stored.owner)
    for viewer in stored.read_for_index(@visible_to).viewers { @visible_to.add(viewer) }
  }
}

// Block n has the samples of the intervals from n * block_size on. Changing this would misplace
// every sample that's stored.
pub const block_size = 256

// The slots after the last that has ever had a sample are left out.
pub data Block { slots: List<Sample?> = [] } where slots.size <= block_size

pub fn Block.has_all_of(self, other: Block) -> Bool {
  @slots.size >= other.slots.size
    and every at, sample in other.slots { sample is none or @slots[at] == sample }
}

pub data Usage { samples: Size }

pub type Note = Text where it.char_count() <= 500

pub data Window { start: Moment, end: Moment, note: Note, declared_at: Moment } where start < end

// It took away the samples that started from `start` up to `end`, and `withdrawn` counts them.
pub data Withdrawal {
  start: Moment,
  end: Moment,
  note: Note,
  withdrawn_at: Moment,
  withdrawn: Size,
} where start < end

// The mark on a month whose report is out of date. Each change gives it a new stamp.
pub data Stale { stamp: Text }

// `rule` is the one that it was computed by, and `was_down` is for the interval before the month.
// `same_intervals_as` is the version of the month's latest statement, if every interval has the
// same reason and frames in that. There may be millions, so they aren't compared on each read.
pub data Report {
  rule: Rule,
  figures: Figures,
  was_down: Bool,
  ends_down: Bool,
  computed_at: Moment,
  same_intervals_as: Int? = none,
}

// A gap is any interval that has no sample. Its reason shows that, unless it's under a window, so
// those are listed as `maintenance_gaps`. That's none in rows from before there were statements
// (old_labels.stet). `withdrawal_count` is the circuit's when they were worked out, by which
// archive.stet finds their frames.
pub data Labels {
  spans: List<Span>,
  maintenance_gaps: List<Stretch>? = none,
  withdrawal_count: Size = 0,
}

pub Labels is store.Row {
  maintenance_gaps as "gaps"
  withdrawal_count as "withdrawals"
}

// A report as it was issued. The assessment is kept, and not worked out again from the terms, so
// that a later release can't change what was owed.
pub data Statement {
  issued_at: Moment,
  note: Note,
  report: Report,
  terms: Terms?,
  assessment: Assessment?,
}

// A statement's copy of its report's labels. `withdrawal_count` is the circuit's at issue.
pub data Snapshot { spans: List<Span>, maintenance_gaps: List<Stretch>, withdrawal_count: Size = 0 }

pub Snapshot is store.Row {
  maintenance_gaps as "gaps"
  withdrawal_count as "withdrawals"
}

// A circuit, a month and a version.
pub type StatementKey = (Text, YearMonth, Int)

// Each `Private` row's owner is its tenant. It takes a Permit from access.stet to look inside one.
// Tenants share the memory, so a table that can have many rows for each circuit is on disk.
pub type State {
  pub circuits: store.Table<Text, Private<Circuit>, store.InMemory, CircuitIndexes> = store.Table(),

  // By circuit and block.
  pub samples: store.Table<(Text, Int), Private<Block>, store.OnDisk> = store.Table(),

  // By circuit and number. A circuit's are numbered from 1.
  pub withdrawals: store.Table<(Text, Int), Private<Withdrawal>, store.OnDisk> = store.Table(),

  // Each block as it was just before a withdrawal changed it, by circuit, block and withdrawal.
  pub archive: store.Table<(Text, Int, Int), Private<Block>, store.OnDisk> = store.Table(),

  // By tenant.
  pub usage: store.Table<Text, Private<Usage>> = store.Table(),

  // Maintenance windows, by circuit and id.
  pub windows: store.Table<(Text, Text), Private<Window>, store.OnDisk> = store.Table(),

  // By tenant, circuit and month.
  pub stale: store.Table<(Text, Text, YearMonth), Private<Stale>, store.OnDisk> = store.Table(),

  // These two are by circuit and month, and are saved together. Labels can be large.
  pub reports: store.Table<(Text, YearMonth), Private<Report>, store.OnDisk> = store.Table(),
  pub labels: store.Table<(Text, YearMonth), Private<Labels>, store.OnDisk> = store.Table(),

  // By circuit, and the month from which they apply.
  pub terms: store.Table<(Text, YearMonth), Private<Terms>, store.OnDisk> = store.Table(),

  // These two are saved together as well.
  pub statements: store.Table<StatementKey, Private<Statement>, store.OnDisk> = store.Table(),
  pub snapshots: store.Table<StatementKey, Private<Snapshot>, store.OnDisk> = store.Table(),
}

pub State is store.Tables

// How a claim looks inside a row, if there is one. Code needs a Permit.
pub spec fn inside<T>(row: Private<T>?) -> T? {
  stored = try row
  stored.read(private_rows.read_as(stored.owner))
}

// Whether each report and set of terms belongs to its circuit's tenant, each report's figures
// count its labels, and each archived block is from a withdrawal that's been counted.
spec fn State.is_valid(self) -> Bool {
  withdrawal_laws.copies_are_counted(self) and every key: (Text, YearMonth) {
    owner = @circuits.row(key.0)?.owner
    (@reports.row(key) is none or @reports.row(key)?.owner == owner)
      and (@labels.row(key) is none or @labels.row(key)?.owner == owner)
      and (@terms.row(key) is none or @terms.row(key)?.owner == owner)
      and report_laws.counts_its_labels(self, key)
  }
}

pub proof fn new_state_is_valid() { claim State {}.is_valid() }

pub const database = saved_state.Database<State>.new()

pub State is saved_state.Stored {
  keeps_members = true

  fn rules(before: State, after: State, edit tx: Tx) {
    // A new table won't compile until it's listed here.
    State {
      circuits,
      samples,
      withdrawals,
      archive,
      usage,
      windows,
      stale,
      reports,
      labels,
      terms,
      statements,
      snapshots,
    } = after

    by_tenant = all_owners(before.circuits, circuits, tenant => tenant == tx.user_id)
      and all_owners(before.withdrawals, withdrawals, tenant => tenant == tx.user_id)
      and all_owners(before.archive, archive, tenant => tenant == tx.user_id)
      and all_owners(before.windows, windows, tenant => tenant == tx.user_id)
      and all_owners(before.reports, reports, tenant => tenant == tx.user_id)
      and all_owners(before.labels, labels, tenant => tenant == tx.user_id)
      and all_owners(before.terms, terms, tenant => tenant == tx.user_id)
      and all_owners(before.statements, statements, tenant => tenant == tx.user_id)
      and all_owners(before.snapshots, snapshots, tenant => tenant == tx.user_id)
    tx.guard_rule(
      "only a tenant changes its circuits, withdrawals, windows, reports, terms and statements",
      by_tenant,
    )

    by_uploader = all_owners(before.samples, samples, tenant => uploads_for(tx, tenant))
      and all_owners(before.usage, usage, tenant => uploads_for(tx, tenant))
      and all_owners(before.stale, stale, tenant => uploads_for(tx, tenant))
    tx.guard_rule("only a tenant and its collectors add its samples", by_uploader)

    by_named_tenant = circuits.all_changes(before.circuits, (_, old_row, _) => {
      old_row is not none or access.may_add_circuits(tx.members, tx.user_id)
    })

    kept_by_named_tenant =
      tx.keeps_rule("only the operator's tenants add circuits", by_named_tenant)
    proved require kept_by_named_tenant

    // A row's owner says who may change it, so it has to be the owner of its circuit too.
    rows_belong = samples.all_changes(before.samples, ((id, _), _, row) => belongs(after, id, row))
      and withdrawals.all_changes(before.withdrawals, (key, _, row) => belongs(after, key.0, row))
      and archive.all_changes(before.archive, (key, _, row) => belongs(after, key.0, row))
      and windows.all_changes(before.windows, ((id, _), _, row) => belongs(after, id, row))
      and reports.all_changes(before.reports, ((id, _), _, row) => belongs(after, id, row))
      and labels.all_changes(before.labels, ((id, _), _, row) => belongs(after, id, row))
      and terms.all_changes(before.terms, ((id, _), _, row) => belongs(after, id, row))
      and statements.all_changes(before.statements, (key, _, row) => belongs(after, key.0, row))
      and snapshots.all_changes(before.snapshots, (key, _, row) => belongs(after, key.0, row))
      and stale.all_changes(
        before.stale,
        ((tenant, id, _), _, row) => belongs(after, id, row)
          and (row is none or row?.owner == tenant),
      )
    kept_rows_belong = tx.keeps_rule("a circuit's rows belong to its tenant", rows_belong)
    proved require kept_rows_belong

    // Samples are stored by the number of their interval, so a new length would move them all. So
    // would removing the circuit and adding it again.
    circuits_last = circuits.all_changes(before.circuits, (_, old_row, new_row) => {
      old_circuit = old_row else return true
      new_circuit = new_row else return false
      reader = private_rows.read_as(old_circuit.owner)
      old_circuit.read(reader) is some(earlier)
        and new_circuit.read(reader) is some(later)
        and later.interval_seconds == earlier.interval_seconds
    })

    kept_circuits_last = tx.keeps_rule(
      "a circuit is never removed, and keeps its tenant and its interval",
      circuits_last,
    )
    proved require kept_circuits_last

    samples_are_kept = samples.all_changes(before.samples, ((id, number), old_row, new_row) => {
      old_block = old_row else return true
      new_block = new_row else return false
      reader = private_rows.read_as(old_block.owner)
      old_block.read(reader) is some(earlier)
        and new_block.read(reader) is some(later)
        and (later.has_all_of(earlier) or is_withdrawn(before, after, id, number, earlier, later))
    })

    kept_samples_are_kept =
      tx.keeps_rule("a sample is never changed, and only a withdrawal removes it", samples_are_kept)
    proved require kept_samples_are_kept

    withdrawals_last = withdrawals.all_old_rows(before.withdrawals, _ => false)
      and archive.all_old_rows(before.archive, _ => false)
    kept_withdrawals_last =
      tx.keeps_rule("a withdrawal is never changed or removed", withdrawals_last)
    proved require kept_withdrawals_last

    withdrawals_in_order = circuits.all_changes(before.circuits, (id, _, _) => {
      count = withdrawal_count(after, id)
      count == withdrawal_count(before, id)
        or (is_next_withdrawal(before, after, id, count) and withdrawals.has((id, count)))
    })
      and withdrawals.all_changes(before.withdrawals, ((id, serial), _, _) => {
        is_next_withdrawal(before, after, id, serial)
      })
      and archive.all_changes(before.archive, ((id, _, serial), _, _) => {
        is_next_withdrawal(before, after, id, serial)
      })

    kept_withdrawals_in_order =
      tx.keeps_rule("a circuit counts its withdrawals, from 1", withdrawals_in_order)
    proved require kept_withdrawals_in_order

    statements_last = statements.all_old_rows(before.statements, _ => false)
      and snapshots.all_old_rows(before.snapshots, _ => false)
    kept_statements_last = tx.keeps_rule("a statement is never changed or removed", statements_last)
    proved require kept_statements_last

    versions_in_order = statements.all_changes(before.statements, ((id, month, version), _, _) => {
      version == 1 or before.statements.has((id, month, version - 1))
    })

    tx.guard_rule("a month's versions count up from 1", versions_in_order)

    within_quota = circuits.all_new_values(
      before.circuits,
      row => row.owner,
      tenant => circuits.count_by(it => it.tenant, tenant) <= 100_000,
    )
    tx.guard_rule(
      "a tenant has at most 100,000 circuits",
      within_quota,
      message: "You have too many circuits.",
    )

    few_windows =
      windows.all_changes(before.windows, ((id, _), _, _) => windows.count_under(id) <= 10_000)
    tx.guard_rule(
      "a circuit has at most 10,000 maintenance windows",
      few_windows,
      message: "That circuit has too many maintenance windows.",
    )

    few_withdrawals =
      withdrawals.all_changes(before.withdrawals, ((_, serial), _, _) => serial <= 10_000)
    tx.guard_rule(
      "a circuit has at most 10,000 withdrawals",
      few_withdrawals,
      message: "That circuit has too many withdrawals.",
    )

    few_terms = terms.all_changes(before.terms, ((id, _), _, _) => terms.count_under(id) <= 100)
    tx.guard_rule(
      "a circuit has at most 100 sets of terms",
      few_terms,
      message: "That circuit has too many sets of terms.",
    )

    few_statements =
      statements.all_changes(before.statements, ((_, _, version), _, _) => version <= 100)
    tx.guard_rule(
      "a month has at most 100 statements",
      few_statements,
      message: "That month has too many statements.",
    )

    // Tests that break a rule on purpose skip these. package.stet doesn't let a route do that.
    if not tx.skips_proof {
      proved require if before.is_valid() { after.is_valid() }
      proved require if before.is_valid() { by_tenant }
      proved require if before.is_valid() { statement_laws.figures_agree(before, after) }
      proved require if before.is_valid() { withdrawal_laws.keeps_frames(before, after) }
      proved require report_laws.marks_all_it_affects(before, after)
      proved require report_laws.forgets_no_month(before, after)
      proved require statement_laws.issues_only_current(before, after, tx.now)

      // A batch can't replace a sample, so one for part of an interval would keep out the whole
      // one.
      proved require report_laws.adds_only_ended(before, after, tx.now + 5m)
    }
  }
}

// Whether `test` is true of the owner of each row that was added, edited or removed.
fn all_owners<K: store.SavedKey, V: Copy + Owned + Equal, In: store.Place<Private<V>>, By: store.Indexes<K, Private<V>>>(
  before: store.Table<K, Private<V>, In, By>,
  after: store.Table<K, Private<V>, In, By>,
  test: fn(Str) -> Bool,
) -> Bool {
  after.all_old_rows(before, row => test(row.owner))
    and after.all_new_values(before, row => row.owner, owner => test(owner))
}

// Whether a row, if there is one, has the same owner as the circuit `id`.
fn belongs<T>(state: State, id: Str, row: Private<T>?) -> Bool {
  stored = row else return true
  state.circuits.read(id, circuit => circuit.owner == stored.owner) else false
}

// Returns what's inside a row, if there is one. This is for the rules, which need no Permit.
fn opened<T: Copy + Owned>(row: Private<T>?) -> T? {
  stored = try row
  stored.read(private_rows.read_as(stored.owner))
}

fn withdrawal_count(state: State, id: Str) -> Size {
  opened(state.circuits.get(id))?.withdrawal_count else 0
}

// Whether the change adds 1 to the circuit's count of withdrawals, which makes it `serial`.
fn is_next_withdrawal(before: State, after: State, id: Str, serial: Int) -> Bool {
  serial == withdrawal_count(after, id) and serial == withdrawal_count(before, id) + 1
}

// Whether the change has a new withdrawal, which archives block `number` as it was, and whose range
// has each sample that the block lost.
fn is_withdrawn(
  before: State,
  after: State,
  id: Str,
  number: Int,
  earlier: Block,
  later: Block,
) -> Bool {
  circuit = opened(after.circuits.get(id)) else return false
  withdrawal = opened(after.withdrawals.get((id, circuit.withdrawal_count))) else return false
  range = circuit.calendar().starting_in(withdrawal.start, withdrawal.end)
  is_next_withdrawal(before, after, id, circuit.withdrawal_count)
    and opened(after.archive.get((id, number, circuit.withdrawal_count))) == earlier
    and later.slots.size == earlier.slots.size
    and every at, sample in later.slots {
      sample == earlier.slots[at]
        or (sample is none and range.first <= number * block_size + at < range.end)
    }
}

// Whether the change is made by this tenant, or by one of its collectors.
fn uploads_for(tx: Tx, tenant: Str) -> Bool {
  tx.user_id == tenant
    or api_keys.list(tx.members, :team(tenant)).any(key => tx.user_id == "key:{key.id}")
}
