// The stored data. The rules that every change to it has to pass are in state_rules.stet.
part state_rules

import time { YearMonth }
import server/api_keys
import server/private_rows { Private }
import server/saved_state { Tx }
import server/store
import ./access
import ./calendar { Calendar, IntervalSeconds, Stretch }
import ./figures { Figures }
import ./promise { Assessment, Terms }
import ./report_laws
import ./rule { Rule, Sample }
import ./spans { Span }
import ./statement_laws
import ./withdrawal_laws

pub type Name = Text where 1 <= it.char_count() <= 200

pub const max_viewers = 100

// `viewers` has the ids of the members that it's shared with. `updates` counts the changes that
// the pages which are watching it have to hear of. `withdrawal_count` is how many rows it has in
// `State.withdrawals`.
pub data Circuit {
  name: Name,
  interval_seconds: IntervalSeconds,
  rule: Rule,
  viewers: List<Text> = [],
  updates: Int = 0,
  withdrawal_count: Size = 0,
} where viewers.size <= max_viewers

pub Circuit is store.Row {
  updates as "recomputations"
  withdrawal_count as "withdrawals"
}

pub fn Circuit.calendar(self) -> Calendar { Calendar { interval_seconds: @interval_seconds } }

pub data CircuitIndexes { tenant: store.Index<Text>, visible_to: store.Index<Text> }

pub CircuitIndexes is store.Indexes<Text, Private<Circuit>> {
  fn add_keys(edit self, _id: Text, stored: Private<Circuit>) {
    @tenant.add(stored.owner)
    @visible_to.add(stored.owner)
    for viewer in stored.read_for_index(@visible_to).viewers { @visible_to.add(viewer) }
  }
}

// Block n has the samples of the intervals from n * block_size on. Changing this would misplace
// every sample that's stored.
pub const block_size = 256

// The slots after the last that has ever had a sample are left out.
pub data Block { slots: List<Sample?> = [] } where slots.size <= block_size

pub fn Block.has_all_of(self, other: Block) -> Bool {
  @slots.size >= other.slots.size
    and every at, sample in other.slots { sample is none or @slots[at] == sample }
}

pub data Usage { samples: Size }

pub type Note = Text where it.char_count() <= 500

pub data Window { start: Moment, end: Moment, note: Note, declared_at: Moment } where start < end

// It took away the samples that started from `start` up to `end`, and `withdrawn` counts them.
pub data Withdrawal {
  start: Moment,
  end: Moment,
  note: Note,
  withdrawn_at: Moment,
  withdrawn: Size,
} where start < end

// The mark on a month whose report is out of date. Each change gives it a new stamp.
pub data Stale { stamp: Text }

// `rule` is the one that it was computed by, and `was_down` is for the interval before the month.
// `same_intervals_as` is the version of the month's latest statement, if every interval has the
// same reason and frames in that. There may be millions, so they aren't compared on each read.
pub data Report {
  rule: Rule,
  figures: Figures,
  was_down: Bool,
  ends_down: Bool,
  computed_at: Moment,
  same_intervals_as: Int? = none,
}

// A gap is any interval that has no sample. Its reason shows that, unless it's under a window, so
// those are listed as `maintenance_gaps`. That's none in rows from before there were statements
// (old_labels.stet). `withdrawal_count` is the circuit's when they were worked out, by which
// archive.stet finds their frames.
pub data Labels {
  spans: List<Span>,
  maintenance_gaps: List<Stretch>? = none,
  withdrawal_count: Size = 0,
}

pub Labels is store.Row {
  maintenance_gaps as "gaps"
  withdrawal_count as "withdrawals"
}

// A report as it was issued. The assessment is kept, and not worked out again from the terms, so
// that a later release can't change what was owed.
pub data Statement {
  issued_at: Moment,
  note: Note,
  report: Report,
  terms: Terms?,
  assessment: Assessment?,
}

// A statement's copy of its report's labels. `withdrawal_count` is the circuit's at issue.
pub data Snapshot { spans: List<Span>, maintenance_gaps: List<Stretch>, withdrawal_count: Size = 0 }

pub Snapshot is store.Row {
  maintenance_gaps as "gaps"
  withdrawal_count as "withdrawals"
}

// A circuit, a month and a version.
pub type StatementKey = (Text, YearMonth, Int)

// Each `Private` row's owner is its tenant. It takes a Permit from access.stet to look inside one.
// Tenants share the memory, so a table that can have many rows for each circuit is on disk.
pub type State {
  pub circuits: store.Table<Text, Private<Circuit>, store.InMemory, CircuitIndexes> = store.Table(),

  // By circuit and block.
  pub samples: store.Table<(Text, Int), Private<Block>, store.OnDisk> = store.Table(),

  // By circuit and number. A circuit's are numbered from 1.
  pub withdrawals: store.Table<(Text, Int), Private<Withdrawal>, store.OnDisk> = store.Table(),

  // Each block as it was just before a withdrawal changed it, by circuit, block and withdrawal.
  pub archive: store.Table<(Text, Int, Int), Private<Block>, store.OnDisk> = store.Table(),

  // By tenant.
  pub usage: store.Table<Text, Private<Usage>> = store.Table(),

  // Maintenance windows, by circuit and id.
  pub windows: store.Table<(Text, Text), Private<Window>, store.OnDisk> = store.Table(),

  // By tenant, circuit and month.
  pub stale: store.Table<(Text, Text, YearMonth), Private<Stale>, store.OnDisk> = store.Table(),

  // These two are by circuit and month, and are saved together. Labels can be large.
  pub reports: store.Table<(Text, YearMonth), Private<Report>, store.OnDisk> = store.Table(),
  pub labels: store.Table<(Text, YearMonth), Private<Labels>, store.OnDisk> = store.Table(),

  // By circuit, and the month from which they apply.
  pub terms: store.Table<(Text, YearMonth), Private<Terms>, store.OnDisk> = store.Table(),

  // These two are saved together as well.
  pub statements: store.Table<StatementKey, Private<Statement>, store.OnDisk> = store.Table(),
  pub snapshots: store.Table<StatementKey, Private<Snapshot>, store.OnDisk> = store.Table(),
}

pub State is store.Tables

// How a claim looks inside a row, if there is one. Code needs a Permit.
pub spec fn inside<T>(row: Private<T>?) -> T? {
  stored = try row
  stored.read(private_rows.read_as(stored.owner))
}

// Whether each report and set of terms belongs to its circuit's tenant, each report's figures
// count its labels, and each archived block is from a withdrawal that's been counted.
spec fn State.is_valid(self) -> Bool {
  withdrawal_laws.copies_are_counted(self) and every key: (Text, YearMonth) {
    owner = @circuits.row(key.0)?.owner
    (@reports.row(key) is none or @reports.row(key)?.owner == owner)
      and (@labels.row(key) is none or @labels.row(key)?.owner == owner)
      and (@terms.row(key) is none or @terms.row(key)?.owner == owner)
      and report_laws.counts_its_labels(self, key)
  }
}

pub proof fn new_state_is_valid() { claim State {}.is_valid() }

pub const database = saved_state.Database<State>.new()

pub State is saved_state.Stored {
  keeps_members = true

  fn rules(before: State, after: State, edit tx: Tx) {
    guard_writers(before, after, edit tx)
    guard_owners(before, after, edit tx)
    guard_samples(before, after, edit tx)
    guard_withdrawals(before, after, edit tx)
    guard_statements(before, after, edit tx)
    guard_limits(before, after, edit tx)

    // Every route and job has to prove these laws, which never run. They have to stay in this
    // function, since that's what passes the topics' `proved require` lines on to the routes too.
    // Tests that break a rule on purpose skip them. package.stet doesn't let a route do that.
    if not tx.skips_proof {
      proved require if before.is_valid() { after.is_valid() }
      proved require if before.is_valid() { statement_laws.figures_agree(before, after) }
      proved require if before.is_valid() { withdrawal_laws.keeps_frames(before, after) }
      proved require report_laws.marks_all_it_affects(before, after)
      proved require report_laws.forgets_no_month(before, after)
      proved require statement_laws.issues_only_current(before, after, tx.now)

      // A batch can't replace a sample, so one for part of an interval would keep out the whole
      // one. The five minutes are what users were promised. If this named `clock_tolerance`, a slip
      // in that would move the law along with the code, and still be proved.
      proved require report_laws.adds_only_ended(before, after, tx.now + 5m)
    }
  }
}
