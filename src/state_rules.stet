// The rules that `State.rules` puts on every change, with a function for each topic.
part of state

// Who may make a change.
fn guard_writers(before: State, after: State, edit tx: Tx) {
  // A new table won't compile until it's listed here.
  State {
    circuits,
    samples,
    withdrawals,
    archive,
    usage,
    windows,
    stale,
    reports,
    labels,
    terms,
    statements,
    snapshots,
  } = after

  by_tenant = all_owners(before.circuits, circuits, tenant => tenant == tx.user_id)
    and all_owners(before.withdrawals, withdrawals, tenant => tenant == tx.user_id)
    and all_owners(before.archive, archive, tenant => tenant == tx.user_id)
    and all_owners(before.windows, windows, tenant => tenant == tx.user_id)
    and all_owners(before.reports, reports, tenant => tenant == tx.user_id)
    and all_owners(before.labels, labels, tenant => tenant == tx.user_id)
    and all_owners(before.terms, terms, tenant => tenant == tx.user_id)
    and all_owners(before.statements, statements, tenant => tenant == tx.user_id)
    and all_owners(before.snapshots, snapshots, tenant => tenant == tx.user_id)
  tx.guard_rule(
    "only a tenant changes its circuits, withdrawals, windows, reports, terms and statements",
    by_tenant,
  )
  if not tx.skips_proof {
    proved require if before.is_valid() { by_tenant }
  }

  by_uploader = all_owners(before.samples, samples, tenant => uploads_for(tx, tenant))
    and all_owners(before.usage, usage, tenant => uploads_for(tx, tenant))
    and all_owners(before.stale, stale, tenant => uploads_for(tx, tenant))
  tx.guard_rule("only a tenant and its collectors add its samples", by_uploader)

  by_named_tenant = circuits.all_changes(before.circuits, (_, old_row, _) => {
    old_row is not none or access.may_add_circuits(tx.members, tx.user_id)
  })

  kept_by_named_tenant = tx.keeps_rule("only the operator's tenants add circuits", by_named_tenant)
  proved require kept_by_named_tenant
}

// Whether `test` is true of the owner of each row that was added, edited or removed.
fn all_owners<K: store.SavedKey, V: Copy + Owned + Equal, In: store.Place<Private<V>>, By: store.Indexes<K, Private<V>>>(
  before: store.Table<K, Private<V>, In, By>,
  after: store.Table<K, Private<V>, In, By>,
  test: fn(Str) -> Bool,
) -> Bool {
  after.all_old_rows(before, row => test(row.owner))
    and after.all_new_values(before, row => row.owner, owner => test(owner))
}

// Whether the change is made by this tenant, or by one of its collectors.
fn uploads_for(tx: Tx, tenant: Str) -> Bool {
  tx.user_id == tenant
    or api_keys.list(tx.members, :team(tenant)).any(key => tx.user_id == "key:{key.id}")
}

// A row's owner says who may change it, so it has to be the owner of its circuit too.
fn guard_owners(before: State, after: State, edit tx: Tx) {
  // A new table won't compile until it's listed here.
  State {
    circuits: _,
    samples,
    withdrawals,
    archive,
    usage: _,
    windows,
    stale,
    reports,
    labels,
    terms,
    statements,
    snapshots,
  } = after

  rows_belong = samples.all_changes(before.samples, ((id, _), _, row) => belongs(after, id, row))
    and withdrawals.all_changes(before.withdrawals, (key, _, row) => belongs(after, key.0, row))
    and archive.all_changes(before.archive, (key, _, row) => belongs(after, key.0, row))
    and windows.all_changes(before.windows, ((id, _), _, row) => belongs(after, id, row))
    and reports.all_changes(before.reports, ((id, _), _, row) => belongs(after, id, row))
    and labels.all_changes(before.labels, ((id, _), _, row) => belongs(after, id, row))
    and terms.all_changes(before.terms, ((id, _), _, row) => belongs(after, id, row))
    and statements.all_changes(before.statements, (key, _, row) => belongs(after, key.0, row))
    and snapshots.all_changes(before.snapshots, (key, _, row) => belongs(after, key.0, row))
    and stale.all_changes(
      before.stale,
      ((tenant, id, _), _, row) => belongs(after, id, row)
        and (row is none or row?.owner == tenant),
    )
  kept_rows_belong = tx.keeps_rule("a circuit's rows belong to its tenant", rows_belong)
  proved require kept_rows_belong
}

// Whether a row, if there is one, has the same owner as the circuit `id`.
fn belongs<T>(state: State, id: Str, row: Private<T>?) -> Bool {
  stored = row else return true
  state.circuits.read(id, circuit => circuit.owner == stored.owner) else false
}

// Samples stay where and as they were stored, until they're withdrawn.
fn guard_samples(before: State, after: State, edit tx: Tx) {
  State { circuits, samples, .. } = after

  // Samples are stored by the number of their interval, so a new length would move them all. So
  // would removing the circuit and adding it again.
  circuits_last = circuits.all_changes(before.circuits, (_, old_row, new_row) => {
    old_circuit = old_row else return true
    new_circuit = new_row else return false
    reader = private_rows.read_as(old_circuit.owner)
    old_circuit.read(reader) is some(earlier)
      and new_circuit.read(reader) is some(later)
      and later.interval_seconds == earlier.interval_seconds
  })

  kept_circuits_last = tx.keeps_rule(
    "a circuit is never removed, and keeps its tenant and its interval",
    circuits_last,
  )
  proved require kept_circuits_last

  samples_are_kept = samples.all_changes(before.samples, ((id, number), old_row, new_row) => {
    old_block = old_row else return true
    new_block = new_row else return false
    reader = private_rows.read_as(old_block.owner)
    old_block.read(reader) is some(earlier)
      and new_block.read(reader) is some(later)
      and (later.has_all_of(earlier) or is_withdrawn(before, after, id, number, earlier, later))
  })

  kept_samples_are_kept =
    tx.keeps_rule("a sample is never changed, and only a withdrawal removes it", samples_are_kept)
  proved require kept_samples_are_kept
}

// Whether the change has a new withdrawal, which archives block `number` as it was, and whose range
// has each sample that the block lost.
fn is_withdrawn(
  before: State,
  after: State,
  id: Str,
  number: Int,
  earlier: Block,
  later: Block,
) -> Bool {
  circuit = opened(after.circuits.get(id)) else return false
  withdrawal = opened(after.withdrawals.get((id, circuit.withdrawal_count))) else return false
  range = circuit.calendar().starting_in(withdrawal.start, withdrawal.end)
  is_next_withdrawal(before, after, id, circuit.withdrawal_count)
    and opened(after.archive.get((id, number, circuit.withdrawal_count))) == earlier
    and later.slots.size == earlier.slots.size
    and every at, sample in later.slots {
      sample == earlier.slots[at]
        or (sample is none and range.first <= number * block_size + at < range.end)
    }
}

// Withdrawals are numbered in order, and kept for good with the blocks that they archived.
fn guard_withdrawals(before: State, after: State, edit tx: Tx) {
  State { circuits, withdrawals, archive, .. } = after
  withdrawals_last = withdrawals.all_old_rows(before.withdrawals, _ => false)
    and archive.all_old_rows(before.archive, _ => false)
  kept_withdrawals_last =
    tx.keeps_rule("a withdrawal is never changed or removed", withdrawals_last)
  proved require kept_withdrawals_last

  withdrawals_in_order = circuits.all_changes(before.circuits, (id, _, _) => {
    count = withdrawal_count(after, id)
    count == withdrawal_count(before, id)
      or (is_next_withdrawal(before, after, id, count) and withdrawals.has((id, count)))
  })
    and withdrawals.all_changes(before.withdrawals, ((id, serial), _, _) => {
      is_next_withdrawal(before, after, id, serial)
    })
    and archive.all_changes(before.archive, ((id, _, serial), _, _) => {
      is_next_withdrawal(before, after, id, serial)
    })

  kept_withdrawals_in_order =
    tx.keeps_rule("a circuit counts its withdrawals, from 1", withdrawals_in_order)
  proved require kept_withdrawals_in_order
}

fn withdrawal_count(state: State, id: Str) -> Size {
  opened(state.circuits.get(id))?.withdrawal_count else 0
}

// Whether the change adds 1 to the circuit's count of withdrawals, which makes it `serial`.
fn is_next_withdrawal(before: State, after: State, id: Str, serial: Int) -> Bool {
  serial == withdrawal_count(after, id) and serial == withdrawal_count(before, id) + 1
}

// Returns what's inside a row, if there is one. This is for the rules, which need no Permit.
fn opened<T: Copy + Owned>(row: Private<T>?) -> T? {
  stored = try row
  stored.read(private_rows.read_as(stored.owner))
}

// Statements are numbered in order, and kept for good with their labels.
fn guard_statements(before: State, after: State, edit tx: Tx) {
  State { statements, snapshots, .. } = after
  statements_last = statements.all_old_rows(before.statements, _ => false)
    and snapshots.all_old_rows(before.snapshots, _ => false)
  kept_statements_last = tx.keeps_rule("a statement is never changed or removed", statements_last)
  proved require kept_statements_last

  versions_in_order = statements.all_changes(before.statements, ((id, month, version), _, _) => {
    version == 1 or before.statements.has((id, month, version - 1))
  })

  tx.guard_rule("a month's versions count up from 1", versions_in_order)
}

// Routes leave these to the store, which answers 409 with the message.
fn guard_limits(before: State, after: State, edit tx: Tx) {
  State { circuits, windows, withdrawals, terms, statements, .. } = after
  within_quota = circuits.all_new_values(
    before.circuits,
    row => row.owner,
    tenant => circuits.count_by(it => it.tenant, tenant) <= 100_000,
  )
  tx.guard_rule(
    "a tenant has at most 100,000 circuits",
    within_quota,
    message: "You have too many circuits.",
  )

  few_windows =
    windows.all_changes(before.windows, ((id, _), _, _) => windows.count_under(id) <= 10_000)
  tx.guard_rule(
    "a circuit has at most 10,000 maintenance windows",
    few_windows,
    message: "That circuit has too many maintenance windows.",
  )

  few_withdrawals =
    withdrawals.all_changes(before.withdrawals, ((_, serial), _, _) => serial <= 10_000)
  tx.guard_rule(
    "a circuit has at most 10,000 withdrawals",
    few_withdrawals,
    message: "That circuit has too many withdrawals.",
  )

  few_terms = terms.all_changes(before.terms, ((id, _), _, _) => terms.count_under(id) <= 100)
  tx.guard_rule(
    "a circuit has at most 100 sets of terms",
    few_terms,
    message: "That circuit has too many sets of terms.",
  )

  few_statements =
    statements.all_changes(before.statements, ((_, _, version), _, _) => version <= 100)
  tx.guard_rule(
    "a month has at most 100 statements",
    few_statements,
    message: "That month has too many statements.",
  )
}
