// The stored data, and the rules that every change to it has to pass.
import server/private_rows { Private }
import server/saved_state { Tx }
import server/store
import ./calendar { IntervalSeconds }
import ./rule { Rule }

pub type Name = Text where 1 <= it.char_count() <= 200

pub data Circuit { name: Name, interval_seconds: IntervalSeconds, rule: Rule }

pub data CircuitIndexes { tenant: store.Index<Text> }

pub CircuitIndexes is store.Indexes<Text, Private<Circuit>> {
  fn add_keys(edit self, _id: Text, stored: Private<Circuit>) { @tenant.add(stored.owner) }
}

// Each `Private` row's owner is its tenant.
pub type State {
  pub circuits: store.Table<Text, Private<Circuit>, store.InMemory, CircuitIndexes> = store.Table(),
}

pub State is store.Tables

pub const database = saved_state.Database<State>.new()

pub State is saved_state.Stored {
  keeps_members = true

  fn rules(before: State, after: State, edit tx: Tx) {
    // A new table won't compile until it's listed here.
    State { circuits } = after

    only_own_rows = changed_only_by_tenant(before.circuits, circuits, tx)
    tx.guard_rule("only a tenant changes its own rows", only_own_rows)

    within_quota = circuits.all_new_values(
      before.circuits,
      row => row.owner,
      tenant => circuits.count_by(it => it.tenant, tenant) <= 100_000,
    )
    tx.guard_rule(
      "a tenant has at most 100,000 circuits",
      within_quota,
      message: "You have too many circuits.",
    )
  }
}

fn changed_only_by_tenant<K: store.SavedKey, V: Copy + Owned + Equal, In: store.Place<Private<V>>, By: store.Indexes<K, Private<V>>>(
  before: store.Table<K, Private<V>, In, By>,
  after: store.Table<K, Private<V>, In, By>,
  tx: Tx,
) -> Bool {
  after.all_old_rows(before, row => row.owner == tx.user_id)
    and after.all_new_values(before, row => row.owner, tenant => tenant == tx.user_id)
}
