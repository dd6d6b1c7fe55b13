// Tells the pages that are watching a circuit to read its reports again. Their event streams watch
// its count of `updates`.
import ./access { Permit }
import ./state { Circuit, inside, State }

pub fn tell(edit state: State, permit: Permit) {
  claim state.circuits.differs_only_at((old state).circuits, permit.id)
  claim state.circuits.row(permit.id)?.owner == permit.tenant()
  claim inside(state.circuits.row(permit.id))?.interval_seconds == permit.circuit.interval_seconds
  claim inside(state.circuits.row(permit.id))?.withdrawal_count == permit.circuit.withdrawal_count

  updated = Circuit { ..permit.circuit, updates: permit.circuit.updates + 1 }
  state.circuits.put(permit.id, permit.seal(updated))
}
