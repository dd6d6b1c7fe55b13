// A statement's copy of its report's labels. labelings.stet finds the frames that go with it.
import error
import time { YearMonth }
import ./access { Permit }
import ./old_labels { Survey }
import ./reports
import ./state { Snapshot, State }
import ./statement_laws { copies_labels }

// The month has to have a current report. `survey` may be from any earlier time.
pub fn capture(state: State, permit: Permit, month: YearMonth, survey: Survey) -> Snapshot {
  claim copies_labels(state, permit.id, month, result)
  claim result.withdrawal_count == permit.circuit.withdrawal_count

  current = reports.stored_labels(state, permit, month)
  Snapshot {
    spans: current.spans,
    maintenance_gaps: survey.maintenance_gaps_of(current),
    withdrawal_count: permit.circuit.withdrawal_count,
  }
}

// Fails with 404 if the month has no such version.
pub fn find(state: State, permit: Permit, month: YearMonth, version: Int) -> Snapshot {
  stored = error.found(state.snapshots.get((permit.id, month, version)))
  permit.open(stored)
}
