// Withdraws samples: takes them out, records that, and marks the months that they affected.
import error
import time { YearMonth }
import server/saved_state { Tx }
import ./access { Permit }
import ./archive
import ./report_laws { depends_on, has_report, is_stale, only_marks }
import ./samples { sample_at }
import ./staleness
import ./state { Circuit, inside, Note, State, Withdrawal }
import ./withdrawal_laws { only_withdraws }

spec fn starts_in(permit: Permit, interval: Int, start: Moment, end: Moment) -> Bool {
  start.micros() <= permit.circuit.calendar().micros_at(interval) < end.micros()
}

// Withdraws the samples that start from `start` up to `end`, or fails with 409 if there are none.
// They stay on the disk, so the tenant's usage doesn't go down.
pub fn record(
  edit state: State,
  edit tx: Tx,
  permit: Permit,
  start: Moment,
  end: Moment,
  note: Note,
) -> Withdrawal {
  require start < end
  claim fails == every interval: Int {
    not starts_in(permit, interval, start, end) or sample_at(old state, permit.id, interval) is none
  }

  claim if succeeds {
    every interval: Int {
      sample_at(state, permit.id, interval)
        == if starts_in(permit, interval, start, end) {
          none
        } else {
          sample_at(old state, permit.id, interval)
        }
    }
  }

  // The rest is what `State.rules` needs to know.
  claim if succeeds {
    range = permit.circuit.calendar().starting_in(start, end)
    only_withdraws(
      old state,
      state,
      permit.tenant(),
      permit.id,
      permit.circuit.withdrawal_count + 1,
      range,
    )
  }

  claim if succeeds {
    state.circuits.differs_only_at((old state).circuits, permit.id)
      and state.circuits.row(permit.id)?.owner == permit.tenant()
      and inside(state.circuits.row(permit.id)) is some(circuit)
      and circuit.withdrawal_count == permit.circuit.withdrawal_count + 1
      and circuit.interval_seconds == permit.circuit.interval_seconds
      and circuit.rule == permit.circuit.rule
  }

  claim if succeeds {
    key = (permit.id, permit.circuit.withdrawal_count + 1)
    state.withdrawals.differs_only_at((old state).withdrawals, key)
      and (old state).withdrawals.row(key) is none
      and state.withdrawals.row(key)?.owner == permit.tenant()
      and inside(state.withdrawals.row(key)) == result
      and result.start == start
      and result.end == end
      and result.note == note
  }

  claim only_marks(old state, state, permit.tenant(), permit.id)
  claim if succeeds {
    every month: YearMonth {
      every interval: Int {
        if sample_at(state, permit.id, interval) != sample_at(old state, permit.id, interval)
            and (permit.circuit.calendar().is_in(interval, month)
              or (has_report(old state, permit.id, month)
                and depends_on(permit.circuit, month, interval))) {
          is_stale(state, permit.tenant(), permit.id, month)
        }
      }
    }
  }

  removed = archive.withdraw(edit state, permit, permit.circuit.calendar().starting_in(start, end))
  if removed.is_empty() {
    fail error.conflict("That range has no samples.", code: "nothing_to_withdraw")
  }

  serial = permit.circuit.withdrawal_count + 1
  withdrawal = Withdrawal { start, end, note, withdrawn_at: tx.now, withdrawn: removed.size }
  state.withdrawals.insert((permit.id, serial), permit.seal(withdrawal))
  state.circuits.put(permit.id, permit.seal(Circuit { ..permit.circuit, withdrawal_count: serial }))
  staleness.mark_intervals(edit state, edit tx, permit, removed)
  withdrawal
}
