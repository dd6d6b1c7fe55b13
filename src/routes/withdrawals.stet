// The routes that withdraw a faulty probe's samples, and list the withdrawals.
import error
import json { Json }
import time { Timestamp, YearMonth }
import unicode
import server/http { Created, Reply, Request, Response, SignedIn }
import server/saved_state { Tx }
import server/verbs { Verbs }
import ../access { Permit }
import ../archive
import ../calendar { Calendar }
import ../paging { Paging }
import ../report_laws { depends_on, has_report, is_stale, only_marks }
import ../samples { sample_at }
import ../staleness
import ../state { Circuit, database, inside, Note, State, Withdrawal }
import ../withdrawal_laws { only_withdraws }

const max_intervals = 10_000

pub fn add_routes(edit router: http.Router<Text>) {
  router.read("GET /circuits/:id/withdrawals", list)
  router.write("POST /circuits/:id/withdrawals", create)
}

data WithdrawalView is Json {
  start: Timestamp,
  end: Timestamp,
  note: Text,
  withdrawn_at: Timestamp,
  withdrawn: Int,
}

fn view(withdrawal: Withdrawal) -> WithdrawalView {
  WithdrawalView {
    start: Timestamp.of(withdrawal.start),
    end: Timestamp.of(withdrawal.end),
    note: withdrawal.note,
    withdrawn_at: Timestamp.of(withdrawal.withdrawn_at),
    withdrawn: withdrawal.withdrawn,
  }
}

data WithdrawalList { withdrawals: List<WithdrawalView>, next: Text? }
WithdrawalList is Json { writes_null = true }

fn list(caller: SignedIn<Text>, request: Request, id: Str, wanted: Paging) -> WithdrawalList {
  database.read(request, state => {
    permit = access.to_view(state, caller, id)
    rows = state.withdrawals.all().under(permit.id)
    page = rows.page(wanted.cursor, wanted.limit, (_, stored) => view(permit.open(stored)))
    WithdrawalList { withdrawals: page.items, next: page.next }
  })
}

data NewWithdrawal is Json { start: Moment, end: Moment, note: Note }

fn create(
  caller: SignedIn<Text>,
  request: Request,
  id: Str,
  body: http.Later<NewWithdrawal>,
) -> Response {
  database.write(request, caller, (state, tx) => {
    permit = access.to_manage(state, tx, id)
    NewWithdrawal { start, end, note } = body.read()
    check_range(permit.circuit.calendar(), start, end)
    error.check(
      not unicode.trim(note).is_empty(),
      "A withdrawal needs a note.",
      code: "note_needed",
    )
    Created(view(record(edit state, edit tx, permit, start, end, note))).respond()
  })
}

fn check_range(calendar: Calendar, start: Moment, end: Moment) {
  claim succeeds == (0 < end.micros() - start.micros() <= calendar.micros_at(10_000))

  error.check(start < end, "A withdrawal has to end after it starts.", code: "bad_range")
  error.check(
    end - start <= 1s * calendar.interval_seconds * max_intervals,
    "A withdrawal can cover at most 10,000 intervals.",
    code: "bad_range",
  )
}

spec fn starts_in(permit: Permit, interval: Int, start: Moment, end: Moment) -> Bool {
  start.micros() <= permit.circuit.calendar().micros_at(interval) < end.micros()
}

// Withdraws the samples that start from `start` up to `end`, or fails with 409 if there are none.
// They stay on the disk, so the tenant's usage doesn't go down.
pub fn record(
  edit state: State,
  edit tx: Tx,
  permit: Permit,
  start: Moment,
  end: Moment,
  note: Note,
) -> Withdrawal {
  require start < end
  claim fails == every interval: Int {
    not starts_in(permit, interval, start, end) or sample_at(old state, permit.id, interval) is none
  }

  claim if succeeds {
    every interval: Int {
      sample_at(state, permit.id, interval)
        == if starts_in(permit, interval, start, end) {
          none
        } else {
          sample_at(old state, permit.id, interval)
        }
    }
  }

  // The rest is what `State.rules` needs to know.
  claim if succeeds {
    range = permit.circuit.calendar().starting_in(start, end)
    only_withdraws(
      old state,
      state,
      permit.tenant(),
      permit.id,
      permit.circuit.withdrawal_count + 1,
      range,
    )
  }

  claim if succeeds {
    state.circuits.differs_only_at((old state).circuits, permit.id)
      and state.circuits.row(permit.id)?.owner == permit.tenant()
      and inside(state.circuits.row(permit.id)) is some(circuit)
      and circuit.withdrawal_count == permit.circuit.withdrawal_count + 1
      and circuit.interval_seconds == permit.circuit.interval_seconds
      and circuit.rule == permit.circuit.rule
  }

  claim if succeeds {
    key = (permit.id, permit.circuit.withdrawal_count + 1)
    state.withdrawals.differs_only_at((old state).withdrawals, key)
      and (old state).withdrawals.row(key) is none
      and state.withdrawals.row(key)?.owner == permit.tenant()
      and inside(state.withdrawals.row(key)) == result
      and result.start == start
      and result.end == end
      and result.note == note
  }

  claim only_marks(old state, state, permit.tenant(), permit.id)
  claim if succeeds {
    every month: YearMonth {
      every interval: Int {
        if sample_at(state, permit.id, interval) != sample_at(old state, permit.id, interval)
            and (permit.circuit.calendar().is_in(interval, month)
              or (has_report(old state, permit.id, month)
                and depends_on(permit.circuit, month, interval))) {
          is_stale(state, permit.tenant(), permit.id, month)
        }
      }
    }
  }

  removed = archive.withdraw(edit state, permit, permit.circuit.calendar().starting_in(start, end))
  if removed.is_empty() {
    fail error.conflict("That range has no samples.", code: "nothing_to_withdraw")
  }

  serial = permit.circuit.withdrawal_count + 1
  withdrawal = Withdrawal { start, end, note, withdrawn_at: tx.now, withdrawn: removed.size }
  state.withdrawals.insert((permit.id, serial), permit.seal(withdrawal))
  state.circuits.put(permit.id, permit.seal(Circuit { ..permit.circuit, withdrawal_count: serial }))
  staleness.mark_intervals(edit state, edit tx, permit, removed)
  withdrawal
}
