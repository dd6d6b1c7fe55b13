// The routes that withdraw a faulty probe's samples, and list the withdrawals.
import error
import json { Json }
import time { Timestamp }
import unicode
import server/http { Created, Reply, Request, Response, SignedIn }
import server/verbs { Verbs }
import ../access
import ../calendar { Calendar }
import ../paging { Paging }
import ../state { database, Note, Withdrawal }
import ../withdrawals

const max_intervals = 10_000

pub fn add_routes(edit router: http.Router<Text>) {
  router.read("GET /circuits/:id/withdrawals", list)
  router.write("POST /circuits/:id/withdrawals", create)
}

data WithdrawalView is Json {
  start: Timestamp,
  end: Timestamp,
  note: Text,
  withdrawn_at: Timestamp,
  withdrawn: Int,
}

fn view(withdrawal: Withdrawal) -> WithdrawalView {
  WithdrawalView {
    start: Timestamp.of(withdrawal.start),
    end: Timestamp.of(withdrawal.end),
    note: withdrawal.note,
    withdrawn_at: Timestamp.of(withdrawal.withdrawn_at),
    withdrawn: withdrawal.withdrawn,
  }
}

data WithdrawalList { withdrawals: List<WithdrawalView>, next: Text? }
WithdrawalList is Json { writes_null = true }

fn list(caller: SignedIn<Text>, request: Request, id: Str, wanted: Paging) -> WithdrawalList {
  database.read(request, state => {
    permit = access.to_view(state, caller, id)
    rows = state.withdrawals.all().under(permit.id)
    page = rows.page(wanted.cursor, wanted.limit, (_, stored) => view(permit.open(stored)))
    WithdrawalList { withdrawals: page.items, next: page.next }
  })
}

data NewWithdrawal is Json { start: Moment, end: Moment, note: Note }

fn create(
  caller: SignedIn<Text>,
  request: Request,
  id: Str,
  body: http.Later<NewWithdrawal>,
) -> Response {
  database.write(request, caller, (state, tx) => {
    permit = access.to_manage(state, tx, id)
    NewWithdrawal { start, end, note } = body.read()
    check_range(permit.circuit.calendar(), start, end)
    error.check(
      not unicode.trim(note).is_empty(),
      "A withdrawal needs a note.",
      code: "note_needed",
    )
    Created(view(withdrawals.record(edit state, edit tx, permit, start, end, note))).respond()
  })
}

fn check_range(calendar: Calendar, start: Moment, end: Moment) {
  claim succeeds == (0 < end.micros() - start.micros() <= calendar.micros_at(10_000))

  error.check(start < end, "A withdrawal has to end after it starts.", code: "bad_range")
  error.check(
    end - start <= 1s * calendar.interval_seconds * max_intervals,
    "A withdrawal can cover at most 10,000 intervals.",
    code: "bad_range",
  )
}
