// Finds a month's terms. Each set applies from its month until the next that has one.
import time { YearMonth }
import ./access { Permit }
import ./promise { Terms }
import ./state { State }
import ./statement_laws { is_in_force }

// Whether `starts` has just the months that have terms of their own, in order.
pub spec fn are_starts(state: State, id: Str, starts: [YearMonth]) -> Bool {
  starts.is_sorted() and every month: YearMonth {
    starts.has(month) == (state.terms.row((id, month)) is not none)
  }
}

pub fn all_starts(state: State, permit: Permit) -> List<YearMonth> {
  claim are_starts(state, permit.id, result)

  state.terms.all().under(permit.id).keys().map(key => key.1)
}

// Returns the terms that apply to a month, if any do.
pub fn in_force(state: State, permit: Permit, month: YearMonth) -> Terms? {
  claim is_in_force(state, permit.id, month, result)

  in_force_among(state, permit, all_starts(state, permit), month)
}

pub fn in_force_among(
  state: State,
  permit: Permit,
  starts: [YearMonth],
  month: YearMonth,
) -> Terms? {
  proved require are_starts(state, permit.id, starts)
  claim is_in_force(state, permit.id, month, result)

  from = try starts.last_where(start => start <= month)
  stored = state.terms.get((permit.id, from)) else panic("they were just found")
  permit.open(stored)
}
