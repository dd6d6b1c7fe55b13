// All that's special about labels that were saved before there were statements.
//
// They lack their maintenance gaps. The samples still show those, for as long as the month isn't
// stale. The job that ends its staleness then saves labels that have their own.
import time { YearMonth }
import ./access { Permit }
import ./calendar { Stretch }
import ./labels { Reason }
import ./reports
import ./samples
import ./spans
import ./state { Labels, State }
import ./statement_laws { are_maintenance_gaps }
import ./windows

// Returns which intervals of `stretch` to take for maintenance gaps. `reasons` are theirs.
pub fn in_maintenance_gap(
  state: State,
  permit: Permit,
  month: YearMonth,
  stretch: Stretch,
  reasons: [Reason],
) -> List<Bool> {
  // Once the month has changed, any sample under a window may have come later.
  if state.stale.has((permit.tenant(), permit.id, month)) {
    return reasons.map(reason => reason is :maintenance)
  }

  windows.coverage(stretch, find_maintenance_gaps(state, permit, stretch.first, reasons))
}

// What's known of a month's maintenance gaps before the change that issues it, which has no time to
// read a month's samples.
pub type Survey =
  | not_computed  // It can't be issued until a job has saved new labels.
  | not_old       // Its labels have their own.
  | found(List<Stretch>)

pub fn Survey.new(state: State, permit: Permit, month: YearMonth) -> Survey {
  if state.stale.has((permit.tenant(), permit.id, month)) { return :not_computed }
  report = state.reports.get((permit.id, month)) else return :not_computed

  // Labels can be large, so they're read only if they might have any.
  if permit.open(report).figures.maintenance == 0 { return :found([]) }
  stored = reports.stored_labels(state, permit, month)
  if stored.maintenance_gaps is not none { return :not_old }
  first = permit.circuit.calendar().intervals_in(month).first
  :found(find_maintenance_gaps(state, permit, first, spans.unpack(stored.spans)))
}

// `current` is the month's labels at any later time when it isn't stale. If they're still old, no
// job has run since the survey, so its samples haven't changed.
pub fn Survey.maintenance_gaps_of(self, current: Labels) -> List<Stretch> {
  claim current.maintenance_gaps is none or current.maintenance_gaps == result

  if current.maintenance_gaps is some(own) { return own }
  :found(maintenance_gaps) = self else panic("old labels were there for the survey")
  maintenance_gaps
}

// `reasons` starts at the interval `first`.
fn find_maintenance_gaps(
  state: State,
  permit: Permit,
  first: Int,
  reasons: [Reason],
) -> List<Stretch> {
  claim are_maintenance_gaps(state, permit.id, first, reasons, result)

  if not reasons.has(:maintenance) { return [] }

  // It's one walk, and not one for each window, since starting one can take milliseconds.
  stretch = Stretch { first, end: first + reasons.size }
  is_missing = samples.map(state, permit, stretch, sample => sample is none)
  windows.stretches_where(first, reasons.size, at => reasons[at] is :maintenance and is_missing[at])
}
