// Decides which intervals are available, unavailable and excluded.
import ./laws
import ./rule { Quality, RunLength }

pub type Label = available | unavailable | excluded

// Why an interval has its label.
pub table Reason    | label: Label {
  clean             | :available
  brief_loss        | :available  // It's lossy, in a run that's too short to start an outage.
  lossy             | :unavailable
  awaiting_recovery | :unavailable  // It's clean, in a run that's too short to end the outage.
  maintenance       | :excluded
  no_sample         | :excluded
}

table reason_for(in_maintenance: Bool, is_down: Bool, quality: Quality) -> Reason {
  true  | _     | _        => :maintenance
  false | _     | :missing => :no_sample
  false | false | :clean   => :clean
  false | false | :lossy   => :brief_loss
  false | true  | :lossy   => :lossy
  false | true  | :clean   => :awaiting_recovery
}

// Returns whether the circuit is down in each interval. `was_down` is for the one before the first.
fn downtime(qualities: [Quality], run_length: RunLength, was_down: Bool) -> List<Bool> {
  claim result.size == qualities.size
  claim every at in 0..result.size {
    result[at] == laws.is_down(qualities, run_length, was_down, at)
  }

  var states = List<Bool>(), is_down = was_down
  while states.size < qualities.size {
    // `is_down` is for the last interval that has been decided.
    invariant is_down == laws.is_down(qualities, run_length, was_down, states.size - 1)

    start = states.size
    size = size_of_run(qualities, start)
    if size >= run_length and qualities[start] is not :missing {
      is_down = qualities[start] is :lossy
    }

    // A long run decides all of its intervals, and a short one leaves them as they were.
    prove every at in start..start + size {
      laws.is_down(qualities, run_length, was_down, at) == is_down
    }

    states.grow_by(size, is_down)
  }

  states
}

// Returns how many intervals in a row, from `start` on, have the same quality.
fn size_of_run(qualities: [Quality], start: Size) -> Size {
  require start < qualities.size
  claim result >= 1 and laws.is_run(qualities, start, result, qualities[start])
  claim start + result == qualities.size or qualities[start + result] != qualities[start]

  var end = start + 1
  while end < qualities.size and qualities[end] == qualities[start] { end += 1 }
  end - start
}

// Whether a reason, and the label that goes with it, are the right ones for an interval.
pub spec fn is_true_of(
  reason: Reason,
  quality: Quality,
  in_maintenance: Bool,
  is_down: Bool,
) -> Bool {
  label = if in_maintenance or quality is :missing {
    Label.excluded
  } else if is_down {
    Label.unavailable
  } else {
    Label.available
  }

  reason.label == label and match reason {
    :clean | :awaiting_recovery => quality is :clean
    :lossy | :brief_loss => quality is :lossy
    :maintenance => in_maintenance
    :no_sample => quality is :missing and not in_maintenance
  }
}

pub data Labeled { reasons: List<Reason>, ends_down: Bool }

// Labels a month, which has an item in `in_maintenance` for each interval. A run that starts in it
// may be completed after it, so `qualities` should go on for `run_length - 1` more.
pub fn label_month(
  qualities: [Quality],
  in_maintenance: [Bool],
  run_length: RunLength,
  was_down: Bool,
) -> Labeled {
  require 1 <= in_maintenance.size <= qualities.size
  claim result.reasons.size == in_maintenance.size
  claim result.ends_down == laws.is_down(qualities, run_length, was_down, in_maintenance.size - 1)
  claim every at, reason in result.reasons {
    is_down = laws.is_down(qualities, run_length, was_down, at)
    is_true_of(reason, qualities[at], in_maintenance[at], is_down)
  }

  size = in_maintenance.size
  states = downtime(qualities, run_length, was_down)
  Labeled {
    reasons: List.filled_by(size, at => reason_for(in_maintenance[at], states[at], qualities[at])),
    ends_down: states[size - 1],
  }
}
