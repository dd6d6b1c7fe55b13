// A plain model of a circuit's terms and statements. It's written from the owner's words, on top of
// model.tests, and uses none of the server's code.
import random
import ./model { Model, Month }

// These are in whole percent. Each credit is its `below` and its `percent`.
pub data Promise { percent: Int, credits: List<(Int, Int)> }

// All that a statement says. `rows` has each interval's label, reason and frames.
pub data Facts { threshold: Int, run_length: Int, promise: Promise?, rows: List<Text> }

// The terms and the statements are by the name of their month.
pub data Contract { terms: Map<Text, Promise> = Map(), issued: Map<Text, List<Facts>> = Map() }

// The levels are few and low, so that a model's sparse months land on them and on both sides.
pub fn random_promise(edit rng: random.Rng) -> Promise {
  levels = [100, 75, 50, 10, 0]
  promised = rng.below(levels.size)
  var credits = List<(Int, Int)>()
  for below in levels[promised..] {
    if rng.below(2) == 0 { credits.push((below, 10 * rng.below(4))) }
  }

  Promise { percent: levels[promised], credits }
}

pub fn Contract.facts(self, circuit: Model, month: Month) -> Facts {
  from = @terms.keys().filter(name => name <= month.name).sorted().last()
  rows = List.filled_by(month.labels.size, at => {
    frames = if circuit.lost[month.first + at] is some(lost) { "100,{lost}" } else { "," }
    "{month.labels[at]},{frames}"
  })

  promise = if from is some(name) { @terms.get(name) } else { none }
  Facts { threshold: circuit.threshold, run_length: circuit.run_length, promise, rows }
}

pub fn Contract.statements(self, month: Str) -> List<Facts> { @issued.get(month) else [] }

pub fn Facts.count(self, start: Str) -> Int { @rows.count(row => row.starts_with(start)) }

// Returns the promise, verdict and credit as they're written in JSON.
pub fn Facts.outcome(self) -> List<Text> {
  promise = @promise else return ["null", "null", "null"]
  (up, down) = (@count("available"), @count("unavailable"))
  verdict = if 100 * up < promise.percent * (up + down) {
    "missed"
  } else if up + down == 0
      or 100 * up < promise.percent * (up + down + @count("excluded,no_sample")) {
    "unproven"
  } else {
    "met"
  }

  owed = promise.credits.filter(credit => 100 * up < credit.0 * (up + down)).map(credit => credit.1)
  ["{promise.percent}.000000", "\"{verdict}\"", "{owed.max() else 0}.000000"]
}
