// What a circuit's contract counts as lossy, and for how long that has to go on.
import json

pub type Ratio = Decimal(6)

// No loss ratio exceeds 1, so with that as its threshold a circuit could never be unavailable.
pub type Threshold = Ratio where 0 <= it < 1, "must be at least 0 and less than 1"

pub type RunLength = Int where 1 <= it <= 10_000

pub data Rule { loss_threshold: Threshold, run_length: RunLength }
pub Rule is json.Json

// One interval's frames. With none sent there'd be no ratio.
pub data Sample { sent: u32, lost: u32 } where 1 <= sent and lost <= sent

pub type Quality = clean | lossy | missing

pub fn Rule.quality_of(self, sample: Sample?) -> Quality {
  claim (result is :missing) == (sample is none)
  claim if sample is some(frames) {
    (result is :lossy) == (frames.lost * 1_000_000 > @loss_threshold.units * frames.sent)
  }

  // Whatever the threshold is, losing nothing is clean and losing everything is lossy.
  claim if sample is some(frames) and frames.lost == 0 { result is :clean }
  claim if sample is some(frames) and frames.lost == frames.sent { result is :lossy }

  Sample { sent, lost } = sample else return :missing
  if Ratio(Int(lost)) > @loss_threshold * Int(sent) { :lossy } else { :clean }
}

test "a ratio that equals the threshold doesn't exceed it" {
  rule = Rule { loss_threshold: 0.1, run_length: 3 }
  expect rule.quality_of(Sample { sent: 10, lost: 1 }) is :clean
  expect rule.quality_of(Sample { sent: 4_000_000_000, lost: 400_000_000 }) is :clean
  expect rule.quality_of(Sample { sent: 4_000_000_000, lost: 400_000_001 }) is :lossy
  expect rule.quality_of(none) is :missing
}
