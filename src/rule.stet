// What a circuit's contract counts as lossy, and for how long that has to go on.
import json

pub type Ratio = Decimal(6)

// No loss ratio exceeds 1, so with that as its threshold a circuit could never be unavailable.
pub type Threshold = Ratio where 0 <= it < 1, "must be at least 0 and less than 1"

pub type RunLength = Int where 1 <= it <= 10_000

pub data Rule { loss_threshold: Threshold, run_length: RunLength }
pub Rule is json.Json
