// A month's totals, and its availability.
import ./labels { Reason }

pub type Percent = Decimal(6)

// How many intervals had each label. The excluded ones are counted by their reason.
pub data Figures { available: Size, unavailable: Size, maintenance: Size, no_sample: Size }

pub spec fn Figures.are_of(self, reasons: [Reason]) -> Bool {
  @available == reasons.count(reason => reason.label is :available)
    and @unavailable == reasons.count(reason => reason.label is :unavailable)
    and @maintenance + @no_sample == reasons.count(reason => reason.label is :excluded)
    and @maintenance == reasons.count(reason => reason is :maintenance)
}

pub fn Figures.of_reasons(reasons: [Reason]) -> Figures {
  claim result.are_of(reasons)

  // No interval is left out, or counted twice.
  claim result.available + result.unavailable + result.maintenance + result.no_sample
    == reasons.size

  var available = 0, unavailable = 0, maintenance = 0, no_sample = 0
  for reason in reasons {
    match reason {
      :clean | :brief_loss => available += 1
      :lossy | :awaiting_recovery => unavailable += 1
      :maintenance => maintenance += 1
      :no_sample => no_sample += 1
    }
  }

  Figures { available, unavailable, maintenance, no_sample }
}

pub fn Figures.excluded(self) -> Int { @maintenance + @no_sample }

// Rounded down, so that a circuit never seems to meet a promise that it missed. It's none if every
// interval is excluded.
pub fn Figures.percent(self) -> Percent? {
  claim (result is none) == (@available + @unavailable == 0)
  claim if result is some(percent) {
    percent.units == 100_000_000 * @available / (@available + @unavailable)
  }

  // A month with any downtime never shows 100%, and one with none always does.
  claim if result is some(percent) {
    0 <= percent <= 100 and (percent == 100) == (@unavailable == 0)
  }

  counted = @available + @unavailable
  if counted == 0 { return none }
  Percent.units(100_000_000 * @available / counted)
}

test "excluded intervals don't count either way" {
  figures = Figures.of_reasons([:clean, :brief_loss, :lossy, :maintenance, :no_sample, :no_sample])
  expect figures == Figures { available: 2, unavailable: 1, maintenance: 1, no_sample: 2 }
  expect figures.excluded() == 3
  expect figures.percent() == some(66.666666)
}

test "a month with nothing to count has no percentage" {
  expect Figures.of_reasons([:maintenance, :no_sample]).percent() is none
}
