// What a carrier promises for a month, and what it owes if it falls short.
import error
import json
import ./figures { Figures, Percent }

pub type Percentage = Percent where 0 <= it <= 100, "must be from 0 to 100"

// A month whose availability is less than `below` is owed `percent`.
pub data Credit { below: Percentage, percent: Percentage }
pub Credit is json.Json

pub type Credits = List<Credit> where it.size <= 10, "can have at most 10 credits"

// The credits have just one order, so terms that mean the same are equal.
pub data Terms { promised_percent: Percentage, credits: Credits }
  where is_highest_first(credits) and credits.all(credit => credit.below <= promised_percent)

fn is_highest_first(credits: [Credit]) -> Bool {
  every at in 1..credits.size { credits[at - 1].below > credits[at].below }
}

// Takes the credits in any order. Fails with 400 if they make no sense.
pub fn Terms.checked(promised_percent: Percentage, credits: Credits) -> Terms {
  sorted = credits.sorted_by(credit => -credit.below.units)
  error.check(is_highest_first(sorted), "Two credits have the same `below`.", code: "bad_terms")
  error.check(
    sorted.all(credit => credit.below <= promised_percent),
    "A credit's `below` is above the promise.",
    code: "bad_terms",
  )
  Terms { promised_percent, credits: sorted }
}

pub type Verdict = met | missed | unproven

pub data Assessment { promised_percent: Percentage, verdict: Verdict, credit_percent: Percentage }

// A percentage is rounded down to the promise's six places, so it's below the promise just when the
// exact ratio is.
pub fn Terms.assess(self, figures: Figures) -> Assessment {
  Assessment {
    promised_percent: @promised_percent,
    verdict: @verdict_on(figures),
    credit_percent: @credit_for(figures),
  }
}

fn Terms.verdict_on(self, figures: Figures) -> Verdict {
  availability = figures.percent() else return :unproven
  if availability < @promised_percent { return :missed }

  worst = Figures { ..figures, unavailable: figures.unavailable + figures.no_sample, no_sample: 0 }
  at_worst = worst.percent() else panic("it counts all that `figures` does")
  if at_worst < @promised_percent { :unproven } else { :met }
}

fn Terms.credit_for(self, figures: Figures) -> Percentage {
  availability = figures.percent() else return 0
  var largest: Percentage = 0
  for credit in @credits {
    if availability < credit.below and credit.percent > largest { largest = credit.percent }
  }

  largest
}

test "the largest credit is owed, even if a lower one has less" {
  terms = Terms.checked(99, [Credit { below: 90, percent: 5 }, Credit { below: 99, percent: 20 }])
  figures = Figures { available: 1, unavailable: 1, maintenance: 0, no_sample: 0 }
  expect terms.assess(figures).credit_percent == 20
}

test "one bad second in a month misses a promise of 100, and no month misses one of 0" {
  figures = Figures { available: 2_678_399, unavailable: 1, maintenance: 0, no_sample: 0 }
  expect Terms.checked(100, []).assess(figures).verdict is :missed
  expect Terms.checked(0, []).assess(Figures { ..figures, available: 0 }).verdict is :met
}
