// What a carrier promises for a month, and what it owes if it falls short.
import error
import json
import ./figures { Figures, Percent }

pub type Percentage = Percent where 0 <= it <= 100, "must be from 0 to 100"

// A month whose availability is less than `below` is owed `percent`.
pub data Credit { below: Percentage, percent: Percentage }
pub Credit is json.Json

pub type Credits = List<Credit> where it.size <= 10, "can have at most 10 credits"

// The credits have just one order, so terms that mean the same are equal.
pub data Terms { promised_percent: Percentage, credits: Credits }
  where is_highest_first(credits) and credits.all(credit => credit.below <= promised_percent)

fn is_highest_first(credits: [Credit]) -> Bool {
  every at in 1..credits.size { credits[at - 1].below > credits[at].below }
}

// Takes the credits in any order. Fails with 400 if they make no sense.
pub fn Terms.checked(promised_percent: Percentage, credits: Credits) -> Terms {
  claim succeeds
    == ((every credit in credits { credit.below <= promised_percent })
      and every i in 0..credits.size {
        every j in 0..i { credits[i].below != credits[j].below }
      })

  claim if succeeds {
    result.promised_percent == promised_percent and is_permutation(result.credits, credits)
  }

  sorted = credits.sorted_by(credit => -credit.below.units)
  error.check(is_highest_first(sorted), "Two credits have the same `below`.", code: "bad_terms")
  error.check(
    sorted.all(credit => credit.below <= promised_percent),
    "A credit's `below` is above the promise.",
    code: "bad_terms",
  )
  Terms { promised_percent, credits: sorted }
}

pub type Verdict = met | missed | unproven

pub data Assessment { promised_percent: Percentage, verdict: Verdict, credit_percent: Percentage }

// Whether `part` is less than this percentage of `whole`, with no rounding.
spec fn is_below(part: Int, whole: Int, percent: Percentage) -> Bool {
  100_000_000 * part < percent.units * whole
}

pub spec fn Assessment.is_right(self, terms: Terms, figures: Figures) -> Bool {
  (up, counted) = (figures.available, figures.available + figures.unavailable)
  verdict = if is_below(up, counted, terms.promised_percent) {
    Verdict.missed
  } else if counted == 0 or is_below(up, counted + figures.no_sample, terms.promised_percent) {
    Verdict.unproven
  } else {
    Verdict.met
  }

  @promised_percent == terms.promised_percent
    and @verdict == verdict
    and (every credit in terms.credits {
      not is_below(up, counted, credit.below) or credit.percent <= @credit_percent
    })
    and (@credit_percent == 0 or any credit in terms.credits {
      is_below(up, counted, credit.below) and credit.percent == @credit_percent
    })
}

// A percentage is rounded down to the promise's six places, so it's below the promise just when the
// exact ratio is.
pub fn Terms.assess(self, figures: Figures) -> Assessment {
  claim result.is_right(self, figures)

  // A carrier never pays for a month that it didn't miss, or misses one that had no downtime.
  claim if result.credit_percent > 0 { result.verdict is :missed }
  claim if result.verdict is :missed { figures.unavailable > 0 }

  // A month that's met was seen to be available for as much of its time as was promised.
  claim if result.verdict is :met {
    100_000_000 * (figures.unavailable + figures.no_sample)
      <= (100_000_000 - @promised_percent.units)
        * (figures.available + figures.unavailable + figures.no_sample)
  }

  Assessment {
    promised_percent: @promised_percent,
    verdict: @verdict_on(figures),
    credit_percent: @credit_for(figures),
  }
}

fn Terms.verdict_on(self, figures: Figures) -> Verdict {
  availability = figures.percent() else return :unproven
  if availability < @promised_percent { return :missed }

  worst = Figures { ..figures, unavailable: figures.unavailable + figures.no_sample, no_sample: 0 }
  at_worst = worst.percent() else panic("it counts all that `figures` does")
  if at_worst < @promised_percent { :unproven } else { :met }
}

fn Terms.credit_for(self, figures: Figures) -> Percentage {
  availability = figures.percent() else return 0
  var largest: Percentage = 0
  for credit in @credits {
    if availability < credit.below and credit.percent > largest { largest = credit.percent }
  }

  largest
}

test "the largest credit is owed, even if a lower one has less" {
  terms = Terms.checked(99, [Credit { below: 90, percent: 5 }, Credit { below: 99, percent: 20 }])
  figures = Figures { available: 1, unavailable: 1, maintenance: 0, no_sample: 0 }
  expect terms.assess(figures).credit_percent == 20
}

test "one bad second in a month misses a promise of 100, and no month misses one of 0" {
  figures = Figures { available: 2_678_399, unavailable: 1, maintenance: 0, no_sample: 0 }
  expect Terms.checked(100, []).assess(figures).verdict is :missed
  expect Terms.checked(0, []).assess(Figures { ..figures, available: 0 }).verdict is :met
}
