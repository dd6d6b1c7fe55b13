// What a carrier promises for a month, and what it owes if it falls short.
import error
import json
import ./figures { Percent }

pub type Percentage = Percent where 0 <= it <= 100, "must be from 0 to 100"

// A month whose availability is less than `below` is owed `percent`.
pub data Credit { below: Percentage, percent: Percentage }
pub Credit is json.Json

pub type Credits = List<Credit> where it.size <= 10, "can have at most 10 credits"

// The credits have just one order, so terms that mean the same are equal.
pub data Terms { promised_percent: Percentage, credits: Credits }
  where is_highest_first(credits) and credits.all(credit => credit.below <= promised_percent)

fn is_highest_first(credits: [Credit]) -> Bool {
  every at in 1..credits.size { credits[at - 1].below > credits[at].below }
}

// Takes the credits in any order. Fails with 400 if they make no sense.
pub fn Terms.checked(promised_percent: Percentage, credits: Credits) -> Terms {
  sorted = credits.sorted_by(credit => -credit.below.units)
  error.check(is_highest_first(sorted), "Two credits have the same `below`.", code: "bad_terms")
  error.check(
    sorted.all(credit => credit.below <= promised_percent),
    "A credit's `below` is above the promise.",
    code: "bad_terms",
  )
  Terms { promised_percent, credits: sorted }
}
