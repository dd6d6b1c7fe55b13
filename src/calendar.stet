// How a circuit's time is divided into intervals.

const seconds_per_day = 86_400

// An interval divides a day, so none is in two months.
pub type IntervalSeconds = Int
  where 1 <= it <= seconds_per_day and seconds_per_day % it == 0, "must divide a day evenly"
