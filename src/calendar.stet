// How a circuit's time is divided. Its intervals are numbered from the start of 1970, and months
// are in UTC.
import time { YearMonth }

const seconds_per_day = 86_400

// An interval divides a day, so none is in two months.
pub type IntervalSeconds = Int
  where 1 <= it <= seconds_per_day and seconds_per_day % it == 0, "must divide a day evenly"

pub data Calendar { interval_seconds: IntervalSeconds }

// The intervals from `first` up to `end`, which is left out.
pub data Stretch { first: Int, end: Int } where first <= end

pub fn Stretch.size(self) -> Int { @end - @first }

pub fn Calendar.start_of(self, interval: Int) -> Moment {
  Moment.from_seconds(interval * @interval_seconds)
}

// Returns the interval that `moment` is in.
pub fn Calendar.interval_at(self, moment: Moment) -> Int {
  moment.micros().floor_div(@interval_seconds * 1_000_000)
}

// Returns the intervals that have any of the time from `start` up to `end`.
pub fn Calendar.touched_by(self, start: Moment, end: Moment) -> Stretch {
  require start < end

  Stretch { first: @interval_at(start), end: @interval_at(end - 1us) + 1 }
}

pub fn Calendar.month_of(self, interval: Int) -> YearMonth {
  time.date(@start_of(interval)).year_month()
}

pub fn Calendar.intervals_in(self, month: YearMonth) -> Stretch {
  Stretch {
    first: @interval_at(month.first_day().start_of_day()),
    end: @interval_at(month.last_day().start_of_day() + 24h),
  }
}

test "a leap February has 29 days of intervals" {
  february = YearMonth { year: 2028, month: 2 }
  expect Calendar { interval_seconds: 60 }.intervals_in(february).size() == 29 * 24 * 60
}

test "each interval is in just one month" (month: YearMonth) {
  calendar = Calendar { interval_seconds: each(1, 900, 86_400) }
  Stretch { first, end } = calendar.intervals_in(month)
  expect calendar.month_of(first) == month and calendar.month_of(end - 1) == month
  if month.plus_months(1) is some(next) { expect calendar.intervals_in(next).first == end }
}
