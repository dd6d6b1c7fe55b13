// How a circuit's time is divided. Its intervals are numbered from the start of 1970, and months
// are in UTC.
import time { YearMonth }

const seconds_per_day = 86_400

// An interval divides a day, so none is in two months.
pub type IntervalSeconds = Int
  where 1 <= it <= seconds_per_day and seconds_per_day % it == 0, "must divide a day evenly"

pub data Calendar { interval_seconds: IntervalSeconds }

// The intervals from `first` up to `end`, which is left out.
pub data Stretch { first: Int, end: Int } where first <= end

pub fn Stretch.size(self) -> Int { @end - @first }

// Returns up to `most` of these intervals, from `first` on.
pub fn Stretch.page(self, first: Int, most: Size) -> Stretch {
  Stretch { first, end: min(first + most, @end) }
}

pub spec fn Stretch.has(self, interval: Int) -> Bool { @first <= interval < @end }

// When an interval starts, in microseconds since 1970. It lasts until the next one does.
pub spec fn Calendar.micros_at(self, interval: Int) -> Int {
  interval * @interval_seconds * 1_000_000
}

// Whether an interval has any of the time from `start` up to `end`.
pub spec fn Calendar.overlaps(self, interval: Int, start: Moment, end: Moment) -> Bool {
  @micros_at(interval) < end.micros() and start.micros() < @micros_at(interval + 1)
}

// When a day starts, in microseconds since 1970. Days are numbered from then too.
spec fn midnight(day: Int) -> Int { day * seconds_per_day * 1_000_000 }

spec fn first_day(month: YearMonth) -> Int { time.epoch_day(month.first_day()) }
spec fn last_day(month: YearMonth) -> Int { time.epoch_day(month.last_day()) }

// Whether all of an interval is in the month.
pub spec fn Calendar.is_in(self, interval: Int, month: YearMonth) -> Bool {
  midnight(first_day(month)) <= @micros_at(interval)
    and @micros_at(interval + 1) <= midnight(last_day(month) + 1)
}

// Whether an interval is in the years 0 to 9999, which are the ones that have dates.
pub spec fn Calendar.is_dated(self, interval: Int) -> Bool {
  midnight(-719_528) <= @micros_at(interval) < midnight(2_932_897)
}

pub fn Calendar.start_of(self, interval: Int) -> Moment {
  claim if @micros_at(interval) >= midnight(-719_528) { result.micros() == @micros_at(interval) }

  Moment.from_seconds(interval * @interval_seconds)
}

// Returns the interval that `moment` is in.
pub fn Calendar.interval_at(self, moment: Moment) -> Int {
  claim @micros_at(result) <= moment.micros() < @micros_at(result + 1)

  moment.micros().floor_div(@interval_seconds * 1_000_000)
}

// Returns the intervals that have any of the time from `start` up to `end`.
pub fn Calendar.touched_by(self, start: Moment, end: Moment) -> Stretch {
  require start < end
  claim every interval: Int { result.has(interval) == @overlaps(interval, start, end) }

  Stretch { first: @interval_at(start), end: @interval_at(end - 1us) + 1 }
}

// Returns the intervals that start at or after `start`, and before `end`.
pub fn Calendar.starting_in(self, start: Moment, end: Moment) -> Stretch {
  require start < end
  claim every interval: Int {
    result.has(interval) == (start.micros() <= @micros_at(interval) < end.micros())
  }

  length = @interval_seconds * 1_000_000
  Stretch { first: start.micros().ceil_div(length), end: end.micros().ceil_div(length) }
}

// An interval from before the year 0 or after 9999 gets the nearest month.
pub fn Calendar.month_of(self, interval: Int) -> YearMonth {
  claim if @is_dated(interval) { @is_in(interval, result) }

  month = time.date(@start_of(interval)).year_month()
  proof no_interval_spans_midnight(self, last_day(month) + 1)
  month
}

pub fn Calendar.intervals_in(self, month: YearMonth) -> Stretch {
  claim every interval: Int { result.has(interval) == @is_in(interval, month) }

  // They leave none of the month out.
  claim @micros_at(result.first) == midnight(first_day(month))
  claim @micros_at(result.end) == midnight(last_day(month) + 1)

  proof no_interval_spans_midnight(self, first_day(month))
  proof no_interval_spans_midnight(self, last_day(month) + 1)
  Stretch {
    first: @interval_at(month.first_day().start_of_day()),
    end: @interval_at(month.last_day().start_of_day() + 24h),
  }
}

proof fn no_interval_spans_midnight(calendar: Calendar, day: Int) {
  claim every interval: Int {
    if calendar.micros_at(interval) < midnight(day) {
      calendar.micros_at(interval + 1) <= midnight(day)
    }
  }

  claim every interval: Int {
    if calendar.micros_at(interval) <= midnight(day) < calendar.micros_at(interval + 1) {
      calendar.micros_at(interval) == midnight(day)
    }
  }

  per_day = seconds_per_day / calendar.interval_seconds
  prove calendar.micros_at(day * per_day) == midnight(day)
}

// No interval is in two months, and one that's in a month has a date.
pub proof fn is_in_one_month(
  calendar: Calendar,
  interval: Int,
  month: YearMonth,
  other: YearMonth,
) {
  require calendar.is_in(interval, month), calendar.is_in(interval, other)
  claim month == other and calendar.is_dated(interval)

  time.epoch_day_round_trip(month.last_day())
}

test "a leap February has 29 days of intervals" {
  february = YearMonth { year: 2028, month: 2 }
  expect Calendar { interval_seconds: 60 }.intervals_in(february).size() == 29 * 24 * 60
}

test "a range has the intervals that start in it" {
  (calendar, epoch) = (Calendar { interval_seconds: 60 }, Moment.epoch())
  expect calendar.starting_in(epoch, epoch + 2m) == Stretch { first: 0, end: 2 }
  expect calendar.starting_in(epoch + 1us, epoch + 2m + 1us) == Stretch { first: 1, end: 3 }
  expect calendar.starting_in(epoch - 90s, epoch - 1s) == Stretch { first: -1, end: 0 }
  expect calendar.starting_in(epoch + 1s, epoch + 59s).size() == 0
}

test "each interval is in just one month" (month: YearMonth) {
  calendar = Calendar { interval_seconds: each(1, 900, 86_400) }
  Stretch { first, end } = calendar.intervals_in(month)
  expect calendar.month_of(first) == month and calendar.month_of(end - 1) == month
  if month.plus_months(1) is some(next) { expect calendar.intervals_in(next).first == end }
}
