// A plain model of one circuit, for other tests to compare with. It labels a whole history at once,
// from the spec's words, and uses none of the server's code.
import random
import ./scenes { moment }

// Time is counted from 2023-11-01. These months have a year's end and a leap day.
pub const months: List<(Text, Int, Int)> = [  // the name, the first day and the end
  ("2023-11", 0, 30),
  ("2023-12", 30, 61),
  ("2024-01", 61, 92),
  ("2024-02", 92, 121),
]

const days = 121

// Changes are made near these days. A stored block starts on day 50, whatever the interval is. The
// others start months, where one report depends on another.
const busy_days: List<Int> = [30, 50, 61, 92]

pub const interval_lengths: List<Int> = [86_400, 21_600, 5400]

pub fn at_second(second: Int) -> Moment { moment("2023-11-01T00:00:00Z") + 1s * second }

// Every sample sent 100 frames, so the threshold is a number of frames too.
pub data Model {
  interval_seconds: Int,
  threshold: Int = 10,
  run_length: Int = 3,
  lost: List<Int?>,                // by interval
  windows: List<(Int, Int)> = [],  // the first second and the end
  withdrawn: List<Int> = [],       // the intervals that have lost a sample
}

pub fn Model.new(interval_seconds: Int) -> Model {
  Model { interval_seconds, lost: List.filled(days * 86_400 / interval_seconds, none) }
}

pub fn Model.per_day(self) -> Int { 86_400 / @interval_seconds }

pub fn Model.start_of(self, interval: Int) -> Moment { at_second(interval * @interval_seconds) }

pub type Change =
  | send(List<(Int, Int)>)      // each interval, and the frames that it lost
  | withdraw_samples(Int, Int)  // the first second and the end
  | declare(Int, Int)
  | remove_latest_window
  | set_rule(Int, Int)  // the threshold and the run length

pub fn Model.apply(edit self, change: Change) {
  match change {
    :send(batch) => for (interval, lost) in batch { @lost[interval] = lost }
    :withdraw_samples(start, end) => for interval in @samples_in(start, end) {
      @lost[interval] = none
      @withdrawn.push(interval)
    }
    :declare(start, end) => @windows.push((start, end))
    :remove_latest_window => _ = @windows.pop()
    :set_rule(threshold, run_length) => {
      @threshold = threshold
      @run_length = run_length
    }
  }
}

// Returns the intervals whose samples start at or after one second, and before another.
pub fn Model.samples_in(self, start: Int, end: Int) -> List<Int> {
  List
    .filled_by(@lost.size, at => at)
    .filter(at => @lost[at] is not none and start <= at * @interval_seconds < end)
}

// Returns a change that the server has to accept.
pub fn Model.random_change(self, edit rng: random.Rng) -> Change {
  first = busy_days[rng.below(busy_days.size)] * @per_day() - 3 + rng.below(5)
  size = 1 + rng.below(3)
  match rng.below(40) {
    0..=15 => @send(first, size, [11, 51, 100][rng.below(3)])
    16..=22 => @send(first, size, [0, 0, 10, 50][rng.below(4)])
    23 => @send(first, 36 * @per_day(), 100)
    24 | 25 => {
      // Each end is on the edge of an interval, or a second to one side of it.
      start = first * @interval_seconds - 1 + rng.below(3)
      :declare(start, (first + size) * @interval_seconds - 1 + rng.below(3))
    }
    26 | 27 if not @windows.is_empty() => :remove_latest_window
    30..=39 => {
      // Some of these take all of a month's samples.
      length = if rng.below(6) == 0 { 36 * @per_day() } else { size }
      start = first * @interval_seconds - 1 + rng.below(3)
      end = (first + length) * @interval_seconds - 1 + rng.below(3)
      if @samples_in(start, end).is_empty() { return @send(first, size, 100) }
      :withdraw_samples(start, end)
    }
    else => :set_rule([0, 10, 50][rng.below(3)], [1, 2, 3, 4, 35 * @per_day()][rng.below(5)])
  }
}

// An interval that already has a sample gets the same one again.
fn Model.send(self, first: Int, size: Int, lost: Int) -> Change {
  :send(
    List.filled_by(min(size, @lost.size - first), at => (first + at, @lost[first + at] else lost))
  )
}

fn Model.is_lossy(self, interval: Int) -> Bool? { @lost[interval].map(lost => lost > @threshold) }

fn Model.starts_run(self, first: Int) -> Bool {
  @lost[first] is not none
    and first + @run_length <= @lost.size
    and every at in first..first + @run_length { @is_lossy(at) == @is_lossy(first) }
}

// Returns each interval's label and reason, as in "available,clean".
pub fn Model.labels(self) -> List<Text> {
  var labels = List<Text>(), is_down = false
  for at in 0..@lost.size {
    if @starts_run(at) { is_down = @is_lossy(at) == true }
    (start, end) = (at * @interval_seconds, (at + 1) * @interval_seconds)
    in_window = @windows.any(window => window.0 < end and start < window.1)
    labels.push(match (in_window, @is_lossy(at), is_down) {
      (true, _, _) => "excluded,maintenance"
      (_, none, _) => "excluded,no_sample"
      (_, some(false), false) => "available,clean"
      (_, some(true), false) => "available,brief_loss"
      (_, some(true), true) => "unavailable,lossy"
      (_, some(false), true) => "unavailable,awaiting_recovery"
    })
  }

  labels
}

// What a month's report has to say. `first` is its first interval.
pub data Month { name: Text, first: Int, labels: List<Text> }

pub fn Month.count(self, start: Str) -> Int { @labels.count(label => label.starts_with(start)) }

// Returns the months that have samples, or whose samples were withdrawn.
pub fn Model.reports(self) -> List<Month> {
  labels = @labels()
  months.filter_map(((name, first_day, end_day)) => {
    (first, end) = (first_day * @per_day(), end_day * @per_day())
    if @lost[first..end].all(lost => lost is none) and not @withdrawn.any(at => first <= at < end) {
      return none
    }

    Month { name, first, labels: copy labels[first..end] }
  })
}
