// Which intervals a circuit's maintenance windows exclude.
import ./calendar { Stretch }

pub spec fn is_in_any(windows: [Stretch], interval: Int) -> Bool {
  any window in windows { window.first <= interval < window.end }
}

// Returns whether each interval of `month` is in any of the windows. They may overlap, and come in
// any order. Each interval is written once, since there may be thousands that cover the month.
pub fn coverage(month: Stretch, windows: [Stretch]) -> List<Bool> {
  claim result.size == month.end - month.first
  claim every at in 0..result.size { result[at] == is_in_any(windows, month.first + at) }

  var covered = List<Bool>()
  sorted = windows.sorted_by(window => window.first)
  for done, window in sorted {
    invariant every earlier in sorted[..done] {
      min(earlier.end, month.end) <= month.first + covered.size
    }

    invariant every at in 0..covered.size { covered[at] == is_in_any(sorted, month.first + at) }

    first = (window.first - month.first).clamp(0, month.size())
    end = (window.end - month.first).clamp(0, month.size())
    covered.grow_by(max(first - covered.size, 0), false)
    covered.grow_by(max(end - covered.size, 0), true)
  }

  covered.grow_by(month.size() - covered.size, false)
  covered
}

// Returns those of `size` intervals from `first` on whose place among them passes the test. It
// packs what `coverage` spells out.
pub fn stretches_where(first: Int, size: Size, test: pure fn(Int) -> Bool) -> List<Stretch> {
  claim every stretch in result { first <= stretch.first and stretch.end <= first + size }
  claim every at in 0..size { is_in_any(result, first + at) == test(at) }

  var found = List<Stretch>(), at = 0
  while at < size {
    invariant every stretch in found { first <= stretch.first and stretch.end <= first + at }
    invariant every done in 0..at { is_in_any(found, first + done) == test(done) }

    while at < size and not test(at) { at += 1 }
    start = at
    while at < size and test(at) { at += 1 }
    if start < at {
      found.push(Stretch { first: first + start, end: first + at })
    }
  }

  found
}

test "windows may overlap, nest and reach outside the month" {
  windows =
    [(18, 30), (13, 14), (12, 16), (0, 11), (40, 50)].map(((first, end)) => Stretch { first, end })
  marks =
    coverage(Stretch { first: 10, end: 20 }, windows).map(is_in => if is_in { "m" } else { "." })
  expect marks.join("") == "m.mmmm..mm"
}
