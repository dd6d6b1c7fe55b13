// The form in which a month's labels are stored. It may have millions, and most are like the last.
import ./labels { Reason }

// Intervals in a row that have the same reason.
pub data Span { reason: Reason, size: Size }

pub spec fn spelled_out(spans: [Span]) -> [Reason] {
  last = spans.last() else return []
  spelled_out(spans[..spans.size - 1]) + range_list(0, last.size).map(_ => last.reason)
}

pub fn pack(reasons: [Reason]) -> List<Span> {
  claim spelled_out(result) == reasons

  var spans = List<Span>(), start = 0
  while start < reasons.size {
    var end = start + 1
    while end < reasons.size and reasons[end] == reasons[start] { end += 1 }
    spans.push(Span { reason: reasons[start], size: end - start })
    start = end
  }

  spans
}

pub fn unpack(spans: [Span]) -> List<Reason> {
  claim result == spelled_out(spans)

  var reasons = List<Reason>()
  for span in spans { reasons.grow_by(span.size, span.reason) }

  reasons
}

test "neighbors with the same reason share a span" {
  expect pack([:clean, :clean, :lossy, :clean]) == [
    Span { reason: :clean, size: 2 },
    Span { reason: :lossy, size: 1 },
    Span { reason: :clean, size: 1 },
  ]
}

test "labels read back as they were stored" (reasons: List<Reason>) {
  expect unpack(pack(reasons)) == reasons
}
