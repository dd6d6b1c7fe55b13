// An interval is drawn as . if it's clean, x if it's lossy and ? if it has no sample, and its label
// as A, U or - for excluded.

fn qualities_in(picture: Str) -> List<Quality> {
  picture.bytes.map(mark => match mark {
    '.' => Quality.clean
    'x' => Quality.lossy
    else => Quality.missing
  })
}

fn draw(labeled: Labeled) -> Text {
  marks = labeled.reasons.map(reason => match reason.label {
    :available => "A"
    :unavailable => "U"
    :excluded => "-"
  })

  marks.join("")
}

// Labels the picture with runs of three. `windows` has an m under each interval in maintenance.
fn labels(picture: Str, windows: Str = "", was_down: Bool = false) -> Text {
  in_maintenance = windows.pad_end(picture.size).bytes.map(mark => mark == 'm')
  draw(label_month(qualities_in(picture), in_maintenance, 3, was_down))
}

test "an outage starts and ends at the first interval of a run" {
  expect labels("..xxx...") == "AAUUUAAA"
  expect labels("xxxx....xxx") == "UUUUAAAAUUU"
}

test "a shorter run changes nothing" {
  expect labels(".xx.xx.xx") == "AAAAAAAAA"
  expect labels("xxx..x..x..") == "UUUUUUUUUUU"
}

test "a gap is excluded, ends a run and leaves the circuit as it was" {
  expect labels("xx?xx") == "AA-AA"
  expect labels("xxx???..?..") == "UUU---UU-UU"
}

test "a sample that fills a gap relabels from the start of the run that it completes" {
  expect labels("xx.x?x.") == "AAAA-AA"
  expect labels("xx.xxx.") == "AAAUUUU"
}

test "maintenance excludes its own intervals and no others" {
  expect labels("...xxx...", "   mmm") == "AAA---AAA"
  expect labels("xxxxxxxx", "  m  m") == "UU-UU-UU"
}

test "a month starts as the last one ended" { expect labels("..x...", was_down: true) == "UUUAAA" }

test "a run that the next month completes counts in this one" {
  month = label_month(qualities_in("...xxx"), [false; 4], 3, false)
  expect draw(month) == "AAAU" and month.ends_down
}

test "with a run length of one, each interval stands alone" {
  expect draw(label_month(qualities_in("x.x?."), [false; 5], 1, false)) == "UAU-A"
}

test "each interval has a reason" {
  month = label_month(qualities_in("x.xxx.?x"), List.filled_by(8, at => at == 7), 3, false)
  expect month.reasons
    == [:brief_loss, :clean, :lossy, :lossy, :lossy, :awaiting_recovery, :no_sample, :maintenance]
}
