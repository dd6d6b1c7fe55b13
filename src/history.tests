// Whatever order things happen in, the server's reports have to end up as a plain model says. The
// model labels a whole history at once, from the spec's words, and uses none of the server's code.
import random
import tasks
import server/scenarios { TestClient, kill, start, wait }
import ./scenes { circuit_json, declare_window, moment, report, sign_up, upload, with_server }

// Intervals are days. Day 0 is 2026-11-01, and day 119 is the last of February.
const months: List<(Text, Int, Int)> = [
  ("2026-11", 0, 30),
  ("2026-12", 30, 61),
  ("2027-01", 61, 92),
  ("2027-02", 92, 120),
]

fn day(number: Int) -> Text { "{moment("2026-11-01T00:00:00Z") + 24h * number}" }

// `days` has . for a clean day, x for a lossy one, and ? for one with no sample.
type Model {
  days: List<u8> = List.filled(120, u8('?')),
  windows: List<(Text, Int, Int)> = [],  // the id, the first day and the end
  run_length: Int,
}

fn Model.labels(self) -> List<Text> {
  var labels = List<Text>(), label = "available"
  for at, mark in @days {
    run = @days[at..].first_items(@run_length)
    if run.count(each => each == 'x') == @run_length { label = "unavailable" }
    if run.count(each => each == '.') == @run_length { label = "available" }
    is_left_out = mark == '?' or @windows.any(((_, first, end)) => first <= at < end)
    labels.push(if is_left_out { "excluded" } else { label })
  }

  labels
}

fn expect_reports(tenant: TestClient, circuit: Str, model: Model) {
  for (month, first, end) in months {
    figures = report(tenant, circuit, month)
    if model.days[first..end].all(mark => mark == '?') {
      expect figures.status() == 404
      continue
    }

    expected = copy model.labels()[first..end]
    shown = tenant.get("{circuit}/reports/{month}/intervals")
    labels =
      List.filled_by(shown.int_at("intervals.size"), at => shown.text_at("intervals.{at}.label"))
    expect labels == expected
    for label in ["available", "unavailable", "excluded"] {
      expect figures.int_at(label) == expected.count(each => each == label)
    }
  }
}

fn add_daily_circuit(tenant: TestClient, run_length: Int) -> Text {
  "/circuits/{tenant.post("/circuits", circuit_json("a", 86_400, "0.1", run_length)).text_at("id")}"
}

// Sends the days of this stretch that have no sample yet.
fn send(tenant: TestClient, circuit: Str, edit model: Model, first: Int, size: Int, mark: u8) {
  var picture = ""
  for at in first..min(first + size, 120) {
    picture.add(if model.days[at] == '?' { "{Char(mark)}" } else { "?" })
    if model.days[at] == '?' { model.days[at] = mark }
  }

  expect upload(tenant, circuit, day(first), picture, step: 24h).status() == 200
}

fn take_random_step(tenant: TestClient, circuit: Str, edit model: Model, edit rng: random.Rng) {
  // The days are near the end of a month, where one report depends on another.
  first = months[1 + rng.below(3)].1 - 3 + rng.below(5)
  size = 1 + rng.below(3)
  match rng.below(40) {
    0..=15 => send(tenant, circuit, edit model, first, size, 'x')
    16..=22 => send(tenant, circuit, edit model, first, size, '.')
    23 => send(tenant, circuit, edit model, first, 36, 'x')
    24 | 25 => {
      id = declare_window(tenant, circuit, day(first), day(first + size)).text_at("id")
      model.windows.push((id, first, first + size))
    }
    26 | 27 => if model.windows.pop() is some((id, _, _)) {
      expect tenant.delete("{circuit}/maintenance/{id}").status() == 204
    }
    28 | 29 => {
      model.run_length = [1, 2, 3, 4, 35][rng.below(5)]
      rule = "\{\"loss_threshold\":0.1,\"run_length\":{model.run_length}}"
      expect tenant.put("{circuit}/rule", rule).status() == 200
    }
    30 => {
      kill()
      start([])
    }
    else => expect_reports(tenant, circuit, model)
  }
}

test "reports match a plain model after any steps" (seed: u64) with scenarios {
  set_time_limit(5m)
  with_server(() => {
    ann = sign_up("ann")
    var rng = random.new(seed)
    for _ in 0..8 {
      circuit = add_daily_circuit(ann, 3)
      var model = Model { run_length: 3 }
      for _ in 0..24 { take_random_step(ann, circuit, edit model, edit rng) }
      expect_reports(ann, circuit, model)
    }
  })
}

// Together these make a run across the end of November, and an outage that lasts into January.
const batches: List<(Int, Text)> = [(28, "xx"), (30, "x."), (61, ".x...")]

test "whatever fails, each acknowledged batch reaches the reports" with scenarios {
  set_time_limit(5m)
  with_server(() => {
    ann = sign_up("ann")
    circuit = add_daily_circuit(ann, 3)
    replies = simulate(() => {
      sent = tasks.map(
        batches,
        ((first, picture)) => upload(ann, circuit, day(first), picture, step: 24h),
      )
      wait(1s)  // so that the recomputations meet faults too
      sent
    })

    // A collector sends a batch again only if it wasn't acknowledged.
    var model = Model { run_length: 3 }
    for at, (first, picture) in batches {
      if replies[at].end is not :status(200) {
        expect upload(ann, circuit, day(first), picture, step: 24h).status() == 200
      }

      for offset, mark in picture.bytes { model.days[first + offset] = mark }
    }

    expect_reports(ann, circuit, model)
  })
}
