import random
import tasks
import server/scenarios { Reply, checkpoint, move_clock, power_loss, start }
import ../main
import ../scenes { add_circuit, batch_json, moment, reading_json, set_clock, sign_up, with_server }

const february = "2027-02-01T00:00:00Z"

test "a batch outlasts a power failure, and can be sent again" with scenarios {
  with_server(() => {
    ann = sign_up("ann")
    circuit = add_circuit(ann)
    expect scenes.upload(ann, circuit, february, "..?x").body == `{"added":3,"repeated":0}`
    power_loss()
    start([])
    expect scenes.upload(ann, circuit, february, "..xx").body == `{"added":1,"repeated":3}`
  })
}

test "a batch may be empty or repeat a sample, but can't have over 10,000" with scenarios {
  with_server(() => {
    ann = sign_up("ann")
    circuit = add_circuit(ann)
    empty = ann.post("{circuit}/samples", batch_json([]))
    expect empty.status() == 200 and empty.body == `{"added":0,"repeated":0}`
    expect scenes.upload(ann, circuit, "2025-01-01T00:00:00Z", ".".repeat(10_001)).status() == 400
    expect ann.get("{circuit}/reports").body == `{"reports":[],"pending_months":[]}`

    reading = reading_json(moment(february), 10, 0)
    twice = ann.post("{circuit}/samples", batch_json([reading, reading]))
    expect twice.status() == 200 and twice.body == `{"added":1,"repeated":1}`
  })
}

test "a batch that contradicts a sample is refused whole" with scenarios {
  with_server(() => {
    ann = sign_up("ann")
    circuit = add_circuit(ann)
    expect scenes.upload(ann, circuit, february, "?x").status() == 200
    refused = scenes.upload(ann, circuit, february, "...")
    expect refused.status() == 409 and refused.contains("2027-02-01T01:00:00")
    expect scenes.upload(ann, circuit, february, "xxx").int_at("added") == 2

    twice = [0, 1].map(lost => reading_json(moment(february) + 9h, 10, lost))
    expect ann.post("{circuit}/samples", batch_json(twice)).status() == 409
  })
}

test "of two batches that contradict each other, one is saved" with scenarios {
  with_server(() => {
    ann = sign_up("ann")
    circuit = add_circuit(ann)
    statuses = simulate(only: [], () => {
      tasks.map(["..", "xx"], picture => scenes.upload(ann, circuit, february, picture).status())
    })

    expect statuses.sorted() == [200, 409]
  })
}

test "a sample has to be a real measurement of a real interval" with scenarios {
  with_server(() => {
    ann = sign_up("ann")
    circuit = add_circuit(ann)
    for reading in [
      reading_json(moment(february), 0, 0),
      reading_json(moment(february), 5, 6),
      reading_json(moment(february), 5, -1),
      reading_json(moment(february) + 1ms, 5, 0),
      reading_json(moment("1969-12-31T23:00:00Z"), 5, 0),
      reading_json(moment("2027-03-01T09:00:00Z"), 5, 0),
      reading_json(moment("2027-03-01T10:00:00Z"), 5, 0),
      reading_json(moment("9999-12-31T23:00:00Z"), 5, 0),
    ] {
      expect ann.post("{circuit}/samples", batch_json([reading])).status() == 400
    }

    expect scenes.upload(ann, circuit, "1970-01-01T00:00:00Z", ".").status() == 200
    expect scenes.upload(ann, circuit, "2027-03-01T09:00:00+01:00", ".").status() == 200
  })
}

fn is_too_early(reply: Reply, at: Int) -> Bool {
  reply.status() == 400
    and reply.text_at("error") == "bad_start"
    and reply.contains("samples[{at}]")
    and reply.contains("its interval hasn't ended")
}

test "part of a day isn't taken for the whole, so the day's outage is reported" with scenarios {
  with_server(() => {
    set_clock(moment("2027-03-10T12:00:00Z"))
    ann = sign_up("ann")
    circuit = add_circuit(ann, interval_seconds: 86_400, run_length: 1)
    (ninth, tenth) = ("2027-03-09T00:00:00Z", "2027-03-10T00:00:00Z")
    expect is_too_early(scenes.upload(ann, circuit, ninth, "..", step: 24h), at: 1)
    expect scenes.upload(ann, circuit, ninth, ".").int_at("added") == 1

    set_clock(moment("2027-03-10T23:54:59Z"))
    expect is_too_early(scenes.upload(ann, circuit, tenth, "."), at: 0)
    set_clock(moment("2027-03-10T23:55:00Z"))
    expect scenes.upload(ann, circuit, tenth, "x").int_at("added") == 1
    expect scenes.report(ann, circuit, "2027-03").int_at("unavailable") == 1
  })
}

test "a probe's clock may be five minutes ahead, and no more" with scenarios {
  with_server(() => {
    set_clock(moment("2027-03-10T12:00:00Z"))
    ann = sign_up("ann")
    circuit = add_circuit(ann, interval_seconds: 60, run_length: 1)
    expect scenes.upload(ann, circuit, "2027-03-10T12:04:00Z", ".").int_at("added") == 1
    expect is_too_early(scenes.upload(ann, circuit, "2027-03-10T12:05:00Z", "."), at: 0)
  })
}

test "whatever its length, an interval is taken from five minutes before it ends" (seed: u64)
    with scenarios {
  with_server(() => {
    ann = sign_up("ann")
    var rng = random.new(seed)
    for seconds in 1..=86_400 {
      if 86_400 % seconds != 0 { continue }
      circuit = add_circuit(ann, interval_seconds: seconds, run_length: 1)

      // This one starts over five minutes from now, so the clock is only ever set forward.
      interval = (checkpoint().at / 1000 + 301) / seconds + 1 + rng.below(3)
      began = Moment.from_seconds(interval * seconds)
      due = began + 1s * seconds - 5m
      set_clock(due - 1s * (1 + rng.below(seconds)))
      expect is_too_early(scenes.upload(ann, circuit, "{began}", "."), at: 0)
      set_clock(due)
      expect scenes.upload(ann, circuit, "{began}", "x").int_at("added") == 1
    }
  })
}

test "the server's clock stands still while the machine's is set back a little" with scenarios {
  with_server(() => {
    set_clock(moment("2027-03-10T12:00:00Z"))
    ann = sign_up("ann")
    circuit = add_circuit(ann, interval_seconds: 1, run_length: 1)
    move_clock(-8s)
    expect scenes.upload(ann, circuit, "2027-03-10T12:04:59Z", ".").int_at("added") == 1
    expect is_too_early(scenes.upload(ann, circuit, "2027-03-10T12:05:00Z", "."), at: 0)
  })
}

test "a stored sample whose interval hasn't ended stays, and keeps no others out" with scenarios {
  with_server(() => {
    ann = sign_up("ann")
    circuit = add_circuit(ann, interval_seconds: 86_400, run_length: 1)
    set_clock(moment("2027-03-11T00:00:00Z"))
    expect scenes.upload(ann, circuit, "2027-03-10T00:00:00Z", "x").status() == 200

    set_clock(moment("2027-03-10T12:00:00Z"))
    start([])
    expect is_too_early(scenes.upload(ann, circuit, "2027-03-10T00:00:00Z", "x"), at: 0)
    expect scenes.upload(ann, circuit, "2027-03-09T00:00:00Z", "x").int_at("added") == 1
    expect scenes.report(ann, circuit, "2027-03").int_at("unavailable") == 2
  })
}

test "a tenant's circuits share its quota" with scenarios {
  scenarios.run(main.main, settings: ["MAX_SAMPLES=5"], () => {
    (ann, bo) = (sign_up("ann"), sign_up("bo"))
    (first, second) = (add_circuit(ann), add_circuit(ann))
    expect scenes.upload(ann, first, february, "...").status() == 200
    expect scenes.upload(ann, second, february, "...").status() == 409
    expect scenes.upload(ann, second, february, "..").status() == 200
    expect scenes.upload(ann, first, february, "...").status() == 200
    expect scenes.upload(bo, add_circuit(bo), february, ".....").status() == 200
  })
}
