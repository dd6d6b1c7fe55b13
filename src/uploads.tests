import tasks
import server/scenarios { power_loss, start }
import ./main
import ./scenes { add_circuit, batch_json, moment, reading_json, sign_up, with_server }

const february = "2027-02-01T00:00:00Z"

test "a batch outlasts a power failure, and can be sent again" with scenarios {
  with_server(() => {
    ann = sign_up("ann")
    circuit = add_circuit(ann)
    expect scenes.upload(ann, circuit, february, "..?x").body == `{"added":3,"repeated":0}`
    power_loss()
    start([])
    expect scenes.upload(ann, circuit, february, "..xx").body == `{"added":1,"repeated":3}`
  })
}

test "a batch that contradicts a sample is refused whole" with scenarios {
  with_server(() => {
    ann = sign_up("ann")
    circuit = add_circuit(ann)
    expect scenes.upload(ann, circuit, february, "?x").status() == 200
    refused = scenes.upload(ann, circuit, february, "...")
    expect refused.status() == 409 and refused.contains("2027-02-01T01:00:00")
    expect scenes.upload(ann, circuit, february, "xxx").int_at("added") == 2

    twice = [0, 1].map(lost => reading_json(moment(february) + 9h, 10, lost))
    expect ann.post("{circuit}/samples", batch_json(twice)).status() == 409
  })
}

test "of two batches that contradict each other, one is saved" with scenarios {
  with_server(() => {
    ann = sign_up("ann")
    circuit = add_circuit(ann)
    statuses = simulate(only: [], () => {
      tasks.map(["..", "xx"], picture => scenes.upload(ann, circuit, february, picture).status())
    })

    expect statuses.sorted() == [200, 409]
  })
}

test "a sample has to be a real measurement of a real interval" with scenarios {
  with_server(() => {
    ann = sign_up("ann")
    circuit = add_circuit(ann)
    for reading in [
      reading_json(moment(february), 0, 0),
      reading_json(moment(february), 5, 6),
      reading_json(moment(february), 5, -1),
      reading_json(moment(february) + 1ms, 5, 0),
      reading_json(moment("1969-12-31T23:00:00Z"), 5, 0),
      reading_json(moment("2027-03-01T10:00:00Z"), 5, 0),
      reading_json(moment("9999-12-31T23:00:00Z"), 5, 0),
    ] {
      expect ann.post("{circuit}/samples", batch_json([reading])).status() == 400
    }

    expect scenes.upload(ann, circuit, "1970-01-01T00:00:00Z", ".").status() == 200
    expect scenes.upload(ann, circuit, "2027-03-01T10:00:00+01:00", ".").status() == 200
  })
}

test "a tenant's circuits share its quota" with scenarios {
  scenarios.run(main.main, settings: ["MAX_SAMPLES=5"], () => {
    (ann, bo) = (sign_up("ann"), sign_up("bo"))
    (first, second) = (add_circuit(ann), add_circuit(ann))
    expect scenes.upload(ann, first, february, "...").status() == 200
    expect scenes.upload(ann, second, february, "...").status() == 409
    expect scenes.upload(ann, second, february, "..").status() == 200
    expect scenes.upload(ann, first, february, "...").status() == 200
    expect scenes.upload(bo, add_circuit(bo), february, ".....").status() == 200
  })
}
