import tasks
import server/scenarios { TestClient, kill, start, wait }
import ../june { add_june, june_outcome, post_hours, send_hours, tenth, withdraw_hours }
import ../main
import ../scenes { add_collector, refusal, report, sign_up, with_server, withdraw }

const four_oclock = "2026-06-10T04:00:00Z"

fn listed(client: TestClient, circuit: Str) -> Int {
  client.get("{circuit}/withdrawals").int_at("withdrawals.size")
}

test "withdrawn hours have no sample, and can't be withdrawn twice" with scenarios {
  with_server(() => {
    ann = sign_up("ann")
    circuit = add_june(ann, "xxxx")
    expect june_outcome(ann, circuit) == "99.444444 missed 10"
    expect ann.get("{circuit}/withdrawals").body == `{"withdrawals":[],"next":null}`

    reply = withdraw(ann, circuit, tenth, four_oclock, "Faulty probe")
    expect reply.status() == 201 and reply.is_time_near("withdrawn_at", 0s)
    expect reply.body
      == `{"start":"2026-06-10T00:00:00Z","end":"2026-06-10T04:00:00Z","note":"Faulty probe",`
        + "\"withdrawn_at\":{reply.json_at("withdrawn_at")},\"withdrawn\":4}"
    reported = report(ann, circuit, "2026-06")
    expect june_outcome(ann, circuit) == "100 unproven 0"
    expect reported.int_at("available") == 716 and reported.int_at("no_sample") == 4
    expect ann.get("{circuit}/reports/2026-06/intervals.csv").body
      .contains("\n2026-06-10T00:00:00Z,excluded,no_sample,,,true\r")

    expect refusal(withdraw(ann, circuit, tenth, four_oclock)) == "409 nothing_to_withdraw"
    expect ann.get("{circuit}/withdrawals").body
      == "\{\"withdrawals\":[{reply.body}],\"next\":null}"
  })
}

test "a batch can fill withdrawn hours, and be withdrawn in its turn" with scenarios {
  with_server(() => {
    ann = sign_up("ann")
    (circuit, (collector, _)) = (add_june(ann, "xxxx"), add_collector(ann))
    expect refusal(post_hours(collector, circuit, tenth, "....")) == "409 sample_differs"
    withdraw_hours(ann, circuit, 4)
    expect post_hours(collector, circuit, tenth, "....").int_at("added") == 4
    expect june_outcome(ann, circuit) == "100 met 0"
    expect report(ann, circuit, "2026-06").int_at("available") == 720

    expect refusal(post_hours(collector, circuit, tenth, "xxxx")) == "409 sample_differs"
    withdraw_hours(ann, circuit, 4)
    send_hours(collector, circuit, tenth, "xxxx")
    expect june_outcome(ann, circuit) == "99.444444 missed 10" and listed(ann, circuit) == 2
  })
}

test "for a day, an idempotency key makes a withdrawal safe to repeat, even after a crash"
    with scenarios {
  with_server(() => {
    ann = sign_up("ann")
    (circuit, keyed) = (add_june(ann, "xxxx"), ann.with_header("idempotency-key", "one"))
    first = withdraw(keyed, circuit, tenth, four_oclock)
    send_hours(ann, circuit, tenth, "....")
    kill()
    start([])
    for pause in [0s, 23h + 55m] {
      wait(pause)
      again = withdraw(keyed, circuit, tenth, four_oclock)
      expect again.status() == 201 and again.body == first.body
      expect listed(ann, circuit) == 1
        and report(ann, circuit, "2026-06").int_at("available") == 720
    }

    expect refusal(withdraw(keyed, circuit, tenth, four_oclock, "Other")) == "409 key_reused"

    // Without the key, or once it has expired, a repeat takes the right figures too.
    is_expired = each(false, true)
    if is_expired { wait(10m) }
    expect withdraw(if is_expired { keyed } else { ann }, circuit, tenth, four_oclock).status()
      == 201
    june = report(ann, circuit, "2026-06")
    expect june.int_at("available") == 716 and june.int_at("no_sample") == 4
  })
}

test "a withdrawal takes just the samples that start in its range" with scenarios {
  with_server(() => {
    ann = sign_up("ann")
    circuit = add_june(ann, "xxxx")
    expect refusal(withdraw(ann, circuit, "2026-06-10T00:00:01Z", "2026-06-10T01:00:00Z"))
      == "409 nothing_to_withdraw"
    expect withdraw(ann, circuit, "2026-06-10T00:30:00Z", "2026-06-10T01:30:00Z")
        .int_at("withdrawn")
      == 1
    expect june_outcome(ann, circuit) == "99.721835 met 0"
    page = ann.get("{circuit}/reports/2026-06/intervals?from={tenth}")
    for at, reason in ["brief_loss", "no_sample", "lossy", "lossy"] {
      expect page.text_at("intervals.{at}.reason") == reason
    }
  })
}

test "a month that loses its last sample keeps its report, and the run before it is broken"
    with scenarios {
  with_server(() => {
    ann = sign_up("ann")
    circuit = add_june(ann, "x".pad_start(21 * 24, '.'))
    send_hours(ann, circuit, "2026-07-01T00:00:00Z", "x")
    expect june_outcome(ann, circuit) == "99.861111 met 0"

    expect withdraw(ann, circuit, "2026-07-01T00:00:00Z", "2026-07-01T01:00:00Z").status() == 201
    expect june_outcome(ann, circuit) == "100 met 0"
    expect ann.get("{circuit}/reports/2026-06/intervals?from=2026-06-30T23:00:00Z")
        .text_at("intervals.0.reason")
      == "brief_loss"
    july = report(ann, circuit, "2026-07")
    expect july.json_at("availability_percent") == "null" and july.int_at("no_sample") == 744
    expect july.json_at("follows_outage") == "false" and july.text_at("verdict") == "unproven"
    expect ann.get("{circuit}/reports.csv").body.lines()[2].starts_with("2026-07,,0,0,744,0,744,")
    expect ann.post("{circuit}/reports/2026-07/statements", "").int_at("no_sample") == 744
  })
}

test "a withdrawal needs a note, and a range of up to 10,000 intervals" with scenarios {
  with_server(() => {
    ann = sign_up("ann")
    circuit = add_june(ann, "xxxx")
    before = ann.get("{circuit}/reports").body
    new_year = "2026-01-01T00:00:00Z"
    for reply in [
      withdraw(ann, circuit, tenth, tenth),
      withdraw(ann, circuit, four_oclock, tenth),
      ann.post("{circuit}/withdrawals", "\{\"start\":\"{tenth}\",\"end\":\"{four_oclock}\"}"),
      withdraw(ann, circuit, tenth, four_oclock, "   "),
      withdraw(ann, circuit, tenth, four_oclock, "\u{a0}\u{3000}"),
      withdraw(ann, circuit, tenth, four_oclock, "é".repeat(501)),
      withdraw(ann, circuit, new_year, "2027-02-21T17:00:00Z"),
      withdraw(ann, circuit, new_year, "2027-02-21T16:00:00.000001Z"),
      withdraw(ann, circuit, "0000-01-01T00:00:00Z", "9999-12-31T23:59:59Z"),
    ] {
      expect reply.status() == 400
    }

    for (first, end) in [
      ("0000-01-01T00:00:00Z", "0000-01-02T00:00:00Z"),
      ("9999-12-31T00:00:00Z", "9999-12-31T23:59:59Z"),
    ] {
      expect refusal(withdraw(ann, circuit, first, end)) == "409 nothing_to_withdraw"
    }

    expect ann.get("{circuit}/reports").body == before and listed(ann, circuit) == 0
    widest = withdraw(ann, circuit, new_year, "2027-02-21T16:00:00Z", "é".repeat(500))
    expect widest.int_at("withdrawn") == 720
    expect report(ann, circuit, "2026-06").int_at("no_sample") == 720
    expect ann.get("{circuit}/reports").int_at("reports.size") == 1
  })
}

test "withdrawn samples still count toward the quota" with scenarios {
  scenarios.run(main.main, settings: ["MAX_SAMPLES=723"], () => {
    ann = sign_up("ann")
    circuit = add_june(ann, "xxxx")
    withdraw_hours(ann, circuit, 4)
    expect refusal(post_hours(ann, circuit, tenth, "....")) == "409 over_quota"
    send_hours(ann, circuit, tenth, "...")
  })
}

test "only the tenant withdraws, and viewers see it, even after a crash" with scenarios {
  with_server(() => {
    (ann, eve, bo) = (sign_up("ann"), sign_up("eve"), sign_up("bo"))
    (circuit, (collector, _)) = (add_june(ann, "xxxx"), add_collector(ann))
    _ = ann.put("{circuit}/viewers/eve", "")
    for (client, status) in [(eve, 404), (bo, 404), (collector, 401)] {
      expect withdraw(client, circuit, tenth, four_oclock).status() == status
      expect withdraw(client, circuit, tenth, tenth, "").status() == status
    }

    expect bo.get("{circuit}/withdrawals").status() == 404
    expect collector.get("{circuit}/withdrawals").status() == 401
    page = eve.stream("{circuit}/events")
    expect page.read_for(2s).size == 1
    first = withdraw(ann, circuit, tenth, four_oclock, "Faulty probe")
    expect page.next(2s).contains("changed")

    second = withdraw(ann, circuit, four_oclock, "2026-06-10T05:00:00Z", "And the next hour")
    kill()
    start([])
    expect eve.get("{circuit}/withdrawals").json_at("withdrawals") == "[{first.body},{second.body}]"
    expect report(eve, circuit, "2026-06").int_at("no_sample") == 5
  })
}

test "of those who withdraw and refill the same hours at once, only one takes each sample"
    with scenarios {
  with_server(() => {
    ann = sign_up("ann")
    circuit = add_june(ann, "xxxx")
    changes = simulate(only: [], () => tasks.map([0, 1, 2], n => {
      if n == 1 {
        reply = post_hours(ann, circuit, tenth, "....")
        if reply.status() == 200 { return reply.int_at("added") }
        expect refusal(reply) == "409 sample_differs"
      } else {
        reply = withdraw(ann, circuit, tenth, four_oclock)
        if reply.status() == 201 { return -reply.int_at("withdrawn") }
        expect refusal(reply) == "409 nothing_to_withdraw"
      }

      0
    }))

    reported = report(ann, circuit, "2026-06")
    expect reported.int_at("no_sample") == -changes.sum() and reported.int_at("unavailable") == 0
    expect listed(ann, circuit) == changes.count(change => change == -4)
  })
}

test "withdrawals are listed in pages, oldest first" with scenarios {
  with_server(() => {
    ann = sign_up("ann")
    (circuit, other) = (add_june(ann, ""), add_june(ann, ""))
    withdraw_hours(ann, other, 1)
    for hours in 1..=12 { withdraw_hours(ann, circuit, hours) }
    first = ann.get("{circuit}/withdrawals?limit=9")
    second = ann.get("{circuit}/withdrawals?limit=9&cursor={first.text_at("next")}")
    expect first.text_at("withdrawals.8.end") == "2026-06-10T09:00:00Z"
    expect second.text_at("withdrawals.0.end") == "2026-06-10T10:00:00Z"
    expect second.int_at("withdrawals.size") == 3 and second.json_at("next") == "null"
  })
}
