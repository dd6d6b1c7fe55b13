#!/usr/bin/env python3
"""Runs the largest withdrawals through the built server: the most on one circuit, the most months at
once, and all of a large month that has been issued. slow/ runs it with one-second intervals."""
from concurrent.futures import ThreadPoolExecutor

from support.api import *

MOST = 10_000
INTERVAL = int(os.environ.get("INTERVAL_SECONDS", 4))


def withdrawal(start, end):
    return {"start": stamp(start), "end": stamp(end), "note": "\N{MEMO}" * 500}


def withdraw(token, circuit, start, end):
    return call(token, "POST", circuit + "/withdrawals", withdrawal(start, end))["withdrawn"]


def export(token, path):
    return timed("export", lambda: send(token, "GET", path + "/intervals.csv").read())


def check_most_withdrawals(token):
    circuit = add_circuit(token, 60)
    minutes = range(JULY, JULY + 60 * MOST, 60)
    upload(token, circuit, minutes, lambda _: True)
    upload(token, circuit, [minutes.stop], lambda _: True)
    catch_up(token, circuit)
    call(token, "POST", circuit + "/reports/2025-07/statements")
    sheet = export(token, circuit + "/reports/2025-07/statements/1")
    with ThreadPoolExecutor(16) as pool:
        counts = timed("10,000 withdrawals", lambda: list(pool.map(lambda s: withdraw(token, circuit, s, s + 60), minutes)))
    assert counts == [1] * MOST
    send(token, "POST", circuit + "/withdrawals", withdrawal(minutes.stop, minutes.stop + 60), refused_with=409)

    starts, cursor = [], ""
    while cursor is not None:
        page = call(token, "GET", f"{circuit}/withdrawals?limit=1000&cursor={cursor}")
        starts += [listed["start"] for listed in page["withdrawals"]]
        cursor = page["next"]
    assert sorted(starts) == [stamp(s) for s in minutes]
    catch_up(token, circuit)
    assert call(token, "GET", circuit + "/reports/2025-07")["available"] == 1
    assert export(token, circuit + "/reports/2025-07/statements/1") == sheet


def check_most_months(token):
    circuit = add_circuit(token, 86_400)
    upload(token, circuit, range(0, MOST * 86_400, 86_400), lambda _: True)
    assert timed("27 years", lambda: withdraw(token, circuit, 0, MOST * 86_400)) == MOST
    catch_up(token, circuit)
    reports = call(token, "GET", circuit + "/reports")["reports"]
    assert len(reports) == 329 and all(report["availability_percent"] is None for report in reports)


def check_whole_month(token):
    circuit = add_circuit(token, INTERVAL)
    july = circuit + "/reports/2025-07"
    intervals = len(range(0, JULY_SECONDS, INTERVAL))

    def fill():
        fill_july(token, circuit, INTERVAL, lambda second: second // INTERVAL % 2)
        timed("recompute", lambda: catch_up(token, circuit))

    fill()
    call(token, "POST", july + "/statements")
    sheet = export(token, july + "/statements/1")

    # An export that has begun says that it's current, so it has to keep its frames to the end.
    under_way = send(token, "GET", july + "/intervals.csv")
    batches = july_batches(INTERVAL)
    counts = timed("withdraw the month", lambda: [withdraw(token, circuit, b.start, b.stop) for b in batches])
    assert sum(counts) == intervals
    catch_up(token, circuit)
    assert call(token, "GET", july)["no_sample"] == intervals
    assert under_way.read() == sheet.replace(b"\r\n", b",true\r\n").replace(b",true", b",is_current", 1)
    assert export(token, july + "/statements/1") == sheet

    fill()
    assert call(token, "GET", july)["statement_stands"] is True


with Server():
    carrier = sign_up("carrier")
    for check in [check_most_withdrawals, check_most_months, check_whole_month]:
        check(carrier)
