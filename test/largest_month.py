#!/usr/bin/env python3
"""Runs the largest month through the built server: a sample for every second, whose reason changes
each time."""
from support.api import *


def is_lossy(second):
    """The first ten seconds start an outage. Every other one is lossy after that, so it never ends."""
    return second < JULY + 10 or second % 2


def check_july(token, circuit):
    report = circuit + "/reports/2025-07"
    assert call(token, "GET", report)["unavailable"] == JULY_SECONDS

    query = f"?limit=1000&from={stamp(JULY + JULY_SECONDS - 1000)}"
    for kind in ["periods", "intervals"]:
        page = timed(kind, lambda: call(token, "GET", f"{report}/{kind}{query}"))
        assert len(page[kind]) == 1000 and page["next"] is None

    sheet = timed("export", lambda: send(token, "GET", report + "/intervals.csv").read())
    assert sheet.count(b",unavailable,") == JULY_SECONDS == sheet.count(b"\n") - 1
    assert sheet.count(b",true\r\n") == JULY_SECONDS

    # A client that doesn't read its exports can't have more than eight open.
    unread = [send(token, "GET", report + "/intervals.csv") for _ in range(8)]
    send(token, "GET", report + "/intervals.csv", refused_with=429)
    for response in unread:
        response.close()


def check_export_under_way(token, circuit):
    """A new rule and its recomputation change no row of an export that has already begun."""
    export = send(token, "GET", circuit + "/reports/2025-07/intervals.csv")
    call(token, "PUT", circuit + "/rule", {"loss_threshold": 0.1, "run_length": 11})
    catch_up(token, circuit)
    assert call(token, "GET", circuit + "/reports/2025-07")["unavailable"] == 0
    sheet = export.read()
    assert sheet.count(b",unavailable,") == JULY_SECONDS == sheet.count(b",true\r\n")


def check_batch_during_export(token):
    """An export that has begun shows none of a later batch, under a window or outside it."""
    circuit = add_circuit(token, 1)
    call(token, "PUT", circuit + "/rule", {"loss_threshold": 0.1, "run_length": 2})
    upload(token, circuit, [JULY], lambda _: False)
    end = JULY + JULY_SECONDS
    call(token, "POST", circuit + "/maintenance", {"start": stamp(end - 1), "end": stamp(end)})
    catch_up(token, circuit)

    path = circuit + "/reports/2025-07/intervals.csv"
    export = send(token, "GET", path)
    late = [{"start": stamp(second), "sent": 7, "lost": 7} for second in [end - 2, end - 1]]
    call(token, "POST", circuit + "/samples", {"samples": late})
    assert export.read().endswith(
        b"2025-07-31T23:59:58Z,excluded,no_sample,,,true\r\n"
        b"2025-07-31T23:59:59Z,excluded,maintenance,,,true\r\n"
    )
    catch_up(token, circuit)
    assert send(token, "GET", path).read().endswith(
        b"2025-07-31T23:59:58Z,unavailable,lossy,7,7,true\r\n"
        b"2025-07-31T23:59:59Z,excluded,maintenance,7,7,true\r\n"
    )


with Server() as server:
    carrier = sign_up("carrier")
    circuit = add_circuit(carrier, 1)
    timed("upload", lambda: fill_july(carrier, circuit, 1, is_lossy))

    # What was acknowledged is really on the disk, and so is the work that's left.
    server.crash_and_restart()
    timed("recompute", lambda: catch_up(carrier, circuit))
    check_july(carrier, circuit)
    check_export_under_way(carrier, circuit)
    check_batch_during_export(carrier)
