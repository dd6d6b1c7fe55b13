#!/usr/bin/env python3
"""Gives the built server too little memory for one month. Its tenant's other circuit still has to
be reported at once, and the month once there's room."""
from support.api import *


def wait_for_failures(count):
    deadline = time.monotonic() + 60
    while len(failed_jobs()) < count:
        assert time.monotonic() < deadline, "July wasn't tried again"
        time.sleep(0.01)


def check_other_circuit(token):
    daily = add_circuit(token, 86_400)
    january = int(datetime(2024, 1, 1, tzinfo=timezone.utc).timestamp())
    upload(token, daily, range(january, january + 731 * 86_400, 86_400), lambda _: False)
    deadline = time.monotonic() + 5
    while pending(token, daily):
        assert time.monotonic() < deadline, "July held up the other circuit"
        time.sleep(0.01)
    reports = call(token, "GET", daily + "/reports")["reports"]
    assert len(reports) == 24 and all(report["is_current"] for report in reports)


def check_retries(token, circuit):
    before = len(failed_jobs())
    wait_for_failures(before + 1)
    began = time.monotonic()
    wait_for_failures(before + 3)
    assert time.monotonic() - began > 9, "July was tried more than once in 5 s"
    listed = call(token, "GET", circuit + "/reports")
    assert listed["pending_months"] == ["2025-07"]
    assert not any(report["is_current"] for report in listed["reports"])


with Server(STET_MEMORY="128M") as server:
    carrier = sign_up("carrier")
    large = add_circuit(carrier, 1)
    fill_july(carrier, large, 2, lambda _: False)
    wait_for_failures(len(failed_jobs()) + 1)
    timed("the other circuit's 24 reports", lambda: check_other_circuit(carrier))
    check_retries(carrier, large)
    server.crash()

os.remove("log")
with Server():
    catch_up(carrier, large)
    july = call(carrier, "GET", large + "/reports/2025-07")
    assert july["is_current"] and july["available"] == july["no_sample"] == 1_339_200
