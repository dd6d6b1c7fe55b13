#!/usr/bin/env python3
"""Gives the built server too little memory for one month. Its tenant's other circuit still has to
be reported at once, and the month once there's room."""
from support.api import *


def failures():
    return sum("couldn't recompute" in line for line in open("log"))


def wait_for_failures(count):
    deadline = time.monotonic() + 60
    while failures() < count:
        assert time.monotonic() < deadline, "July wasn't tried again"
        time.sleep(0.01)


def check_other_circuit(token):
    daily = add_circuit(token, 86_400)
    january = int(datetime(2024, 1, 1, tzinfo=timezone.utc).timestamp())
    upload(token, daily, range(january, january + 731 * 86_400, 86_400), lambda _: False)
    deadline = time.monotonic() + 5
    while pending(token, daily):
        assert time.monotonic() < deadline, "July held up the other circuit"
        time.sleep(0.01)
    reports = call(token, "GET", daily + "/reports")["reports"]
    assert len(reports) == 24 and all(report["is_current"] for report in reports)


def check_retries(token, circuit):
    before = failures()
    wait_for_failures(before + 1)
    began = time.monotonic()
    wait_for_failures(before + 3)
    assert time.monotonic() - began > 9, "July was tried more than once in 5 s"
    listed = call(token, "GET", circuit + "/reports")
    assert listed["pending_months"] == ["2025-07"]
    assert not any(report["is_current"] for report in listed["reports"])


os.environ["STET_MEMORY"] = "128M"
server = start_server()
try:
    carrier = sign_up("carrier")
    large = add_circuit(carrier, 1)
    seconds = range(JULY, JULY + JULY_SECONDS, 2)
    for at in range(0, len(seconds), BATCH):
        upload(carrier, large, seconds[at:at + BATCH], lambda _: False)

    wait_for_failures(failures() + 1)
    timed("the other circuit's 24 reports", lambda: check_other_circuit(carrier))
    check_retries(carrier, large)

    server.kill()
    server.wait()
    os.remove("log")
    del os.environ["STET_MEMORY"]
    server = start_server()
    catch_up(carrier, large)
    july = call(carrier, "GET", large + "/reports/2025-07")
    assert july["is_current"] and july["available"] == july["no_sample"] == 1_339_200
    stop_server(server)
finally:
    server.kill()
