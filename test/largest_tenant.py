#!/usr/bin/env python3
"""Runs a large carrier through the built server: the most windows, the longest history, and a year
of reprocessing beside a small tenant. Then it adds more carriers than there are workers."""
from concurrent.futures import ThreadPoolExecutor

from support.api import *


def check_turns(carrier):
    small = sign_up("small")
    small_circuit = add_circuit(small, 60)

    circuits = [add_circuit(carrier, 1) for _ in range(40)]
    year = range(JULY - 365 * 86_400, JULY, 3154)[:BATCH]
    for circuit in circuits[1:]:
        upload(carrier, circuit, year[::100], lambda _: False)

    # Each of these samples is in a block of its own, which is the most that a batch can write.
    timed("scattered batch", lambda: upload(carrier, circuits[0], year, lambda _: False))
    for circuit in circuits:
        catch_up(carrier, circuit)

    rule = {"loss_threshold": 0, "run_length": 10_000}
    with ThreadPoolExecutor(8) as pool:
        list(pool.map(lambda circuit: call(carrier, "PUT", circuit + "/rule", rule), circuits))

    upload(small, small_circuit, range(JULY, JULY + 600, 60), lambda _: True)
    timed("small tenant's report", lambda: catch_up(small, small_circuit))
    left = sum(pending(carrier, circuit) for circuit in circuits)
    assert left > 240, f"the small tenant waited until only {left} of the carrier's 480 months were left"


def check_many_carriers():
    """Twice as many carriers as workers, each with ten years of one-second intervals to work out."""
    carriers = [sign_up(f"carrier{number}") for number in range(8)]
    backlogs = [(carrier, add_circuit(carrier, 1)) for carrier in carriers]
    small = sign_up("newcomer")
    small_circuit = add_circuit(small, 60)

    decade = range(JULY - 3650 * 86_400, JULY, 20 * 86_400)
    for carrier, circuit in backlogs:
        upload(carrier, circuit, decade, lambda _: False)

    upload(small, small_circuit, range(JULY, JULY + 600, 60), lambda _: True)
    timed("small tenant's report among 8 carriers", lambda: catch_up(small, small_circuit))
    left = [pending(*backlog) for backlog in backlogs]
    assert min(left) > 60, f"the small tenant waited until the carriers had {left} of 120 months left"


def check_longest_history(token):
    """One batch with a sample in each month since 1970, where a run can last for decades."""
    circuit = add_circuit(token, 86_400)
    call(token, "PUT", circuit + "/rule", {"loss_threshold": 0, "run_length": 10_000})
    for first in [0, 86_400]:
        days = range(first, JULY, 3 * 86_400)
        timed("batch of 55 years", lambda: upload(token, circuit, days, lambda _: True))
        sheet = timed("its export", lambda: send(token, "GET", circuit + "/reports.csv").read())
        assert sheet.count(b"\n") == 1 + 55 * 12 + 6, "the months that are waiting have rows too"
        catch_up(token, circuit)

    window = {"start": stamp(0), "end": stamp(JULY), "note": "n" * 500}
    timed("window of 55 years", lambda: call(token, "POST", circuit + "/maintenance", window))
    catch_up(token, circuit)
    assert send(token, "GET", circuit + "/reports.csv").read().count(b"\n") == 1 + 55 * 12 + 6


def check_most_windows(token):
    circuit = add_circuit(token, 1)
    upload(token, circuit, [JULY], lambda _: True)
    window = {"start": stamp(JULY), "end": stamp(JULY + JULY_SECONDS), "note": "n" * 500}
    with ThreadPoolExecutor(16) as pool:
        list(pool.map(lambda _: call(token, "POST", circuit + "/maintenance", window), range(10_000)))
    catch_up(token, circuit)
    assert call(token, "GET", circuit + "/reports/2025-07")["maintenance"] == JULY_SECONDS


with Server():
    carrier = sign_up("carrier")
    timed("10,000 windows", lambda: check_most_windows(carrier))
    check_longest_history(carrier)
    check_turns(carrier)
    check_many_carriers()
