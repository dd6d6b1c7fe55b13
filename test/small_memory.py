#!/usr/bin/env python3
"""Gives the built server little memory, and a carrier more stale months and more windows than would
fit in it. Another tenant's batches still have to be taken and reported."""
from concurrent.futures import ThreadPoolExecutor

from support.api import *


def add_backlog(carrier):
    """Each circuit gets a sample in each of 666 months, far faster than they can be worked out.

    The batches go one at a time. Each needs about 1 MB while it's saved, and several at once can take
    the memory to the point at which the server refuses such a request, as README.md says it may."""
    circuits = []
    for _ in range(800):
        circuits.append(add_circuit(carrier, 1))
        upload(carrier, circuits[-1], range(0, JULY, 28 * 86_400), lambda _: False)
    return circuits


def add_windows(carrier):
    window = {"start": stamp(JULY), "end": stamp(JULY + 60), "note": "\N{CONSTRUCTION SIGN}" * 500}
    for _ in range(3):
        path = add_circuit(carrier, 60) + "/maintenance"
        with ThreadPoolExecutor(16) as pool:
            list(pool.map(lambda _: call(carrier, "POST", path, window), range(8000)))


def check_small_tenant(name):
    small = sign_up(name)
    circuit = add_circuit(small, 60)
    upload(small, circuit, range(JULY, JULY + 600, 60), lambda _: True)
    catch_up(small, circuit)
    assert call(small, "GET", circuit + "/reports/2025-07")["unavailable"] == 10


with Server(STET_MEMORY="64M"):
    carrier = sign_up("carrier")
    timed("windows", lambda: add_windows(carrier))
    timed("small tenant's report", lambda: check_small_tenant("after_windows"))
    backlog = timed("backlog", lambda: add_backlog(carrier))
    timed("small tenant's report", lambda: check_small_tenant("after_backlog"))
    assert sum(pending(carrier, circuit) for circuit in backlog) > 400_000, "the backlog was too small"
