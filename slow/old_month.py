#!/usr/bin/env python3
"""Has the last release from before statements compute two large months with windows, and then issues
and exports them on the built server. It builds that release from git, which takes about a minute."""
import pathlib
import sys
from concurrent.futures import ThreadPoolExecutor

PROJECT = pathlib.Path(__file__).resolve().parent.parent
sys.path.insert(0, str(PROJECT / "test"))
from support.api import *

OLD_RELEASE = "6a3cb17"


def build_old_release():
    subprocess.run(["git", "clone", "--quiet", "--no-checkout", PROJECT, "old"], check=True)
    subprocess.run(["git", "checkout", "--quiet", OLD_RELEASE], cwd="old", check=True)
    subprocess.run(["stet", "build"], cwd="old", check=True)
    return os.path.abspath("old/tmp/main")


def add_july(token):
    circuit = add_circuit(token, 1)
    fill_july(token, circuit, 2, lambda _: False)
    return circuit


def declare(token, circuit, start, seconds):
    call(token, "POST", circuit + "/maintenance", {"start": stamp(start), "end": stamp(start + seconds)})


def expect_even_frames(token, path):
    rows = timed("export", lambda: send(token, "GET", path + "/intervals.csv").read()).splitlines()[1:]
    assert len(rows) == JULY_SECONDS
    assert all(b",4294967295,0" in row for row in rows[::2]) and all(b",," in row for row in rows[1::2])


def issue(token, july):
    return timed("issue", lambda: call(token, "POST", july + "/statements"))


with Server(build_old_release()):
    carrier = sign_up("carrier")
    circuits = [add_july(carrier), add_july(carrier)]
    declare(carrier, circuits[0], JULY, JULY_SECONDS)
    with ThreadPoolExecutor(8) as pool:
        list(pool.map(lambda n: declare(carrier, circuits[1], JULY + 260 * n, 30), range(10_000)))
    for circuit in circuits:
        catch_up(carrier, circuit)

with Server():
    covered, scattered = [circuit + "/reports/2025-07" for circuit in circuits]
    statement = issue(carrier, scattered)
    assert statement["maintenance"] == 300_000
    assert statement["available"] == statement["no_sample"] == 1_189_200
    assert issue(carrier, covered)["maintenance"] == JULY_SECONDS
    for july in [scattered, covered]:
        expect_even_frames(carrier, july)
        expect_even_frames(carrier, july + "/statements/1")
