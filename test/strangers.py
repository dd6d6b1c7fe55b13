#!/usr/bin/env python3
"""Gives the built server little memory and a list of tenants. Strangers then ask for circuits as
fast as they can, and a carrier and an engineer still have to get in."""
from concurrent.futures import ThreadPoolExecutor

from support.api import *

CIRCUIT = {
    "name": "\N{ELECTRIC PLUG}" * 200,
    "interval_seconds": 60,
    "rule": {"loss_threshold": 0.1, "run_length": 10},
}


def check_refused(token):
    assert json.load(send(token, "POST", "/circuits", CIRCUIT, refused_with=403))["error"] == "not_a_tenant"


def flood(strangers):
    with ThreadPoolExecutor(8) as pool:
        list(pool.map(check_refused, strangers * 5000))


with Server(STET_MEMORY="64M", TENANTS="northline"):
    carrier = sign_up("northline")
    timed("10,000 refusals", lambda: flood([sign_up("northIine"), sign_up("mallory")]))
    circuit = add_circuit(carrier, 60)
    engineer = sign_up("eve")
    send(carrier, "PUT", circuit + "/viewers/eve")
    assert len(call(engineer, "GET", "/circuits")["circuits"]) == 1

# An empty list names nobody, and isn't taken for no list.
with Server(STET_MEMORY="64M", TENANTS=""):
    check_refused(carrier)
    check_refused(engineer)
