#!/usr/bin/env python3
"""A viewer begins an export that's far too large for the network's buffers, and loses access before
reading it. It has to break off, so that the client can tell."""
from support.api import *


def check_breaks_off(carrier, engineer, circuit, path):
    send(carrier, "PUT", circuit + "/viewers/eve")
    export = send(engineer, "GET", path + "/intervals.csv")
    send(carrier, "DELETE", circuit + "/viewers/eve")
    try:
        export.read()
    except http.client.IncompleteRead as broken:
        assert b"2026-06-30T" not in broken.partial
    else:
        raise AssertionError("the export seemed complete")


with Server():
    carrier, engineer = sign_up("carrier"), sign_up("eve")
    circuit = add_circuit(carrier, 1)
    upload(carrier, circuit, [int(datetime(2026, 6, 1, tzinfo=timezone.utc).timestamp())], lambda _: False)
    catch_up(carrier, circuit)
    june = circuit + "/reports/2026-06"
    call(carrier, "POST", june + "/statements")
    for path in [june, june + "/statements/1"]:
        check_breaks_off(carrier, engineer, circuit, path)
