#!/usr/bin/env python3
"""Runs the largest statements through the built server: the most terms and versions on the longest
history, and a month of one-second intervals with the most spans, gaps and samples."""
import re

from support.api import *

TERMS = {"promised_percent": 99.5, "credits": [{"below": 90 + n, "percent": 50 - n} for n in range(10)]}


def fill_half(token, circuit, first):
    fill_july(token, circuit, 2, lambda second: second % 2, first)
    catch_up(token, circuit)


def issue(token, report, note):
    return timed(f"issue with {note}", lambda: call(token, "POST", report + "/statements", {"note": note}))


def export(token, statement):
    return timed("export", lambda: send(token, "GET", statement + "/intervals.csv").read())


def check_largest_month(token, server):
    circuit = add_circuit(token, 1)
    july = circuit + "/reports/2025-07"
    call(token, "PUT", circuit + "/terms/2025-07", TERMS)
    fill_half(token, circuit, JULY)
    first = issue(token, july, "the most spans")
    assert first["verdict"] == "unproven"
    sheet = export(token, july + "/statements/1")
    assert sheet.count(b",clean,4294967295,0\r\n") == JULY_SECONDS // 2 == sheet.count(b",no_sample,,\r\n")

    call(token, "PUT", circuit + "/rule", first["rule"])
    timed("recompute and compare", lambda: catch_up(token, circuit))
    assert timed("report", lambda: call(token, "GET", july))["statement_stands"] is True

    call(token, "POST", circuit + "/maintenance", {"start": stamp(JULY), "end": stamp(JULY + JULY_SECONDS)})
    catch_up(token, circuit)
    second = issue(token, july, "the most gaps")
    fill_half(token, circuit, JULY + 1)
    assert call(token, "GET", july)["statement_stands"] is False
    third = issue(token, july, "the most samples")

    server.crash_and_restart()
    assert call(token, "GET", july + "/statements")["statements"] == [first, second, third]
    assert export(token, july + "/statements/1") == sheet
    assert export(token, july + "/statements/2") == re.sub(b"available,clean|excluded,no_sample", b"excluded,maintenance", sheet)
    query = f"?limit=1000&from={stamp(JULY + JULY_SECONDS - 1000)}"
    page = timed("periods", lambda: call(token, "GET", f"{july}/statements/1/periods{query}"))
    assert len(page["periods"]) == 1000 and page["next"] is None

    # A statement's exports count toward the same eight as a report's.
    unread = [send(token, "GET", july + "/statements/1/intervals.csv") for _ in range(8)]
    send(token, "GET", july + "/intervals.csv", refused_with=429)
    for response in unread:
        response.close()


def check_longest_history(token):
    circuit = add_circuit(token, 86_400)
    upload(token, circuit, range(0, JULY, 3 * 86_400), lambda _: False)
    catch_up(token, circuit)
    months = [report["month"] for report in call(token, "GET", circuit + "/reports")["reports"]]
    for month in months[:100]:
        call(token, "PUT", f"{circuit}/terms/{month}", TERMS)
    for month in months:
        call(token, "POST", f"{circuit}/reports/{month}/statements")

    statements = circuit + "/reports/1970-01/statements"
    for version in range(2, 101):
        call(token, "PUT", circuit + "/terms/1970-01", {**TERMS, "promised_percent": float(f"99.{version:03}")})
        call(token, "POST", statements, {"note": "\N{MEMO}" * 500})

    assert len(timed("100 statements", lambda: call(token, "GET", statements))["statements"]) == 100
    assert len(timed("100 sets of terms", lambda: call(token, "GET", circuit + "/terms"))["terms"]) == 100
    sheet = timed("55 years' export", lambda: send(token, "GET", circuit + "/reports.csv").read())
    assert sheet.count(b",true\r\n") == len(months) == 55 * 12 + 6


with Server() as server:
    carrier = sign_up("carrier")
    check_longest_history(carrier)
    check_largest_month(carrier, server)
