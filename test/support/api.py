"""Starts the built server and calls it, for the scripts in test/."""
import http.client
import json
import os
import subprocess
import time
from datetime import datetime, timezone

BATCH = 10_000
JULY = int(datetime(2025, 7, 1, tzinfo=timezone.utc).timestamp())
JULY_SECONDS = 31 * 86_400


def start_server():
    server = subprocess.Popen([os.environ["PROGRAM"]], stdout=subprocess.PIPE, stderr=open("log", "a"))
    assert server.stdout.readline(), "the server didn't start"
    return server


def send(token, method, path, body=None, refused_with=None):
    connection = http.client.HTTPConnection("127.0.0.1", int(os.environ["PORT"]), timeout=120)
    headers = {"content-type": "application/json"}
    if token:
        headers["authorization"] = f"Bearer {token}"
    connection.request(method, path, body and json.dumps(body), headers)
    response = connection.getresponse()
    is_expected = response.status == refused_with if refused_with else response.status < 300
    assert is_expected, (method, path, response.status, response.read())
    return response


def call(token, method, path, body=None):
    return json.load(send(token, method, path, body))


def sign_up(name):
    return call(None, "POST", "/join", {"name": name, "password": "a long password"})["token"]


def add_circuit(token, interval_seconds):
    rule = {"loss_threshold": 0.1, "run_length": 10}
    circuit = {"name": "Leeds to York", "interval_seconds": interval_seconds, "rule": rule}
    return "/circuits/" + call(token, "POST", "/circuits", circuit)["id"]


def stamp(second):
    return time.strftime("%Y-%m-%dT%H:%M:%SZ", time.gmtime(second))


def upload(token, circuit, seconds, is_lossy):
    most = 2**32 - 1
    samples = [{"start": stamp(s), "sent": most, "lost": most if is_lossy(s) else 0} for s in seconds]
    assert call(token, "POST", circuit + "/samples", {"samples": samples})["added"] == len(samples)


def pending(token, circuit):
    return len(call(token, "GET", circuit + "/reports")["pending_months"])


def catch_up(token, circuit):
    deadline = time.monotonic() + 120
    while pending(token, circuit):
        assert time.monotonic() < deadline, "the reports didn't catch up"
        time.sleep(0.01)


def timed(name, step):
    began = time.monotonic()
    result = step()
    print(f"{name}: {time.monotonic() - began:.2f} s", flush=True)
    return result


def stop_server(server):
    server.terminate()
    assert server.wait(30) == 0, "the server didn't stop cleanly"
    failed_jobs = [line for line in open("log") if "couldn't recompute" in line]
    assert not failed_jobs, failed_jobs
