"""Starts the built server and calls it, for the scripts in test/ and slow/."""
import http.client
import json
import os
import subprocess
import time
from datetime import datetime, timezone

BATCH = 10_000
JULY = int(datetime(2025, 7, 1, tzinfo=timezone.utc).timestamp())
JULY_SECONDS = 31 * 86_400


class Server:
    """Runs the built server for a `with` block, with `settings` added to its environment. Unless the
    block crashes it, it has to stop cleanly, and none of its jobs may have failed."""

    def __init__(self, program=None, **settings):
        self.program = program or os.environ["PROGRAM"]
        self.settings = settings
        self.process = None

    def __enter__(self):
        self.start()
        return self

    def __exit__(self, failure, *_):
        try:
            if self.process and not failure:
                self.process.terminate()
                assert self.process.wait(30) == 0, "the server didn't stop cleanly"
                assert not failed_jobs(), failed_jobs()
        finally:
            if self.process:
                self.crash()

    def start(self):
        environment = {**os.environ, **self.settings}
        self.process = subprocess.Popen([self.program], env=environment, stdout=subprocess.PIPE, stderr=open("log", "a"))
        assert self.process.stdout.readline(), "the server didn't start"

    def crash(self):
        self.process.kill()
        self.process.wait()
        self.process = None

    def crash_and_restart(self):
        self.crash()
        self.start()


def failed_jobs():
    return [line for line in open("log") if "couldn't recompute" in line]


def send(token, method, path, body=None, refused_with=None):
    connection = http.client.HTTPConnection("127.0.0.1", int(os.environ["PORT"]), timeout=120)
    headers = {"content-type": "application/json"}
    if token:
        headers["authorization"] = f"Bearer {token}"
    connection.request(method, path, body and json.dumps(body), headers)
    response = connection.getresponse()
    is_expected = response.status == refused_with if refused_with else response.status < 300
    assert is_expected, (method, path, response.status, response.read())
    return response


def call(token, method, path, body=None):
    return json.load(send(token, method, path, body))


def sign_up(name):
    return call(None, "POST", "/join", {"name": name, "password": "a long password"})["token"]


def add_circuit(token, interval_seconds):
    rule = {"loss_threshold": 0.1, "run_length": 10}
    circuit = {"name": "Leeds to York", "interval_seconds": interval_seconds, "rule": rule}
    return "/circuits/" + call(token, "POST", "/circuits", circuit)["id"]


def stamp(second):
    return time.strftime("%Y-%m-%dT%H:%M:%SZ", time.gmtime(second))


def upload(token, circuit, seconds, is_lossy):
    most = 2**32 - 1
    samples = [{"start": stamp(s), "sent": most, "lost": most if is_lossy(s) else 0} for s in seconds]
    assert call(token, "POST", circuit + "/samples", {"samples": samples})["added"] == len(samples)


def july_batches(step, first=JULY):
    """Every `step`th second from `first` to the end of July, in the largest batches."""
    seconds = range(first, JULY + JULY_SECONDS, step)
    return [seconds[at:at + BATCH] for at in range(0, len(seconds), BATCH)]


def fill_july(token, circuit, step, is_lossy, first=JULY):
    for batch in july_batches(step, first):
        upload(token, circuit, batch, is_lossy)


def pending(token, circuit):
    return len(call(token, "GET", circuit + "/reports")["pending_months"])


def catch_up(token, circuit):
    deadline = time.monotonic() + 120
    while pending(token, circuit):
        assert time.monotonic() < deadline, "the reports didn't catch up"
        time.sleep(0.01)


def timed(name, step):
    began = time.monotonic()
    result = step()
    print(f"{name}: {time.monotonic() - began:.2f} s", flush=True)
    return result
