"""Helpers for the scripts that run the built server."""
import contextlib
import datetime
import json
import os
import subprocess
import time
import urllib.error
import urllib.request

TOKEN = "a token that is only for this test"
MAX_PIECES, MAX_PER_COPY, MAX_RUNS = 1000, 10000, 100


def call(method, path, body=None):
    request = urllib.request.Request(
        os.environ["URL"] + path,
        method=method,
        data=None if body is None else json.dumps(body).encode(),
        headers={"authorization": f"Bearer {TOKEN}", "content-type": "application/json"},
    )
    started = time.monotonic()
    try:
        response = urllib.request.urlopen(request, timeout=60)
    except urllib.error.HTTPError as refusal:
        response = refusal
    text = response.read()
    if (took := time.monotonic() - started) > 0.5:
        print(f"{method} {path} took {took:.1f} s")
    return response.status, json.loads(text) if text else None


def ok(method, path, body=None):
    status, reply = call(method, path, body)
    assert status < 300, (method, path, status, reply)
    return reply


def quickly(method, path, body=None):
    started = time.monotonic()
    answer = call(method, path, body)
    assert time.monotonic() - started < 5, f"{method} {path} was slow"
    return answer


def longest_label(number):
    """Each of its characters takes 4 bytes, or 12 as a JSON escape."""
    return "".join(chr(0x20000 + part) for part in divmod(number, 1000)).ljust(100, "\N{GAME DIE}")


def add_run(name, contents, sealed, backs="blue"):
    run = ok("POST", "/runs", {"name": name, "card_backs": backs, "contents": contents})["id"]
    if sealed:
        ok("POST", f"/runs/{run}/copies", {"event": "received", "count": sealed})
    return run


def try_to_ask(pieces, **more):
    body = {"player": "Robin", "address": "1 Elm Row", "pieces": pieces, **more}
    return call("POST", "/requests", body)


def ask(run, pieces, **more):
    status, reply = try_to_ask(pieces, run_id=run, **more)
    assert status == 201, (status, reply)
    return reply["id"]


def day(from_today):
    today = datetime.datetime.now(datetime.timezone.utc).date()
    return str(today + datetime.timedelta(from_today))


def order(run, due, pieces):
    return ok("POST", "/orders", {"run_id": run, "due": due, "pieces": pieces})["id"]


def wait_until_up():
    for _ in range(300):
        try:
            return urllib.request.urlopen(os.environ["URL"] + "/healthz", timeout=5)
        except OSError:
            time.sleep(0.1)
    raise AssertionError("the server didn't start")


@contextlib.contextmanager
def running_server():
    server = subprocess.Popen([os.environ["PROGRAM"]], env={**os.environ, "ADMIN_TOKEN": TOKEN})
    try:
        wait_until_up()
        yield
    finally:
        server.terminate()
        server.wait()
