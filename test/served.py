"""What the scripts share: starting copies of the built server, and calling them."""
import json
import os
import subprocess
import time
import urllib.error
import urllib.request
from contextlib import contextmanager
from datetime import datetime, timedelta

ADMIN = "the admin's token for this script"
PORTS = [int(os.environ["PORT"]) + copy for copy in range(5)]
slowest = {}


def call(token, path, body=None, status=200, copy=0, method=None):
    """Returns the reply's JSON, or if no status is expected, its status."""
    request = urllib.request.Request(
        f"http://127.0.0.1:{PORTS[copy]}{path}",
        data=None if body is None else json.dumps(body, separators=(",", ":")).encode(),
        headers={"authorization": f"Bearer {token}", "content-type": "application/json"},
        method=method,
    )
    began = time.monotonic()
    try:
        reply = urllib.request.urlopen(request, timeout=60)
    except urllib.error.HTTPError as refusal:
        reply = refusal
    text = reply.read()
    route = path.split("?")[0].split("/")[-1]
    slowest[route] = max(slowest.get(route, 0), round(time.monotonic() - began, 2))
    assert status in (None, reply.status), (path, reply.status, text[:500])
    return json.loads(text) if status else reply.status


def wait_until_up(port):
    for _ in range(300):
        try:
            return urllib.request.urlopen(f"http://127.0.0.1:{port}/healthz", timeout=5)
        except OSError:
            time.sleep(0.1)
    raise SystemExit("the server didn't start")


@contextmanager
def running(copy=0, program=None, **settings):
    settings = {**os.environ, "PORT": str(PORTS[copy]), "ADMIN_TOKEN": ADMIN, **settings}
    server = subprocess.Popen([program or os.environ["PROGRAM"]], env=settings)
    try:
        wait_until_up(PORTS[copy])
        yield
    finally:
        server.terminate()
        server.wait()


def enroll(name, role, copy=0):
    id = call(ADMIN, "/accounts", {"name": name, "role": role}, 201, copy)["id"]
    return id, call(ADMIN, f"/accounts/{id}/token", {}, 201, copy)["token"]


def at(minute):
    return (datetime(2020, 1, 1) + timedelta(minutes=minute)).isoformat() + "Z"
