"""How the scripts in test/ and slow/ start the built server, call it and hire its staff.

The server is the program that PROGRAM names. It listens on PORT, and keeps its data and its log in
the current folder. This file has no #! line, so it isn't run as a script."""
import contextlib
import http.client
import json
import os
import subprocess
import threading
import time

ADMIN = "a-token-for-this-test-only"
timeout = 60  # seconds to wait for a reply
slowest = {}  # the longest that each kind of request has taken, in seconds
local = threading.local()  # Each thread keeps one connection.


@contextlib.contextmanager
def serving(**settings):
    """Starts the server with these settings, and kills it at the end."""
    with open("server.log", "a") as log:
        server = subprocess.Popen(
            [os.environ["PROGRAM"]],
            env={**os.environ, "ADMIN_TOKEN": ADMIN, **settings},
            stdout=subprocess.PIPE,
            stderr=log,
        )
    try:
        assert server.stdout.readline(), "the server didn't start"
        reconnect()
        yield server
    finally:
        server.kill()
        server.wait()


def reconnect():
    """Call this after a long wait, since the server may have closed this thread's idle connection."""
    local.__dict__.clear()


def send(token, method, path, body=None):
    if not hasattr(local, "connection"):
        local.connection = http.client.HTTPConnection("127.0.0.1", int(os.environ["PORT"]), timeout=timeout)
    headers = {"authorization": f"Bearer {token}", "content-type": "application/json"}
    began = time.monotonic()
    local.connection.request(method, path, None if body is None else json.dumps(body).encode(), headers)
    response = local.connection.getresponse()
    reply = json.loads(response.read() or "null")
    kind = method + " " + "/".join(path.split("?")[0].split("/")[1::2])  # without the ids
    slowest[kind] = max(slowest.get(kind, 0), time.monotonic() - began)
    return response.status, reply


def ok(*request):
    status, reply = send(*request)
    assert 200 <= status < 300, (request[1:3], status, reply)
    return reply


def hire(name, role):
    """Adds a person who's certified for "ramp", and returns their token."""
    added = ok(ADMIN, "POST", "/people", {"id": name, "name": name, "role": role})
    ok(ADMIN, "PUT", f"/people/{name}/certifications/ramp", {"expires_at": "9999-01-01T00:00:00Z"})
    return ok(added["invitation"], "POST", "/token")["token"]


def longest_name(number):
    return f"{number:040}"
