#!/usr/bin/env python3
"""Asks the built server for forecasts with six weeks of turnarounds planned, and then eleven.

Planning them takes minutes, so the gate doesn't run this. To run it:

    stet build && slow/weeks_ahead.py tmp/main"""
import os
import socket
import sys
import tempfile
import time
from concurrent.futures import ThreadPoolExecutor
from datetime import datetime, timedelta, timezone

sys.path.insert(0, os.path.join(os.path.dirname(os.path.abspath(__file__)), "..", "test"))
import desk
from desk import hire, ok, reconnect, send, serving

AIRCRAFT, TASKS, CALLERS = 500, 20, 100
ARRIVAL = datetime.now(timezone.utc).replace(microsecond=0) + timedelta(hours=2)
desk.timeout = 600  # A hundred forecasts wait for each other.


def at(seconds):
    return (ARRIVAL + timedelta(seconds=seconds)).isoformat()


def add_turnaround(cora, number):
    """It lasts an hour, and has 100 minutes of work."""
    times = {"arrival": at(170 * number), "departure": at(170 * number + 3600)}
    new = {"aircraft": f"N{number % AIRCRAFT}", "flight": "XY1", "stand": "A1", **times}
    id = ok(cora, "POST", "/turnarounds", new)["id"]
    for n in range(TASKS):
        after = [f"task-{earlier}" for earlier in range(n)[-2:]]
        task = {"name": f"task-{n}", "certification": "ramp", "minutes": 5, "prerequisites": after}
        ok(cora, "POST", f"/turnarounds/{id}/tasks", task)
    return id


def plan(cora, numbers):
    with ThreadPoolExecutor(16) as pool:
        ids = list(pool.map(lambda number: add_turnaround(cora, number), numbers))
    reconnect()
    return ids


def check_forecasts(cora, ids):
    began = time.monotonic()
    for id, outlook in [(ids[0], "held"), (ids[-1], "late")]:
        forecast = ok(cora, "GET", f"/turnarounds/{id}/forecast")
        assert (forecast["outlook"], forecast["late_minutes"]) == (outlook, 40), forecast
    held = ok(cora, "GET", "/forecasts?outlook=held&limit=1")["items"]
    assert [item["turnaround"] for item in held] == ids[:1]
    print(f"{(time.monotonic() - began) / 3:4.1f} s for each forecast of {len(ids)} turnarounds")


def check_crowd(cora, bo):
    """Many ask at once, and all get their answer. Other work goes on meanwhile."""
    with ThreadPoolExecutor(CALLERS) as pool:
        pages = [pool.submit(ok, cora, "GET", "/forecasts?outlook=on_time") for _ in range(CALLERS)]
        while not all(page.done() for page in pages):
            hold = ok(bo, "POST", "/aircraft/OTHER/holds", {"reason": "Spilled fuel"})
            ok(bo, "POST", f"/holds/{hold['id']}/release")
            ok(bo, "GET", "/turnarounds?limit=200")
            time.sleep(0.5)
        assert all(page.result() == {"items": [], "next": None} for page in pages)


def main():
    with serving():
        cora, bo = hire("cora", "coordinator"), hire("bo", "crew")
        ids = plan(cora, range(22_000))
        ok(bo, "POST", "/aircraft/N0/holds", {"reason": "Spilled fuel"})
        check_forecasts(cora, ids)

    # A server that really is too small refuses, and goes on with its other work.
    with serving(STET_MEMORY="300M"):
        status, reply = send(cora, "GET", "/forecasts")
        assert (status, reply["error"]) == (507, "over_memory")
        ok(bo, "POST", "/aircraft/OTHER/holds", {"reason": "Spilled fuel"})

    with serving(STET_MEMORY="2G"):
        check_crowd(cora, bo)

    with serving(STET_MEMORY="8G"):
        ids += plan(cora, range(22_000, 40_000))
        check_forecasts(cora, ids)


# This sets up what `stet test --scripts` gives a script: the program, a free port and an empty folder.
os.environ["PROGRAM"] = os.path.abspath(sys.argv[1])
with socket.create_server(("127.0.0.1", 0)) as unused:
    os.environ["PORT"] = str(unused.getsockname()[1])
with tempfile.TemporaryDirectory() as folder:
    os.chdir(folder)
    main()
