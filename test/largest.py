#!/usr/bin/env python3
"""Runs the built server on real sockets and files: claims that race across its cores, every limit
at its largest, a kill and a flood. It prints the slowest time of each kind of request."""
import time
from concurrent.futures import ThreadPoolExecutor
from datetime import datetime, timedelta, timezone

from desk import ADMIN, hire, longest_name, ok, send, serving, slowest

MAX_TASKS, MAX_EQUIPMENT, MAX_HOLDS, MAX_CERTIFICATIONS = 200, 10, 100, 200
MAX_HOLDS_A_DAY, MAX_MINUTES = 2000, 1440
BOOKINGS = 1000  # These have no limit.
LONGEST_NOTE = "\U0001f6eb" * 1000
NOW = datetime.now(timezone.utc)


def refused(code, *request):
    status, reply = send(*request)
    assert status == 409 and reply["error"] == code, (request[1:3], status, reply)
    return reply


def at(minutes):
    return (NOW + timedelta(minutes=minutes)).isoformat()


def schedule(cora, aircraft):
    new = {"aircraft": aircraft, "flight": "XY1", "stand": "A1", "arrival": at(0), "departure": at(60)}
    return "/turnarounds/" + ok(cora, "POST", "/turnarounds", new)["id"]


def add_task(cora, turnaround, name, prerequisites=()):
    new = {"name": name, "certification": "ramp", "description": LONGEST_NOTE, "minutes": MAX_MINUTES}
    ok(cora, "POST", f"{turnaround}/tasks", {**new, "prerequisites": list(prerequisites)})
    return f"{turnaround}/tasks/{name}"


def race_for_a_tug(cora):
    ok(ADMIN, "POST", "/equipment", {"id": "tug", "name": "Tug"})
    turnaround = schedule(cora, "RACE")
    racers = [(hire(f"racer-{i}", "crew"), add_task(cora, turnaround, f"t{i}")) for i in range(32)]
    claim = {"from": at(10), "until": at(20), "equipment": ["tug"]}
    with ThreadPoolExecutor(len(racers)) as pool:
        replies = list(pool.map(lambda racer: send(racer[0], "POST", f"{racer[1]}/claim", claim), racers))
    assert sorted(status for status, _ in replies) == [201] + [409] * 31


def fill_the_calendars(cora, ann):
    """Every task depends on all those before it, and books the same person and equipment."""
    equipment = [longest_name(i) for i in range(MAX_EQUIPMENT)]
    for item in equipment:
        ok(ADMIN, "POST", "/equipment", {"id": item, "name": "Cart"})

    turnarounds = []
    for count in range(BOOKINGS):
        place = count % MAX_TASKS
        if place == 0:
            turnarounds.append(schedule(cora, f"N{count}"))
        task = add_task(cora, turnarounds[-1], longest_name(place), map(longest_name, range(place)))
        begins = 100 + 2 * count
        claim = {"from": at(begins), "until": at(begins + 1), "equipment": equipment}
        ok(ann, "POST", f"{task}/claim", claim)

    full = turnarounds[0]
    refused("too_many", cora, "POST", f"{full}/tasks", {"name": "x", "certification": "ramp"})
    last = {"prerequisites": [longest_name(MAX_TASKS - 1)]}
    refused("cycle", cora, "PATCH", f"{full}/tasks/{longest_name(0)}", last)
    assert len(ok(ann, "GET", f"{full}/tasks")["items"]) == MAX_TASKS
    assert len(ok(ann, "GET", f"{turnarounds[-1]}/forecast")["critical_path"]) == BOOKINGS
    assert len(ok(ann, "GET", "/forecasts?outlook=late")["items"]) == len(turnarounds) + 1
    delayed = ok(cora, "POST", f"{full}/delay", {"minutes": 1, "reason": LONGEST_NOTE})
    assert len(delayed["moved"]) == MAX_TASKS
    ok(cora, "POST", f"{turnarounds[1]}/cancellation", {"reason": LONGEST_NOTE})

    # The rules for a removal, a first start and taking that back read every task of the turnaround.
    first = f"{turnarounds[2]}/tasks/{longest_name(0)}"
    refused("is_prerequisite", cora, "DELETE", first)
    ok(cora, "DELETE", f"{turnarounds[2]}/tasks/{longest_name(MAX_TASKS - 1)}")
    ok(ann, "PATCH", f"{first}/claim", {"from": None, "until": at(90)})
    for method in ["POST", "DELETE"]:
        ok(ann, method, f"{first}/start")
    ok(ann, "POST", f"{first}/claim", {"until": at(90), "equipment": equipment})
    for step in ["start", "finish"]:
        ok(ann, "POST", f"{first}/{step}")
    return full


def hand_back_late(cora, ann):
    """The task has the most equipment, and gives it all up after its booking has ended."""
    task = add_task(cora, schedule(cora, "LATE"), "fuel")
    ok(ann, "POST", f"{task}/claim", {"until": at(90), "equipment": list(map(longest_name, range(MAX_EQUIPMENT)))})
    ok(ann, "POST", f"{task}/start")
    until = datetime.now(timezone.utc) + timedelta(seconds=5)
    was = ok(ann, "PATCH", f"{task}/claim", {"until": until.isoformat()})["booking"]
    time.sleep(5.1)
    assert ok(ann, "PATCH", f"{task}/claim", {"equipment": []})["booking"] == {**was, "equipment": []}


def fill_the_rest(cora, ann, full):
    hold = {"reason": LONGEST_NOTE}
    for issuer in [cora, ann, ADMIN]:
        for _ in range(MAX_HOLDS):
            ok(issuer, "POST", "/aircraft/N0/holds", hold)
    refused("too_many", ann, "POST", "/aircraft/N0/holds", hold)
    assert len(refused("blocked", cora, "POST", f"{full}/clearance")["blockers"]) == 200 + MAX_TASKS

    expiry = {"expires_at": at(60)}
    for i in range(MAX_CERTIFICATIONS - 1):
        ok(ADMIN, "PUT", f"/people/ann/certifications/{longest_name(i)}", expiry)
    refused("too_many", ADMIN, "PUT", "/people/ann/certifications/x", expiry)


def correct_the_aircraft(cora, full):
    """It has the most tasks, and comes back to the aircraft with the most holds."""
    tasks = ok(cora, "GET", f"{full}/tasks")
    for aircraft in ["ABCDEFGHIJ", "N0"]:
        changes = {"aircraft": aircraft, "flight": LONGEST_NOTE[:100], "stand": LONGEST_NOTE[:100]}
        assert ok(cora, "PATCH", full, changes)["aircraft"] == aircraft
        assert ok(cora, "GET", f"{full}/tasks") == tasks


def flood_with_holds(releases):
    """One person places holds until even the shortest is refused. Others still have room."""
    with serving(DATA=f"flooded-{releases}", STET_MEMORY="64M"):
        cora, ann, bo = hire("cora", "coordinator"), hire("ann", "crew"), hire("bo", "crew")
        placed = 0
        for reason in [LONGEST_NOTE, "x"]:
            while True:
                aircraft = "N1" if releases else f"X{placed}"
                status, reply = send(bo, "POST", f"/aircraft/{aircraft}/holds", {"reason": reason})
                if status != 201:
                    break
                placed += 1
                if releases:
                    ok(bo, "POST", f"/holds/{reply['id']}/release")

        ok(ann, "POST", "/aircraft/N2/holds", {"reason": LONGEST_NOTE})
        add_task(cora, schedule(cora, "N2"), "mop")
        assert placed == MAX_HOLDS_A_DAY
        refused("too_many", bo, "POST", "/aircraft/N2/holds", {"reason": "x"})


def main():
    for releases in [False, True]:
        flood_with_holds(releases)

    with serving():
        cora, ann = hire("cora", "coordinator"), hire("ann", "crew")
        race_for_a_tug(cora)
        full = fill_the_calendars(cora, ann)
        hand_back_late(cora, ann)
        fill_the_rest(cora, ann, full)
        correct_the_aircraft(cora, full)

        paths = ["/people/ann/bookings?limit=200", f"{full}/clearance", "/holds?limit=200", f"{full}/history?limit=200"]
        before = [ok(ann, "GET", path) for path in paths]

    # That server was killed, and this one starts on its data.
    with serving() as server:
        assert [ok(ann, "GET", path) for path in paths] == before
        server.terminate()
        assert server.wait(30) == 0


try:
    main()
finally:
    for kind, seconds in sorted(slowest.items()):
        print(f"{seconds * 1000:6.0f} ms  {kind}")
