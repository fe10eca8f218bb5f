#!/usr/bin/env python3
"""Times the forecast routes of the built server, with 1,000 turnarounds of 20 claimed tasks.

Each task is booked for one second and takes far longer, so nearly all of them wait at once. Name a
shape from SHAPES as an argument to try another way of sharing people and equipment."""
import random
import sys
import time
from concurrent.futures import ThreadPoolExecutor
from datetime import datetime, timedelta, timezone

from desk import ADMIN, hire, longest_name, ok, reconnect, serving

TURNAROUNDS, TASKS, PEOPLE, EQUIPMENT = 1000, 20, 50, 100
ARRIVAL = datetime.now(timezone.utc).replace(microsecond=0) + timedelta(days=1)

# Each returns the person, the equipment and the prerequisites of a turnaround's task number n.
SHAPES = {
    "one_crew": lambda rng, n: (0, range(10), []),
    "tangled": lambda rng, n: (rng.randrange(PEOPLE), rng.sample(range(EQUIPMENT), 10), []),
    "two_trucks": lambda rng, n: (rng.randrange(PEOPLE), [[0], [1], [0, 1]][n % 3], []),
    "in_order": lambda rng, n: (rng.randrange(PEOPLE), rng.sample(range(EQUIPMENT), 10), range(n)),
    "ordinary": lambda rng, n: (rng.randrange(PEOPLE), [rng.randrange(EQUIPMENT)], range(n)[-2:]),
}


def at(seconds):
    return (ARRIVAL + timedelta(seconds=seconds)).isoformat()


def add_turnaround(shape, cora, crew, number):
    rng = random.Random(number)
    new = {"aircraft": f"N{number}", "flight": "XY1", "stand": "A1", "arrival": at(0), "departure": at(3600)}
    path = "/turnarounds/" + ok(cora, "POST", "/turnarounds", new)["id"]
    for n in range(TASKS):
        person, equipment, prerequisites = shape(rng, n)
        task = {"name": longest_name(n), "certification": "ramp", "minutes": rng.randint(1, 1440)}
        ok(cora, "POST", f"{path}/tasks", {**task, "prerequisites": list(map(longest_name, prerequisites))})
        begins = number * TASKS + n
        claim = {"from": at(begins), "until": at(begins + 1), "equipment": list(map(longest_name, equipment))}
        ok(crew[person], "POST", f"{path}/tasks/{longest_name(n)}/claim", claim)
    return path


def within_a_second(token, path):
    """The best of five counts, since other tests may be using the machine."""
    times = []
    for _ in range(5):
        began = time.monotonic()
        reply = ok(token, "GET", path)
        times.append(time.monotonic() - began)
    print(f"{min(times) * 1000:4.0f} to {max(times) * 1000:4.0f} ms  GET {path}")
    assert min(times) < 1
    return reply


def main(shape="one_crew"):
    with serving():
        cora = hire("cora", "coordinator")
        crew = [hire(longest_name(i), "crew") for i in range(PEOPLE)]
        for i in range(EQUIPMENT):
            ok(ADMIN, "POST", "/equipment", {"id": longest_name(i), "name": "Cart"})
        with ThreadPoolExecutor(16) as pool:
            paths = list(pool.map(lambda i: add_turnaround(SHAPES[shape], cora, crew, i), range(TURNAROUNDS)))

        reconnect()
        last = within_a_second(cora, f"{paths[-1]}/forecast")
        assert len(last["tasks"]) == TASKS and last["outlook"] == "late"
        assert shape != "one_crew" or len(last["critical_path"]) == TURNAROUNDS * TASKS
        assert len(within_a_second(cora, "/forecasts?limit=200")["items"]) == 200
        assert within_a_second(cora, "/forecasts?outlook=held") == {"items": [], "next": None}

        # Coordinators who ask at once all get their answer, and a hold is placed meanwhile.
        with ThreadPoolExecutor(16) as pool:
            pages = [pool.submit(ok, cora, "GET", "/forecasts") for _ in range(16)]
            ok(crew[0], "POST", "/aircraft/N7/holds", {"reason": "Spilled fuel"})
            assert all(len(page.result()["items"]) == 50 for page in pages)
        assert [item["aircraft"] for item in ok(cora, "GET", "/forecasts?outlook=held")["items"]] == ["N7"]


main(*sys.argv[1:])
