#!/usr/bin/env python3
"""Whatever Postgres believes about the tables, a crowd in one room slows no request for the others.

It plans by statistics, which make every room look like the arena, or the tables look empty. So this
times each request that counts beds or places, as the statistics are misled in one way after another.

Pass a number for that many people in the arena.
"""
import sys
import time

from desk import account, add_arena, add_household, add_shelter, analyze, hold_new, psql, server

PEOPLE = int(sys.argv[1]) if len(sys.argv) > 1 else 16_000


def seconds_for(request):
    start = time.monotonic()
    request()
    return time.monotonic() - start


def hold_and_release(shelter):
    held = hold_new(coordinator, lasting, shelter, 2, 8)
    coordinator.must("POST", f"/reservations/{held['id']}/change", {"add": [{"name": "Cy", "needs_accessible_bed": True}]})
    coordinator.must("GET", f"/reservations/{held['id']}")
    coordinator.must("POST", f"/reservations/{held['id']}/release")


def time_requests(state):
    requests = {
        "a ranking": lambda: coordinator.must("GET", f"/households/{unplaced}/shelters"),
        "the campus's occupancy": lambda: coordinator.must("GET", f"/shelters/{campus}/occupancy"),
        "the campus's rooms": lambda: coordinator.must("GET", f"/shelters/{campus}/rooms"),
        "the arena's occupancy": lambda: coordinator.must("GET", f"/shelters/{arena}/occupancy"),
        "a stay on the campus": lambda: hold_and_release(campus),
        "new limits for the campus": lambda: manager.must(
            "PATCH", f"/shelters/{campus}", {"limits": {"area_per_person": next(areas)}}),
    }
    for name, request in requests.items():
        # Other scripts run beside this one, so the best of several is what counts.
        seconds = min(seconds_for(request) for _ in range(3))
        print(f"{seconds:6.2f} s  {name}, {state}", flush=True)
        if seconds >= 1:
            slow.append((name, state))


def fill_arena(exercise):
    for _ in range(PEOPLE // 200):
        hold_new(coordinator, exercise, arena, 0, 200)


with server():
    for table in ["room", "bed", "reservation", "place"]:
        psql(f"alter table {table} set (autovacuum_enabled = false)")
    manager, coordinator = account("manager"), account("coordinator")
    lasting, ending = (manager.must("POST", "/exercises", {"name": name})["id"] for name in ["Flood", "Fire"])
    unplaced = add_household(coordinator, lasting, "Unplaced", 0, 4)
    areas, slow = (1 + at / 100 for at in range(100)), []

    arena = add_arena(manager, "Arena", 0, PEOPLE * 5 // 4)
    fill_arena(ending)
    analyze()
    campus = add_shelter(manager, "Campus", 1000, 20, [(35, 1, 4)] * 2000)
    time_requests("with statistics of the arena alone")
    analyze()
    time_requests("with statistics of both")

    manager.must("POST", f"/exercises/{ending}/end")
    analyze()
    fill_arena(manager.must("POST", "/exercises", {"name": "Storm"})["id"])
    time_requests("with statistics from between two exercises")

    assert not slow, slow
