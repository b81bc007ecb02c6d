#!/usr/bin/env python3
"""Whatever Postgres believes about the tables, a crowd in one room slows no request for the others.

It plans by statistics, which make every room look like the arena, or the tables look empty. So this
times each request that counts beds or places, as the statistics are misled in one way after another.

Pass a number for that many people in the arena.
"""
import sys

from desk import (
    account, add_arena, add_exercise, add_household, add_shelter, analyze, best_of, end_exercise, hold_new,
    occupants, psql, rank, release, server,
)

PEOPLE = int(sys.argv[1]) if len(sys.argv) > 1 else 16_000


def hold_and_release(shelter):
    held = hold_new(coordinator, lasting, shelter, 2, 8)
    coordinator.must("POST", f"/reservations/{held['id']}/change", {"add": [{"name": "Cy", "needs_accessible_bed": True}]})
    coordinator.must("GET", f"/reservations/{held['id']}")
    release(coordinator, held["id"])


def time_requests(state):
    requests = {
        "a ranking": lambda: rank(coordinator, unplaced),
        "the campus's occupancy": lambda: occupants(coordinator, campus),
        "the campus's rooms": lambda: coordinator.must("GET", f"/shelters/{campus}/rooms"),
        "the arena's occupancy": lambda: occupants(coordinator, arena),
        "a stay on the campus": lambda: hold_and_release(campus),
        "new limits for the campus": lambda: manager.must(
            "PATCH", f"/shelters/{campus}", {"limits": {"area_per_person": next(areas)}}),
    }
    for name, request in requests.items():
        seconds, _ = best_of(3, f"{name}, {state}", request)
        if seconds >= 1:
            slow.append((name, state))


def fill_arena(exercise):
    for _ in range(PEOPLE // 200):
        hold_new(coordinator, exercise, arena, 0, 200)


with server():
    for table in ["room", "bed", "reservation", "place"]:
        psql(f"alter table {table} set (autovacuum_enabled = false)")
    manager, coordinator = account("manager"), account("coordinator")
    lasting, ending = add_exercise(manager), add_exercise(manager)
    unplaced = add_household(coordinator, lasting, "Unplaced", 0, 4)
    areas, slow = (1 + at / 100 for at in range(100)), []

    arena = add_arena(manager, "Arena", 0, PEOPLE * 5 // 4)
    fill_arena(ending)
    analyze()
    campus = add_shelter(manager, "Campus", 1000, 20, [(35, 1, 4)] * 2000)
    time_requests("with statistics of the arena alone")
    analyze()
    time_requests("with statistics of both")

    end_exercise(manager, ending)
    analyze()
    fill_arena(add_exercise(manager))
    time_requests("with statistics from between two exercises")

    assert not slow, slow
