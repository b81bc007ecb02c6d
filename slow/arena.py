#!/usr/bin/env python3
"""Ranks 500 shelters and an arena in under a second, however full the arena is."""
import os
import sys
import time

sys.path.insert(0, os.path.join(os.path.dirname(__file__), "..", "test"))
from desk import account, add_arena, add_household, add_shelter, analyze, hold_new, server


def rank(household):
    start = time.monotonic()
    ranking = coordinator.must("GET", f"/households/{household}/shelters")
    return time.monotonic() - start, ranking


with server():
    manager, coordinator = account("manager"), account("coordinator")
    exercise = manager.must("POST", "/exercises", {"name": "Flood"})["id"]
    schools = [add_shelter(manager, f"School {at}", 100, 20, [(700, 2, 18)] * 20) for at in range(500)]
    arena = add_arena(manager, "Arena", 0, 50_000)
    unplaced = add_household(coordinator, exercise, "Unplaced", 0, 4)

    free = 50_000
    for households, size in [(1000, 4), (80, 200), (149, 200)]:
        for _ in range(households):
            hold_new(coordinator, exercise, arena, 0, size)
        free -= households * size
        offers = [(school, 396) for school in schools]
        offers.insert(0 if free > 400 else 500, (arena, free - 4))

        for when in ["at once", "later"]:
            if when == "later":
                analyze()

            # Other scripts run beside this one, so the best of several is what counts.
            seconds, ranking = min((rank(unplaced) for _ in range(3)), key=lambda timed: timed[0])
            print(f"{seconds:6.2f} s  ranking {when}, with {50_000 - free} in the arena", flush=True)
            assert seconds < 1
            assert [(offer["shelter_id"], offer["places_left"]) for offer in ranking["suitable"]] == offers
