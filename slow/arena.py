#!/usr/bin/env python3
"""Ranks 500 shelters and an arena in under a second, however full the arena is."""
import os
import sys

sys.path.insert(0, os.path.join(os.path.dirname(__file__), "..", "test"))
from desk import account, add_arena, add_exercise, add_household, add_shelter, analyze, best_of, hold_new, rank, server

with server():
    manager, coordinator = account("manager"), account("coordinator")
    exercise = add_exercise(manager)
    schools = [add_shelter(manager, f"School {at}", 100, 20, [(700, 2, 18)] * 20) for at in range(500)]
    arena = add_arena(manager, "Arena", 0, 50_000)
    unplaced = add_household(coordinator, exercise, "Unplaced", 0, 4)

    free = 50_000
    for households, size in [(1000, 4), (80, 200), (149, 200)]:
        for _ in range(households):
            hold_new(coordinator, exercise, arena, 0, size)
        free -= households * size
        offers = [(school, 396) for school in schools]
        offers.insert(0 if free > 400 else 500, (arena, free - 4))

        for when in ["at once", "later"]:
            if when == "later":
                analyze()

            what = f"ranking {when}, with {50_000 - free} in the arena"
            seconds, ranking = best_of(3, what, lambda: rank(coordinator, unplaced))
            assert seconds < 1
            assert [(offer["shelter_id"], offer["places_left"]) for offer in ranking["suitable"]] == offers
