#!/usr/bin/env python3
"""Ranks 500 shelters of 20 rooms and one of 1,000 in under a second, for households of every sort.

Pass a number to try that many times the shelters and the large one's rooms, with no time limit.
With 4, a ranking needs more CPU time than the server gives an ordinary request.
"""
import concurrent.futures
import sys

from desk import account, add_exercise, add_household, add_shelter, best_of, hold, rank, server

SCALE = int(sys.argv[1]) if len(sys.argv) > 1 else 1

# Floor for ten, in any mix of beds, gives the search of ten and ten the most to compare.
ROOM = (35, 10, 10)

with server():
    manager, coordinator = account("manager"), account("coordinator")
    exercise = add_exercise(manager)
    for at in range(500 * SCALE):
        add_shelter(manager, f"School {at}", 100, 20, [ROOM] * 20)
    campus = add_shelter(manager, "Campus", 1000, 20, [ROOM] * 1000 * SCALE)

    for accessible, standard, rooms in [(1, 3, 1), (0, 20, 2), (10, 10, 2), (10, 11, 3), (80, 120, 20)]:
        household = add_household(coordinator, exercise, f"{accessible}+{standard}", accessible, standard)
        seconds, ranking = best_of(5, f"ranking for {accessible}+{standard}", lambda: rank(coordinator, household))
        assert seconds < 1 or SCALE > 1
        assert [offer["rooms"] for offer in ranking["suitable"]] == [rooms] * (500 * SCALE + 1)

        with concurrent.futures.ThreadPoolExecutor(6 * SCALE) as callers:
            at_once = callers.map(lambda _: rank(coordinator, household), range(6 * SCALE))
            assert all(same == ranking for same in at_once)

        held = hold(coordinator, household, campus)
        assert len({place["room_id"] for place in held["places"]}) == rooms
