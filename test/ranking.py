#!/usr/bin/env python3
"""Ranks 500 shelters of 20 rooms and one of 1,000 in under a second, for households of every sort.

Pass a number to try that many times the shelters and the large one's rooms, with no time limit.
With 4, a ranking needs more CPU time than the server gives an ordinary request.
"""
import concurrent.futures
import sys
import time

from desk import account, add_household, add_shelter, server

SCALE = int(sys.argv[1]) if len(sys.argv) > 1 else 1

# Floor for ten, in any mix of beds, gives the search of ten and ten the most to compare.
ROOM = (35, 10, 10)


def rank(household):
    start = time.monotonic()
    ranking = coordinator.must("GET", f"/households/{household}/shelters")
    return time.monotonic() - start, ranking


with server():
    manager, coordinator = account("manager"), account("coordinator")
    exercise = manager.must("POST", "/exercises", {"name": "Flood"})["id"]
    for at in range(500 * SCALE):
        add_shelter(manager, f"School {at}", 100, 20, [ROOM] * 20)
    campus = add_shelter(manager, "Campus", 1000, 20, [ROOM] * 1000 * SCALE)

    for accessible, standard, rooms in [(1, 3, 1), (0, 20, 2), (10, 10, 2), (10, 11, 3), (80, 120, 20)]:
        household = add_household(coordinator, exercise, f"{accessible}+{standard}", accessible, standard)

        # Other scripts run beside this one, so the best of several is what counts.
        seconds, ranking = min((rank(household) for _ in range(5)), key=lambda timed: timed[0])
        print(f"{seconds:6.2f} s  ranking for {accessible}+{standard}", flush=True)
        assert seconds < 1 or SCALE > 1
        assert [offer["rooms"] for offer in ranking["suitable"]] == [rooms] * (500 * SCALE + 1)

        with concurrent.futures.ThreadPoolExecutor(6 * SCALE) as callers:
            assert all(same == ranking for _, same in callers.map(rank, [household] * 6 * SCALE))

        held = coordinator.must("POST", "/reservations", {"household_id": household, "shelter_id": campus})
        assert len({place["room_id"] for place in held["places"]}) == rooms
