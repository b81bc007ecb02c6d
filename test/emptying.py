#!/usr/bin/env python3
"""Empties 1,000 households into 50 shelters of 20 rooms in under ten seconds.

Pass `slowest` for households of 20 in every mix of needs, which give the search the most to
compare, or `largest` for households of 200, which have no time limit.
"""
import collections
import random
import sys
import time

from desk import account, add_household, add_shelter, server

KIND = sys.argv[1] if len(sys.argv) > 1 else "ordinary"
rng = random.Random(1)
NEEDS, ROOM = {
    "ordinary": ([(int(rng.random() < 0.2), rng.randint(1, 7)) for _ in range(1000)], (28, 2, 8)),
    "slowest": ([(at % 21, 20 - at % 21) for at in range(1000)], (77, 12, 12)),
    "largest": ([(20, 180)] * 1000, (735, 25, 190)),
}[KIND]

with server():
    manager, coordinator = account("manager"), account("coordinator")
    exercise = manager.must("POST", "/exercises", {"name": "Flood"})["id"]
    arena = add_shelter(manager, "Arena", 10_000, 100, [ROOM] * 1000)
    schools = [add_shelter(manager, f"School {at}", 1000, 20, [ROOM] * 20) for at in range(50)]

    needs = {}
    for at, need in enumerate(NEEDS):
        body = {"household_id": add_household(coordinator, exercise, f"H{at}", *need), "shelter_id": arena}
        id = coordinator.must("POST", "/reservations", body)["id"]
        needs[id] = need
        if at % 2:
            coordinator.must("POST", f"/reservations/{id}/confirm")
    before = manager.every("/reservations")
    manager.must("PATCH", f"/shelters/{arena}", {"closed": True})

    start = time.monotonic()
    emptied = coordinator.must("POST", f"/shelters/{arena}/empty")
    seconds = time.monotonic() - start
    print(f"{seconds:6.2f} s  emptying {sum(map(sum, NEEDS))} places", flush=True)
    assert seconds < 10 or KIND == "largest"

    moved = {each["reservation_id"]: each["shelter_id"] for each in emptied["moved"]}
    assert list(moved) == sorted(needs, key=lambda id: (needs[id][0] == 0, -sum(needs[id]), id))
    assert manager.every("/reservations") == [dict(each, shelter_id=moved[each["id"]]) for each in before]

    people = collections.Counter()
    for id, shelter in moved.items():
        people[shelter] += sum(needs[id])
    for shelter in [arena] + schools:
        assert manager.must("GET", f"/shelters/{shelter}/occupancy")["occupants"] == people[shelter]
