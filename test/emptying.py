#!/usr/bin/env python3
"""Empties 1,000 households into 50 shelters of 20 rooms in under ten seconds.

Pass `slowest` for households of 20 in every mix of needs, which give the search the most to
compare, or `largest` for households of 200, which have no time limit.
"""
import collections
import random
import sys

from desk import (
    account, add_exercise, add_shelter, confirm, empty_shelter, hold_new, occupants, server, set_closed, timed,
)

KIND = sys.argv[1] if len(sys.argv) > 1 else "ordinary"
rng = random.Random(1)
NEEDS, ROOM = {
    "ordinary": ([(int(rng.random() < 0.2), rng.randint(1, 7)) for _ in range(1000)], (28, 2, 8)),
    "slowest": ([(at % 21, 20 - at % 21) for at in range(1000)], (77, 12, 12)),
    "largest": ([(20, 180)] * 1000, (735, 25, 190)),
}[KIND]

with server():
    manager, coordinator = account("manager"), account("coordinator")
    exercise = add_exercise(manager)
    arena = add_shelter(manager, "Arena", 10_000, 100, [ROOM] * 1000)
    schools = [add_shelter(manager, f"School {at}", 1000, 20, [ROOM] * 20) for at in range(50)]

    needs = {}
    for at, need in enumerate(NEEDS):
        id = hold_new(coordinator, exercise, arena, *need)["id"]
        needs[id] = need
        if at % 2:
            confirm(coordinator, id)
    before = manager.every("/reservations")
    set_closed(manager, arena, True)

    with timed(f"emptying {sum(map(sum, NEEDS))} places") as timer:
        emptied = empty_shelter(coordinator, arena)
    assert timer.seconds < 10 or KIND == "largest"

    moved = {each["reservation_id"]: each["shelter_id"] for each in emptied["moved"]}
    assert list(moved) == sorted(needs, key=lambda id: (needs[id][0] == 0, -sum(needs[id]), id))
    assert manager.every("/reservations") == [dict(each, shelter_id=moved[each["id"]]) for each in before]

    people = collections.Counter()
    for id, shelter in moved.items():
        people[shelter] += sum(needs[id])
    for shelter in [arena] + schools:
        assert occupants(manager, shelter) == people[shelter]
