#!/usr/bin/env python3
"""Twenty-four coordinators make holds as an emptying begins, and each that's saved is answered at once."""
import time
from concurrent.futures import ThreadPoolExecutor

from desk import (
    PORT, Client, account, add_arena, add_exercise, add_household, close_full_hall, empty_shelter, server, try_hold,
)

with server(PORT), server(PORT + 1):
    manager, coordinator = account("manager"), account("coordinator")
    second_copy = Client(coordinator.token, PORT + 1)
    flood, fire = add_exercise(manager), add_exercise(manager)
    hall = close_full_hall(manager, coordinator, flood)
    huts = [add_arena(manager, f"Hut {at}", 0, 50) for at in range(24)]
    lines = {hut: [add_household(coordinator, fire, f"{hut}.{at}", 0, 1) for at in range(20)] for hut in huts}
    answered, shown = {}, {}

    def keep_holding(hut):
        for household in lines[hut]:
            status, reply = try_hold(coordinator, household, hut)
            assert status in (201, 503), (status, reply)
            if status == 201:
                assert reply["status"] == "held" and len(reply["places"]) == 1, reply
                answered[reply["id"]] = time.monotonic()

    def look():
        for reservation in second_copy.every(f"/reservations?exercise_id={fire}"):
            shown.setdefault(reservation["id"], time.monotonic())

    with ThreadPoolExecutor(25) as pool:
        callers = [pool.submit(keep_holding, hut) for hut in huts]
        while len(answered) < 24 and not callers[0].done():
            time.sleep(0.001)
        emptying = pool.submit(empty_shelter, coordinator, hall)
        while not emptying.done():
            look()
            time.sleep(0.1)
        assert len(emptying.result()["moved"]) == 250
        for caller in callers:
            caller.result()

    look()
    assert shown.keys() == answered.keys(), "a hold was saved, and its caller wasn't told"
    longest = max(answered[id] - shown[id] for id in shown)
    assert longest < 1, f"a saved hold waited {longest:.1f} s for its reply"
