#!/usr/bin/env python3
"""A manager ends a large exercise, while a coordinator goes on working in another."""
import time
from concurrent.futures import ThreadPoolExecutor

from desk import account, add_exercise, add_shelter, end_exercise, hold_new, occupants, release, server

SHELTERS = 50  # Each takes ten households of 200, so there are 100,000 places to free.

with server():
    manager, coordinator = account("manager"), account("coordinator")
    flood, fire = add_exercise(manager), add_exercise(manager)
    hut = add_shelter(manager, "Hut", 1, 20, [(7, 0, 2)])
    for at in range(SHELTERS):
        school = add_shelter(manager, f"School {at}", 100, 20, [(700, 0, 200)] * 10)
        for _ in range(10):
            hold_new(coordinator, flood, school, 0, 200)

    with ThreadPoolExecutor(1) as pool:
        ending = pool.submit(end_exercise, manager, flood)
        while not ending.done():
            held = hold_new(coordinator, fire, hut, 0, 2)
            release(coordinator, held["id"])
            time.sleep(0.5)
        ending.result()

    assert len(manager.every(f"/reservations?exercise_id={flood}&status=released")) == SHELTERS * 10
    assert occupants(manager, school) == 0
