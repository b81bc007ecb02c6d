#!/usr/bin/env python3
"""A manager ends a large exercise, while a coordinator goes on working in another."""
import itertools
import time
from concurrent.futures import ThreadPoolExecutor

from desk import account, add_household, add_shelter, server

SHELTERS = 50  # Each takes ten households of 200, so there are 100,000 places to free.


def hold(household, shelter):
    return coordinator.must("POST", "/reservations", {"household_id": household, "shelter_id": shelter})


with server():
    manager, coordinator = account("manager"), account("coordinator")
    flood, fire = (manager.must("POST", "/exercises", {"name": name})["id"] for name in ["Flood", "Fire"])
    hut = add_shelter(manager, "Hut", 1, 20, [(7, 0, 2)])
    for at in range(SHELTERS):
        school = add_shelter(manager, f"School {at}", 100, 20, [(700, 0, 200)] * 10)
        for room in range(10):
            hold(add_household(coordinator, flood, f"H{at}.{room}", 0, 200), school)

    with ThreadPoolExecutor(1) as pool:
        ending = pool.submit(manager.must, "POST", f"/exercises/{flood}/end")
        for at in itertools.takewhile(lambda _: not ending.done(), itertools.count()):
            held = hold(add_household(coordinator, fire, f"H{at}", 0, 2), hut)
            coordinator.must("POST", f"/reservations/{held['id']}/release")
            time.sleep(0.5)
        ending.result()

    assert len(manager.every(f"/reservations?exercise_id={flood}&status=released")) == SHELTERS * 10
    assert manager.must("GET", f"/shelters/{school}/occupancy")["occupants"] == 0
