#!/usr/bin/env python3
"""Gives 1,000 holds the longest length at once, while a coordinator works in another exercise.

Pass a number to try that many times the holds.
"""
import itertools
import sys
import time
from concurrent.futures import ThreadPoolExecutor
from datetime import datetime, timedelta

from desk import account, add_household, add_shelter, server

SHELTERS = 10 * (int(sys.argv[1]) if len(sys.argv) > 1 else 1)  # Each takes 100 households of four.
LONGEST = 30 * 24 * 3600


def hold(exercise, reference, shelter):
    body = {"household_id": add_household(coordinator, exercise, reference, 0, 4), "shelter_id": shelter}
    return coordinator.must("POST", "/reservations", body)


def length_of(reservation):
    return datetime.fromisoformat(reservation["expires_at"]) - datetime.fromisoformat(reservation["held_at"])


def extend(exercise):
    start = time.monotonic()
    manager.must("PATCH", f"/exercises/{exercise}", {"hold_seconds": LONGEST})
    print(f"{time.monotonic() - start:6.2f} s  extending {SHELTERS * 100} holds", flush=True)


with server():
    manager, coordinator = account("manager"), account("coordinator")
    flood, fire = (manager.must("POST", "/exercises", {"name": name, "hold_seconds": 7200})["id"] for name in ["Flood", "Fire"])
    hut = add_shelter(manager, "Hut", 1, 20, [(14, 0, 4)])
    for at in range(SHELTERS):
        school = add_shelter(manager, f"School {at}", 20, 20, [(140, 0, 40)] * 10)
        for household in range(100):
            hold(flood, f"H{at}.{household}", school)
    before = manager.every(f"/reservations?exercise_id={flood}")

    with ThreadPoolExecutor(1) as pool:
        extending = pool.submit(extend, flood)
        for at in itertools.takewhile(lambda _: not extending.done(), itertools.count()):
            held = hold(fire, f"H{at}", hut)
            assert length_of(coordinator.must("POST", f"/reservations/{held['id']}/release")) == timedelta(hours=2)
            time.sleep(0.1)
        extending.result()

    after = manager.every(f"/reservations?exercise_id={flood}")
    assert len(after) == len(before) == SHELTERS * 100
    for old, new in zip(before, after):
        assert length_of(new) == timedelta(seconds=LONGEST) and new == dict(old, expires_at=new["expires_at"]), (old, new)
