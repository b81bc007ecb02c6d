#!/usr/bin/env python3
"""Gives 1,000 holds the longest length at once, while a coordinator works in another exercise.

Pass a number to try that many times the holds.
"""
import sys
import time
from concurrent.futures import ThreadPoolExecutor
from datetime import datetime, timedelta

from desk import account, add_exercise, add_shelter, hold_new, release, server, timed

SHELTERS = 10 * (int(sys.argv[1]) if len(sys.argv) > 1 else 1)  # Each takes 100 households of four.
LONGEST = 30 * 24 * 3600


def length_of(reservation):
    return datetime.fromisoformat(reservation["expires_at"]) - datetime.fromisoformat(reservation["held_at"])


def extend(exercise):
    with timed(f"extending {SHELTERS * 100} holds"):
        manager.must("PATCH", f"/exercises/{exercise}", {"hold_seconds": LONGEST})


with server():
    manager, coordinator = account("manager"), account("coordinator")
    flood, fire = add_exercise(manager, 7200), add_exercise(manager, 7200)
    hut = add_shelter(manager, "Hut", 1, 20, [(14, 0, 4)])
    for at in range(SHELTERS):
        school = add_shelter(manager, f"School {at}", 20, 20, [(140, 0, 40)] * 10)
        for _ in range(100):
            hold_new(coordinator, flood, school, 0, 4)
    before = manager.every(f"/reservations?exercise_id={flood}")

    with ThreadPoolExecutor(1) as pool:
        extending = pool.submit(extend, flood)
        while not extending.done():
            held = hold_new(coordinator, fire, hut, 0, 4)
            assert length_of(release(coordinator, held["id"])) == timedelta(hours=2)
            time.sleep(0.1)
        extending.result()

    after = manager.every(f"/reservations?exercise_id={flood}")
    assert len(after) == len(before) == SHELTERS * 100
    for old, new in zip(before, after):
        assert length_of(new) == timedelta(seconds=LONGEST) and new == dict(old, expires_at=new["expires_at"]), (old, new)
