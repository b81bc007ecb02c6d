#!/usr/bin/env python3
"""Thirty households arrive just before their deadlines, during a slow write that has nothing to do with them."""
import os
import sys
from concurrent.futures import ThreadPoolExecutor

sys.path.insert(0, os.path.join(os.path.dirname(__file__), "..", "test"))
from desk import (
    account, add_arena, add_exercise, add_household, close_full_hall, empty_shelter, end_exercise, hold, hold_new,
    occupants, server, set_closed, timed, wait_for,
)


def arrive_during(name, slow_write, offset, waiting_for=None):
    """Returns the slow write's reply. `waiting_for` is a shelter that 40 holds are sent for meanwhile."""
    hut, short = add_arena(manager, name, 0, 30), add_exercise(manager, 3)
    others = [add_household(coordinator, lasting, f"{name} {at}", 0, 1) for at in range(40 if waiting_for else 0)]
    households = [add_household(coordinator, short, f"H{at}", 0, 1) for at in range(30)]
    holds = [hold(coordinator, id, hut) for id in households]

    def arrive(held):
        wait_for(held, offset)
        status, reply = coordinator.call("POST", f"/reservations/{held['id']}/confirm")
        return status, reply.get("status") or reply.get("code")

    def join_queue(household):
        wait_for(holds[0], offset - 0.1)
        hold(coordinator, household, waiting_for)

    with ThreadPoolExecutor(71) as pool:
        with timed(name):
            slow = pool.submit(slow_write)
            waiting, answers = pool.map(join_queue, others), pool.map(arrive, holds)
            slow.result()
        answers, _ = list(answers), list(waiting)

    assert answers == [(200, "confirmed") if offset < 0 else (409, "hold_expired")] * 30, answers
    shown = [each["status"] for each in manager.every(f"/reservations?exercise_id={short}")]
    assert shown == ["confirmed" if offset < 0 else "expired"] * 30, shown
    assert occupants(manager, hut) == (30 if offset < 0 else 0)
    end_exercise(manager, short)
    set_closed(manager, hut, True)
    return slow.result()


with server():
    manager, coordinator = account("manager"), account("coordinator")
    flood, lasting = add_exercise(manager), add_exercise(manager)
    full = close_full_hall(manager, coordinator, flood)
    empty = full + 1

    # The same households go back and forth between the halls.
    for name, offset, has_queue in [("Emptying", -1.5, False), ("Too late", 0.5, False), ("With a queue", -1.5, True)]:
        emptying = lambda: empty_shelter(coordinator, full)
        emptied = arrive_during(name, emptying, offset, empty if has_queue else None)
        assert [each["shelter_id"] for each in emptied["moved"]] == [empty] * 250
        full, empty = empty, full
        set_closed(manager, full, True)
        set_closed(manager, empty, False)

    # Most of an ending's time is its commit, where the database checks its rules.
    arena = add_arena(manager, "Arena", 0, 60_000)
    for _ in range(300):
        hold_new(coordinator, flood, arena, 0, 200)
    arrive_during("Ending", lambda: end_exercise(manager, flood), -1.5, empty)
