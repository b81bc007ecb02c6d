#!/usr/bin/env python3
"""Holds are confirmed and given more time at their deadlines, and none that was read as expired comes back."""
import random
from concurrent.futures import ThreadPoolExecutor

from desk import PORT, Client, account, add_arena, add_exercise, end_exercise, hold_new, occupants, server, wait_for


def stays_expired(statuses):
    return "expired" not in statuses or set(statuses[statuses.index("expired"):]) == {"expired"}


def extend_behind_an_ending():
    large, arena = add_exercise(manager), add_arena(manager, "Arena", 0, 40_000)
    for _ in range(200):
        hold_new(coordinator, large, arena, 0, 200)
    short, hut = add_exercise(manager, 2), add_arena(manager, "Hut", 0, 1)
    held = hold_new(coordinator, short, hut, 0, 1)
    path, statuses = f"/reservations/{held['id']}", []

    with ThreadPoolExecutor(2) as pool:
        wait_for(held, -0.4)
        ending = pool.submit(end_exercise, manager, large)
        wait_for(held, -0.2)
        extending = pool.submit(manager.must, "PATCH", f"/exercises/{short}", {"hold_seconds": 3600})
        while not (ending.done() and extending.done()):
            statuses.append(reader.must("GET", path)["status"])
            statuses.append("held" if occupants(reader, hut) else "expired")
        ending.result(), extending.result()

    last = reader.must("GET", path)
    assert stays_expired(statuses + [last["status"]]), "a hold that was given more time came back"
    assert (last["status"] == "expired") == (last["expires_at"] == held["expires_at"]), last


def confirm_at_the_deadline():
    exercise, hall = add_exercise(manager, 1), add_arena(manager, "Hall", 0, 400)

    def race(at):
        held = hold_new(coordinator, exercise, hall, 0, 1)
        path, statuses = f"/reservations/{held['id']}", []

        def try_confirming():
            wait_for(held, random.Random(at).uniform(-0.02, 0.005))
            return coordinator.call("POST", f"{path}/confirm")

        with ThreadPoolExecutor(1) as pool:
            confirming = pool.submit(try_confirming)
            wait_for(held, -0.005)
            while not confirming.done():
                statuses.append(reader.must("GET", path)["status"])
        status, reply = confirming.result()
        statuses.append(reader.must("GET", path)["status"])
        assert stays_expired(statuses), f"a hold that was confirmed came back: {statuses}"
        assert (status, reply.get("code"), statuses[-1]) in [(200, None, "confirmed"), (409, "hold_expired", "expired")]
        return statuses[-1]

    with ThreadPoolExecutor(20) as pool:
        endings = list(pool.map(race, range(400)))
    print(f"{endings.count('confirmed')} of 400 were confirmed in time", flush=True)


with server(PORT), server(PORT + 1):
    manager, coordinator = account("manager"), account("coordinator")
    reader = Client(account("observer").token, PORT + 1)
    confirm_at_the_deadline()
    extend_behind_an_ending()
