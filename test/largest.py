#!/usr/bin/env python3
"""Sends the largest requests that the limits allow, at a desk with many shelters and places.

Pass a number to try that many times the shelters and the households.
"""
import sys

from desk import (
    account, add_exercise, add_household, add_shelter, confirm, end_exercise, hold, hold_new, occupants, release,
    server, timed,
)

SCALE = int(sys.argv[1]) if len(sys.argv) > 1 else 1
LONGEST_NAME = "\U0001F3E0" * 100  # Each of these is sent as 12 bytes.


def change(reservation, **body):
    return coordinator.must("POST", f"/reservations/{reservation['id']}/change", body)


def member_ids(reservation):
    return [place["member_id"] for place in reservation["places"]]


with server():
    manager, coordinator = account("manager"), account("coordinator")
    exercise = add_exercise(manager, 30 * 24 * 3600, LONGEST_NAME)

    with timed("a shelter at every limit"):
        arena = add_shelter(manager, LONGEST_NAME, 10_000, 10_000, [(1_000_000, 5_000, 5_000)] * SCALE)
    with timed("a shelter of 200 single rooms"):
        cabins = add_shelter(manager, "Cabins", 10, 20, [(3.5, 1, 1)] * 200)
    with timed(f"{100 * SCALE} shelters of 20 rooms, with 25 beds in each"):
        for at in range(100 * SCALE):
            add_shelter(manager, f"School {at}", 25, 20, [(80, 2, 23)] * 20)

    with timed("the largest household"):
        largest = add_household(coordinator, exercise, LONGEST_NAME, 100, 100, LONGEST_NAME)
        members = [{"name": LONGEST_NAME, "needs_accessible_bed": at < 40} for at in range(200)]
        coordinator.must("PUT", f"/households/{largest}/members", {"members": members})
    with timed(f"{50 * SCALE} holds of 200 people, which fill the largest shelter"):
        for at in range(50 * SCALE):
            last = hold_new(coordinator, exercise, arena, 100, 100)

    with timed("ranking every shelter"):
        ranking = coordinator.must("GET", f"/households/{largest}/shelters")
    assert len(ranking["suitable"]) == 100 * SCALE + 1 and ranking["suitable"][-1]["rooms"] == 200
    assert [shelter["shelter_id"] for shelter in ranking["unsuitable"]] == [arena]

    with timed("a hold across 200 rooms"):
        held = hold(coordinator, largest, cabins)
    assert len({place["room_id"] for place in held["places"]}) == 200
    with timed("confirming it"):
        confirm(coordinator, held["id"])
    with timed("updating all 200 of them"):
        update = [
            {"id": id, "name": LONGEST_NAME, "needs_accessible_bed": at >= 100} for at, id in enumerate(member_ids(held))
        ]
        updated = change(held, update=update)
    assert [place["is_accessible"] for place in updated["places"]] == [at >= 100 for at in range(200)]
    with timed("replacing all 200 of a household in the full shelter"):
        add = [{"name": LONGEST_NAME, "needs_accessible_bed": at < 100} for at in range(200)]
        replaced = change(last, remove=member_ids(last), add=add)
    assert {place["bed_id"] for place in replaced["places"]} == {place["bed_id"] for place in last["places"]}
    with timed("refusing a change that names one member 50,000 times"):
        body = {"remove": member_ids(held)[-1:] * 50_000}
        assert coordinator.call("POST", f"/reservations/{held['id']}/change", body)[0] == 400
    with timed("releasing 200 places"):
        release(coordinator, last["id"])
    with timed("moving 200 people into those places, and back"):
        assert member_ids(change(held, shelter_id=arena)) == member_ids(held)
        assert len({place["room_id"] for place in change(held, shelter_id=cabins)["places"]}) == 200
    with timed("changing the largest shelter's limits"):
        manager.must("PATCH", f"/shelters/{arena}", {"limits": {"area_per_person": 0.01}})
    with timed("listing a room's 10,000 beds"):
        room = manager.every(f"/shelters/{arena}/rooms")[0]["id"]
        assert len(manager.every(f"/rooms/{room}/beds")) == 10_000
    assert occupants(manager, arena) == 10_000 * SCALE - 200

    with timed(f"ending an exercise that has {10_000 * SCALE} places"):
        end_exercise(manager, exercise)
    assert occupants(manager, arena) == 0
    assert len(manager.every(f"/reservations?exercise_id={exercise}&status=released")) == 50 * SCALE + 1
