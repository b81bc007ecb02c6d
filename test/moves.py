#!/usr/bin/env python3
"""Sixteen coordinators each change and move a household in a nearly full town, through two copies of the server."""
import collections
import random
from concurrent.futures import ThreadPoolExecutor

from desk import PORT, Client, account, add_exercise, add_shelter, confirm, hold_new, occupants, server

with server(PORT), server(PORT + 1):
    manager, coordinator = account("manager"), account("coordinator")
    copies = [coordinator, Client(coordinator.token, PORT + 1)]
    exercise = add_exercise(manager)

    # Each has toilets for ten, and begins with eight.
    shelters = [add_shelter(manager, f"Hall {at}", 2, 5, [(21, 2, 5), (21, 2, 5)]) for at in range(4)]
    placed = []
    for at in range(16):
        held = hold_new(coordinator, exercise, shelters[at % 4], 0, 2)
        placed.append(confirm(coordinator, held["id"]) if at % 3 else held)
    statuses = set()

    def keep_changing(known):
        rng, path = random.Random(known["id"]), f"/reservations/{known['id']}"
        for _ in range(30):
            ids = [place["member_id"] for place in known["places"]]
            body = {
                "add": [{"name": "Sam", "needs_accessible_bed": rng.random() < 0.3}] * rng.randint(0, 2),
                "remove": rng.sample(ids, rng.randrange(len(ids))),
                "shelter_id": rng.choice([known["shelter_id"], rng.choice(shelters)]),
            }
            status, reply = rng.choice(copies).call("POST", f"{path}/change", body)
            statuses.add(status)
            if status == 200:
                assert reply == dict(known, shelter_id=body["shelter_id"], places=reply["places"]), (known, reply)
                assert len(reply["places"]) == len(ids) + len(body["add"]) - len(body["remove"]), (body, reply)
                known = reply
            else:
                assert status == 409 and reply["code"].startswith("too_"), (status, reply)

            # Neither a refusal nor anyone else's change has cost it a bed.
            assert rng.choice(copies).must("GET", path) == known
        return known

    with ThreadPoolExecutor(16) as pool:
        ended = list(pool.map(keep_changing, placed))

    assert statuses == {200, 409}
    places = [place for reply in ended for place in reply["places"]]
    assert len({place["bed_id"] for place in places}) == len(places), "a bed was given twice"
    assert max(collections.Counter(place["room_id"] for place in places).values()) <= 6
    people = collections.Counter(reply["shelter_id"] for reply in ended for _ in reply["places"])
    for shelter in shelters:
        assert occupants(manager, shelter) == people[shelter] <= 10
