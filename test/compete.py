#!/usr/bin/env python3
"""Thirty-two coordinators compete for three small shelters, through two copies of the server."""
import collections
import random
import time
from concurrent.futures import ThreadPoolExecutor

from desk import PORT, Client, account, add_exercise, add_household, add_shelter, confirm, hold, server, try_hold

REFUSALS = {
    "already_placed", "too_few_accessible_beds", "too_few_standard_beds", "too_little_floor_space",
    "too_few_toilets",
}

with server(PORT), server(PORT + 1):
    manager, coordinator = account("manager"), account("coordinator")
    copies = [coordinator, Client(coordinator.token, PORT + 1)]

    # Each has room for 20, because of its beds, its floor or its toilets.
    shelters = [
        add_shelter(manager, "Beds", 10, 20, [(500, 2, 8), (500, 2, 8)]),
        add_shelter(manager, "Floor", 10, 20, [(35, 5, 50), (38.49, 5, 50)]),
        add_shelter(manager, "Toilets", 2, 10, [(500, 5, 50), (500, 5, 50)]),
    ]
    exercise = add_exercise(manager)

    # There are enough people on their own to fill every last place.
    needs = [(1, 2), (0, 4), (0, 2)] * 10 + [(0, 1)] * 60 + [(1, 0)] * 60
    households = {add_household(coordinator, exercise, f"H{at}", *need): need for at, need in enumerate(needs)}
    tries = [(household, shelter) for household in households for shelter in shelters]
    random.Random(1).shuffle(tries)

    def hold_and_confirm(at):
        status, reply = try_hold(copies[at % 2], *tries[at])
        if status != 201:
            assert status == 409 and reply["code"] in REFUSALS, (status, reply)
            return None
        return confirm(copies[1 - at % 2], reply["id"]) if at % 3 else reply

    with ThreadPoolExecutor(32) as pool:
        granted = [reply for reply in pool.map(hold_and_confirm, range(len(tries))) if reply]

    places = [place for reply in granted for place in reply["places"]]
    assert len({place["bed_id"] for place in places}) == len(places), "a bed was given twice"
    assert len({reply["household_id"] for reply in granted}) == len(granted), "a household was placed twice"
    for reply in granted:
        kinds = [place["is_accessible"] for place in reply["places"]]
        assert (kinds.count(True), kinds.count(False)) == households[reply["household_id"]], reply

    people = collections.Counter(reply["shelter_id"] for reply in granted for _ in reply["places"])
    assert [people[shelter] for shelter in shelters] == [20, 20, 20], people
    in_room = collections.Counter(place["room_id"] for place in places)
    assert [in_room[room["id"]] for room in manager.every(f"/shelters/{shelters[1]}/rooms")] == [10, 10]

    # A hold expires by the real clock, whichever copy is asked.
    hut = add_shelter(manager, "Hut", 1, 20, [(7, 0, 2)])
    drill = add_exercise(manager, 1)
    late, rival = (add_household(coordinator, drill, name, 0, 2) for name in ["Late", "Rival"])
    held = hold(copies[0], late, hut)
    time.sleep(1.1)
    hold(copies[1], rival, hut)
    assert copies[0].call("POST", f"/reservations/{held['id']}/confirm")[1]["code"] == "hold_expired"
