#!/usr/bin/env python3
"""Eight kinds of write race through two copies of the server, while holds expire by the real clock."""
import collections
import random
import time
from concurrent.futures import ThreadPoolExecutor

from desk import PORT, Client, account, add_exercise, add_household, add_shelter, confirm, hold_new, server, try_hold

CALLS = 1500

with server(PORT), server(PORT + 1):
    manager, coordinator = account("manager"), account("coordinator")
    shelters = [add_shelter(manager, f"Hall {at}", 2, 5, [(21, 2, 6), (21, 2, 6)]) for at in range(3)]
    rooms = [room["id"] for shelter in shelters for room in manager.every(f"/shelters/{shelter}/rooms")]
    ending, lasting = add_exercise(manager, 1), add_exercise(manager, 1)
    exercise_of = {
        add_household(coordinator, exercise, f"H{at}", at % 2, at % 3 + 1): exercise
        for exercise in [ending, lasting] for at in range(15)
    }
    holds, arrivals, released = [], {}, set()

    # A household in each shelter arrives first, and stays throughout.
    earlier = add_exercise(manager)
    settled = []
    for shelter in shelters:
        id = hold_new(coordinator, earlier, shelter, 1, 1)["id"]
        settled.append(confirm(coordinator, id))

    def act(at):
        rng = random.Random(at)
        as_manager, as_coordinator = (Client(client.token, PORT + at % 2) for client in [manager, coordinator])
        household = rng.choice(list(exercise_of))
        kind = rng.choice(["hold"] * 5 + ["confirm"] * 2 + ["release", "correct", "floor", "toilets", "bed"])
        if at == CALLS * 2 // 3:
            return "end", as_manager.call("POST", f"/exercises/{ending}/end")
        if kind == "correct":
            members = [{"name": "Sam", "needs_accessible_bed": rng.random() < 0.3} for _ in range(rng.randint(1, 4))]
            return kind, as_coordinator.call("PUT", f"/households/{household}/members", {"members": members})
        if kind == "floor":
            return kind, as_manager.call("PATCH", f"/rooms/{rng.choice(rooms)}", {"floor_area": rng.choice([7, 21, 28])})
        if kind == "toilets":
            limits = {"toilets": rng.randint(1, 3)}
            return kind, as_manager.call("PATCH", f"/shelters/{rng.choice(shelters)}", {"limits": limits})
        if kind == "bed" and holds:  # It's put back, so that the shelters don't run out.
            place = rng.choice(holds[-10:])["places"][0]
            answer = as_manager.call("DELETE", f"/beds/{place['bed_id']}")
            if answer[0] == 204:
                beds = {"accessible_beds" if place["is_accessible"] else "standard_beds": 1}
                as_manager.must("POST", f"/rooms/{place['room_id']}/beds", beds)
            return kind, answer
        if kind == "confirm" and holds:
            held = rng.choice(holds[-10:])
            status, reply = as_coordinator.call("POST", f"/reservations/{held['id']}/confirm")
            if status == 200:
                assert reply["places"] == held["places"], (held, reply)
                arrivals[held["id"]] = reply
            return kind, (status, reply)
        if kind == "release" and holds:
            id = rng.choice([id for id in list(arrivals) if id not in released] or [holds[-1]["id"]])
            released.add(id)
            return kind, as_coordinator.call("POST", f"/reservations/{id}/release")
        status, reply = try_hold(as_coordinator, household, rng.choice(shelters))
        if status == 201 and reply["status"] == "held":
            holds.append(reply)
        return "hold", (status, reply)

    with ThreadPoolExecutor(8) as pool:
        answers = list(pool.map(act, range(CALLS)))

    # A change that broke one of the database's rules would have got a 500.
    for kind, (status, reply) in answers:
        assert status in (200, 201, 204, 409) or (kind, status) == ("bed", 404), (kind, status, reply)
    assert len({kind for kind, (status, _) in answers if status < 300}) == 8, "some kind of change never worked"

    # Once the last holds have expired, those who arrived and are still there have all of the places.
    time.sleep(1.1)
    staying = settled + [
        reply for id, reply in sorted(arrivals.items())
        if id not in released and exercise_of[reply["household_id"]] == lasting
    ]
    live = [each["id"] for each in manager.every("/reservations") if each["status"] in ("held", "confirmed")]
    assert [manager.must("GET", f"/reservations/{id}") for id in live] == staying
    in_room = collections.Counter(place["room_id"] for reply in staying for place in reply["places"])
    for shelter in shelters:
        shown = manager.must("GET", f"/shelters/{shelter}/occupancy")
        assert shown["occupants"] <= 5 * manager.must("GET", f"/shelters/{shelter}")["limits"]["toilets"], shown
        for room in shown["rooms"]:
            assert room["occupants"] == in_room[room["id"]] <= room["floor_area"] / 3.5, shown
