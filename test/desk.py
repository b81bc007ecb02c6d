"""Helpers for the scripts, which run the built program on an empty database."""
import contextlib
import http.client
import json
import os
import secrets
import subprocess
import time
import types
from datetime import datetime

ADMIN_TOKEN = secrets.token_hex(16)
PORT = int(os.environ["PORT"])


class Client:
    def __init__(self, token, port=PORT):
        self.token, self.port = token, port

    def call(self, method, path, body=None):
        """Returns the status, and the reply's JSON."""
        headers = {"authorization": f"Bearer {self.token}", "content-type": "application/json"}
        with contextlib.closing(http.client.HTTPConnection("127.0.0.1", self.port, timeout=90)) as link:
            link.request(method, path, None if body is None else json.dumps(body), headers)
            reply = link.getresponse()
            return reply.status, json.loads(reply.read() or "null")

    def must(self, method, path, body=None):
        status, reply = self.call(method, path, body)
        assert status < 300, (method, path, status, reply)
        return reply

    def every(self, path):
        """Returns the items on all of a list's pages."""
        page = self.must("GET", path)
        items = page["items"]
        while "next" in page:
            page = self.must("GET", f"{path}{'&' if '?' in path else '?'}after={page['next']}")
            items += page["items"]
        return items


@contextlib.contextmanager
def server(port=PORT):
    settings = dict(os.environ, PORT=str(port), ADMIN_TOKEN=ADMIN_TOKEN)
    with open(f"server-{port}.log", "w+") as log:
        process = subprocess.Popen([os.environ["PROGRAM"]], env=settings, stdout=log, stderr=log)
        try:
            wait_until_up(process, port)
            yield process
        except BaseException:
            log.seek(0)
            print("".join([line for line in log if "audit:" not in line][-20:]))
            raise
        finally:
            process.terminate()
            process.wait()


def wait_until_up(process, port):
    deadline = time.monotonic() + 60
    while True:
        with contextlib.suppress(ConnectionError):
            if Client(ADMIN_TOKEN, port).call("GET", "/accounts")[0] == 200:
                return
        assert process.poll() is None and time.monotonic() < deadline, "the server didn't start"
        time.sleep(0.1)


@contextlib.contextmanager
def timed(what=None):
    """Its `seconds` is how long the block took, which is printed too if `what` names it."""
    timer, start = types.SimpleNamespace(), time.monotonic()
    yield timer
    timer.seconds = time.monotonic() - start
    if what:
        print_time(timer.seconds, what)


def best_of(tries, what, request):
    """Returns the seconds and the reply of the quickest try, since other scripts run beside this one."""
    results = []
    for _ in range(tries):
        with timed() as timer:
            reply = request()
        results.append((timer.seconds, reply))
    seconds, reply = min(results, key=lambda result: result[0])
    print_time(seconds, what)
    return seconds, reply


def print_time(seconds, what):
    print(f"{seconds:6.2f} s  {what}", flush=True)


def account(role):
    return Client(Client(ADMIN_TOKEN).must("POST", "/accounts", {"name": role, "role": role})["token"])


def add_exercise(manager, hold_seconds=1800, name="Drill"):
    return manager.must("POST", "/exercises", {"name": name, "hold_seconds": hold_seconds})["id"]


def end_exercise(manager, exercise):
    return manager.must("POST", f"/exercises/{exercise}/end")


def add_shelter(manager, name, toilets, people_per_toilet, rooms):
    """Each room is its floor area, accessible beds and standard beds. A person needs 3.5 m²."""
    limits = {"area_per_person": 3.5, "toilets": toilets, "people_per_toilet": people_per_toilet}
    shelter = manager.must("POST", "/shelters", {"name": name, "limits": limits})["id"]
    for at, (area, accessible, standard) in enumerate(rooms):
        room = {"name": f"Room {at}", "floor_area": area, "accessible_beds": accessible, "standard_beds": standard}
        manager.must("POST", f"/shelters/{shelter}/rooms", room)
    return shelter


def add_household(coordinator, exercise, reference, accessible, standard, name="Sam"):
    members = [{"name": name, "needs_accessible_bed": at < accessible} for at in range(accessible + standard)]
    body = {"reference": reference, "members": members}
    return coordinator.must("POST", f"/exercises/{exercise}/households", body)["id"]


def add_arena(manager, name, accessible, standard):
    """One room, where only the beds are short. A request adds up to 5,000 of each kind."""
    shelter = add_shelter(manager, name, 10_000, 100, [(1_000_000, accessible, min(standard, 5000))])
    room = manager.must("GET", f"/shelters/{shelter}/rooms")["items"][0]["id"]
    for added in range(5000, standard, 5000):
        manager.must("POST", f"/rooms/{room}/beds", {"standard_beds": min(standard - added, 5000)})
    return shelter


def set_closed(manager, shelter, closed):
    manager.must("PATCH", f"/shelters/{shelter}", {"closed": closed})


def empty_shelter(coordinator, shelter):
    return coordinator.must("POST", f"/shelters/{shelter}/empty")


def occupants(client, shelter):
    return client.must("GET", f"/shelters/{shelter}/occupancy")["occupants"]


def rank(client, household):
    return client.must("GET", f"/households/{household}/shelters")


def try_hold(coordinator, household, shelter):
    """Returns the status, and the reservation or the refusal."""
    return coordinator.call("POST", "/reservations", {"household_id": household, "shelter_id": shelter})


def hold(coordinator, household, shelter):
    status, reply = try_hold(coordinator, household, shelter)
    assert status == 201, (household, shelter, status, reply)
    return reply


def hold_new(coordinator, exercise, shelter, accessible, standard):
    household = add_household(coordinator, exercise, secrets.token_hex(8), accessible, standard)
    return hold(coordinator, household, shelter)


def confirm(coordinator, reservation_id):
    return coordinator.must("POST", f"/reservations/{reservation_id}/confirm")


def release(coordinator, reservation_id):
    return coordinator.must("POST", f"/reservations/{reservation_id}/release")


def wait_for(reservation, offset):
    """Sleeps until `offset` seconds after its deadline."""
    time.sleep(max(datetime.fromisoformat(reservation["expires_at"]).timestamp() + offset - time.time(), 0))


def fill_hall(coordinator, exercise, hall):
    """Holds 1,000 households of 1 to 7. That's 3,997 people, of whom 200 need an accessible bed."""
    for at in range(1000):
        accessible = int(at % 5 == 0)
        hold_new(coordinator, exercise, hall, accessible, at % 7 + 1 - accessible)


def close_full_hall(manager, coordinator, exercise):
    """Returns a closed hall whose 250 households of 200 take seconds to move. The next shelter has room."""
    hall, _ = (add_arena(manager, name, 0, 50_100) for name in ["Hall A", "Hall B"])
    for _ in range(250):
        hold_new(coordinator, exercise, hall, 0, 200)
    set_closed(manager, hall, True)
    return hall


def empty_hall(manager, coordinator, hall, into):
    """Moves `fill_hall`'s households in under ten seconds, and returns their reservations in that order."""
    set_closed(manager, hall, True)
    set_closed(manager, into, False)
    before = occupants(manager, into)
    with timed(f"emptying shelter {hall} into {into}") as timer:
        emptied = empty_shelter(coordinator, hall)
    assert timer.seconds < 10
    assert [each["shelter_id"] for each in emptied["moved"]] == [into] * 1000
    assert (occupants(manager, hall), occupants(manager, into)) == (0, before + 3997)
    return [each["reservation_id"] for each in emptied["moved"]]


def psql(statement):
    """Returns its rows, with a line for each."""
    command = ["psql", "-XqAtc", statement, os.environ["DATABASE_URL"]]
    return subprocess.run(command, check=True, capture_output=True, text=True).stdout.splitlines()


def analyze():
    """Postgres plans by statistics, which it would gather by itself within a minute or so."""
    psql("analyze")
