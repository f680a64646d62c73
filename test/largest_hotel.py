#!/usr/bin/env python3
"""Fills the built server to its quotas of rooms and arrivals, times the routes that plan, and checks
that its work outlasts a kill."""
import http.client
import json
import os
import subprocess
import threading
import time
from concurrent.futures import ThreadPoolExecutor
from datetime import datetime, timedelta, timezone

ROOMS, ARRIVALS, ATTENDANTS = 3000, 6000, 16
FEATURES = [f"feature-{i:024}" for i in range(32)]  # as many, and as long, as they can be
PASSWORD = "a long password"
local = threading.local()


def start():
    env = dict(os.environ, MANAGER_NAME="boss", MANAGER_PASSWORD=PASSWORD)
    server = subprocess.Popen(
        [os.environ["PROGRAM"]], env=env, stdout=subprocess.PIPE, stderr=open("server.log", "a")
    )
    assert server.stdout.readline(), "the server didn't start"
    local.connection = None
    return server


def call(token, method, path, body=None, refusal=None):
    if getattr(local, "connection", None) is None:
        local.connection = http.client.HTTPConnection("127.0.0.1", int(os.environ["PORT"]), timeout=60)
    headers = {"content-type": "application/json"}
    if token:
        headers["authorization"] = f"Bearer {token}"
    local.connection.request(method, path, None if body is None else json.dumps(body), headers)
    reply = local.connection.getresponse()
    text = reply.read()
    assert reply.status == refusal if refusal else reply.status < 300, (method, path, reply.status, text)
    return json.loads(text) if text else None


def timed(token, method, path, body=None, refusal=None):
    began = time.monotonic()
    reply = call(token, method, path, body, refusal)
    print(f"{method} {path}: {time.monotonic() - began:.2f} s", flush=True)
    return reply


def in_parallel(work, items):
    with ThreadPoolExecutor(ATTENDANTS) as pool:
        return list(pool.map(work, items))


def from_now(minutes):
    return (datetime.now(timezone.utc) + timedelta(minutes=minutes)).isoformat()


def log_in(name):
    return call(None, "POST", "/login", {"name": name, "password": PASSWORD})["token"]


# Nearly every room suits every party, and there are far too few. A few suit nobody and stay free, so
# the matcher can't tell that it's no use to go on looking.
def add_room(i):
    features = [] if i % 60 == 2 else FEATURES
    call(boss, "PUT", f"/rooms/{i}", {"floor": i // 50, "points": 1 + i % 5, "features": features})
    call(boss, "PUT", f"/rooms/{i}/departure", {"at": from_now(i / 10)} if i % 2 else {})


def add_arrival(i):
    holds_a_room = i < ROOMS * 2 // 3
    arrival = {
        "name": "n" * 200,
        "arrives_at": from_now(i * 7 % 600),
        "needs": [FEATURES] * (1 if holds_a_room else 1 + i % 4),
        "rooms": [str(i * 3 // 2)] if holds_a_room else [],
        "in_lobby": i % 9 == 0,
    }
    return call(boss, "POST", "/arrivals", arrival)


def stay_on(i):
    call(boss, "DELETE", f"/rooms/{i}/departure")
    call(boss, "PUT", f"/rooms/{i}/departure", {"at": from_now(6_010 + i / 10)})


def add_attendant(i):
    staff = {"name": f"attendant{i}", "password": PASSWORD, "role": "attendant"}
    attendant = call(boss, "POST", "/staff", staff)["id"]
    call(boss, "POST", "/shifts", {"attendant": attendant, "ends_at": from_now(10_000), "max_points": 10_000})
    return log_in(staff["name"])


server = start()
try:
    boss = log_in("boss")
    crew = [add_attendant(i) for i in range(ATTENDANTS)]
    in_parallel(add_room, range(ROOMS))
    in_parallel(lambda i: call(boss, "PUT", f"/rooms/{i}/doors/{i + 1}"), range(ROOMS - 1))
    holders = [arrival for arrival in in_parallel(add_arrival, range(ARRIVALS)) if arrival["rooms"]]
    local.connection = None  # It may have been closed while it was idle.

    assert len(timed(boss, "GET", "/rooms")["rooms"]) == ROOMS
    assert len(timed(boss, "GET", "/arrivals")["waiting"]) == ARRIVALS
    assert timed(boss, "GET", "/shortages")["shortages"]

    rotation = [
        {"arrival": arrival["id"], "from": arrival["rooms"], "to": holders[i - 1]["rooms"]}
        for i, arrival in enumerate(holders)
    ]
    timed(boss, "POST", "/swaps", {"moves": rotation})
    swaps = timed(boss, "GET", "/swaps")["swaps"]
    assert swaps
    in_parallel(lambda swap: call(boss, "POST", "/swaps", swap), swaps)

    given = in_parallel(lambda token: timed(token, "POST", "/next-room")["room"]["number"], crew)
    assert len(set(given)) == ATTENDANTS
    call(crew[0], "POST", f"/rooms/{given[0]}/cleaned")
    assert len(timed(boss, "GET", "/inspections")["rooms"]) == 1

    timed(crew[1], "POST", f"/rooms/{given[1]}/hand-back")
    assert timed(crew[1], "POST", "/next-room")["room"]["number"] not in given

    call(boss, "POST", f"/rooms/{given[0]}/pass")
    waiting = timed(boss, "GET", "/arrivals")["waiting"]
    holder = next((it for it in waiting if given[0] in it["arrival"]["rooms"]), waiting[0])
    party = holder["arrival"]["id"]
    call(boss, "PATCH", f"/arrivals/{party}", {"needs": [[]], "rooms": [given[0]]})
    call(boss, "POST", f"/arrivals/{party}/release")
    departure = f"/rooms/{given[0]}/departure"
    assert timed(boss, "PUT", departure, {}, refusal=409)["arrival"] == party
    timed(boss, "PUT", departure, {"arrival": party})

    # Every guest stays on for now, so each room has a service to plan as well as a departure.
    in_parallel(stay_on, range(ROOMS))
    local.connection = None
    assert len(timed(boss, "POST", "/services", {"until": from_now(6_000)})["rooms"]) == ROOMS - 1
    timed(boss, "PUT", f"/rooms/{given[0]}/service", {"until": from_now(6_000), "points": 100})
    services = timed(boss, "GET", "/services")["services"]
    assert len(services) == ROOMS and all("expected_at" in service for service in services)
    assert len(timed(boss, "GET", "/arrivals")["waiting"]) == ARRIVALS - 1  # One was released.

    answers = in_parallel(lambda token: timed(token, "POST", "/next-room"), crew)
    serviced = [answer["room"]["number"] for answer in answers if answer["task"] == "service"]
    assert len(set(serviced)) == ATTENDANTS
    timed(crew[0], "POST", f"/rooms/{serviced[0]}/decline")
    timed(boss, "DELETE", f"/rooms/{serviced[1]}/service")

    # The largest party moves along a corridor, and its last room's checkout goes with it.
    rows = ([str(i) for i in range(first, first + 8)] for first in range(3, ROOMS, 60))
    row = next(row for row in rows if not set(row) & {given[0], *serviced})
    waiting = [it["arrival"] for it in call(boss, "GET", "/arrivals")["waiting"]]
    for arrival in waiting:
        if set(arrival["rooms"]) & set(row):
            call(boss, "PATCH", f"/arrivals/{arrival['id']}", {"rooms": []})
    for number in row:
        call(boss, "PUT", f"/rooms/{number}/departure", {})
    for _ in row:
        number = call(crew[0], "POST", "/next-room")["room"]["number"]
        call(crew[0], "POST", f"/rooms/{number}/cleaned")
        call(boss, "POST", f"/rooms/{number}/pass")

    family = f"/arrivals/{waiting[0]['id']}"
    call(boss, "PATCH", family, {"needs": [FEATURES] * 4, "rooms": row[:4]})
    call(boss, "POST", f"{family}/release")
    checkout = call(boss, "PUT", f"/rooms/{row[3]}/departure", {"at": from_now(1_200)})["from"]
    assert timed(boss, "POST", f"{family}/move", {"to": ["1"] * 13_000}, refusal=400)["error"] == "wrong_count"
    moved_at = timed(boss, "POST", f"{family}/move", {"to": row[4:]})["released_at"]
    queued_from = [call(boss, "GET", f"/rooms/{number}").get("from") for number in row]
    assert queued_from == [moved_at] * 4 + [None] * 3 + [checkout]

    saved = [call(boss, "GET", path) for path in ["/rooms", "/shifts", family]]
    server.kill()
    server.wait()
    server = start()
    assert [call(boss, "GET", path) for path in ["/rooms", "/shifts", family]] == saved

    server.terminate()
    assert server.wait(30) == 0, "the server didn't stop cleanly"
    assert "failed their check" not in open("server.log").read(), "a planned swap was withheld"
finally:
    server.kill()
