#!/usr/bin/env python3
"""Runs two copies of the built program on one database, and races requests across them."""
import os
import subprocess
import time
from collections import Counter
from concurrent.futures import ThreadPoolExecutor
from datetime import datetime, timedelta, timezone

from client import DISPATCHER, PORTS, TOMORROW
from client import add, add_piano, add_user, assign, book, call, contract_of, every_page, move, open_venue
from client import retire, set_hours, set_tunings, wait_until_serving


def race(count, send):
    with ThreadPoolExecutor(count) as pool:
        replies = list(pool.map(send, range(count)))
    return Counter((status, reply.get("code")) for status, reply in replies)


def race_for_the_allowance():
    venue, manager = open_venue(tunings=10)
    piano = add_piano(venue)
    outcomes = race(32, lambda i: book(manager, piano, TOMORROW + timedelta(days=i), i))
    assert outcomes == {(201, None): 10, (409, "allowance_spent"): 22}, outcomes


def race_for_a_room_and_a_tuner():
    venue, manager = open_venue(tunings=100)
    piano = add_piano(venue)
    outcomes = race(16, lambda i: book(manager, piano, TOMORROW + timedelta(minutes=i), i))
    assert outcomes == {(201, None): 1, (409, "room_taken"): 15}, outcomes

    tuner_id = add_user(name="Tom", role="tuner")[0]
    visits = [book(manager, add_piano(venue), TOMORROW)[1]["id"] for _ in range(16)]
    outcomes = race(16, lambda i: assign(visits[i], tuner_id, i))
    assert outcomes == {(200, None): 1, (409, "tuner_busy"): 15}, outcomes


def race_for_travel_time():
    tuner_id = add_user(name="Una", role="tuner")[0]
    visits = []
    for i in range(3):
        venue, manager = open_venue(tunings=1)
        visits.append(book(manager, add_piano(venue), TOMORROW + timedelta(hours=2 * i))[1]["id"])
    outcomes = race(3, lambda i: assign(visits[i], tuner_id, i))
    assert outcomes == {(200, None): 1, (409, "no_travel_time"): 2}, outcomes


def race_assignments_against_leave():
    venue, manager = open_venue(tunings=100)
    piano, tuner_id = add_piano(venue), add_user(name="Tom", role="tuner")[0]
    for days in range(10):
        start = TOMORROW + timedelta(days=days)
        visits = [book(manager, piano, start + timedelta(hours=2 * i))[1]["id"] for i in range(8)]
        end = start + timedelta(days=1)
        leave = {"tuner_id": tuner_id, "kind": "leave", "starts_at": start.isoformat(), "ends_at": end.isoformat()}
        with ThreadPoolExecutor(9) as pool:
            sent = [pool.submit(assign, visit, tuner_id, i) for i, visit in enumerate(visits)]
            released = add("/rota-entries", **leave)["released"]
        replies = [future.result() for future in sent]
        assert all(status == 200 or reply["code"] == "off_duty" for status, reply in replies), replies
        assert released == [reply["id"] for status, reply in replies if status == 200]
        assert call(DISPATCHER, "GET", f"/visits?tuner_id={tuner_id}")[1]["items"] == []


def race_moves_and_bookings_for_a_room():
    venue, manager = open_venue(tunings=1000)
    piano = add_piano(venue)
    visits = [book(manager, piano, TOMORROW + timedelta(hours=2 * i))[1]["id"] for i in range(16)]
    for days in range(3, 43):
        start, movers = TOMORROW + timedelta(days=days), [16, 8, 2, 1][days % 4]
        before = every_page(f"/visits?piano_id={piano}&")

        def send(i):
            if i < movers:
                return move([manager, DISPATCHER][i // 2 % 2], visits[i], start, i)
            return book(manager, piano, start, i)

        count = min(2 * movers, 16)
        outcomes = race(count, send)
        assert outcomes[200, None] + outcomes[201, None] == 1, outcomes
        assert outcomes[409, "room_taken"] == count - 1, outcomes
        assert len([visit for visit in every_page(f"/visits?piano_id={piano}&") if visit not in before]) == 1


def race_bookings_against_a_correction():
    for bookers in [1, 1, 2, 7] * 10:
        venue, manager = open_venue(tunings=1)
        piano, contract = add_piano(venue), contract_of(venue)
        outcomes = race(
            bookers + 1,
            lambda i: book(manager, piano, TOMORROW + timedelta(days=i), i + 1) if i < bookers else set_tunings(contract, 0),
        )
        booked = Counter({(201, None): 1, (409, "allowance_spent"): bookers - 1, (409, "already_used"): 1})
        assert outcomes in [+booked, {(200, None): 1, (409, "allowance_spent"): bookers}], outcomes


def race_bookings_against_a_retirement():
    venue, manager = open_venue(tunings=1000)
    for bookers in [1, 1, 2, 7] * 10:
        piano = add_piano(venue)
        outcomes = race(
            bookers + 1,
            lambda i: book(manager, piano, TOMORROW + timedelta(days=i), i + 1) if i < bookers else retire(piano),
        )
        booked = {(201, None): bookers, (409, "has_visits"): 1}
        assert outcomes in [booked, {(200, None): 1, (409, "piano_retired"): bookers}], outcomes


def plan_a_month_with_the_most_shifts():
    # These 1,400 shifts nearly fill a body. They last seven minutes each, and run from 00:00 to 23:20.
    def clock(minutes):
        return f"{minutes // 60:02}:{minutes % 60:02}"

    days = ["mon", "tue", "wed", "thu", "fri", "sat", "sun"]
    hours = [{"day": day, "from": clock(at), "to": clock(at + 7)} for at in range(0, 1400, 7) for day in days]
    for _ in range(90):
        add("/accounts", name="Vic", role="tuner")
    tuners = [account["id"] for account in every_page("/accounts?") if account["role"] == "tuner"]
    for tuner_id in tuners:
        assert set_hours(tuner_id, hours)[0] == 200
    assert call(DISPATCHER, "GET", f"/tuners/{tuners[-1]}/hours")[1] == {"hours": hours}

    venue, manager = open_venue(tunings=1000)
    piano, first = add_piano(venue), (TOMORROW + timedelta(days=60)).date()
    offers = every_page(f"/pianos/{piano}/free-times?from={first}&to={first + timedelta(days=30)}&", manager)
    assert len(offers) == 31 * 44, len(offers)

    visits = []
    for offer in offers[::4]:
        visits.append(add("/visits", manager, piano_id=piano, starts_at=offer["starts_at"])["id"])
        assert assign(visits[-1], tuners[-1])[0] == 200
    free = call(DISPATCHER, "GET", f"/visits/{visits[0]}/free-tuners")[1]["items"]
    assert [tuner["id"] for tuner in free] == tuners
    later = datetime.fromisoformat(offers[1]["starts_at"].replace("Z", "+00:00"))
    assert move(DISPATCHER, visits[0], later)[1]["tuner_id"] == tuners[-1]
    assert set_hours(tuners[-1], [])[1]["released"] == visits


def tune_a_piano_with_the_largest_inputs():
    venue, manager = open_venue(tunings=2**56)
    name = "\N{MUSICAL KEYBOARD}" * 200
    pianos = [add_piano(venue, name) for _ in range(300)]
    assert call(DISPATCHER, "POST", "/venues", {"name": name + "x"})[0] == 400
    assert call(DISPATCHER, "POST", "/venues", {"name": "x" * 65_536})[0] == 413

    tuner_id, tuner = add_user(name="Una", role="tuner")
    start = datetime.now(timezone.utc) + timedelta(seconds=5)
    visit = book(manager, pianos[0], start)[1]["id"]
    assert assign(visit, tuner_id)[0] == 200
    time.sleep(5)
    assert call(tuner, "POST", f"/visits/{visit}/check-in", copy=1)[0] == 200
    readings = {"pitch_before": 436.25, "pitch_after": 440}
    assert call(tuner, "PUT", f"/visits/{visit}/readings", readings)[0] == 200
    assert call(manager, "GET", f"/visits/{visit}", copy=1)[1]["pitch_before"] == 436.25

    listed = call(DISPATCHER, "GET", "/reports/untuned")[1]["items"][-1]
    assert [piano["id"] for piano in listed["pianos"]] == pianos[1:]
    assert listed["ordinary_left"] == 2**56 - 1 and listed["covers_all"]

    assert set_tunings(contract_of(venue), 2**56)[1]["concert_tunings"] == 2**56
    assert set_tunings(contract_of(venue), 2**56 + 1)[0] == 400
    assert call(DISPATCHER, "POST", f"/visits/{visit}/void")[1]["pitch_before"] == 436.25
    assert retire(pianos[0])[1]["name"] == name


servers = [
    subprocess.Popen(
        [os.environ["PROGRAM"]],
        env={**os.environ, "PORT": str(port), "DISPATCHER_TOKEN": DISPATCHER, "TRAVEL_MINUTES": "240"},
    )
    for port in PORTS
]
try:
    wait_until_serving(0)
    wait_until_serving(1)
    race_for_the_allowance()
    race_for_a_room_and_a_tuner()
    race_for_travel_time()
    race_assignments_against_leave()
    race_moves_and_bookings_for_a_room()
    race_bookings_against_a_correction()
    race_bookings_against_a_retirement()
    plan_a_month_with_the_most_shifts()
    tune_a_piano_with_the_largest_inputs()
finally:
    for server in servers:
        server.terminate()
    for server in servers:
        server.wait()
