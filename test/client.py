"""Calls to the built program, which the scripts in this folder share."""
import json
import os
import subprocess
import time
import urllib.error
import urllib.request
from contextlib import contextmanager
from datetime import datetime, timedelta, timezone
from pathlib import Path

DISPATCHER = "the-dispatcher-token-for-this-script"
PORTS = [int(os.environ["PORT"]), int(os.environ["PORT"]) + 1]
README = (Path(__file__).parent.parent / "README.md").read_text()
TOMORROW = datetime.now(timezone.utc) + timedelta(days=1)
opener = urllib.request.build_opener(urllib.request.ProxyHandler({}))


def call(token, method, path, body=None, copy=0):
    request = urllib.request.Request(
        f"http://127.0.0.1:{PORTS[copy % 2]}{path}",
        data=None if body is None else json.dumps(body, separators=(",", ":")).encode(),
        method=method,
        headers={"authorization": f"Bearer {token}", "content-type": "application/json"},
    )
    try:
        reply = opener.open(request, timeout=60)
    except urllib.error.HTTPError as refusal:
        reply = refusal
    with reply:
        is_json = reply.headers.get_content_type() == "application/json"
        return reply.status, json.loads(reply.read()) if is_json else None


def add(path, token=DISPATCHER, **body):
    status, reply = call(token, "POST", path, body or None)
    assert status == 201, (path, status, reply)
    return reply


def every_page(path, token=DISPATCHER):
    items, page = [], {"next": ""}
    while "next" in page:
        status, page = call(token, "GET", f"{path}after={page['next']}")
        assert status == 200, (path, status, page)
        items += page["items"]
    return items


def add_user(**account):
    account_id = add("/accounts", **account)["id"]
    return account_id, add(f"/accounts/{account_id}/token")["token"]


def open_venue(tunings):
    venue = add("/venues", name="Elm School")["id"]
    starts_on = (TOMORROW - timedelta(days=2)).date().isoformat()
    add("/contracts", venue_id=venue, starts_on=starts_on, ordinary_tunings=tunings, concert_tunings=0)
    return venue, add_user(name="Ann", role="manager", venue_id=venue)[1]


def add_piano(venue, name="Upright"):
    room = add("/rooms", venue_id=venue, name=name)["id"]
    return add("/pianos", room_id=room, name=name, **{"class": "ordinary"})["id"]


def book(manager, piano, start, copy=0):
    return call(manager, "POST", "/visits", {"piano_id": piano, "starts_at": start.isoformat()}, copy)


def assign(visit, tuner_id, copy=0):
    return call(DISPATCHER, "PUT", f"/visits/{visit}/tuner", {"tuner_id": tuner_id}, copy)


def move(token, visit, start, copy=0):
    return call(token, "PUT", f"/visits/{visit}/time", {"starts_at": start.isoformat()}, copy)


def contract_of(venue):
    return every_page(f"/contracts?venue_id={venue}&")[0]["id"]


def set_tunings(contract, count):
    tunings = {"ordinary_tunings": count, "concert_tunings": count}
    return call(DISPATCHER, "PUT", f"/contracts/{contract}/tunings", tunings)


def retire(piano):
    return call(DISPATCHER, "PUT", f"/pianos/{piano}/retired", {"is_retired": True})


def set_hours(tuner_id, hours):
    return call(DISPATCHER, "PUT", f"/tuners/{tuner_id}/hours", {"hours": hours})


def wait_until_serving(copy):
    for _ in range(600):
        try:
            if call(DISPATCHER, "GET", "/healthz", copy=copy)[0] == 200:
                return
        except OSError:
            pass
        time.sleep(0.1)
    raise AssertionError("the server didn't start")


@contextmanager
def serving():
    server = subprocess.Popen([os.environ["PROGRAM"]], env={**os.environ, "DISPATCHER_TOKEN": DISPATCHER})
    try:
        wait_until_serving(0)
        yield
    finally:
        server.terminate()
        server.wait()
