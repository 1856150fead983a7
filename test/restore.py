#!/usr/bin/env python3
"""Backs up the built program's database and restores it, by the commands in README.md."""
import os
import subprocess
from contextlib import contextmanager
from pathlib import Path

from client import DISPATCHER, TOMORROW
from client import add, add_piano, add_user, book, call, every_page, open_venue, wait_until_serving

README = (Path(__file__).parent.parent / "README.md").read_text()


@contextmanager
def serving():
    server = subprocess.Popen([os.environ["PROGRAM"]], env={**os.environ, "DISPATCHER_TOKEN": DISPATCHER})
    try:
        wait_until_serving(0)
        yield
    finally:
        server.terminate()
        server.wait()


def follow_readme(heading):
    commands = README.split(f"### {heading}\n")[1].split("```sh\n")[1].split("```")[0]
    return subprocess.run(["sh", "-c", commands], stdout=subprocess.DEVNULL).returncode


def psql(statement):
    command = ["psql", "-XqAt", "-c", statement, os.environ["DATABASE_URL"]]
    return subprocess.check_output(command, text=True).strip()


def restore():
    psql("drop owned by current_user")  # A script can't create a new database, so it empties its own.
    return follow_readme("Restoring")


def status_of(token):
    return call(token, "GET", "/visits")[0]


def restore_after_revoking_a_tuner():
    with serving():
        venue, _ = open_venue(tunings=1)
        manager_id, manager = add_user(name="Bo", role="manager", venue_id=venue)
        tom_id, tom = add_user(name="Tom", role="tuner")
        visit = book(manager, add_piano(venue), TOMORROW)[1]
        accounts = every_page("/accounts?")

    with serving():
        assert [status_of(tom), status_of(manager)] == [200, 200]
        assert follow_readme("Backing up") == 0
        assert call(DISPATCHER, "DELETE", f"/accounts/{tom_id}/token")[0] == 204
        assert [status_of(tom), status_of(manager)] == [401, 200]

    assert restore() == 0
    with serving():
        statuses = [status_of(tom), status_of(manager)]
        assert statuses == [401, 401], statuses
        assert every_page("/accounts?") == accounts and every_page("/visits?") == [visit]
        renewed = add(f"/accounts/{manager_id}/token")["token"]
        assert every_page("/visits?", renewed) == [visit]

    with serving():
        assert [status_of(tom), status_of(manager), status_of(renewed)] == [401, 401, 200]


restore_after_revoking_a_tuner()
