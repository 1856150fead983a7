#!/usr/bin/env python3
"""Backs up the built program's database and restores it, by the commands in README.md."""
import os
import subprocess
from pathlib import Path

from client import DISPATCHER, README, TOMORROW
from client import add, add_piano, add_user, book, call, every_page, open_venue, serving


def follow_readme(heading):
    commands = README.split(f"### {heading}\n")[1].split("```sh\n")[1].split("```")[0]
    return subprocess.run(["sh", "-c", commands], stdout=subprocess.DEVNULL).returncode


def psql(statement):
    command = ["psql", "-XqAt", "-c", statement, os.environ["DATABASE_URL"]]
    return subprocess.check_output(command, text=True).strip()


def restore():
    psql("drop owned by current_user")  # A script can't create a new database, so it empties its own.
    return follow_readme("Restoring")


def status_of(token):
    return call(token, "GET", "/visits")[0]


def restore_after_revoking_a_tuner():
    with serving():
        venue, _ = open_venue(tunings=1)
        manager_id, manager = add_user(name="Bo", role="manager", venue_id=venue)
        tom_id, tom = add_user(name="Tom", role="tuner")
        visit = book(manager, add_piano(venue), TOMORROW)[1]
        accounts = every_page("/accounts?")

    with serving():
        assert [status_of(tom), status_of(manager)] == [200, 200]
        assert follow_readme("Backing up") == 0
        assert call(DISPATCHER, "DELETE", f"/accounts/{tom_id}/token")[0] == 204
        assert [status_of(tom), status_of(manager)] == [401, 200]

    assert restore() == 0
    with serving():
        statuses = [status_of(tom), status_of(manager)]
        assert statuses == [401, 401], statuses
        assert every_page("/accounts?") == accounts and every_page("/visits?") == [visit]
        renewed = add(f"/accounts/{manager_id}/token")["token"]
        assert every_page("/visits?", renewed) == [visit]

    with serving():
        assert [status_of(tom), status_of(manager), status_of(renewed)] == [401, 401, 200]


def restore_every_kind_of_token():
    with serving():
        venue, _ = open_venue(tunings=1)
        roles = [{"role": "tuner"}, {"role": "manager", "venue_id": venue}, {"role": "dispatcher"}]
        kept, revoked, replaced = ([add_user(name="Dee", **role) for role in roles] for _ in range(3))
        assert follow_readme("Backing up") == 0
        newcomers = [add_user(name="Eve", **role) for role in roles]
        tokens = [token for _, token in kept + revoked + replaced + newcomers]
        assert all(status_of(token) == 200 for token in tokens)
        for account_id, _ in revoked:
            assert call(DISPATCHER, "DELETE", f"/accounts/{account_id}/token")[0] == 204
        tokens += [add(f"/accounts/{account_id}/token")["token"] for account_id, _ in replaced]

    assert restore() == 0
    with serving():
        # These take the newcomers' ids, which mustn't bring their tokens back.
        assert [add_user(name="Flo", **role)[0] for role in roles] == [account_id for account_id, _ in newcomers]
        statuses = [status_of(token) for token in tokens]
        assert statuses == [401] * 15, statuses


def restore_a_backup_that_was_cut_short():
    assert follow_readme("Backing up") == 0
    backup = Path("rota.dump")
    backup.write_bytes(backup.read_bytes()[:-50])
    assert restore() != 0
    assert psql("select to_regclass('account')") == ""


restore_every_kind_of_token()
restore_after_revoking_a_tuner()
restore_a_backup_that_was_cut_short()
