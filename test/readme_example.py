#!/usr/bin/env python3
"""Runs README.md's first tuning against the built program, and compares the replies that it shows."""
import os
import re
import shutil
import subprocess
import sys
from pathlib import Path

from client import DISPATCHER, README, serving


def blocks(language):
    section = README.split("## A first tuning\n")[1].split("\n## ")[0]
    return re.findall(f"```{language}\n(.*?)```", section, re.DOTALL)


def without_dates_or_random_ids(replies):
    return re.sub(r"\d{4}-\d\d-\d\d(T[\d:.]+Z)?|\d{15}", "_", replies)


if not (shutil.which("curl") and shutil.which("jq")):
    Path(os.environ["SKIP_FILE"]).write_text("The example needs curl and jq.")
    sys.exit()

# The first block builds and starts the server, as `serving` does here.
with serving():
    replies = subprocess.check_output(
        ["sh", "-ec", "".join(blocks("sh")[1:])],
        env={**os.environ, "DISPATCHER_TOKEN": DISPATCHER, "no_proxy": "127.0.0.1"},
        text=True,
    )

assert without_dates_or_random_ids(replies) == without_dates_or_random_ids("".join(blocks("json"))), replies
