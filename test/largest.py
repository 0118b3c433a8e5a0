#!/usr/bin/env python3
"""Takes the built server to its limits, with real sockets and files, and then kills it.

Each proposal and approval hashes a password, so slow/long_history.sh runs the largest counts of those.
"""
import csv
import html
import http.client
import io
import os

from support.largest_machine import (
    AXES, LIMITS, LONGEST_REASON, MOST, PENDING, QUOTA, add_largest_machine,
)
from support.server import PORT, Server, boss_and_ann

CHANGES = int(os.environ.get("CHANGES", 101))  # in the history, which has no limit
SAVES = 1_000  # of the limits, whose record has no limit either


def swing(revision):
    """Ann's proposal that takes every axis from one end of its travel to the other."""
    value = MOST if revision % 2 == 0 else -MOST
    values = {axis: value for axis in AXES}
    return {"revision": revision, "reason": LONGEST_REASON, **values, **ann.password}


with Server() as server:
    boss, ann = boss_and_ann()
    mill, frames = add_largest_machine(boss, ann)
    ann.post(f"{mill}/frames", {"name": "One too many"}, status=409)

    for revision in range(CHANGES):
        boss.post(ann.post(f"{frames[0]}/proposals", swing(revision)) + "/approve", boss.password)

    pending = [ann.post(f"{frames[1]}/proposals", swing(0)) for _ in range(PENDING)]
    if PENDING == QUOTA:
        ann.post(f"{frames[1]}/proposals", swing(0), status=409)
    ann.post(f"{frames[1]}/proposals", {**swing(0), "password": "x" * 50_000}, status=403)
    boss.post(f"{pending[0]}/approve", {"password": "x" * 65_000}, status=403)

    # Every other save takes a micron off each axis, at the end where no offset is.
    end, narrower = ("max", MOST - 1) if CHANGES % 2 == 0 else ("min", 1 - MOST)
    narrowed = LIMITS | {f"{axis}_{end}": narrower for axis in AXES}
    for revision in range(SAVES):
        boss.post(f"{mill}/limits", {"revision": revision, **(LIMITS if revision % 2 else narrowed)})

    listener = http.client.HTTPConnection("127.0.0.1", PORT, timeout=60)
    listener.request("GET", "/events", headers={"cookie": ann.cookie})
    events = listener.getresponse()
    next_event = lambda: next(line for line in events if b"changed" in line)
    next_event()
    boss.post(f"{pending[0]}/approve", boss.password)
    next_event()

    server.kill_and_restart()

    boss.post(f"{pending[1]}/approve", boss.password, status=409)
    assert ann.get(mill).count(f"{mill}/frames/") == QUOTA
    assert LONGEST_REASON in html.unescape(ann.get(pending[1]))
    assert ann.get("/proposals").count("The frame was edited after") == 50
    assert "Next page" in ann.get(f"{mill}/history")
    assert ann.count_on_all_pages(f"{mill}/limits", "<article>") == SAVES + 1

    rows = list(csv.DictReader(io.StringIO(ann.get(f"{mill}/history.csv"))))
    assert len(rows) == (CHANGES + 1) * len(AXES)
    assert rows[len(AXES)]["move_microns"] == str(-2 * MOST)
    assert all(row["reason"] == LONGEST_REASON for row in rows)

    server.stop_cleanly()
