#!/usr/bin/env python3
"""Takes the built server to its limits, with real sockets and files, and then kills it.

Each proposal and approval hashes a password, so slow/long_history.sh runs the largest counts of those.
"""
import csv
import html
import http.client
import io
import os
import re

from support.server import PORT, Person, start

CHANGES = int(os.environ.get("CHANGES", 101))  # in the history, which has no limit
PENDING = int(os.environ.get("PENDING", 52))  # proposals, up to QUOTA
SAVES = 1_000  # of the limits, whose record has no limit either
QUOTA = 1_000  # of frames on a machine, and of a technician's pending proposals
MOST = 1_000_000_000
AXES = "xyzuvw"
LONGEST_REASON = "🔧" * 500


def swing(revision):
    """Ann's proposal that takes every axis from one end of its travel to the other."""
    value = MOST if revision % 2 == 0 else -MOST
    values = {axis: value for axis in AXES}
    return {"revision": revision, "reason": LONGEST_REASON, **values, **ann.password}


server = start()
try:
    boss, ann = Person("/login", "boss"), Person("/join", "ann")
    boss.post(re.search(r"/people/\w+/role", boss.get("/people"))[0], {"role": "technician"})

    limits = {f"{axis}_min": -MOST for axis in AXES} | {f"{axis}_max": MOST for axis in AXES}
    mill = boss.post("/machines", {"name": "🏭" * 60, **limits})
    frames = [ann.post(f"{mill}/frames", {"name": f"{i:🗜>60}"}) for i in range(QUOTA)]
    ann.post(f"{mill}/frames", {"name": "One too many"}, status=409)

    for revision in range(CHANGES):
        boss.post(ann.post(f"{frames[0]}/proposals", swing(revision)) + "/approve", boss.password)

    pending = [ann.post(f"{frames[1]}/proposals", swing(0)) for _ in range(PENDING)]
    if PENDING == QUOTA:
        ann.post(f"{frames[1]}/proposals", swing(0), status=409)
    ann.post(f"{frames[1]}/proposals", {**swing(0), "password": "x" * 50_000}, status=403)
    boss.post(f"{pending[0]}/approve", {"password": "x" * 65_000}, status=403)

    # Every other save takes a micron off each axis, at the end where no offset is.
    end, narrower = ("max", MOST - 1) if CHANGES % 2 == 0 else ("min", 1 - MOST)
    narrowed = limits | {f"{axis}_{end}": narrower for axis in AXES}
    for revision in range(SAVES):
        boss.post(f"{mill}/limits", {"revision": revision, **(limits if revision % 2 else narrowed)})

    listener = http.client.HTTPConnection("127.0.0.1", PORT, timeout=60)
    listener.request("GET", "/events", headers={"cookie": ann.cookie})
    events = listener.getresponse()
    next_event = lambda: next(line for line in events if b"changed" in line)
    next_event()
    boss.post(f"{pending[0]}/approve", boss.password)
    next_event()

    server.kill()
    server.wait()
    server = start()

    boss.post(f"{pending[1]}/approve", boss.password, status=409)
    assert ann.get(mill).count(f"{mill}/frames/") == QUOTA
    assert LONGEST_REASON in html.unescape(ann.get(pending[1]))
    assert ann.get("/proposals").count("The frame was edited after") == 50
    assert "Next page" in ann.get(f"{mill}/history")

    entries, query = 0, "?from="
    while query:
        page = ann.get(f"{mill}/limits{query}")
        entries += page.count("<article>")
        query = "".join(re.findall(r"href='(\?from=[^']+)'", page))
    assert entries == SAVES + 1

    rows = list(csv.DictReader(io.StringIO(ann.get(f"{mill}/history.csv"))))
    assert len(rows) == (CHANGES + 1) * len(AXES)
    assert rows[len(AXES)]["move_microns"] == str(-2 * MOST)
    assert all(row["reason"] == LONGEST_REASON for row in rows)

    server.terminate()
    assert server.wait(timeout=15) == 0
finally:
    server.kill()
