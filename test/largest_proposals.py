#!/usr/bin/env python3
"""Takes the built server through proposals of 50 frames, with the longest names, values and reasons.

Each proposal and approval hashes a password, so slow/long_history.sh runs the largest counts of those.
"""
import csv
import io
import os
import re

from support.largest_machine import (
    AXES, FRAME_NAMES, LONGEST_REASON, MOST, PENDING, add_largest_machine,
)
from support.server import Server, boss_and_ann

CHANGES = int(os.environ.get("WIDE_CHANGES", 11))  # in the history, which has no limit
FRAMES = 50


def swing(revision):
    """Ann's proposal that takes every axis of every frame from one end of its travel to the other."""
    form = {"frame": ids[:FRAMES], "revision": [revision] * FRAMES, "reason": LONGEST_REASON}
    if revision % 2 == 0:
        return form | {axis: [MOST] * FRAMES for axis in AXES} | ann.password
    return form | {f"move_{axis}": -2 * MOST for axis in AXES} | ann.password


with Server() as server:
    boss, ann = boss_and_ann()
    mill, frames = add_largest_machine(boss, ann)
    ids = [frame.rsplit("/", 1)[1] for frame in frames]

    assert ann.get(f"{mill}/propose").count("type='checkbox'") == len(frames)
    chosen = "&".join(f"frame={id}" for id in ids[:FRAMES])
    assert ann.get(f"{mill}/propose?{chosen}").count("type='number'") == (FRAMES + 1) * len(AXES)

    for revision in range(CHANGES):
        boss.post(ann.post(f"{mill}/proposals", swing(revision)) + "/approve", boss.password)

    ann.post(f"{mill}/proposals", swing(0), status=409)
    slips = swing(0) | {axis: [f"{MOST}.0"] * FRAMES for axis in AXES}
    refused = ann.send("POST", f"{mill}/proposals", slips)
    assert refused.status == 400 and refused.read().decode().count(f"'{MOST}.0'") == FRAMES * len(AXES)

    pending = [ann.post(f"{mill}/proposals", swing(CHANGES)) for _ in range(PENDING)]
    assert ann.count_on_all_pages("/proposals", "<section>") == PENDING * FRAMES
    assert ann.get(frames[0]).count("A change to 50 frames") == 20

    # The last frame spoils them all, so the first one's page has to look through every one.
    last = FRAMES - 1
    own_form = {"revision": CHANGES, "reason": "Worn", "x": 0, **boss.password}
    ann.post(boss.post(f"{frames[last]}/proposals", own_form) + "/approve", ann.password)

    server.kill_and_restart()

    assert "A change to" not in ann.get(frames[0])
    refused = boss.send("POST", f"{pending[0]}/approve", boss.password)
    assert refused.status == 409 and f"{FRAME_NAMES[last]}: The frame has" in refused.read().decode()
    assert ann.get(pending[0]).count("The frame was edited after") == 1
    assert ann.count_on_all_pages(f"{mill}/history", "<th><a ") == CHANGES * FRAMES + 1

    # Every frame is renamed, which turns the table over and leaves the file as it was.
    for i, frame in enumerate(reversed(frames)):
        boss.post(f"{frame}/name", {"name": f"{i:03}".rjust(60, "🔩")})
    assert re.findall(rf"{mill}/frames/\w+", ann.get(mill)) == frames[::-1]
    boss.post(f"{frames[0]}/name", {"name": FRAME_NAMES[last]}, status=409)
    assert ann.count_on_all_pages("/proposals", "now called") == PENDING * FRAMES

    file = io.TextIOWrapper(ann.send("GET", f"{mill}/history.csv"), "utf-8-sig", newline="")
    rows = csv.DictReader(file)
    for revision in range(1, CHANGES + 1):
        for name in FRAME_NAMES[:FRAMES]:
            for axis in AXES.upper():
                row = next(rows)
                assert (row["frame"], row["revision"], row["axis"]) == (name, str(revision), axis)
                assert row["new_microns"] == str(MOST if revision % 2 else -MOST)
    assert [row["reason"] for row in rows] == ["Worn"]

    server.stop_cleanly()
