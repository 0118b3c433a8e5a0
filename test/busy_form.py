#!/usr/bin/env python3
"""Has a form refused just as its frame changes, many times over, on a built server that's busy."""
import itertools
import random
import re
import threading
import time
from concurrent.futures import ThreadPoolExecutor

from support.server import Server, boss_and_ann

RENAMES = 200
APPROVALS = 100

is_done = threading.Event()


def keep_busy(admin, frame):
    for i in itertools.takewhile(lambda _: not is_done.is_set(), itertools.count()):
        admin.post(f"{frame}/name", {"name": f"{frame[-32:]} {i % 2}"})


def revision_in(page):
    return int(re.search(r'name="revision" value="(\d+)"', page)[1])


def send_past_limits(revision):
    form = {"revision": revision, "reason": "Worn", "x": 5, **ann.password}
    reply = ann.send("POST", f"{g54}/proposals", form)
    return reply.status, reply.read().decode()


with Server():
    boss, ann = boss_and_ann()
    limits = {"x_min": -762_000, "x_max": 0}
    vf2, vf4 = (boss.post("/machines", {"name": name, **limits}) for name in ["VF-2", "VF-4"])
    g54 = ann.post(f"{vf2}/frames", {"name": "G54"})
    others = [ann.post(f"{vf4}/frames", {"name": f"P{i}"}) for i in range(4)]

    with ThreadPoolExecutor(5) as pool:
        try:
            busy = [pool.submit(keep_busy, boss, frame) for frame in others]
            delay = 0.0
            for i in range(RENAMES + APPROVALS):
                sent = revision_in(ann.get(g54))
                if i < RENAMES:
                    change = f"{g54}/name", {"name": f"G54 {i}"}
                else:
                    form = {"revision": sent, "reason": "Worn", "x": -i, **ann.password}
                    change = ann.post(f"{g54}/proposals", form) + "/approve", boss.password

                refusal = pool.submit(send_past_limits, sent)
                time.sleep(delay)
                boss.post(*change)

                status, page = refusal.result()
                is_told = "The frame changed while you were writing" in page
                expected = (409, sent + 1) if is_told else (400, sent)
                assert (status, revision_in(page)) == expected, (i, status, sent, revision_in(page))

                # Her password takes a while, so this steers the change toward the refusal's moment.
                delay = max(0, delay + random.uniform(0, 0.002) * (1 if is_told else -1))
        finally:
            is_done.set()
        for caller in busy:
            caller.result()
