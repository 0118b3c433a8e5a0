#!/usr/bin/env python3
"""Takes the built server to its limits, with real sockets and files, and then kills it."""
import csv
import html
import http.client
import io
import os
import re
import subprocess
from urllib.parse import urlencode

PORT = int(os.environ["PORT"])
CHANGES = int(os.environ.get("CHANGES", 2_000))  # in the history, which has no limit
QUOTA = 1_000  # of frames on a machine, and of a technician's pending proposals
MOST = 1_000_000_000
AXES = "xyzuvw"
LONGEST_REASON = "🔧" * 500


connection = http.client.HTTPConnection("127.0.0.1", PORT, timeout=60)


def start():
    connection.close()
    settings = {**os.environ, "ADMIN_NAME": "boss", "ADMIN_PASSWORD": "boss password"}
    server = subprocess.Popen(
        [os.environ["PROGRAM"]], env=settings, stdout=subprocess.PIPE, stderr=open("log", "a")
    )
    assert server.stdout.readline().startswith(b"ready"), open("log").read()
    return server


class Person:
    def __init__(self, path, name):
        self.cookie = ""
        self.password = {"password": f"{name} password"}
        reply = self.send("POST", path, {"name": name, **self.password})
        reply.read()
        self.cookie = reply.getheader("set-cookie").split(";")[0]

    def send(self, method, path, form=None):
        headers = {"content-type": "application/x-www-form-urlencoded"}
        if self.cookie:
            headers["cookie"] = self.cookie
        connection.request(method, path, urlencode(form or {}), headers)
        return connection.getresponse()

    def get(self, path):
        reply = self.send("GET", path)
        assert reply.status == 200, (path, reply.status)
        return reply.read().decode("utf-8-sig")

    def post(self, path, form=None, status=303):
        reply = self.send("POST", path, form)
        assert reply.status == status, (path, reply.status)
        reply.read()
        return reply.getheader("location")


def swing(revision):
    """Ann's proposal that takes every axis from one end of its travel to the other."""
    value = MOST if revision % 2 == 0 else -MOST
    values = {axis: value for axis in AXES}
    return {"revision": revision, "reason": LONGEST_REASON, **values, **ann.password}


server = start()
try:
    boss, ann = Person("/login", "boss"), Person("/join", "ann")
    boss.post(re.search(r"/people/\w+/role", boss.get("/people"))[0], {"role": "technician"})

    limits = {f"{axis}_min": -MOST for axis in AXES} | {f"{axis}_max": MOST for axis in AXES}
    mill = boss.post("/machines", {"name": "🏭" * 60, **limits})
    frames = [ann.post(f"{mill}/frames", {"name": f"{i:🗜>60}"}) for i in range(QUOTA)]
    ann.post(f"{mill}/frames", {"name": "One too many"}, status=409)

    for revision in range(CHANGES):
        boss.post(ann.post(f"{frames[0]}/proposals", swing(revision)) + "/approve", boss.password)

    pending = [ann.post(f"{frames[1]}/proposals", swing(0)) for _ in range(QUOTA)]
    ann.post(f"{frames[1]}/proposals", swing(0), status=409)
    boss.post(f"{mill}/limits", {"revision": 0, **limits})

    listener = http.client.HTTPConnection("127.0.0.1", PORT, timeout=60)
    listener.request("GET", "/events", headers={"cookie": ann.cookie})
    events = listener.getresponse()
    next_event = lambda: next(line for line in events if b"changed" in line)
    next_event()
    boss.post(f"{pending[0]}/approve", boss.password)
    next_event()

    server.kill()
    server.wait()
    server = start()

    boss.post(f"{pending[1]}/approve", boss.password, status=409)
    assert ann.get(mill).count(f"{mill}/frames/") == QUOTA
    assert LONGEST_REASON in html.unescape(ann.get(pending[1]))
    assert ann.get("/proposals").count("The frame was edited after") == 50
    assert "Next page" in ann.get(f"{mill}/history")

    rows = list(csv.DictReader(io.StringIO(ann.get(f"{mill}/history.csv"))))
    assert len(rows) == (CHANGES + 1) * len(AXES)
    assert rows[len(AXES)]["move_microns"] == str(-2 * MOST)
    assert all(row["reason"] == LONGEST_REASON for row in rows)

    server.terminate()
    assert server.wait(timeout=15) == 0
finally:
    server.kill()
