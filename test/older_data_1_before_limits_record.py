#!/usr/bin/env python3
"""Starts the built server on data from before approvals took a password or limits were recorded.

In that data, VF-2's limits have been saved once, to X -762000 to 0 and Z -508000 to 0. Its frame G54
is at revision 1, and Ann has proposed Z -312455.
"""
import re

from support.older_data import unpack
from support.server import Server, sign_in_boss

unpack("older_data_1_before_limits_record", into="data")

with Server():
    boss = sign_in_boss()
    machine = re.search(r"/machines/\w+", boss.get("/"))[0]
    assert "<article>" not in boss.get(f"{machine}/limits")

    proposal = re.search(r"/proposals/\w+", boss.get("/proposals"))[0]
    boss.post(f"{proposal}/approve", status=403)
    boss.post(f"{proposal}/approve", boss.password)
    assert ">-312455<" in boss.get(machine)

    limits = {"x_min": -762000, "x_max": 0, "z_min": -500000, "z_max": 0}
    boss.post(f"{machine}/limits", {"revision": 1, **limits})
    [entry] = boss.get(f"{machine}/limits").split("<article>")[1:]
    assert "Changed by <strong>boss</strong>" in entry
    assert re.findall(r">([^<]+)</t[hd]>", entry.split("<tbody>")[1]) == [
        "Z", "-508000", "0", "-500000", "0"
    ]
