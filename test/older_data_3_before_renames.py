#!/usr/bin/env python3
"""Starts the built server on data from when proposals didn't hold their frames' names.

The zip file also has the history's table and the CSV, as that build gave them. One approved proposal
set both "G54 vice" and G55, and Ann has another pending for each.
"""
import re

from support.older_data import as_it_was, unpack
from support.server import Server, sign_in_boss

unpack("older_data_3_before_renames")
old_csv, old_table = as_it_was("history.csv"), as_it_was("history.html")

with Server() as server:
    boss = sign_in_boss()
    machine = re.search(r"/machines/\w+", boss.get("/"))[0]
    vice, g55 = re.findall(rf"{machine}/frames/\w+", boss.get(machine))
    for name in ["G54 vise", "G56"]:
        boss.post(f"{vice}/name", {"name": name})

    server.kill_and_restart()

    assert "<h1>G56 on VF-2</h1>" in boss.get(vice)
    assert boss.get(f"{machine}/history.csv") == old_csv
    assert old_table in boss.get(f"{machine}/history")

    for_vice, for_g55 = re.findall(r"/proposals/\w+", boss.get("/proposals"))
    assert "<h3>G54 vice," in boss.get(for_vice)
    boss.post(f"{for_vice}/approve", boss.password, status=409)
    boss.post(f"{for_g55}/approve", boss.password)

    boss.post(f"{g55}/name", {"name": "G57"})
    [added] = boss.get(f"{machine}/history.csv").removeprefix(old_csv).splitlines()
    assert '"G55","2","X","-200000","-100000"' in added
