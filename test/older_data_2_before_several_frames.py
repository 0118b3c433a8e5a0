#!/usr/bin/env python3
"""Starts the built server on data from when a proposal had only one frame.

The zip file also has the history's table and the CSV, as that build gave them. Ann has two proposals
pending for G54, which is at revision 2. The first is stale, and the second sets X to -381010.
"""
import re

from support.older_data import as_it_was, unpack
from support.server import Server, sign_in_boss

unpack("older_data_2_before_several_frames")
old_csv, old_table = as_it_was("history.csv"), as_it_was("history.html")

with Server() as server:
    boss = sign_in_boss()
    machine = re.search(r"/machines/\w+", boss.get("/"))[0]
    assert boss.get(f"{machine}/history.csv") == old_csv
    assert old_table in boss.get(f"{machine}/history")

    stale, waiting = re.findall(r"/proposals/\w+", boss.get("/proposals"))
    boss.post(f"{stale}/approve", boss.password, status=409)
    boss.post(f"{waiting}/approve", boss.password)

    # The data now has proposals that each build wrote.
    server.kill_and_restart()

    new_csv = boss.get(f"{machine}/history.csv")
    assert new_csv.startswith(old_csv)
    [added] = new_csv.removeprefix(old_csv).splitlines()
    assert '"G54","3","X","-381000","-381010","-10","ann"' in added
