#!/usr/bin/env python3
"""Starts the built server on data from when any free name could be taken, and blanks passed for text.

On VF-2, G54 was renamed to "spare", a frame "G55" with U+2800 after it was added, and a change to G55
was approved with a reason of U+200B. The zip file also has its table, history and CSV, as that build
gave them. On VF-4, G54 and G55 swapped names. One of its frames, and a machine, are named U+2800.
"""
import re

from support.older_data import as_it_was, unpack
from support.server import Server, sign_in_boss

unpack("older_data_4_before_name_owners")


def links(page):
    return {name: path for path, name in re.findall(r"href='(/machines/\w+(?:/frames/\w+)?)'>(.*?)<", page)}


def rename(frame, name, status=303):
    boss.post(f"{frame}/name", {"name": name}, status)


with Server():
    boss = sign_in_boss()
    machines = links(boss.get("/"))
    assert list(machines) == ["VF-2", "VF-4", "\u2800"]

    vf2 = machines["VF-2"]
    assert as_it_was("offsets.html") in boss.get(vf2)
    assert as_it_was("history.html") in boss.get(f"{vf2}/history")
    assert as_it_was("history.csv") == boss.get(f"{vf2}/history.csv")

    frames = links(boss.get(vf2))
    rename(frames["G55"], "G54", 409)
    rename(frames["spare"], "G54")

    # A present name outranks the history, which gives each of these names to the other frame.
    frames = links(boss.get(machines["VF-4"]))
    assert list(frames) == ["G54", "G55", "\u2800"]
    rename(frames["G54"], "g54")
    rename(frames["G54"], "vise")
    rename(frames["G55"], "G54", 409)
    rename(frames["G54"], "G54")
