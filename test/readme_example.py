#!/usr/bin/env python3
"""Runs the example in README.md on the built server, and compares its CSV with the one that's shown."""
import os
import re
import shutil
import subprocess
import sys
from pathlib import Path

from support.server import PORT, Server

if not shutil.which("curl"):
    Path(os.environ["SKIP_FILE"]).write_text("curl isn't installed.")
    sys.exit()

readme = (Path(__file__).parent.parent / "README.md").read_text()
starting, commands, shown = re.findall(r"```\w+\n(.*?)```", readme, re.DOTALL)


def without_times(text):
    return re.sub(r"\d{4}-\d\d-\d\dT[\d:.]+Z", "TIME", text).splitlines()


with Server(admin_password=re.search(r"ADMIN_PASSWORD=(\S+)", starting)[1]):
    printed = subprocess.check_output(
        ["sh", "-ec", commands.replace(":8080", f":{PORT}")],
        env={**os.environ, "TMPDIR": os.getcwd()},
        encoding="utf-8",
    )
    assert without_times(printed.split("\ufeff")[1]) == without_times(shown), printed
