#!/usr/bin/env python3
"""Sends SIGTERM to the built program, $PROGRAM, while it clears up after a run that broke off."""
import os
import subprocess
import time
from pathlib import Path

from helpers import PROGRAM, program

RUN = ["court", "backup", "--quiet", "2s"]
REPORT = Path("backup/report.txt")
STAGING = Path("backup/.evening-copy/staging")

Path("court/OS-1").mkdir(parents=True)
Path("court/OS-1/order").write_text("Mon")
program(*RUN)

Path("court/OS-1/order").write_text("Tue")
(STAGING / "left").mkdir()
for number in range(40_000):
    (STAGING / "left" / str(number)).touch()

# The case is held open, so the run can't finish before the signal comes.
with open("court/OS-1/order", "a"):
    run = subprocess.Popen([PROGRAM, *RUN], stdout=subprocess.PIPE, text=True)
    deadline = time.monotonic() + 60
    while "hasn't finished" not in REPORT.read_text() and time.monotonic() < deadline:
        time.sleep(0.001)
    run.terminate()
    printed = run.communicate(timeout=60)[0]

assert run.returncode == 1, printed
assert printed.splitlines()[1] == "0 copied, 0 unchanged, 1 left behind, 0 gone", printed
assert REPORT.read_text() == printed

program(*RUN)
assert Path("backup/cases/OS-1/order").read_text() == "Tue"
assert os.listdir(STAGING) == []
