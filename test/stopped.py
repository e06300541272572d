#!/usr/bin/env python3
"""Sends SIGTERM to the built program, $PROGRAM, while it clears up after a run that broke off."""
import os
import subprocess
import time
from pathlib import Path

COMMAND = [os.environ["PROGRAM"], "court", "backup", "--quiet", "2s"]
REPORT = Path("backup/report.txt")
STAGING = Path("backup/.evening-copy/staging")

Path("court/OS-1").mkdir(parents=True)
Path("court/OS-1/order").write_text("Mon")
subprocess.run(COMMAND, check=True, timeout=120, stdout=subprocess.DEVNULL)

Path("court/OS-1/order").write_text("Tue")
(STAGING / "left").mkdir()
for number in range(40_000):
    (STAGING / "left" / str(number)).touch()

# The case is held open, so the run can't finish before the signal comes.
with open("court/OS-1/order", "a"):
    run = subprocess.Popen(COMMAND, stdout=subprocess.PIPE, text=True)
    deadline = time.monotonic() + 60
    while "hasn't finished" not in REPORT.read_text() and time.monotonic() < deadline:
        time.sleep(0.001)
    run.terminate()
    printed = run.communicate(timeout=60)[0]

assert run.returncode == 1, printed
assert printed.splitlines()[1] == "0 copied, 0 unchanged, 1 left behind, 0 gone", printed
assert REPORT.read_text() == printed

subprocess.run(COMMAND, check=True, timeout=120, stdout=subprocess.DEVNULL)
assert Path("backup/cases/OS-1/order").read_text() == "Tue"
assert os.listdir(STAGING) == []
