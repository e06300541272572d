#!/usr/bin/env python3
"""Runs the built program, $PROGRAM, into its --limit while a typist's lease blocks a worker."""
import fcntl
import signal
import subprocess
from pathlib import Path

from helpers import PROGRAM

for case in ["leased", "quiet"]:
    Path("court", case).mkdir(parents=True)
    Path("court", case, "order").write_text("Tue")

# A file server holds such a lease for a typist's machine. If that doesn't answer, an open waits.
signal.signal(signal.SIGIO, signal.SIG_IGN)
with open("court/leased/order", "a") as order:
    fcntl.fcntl(order, fcntl.F_SETLEASE, fcntl.F_WRLCK)
    command = [PROGRAM, "court", "backup", "--quiet", "2s", "--limit", "12s"]
    run = subprocess.run(command, timeout=40, capture_output=True, text=True)

assert run.returncode == 1 and run.stderr == "", run
assert run.stdout.splitlines()[1:] == [
    "1 copied, 0 unchanged, 1 left behind, 0 gone",
    "unfinished\tleased\tthe run ended first\tno copy",
], run
assert Path("backup/report.txt").read_text() == run.stdout
