#!/usr/bin/env python3
"""Runs the built program, $PROGRAM, while twelve sleeping machines each hold a lease on a file."""
import fcntl
import os
import signal
import subprocess
import sys
import tempfile
import time
from pathlib import Path

sys.path.append(str(Path(__file__).resolve().parent.parent / "test"))
from helpers import PROGRAM

COMMAND = [PROGRAM, "court", "backup", "--quiet", "2s", "--patience", "6s", "--limit", "200s"]
LEASED = sorted(f"A{number}" for number in range(12))

with tempfile.TemporaryDirectory() as folder:
    os.chdir(folder)
    for case in LEASED + ["Z"]:
        Path("court", case).mkdir(parents=True)
        Path("court", case, "order").write_text("Tue")

    # Nobody answers when Linux asks for a lease back, so an open waits 45s for it to be broken.
    signal.signal(signal.SIGIO, signal.SIG_IGN)
    orders = [open(f"court/{case}/order", "a") for case in LEASED]
    for order in orders:
        fcntl.fcntl(order, fcntl.F_SETLEASE, fcntl.F_WRLCK)

    started = time.monotonic()
    run = subprocess.Popen(COMMAND, stdout=subprocess.PIPE, text=True)
    while run.poll() is None and not Path("backup/cases/Z/order").exists():
        time.sleep(0.1)
    waited = time.monotonic() - started
    report = run.communicate(timeout=240)[0]

    assert waited < 20, f"Z took {waited:.0f}s"
    assert run.returncode == 1, report
    assert report.splitlines()[1:] == ["1 copied, 0 unchanged, 12 left behind, 0 gone"] + [
        f"postponed\t{case}\t{case}/order is open for writing\tno copy" for case in LEASED
    ], report
