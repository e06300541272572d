#!/usr/bin/env python3
"""Runs the built program, $PROGRAM, while strace makes each listing of one year hang."""
import os
import subprocess
import sys
import tempfile
from pathlib import Path

sys.path.append(str(Path(__file__).resolve().parent.parent / "test"))
from helpers import PROGRAM

COMMAND = [PROGRAM, "court", "backup", "--depth", "2", "--quiet", "2s", "--limit", "200s"]
CASES = [f"2026/OS-{number}" for number in range(5)] + ["2027/OS-1"]

with tempfile.TemporaryDirectory() as folder:
    os.chdir(folder)
    for case in CASES:
        Path("court", case).mkdir(parents=True)
        Path("court", case, "order").write_text("Mon")
    subprocess.run(COMMAND, check=True, stdout=subprocess.DEVNULL)

    Path("court/2027/OS-1/order").write_text("Tue")
    hang = ["strace", "-f", "-o", os.devnull, "-P", Path("court/2026").resolve()]
    hang += ["-e", "inject=getdents64:delay_enter=230s"]
    run = subprocess.run(hang + COMMAND, timeout=600, capture_output=True, text=True)

    assert Path("backup/cases/2027/OS-1/order").read_text() == "Tue", run
    listed = [line.split("\t")[:2] for line in run.stdout.splitlines()[2:]]
    assert listed == [["failed", name] for name in ["2026"] + CASES[:5]], run
