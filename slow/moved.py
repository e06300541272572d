#!/usr/bin/env python3
"""Kills the built program, $PROGRAM, on each side of an exchange, and moves COPY with a real cp -a."""
import os
import subprocess
import sys
import tempfile
import time
from pathlib import Path

sys.path.append(str(Path(__file__).resolve().parent.parent / "test"))
from helpers import PROGRAM, program

OPTIONS = ["--depth", "2", "--quiet", "2s", "--patience", "6s"]


def restored(*options):
    out = Path(f"out-{len(os.listdir())}")
    program("b2", out, "--restore", "pending/A", *options)
    return (out / "pending/A/order").read_text()


# The year's folder is first named in the exchange, and is synced just after it.
for call, in_place, states in [("renameat2", "old", 2), ("fsync", "new and longer", 3)]:
    with tempfile.TemporaryDirectory() as folder:
        os.chdir(folder)
        order = Path("court/pending/A/order")
        order.parent.mkdir(parents=True)
        order.write_text("old")
        program("court", "backup", *OPTIONS)
        then = time.strftime("%Y-%m-%d %H:%M:%S")
        time.sleep(2)
        order.write_text("new and longer")

        kill = ["strace", "-f", "-o", os.devnull, "-P", Path("backup/cases/pending").resolve()]
        kill += ["-e", f"inject={call}:signal=KILL"]
        run = subprocess.run([*kill, PROGRAM, "court", "backup", *OPTIONS], timeout=60)
        assert run.returncode != 0 and Path("backup/cases/pending/A/order").read_text() == in_place

        subprocess.run(["cp", "-a", "backup", "b2"], check=True)
        assert restored("--at", then) == "old"
        program("court", "b2", *OPTIONS)
        assert restored("--at", then) == "old" and restored() == "new and longer"
        history = program("b2", "--history", "pending/A")
        assert sum(not line.startswith("\t") for line in history) == states, history
