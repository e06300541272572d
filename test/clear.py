#!/usr/bin/env python3
"""Clears many real cases with the built program, $PROGRAM, and stops and kills it partway through."""
import os
import shutil
import signal
import subprocess
import time
from pathlib import Path

from helpers import PROGRAM, contents, program, summary

RUN = ["court", "backup", "--depth", "2", "--quiet", "2s"]
CLEAR = [*RUN, "--clear", "pending"]
KEPT = Path("backup/cases/pending")


def interrupt(sent):
    """Signals a run once it has begun to clear, and returns the names that it then reports cleared."""
    count = len(os.listdir(KEPT))
    run = subprocess.Popen([PROGRAM, *CLEAR], stdout=subprocess.PIPE, text=True)
    while run.poll() is None and len(os.listdir(KEPT)) == count:
        time.sleep(0.001)
    run.send_signal(sent)
    printed = run.communicate(timeout=60)[0].splitlines()
    return run.returncode, {line.split("\t")[1] for line in printed if line.endswith("copy cleared")}


Path("court/disposed/C").mkdir(parents=True)
names = {f"pending/OS-{number}" for number in range(1000)}
for name in names:
    Path("court", name).mkdir(parents=True)
    for file in ["index", "order"]:
        Path("court", name, file).write_text(f"{name} {file}")
program(*RUN, timeout=300)
copied_by = time.strftime("%Y-%m-%d %H:%M:%S")
shutil.move("court/pending", "typed")

code, cleared = interrupt(signal.SIGTERM)
assert cleared == names - {f"pending/{name}" for name in os.listdir(KEPT)}
assert code == (0 if cleared == names else 1)

interrupt(signal.SIGKILL)
for copy in KEPT.iterdir():
    assert contents(copy) == contents(Path("typed", copy.name)), copy

left = len(os.listdir(KEPT))
assert summary(*CLEAR, timeout=300) == f"0 copied, 1 unchanged, 0 left behind, {left} gone"
assert os.listdir(KEPT) == []
assert program(*RUN, timeout=300)[1:] == ["0 copied, 1 unchanged, 0 left behind, 0 gone"]
assert program("backup", "now", "--restore", ".", timeout=300) == ["1 restored, 0 not restored"]

program("backup", "then", "--restore", "pending", "--at", copied_by, timeout=300)
assert contents(Path("then/pending")) == contents(Path("typed"))
