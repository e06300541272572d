#!/usr/bin/env python3
"""Clears many real cases with the built program, $PROGRAM, and stops and kills it partway through."""
import os
import shutil
import signal
import subprocess
import time
from pathlib import Path

PROGRAM = os.environ["PROGRAM"]
RUN = [PROGRAM, "court", "backup", "--depth", "2", "--quiet", "2s"]
CLEAR = [*RUN, "--clear", "pending"]
KEPT = Path("backup/cases/pending")


def lines(command):
    ended = subprocess.run(command, check=True, timeout=300, capture_output=True, text=True)
    return ended.stdout.splitlines()


def contents(top):
    return {path.relative_to(top): path.read_bytes() for path in top.rglob("*") if path.is_file()}


def interrupt(sent):
    """Signals a run once it has begun to clear, and returns the names that it then reports cleared."""
    count = len(os.listdir(KEPT))
    run = subprocess.Popen(CLEAR, stdout=subprocess.PIPE, text=True)
    while run.poll() is None and len(os.listdir(KEPT)) == count:
        time.sleep(0.001)
    run.send_signal(sent)
    printed = run.communicate(timeout=60)[0].splitlines()
    return run.returncode, {line.split("\t")[1] for line in printed if line.endswith("copy cleared")}


Path("court/disposed/C").mkdir(parents=True)
names = {f"pending/OS-{number}" for number in range(1000)}
for name in names:
    Path("court", name).mkdir(parents=True)
    for file in ["index", "order"]:
        Path("court", name, file).write_text(f"{name} {file}")
lines(RUN)
copied_by = time.strftime("%Y-%m-%d %H:%M:%S")
shutil.move("court/pending", "typed")

code, cleared = interrupt(signal.SIGTERM)
assert cleared == names - {f"pending/{name}" for name in os.listdir(KEPT)}
assert code == (0 if cleared == names else 1)

interrupt(signal.SIGKILL)
for copy in KEPT.iterdir():
    assert contents(copy) == contents(Path("typed", copy.name)), copy

left = len(os.listdir(KEPT))
assert lines(CLEAR)[1] == f"0 copied, 1 unchanged, 0 left behind, {left} gone"
assert os.listdir(KEPT) == []
assert lines(RUN)[1:] == ["0 copied, 1 unchanged, 0 left behind, 0 gone"]
assert lines([PROGRAM, "backup", "now", "--restore", "."]) == ["1 restored, 0 not restored"]

lines([PROGRAM, "backup", "then", "--restore", "pending", "--at", copied_by])
assert contents(Path("then/pending")) == contents(Path("typed"))
