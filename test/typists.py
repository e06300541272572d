#!/usr/bin/env python3
"""Runs the built program, $PROGRAM, while real typists save."""
import os
import subprocess
import time
from pathlib import Path

from helpers import PROGRAM, program

RUN = ["court", "backup", "--quiet", "4s", "--patience", "20s"]
CASES = ["backdated", "busy", "quiet", "settles", "stalled"]


def save(case, text):
    folder = Path("court", case)
    folder.mkdir(parents=True, exist_ok=True)
    for name in ["order", "index"]:
        (folder / name).write_text(text)
        if case == "backdated":
            os.utime(folder / name, (0, 0))


def copied(case):
    return {Path("backup/cases", case, name).read_text() for name in ["order", "index"]}


for case in CASES:
    save(case, "Mon")
program(*RUN)

for case in CASES:
    save(case, "Tue")
Path("court/quiet/decree").touch()
with open("court/stalled/order", "w"):
    run = subprocess.Popen(["timeout", "120", PROGRAM, *RUN], stdout=subprocess.PIPE, text=True)
    has_finished = False
    while run.poll() is None:
        save("busy", str(time.time()))
        save("backdated", "Tue")

        # This typist works until the quiet case has arrived, so it mustn't wait for the busy ones.
        if not has_finished:
            has_finished = Path("backup/cases/quiet/decree").exists()
            save("settles", "final" if has_finished else "draft")
        time.sleep(0.05)

report = run.stdout.read()
listed = [line.split("\t")[:3] for line in report.splitlines() if "\t" in line]
assert run.returncode == 1, report
assert listed == [
    ["postponed", "backdated", "it kept changing"],
    ["postponed", "busy", "it kept changing"],
    ["postponed", "stalled", "stalled/order is open for writing"],
], report
assert [copied(case) for case in CASES] == [{"Mon"}, {"Mon"}, {"Tue"}, {"final"}, {"Mon"}]
assert os.listdir("backup/.evening-copy/staging") == []
