#!/usr/bin/env python3
"""Copies and restores a large tree with the built program, $PROGRAM, and kills it partway through."""
import os
import subprocess
import time
from pathlib import Path

from helpers import PROGRAM, contents, program, summary

RUN = ["court", "backup", "--depth", "2", "--quiet", "2s"]

for number in range(1000):
    case = Path(f"court/{2023 + number % 5}/OS-{number}")
    case.mkdir(parents=True)
    for order in range(500 if number == 999 else 4):
        (case / f"order-{order}").write_text(f"{number} {order}")
Path("court/2023/OS-0/scan").write_bytes(os.urandom(64 << 20))

run = subprocess.Popen([PROGRAM, *RUN], stdout=subprocess.DEVNULL)
while run.poll() is None and not Path("backup/cases/2024").exists():
    time.sleep(0.01)
run.kill()
run.wait()
for copy in Path("backup/cases").glob("*/*"):
    assert contents(copy) == contents("court" / copy.relative_to("backup/cases")), copy

program(*RUN, timeout=300)
assert contents(Path("backup/cases")) == contents(Path("court"))

Path("court/2024/OS-1/order-0").write_text("amended")
assert summary(*RUN, timeout=300) == "1 copied, 999 unchanged, 0 left behind, 0 gone"

# A restore that's killed leaves each case whole or absent.
RESTORE = ["backup", "--restore", "."]
run = subprocess.Popen([PROGRAM, *RESTORE, "part"], stdout=subprocess.DEVNULL)
while run.poll() is None and not Path("part/2024").exists():
    time.sleep(0.01)
run.kill()
run.wait()
for copy in Path("part").glob("20*/*"):
    assert contents(copy) == contents("court" / copy.relative_to("part")), copy

program(*RESTORE, "whole", timeout=300)
assert contents(Path("whole")) == contents(Path("court"))
