#!/usr/bin/env python3
"""Keeps, lists and restores states of real files with the built program, $PROGRAM."""
import os
import subprocess
import time
from pathlib import Path

from helpers import program, summary

RUN = ["court", "backup", "--quiet", "2s", "--patience", "6s"]


def details(top):
    found = {}
    for path in [top, *top.rglob("*")]:
        stat = path.lstat()
        holds = os.readlink(path) if path.is_symlink() else path.is_file() and path.read_bytes()
        found[path.relative_to(top)] = (holds, stat.st_mode, stat.st_uid, stat.st_mtime_ns)
    return found


def dates(name):
    lines = program("backup", "--history", name)
    return [line.split("\t")[0] for line in lines if not line.startswith("\t")]


case, scan = Path("court/A"), Path("court/A/scan")
odd = Path(os.fsdecode(b"court/OS\n\xff"))
case.mkdir(parents=True)
scan.write_bytes(os.urandom(50_000_000))
(case / "related").symlink_to("/nowhere")
typed = []
for draft in range(4):
    (case / "index").write_text(f"draft {draft}")
    odd.write_text("a loose file")
    os.utime(odd, (5, 5))
    program(*RUN)
    typed.append(details(case))

assert int(subprocess.check_output(["du", "-s", "-B1", "backup"]).split()[0]) < 60_000_000
assert len(dates(odd.name)) == 4

was = scan.stat()
with open(scan, "r+b") as file:
    first = file.read(1)[0]
    file.seek(0)
    file.write(bytes([first ^ 1]))
os.utime(scan, ns=(was.st_atime_ns, was.st_mtime_ns))
program(*RUN)
typed.append(details(case))

history = program("backup", "--history", "A")
assert history[1] == "\tchanged\tA/scan" and history[2].endswith("\tearlier"), history
assert len(dates("A")) == 5
for number, date in enumerate(reversed(dates("A"))):
    out = Path(f"out-{number}")
    assert program("backup", out, "--restore", "A", "--at", date) == ["1 restored, 0 not restored"]
    assert details(out / "A") == typed[number] and os.listdir(out) == ["A"]
    assert out.stat().st_mode & 0o777 == 0o700 and (out / "A/scan").stat().st_nlink == 1

# A link doesn't get a restore into COPY, or into a folder that's there already.
Path("inside").symlink_to("backup/cases")
Path("dangling").symlink_to("elsewhere")
for to in ["inside/x", "dangling", "out-0", "no/parent"]:
    program("backup", to, "--restore", "A", code=2)
assert not any(map(os.path.exists, ["backup/cases/x", "elsewhere", "no"]))

# Removing the states that share a file doesn't make its current copy look edited.
time.sleep(1)
assert summary(*RUN, "--keep", "1s") == "0 copied, 2 unchanged, 0 left behind, 0 gone"
assert len(dates("A")) == 1 and len(dates(odd.name)) == 1
assert program("backup", "all", "--restore", ".") == ["2 restored, 0 not restored"]
assert details(Path("all/A")) == typed[-1] and details("all" / Path(odd.name)) == details(odd)
