#!/usr/bin/env python3
"""Copies and restores files that have real ACLs with the built program, $PROGRAM.

The simulated disk can't hold an ACL.
"""
import os
import struct
import subprocess
from pathlib import Path

OWNER, USER, GROUP, MASK, OTHERS = 1, 2, 4, 16, 32
ANYONE = 0xFFFFFFFF


def program(*arguments):
    ended = subprocess.run(
        [os.environ["PROGRAM"], *arguments], check=True, capture_output=True, text=True, timeout=120
    )
    return ended.stdout.splitlines()


def run():
    return program("court", "backup", "--depth", "2", "--quiet", "2s", "--patience", "6s")[1]


def mode(path):
    return os.lstat(path).st_mode & 0o7777


def give_acl(path, user, rights, kind="access"):
    """Does what `setfacl -m u:USER:RIGHTS` does, or with the kind "default", `setfacl -d -m`."""
    owner, group, others = (mode(path) >> shift & 7 for shift in (6, 3, 0))
    entries = [
        (OWNER, owner, ANYONE),
        (USER, rights, user),
        (GROUP, group, ANYONE),
        (MASK, group | rights, ANYONE),
        (OTHERS, others, ANYONE),
    ]
    acl = struct.pack("<I", 2) + b"".join(struct.pack("<HHI", *entry) for entry in entries)
    os.setxattr(path, f"system.posix_acl_{kind}", acl)


os.umask(0o022)
for name in ["pending/A", "pending/B", "disposed/C"]:
    Path("court", name).mkdir(parents=True)
    Path("court", name, "order").write_text(name)
run()

os.chmod("court/pending/A/order", 0o600)
give_acl("court/pending/A/order", 1001, 6)
give_acl("court/pending/B", 1002, 0)
assert run() == "2 copied, 1 unchanged, 0 left behind, 0 gone"
program("backup", "out", "--restore", ".")
for top in ["backup/cases", "out"]:
    assert mode(f"{top}/pending/A/order") == 0o600, oct(mode(f"{top}/pending/A/order"))
    assert mode(f"{top}/pending/B") == 0o700
    assert mode(f"{top}/pending/B/order") == 0o644
assert run() == "0 copied, 3 unchanged, 0 left behind, 0 gone"
