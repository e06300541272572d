#!/usr/bin/env python3
"""Copies and restores files that have real ACLs with the built program, $PROGRAM.

The simulated disk can't hold an ACL.
"""
import itertools
import os
import struct
from pathlib import Path

from helpers import program, summary

RUN = ["court", "backup", "--depth", "2", "--quiet", "2s", "--patience", "6s"]
OWNER, USER, GROUP, MASK, OTHERS = 1, 2, 4, 16, 32
ANYONE = 0xFFFFFFFF


def mode(path):
    return os.lstat(path).st_mode & 0o7777


def give_acl(path, user, rights, kind="access"):
    """Does what `setfacl -m u:USER:RIGHTS` does, or with the kind "default", `setfacl -d -m`."""
    owner, group, others = (mode(path) >> shift & 7 for shift in (6, 3, 0))
    entries = [
        (OWNER, owner, ANYONE),
        (USER, rights, user),
        (GROUP, group, ANYONE),
        (MASK, group | rights, ANYONE),
        (OTHERS, others, ANYONE),
    ]
    acl = struct.pack("<I", 2) + b"".join(struct.pack("<HHI", *entry) for entry in entries)
    os.setxattr(path, f"system.posix_acl_{kind}", acl)


os.umask(0o022)
for name in ["pending/A", "pending/B", "disposed/C"]:
    Path("court", name).mkdir(parents=True)
    Path("court", name, "order").write_text(name)
program(*RUN)

os.chmod("court/pending/A/order", 0o600)
give_acl("court/pending/A/order", 1001, 6)
give_acl("court/pending/B", 1002, 0)
assert summary(*RUN) == "2 copied, 1 unchanged, 0 left behind, 0 gone"
program("backup", "out", "--restore", ".")
for top in ["backup/cases", "out"]:
    assert mode(f"{top}/pending/A/order") == 0o600, oct(mode(f"{top}/pending/A/order"))
    assert mode(f"{top}/pending/B") == 0o700
    assert mode(f"{top}/pending/B/order") == 0o644
assert summary(*RUN) == "0 copied, 3 unchanged, 0 left behind, 0 gone"


def expect_modes(*tops):
    """Each copy has its original's mode, or only the owner's part of it if that has an ACL."""
    for path in Path("court").rglob("*"):
        has_acl = "system.posix_acl_access" in os.listxattr(path, follow_symlinks=False)
        expected = mode(path) & ~0o077 if has_acl else mode(path)
        for top in tops:
            copy = top / path.relative_to("court")
            assert mode(copy) == expected, (copy, oct(mode(copy)), oct(expected))


# Every kind of thing that's copied, with every kind of attribute, and a range of modes.
SETTINGS = {
    "plain": lambda path: None,
    "tagged": lambda path: os.setxattr(path, "user.posix_acl_access", b"no ACL"),
    "granted": lambda path: give_acl(path, 1001, 6),
    "denied": lambda path: give_acl(path, 1002, 0),
    "default": lambda path: path.is_dir() and give_acl(path, 1001, 7, "default"),
}
for (label, setting), bits in itertools.product(SETTINGS.items(), [0o600, 0o640, 0o604, 0o666]):
    year = Path(f"court/{label}-{bits:o}")
    folders = [year, year / "case", year / "case/orders"]
    files = [Path(f"{year}.loose"), year / "loose", year / "case/orders/1"]
    folders[-1].mkdir(parents=True)
    (year / "case/link").symlink_to("orders/1")
    for path in files:
        path.write_text("sealed")
    for path in folders + files:
        path.chmod(bits | 0o2111 if path.is_dir() else bits)
        setting(path)
    (year / "case/orders/inherits").write_text("sealed")

# An ACL that the backup's own files inherit says nothing of who may open the originals.
for path in [Path("backup"), Path("backup/cases"), Path("backup/.evening-copy/staging")]:
    give_acl(path, 1003, 5, "default")

# This file's ACL leaves its mode as it was, so its old copy looks as if it could be shared.
give_acl("court/disposed/C/order", 1002, 0)
before_acl = program("backup", "--history", "disposed/C")[0].split("\t")[0]
program(*RUN)
program("backup", "all", "--restore", ".")
expect_modes(Path("backup/cases"), Path("all"))
program("backup", "then", "--restore", "disposed/C", "--at", before_acl)
assert mode("then/disposed/C/order") == 0o644

# A sealed file that hasn't changed is still shared, and one that's unsealed gets its mode back.
sealed = os.stat("backup/cases/pending/A/order").st_ino
Path("court/pending/A/index").write_text("one order")
os.removexattr("court/disposed/C/order", "system.posix_acl_access")
assert summary(*RUN).startswith("2 copied")
assert os.stat("backup/cases/pending/A/order").st_ino == sealed
expect_modes(Path("backup/cases"))
