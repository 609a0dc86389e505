#!/usr/bin/env python3
"""Tests on a real disk that a new folder gets the ACL of the old one, and not its parent's."""
import os
import struct
import subprocess
import sys

ACCESS, DEFAULT = "system.posix_acl_access", "system.posix_acl_default"
OWNER, USER, GROUP, MASK, OTHER, NO_ID = 1, 2, 4, 16, 32, 2**32 - 1


def acl_for(user):
    entries = [(OWNER, 7, NO_ID), (USER, 5, user), (GROUP, 0, NO_ID)]
    entries += [(MASK, 5, NO_ID), (OTHER, 0, NO_ID)]
    return struct.pack("<I", 2) + b"".join(struct.pack("<HHI", *entry) for entry in entries)


with open("table", "w") as table:
    table.write("from 2026-01-01 +01:00\nuntil 2026-03-01\n")
os.makedirs("logs/2026-01-02/00")
open("logs/2026-01-02/00/a_003000_1.log", "x").close()
try:
    os.setxattr("logs", DEFAULT, acl_for(1001))
    os.setxattr("logs/2026-01-02/00", ACCESS, acl_for(1002))
except OSError as error:
    with open(os.environ["SKIP_FILE"], "w") as skip:
        skip.write(f"this disk can't keep the ACLs: {error}\n")
    sys.exit()

subprocess.run([os.environ["PROGRAM"], "table", "logs"], check=True)
assert ACCESS not in os.listxattr("logs/2026-01-01")
assert os.getxattr("logs/2026-01-01/23", ACCESS) == acl_for(1002)
