#!/usr/bin/env python3
"""Tests on a real disk that a new folder gets the ACL of the old one, and not its parent's."""
import os
import subprocess
import sys

from acl_bytes import ACCESS, DEFAULT, private_acl

with open("table", "w") as table:
    table.write("from 2026-01-01 +01:00\nuntil 2026-03-01\n")
os.makedirs("logs/2026-01-02/00")
open("logs/2026-01-02/00/a_003000_1.log", "x").close()
try:
    os.setxattr("logs", DEFAULT, private_acl(1001))
    os.setxattr("logs/2026-01-02/00", ACCESS, private_acl(1002))
except OSError as error:
    with open(os.environ["SKIP_FILE"], "w") as skip:
        skip.write(f"this disk can't keep the ACLs: {error}\n")
    sys.exit()

subprocess.run([os.environ["PROGRAM"], "table", "logs"], check=True)
assert ACCESS not in os.listxattr("logs/2026-01-01")
assert os.getxattr("logs/2026-01-01/23", ACCESS) == private_acl(1002)
