#!/usr/bin/env python3
"""Tests on a real disk that a runner who owns a shared tree, but isn't in its group, doesn't shut
that group out. Root without its capabilities plays that runner."""
import itertools
import os
import shutil
import stat
import subprocess
import sys

from acl_bytes import ACCESS, DEFAULT, open_acl

GROUP = 2001
BARE = ["setpriv", "--bounding-set=-all", "--inh-caps=-all"]
LOGS = ["2026-10-25/00/b_003000_1.log", "2026-10-25/02/b_023000_2.log"]
OLD = ["", "2026-10-25", "2026-10-25/00", "2026-10-25/02"]
NEW = ["2026-10-24", "2026-10-24/22", "ambiguous", "ambiguous/2026-10-25", "ambiguous/2026-10-25/02"]


def make_tree(mode, default_acl=None):
    shutil.rmtree("logs", ignore_errors=True)
    for folder in OLD:
        os.mkdir(f"logs/{folder}")
        os.chown(f"logs/{folder}", -1, GROUP)
        os.chmod(f"logs/{folder}", mode)
        if default_acl:
            os.setxattr(f"logs/{folder}", DEFAULT, default_acl)
    for log in LOGS:
        open(f"logs/{log}", "x").close()


def access(folder):
    path = f"logs/{folder}"
    found = os.stat(path)
    acl = os.getxattr(path, ACCESS) if ACCESS in os.listxattr(path) else None
    return f"{found.st_uid}:{found.st_gid} {stat.S_IMODE(found.st_mode):o}", acl


def refile(runner, umask=0o022):
    command = runner + [os.environ["PROGRAM"], "table", "logs"]
    report = subprocess.run(command, capture_output=True, text=True, umask=umask).stdout
    assert report.endswith("1 refiled, 0 already refiled, 1 ambiguous, 0 left alone\n"), report


try:
    make_tree(0o2770, open_acl(1001))
    subprocess.run(BARE + ["true"], check=True)
except (OSError, subprocess.CalledProcessError) as error:
    with open(os.environ["SKIP_FILE"], "w") as skip:
        skip.write(f"this takes root, setpriv and ACLs: {error}\n")
    sys.exit()

with open("table", "w") as table:
    table.write("from 2026-07-01 +02:00\n2026-10-25T01:00:00Z +01:00\nuntil 2026-12-31\n")

# Each of these trees is one that the runner's own mkdir could add to.
for case in itertools.product(
    [BARE, []],
    [0o2770, 0o2750, 0o2775, 0o2777, 0o2700, 0o2707, 0o3770],
    [0o000, 0o022, 0o077],
    [None, open_acl(1001)],
):
    runner, mode, umask, default_acl = case
    make_tree(mode, default_acl)
    wanted = access("2026-10-25")
    refile(runner, umask)
    for folder in NEW:
        assert access(folder) == wanted, f"{folder} is {access(folder)}, and not {wanted}: {case}"

# With no setgid bit to inherit, this runner has no way to give the group.
make_tree(0o2770)
os.chmod("logs", 0o770)
refile(BARE)
for folder in NEW:
    assert access(folder) == (f"0:{os.getegid()} 700", None), f"{folder} is {access(folder)}"

# Keeping the bit lets in nobody whom the old folder's ACL didn't.
for own_acl in [open_acl(1002), None]:
    make_tree(0o2770, open_acl(1001))
    if own_acl:
        os.setxattr("logs/2026-10-25/00", ACCESS, own_acl)
    else:
        os.removexattr("logs/2026-10-25/00", ACCESS)
    refile(BARE)
    owners, acl = access("2026-10-24/22")
    assert owners.startswith("0:2001 ") and acl == own_acl, (owners, acl)
