#!/usr/bin/env python3
"""Tests on a real disk that a runner who owns a shared tree, but isn't in its group, doesn't shut
that group out. Root without its capabilities plays that runner."""
import os
import shutil
import stat
import subprocess
import sys

GROUP = 2001
BARE = ["setpriv", "--bounding-set=-all", "--inh-caps=-all"]
LOGS = ["2026-10-25/00/b_003000_1.log", "2026-10-25/02/b_023000_2.log"]
OLD = ["", "2026-10-25", "2026-10-25/00", "2026-10-25/02"]
NEW = ["2026-10-24", "2026-10-24/22", "ambiguous", "ambiguous/2026-10-25", "ambiguous/2026-10-25/02"]


def make_tree(mode):
    shutil.rmtree("logs", ignore_errors=True)
    for folder in OLD:
        os.mkdir(f"logs/{folder}")
        os.chown(f"logs/{folder}", -1, GROUP)
        os.chmod(f"logs/{folder}", mode)
    for log in LOGS:
        open(f"logs/{log}", "x").close()


def access(folder):
    found = os.stat(f"logs/{folder}")
    return f"{found.st_uid}:{found.st_gid} {stat.S_IMODE(found.st_mode):o}"


def refile(runner):
    command = runner + [os.environ["PROGRAM"], "table", "logs"]
    report = subprocess.run(command, capture_output=True, text=True).stdout
    assert report.endswith("1 refiled, 0 already refiled, 1 ambiguous, 0 left alone\n"), report


try:
    make_tree(0o2770)
    subprocess.run(BARE + ["true"], check=True)
except (OSError, subprocess.CalledProcessError) as error:
    with open(os.environ["SKIP_FILE"], "w") as skip:
        skip.write(f"this takes root, and setpriv: {error}\n")
    sys.exit()

with open("table", "w") as table:
    table.write("from 2026-07-01 +02:00\n2026-10-25T01:00:00Z +01:00\nuntil 2026-12-31\n")

refile(BARE)
for folder in NEW:
    assert access(folder) == "0:2001 2770", f"{folder} is {access(folder)}"
