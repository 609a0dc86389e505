#!/usr/bin/env python3
"""Refiles a year of logs on a real disk, killing the program along the way, and compares the result
with the true times. The number of machines may be given as an argument, and one more has a
history."""
import os
import random
import subprocess
import sys
import time
from datetime import datetime, timedelta, timezone

MACHINES = int(sys.argv[1]) if len(sys.argv) > 1 else 6
COMMAND = [os.environ["PROGRAM"], "--history", "history", "table", "logs"]
START = datetime(2026, 7, 1, tzinfo=timezone.utc)
AUTUMN = datetime(2026, 10, 25, 1, tzinfo=timezone.utc)
SPRING = datetime(2027, 3, 28, 1, tzinfo=timezone.utc)
TABLE = """from 2026-07-01 +02:00
2026-10-25T01:00:00Z +01:00
2027-03-28T01:00:00Z +02:00
until 2027-07-01
"""
REPAIRED = AUTUMN + timedelta(days=1)
WRAP = 1000


def make_tree(history):
    """Returns the path at which each file should end, by its inode. The last machine's clock is
    fixed until it's repaired, and its counter wraps."""
    rng = random.Random(1)
    expected = {}
    history.write(f"belt{MACHINES} +02:00\n")
    for machine in range(MACHINES + 1):
        has_history = machine == MACHINES
        is_fixed = machine % 3 == 0 or has_history
        now, counter = START, 0
        while now < START + timedelta(days=365):
            if has_history and is_fixed and now >= REPAIRED:
                is_fixed = False
                history.write(f"belt{machine} changing from {counter}\n")
            hours = 1 if AUTUMN <= now < SPRING and not is_fixed else 2
            shown = now + timedelta(hours=hours)
            if has_history and counter == WRAP:
                counter = 0
                history.write(f"belt{machine} restart {shown:%Y-%m-%dT%H:%M:%S}\n")
            folder = f"logs/{shown:%Y-%m-%d/%H}"
            os.makedirs(folder, exist_ok=True)
            with open(f"{folder}/belt{machine}_{shown:%H%M%S}_{counter}.log", "x") as log:
                inode = os.fstat(log.fileno()).st_ino
            name = f"belt{machine}_{now:%H%M%S}Z_{counter}_was+0{hours}00.log"
            expected[inode] = f"logs/{now:%Y-%m-%d/%H}/{name}"
            now += timedelta(seconds=rng.randint(2700, 3300))
            counter += 1
    return expected


def listing():
    paths = [f"{folder}/{name}" for folder, _, names in os.walk("logs") for name in names]
    by_inode = {os.stat(path).st_ino: path for path in paths}
    assert len(by_inode) == len(paths), "a file has two names"
    return by_inode


def kill_once_it_makes(path):
    process = subprocess.Popen(COMMAND, stdout=subprocess.DEVNULL)
    while process.poll() is None and not os.path.exists(path):
        time.sleep(0.001)
    process.kill()
    process.wait()


def refile():
    began = time.monotonic()
    report = subprocess.run(COMMAND, check=True, capture_output=True, text=True).stdout
    print(f"{time.monotonic() - began:.1f} s: {report.splitlines()[-1]}")
    return report


with open("table", "w") as table:
    table.write(TABLE)
with open("history", "w") as history:
    expected = make_tree(history)
targets = list(expected.values())
for share in (0.1, 0.4):
    kill_once_it_makes(targets[int(len(targets) * share)])
    assert listing().keys() == expected.keys(), "a file was lost"

assert refile().count("never changes its clock") == (MACHINES + 2) // 3
assert listing() == expected
assert refile().endswith(f"0 refiled, {len(expected)} already refiled, 0 ambiguous, 0 left alone\n")
assert listing() == expected
