#!/usr/bin/env python3
"""Has the built program find deletions in a long backlog, alone and beside a busy run.

The backlog has 20,000 changes, or as many as the first argument says.
"""
import os
import sys

from helpers import busy_daemon, run, ship

COUNT = int(sys.argv[1]) if len(sys.argv) > 1 else 20_000


def stop(records):
    printed = run("stop", "s", *(f"--deleting={record}" for record in records))
    return [line.removeprefix("stop before ") for line in printed.splitlines()[2:]]


def files():
    paths = (f"{folder}/{name}" for folder, _, names in os.walk("s") for name in names)
    return {path: os.stat(path).st_ctime_ns for path in paths if path != "s/state.json"}


run("init", "s")
ship("claims", 1, put={"C-0": 0})
run("apply", "s")
for number in range(2, COUNT + 1):
    ship("claims", number, put={"C-1": number}, delete=[f"C-{number}"])
ship("claims", COUNT + 1, year=2999, delete=["C-0"])

# Neither a pipe nor a huge file holds up the search, but the order goes before them.
os.mkfifo("s/inbox/policies-1.json")
with open("s/inbox/policies-2.json", "w") as huge:
    huge.truncate(1 << 40)
ship("policies", 3, delete=[f"P-{number}" for number in range(10 * COUNT)])

# Many records are found in one pass, which leaves every file but the state as it was.
before = files()
numbers = range(COUNT, 1, -1)[:50_000]
assert stop([f"claims/C-{number}" for number in numbers]) == [f"claims-{number}" for number in numbers]
run("resume", "s")
assert stop([f"policies/P-{10 * COUNT - 1}"]) == ["policies-1"]
assert files() == before

with busy_daemon("claims/C-1"):
    assert stop(["claims/C-0"]) == ["policies-1", f"claims-{COUNT + 1}"]
