#!/usr/bin/env python3
"""Promotes a standby while the built program's run is working through a long backlog.

The backlog has 50,000 changes, or as many as the first argument says.
"""
import os
import sys

from helpers import busy_daemon, run, ship

COUNT = int(sys.argv[1]) if len(sys.argv) > 1 else 50_000

run("init", "s")
for number in range(1, COUNT + 1):
    ship("claims", number, put={number: 1})

with busy_daemon("claims/1") as daemon:
    printed = run("promote", "s")
    records = set(os.listdir("s/records/claims"))
    assert daemon.wait() == 0

_, positions, *unapplied = printed.splitlines()
reached = int(positions.split()[2].removeprefix("claims-"))
assert reached < COUNT / 2, f"promote didn't get its turn until claims-{reached}"
assert [line.split(":")[0] for line in unapplied] == [f"claims-{number}" for number in range(reached + 1, COUNT + 1)]
assert records == set(os.listdir("s/records/claims")) == {f"{number}.json" for number in range(1, reached + 1)}
