#!/usr/bin/env python3
"""Promotes a standby while the built program's run is working through a long backlog.

The backlog has 50,000 changes, or as many as the first argument says.
"""
import json
import os
import subprocess
import sys
import time

PROGRAM = os.environ["PROGRAM"]
COUNT = int(sys.argv[1]) if len(sys.argv) > 1 else 50_000

subprocess.run([PROGRAM, "init", "s"], check=True)
for number in range(1, COUNT + 1):
    change = {"stream": "claims", "number": number, "time": "2020-01-01T00:00:00Z", "needs": {}, "put": {number: 1}}
    with open(f"s/inbox/claims-{number}.json", "w") as file:
        json.dump(change, file)

with subprocess.Popen(["timeout", "120", PROGRAM, "run", "s"], stderr=subprocess.DEVNULL) as daemon:
    try:
        while not os.path.exists("s/records/claims/1.json"):
            assert daemon.poll() is None
            time.sleep(0.01)
        printed = subprocess.check_output([PROGRAM, "promote", "s"], text=True, timeout=120)
        records = set(os.listdir("s/records/claims"))
        assert daemon.wait() == 0
    finally:
        daemon.terminate()

_, positions, *unapplied = printed.splitlines()
reached = int(positions.split()[2].removeprefix("claims-"))
assert reached < COUNT / 2, f"promote didn't get its turn until claims-{reached}"
assert [line.split(":")[0] for line in unapplied] == [f"claims-{number}" for number in range(reached + 1, COUNT + 1)]
assert records == set(os.listdir("s/records/claims")) == {f"{number}.json" for number in range(1, reached + 1)}
