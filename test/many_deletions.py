#!/usr/bin/env python3
"""Has the built program hold a burst of single deletions that spans many commits, and one huge change.

The burst has 20,000 changes, or as many as the first argument says.
"""
import os
import sys

from helpers import run, ship

COUNT = int(sys.argv[1]) if len(sys.argv) > 1 else 20_000
LIMIT = COUNT // 2

run("init", "s")
run("limit", "s", "--deletes", str(LIMIT))
for number in range(1, COUNT + 1):
    ship("claims", number, delete=[f"C-{number}"])

assert run("status", "s", code=4).count("over the deletion limit") == COUNT - LIMIT
assert f"waiting for claims-{LIMIT + 1}, which is over the deletion limit" in run("apply", "s", code=4)
run("prune", "s")
assert run("approve", "s", f"claims-{COUNT}") == f"approved through claims-{COUNT}, deletes {COUNT - LIMIT}\n"
assert run("status", "s").count("(approved), ready") == COUNT - LIMIT
assert run("apply", "s").startswith(f"applied policies-0 claims-{COUNT} ")

# The state doesn't grow with the list that's approved, so a stop order is as quick as before.
ship("policies", 1, delete=[f"P-{number}" for number in range(10 * COUNT)])
assert "waiting for policies-1, which is over the deletion limit" in run("apply", "s", code=4)
size = os.path.getsize("s/state.json")
assert run("approve", "s", "policies-1") == f"approved through policies-1, deletes {10 * COUNT}\n"
assert os.path.getsize("s/state.json") < size + 100
run("stop", "s")
