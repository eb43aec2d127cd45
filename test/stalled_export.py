#!/usr/bin/env python3
"""Promotes a standby while the built program's export is stuck on a full pipe."""
import contextlib
import json
import os
import subprocess

from helpers import PROGRAM, run, ship

RECORDS = {f"P-{number}": "x" * 10_000 for number in range(200)}


@contextlib.contextmanager
def started(*arguments):
    with subprocess.Popen([PROGRAM, *arguments], stdout=subprocess.PIPE, stderr=subprocess.PIPE, text=True) as process:
        try:
            yield process
        finally:
            process.kill()


run("init", "s", timeout=30)
ship("policies", 1, put=RECORDS)
run("apply", "s", timeout=30)
ship("policies", 2, delete=list(RECORDS))

with started("export", "s") as export:
    assert json.loads(export.stdout.readline()) == {"applied": {"policies": 1, "claims": 0, "payments": 0}}
    with started("apply", "s") as apply, started("run", "s") as daemon:
        assert run("promote", "s", timeout=30).splitlines()[1:] == [
            "applied policies-1 claims-0 payments-0",
            "policies-2: made 2020-01-01T00:00:00.000Z, puts 0, deletes 200, ready",
        ]
        assert export.poll() is None, "the export wasn't stalled"

        assert {line["key"]: line["value"] for line in map(json.loads, export.stdout)} == RECORDS
        assert (export.wait(30), apply.wait(30), daemon.wait(30)) == (0, 1, 0)

assert len(os.listdir("s/records/policies")) == len(RECORDS)
