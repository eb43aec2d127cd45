#!/usr/bin/env python3
"""Kills the built applier again and again as it works through a large backlog.

After each kill, the exported records have to be those of the exported positions. The backlog has
30,000 changes, or as many as the first argument says.
"""
import json
import os
import random
import subprocess
import sys
import time

from helpers import PROGRAM, STREAMS, run, ship

COUNT = int(sys.argv[1]) if len(sys.argv) > 1 else 30_000
rng = random.Random(1)


def make_history():
    """Makes transactions of one to three changes, which need each other and all that came before."""
    history = {stream: [] for stream in STREAMS}
    while sum(map(len, history.values())) < COUNT:
        touched = rng.sample(STREAMS, rng.choice([1, 1, 2, 3]))
        needs = {stream: len(history[stream]) + (stream in touched) for stream in STREAMS}
        for stream in touched:
            number, key = needs[stream], f"K-{rng.randrange(500)}"
            edit = {"delete": [key]} if rng.random() < 0.2 else {"put": {key: number}}
            others = {other: needs[other] for other in STREAMS if other != stream}
            history[stream].append({"number": number, "needs": others, **edit})
    return history


def check(history):
    """Returns the positions, once it has checked them and the records."""
    first, *lines = map(json.loads, run("export", "s").splitlines())
    applied, expected = first["applied"], {}
    for stream in STREAMS:
        for change in history[stream][: applied[stream]]:
            assert all(applied[other] >= need for other, need in change["needs"].items()), change
            expected.update({(stream, key): value for key, value in change.get("put", {}).items()})
            for key in change.get("delete", []):
                expected.pop((stream, key), None)
    assert {(line["stream"], line["key"]): line["value"] for line in lines} == expected, applied
    assert sum(len(os.listdir(f"s/records/{stream}")) for stream in STREAMS) == len(expected)
    return applied


history = make_history()
run("init", "s")
for stream in STREAMS:
    for change in history[stream]:
        ship(stream, **change)

end = {stream: len(history[stream]) for stream in STREAMS}
assert run("status", "s").count(", ready\n") == sum(end.values())

reached = dict.fromkeys(STREAMS, 0)
for _ in range(12):
    with subprocess.Popen([PROGRAM, "run", "s"], stderr=subprocess.DEVNULL) as applier:
        time.sleep(rng.uniform(0.02, 0.15))
        applier.kill()
    before, reached = reached, check(history)
    assert all(reached[stream] >= before[stream] for stream in STREAMS)

run("apply", "s")
assert check(history) == end
run("prune", "s")
assert os.listdir("s/inbox") == []
