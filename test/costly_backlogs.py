#!/usr/bin/env python3
"""Measures the built program's memory and time on backlogs that could be costly.

They have a tenth of the sizes in README.md, or as many tenths as the first argument says.
"""
import collections
import itertools
import json
import os
import shutil
import subprocess
import sys
import time

PROGRAM = os.environ["PROGRAM"]
TENTHS = int(sys.argv[1]) if len(sys.argv) > 1 else 1
STREAMS = ["policies", "claims", "payments"]

Result = collections.namedtuple("Result", "lines megabytes seconds")


def start(*arguments):
    command = ["timeout", "600", PROGRAM, *arguments]
    return subprocess.Popen(command, stdout=subprocess.PIPE, stderr=subprocess.STDOUT, text=True)


def finish(process, code=0):
    """The seconds are the processor's, since other scripts run beside this one."""
    lines = process.stdout.read().splitlines()
    _, status, usage = os.wait4(process.pid, 0)
    process.returncode = os.waitstatus_to_exitcode(status)
    assert process.returncode == code, (process.returncode, lines)
    result = Result(lines, usage.ru_maxrss // 1000, usage.ru_utime + usage.ru_stime)
    print(*process.args[3:], f"took {result.seconds:.2f} s and {result.megabytes} MB")
    return result


def run(*arguments, code=0):
    return finish(start(*arguments), code)


def new_standby():
    shutil.rmtree("s", ignore_errors=True)
    run("init", "s")


def ship(stream, number, year=2020, needs={}, **writes):
    change = {"stream": stream, "number": number, "time": f"{year}-01-01T00:00:00Z", "needs": needs, **writes}
    with open(f"s/inbox/{stream}-{number}.json", "w") as file:
        file.write(json.dumps(change))


def check_held_backlog():
    """A backlog that waits for one mistake takes little memory, even if its last change is needed."""
    count = 300 * TENTHS
    new_standby()
    put = {f"P-{key}": "x" * 1000 for key in range(1000)}
    for number in range(1, count + 1):
        ship("policies", number, needs={"claims": 1}, put=put)
    ship("payments", 1, needs={"policies": count}, put={"Y-1": 1})

    for why in ["missing", "held by a stop order"]:
        result = run("apply", "s")
        assert result.lines == ["applied policies-0 claims-0 payments-0"] + [
            f"{stream}: waiting for claims-1, which is {why}" for stream in STREAMS
        ]
        assert result.megabytes < 200, result
        run("stop", "s", "--before", "claims-1")
        ship("claims", 1, delete=["C-1"])

    with start("run", "s") as daemon:
        try:
            assert daemon.stdout.readline() == "applied policies-0 claims-0 payments-0\n"
            run("promote", "s")
            assert finish(daemon).megabytes < 200
        finally:
            daemon.terminate()


def check_every_held_backlog():
    """Whichever stream has a backlog, and whatever holds it, memory never has half of it at once."""
    count = 100
    for long, held, needy in itertools.permutations(STREAMS):
        new_standby()
        for number in range(1, count + 1):
            ship(long, number, needs={held: 1}, put={"K": "x" * 1_000_000})
        ship(needy, 1, needs={long: count})

        def check(line, code=0):
            result = run("apply", "s", code=code)
            assert any(line in printed for printed in result.lines) and result.megabytes < count / 2, result

        waiting = f"{needy}: waiting for {held}-1, which is"
        check(f"{waiting} missing")
        ship(held, 1, unknown=1)
        check(f"{waiting} damaged", code=3)
        ship(held, 1, year=2999)
        check(f"{waiting} not due")
        ship(held, 1, delete=["K"])
        run("limit", "s", "--deletes", "0")
        check(f"{waiting} over the deletion limit", code=4)
        run("stop", "s", "--before", f"{held}-1")
        run("approve", "s", f"{held}-1")
        check(f"{waiting} held by a stop order")
        run("resume", "s")
        check(f"{needy}: waiting for {needy}-2, which is missing")


check_every_held_backlog()
check_held_backlog()
