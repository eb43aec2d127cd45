#!/usr/bin/env python3
"""Measures the built program's memory and time on backlogs that could be costly.

With the argument "full" they have the sizes in README.md. Otherwise they're smaller.
"""
import collections
import itertools
import os
import shutil
import subprocess
import sys

from helpers import PROGRAM, STREAMS, run, ship

IS_FULL = sys.argv[1:] == ["full"]

Result = collections.namedtuple("Result", "lines megabytes seconds")


def start(*arguments):
    command = ["timeout", "600", PROGRAM, *arguments]
    return subprocess.Popen(command, stdout=subprocess.PIPE, stderr=subprocess.STDOUT, text=True)


def finish(process, code=0):
    """The seconds are the processor's, since other scripts run beside this one."""
    lines = process.stdout.read().splitlines()
    _, status, usage = os.wait4(process.pid, 0)
    process.returncode = os.waitstatus_to_exitcode(status)
    assert process.returncode == code, (process.returncode, lines)
    result = Result(lines, usage.ru_maxrss // 1000, usage.ru_utime + usage.ru_stime)
    print(*process.args[3:], f"took {result.seconds:.2f} s and {result.megabytes} MB")
    return result


def measure(*arguments, code=0):
    return finish(start(*arguments), code)


def new_standby():
    shutil.rmtree("s", ignore_errors=True)
    run("init", "s")


def rewind():
    """Takes the standby back to the start, with the same inbox."""
    os.remove("s/state.json")
    shutil.rmtree("s/records")
    run("init", "s")


def check_held_backlog():
    """A backlog that waits for one mistake takes little memory, even if its last change is needed."""
    count = 3000 if IS_FULL else 300
    new_standby()
    put = {f"P-{key}": "x" * 1000 for key in range(1000)}
    for number in range(1, count + 1):
        ship("policies", number, needs={"claims": 1}, put=put)
    ship("payments", 1, needs={"policies": count}, put={"Y-1": 1})

    for why in ["missing", "held by a stop order"]:
        result = measure("apply", "s")
        assert result.lines == ["applied policies-0 claims-0 payments-0"] + [
            f"{stream}: waiting for claims-1, which is {why}" for stream in STREAMS
        ]
        assert result.megabytes < 200, result
        run("stop", "s", "--before", "claims-1")
        ship("claims", 1, delete=["C-1"])

    with start("run", "s") as daemon:
        try:
            assert daemon.stdout.readline() == "applied policies-0 claims-0 payments-0\n"
            run("promote", "s")
            assert finish(daemon).megabytes < 200
        finally:
            daemon.terminate()


def check_every_held_backlog():
    """Whichever stream has a backlog, and whatever holds it, memory never has half of it at once."""
    count = 100
    for long, held, needy in itertools.permutations(STREAMS):
        new_standby()
        for number in range(1, count + 1):
            ship(long, number, needs={held: 1}, put={"K": "x" * 1_000_000})
        ship(needy, 1, needs={long: count})

        def check(line, code=0):
            result = measure("apply", "s", code=code)
            assert any(line in printed for printed in result.lines) and result.megabytes < count / 2, result

        waiting = f"{needy}: waiting for {held}-1, which is"
        check(f"{waiting} missing")
        ship(held, 1, unknown=1)
        check(f"{waiting} damaged", code=3)
        ship(held, 1, year=2999)
        check(f"{waiting} not due")
        ship(held, 1, delete=["K"])
        run("limit", "s", "--deletes", "0")
        check(f"{waiting} over the deletion limit", code=4)
        run("stop", "s", "--before", f"{held}-1")
        run("approve", "s", f"{held}-1")
        check(f"{waiting} held by a stop order")
        run("resume", "s")
        check(f"{needy}: waiting for {needy}-2, which is missing")


def check_large_held_change():
    """A mass deletion that's held doesn't slow another stream."""
    count = 100_000 if IS_FULL else 50_000
    new_standby()
    keys = [f"P-{key}" for key in range(50 * count)]
    ship("policies", 1, year=2999, delete=keys)
    apart = measure("apply", "s").seconds
    os.remove("s/inbox/policies-1.json")
    for number in range(1, count + 1):
        ship("payments", number, put={f"Y-{number % 100}": number})
    apart += measure("apply", "s").seconds

    for year, command, code, why in [
        (2020, ["stop", "s", "--before", "policies-1"], 0, "held by a stop order"),
        (2020, ["limit", "s", "--deletes", "100"], 4, "over the deletion limit"),
        (2999, ["resume", "s"], 0, "not due until 2999-01-01T01:00:00.000Z"),
    ]:
        rewind()
        ship("policies", 1, year, delete=keys)
        run(*command)
        result = measure("apply", "s", code=code)
        assert result.lines[:2] == [
            f"applied policies-0 claims-0 payments-{count}",
            f"policies: waiting for policies-1, which is {why}",
        ]
        assert result.seconds <= 3 * apart, (result.seconds, apart)


def check_approved_deletions():
    """A mass deletion that comes one key at a time isn't much slower for having been approved."""
    count = 1_000_000 if IS_FULL else 200_000
    new_standby()
    for number in range(1, count + 1):
        ship("policies", number, delete=[f"P-{number}"])
    unlimited = measure("apply", "s")

    rewind()
    run("limit", "s", "--deletes", "100")
    run("approve", "s", f"policies-{count}")
    approved = measure("apply", "s")
    assert approved.lines == unlimited.lines and approved.lines[0].startswith(f"applied policies-{count} ")
    assert approved.seconds <= 5 * unlimited.seconds, (approved.seconds, unlimited.seconds)


# A child's memory is counted from this script's own, so the checks of memory come first.
check_every_held_backlog()
check_held_backlog()
check_large_held_change()
check_approved_deletions()
