"""What the Python scripts share. Each runs in an empty folder, and keeps its standby in s/."""
import contextlib
import json
import os
import subprocess
import time

PROGRAM = os.environ["PROGRAM"]
STREAMS = ["policies", "claims", "payments"]


def run(command, *arguments, code=0, timeout=120):
    """Runs a command that has to exit with `code`, and returns what it prints."""
    began = time.monotonic()
    result = subprocess.run([PROGRAM, command, *arguments], stdout=subprocess.PIPE, text=True, timeout=timeout)
    print(f"{command} took {time.monotonic() - began:.2f} s")
    assert result.returncode == code, result
    return result.stdout


def ship(stream, number, year=2020, needs={}, **writes):
    change = {"stream": stream, "number": number, "time": f"{year}-01-01T00:00:00Z", "needs": needs, **writes}
    with open(f"s/inbox/{stream}-{number}.json", "w") as file:
        file.write(json.dumps(change))


@contextlib.contextmanager
def busy_daemon(record):
    """Starts the program's run, and waits until it has written a record."""
    with subprocess.Popen(["timeout", "120", PROGRAM, "run", "s"], stderr=subprocess.DEVNULL) as daemon:
        try:
            while not os.path.exists(f"s/records/{record}.json"):
                assert daemon.poll() is None
                time.sleep(0.01)
            yield daemon
        finally:
            daemon.terminate()
