#!/usr/bin/env python3
"""A step crashes in a replay while the disk refuses the history's writes, and then it recovers."""
import os
import resource
import signal
from pathlib import Path

from lib import case, session

FIRST = """
import os
if os.path.exists("bomb"):
    os.mkdir(f"crash{os.getpid()}")
    os.abort()
a = 1
"""


def limit_files(daemon, size):
    hard_limit = resource.getrlimit(resource.RLIMIT_FSIZE)[1]
    resource.prlimit(daemon.process.pid, resource.RLIMIT_FSIZE, (size, hard_limit))


def make_unsaved_crash(daemon):
    session("run", "-w", "a", FIRST)
    session("run", "-w", "b", "b = 2")
    Path("bomb").touch()
    limit_files(daemon, 0)
    assert "a is lost" in session("rebuild", code=3).stderr
    assert "wasn't recorded" in session("run", "pass", code=1).stderr
    limit_files(daemon, resource.getrlimit(resource.RLIMIT_FSIZE)[0])


def states_after(stop, daemon):
    """Stops the daemon by a signal, starts another, and returns what it says of each table."""
    daemon.restart(stop)
    session("history")  # This waits for the replay.
    assert len(list(Path().glob("crash*"))) == 1, "the step that crashed ran again"
    return [line.split("  ")[-1] for line in session("status").stdout.splitlines()[1:]]


CRASHED = "lost, because step 1 crashed the helper when it was replayed"
resource.setrlimit(resource.RLIMIT_CORE, (0, 0))

# A log that was a file would be refused too.
with case("a later step", log=os.devnull) as daemon:
    make_unsaved_crash(daemon)
    session("run", "-w", "c", "c = 3")
    assert states_after(signal.SIGKILL, daemon) == [CRASHED, "ready", "ready"]

with case("a stop", log=os.devnull) as daemon:
    make_unsaved_crash(daemon)
    assert states_after(signal.SIGTERM, daemon) == [CRASHED, "ready"]

with case("a retry", log=os.devnull) as daemon:
    make_unsaved_crash(daemon)
    os.remove("bomb")
    session("rebuild", "--retry")
    session("run", "-w", "c", "c = 3")
    assert states_after(signal.SIGTERM, daemon) == ["ready"] * 3
