#!/usr/bin/env python3
"""A step crashes in a replay while the disk refuses the history's writes, and then it recovers."""
import os
import resource
import signal
from pathlib import Path

from lib import case, session, states

FIRST = """
import os
if os.path.exists("bomb"):
    os.mkdir(f"crash{os.getpid()}")
    os.abort()
a = 1
"""


def make_unsaved_crash(daemon):
    session("run", "-w", "a", FIRST)
    session("run", "-w", "b", "b = 2")
    Path("bomb").touch()
    with daemon.refusing_writes():
        assert "a is lost" in session("rebuild", code=3).stderr
        assert "wasn't recorded" in session("run", "pass", code=1).stderr


def expect_states(**expected):
    assert states() == expected
    assert len(list(Path().glob("crash*"))) == 1, "the step that crashed ran again"


CRASHED = "lost, because step 1 crashed the helper when it was replayed"
resource.setrlimit(resource.RLIMIT_CORE, (0, 0))

with case("a later step", log=os.devnull) as daemon:
    make_unsaved_crash(daemon)
    session("run", "-w", "c", "c = 3")
    daemon.restart(signal.SIGKILL)
    expect_states(a=CRASHED, b="ready", c="ready")

with case("a stop", log=os.devnull) as daemon:
    make_unsaved_crash(daemon)
    daemon.restart(signal.SIGTERM)
    expect_states(a=CRASHED, b="ready")

with case("a retry", log=os.devnull) as daemon:
    make_unsaved_crash(daemon)
    os.remove("bomb")
    session("rebuild", "--retry")
    session("run", "-w", "c", "c = 3")
    daemon.restart(signal.SIGTERM)
    expect_states(a="ready", b="ready", c="ready")
