#!/usr/bin/env python3
"""What the commands print and exit with at the edges: odd input, a full device, a bad start."""
import subprocess
from pathlib import Path

from lib import HELPER, PROGRAM, case, new_folder, session

with case("a step of two lines"):
    session("run", "-w", "a", "a = 1\na += 1")
    assert session("run", "-r", "a", "print(a)").stdout == "2\n"
    assert session("history").stdout == "1  -> a  a = 1\\na += 1\n2  a ->  print(a)\n"

with case("the largest step number"):
    session("run", "-w", "a", "a = 1")
    refusal = session("undo", "9223372036854775807", code=1).stderr
    assert refusal == "the history has no step 9223372036854775807\n", refusal
    session("undo", "9223372036854775808", code=2)
    assert session("history").stdout == "1  -> a  a = 1\n"

with case("output that is lost"):
    with open("/dev/full", "w") as full:
        command = [PROGRAM, "s", "run", "-w", "a", "a = 1; print(a)"]
        result = subprocess.run(command, stdout=full, stderr=subprocess.PIPE, text=True)
    assert result.returncode == 2 and "output was lost" in result.stderr, result
    assert session("status").stdout == "idle\na  step 1  ready\n"

with case("an emptied history") as daemon:
    session("run", "-w", "a", "a = 1")
    daemon.stop()
    Path("s/history.0").write_bytes(b"")
    error = session("serve", "--helper", HELPER, code=1).stderr
    assert "journal" in error and "damaged" in error, error

with new_folder("a missing helper"):
    assert "the helper can't be started" in session("serve", "--helper", "./nothing", code=1).stderr
