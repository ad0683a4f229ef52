#!/usr/bin/env python3
"""One earlier step is taken back, with real processes and the Python helper."""
import os
from pathlib import Path
from signal import SIGKILL

from lib import case, connect, expect_shown, session, states
from old_histories import EDITION_1


def five_steps():
    session("run", "-w", "a", "a = [1, 2, 3]")
    session("run", "-r", "a", "-w", "a", "a = a[:1]")
    session("run", "-w", "b", "b = 10")
    session("run", "-r", "b", "-w", "b", "b += 1")
    session("run", "-r", "a", "--export", 'print(a, file=open("out.txt", "a"))')


def load_a():
    Path("a.txt").write_text("1")
    session("run", "-s", "a.txt", "-w", "a", 'a = open("a.txt").read()')


def expect_undone(*arguments, step, replayed):
    report = session("undo", *arguments).stderr
    assert report == f"step {step} is undone\nsteps replayed: {replayed}\n", report


def numbers():
    return [int(line.split()[0]) for line in session("history").stdout.splitlines()]


with case("a bad filter") as daemon:
    five_steps()
    expect_undone("2", step=2, replayed="1 3 4")
    assert numbers() == [1, 3, 4, 5]
    for _ in range(2):
        expect_shown("a", "[1, 2, 3]")
        expect_shown("b", "11")
        daemon.restart(SIGKILL)
    assert states() == {"a": "ready", "b": "ready"} and Path("out.txt").read_text() == "[1]\n"

with case("one after another"):
    five_steps()
    expect_undone("4", step=4, replayed="1 2 3")
    expect_undone("3", step=3, replayed="1 2")
    assert states() == {"a": "ready"}
    expect_undone(step=2, replayed="1")
    session("run", "-w", "c", "c = 1")
    assert numbers() == [1, 5, 6]

with case("refusals") as daemon:
    five_steps()
    helper = daemon.helper_pid()
    for arguments in ["5", "5 --force"]:
        assert "wrote no table" in session("undo", *arguments.split(), code=1).stderr
    assert "no step 9" in session("undo", "9", code=1).stderr
    for arguments in ["0", "two", "2 4"]:
        session("undo", *arguments.split(), code=2)
    ask = connect()
    for step in [0, -1, 2.5, "2", [2]]:
        assert ask({"command": "undo", "step": step})["outcome"] == "refused", step
    assert daemon.helper_pid() == helper and numbers() == [1, 2, 3, 4, 5]
    session("undo", "2")
    session("undo", "2", code=1)

with case("an overwritten step"):
    for value in [1, 2, 3]:
        session("run", "-w", "x", f"x = {value}")
    session("undo", "2")
    expect_shown("x", "3")
    expect_undone(step=3, replayed="1")
    expect_shown("x", "1")

with case("a changed source"):
    load_a()
    session("run", "-w", "a", 'a = "x"')
    session("run", "-w", "k", "k = 1")
    Path("a.txt").write_text("2")
    assert "\na can't be rebuilt" in session("undo", "2", code=1).stderr
    expect_shown("a", "x")
    session("undo", "2", "--force", code=3)
    changed = f"lost, because step 1 loaded {os.getcwd()}/a.txt, which has changed"
    assert states() == {"a": changed, "k": "ready"}
    session("refresh")
    expect_shown("a", "2")

with case("a missing source"):
    load_a()
    session("run", "-w", "k", "k = 1")
    os.remove("a.txt")
    session("undo", "1")
    assert states() == {"k": "ready"}

with case("a refresh between undos") as daemon:
    session("run", "-w", "k", "k = 1")
    session("run", "-w", "m", "m = 1")
    load_a()
    session("undo", "1")
    Path("a.txt").write_text("2")
    session("refresh")
    session("undo", "2")
    daemon.restart(SIGKILL)
    assert states() == {"a": "ready"}
    expect_shown("a", "2")

with case("a full disk", log=os.devnull) as daemon:
    five_steps()
    with daemon.refusing_writes():
        assert "wasn't recorded" in session("undo", "2", code=1).stderr
        assert numbers() == [1, 2, 3, 4, 5]
    reply = connect()({"command": "undo", "step": 2})
    assert (reply["outcome"], reply["step"]) == ("done", 2), reply
    expect_shown("a", "[1, 2, 3]")

with case("a later step that read it") as daemon:
    five_steps()
    session("run", "-r", "a", "-w", "n", "n = len(a)")
    assert "\nn can't be rebuilt, because step 6" in session("undo", "2", code=1).stderr
    expect_shown("n", "1")
    session("undo", "2", "--force", code=3)
    daemon.restart(SIGKILL)
    why = "step 6 read what step 2 wrote, and can't be replayed without that step"
    assert states() == {"a": "ready", "b": "ready", "n": f"lost, because {why}"}
    session("run", "-r", "a", "-w", "n", "n = len(a)")
    session("rebuild")
    expect_shown("n", "3")

with case("an old history", EDITION_1) as daemon:
    assert "\npeople can't be rebuilt, because step 2" in session("undo", "1", code=1).stderr
    expect_undone("2", step=2, replayed="1 3 4")
    daemon.restart(SIGKILL)
    for table, contents in EDITION_1.tables.items():
        expect_shown(table, contents)
