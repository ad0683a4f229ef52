#!/usr/bin/env python3
"""Steps that were run from a folder which has since gone."""
import os
from pathlib import Path

from lib import case, crash, expect_shown, load_people, session


def expect_refusal(command, table, step):
    refusal = session(command, code=1).stderr
    named = f"\n{table} can't be rebuilt, because step {step} ran in {os.getcwd()}/scratch,"
    assert named in refusal and "steps replayed" not in refusal, refusal


REPLACEMENTS = {
    "nothing": lambda path: None,
    "a file": Path.touch,
    "a link to nowhere": lambda path: path.symlink_to("nowhere"),
    "a link to itself": lambda path: path.symlink_to(path),
}

for name, replace in REPLACEMENTS.items():
    with case(name) as daemon:
        scratch = Path("scratch")
        scratch.mkdir()
        load_people()
        session("run", "-r", "people", "-w", "n", "n = len(people)", cwd=scratch)
        session("run", "-w", "x", "x = 1")
        scratch.rmdir()
        replace(scratch)
        for command in ["undo", "rebuild"]:
            expect_refusal(command, "n", step=2)
            expect_shown("n", "2")
            expect_shown("x", "1")

        assert "steps replayed: 1\nn is lost" in session("undo", "--force", code=3).stderr
        assert "steps replayed: 1\nn is lost" in crash()
        daemon.restart()
        expect_shown("people", "[{'name': 'ann', 'age': '31'}, {'name': 'bob', 'age': ''}]")
        assert session("run", "-r", "n", "", code=1).stderr.startswith("n is lost")

        scratch.unlink(missing_ok=True)
        scratch.mkdir()
        session("rebuild")
        expect_shown("n", "2")

        # A link to a folder is as good as the folder.
        scratch.rename("moved")
        scratch.symlink_to("moved")
        session("rebuild")

with case("a step that isn't needed"):
    os.mkdir("scratch")
    session("run", "-w", "n", "n = 1", cwd="scratch")
    session("run", "-w", "n", "n = 2")
    os.rmdir("scratch")
    assert session("rebuild").stderr == "steps replayed: 2\n"
    expect_refusal("undo", "n", step=1)
    expect_shown("n", "2")

with case("a source that went with its folder"):
    os.mkdir("scratch")
    Path("scratch/in").touch()
    session("run", "-s", "in", "-w", "n", "n = 1", cwd="scratch")
    os.rename("scratch", "moved")
    expect_refusal("rebuild", "n", step=1)
