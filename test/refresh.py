#!/usr/bin/env python3
"""Changed sources are taken in, with real processes and the Python helper."""
import os
import resource
import subprocess
from pathlib import Path
from signal import SIGCONT, SIGKILL
from subprocess import DEVNULL, PIPE

from lib import PROGRAM, case, connect, crash, expect_shown, load_people, lost_tables, session
from lib import wait_until
from old_histories import EDITION_1

PEOPLE = "name,age\nann,31\nbob,\n"
WAIT = 'import os, time\nwhile os.path.exists("hold"): time.sleep(0.02)\n'

# It pauses the daemon, which then finds both the answer and the death when it's continued.
DIE_AFTER_ANSWERING = """
import os, signal, sys
if a == "2":
    os.kill({daemon}, signal.SIGSTOP)
    print(os.getpid(), end="", file=open("pid.new", "w"), flush=True)
    os.rename("pid.new", "pid")
    sys.setprofile(lambda _, event, called: event == "c_return" and called is print and os._exit(1))
"""


def five_steps(before_counting=""):
    load_people()
    clean = 'people = [{**p, "age": int(p["age"])} for p in people if p["age"]]'
    session("run", "-r", "people", "-w", "people", clean)
    session("run", "-r", "people", "-w", "n", before_counting + "n = len(people)")
    session("run", "-r", "people", "--export", 'print(people, file=open("out.txt", "a"))')
    session("run", "-w", "k", "k = 1")


def set_people(extra_line=""):
    Path("people.csv").write_text(PEOPLE + extra_line)


def expect_names(expected):
    result = session("run", "-r", "people", 'print(*[p["name"] for p in people])')
    assert result.stdout.strip() == expected, result


def load_text(table, text, then=""):
    Path(f"{table}.txt").write_text(text)
    code = f'{table} = open("{table}.txt").read()\n{then}'
    session("run", "-s", f"{table}.txt", "-w", table, code)


def has_ended(pid):
    try:
        return "State:\tZ" in Path(f"/proc/{pid}/status").read_text()
    except (FileNotFoundError, ProcessLookupError):
        return True


def start_held_refresh():
    Path("hold").touch()
    client = subprocess.Popen([PROGRAM, "s", "refresh"], stdout=DEVNULL, stderr=DEVNULL)
    wait_until(lambda: session("status").stdout.startswith("replaying step 3\n"))
    return client


resource.setrlimit(resource.RLIMIT_CORE, (0, 0))

with case("a new line") as daemon:
    five_steps()
    set_people("cy,40\n")
    lines = f"source {os.getcwd()}/people.csv\ntable n\ntable people\nstale export 4\n"
    assert session("refresh", "--dry-run").stdout == lines
    expect_shown("n", "1")
    session("rebuild", code=1)

    old_helper = daemon.helper_pid()
    result = session("refresh")
    assert (result.stdout, result.stderr) == (lines, "steps replayed: 1 2 3 5\n"), result
    assert has_ended(old_helper)
    expect_shown("n", "2")
    daemon.restart(SIGKILL)
    expect_shown("n", "2")
    assert Path("out.txt").read_text().count("\n") == 1

    helper = daemon.helper_pid()
    result = session("refresh")
    assert (result.stdout, result.stderr) == ("", "there's nothing to take in\n"), result
    assert daemon.helper_pid() == helper

with case("lost tables"):
    five_steps()
    set_people("cy,40\n")
    crash()
    assert lost_tables() == ["n", "people"]
    os.mkdir("sub")
    session("refresh", "../people.csv", cwd="sub")
    expect_shown("n", "2")
    for _ in range(3):
        session("undo")
    expect_names("ann bob cy")
    set_people()
    assert "people can't be rebuilt" in session("rebuild", code=1).stderr

with case("data that breaks a step"):
    five_steps()
    set_people("cy,forty\n")
    report = session("refresh", code=1).stderr
    assert "people can't be rebuilt, because step 2 failed" in report, report
    assert "'forty'" in report, report
    expect_names("ann")
    expect_shown("n", "1")
    set_people()
    session("rebuild")

    set_people("cy,forty\n")
    session("refresh", "--force", code=3)
    assert lost_tables() == ["n", "people"]
    expect_shown("k", "1")
    for code in [3, 3, 0]:
        session("undo", code=code)
    expect_names("ann bob cy")

with case("two files"):
    load_text("a", "1")
    load_text("b", "2")
    session("run", "-r", "a", "-r", "b", "-w", "c", "c = a + b")
    Path("a.txt").write_text("3")
    Path("b.txt").write_text("4")
    report = session("refresh", "a.txt", code=1).stderr
    assert "\nb can't be rebuilt" in report and "\nc can't be rebuilt" in report, report
    assert "other.txt" in session("refresh", "a.txt", "b.txt", "other.txt", code=1).stderr
    expect_shown("c", "12")

    session("refresh", "--force", "a.txt", code=3)
    expect_shown("a", "3")
    assert lost_tables() == ["b", "c"]
    assert session("refresh").stdout == f"source {os.getcwd()}/b.txt\ntable b\ntable c\n"
    expect_shown("c", "34")

with case("data that crashes a step") as daemon:
    note_run = 'print(a, file=open("runs", "a"), flush=True)\n'
    load_text("a", "1", note_run + 'if a == "bomb": import os; os.abort()')
    for text in ["bomb", "2"]:
        Path("a.txt").write_text(text)
        session("refresh", code=1)
        expect_shown("a", "1")
    assert Path("runs").read_text() == "1\nbomb\n"

    session("refresh", "--retry")
    expect_shown("a", "2")
    daemon.restart()
    expect_shown("a", "2")

with case("an overwritten table"):
    load_text("a", "1")
    session("run", "-w", "a", 'a = "x"')
    Path("a.txt").write_text("2")
    assert "nothing to take in" in session("refresh").stderr
    session("refresh", "a.txt", code=1)
    session("undo", code=1)
    session("undo", "--force", code=3)
    session("refresh")
    expect_shown("a", "2")

with case("a module"):
    Path("rules.py").write_text("limit = 1")
    code = 'import sys; sys.path.insert(0, "."); import rules; m = rules.limit'
    session("run", "-s", "rules.py", "-w", "m", code)
    Path("rules.py").write_text("limit = 2")
    session("refresh", "rules.py")
    expect_shown("m", "2")

with case("a full disk", log=os.devnull) as daemon:
    five_steps()
    set_people("cy,40\n")
    with daemon.refusing_writes():
        assert "wasn't recorded" in session("refresh", code=1).stderr
        assert "wasn't recorded" in session("refresh", "--force", code=1).stderr
    expect_shown("n", "1")

with case("a killed daemon") as daemon:
    five_steps(WAIT)
    set_people("cy,40\n")
    client = start_held_refresh()
    daemon.stop(SIGKILL)
    os.remove("hold")
    daemon.start()
    assert client.wait(30) == 2 and lost_tables() == ["n", "people"]
    assert session("status").stdout.count("people.csv, which has changed") == 2
    set_people()
    session("rebuild")
    expect_shown("n", "1")

with case("a killed helper") as daemon:
    five_steps(WAIT)
    set_people("cy,40\n")
    old_helper = daemon.helper_pid()
    client = start_held_refresh()
    os.kill(old_helper, SIGKILL)
    os.remove("hold")
    assert client.wait(30) == 0
    expect_shown("n", "2")

with case("a fresh helper that dies after its last step") as daemon:
    load_text("a", "1", DIE_AFTER_ANSWERING.format(daemon=daemon.process.pid))
    Path("a.txt").write_text("2")
    client = subprocess.Popen([PROGRAM, "s", "refresh"], stderr=PIPE, text=True)
    wait_until(lambda: Path("pid").exists() and has_ended(Path("pid").read_text()))
    daemon.process.send_signal(SIGCONT)
    assert "the fresh helper died" in client.communicate(timeout=30)[1] and client.returncode == 1
    expect_shown("a", "1")

with case("a link, by the socket"):
    Path("january").write_text("1")
    Path("february").write_text("2")
    os.symlink("january", "a.txt")
    load_text("a", "1")
    os.remove("a.txt")
    os.symlink("february", "a.txt")
    os.mkfifo("pipe")
    ask = connect()
    for bad in ["february", os.path.abspath("january"), os.path.abspath("pipe")]:
        assert ask({"command": "refresh", "files": [bad]})["outcome"] == "refused", bad

    files = [os.path.abspath("february")]
    summary = {"sources": files, "tables": ["a"], "stale_exports": []}
    assert ask({"command": "refresh", "files": files, "dry_run": True})["refreshed"] == summary
    assert ask({"command": "refresh"})["refreshed"] == summary
    expect_shown("a", "2")

with case("an old history", EDITION_1) as daemon:
    expect_names("ann bob")
    set_people("cy,40\n")
    session("refresh")
    daemon.restart()
    expect_names("ann bob cy")  # Step 2 still skips its main block.
