#!/usr/bin/env python3
"""Real processes, signals, files and sockets."""
import os
import signal
import subprocess
from pathlib import Path

from lib import PROGRAM, case, connect, session, show, wait_until

SEGFAULT = """
import ctypes, os, resource, time
resource.setrlimit(resource.RLIMIT_CORE, (0, 0))
if os.fork() == 0: time.sleep(600)
ctypes.string_at(0)
"""

LEAVE_OPEN = """
def line(value): return f"{value}\\n"
file = open("left_open", "w")
file.writelines(map(line, tidy))
"""


def is_gone(pid):
    return not os.path.exists(f"/proc/{pid}")


with case("one mishap after another") as daemon:
    assert os.stat("s").st_mode & 0o077 == 0

    # Paths are relative to the client's folder, wherever the daemon runs.
    Path("work").mkdir()
    source = Path("work/in.csv")
    source.write_text("3,1,2")
    load = "raw = open('in.csv').read().split(',')"
    session("run", "-s", "in.csv", "-w", "raw", load, cwd="work")
    session("run", "-r", "raw", "-w", "tidy", "tidy = sorted(map(int, raw))")
    session("run", "-r", "tidy", "--export", "with open('out', 'a') as f: print(tidy, file=f)")
    session("run", "-w", "other", "other = 7")

    # A segmentation fault, with a forked worker that holds the helper's pipes open.
    report = session("run", SEGFAULT, code=1).stderr
    assert "killed by signal 11" in report and "steps replayed: 1 2 4\n" in report, report
    assert show("tidy") == "[1, 2, 3]"

    # The kernel kills an idle helper, as it does when memory runs out.
    pid = daemon.helper_pid()
    assert session("run", "import os; print(os.getpid())").stdout == f"{pid}\n"
    os.kill(pid, signal.SIGKILL)
    wait_until(lambda: "the idle helper was killed by signal 9" in Path("daemon.log").read_text())
    assert show("tidy") == "[1, 2, 3]"

    # A step that's stuck.
    stuck = subprocess.Popen([PROGRAM, "s", "run", "while True: pass"])
    wait_until(lambda: session("status").stdout.startswith("running a step"))
    session("interrupt")
    assert stuck.wait(30) == 1

    # The helper doesn't outlive a killed daemon, and the next daemon rebuilds.
    pid = daemon.helper_pid()
    daemon.stop(signal.SIGKILL)
    wait_until(lambda: is_gone(pid))
    daemon.start()
    assert show("tidy") == "[1, 2, 3]"
    assert "another daemon" in session("serve", "--helper", "python3", code=1).stderr

    # An edit that keeps the file's size and time is noticed.
    before = source.stat()
    source.write_text("3,1,9")
    os.utime(source, ns=(before.st_atime_ns, before.st_mtime_ns))
    report = session("rebuild", "--force", code=3).stderr
    assert "raw is lost" in report and "tidy is lost" in report and show("other") == "7", report
    source.write_text("3,1,2")
    session("rebuild")
    assert show("tidy") == "[1, 2, 3]"

    # So is a link that's pointed at another file.
    os.symlink("work/in.csv", "latest")
    session("run", "-s", "latest", "-w", "linked", "linked = open('latest').read()")
    os.remove("latest")
    os.symlink("out", "latest")
    assert "linked can't be rebuilt" in session("rebuild", code=1).stderr

    # So is a file that holds something else for just the moment that it's loaded.
    swap = "from pathlib import Path; p = Path('work/in.csv'); import time; time.sleep(0.1)\n"
    swap += "p.write_text('0'); t = p.read_text(); p.write_text('3,1,2')"
    report = session("run", "-s", str(source), "-w", "t", swap, code=1).stderr
    assert "changed while it ran" in report, report

    # A pipe or a folder has no contents to compare, and mustn't hang the daemon.
    os.mkfifo("pipe")
    for name in ["pipe", "work"]:
        assert "can't be read" in session("run", "-s", name, "-w", "t", "t = 1", code=1).stderr

    # An export that's done survives a crash, even if it defined a function and left its file open.
    session("run", "-r", "tidy", "--export", LEAVE_OPEN)
    session("run", "import os; os._exit(1)", code=1)
    assert Path("left_open").read_text() == "1\n2\n3\n"

    # Bad requests are refused, and the connection still works.
    ask = connect()
    step = {"command": "run", "code": "t = 1", "folder": "/"}
    for bad in [
        b"\xff",
        b"",
        {"command": "dance"},
        {**step, "write": ["t"]},
        {**step, "folder": "x"},
        {**step, "writes": ["t"], "export": True},
        {**step, "edition": 1},
    ]:
        assert ask(bad)["outcome"] == "refused", bad
    assert ask({**step, "writes": ["t"]})["outcome"] == "done"

    assert Path("out").read_text() == "[1, 2, 3]\n"  # The export ran once.
    pid = daemon.helper_pid()
    daemon.stop()
    wait_until(lambda: is_gone(pid))
