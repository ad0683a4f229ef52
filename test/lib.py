"""What the scripts share. They run the built program and the Python helper, in an empty folder."""
import atexit
import contextlib
import json
import os
import random
import resource
import signal
import socket
import subprocess
import sys
import time
import traceback
from pathlib import Path

PROGRAM = os.environ["PROGRAM"]
HELPER = os.path.join(os.path.dirname(os.path.abspath(__file__)), "../helpers/python_helper.py")
LOAD = 'import csv; people = list(csv.DictReader(open("people.csv")))'
LOAD_PY = """from pathlib import Path
def rows(): return Path(__file__).with_name("data.txt").read_text().split()
"""


def wait_until(is_true):
    deadline = time.monotonic() + 30
    while not is_true():
        assert time.monotonic() < deadline, "gave up waiting"
        time.sleep(0.02)


def children_of(pid):
    lists = Path(f"/proc/{pid}/task").glob("*/children")
    return [int(child) for path in lists for child in path.read_text().split()]


class Daemon:
    """Serves the session in the folder s. `process` is the latest one that was started."""

    def __init__(self, log="daemon.log", **options):
        self.log = log
        self.start(**options)

    def start(self, helper=(HELPER,), **variables):
        """Its environment is this script's, without any hash seed, and with these variables."""
        command = [PROGRAM, "s", "serve", "--helper", helper[0], "--", *helper[1:]]
        inherited = {name: value for name, value in os.environ.items() if name != "PYTHONHASHSEED"}
        with open(self.log, "a") as file:
            self.process = subprocess.Popen(command, stderr=file, env={**inherited, **variables})
        atexit.register(self.process.kill)
        status = [PROGRAM, "s", "status"]
        wait_until(lambda: subprocess.run(status, capture_output=True).returncode == 0)

    def stop(self, ending=signal.SIGTERM):
        self.process.send_signal(ending)
        assert self.process.wait(30) == -ending

    def restart(self, ending=signal.SIGTERM, **options):
        self.stop(ending)
        self.start(**options)

    def helper_pid(self):
        """Finds it without running a step, which the history would list."""
        wait_for_replay()
        [keeper] = children_of(self.process.pid)  # Stet starts it to end the helper's whole tree.
        [helper] = children_of(keeper)
        return helper

    @contextlib.contextmanager
    def refusing_writes(self):
        """Meanwhile, the system fails its writes to any file, as a full disk would."""
        assert self.log == os.devnull, "its log would be refused too"
        limits = resource.getrlimit(resource.RLIMIT_FSIZE)
        resource.prlimit(self.process.pid, resource.RLIMIT_FSIZE, (0, limits[1]))
        yield
        resource.prlimit(self.process.pid, resource.RLIMIT_FSIZE, limits)


@contextlib.contextmanager
def new_folder(name):
    folder = os.getcwd()
    os.mkdir(name)
    os.chdir(name)
    try:
        yield
    finally:
        os.chdir(folder)


failed_cases = []


@contextlib.contextmanager
def case(name, history=None, **options):
    """Gives a Daemon with a session of its own, in a new folder. That's how every case gets one.

    It starts empty, or with one of old_histories.py. A failure doesn't stop the later cases.
    """
    with new_folder(name):
        if history:
            history.install()
        daemon = Daemon(**options)
        try:
            yield daemon
        except AssertionError:
            traceback.print_exc()
            failed_cases.append(name)
        daemon.process.kill()


@atexit.register  # It's the first to be registered, so it runs after the daemons are killed.
def fail_if_a_case_did():
    if failed_cases:
        print(f"failed: {', '.join(failed_cases)}", file=sys.stderr)
        sys.stdout.flush()
        os._exit(1)  # sys.exit would be ignored by now.


def session(*arguments, code=0, cwd="."):
    command = [PROGRAM, os.path.relpath("s", cwd), *arguments]
    result = subprocess.run(command, capture_output=True, text=True, cwd=cwd, timeout=120)
    assert result.returncode == code, result
    return result


def show(table):
    return session("run", "-r", table, f"print({table})").stdout.strip()


def crash():
    return session("run", "import os; os.abort()", code=1).stderr


def expect_shown(table, expected):
    shown = show(table)
    assert shown == expected, f"{table} was {expected}, and is now {shown}"


def wait_for_replay():
    session("history")  # Unlike `status`, it waits its turn.


def states():
    """What `status` says of each table, which is "ready" or why it's lost."""
    wait_for_replay()
    rows = [line.split(maxsplit=3) for line in session("status").stdout.splitlines()[1:]]
    return {table: state for table, _, _, state in rows}


def lost_tables():
    return [table for table, state in states().items() if state.startswith("lost,")]


def connect():
    """Returns a function that sends a request, or any bytes, and returns the reply."""
    connection = socket.socket(socket.AF_UNIX)
    connection.connect("s/socket")
    replies = connection.makefile("rb")

    def ask(request):
        line = request if isinstance(request, bytes) else json.dumps(request).encode()
        connection.sendall(line + b"\n")
        return json.loads(replies.readline())

    return ask


class Helper:
    """The Python helper by itself, with no daemon. It has these variables too."""

    def __init__(self, **variables):
        self.questions = 0
        self.process = subprocess.Popen(
            [sys.executable, HELPER],
            stdin=subprocess.PIPE,
            stdout=subprocess.PIPE,
            text=True,
            env={**os.environ, **variables},
        )
        assert json.loads(self.process.stdout.readline()) == {"ready": True}

    def ask(self, code, reads=(), writes=(), sources=(), folder=".", edition=3):
        self.questions += 1
        step = {"code": code, "reads": reads, "writes": writes, "sources": sources}
        step["folder"] = os.path.abspath(folder)
        question = {"id": self.questions, "edition": edition, "step": step}
        print(json.dumps(question), file=self.process.stdin, flush=True)
        answer = json.loads(self.process.stdout.readline())
        assert answer["id"] == self.questions, f"{answer} is out of turn, after {code}"
        return answer

    def finish(self):
        self.process.stdin.close()
        assert self.process.stdout.read() == "" and self.process.wait() == 0, "it didn't end"


def seeds(count):
    """Those that a drawn script tries. Its argument, if it has one, says how many."""
    return range(int(sys.argv[1]) if len(sys.argv) > 1 else count)


class Story:
    """The draws of one seed, and notes on what they led to, which a failed check shows."""

    def __init__(self, seed):
        self.draw = random.Random(seed)
        self.notes = [f"seed {seed}"]

    def note(self, line):
        self.notes.append(line)

    def check(self, is_true, complaint):
        assert is_true, "\n".join([complaint, *self.notes])


def write_files(texts):
    for name, text in texts.items():
        Path(name).parent.mkdir(parents=True, exist_ok=True)
        Path(name).write_text(text)


def load_people():
    Path("people.csv").write_text("name,age\nann,31\nbob,\n")
    session("run", "-s", "people.csv", "-w", "people", LOAD)
