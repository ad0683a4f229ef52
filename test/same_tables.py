#!/usr/bin/env python3
"""Examples of tables that have to come back from a replay just as they were."""
import os
from pathlib import Path
from signal import SIGKILL

from lib import HELPER, LOAD, case, crash, expect_shown, session, show

PEOPLE = "name,city\nann,Oslo\nbob,Rome\ncy,Lima\ndi,Oslo\ned,Bern\nfay,Kyiv\n"
CODES = 'codes = {city: i for i, city in enumerate({p["city"] for p in people})}'


def load_six_people():
    Path("people.csv").write_text(PEOPLE)
    session("run", "-s", "people.csv", "-w", "people", LOAD)


def write(table, code, reads="people"):
    """Runs a step, and shows the table that it wrote."""
    session("run", "-r", reads, "-w", table, code)
    return show(table)


with case("crashes"):
    load_six_people()
    codes = write("codes", CODES)
    for _ in range(5):
        assert "steps replayed: 1 2\n" in crash()
        expect_shown("codes", codes)

with case("an undo"):
    load_six_people()
    first = write("first", 'first = list({p["name"] for p in people})[:3]')
    session("run", "-w", "k", "k = 1")
    session("undo")
    expect_shown("first", first)

with case("a set as a table"):
    load_six_people()
    cities = write("cities", 'cities = {p["city"] for p in people}')
    order = write("order", "order = list(cities)", reads="cities")
    session("rebuild")
    expect_shown("cities", cities)
    expect_shown("order", order)

with case("a killed daemon") as daemon:
    load_six_people()
    masked = write("masked", 'masked = [hash(p["name"]) % 1000 for p in people]')
    daemon.restart(SIGKILL)
    expect_shown("masked", masked)

with case("a hash seed in the environment") as daemon:
    load_six_people()
    codes = write("codes", CODES)
    daemon.restart(PYTHONHASHSEED="7")
    expect_shown("codes", codes)

with case("a seeded sample"):
    load_six_people()
    code = 'import random; random.seed(1); sample = random.sample([p["name"] for p in people], 3)'
    assert write("sample", code) == "['bob', 'ed', 'ann']"
    session("rebuild")
    expect_shown("sample", "['bob', 'ed', 'ann']")

with case("a generator that's kept in a table"):
    load_six_people()
    session("run", "-w", "rng", "import random; rng = random.Random(1)")
    for _ in range(2):
        session("run", "-r", "rng", "-w", "rng", "-w", "sample", "sample = rng.sample(range(9), 3)")
    sample = show("sample")
    session("rebuild")
    expect_shown("sample", sample)

with case("flags for Python") as daemon:
    load_six_people()
    codes = write("codes", CODES)
    probe = "import os, sys; print(os.environ['MINE'], '/mine' in sys.path, sys.flags.no_user_site)"
    for flag, seen in [("-R", "True 0"), ("-s", "True 1"), ("-E", "False 0"), ("-I", "False 1")]:
        daemon.restart(helper=["python3", flag, HELPER], MINE="kept", PYTHONPATH="/mine")
        expect_shown("codes", codes)
        assert session("run", probe).stdout == f"kept {seen}\n", flag

with case("rows with missing values"):
    load_six_people()
    rows = write("rows", 'rows = list({(p["name"], p["city"], p.get("age")) for p in people})')
    for _ in range(3):
        crash()
        expect_shown("rows", rows)

with case("addresses of other programs"):
    load_six_people()
    probe = "import subprocess; print(subprocess.getoutput('cat /proc/self/personality'))"
    assert session("run", probe).stdout == Path("/proc/self/personality").read_text()

with case("addresses that can't be fixed") as daemon:
    load_six_people()
    codes = write("codes", CODES)
    is_affected = session("run", "import sys; print(sys.version_info < (3, 12))").stdout == "True\n"
    refusing = "c_ulong = None\ndef CDLL(_): return CDLL\nCDLL.personality = lambda _: -1"
    for fake_ctypes in ["raise ImportError", refusing]:
        Path("ctypes.py").write_text(fake_ctypes)
        Path("daemon.log").write_text("")
        daemon.restart(PYTHONPATH=os.getcwd())
        expect_shown("codes", codes)
        assert ("may reorder sets that hold None" in Path("daemon.log").read_text()) == is_affected

with case("another locale") as daemon:
    load_six_people()
    Path("city").write_bytes("Zürich".encode())
    session("run", "-s", "city", "-w", "size", 'size = len(open("city", errors="replace").read())')
    expect_shown("size", "6")
    daemon.restart(LC_ALL="C", PYTHONUTF8="0")
    expect_shown("size", "6")

with case("a set that's written out in the step"):
    load_six_people()
    write("order", 'order = ["Baku"]')  # A replay skips this, as it's overwritten.
    code = 'order = list({"Suva", "Łódź", "Baku", "Zürich", "Oslo", "Doha", "Bern"})'
    order = write("order", code)
    assert "steps replayed: 1 4\n" in crash()
    expect_shown("order", order)

for name, code in [
    ("exec", 'exec(open("clean.py").read())'),
    ("runpy", 'import runpy; ids = runpy.run_path("clean.py")["ids"]'),
]:
    with case(f"a script that's run by {name}"):
        load_six_people()
        Path("clean.py").write_text('ids = {c: i for i, c in enumerate({"red", "green", "blue"})}')
        for _ in range(2):
            session("run", "-s", "clean.py", "-w", "ids", code)
        ids = show("ids")
        session("run", "-w", "k", "k = 1")
        session("undo")
        expect_shown("ids", ids)
        crash()
        expect_shown("ids", ids)

with case("a module that Python would cache") as daemon:
    load_six_people()
    daemon.restart(PYTHONDONTWRITEBYTECODE="")
    Path("rules.py").write_text('limit = list({"Zürich", "Rome", "Kyiv", "Łódź"})')
    code = "import os, sys; sys.path.insert(0, os.getcwd()); import rules; limit = rules.limit"
    session("run", "-s", "rules.py", "-w", "limit", code)
    limit = show("limit")
    crash()
    expect_shown("limit", limit)
