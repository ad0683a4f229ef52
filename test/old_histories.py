"""Histories that earlier builds recorded. Don't record them again with a newer one.

Their steps' folder is /proc/self/cwd, so that they can be replayed wherever the daemon is started.
"""
import os
import subprocess
from collections import namedtuple
from pathlib import Path

from lib import LOAD_PY, write_files


class OldHistory(namedtuple("OldHistory", "log sources tables")):
    """`tables` has what each showed when it was recorded."""

    def install(self):
        """Puts the session and its sources in the working folder."""
        write_files(self.sources)
        os.mkdir("s", 0o700)
        for name, contents in [("history.0", self.log), ("history.1", b"\n" + b"-" * 62 + b"\n")]:
            Path("s", name).touch(0o600)
            Path("s", name).write_bytes(contents)


# This is from before there were editions, when steps didn't run as __main__.
#   1  -s people.csv -w people  import csv; people = list(csv.DictReader(open("people.csv")))
#   2  -r people -w people      if __name__ == "__main__": people = [p for p in people if p["age"]]
#   3  -w g -w n                g = (x for x in [1]); n = 7
#   4  -w old_name              old_name = __name__
LOG_1 = (
    b'\n2184213496 1 \n'
    b'\n2461052644 15 \xc2\xc3]\x861\x13\xd2J\xb3l\xc5\x95\x8c\xd7/\xeaaFpeople\x00N/proc/self/cw'
    b'dX=import csv; people = list(csv.DictReader(open("people.csv")))`aJpeople.csv\xa1\x02.\xa9'
    b'\xb1\xc9X @#q\xbf3\x8f\xfe\x1e\xdawG\x9a\x9d\x15~\xcc\xe5\xb2\xf68\xdc1\xae\xe8\x8f\\?+M'
    b'\xb66_X\x19/proc/self/cwd/people.csv\n'
    b'\n3591953306 214 \xc2\xc3]\x861\x13\xd2J\xb3l\xc5\x95\x8c\xd7/\xeaaFpeople\x00N/proc/self/c'
    b'wdXCif __name__ == "__main__": people = [p for p in people if p["age"]]aFpeople``\n'
    b'\n1514931682 350 \xc2\xc3]\x861\x13\xd2J\xb3l\xc5\x95\x8c\xd7/\xeabAgAn\x00N/proc/self/cwdX'
    b'\x1bg = (x for x in [1]); n = 7```\n'
    b'\n703192564 436 \xc2\xc3]\x861\x13\xd2J\xb3l\xc5\x95\x8c\xd7/\xeaaHold_name\x00N/proc/self/'
    b'cwdSold_name = __name__```\n'
    b'\n1001980296 =517\n'
)
EDITION_1 = OldHistory(
    LOG_1,
    sources={"people.csv": "name,age\nann,31\nbob,\n"},
    tables={
        "people": "[{'name': 'ann', 'age': '31'}, {'name': 'bob', 'age': ''}]",
        "n": "7",
        "old_name": "builtins",
    },
)

# Edition 3 would refuse steps 2 and 3, and could give step 5's set another order.
#   1  -s jan/load.py -s jan/data.txt -w jan
#          import sys; sys.path.insert(0, "jan"); import load; jan = load.rows()
#   2  the same, with feb for jan
#   3  -s a.xml -w rows     import xml.etree.ElementTree as ET; rows = ET.iterparse("a.xml")
#   4  -r rows -w tags      tags = [e.tag for _, e in rows]
#   5  -s clean.py -w ids   exec(open("clean.py").read())
LOG_2 = (
    b'\n2184213496 1 \n'
    b'\n3869429330 15 \xc2\xc3]\x87\x19\x051\x13\xd2J\xb3l\xc5\x95\x8c\xd7/\xea\x02aCjan\x00N/proc/'
    b'self/cwdXEimport sys; sys.path.insert(0, "jan"); import load; jan = load.rows()`bKjan/load.py'
    b"Ljan/data.txt\xa2\x02.\xa9\xb1\xc9X \x8as^\xc45G:Ga\x12H\xc8\xa4A\xa7\x07\x8b\xc2'\xd28\xd6"
    b'\xe2\x1dP>\x93A\t\xba\x01\\X\x1a/proc/self/cwd/jan/load.pyX k\x86\xb2s\xff4\xfc\xe1\x9dk\x80N'
    b'\xffZ?WG\xad\xa4\xea\xa2/\x1dI\xc0\x1eR\xdd\xb7\x87[KX\x1b/proc/self/cwd/jan/data.txt\n'
    b'\n124183424 300 \xc2\xc3]\x87\x19\x051\x13\xd2J\xb3l\xc5\x95\x8c\xd7/\xea\x02aCfeb\x00N/proc/'
    b'self/cwdXEimport sys; sys.path.insert(0, "feb"); import load; feb = load.rows()`bKfeb/load.py'
    b"Lfeb/data.txt\xa2\x02.\xa9\xb1\xc9X \x8as^\xc45G:Ga\x12H\xc8\xa4A\xa7\x07\x8b\xc2'\xd28\xd6"
    b'\xe2\x1dP>\x93A\t\xba\x01\\X\x1a/proc/self/cwd/feb/load.pyX \xd4s^:&^\x16\xee\xe0?Yq\x8b\x9b]'
    b'\x03\x01\x9c\x07\xd8\xb6\xc5\x1f\x90\xda:fn\xec\x13\xab5X\x1b/proc/self/cwd/feb/data.txt\n'
    b'\n1354351863 585 \xc2\xc3]\x87\x19\x051\x13\xd2J\xb3l\xc5\x95\x8c\xd7/\xea\x02aDrows\x00N/pro'
    b'c/self/cwdX@import xml.etree.ElementTree as ET; rows = ET.iterparse("a.xml")`aEa.xml\xa1\x02.'
    b'\xa9\xb1\xc9X \x81\xa6Or\xac\xa7-\xb9\x0ez*\xf7\xfa\xac~\x1aZP\x9c\xc7\x0b^\xec\r\xdb=\xbe'
    b'\xb9\x162/`T/proc/self/cwd/a.xml\n'
    b'\n2558788684 778 \xc2\xc3]\x87\x19\x051\x13\xd2J\xb3l\xc5\x95\x8c\xd7/\xea\x02aDtags\x00N/pro'
    b'c/self/cwdX\x1ftags = [e.tag for _, e in rows]aDrows``\n'
    b'\n2403633539 877 \xc2\xc3]\x87\x19\x051\x13\xd2J\xb3l\xc5\x95\x8c\xd7/\xea\x02aCids\x00N/proc'
    b'/self/cwdX\x1dexec(open("clean.py").read())`aHclean.py\xa1\x02.\xa9\xb1\xc9X \x1a/\xfc\xaa.'
    b'\x83\xee\xb90`\xebs\xb9@l\xb1G\\%\x16\xff\x87\x08\xb8\xf3\xf6\xe0\xf5\x1c\x12\xc6\xcbW/proc/s'
    b'elf/cwd/clean.py\n'
    b'\n2148453186 =1040\n'
)
CLEAN = 'ids = {c: i for i, c in enumerate({"red", "green", "blue"})}'
EDITION_2 = OldHistory(
    LOG_2,
    sources={
        "jan/load.py": LOAD_PY,
        "jan/data.txt": "1",
        "feb/load.py": LOAD_PY,
        "feb/data.txt": "2",
        "a.xml": "<r><a/><b/></r>",
        "clean.py": CLEAN,
    },
    tables={
        "jan": "['1']",
        "feb": "['1']",
        "tags": "['a', 'b', 'r']",
        # Step 5 compiled its script once, as Python does.
        "ids": subprocess.check_output(
            ["python3", "-c", f"{CLEAN}; print(ids, end='')"],
            env={**os.environ, "PYTHONHASHSEED": "0"},
            text=True,
        ),
    },
)
