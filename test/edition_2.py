#!/usr/bin/env python3
"""A history of edition 2 has to replay as it did then. Don't record it again with a newer build.

    1  -s jan/load.py -s jan/data.txt -w jan
           import sys; sys.path.insert(0, "jan"); import load; jan = load.rows()
    2  the same, with feb for jan
    3  -s a.xml -w rows     import xml.etree.ElementTree as ET; rows = ET.iterparse("a.xml")
    4  -r rows -w tags      tags = [e.tag for _, e in rows]
    5  -s clean.py -w ids   exec(open("clean.py").read())

Their folder is /proc/self/cwd, as in old_session.py.
"""
import os
import subprocess

import old_session
from lib import LOAD_PY, case, crash, expect_shown, session, write_files

HISTORY = (
    b'\n2184213496 1 \n'
    b'\n3869429330 15 \xc2\xc3]\x87\x19\x051\x13\xd2J\xb3l\xc5\x95\x8c\xd7/\xea\x02aCjan\x00N/proc/'
    b'self/cwdXEimport sys; sys.path.insert(0, "jan"); import load; jan = load.rows()`bKjan/load.py'
    b"Ljan/data.txt\xa2\x02.\xa9\xb1\xc9X \x8as^\xc45G:Ga\x12H\xc8\xa4A\xa7\x07\x8b\xc2'\xd28\xd6"
    b'\xe2\x1dP>\x93A\t\xba\x01\\X\x1a/proc/self/cwd/jan/load.pyX k\x86\xb2s\xff4\xfc\xe1\x9dk\x80N'
    b'\xffZ?WG\xad\xa4\xea\xa2/\x1dI\xc0\x1eR\xdd\xb7\x87[KX\x1b/proc/self/cwd/jan/data.txt\n'
    b'\n124183424 300 \xc2\xc3]\x87\x19\x051\x13\xd2J\xb3l\xc5\x95\x8c\xd7/\xea\x02aCfeb\x00N/proc/'
    b'self/cwdXEimport sys; sys.path.insert(0, "feb"); import load; feb = load.rows()`bKfeb/load.py'
    b"Lfeb/data.txt\xa2\x02.\xa9\xb1\xc9X \x8as^\xc45G:Ga\x12H\xc8\xa4A\xa7\x07\x8b\xc2'\xd28\xd6"
    b'\xe2\x1dP>\x93A\t\xba\x01\\X\x1a/proc/self/cwd/feb/load.pyX \xd4s^:&^\x16\xee\xe0?Yq\x8b\x9b]'
    b'\x03\x01\x9c\x07\xd8\xb6\xc5\x1f\x90\xda:fn\xec\x13\xab5X\x1b/proc/self/cwd/feb/data.txt\n'
    b'\n1354351863 585 \xc2\xc3]\x87\x19\x051\x13\xd2J\xb3l\xc5\x95\x8c\xd7/\xea\x02aDrows\x00N/pro'
    b'c/self/cwdX@import xml.etree.ElementTree as ET; rows = ET.iterparse("a.xml")`aEa.xml\xa1\x02.'
    b'\xa9\xb1\xc9X \x81\xa6Or\xac\xa7-\xb9\x0ez*\xf7\xfa\xac~\x1aZP\x9c\xc7\x0b^\xec\r\xdb=\xbe'
    b'\xb9\x162/`T/proc/self/cwd/a.xml\n'
    b'\n2558788684 778 \xc2\xc3]\x87\x19\x051\x13\xd2J\xb3l\xc5\x95\x8c\xd7/\xea\x02aDtags\x00N/pro'
    b'c/self/cwdX\x1ftags = [e.tag for _, e in rows]aDrows``\n'
    b'\n2403633539 877 \xc2\xc3]\x87\x19\x051\x13\xd2J\xb3l\xc5\x95\x8c\xd7/\xea\x02aCids\x00N/proc'
    b'/self/cwdX\x1dexec(open("clean.py").read())`aHclean.py\xa1\x02.\xa9\xb1\xc9X \x1a/\xfc\xaa.'
    b'\x83\xee\xb90`\xebs\xb9@l\xb1G\\%\x16\xff\x87\x08\xb8\xf3\xf6\xe0\xf5\x1c\x12\xc6\xcbW/proc/s'
    b'elf/cwd/clean.py\n'
    b'\n2148453186 =1040\n'
)
CLEAN = 'ids = {c: i for i, c in enumerate({"red", "green", "blue"})}'

# Step 5 compiled its script once, as Python does.
script = ["python3", "-c", f"{CLEAN}; print(ids, end='')"]
ids = subprocess.check_output(script, env={**os.environ, "PYTHONHASHSEED": "0"}, text=True)


def install():
    old_session.install_history(HISTORY)
    write_files({"jan/load.py": LOAD_PY, "jan/data.txt": "1", "feb/load.py": LOAD_PY})
    write_files({"feb/data.txt": "2", "a.xml": "<r><a/><b/></r>", "clean.py": CLEAN})


def expect_old_tables():
    tables = {"jan": "['1']", "feb": "['1']", "tags": "['a', 'b', 'r']", "ids": ids}
    for table, shown in tables.items():
        expect_shown(table, shown)
    session("run", "-r", "rows", "print(rows)")


with case("edition 2", install) as daemon:
    expect_old_tables()
    session("run", "-w", "k", "k = eval('1')")
    crash()
    expect_old_tables()
    daemon.restart()
    expect_old_tables()
