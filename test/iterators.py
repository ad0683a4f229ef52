#!/usr/bin/env python3
"""A step that writes an iterator fails, unless every later step can read all of it."""
from pathlib import Path

from lib import case, crash, expect_shown, load_people, session

ANN, BOB = {"name": "ann", "age": "31"}, {"name": "bob", "age": ""}


def expect_refused(table, flags, code):
    before = session("history").stdout, session("status").stdout
    error = session("run", *flags.split(), code, code=1).stderr
    assert f" {table} " in error and "list(...)" in error and "replayed" not in error, error
    assert (session("history").stdout, session("status").stdout) == before


def expect_whole(table, rows):
    """Neither a look at the table nor a step that fails may use it up."""
    for is_crashed in [False, False, True]:
        if is_crashed:
            crash()
        assert session("run", "-r", table, f"print(list({table}))").stdout == f"{rows}\n"
        session("run", "-r", table, "-w", "typo", f"typo = [row.tga for row in {table}]", code=1)


with case("those that cannot be copied"):
    load_people()
    for table, flags, code in [
        ("people", "-r people -w people -w n", 'n = 5; people = (p for p in people if p["age"])'),
        ("rows", "-w rows", 'import csv; rows = csv.DictReader(open("people.csv"))'),
        ("k", "-w k", 'k = {"a": 1}.keys()'),
    ]:
        expect_refused(table, flags, code)
        expect_shown("people", str([ANN, BOB]))
        assert session("run", "-r", "n", "", code=1).stderr == "there's no table named n\n"

with case("a parser"):
    Path("a.xml").write_text("<r><a/><b/></r>")
    code = 'import xml.etree.ElementTree as ET; rows = ET.iterparse("a.xml")'
    expect_refused("rows", "-s a.xml -w rows", code)

with case("lines of a file"):
    Path("a.txt").write_text("1\n2\n")
    expect_refused("lines", "-s a.txt -w lines", 'lines = iter(open("a.txt").readline, "")')

with case("plain filters"):
    load_people()
    session("run", "-r", "people", "-w", "m", 'm = filter(lambda p: p["age"], people)')
    expect_whole("m", [ANN])
    session("run", "-w", "f", "f = filter(None, [0, 1, 2])")
    expect_whole("f", [1, 2])
    session("run", "-r", "f", "-w", "f", "next(f)")
    expect_whole("f", [2])

with case("a filter that remembers"):
    code = "seen = set(); f = filter(lambda x: not (x in seen or seen.add(x)), [1, 2, 1])"
    session("run", "-w", "f", code)
    expect_whole("f", [1, 2])

with case("a filter that fails"):
    session("run", "-w", "f", "f = [7]")
    error = session("run", "-w", "f", "f = filter(lambda x: 1 / x, [1, 0])", code=1).stderr
    assert error == "the step failed: ZeroDivisionError: division by zero\n", error
    expect_shown("f", "[7]")
