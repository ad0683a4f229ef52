#!/usr/bin/env python3
"""A step that writes an iterator fails, unless later steps can read it."""
from lib import crash, expect_shown, load_people, session, start_daemon

ANN, BOB = {"name": "ann", "age": "31"}, {"name": "bob", "age": ""}

start_daemon()
load_people()
for table, flags, code in [
    ("people", "-r people -w people -w n", 'n = 5; people = (p for p in people if p["age"])'),
    ("rows", "-w rows", 'import csv; rows = csv.DictReader(open("people.csv"))'),
    ("k", "-w k", 'k = {"a": 1}.keys()'),
]:
    before = session("history").stdout, session("status").stdout
    error = session("run", *flags.split(), code, code=1).stderr
    assert f" {table} " in error and "list(...)" in error and "replayed" not in error, error
    assert (session("history").stdout, session("status").stdout) == before
    expect_shown("people", str([ANN, BOB]))
    assert session("run", "-r", "n", "", code=1).stderr == "there's no table named n\n"

session("run", "-r", "people", "-w", "m", 'm = filter(lambda p: p["age"], people)')
for is_crashed in [False, False, True]:
    if is_crashed:
        crash()
    assert session("run", "-r", "m", "print(list(m))").stdout == f"{[ANN]}\n"
