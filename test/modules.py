#!/usr/bin/env python3
"""A step that declares a module's file runs that file as it is now, or fails and says what to do."""
import os
import re
from pathlib import Path

from lib import LOAD_PY, cases, crash, expect_shown, session, write_files

HERE = 'import importlib, sys; sys.path.insert(0, "."); '
LIMIT = HERE + "import rules; x = rules.LIMIT"


def expect_failure(file, cure, *step, cwd="."):
    """The step has to name the file and the cure, and leave the session as it was."""
    before = session("history").stdout, session("status").stdout
    error = session("run", *step, code=1, cwd=cwd).stderr
    assert os.path.abspath(file) in error and re.findall("rebuild|[Rr]ename", error)[0] == cure, error
    assert (session("history").stdout, session("status").stdout) == before
    assert "replayed" not in error, error


def expect_lasting(table, shown):
    expect_shown(table, shown)
    crash()
    expect_shown(table, shown)


def a_copied_project(setup="sys.path.insert(0, os.getcwd())"):
    def step(name):
        code = f"import os, sys; {setup}; import {name}; x = {name}.rows()"
        return "-s", f"{name}.py", "-s", "data.txt", "-w", "x", code

    write_files({"jan/load.py": LOAD_PY, "jan/data.txt": "1"})
    write_files({"feb/load.py": LOAD_PY, "feb/data.txt": "2"})
    session("run", *step("load"), cwd="jan")
    expect_failure("feb/load.py", "Rename", *step("load"), cwd="feb")
    expect_lasting("x", "['1']")

    os.rename("feb/load.py", "feb/load_feb.py")
    session("run", *step("load_feb"), cwd="feb")
    expect_lasting("x", "['2']")


def a_copied_project_on_a_relative_path():
    a_copied_project('sys.path.insert(0, ".")')


def a_copied_project_at_the_end_of_the_path():
    a_copied_project("sys.path.append(os.getcwd())")


def an_export():
    export = "-s", "report.py", "--export", HERE + "import report; report.write()"
    Path("report.py").write_text('def write(): open("out.txt", "w").write("old")')
    for _ in range(2):
        session("run", *export)
        assert Path("out.txt").read_text() == "old"

    os.remove("out.txt")
    Path("report.py").write_text('def write(): open("out.txt", "w").write("new")')
    expect_failure("report.py", "rebuild", *export)
    assert not Path("out.txt").exists()
    session("rebuild")
    session("run", *export)
    assert Path("out.txt").read_text() == "new"


def a_reload():
    code = HERE + 'import rules; importlib.reload(rules); x = getattr(rules, "LIMIT", 99)'
    step = "-s", "rules.py", "-w", "x", code
    Path("rules.py").write_text("LIMIT = 1")
    session("run", *step)
    Path("rules.py").write_text("")
    expect_failure("rules.py", "rebuild", *step)
    expect_shown("x", "1")

    session("rebuild", code=1)
    session("refresh")
    session("run", *step)
    expect_lasting("x", "99")


def a_reload_that_failed():
    Path("rules.py").write_text("LIMIT = 1")
    session("run", "-s", "rules.py", "-w", "x", LIMIT)
    Path("rules.py").write_text("LIMIT = (2")
    session("run", "import importlib, rules; importlib.reload(rules)", code=1)
    expect_failure("rules.py", "rebuild", "-s", "rules.py", "-w", "x", LIMIT)
    assert session("history").stdout.count("\n") == 1


def an_old_function_in_a_table():
    Path("rules.py").write_text("def limit(): return 1")
    session("run", "-s", "rules.py", "-w", "f", HERE + "from rules import limit as f")
    session("run", "import sys; del sys.modules['rules']")
    Path("rules.py").write_text("def limit(): return 2")
    expect_failure("rules.py", "rebuild", "-s", "rules.py", "-r", "f", "print(f())")
    expect_failure("rules.py", "rebuild", "-s", "rules.py", "-r", "f", "-w", "f", "f()")
    session("refresh")
    assert session("run", "-s", "rules.py", "-r", "f", "print(f())").stdout == "2\n"


def a_module_that_is_removed():
    Path("rules.py").write_text("LIMIT = 1")
    session("run", "-s", "rules.py", LIMIT)
    os.remove("rules.py")
    expect_failure("rules.py", "rebuild", "-s", "rules.py", LIMIT)


def a_module_that_is_mended_after_its_import_failed():
    for text, code in [("LIMIT = (1", 1), ("def f(): pass\n1 / 0", 1), ("LIMIT = 1", 0)]:
        Path("rules.py").write_text(text)
        ended = session("run", "-s", "rules.py", "-w", "x", LIMIT, code=code)
        assert "rebuild" not in ended.stderr


def sources_that_an_export_cannot_read():
    os.mkfifo("pipe.py")
    session("run", "-s", "pipe.py", "-s", "missing.py", "-s", ".", "--export", "import json")


cases(
    a_copied_project,
    a_copied_project_on_a_relative_path,
    a_copied_project_at_the_end_of_the_path,
    an_export,
    a_reload,
    a_reload_that_failed,
    an_old_function_in_a_table,
    a_module_that_is_removed,
    a_module_that_is_mended_after_its_import_failed,
    sources_that_an_export_cannot_read,
)
