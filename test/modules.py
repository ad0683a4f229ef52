#!/usr/bin/env python3
"""A step runs the module file that it declares, as it is now, or fails and says what to do."""
import os
import re
from pathlib import Path

from lib import LOAD_PY, Helper, case, crash, expect_shown, session, write_files

HERE = 'import importlib, sys; sys.path.insert(0, "."); '
FULL_PATH = "import importlib, os, sys; sys.path.insert(0, os.getcwd()); "
LIMIT = HERE + "import rules; x = rules.LIMIT"


def expect_failure(file, cure, *step, cwd="."):
    """The step has to name the file and the cure, and leave the session as it was."""
    before = session("history").stdout, session("status").stdout
    error = session("run", *step, code=1, cwd=cwd).stderr
    assert f"{os.getcwd()}/{file}" in error, error
    assert re.findall("rebuild|Rename", error)[:1] == [cure], error
    assert (session("history").stdout, session("status").stdout) == before
    assert "replayed" not in error, error


def expect_lasting(table, shown):
    expect_shown(table, shown)
    crash()
    expect_shown(table, shown)


def copy_a_project(setup):
    def step(name):
        code = f"import os, sys; {setup}; import {name}; x = {name}.rows()"
        return "-s", f"{name}.py", "-s", "data.txt", "-w", "x", code

    write_files({"jan/load.py": LOAD_PY, "jan/data.txt": "1"})
    write_files({"feb/load.py": LOAD_PY, "feb/data.txt": "2"})
    session("run", *step("load"), cwd="jan")
    expect_failure("feb/load.py", "Rename", *step("load"), cwd="feb")
    expect_lasting("x", "['1']")

    os.rename("feb/load.py", "feb/load_feb.py")
    session("run", *step("load_feb"), cwd="feb")
    expect_lasting("x", "['2']")


for name, setup in [
    ("a copied project", "sys.path.insert(0, os.getcwd())"),
    ("a copied project on a relative path", 'sys.path.insert(0, ".")'),
    ("a copied project at the end of the path", "sys.path.append(os.getcwd())"),
]:
    with case(name):
        copy_a_project(setup)

with case("a copied project that sets no path"):
    write_files({"jan/lib/rules.py": "LIMIT = 1", "feb/lib/rules.py": "LIMIT = 1"})
    step = "-s", "lib/rules.py", "-w", "x", "import rules; x = rules.__file__"
    session("run", "import os, sys; sys.path.append(os.path.abspath('jan/lib'))")
    session("run", *step, cwd="jan")
    expect_failure("feb/lib/rules.py", "Rename", *step, cwd="feb")

with case("a project that is linked to the original"):
    write_files({"jan/load.py": LOAD_PY, "jan/rules.py": "LIMIT = 1", "feb/data.txt": "2"})
    session("run", HERE + "import load, rules", cwd="jan")
    os.link("jan/load.py", "feb/load.py")
    os.symlink("../jan/rules.py", "feb/rules.py")
    session("run", "-s", "rules.py", LIMIT, cwd="feb")
    expect_failure("feb/load.py", "Rename", "-s", "load.py", HERE + "import load", cwd="feb")

with case("a project that is moved"):
    write_files({"jan/rules.py": "LIMIT = 1"})
    session("run", "-s", "rules.py", LIMIT, cwd="jan")
    os.rename("jan", "feb")
    expect_failure("feb/rules.py", "rebuild", "-s", "rules.py", LIMIT, cwd="feb")
    session("rebuild")
    session("run", "-s", "rules.py", LIMIT, cwd="feb")

with case("a copy that is reloaded over the original"):
    write_files({"jan/rules.py": "LIMIT = 1", "feb/rules.py": ""})
    reload = HERE + "importlib.reload(sys.modules['rules'])"
    session("run", LIMIT, cwd="jan")
    session("run", reload, cwd="feb")
    for code in [LIMIT, reload]:
        expect_failure("feb/rules.py", "Rename", "-s", "rules.py", code, cwd="feb")

with case("both copies declared"):
    write_files({"jan/rules.py": "LIMIT = 1", "feb/rules.py": "LIMIT = 2"})
    both = "-s", "../jan/rules.py", "-s", "../feb/rules.py"
    for add in ["insert(0, os.getcwd())", "append(os.getcwd())"]:
        code = f"import os, sys; sys.path.{add}; import rules"
        session("run", *both, code, cwd="jan")
        expect_failure("feb/../feb/rules.py", "Rename", *both, code, cwd="feb")
        session("rebuild")

with case("the original inside a shared module"):
    write_files({"jan/rules.py": "LIMIT = 1", "feb/rules.py": "LIMIT = 2"})
    Path("shared.py").write_text("from rules import LIMIT")
    code = HERE + "sys.path.append('..'); import shared"
    step = "-s", "../shared.py", "-s", "rules.py", code
    session("run", HERE + "import rules", cwd="jan")
    session("run", *step, cwd="jan")
    expect_failure("feb/rules.py", "Rename", *step, cwd="feb")

with case("a module that puts an object in its place"):
    text = "import sys\nclass Rules:\n  LIMIT = 1\n  def f(): pass\nsys.modules[__name__] = Rules()"
    write_files({"jan/rules.py": text, "feb/rules.py": text})
    for _ in range(2):
        session("run", "-s", "rules.py", LIMIT, cwd="jan")
    expect_failure("feb/rules.py", "Rename", "-s", "rules.py", LIMIT, cwd="feb")

with case("a name that a library has"):
    Path("copy.py").write_text("LIMIT = 1")
    session("run", "-s", "copy.py", HERE + "import dataclasses")  # That imports the library's.
    for ending in ["pass", "1 / 0"]:
        code = f"{HERE}\ntry: import copy\nexcept BaseException: {ending}"
        expect_failure("copy.py", "Rename", "-s", "copy.py", code)

with case("names that only seem to clash"):
    write_files({"rules.py": "LIMIT = 1", "feb/rules.py": "LIMIT = 2", "feb/json.py": ""})
    write_files({"tools/rules.py": "from rules import LIMIT"})
    session("run", "-s", "rules.py", LIMIT + "; rules.seen = True")
    for source, code, printed in [
        ("feb/rules.py", "from feb import rules; print(rules.LIMIT)", "2"),
        ("feb/rules.py", "exec(open('feb/rules.py').read()); print(LIMIT)", "2"),
        ("feb/json.py", "import json, feb.json; print(json.dumps(3))", "3"),
        ("tools/rules.py", "from tools.rules import LIMIT; print(LIMIT)", "1"),
        ("rules.py", "import rules; print(rules.seen)", "True"),
    ]:
        assert session("run", "-s", source, HERE + code).stdout == f"{printed}\n", code

with case("an export"):
    export = "-s", "report.py", "--export", HERE + "import report; report.write()"
    Path("report.py").write_text('def write(): open("out.txt", "w").write("old")')
    for _ in range(2):
        session("run", *export)
        assert Path("out.txt").read_text() == "old"

    os.remove("out.txt")
    Path("report.py").write_text('def write(): open("out.txt", "w").write("new")')
    expect_failure("report.py", "rebuild", *export)
    assert not Path("out.txt").exists()
    session("rebuild")
    session("run", *export)
    assert Path("out.txt").read_text() == "new"

with case("an export that imports nothing"):
    Path("rules.py").write_text("LIMIT = 1")
    session("run", "-s", "rules.py", "-w", "x", LIMIT)
    Path("rules.py").write_text("LIMIT = 2")
    export = "-s", "rules.py", "--export", 'open("out.txt", "w").write("x")'
    expect_failure("rules.py", "rebuild", *export)
    assert not Path("out.txt").exists()
    expect_shown("x", "1")

with case("an edited module"):
    step = "-s", "rules.py", "-w", "x", FULL_PATH + "import rules; x = rules.LIMIT"
    Path("rules.py").write_text("LIMIT = 1")
    session("run", *step)
    Path("rules.py").write_text("LIMIT = 200")
    expect_failure("rules.py", "rebuild", *step)
    expect_shown("x", "1")

    session("rebuild", "--force", code=3)
    session("run", *step)
    expect_lasting("x", "200")

for name, setup, edited, shown in [
    ("a reload after a name is deleted", HERE, "", "99"),
    ("a reload after a value is changed", FULL_PATH, "LIMIT = 2", "2"),
]:
    with case(name):
        code = setup + 'import rules; importlib.reload(rules); x = getattr(rules, "LIMIT", 99)'
        step = "-s", "rules.py", "-w", "x", code
        Path("rules.py").write_text("LIMIT = 1")
        for _ in range(2):
            session("run", *step)
            expect_shown("x", "1")

        Path("rules.py").write_text(edited)
        expect_failure("rules.py", "rebuild", *step)
        expect_shown("x", "1")

        session("rebuild", code=1)
        session("refresh")
        session("run", *step)
        expect_lasting("x", shown)

with case("a reload that failed"):
    Path("rules.py").write_text("LIMIT = 1")
    session("run", "-s", "rules.py", "-w", "x", LIMIT)
    Path("rules.py").write_text("LIMIT = (2")
    session("run", "import importlib, rules; importlib.reload(rules)", code=1)
    expect_failure("rules.py", "rebuild", "-s", "rules.py", "-w", "x", LIMIT)
    assert session("history").stdout.count("\n") == 1

with case("an old function in a table"):
    Path("rules.py").write_text("def limit(): return 1")
    session("run", "-s", "rules.py", "-w", "f", HERE + "from rules import limit as f")
    session("run", "import sys; del sys.modules['rules']")
    Path("rules.py").write_text("def limit(): return 2")
    expect_failure("rules.py", "rebuild", "-s", "rules.py", "-r", "f", "print(f())")
    expect_failure("rules.py", "rebuild", "-s", "rules.py", "-r", "f", "-w", "f", "f()")
    session("refresh")
    assert session("run", "-s", "rules.py", "-r", "f", "print(f())").stdout == "2\n"

with case("a module that is removed"):
    Path("rules.py").write_text("LIMIT = 1")
    session("run", "-s", "rules.py", LIMIT)
    os.remove("rules.py")
    expect_failure("rules.py", "rebuild", "-s", "rules.py", LIMIT)

with case("a module that is mended after its import failed"):
    for text, code in [("LIMIT = (1", 1), ("def f(): pass\n1 / 0", 1), ("LIMIT = 1", 0)]:
        Path("rules.py").write_text(text)
        ended = session("run", "-s", "rules.py", "-w", "x", LIMIT, code=code)
        assert "rebuild" not in ended.stderr

with case("sources that an export cannot read"):
    os.mkfifo("pipe.py")
    session("run", "-s", "pipe.py", "-s", "missing.py", "-s", ".", "--export", "import json")

with case("an old step keeps the old check"):
    # That comes after the step has run, and only if it writes a table.
    for first_edition, edition in [(1, 1), (2, 2), (3, 2)]:
        helper = Helper()
        step = dict(code=f"{LIMIT}; print(x)", sources=["rules.py"])
        Path("rules.py").write_text("LIMIT = 1")
        assert helper.ask(**step, writes=["x"], edition=first_edition)["ok"]
        assert helper.ask(**step, writes=["x"], edition=edition)["ok"]

        Path("rules.py").write_text("LIMIT = 2")
        assert helper.ask(**step, edition=edition)["ok"]
        answer = helper.ask(**step, writes=["x"], edition=edition)
        problem = f"another version of {os.getcwd()}/rules.py is imported already, so rebuild first"
        assert (answer["error"], answer["output"]) == (f"ImportError: {problem}", "1\n"), answer
        helper.finish()
