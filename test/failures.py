#!/usr/bin/env python3
"""A step that fails isn't recorded, and leaves the tables as they were."""
from lib import case, load_people, session

with case("a failure that has changed a class or a function"):
    load_people()
    for code, change, read in [
        ("class kept: n = 0", "kept.n += 1", "kept.n"),
        ("def kept(seen=[]): return len(seen)", "kept.__defaults__[0].append(1)", "kept()"),
        ("kept = {'n': 0}.setdefault", "kept.__self__['n'] += 1", "kept('n')"),
    ]:
        session("run", "-w", "kept", code)
        session("run", "-r", "kept", "-w", "kept", change)
        failed = session("run", "-r", "kept", "-w", "kept", f"{change}; 1 / 0", code=1)
        assert session("run", "-r", "kept", f"print({read})").stdout == "1\n", code
        assert "steps replayed" in failed.stderr

    # A typo in a step that only uses one costs no rebuild.
    failed = session("run", "-r", "kept", "-r", "people", "-w", "people", "1 / 0", code=1)
    assert "steps replayed" not in failed.stderr

with case("an export to a full device"):
    session("run", "-w", "a", "a = [1]")
    export = 'import json\nwith open("/dev/full", "w") as f: json.dump(a, f)'
    assert "No space left on device" in session("run", "-r", "a", "--export", export, code=1).stderr
    assert session("history").stdout == "1  -> a  a = [1]\n"
