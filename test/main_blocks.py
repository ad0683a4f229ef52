#!/usr/bin/env python3
"""A step runs as __main__, unless it was recorded before steps did."""
import json
from pathlib import Path

import old_session
from lib import crash, expect_shown, load_people, new_folder, restart, session, start_daemon

IF_MAIN = 'if __name__ == "__main__": '
ANN = {"name": "ann", "age": "31"}

with new_folder("a new session"):
    daemon = start_daemon()
    load_people()
    clean = 'people = [p for p in people if p["age"]]'
    session("run", "-r", "people", "-w", "people", IF_MAIN + clean)
    expect_shown("people", str([ANN]))
    crash()
    expect_shown("people", str([ANN]))
    restart(daemon)
    expect_shown("people", str([ANN]))

    export = 'import json; json.dump(people, open("clean.json", "w"))'
    session("run", "-r", "people", "--export", IF_MAIN + export)
    assert json.loads(Path("clean.json").read_text()) == [ANN]

    for call in ["exit()", "import sys; sys.exit(0)"]:
        failed = session("run", "-w", "people", f"people = []\n{IF_MAIN}{call}", code=1)
        assert failed.stderr.startswith("the step failed: SystemExit"), failed
        expect_shown("people", str([ANN]))

with new_folder("an old session"):
    old_session.install()
    daemon = start_daemon()
    for table, shown in old_session.TABLES.items():
        expect_shown(table, shown)

    session("run", "-w", "name", "name = __name__")
    restart(daemon)
    for table, shown in {**old_session.TABLES, "name": "__main__"}.items():
        expect_shown(table, shown)
