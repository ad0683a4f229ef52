#!/usr/bin/env python3
"""A step runs as __main__. editions.py has the steps from before they did."""
import json
from pathlib import Path

from lib import case, crash, expect_shown, load_people, session

IF_MAIN = 'if __name__ == "__main__": '
ANN = {"name": "ann", "age": "31"}

with case("a new session") as daemon:
    load_people()
    clean = 'people = [p for p in people if p["age"]]'
    session("run", "-r", "people", "-w", "people", IF_MAIN + clean)
    expect_shown("people", str([ANN]))
    crash()
    expect_shown("people", str([ANN]))
    daemon.restart()
    expect_shown("people", str([ANN]))

    export = 'import json; json.dump(people, open("clean.json", "w"))'
    session("run", "-r", "people", "--export", IF_MAIN + export)
    assert json.loads(Path("clean.json").read_text()) == [ANN]

    for call in ["exit()", "import sys; sys.exit(0)"]:
        failed = session("run", "-w", "people", f"people = []\n{IF_MAIN}{call}", code=1)
        assert failed.stderr.startswith("the step failed: SystemExit"), failed
        expect_shown("people", str([ANN]))
