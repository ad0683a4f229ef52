#!/usr/bin/env python3
"""Draws scripts that depend on their own name, and adds them as steps to an old session.

Each has to print and make what it does when Python runs it from a file. After any replay, those
tables and the old ones have to be as they were. The argument is how many sessions to draw.
"""
import random
import subprocess
import sys
from pathlib import Path

from lib import case, crash, expect_shown, seeds, session
from old_histories import EDITION_1

# What a script may add to its list of rows.
VALUES = [
    "len(rows)",
    "__name__",
    "globals().get('__name__')",
    "(lambda: 0).__module__",
    "type('Row', (), {})",
    "dataclasses.dataclass(Row).__module__",
    "logging.getLogger(__name__).name",
    "json.__name__",
]

# Where it may do that WORK.
LAYOUTS = [
    "WORK",
    "if __name__ == '__main__': WORK",
    "if __name__ != '__main__': WORK",
    "if __name__ == '__main__': WORK\nelse: rows.clear()",
    "def main(): WORK\nif __name__ == '__main__': main()",
    "def run():\n  if __name__ == '__main__': WORK\nrun()",
    "class Job:\n  if __name__ == '__main__': WORK",
    "exec(\"if __name__ == '__main__': WORK\")",
]


def draw_script(draw):
    parts = ["import dataclasses, json, logging", "class Row: cell: 'int'", "rows = []"]
    for layout in draw.choices(LAYOUTS, k=draw.randint(1, 3)):
        parts.append(layout.replace("WORK", f"rows.append({draw.choice(VALUES)})"))
    return "\n".join([*parts, "print(rows)"])


def play(draw, daemon):
    tables = dict(EDITION_1.tables)
    for _ in range(4):
        for _ in range(3):
            script, table = draw_script(draw), draw.choice(["a", "b", "c", None])
            Path("script.py").write_text(script)
            expected = subprocess.check_output([sys.executable, "script.py"], text=True)
            step = ["-w", table, f"{script}\n{table} = rows"] if table else ["--export", script]
            printed = session("run", *step).stdout
            assert printed == expected, f"it printed {printed}and not {expected}for:\n{script}"
            if table:
                tables[table] = expected.strip()

        mishap = draw.choice(["crash", "undo", "restart"])
        if mishap == "crash":
            crash()
        elif mishap == "undo":
            session("run", "-w", "people", "people = []")
            session("undo")
        else:
            daemon.restart()
        for table, shown in tables.items():
            expect_shown(table, shown)


for seed in seeds(5):
    with case(str(seed), EDITION_1) as daemon:
        play(random.Random(seed), daemon)
