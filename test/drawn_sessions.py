#!/usr/bin/env python3
"""Draws sessions of cleaning steps and mishaps, and runs them with the Python helper.

Whatever happens, each table has to show just as it did when it was written, each replay has to run
only the steps that are needed, and no export may run twice. The argument is how many to draw.
"""
import os
import signal
import sys
from collections import namedtuple
from pathlib import Path

from lib import HELPER, Story, case, connect, seeds

PLACES = ["Oslo", "Rome", "Lima", "Bern", "Kyiv", "Riga", "Baku", "Doha", "Suva", "Zürich", "Łódź"]
NAMES = ["a", "b", "c"]
IMPORTS = "import collections, datetime, decimal, enum, pathlib\n"

# What a loader makes of a line.
CELLS = [
    "line",
    "line.encode()",
    "pathlib.PurePath(line)",
    "enum.Enum('Place', [line], module='places')[line]",
    "frozenset(line)",
    "datetime.date(2027, 1, 1 + ord(line[0]) % 28)",
    "decimal.Decimal(ord(line[0])) / 8",
    "None if line < 'M' else line",
    "(line, None, len(line))",
]

# What a step makes of the tables X and Y, and of some WORDS that are written out in its code.
CLEANINGS = [
    "set(X)",
    "list(set(X))[:5]",
    "{value: i for i, value in enumerate(set(X))}",
    "[hash(value) % 1000 for value in X]",
    "set(X) | set(Y)",
    "list(frozenset(X) ^ frozenset(Y))",
    "set(zip(X, Y))",
    "collections.Counter(list(set(X)) + list(Y))",
    "[WORDS]",
    "list({WORDS})",
    "[(word, value) for word in {WORDS} for value in list(X)[:2]]",
]

# How one terminal may differ from another.
TERMINALS = [
    {},
    {"PYTHONHASHSEED": "7"},
    {"PYTHONHASHSEED": "random"},
    {"LC_ALL": "C", "PYTHONUTF8": "0"},
    {"LC_ALL": "C.UTF-8", "TZ": "JST-9", "PADDING": "x" * 50_000},
]

# `needs` has the numbers of this version's step and of all those that it depends on.
Version = namedtuple("Version", "table shown needs")


class Session(Story):
    def __init__(self, seed):
        super().__init__(seed)
        self.versions = []
        self.exports = 0
        self.places = self.draw.choices(PLACES, k=self.draw.randint(5, 40))

    def terminal(self):
        """Draws how to start a daemon."""
        variables = self.draw.choice(TERMINALS)
        self.note(f"serve with {variables}"[:100])
        return {"helper": [sys.executable, HELPER], **variables}

    def tables(self):
        return {version.table: version for version in self.versions}

    def run(self, code, outcome="done", **declared):
        step = {"code": IMPORTS + code, "folder": os.getcwd(), **declared}
        reply = self.ask({"command": "run", **step})
        self.check(reply["outcome"] == outcome, f"{code} got {reply}")
        return reply

    def show(self, table):
        return self.run(f"print(ascii({table}))", reads=[table])["output"]

    def write(self, value, reads=(), sources=()):
        table = self.draw.choice(NAMES)
        self.note(f"{table} = {value}")
        step = self.run(f"{table} = {value}", reads=reads, writes=[table], sources=sources)["step"]
        needs = {step}.union(*(self.tables()[name].needs for name in reads))
        self.versions.append(Version(table, self.show(table), needs))

    def load(self):
        lines = "open('places', errors='replace').read().split()"
        self.write(f"[{self.draw.choice(CELLS)} for line in {lines}]", sources=["places"])

    def clean(self):
        value, reads = self.draw.choice(CLEANINGS), []
        for slot in "XY":
            if slot in value:
                reads.append(self.draw.choice(list(self.tables())))
                value = value.replace(slot, reads[-1])
        words = self.draw.sample(PLACES, self.draw.randint(3, 8))
        self.write(value.replace("WORDS", repr(words)[1:-1]), reads)

    def export(self):
        self.run("with open('exported', 'a') as file: file.write('x')", export=True)
        self.exports += 1

    def crash(self):
        self.note("crash")
        self.check_replay(self.run("import os; os._exit(1)", outcome="crashed"))

    def undo(self):
        if len(self.versions) > 1:
            self.note("undo")
            self.versions.pop()
            self.check_replay(self.ask({"command": "undo"}))

    def rebuild(self):
        self.note("rebuild")
        self.check_replay(self.ask({"command": "rebuild"}))

    def restart(self):
        self.daemon.restart(self.draw.choice([signal.SIGTERM, signal.SIGKILL]), **self.terminal())
        self.ask = connect()
        self.check_tables()

    def check_replay(self, reply):
        needed = sorted(set().union(*(version.needs for version in self.tables().values())))
        self.check(reply["rebuilt"] == {"replayed": needed, "lost": []}, f"not {needed}: {reply}")
        self.check_tables()

    def check_tables(self):
        for table, version in self.tables().items():
            shown = self.show(table)
            self.check(shown == version.shown, f"{table} was {version.shown}and is now {shown}")
        self.check(Path("exported").read_text() == "x" * self.exports, "an export was repeated")

    def play(self, daemon):
        self.daemon, self.ask = daemon, connect()
        Path("places").write_text("\n".join(self.places), encoding="utf-8")
        self.load()
        self.export()
        for _ in range(8):
            for _ in range(self.draw.randint(1, 6)):
                self.draw.choices([self.load, self.clean, self.export], weights=[3, 8, 1])[0]()
            self.draw.choice([self.crash, self.undo, self.rebuild, self.restart])()


for seed in seeds(15):
    drawn = Session(seed)
    with case(str(seed), **drawn.terminal()) as daemon:
        drawn.play(daemon)
