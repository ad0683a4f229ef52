#!/usr/bin/env python3
"""Draws iterators, views and containers, and gives the Python helper steps that write them.

The reference is a step of edition 1, which is never checked. A new step has to fail just if its
table is an iterator or a view that couldn't be read then, and otherwise to read the same. The
argument is how many to draw.
"""
import random
import sys
from pathlib import Path

from lib import Helper

PRELUDE = """
import collections, csv, gzip, io, itertools, os, sqlite3

class Pages:
    def __init__(self, rows): self.rows = iter(rows)
    def __iter__(self): return self
    def __next__(self): return next(self.rows)

def each(rows): yield from rows
"""

LISTS = ["['a', 'b']", "{'a': 1}", "('a',)", "'ab'", "[]"]
STARTS = [
    "open('lines')",
    "io.StringIO('a')",
    "gzip.open('lines.gz', 'rt')",
    "os.scandir('empty')",
    "sqlite3.connect(':memory:').execute('select 1')",
    *(
        f"{mapping}({{'a': 1}}).{view}()"
        for mapping in ["dict", "collections.OrderedDict", "collections.ChainMap"]
        for view in ["keys", "values", "items"]
    ),
]

# Each makes an iterator of the rows in X.
WRAPPERS = [
    "(row for row in X)",
    "each(X)",
    "iter(X)",
    "filter(lambda row: row, X)",
    "map(str, X)",
    "enumerate(X)",
    "zip(X, range(9))",
    "itertools.chain(X, 'z')",
    "itertools.islice(X, 1)",
    "itertools.tee(X)[0]",
    "csv.reader(map(str, X))",
    "csv.DictReader(map(str, X))",
    "Pages(X)",
]

# What's inside one of these isn't looked at.
CONTAINERS = ["[X]", "{'rows': X}", "list(X)"]


def read(helper, table):
    """Returns none if it can't be read. Anything that has an address is shown by its type."""
    show = f"print([row if type(row) is str else type(row) for row in {table}])"
    answer = helper.ask(show, reads=[table])
    return answer["output"] if answer["ok"] else None


def try_step(helper, seed):
    draw = random.Random(seed)
    value = draw.choice(draw.choice([LISTS, STARTS]))
    for wrapper in draw.choices(WRAPPERS, k=draw.randint(0, 2)):
        value = wrapper.replace("X", value)
    is_contained = draw.random() < 0.2
    if is_contained:
        value = draw.choice(CONTAINERS).replace("X", value)

    def check(is_true, complaint):
        assert is_true, f"{complaint}, in step {seed}: {value}"

    answer = helper.ask(f"{PRELUDE}unchecked = {value}", writes=["unchecked"], edition=1)
    check(answer["ok"], f"an old step got {answer}")
    expected = read(helper, "unchecked")

    helper.ask("rows = ['old']; other = ['old']", writes=["rows", "other"])
    code = f"{PRELUDE}rows = {value}; other = ['new']; unwritten = each([])"
    answer = helper.ask(code, writes=draw.sample(["rows", "other"], 2))
    check(answer["ok"] == (is_contained or expected is not None), f"it got {answer}")
    if answer["ok"]:
        for _ in range(2):
            check(read(helper, "rows") == expected, f"it doesn't read as {expected}")
    else:
        check(" rows " in answer["error"] and "list(...)" in answer["error"], f"it got {answer}")
        check(answer["unchanged"], "a slip would cost a rebuild")
        check(read(helper, "rows") == read(helper, "other") == "['old']\n", "a table changed")


Path("lines").write_text("a\nb\n")
Path("empty").mkdir()
helper = Helper(PYTHONWARNINGS="ignore")
helper.ask("import gzip; gzip.open('lines.gz', 'wt').write('a')")
for seed in range(int(sys.argv[1]) if len(sys.argv) > 1 else 600):
    try_step(helper, seed)

# Writing a table that's no iterator mustn't cost a copy of it, or a look inside.
WATCHED = """
class Watched(BASE):
    def __deepcopy__(self, *_): print("copied")
    def __iter__(self): print("visited")
    def __getattr__(self, name): print("asked for", name)
table = Watched()
"""
for base in ["list", "dict", "object"]:
    answer = helper.ask(WATCHED.replace("BASE", base), writes=["table"])
    assert answer["ok"] and answer["output"] == "", answer
helper.finish()
