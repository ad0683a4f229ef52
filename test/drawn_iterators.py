#!/usr/bin/env python3
"""Draws iterators, views and containers, and gives the Python helper steps that write them.

If a step is done, every later step has to read all the rows that the step itself would have,
however others have read the table or failed. It has to fail just if README.md's rule refuses the
table. Steps of editions 1 and 2 keep the rules that they had. The argument is how many to draw.
"""
from pathlib import Path

from lib import Helper, Story, seeds

PRELUDE = """
import collections, csv, gzip, io, itertools, os, sqlite3

class Pages:
    def __init__(self, rows): self.rows = iter(rows)
    def __iter__(self): return self
    def __next__(self): return next(self.rows)

class Bare:
    def __init__(self, rows): self.take = lambda rows=iter(rows): next(rows)
    def __next__(self): return self.take()

class Holder:
    def __init__(self, rows): self.rows = rows
    def __iter__(self): return Bare(self.rows)

def each(rows): yield from rows

def in_class(rows):
    return type('Rows', (Pages,), {'rows': iter(rows), '__init__': lambda _: None})()
"""

SEQUENCES = ["['a', 'b', 'a']", "('a',)", "[]"]
LISTS = [*SEQUENCES, "{'a': 1}", "'ab'"]
STARTS = [
    "open('lines')",
    "io.StringIO('a')",
    "gzip.open('lines.gz', 'rt')",
    "iter(open('lines').readline, '')",
    "iter(['', 'a', 'b'].pop, '')",
    "os.scandir('empty')",
    "sqlite3.connect(':memory:').execute('select 1')",
    *(
        f"{mapping}({{'a': 1}}).{view}()"
        for mapping in ["dict", "collections.OrderedDict", "collections.ChainMap"]
        for view in ["keys", "values", "items"]
    ),
]

# Each makes an iterator of the rows in X. A table may be made of the first few, over a sequence.
PLAIN_WRAPPERS = [
    "iter(X)",
    "filter(None, X)",
    "filter(lambda row: row, X)",
    "filter(lambda row, seen=[]: row not in seen and not seen.append(row), X)",
    "filter(lambda _, turns=itertools.count(): next(turns) < 2, X)",
]
WRAPPERS = [
    "(row for row in X)",
    "each(X)",
    "map(str, X)",
    "enumerate(X)",
    "zip(X, range(9))",
    "itertools.chain(X, 'z')",
    "itertools.islice(X, 1)",
    "itertools.tee(X)[0]",
    "csv.reader(map(str, X))",
    "csv.DictReader(map(str, X))",
    "Pages(X)",
    "in_class(X)",
    "filter(None, Holder(X))",
    "iter(lambda rows=iter(X): next(rows, None), None)",
    "map(lambda _, rows=iter(X): next(rows, None), 'abc')",
]

# What's inside one of these isn't looked at.
CONTAINERS = ["[X]", "{'rows': X}", "list(X)"]


def printing(rows):
    """Anything else is shown by its type, or as an iterator, whose copy may be of another type."""
    kind = "'iterator' if hasattr(row, '__next__') else type(row).__name__"
    return f"print([row if type(row) is str else {kind} for row in {rows}])"


def read(helper, table):
    """Returns none if it can't be read."""
    answer = helper.ask(printing(table), reads=[table])
    return answer["output"] if answer["ok"] else None


def try_step(helper, seed):
    story = Story(seed)
    draw, check = story.draw, story.check
    value = start = draw.choice(draw.choice([LISTS, STARTS]))
    choices = draw.choice([PLAIN_WRAPPERS, PLAIN_WRAPPERS + WRAPPERS, WRAPPERS])
    wrappers = draw.choices(choices, k=draw.randint(0, 2))
    for wrapper in wrappers:
        value = wrapper.replace("X", value)
    container = draw.choice(CONTAINERS) if draw.random() < 0.2 else None
    if container:
        value = container.replace("X", value)
    story.note(value)

    answer = helper.ask(f"{PRELUDE}unchecked = {value}", writes=["unchecked"], edition=1)
    check(answer["ok"], f"a step of edition 1 got {answer}")
    can_be_copied = read(helper, "unchecked") is not None
    answer = helper.ask(f"{PRELUDE}old = {value}", writes=["old"], edition=2)
    check(answer["ok"] == bool(container or can_be_copied), f"a step of edition 2 got {answer}")

    own_reading = f"{PRELUDE}rows = {value}; print(hasattr(rows, '__next__')); {printing('rows')}"
    is_iterator, all_rows = helper.ask(own_reading)["output"].split("\n", 1)

    helper.ask("rows = ['old']; other = ['old']", writes=["rows", "other"])
    code = f"{PRELUDE}rows = {value}; other = ['new']; unwritten = each([])"
    answer = helper.ask(code, writes=draw.sample(["rows", "other"], 2))
    if answer["ok"]:
        expected = all_rows if can_be_copied else None
        for look in ["", "next(iter(rows), None)", "list(rows); 1 / 0"]:
            helper.ask(look, reads=["rows"])
            check(read(helper, "rows") == expected, f"it doesn't read as {expected}")
    else:
        check(" rows " in answer["error"] and "list(...)" in answer["error"], f"it got {answer}")
        check(answer["unchanged"], "a slip would cost a rebuild")
        check(read(helper, "rows") == read(helper, "other") == "['old']\n", "a table changed")

    is_plain = start in SEQUENCES and set(wrappers) <= set(PLAIN_WRAPPERS)
    is_allowed = is_plain if is_iterator == "True" else bool(container or can_be_copied)
    check(answer["ok"] == is_allowed, f"it got {answer}")


Path("lines").write_text("a\nb\n")
Path("empty").mkdir()
helper = Helper(PYTHONWARNINGS="ignore")
helper.ask("import gzip; gzip.open('lines.gz', 'wt').write('a')")
for seed in seeds(1000):
    try_step(helper, seed)

# Writing a table that's no iterator mustn't cost a copy of it, or a look inside.
WATCHED = """
class Watched(BASE):
    def __deepcopy__(self, *_): print("copied")
    def __iter__(self): print("visited")
    def __getattr__(self, name): print("asked for", name)
table = Watched()
"""
for base in ["list", "dict", "object"]:
    answer = helper.ask(WATCHED.replace("BASE", base), writes=["table"])
    assert answer["ok"] and answer["output"] == "", answer
helper.finish()
