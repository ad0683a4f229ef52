#!/usr/bin/env python3
"""Draws steps that tidy nothing up, and gives them to the Python helper directly.

Once a step is answered, what it wrote has to be in its file, since the helper may be killed next.
Its copies of the tables have to be gone too, unless something that it left behind can still use
them. The argument is how many to draw.
"""
import gzip
import zipfile
from pathlib import Path

from lib import Helper, Story, seeds

PRELUDE = """
import csv, dataclasses, functools, gzip, io, sys, weakref, zipfile
sys.copy_of_table = weakref.ref(table)
"""

# Each writes TEXT to PATH, and leaves it open.
PLAIN_WRITERS = [
    "file = open(PATH, 'w'); file.write(TEXT)",
    "file = open(PATH, 'ab'); file.write(TEXT.encode())",
    "file = open(PATH, 'w+'); print(TEXT, end='', file=file)",
    "writer = csv.writer(open(PATH, 'w'), lineterminator=''); writer.writerow([TEXT])",
    "files = {'key': [open(PATH, 'w')]}; files['key'][0].write(TEXT)",
    "file = io.TextIOWrapper(open(PATH, 'wb')); file.write(TEXT)",
    "file = open(PATH, 'w')\ndef emit(text): file.write(text)\nemit(TEXT)",
]


def read_zip(path):
    return zipfile.ZipFile(path).read("member").decode()


# These aren't whole until they're closed. Each has a way to read it back.
PACKED_WRITERS = {
    "file = gzip.open(PATH, 'wt'); file.write(TEXT)": lambda path: gzip.open(path, "rt").read(),
    "archive = zipfile.ZipFile(PATH, 'w'); archive.writestr('member', TEXT)": read_zip,
}

# Other things that a step may do, before or after that.
HABITS = [
    "def double(x): return 2 * x",
    "key = lambda row: row[0]",
    "class Row:\n  def __init__(self): self.cells = table\nrow = Row()",
    "@dataclasses.dataclass\nclass Point:\n  def norm(self): return 0",
    "@functools.lru_cache\ndef cached(x): return x\ncached(1)",
    "lazy = (x for x in table); next(lazy)",
    "try: 1 / 0\nexcept Exception as error: problem = error",
    "everything = globals()",
    "rows = [[i] for i in range(30_000)]",  # Python collects garbage meanwhile.
    "unread = open(sys.executable, 'rb'); closed = open('/dev/null', 'w'); closed.close()",
]

# These leave behind a function that still needs the step's variables. Each has a way to call it.
KEEPERS = {
    "def kept(): return sorted(table)": "kept()",
    "sys.kept = lambda: sorted(table); kept = None": "__import__('sys').kept()",
}


def try_step(helper, seed):
    story = Story(seed)
    draw, check = story.draw, story.check
    keeper = draw.choice([None, None, None, *KEEPERS])
    writer = draw.choice(PLAIN_WRITERS + ([] if keeper else list(PACKED_WRITERS)))
    lines = [writer, *draw.sample(HABITS, draw.randint(0, 3)), *([keeper] if keeper else [])]
    draw.shuffle(lines)
    fails = not keeper and draw.random() < 0.25
    if fails:
        lines.append("1 / 0")

    path, size = Path(f"file{seed}"), draw.choice([1, 5000, 20_000])
    code = "\n".join([f"PATH, TEXT = '{path}', 'x' * {size}", *lines])
    story.note(code)

    answer = helper.ask(PRELUDE + code, reads=["table"], writes=["kept"] if keeper else [])
    check(answer["ok"] != fails, f"it got {answer}")
    written = PACKED_WRITERS.get(writer, Path.read_text)(path)
    check(written == "x" * size, f"the file has {len(written)} characters")
    if keeper:
        answer = helper.ask(f"print({KEEPERS[keeper]})", reads=["kept"])
        check(answer["output"] == "[1, 2]\n", f"its function got {answer}")
    else:
        answer = helper.ask("import sys; print(sys.copy_of_table())")
        check(answer["output"] == "None\n", "its copy of the table is still in memory")


helper = Helper()
helper.ask("table = {1, 2}", writes=["table"])
for seed in seeds(400):
    try_step(helper, seed)
helper.finish()
