#!/usr/bin/env python3
"""Draws steps that change all that they can reach, and gives them to the Python helper directly.

A step may only change the tables that it declares with -w. One that fails may change none, since
the daemon takes the helper's word for that and skips a rebuild. The argument is how many to draw.
"""
from lib import Helper, Story, seeds

NAMES = ["a", "b", "c", "d"]

PRELUDE = """
import argparse, array, collections, os, sys

def spoil(value, seen):
    if id(value) in seen: return
    seen[id(value)] = value
    if isinstance(value, argparse.Namespace): value = vars(value)
    if isinstance(value, (list, tuple, collections.deque)):
        for item in value: spoil(item, seen)
    if isinstance(value, dict):
        for item in value.values(): spoil(item, seen)
        value[f"key{len(value)}"] = 1
    if isinstance(value, set): value.add(len(value))
    if isinstance(value, (list, collections.deque, bytearray, array.array)): value.append(1)
"""

LEAVES = ["[0]", "{0}", "bytearray(b'x')", "array.array('i', [0])", "'text'", "None"]

# X is another value, which may be one of the step's inputs.
SHAPES = [
    "[X, X]",
    "(X,)",
    "{'key': X}",
    "[X] * 2",
    "collections.deque([X])",
    "collections.defaultdict(list, key=X)",
    "collections.namedtuple('Row', 'cell')(X)",
    "argparse.Namespace(field=X)",
    "(lambda ring: ring.append(ring) or ring)([X])",
]

# These come after the step has spoiled its inputs and assigned its outputs. WRITTEN is its last
# output, and HIDDEN a table that it didn't declare.
SUCCESSES = [
    "",
    "HIDDEN = [9]",
    "leftover = 1",
    "os.chdir('/dev')",
    "sys.stdout.close()",
    "os.wait() if os.fork() else sys.exit()",
    "os.wait() if os.fork() else None",
]
FAILURES = [
    "1 / 0",
    "sys.exit(0)",
    "raise KeyboardInterrupt",
    "raise MemoryError",
    "(lambda f: f(f))(lambda f: f(f))",
    "raise type('Unprintable', (Exception,), {'__str__': lambda _: 1 / 0})",
    "this isn't Python",
    "del WRITTEN",
    "HIDDEN",
    "leftover",
]


class Session(Story):
    def __init__(self, seed):
        super().__init__(seed)
        self.shown = {}
        self.helper = Helper()

    def value(self, inputs, depth):
        if depth == 0:
            return self.draw.choice(inputs + self.draw.sample(LEAVES, 2))
        return self.draw.choice(SHAPES).replace("X", self.value(inputs, depth - 1))

    def step(self):
        reads = self.draw.sample(sorted(self.shown), self.draw.randint(0, min(2, len(self.shown))))
        writes = self.draw.sample(NAMES, self.draw.randint(0, 2))
        lines = [f"spoil({name}, {{}})" for name in reads]

        # An output may share its parts with an input or another output. Only small inputs are
        # used, or the tables would double at each step.
        inputs = [name for name in reads if len(self.shown[name]) < 500]
        for name in writes:
            if name not in reads or self.draw.random() < 0.5:
                lines.append(f"{name} = {self.value(inputs, self.draw.randint(0, 2))}")
                inputs.append(name)
        lines += [f"print(repr({name}))" for name in writes]

        ending = self.draw.choice(self.draw.choice([SUCCESSES, FAILURES]))
        hidden = [name for name in NAMES if name not in reads + writes] or ["missing"]
        lines.append(
            ending.replace("HIDDEN", self.draw.choice(hidden))
            .replace("WRITTEN", writes[-1] if writes else "missing")
        )

        self.note(f"reads {reads}, writes {writes}: {'; '.join(lines)}")
        answer = self.helper.ask(PRELUDE + "\n".join(lines), reads, writes)
        self.check(answer["ok"] == (ending in SUCCESSES), f"it got {answer}")
        if answer["ok"]:
            self.shown.update(zip(writes, answer["output"].splitlines()))
        else:
            self.check(answer["unchanged"], "a typo would cost a rebuild")

    def check_tables(self):
        for name in NAMES:
            answer = self.helper.ask(f"print(repr({name}), end='')", [name], [])
            now = answer["output"] if answer["ok"] else None
            self.check(now == self.shown.get(name), f"{name} was {self.shown.get(name)}, not {now}")

    def play(self):
        for _ in range(100):
            self.step()
            self.check_tables()
        self.helper.finish()


for seed in seeds(10):
    Session(seed).play()
