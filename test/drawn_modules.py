#!/usr/bin/env python3
"""Draws sessions that import and edit the user's own modules, and gives them to the Python helper.

A step that declares its modules may only succeed with what a replay would give, which is what it
gives alone in a fresh helper. It may only fail if another version has been imported before. The
argument is how many to draw.
"""
import os
import random
import sys
from pathlib import Path

from lib import Helper

PLACES = ["Oslo", "Rome", "Lima", "Bern", "Kyiv", "Riga", "Baku", "Doha", "Suva", "Zürich", "Łódź"]
FOLDERS = ["first", "second"]
FILES = ["rules.py", "tools/__init__.py", "tools/rules.py"]

# Ways to use modules, each with the files that it loads.
USES = {
    "import rules; t = rules.values": ["rules.py"],
    "from rules import values as t": ["./rules.py"],
    "import outer; t = outer.values": ["outer.py", "rules.py"],
    "import tools; t = tools.values": ["tools/__init__.py"],
    "from tools import rules; t = rules.values": ["tools/__init__.py", "tools/rules.py"],
    "import rules, tools.rules; t = rules.values + tools.rules.values": FILES,
}
STEP = "import os, sys; sys.path.insert(0, os.getcwd()); {}; print(ascii(t)); os.chdir('/')"


class Session:
    def __init__(self, seed):
        self.draw = random.Random(seed)
        self.story = [f"session {seed}"]
        self.edits = 0
        for folder in FOLDERS:
            os.makedirs(f"{folder}/tools")
            Path(folder, "outer.py").write_text(f"from rules import values  # in {folder}")
            for file in FILES:
                self.write(Path(folder, file))
        self.folder = FOLDERS[0]
        self.start()

    def start(self):
        self.helper = Helper(PYTHONDONTWRITEBYTECODE="")
        self.imported = {}  # what each file held when this helper first loaded one of its name

    def check(self, is_true, complaint):
        assert is_true, "\n".join([complaint, *self.story])

    def write(self, path):
        """Every version has the same size and time, which is all that Python's cache compares."""
        self.edits += 1
        words = repr(self.draw.sample(PLACES, self.draw.randint(3, 8)))[1:-1]
        path.write_bytes(f"values = [{self.edits}] + list({{{words}}})".encode().ljust(200))
        os.utime(path, (10**9, 10**9))

    def edit(self):
        path = Path(self.folder, self.draw.choice(FILES))
        self.story.append(f"edit {path}")
        self.write(path)

    def touch(self):
        path = Path(self.folder, self.draw.choice(FILES))
        self.story.append(f"touch {path}")
        path.touch()

    def move(self):
        self.folder = self.draw.choice(FOLDERS)
        self.story.append(f"cd {self.folder}")

    def restart(self):
        self.story.append("restart")
        self.helper.finish()
        self.start()

    def pick_use(self):
        """Returns a use, and whether the helper has met no other version of its files."""
        use = self.draw.choice(list(USES))
        self.story.append(use)
        now = {Path(file): Path(self.folder, file).read_bytes() for file in USES[use]}
        self.imported = {**now, **self.imported}
        return use, now.items() <= self.imported.items()

    def try_out(self):
        """A step that writes no table needn't declare anything."""
        use, _ = self.pick_use()
        answer = self.helper.ask(STEP.format(use), folder=self.folder)
        self.check(answer["ok"], f"it got {answer}")

    def step(self):
        use, is_current = self.pick_use()
        step = dict(code=STEP.format(use), writes=["t"], sources=USES[use], folder=self.folder)
        answer = self.helper.ask(**step)
        if not answer["ok"]:
            self.check(not is_current and answer["unchanged"], f"it got {answer}")
            return

        # Python's cache isn't a source, so a replay may find none.
        for cache in list(Path().rglob("*.pyc")):
            cache.unlink()
        fresh = Helper(PYTHONDONTWRITEBYTECODE="")
        replayed = fresh.ask(**step)["output"]
        fresh.finish()
        self.check(answer["output"] == replayed, f"it gave {answer['output']}and then {replayed}")

    def play(self):
        deeds = [self.step, self.try_out, self.edit, self.touch, self.move, self.restart]
        for deed in self.draw.choices(deeds, weights=[8, 2, 3, 1, 1, 2], k=20):
            deed()
        self.helper.finish()


for seed in range(int(sys.argv[1]) if len(sys.argv) > 1 else 10):
    os.mkdir(str(seed))
    os.chdir(str(seed))
    Session(seed).play()
    os.chdir("..")
