#!/usr/bin/env python3
"""Draws sessions that import, edit and copy modules, and gives them to the Python helper.

A step that declares its modules may only succeed with what it gives alone in a fresh helper,
whether or not it writes a table. It may only fail if the helper has met another version or another
copy of one, and then it has to name a declared file, and mustn't have written anything. The
argument is how many to draw.
"""
import os
import shutil
import zipfile
from collections import defaultdict
from pathlib import Path

from lib import Helper, Story, new_folder, seeds

PLACES = ["Oslo", "Rome", "Lima", "Bern", "Kyiv", "Riga", "Baku", "Doha", "Suva", "Zürich", "Łódź"]
FOLDERS = ["first", "second"]
PACKAGE = ["tools/__init__.py", "tools/rules.py"]
FILES = ["rules.py", *PACKAGE, "loose/rules.py", "v2.py", "site-packages/vendor.py", "lib.zip"]
LINKS = {"common": "loose", "latest.py": "v2.py", "chosen": "rules.py"}

# Ways to use modules, each with the files that it loads. A module's `values` show which it is.
USES = {
    "import rules; t = rules.values": ["rules.py"],
    "from rules import values as t": ["./rules.py"],
    "import rules; t = getattr(rules, 'optional', 99)": ["chosen"],
    "t = importlib.import_module('rules').values": ["rules.py"],
    "import rules; t = sorted(vars(importlib.reload(rules)))": ["rules.py"],
    "t = runpy.run_module('rules')['values']": ["rules.py"],
    "try: from rules import values as t\nexcept ImportError: t = None": ["rules.py"],
    "import outer; t = outer.values": ["outer.py", "rules.py"],
    "import lazy; t = lazy.values()": ["lazy.py", "rules.py"],
    "import tools; t = tools.values": ["tools/__init__.py"],
    "from tools import rules; t = rules.values": PACKAGE,
    "t = importlib.import_module('.rules', 'tools').values": PACKAGE,
    "import rules, tools.rules; t = rules.values + tools.rules.values": ["rules.py", *PACKAGE],
    "from loose.rules import values as t": ["loose/rules.py"],
    "from common import rules; t = rules.values": ["loose/rules.py"],
    "import latest; t = latest.values": ["v2.py"],
    "import vendor; t = sorted(map(str, vendor.values))": ["site-packages/vendor.py"],
    "import zipped; t = sorted(map(str, zipped.values))": ["lib.zip"],
}

# Ways to find them. With the last, the folders of earlier steps come first.
SETUPS = [
    "sys.path[:0] = map(os.path.abspath, ENTRIES)",
    "sys.path[:0] = ENTRIES",
    "sys.path += map(os.path.abspath, ENTRIES)",
]
STEP = """import importlib, os, runpy, sys
ENTRIES = ['.', 'site-packages', 'lib.zip']; {}
{}
open('../out', 'w').write(ascii(t)); os.chdir('/')
"""


def real_file(folder, name):
    return Path(folder, name).resolve().relative_to(Path(folder).resolve())


def version_of(path):
    """An archive counts as changed when it's touched."""
    return path.stat().st_ctime_ns if path.suffix == ".zip" else path.read_bytes()


class Session(Story):
    def __init__(self, seed):
        super().__init__(seed)
        self.edits = 0
        self.uses = self.draw.sample(list(USES), 4)  # Few enough that they meet each other.
        self.folder = FOLDERS[0]
        for file in FILES:
            self.write(Path(self.folder, file))
        for link, target in LINKS.items():
            Path(self.folder, link).symlink_to(target)
        Path(self.folder, "outer.py").write_text("from rules import values")
        Path(self.folder, "lazy.py").write_text("def values(): import rules; return rules.values")
        shutil.copytree(*FOLDERS, symlinks=True)
        self.start()

    def start(self):
        self.helper = Helper(PYTHONDONTWRITEBYTECODE="")
        self.visited = set()
        self.met = defaultdict(set)  # each file's folders and contents that it may have loaded

    def write(self, path):
        """Every version has the same size and time, which is all that Python's cache compares."""
        self.edits += 1
        words = repr(self.draw.sample(PLACES, self.draw.randint(3, 8)))[1:-1]
        text = f"import os; values = [{self.edits}, os.path.realpath(__file__)] + list({{{words}}})"
        text = (text + self.draw.choice(["", "; optional = 1"])).encode().ljust(200)
        path.parent.mkdir(exist_ok=True)
        if path.suffix == ".zip":
            with zipfile.ZipFile(path, "w") as archive:
                archive.writestr("zipped.py", text)
        else:
            path.write_bytes(text)
            os.utime(path, (10**9, 10**9))

    def pick_file(self):
        files = USES[self.draw.choice(self.uses)]
        return Path(self.folder, real_file(self.folder, files[-1]))

    def edit(self):
        """It may leave a copy of the old version, and may replace the file, as editors do."""
        path = self.pick_file()
        self.note(f"edit {path}")
        self.draw.choice([shutil.copy, os.replace])(path, Path(self.folder, "backup.py"))
        self.write(path)

    def touch(self):
        path = self.pick_file()
        self.note(f"touch {path}")
        path.touch()

    def move(self):
        self.folder = self.draw.choice(FOLDERS)
        self.note(f"cd {self.folder}")

    def restart(self):
        self.note("restart")
        self.helper.finish()
        self.start()

    def pick_use(self):
        """Returns code, its files, and whether the helper has met no other version or copy."""
        use, setup = self.draw.choice(self.uses), self.draw.choice(SETUPS)
        self.note(f"{setup}; {use}")
        self.visited.add(self.folder)
        files = [real_file(self.folder, name) for name in USES[use]]
        for folder in self.visited if setup == SETUPS[-1] else [self.folder]:
            for file in files:
                self.met[file].add((folder, version_of(Path(folder, file))))
        return STEP.format(setup, use), USES[use], all(len(self.met[file]) == 1 for file in files)

    def try_out(self):
        """A step that writes no table needn't declare anything."""
        for cache in list(Path().rglob("vendor*.pyc")):  # A library's is trusted then.
            cache.unlink()
        code, _, _ = self.pick_use()
        answer = self.helper.ask(code, folder=self.folder)
        self.check(answer["ok"], f"it got {answer}")

    def break_reload(self):
        path = Path(self.folder, "rules.py")
        self.note(f"reload {path} while it's broken")
        good = path.read_bytes()
        path.write_text(self.draw.choice(["values = (", "values = optional = [0]; 1 / 0"]))
        code = STEP.format(SETUPS[0], "import rules; importlib.reload(rules)")
        self.check(not self.helper.ask(code, folder=self.folder)["ok"], "it was reloaded")
        self.visited.add(self.folder)
        if self.met[Path("rules.py")]:  # A first import that fails leaves nothing behind.
            self.met[Path("rules.py")].add((self.folder, path.read_bytes()))
        path.write_bytes(good)

    def step(self):
        code, files, is_current = self.pick_use()
        backups = ["backup.py"] if Path(self.folder, "backup.py").exists() else []
        sources = self.draw.choice([files, backups + files])
        writes = self.draw.choice([["t"], []])
        self.note(f"  declaring {sources}, and writing {writes}")
        step = dict(code=code, writes=writes, sources=sources, folder=self.folder)
        Path("out").write_text("")
        answer = self.helper.ask(**step)
        written = Path("out").read_text()
        if not answer["ok"]:
            self.check(not is_current and answer["unchanged"], f"it got {answer}")
            self.check(not written, f"it wrote {written} before it failed")
            names = [os.path.abspath(Path(self.folder, name)) for name in files]
            self.check(any(name in answer["error"] for name in names), f"it got {answer}")
            return

        # Python's cache isn't a source, so a replay may find none.
        for cache in list(Path().rglob("*.pyc")):
            cache.unlink()
        fresh = Helper(PYTHONDONTWRITEBYTECODE="")
        self.check(fresh.ask(**step)["ok"], "it fails in a fresh helper")
        fresh.finish()
        replayed = Path("out").read_text()
        self.check(written == replayed, f"it gave {written}, and then {replayed}")

    def play(self):
        deeds = [self.step, self.try_out, self.edit, self.touch, self.move, self.restart]
        for deed in self.draw.choices([*deeds, self.break_reload], [10, 2, 3, 1, 2, 2, 1], k=20):
            deed()
        self.helper.finish()


for seed in seeds(25):
    with new_folder(str(seed)):
        Session(seed).play()
