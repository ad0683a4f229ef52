# Reviews

## 2027-01-07, at 4d1205e
I ran the built program with the supplied helper, on Python 3.11. Each example starts in a fresh session, and "crash" is `run 'import os; os.abort()'`.

### What I tried
- 200 drawn sessions of 45 actions with real processes: steps, exports, `undo N`, refreshes, rebuilds, edited sources, crashes and SIGKILL. The tables, the history and the refusals all matched a model that I wrote apart from the project's.
- Odd values of N, on the command line and the socket, and odd names of tables and files.
- A history that's replaced or overwritten while in use, emptied, removed, damaged by one bit, or loaded as a source. No step that was called done went missing without a word.
- Signals to the daemon and its helper together in a replay, crashes with forked workers, a client that hangs up, and a step that calls the client.
- About 20 kinds of iterator, edited and linked modules, exports that leave files open, 20,000 tables, and a 1 GB source.

Not tried: pandas, other versions of Python, a second account and real power cuts.

### Bugs, worst first
**1. Reading some iterator tables uses them up, so rows go missing and a replay changes the result.** With `<r><a/><b/></r>` in a.xml:

    run -s a.xml -w rows 'import xml.etree.ElementTree as ET; rows = ET.iterparse("a.xml")'
    run -r rows 'print(next(rows))'
    run -r rows -w tags 'tags = [e.tag for _, e in rows]'

- Right: either the first step fails, as an iterator that can't be copied does, or `tags` is `['a', 'b', 'r']` before and after a crash. README.md says that an iterator is only accepted if it can be copied for a later step, and rules 1 and 7 say that a replay gives the same values. Its limit on shared state names functions, classes, caches and pandas cells, and these steps show none of those.
- Seen: all three exit with 0, and `tags` is `['b', 'r']`. After a crash it's `['a', 'b', 'r']`, and nothing is reported.
- A step that fails does the same: put `run -r rows -w tags 'tags = [e.tga for _, e in rows]'` in place of the second. `iter(open("a.txt").readline, "")` is accepted too, and its second read is empty.

**2. An edited module that's imported through a link runs in its old version, and a replay changes the table.** With `LIMIT = 1` in shared-code/rules.py, and after `ln -s shared-code common`:

    run -s shared-code/rules.py -w x 'import sys; sys.path.insert(0, "."); from common import rules; x = rules.LIMIT'

Change the file to `LIMIT = 2`, and run the same step again.

- Right: the second run fails and says to rebuild. README.md promises that for a declared `.py` file of which the helper holds another version.
- Seen: it exits with 0, and `x` is 1. After a crash `x` is 2, and nothing is reported, against rules 1 and 7.
- The same happens with `rules.py` as a link to rules_v2.py, `import rules` and `-s rules_v2.py`. With `-s rules.py`, it fails as it should.

**3. After `importlib.reload`, a step can be recorded that no replay repeats.** With `LIMIT = 1` in rules.py:

    run -s rules.py -w x 'import sys, importlib; sys.path.insert(0, "."); import rules; importlib.reload(rules); x = getattr(rules, "LIMIT", 99)'

Delete that line from rules.py, and run the same step again.

- Right: the second run fails, or `x` is the same before and after a crash. The step declares its only file, and README.md offers `reload` as a cure for an edited module.
- Seen: it exits with 0, and `x` is 1. After a crash `x` is 99, and nothing is reported. If the step instead calls a function that the edit renamed, it's done, and the next `rebuild` loses `x`.
- A reload that fails has a like effect. Run the step with a plain import and `x = rules.LIMIT`, write `LIMIT = (2`, and run `import importlib, rules; importlib.reload(rules)`, which fails. The first step now runs again with exit 0, on the old version, and a crash loses `x`.

**4. A step that never ran is marked as crashed.** Step 1 is `-w a 'a = 1'`, or any quick step, and step 2 is `-s big -w b 'b = 1'`, where big is 1 GB. Run `rebuild`, and kill the helper after step 1, while `status` says "checking sources or recording".

- Right: step 2 is replayed into another helper, and `b` is ready. NOTES.md counts a death against "the step that was running", and none was.
- Seen: "b is lost, because step 2 crashed the helper when it was replayed", though the step's code didn't run. Another `rebuild` says the same, since only a retry clears the mark.

### For the owner to decide
README.md or NOTES.md allows each of these. I saw each, and each could hurt.

- **An unforced `undo N` can lose a table for good if it's only lost for now.** Load a.txt into `a`, filter `a` in step 2, and make `b` from it in step 3. Move a.txt away, and crash. `undo 2` isn't refused, and putting the file back no longer brings `b` back. The same holds with no source at all, once the idle helper has been killed twice, though the next step would have rebuilt everything. Should stranding a step that any table rests on need `--force`?
- **An export can be called done with its file broken.** `json.dump(a, open("/dev/full", "w"))`, in README.md's own style, exits with 0 for a small table, so a full disk goes unnoticed. A gzip file that's left open is never finished if the step annotates a function with `typing.List[Row]`, for a class of its own that has a method. As a script, that code finishes the file.
- **A step that isn't recorded can cost other tables.** Load `a` and `b` from two files, and edit `a`'s. Load `b` again, and `touch` its file meanwhile. The helper is replaced, and `a` is reported lost, though nothing crashed and nothing was forced.
- **A crash on new data counts against the old data too.** After a refresh is given up for a crash, and the old file is put back, `status` says ready. The next crash loses the table until `rebuild --retry`.
- **A refresh takes a file in for a step that only a stranded step seems to rest on.** It lists a table that stays lost, and a later undo that goes back to that step gives the new contents.
- **A seed from an earlier step is skipped,** so a sample changes in a replay with no report.
- **Two needed modules of one name, in two folders, can't both be imported plainly.** The second step says "rebuild first", and says it again after a rebuild.
- **Two slow cases.** With 20,000 tables whose steps all fail in a replay, `rebuild` took 72 s, against 2.7 s when they succeed, and 5 s for 5,000. With 20 steps that each read one byte of the same 1 GB source, it took 44 s.

## 2027-01-07, a second review, at 44809dc
The code is the same as above, so I looked where that review didn't, and don't repeat its findings. The setup and the meaning of "crash" are the same too.

### What I tried
- 60 drawn sessions of steps, undos and refreshes, in which strace made the real daemon's writes, syncs and truncations fail, with 247 restarts after SIGKILL. Nothing that was called done went missing, and nothing that was plainly called unrecorded turned up. I didn't restart while a record was said to be in doubt.
- A step of 11 minutes with a client waiting behind it, 1,500 waiting clients and an `interrupt`, and clients that hang up in line. All kept their order, and no withdrawn request ran.
- A step of 300 MB, 1 GB of output, 3,000 sources in one step, and a table of 3 million rows.
- Malformed requests, NUL and `..` in paths, pipes and devices as sources, odd umasks, a long socket path, `nohup`, a user's own files in the session's folder, and children that leave the helper's group. Nothing panicked, and no file was harmed.
- Ways for a step to run its own code, copied modules and projects, and what a skipped step leaves in the helper. The worst bugs are here.

Not tried: pandas, other versions of Python, a second account and real power cuts.

### Bugs, worst first
**1. A script that a step runs can give other values in a replay.** With `ids = {c: i for i, c in enumerate({"red", "green", "blue"})}` in clean.py, run this twice, and crash:

    run -s clean.py -w ids 'exec(open("clean.py").read())'

- Right: `ids` is the same before and after. The step declares its only file, and README.md and rule 7 promise the same values, including the order of a set. None of the listed limits applies. The same line as the step's own code does come back the same.
- Seen: `ids` is `{'red': 0, 'blue': 1, 'green': 2}` before, and `{'red': 0, 'green': 1, 'blue': 2}` after. Nothing is reported. Undoing an unrelated later step changes it too, with exit 0.
- One run is enough if it follows `run -w ids 'ids = ["red"]'`. `runpy.run_path` and `eval` reorder sets in the same way. It happened to two of the six sets of words that I tried.

**2. An edited module runs in its old version if another declared file has its old contents.** With `LIMIT = 1` in defaults.py, and after `cp defaults.py rules.py`:

    run -s defaults.py -s rules.py -w x 'import sys; sys.path.insert(0, "."); import defaults, rules; x = (defaults.LIMIT, rules.LIMIT)'

Change rules.py to `LIMIT = 2`, and run the same step again.

- Right: the second run fails and says to rebuild, as README.md promises for a declared `.py` file of which the helper holds another version.
- Seen: it exits with 0, and `x` is `(1, 1)`. After a crash it's `(1, 2)`, and nothing is reported, against rules 1 and 7.
- No copy is needed: the same happens to a module that was empty at first, if the step also declares an empty `__init__.py`.

**3. A step in a copied project loads the original project's data.** jan/data.txt holds `1`, and jan/load.py is:

    from pathlib import Path
    def rows(): return Path(__file__).with_name("data.txt").read_text().split()

Run `cp -r jan feb`, and write `2` to feb/data.txt. Run this from jan, and then from feb:

    run -s load.py -s data.txt -w x 'import os, sys; sys.path.insert(0, os.getcwd()); import load; x = load.rows()'

- Right: the second run fails, or `x` is `['2']` before and after a crash. The step sets its own path and declares both files, no file has changed, and the module takes nothing when it's imported, so README.md's limits don't cover it.
- Seen: it exits with 0, and `x` is `['1']`, which is January's data. After a crash it's `['2']`, and nothing is reported.

**4. A step that relies on an earlier step's import is recorded, and no replay can repeat it.**

    run 'from urllib.request import urlopen'
    run -w b 'import urllib; b = urllib.request.pathname2url("a b")'
    run -w k 'k = 1'
    undo

- Right: the second step fails, as it does in a fresh helper, or `b` comes back. It uses no table and no file, so rule 7 applies. README.md warns of settings that an earlier step made, but not of imports, and a user can't see that this step relies on one.
- Seen: the unforced undo exits with 3: "b is lost, because step 2 failed when it was replayed: AttributeError: module 'urllib' has no attribute 'request'". Neither `rebuild --retry` nor repeating the import brings it back. `xml.etree` and `importlib.metadata` do the same.

**5. A module in a second folder can't be imported from `"."`.** With `V = 1` in a/one.py and `V = 2` in b/two.py, run the first from a, and the second from b:

    run -s one.py -w x 'import sys; sys.path.insert(0, "."); import one; x = one.V'
    run -s two.py -w y 'import sys; sys.path.insert(0, "."); import two; y = two.V'

- Right: `y` is 2. A step runs in its own folder, and this one sets `sys.path` itself, as README.md advises. The modules' names differ.
- Seen: "ModuleNotFoundError: No module named 'two'", also after a `rebuild`.

**6. No step runs from a folder whose name isn't UTF-8.** After `mkdir $'caf\xe9'`, run `run -w a 'a = 1'` from there.

- Right: it's done, or refused for the folder's name. A source with such a name is accepted.
- Seen: it fails with "FileNotFoundError", for a folder `caf\U0010fee9` that the user never named.
- Such a byte in a step's code is changed without a word. `run --export $'open("r\xe9s.txt", "w").write("x")'` exits with 0, and writes a file whose name has U+10FEE9 in its place.

**7. `history` garbles a step that has a tab.** Run `run -w a $'if True:\n\ta = 1'`, and then `history`.

- Right: the tab is shown, or escaped as the newline is. The listing is what a user retypes steps from after an undo.
- Seen: `if True:\n�a = 1`, with U+FFFD for the tab, even into a file. The same goes for a tab inside a string, as in a `split` of tab-separated text.

### For the owner to decide
README.md or NOTES.md allows each of these, or says nothing of it. I saw each, and each could hurt.

- **An export runs an edited module in its old version,** and exits with 0, even if it declares the file. Only a step that writes a table is checked. So fixing report.py and exporting again writes the old report.
- **Other declared files can be stale too.** A step that imports from `-s lib.zip`, or that reads `-s a.txt` with `linecache`, gets the old contents when it's run again after an edit. A crash then changes its table with no report.
- **Copying tables changes what ordinary code means.** If one step writes `people` and `bad = people[:1]`, of a class with no `__eq__`, then `[p for p in people if p not in bad]` in the next removes nobody. After `ids = defaultdict(lambda: len(ids))`, a later step gives every new key the same number.
- **Copying costs more than loading.** 3 million rows of CSV took 9 s to load, and 18 s for `print(len(p))`, with the helper's memory going from 1.3 to 2.3 GB. A filter of them takes 0.3 s by itself. Every step that reads the table pays for a copy, and pays again in each replay.
- **An export is called done while its threads still run.** A script would wait for them. Here a `rebuild` right afterward killed the thread, and the file was never written.
- **Some of a step's output goes to the daemon's log,** as from `os.system("echo hi")`. An export to /dev/stdout exits with 0, shows nothing, and overwrites that log if it's a file.
- **A step isn't quite a script.** With `from __future__ import annotations`, a dataclass's `ClassVar` becomes a field, and takes the first argument. And a step that fails inside `fileinput.input(...)` makes the corrected step fail with "input() already active".
- **An unforced undo kills the helper before it knows that another can start.** With the helper's file moved away, every table is lost until it's put back.
