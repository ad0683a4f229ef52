# Reviews

## 2027-01-07, at 4d1205e
I ran the built program with the supplied helper, on Python 3.11. Each example starts in a fresh session, and "crash" is `run 'import os; os.abort()'`.

### What I tried
- 200 drawn sessions of 45 actions with real processes: steps, exports, `undo N`, refreshes, rebuilds, edited sources, crashes and SIGKILL. The tables, the history and the refusals all matched a model that I wrote apart from the project's.
- Odd values of N, on the command line and the socket, and odd names of tables and files.
- A history that's replaced or overwritten while in use, emptied, removed, damaged by one bit, or loaded as a source. No step that was called done went missing without a word.
- Signals to the daemon and its helper together in a replay, crashes with forked workers, a client that hangs up, and a step that calls the client.
- About 20 kinds of iterator, edited and linked modules, exports that leave files open, 20,000 tables, and a 1 GB source.

Not tried: pandas, other versions of Python, a second account and real power cuts.

### Bugs, worst first
**1. Reading some iterator tables uses them up, so rows go missing and a replay changes the result.** With `<r><a/><b/></r>` in a.xml:

    run -s a.xml -w rows 'import xml.etree.ElementTree as ET; rows = ET.iterparse("a.xml")'
    run -r rows 'print(next(rows))'
    run -r rows -w tags 'tags = [e.tag for _, e in rows]'

- Right: either the first step fails, as an iterator that can't be copied does, or `tags` is `['a', 'b', 'r']` before and after a crash. README.md says that an iterator is only accepted if it can be copied for a later step, and rules 1 and 7 say that a replay gives the same values. Its limit on shared state names functions, classes, caches and pandas cells, and these steps show none of those.
- Seen: all three exit with 0, and `tags` is `['b', 'r']`. After a crash it's `['a', 'b', 'r']`, and nothing is reported.
- A step that fails does the same: put `run -r rows -w tags 'tags = [e.tga for _, e in rows]'` in place of the second. `iter(open("a.txt").readline, "")` is accepted too, and its second read is empty.

**2. An edited module that's imported through a link runs in its old version, and a replay changes the table.** With `LIMIT = 1` in shared-code/rules.py, and after `ln -s shared-code common`:

    run -s shared-code/rules.py -w x 'import sys; sys.path.insert(0, "."); from common import rules; x = rules.LIMIT'

Change the file to `LIMIT = 2`, and run the same step again.

- Right: the second run fails and says to rebuild. README.md promises that for a declared `.py` file of which the helper holds another version.
- Seen: it exits with 0, and `x` is 1. After a crash `x` is 2, and nothing is reported, against rules 1 and 7.
- The same happens with `rules.py` as a link to rules_v2.py, `import rules` and `-s rules_v2.py`. With `-s rules.py`, it fails as it should.

**3. After `importlib.reload`, a step can be recorded that no replay repeats.** With `LIMIT = 1` in rules.py:

    run -s rules.py -w x 'import sys, importlib; sys.path.insert(0, "."); import rules; importlib.reload(rules); x = getattr(rules, "LIMIT", 99)'

Delete that line from rules.py, and run the same step again.

- Right: the second run fails, or `x` is the same before and after a crash. The step declares its only file, and README.md offers `reload` as a cure for an edited module.
- Seen: it exits with 0, and `x` is 1. After a crash `x` is 99, and nothing is reported. If the step instead calls a function that the edit renamed, it's done, and the next `rebuild` loses `x`.
- A reload that fails has a like effect. Run the step with a plain import and `x = rules.LIMIT`, write `LIMIT = (2`, and run `import importlib, rules; importlib.reload(rules)`, which fails. The first step now runs again with exit 0, on the old version, and a crash loses `x`.

**4. A step that never ran is marked as crashed.** Step 1 is `-w a 'a = 1'`, or any quick step, and step 2 is `-s big -w b 'b = 1'`, where big is 1 GB. Run `rebuild`, and kill the helper after step 1, while `status` says "checking sources or recording".

- Right: step 2 is replayed into another helper, and `b` is ready. NOTES.md counts a death against "the step that was running", and none was.
- Seen: "b is lost, because step 2 crashed the helper when it was replayed", though the step's code didn't run. Another `rebuild` says the same, since only a retry clears the mark.

### For the owner to decide
README.md or NOTES.md allows each of these. I saw each, and each could hurt.

- **An unforced `undo N` can lose a table for good if it's only lost for now.** Load a.txt into `a`, filter `a` in step 2, and make `b` from it in step 3. Move a.txt away, and crash. `undo 2` isn't refused, and putting the file back no longer brings `b` back. The same holds with no source at all, once the idle helper has been killed twice, though the next step would have rebuilt everything. Should stranding a step that any table rests on need `--force`?
- **An export can be called done with its file broken.** `json.dump(a, open("/dev/full", "w"))`, in README.md's own style, exits with 0 for a small table, so a full disk goes unnoticed. A gzip file that's left open is never finished if the step annotates a function with `typing.List[Row]`, for a class of its own that has a method. As a script, that code finishes the file.
- **A step that isn't recorded can cost other tables.** Load `a` and `b` from two files, and edit `a`'s. Load `b` again, and `touch` its file meanwhile. The helper is replaced, and `a` is reported lost, though nothing crashed and nothing was forced.
- **A crash on new data counts against the old data too.** After a refresh is given up for a crash, and the old file is put back, `status` says ready. The next crash loses the table until `rebuild --retry`.
- **A refresh takes a file in for a step that only a stranded step seems to rest on.** It lists a table that stays lost, and a later undo that goes back to that step gives the new contents.
- **A seed from an earlier step is skipped,** so a sample changes in a replay with no report.
- **Two needed modules of one name, in two folders, can't both be imported plainly.** The second step says "rebuild first", and says it again after a rebuild.
- **Two slow cases.** With 20,000 tables whose steps all fail in a replay, `rebuild` took 72 s, against 2.7 s when they succeed, and 5 s for 5,000. With 20 steps that each read one byte of the same 1 GB source, it took 44 s.
