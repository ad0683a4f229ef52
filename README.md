# session
Loading a huge table takes minutes, and one bad step can kill the process that holds it. `session` is a Linux daemon that keeps your tables loaded in a *helper* process, and runs the steps that you send it. It records each step that succeeds. After a crash, an undo or a restart, it starts a fresh helper, and replays only the steps that your tables still need. It never repeats an export, and it tells you if a source file has changed.

The supplied helper runs steps that are written in Python 3.8 or later, and a table is any Python value.

## A first session
Build the program, and start the daemon. It keeps its socket and history in the folder that you name, here .work, and refuses one that others can write to. It runs until you stop it, as with Ctrl-C.

    stet release -o out/session
    out/session .work serve --helper helpers/python_helper.py

In another terminal, load a file, clean it and export it:

    printf 'name,age\nann,31\nbob,\n' > people.csv
    out/session .work run -s people.csv -w people 'import csv; people = list(csv.DictReader(open("people.csv")))'
    out/session .work run -r people -w people 'people = [p for p in people if p["age"]]'
    out/session .work run -r people --export 'import json
    with open("clean.json", "w") as file: json.dump(people, file)'

Now crash the helper, take a step back, and take in a new row:

    out/session .work run 'import os; os.abort()'    # crashes, and steps 1 and 2 are replayed
    out/session .work undo                           # takes back step 2
    out/session .work run -r people 'print(people)'  # bob is back
    echo cy,40 >> people.csv
    out/session .work refresh people.csv             # replays step 1 on the new contents

## Writing a step
**A replay trusts what you declare,** so give each step these options:

| Option | What it declares |
|-|-|
| `-r TABLE` | The step reads this table. |
| `-w TABLE` | The step replaces this table. |
| `-s FILE` | The step loads this file, which is then a *source*. |
| `--export` | The step has effects outside the helper. |

- A step that changes part of a table has to both read and write it. It gets copies of just the tables that it reads, which costs their time and memory.
- Close each file that a step writes, as `with` does above, so that a full disk fails the step.
- Set any random seed or other setting in each step that relies on it, since a replay may skip the earlier step.
- Declare your own modules with `-s`, like any other file. After you edit one, `refresh` it.
- Wrap an iterator, such as a generator or a `csv.DictReader`, in `list(...)` before you write it as a table.

## The commands
| Command | What it does |
|-|-|
| `serve --helper PROGRAM [-- ARGUMENT...]` | Starts the daemon. |
| `run CODE` | Runs a step. |
| `status` | Lists the tables, even while a step is running. |
| `history` | Lists the recorded steps, with their numbers. |
| `undo [N]` | Takes back step N, or else the latest step that wrote a table. |
| `refresh [FILE...]` | Takes in changed sources, and replays the steps on them. |
| `rebuild` | Replays the steps into a fresh helper. |
| `interrupt` | Stops a stuck step, which counts as a crash. |

A command exits with 0 if it's done, and with 1 if it was refused or went wrong. It exits with 2 for a wrong command line, no answer or output that was lost, and with 3 if it's done but reports lost tables.

### When a table is lost
A table is *ready* if you can read it, and *lost* if a step that it rests on couldn't be replayed. `status` says why, and you can always write the table again. Otherwise the cure depends on the reason:

| Why it's lost | What to do |
|-|-|
| A source has changed. | `refresh` it, or put it back and `rebuild`. |
| The folder that you ran the step from is gone. | Put it back and `rebuild`. |
| The step failed in the replay. | Mend the cause and `rebuild`. |
| The step crashed in a replay. | Mend the cause and `rebuild --retry`. |
| The step read what an undone step wrote. | Undo that reader too. |

If an `undo`, a `rebuild` or a `refresh` is known beforehand to lose a ready table, it names the table and does nothing, unless you add `--force`. A step that only goes wrong in the replay itself still loses its tables in an `undo` or a `rebuild`, and they're reported.

### Taking back an earlier step
`undo N` removes step N alone, and the others keep their numbers. Each table that it was the last to write goes back to what it held before, or goes away if it was new. A step that wrote no table, such as an export, can't be undone.

Later steps aren't run again on other data. One that read what step N wrote is *stranded*: it stays in the history, but is never replayed. So undo such steps first, starting with the latest, or add `--force` and lose their tables.

### Taking in a changed source
`refresh` takes in the files that you name, or else every changed source that can be read. From then on, replays expect the new contents, and `undo` doesn't take that back. It prints each `source` that it took in, each `table` that rests on one, and each `stale export` that read such a table, which you have to run again yourself.

New data often breaks an old step, so the old helper is kept until the fresh one has every table that's ready now. **That takes about twice the usual memory,** and any lock that the old helper holds stays held. If the replay loses a ready table, the refresh says why and exits with 1, and your tables stay as they were.

- `--dry-run` prints the same lines, or gives the same refusal, and changes nothing.
- `--force` drops the old helper first, so it needs no extra memory. It keeps the new contents even if that loses tables.
- `--retry` also tries the steps that have crashed in a replay.

## What's proved
Stet's prover checks these of the daemon's own code, for any history and any answers from the helper and the disk. They go by what the steps declare. `stet prove --list-claims` lists the exact claims.

**A replay**
- It gives a helper the steps in their order, each at most once, and only after those that made its inputs have succeeded. It sends only steps that are still needed, and has left none out when it finishes.
- It never sends an export, a stranded step, or one that has gone wrong in this rebuild. It marks each step that crashes, and only `--retry` sends such a step or clears its mark.
- It only sends a step whose folder has just been found, and whose sources have just been read and had the expected fingerprints. The step's tables only count if the sources read the same afterward.
- It leaves out a needed step only for one of those reasons. It reports exactly the tables that depend on a step that was left out or went wrong.

**Steps and the history**
- A step only goes to the helper if each table that it reads is ready. Then it does go, unless a source can't be read or no helper starts.
- A step or an undo is only called done once it's saved. One that isn't called done leaves the running daemon with the same steps as before, so a step that crashed or failed isn't recorded.
- If a step runs but isn't recorded, no table that it writes can be read until it's rebuilt or written again, unless the helper answered that nothing changed.
- A lost table stays lost until a recorded step writes it, or a rebuild brings it back. The reply that tells of a rebuild names every table that's lost.
- The daemon's steps are always those that the saved records describe, and a restart passes over no record that it's given.
- No step, undo or refresh is saved until every earlier mark of a crash has been saved or cleared. The daemon tries to save any waiting marks as it shuts down.

**An undo or a rebuild**
- An undo that's done took back just the step that was asked for, and stranded exactly the steps that read what it wrote. Each table that the step wrote last comes from the step that wrote it before, if there's one. Every other table comes from the same step as it did, and so does each input of a step that isn't stranded.
- Either is refused just if it's unforced and known beforehand to lose a ready table, or if an undo has no such step that wrote a table. A refusal changes nothing, and leaves the helper alone.

**A refresh**
- Nothing else changes the contents that a step expects. It only changes them for a file that was asked for, to what has just been read there, and for a step that some table rests on. Here a stranded step counts as resting on the earlier version of what it read.
- It saves all that it takes in as one record, and only then drops the old helper.
- Unless it's forced, each of the history's tables that was ready still is afterward, however it ends.
- If it replays and is done, the history expects the very contents that the replay checked for. If it isn't done, the steps and the list of tables are as they were, apart from marks of crashes.
- It's refused just for a file that can't be taken in, or if it's unforced and known beforehand to lose a ready table. A refusal or a dry run changes nothing, and leaves the helper alone.

**Other users.** The daemon only answers a connection, and a client only sends on one, if the system says that the other end runs as the same user.

## What's only tested
- **What a helper holds.** "Ready" is the daemon's own account of a table. That the Python helper gives the same values in a replay, keeps a step to the tables and modules that it declares, and replays old histories as they ran, is tested on examples and drawn steps. No test uses pandas or NumPy.
- **The disk.** "Saved" means that Stet's log library accepted a record. That it survives a restart, that a power cut leaves it whole or absent, and that a disk which has recovered takes it, is tested on a simulated disk. A record whose write failed may still turn up after a restart.
- **Crashes and signals.** Noticing that a helper has died, blaming the right step, and shutting down on a signal are tested.
- **Files.** Working out a source's path and fingerprint is tested. So is that a refresh judges its files rightly, finds every step that loaded one, and isn't given up without cause.
- **The rest of the daemon and the client.** Taking requests one at a time, starting and killing helpers, the command line, `status`, `interrupt`, the messages and the exit codes are tested.
- **Another user.** The tests simulate one, and check that a history which one could have written is refused. None uses a second real account.

The tests in src/scenes/ run the daemon on a simulated machine, with kills, power cuts and a failing disk, and compare it with a model that keeps every version of every table. The scripts in test/ and slow/ use real processes and large inputs. `stet test --scripts` runs all but slow/.

It isn't proved that the daemon never panics, or that a rebuild ends. Some indexes and sums are checked at run time, and a failed check stops the daemon.

## More about Python steps
**Scripts.** A step's `__name__` is `"__main__"`, so a script's main block runs. A call of `exit` fails a step, even with 0, so write `main()` and not `sys.exit(main())`. A function or a class that a step defines can't be pickled, as for a `multiprocessing.Pool`.

**Iterators.** The only ones that a step may write as a table are an `iter` or a `filter` over a list, a tuple or another such iterator. A filter is run to its end as the step finishes, and an error in it fails the step. A dict's keys, values or items fail it too, unless they can be copied.

**Your own modules.** Python imports a name only once, so the helper may already hold another module than you mean. A step that declares a module's file either runs that very file, as it is now, or fails and names it.
- If the helper holds another version of the file, `rebuild`. If that would lose tables, `refresh` makes them from the new version, and `rebuild --force` gives them up. `importlib.reload` is no cure.
- If it holds another file under the same name, as from a library or a copy of your project, rename your module or its package. Or serve a session of its own for each copy.

## Limits
### What can come back different
A step that uses only its declared tables and sources comes back from a replay with the same values in the same order. That includes the order of a set, and code that it runs by `exec`, `eval`, `compile` or `runpy`. But nothing compares a rebuilt table with the original, so **you won't be told if one of these changes it:**

- **A seed or a setting from an earlier step,** such as `os.environ`, `sys.path` or a library's options, may be skipped. Set it in each step, or keep a `random.Random(1)` in a table that each step reads and writes.
- **The outside world** can differ, as with the clock, unseeded random numbers, the network, a database, other programs and the order of threads. Export such values to a file once, and load that.
- **A file that you didn't declare** isn't checked, and nor is a folder's listing.
- **A declared file that a library has cached,** as `linecache` does, can be stale. So can what a module took from a file or a folder when it was first imported. `rebuild` after the change.
- **Another module of the same name** is only noticed at an import. So it's missed if the step takes it from a table or from `sys.modules`, or if a library imported it in an earlier step.
- **The daemon's environment** can differ after a restart, as with its time zone, its locale, `PYTHONPATH`, or the version of Python or a library. Write such values in the step, and name one Python, as in `serve --helper .venv/bin/python -- helpers/python_helper.py`.
- **An object's address** decides its `id()` and its default `repr`. It also decides the order of a set that holds NaN, functions, classes or objects with no `__hash__` of their own, even inside a tuple. Sort them, or use `dict.fromkeys`.
- **Before Python 3.12, a set that holds `None`,** even inside a tuple, can reorder if the system is upgraded, the daemon is restarted with another `ulimit -s` or `LD_` variable, or its log warns of it.
- **A set literal in an installed library** can reorder if only some of the steps that import its file declare it.
- **A copy of a table still shares** its functions and classes, values that a module also holds, and whatever `deepcopy` leaves shared, such as lists in the cells of a pandas frame. A step that only reads the table, or that fails, can change those. Keep such state as plain data in a table of its own, and `rebuild` if a failed step may have changed it.
- **An iterator inside a table,** or one that an earlier build accepted, can be used up by a reader. Make it a list.
- **A step that an older helper recorded** may give its sets a new order in its first replay, which reads files as UTF-8 and imports the declared version of each module. A set literal that it runs by `exec`, `eval` or `runpy` can reorder in any replay, and it may use a module from another copy of its project. Export what you need before you restart.

### Other limits
- A step that relies on an earlier step's import of a submodule, such as `urllib.request`, can fail in a replay.
- An export is done even if a file that it left open couldn't be finished, or its threads still run.
- Tables are copied apart, so objects lose their identity across tables.
- A table that can't be copied, such as a database connection or a list of generators, is called ready, but every read of it fails.
- A helper that dies between two replayed steps gets the next one marked as crashed.
- A step that isn't recorded can cause a rebuild, which loses the tables of changed sources.
- Only ready tables are protected. An unforced undo can strand the step of a table that's lost for now, and so lose it for good.
- A step that crashes in a refresh counts as crashed on the old contents too, so the next replay loses its tables until you retry it.
- Folders and code have to be UTF-8, and `history` garbles a tab.
- A child's output goes to the daemon's log, which is its standard error.
- A history that's cut off exactly between two records opens with its earlier steps, and nothing says so.
- Don't go back to an earlier build. One from before `refresh` refuses a history that has one, and one from before `undo N` replays a stranded step on the wrong input.

## Other helpers and clients
Both talk in lines of JSON. A helper prints `{"ready":true}`, and then answers each question on its standard input:

    {"id":1,"edition":3,"step":{"code":"b = a","folder":"/work","reads":["a"],"writes":["b"],"sources":[],"export":false}}
    {"id":1,"ok":true,"output":"what the step printed"}

It should run the step in `folder`, and give the same result in a replay. `edition` is 3, or 1 or 2 for a step that an earlier build recorded, so a helper can treat new steps differently without changing old ones. A failure is `{"id":1,"ok":false,"error":"why"}`. If that may have spoiled a ready table, the daemon rebuilds, unless the answer has `"unchanged":true`. Any other line counts as a crash.

A client connects to FOLDER/socket, sends a line, and keeps both directions open until the reply comes. src/protocol.stet has every message.

    {"command":"run","code":"a = 1","folder":"/work","writes":["a"]}
    {"outcome":"done","message":"","output":"","step":1}
