# session
A Linux daemon that keeps a data-cleaning helper loaded between commands. Each step says which named tables it reads and writes, and the successful ones are recorded on disk. After a crash, an undo or a restart, the daemon works backward from the tables, and replays only the steps that they still need into a fresh helper. If a source file has changed, it reports the affected tables and rebuilds the rest, until you ask it to take the new contents in.

## Running it
Build it, and start the daemon. The folder, here .work, holds its socket and history, and has to be one that only you can write to.

    stet release -o out/session
    out/session .work serve --helper helpers/python_helper.py

Then send it steps from another terminal:

    printf 'name,age\nann,31\nbob,\n' > people.csv
    out/session .work run -s people.csv -w people 'import csv; people = list(csv.DictReader(open("people.csv")))'
    out/session .work run -r people -w people 'people = [p for p in people if p["age"]]'
    out/session .work run -r people --export 'import json; json.dump(people, open("clean.json", "w"))'
    out/session .work run 'import os; os.abort()'    # crashes, and steps 1 and 2 are replayed
    out/session .work undo                           # takes back step 2
    out/session .work run -r people 'print(people)'  # bob is back

| Command | What it does |
|-|-|
| `serve --helper PROGRAM [-- ARGUMENT...]` | Is the daemon, until SIGTERM, SIGINT or SIGHUP |
| `run CODE` | Runs a step. Declare each table that it reads with `-r`, each that it writes with `-w`, and each file that it loads with `-s`. `--export` marks a step with effects outside the helper |
| `undo [N]` | Takes back step N alone, by its number in `history`, or else the latest step that wrote a table. It has `--force` |
| `rebuild` | Replays into a fresh helper, as after you've put a source back. `--retry` also tries the recorded steps that crashed in an earlier replay |
| `refresh [FILE...]` | Takes in changed sources, and replays the steps on them. It has `--force`, `--retry` and `--dry-run` |
| `status` | Lists the tables, ready or lost, and says what the daemon is doing. It answers even during a step |
| `history` | Lists the recorded steps |
| `interrupt` | Kills the helper to stop a stuck step, which counts as a crash |

A client exits with 0 if it's done, 1 if it was refused or went wrong, 2 for a wrong command line or no answer, and 3 if it's done but its rebuild reported lost tables.

A lost table can't be read. Write it again, `refresh` its source, or put its source or its step's folder back and `rebuild`. An `undo` or a `rebuild` that would lose a ready table names it and does nothing, unless you add `--force`. That covers what's known beforehand, which is a changed source, a step that has crashed, one that read what an undone step wrote, or a needed step whose folder is missing or is no longer a folder. A step is replayed in the folder that you ran it from, so it needs that even if it uses no file. A step that only goes wrong in the replay itself still loses its tables, and they're reported. So does one whose folder is there but can't be entered, as after `chmod 000`, since that isn't known beforehand.

If a step crashes in a replay while the disk is refusing writes, the daemon remembers that. It saves the crash once the disk is back: at the latest before it records the next step, undo or refresh, or when it's stopped by SIGTERM, SIGINT or SIGHUP, unless a retry has cleared it. If the daemon ends in another way first, or the disk never recovers, the step may run once more after a restart.

A history file that's been cut short, as by a broken copy, opens with its earlier steps. The daemon logs that, and keeps the piece of a record that was left in history.torn. But a cut that falls exactly between two records can't be seen, and isn't logged, and a file that has lost even its header is refused.

**Replay trusts your declarations.** Writing a table replaces it whole, so a step that changes part of one has to read it too. The Python helper gives a step copies of just the tables that it reads, which costs their time and memory.

A Python step's `__name__` is `"__main__"`, so a script's `if __name__ == "__main__":` block runs, and runs in replays too. A step that was recorded before that was so still skips the block. A call of `exit` fails a step, even with 0, so write `main()` and not `sys.exit(main())`. `import __main__` gives the helper, so a function or a class that a step defines can't be pickled, as for a `multiprocessing.Pool`.

**The only iterators that a Python step may write as a table are an `iter` or a `filter` over a list, a tuple or another such iterator.** Any other fails the step, so wrap it in `list(...)`. That includes a generator, a `map`, a `zip`, an open file, a `csv.DictReader` and an `iterparse`. A filter is run to its end as the step finishes, so its function is only called then, and an error in it fails the step. The table is an iterator over the rows that passed, at the cost of one copy.

A step also fails if such an iterator, or a dict's keys, values or items, can't be copied for a later step to read. **Nothing else is checked:** not what's inside a list, a dict or a frame, nor other values, such as a database connection, nor steps that were recorded before these checks. Such a table is called ready even if every read of it fails, and `undo` takes it back.

## Your own modules
Python imports a name only once, so the helper may already hold another version of a module. **A Python step that declares a module's file either runs that very file, as it is now, or fails.** That goes for exports too, and for any path or link that leads to the file. The failure names the file, and comes before the step can use the wrong module.

| If the helper holds | The step fails | What to do |
|-|-|-|
| Another version of the file, as after an edit, even if that's only a function in a table | Before it starts | `rebuild`. If that would lose tables, `refresh` makes them from the new version, and `rebuild --force` gives them up. `importlib.reload` is no cure, since it keeps the names that you deleted |
| Another file under the same name, as from the project that this one is a copy of, or from a library | At the import, even one that's inside another module or a `try` | Rename the module, or its package, and import it by the new name. Or serve a session of its own for each copy of a project |

The second also happens if `sys.path` leads to a namesake first, as when an earlier step put its own folder there. It's only noticed at an import, so not if the step takes the namesake from a table or straight from `sys.modules`, or if a library imported it in an earlier step.

## Taking back an earlier step
    out/session .work undo 2

Step 2 leaves the history, and every other step stays, with its number. Each table that step 2 was the last to write goes back to what it held before, or goes away if it didn't exist then, which doesn't count as losing it. Your other tables keep their values. It's refused with exit 1, even with `--force`, if the history has no such step, or if that step wrote no table, as with an export.

**Later steps aren't run again on other data.** One that read what step 2 wrote is *stranded*: it stays in the history, but can never be replayed. If a ready table rests on such a step, the undo names the table and the step, and does nothing. Either undo those steps first, starting with the latest, or add `--force`, which loses their tables. No `rebuild` or `refresh` brings those back, so write them again, or undo the stranded step too. Don't serve a history that has a stranded step with a build from before `undo N`, which would replay it on the earlier version of its input.

## Taking in a changed source
    echo cy,40 >> people.csv
    out/session .work refresh people.csv

`refresh` looks at the steps that some table, ready or lost, rests on. Each that loaded other contents from a FILE takes in today's, and they're replayed into a fresh helper. From then on, crashes, undos and restarts expect the new contents, and the old ones count as a change. Other steps keep their old contents, so an undo that needs one of them again may need another refresh. A refresh isn't a step, and `undo` doesn't take it back. **A build from before `refresh` refuses a history that has one.**

A FILE is relative to where you run the command, and means every source whose path leads to that file. One that can't be read, or that none of those steps loaded, refuses the whole request. With no FILE, it takes in every changed source that can be read. With nothing to take in, it says so, names any source that can't be read, and exits with 0.

When it's done, it prints these lines, and reports the replay and exits as `rebuild` does:

| Line | For each |
|-|-|
| `source PATH` | file that was taken in, by its full path with links resolved, sorted |
| `table NAME` | table that rests on a step that took one in, sorted |
| `stale export N` | recorded export that reads a table of one of those names, in order. None is repeated, so run it again yourself |

New data often breaks an old step, so the old helper is kept until the fresh one has every table that's ready now. **That takes memory for two sets of tables at once: about twice the usual, plus the copies that a step makes of its inputs.** Whatever else the old helper holds, such as a lock, also stays held.
- A refresh that's known beforehand to lose a ready table, as to a changed source that you didn't name, is refused as `rebuild` is.
- If the replay loses one, the refresh is given up. It names the table, the step and the reason, and exits with 1. Nothing is taken in, and the tables are as they were.
- A step that crashes there still counts as crashed. So although its tables stay ready, no replay can bring them back until you retry it. `interrupt` kills only the fresh helper, and counts as such a crash.
- If the old helper dies meanwhile, the refresh goes on.
- If the disk refuses to record it, even with `--force`, it exits with 1 and the tables stay.

| Option | What it does |
|-|-|
| `--force` | Drops the old helper before the replay, so it needs no extra memory. It keeps the new contents whatever happens there, and reports the lost tables |
| `--retry` | Also tries the steps that have crashed, and clears their marks only if the refresh is done |
| `--dry-run` | Prints the same lines and exits with 0, or gives the same refusal. It runs and changes nothing |

## What a replay gives back
With the Python helper, a step that uses only its declared tables and sources comes back with the same values in the same order. That includes the order of a set and the `hash()` of text, even if the daemon is restarted from another terminal. To that end the helper sets `PYTHONHASHSEED=0` and `PYTHONUTF8=1`, whatever your environment says. So files are UTF-8 unless the step names an `encoding`.

The same goes for code that a step runs from a declared file or from text, as by `exec`, `eval`, `compile` or `runpy`. For that, the first three are the helper's own functions while a step runs, and pass the work on to Python's.

Nothing compares a rebuilt table with the original. **These can still come back different, and you won't be told:**

| What | What to do |
|-|-|
| A random seed or another setting made in an earlier step, such as `decimal`'s precision, a library's options, `os.environ`, `sys.path` or `sys.modules`. A replay may skip that step, or others that drew numbers or changed the setting, so seeding in one step and sampling in the next can give another sample | Seed or set it in each step that relies on it. Or keep a generator in a table, as `rng = random.Random(1)`, and have each step that draws from it read and write `rng` |
| Unseeded random numbers, UUIDs, the clock, the network, a database, other programs, and the order in which threads finish | Seed in the same step. Otherwise export the values to a file once, and load that with `-s` |
| A file that the step didn't declare, even a module of your own, or a folder's listing | Declare each file with `-s`, and name the files in the step |
| What a module took when it was first imported: a data file that has since changed, or the folder that it was run from or reached through | `rebuild` after the change, and before the next step that uses the module |
| The daemon's time zone, as in `datetime.fromtimestamp(t)`, its locale if the step asks for that, and other environment variables, including Python's own, such as `PYTHONPATH` and `PYTHONOPTIMIZE` | Write the zone, the locale or the value in the step |
| Another version or build of Python or of a library, as when another terminal has another `python3` on its `PATH` | Name the one to use, as in `serve --helper .venv/bin/python -- helpers/python_helper.py`, and don't upgrade it during a session |
| The order of a set literal in an installed library, if it's loaded from Python's cache one time and from its source another. A step that declares the file and is the first to import it uses the source | Declare the file in every step that imports it, or in none |
| Whatever depends on an object's address: `id()`, a default `repr`, and the hash or the order in a set of NaN, functions, classes, objects with no `__hash__` of their own, and tuples that hold any of those | Remove duplicates with `dict.fromkeys(items)`, which keeps their order, or sort them by value |
| Before Python 3.12, the hash of `None`, and so the order of a set that holds it, even inside a tuple, but only if the daemon is restarted with another `ulimit -s` or `LD_` variable, the system is upgraded, or the daemon's log warns of it, as it may in a container | Use Python 3.12 or later, or `dict.fromkeys` |
| State that a copy shares with its table. Functions and classes aren't copied, so a step that only reads one, or that fails, can change what's kept inside it, including another table that the function uses. The same goes for a value that a module also holds, as in a cache, and for parts that a library's `deepcopy` leaves shared, such as lists in the cells of a pandas frame | Keep that state as plain data in a table of its own, and declare it with `-w`. Replace a shared part rather than editing it. If a failed step may have changed one, `rebuild` |
| An iterator that's inside a table, as in a list or an object, or one that an earlier build accepted as a table. If it reads through a function or a class, as `iterparse` does, a step that only reads it, or that fails, can use up its rows | Make it a list in the step that writes it |
| Steps that were recorded by an older version of the helper. Their first replay may give sets a new order. It reads their files as UTF-8, and imports the modules that they declared, even if they ran with an earlier version. Later replays agree with it, apart from the order of a set literal in code that they run by `exec`, `eval` or `runpy`. Such a step may also have used a module from another copy of its project, and does so again if the step that imported that is replayed too | Export what you need before you restart or rebuild, or export it all again afterward. If the files aren't UTF-8, serve with `--helper python3 -- -X utf8=0 helpers/python_helper.py`, always in the same locale |

## Other helpers and clients
Both talk in lines of JSON. A helper prints `{"ready":true}`, and then answers each question on its standard input:

    {"id":1,"edition":3,"step":{"code":"b = a","folder":"/work","reads":["a"],"writes":["b"],"sources":[],"export":false}}
    {"id":1,"ok":true,"output":"what the step printed"}

It should run the step in `folder`, and it's up to the helper to give the same result in a replay. `edition` is 3, or 1 or 2 for a step that an earlier build recorded, and a step keeps it in every replay. So a helper can treat new steps differently without changing old ones. A failure is `{"id":1,"ok":false,"error":"why"}`. If that may have spoiled a ready table, the daemon rebuilds, unless the answer has `"unchanged":true`. Any other line counts as a crash.

A client connects to FOLDER/socket, sends a line such as `{"command":"run","code":"a = 1","folder":"/work","writes":["a"]}`, and gets one such as `{"outcome":"done","message":"","output":"","step":1}`. It has to keep both directions open until then. An undo is `{"command":"undo","step":2,"force":false}`, where all but `command` can be left out, and its reply's `step` is the one that was undone. A refresh is `{"command":"refresh","files":["/work/people.csv"],"force":false,"retry":false,"dry_run":false}`, where the paths are absolute and all but `command` can be left out. Its reply has `refreshed`, with `sources`, `tables` and `stale_exports`, and one that's given up has the outcome `failed`. src/protocol.stet has every message.

## What's proved
The proofs are about the daemon's own code, for any history and any answers from the helper and the disk. They work from the steps' declarations, and three things are outside them all:
- **What a helper holds.** "Ready" is the daemon's own account of a table. It isn't proved that a replayed step gives the same values.
- **Judging a crash.** Noticing that a helper has died is only tested. It isn't proved that the step which gets the blame was running.
- **The disk.** "Saved" means that Stet's log library accepted a record. That it's there after a restart, and that a power cut leaves it whole or absent, is only tested here. A record whose write failed may still turn up after a restart.

**The plan** (src/plan.stet), for any set of steps that can't be replayed:
- keeps the original order, and has no step twice
- has no export, no step from that set, and no step that depends on one
- calls a table lost exactly when it depends on such a step
- has the step that last wrote each other table, and the steps that made each planned step's inputs
- has no other steps

**A replay** (src/rebuild.stet), even when it plans again after a failure or a crash:
- gives a helper its steps in their order, each at most once, and only after those that made its inputs have succeeded
- sends only steps that are still needed, and has left none out when it finishes
- never sends an export, a stranded step, a step that's marked as crashed and isn't being retried, or one that has gone wrong in this rebuild
- marks each step that crashes, and only `rebuild --retry` or `refresh --retry` clears a mark

**Sources and folders.** A step is only replayed if its folder has just been found, and each of its sources has just been read, and had the recorded fingerprint, or the one that a refresh is taking in. Its tables only count if the sources read the same afterward. A step that's needed is only held back because it's stranded, for a crash, for a folder that wasn't found, or for a source that differs or can't be read. The report names exactly the tables that depend on a step that was held back or went wrong. Working out the full paths and a source's fingerprint is only tested.

**The history** (src/history.stet):
- A step or an undo is only called done once that very step or undo is saved. Apart from marks of crashes, the history gains or loses just that step, and an undo strands exactly the steps that read what it wrote.
- A step or an undo that isn't called done leaves the running daemon with the same steps as before. So a step that crashed or failed isn't recorded.
- After an undo, each table that the step was the last to write comes from the step that wrote it before, if there's one. Every other table comes from the same step as it did, and so does each input of a step that isn't stranded.
- No step, undo or refresh is saved until every earlier mark of a crash has been saved or cleared. When the daemon shuts down, it tries to save any marks that are still waiting. That a signal leads there, and that a disk which has recovered takes them, is only tested.
- The daemon's steps, with their numbers, their fingerprints and whether they're stranded, are always those that the saved records describe. A restart passes over no record that it's given, so the same records give the same steps.

**Requests** (src/session.stet):
- A step only goes to the helper if each table that it reads is ready, and then it does go, unless a source can't be read or no helper starts.
- A lost table stays lost until a recorded step writes it, or a rebuild brings it back. The reply that tells of a rebuild names every table that's lost.
- If a step runs but isn't recorded, no table that it writes can be read until it's rebuilt or written again, unless the helper answered that nothing changed.
- An unforced `undo` or `rebuild` is refused if it's known beforehand to lose a ready table. Other tables aren't protected: one that's lost for now, as while its source is missing or there's no helper, can be lost for good by an unforced undo that strands its step.
- Otherwise a `rebuild` is never refused, and an `undo` only if there's no such step or the step wrote no table. Any refusal of either changes nothing, and leaves the helper alone.
- An undo that's done took back the step with the number that was asked for, or with no number, the latest that wrote a table.

**A refresh** (src/intake.stet, src/session.stet):
- Nothing else changes the contents that a recorded step expects. A refresh only changes them for a file that was asked for, and only to what has just been read there.
- It only changes them for a step that some table rests on, ready or lost. Here a stranded step counts as resting on the earlier version of what it read, so the step that made that version can take in new contents too. That it finds every such step is only tested, and so are the lines that it prints.
- All that it takes in goes into one record, and the old helper is only dropped once that's saved.
- Unless it's forced, each of the history's tables that was ready is still ready afterward, however it ends. But if its step crashed in the refresh, the next replay loses it, until you retry that step.
- If it replays and is done, the history expects the very contents that its replay checked for, and the reply names every table that's lost. If it isn't done, the steps and the list of tables are as they were, apart from marks of crashes.
- It's refused just for a FILE that can't be taken in, or if it's unforced and known beforehand to lose a ready table. A refusal or a dry run changes nothing, and leaves the helper alone. Judging a FILE is only tested, as is that a refresh isn't given up without cause.

**Users.** The daemon only answers a connection, and a client only sends on one, if the system says that the other end runs as the same user.

## What's only tested
- **The rest of the daemon and the client:** passing requests and replies along one at a time, starting and killing helpers, reading the command line, `status`, `interrupt`, the wording of messages, and exit codes. src/main.tests runs them on a simulated machine, with kills, power cuts and a failing disk. It compares the tables, the reports, the refusals and every step that a helper runs with a model that keeps every version.
- **Another user,** who is simulated, and the refusal of a history that one could have written. No test uses a second real account.
- **The Python helper.** That a step changes only the tables it writes, and that a failure changes none, is tested on drawn steps that spoil all they can reach (test/drawn_isolation.py). That its tables come back the same is tested on examples (test/same_tables.py) and on drawn sessions of steps, crashes and restarts (test/drawn_sessions.py, and more of them in slow/drawn_sessions.sh). Neither holds for the shared state in the table above. Other drawn steps edit, copy and import modules (test/drawn_modules.py, with examples in test/modules.py), run code that has set literals (test/drawn_literals.py), leave files open (test/drawn_leftovers.py), depend on `__name__` (test/drawn_scripts.py) and write iterators (test/drawn_iterators.py). No test uses pandas or NumPy.
- **Old histories.** test/old_session.py has one that was recorded before there were editions, and test/edition_2.py one of edition 2. Their tables have to stay as they were while newer steps follow.
- **Real processes and large inputs,** by the other scripts in test/, such as test/refresh.py and test/undo_by_number.py.

It isn't proved that the daemon never panics, or that a rebuild ends. Some indexes and sums are checked at run time, and a failed check stops the daemon.
