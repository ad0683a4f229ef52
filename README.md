# session
A Linux daemon that keeps a data-cleaning helper loaded between commands. Each step says which named tables it reads and writes, and the successful ones are recorded on disk. After a crash, an undo or a restart, the daemon works backward from the tables, and replays only the steps that they still need into a fresh helper. If a source file has changed, it reports the affected tables and rebuilds the rest.

## Running it
Build it, and start the daemon. The folder, here .work, holds its socket and history.

    stet release -o out/session
    out/session .work serve --helper helpers/python_helper.py

Then send it steps from another terminal:

    printf 'name,age\nann,31\nbob,\n' > people.csv
    out/session .work run -s people.csv -w people 'import csv; people = list(csv.DictReader(open("people.csv")))'
    out/session .work run -r people -w people 'people = [p for p in people if p["age"]]'
    out/session .work run -r people --export 'import json; json.dump(people, open("clean.json", "w"))'
    out/session .work run 'import os; os.abort()'    # crashes, and steps 1 and 2 are replayed
    out/session .work undo                           # takes back step 2
    out/session .work run -r people 'print(people)'  # bob is back

| Command | What it does |
|-|-|
| `serve --helper PROGRAM [-- ARGUMENT...]` | Is the daemon, until SIGTERM, SIGINT or SIGHUP |
| `run CODE` | Runs a step. Declare each table that it reads with `-r`, each that it writes with `-w`, and each file that it loads with `-s`. `--export` marks a step with effects outside the helper |
| `undo` | Takes back the latest step that wrote a table |
| `rebuild` | Replays into a fresh helper, as after you've put a source back. `--retry` also tries the recorded steps that crashed in an earlier replay |
| `status` | Lists the tables, ready or lost, and says what the daemon is doing. It answers even during a step |
| `history` | Lists the recorded steps |
| `interrupt` | Kills the helper to stop a stuck step, which counts as a crash |

A client exits with 0 if it's done, 1 if it was refused or went wrong, 2 for a wrong command line or no answer, and 3 if it's done but its rebuild reported lost tables.

A lost table can't be read. Write it again, or put its source back and `rebuild`. An `undo` or a `rebuild` that would lose a ready table names it and does nothing, unless you add `--force`.

**Replay trusts your declarations.** Writing a table replaces it whole, so a step that changes part of one has to read it too. The Python helper gives a step copies of just the tables that it reads, which costs their time and memory.

## What a replay gives back
With the Python helper, a step that uses only its declared tables and sources comes back with the same values in the same order. That includes the order of a set and the `hash()` of text, even if the daemon is restarted from another terminal. To that end the helper sets `PYTHONHASHSEED=0` and `PYTHONUTF8=1`, whatever your environment says. So files are UTF-8 unless the step names an `encoding`.

Nothing compares a rebuilt table with the original. **These can still come back different, and you won't be told:**

| What | What to do |
|-|-|
| A random seed or another setting made in an earlier step, such as `decimal`'s precision, a library's options, `os.environ` or `sys.path`. A replay may skip that step, or others that drew numbers or changed the setting, so seeding in one step and sampling in the next can give another sample | Seed or set it in each step that relies on it. Or keep a generator in a table, as `rng = random.Random(1)`, and have each step that draws from it read and write `rng` |
| Unseeded random numbers, UUIDs, the clock, the network, a database, other programs, and the order in which threads finish | Seed in the same step. Otherwise export the values to a file once, and load that with `-s` |
| A file that the step didn't declare, a module of your own, or a folder's listing | Declare each file with `-s`, and name the files in the step |
| The daemon's time zone, as in `datetime.fromtimestamp(t)`, its locale if the step asks for that, and other environment variables, including Python's own, such as `PYTHONPATH` and `PYTHONOPTIMIZE` | Write the zone, the locale or the value in the step |
| Another version or build of Python or of a library, as when another terminal has another `python3` on its `PATH` | Name the one to use, as in `serve --helper .venv/bin/python -- helpers/python_helper.py`, and don't upgrade it during a session |
| Whatever depends on an object's address: `id()`, a default `repr`, and the hash or the order in a set of NaN, functions, classes, objects with no `__hash__` of their own, and tuples that hold any of those | Remove duplicates with `dict.fromkeys(items)`, which keeps their order, or sort them by value |
| Before Python 3.12, the hash of `None`, and so the order of a set that holds it, even inside a tuple, but only if the daemon is restarted with another `ulimit -s` or `LD_` variable, the system is upgraded, or the daemon's log warns of it, as it may in a container | Use Python 3.12 or later, or `dict.fromkeys` |
| State that's kept inside a function, a class or a module in a table. Those aren't copied, so a step that only reads one can change it | Keep that state in a table of its own, and declare it with `-w` |
| Steps that were recorded before the helper fixed those two variables. Their first replay may give sets a new order, and it reads their files as UTF-8. Later replays agree with it | Export what you need before you restart or rebuild, or export it all again afterward. If the files aren't UTF-8, serve with `--helper python3 -- -X utf8=0 helpers/python_helper.py`, always in the same locale |

## Other helpers and clients
Both talk in lines of JSON. A helper prints `{"ready":true}`, and then answers each question on its standard input:

    {"id":1,"step":{"code":"b = a","folder":"/work","reads":["a"],"writes":["b"],"sources":[],"export":false}}
    {"id":1,"ok":true,"output":"what the step printed"}

It should run the step in `folder`, and it's up to the helper to give the same result in a replay. A failure is `{"id":1,"ok":false,"error":"why"}`. If that may have spoiled a ready table, the daemon rebuilds, unless the answer has `"unchanged":true`. Any other line counts as a crash.

A client connects to FOLDER/socket, sends a line such as `{"command":"run","code":"a = 1","folder":"/work","writes":["a"]}`, and gets one such as `{"outcome":"done","message":"","output":"","step":1}`. It has to keep both directions open until then. src/protocol.stet has every message.

## What's proved
For any history, and any set of steps that can't be replayed, the plan (src/plan.stet):
- keeps the original order, and has no step twice
- has no export, no step from that set, and no step that depends on one
- calls a table lost exactly when it depends on such a step
- has the step that last wrote each other table, and the steps that made each planned step's inputs
- has no other steps

It's also proved that the replay loop never sends the helper an export, that the daemon only says a step or an undo is done after a write to the history has succeeded, and that it only answers a connection that has passed the check of its user.

## What's only tested
Everything else: that the daemon follows the plan, which steps it holds back after a crash or a changed source, what it writes to the history, and the Python helper. src/main.tests runs the daemon and its clients on a simulated machine, with kills, power cuts and a failing disk, and compares its tables with a model that keeps every version. The scripts in test/ use real processes, and large inputs. That the Python helper's tables come back the same is only tested, on examples (test/same_tables.py) and on drawn sessions of steps, crashes and restarts (test/drawn_sessions.py). No test connects as another user.
