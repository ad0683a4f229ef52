# session
A Linux daemon that keeps a data-cleaning helper loaded between commands. Each step says which named tables it reads and writes, and the successful ones are recorded on disk. After a crash, an undo or a restart, the daemon works backward from the tables, and replays only the steps that they still need into a fresh helper. If a source file has changed, it reports the affected tables and rebuilds the rest.

## Running it
Build it, and start the daemon. The folder, here .work, holds its socket and history.

    stet release -o out/session
    out/session .work serve --helper helpers/python_helper.py

Then send it steps from another terminal:

    printf 'name,age\nann,31\nbob,\n' > people.csv
    out/session .work run -s people.csv -w people 'import csv; people = list(csv.DictReader(open("people.csv")))'
    out/session .work run -r people -w people 'people = [p for p in people if p["age"]]'
    out/session .work run -r people --export 'import json; json.dump(people, open("clean.json", "w"))'
    out/session .work run 'import os; os.abort()'    # crashes, and steps 1 and 2 are replayed
    out/session .work undo                           # takes back step 2
    out/session .work run -r people 'print(people)'  # bob is back

| Command | What it does |
|-|-|
| `serve --helper PROGRAM [-- ARGUMENT...]` | Is the daemon, until SIGTERM, SIGINT or SIGHUP |
| `run CODE` | Runs a step. Declare each table that it reads with `-r`, each that it writes with `-w`, and each file that it loads with `-s`. `--export` marks a step with effects outside the helper |
| `undo` | Takes back the latest step that wrote a table |
| `rebuild` | Replays into a fresh helper, as after you've put a source back. `--retry` also tries the recorded steps that crashed in an earlier replay |
| `status` | Lists the tables, ready or lost, and says what the daemon is doing. It answers even during a step |
| `history` | Lists the recorded steps |
| `interrupt` | Kills the helper to stop a stuck step, which counts as a crash |

A client exits with 0 if it's done, 1 if it was refused or went wrong, 2 for a wrong command line or no answer, and 3 if it's done but its rebuild reported lost tables.

A lost table can't be read. Write it again, or put its source back and `rebuild`. An `undo` or a `rebuild` that would lose a ready table names it and does nothing, unless you add `--force`.

**Replay trusts your declarations.** Writing a table replaces it whole, so a step that changes part of one has to read it too. A step that writes a table has to give the same result from the same tables and sources, so seed any random numbers. The Python helper gives a step copies of just the tables that it reads, which costs their time and memory. It can't tell if a step opens a file that it didn't declare.

## Other helpers and clients
Both talk in lines of JSON. A helper prints `{"ready":true}`, and then answers each question on its standard input:

    {"id":1,"step":{"code":"b = a","folder":"/work","reads":["a"],"writes":["b"],"sources":[],"export":false}}
    {"id":1,"ok":true,"output":"what the step printed"}

It should run the step in `folder`. A failure is `{"id":1,"ok":false,"error":"why"}`. If that may have spoiled a ready table, the daemon rebuilds, unless the answer has `"unchanged":true`. Any other line counts as a crash.

A client connects to FOLDER/socket, sends a line such as `{"command":"run","code":"a = 1","folder":"/work","writes":["a"]}`, and gets one such as `{"outcome":"done","message":"","output":"","step":1}`. It has to keep both directions open until then. src/protocol.stet has every message.

## What's proved
For any history, and any set of steps that can't be replayed, the plan (src/plan.stet):
- keeps the original order, and has no step twice
- has no export, no step from that set, and no step that depends on one
- calls a table lost exactly when it depends on such a step
- has the step that last wrote each other table, and the steps that made each planned step's inputs
- has no other steps

It's also proved that the replay loop never sends the helper an export, that the daemon only says a step or an undo is done after a write to the history has succeeded, and that it only answers a connection that has passed the check of its user.

## What's only tested
Everything else: that the daemon follows the plan, which steps it holds back after a crash or a changed source, what it writes to the history, and the Python helper. src/main.tests runs the daemon and its clients on a simulated machine, with kills, power cuts and a failing disk, and compares its tables with a model that keeps every version. The scripts in test/ use real processes, and large inputs. No test connects as another user.
