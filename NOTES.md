# Notes

## Open questions about the spec
None.

## Rules that must always hold
1. After a crash or an undo, every table that I can read holds what my recorded steps put in it. After a refresh, it holds what they make of the new contents, and later replays give the same.
2. A step or an undo that I was told is done stays done, and a refresh takes in all of its files or none, even if the power fails.
3. Replay never repeats an export. It never repeats a step that crashed unless I ask, and if the disk refused the crash, that holds across restarts once it has taken any later step, undo or refresh.
4. Replay keeps my steps in their order, and skips those whose results were overwritten without being used.
5. If a source file has changed, I'm told which tables that affects. They aren't rebuilt from it unless I ask for a refresh, and the rest still are.
6. Only my own user can send steps, and they run one at a time.
7. A step that an earlier version recorded replays as it did then, even once newer steps follow it.
8. An unforced `undo` or `rebuild` never loses a ready table to a folder that was already gone. A refused undo changes nothing, and leaves the helper alone.
9. An unforced refresh never costs me a ready table, unless the helper that holds it dies.

With the supplied helper, these hold too:

10. A step that uses only its declared tables and sources comes back from a replay with the same values in the same order, apart from the limits that README.md names. That holds for the code that it runs from a declared file or from text too, and even if the daemon is restarted with another environment.
11. A step that's done, even an export, has used the module files that it declares, as they were when it ran.
12. A step that only reads a table, or that fails, leaves it as it was, apart from the limits that README.md names.

## Other rules
### Steps
- A step that writes no table is recorded but never replayed, and the daemon doesn't check its sources. So an export that writes a table is refused.
- A step that writes a table is refused if one of its sources isn't a readable regular file.
- Steps have no time limit. One that's running when the daemon stops isn't recorded.
- A client that hangs up withdraws a request that's still waiting. One that has begun runs to its end.
- The reply to a step that crashed comes after the rebuild, and reports on it.

### Sources and folders
- A source has changed if it's missing, or its contents have another SHA-256. That doesn't disturb the tables in a living helper, and is reported at the next replay.
- A source that's touched in any way while its step runs keeps the step from being recorded. During a replay, that loses the step's tables until the next rebuild. Touching it while other steps run does no harm.
- A step is replayed in its folder, and needs that even if it uses no file. It's found by its path, so a new folder or a link to one will do.
- A folder counts as gone if it can't be looked up as a replay begins, even if an earlier step would make it again. One that's there but can't be entered only fails its step in the replay.

### Crashes
- Whatever kills the helper during a replay, even `interrupt`, counts as a crash of the step that was running. A shutdown of the daemon doesn't.
- If the disk refuses to record such a crash, that's logged. It's tried again before the reply to each `run`, `undo`, `rebuild`, `refresh` or `history`, and as the daemon stops. If the daemon is killed first, or the disk never recovers, the step may run once more after a restart.
- A helper that dies while idle is replaced at once, but only once between requests. After that, or if a fresh one can't start, the next step tries again.

### Undo
- Step numbers aren't reused, and there's no redo.
- A step's number that's below 1, or doesn't fit in 64 bits with a sign, is a wrong command line, and is refused on the socket.
- A table that goes away because an undone step made it doesn't count as lost.
- An undo needn't be forced to strand a step that no ready table rests on. A later undo that would go back to that step's tables has to be.

### Refresh
- Only the steps that some table, ready or lost, rests on take in new contents, so an undo that needs another step again may need another refresh. It may list a stranded step's tables, which stay lost.
- A FILE is relative to where the command is run, and means every source that leads to the same inode. One that can't be read, or that none of those steps loaded, refuses the whole request.
- It prints each file once, by the first of its full paths with links resolved. Files and tables are sorted, and exports are in their order. An export is stale if it reads a table of one of the listed names.
- It isn't a step, and has no number. It takes in what a file held when the refresh read it, before its replay. A later edit counts as a change.
- With nothing to take in, it says so, names any source that can't be read, and exits with 0. It then does nothing, even with `--force` or `--retry`.
- An unforced refresh is given up at the first step that loses a ready table, or if the fresh helper can't start or has died by the end. A step that only lost tables rest on doesn't stop it by going wrong, and its sources are taken in too.
- `interrupt` kills only the fresh helper. If the old one dies, the refresh goes on, and if it's then given up, the changed sources' tables are lost until the next refresh.
- If the disk refuses to record it, even with `--force`, it exits with 1 and the tables stay.
- `--retry` clears marks only if the refresh is done. It then clears that of every step, needed or not, apart from those that crash again.

### The daemon
- It stops on SIGTERM, SIGINT or SIGHUP.
- It exits with 1 if its first helper can't start, or if its folder has a daemon already.
- It exits with 1 if its folder or its history belongs to another user, apart from root, or if a group or everyone can write to either. The folders above aren't checked.
- A history that's cut off inside a record opens with its earlier steps. That's logged, and the piece is kept in history.torn. One that has lost even its header is refused.
- If it's started on a full disk, it replays as usual, and records steps again as soon as there's room.
- While a request is under way, `status` lists the tables as they were before it, and none during the first replay.

### The supplied helper
- It sets `PYTHONHASHSEED=0` and `PYTHONUTF8=1`, whatever the environment says, so files are UTF-8 unless a step names an encoding. For old steps whose files aren't, serve with `--helper python3 -- -X utf8=0 helpers/python_helper.py`, always in the same locale.
- Before Python 3.12, it runs without address randomization, though the programs that its steps start have it. If the system refuses that, it warns in the daemon's log and goes on.
- While a step runs, `exec`, `eval` and `compile` are the helper's own functions, and `import __main__` gives the helper.
- A failed step costs a rebuild only if it reads and writes a table that's itself a function or a class.
- A step that declares an edited module, by any path or link, is refused before it starts, even if it wouldn't import it. That never costs a rebuild, and holds even if only a function in a table is left of the old version.
- A removed module counts as edited, and so does one in an archive or a binary file that's touched in any way. One whose first import failed doesn't.
- Another file under a declared module's name fails the step at the import, even inside another module or a `try`. That includes one that `sys.path` leads to first, and an undeclared module of the user's, unless the step has imported the declared file by another name first, as `tools.rules`.
- One module that's linked into two folders counts as two if it mentions `__file__`, since it may find its data by that.
- A relative entry of `sys.path`, such as `"."`, starts from the folder of the step that's running.
- A process that a step forks ends when it reaches the end of the step, as it would in a script.
- Files that a step leaves open in its variables are closed when it ends. If it leaves behind a function that can still use them, they're only flushed, which doesn't finish a gzip or zip file.
