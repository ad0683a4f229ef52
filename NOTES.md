# Notes

## Open questions about the spec
None.

## Rules that must always hold
1. After a crash or an undo, every table that I can read holds what my recorded steps put in it. After a refresh, it holds what they make of the new contents, and later replays give the same.
2. A step that I was told is done is never forgotten, even if the power fails.
3. Replay never repeats an export. It never repeats a step that crashed unless I ask, and if the disk refused the crash, that holds across restarts once it has taken any later step, undo or refresh.
4. Replay keeps my steps in their order, and skips those whose results were overwritten without being used.
5. If a source file has changed, I'm told which tables that affects. They aren't rebuilt from it unless I ask for a refresh, and the rest still are.
6. Only my own user can send steps, and they run one at a time.
7. With the supplied helper, a step that uses only its declared tables and sources comes back from a replay with the same values in the same order, apart from the limits that README.md names. That holds for the code that it runs from a declared file or from text too, and even if the daemon is restarted with another environment.
8. A step that an earlier version recorded replays as it did then, even once newer steps follow it.
9. An unforced `undo` or `rebuild` never loses a ready table to a folder that was already gone.
10. A refresh takes in all of its files or none, even if the power fails.
11. An unforced refresh never costs me a ready table, unless the helper that holds it dies.
12. An undo that I was told is done stays done, even if the power fails.
13. A refused undo changes nothing, and leaves the helper alone.
14. With the supplied helper, a step that's done has used the module files that it declares, as they were when it ran. That holds for exports too.
15. With the supplied helper, a step that only reads a table, or that fails, leaves it as it was, apart from the limits that README.md names.

## Other rules
- A helper is any program that answers lines of JSON, and helpers/ has one that runs Python 3.8 or later.
- An export that writes a table is refused, since the table could only be rebuilt by repeating the export.
- An undo takes back just one step: the one whose number it's given, or else the latest that wrote a table. A step that wrote none, such as an export, can't be taken back.
- A step that read a table as an undone step left it is stranded. It stays in the history, but is never replayed, even by a retry or a refresh, and isn't run again on the earlier version. The tables that rest on it are lost until they're written again or it's undone too.
- An undo needn't be forced to strand a step that no ready table rests on. A later undo that would go back to that step's tables has to be.
- A refresh counts a stranded step as resting on the earlier version of what it read, so it may list that step's tables, which stay lost.
- A step's number that doesn't fit in 64 bits with a sign is a wrong command line. On the socket, a `step` that would be a wrong command line is refused.
- An undo that would lose tables, as when a source has changed, names them and does nothing, unless it's forced.
- A recorded step that crashes during a replay counts as a step that crashed, so no later replay runs it, unless the user asks for that.
- If the disk refuses to record such a crash, that's logged, and no step, undo or refresh is recorded until the crash has been. It's tried again before the reply to each `run`, `undo`, `rebuild`, `refresh` or `history`.
- A daemon that's started on a full disk replays as usual, and records steps again as soon as there's room.
- With the supplied helper, a failed step costs a rebuild only if it reads and writes a table that's itself a function or a class.
- With the supplied helper, a step that declares an edited module is refused even if it wouldn't import it, and that never costs a rebuild. A removed module counts as edited, and one whose first import failed doesn't.
- With the supplied helper, a module in an archive or a binary file counts as edited if that file is touched in any way.
- With the supplied helper, one module that's linked into two folders counts as two if it mentions `__file__`, since it may find its data by that.
- With the supplied helper, a step may not import an undeclared module of the user's while it declares a file of the same name, unless it has imported that file by another name first, as `tools.rules`.
- With the supplied helper, a relative entry of `sys.path`, such as `"."`, starts from the folder of the step that's running.
- With the supplied helper, a process that a step forks ends when it reaches the end of the step, as it would in a script.
- With the supplied helper, files that a step leaves open in its variables are closed when it ends, and an error in that isn't reported. If it leaves behind a function that can still use them, they're only flushed, which doesn't finish a gzip or zip file.
- A step that writes no table is recorded but never replayed, whether or not it's marked as an export. The daemon doesn't check its sources, and the supplied helper only checks those that are modules.
- A step is refused if it reads a table that's lost or doesn't exist, or if it writes a table and one of its sources isn't a readable regular file.
- A source has changed if its contents have, by SHA-256. Its time doesn't count, and a missing source counts as changed.
- A source that's touched in any way while its step runs keeps the step from being recorded. During a replay, that loses the step's tables until the next rebuild. Touching it while other steps run does no harm.
- A changed source doesn't disturb the tables in a living helper. It's reported at the next rebuild or undo.
- Two paths lead to the same file if they reach the same inode, so a hard link counts too. A refresh prints such a file once, by the first of its paths in sorted order, with links resolved.
- A refresh takes in what a file held when the refresh read it, before its replay. A later edit counts as a change.
- An unforced refresh is given up at the first step that loses a ready table, and runs no more. It's also given up if the fresh helper can't start, or has died by the end of the replay.
- That holds even if the old helper has died meanwhile. It's then replaced from the old contents, which loses the tables of the changed sources until the next refresh.
- A step that goes wrong in a refresh, and that only lost tables rest on, doesn't stop it. Its sources are taken in too.
- A refresh with nothing to take in does nothing, even with `--force` or `--retry`.
- `refresh --retry` clears the mark of every step that had crashed, needed or not, apart from those that crash again.
- A step that fails in a replay loses the tables that depend on it, and is tried again at the next rebuild.
- A step's folder is found by its path, so a new folder or a link to one will do. One that can't be looked up counts as gone.
- A folder is looked for before a replay begins, so one that an earlier step would make again counts as gone until the next rebuild.
- Whatever kills the helper during a replay, even `interrupt`, counts against the step that was running. A shutdown of the daemon doesn't.
- Steps have no time limit. One that's running when the daemon stops isn't recorded.
- A client that hangs up withdraws a request that's still waiting. One that has begun runs to its end.
- The reply to a step that crashed comes after the rebuild, and reports on it.
- A helper that dies while idle is replaced at once, but only once between requests. After that, or if a fresh one can't start, the next step tries again. If the first helper can't start, the daemon exits with 1.
- Step numbers aren't reused, and an undone step leaves the history. There's no redo.
- While a request is under way, `status` lists the tables as they were before it, and none during the daemon's first replay.
- The daemon exits with 1 if its folder or its history belongs to another user, apart from root, or if a group or everyone can write to either. The folders above aren't checked.
- A folder has one daemon at a time, and a second exits with 1.
- Before Python 3.12, the supplied helper runs without address randomization, though the programs that its steps start have it. If the system refuses that, the helper warns in the daemon's log and goes on.
