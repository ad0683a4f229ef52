# Notes

## Open questions about the spec
- **What is the helper?** The spec names none. Here it's any program that answers lines of JSON, and helpers/ has one that runs Python.
- **May an export write a table?** That table could only be rebuilt by repeating the export, so such a step is refused.
- **What does an undo take back?** Here it's the latest step that wrote a table. An export can't be taken back, and is passed over.
- **Should an undo go ahead if a source has changed?** It would destroy tables that exist only in the helper's memory. So it names them and does nothing, unless it's forced.
- **Is a recorded step that crashes during a replay "the step that crashed"?** Here it is, so no later replay runs it, unless the user asks for that.

## Rules that must always hold
1. After a crash or an undo, every table that I can read holds what my recorded steps put in it.
2. A step that I was told is done is never forgotten, even if the power fails.
3. Replay never repeats an export, or a step that crashed.
4. Replay keeps my steps in their order, and skips those whose results were overwritten without being used.
5. If a source file has changed, I'm told which tables that affects. They aren't rebuilt from it, and the rest still are.
6. Only my own user can send steps, and they run one at a time.
