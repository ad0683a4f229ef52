#!/usr/bin/env python3
"""A long history, a large source and large messages. The first argument multiplies their sizes."""
import os
import sys
import time

from lib import case, connect, session

scale = int(sys.argv[1]) if len(sys.argv) > 1 else 1
steps, source_bytes, text_bytes = 1000 * scale, (256 << 20) * scale, (8 << 20) * scale
began = time.monotonic()


def lap(what):
    global began
    print(f"{what}: {time.monotonic() - began:.1f} s")
    began = time.monotonic()


def run(code, **declared):
    reply = ask({"command": "run", "code": code, "folder": os.getcwd(), **declared})
    assert reply["outcome"] == "done", reply
    return reply["output"]


with case("large"):
    ask = connect()
    with open("huge", "wb") as file:
        file.truncate(source_bytes)
    run("n = 0", writes=["n"], sources=["huge"])
    lap("a large source")

    for i in range(steps):
        run("n += 1", reads=["n"], writes=["n"])
        run(f"scratch = {i}", writes=["scratch"])
    lap("a long history")

    assert len(run(f"print('{'x' * text_bytes}')")) == text_bytes + 1
    lap("large code and output")

    reply = ask({"command": "run", "code": "import os; os._exit(1)", "folder": "/"})
    assert reply["outcome"] == "crashed" and len(reply["rebuilt"]["replayed"]) == steps + 2
    assert run("print(n, scratch)", reads=["n", "scratch"]) == f"{steps} {steps - 1}\n"
    lap("a rebuild")

    session("undo")
    assert run("print(scratch)", reads=["scratch"]) == f"{steps - 2}\n"
    lap("an undo")

    assert session("history").stdout.count("\n") == 2 * steps + 3
    lap("the history")

    with open("huge", "ab") as file:
        file.write(b"more")
    assert session("refresh").stdout == f"source {os.getcwd()}/huge\ntable n\n"
    assert run("print(n)", reads=["n"]) == f"{steps}\n"
    lap("a refresh")

    assert "n can't be rebuilt" in session("undo", "2", code=1).stderr
    lap("a refused undo of an early step")

    assert session("undo", "3").stderr.startswith("step 3 is undone\n")
    assert run("print(n, scratch)", reads=["n", "scratch"]) == f"{steps} {steps - 2}\n"
    lap("an undo of an early step")
