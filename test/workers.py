#!/usr/bin/env python3
"""A step may start other processes, and they don't disturb the helper or a replay."""
import multiprocessing
from pathlib import Path

from lib import case, crash, expect_shown, load_people, session

with case("a worker that's forked"):
    load_people()
    session("run", "-w", "n", "n = 1")
    expect_shown("n", "1")
    for ending, status in [("sys.exit(3)", 3), ("1 / 0", 1), ("None", 0)]:
        code = f"import os, sys; n += 1; print(os.wait()[1] >> 8) if os.fork() else {ending}"
        assert session("run", "-r", "n", "-w", "n", code).stdout == f"{status}\n"
    expect_shown("n", "4")
    assert "steps replayed: 1 2 4 5 6\n" in crash()
    expect_shown("n", "4")

with case("workers that are started in any way"):
    load_people()
    for method in multiprocessing.get_all_start_methods():
        start = f"import multiprocessing, shutil; workers = multiprocessing.get_context('{method}')"
        job = f"job = workers.Process(target=shutil.copy, args=['people.csv', '{method}'])"
        session("run", "--export", f"{start}; {job}; job.start(); job.join()")
        assert Path(method).exists(), f"the export by {method} did nothing"

        pool = "with workers.Pool(2) as pool: sizes = pool.map(len, people[:2])"
        session("run", "-r", "people", "-w", "sizes", f"{start}\n{pool}")
        expect_shown("sizes", "[2, 2]")
        crash()
        expect_shown("sizes", "[2, 2]")
