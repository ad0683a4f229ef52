#!/usr/bin/env python3
"""A history of an earlier edition replays as it did then, even once newer steps follow it."""
from lib import case, crash, expect_shown, session
from old_histories import EDITION_1, EDITION_2


def expect_tables(tables, readable):
    for table, shown in tables.items():
        expect_shown(table, shown)
    for table in readable:
        session("run", "-r", table, f"print({table})")


# The tables in `readable` show an address, which may be another each time.
for name, history, readable in [("edition 1", EDITION_1, []), ("edition 2", EDITION_2, ["rows"])]:
    with case(name, history) as daemon:
        expect_tables(history.tables, readable)

        session("run", "-w", "name", "-w", "k", "name = __name__; k = eval('1')")
        tables = {**history.tables, "name": "__main__"}
        for mishap in [crash, daemon.restart]:
            mishap()
            expect_tables(tables, readable)
