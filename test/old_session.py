"""A history that was recorded before steps ran as __main__. Don't make it again with a newer build.

    1  -s people.csv -w people  import csv; people = list(csv.DictReader(open("people.csv")))
    2  -r people -w people      if __name__ == "__main__": people = [p for p in people if p["age"]]
    3  -w g -w n                g = (x for x in [1]); n = 7
    4  -w old_name              old_name = __name__

Their folder is /proc/self/cwd, so that they can be replayed wherever the daemon is started.
"""
import os
from pathlib import Path

HISTORY = (
    b'\n2184213496 1 \n'
    b'\n2461052644 15 \xc2\xc3]\x861\x13\xd2J\xb3l\xc5\x95\x8c\xd7/\xeaaFpeople\x00N/proc/self/cw'
    b'dX=import csv; people = list(csv.DictReader(open("people.csv")))`aJpeople.csv\xa1\x02.\xa9'
    b'\xb1\xc9X @#q\xbf3\x8f\xfe\x1e\xdawG\x9a\x9d\x15~\xcc\xe5\xb2\xf68\xdc1\xae\xe8\x8f\\?+M'
    b'\xb66_X\x19/proc/self/cwd/people.csv\n'
    b'\n3591953306 214 \xc2\xc3]\x861\x13\xd2J\xb3l\xc5\x95\x8c\xd7/\xeaaFpeople\x00N/proc/self/c'
    b'wdXCif __name__ == "__main__": people = [p for p in people if p["age"]]aFpeople``\n'
    b'\n1514931682 350 \xc2\xc3]\x861\x13\xd2J\xb3l\xc5\x95\x8c\xd7/\xeabAgAn\x00N/proc/self/cwdX'
    b'\x1bg = (x for x in [1]); n = 7```\n'
    b'\n703192564 436 \xc2\xc3]\x861\x13\xd2J\xb3l\xc5\x95\x8c\xd7/\xeaaHold_name\x00N/proc/self/'
    b'cwdSold_name = __name__```\n'
    b'\n1001980296 =517\n'
)

# What its tables held then.
TABLES = {
    "people": "[{'name': 'ann', 'age': '31'}, {'name': 'bob', 'age': ''}]",
    "n": "7",
    "old_name": "builtins",
}


def install():
    """Puts the session and its source in the working folder."""
    Path("people.csv").write_text("name,age\nann,31\nbob,\n")
    install_history(HISTORY)


def install_history(history):
    os.mkdir("s", 0o700)
    for name, contents in [("history.0", history), ("history.1", b"\n" + b"-" * 62 + b"\n")]:
        Path("s", name).touch(0o600)
        Path("s", name).write_bytes(contents)
