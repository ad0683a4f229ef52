#!/bin/sh
# Talks to the Python helper directly, as the daemon does.
set -eu

python3 "$(dirname "$0")/../helpers/python_helper.py" > answers <<'END'
{"id":1,"step":{"folder":"/","reads":[],"writes":["a"],"code":"a = [1]; print('hi')"}}
{"id":2,"step":{"folder":"/","reads":["a"],"writes":["a"],"code":"a.append(2); 1 / 0"}}
{"id":3,"step":{"folder":"/","reads":["a"],"writes":["b"],"code":"b = a; b.append(3)"}}
{"id":4,"step":{"folder":"/","reads":[],"writes":["a"],"code":"a.append(4)"}}
{"id":5,"step":{"folder":"/","reads":[],"writes":["a", "c"],"code":"a = []"}}
{"id":6,"step":{"folder":"/","reads":[],"writes":[],"code":"import os; os.system('cat; echo stray')"}}
{"id":7,"step":{"folder":"/","reads":["a", "b"],"writes":[],"code":"print(a, b, '\\udcff')"}}
{"id":8,"step":{"folder":"/","reads":[],"writes":[],"code":"raise type('Odd', (Exception,), {})"}}
{"id":9,"step":{"folder":"/","reads":[],"writes":[],"code":"import sys; print(1); sys.stdout.close()"}}
END

diff - answers <<'END'
{"ready": true}
{"id": 1, "ok": true, "output": "hi\n"}
{"id": 2, "ok": false, "error": "ZeroDivisionError: division by zero", "unchanged": true, "output": ""}
{"id": 3, "ok": true, "output": ""}
{"id": 4, "ok": false, "error": "NameError: name 'a' is not defined", "unchanged": true, "output": ""}
{"id": 5, "ok": false, "error": "NameError: the step didn't assign to c", "unchanged": true, "output": ""}
{"id": 6, "ok": true, "output": ""}
{"id": 7, "ok": true, "output": "[1] [1, 3] \\udcff\n"}
{"id": 8, "ok": false, "error": "Odd", "unchanged": true, "output": ""}
{"id": 9, "ok": true, "output": "1\n"}
END
