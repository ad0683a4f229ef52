#!/usr/bin/env python3
"""Draws code that has set literals, and ways to run it, and gives them to two Python helpers.

Only one gets some earlier steps that use the same words, as a replay may skip those. Both have to
give the same order. The argument is how many to draw.
"""
import random
import string
import zipfile
from pathlib import Path

from lib import Helper, seeds

PRELUDE = "import ast, builtins, code, runpy, sys, timeit\n"

# Each is an expression that goes through SET.
EXPRESSIONS = [
    "list(SET)",
    "[word for word in SET]",
    "{word: i for i, word in enumerate(SET)}",
    "(lambda: (lambda: list(SET))())()",
    "[list(SET), list({'other', *SET}), list(SET)]",
]

# Each sets t. TEXT is the expression as a string, and NAME.py and NAME.zip assign it to t.
RUNNERS = [
    "t = EXPRESSION",
    "exec(open('NAME.py').read())",
    "exec(open('NAME.py', 'rb').read(), globals())",
    "builtins.exec(compile(open('NAME.py').read(), 'NAME.py', 'exec'))",
    "exec(compile(ast.parse(open('NAME.py').read()), 'NAME.py', 'exec'))",
    "t = runpy.run_path('NAME.py')['t']",
    "sys.path.insert(0, '.'); t = runpy.run_module('NAME')['t']; del sys.path[0]",
    "sys.path.insert(0, '.'); from NAME import t; del sys.path[0]",
    "sys.path.insert(0, 'NAME.zip'); from NAME import t; del sys.path[0]",
    "t = eval(TEXT)",
    "[t] = map(eval, [' ' + TEXT])",
    "t = eval('eval(text)', {'text': TEXT})",
    "def run(): return eval(TEXT)\nt = run()",
    "code.InteractiveInterpreter(globals()).runsource('t = ' + TEXT)",
    "t = []; timeit.timeit(f't.append({TEXT})', globals={'t': t}, number=1)",
]

# Each may leave a WORD interned.
EARLIER = ["kept = [WORD]", "kept = None; print(WORD)", "kept = sys.intern(WORD[:1] + WORD[1:])"]


def try_step(seed):
    draw = random.Random(seed)
    words = ["".join(draw.choices(string.ascii_lowercase, k=7)) for _ in range(draw.randint(3, 9))]
    items = [*words, *draw.sample(["x", "two words", "Łódź", 3, ("a", "pair"), None], 2)]
    literal = "{" + repr(draw.choice([words, items]))[1:-1] + "}"
    expression = draw.choice(EXPRESSIONS).replace("SET", literal)
    name = f"script{seed}"
    Path(f"{name}.py").write_text(f"t = {expression}", encoding="utf-8")
    with zipfile.ZipFile(f"{name}.zip", "w") as archive:
        archive.write(f"{name}.py")

    runner = draw.choice(RUNNERS)
    source = f"{name}.zip" if ".zip" in runner else f"{name}.py"
    runner = runner.replace("NAME", name).replace("EXPRESSION", expression)
    step = f"{PRELUDE}TEXT = {expression!r}\n{runner}\nprint(ascii(t))"
    for word in draw.sample(words, draw.randint(1, 2)):
        first.ask(PRELUDE + draw.choice(EARLIER).replace("WORD", repr(word)), writes=["kept"])

    answers = [each.ask(step, writes=["t"], sources=[source]) for each in [first, replay, first]]
    assert all(answer["ok"] for answer in answers), f"{answers}, in step {seed}:\n{step}"
    orders = {answer["output"] for answer in answers}
    assert len(orders) == 1, f"it gave {orders}, in step {seed}:\n{step}"


first, replay = Helper(), Helper()
for seed in seeds(600):
    try_step(seed)

# Otherwise exec, eval and compile have to be just as they are in edition 2, which uses Python's.
for step in [
    "x = 1; exec('x += 1'); print(x, eval(' \\tx'), eval(b' x'), [eval('i') for i in [5]])",
    "def f(x): exec('x = 2; y = 3'); return x, locals().get('y'), eval('x')\nprint(f(1))",
    "class C:\n  exec('x = 1')\n  y = eval('x')\nprint(C.x, C.y, 'x' in globals())",
    "g, l = {}, {}; exec('x = 1', g); exec('y = 2', g, l); print(sorted(g), l)",
    "x = 1; print(eval('x, y', None, {'y': 2}), eval('1', {'__builtins__': {}}))",
    "from __future__ import annotations\nexec('def f(x: nothing): pass'); print(f.__annotations__)",
    "from __future__ import annotations\nexec(compile('x: nothing', '', 'exec'))",
    "from __future__ import annotations\nexec(compile('x: nothing', '', 'exec', 0, True))",
    "exec(compile(source='assert 0', filename='', mode='exec', optimize=1))",
    "import ast; print(ast.dump(compile('{1, 2}', '', 'eval', ast.PyCF_ONLY_AST)))",
    "exec(b'# coding: latin-1\\nprint(ascii(\"\\xe9\"))'); exec(memoryview(b'print(1)'))",
    "import pickle; print(pickle.loads(pickle.dumps(eval))('1'))",
    *["eval('x = 1')", "exec(' x')", "exec(5)", "eval('1', [])", "compile(5, '', 'eval')"],
]:
    old, new = ({**first.ask(step, edition=edition), "id": 0} for edition in [2, 3])
    assert old == new, f"it gave {new} and not {old}, for:\n{step}"
first.finish()
replay.finish()
