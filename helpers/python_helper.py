#!/usr/bin/env python3
"""A helper whose steps are Python, and whose tables are any Python values.

A step sees the tables that it reads as variables, and assigns to those that it writes. It works on
copies, so it can't change a table that it didn't declare, and a failure changes nothing. README.md
lists what a copy still shares with its table.
"""
import contextlib
import copy
import functools
import gc
import io
import json
import os
import subprocess
import sys
import traceback
import types
import weakref
from collections.abc import Iterator, MappingView
from importlib.machinery import SourceFileLoader
from pathlib import Path

# A replay has to find Python set up as it was the first time, whichever terminal the daemon was
# started from. Changing these would change the tables of existing histories.
SETTINGS = {
    "PYTHONHASHSEED": "0",  # The order of a set follows the hashes of its items.
    "PYTHONUTF8": "1",  # Otherwise open() decodes a source by the locale.
}

ADDR_NO_RANDOMIZE = 0x0040000  # These are from personality(2).
QUERY_PERSONALITY = 0xFFFFFFFF


def set_fixed_addresses(is_fixed):
    """Sets whether the programs that this process starts are loaded at the same address each time.

    Before Python 3.12, the hash of None is its address. Later versions are left alone.
    """
    if sys.version_info >= (3, 12):
        return

    try:
        import ctypes  # Not every Python is built with it.

        personality = ctypes.CDLL(None).personality
        personality.argtypes = [ctypes.c_ulong]
        others = personality(QUERY_PERSONALITY) & ~ADDR_NO_RANDOMIZE
        is_set = personality(others | ADDR_NO_RANDOMIZE if is_fixed else others) != -1
    except ImportError:
        is_set = False

    if is_fixed and not is_set:
        print("a replay may reorder sets that hold None: use Python 3.12 or later", file=sys.stderr)


def apply_settings():
    """Python reads them only as it starts, so this starts it over in the same process, once."""
    if os.environ.pop("PYTHON_HELPER_RESTARTED", None):
        set_fixed_addresses(False)  # The programs that steps run keep their random addresses.
        return

    variables = dict(os.environ)
    flags = subprocess._args_from_interpreter_flags()  # as multiprocessing does for its workers
    if sys.flags.ignore_environment:
        # -E or -I would hide the settings too, so hide only the user's.
        variables = {name: variables[name] for name in variables if not name.startswith("PYTHON")}
        flags = ["-s" if flag == "-I" else flag for flag in flags if flag != "-E"]

    variables.update(SETTINGS, PYTHON_HELPER_RESTARTED="1")
    set_fixed_addresses(True)
    os.execve(sys.executable, [sys.executable, *flags, *sys.argv], variables)


def compile_repeatably(compile_once):
    """Compiles code the same way, whichever steps came before it.

    Python rebuilds a literal such as {"a", "b", "c"}, which can reorder it, if one of its strings
    is interned already. While the first compilation is alive, they always are.
    """
    _first = compile_once()
    return compile_once()


@functools.lru_cache(maxsize=None)
def is_library(path):
    path = Path(path)
    is_installed = {"site-packages", "dist-packages"} & set(path.parts)
    return Path(os.__file__).parent in path.parents or bool(is_installed)


def file_id(path):
    """It's the same for all the paths that lead to a file, or that would if the file were there."""
    try:
        status = os.stat(path)
        return status.st_dev, status.st_ino
    except OSError:
        return os.path.realpath(path)


def file_version(path):
    """An archive or a compiled module may be large, so it goes by its time instead of its contents."""
    try:
        contents = hash(path.read_bytes()) if path.suffix == ".py" else path.stat().st_ctime_ns
        return os.path.realpath(path), contents
    except OSError:
        return None


class ModuleRun:
    """One run of a file as a module.

    Its module and its loader keep it alive, so it lasts while anything can still use what it made,
    even a function in a table.
    """

    still_alive = weakref.WeakSet()
    by_module = weakref.WeakKeyDictionary()

    def __init__(self, name, path):
        self.name = name
        self.path = Path(path).absolute()
        self.real_path = os.path.realpath(path)
        self.version = file_version(self.path)
        self.rests_on = set()  # the runs that it may hold parts of
        ModuleRun.still_alive.add(self)

    def attach_to(self, module):
        if module in ModuleRun.by_module:  # A reload leaves the old names in the module.
            self.rests_on.add(ModuleRun.by_module[module])
        ModuleRun.by_module[module] = self

    def is_current(self):
        return file_version(self.path) == self.version


class WrongModule(Exception):
    """It isn't an ImportError, which a step may take to mean that it should do without."""


class ModuleCheck:
    """Holds a step to the module files that it declares, though Python imports a name only once.

    It fails the step, since importing the module again wouldn't help the other modules and the
    tables that hold parts of the first.
    """

    current = None  # the running step's, or the last one's

    def __init__(self, paths):
        self.paths = {file_id(path): path for path in paths if "\0" not in str(path)}

    def declared_path(self, run):
        return self.paths.get(file_id(run.path)) or self.paths.get(file_id(run.real_path))

    def first_edited(self):
        runs = [run for run in ModuleRun.still_alive if self.declared_path(run)]
        return next((self.declared_path(run) for run in runs if not run.is_current()), None)

    def before_step(self):
        if self.paths and self.first_edited():
            collect_garbage(2)  # Nothing may use it any more, as after an import that failed.
            if path := self.first_edited():
                self.reject_edited(path)

    def reject_edited(self, path):
        raise WrongModule(
            f"another version of {path} is imported already, so rebuild first. If that would lose"
            " tables, either refresh, which makes them from the new version, or rebuild with --force"
        )


def watch_imports():
    """Has the user's own modules compiled from their files, and notes each run of one.

    The copy in __pycache__ may be out of date, and gives a set such as {"a", "b"} another order.
    """
    get_cached_code = SourceFileLoader.get_code

    def get_code(loader, name):
        if is_library(loader.path) and file_id(loader.path) not in ModuleCheck.current.paths:
            return get_cached_code(loader, name)

        loader.module_run = ModuleRun(name, loader.path)
        module = sys.modules.get(name)
        if getattr(module, "__loader__", None) is loader:
            loader.module_run.attach_to(module)
        loader.loaded_source = Path(loader.path).read_bytes()
        return compile_repeatably(lambda: loader.source_to_code(loader.loaded_source, loader.path))

    ModuleCheck.current = ModuleCheck([])
    SourceFileLoader.get_code = get_code


def imported_source(path):
    """The contents of the user's module that an import of the file would give, if it's loaded."""
    parts = (path.parent if path.stem == "__init__" else path.with_suffix("")).parts
    for start in range(1, len(parts)):
        loader = getattr(sys.modules.get(".".join(parts[start:])), "__loader__", None)
        if hasattr(loader, "loaded_source"):
            return loader.loaded_source
    return None


def check_modules(step):
    """Python imports a module only once, so a step may have used another version than it declares.

    Importing it again wouldn't help the modules and the tables that hold parts of the old one.
    """
    names = [name for name in step.get("sources", []) if name.endswith(".py")]
    paths = [Path(step["folder"], name) for name in names]
    declared = [path.read_bytes() for path in paths]
    for path in paths:
        if imported_source(path) not in [None, *declared]:
            raise ImportError(f"another version of {path} is imported already, so rebuild first")


class Scope:
    """A step's variables. If it defines a function, they and it keep each other alive."""

    def __init__(self):
        self.variables = {}

    def close(self):
        """Frees them, which closes the step's files, unless something outside still uses them."""
        marker = weakref.ref(self.variables.setdefault("<marker>", Marker()))
        was_collecting = gc.isenabled()
        gc.disable()  # Only collect_garbage is safe for the files.
        del self.variables
        for generation in [1, 2]:  # The last takes longer, since it visits every table.
            if marker() is not None:
                collect_garbage(generation)
        if was_collecting:
            gc.enable()


class Marker:
    """Shows when the dict that holds it is freed, since a dict can't have a weak reference."""


def collect_garbage(oldest_generation):
    """Flushes the open files, and holds them until the collection is over.

    Python's collector would close a file's descriptor first, and so lose what's in its buffers.
    """
    buffered = (io.TextIOWrapper, io.BufferedWriter, io.BufferedRandom)
    files = [
        each
        for generation in range(oldest_generation + 1)
        for each in gc.get_objects(generation)
        if issubclass(type(each), buffered)
    ]
    for file in files:
        with contextlib.suppress(Exception):  # It may be closed. Dropping it would be as quiet.
            file.flush()
    gc.collect(oldest_generation)


def check_readable(name, value):
    """Reading a table copies it, which Python can't do for many iterators and views of a dict.

    Other values aren't tried, since that would cost a copy of every table that's written.
    """
    if issubclass(type(value), (Iterator, MappingView)):
        try:
            copy.deepcopy(value)
        except Exception as error:
            problem = f"no later step could read {name} ({describe(error)})"
            raise TypeError(f"{problem}, so wrap its value in list(...)") from None


def prepare(step, edition):
    """A step keeps the edition that it was recorded in, so that it's replayed as it first ran."""
    os.chdir(step["folder"])
    sources = step.get("sources", []) if edition >= 3 else []
    ModuleCheck.current = ModuleCheck(Path(step["folder"], name) for name in sources)
    ModuleCheck.current.before_step()


def run(step, edition, tables, variables):
    if edition >= 2:
        variables["__name__"] = "__main__"
    variables.update({name: copy.deepcopy(tables[name]) for name in step["reads"]})
    exec(compile_repeatably(lambda: compile(step["code"], "<step>", "exec")), variables)
    if step["writes"]:  # Other steps are never replayed.
        check_modules(step)
    for name in step["writes"]:
        if name not in variables:
            raise NameError(f"the step didn't assign to {name}")
        if edition >= 2:
            check_readable(name, variables[name])
    tables.update({name: variables[name] for name in step["writes"]})


def works_in_place(step, tables):
    """Whether the step changes a table that deepcopy hands over as it is."""
    uncopied = (type, types.FunctionType, types.BuiltinFunctionType)
    changed = set(step["reads"]) & set(step["writes"])
    return any(isinstance(tables.get(name), uncopied) for name in changed)


def as_unicode(text):
    """Escapes lone surrogates, as in the name of a file that isn't UTF-8."""
    return text.encode(errors="backslashreplace").decode()


def describe(error):
    try:
        return "".join(traceback.format_exception_only(type(error), error)).rstrip()
    except Exception:  # as for a class that has no module, since a step made it with type()
        return type(error).__name__


class Output(io.StringIO):
    def close(self):
        """A step may close sys.stdout, as `with sys.stdout as file` does, before it's read."""


def answer(question, tables):
    """A process that the step forks mustn't answer too, so it ends as it would in a script."""
    helper = os.getpid()
    output = Output()
    result = {"id": question["id"], "ok": True}
    step, edition = question["step"], question.get("edition", 1)
    has_begun = False
    with contextlib.redirect_stdout(output), contextlib.closing(Scope()) as scope:
        try:
            prepare(step, edition)
            has_begun = True
            run(step, edition, tables, scope.variables)
        except BaseException as error:  # This includes a call of exit().
            if os.getpid() != helper:
                raise
            unchanged = not (has_begun and works_in_place(step, tables))
            result.update(ok=False, error=as_unicode(describe(error)), unchanged=unchanged)
    if os.getpid() != helper:
        sys.exit()
    result["output"] = as_unicode(output.getvalue())
    return result


def main():
    if sys.version_info < (3, 8):
        sys.exit("the helper needs Python 3.8 or later")

    apply_settings()
    watch_imports()

    # Move the protocol off descriptors 0 and 1, which a step's libraries and children may use.
    questions = os.fdopen(os.dup(0), "rb")
    answers = os.fdopen(os.dup(1), "w")
    os.dup2(os.open(os.devnull, os.O_RDONLY), 0)
    os.dup2(2, 1)

    tables = {}
    print(json.dumps({"ready": True}), file=answers, flush=True)
    for line in questions:
        print(json.dumps(answer(json.loads(line), tables)), file=answers, flush=True)


if __name__ == "__main__":  # A step's multiprocessing workers may import this file.
    main()
