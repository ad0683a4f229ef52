#!/usr/bin/env python3
"""A helper whose steps are Python, and whose tables are any Python values.

A step sees the tables that it reads as variables, and assigns to those that it writes. It works on
copies, so it can't change a table that it didn't declare, and a failure changes nothing. README.md
lists what a copy still shares with its table.

Its parts come in this order, each under a heading. To follow a step, start at `answer`.

    Editions             how the rules for a step depend on when it was recorded
    Python's settings    starting Python the same way every time
    Compiling            giving a set literal the same order every time
    Imported modules     remembering which version of which file each import ran
    Checking modules     failing a step that would use another module than it declares
    Checking old steps   what did that job before edition 3
    Import hooks         where Python tells those three about each import
    Open files           closing what a step leaves open
    Iterators            refusing a table that a reader could use up
    Running a step       the order in which all that happens
    The protocol         the lines of JSON that the daemon sends and expects

It's one file because a module of its own would take that name from every step.

Take care in naming things here. Python interns each name, and each string that looks like one. A
word that's newly interned, or no longer is, can reorder a set literal that has it, in a script that
a step of edition 1 or 2 runs. So make a new name a compound, such as `real_path`, keep the plain
words that are here, and import nothing new at the top.
"""
import builtins
import contextlib
import copy
import functools
import gc
import importlib
import io
import json
import os
import subprocess
import sys
import traceback
import types
import weakref
from collections import Counter
from collections.abc import Iterator, MappingView
from importlib.machinery import SourceFileLoader
from pathlib import Path


# --- Editions -------------------------------------------------------------------------------------


class EditionRules:
    """What an edition means. A step keeps the one that it was recorded in, to replay as it ran.

    To change how steps run, add a rule here, and raise `current_edition` in src/steps.stet.
    """

    def __init__(self, edition):
        # The step's `__name__` is "__main__", and not "builtins".
        self.runs_as_main = edition >= 2
        # It can't write an iterator or a view that no later step could read.
        self.checks_readable = edition >= 2

        # The only iterators that it can write are plain ones, and they're run to their end.
        self.drains_iterators = edition >= 3
        # Its exec, eval and compile give a set literal the same order every time.
        self.has_repeatable_builtins = edition >= 3
        # A relative entry of sys.path starts from its own folder, and not an earlier step's.
        self.imports_from_own_folder = edition >= 3
        # Its modules get the ModuleCheck, in place of the OldModuleCheck.
        self.has_module_check = edition >= 3


# --- Python's settings ----------------------------------------------------------------------------

# A replay has to find Python set up as it was the first time, whichever terminal the daemon was
# started from. Changing these would change the tables of existing histories.
SETTINGS = {
    "PYTHONHASHSEED": "0",  # The order of a set follows the hashes of its items.
    "PYTHONUTF8": "1",  # Otherwise open() decodes a source by the locale.
}

ADDR_NO_RANDOMIZE = 0x0040000  # These are from personality(2).
QUERY_PERSONALITY = 0xFFFFFFFF


def set_fixed_addresses(is_fixed):
    """Sets whether the programs that this process starts are loaded at the same address each time.

    Before Python 3.12, the hash of None is its address. Later versions are left alone.
    """
    if sys.version_info >= (3, 12):
        return

    try:
        import ctypes  # Not every Python is built with it.

        personality = ctypes.CDLL(None).personality
        personality.argtypes = [ctypes.c_ulong]
        others = personality(QUERY_PERSONALITY) & ~ADDR_NO_RANDOMIZE
        is_set = personality(others | ADDR_NO_RANDOMIZE if is_fixed else others) != -1
    except ImportError:
        is_set = False

    if is_fixed and not is_set:
        print("a replay may reorder sets that hold None: use Python 3.12 or later", file=sys.stderr)


def apply_settings():
    """Python reads them only as it starts, so this starts it over in the same process, once."""
    if os.environ.pop("PYTHON_HELPER_RESTARTED", None):
        set_fixed_addresses(False)  # The programs that steps run keep their random addresses.
        return

    variables = dict(os.environ)
    flags = subprocess._args_from_interpreter_flags()  # as multiprocessing does for its workers
    if sys.flags.ignore_environment:
        # -E or -I would hide the settings too, so hide only the user's.
        variables = {name: variables[name] for name in variables if not name.startswith("PYTHON")}
        flags = ["-s" if flag == "-I" else flag for flag in flags if flag != "-E"]

    variables.update(SETTINGS, PYTHON_HELPER_RESTARTED="1")
    set_fixed_addresses(True)
    os.execve(sys.executable, [sys.executable, *flags, *sys.argv], variables)


# --- Compiling ------------------------------------------------------------------------------------

FUTURE_MASK = 0x1FE0000  # PyCF_MASK, from Python's compile.h


def compile_repeatably(compile_once):
    """Compiles code the same way, whichever steps came before it.

    Python rebuilds a literal such as {"a", "b", "c"}, which can reorder it, if one of its strings
    is interned already. While the first compilation is alive, they always are.
    """
    first = compile_once()
    return compile_once() if has_set_literal(first) else first


def has_set_literal(value):
    if type(value) is types.CodeType:
        return any(map(has_set_literal, value.co_consts))
    return type(value) is frozenset


def with_new_strings(source):
    """Compiling a syntax tree interns its own strings, while text gives new ones every time."""
    if hasattr(source, "_fields"):
        import ast

        for each in ast.walk(source):
            if type(getattr(each, "value", None)) is str:
                each.value = f"{each.value} "[:-1]
    return source


def future_flags(frame):
    """Code inherits the `from __future__` imports of the code that compiles it."""
    return frame.f_code.co_flags & FUTURE_MASK if frame else 0


PLAIN_BUILTINS = {"compile": compile, "exec": exec, "eval": eval}


@functools.wraps(compile)
def repeatable_compile(source, filename, mode, flags=0, dont_inherit=False, optimize=-1, **kwargs):
    if not dont_inherit:
        flags |= future_flags(sys._getframe().f_back)
    others = filename, mode, flags, True, optimize
    plain_compile = PLAIN_BUILTINS["compile"]
    return compile_repeatably(lambda: plain_compile(with_new_strings(source), *others, **kwargs))


def repeatable_runner(mode):
    """Returns an exec or an eval that's like Python's, but compiles its text repeatably."""

    @functools.wraps(PLAIN_BUILTINS[mode])
    def run_code(source, /, globals=None, locals=None, **kwargs):
        frame = sys._getframe().f_back
        if isinstance(source, (str, bytes, bytearray, memoryview)):
            text, indent = (source, " \t") if isinstance(source, str) else (bytes(source), b" \t")
            text = text.lstrip(indent) if mode == "eval" else text
            source = repeatable_compile(text, "<string>", mode, future_flags(frame), True)
        if globals is None and frame:
            globals, locals = frame.f_globals, locals_of(frame) if locals is None else locals
        return PLAIN_BUILTINS[mode](source, globals, locals, **kwargs)

    return run_code


def locals_of(frame):
    """What locals() gives there. Since Python 3.13, a function's f_locals can change it."""
    variables = frame.f_locals
    return dict(variables) if type(variables).__name__ == "FrameLocalsProxy" else variables


# An audit hook could do this without standing in for them, but would slow every copy of a table.
REPEATABLE_BUILTINS = {
    "compile": repeatable_compile,
    "exec": repeatable_runner("exec"),
    "eval": repeatable_runner("eval"),
}


# --- Imported modules -----------------------------------------------------------------------------

STANDARD_LIBRARY = Path(os.__file__).parent


def is_library(path):
    is_installed = "/site-packages/" in f"/{path}" or "/dist-packages/" in f"/{path}"
    return is_installed or str(path).startswith(f"{STANDARD_LIBRARY}/")


def file_id(path):
    """It's the same for all the paths that lead to a file, or that would if the file were there."""
    try:
        status = os.stat(path)
        return status.st_dev, status.st_ino
    except OSError:
        return os.path.realpath(path)


def file_version(path):
    """Where a module's path leads, and what's there. An archive or a binary goes by its time."""
    real_path = path if is_library(path) else os.path.realpath(path)  # That's slow for thousands.
    try:
        if not path.endswith(".py"):
            return real_path, os.stat(path).st_ctime_ns
        with open(path, "rb", buffering=0) as file:
            return real_path, hash(file.read())
    except OSError:
        return real_path, None


class ModuleRun:
    """One run of a file as a module, with what the file held then.

    Runs are the helper's memory of imports, and outlast steps. Each step's ModuleCheck compares
    them with the files that the step declares. A run's module and its loader keep it alive, so it
    lasts while anything can still use what it made, even a function in a table.
    """

    by_id = weakref.WeakValueDictionary()
    by_module = weakref.WeakKeyDictionary()

    def __init__(self, name, path):
        self.name = name
        self.path = str(path if os.path.isabs(path) else Path(path).absolute())
        self.real_path, self.contents = file_version(self.path)
        self.rests_on = set()  # the runs that it may hold parts of
        ModuleRun.by_id[id(self)] = self

    @staticmethod
    def for_loader(loader, name):
        """Records that the loader is about to run its file."""
        run = loader.module_run = ModuleRun(name, loader.path)
        module = sys.modules.get(name)
        if getattr(module, "__loader__", None) is loader:
            run.attach_to(module)
        return run

    @staticmethod
    def still_alive():
        """Another thread may be importing, so this works from a copy."""
        return [run for ref in ModuleRun.by_id.valuerefs() if (run := ref())]

    def attach_to(self, module):
        if module in ModuleRun.by_module:  # A reload leaves the old names in the module.
            self.rests_on.add(ModuleRun.by_module[module])
        ModuleRun.by_module[module] = self

    def is_current(self):
        return file_version(self.path) == (self.real_path, self.contents)

    def is_named_like(self, path):
        if not self.path.endswith(".py"):
            return self.path.endswith(f"/{path.name}")
        stem = self.name.replace(".", "/")
        return str(path).endswith((f"/{stem}.py", f"/{stem}/__init__.py"))

    def stands_for(self, path):
        """A link in another folder gives another __file__, which a module may find its data by."""
        if file_id(path) != file_id(self.path):
            return False
        is_beside = file_id(path.parent) == file_id(os.path.dirname(self.path))
        return is_beside or b"__file__" not in path.read_bytes()


def runs_behind(name):
    """The runs that made what's imported under that name."""
    module = sys.modules.get(name)
    if module is None:
        return []

    spec = getattr(module, "__spec__", None)
    if not (isinstance(module, types.ModuleType) and spec):  # It put an object in its own place.
        return [run for run in ModuleRun.still_alive() if run.name == name]

    if module not in ModuleRun.by_module:
        path = getattr(spec.loader, "archive", spec.origin if spec.has_location else None)
        if not path:
            return []  # It's built in, or is only a folder.
        (run_of(spec.loader) or ModuleRun(spec.name, path)).attach_to(module)
    return [ModuleRun.by_module[module]]


def run_of(loader):
    return getattr(loader, "module_run", None)


def note_use(runs, frame):
    """The nearest of the user's modules among the callers may keep parts of what it imports."""
    while runs and frame:
        if importer := run_of(frame.f_globals.get("__loader__")):
            importer.rests_on.update(runs)
            return
        frame = frame.f_back


# --- Checking modules -----------------------------------------------------------------------------


class WrongModule(Exception):
    """It isn't an ImportError, which a step may take to mean that it should do without."""


def imported_names(name, members, level, package):
    """The modules that an import may hand over: its packages, itself, and what it takes from it."""
    if level:
        name = f"{package.rsplit('.', level - 1)[0]}.{name}".rstrip(".")
    parts = name.split(".")
    names = [".".join(parts[:count]) for count in range(1, len(parts) + 1)]
    if "*" in members:
        members = getattr(sys.modules.get(name), "__all__", ())
    return names + [f"{name}.{member}" for member in members]


class ModuleCheck:
    """Holds a step to the module files that it declares, though Python imports a name only once.

    It fails the step, since importing the module again wouldn't help the other modules and the
    tables that hold parts of the first. A declared file is *edited* if there's a ModuleRun of
    another version of it, and *hidden* if the step means it by a name that another file's run has.

    There's one for each step, and it's called in this order:
    - before_step looks for an edited file among all the runs, whether or not the step uses them.
    - before_run and after_import come with each import. They look for both faults, in the runs
      that the import hands over and those that they rest on. They also keep `rests_on` up to date,
      which is all that they do for a step that declares nothing, or is older than edition 3.
    - after_step fails the step if it caught the exception from one of those.
    """

    current = None  # the running step's, or the last one's

    def __init__(self, paths):
        self.paths = {file_id(path): path for path in paths if "\0" not in str(path)}
        self.name_by_path = {}  # the module name that the step has used each declared file under
        self.problem = None  # The step fails with this, even if it catches the exception.
        self.inherited_entries = list(sys.path)

        # What has passed needn't be checked again, while sys.path has these entries.
        self.checked_entries = None
        self.checked_imports = set()
        self.checked_runs = set()

    def declared_path(self, run):
        return self.paths.get(file_id(run.path)) or self.paths.get(file_id(run.real_path))

    def first_edited(self):
        runs = [run for run in ModuleRun.still_alive() if self.declared_path(run)]
        return next((self.declared_path(run) for run in runs if not run.is_current()), None)

    def before_step(self):
        if self.paths and self.first_edited():
            collect_garbage(2)  # Nothing may use it any more, as after an import that failed.
            if path := self.first_edited():
                self.reject_edited(path)

    def after_step(self):
        if self.problem:
            raise WrongModule(self.problem)

    def before_run(self, run, frame):
        if path := self.declared_path(run):
            self.name_by_path[path] = run.name
        # A declared file may be loaded by its path, so its own name is no clash.
        self.check_runs(run.rests_on if path else [run])
        note_use([run], frame)

    def after_import(self, name, members, level, package, frame):
        if self.checked_entries != sys.path:
            self.checked_entries = list(sys.path)
            self.checked_imports, self.checked_runs = set(), set()
        importer = frame.f_globals if frame else {}
        own_run = run_of(importer.get("__loader__"))
        key = name, members, level, package, importer.get("__name__"), own_run
        if key in self.checked_imports:  # An import may be inside a loop over a table's rows.
            return

        names = imported_names(name, members, level, package)
        runs = [run for each in names for run in runs_behind(each)]
        if not own_run and is_library(importer.get("__file__")):
            # A library that imports `types` doesn't mean the user's types.py.
            runs = [run for run in runs if not is_library(run.path)]
        note_use(runs, frame)
        self.check_runs(runs)
        self.checked_imports.add(key)

    def check_runs(self, runs):
        """Fails if one of them, or one that they rest on, is edited or hides a declared file."""
        if not self.paths:
            return

        new_runs, pending = {}, list(runs)
        while pending:
            run = pending.pop()
            if run not in self.checked_runs and run not in new_runs:
                new_runs[run] = self.declared_path(run)
                pending.extend(run.rests_on)

        self.name_by_path.update({path: run.name for run, path in new_runs.items() if path})
        for run, own_path in new_runs.items():
            if own_path and not run.is_current():  # The step itself may have written the file.
                self.reject_edited(own_path)
            path = self.hidden_by_declared(run) if own_path else self.hidden_by_undeclared(run)
            if path:
                self.reject_hidden(path, run)
        self.checked_runs.update(new_runs)

    def hidden_by_declared(self, run):
        """If several declared files could have the run's name, the step means the first of them."""
        first = next(self.importable_as(run.name), None)
        if first and not run.stands_for(first):
            return self.paths[file_id(first)]
        return None

    def hidden_by_undeclared(self, run):
        """If a declared file could have the run's name, the step means that one.

        But it doesn't if the step has used that file under another name, such as `tools.rules`.
        """
        paths = [self.paths[file_id(file)] for file in self.importable_as(run.name)]
        if not is_library(run.path):  # The step may rely on a sys.path that leads to the original.
            paths += [path for path in self.paths.values() if run.is_named_like(path)]
        for path in paths:
            if self.name_by_path.get(path) in (None, run.name):
                return path
        return None

    def importable_as(self, name):
        """Yields the declared files that the name leads to, the step's own sys.path first."""
        own_entries = Counter(sys.path) - Counter(self.inherited_entries)
        for entry in dict.fromkeys([*own_entries, *sys.path]):
            stem = os.path.join(str(entry), *name.split("."))
            for file in [f"{stem}/__init__.py", f"{stem}.py"]:
                if os.path.exists(file) and file_id(file) in self.paths:
                    yield Path(file)

    def reject_hidden(self, path, run):
        if not os.path.exists(run.path):  # It has been moved, so a fresh helper won't import it.
            self.reject_edited(path)
        top_name, dot, _ = run.name.partition(".")
        self.fail_step(
            f"{path} can't be imported as {run.name}, since {run.path} has that name. Rename your"
            f" {'package' if dot else 'module'} {top_name}, and import it from its own folder by"
            " the new name"
        )

    def reject_edited(self, path):
        self.fail_step(
            f"another version of {path} is imported already, so rebuild first. If that would lose"
            " tables, refresh to make them from the new version, or else rebuild with --force"
        )

    def fail_step(self, problem):
        self.problem = problem
        raise WrongModule(problem)


# --- Checking old steps ---------------------------------------------------------------------------


class OldModuleCheck:
    """The only check of modules before edition 3, which steps of that time still have to pass.

    It shares nothing with ModuleRun or ModuleCheck. It misses much that they catch, but mending it
    would change which old steps can be replayed.
    """

    @staticmethod
    def note_source(loader, source):
        """It's told of every module, since it can't know whether an old step will follow."""
        loader.loaded_source = source

    @staticmethod
    def after_step(step):
        names = [name for name in step.get("sources", []) if name.endswith(".py")]
        paths = [Path(step["folder"], name) for name in names]
        declared = [path.read_bytes() for path in paths]
        for path in paths:
            if OldModuleCheck.imported_source(path) not in [None, *declared]:
                problem = f"another version of {path} is imported already, so rebuild first"
                raise ImportError(problem)

    @staticmethod
    def imported_source(path):
        """The contents of the module that an import of the file would give, if it's loaded."""
        parts = (path.parent if path.stem == "__init__" else path.with_suffix("")).parts
        for start in range(1, len(parts)):
            loader = getattr(sys.modules.get(".".join(parts[start:])), "__loader__", None)
            if hasattr(loader, "loaded_source"):
                return loader.loaded_source
        return None


# --- Import hooks ---------------------------------------------------------------------------------


def watch_imports():
    """Has the user's own modules compiled from their files, and every import checked.

    The copy in __pycache__ may be out of date, and gives a set such as {"a", "b"} another order.
    """
    get_cached_code = SourceFileLoader.get_code
    plain_import, plain_import_module = builtins.__import__, importlib.import_module

    def get_code(loader, name):
        if is_library(loader.path) and file_id(loader.path) not in ModuleCheck.current.paths:
            return get_cached_code(loader, name)

        ModuleCheck.current.before_run(ModuleRun.for_loader(loader, name), sys._getframe())
        source = Path(loader.path).read_bytes()
        OldModuleCheck.note_source(loader, source)
        return compile_repeatably(lambda: loader.source_to_code(source, loader.path))

    # These check even after a failure, which may come from looking inside the wrong package.
    @functools.wraps(plain_import)
    def checked_import(name, globals=None, locals=None, fromlist=(), level=0):
        try:
            return plain_import(name, globals, locals, fromlist, level)
        finally:
            package = level and globals.get("__package__") or ""
            frame = sys._getframe().f_back
            ModuleCheck.current.after_import(name, tuple(fromlist or ()), level, package, frame)

    @functools.wraps(plain_import_module)
    def checked_import_module(name, package=None):
        try:
            return plain_import_module(name, package)
        finally:
            level = len(name) - len(name.lstrip("."))
            frame = sys._getframe().f_back
            ModuleCheck.current.after_import(name[level:], (), level, package or "", frame)

    ModuleCheck.current = ModuleCheck([])
    SourceFileLoader.get_code = get_code
    builtins.__import__, importlib.import_module = checked_import, checked_import_module


# --- Open files -----------------------------------------------------------------------------------


class Scope:
    """A step's variables. If it defines a function, they and it keep each other alive."""

    def __init__(self):
        self.variables = {}

    def close(self):
        """Frees them, which closes the step's files, unless something outside still uses them."""
        marker = weakref.ref(self.variables.setdefault("<marker>", Marker()))
        was_collecting = gc.isenabled()
        gc.disable()  # Only collect_garbage is safe for the files.
        del self.variables
        for generation in [1, 2]:  # The last takes longer, since it visits every table.
            if marker() is not None:
                collect_garbage(generation)
        if was_collecting:
            gc.enable()


class Marker:
    """Shows when the dict that holds it is freed, since a dict can't have a weak reference."""


def collect_garbage(oldest_generation):
    """Flushes the open files, and holds them until the collection is over.

    Python's collector would close a file's descriptor first, and so lose what's in its buffers.
    """
    buffered = (io.TextIOWrapper, io.BufferedWriter, io.BufferedRandom)
    files = [
        each
        for generation in range(oldest_generation + 1)
        for each in gc.get_objects(generation)
        if issubclass(type(each), buffered)
    ]
    for file in files:
        with contextlib.suppress(Exception):  # It may be closed. Dropping it would be as quiet.
            file.flush()
    gc.collect(oldest_generation)


# --- Iterators ------------------------------------------------------------------------------------


def check_readable(name, value):
    """Reading a table copies it, which Python can't do for many iterators and views of a dict.

    Other values aren't tried, since that would cost a copy of every table that's written.
    """
    if issubclass(type(value), (Iterator, MappingView)):
        try:
            copy.deepcopy(value)
        except Exception as error:
            problem = f"no later step could read {name} ({describe(error)})"
            raise TypeError(f"{problem}, so wrap its value in list(...)") from None


def plain_copy(name, iterator):
    """Any other iterator may keep its place somewhere that its copies share, such as a closure."""
    if type(iterator) in (type(iter([])), type(iter(()))):
        return copy.copy(iterator)
    if type(iterator) is filter:
        predicate, inner = iterator.__reduce__()[1]
        return filter(predicate, plain_copy(name, inner))
    raise TypeError(f"reading {name} could use up its rows, so wrap its value in list(...)")


def as_table(name, value, edition):
    if edition.drains_iterators and hasattr(type(value), "__next__"):
        value = iter(list(plain_copy(name, value)))  # A filter's function may keep state too.
    if edition.checks_readable:
        check_readable(name, value)
    return value


# --- Running a step -------------------------------------------------------------------------------


def prepare_for(step, edition):
    """Sets Python up for the step's edition. If this fails, none of the step has run."""
    new_builtins = REPEATABLE_BUILTINS if edition.has_repeatable_builtins else PLAIN_BUILTINS
    vars(builtins).update(new_builtins)
    sources = step.get("sources", []) if edition.has_module_check else []
    ModuleCheck.current = ModuleCheck(Path(step["folder"], name) for name in sources)
    ModuleCheck.current.before_step()
    if edition.imports_from_own_folder:  # Python remembers what "." meant in an earlier step.
        for entry in [entry for entry in sys.path_importer_cache if not os.path.isabs(entry)]:
            del sys.path_importer_cache[entry]


def run_step(step, edition, tables, variables):
    os.chdir(step["folder"])
    if edition.runs_as_main:
        variables["__name__"] = "__main__"
    variables.update({name: copy.deepcopy(tables[name]) for name in step["reads"]})
    exec(compile_repeatably(lambda: compile(step["code"], "<step>", "exec")), variables)
    if step["writes"] and not edition.has_module_check:
        OldModuleCheck.after_step(step)
    new_tables = {}
    for name in dict.fromkeys(step["writes"]):
        if name not in variables:
            raise NameError(f"the step didn't assign to {name}")
        new_tables[name] = as_table(name, variables[name], edition)
    ModuleCheck.current.after_step()
    tables.update(new_tables)


def works_in_place(step, tables):
    """Whether the step changes a table that deepcopy hands over as it is."""
    uncopied = (type, types.FunctionType, types.BuiltinFunctionType)
    changed = set(step["reads"]) & set(step["writes"])
    return any(isinstance(tables.get(name), uncopied) for name in changed)


# --- The protocol ---------------------------------------------------------------------------------


def as_unicode(text):
    """Escapes lone surrogates, as in the name of a file that isn't UTF-8."""
    return text.encode(errors="backslashreplace").decode()


def describe(error):
    try:
        return "".join(traceback.format_exception_only(type(error), error)).rstrip()
    except Exception:  # as for a class that has no module, since a step made it with type()
        return type(error).__name__


class Output(io.StringIO):
    def close(self):
        """A step may close sys.stdout, as `with sys.stdout as file` does, before it's read."""


def answer(question, tables):
    """A process that the step forks mustn't answer too, so it ends as it would in a script."""
    helper = os.getpid()
    output = Output()
    result = {"id": question["id"], "ok": True}
    step, edition = question["step"], EditionRules(question.get("edition", 1))
    has_begun = False
    with contextlib.redirect_stdout(output), contextlib.closing(Scope()) as scope:
        try:
            prepare_for(step, edition)
            has_begun = True
            run_step(step, edition, tables, scope.variables)
        except BaseException as error:  # This includes a call of exit().
            if os.getpid() != helper:
                raise
            unchanged = not (has_begun and works_in_place(step, tables))
            problem = ModuleCheck.current.problem or describe(error)
            result.update(ok=False, error=as_unicode(problem), unchanged=unchanged)
    if os.getpid() != helper:
        sys.exit()
    result["output"] = as_unicode(output.getvalue())
    return result


def main():
    if sys.version_info < (3, 8):
        sys.exit("the helper needs Python 3.8 or later")

    apply_settings()
    watch_imports()

    # Move the protocol off descriptors 0 and 1, which a step's libraries and children may use.
    questions = os.fdopen(os.dup(0), "rb")
    answers = os.fdopen(os.dup(1), "w")
    os.dup2(os.open(os.devnull, os.O_RDONLY), 0)
    os.dup2(2, 1)

    tables = {}
    print(json.dumps({"ready": True}), file=answers, flush=True)
    for line in questions:
        print(json.dumps(answer(json.loads(line), tables)), file=answers, flush=True)


if __name__ == "__main__":  # A step's multiprocessing workers may import this file.
    main()
