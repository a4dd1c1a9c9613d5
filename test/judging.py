"""Runs small programs in Python itself, and compares what happens with what was reported of them.

A program is a dict of its files' lines, and starts at main.py. Each is checked on its own.
"""
import bisect
import builtins
import concurrent.futures
import importlib.util
import itertools
import os
import sys
import types

from reporting import reports_on
from watching import Watcher, with_sorts_watched

IMPORTS = "from bisect import bisect, insort; from itertools import groupby"


def indented(lines):
    return ["    " + line for line in lines]


def probes(name, passes=False, key=None):
    """Two lines that change nothing, and show what the checker believes of a list."""
    options = f", key={key}" if key else ""
    return [f"bisect({name}, 2{options})" + "  # passes" * passes, f"sorted({name}{options})"]


class ProgramRun(Watcher):
    """Runs a program once, with its imports answered from its own files."""

    # The programs only use this to change a list. They call it in ways that README.md says aren't
    # checked, such as from a dict, or from a method that unseen code calls too.
    insort = staticmethod(bisect.insort)

    def __init__(self, files, given):
        super().__init__()
        self.files, self.modules = files, {}
        self.builtins = vars(builtins) | given | self.stand_ins() | dict(__import__=self.import_)
        self.import_("main")

    def import_(self, name, scope=None, _=None, wanted=(), level=0):
        if name == "importlib":
            return types.SimpleNamespace(import_module=self.load)
        name = importlib.util.resolve_name("." * level + name, scope and scope["__package__"])
        if not (module := self.load(name)):
            return __import__(name, fromlist=wanted)
        for each in getattr(module, "__all__", []) if wanted == ("*",) else wanted or []:
            if not hasattr(module, each) and (inner := self.load(f"{name}.{each}")):
                setattr(module, each, inner)
        return module if wanted else self.load(name.partition(".")[0])

    def load(self, name):
        stem, (package, _, title) = name.replace(".", "/"), name.rpartition(".")
        is_package = any(path.startswith(stem + "/") for path in self.files)
        path = stem + ("/__init__.py" if is_package else ".py")
        if not is_package and path not in self.files:
            return None
        outer = package and self.load(package)
        if name not in self.modules:
            self.modules[name] = module = types.ModuleType("__main__" if name == "main" else name)
            module.__builtins__, module.__package__ = self.builtins, name if is_package else package
            text = "\n".join(["", *self.files.get(path, [])])  # The first line would import the real ones.
            exec(compile(with_sorts_watched(text), path, "exec"), vars(module))
            if outer:
                setattr(outer, title, module)
        return self.modules[name]


def verdicts_on(number, files, spell=lambda path: path):
    """Returns each path and line that's reported, with whether that's for a needless sort.

    `spell` is given each path in the program's folder, and returns what the command calls it.
    """
    folder = f"case{number}"
    for path, lines in files.items():
        os.makedirs(os.path.dirname(f"{folder}/{path}"), exist_ok=True)
        with open(f"{folder}/{path}", "w") as file:
            print(IMPORTS, *lines, sep="\n", file=file)
    paths = {spell(path): path for path in files}
    return {
        ((paths[path], report.line), report.label == "needless-sort")
        for path, reports in reports_on(paths, folder).items() for report in reports
    }


def faults_in(files, reports, run):
    for path, lines in files.items():
        for number, line in enumerate(lines, 2):
            at = path, number
            if (at, True) in reports and at in run.moved:
                yield f"a needed sort is called needless: {line}"
            if (at, False) not in reports and at in run.unmet:
                yield f"an unmet need passes: {line}"
            if line.endswith("# passes") and ((at, False) in reports or at in run.unmet):
                yield f"this should pass: {line}"


def judge(title, programs, **given):
    """Returns how many of the programs got a wrong verdict. `given` is the code that isn't seen."""
    with concurrent.futures.ThreadPoolExecutor(4) as pool:
        all_reports = list(pool.map(verdicts_on, itertools.count(), programs))
    runs = [ProgramRun(files, given) for files in programs]
    wrong = [
        (files, faults) for files, reports, run in zip(programs, all_reports, runs)
        if (faults := list(faults_in(files, reports, run)))
    ]
    print(f"{title}: {len(wrong)} of {len(programs)} are wrong")
    for files, faults in wrong[:3]:
        print(*faults, *(f"  {path}: {line}" for path in files for line in files[path]), sep="\n")

    # Programs in which nothing ever goes wrong would show nothing.
    assert any(run.unmet or run.moved for run in runs), title
    return len(wrong)


def judge_kinds(kinds, **given):
    """Judges the programs that each of these functions writes, or just those that the command line names, and exits.

    A program of one file may be just its lines.
    """
    wrong = 0
    for kind in kinds:
        if kind.__name__ in sys.argv[1:] or not sys.argv[1:]:
            programs = [each if isinstance(each, dict) else {"main.py": each} for each in kind()]
            wrong += judge(kind.__name__, programs, **given)
    sys.exit(wrong > 0)
