"""Runs small programs in Python itself, and compares what happens with what was reported of them.

A program is a dict of its files' lines, and starts at main.py. Each is checked on its own.
"""
import builtins
import concurrent.futures
import importlib.util
import itertools
import os
import re
import subprocess
import sys
import types

IMPORTS = "from bisect import bisect, insort; from itertools import groupby"


def indented(lines):
    return ["    " + line for line in lines]


class Run:
    """Notes the lines whose sorts moved something, and those whose needs weren't met."""

    def __init__(self, files, given):
        self.files, self.modules, self.moved, self.unmet = files, {}, set(), set()
        self.builtins = vars(builtins) | given | dict(
            __import__=self.import_, sorted=self.sorted, bisect=self.bisect, groupby=self.groupby,
            insort=__import__("bisect").insort,
        )
        self.import_("main")

    def import_(self, name, scope=None, _=None, wanted=(), level=0):
        if name == "importlib":
            return types.SimpleNamespace(import_module=self.load)
        name = importlib.util.resolve_name("." * level + name, scope and scope["__package__"])
        if not (module := self.load(name)):
            return __import__(name, fromlist=wanted)
        for each in getattr(module, "__all__", []) if wanted == ("*",) else wanted or []:
            if not hasattr(module, each) and (inner := self.load(f"{name}.{each}")):
                setattr(module, each, inner)
        return module if wanted else self.load(name.partition(".")[0])

    def load(self, name):
        stem, (package, _, title) = name.replace(".", "/"), name.rpartition(".")
        is_package = any(path.startswith(stem + "/") for path in self.files)
        path = stem + ("/__init__.py" if is_package else ".py")
        if not is_package and path not in self.files:
            return None
        outer = package and self.load(package)
        if name not in self.modules:
            self.modules[name] = module = types.ModuleType("__main__" if name == "main" else name)
            module.__builtins__, module.__package__ = self.builtins, name if is_package else package
            text = "\n".join(["", *self.files.get(path, [])])  # The first line would import the real ones.
            text = re.sub(r"(?m)^( *)(\S+)\.sort\(", r"\1\2[:] = sorted(\2, ", text)
            exec(compile(text, path, "exec"), vars(module))
            if outer:
                setattr(outer, title, module)
        return self.modules[name]

    def sorted(self, items, **options):
        before = list(items)
        after = sorted(before, **options)
        if any(a is not b for a, b in zip(before, after)):
            self.moved.add(caller())
        return after

    def bisect(self, items, _, key=None):
        keys = list(map(key, items)) if key else list(items)
        if keys != sorted(keys):
            self.unmet.add(caller())

    def groupby(self, items, key=None):
        """Like the real one, this doesn't look at the items until it's read."""
        def groups(line):
            seen = []
            for label, group in itertools.groupby(items, key):
                if label in seen:
                    self.unmet.add(line)
                seen.append(label)
                yield label, group
        return groups(caller())


def caller():
    frame = sys._getframe(2)
    return frame.f_code.co_filename, frame.f_lineno


def reports_on(number, files, spell=lambda path: path):
    """`spell` is given each path in the program's folder, and returns what the command calls it."""
    folder = f"case{number}"
    for path, lines in files.items():
        os.makedirs(os.path.dirname(f"{folder}/{path}"), exist_ok=True)
        with open(f"{folder}/{path}", "w") as file:
            print(IMPORTS, *lines, sep="\n", file=file)
    paths = {spell(path): path for path in files}
    done = subprocess.run([os.environ["PROGRAM"], *paths], cwd=folder, capture_output=True, text=True)
    assert done.returncode in (0, 1) and not done.stderr, done.stderr
    found = re.findall(r"(?m)^(\S+):(\d+): ([a-z-]+): ", done.stdout)
    return {((paths[path], int(line)), label == "needless-sort") for path, line, label in found}


def faults_in(files, reports, run):
    for path, lines in files.items():
        for number, line in enumerate(lines, 2):
            at = path, number
            if (at, True) in reports and at in run.moved:
                yield f"a needed sort is called needless: {line}"
            if (at, False) not in reports and at in run.unmet:
                yield f"an unmet need passes: {line}"
            if line.endswith("# passes") and ((at, False) in reports or at in run.unmet):
                yield f"this should pass: {line}"


def judge(title, programs, **given):
    """Returns how many of the programs got a wrong verdict. `given` is the code that isn't seen."""
    with concurrent.futures.ThreadPoolExecutor(4) as pool:
        all_reports = list(pool.map(reports_on, itertools.count(), programs))
    runs = [Run(files, given) for files in programs]
    wrong = [
        (files, faults) for files, reports, run in zip(programs, all_reports, runs)
        if (faults := list(faults_in(files, reports, run)))
    ]
    print(f"{title}: {len(wrong)} of {len(programs)} are wrong")
    for files, faults in wrong[:3]:
        print(*faults, *(f"  {path}: {line}" for path in files for line in files[path]), sep="\n")

    # Programs in which nothing ever goes wrong would show nothing.
    assert any(run.unmet or run.moved for run in runs), title
    return len(wrong)
