"""Runs small programs in Python itself, and compares what happens with what was reported of them.

A program is a dict of its files' lines, and starts at main.py. Each is checked on its own.
"""
import builtins
import concurrent.futures
import itertools
import os
import re
import subprocess
import sys
import types

IMPORTS = "from bisect import bisect, insort; from itertools import groupby"


def indented(lines):
    return ["    " + line for line in lines]


class Run:
    """Notes the lines whose sorts moved something, and those whose needs weren't met."""

    def __init__(self, files, given):
        self.files, self.modules, self.moved, self.unmet = files, {}, set(), set()
        self.builtins = vars(builtins) | given | dict(
            __import__=self.import_, sorted=self.sorted, bisect=self.bisect, groupby=self.groupby,
            insort=__import__("bisect").insort,
        )
        self.import_("main")

    def import_(self, name, *rest):
        path = f"{name}.py"
        if path not in self.files:
            return __import__(name, *rest)
        if name not in self.modules:
            self.modules[name] = module = types.ModuleType("__main__")
            module.__builtins__ = self.builtins
            text = "\n".join(["", *self.files[path]])  # The first line would import the real ones.
            text = re.sub(r"(?m)^( *)(\S+)\.sort\(", r"\1\2[:] = sorted(\2, ", text)
            exec(compile(text, path, "exec"), vars(module))
        return self.modules[name]

    def sorted(self, items, **options):
        before = list(items)
        after = sorted(before, **options)
        if any(a is not b for a, b in zip(before, after)):
            self.moved.add(caller())
        return after

    def bisect(self, items, _, key=None):
        keys = list(map(key, items)) if key else list(items)
        if keys != sorted(keys):
            self.unmet.add(caller())

    def groupby(self, items, key=None):
        """Like the real one, this doesn't look at the items until it's read."""
        def groups(line):
            seen = []
            for label, group in itertools.groupby(items, key):
                if label in seen:
                    self.unmet.add(line)
                seen.append(label)
                yield label, group
        return groups(caller())


def caller():
    frame = sys._getframe(2)
    return frame.f_code.co_filename, frame.f_lineno


def reports_on(number, files):
    os.makedirs(folder := f"case{number}", exist_ok=True)
    for path, lines in files.items():
        with open(f"{folder}/{path}", "w") as file:
            print(IMPORTS, *lines, sep="\n", file=file)
    done = subprocess.run([os.environ["PROGRAM"], *files], cwd=folder, capture_output=True, text=True)
    assert done.returncode in (0, 1) and not done.stderr, done.stderr
    found = re.findall(r"(?m)^(\S+):(\d+): ([a-z-]+): ", done.stdout)
    return {((path, int(line)), label == "needless-sort") for path, line, label in found}


def faults_in(files, reports, run):
    for path, lines in files.items():
        for number, line in enumerate(lines, 2):
            at = path, number
            if (at, True) in reports and at in run.moved:
                yield f"a needed sort is called needless: {line}"
            if (at, False) not in reports and at in run.unmet:
                yield f"an unmet need passes: {line}"
            if line.endswith("# passes") and ((at, False) in reports or at in run.unmet):
                yield f"this should pass: {line}"


def judge(title, programs, **given):
    """Returns how many of the programs got a wrong verdict. `given` is the code that isn't seen."""
    with concurrent.futures.ThreadPoolExecutor(4) as pool:
        all_reports = list(pool.map(reports_on, itertools.count(), programs))
    runs = [Run(files, given) for files in programs]
    wrong = [
        (files, faults) for files, reports, run in zip(programs, all_reports, runs)
        if (faults := list(faults_in(files, reports, run)))
    ]
    print(f"{title}: {len(wrong)} of {len(programs)} are wrong")
    for files, faults in wrong[:3]:
        print(*faults, *(f"  {path}: {line}" for path in files for line in files[path]), sep="\n")

    # Programs in which nothing ever goes wrong would show nothing.
    assert any(run.unmet or run.moved for run in runs), title
    return len(wrong)
