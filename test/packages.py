#!/usr/bin/env python3
"""Shares a list between scripts by each way to write an import, and has Python judge the reports.

The verdicts must also stay the same however the scripts' paths are spelled on the command line.
"""
import itertools
import os
import random
import sys

sys.dont_write_bytecode = True
from judging import indented, judge, reports_on

STORE = [
    "xs = [2, 3, 1]", "def admit(n): xs.append(n)", "def drop(): xs.pop()",
    "def report(): pass", "ranks = {0: 3, 1: 2, 2: 1, 3: 0}", "def tidy(): xs.sort(key=ranks.get)",
]
NAMES = "xs, admit, drop"

# What office/__init__.py has, if it's there, and whether that passes the store's names on.
PACKAGES = [
    (None, False), ([], False), (["from . import store"], False), (["__all__ = ['store']"], False),
    ([f"from .store import {NAMES}"], True), (["from office.store import *"], True),
    (["from .relay import *", "__all__ = ['xs', 'admit', 'drop']"], True),
    (["from .store import *", "__all__ = ['xs']", "__all__ += ['admit', 'drop']"], True),
]


def ways_to_import(folder, package, passes_on):
    """Lines for a script in this folder, each with what then goes before one of the store's names."""
    dots = "." * folder.count("/")
    for start in ["office.", dots][:1 + bool(dots)]:
        own = start.rstrip(".") or dots
        yield [f"from {start}store import {NAMES}"], ""
        yield [f"from {start}store import xs as my_xs, admit as my_admit, drop as my_drop"], "my_"
        yield [f"from {start}store import *", "def report(): pass"], ""
        yield [f"from {start}relay import *", f"from {start}store import *"], ""
        yield [f"from {own} import store"], "store."
        yield ["try:", f"    from {start}store import {NAMES}", "except ImportError:",
               f"    from office.relay import {NAMES}"], ""
        if passes_on:
            yield [f"from {own} import {NAMES}"], ""
            yield [f"from {own} import *"], ""
        if package == ["__all__ = ['store']"]:
            yield [f"from {own} import *"], "store."
    yield ["import office.store"], "office.store."
    yield ["import office.store as kept"], "kept."
    yield ["import office.more.deep"], "office.more.deep."
    if passes_on:
        yield ["import office"], "office."


def programs():
    for folder, (package, passes_on) in itertools.product(["", "office/", "office/jobs/"], PACKAGES):
        for imports, prefix in ways_to_import(folder, package, passes_on):
            lines = [
                "@xs.sort()", "@drop()", "bisect(@xs, 2)  # passes", "@admit(0)", "bisect(@xs, 2)", "@xs.sort()",
                "bisect(@xs, 2)  # passes", "other.append(0)", "bisect(@xs, 2)", "sorted(@xs)",
                "tidy()", "bisect(@xs, 2, key=places.get)  # passes",
            ]
            lines = [line.replace("@", prefix) for line in lines]
            files = {
                "main.py": [f"import {folder.replace('/', '.')}job"],
                f"{folder}job.py": [
                    *imports, "from office.store import xs as other, ranks as places, tidy", *lines,
                    "def later(*rest):", *indented(lines), "later()",
                ],
                "office/store.py": STORE,
                "office/relay.py": ["from .store import *"],
                "office/more/deep.py": [f"from ..relay import {NAMES}"],
                "elsewhere/office/store.py": ["xs = []", "def admit(n): pass"],
            }
            yield files | ({} if package is None else {"office/__init__.py": package})


# What store.py has, and what its importer calls the sorted list and its key.
SORTED = [
    (["xs = sorted(load())"], "@xs", "None"), (["xs = load()", "xs.sort()"], "@xs", "None"),
    (["xs = []", "for n in load(): insort(xs, n)"], "@xs", "None"),
    (["xs = None", "def fill():", "    global xs", "    xs = sorted(load())", "fill()"], "@xs", "None"),
    (["xs = sorted(load())", "if __name__ == '__main__':", "    xs.reverse()"], "@xs", "None"),
    (["from other import xs", "xs.sort()"], "@xs", "None"), (["from math import *", "xs = sorted(load())"], "@xs", "None"),
    (["ranks = {n: n for n in range(4)}", "xs = sorted(load(), key=ranks.get)"], "@xs", "@ranks.get"),
    (["ranks = {n: n for n in range(4)}", "by = ranks.get", "xs = sorted(load(), key=by)"], "@xs", "@by"),
    (["class Desk:", "    def __init__(self): self.xs = sorted(load())", "desk = Desk()"], "@desk.xs", "None"),
    (["import types", "desk = types.SimpleNamespace()", "desk.xs = sorted(load())"], "@desk.xs", "None"),
    (["groups = {'north': sorted(load())}"], "@groups['north']", "None"),
]
IMPORTS = [
    (["import store"], "store."), (["from store import *"], ""),
    (["import importlib", "store = importlib.import_module('store')"], "store."),
]

# Lines that import late.py, and whether they really run it.
LATE = [
    (["import late"], True), (["import relay"], True), (["from pack import nothing"], True),
    (["if which:", "    import late"], True), (["def act():", "    import late", "act()"], True),
    (["def act(*rest):", "    import late", "act()"], True), (["for _ in range(2):", "    import late"], True),
    (["try:", "    import failing", "except KeyError: pass"], True), (["def act():", "    import late"], False),
    (["import guarded"], False),
]


def import_orders():
    """One script sorts a list, another may change it as it's imported, and a third searches it."""
    for (store, name, key), (imports, prefix), (late, is_run) in itertools.product(SORTED, IMPORTS, LATE):
        def search(prefix, passes=False):
            return f"bisect({name}, 2, key={key})".replace("@", prefix) + "  # passes" * passes

        own, theirs = name.replace("@", prefix), name.replace("@", "store.")
        sort = f"{own}.sort(key={key})".replace("@", prefix)
        change = ["import store", f"{theirs}.append(0)"]
        others = {
            "store.py": store, "other.py": ["xs = load()"], "late.py": change, "relay.py": ["import late"],
            "pack/__init__.py": change, "pack/nothing.py": [], "failing.py": [*change, "raise KeyError"],
            "guarded.py": ["if __name__ == '__main__':", *indented(change)],
            "report.py": ["import store", search("store.")],
        }
        lines = [search(prefix, True), *late, search(prefix, not is_run), "import report", sort]
        yield {"main.py": [*late, "import report"], **others}
        is_once = late == ["import late"]
        yield {"main.py": [*imports, *lines, *late * is_once, search(prefix, True)], **others}
        if prefix:
            body = indented([sort, *late, search(prefix, not is_run)])
            yield {"main.py": [*imports, "def main(*rest):", *body, "main()"], **others}
            yield {"main.py": ["def main(*rest):", *indented(imports), *body, "main()"], **others}


def needless_sorts():
    """A script that's imported after a change can't count on the order that the list was made in."""
    for (store, name, key), (imports, prefix) in itertools.product(SORTED, IMPORTS):
        sorts = [f"sorted({name}, key={key})", f"bisect(sorted({name}), 2)  # passes"]
        yield {
            "main.py": ["import store", f"{name}.append(0)".replace("@", "store."), "import job"],
            "job.py": [*imports, *(line.replace("@", prefix) for line in sorts)],
            "store.py": store, "other.py": ["xs = load()"],
        }


def spelled_at_random(number, draw):
    folder = os.path.abspath(f"case{number}")
    if not os.path.islink(link := f"{folder}-link"):
        os.symlink(folder, link)
    return lambda path: draw.choice(["", "./", f"{folder}/", f"{link}/", f"../case{number}/", "office/..//"]) + path


def respelled(programs):
    """Returns how many get other verdicts when their paths are spelled in other ways, and come in another order."""
    draw, wrong = random.Random(0), 0
    for number, files in enumerate(programs):
        mixed = dict(draw.sample(list(files.items()), len(files)))
        wrong += reports_on(number, files) != reports_on(number, mixed, spelled_at_random(number, draw))
    print(f"paths: {wrong} of {len(programs)} are wrong")
    return wrong


everything = list(programs())
wrong = judge("imports", everything) + respelled(everything[::3])
for kind in import_orders, needless_sorts:
    wrong += judge(kind.__name__, list(kind()), load=lambda: [2, 3, 1], which="north")
sys.exit(wrong > 0)
