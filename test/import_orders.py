#!/usr/bin/env python3
"""Sorts a list in one script and imports it in another, and has Python judge the reports."""
import itertools
import sys

sys.dont_write_bytecode = True
from judging import indented, judge_kinds

# What store.py has, and what its importer calls the sorted list and its key.
SORTED = [
    (["xs = sorted(load())"], "@xs", "None"), (["xs = load()", "xs.sort()"], "@xs", "None"),
    (["xs = []", "for n in load(): insort(xs, n)"], "@xs", "None"),
    (["xs = None", "def fill():", "    global xs", "    xs = sorted(load())", "fill()"], "@xs", "None"),
    (["xs = sorted(load())", "if __name__ == '__main__':", "    xs.reverse()"], "@xs", "None"),
    (["from other import xs", "xs.sort()"], "@xs", "None"), (["from math import *", "xs = sorted(load())"], "@xs", "None"),
    (["ranks = {n: n for n in range(4)}", "xs = sorted(load(), key=ranks.get)"], "@xs", "@ranks.get"),
    (["ranks = {n: n for n in range(4)}", "by = ranks.get", "xs = sorted(load(), key=by)"], "@xs", "@by"),
    (["class Desk:", "    def __init__(self): self.xs = sorted(load())", "desk = Desk()"], "@desk.xs", "None"),
    (["import types", "desk = types.SimpleNamespace()", "desk.xs = sorted(load())"], "@desk.xs", "None"),
    (["groups = {'north': sorted(load())}"], "@groups['north']", "None"),
]
IMPORTS = [
    (["import store"], "store."), (["from store import *"], ""),
    (["import importlib", "store = importlib.import_module('store')"], "store."),
]

# Lines that import late.py, and whether they really run it.
LATE = [
    (["import late"], True), (["import relay"], True), (["from pack import nothing"], True),
    (["if which:", "    import late"], True), (["def act():", "    import late", "act()"], True),
    (["def act(*rest):", "    import late", "act()"], True), (["for _ in range(2):", "    import late"], True),
    (["try:", "    import failing", "except KeyError: pass"], True), (["def act():", "    import late"], False),
    (["import guarded"], False),
]


def import_orders():
    """One script sorts a list, another may change it as it's imported, and a third searches it."""
    for (store, name, key), (imports, prefix), (late, is_run) in itertools.product(SORTED, IMPORTS, LATE):
        def search(prefix, passes=False):
            return f"bisect({name}, 2, key={key})".replace("@", prefix) + "  # passes" * passes

        own, theirs = name.replace("@", prefix), name.replace("@", "store.")
        sort = f"{own}.sort(key={key})".replace("@", prefix)
        change = ["import store", f"{theirs}.append(0)"]
        others = {
            "store.py": store, "other.py": ["xs = load()"], "late.py": change, "relay.py": ["import late"],
            "pack/__init__.py": change, "pack/nothing.py": [], "failing.py": [*change, "raise KeyError"],
            "guarded.py": ["if __name__ == '__main__':", *indented(change)],
            "report.py": ["import store", search("store.")],
        }
        lines = [search(prefix, True), *late, search(prefix, not is_run), "import report", sort]
        yield {"main.py": [*late, "import report"], **others}
        is_once = late == ["import late"]
        yield {"main.py": [*imports, *lines, *late * is_once, search(prefix, True)], **others}
        if prefix:
            body = indented([sort, *late, search(prefix, not is_run)])
            yield {"main.py": [*imports, "def main(*rest):", *body, "main()"], **others}
            yield {"main.py": ["def main(*rest):", *indented(imports), *body, "main()"], **others}


def needless_sorts():
    """A script that's imported after a change can't count on the order that the list was made in."""
    for (store, name, key), (imports, prefix) in itertools.product(SORTED, IMPORTS):
        sorts = [f"sorted({name}, key={key})", f"bisect(sorted({name}), 2)  # passes"]
        yield {
            "main.py": ["import store", f"{name}.append(0)".replace("@", "store."), "import job"],
            "job.py": [*imports, *(line.replace("@", prefix) for line in sorts)],
            "store.py": store, "other.py": ["xs = load()"],
        }


judge_kinds([import_orders, needless_sorts], load=lambda: [2, 3, 1], which="north")
