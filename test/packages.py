#!/usr/bin/env python3
"""Shares a list between scripts by each way to write an import, and has Python judge the reports.

The verdicts must also stay the same however the scripts' paths are spelled on the command line.
"""
import concurrent.futures
import itertools
import os
import random
import sys

sys.dont_write_bytecode = True
from judging import indented, judge, verdicts_on

STORE = [
    "xs = [2, 3, 1]", "def admit(n): xs.append(n)", "def drop(): xs.pop()",
    "def report(): pass", "ranks = {0: 3, 1: 2, 2: 1, 3: 0}", "def tidy(): xs.sort(key=ranks.get)",
]
NAMES = "xs, admit, drop"

# What office/__init__.py has, if it's there, and whether that passes the store's names on.
PACKAGES = [
    (None, False), ([], False), (["from . import store"], False), (["__all__ = ['store']"], False),
    ([f"from .store import {NAMES}"], True), (["from office.store import *"], True),
    (["from .relay import *", "__all__ = ['xs', 'admit', 'drop']"], True),
    (["from .store import *", "__all__ = ['xs']", "__all__ += ['admit', 'drop']"], True),
]


def ways_to_import(folder, package, passes_on):
    """Lines for a script in this folder, each with what then goes before one of the store's names."""
    dots = "." * folder.count("/")
    for start in ["office.", dots][:1 + bool(dots)]:
        own = start.rstrip(".") or dots
        yield [f"from {start}store import {NAMES}"], ""
        yield [f"from {start}store import xs as my_xs, admit as my_admit, drop as my_drop"], "my_"
        yield [f"from {start}store import *", "def report(): pass"], ""
        yield [f"from {start}relay import *", f"from {start}store import *"], ""
        yield [f"from {own} import store"], "store."
        yield ["try:", f"    from {start}store import {NAMES}", "except ImportError:",
               f"    from office.relay import {NAMES}"], ""
        if passes_on:
            yield [f"from {own} import {NAMES}"], ""
            yield [f"from {own} import *"], ""
        if package == ["__all__ = ['store']"]:
            yield [f"from {own} import *"], "store."
    yield ["import office.store"], "office.store."
    yield ["import office.store as kept"], "kept."
    yield ["import office.more.deep"], "office.more.deep."
    if passes_on:
        yield ["import office"], "office."


def programs():
    for folder, (package, passes_on) in itertools.product(["", "office/", "office/jobs/"], PACKAGES):
        for imports, prefix in ways_to_import(folder, package, passes_on):
            lines = [
                "@xs.sort()", "@drop()", "bisect(@xs, 2)  # passes", "@admit(0)", "bisect(@xs, 2)", "@xs.sort()",
                "bisect(@xs, 2)  # passes", "other.append(0)", "bisect(@xs, 2)", "sorted(@xs)",
                "tidy()", "bisect(@xs, 2, key=places.get)  # passes",
            ]
            lines = [line.replace("@", prefix) for line in lines]
            files = {
                "main.py": [f"import {folder.replace('/', '.')}job"],
                f"{folder}job.py": [
                    *imports, "from office.store import xs as other, ranks as places, tidy", *lines,
                    "def later(*rest):", *indented(lines), "later()",
                ],
                "office/store.py": STORE,
                "office/relay.py": ["from .store import *"],
                "office/more/deep.py": [f"from ..relay import {NAMES}"],
                "elsewhere/office/store.py": ["xs = []", "def admit(n): pass"],
            }
            yield files | ({} if package is None else {"office/__init__.py": package})


def spelled_at_random(number, draw):
    folder = os.path.abspath(f"case{number}")
    if not os.path.islink(link := f"{folder}-link"):
        os.symlink(folder, link)
    return lambda path: draw.choice(["", "./", f"{folder}/", f"{link}/", f"../case{number}/", "office/..//"]) + path


def respelled(programs):
    """Returns how many get other verdicts when their paths are spelled in other ways, and come in another order."""
    def differs(number, files):
        draw = random.Random(number)
        mixed = dict(draw.sample(list(files.items()), len(files)))
        return verdicts_on(number, files) != verdicts_on(number, mixed, spelled_at_random(number, draw))

    with concurrent.futures.ThreadPoolExecutor(4) as pool:
        wrong = sum(pool.map(differs, itertools.count(), programs))
    print(f"paths: {wrong} of {len(programs)} are wrong")
    return wrong


everything = list(programs())
sys.exit(judge("imports", everything) + respelled(everything[::3]) > 0)
