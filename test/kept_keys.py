#!/usr/bin/env python3
"""Keeps a key in each way, changes what it reads or something else, and has Python judge the reports.

Give a function's name to try just its programs.
"""
import itertools
import sys
import types

sys.dont_write_bytecode = True
from judging import indented, judge_kinds

UNSEEN = dict(
    load=lambda: [2, 3, 1], ranks=lambda: {1: 1, 2: 2, 3: 3}, which="north", logged=lambda function: function,
    run=lambda *functions: [function() for function in functions], lookup_in=lambda table: table.get,
    exercise=lambda line: eval(line, sys._getframe(1).f_globals),
    people=lambda: [types.SimpleNamespace(date=n, rank=n) for n in (2, 3, 1)],
)

HELPERS = """
from functools import cmp_to_key, partial
from operator import attrgetter
def key_for(table): return lambda n: table[n]
def made_from(table):
    kept = table
    def inner(n):
        found = kept[n]
        return found
    return inner
def through(function): return lambda n: function(n)
def look(table, n): return table[n]
class Scorer:
    def __init__(self, table): self.table = table
    def __call__(self, n): return self.table[n]
    def score(self, n): return self.table[n]
class Box:
    def __init__(self, held): self.held = held
""".strip().splitlines()

# Lines that make `by`, a key that reads the table `@`. They may make another from the table `$`.
KEPT = [
    "by = @.get", "by = @.__getitem__", "first = @.get\nby = first", "by, unused = @.get, $.get",
    "by = @.get if which else abs", "by = (lambda n: @[n]) if which else abs", "by = None or @.get",
    "if which:\n    def by(n): return @[n]\nelse:\n    by = abs",
    "keys = {'north': lambda n: @[n], 'south': lambda n: $[n]}\nby = keys['north']",
    "keys = {'north': lambda n: @[n], 'south': abs}\nby = keys[which]",
    "keys = {}\nkeys[which] = @.get\nby = keys.get(which)", "keys = [abs, @.get]\nby = keys[1]",
    "by = key_for(@)\nunused = key_for($)", "unused = made_from($)\nby = made_from(@)", "by = through(@.get)",
    "by = through(key_for(@))", "def by(n, table=@): return table[n]", "by = lambda n, get=@.get: get(n)",
    "by = (lambda n, table=@: table[n]) if which else abs", "by = cmp_to_key(lambda a, b: @[a] - @[b])",
    "by = partial(look, @)", "by = logged(lambda n: @[n])", "@logged\ndef by(n):\n    found = @[n]\n    return found",
    "by = Scorer(@)\nunused = Scorer($)", "by = Scorer(@).score\nunused = Scorer($).score",
    "box, unused = Box(@.get), Box($.get)\nby = box.held", "inner = @.get\nby = lambda n: inner(n)",
    "inner = @.get\ndef by(n):\n    found = max(map(inner, [n]))\n    return found",
    "by = lookup_in(@)",
]
CHANGES = ["@[1] = 9", "@[1] += 9", "@.update({1: 9})", "twin = @\ntwin[1] = 9", "promote(@)", "promote_any(@)"]
PROMOTERS = ["def promote(table): table[1] = 9", "def promote_any(table, *rest): table[1] = 9"]


def written(lines, table, other):
    return lines.replace("@logged", "%").replace("@", table).replace("$", other).replace("%", "@logged").splitlines()


def search(name, key, passes=False):
    return f"bisect({name}, 2, key={key})" + "  # passes" * passes


def variables():
    """The key is in a variable, of a script or a function, and is used there or by a function that's judged alone."""
    tables = ["rank, phones = {1: 1, 2: 2, 3: 3}, {1: 1}", "rank, phones = ranks(), ranks()"]
    lists = ["xs = sorted(load(), key=by)", "xs = [2, 3, 1]\nxs.sort(key=by)"]
    for number, (kept, change) in enumerate(itertools.product(KEPT, CHANGES)):
        start = [tables[number // 2 % 2], *written(kept, "rank", "phones")]
        uses = [
            *lists[number % 2].splitlines(), *written(change, "phones", ""), search("xs", "by", True),
            *written(change.replace("twin", "other"), "rank", ""), search("xs", "by"),
        ]
        yield [*HELPERS, *PROMOTERS, *start, *uses]
        yield [*HELPERS, *PROMOTERS, "def main():", *indented(start + uses), "run(main)"]
        yield [*HELPERS, *PROMOTERS, *start, "def main():", *indented(uses), "run(main)"]
        if change == CHANGES[0]:
            shared = ["from store import *", "def main():", *indented(uses), "run(main)"]
            yield {"main.py": shared, "store.py": HELPERS + start}
            yield {
                "main.py": ["from store import rank, phones", *HELPERS, *start[1:], *uses], "store.py": start[:1],
            }


def attributes():
    """An object keeps the key and the table, and its methods are called in sight, or are judged alone."""
    for kept, table, is_seen in itertools.product(KEPT, ["self.rank", "rank"], [False, True]):
        def board(methods):
            return [
                *HELPERS, "class Board:", "    def __init__(self, rank):", *indented(indented([
                    "self.rank, self.phones = rank, {1: 1}", *written(kept, table, "self.phones"), "self.key = by",
                    "self.xs = sorted(load(), key=self.key)",
                ])), *indented(methods), "board = Board(ranks())",
                "board.act(), board.find()" if is_seen else "exercise('board.act(), board.find()')",
            ]

        for change in "self.phones[1] = 9", "self.rank[1] = 9; self.xs.sort(key=self.key)":
            yield board([f"def act(self): {change}", "def find(self): " + search("self.xs", "self.key", True)])
        yield board(["def act(self): self.rank[1] = 9", "def find(self): " + search("self.xs", "self.key")])


def given_keys():
    """A class is given its key, or finds it in the script, and a function that's judged alone changes the table."""
    for kept, key, table in itertools.product(KEPT, ["self.key", "by"], ["rank", "phones"]):
        yield [
            *HELPERS, "rank, phones = {}, {1: 1}", "rank.update(ranks())", *written(kept, "rank", "phones"),
            "class Board:", "    def __init__(self, key):", "        self.key = key",
            f"        self.xs = sorted(load(), key={key})",
            "    def find(self): " + search("self.xs", key, table == "phones" and key != "by"),
            "board = Board(by)", f"def act(): {table}[1] = 9", "exercise('act(), board.find()')",
        ]


def others():
    """The key is picked in the call itself, or what changes is a variable that it reads, or a field of an item."""
    for kept in [
        "by = (lambda n: abs(n - today)) if which else abs", "@logged\ndef by(n): return abs(n - today)",
        "class Near:\n    def __call__(self, n): return abs(n - today)\nby = Near()",
        "by = through(lambda n: abs(n - today))",
    ]:
        lines = [
            "today = spare = 0", *kept.splitlines(), "xs = sorted(load(), key=by)", "spare = 9",
            search("xs", "by", True), "today = 9", search("xs", "by"),
        ]
        yield HELPERS + lines
        yield [*HELPERS, "def main():", *indented(lines), "run(main)"]
    for key in "rank.get if which else abs", "cmp_to_key(compare)", "keys[which]", "keys.get(which)", "through(by)":
        yield [
            *HELPERS, "rank, phones = ranks(), ranks()", "def compare(a, b): return rank[a] - rank[b]",
            "by = rank.get", "keys = {which: by}", f"xs = sorted(load(), key={key})", "phones[1] = 9",
            search("xs", key, True), "rank[1] = 9", search("xs", key),
        ]
    for kept in "attrgetter('date')", "(lambda a: a.date)":
        yield [
            *HELPERS, f"by = {kept} if which else attrgetter('rank')", "def redate(xs, one):", "    xs.sort(key=by)",
            "    one.phone = 9", "    " + search("xs", "by", True), "    one.date = 9", "    " + search("xs", "by"),
            "xs = people()", "run(partial(redate, xs, xs[2]))",
        ]
    yield [
        "rank = ranks()", "by = rank.get", "xs = sorted(load(), key=by)", "rank = ranks()", "rank[1] = 9",
        search("xs", "by", True), "by = rank.get", "xs.sort(key=by)", "rank[2] = 8", search("xs", "by"),
    ]


judge_kinds([variables, attributes, given_keys, others], **UNSEEN)
