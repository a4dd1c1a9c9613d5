#!/usr/bin/env python3
"""Runs random scripts in Python itself, and compares what happens with what the program reported.

- A sort that was called needless must never move an item.
- A search or a grouping that passed must always get a list in the order that it needs.
- Each report must name a line.

The scripts use the real bisect and groupby by their real names, and run with versions that watch.
Give a number of scripts and a first seed to try more.
"""
import bisect
import itertools
import operator
import os
import random
import re
import subprocess
import sys
import types
from contextlib import suppress

FIELDS = ["district", "date", "rank"]
LISTS = ["xs", "ys", "zs"]
RUNS_PER_SCRIPT = 25


class Writer:
    """Writes one script. Unless it has hidden effects, all that it does is there to be seen."""

    def __init__(self, seed):
        self.random = random.Random(seed)
        self.has_hidden_effects = seed % 3 == 0
        self.lists = LISTS + self.pick([], [], ["office.waiting"], ["groups[0]"])
        self.favorites = [self.new_key(), self.new_key()]
        self.functions = []

    def pick(self, *choices):
        return self.random.choice(choices)

    def list(self):
        return self.pick(*self.lists)

    def new_key(self):
        fields = self.random.sample(FIELDS, self.pick(1, 1, 2, 2, 3))
        if self.random.random() < 0.4:
            return f"attrgetter({', '.join(map(repr, fields))})"
        forms = ["a.{}"] * 8 + ["-a.{}", "-a.{}", "abs(a.{} - pivot)", "weights[a.{}]"]
        return f"lambda a: ({', '.join(self.pick(*forms).format(field) for field in fields)})"

    def key(self):
        return self.pick(*self.favorites * 3, self.new_key(), f"attrgetter({self.pick(*FIELDS)!r})")

    def sort_options(self):
        return f"key={self.key()}" + self.pick(*[""] * 8, ", reverse=True", ", reverse=flag")

    def test(self):
        field = self.pick(*FIELDS)
        return self.pick(
            f"a.{field} == pivot", f"a.{field} == 1", f"a.{field} != 1", f"a.{field} > 0",
            f"not a.{field} != pivot and a.rank < 2", f"a.{field} == 0 or a.date == 1",
        )

    def value(self, depth=0):
        source = self.list() if depth or self.random.random() < 0.8 else f"({self.value(1)})"
        return self.pick(
            source, source, "[]", "list(loaded)", "[new]", f"{source}[1:]", f"{source}[::-1]",
            *[f"sorted({source}, {self.sort_options()})"] * 4,
            f"[a for a in {source} if {self.test()}]", f"[a for a in {source} if {self.test()}]",
            f"list(filter(lambda a: {self.test()}, {source}))", f"list(reversed({source}))",
            f"{source}.copy()", f"({source} + {self.list()})[:6]", f"{source} or {self.list()}",
            f"{source} if coins.pop() else {self.list()}",
            *[f"{name}({source}, {self.list()})" for name in self.functions],
        )

    def simple(self, in_loop):
        target, field = self.list(), self.pick(*FIELDS)
        hidden = ["meddle()", f"keep({target})"] if self.has_hidden_effects else []
        return self.pick(
            *[f"{target}.sort({self.sort_options()})"] * 10,
            *[f"{target} = {self.value()}"] * 6,
            *[f"bisect({target}, None, key={self.key()})"] * 3,
            *[f"groupby({target}, {self.key()})"] * 3,
            f"bisect([a.{field} for a in {target}], 1)",
            f"sorted([(a.{field}, a.date) for a in {target}], key=itemgetter({self.pick(0, 1)}))",
            f"insort({target}, new, key={self.key()})", f"{target}.append(new)", f"{target}.reverse()",
            f"{target}.extend({self.list()}[:3])", f"{target} += {self.list()}[:2]",
            f"{target}.clear()", f"del {target}[:1]", f"{target}[:] = {self.value()}",
            f"xs, {target} = {self.list()}, {self.list()}", f"new.{field} = coins.pop() + 1",
            "pivot = (pivot + 1) % 3", "weights[pivot] = -weights[pivot]", "flag = not flag",
            f"{target}.sort(key={self.key()}); 1 // coins.pop()",
            *(["break", "continue"] if in_loop else []), *hidden * 2,
        )

    def block(self, depth, in_loop=False, size=None):
        lines = []
        for _ in range(size or self.pick(1, 2, 3)):
            is_simple = depth == 0 or self.random.random() < 0.7
            lines += [self.simple(in_loop)] if is_simple else self.compound(depth - 1, in_loop)
            lines += [self.probe(), self.probe()]
        return lines

    def probe(self):
        """A line that changes nothing, and shows what the program believes of a list."""
        form = self.pick("sorted({}, key={})", "sorted({}, key={})", "bisect({}, None, key={})", "groupby({}, {})")
        return form.format(self.list(), self.key())

    def compound(self, depth, in_loop):
        def inner(is_loop=in_loop):
            return indented(self.block(depth, is_loop))

        def risky():
            return [*inner(), "    1 // coins.pop()", *inner()]

        source, target = self.list(), self.list()
        match self.random.randrange(9):
            case 0:
                return ["if coins.pop():", *inner()]
            case 1:
                return ["if coins.pop():", *inner(), "else:", *inner()]
            case 2:
                return ["while coins.pop():", *inner(True), *self.pick([], ["else:", *inner()])]
            case 3:
                return ["try:", *risky(), "except ZeroDivisionError:", *inner()]
            case 4:
                return ["try:", *risky(), "finally:", *inner(False)]
            case 5:
                manager = "forgiving" if self.has_hidden_effects else "suppress(ZeroDivisionError)"
                return [f"with {manager}:", *risky()]
            case 6:
                use = self.pick(f"sorted(group, key={self.key()})", f"groupby(group, {self.key()})")
                return [f"for label, group in groupby({source}, {self.key()}):", f"    {use}"]
        body = [f"if {self.test()}:", "    out.append(a)"]
        extra = self.pick([], [], [], [f"a.{self.pick(*FIELDS)} = 1"], self.block(0, True, 1))
        body = self.pick(extra + body, body + extra)
        return ["out = []", f"for a in {source}:", "    coins.pop()", *indented(body), f"{target} = out"]

    def script(self):
        lines = [
            "from bisect import bisect, insort", "from contextlib import suppress",
            "from itertools import groupby", "from operator import attrgetter, itemgetter",
            "coins, loaded = list(coins), list(loaded)", "weights = {0: 2, 1: 1, 2: 3}",
            "pivot = 1", "flag = False",
            *[f"{name} = sorted(loaded, key={self.key()})" for name in self.lists],
        ]
        for name in ["first", "second"][:self.pick(0, 0, 1, 2)]:
            body = ["global zs, pivot, flag", *self.block(1), f"return {self.value()}"]
            lines += [f"def {name}(xs, ys):", *indented(body)]
            self.functions.append(name)
        return "\n".join(lines + self.block(2, size=10)) + "\n"


def indented(lines):
    return ["    " + line for line in lines]


class Run:
    """Runs a script once, and notes the lines whose sorts moved something or whose needs weren't met."""

    def __init__(self, seed, moved, unmet):
        self.random, self.moved, self.unmet, self.kept = random.Random(seed), moved, unmet, []
        self.items = [self.item() for _ in range(6)]

    def item(self):
        return types.SimpleNamespace(**{field: self.random.randrange(3) for field in FIELDS})

    def sorted(self, items, **options):
        before = list(items)
        after = sorted(before, **options)
        if any(a is not b for a, b in zip(before, after)):
            self.moved.add(sys._getframe(1).f_lineno)
        return after

    def check_search(self, items, key):
        keys = list(map(key, items)) if key else items
        if keys != sorted(keys):
            self.unmet.add(sys._getframe(2).f_lineno)

    def bisect(self, items, _, key=None):
        self.check_search(items, key)

    def insort(self, items, item, key):
        self.check_search(items, key)
        bisect.insort(items, item, key=key)

    def groupby(self, items, key):
        groups = [(label, list(group)) for label, group in itertools.groupby(items, key)]
        if len({label for label, _ in groups}) < len(groups):
            self.unmet.add(sys._getframe(1).f_lineno)
        return groups

    def meddle(self):
        setattr(self.random.choice(self.items), self.random.choice(FIELDS), self.random.randrange(3))
        for kept in self.kept:
            self.random.shuffle(kept)
        if self.kept:
            self.office.waiting = self.groups[0] = self.random.choice(self.kept)

    def run(self, code):
        self.office, self.groups = types.SimpleNamespace(), {}
        names = dict(
            sorted=self.sorted, bisect=self.bisect, insort=self.insort, groupby=self.groupby,
            suppress=suppress, attrgetter=operator.attrgetter, itemgetter=operator.itemgetter,
            coins=[self.random.randrange(2) for _ in range(150)], loaded=self.items,
            new=self.random.choice([*self.items, self.item()]), office=self.office, groups=self.groups,
            meddle=self.meddle, keep=self.kept.append, forgiving=suppress(ZeroDivisionError),
        )
        with suppress(ZeroDivisionError, IndexError):  # The second is the end of the coins.
            exec(code, names)


def watched(script):
    """The script with its imports left out, and each `.sort` going through `sorted`."""
    script = re.sub(r"(?m)^from .*$", "", script)
    return re.sub(r"(?m)^( *)(\S+)\.sort\(", r"\1\2[:] = sorted(\2, ", script)


def reports_on(paths):
    done = subprocess.run([os.environ["PROGRAM"], *paths], capture_output=True, text=True)
    assert done.returncode in (0, 1) and not done.stderr, done.stderr
    found = {path: [] for path in paths}
    for path, line, label, notes in re.findall(r"(?m)^(\S+):(\d+): ([a-z-]+): .*\n((?:  .*\n)*)", done.stdout):
        assert notes, f"{path}:{line} names no line"
        found[path].append((int(line), label))
    return found


def main(count=500, first_seed=0):
    writers = {f"{seed}.py": Writer(seed) for seed in range(first_seed, first_seed + count)}
    scripts = {path: writer.script() for path, writer in writers.items()}
    for path, script in scripts.items():
        with open(path, "w") as file:
            file.write(script)

    needless_count = passed_count = 0
    for path, reports in reports_on(list(scripts)).items():
        moved, unmet, code = set(), set(), compile(watched(scripts[path]), path, "exec")
        for seed in range(RUNS_PER_SCRIPT):
            Run(f"{path} {seed}", moved, unmet).run(code)

        # A report names only a line, so this leaves out the lines that have two sorts.
        lines = dict(enumerate(scripts[path].splitlines(), 1))
        needless = {at for at, label in reports if label == "needless-sort" and lines[at].count("sort") == 1}
        needs = {at for at, line in lines.items() if re.search(r"(bisect|insort|groupby)\(", line)}
        passed = needs - {at for at, label in reports if label != "needless-sort"}
        if writers[path].has_hidden_effects:
            passed = set()
        assert not needless & moved, f"needed sorts on lines {needless & moved} of {path}:\n{scripts[path]}"
        assert not passed & unmet, f"unmet needs on lines {passed & unmet} of {path}:\n{scripts[path]}"
        needless_count += len(needless)
        passed_count += len(passed)

    # A program that called nothing needless, or passed nothing, would meet the rules above.
    print(f"{needless_count} needless sorts and {passed_count} passed needs held")
    assert needless_count > count / 2 and passed_count > count / 2


main(*map(int, sys.argv[1:]))
