#!/usr/bin/env python3
"""Writes random programs that search for an item's place and then insert it, with other lines between.

- Python runs each. A search that passed must get a list in order, and a needless sort must move nothing.
- With only harmless lines between the two steps, the next search must pass.
- The same lines get the same verdict in a script, a function, a class and a dict of lists.

Give a number of programs and a first seed to try more.
"""
import concurrent.futures
import itertools
import random
import sys
import types

sys.dont_write_bytecode = True
from judging import indented, judge, verdicts_on

dice = random.Random(0)


class Applicant(types.SimpleNamespace):
    def __lt__(self, other):
        return self.date < other.date


def arrive():
    return Applicant(district=dice.choice("ab"), date=dice.randrange(50), rank=dice.randrange(50), kids=[1] * dice.randrange(9))


UNSEEN = dict(
    load=lambda: [arrive() for _ in range(8)], arrive=arrive, coin=lambda: dice.random() < 0.5, which="a",
    scramble=list.reverse, send=lambda *_: None, logged=lambda function: function, call=lambda function: function(),
)

START = [
    "from bisect import bisect_left, bisect_right", "from contextlib import nullcontext", "WEIGHT = {'a': 1, 'b': 2}",
    "def by_date(a): return a.date", "def score(a):", "    points = a.rank + len(a.kids)", "    return points",
    "def trim(items): del items[:2]", "def put(items, at, one): items.insert(at, one)",
    "@logged", "def drop(items): items.pop(0)",
]

# This spoils a kept order whether or not it's called, so only the programs that call it have it.
AGE = ["@logged", "def age(one): one.date, one.rank = 99, 99"]

# Each is a key, and that key of `new`.
KEYS = [
    ("lambda a: a.date", "new.date"), ("by_date", "by_date(new)"), ("by_date", "new.date"), ("score", "score(new)"),
    ("lambda a: (a.district, -a.date)", "(new.district, -new.date)"), ("lambda a: len(a.kids)", "len(new.kids)"),
    ("lambda a: WEIGHT[a.district] * a.rank", "WEIGHT[new.district] * new.rank"), ("None", "new"),
]

# {q} is the list, {key} its key, and {search} the search.
HARMLESS = [
    "print(end='' * place)", "send(new, place)", "notes.append(place)", "ahead = {q}[:place]", "other = {search}",
    "place = {search}", "with nullcontext(): place = {search}", "kept = place; place = kept", "late = arrive()",
]
HARMFUL = [
    "{q}.pop(0)", "del {q}[:2]", "trim({q})", "drop({q})", "same = {q}; same.pop(0)", "[{q}][0].pop(0)",
    "call(lambda: {q}.pop(0))", "{q}.reverse()", "scramble({q})", "{q}.extend(load()); {q}.sort(key={key})",
    "{q} = sorted(load(), key={key})", "{q} = {q}[2:]", "insort({q}, late, key={key})", "{q}.insert(place, late)",
    "put({q}, place, new)", "new = arrive()", "new, late = late, new", "new.date = new.rank = 99", "age(new)",
    "twin = new; twin.kids.extend([1] * 9)", "for a in [new]: a.district = 'b'", "call(lambda: age(new))",
    "WEIGHT['a'] = 9", "age({q}[0]); {q}.sort(key={key})", "place += 2", "place = place // 2", "place = other",
    "other = {search}; {q}.pop(0)", "place = {search}; {q}.pop(0); other = {search}", "new.place = place",
]


def nested(draw, line):
    around = draw.choice([None] * 4 + ["if coin():", "for _ in range(2):", "try:"])
    return [around, *indented([line]), *["except KeyError: pass"] * (around == "try:")] if around else [line]


def steps(draw, only=None):
    """Returns the key, and the lines, which end by searching the list and sorting a copy."""
    key, sought = KEYS[0] if only else draw.choice(KEYS)
    search = f"{draw.choice(['bisect_left', 'bisect_right'])}({{q}}, {sought}, key={key})"
    between = [only] if only else [draw.choice(draw.choice([HARMLESS, HARMFUL])) for _ in range(draw.randrange(4))]
    insert = draw.choice(["{q}.insert(place, new)"] * 3 + ["put({q}, place, new)"])
    lines = [f"place = {search}", *(line for step in between for line in nested(draw, step)), insert]
    if only or draw.random() < 0.2:
        lines = ["for new in load()[:5]:", *indented(lines)]
    mark = "  # passes" * all(step in HARMLESS for step in between)
    lines += [f"bisect({{q}}, 0, key={key}){mark}", f"sorted({{q}}, key={key})"]
    return key, [line.replace("{search}", search).replace("{key}", key) for line in lines]


def settings(key, lines):
    """The same lines, in each place that a list is followed."""
    def body(queue, *start):
        return ["new, late, other, notes = arrive(), arrive(), 0, []", *start, *(line.replace("{q}", queue) for line in lines)]

    first = f"sorted(load() + load(), key={key})"
    yield body("xs", f"xs = {first}")
    yield ["def admit():", *indented(body("xs", f"xs = {first}")), "admit()"]
    desk = ["class Desk:", f"    def __init__(self): self.queue = {first}", "    def admit(self):"]
    yield [*desk, *indented(indented(body("self.queue"))), "Desk().admit()"]
    yield body("groups['a']", f"groups = {{'a': {first}, 'b': []}}")
    yield body("groups[which]", f"groups = {{k: {first} for k in 'ab'}}")

    # Unseen code makes this desk, so the method starts from the kept order.
    yield [*desk, *indented(indented(body("self.queue"))), "call(Desk).admit()"]


def programs(seed, only=None):
    key, lines = steps(random.Random(seed), only)
    start = START + AGE * any("age(" in line for line in lines)
    return [start + each for each in settings(key, lines)]


def passes(number, lines):
    """Whether the search after the insert does."""
    at = next(at for at, line in enumerate(lines, 2) if line.strip().startswith("bisect("))
    return (("main.py", at), False) not in verdicts_on(number, {"main.py": lines})


count, first_seed = map(int, sys.argv[1:] or [120, 0])
cases = [programs(seed) for seed in range(first_seed, first_seed + count)]

# Beside other lines, one that's missed is often hidden by one that isn't.
cases += [programs(seed, only=line) for seed, line in enumerate(HARMFUL)]
wrong = judge("two steps", [{"main.py": lines} for case in cases for lines in case], **UNSEEN)
with concurrent.futures.ThreadPoolExecutor(4) as pool:
    for case in cases:
        verdicts = list(pool.map(passes, itertools.count(), case[:-1]))
        if len(set(verdicts)) > 1:
            print(f"these are judged differently: {verdicts}", *case[0][len(START):], sep="\n  ")
            wrong += 1
sys.exit(wrong > 0)
