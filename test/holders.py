#!/usr/bin/env python3
"""Writes random programs that keep lists in objects, dicts and tuples, and has Python judge the reports.

- A sort that was called needless must never move an item.
- A search that passed must always get a list in the order that it needs. If it passed on a kept order,
  that goes for any sequence of the program's methods and functions, of which `exercise` tries many.
- A line that ends in `# passes` must pass.

Give a function's name, a number of programs and a first seed to try more.
"""
import functools
import random
import sys
import types

sys.dont_write_bytecode = True
from judging import indented, judge_kinds, probes

DATE = "key=lambda a: a.date"
BOTH = "key=lambda a: (a.district, a.date)"
dice = random.Random(0)


def new():
    return types.SimpleNamespace(district=dice.choice("ab"), date=dice.randrange(50), rank=dice.randrange(50))


def load():
    return [new() for _ in range(6)]


def exercise():
    """Calls the script's functions and the public methods of its desks, in random orders."""
    script = sys._getframe(1).f_globals
    for _ in range(20):
        desk = script[dice.choice(["Desk", "Branch"])](load())
        calls = [getattr(desk, name) for name in dir(desk) if name.startswith(("act", "find"))]
        calls += [lambda one, f=f: f(desk, one) for name, f in script.items() if name.startswith("task")]
        for _ in range(12):
            try:
                dice.choice(calls)(dice.choice([new(), *desk.queue[:1]]))
            except ValueError:
                pass


UNSEEN = dict(
    load=load, new=new, exercise=exercise, coin=lambda: dice.random() < 0.5, scramble=list.reverse,
    which="a", logged=lambda function: function,
)

HARMFUL = [
    "{}.append(new())", "{}.insert(0, new())", "{}.reverse()", "{}.extend(load())", "scramble({})",
    "{}.sort(key=lambda a: a.rank)", "for a in {}[:1]: a.date = 99",
]
HARMLESS = [f"{{}}.sort({DATE})", "len({})", "del {}[3:]", f"insort({{}}, new(), {DATE})"]

date_probes = functools.partial(probes, key="lambda a: a.date")


def for_each_seed(write):
    """Turns a function that writes one random program into one that writes many."""
    count, first_seed = map(int, sys.argv[2:] or [300, 0])
    seeds = range(first_seed, first_seed + count)
    return functools.wraps(write)(lambda: [write(random.Random(seed)) for seed in seeds])


def nested(draw, lines):
    around = draw.choice([None] * 4 + ["if coin():", "for _ in range(2):"])
    return [around, *indented(lines)] if around else lines


START = [
    "from collections import defaultdict", "class Box:", "    def __init__(self, held): self.held = held",
    "    def opened(self): return self.held", "    def put(self, held): self.held = held",
    "    def add(self): self.held.append(new())", "    def tidy(self):", f"        self.held.sort({DATE})",
    "    def both(self, other): return self.held, other.held", "    @property", "    def seen(self): return self.held",
    "    @logged", "    def turn(self): self.held.reverse()",
    "def pair(first, second): return first, second", "def twins(items): return items, list(items)",
    "xs, ys = load(), load()", "box, other = Box(xs), Box(load())", "both = pair(ys, load())",
    "table = {'a': load(), 'b': load()}", "boxes = [box, other]",
]
NAMES = [
    "xs", "ys", "box.held", "other.held", "box.opened()", "other.seen", "both[0]", "both[1]", "both[-1]",
    "table['a']", "table['b']", "table[which]", "table.get('a')", "boxes[0].held", "boxes[1].opened()",
]
MOVES = [
    "xs = {0}", "ys = list({0})", "xs, ys = pair({0}, {1})", "xs, ys = twins({0})", "both = pair({0}, {1})",
    "both = twins({0})", "both = box.both(other)", "xs, ys = both", "box = Box({0})", "other = Box({0}[:])",
    "box.put({0})", "other.held = {0}", "other = box", "box, other = other, box", "boxes = [other, box]",
    "boxes[0].put({0})", "box.add()", "box.tidy()", "other.tidy()", "other.turn()", "boxes[1].add()",
    "table['a'] = {0}", "table[which] = {0}", "table = {{'a': {0}, 'b': {1}}}", "table = dict(table)",
    "table.update(b={0})", "table = {{k: list(v) for k, v in table.items()}}",
    f"table = {{{{k: sorted(v, {DATE}) for k, v in table.items()}}}}",
    f"for v in table.values():\n    v.sort({DATE})", f"for k in table:\n    table[k].sort({DATE})",
    "for k, v in table.items():\n    v.append(new())", f"for v in both:\n    v.sort({DATE})",
    "for each in boxes:\n    each.tidy()",
]


def mixtures(draw):
    """Lists go in and out of objects, dicts and tuples, and are sorted and changed under each name."""
    names, lines = draw.sample(NAMES, 5), list(START)
    for _ in range(10):
        steps = []
        for _ in range(2):
            step = draw.choice(draw.choice([MOVES, MOVES, HARMFUL, HARMLESS[:1], HARMLESS[:1], HARMLESS]))
            steps += step.format(draw.choice(names), draw.choice(names)).splitlines()
        lines += [*nested(draw, steps), *(line for name in draw.sample(names, 2) for line in date_probes(name))]
    return lines


FILLS = [
    ["groups = {}", "for a in xs:", "    groups.setdefault(a.district, []).append(a)"],
    ["groups = defaultdict(list)", "for a in xs:", "    groups[a.district].append(a)"],
    ["groups = {}", "for a in xs:", "    if a.district not in groups:", "        groups[a.district] = []",
     "    groups[a.district].append(a)"],
    ["groups = {k: list(g) for k, g in groupby(xs, key=lambda a: a.district)}"],
]
REFILLS = [
    ["groups = defaultdict(list)", "for a in xs:", "    groups[a.rank % 2].append(a)"],
    ["groups = defaultdict(list)", "for a in xs:", "    groups[a.district].append(a)", "    groups['a'].append(a)"],
    ["groups = defaultdict(list)", "for a in xs:", "    groups[a.district].insert(0, a)"],
    ["groups = defaultdict(list)", "for a in xs:", "    groups[a.district].append(a)", "    a.date = a.rank"],
    ["groups = dict.fromkeys('ab', [])", "for a in xs:", "    groups[a.district].append(a)"],
    ["for a in xs:", "    groups.setdefault(a.district, []).append(a)"],
    ["for v in groups.values():", f"    v.sort({DATE})"], ["for k in groups:", f"    groups[k].sort({DATE})"],
    ["for v in groups.values():", f"    v.sort({DATE})", "    if coin(): break"],
    ["for k, v in groups.items():", "    if coin(): continue", f"    v.sort({DATE})"],
    ["for k, v in groups.items():", f"    groups[k] = sorted(v, {DATE})"], [f"xs.sort({DATE})"], ["groups['c'] = xs"],
    ["groups[which] = groups.get('b', [])"], ["groups = dict(groups)"], ["ys = groups.get(which, [])"],
]
ENTRIES = ["groups.get('a', [])", "groups.get(which, [])", "groups.setdefault('b', [])", "ys"]


def splits(draw):
    """A sorted list is split into a dict, whose lists are then changed, sorted and filled again."""
    def readings(mark=""):
        loop = draw.choice(["for v in groups.values():", "for _, v in groups.items():"])
        search, sort = date_probes(draw.choice(ENTRIES[:3] if mark else ENTRIES))
        return [search + mark, sort, loop, *indented([date_probes("v")[0] + mark, date_probes("v")[1]])]

    lines = ["from collections import defaultdict", f"xs, ys = sorted(load(), {BOTH}), []", *draw.choice(FILLS)]
    lines += readings("  # passes")
    for _ in range(6):
        change = [draw.choice(HARMFUL + HARMLESS).format(draw.choice(ENTRIES))]
        lines += [*nested(draw, draw.choice([change, draw.choice(FILLS), *draw.sample(REFILLS, 3)])), *readings()]
    return lines


def body(draw, desk):
    """Mostly, it ends by putting the queue back in order."""
    queues = [f"{desk}.queue"] * 3 + [f"{desk}.pending()", f"{desk}.waiting", f"{desk}.both()[0]", "kept"]
    steps = [
        *(draw.choice(HARMFUL).format(draw.choice(queues)) for _ in range(4)),
        *(draw.choice(HARMLESS).format(draw.choice(queues)) for _ in range(6)),
        "one.date = one.rank", "one.rank = 3", f"{desk}.queue = load()", f"{desk}.queue = sorted(load(), {DATE})",
        f"{desk}.queue = [a for a in {desk}.queue if a.rank]", f"{desk}.queue = []", f"{desk}.act0(one)",
        f"{desk}.find(one)", f"{desk}._take(one)", f"{desk}._tidy()", "if coin(): return", "if coin(): raise ValueError",
        date_probes(draw.choice(queues))[0], date_probes(draw.choice(queues))[1], f"{desk}.spare = {desk}.queue",
        f"{desk}.waiting = load()", f"{desk}.spare.append(new())", f"{desk}.queue, {desk}.spare = {desk}.spare, {desk}.queue",
    ]
    lines = [line for _ in range(draw.choice([1, 1, 2, 3])) for line in nested(draw, [draw.choice(steps)])]
    if any("kept" in line for line in lines):
        lines.insert(0, f"kept = {desk}.queue")
    return lines + draw.choice([[], [f"{desk}._tidy()"], *[[f"{desk}.queue.sort({DATE})"]] * 3])


def kept_orders(draw):
    """Nothing is seen to make a desk or to call its methods."""
    def method(title, lines):
        return indented([f"def {title}(self, one):", *indented(lines)])

    first = draw.choice([f"sorted(people, {DATE})", "[]"])
    return [
        "class Desk:", "    def __init__(self, people):", f"        self.queue, self.spare = {first}, []",
        "    def pending(self): return self.queue", "    @property", "    def waiting(self): return self.queue",
        "    def both(self): return self.queue, self.spare", "    @waiting.setter", "    def waiting(self, people):",
        f"        self.queue = sorted(people, {DATE})",
        "    def _take(self, one): self.queue.append(one)", "    def _tidy(self):", f"        self.queue.sort({DATE})",
        *method("find", date_probes("self.queue")), *method("act0", [f"insort(self.queue, new(), {DATE})"]),
        *method("act1", body(draw, "self")), "class Branch(Desk):", *method("act2", body(draw, "self")),
        "def task0(desk, one):", *indented(body(draw, "desk")),
        "def task1(desk, one):", *indented(date_probes(draw.choice(["desk.queue", "desk.pending()", "desk.waiting"]))),
        "    desk.find(one)",  # Otherwise it's only judged at its calls on `self`, if it has any.
        "exercise()",
    ]


judge_kinds(map(for_each_seed, [mixtures, splits, kept_orders]), **UNSEEN)
