#!/usr/bin/env python3
"""Builds two objects from the same items or from others, changes a key through one, and has Python judge a
search of the other. The calls are hidden from the checker, as a web framework's are.
"""
import collections
import itertools
import sys
import types

sys.dont_write_bytecode = True
from judging import indented, judge_kinds

NUMBERS = itertools.count(1)


class Person(dict):
    """It can stand for an object, a dict or a row."""

    __eq__ = object.__eq__

    def __init__(self, date):
        self.date = self["date"] = self[0] = date
        self.urgent, self.notes, self.number = True, [0] * date, next(NUMBERS)


def load(*_):
    return [Person(n) for n in (2, 3, 1)]


UNSEEN = dict(
    load=load, load_groups=lambda: [load(), load()], load_named=lambda: dict(north=load(), south=load()),
    rows=lambda: [[2], [3], [1]], ranks=lambda: collections.defaultdict(int), Note=types.SimpleNamespace,
    chosen=lambda: sys._getframe(1).f_globals["first"].xs[0],
    exercise=lambda line: eval(line, sys._getframe(1).f_globals),
)


def waiting_list(key, act, passes, title="Desk"):
    sort = f"self.xs.sort(key={key})"
    return [f"class {title}:", *indented([
        "def __init__(self, people, table=None):", "    self.rank, self.scale = table, 1",
        f"    self.xs = sorted(people, key={key})",
        f"def add(self, one): insort(self.xs, one, key={key})",
        "def trim(self): del self.xs[9:]", "def tidy(self):", "    " + sort,
        "def act(self, one):", *indented([*act.splitlines(), sort]),
        f"def find(self): bisect(self.xs, 2, key={key})" + "  # passes" * passes,
    ])]


BY_DATE = "lambda a: a.date"
EXERCISE = "exercise('first.act(first.xs[0]), first.find(), second.find()')"
APPLICANT = ["class Applicant:", "    def __init__(self, date): self.date = date"]

# Lines that make `first` and `second`. The items of `$` are those of `people`, or else are another load's.
BUILT = [
    "first = Desk(people)\nsecond = Desk($)", "first, second = Desk(people), Desk([a for a in $ if a.urgent])",
    "first, second = Desk(people[:]), Desk(filter(None, $))", "first = Desk(people)\nsecond = Desk(people=list($) + load())",
    "kept = []\nfor a in $:\n    if a.urgent: kept.append(a)\nfirst, second = Desk(people), Desk(kept)",
    "def make(some): return Desk(some)\nfirst, second = make(people), make($)",
    "first, second = Desk(people), Desk([])\nfor a in $: second.add(a)",
    "desks = {'all': Desk(people), 'urgent': Desk($)}\nfirst, second = desks.values()",
    "first, second = [Desk(some) for some in (people, list($))]", "first, second = [Desk($) for _ in range(2)]",
    "desks = {}\nfor n in range(2): desks[n] = Desk([a for a in $ if a.urgent])\nfirst, second = desks.values()",
    "def setup():\n    global first, second\n    first, second = Desk(people), Desk($)\nsetup()",
    "def setup():\n    global first, second\n    first, second = Desk(people), Desk($)\nexercise('setup()')",
    "first = Desk(people)\ndef setup():\n    global second\n    second = Desk($)\nexercise('setup()')",
    "first, second = Desk(people), Desk([])\ndef fill():\n    for a in $: second.add(a)\nexercise('fill()')",
    "class Office:\n    def __init__(self, a, b): self.all, self.urgent = Desk(a), Desk(b)\n"
    "office = Office(people, $)\nfirst, second = office.all, office.urgent",
]
SHARED = [
    "first = Desk(load())\nsecond = Desk(first.xs)", "for some in load_groups(): first, second = Desk(some), Desk(some)",
    "ann = Applicant(1)\nfirst, second = Desk([ann, Applicant(2)]), Desk([ann, Applicant(3)])",
    "made = [Applicant(n) for n in range(3)]\nfirst, second = Desk(made), Desk(made[:2])",
    "for _ in range(2):\n    some = load()\n    first, second = [Desk(some) for _ in range(2)]",
    "first, second = Desk([]), Desk([])\ndef admit(one): first.add(one); second.add(one)\n"
    "exercise('list(map(admit, load()))')",
    "def setup(some):\n    global first, second\n    first, second = Desk(some), Desk(some)\nexercise('setup(load())')",
    "class Office:\n    def __init__(self): self.all, self.urgent = Desk([]), Desk([])\n"
    "    def admit(self, one): self.all.add(one); self.urgent.add(one)\n"
    "office = Office()\nfirst, second = office.all, office.urgent\nexercise('list(map(office.admit, load()))')",
]
APART = [
    "first, second = exercise('Desk(load()), Desk(load())')", "first = second = Desk(load())",
    "first, second = [Desk(some) for some in load_groups()]", "first, second = [Desk(load(n)) for n in range(2)]",
    "desks = {name: Desk(some) for name, some in load_named().items()}\nfirst, second = desks.values()",
    "named = load_named()\nfirst, second = Desk(named['north']), Desk(named['south'])",
    "named = load_named()\nfirst, second = [Desk(named[name]) for name in named]",
    "groups = [load(n) for n in range(2)]\nfirst, second = [Desk(some) for some in groups]",
    "some = load()\nfirst = Desk(some)\nsome = load()\nsecond = Desk(some)",
    "def read(): return [Applicant(n) for n in range(3)]\nfirst, second = Desk(read()), Desk(read())",
    "some = load()\nfirst, second = Desk(some), Desk([Applicant(a.date) for a in some])",
    "from copy import deepcopy\nsome = load()\nfirst, second = Desk(some), Desk(deepcopy(some))",
    "some = load()\ndef setup():\n    global first, second\n    first = second = Desk(some)\nsetup()\n"
    "def reload(): setup()",
    "some = load()\nfirst = second = Desk(some)\ndef reload():\n    global first\n    first = Desk(first.xs + load())",
    "def make(some=()): return Desk(some)\nfirst, second = make(), make()\nfirst.add(Applicant(1))",
    "some = load()\nif some: first = Desk(some)\nelse: first = Desk(some[:1])\nsecond = Desk(load())",
    "first, second = Desk(load()), Desk(load())\ndef north(one): first.add(one)\ndef south(one): second.add(one)",
]


def builds():
    def program(lines, passes):
        return {"main.py": [
            *APPLICANT, *waiting_list(BY_DATE, "one.date = 9", passes), *lines.splitlines(), EXERCISE,
        ]}

    for lines, items in itertools.product(BUILT, ["people", "load()"]):
        yield program("people = load()\n" + lines.replace("$", items), items != "people")
    yield from (program(lines, False) for lines in SHARED)
    yield from (program(lines, True) for lines in APART)
    for items in "people", "[a for a in people if a.urgent]", "load()":
        desk = waiting_list(BY_DATE, "one.date = 9", items == "load()")
        store = ["people = load()", f"others = {items}"]
        yield {"desk.py": desk, "store.py": store, "main.py": [
            "from desk import Desk", "from store import people, others",
            "first, second = Desk(people), Desk(others)", EXERCISE,
        ]}
        yield {
            "desk.py": desk, "store.py": store,
            "urgent.py": ["import desk, store", "second = desk.Desk(store.others)"],
            "main.py": [
                "from desk import Desk", "from store import people", "from urgent import second",
                "first = Desk(people)", EXERCISE,
            ],
        }


# Where the items come from, the key, and a change to the first item's key.
CHANGES = [
    ("load()", BY_DATE, "setattr(one, 'date', 9)"), ("load()", BY_DATE, "self.xs[0].date += 9"),
    ("load()", BY_DATE, "for a in self.xs: a.date = -a.date"), ("load()", "lambda a: a['date']", "one['date'] = 9"),
    ("load()", "lambda a: a['date']", "self.xs[0].update(date=9)"), ("load()", "lambda a: a[0]", "one[0] = 9"),
    ("load()", "lambda a: len(a.notes)", "one.notes.extend([0] * 9)"), ("rows()", "None", "self.xs[0][0] = 9"),
    ("rows()", "lambda a: a[0]", "self.xs[0].insert(0, 9)"), ("load()", "lambda a: rank[a.number]", "rank[one.number] = 9"),
    ("load()", "lambda a: self.rank[a.number]", "self.rank[one.number] = 9"),
    ("[Ordered(n) for n in range(3)]", "None", "one.date = 9"),
    ("[Ordered(n) for n in range(3)]", BY_DATE, "one.postpone()"),
]
ORDERED = [
    "class Ordered:", "    def __init__(self, date): self.date = date",
    "    def __lt__(self, other): return self.date < other.date",
]


def changes():
    for (items, key, act), is_shared in itertools.product(CHANGES, [False, True]):
        # A method that sets any `date` spoils the kept order by itself.
        is_harmless = not is_shared and "postpone" not in act
        classes = ORDERED * ("Ordered" in items) + ["    def postpone(self): self.date = 9"] * ("postpone" in act)
        start = [*classes, "rank = ranks()", f"people = {items}", "first = Desk(people, rank)"]
        others = "people" if is_shared else items
        yield [*waiting_list(key, act, is_harmless), *start, f"second = Desk({others}, rank)", EXERCISE]
        yield [
            *waiting_list(key, act, False), *waiting_list(key, "pass", False, "Board"), *start,
            f"second = Board({others}, rank)", EXERCISE,
        ]

    both = ["people = load()", "first, second = Desk(people, ranks()), Desk(people, ranks())", EXERCISE]
    for key, act in [
        (BY_DATE, "one.phone = 9"), (BY_DATE, "self.xs.append(load()[0])"), (BY_DATE, "self.date = 9"),
        ("lambda a: a.date * self.scale", "self.scale = -1"), ("lambda a: self.rank[a.number]", "self.rank[one.number] = 9"),
    ]:
        yield waiting_list(key, act, True) + both
    for wrap, key, act, passes in [
        ("Note(who=a, date=a.date)", "lambda e: e.who.date", "one.who.date = 9", False),
        ("(a, 0)", "lambda e: e[0].date", "one[0].date = 9", False),
        ("Note(who=a, date=a.date)", BY_DATE, "one.date = 9", True),
    ]:
        desks = [f"{name} = Desk([{wrap} for a in people])" for name in ("first", "second")]
        yield [*waiting_list(key, act, passes), "people = load()", *desks, EXERCISE]


def routes():
    """A function changes the key, and sorts some of the lists."""
    for change, tidying in itertools.product(["chosen().date = 9", "first.xs[0].date = 9"], [
        "first.tidy()", "first.tidy(); second.tidy()", "first.tidy(); other.tidy()", "first.tidy(); len(second.xs)",
        "first.tidy()\nif not chosen(): second.tidy()", "first.tidy(); (first if chosen() else second).tidy()",
        "first.tidy(); second.trim()", "first.act(chosen())", f"first.xs.sort(key={BY_DATE})",
    ]):
        passes = "chosen" in change and tidying == "first.tidy(); second.tidy()"
        yield [
            *waiting_list(BY_DATE, "pass", passes), "people = load()",
            "first, second, other = Desk(people), Desk(people), Desk(load())",
            "def redate():", *indented([change, *tidying.splitlines()]), "exercise('redate(), second.find()')",
        ]
    for names in ["all"], ["all", "urgent"]:
        yield [
            *waiting_list(BY_DATE, "pass", len(names) == 2), "class Office:",
            "    def __init__(self, people): self.all, self.urgent = Desk(people), Desk(people)",
            "    def redate(self, one):", "        one.date = 9", *(f"        self.{name}.tidy()" for name in names),
            "office = Office(load())", "exercise('office.redate(office.all.xs[0]), office.urgent.find()')",
        ]
        yield [
            "class Office:", "    def __init__(self, people): self.all, self.urgent = sorted(people), sorted(people)",
            "    def redate(self):", "        self.all[0][0] = 9", *(f"        self.{name}.sort()" for name in names),
            "    def find(self):", "        bisect(self.all, 2)  # passes",
            "        bisect(self.urgent, 2)" + "  # passes" * (len(names) == 2),
            "office = Office(rows())", "exercise('office.redate(), office.find()')",
        ]


judge_kinds([builds, changes, routes], **UNSEEN)
