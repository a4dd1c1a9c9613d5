#!/usr/bin/env python3
"""Tries the combinations of the ways to write one thing, and has Python itself judge the reports.

- A sort that was called needless must never move an item.
- A search or a grouping that passed must always get a list in the order that it needs.
- A line that ends in `# passes` must pass.

Give a function's name to try just its programs.
"""
import contextlib
import importlib
import itertools
import random
import re
import statistics
import sys
import types

sys.dont_write_bytecode = True
from judging import indented, judge_kinds, probes

# What the programs call without defining it.
UNSEEN = dict(
    load=lambda: [2, 3, 1], load_groups=lambda: {"north": [2, 3, 1], "south": [5, 4]},
    scramble=list.reverse, which="north", logged=lambda function: function,
    run=lambda function: function(0), run_all=lambda functions: [function(0) for function in functions],
    start=lambda target, args: target(*args), forms=types.SimpleNamespace(each=lambda function: function(0)),
    register=lambda function: None, run_through=list, begin=next, grow=lambda items: items.append(1),
)

HARMFUL = [
    "{}.append(0)", "{}.insert(0, 9)", "{}.reverse()", "{}[0] = 9", "{}[:1] = [9]", "{}.extend([0])",
    "{}.sort(reverse=True)", "scramble({})",
]
HARMLESS = ["{}.pop()", "{}.sort()", "insort({}, 2)", "len({})"]

BOX = [
    "class Box:", "    def __init__(self, held): self.held = held", "    def opened(self): return self.held",
]

# Lines that put `xs` somewhere, its name there, and ways to get it back as `found`.
DICT_WAYS = [
    "found = box['north']", "found = box[which]", "found = box.get('north')", "found = box.get(which, [])",
    "found = next(iter(box.values()))", "for found in box.values():", "for _, found in box.items():",
]
HOLDERS = [
    (["xs = load()", "box = {'north': xs}"], "box['north']", DICT_WAYS),
    (["box = load_groups()", "xs = box['north']"], "box['north']", DICT_WAYS),
    (["xs = load()", "box = [xs]"], "box[0]",
     ["found = box[-1]", "found, = box", "for found in box:", "for _, found in enumerate(box[:]):"]),
    ([*BOX, "xs = load()", "box = Box(xs)"], "box.held",
     ["found = box.held", "found = box.opened()", "found = getattr(box, 'held')"]),
]


def reached(way, lines):
    return [way, *(indented(lines) if way.endswith(":") else lines)]


def aliases():
    """A list is sorted under one name, and changed under another."""
    for setup, path, ways in HOLDERS:
        for way in ways:
            for name in ["xs", path]:
                lines = list(setup)
                for change in HARMFUL:
                    lines += [f"{name}.sort()", *reached(way, [change.format("found")]), *probes(name)]
                yield lines
            for change in HARMLESS[:2]:
                yield [*setup, "xs.sort()", *reached(way, [change.format("found")]), *probes("xs", True)]
    for change in HARMFUL:
        yield ["xs = sorted(load())", f"def change(to=xs): {change.format('to')}", "change()", *probes("xs")]
    for change in "to[which] = [2, 1]", "to.update(north=[2, 1])", "to.clear(); to.setdefault(which, [2, 1])":
        for lines in ["to = box", change], [f"def put(to): {change}", "put(box)"]:
            yield ["box = load_groups()", "box[which].sort()", *lines, *probes("box[which]")]


def in_method(title, lines, parameters="self", decorators=()):
    return ["class Clerk:", *indented([*decorators, f"def {title}({parameters}):", *indented(lines)])]


def ways_to_run(lines):
    """Definitions that hold the lines, each with a line that runs them."""
    body = indented(lines)
    yield ["def act():", *body], "act()"
    yield ["def act(*rest):", *body], "act()"
    yield ["def act(**options):", *body], "act(quietly=True)"
    yield ["@logged", "def act():", *body], "act()"
    yield ["def act(again):", "    if again: return act(False)", *body], "act(True)"
    yield ["def act(_):", *body], "list(map(act, [1]))"
    yield ["def act():", *body, "    yield"], "list(act())"
    yield ["import asyncio", "async def act():", *body], "asyncio.run(act())"
    yield in_method("act", lines), "Clerk().act()"
    yield in_method("act", lines, "", ["@staticmethod"]), "Clerk.act()"
    yield in_method("__init__", lines), "Clerk()"
    yield in_method("act", lines, decorators=["@property"]), "Clerk().act"
    yield [*in_method("act", lines), "    def go(self): self.act()"], "Clerk().go()"
    yield [*in_method("act", lines), "kept = Clerk().act"], "kept()"
    yield in_method("act", lines, "self, _", ["act = property()", "@act.setter"]), "Clerk().act = 1"


def unfollowed():
    """A list is changed by code of the script's that isn't given it."""
    holders = [(["xs = load()"], "xs"), (["xs = load()", "box = {'north': xs}"], "box[which]")]
    for setup, name in holders:
        changes = [([change.format(name)], False) for change in HARMFUL[::2 if name != "xs" else 1]]
        # An insort is only known to keep the order under a name that's known to have it.
        changes += [([change.format(name)], name == "xs" or "insort" not in change) for change in HARMLESS]
        changes.append((["if which:", f"    {name}.sort()"], True))
        changes.append(([f"{name}.sort()", "if which:", f"    {name}.append(0)"], False))
        if name == "xs":
            changes.append((["xs.append(0)", "xs.sort()"], True))
            changes.append((["xs.append(0)", "if not which:", "    xs.sort()"], False))
        for lines, passes in changes:
            for definitions, call in ways_to_run(lines):
                yield [*definitions, *setup, "xs.sort()", call, *probes("xs", passes)]
    for method, arguments in ("append", "0"), ("reverse", ""), ("insert", "0, 9"), ("sort", "reverse=True"):
        for call in f"kept({arguments})", "run(kept)":
            yield [
                f"def run(given): given({arguments})", "xs = load()", f"kept = xs.{method}", "xs.sort()", call,
                *probes("xs"),
            ]
    yield ["xs = sorted(load())", "list(map(xs.append, [0]))", *probes("xs")]
    for change in HARMFUL:
        setter = in_method("held", [change.format("given")], "self, given", ["held = property()", "@held.setter"])
        yield [*setter, "clerk = Clerk()", "xs = sorted(load())", "clerk.held = xs", *probes("xs")]


def chain_of(size, lines, link="self.step{}(given)"):
    """A class whose method `step1` comes to the lines by way of this many methods."""
    steps = [f"def step{n}(self, given): {link.format(n + 1)}" for n in range(1, size)]
    return ["class Clerk:", *indented([*steps, f"def step{size}(self, given):", *indented(lines)])]


def depths():
    """A list is changed at the end of a chain of methods, which may come after a great many others."""
    start = [*BOX, "xs = sorted([[1], [2], [3]])", "box = Box(xs[:])", "box.held.sort()"]
    changes = [
        ["xs.append([0])"], ["xs[0][0] = 9"], ["given[0] = 9"], ["global xs", "xs = xs[::-1]"],
        ["box.held.reverse()"], ["box.held = box.held[::-1]"], ["scramble(xs)"], ["len(xs)"], ["insort(xs, [2])"],
    ]
    links = ["self.step{}(given)", "Clerk().step{}(given)", "relay(self.step{}, given)"]
    for size, lines, link in itertools.product([2, 3, 4, 5, 17, 40], changes, links):
        passes = "len" in lines[0]
        yield [
            *chain_of(size, lines, link), "def relay(method, given): method(given)", *start, "Clerk().step1(xs[0])",
            *probes("xs", passes or "insort" in lines[0]), *probes("box.held", passes),
        ]

    # Harmless calls that double at each level mustn't hide a later change, or count as one.
    busy = chain_of(12, ["pass"], "self.step{0}(given); self.step{0}(given)")
    for last in "xs.append([0])", "self.near()", "kept = self.near; kept()", "list(map(self.near, [0]))", "pass":
        nightly = ["def near(self, *_): xs.append([0])", f"def nightly(self): self.step1(0); {last}"]
        yield [*busy, *indented(nightly), *start, "Clerk().nightly()", *probes("xs", last == "pass")]

    # The list gets its other name deep down too, before it has any order.
    for size in 1, 2, 5:
        keeper = [*chain_of(size, ["self.kept = given"]), "    def add(self): self.kept.append(0)"]
        yield [*keeper, "xs = load()", "clerk = Clerk()", "clerk.step1(xs)", "xs.sort()", "clerk.add()", *probes("xs")]


def callbacks_of(line):
    """Definitions, each with an expression for something that runs the line when it's given one value."""
    yield [f"def act(_): {line}"], "act"
    yield [], f"lambda _: {line}"
    yield ["@logged", f"def act(*_): {line}"], "act"
    yield [f"def inner(): {line}", "def act(_): inner()"], "act"
    yield [f"def act(_): {line}", "chosen = act if which else abs"], "chosen"
    yield ["if which:", f"    def act(_): {line}", "else:", "    act = abs"], "act"
    yield [f"def maker(xs): return lambda _: {line}", "made = maker(xs)"], "made"
    yield [f"def act(xs, _): {line}", "bound = functools.partial(act, xs)"], "bound"
    yield [f"def act(_): {line}", "table = {'north': act}"], "table[which]"
    yield in_method("act", [line], "self, _"), "Clerk().act"
    yield [*in_method("act", [line], "self, _"), "kept = [Clerk().act]"], "kept[0]"


HANDOVERS = [
    "run({})", "run(function={})", "run_all([abs, {}])", "start(target={}, args=(0,))", "forms.each({})",
    "sorted([0], key={})", "max([0], key={})", "list(filter({}, [0]))", "list(map({}, [0]))",
    "heapq.nsmallest(1, [0], key={})", "({})(0)", "relay({})", "Desk().relay({})", "Desk({}).fire()",
]
RELAYS = [
    "import functools, heapq", "def relay(given): run(given)", "class Desk:",
    "    def __init__(self, hook=None): self.hook = hook", "    def relay(self, given): run(given)",
    "    def fire(self): self.hook(0)",
]


def callbacks():
    """A function, a lambda or a bound method is handed to code that calls it."""
    for line, passes in ("xs.append(0)", False), ("len(xs)", True), ("insort(xs, 2)", True):
        methods = [([], f"xs.{'count' if passes else 'append'}")]
        for definitions, callback in [*callbacks_of(line), *methods]:
            lines = [*RELAYS, "xs = load()", *definitions]
            is_sure = passes and not (callback == "bound" and "insort" in line)  # Its `xs` may be any argument.
            for handover in HANDOVERS:
                lines += ["xs.sort()", handover.format(callback), *probes("xs", is_sure)]
            yield lines

    # It's called only there, and may not be called at all.
    for definitions, callback in callbacks_of("xs.sort(reverse=True)"):
        start = [*RELAYS, "xs = load()", *definitions]
        yield [*start, f"register({callback})", "xs.sort()", "run(abs)", *probes("xs", True)]
        yield [*start, f"register({callback})", "bisect(xs, 2, key=lambda n: -n)"]
    for handover in "start(tidy, [rows[0]])", "max(rows[:1], key=tidy)", "list(filter(tidy, rows[:1]))":
        yield [ROWS, "def tidy(row): row[0] = 9", handover, *probes("rows")]
    heir = ["class Base(list):", "    def tidy(self): self[0] = 9", "    def add(self, n): self.append(n)"]
    heir.append("class Heir(Base): pass")
    yield [*heir, "rows = sorted([Heir([1]), Heir([2])])", "list(map(Heir.tidy, rows[:1]))", *probes("rows")]
    yield [*heir, "xs = Base(load())", "xs.sort()", "run(xs.add)", *probes("xs")]
    yield ["xs = sorted(load())", "start(lambda queue: queue.append(0), (xs,))", *probes("xs")]

    # A key that remembers its answers still gives the same ones.
    score = ["known = {}", "def score(n):", "    known[n] = -n", "    return known[n]"]
    yield [*score, "xs = sorted(load(), key=score)", "max(xs, key=score)", *["bisect(xs, 2, key=score)  # passes"] * 2]


def generators_of(line):
    """Definitions, each with an expression for a generator that runs the line as it's read."""
    steps = ["for _ in range(2):", f"    {line}", "    yield 1"]
    yield ["def steps():", *indented(steps)], "steps()"
    yield ["def steps(xs):", *indented(steps)], "steps(xs)"
    yield ["def steps(*lists):", "    xs = lists[0]", *indented(steps)], "steps(xs)"
    yield ["@logged", "def steps(xs):", *indented(steps)], "steps(xs)"
    yield ["def steps(xs):", *indented(steps), "def outer(inner): yield from inner"], "outer(outer(steps(xs)))"
    yield ["def steps(xs):", *indented(steps), "def maker(): return steps(xs)"], "maker()"
    yield [*in_method("steps", steps), "    def maker(self): return self.steps()"], "Clerk().maker()"
    yield [], f"({line} for _ in range(2))"
    yield ["def steps(xs):", *indented(steps)], "(n for n in steps(xs))"
    for wrapper in "enumerate({})", "zip(load(), {})", "map(abs, {})", "filter(None, {})", "itertools.chain([], {})":
        yield ["def steps(xs):", *indented(steps)], wrapper.format("steps(xs)")


READINGS = [
    ["list(made)"], ["next(made)"], ["for _ in made: pass"], ["for _, _ in zip(load(), made): pass"],
    ["[0 for _ in made]"], ["_, _ = made"], ["[*made]"], ["7 in made"], ["made.__next__()"], ["run_through(made)"],
    ["[].extend(made)"], ["any(made)"], ["Reader().read(made)"], ["Reader().read_kept()"], ["list(kept[0])"],
    ["list(itertools.islice(made, 1))"],
]
READER = [
    "import asyncio, contextlib, itertools", "class Reader:", "    def read(self, given): next(given)",
    "    def read_kept(self): next(kept[0])",
]


def late_changes():
    """A list is sorted between the line that makes a generator or a coroutine and the one that runs it."""
    for line, passes in ("xs.append(0)", False), ("len(xs)", True):
        for definitions, maker in generators_of(line):
            lines = [*READER, "xs = load()", *definitions]
            for reading in READINGS:
                lines += [f"made = {maker}", "kept = [made]", "xs.sort()", *probes("xs", True), *reading]
                lines += probes("xs", passes)
            yield lines
        for maker, runner in [
            ("act(xs)", "await made"), ("asyncio.create_task(act(xs))", "await made"),
            ("[act(xs)]", "await asyncio.gather(*made)"), ("asyncio.gather(act(xs))", "await made"),
            ("steps(xs)", "async for _ in made: pass"), ("steps(xs)", "await anext(made)"),
        ]:
            body = ["xs = load()", f"made = {maker}", "xs.sort()", runner, *probes("xs", passes)]
            definitions = [f"async def act(xs): {line}", f"async def steps(xs): yield {line}"]
            yield [*READER, *definitions, "async def main():", *indented(body), "asyncio.run(main())"]
        manager = ["@contextlib.contextmanager", "def opened(xs):", "    yield", f"    {line}"]
        yield [*READER, *manager, "xs = load()", "with opened(xs): xs.sort()", *probes("xs", passes)]

    # It may be left halfway, so a sort at its end makes up for nothing. What it gave is only a list.
    start = ["def steps():", "    xs.append(0)", "    yield", "    xs.sort()", "xs = load()", "made = steps()"]
    yield [*start, "xs.sort()", "next(made)", *probes("xs")]
    yield [*start, "sent = list(enumerate(made))", "xs.sort()", "run_through(sent)", *probes("xs", True)]
    yield [ROWS, "def steps(row):", "    yield", "    row[0] = -row[0]", "made = steps(rows[0])", "rows.sort()",
           "made = steps(rows[2])", "rows.sort()", "list(made)", *probes("rows")]


# Bodies of a property, and whether each gives the same list every time.
GETTERS = [
    (["return self.rows"], True), (["return self.rows or []"], True), (["return self.kept()"], True),
    (["if self.cache is None: self.cache = list(self.rows)", "return self.cache"], True),
    (["if self.cache: return self.cache", "self.cache = made = self.rows[:]", "return made"], True),
    (["self.cache = self.cache or list(self.rows)", "return self.cache"], True),
    (["if not self.cache: self.cache = list(self.rows)", "self.cache.sort()", "return self.cache"], True),
    (["return list(self.rows)"], False), (["return self.rows[:]"], False), (["return self.rows.copy()"], False),
    (["return [n for n in self.rows]"], False), (["return self.rows + []"], False), (["return [*self.rows]"], False),
    (["return sorted(self.rows, reverse=True)"], False), (["return self.copied()"], False),
    (["return twin(self.rows)"], False), (["return self.other"], False), (["return [2, 3, 1]"], False),
    (["return self.rows[:] if which else self.rows"], False),
    (["made = self.rows[:]", "logged(made)", "return made"], False),
    (["self.cache = list(self.rows)", "return self.cache"], False),
]


def properties():
    """One reading of a property is sorted, and the next is searched."""
    start = [
        "import functools", "def twin(items): return items[:]",
        "class Plain:", "    def __init__(self): self.held = load()",
        "class Clerk:", "    def __init__(self): self.rows, self.cache = load(), None",
        "    def kept(self): return self.rows", "    def copied(self): return twin(self.rows)",
        "    @property", "    def other(self): return list(self.rows)",
    ]
    for body, is_kept in GETTERS:
        getter = ["def held(self):", *indented(body)]
        for lines, passes in [
            (["@property", *getter], is_kept), (["@functools.cached_property", *getter], True),
            (["def get(self):", *indented(body), "held = property(get)"], is_kept),
        ]:
            def uses(name, passes=passes):
                return [f"{name}.held.sort()", *probes(f"{name}.held", passes)]

            yield [
                *start, *indented([*lines, "def use(self):", *indented(uses("self"))]),
                "clerk, plain = Clerk(), Plain()", *uses("clerk"), *uses("plain", True), "Clerk().use()",
                "unknown = logged(Clerk())", *uses("unknown"),
                "mine = clerk.held", "mine.sort()", *probes("mine", True), "clerk.held.reverse()", *probes("mine"),
            ]
    holders = [("{{'north': {}}}", "clerk.held['north']"), ("Box({})", "clerk.held.held")]
    for (holder, path), held in itertools.product(holders, ["self.rows[:]", "self.rows"]):
        lines = [*BOX, *start, "    @property", f"    def held(self): return {holder.format(held)}", "clerk = Clerk()"]
        passes = held == "self.rows" and "Box" not in holder  # A class may change a list that it's given.
        yield [*lines, f"{path}.sort()", *probes(path, passes)]
    yield [
        *start, "clerk = Clerk()", "up, down = clerk.other, clerk.other", "up.sort()", "down.sort(reverse=True)",
        *probes("up", True), "clerk.rows.sort()", "assert clerk.other == sorted(clerk.other)",
        *probes("clerk.other", True),
    ]


def subscripts():
    """An entry is sorted, and then what its subscript is worked out from changes."""
    changes = ["{}.append(1)", "{}.extend([1])", "{}.pop()", "{}[:] = []", "{}.clear()", "grow({})", "len({})"]
    for change, (name, index) in itertools.product(changes, [("seen", "len(seen)"), ("box.held", "len(box.held) % 3")]):
        line, entry = change.format(name), f"groups[{index}]"
        ways = [([], line), ([f"same = {name}"], change.format("same")), *ways_to_run([line])]
        for definitions, call in ways:
            yield [
                *BOX, "groups, seen, box = [load(), load(), load()], [0], Box([0])", *definitions, f"{entry}.sort()",
                call, *probes(entry, "len" in change),
            ]
    yield [*BOX, "box = Box([])", "groups = {box: load()}", "groups[box].sort()", "box.held.append(logged(box))",
           "box.seen = True", *probes("groups[box]", True)]


# Lines that define `find`, and how it's then called to search `xs` by `down`. `@` is the function.
OTHER_NAMES = [
    (["find = partial(@, key=down)"], "find(xs, 2)"), (["find = partial(@, xs)"], "find(2, key=down)"),
    (["find = partial(@, xs, 2, key=None)"], "find(key=down)"), ([], "partial(@, key=down)(xs, 2)"),
    (["find = partial(partial(@, xs), key=lambda n: -n)"], "find(2)"),
    (["def finder(items, key): return partial(@, items, key=key)", "find = finder(xs, down)", "finder([], None)"],
     "find(2)"),
    (["ys = xs", "find = partial(@, ys, key=down)", "ys = []"], "find(2)"),
    (["find = @ if which else bisect"], "find(xs, 2, key=down)"), ([], "(bisect if not which else @)(xs, 2, key=down)"),
    (["if which: find = @", "else: find = bisect"], "find(xs, 2, key=down)"),
    (["find = None", "if which: find = @"], "find(xs, 2, key=down)"),
    (["find = partial(@, key=None)", "find = partial(find, key=down)"], "find(xs, 2)"),
    (["find = @", "for _ in load(): find = partial(find, key=down)"], "find(xs, 2, key=down)"),
    (["find = partial(@ if which else bisect, key=down)"], "find(xs, 2)"),
]


def other_names():
    """A search is called by another name, from the top level, a function, a method or another script."""
    start = ["from functools import partial", "down = lambda n: -n", "xs = load()"]
    for (definitions, call), function in itertools.product(OTHER_NAMES, ["bisect", "insort"]):
        definitions, call = [line.replace("@", function) for line in definitions], call.replace("@", function)
        lines = ["xs.sort(key=down)", call + "  # passes", "xs.sort()", call, *probes("xs", function == "bisect")]
        yield [*start, *definitions, *lines]
        yield [*start, *definitions, "def act():", *indented(lines), "act()"]
        if definitions[1:] == ["find = partial(find, key=down)"]:
            # Code that doesn't see it assigned has to suit both keys.
            lines = [line.removesuffix("  # passes") for line in lines]
        if "finder" not in str(definitions) and "ys" not in str(definitions):
            yield [*start, *definitions, *in_method("act", lines), "Clerk().act()"]
            yield {"main.py": ["from tools import partial, down, xs" + ", find" * bool(definitions), *lines],
                   "tools.py": start + definitions}

    # The list has to suit every choice, and a key is the one that was bound.
    for first, second in itertools.permutations(["None", "down"]):
        chosen = f"find = partial(bisect, key={first}) if which else partial(bisect, key={second})"
        yield [*start, chosen, "xs.sort()", "find(xs, 2)", "xs.reverse()", "find(xs, 2)"]
    yield [*start, "by = logged(down)", "find = partial(bisect, key=by)", "xs.sort(key=by)", "find(xs, 2)  # passes",
           "by = logged(abs)", "xs.sort(key=by)", "find(xs, 2)"]
    yield [*start, "find = scramble if which else bisect", "xs.sort()", "find(xs)", *probes("xs")]
    for maker in "partial(groupby, key=lambda n: n % 2)", "groupby if which else zip":
        lines = ["xs = load() * 2", "made = maker(xs)", "list(made)", "xs = [1, 1, 2]", "made = maker(xs)"]
        yield [*start, f"maker = {maker}", *lines, "xs.append(1)", "list(made)"]
    yield [*start, "maker = partial(groupby, key=None)", "xs.sort()", "for _, group in maker(xs):  # passes",
           "    bisect(list(group), 2)  # passes"]

    # One that isn't checked still changes its list.
    for definitions, call in [
        ([], "run(add)"), (["table = {'north': add}"], "table[which](0)"), ([*BOX, "box = Box(add)"], "box.held(0)"),
        (in_method("act", ["add(0)"]), "Clerk().act()"),
    ]:
        yield [*start, "add = partial(insort, xs, key=down)", *definitions, "xs.sort()", call, *probes("xs")]


def imports():
    """One script has a list, a number and a table. Another uses them, and either may change them."""
    changes = [
        "{xs}.append(0)", "{xs}.reverse()", "{xs} = [3, 1, 2]", "{xs} = {xs}[::-1]", "{pivot} = 9",
        "{ranks}[1] = 9", "{ranks} = {{1: 3, 2: 2, 3: 1}}",
    ]
    keys = ["None", "lambda n: abs(n - {pivot})", "lambda n: {ranks}[n % 4 or 3]"]
    spellings = {
        "own": dict(xs="xs", pivot="pivot", ranks="ranks"),
        "dotted": dict(xs="store.xs", pivot="store.pivot", ranks="store.ranks"),
        "renamed": dict(xs="ys", pivot="middle", ranks="places"),
    }
    start = ["import store", "from store import xs as ys, pivot as middle, ranks as places"]
    for change, key, user, changer, in_function in itertools.product(changes, keys, spellings, spellings, [0, 1]):
        if user == changer or (key != "None" and change.startswith("{xs}")):
            continue
        store = ["xs, pivot, ranks = [2, 3, 1], 0, {1: 1, 2: 2, 3: 3}"]

        def run_by(spelling, title, lines):
            lines = [line.format(**spellings[spelling]) for line in lines]
            if spelling != "own":
                return lines
            store.extend([f"def {title}():", "    global xs, pivot, ranks", *indented(lines)])
            return [f"store.{title}()"]

        lines = [
            *run_by(user, "tidy", [f"{{xs}}.sort(key={key})"]), *run_by(changer, "change", [change]),
            *run_by(user, "probe", [f"bisect({{xs}}, 2, key={key})", f"sorted({{xs}}, key={key})"]),
        ]
        if in_function:
            lines = ["def main(*rest):", "    global ys, middle, places", *indented(lines), "main()"]
        yield {"main.py": start + lines, "store.py": store}


def tables():
    """A table of constants is searched by one function, and changed by another or by the top level."""
    ways = [[], ["found = BANDS"], ["for found in [BANDS]:"]]
    changes = [(change, False) for change in HARMFUL if "scramble" not in change]
    changes += [("{}.sort()", True), ("len({})", True)]
    for (change, passes), way, is_imported in itertools.product(changes, ways, [False, True]):
        lines = reached(way[0], [change.format("found")]) if way else [change.format("BANDS")]
        search = ["def search(*rest):", *indented(probes("BANDS", passes))]
        table = ["BANDS = [1, 2, 3]"]
        for body in (
            [*search, "def change(*rest):", *indented(lines), "change()", "search()"],
            [*search, *lines, "search()"],
            ["def search(*rest):", *indented(lines + probes("BANDS", passes)), "search()"],
        ):
            if is_imported:
                yield {"main.py": ["from config import BANDS", *body], "config.py": table}
            else:
                yield table + body


def ordered_classes():
    """Items have a field that's named like a date's piece, and are ordered by their fields in turn."""
    for piece, fields in itertools.product([".year", ".date()"], [["name", "year"], ["year", "name"]]):
        names, pairs = ", ".join(fields), [f"    {field}: int" for field in fields]
        method = "    def date(self): return self.year"
        start = f"    def __init__(self, {names}): self.name, self.year = name, year"
        compare = f"    def __lt__(self, other): return self.{fields[0]} < other.{fields[0]}"
        made = [
            f"collections.namedtuple('Item', {names!r})", f"collections.namedtuple('Item', field_names={fields})",
            f"typing.NamedTuple('Item', [({fields[0]!r}, int), ({fields[1]!r}, int)])",
            f"dataclasses.make_dataclass('Item', {fields}, order=True)",
        ]
        for definition in [
            *([f"Item = {call}"] for call in made if piece == ".year"),
            *([f"class Item({call}):", method] for call in made),
            ["class Item(typing.NamedTuple):", *pairs, method],
            ["@dataclasses.dataclass(order=True)", "class Item:", *pairs, method],
            ["class Item:", start, compare, method],
            ["class Base:", compare, "class Item(Base):", start, method],
            ["class Base:", start, method, "class Item(Base):", compare],
        ]:
            yield [
                "import collections, dataclasses, typing", *definition,
                "xs = sorted([Item(1, 2), Item(2, 1), Item(3, 2)])",
                f"bisect(xs, 2, key=lambda a: a{piece})", f"list(groupby(xs, lambda a: a{piece}))",
            ]


def late_groupings():
    """A list is changed between the line that makes a grouping and the one that reads it."""
    changes = [("xs.append(1)", False), ("xs.sort(key=lambda n: n % 2)", False), ("xs[0] = 3", False)]
    changes += [("xs.pop()", True), ("xs.reverse()", True), ("xs = [1, 2, 1]", True)]
    makers = [
        ["groups = groupby(xs){}"], ["def grouped(items):", "    return groupby(items){}", "groups = grouped(xs)"],
    ]
    readers = [["for label, group in groups: pass"], ["list(groups)"], ["same = groups", "[0 for _ in same]"]]
    for (change, passes), maker, reader in itertools.product(changes, makers, readers):
        lines = [line.format("  # passes" * passes) for line in maker]
        yield ["xs = sorted(load() + [3, 1, 2])", *lines, change, *reader]


def short_lists():
    """A loop over a list of one item or more appends values, and changes what they're worked out from."""
    steps = ["out.append(row[0] * scale)", "row[0] -= 1", "scale = -scale"]
    for source, size in itertools.product(["[[2]]", "[[2], [3]]"], [1, 2, 3]):
        start = ["scale = 1", f"rows = sorted({source}, key=lambda row: row[0] * scale)"]
        start += ["out = []", "for row in rows:"]
        for body in map(list, itertools.product(steps, repeat=size)):
            passes = source == "[[2]]" and body.count(steps[0]) == 1
            yield [*start, *indented(body), *probes("out", passes)]
            yield [*start, "    for _ in load():", *indented(indented(body)), *probes("out")]
    for maker in "list", "tuple", "sorted", "reversed", "iter":
        yield probes(f"list({maker}(*[load()]))")


# Keys of a row of three numbers, `@`. Many differ from a neighbor in only one thing. `%` is a name.
KEYS = [
    "f'{@[0]}'", "f'{@[0]:02}'", "f'{@[0]}{@[1]}'", "f'{@[0]:{@[1]}}'",
    "f'{chr(@[0] + 92)!r}'", "f'{chr(@[0] + 92)!a}'",
    "@[0] in [1, 2]", "@[0] in [1, 10]", "@[0] in {1, 10}", "{1: 2, 2: 1, 10: 0}[@[0]]", "{2: 1, 1: 0, 10: 2}[@[0]]",
    "{**{1: 2, 2: 1}, 10: 0}[@[0]]", "[10, 1, 2].index(@[0])", "round(@[0], ndigits=-1)", "round(@[0], ndigits=0)",
    "max(@, default=0)", "max(@, key=lambda %: -%)", "max(@, key=lambda %: %)", "max(*@[1:])", "max([*@[:2], 0])",
    "sum(% for % in @)", "sum(% for % in @ if % > 1)", "sum({% for % in @})", "sum([% for % in @])",
    "sum(% * %2 for % in @ for %2 in @[1:])", "sum(% * % for % in @ for %2 in @[1:])",
    "sum(%2 for %, %2 in [@[:2]])", "sum(% for %, %2 in [@[:2]])", "len({%: 0 for % in @})",
    "(*@[:@[1]], @[2])", "(*@[:@[1]],)", "[@[:@[1]], @[2]]",
]


def keys():
    """A list is sorted by one key, and searched by the same one in other words, and then by all the others."""
    def written(key, item, name):
        return f"lambda {item}: " + key.replace("@", item).replace("%", name)

    start = ["import itertools", "xs = [list(row) for row in itertools.product([10, 1, 2], repeat=3)]"]
    for key in KEYS:
        lines = [*start, f"xs.sort(key={written(key, 'a', 'n')})"]
        lines.append(f"bisect(xs, 2, key={written(key, 'b', 'm')})  # passes")
        for other in KEYS:
            lines += [f"bisect(xs, 2, key={written(other, 'a', 'n')})", f"sorted(xs, key={written(other, 'a', 'n')})"]
        lines += ["xs[-1][:] = [1, 1, 1]", "xs[0][:] = [10, 2, 10]"]
        yield [*lines, f"bisect(xs, 2, key={written(key, 'a', 'n')})"]
        pair = written(f"(@[2], {key})", "a", "n")
        yield [*start, f"xs.sort(key={pair})", "bisect(xs, 2, key=lambda a: a[2])  # passes"]


FILTERS = [
    ["out = [n for n, flag in zip(xs, [1, 0, 1, 1] * 3) if flag]"], ["out = [n for _, n in zip(load() * 3, xs)]"],
    ["out = [n for _, n, _ in zip(range(9), xs, load() * 3, strict=False)]"], ["out = list(dict.fromkeys(xs))"],
    ["first, *out = xs"], ["*out, last = xs"], ["[first, *out, last] = xs"],
    ["out = []", "for n in xs:", "    if n != 2: out += [n]"], ["out = []", "for n in xs: out.extend((n,))"],
]
NOT_FILTERS = [
    ["out = [n for n, _ in zip(load(), xs)]"], ["out = [m - 2 * n for n, m in zip(xs, xs)]"],
    ["out = []", "for n in xs: out += [n, 0]"], ["out = []", "for n in xs: out += [*range(n)]"],
    ["out = [0]", "for n in xs: out *= len([n])", "out += [-1]"],
    ["seen = dict.fromkeys(xs)", "seen[0] = 1", "out = list(seen)"],
    ["out = []", "for n, _ in zip(xs, range(9)):", "    out += [n]", "    xs.reverse()"],
]


def filters():
    """Some of a list's items are taken, by one way and then by another."""
    for first, second in itertools.product(FILTERS, [[], *FILTERS, *NOT_FILTERS]):
        lines = ["xs = sorted(load() * 3 + [4, 5])", *first, "xs = out", *second]
        yield [*lines, *probes("out", second not in NOT_FILTERS)]


BY_INDEX = [
    ["out = [xs[i] for i in @ if xs[i] != 2]"], ["out = list(xs[i] for i in @)"],
    ["out = []", "for i in @:", "    if xs[i] != 2: out.append(xs[i])"],
    ["out = []", "for i in @:", "    n = xs[i]", "    if n != 2: out.append(n)"],
    ["places = @", "flags = [1] * 9", "out = [n for i in places if flags[i] and (n := xs[i])]"],
    ["picked = [i for i in @ if i != 2]", "out = [xs[i] for i in picked]"],
]
UP, DOWN = "bisect(out, 2)", "bisect(out, 2, key=lambda n: -n)"


def indexes():
    """Items are taken by each sort of range. Those that go one way through the list have to pass."""
    start = ["xs = sorted(load() + [4, 5, 6])", "size, two = len(xs), len(load()) - 1"]
    bounds = ["0", "1", "4", "-1", "-3", "-two", "size - 1"]
    ranges = [f"range({a}, {b}, {step})" for a, b, step in itertools.product(bounds, bounds, [1, 2, -1, -2])]
    for shape in "{}", "reversed({})":
        lines = list(start)
        for written in map(shape.format, ranges):
            places = list(eval(written, dict(size=6, two=2)))
            is_plain = len(places) > 1 and min(places) >= 0 and "two" not in written and "-3" not in written
            wanted = is_plain and (UP if places[0] < places[1] else DOWN)
            lines.append(f"out = [xs[i] for i in {written}]")
            lines += [search + "  # passes" * (search == wanted) for search in (UP, DOWN)] + ["sorted(out)"]
        yield lines

    sources = {
        "range(len(xs))": UP, "range(two, size)": UP, "range(-3, 0)": UP, "range(0, len(xs), two)": UP,
        "range(size)[::-1]": DOWN, "range(size - 1, -1, -1)": DOWN, "list(reversed(range(size)))": DOWN,
        "range(-1, -4, -1)": DOWN, "load()": None, "[-1, 0, 1]": None, "range(4, 0, -two)": None,
        "range(*[4, 0, -1])": None, "[i - 2 for i in range(4)]": None, "sorted([0, 1, -1])": None,
    }
    for lines, (source, wanted) in itertools.product(BY_INDEX, sources.items()):
        searches = [search + "  # passes" * (search == wanted) for search in (UP, DOWN)]
        yield [*start, *(line.replace("@", source) for line in lines), *searches, "sorted(out)"]

    # The loop changes the list, the name or the index.
    for change in "xs.reverse()", "xs = xs[::-1]", "i = 5 - i", "xs[i] = -i", "xs, ys = ys, xs", "len(xs)":
        for body in [change, "out.append(xs[i])"], ["out.append(xs[i])", change]:
            loop = ["out = []", "for i in range(size):", *indented(body), *probes("out", "len" in change)]
            yield [*start, "ys = [0] * 6", "ys.sort()", "for _ in range(2):", *indented(loop)]
    yield [*start, "out = [xs[i] for i, flag in enumerate([1, 0, 1]) if flag]", *probes("out", True)]
    yield ["xs = load()", "out = [xs[i] for i in sorted(range(3), key=lambda i: xs[i])]", *probes("out", True)]
    yield [*start, "out = [xs[i] for i, _ in enumerate(load(), -1)]", *probes("out")]
    yield [*start, "out = [xs[i] + 1 for i in range(size)]", "out = [(i, -xs[i]) for i in range(size)]",
           "bisect(out, 2, key=lambda pair: pair[0])  # passes"]


# Bodies of generators, and whether each keeps the order of `items`.
YIELDING = [
    (["for n in items:", "    if n != 2: yield n"], True), (["yield from items"], True),
    (["yield from filter(None, items)"], True), (["for n in items[1:]: yield n"], True),
    (["for i in range(len(items)):", "    if items[i] != 2: yield items[i]"], True),
    (["seen = set()", "for n in items:", "    if n in seen: continue", "    seen.add(n)", "    yield n"], True),
    (["for n in items:", "    if n > 8: return", "    if logged(n): yield n"], True),
    (["if not which: return", "for n in items:", "    try: yield n", "    finally: pass"], True),
    (["for n in kept(items): yield n"], True),
    (["yield from items", "yield 0"], False), (["for n in items: yield n", "for n in items: yield n"], False),
    (["for n in items: yield -n"], False), (["for n in reversed(items): yield n"], False),
    (["for _ in range(2): yield from items"], False), (["scramble(items)", "yield from items"], False),
    (["for n in items:", "    yield n", "    items.reverse()"], False),
]


def yielding():
    """A generator gives some of a list's items, and the list may change before it's read or as it is."""
    for body, keeps in YIELDING:
        lines = indented(body)
        helper = ["def kept(given): yield from given"]
        in_class = ["class Clerk:", "    def __init__(self): self.items = load() * 2", "    def some(self):"]
        for definitions, name, call in [
            (["def some(items):", *lines], "xs", "some(xs)"), (["def some():", *lines], "items", "some()"),
            (["def some(items):", *lines], "xs", "kept(some(items=xs))"),
            ([*in_class, "        items = self.items", *indented(lines), "clerk = Clerk()"],
             "clerk.items", "clerk.some()"),
            ([], "xs", "(n for n in xs if n != 2)"),
        ]:
            start = [*helper, *definitions, f"{name} = load() * 2"]
            passes, sort, turn = keeps or not definitions, f"{name}.sort()", f"{name}.reverse()"
            yield [
                *start, sort, f"out = list({call})", *probes("out", passes), *probes(name, passes),
                sort, "out = []", f"for n in {call}: out.append(n)", *probes("out", passes),
                sort, f"list(groupby({call}))" + "  # passes" * passes,
                turn, f"made = {call}", sort, "out = list(made)", *probes("out", passes),
                sort, f"made = {call}", turn, "out = list(made)", *probes("out"), DOWN + "  # passes" * passes,
                sort, f"made = {call}", f"{name}.append(0)", "out = list(made)", *probes("out"),
                sort, f"made = iter({call})", f"{name} = [3, 1, 2, 0]", "out = list(made)", *probes("out"),
                sort, "out = []", f"for n in {call}:", "    out.append(n)", f"    {turn}", *probes("out"),
                turn, f"made = {call}", "next(made)", sort, "out = list(made)", *probes("out"),
                f"{name}[:] = load() * 2", f"made = {call}", "begin(made)", sort, "out = list(made)", *probes("out"),
                "class Desk:", f"    def turn(self): {turn}",
                sort, "out = []", f"for n in {call}:", "    out.append(n)", "    Desk().turn()", *probes("out"),
            ]


def readers():
    """A list is given to each function of a few modules. One that leaves it alone has to be known to."""
    for module in itertools, statistics:
        for name in dir(module):
            for arguments in "xs", "xs, 2", "xs, xs", "abs, xs":
                call, xs = f"{module.__name__}.{name}({arguments})", [1, 2, 3]
                with contextlib.suppress(TypeError, ValueError, AttributeError):
                    if name.islower() and name[0] != "_" and eval(call) is not None and xs == [1, 2, 3]:
                        yield ["import itertools, statistics", "xs = sorted(load())", call, *probes("xs", True)]
    yield ["import heapq", "xs = sorted(load())", "heapq.heappop(xs); heapq.heappush(xs, 0)", *probes("xs")]


ROWS = "rows = sorted([[1, 3], [2, 2], [3, 1]])"
HELPERS = "builtins collections copy functools heapq itertools operator random statistics".split()
OPERANDS = [
    "rows", "rows, 2", "rows, rows", "2, rows", "None, rows", "len, rows", "rows, len", "[rows]", "[rows], []",
    "*rows", "rows[0], 2", "rows, repeat=2", "iterable=rows, r=2", "[], [0], fillvalue=rows[0]",
    "[], initial=rows[0]", "[], default=rows[0]", "lambda a, b: b, rows", "rows, lambda a, b: b",
    "lambda a, b: b, zip(rows, rows)",
]
OTHER_CALLS = [
    "itertools.chain.from_iterable([rows])", "itertools.chain.from_iterable(itertools.pairwise(rows))",
    "itertools.chain(*[rows, rows])", "zip(*[iter(rows)] * 2)", "zip(*enumerate(rows))", "zip([], *[rows])",
    "operator.itemgetter(0)(rows)", "operator.itemgetter(0, 1)(rows)", "map(operator.itemgetter(1), enumerate(rows))",
    "map(list, itertools.pairwise(rows))", "map(next, itertools.tee(rows))", "map(max, rows, rows)",
    "dict(enumerate(rows)).values()", "dict(zip('abc', rows)).items()", "dict.fromkeys('a', rows[0]).values()",
    "dict(enumerate(rows)).popitem()", "[list(group) for _, group in list(itertools.tee(groupby(rows)))[0]]",
    "[row for _, row in zip(*[range(3), rows])]", "[row for _, row in itertools.product(rows, repeat=2)]",
]


def depth_of_a_row(call):
    """How many loops it takes to get from the call's result to one of the rows, if Python gives any."""
    names = {name: importlib.import_module(name) for name in HELPERS} | {"groupby": itertools.groupby}
    exec(ROWS, names)
    before = [(row, row[:]) for row in names["rows"]]

    def search(thing, depth):
        if any(thing is row for row, _ in before):
            yield depth
        elif depth < 3 and hasattr(thing, "__iter__") and not isinstance(thing, (str, type)):
            for part in itertools.islice(thing, 9):
                yield from search(part, depth + 1)

    with contextlib.suppress(TypeError, ValueError, AttributeError, LookupError, StopIteration):
        depth = min(search(eval(call, names), 0))
        return depth if before == [(row, row) for row in names["rows"]] else None


def helpers():
    """A row is changed, or only read, after each of Python's helpers that can hand it over."""
    calls = list(OTHER_CALLS)
    for module in HELPERS:
        for name, function in vars(importlib.import_module(module)).items():
            is_safe = name not in "print input help open exit quit breakpoint copyright credits license".split()
            is_own = getattr(function, "__module__", None) in (module, "_" + module, None)
            if callable(function) and name[0] != "_" and is_safe and is_own:
                calls += [f"{module}.{name}({operands})" for operands in OPERANDS]
    for call in calls:
        if (depth := depth_of_a_row(call)) is None:
            continue
        lines = [f"import {', '.join(HELPERS)}", ROWS]
        for use in "len(row)", "row[0] = 9 if row[1] > 1 else 0":
            names, body = ["row", "inner", "outer", "top"], ["if row in rows: " + use]
            is_endless = call.startswith(("itertools.cycle", "itertools.repeat"))
            for part, whole in itertools.pairwise(names[:depth + 1]):
                loop = [f"for {part} in {whole}:", *indented(body + ["break"] * is_endless)]
                body = [f"if hasattr({whole}, '__iter__'):", *indented(loop)]

            # Code that isn't known may reorder the list, and that mustn't be all that gets it reported.
            again = [] if call.startswith("itertools") else ["rows.sort()"]
            lines += [f"{names[depth]} = {call}", *again, *body, *probes("rows", use == "len(row)")]
        yield lines
    for parameters, row in ("*rest", "rest[0]"), ("_, second, *rest", "second"), ("_, *rest, **named", "rest[0]"):
        yield [ROWS, f"def tidy({parameters}): {row}[0] = 9", "tidy(*rows)", *probes("rows")]
    yield [ROWS, "def tidy(**named): named['row'][0] = 9", "tidy(row=rows[0])", *probes("rows")]
    yield [ROWS, "for twin in map(list, rows): twin[0] = 9", *probes("rows", True)]


# A subject, and a pattern that captures one of the rows, or the list of them as `found`.
PATTERNS = [
    ("rows[0]", "row"), ("rows[0]", "[_, _] as row"), ("rows[0]", "list(row)"), ("rows", "[row, *_]"),
    ("rows", "[*_, row, _]"), ("rows", "[row] | [_, row, _]"), ("rows", "[[1, _] as row, *_] if row"),
    ("(0, rows)", "(0, [row, *_])"), ("{'north': rows[0]}", "{'north': row}"), ("Box(rows[0])", "Box(held=row)"),
    ("Box(rows[0])", "Box(row)"), ("Pair(0, rows[0])", "Pair(_, row)"), ("[Box(rows)]", "[Box([row, *_])]"),
    ("rows", "found"), ("rows", "list() as found"), ("[rows]", "[found]"), ("{'north': rows}", "{'north': found}"),
    ("Box(rows)", "Box(found)"),
]


def patterns():
    """A `match` captures a row or the list, which is then changed or only read."""
    start = [*BOX, "    __match_args__ = 'held',", "import collections", "Pair = collections.namedtuple('Pair', 'a b')"]
    cases = [(subject, pattern, []) for subject, pattern in PATTERNS]
    cases.append(("rows", "[_, *rest]", ["bisect(rest, 2)  # passes", "row = rest[0]"]))
    cases.append(("{'north': rows[0]}", "{**rest}", ["row = rest['north']"]))
    for subject, pattern, lines in cases:
        change = "found.reverse()" if "found" in pattern else "row[0] = 9"
        for use in change, "pass":
            passes = use == "pass" and "(rows)" not in subject  # A class may change a list that it's given.
            yield [
                *start, ROWS, f"subject = {subject}", "rows.sort()", "match subject:", f"    case {pattern}:",
                *indented(indented([*lines, use])), *probes("rows", passes),
            ]
    yield ["xs = load()", "match sorted(xs):", "    case [0, *xs]: pass", *probes("xs")]


MIXED_START = """
from functools import partial
from itertools import cycle
def some(items):
    for n in items:
        if n != 2: yield n
def later(items): yield from items[:]
def placed(items):
    for i in range(len(items) - 1, -1, -1): yield items[i]
def own(): yield from xs
def turning(items):
    items.reverse()
    yield 5
    items.reverse()
def adding(items):
    yield 4
    items.append(0)
def admit(_): ys.append(0)
class Clerk:
    def __init__(self): self.rows = load()
    @property
    def twin(self): return list(self.rows)
    def each(self): yield from self.rows
    def pull(self): next(made, 0)
    def turn(self, _): self.rows.reverse()
xs, ys, clerk, made, other, find, turns = load(), load(), Clerk(), iter([]), iter([]), bisect, cycle(range(9))
""".strip().splitlines()

# `@` and `$` are lists, and `%` is a generator.
MIXED_STEPS = [
    *["@.sort()"] * 5, "@.reverse()", "@.append(0)", "xs = list($)", "ys = $", "xs = list(%)", "ys = list(%)",
    "made = %", "other = %", "next(made, 0)", "ys = list(made)", "xs = list(other)", "clerk.pull()", "run(admit)",
    "run(clerk.turn)", "xs = [$[i] for i in range(len($))]", "ys = [$[i] for i in reversed(range(len($)))]",
    "find = partial(bisect, @)", "find = partial(bisect, @, key=lambda n: -n)",
    "ys = []\nfor n in %:\n    ys.append(n)\n    if next(turns) == 8: break\n    &",
]
MIXED_GENERATORS = [
    "some($)", "later($)", "placed($)", "own()", "turning($)", "adding($)", "clerk.each()", "some(made)",
    "(n for n in $)", "iter(some($))",
]


def mixtures():
    """Generators, callbacks, properties and partials are used together, in orders that are drawn at random."""
    draw = random.Random(1)

    def step(is_inner=False):
        lines = draw.choice(MIXED_STEPS[:-1] if is_inner else MIXED_STEPS)
        lines = lines.replace("%", draw.choice(MIXED_GENERATORS)).replace("&", "" if is_inner else step(True))
        for mark in "@$":
            lines = lines.replace(mark, draw.choice(["xs", "ys", "xs", "ys", "clerk.rows", "clerk.twin"]))
        return lines

    for _ in range(300):
        lines = []
        for _ in range(3):
            steps = [line for _ in range(5) for line in [*step().splitlines(), *probes(draw.choice(["xs", "ys"]))]]
            steps += ["if find is not bisect:", "    find(2)"]
            around = draw.choice([None, None, "if which:", "if not which:", "for _ in range(2):"])
            lines += [around, *indented(steps)] if around else steps
        yield [*MIXED_START, *lines, *probes("clerk.rows")]


def shadows():
    """A key's name is defined on a path that isn't taken, or too late, so an outer one is used."""
    uses = ["xs = sorted(load(), key=lambda n: -n)", "bisect(xs, 2, key={0})", "sorted(xs, key={0})"]
    for name, definition in itertools.product(["abs", "own"], ["{0} = lambda n: -n", "def {0}(n): return -n"]):
        bodies = [["if not which:", "    " + definition, *uses], ["for _ in []:", "    " + definition, *uses]]
        programs = [["class Report:", *indented(body)] for body in [*bodies, [*uses, definition]]]
        for lines in programs + bodies * (name == "abs"):
            yield [line.format(name) for line in ["own = lambda n: n", *lines]]


# The lines of a class that keeps the list `given` under the name `@`, and an expression that gets it back.
KEEPERS = [
    (["def fill{0}(self, given): self.@ = given"], "self.@"),
    (["def fill{0}(self, given): self.box.@ = given"], "self.box.@"),
    (["def fill{0}(self, given):", "    global @", "    @ = given"], "@"),
    (["@ = []", "def fill{0}(self, given): self.@.extend(given)"], "self.@"),
    (["def fill{0}(self, @): self.kept{0} = @", "def @(self): return self.kept{0}"], "self.@()"),
    (["def fill{0}(self, given): self.kept{0} = given", "@property", "def @(self): return self.kept{0}"], "self.@"),
]


def private_names():
    """A class and its base each keep a list, under names that Python may or may not take for one."""
    def keeper(number, name):
        own = [*lines, f"def rows{number}(self): return {path}"]
        return indented([re.sub("@(?!property)", name, line.format(number)) for line in own])

    names = ["__rows", "_rows", "__rows__", "_Base__rows"]
    for (lines, path), first, second, title in itertools.product(KEEPERS, names, names, ["Desk", "_Base", "__"]):
        if first == second or "__rows" in (first, second):
            is_apart = first == second == "__rows" and title == "Desk" and lines == KEEPERS[0][0]
            yield [
                "class Box: pass", "class Base:", "    def __init__(self): self.box = Box()", *keeper(1, first),
                f"class {title}(Base):", *keeper(2, second), f"desk = {title}()",
                "desk.fill1(load())", "desk.fill2(sorted(load()))", *probes("desk.rows2()", is_apart),
                *probes("desk.rows1()"), "desk.rows2().sort()", "desk.rows1().reverse()",
                *probes("desk.rows2()", is_apart),
            ]


KINDS = [
    aliases, unfollowed, depths, callbacks, late_changes, properties, subscripts, other_names, imports, tables,
    ordered_classes, late_groupings, short_lists, keys, filters, indexes, yielding, readers, helpers, patterns,
    mixtures, shadows, private_names,
]

judge_kinds(KINDS, **UNSEEN)
