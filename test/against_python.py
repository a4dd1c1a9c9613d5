#!/usr/bin/env python3
"""Runs random scripts in Python itself, and compares what happens with what the program reported.

- A sort that was called needless must never move an item.
- A search or a grouping that passed must always get a list in the order that it needs.
- Each report must name a line.
- A line that ends in `# passes` must pass.

Writer's scripts mostly change lists, and ItemWriter's change the items in them. ObjectWriter's have
classes whose own orderings read some of their fields and ignore the rest. PieceWriter's ask for
the leading pieces of a value, and for others that only look like them.

The scripts use the real bisect and groupby by their real names, and run with versions that watch.
Give a number of scripts and a first seed to try more.
"""
import dataclasses
import operator
import random
import re
import sys
import types
from contextlib import suppress

sys.dont_write_bytecode = True
from judging import indented
from reporting import reports_on
from watching import Watcher, caller, with_sorts_watched

FIELDS = ["district", "date", "rank"]
LISTS = ["xs", "ys", "zs"]

ITEM_FIELDS = ["district", "rank", "members", "notes"]
ITEM_CLASSES = {
    "class": [
        "class Applicant:",
        "    def __init__(self, district, rank, people, notes):",
        "        self.district, self.rank, self.notes = district, rank, notes",
        "        self.members = people",
        "    def __lt__(self, other): return (self.rank, self.members) < (other.rank, other.members)",
        "    def __eq__(self, other): return (self.rank, self.members) == (other.rank, other.members)",
        "    def __str__(self): return str((self.notes, self.district))",
    ],
    "dataclass": [
        "@dataclasses.dataclass(order=True)", "class Applicant:", "    district: int", "    rank: int",
        "    members: list", "    notes: list = dataclasses.field(compare=False)",
    ],
}
ImportedApplicant = dataclasses.make_dataclass("Applicant", ITEM_FIELDS, order=True)


class Writer:
    """Writes one script. Unless it has hidden effects, all that it does is there to be seen."""

    ending_errors = (ZeroDivisionError, IndexError)  # The second is the end of the coins.
    count, runs = 500, 25  # how many scripts, and how many runs of each

    def __init__(self, seed):
        self.random = random.Random(seed)
        self.has_hidden_effects = seed % 3 == 0
        self.lists = LISTS + self.pick([], [], ["office.waiting"], ["groups[0]"])
        self.favorites = [self.new_key(), self.new_key()]
        self.functions = []

    def pick(self, *choices):
        return self.random.choice(choices)

    def list(self):
        return self.pick(*self.lists)

    def new_key(self):
        fields = self.random.sample(FIELDS, self.pick(1, 1, 2, 2, 3))
        if self.random.random() < 0.4:
            return f"attrgetter({', '.join(map(repr, fields))})"
        forms = ["a.{}"] * 8 + ["-a.{}", "-a.{}", "abs(a.{} - pivot)", "weights[a.{}]"]
        return f"lambda a: ({', '.join(self.pick(*forms).format(field) for field in fields)})"

    def key(self):
        return self.pick(*self.favorites * 3, self.new_key(), f"attrgetter({self.pick(*FIELDS)!r})")

    def sort_options(self):
        return f"key={self.key()}" + self.pick(*[""] * 8, ", reverse=True", ", reverse=flag")

    def test(self):
        field = self.pick(*FIELDS)
        return self.pick(
            f"a.{field} == pivot", f"a.{field} == 1", f"a.{field} != 1", f"a.{field} > 0",
            f"not a.{field} != pivot and a.rank < 2", f"a.{field} == 0 or a.date == 1",
        )

    def value(self, depth=0):
        source = self.list() if depth or self.random.random() < 0.8 else f"({self.value(1)})"
        return self.pick(
            source, source, "[]", "list(loaded)", "[new]", f"{source}[1:]", f"{source}[::-1]",
            *[f"sorted({source}, {self.sort_options()})"] * 4,
            f"[a for a in {source} if {self.test()}]", f"[a for a in {source} if {self.test()}]",
            f"list(filter(lambda a: {self.test()}, {source}))", f"list(reversed({source}))",
            f"{source}.copy()", f"({source} + {self.list()})[:6]", f"{source} or {self.list()}",
            f"{source} if coins.pop() else {self.list()}",
            *[f"{name}({source}, {self.list()})" for name in self.functions],
        )

    def simple(self, in_loop):
        target, field = self.list(), self.pick(*FIELDS)
        hidden = ["meddle()", f"keep({target})"] if self.has_hidden_effects else []
        return self.pick(
            *[f"{target}.sort({self.sort_options()})"] * 10,
            *[f"{target} = {self.value()}"] * 6,
            *[f"bisect({target}, None, key={self.key()})"] * 3,
            *[f"groupby({target}, {self.key()})"] * 3,
            f"bisect([a.{field} for a in {target}], 1)",
            f"sorted([(a.{field}, a.date) for a in {target}], key=itemgetter({self.pick(0, 1)}))",
            f"insort({target}, new, key={self.key()})", f"{target}.append(new)", f"{target}.reverse()",
            f"{target}.extend({self.list()}[:3])", f"{target} += {self.list()}[:2]",
            f"{target}.clear()", f"del {target}[:1]", f"{target}[:] = {self.value()}",
            f"xs, {target} = {self.list()}, {self.list()}", f"new.{field} = coins.pop() + 1",
            "pivot = (pivot + 1) % 3", "weights[pivot] = -weights[pivot]", "flag = not flag",
            f"{target}.sort(key={self.key()}); 1 // coins.pop()",
            *(["break", "continue"] if in_loop else []), *hidden * 2,
        )

    def block(self, depth, in_loop=False, size=None):
        lines = []
        for _ in range(size or self.pick(1, 2, 3)):
            is_simple = depth == 0 or self.random.random() < 0.7
            lines += [self.simple(in_loop)] if is_simple else self.compound(depth - 1, in_loop)
            lines += [self.probe(), self.probe()]
        return lines

    def probe(self):
        """A line that changes nothing, and shows what the program believes of a list."""
        form = self.pick("sorted({}, key={})", "sorted({}, key={})", "bisect({}, None, key={})", "groupby({}, {})")
        return form.format(self.list(), self.key())

    def compound(self, depth, in_loop):
        def inner(is_loop=in_loop):
            return indented(self.block(depth, is_loop))

        def risky():
            return [*inner(), "    1 // coins.pop()", *inner()]

        source, target = self.list(), self.list()
        match self.random.randrange(9):
            case 0:
                return ["if coins.pop():", *inner()]
            case 1:
                return ["if coins.pop():", *inner(), "else:", *inner()]
            case 2:
                return ["while coins.pop():", *inner(True), *self.pick([], ["else:", *inner()])]
            case 3:
                return ["try:", *risky(), "except ZeroDivisionError:", *inner()]
            case 4:
                return ["try:", *risky(), "finally:", *inner(False)]
            case 5:
                manager = "forgiving" if self.has_hidden_effects else "suppress(ZeroDivisionError)"
                return [f"with {manager}:", *risky()]
            case 6:
                use = self.pick(f"sorted(group, key={self.key()})", f"groupby(group, {self.key()})")
                return [f"for label, group in groupby({source}, {self.key()}):", f"    {use}"]
        body = [f"if {self.test()}:", "    out.append(a)"]
        extra = self.pick([], [], [], [f"a.{self.pick(*FIELDS)} = 1"], self.block(0, True, 1))
        body = self.pick(extra + body, body + extra)
        return ["out = []", f"for a in {source}:", "    coins.pop()", *indented(body), f"{target} = out"]

    def script(self):
        lines = [
            "from bisect import bisect, insort", "from contextlib import suppress",
            "from itertools import groupby", "from operator import attrgetter, itemgetter",
            "coins, loaded = list(coins), list(loaded)", "weights = {0: 2, 1: 1, 2: 3}",
            "pivot = 1", "flag = False",
            *[f"{name} = sorted(loaded, key={self.key()})" for name in self.lists],
        ]
        for name in ["first", "second"][:self.pick(0, 0, 1, 2)]:
            body = ["global zs, pivot, flag", *self.block(1), f"return {self.value()}"]
            lines += [f"def {name}(xs, ys):", *indented(body)]
            self.functions.append(name)
        return "\n".join(lines + self.block(2, size=10)) + "\n"


class ItemWriter:
    """Writes a script that sorts items, and changes them by all the ways that it can reach them."""

    has_hidden_effects = False

    # A list may run out of items, and a row that has grown has other things in its last places.
    ending_errors = (IndexError, KeyError, StopIteration, ValueError, TypeError, AttributeError)
    count, runs = 500, 25

    def __init__(self, seed):
        self.random, self.seed = random.Random(seed), seed
        self.shape = self.pick("row", "row", "dict", "class", "dataclass", "imported")
        self.has_methods = self.shape in ("class", "dataclass")
        self.methods, self.functions = [], []
        self.keys = [self.new_key(), self.new_key()]

    def pick(self, *choices):
        return self.random.choice(choices)

    def field(self, item, name):
        if self.shape == "row":
            at = ITEM_FIELDS.index(name)
            return f"{item}[{self.pick(at, at, at, at - len(ITEM_FIELDS))}]"
        return f"{item}[{name!r}]" if self.shape == "dict" else f"{item}.{name}"

    def item(self, values):
        if self.shape in ("row", "dict"):
            pairs = ", ".join(f"{name!r}: {value}" for name, value in zip(ITEM_FIELDS, values))
            return f"[{', '.join(values)}]" if self.shape == "row" else f"{{{pairs}}}"
        return f"Applicant({', '.join(values)})"

    def define(self, parameter, *body):
        name = f"function{len(self.functions)}"
        self.functions += [f"def {name}({parameter}):", *indented(body)]
        return name

    def define_method(self, *body, decorators=()):
        name = f"method{self.seed}_{len(self.methods)}"  # All the scripts are checked together.
        self.methods += [*decorators, f"def {name}(self):", *indented(body)]
        return name

    def part(self, item):
        district, rank, members = (self.field(item, name) for name in ITEM_FIELDS[:3])
        whole = {
            "row": [item, item, f"{item}[:2]", f"{item}[1:]", f"len({item})", f"{item}[column]"],
            "dict": [f"{item}.get('members')", f"len({item})"],
        }.get(self.shape, [item, item, item])
        return self.pick(
            district, rank, members, f"len({members})", f"{members}[0]", f"{members}[-1]",
            f"sum({members})", f"sum(m for m in {members})", f"{district} in favored",
            f"weights[{district}]", f"str({item})", *whole,
        )

    def new_key(self):
        if self.shape != "dict" and self.random.random() < 0.3:
            return "None"
        parts = [self.part("a") for _ in range(self.pick(1, 1, 2))]
        if self.random.random() < 0.3:
            helper = self.define("a", f"found = {self.part('a')}", "return found")
            parts[-1] = self.pick(helper, self.define("a", f"found = {helper}(a)", "return found")) + "(a)"
        elif self.has_methods and self.random.random() < 0.4:
            inner = self.define_method(f"return {self.part('self')}")
            parts[-1] = "a." + self.define_method(f"return self.{inner}()", decorators=["@property"])
        return f"lambda a: ({', '.join(parts)})"

    def change(self, item):
        """Lines that change the item, or something inside it."""
        number, members = self.pick("0", "1", "2"), self.field(item, "members")
        assigned = self.field(item, self.pick("district", "rank"))
        inner = self.pick(members, members, "inner")
        in_place = self.pick(
            f"{inner}.append({number})", f"{inner}.extend([{number}])", f"{inner} += [{number}]",
            f"{inner}.insert(0, {number})", f"{inner}.pop()", f"del {inner}[0]", f"{inner}.reverse()",
            f"{inner}.sort(key=abs)", f"{inner}[0] = {number}", f"{inner}[column] = {number}",
            f"{inner}[:] = [{number}]", f"{inner}.remove({inner}[0])", f"heapq.heappush({inner}, 0)",
        )
        in_place = [f"inner = {members}", in_place] if inner == "inner" else [in_place]
        own = {
            "row": [f"{item}[column] = {number}", f"{item}[:2] = [{number}, 0]", f"{item}.append([0])"],
            "dict": [f"{item}.update(rank={number})", f"{item}['seen'] = 1", f"{item}.get('members').pop()"],
        }.get(self.shape, [f"setattr({item}, 'rank', {number})"])
        return self.pick(
            *[in_place] * 4, [f"{assigned} = {number}"], [f"{assigned} = {number}"],
            [f"{members} = [{number}]"], [f"{self.field(item, 'notes')}.append(1)"], [self.pick(*own)],
        )

    def indirect_change(self, item):
        if self.random.random() < 0.15:
            return [f"{self.define('given', *self.change('given'))}({item})"]
        if not self.has_methods or self.random.random() < 0.6:
            return self.change(item)
        method = self.define_method(*self.change("self"))
        return [f"{item}.{self.pick(method, self.define_method(f'self.{method}()'))}()"]

    def reach_and_change(self):
        source = self.pick("xs", "xs", "people", "some")
        if self.random.random() < 0.1:
            return [self.pick("favored.append(1)", "same_weights[1] = 9", "shared.append(2)")]
        if self.random.random() < 0.4:
            head = self.pick(
                f"a in {source}", f"a in reversed({source}[1:])", f"n, a in enumerate({source})",
                f"a, n in zip({source}, range(3))", "a in by_number.values()", "n, a in by_number.items()",
                "n, a in pairs", f"a in filter(None, {source} + [])", "a in groups[0]",
            )
            return [f"for {head}:", *indented(["if coins.pop():", *indented(self.indirect_change("a"))])]
        found = self.pick(
            f"{source}[0]", f"{source}[-1]", f"{source}[column]", f"next(iter({source}))", "by_number[1]",
            f"max({source}, key=str)", "by_number.get(1)", "pairs[1][1]", f"list({source}).pop()",
        )
        return self.pick(self.indirect_change(found), [f"one = {found}", *self.indirect_change("one")])

    def probe(self):
        key = self.pick(*self.keys)
        return self.pick(
            f"sorted(xs, key={key})", f"bisect(xs, None, key={key})", f"groupby(xs, {key})",
            f"bisect(some, None, key={key})", "bisect(values, None)", "sorted(values)",
        )

    def script(self):
        written = [[str(n % 3), str(n // 2), str([n % 2, 1, 2][: 2 + n % 2]), "[]"] for n in range(5)]
        written[0][2] = "shared"
        lines = [
            "favored, shared, column = [0], [1, 0], 1", "weights = {0: 2, 1: 1, 2: 3}", "same_weights = weights",
            "people = " + self.pick(
                f"[{', '.join(map(self.item, written))}]",
                f"[{self.item(ITEM_FIELDS)} for {', '.join(ITEM_FIELDS)} in load()]",
                f"load({'Applicant' if self.shape not in ('row', 'dict') else repr(self.shape)})",
            ),
            "by_number = {n: a for n, a in enumerate(people)}", "pairs = [(0, a) for a in people]",
            "groups = {}", "for a in people:", "    groups.setdefault(0, []).append(a)",
            f"xs = sorted(people, key={self.keys[0]})", "some = [a for a in xs if coins.pop()]",
            f"values = sorted([{self.part('a')} for a in xs])",
        ]
        for _ in range(4):
            lines += [*self.reach_and_change(), self.probe(), self.probe(), self.probe()]
            lines += [f"xs.sort(key={self.pick(*self.keys)})", "some = xs[1:]", self.probe()]
            lines += ["values.sort()", self.probe()]
        classes = [*ITEM_CLASSES[self.shape], *indented(self.methods)] if self.has_methods else []
        imports = ["from bisect import bisect", "from itertools import groupby", "import dataclasses, heapq"]
        return "\n".join(imports + classes + self.functions + lines) + "\n"


class ObjectWriter:
    """Writes a script that sorts applicants, who each have a home, and changes one field at a time.

    It knows which fields each key can read, so it marks the needs that no change has touched.
    """

    has_hidden_effects = False
    ending_errors = (IndexError,)  # A list of offers may run out.
    count, runs = 500, 1  # Nothing in it is left to chance.

    # Each class has a number, a list and a dict. An assignment counts for any field or subscript of
    # its name, so no two share one.
    FIELDS = {"Home": ["floor", "rooms", "costs"], "Applicant": ["points", "offers", "info", "home"]}
    ENTRY = {"Home": "rent", "Applicant": "due"}

    def __init__(self, seed):
        self.random = random.Random(seed)
        self.compared = {}  # the fields that comparing an object of each class can read
        self.classes = self.define("Home") + self.define("Applicant")

    def pick(self, *choices):
        return self.random.choice(choices)

    def part(self, owner, name, is_compared=True):
        """An expression of an object, and the fields that it can read."""
        (number, items, table), entry = self.FIELDS[name][:3], self.ENTRY[name]
        parts = [
            (f"{owner}.{number}", {number}),
            self.pick(
                (f"weights[{owner}.{number}]", {number, "weights"}),
                (f"abs({owner}.{number} - pivot)", {number, "pivot"}),
            ),
            (self.pick("{}", "{}[-1]", "{}[0]", "len({})").format(f"{owner}.{items}"), {items}),
            (self.pick("{}[{!r}]", "{}.get({!r})", "len({})").format(f"{owner}.{table}", entry), {table}),
        ]
        if name == "Applicant":
            inside = self.compared["Home"] if is_compared else self.compared["Home"] | set(self.FIELDS["Home"])
            for text, fields in (self.part(f"{owner}.home", "Home"), (f"{owner}.home", inside)):
                parts.append((text, fields | {"home"}))
        return self.pick(*parts)

    def define(self, name):
        fields = self.FIELDS[name]
        if self.random.random() < 0.5:
            chosen = self.random.sample([field for field in fields if field != fields[2]], self.pick(1, 2))
            self.compared[name] = set(chosen) | (self.compared["Home"] if "home" in chosen else set())
            return ["@dataclasses.dataclass(order=True)", f"class {name}:", *(
                f"    {field}: object = dataclasses.field(compare={field in chosen})" for field in fields
            )]
        parts = [self.part("self", name, is_compared=False) for _ in range(self.pick(1, 2))]
        self.compared[name] = set().union(*(read for _, read in parts))
        mine = f"({', '.join(text for text, _ in parts)})"
        return [
            f"class {name}:", f"    def __init__(self, {', '.join(fields)}):",
            *(f"        self.{field} = {field}" for field in fields),
            f"    def __lt__(self, other): return {mine} < {mine.replace('self', 'other')}",
            f"    def __eq__(self, other): return {mine} == {mine.replace('self', 'other')}",
        ]

    def made(self, name):
        first, second, third, fourth = (self.random.randrange(3) for _ in range(4))
        home = f", {self.made('Home')}" if name == "Applicant" else ""
        return f"{name}({first}, [{second}, {third}], {{{self.ENTRY[name]!r}: {fourth}}}{home})"

    def sorted_list(self, name):
        """A list's name, what it's sorted from, its key, and the fields that its order can rest on."""
        whole = "a", self.compared["Applicant"]
        text, fields = self.pick(whole, self.part("a", "Applicant"), self.part("a", "Applicant"))
        source, key = self.pick(
            ("people", f"lambda a: {text}"), ("people", f"lambda a: {text}"),
            (f"[{text} for a in people]", "None"), (f"[(0, {text}) for a in people]", "None"),
        )
        if key == "None" and re.search(r"\[-?\d\]", text):
            # Once a list's elements have moved, they're taken for objects of any script's ordering.
            fields = fields.union(*self.FIELDS.values(), ["pivot", "weights"])
        return name, source, key, fields

    def change(self):
        """Lines that change one field or variable, and its name."""
        if self.random.random() < 0.2:
            line = self.pick("pivot = 2 - pivot", "weights[1] = -weights[1]", "weights = {0: 3, 1: 2, 2: 1}")
            return [line], re.match(r"\w+", line)[0]
        name = self.pick("Home", "Applicant")
        (number, items, table), entry = self.FIELDS[name][:3], self.ENTRY[name]
        field, value = self.pick(number, items, items, table), self.pick(0, 1, 2)
        form = self.pick(*{
            number: ["{} = {}"],
            items: ["{} = [{}]", "{}.append({})", "{}.insert(0, {})", "{}[1] = {}", "{}.reverse()", "{}.pop()"],
            table: [f"{{}}[{entry!r}] = {{}}", f"{{}}.update({entry}={{}})", "{}['paid'] = {}"],
        }[field])
        path, at = ".home" * (name == "Home"), self.pick(0, -1)
        return self.pick(
            [form.format(f"people[{at}]{path}.{field}", value)],
            [f"one = people[{at}]{path}", form.format(f"one.{field}", value)],
            ["for one in people[1:3]:", "    " + form.format(f"one{path}.{field}", value)],
        ), field

    def script(self):
        lines = ["from bisect import bisect", "import dataclasses", *self.classes]
        lines += ["pivot = 0", "weights = {0: 2, 1: 1, 2: 3}"]
        lines.append(f"people = [{', '.join(self.made('Applicant') for _ in range(4))}]")
        lists = [self.sorted_list(name) for name in LISTS]
        for _ in range(3):
            change, field = self.change()
            for name, source, key, _ in lists:
                lines += [f"{name} = sorted({source}, key={key})", f"sorted({name}, key={key})"]
            lines += change
            for name, _, key, fields in lists:
                mark = "  # passes" if field not in fields else ""
                lines += [f"bisect({name}, None, key={key}){mark}", f"sorted({name}, key={key})"]
        return "\n".join(lines) + "\n"


class PieceWriter:
    """Writes a script that sorts by a tuple, a text or a time, and then asks for pieces of it."""

    has_hidden_effects = False
    ending_errors = ()
    count, runs = 200, 1  # It has every value, so one run shows all.

    # A value, its pieces, and some runs of those that lead it.
    KINDS = [
        ("(p, q, r)", ["[0]", "[1]", "[2]", "[-1]", "[:1]", "[:2]", "[1:]", "[:-1]", "[::2]", "[:2:2]"],
         [["[0]"], ["[0]", "[1]"], ["[0]", "[1]", "[2]"], ["[:2]"]]),
        ("f'{p}{q}{r}'[:2 + r]", ["[0]", "[1]", "[-1]", "[:1]", "[:2]", "[:9]", "[1:2]", "[::-1]"],
         [["[0]"], ["[:2]"], ["[:9]"]]),
        ("datetime.datetime(2026 + p, 1 + q, 1 + r, 1 + n)", [".year", ".month", ".day", ".hour", ".date()", ".time()"],
         [[".year"], [".year", ".month"], [".year", ".month", ".day"], [".date()"]]),
    ]

    def __init__(self, seed):
        self.random = random.Random(seed)
        self.value, self.pieces, self.leading = self.pick(*self.KINDS)

    def pick(self, *choices):
        return self.random.choice(choices)

    def part(self):
        piece = self.pick(*self.pieces)
        is_number = piece[1:-1].lstrip("-").isdigit() and self.value[0] == "(" or piece[-1].isalpha()
        return self.pick("a.district", *[self.pick("", "", "-" * is_number) + f"a.value{piece}"] * 4)

    def need(self, parts):
        key = f"({', '.join(parts)})"
        return self.pick(
            f"bisect(xs, None, key=lambda a: {key})", f"groupby(xs, lambda a: {key})",
            f"bisect([{key} for a in xs], None)",
        )

    def script(self):
        outer = self.pick([], ["a.district"])
        key = f"lambda a: ({', '.join([*outer, 'a.value', 'a.rank'])})"
        leading = [*outer, *(f"a.value{piece}" for piece in self.pick(*self.leading))]
        lines = [
            "from bisect import bisect", "from itertools import groupby", "import datetime, itertools, types",
            f"xs = [types.SimpleNamespace(district=d, rank=-n, value={self.value})",
            "      for n, r, q, p, d in itertools.product(range(2), repeat=5)]",
            f"xs.sort(key={key})", f"sorted(xs, key={key})", self.need(leading) + "  # passes",
        ]
        for _ in range(2):
            for _ in range(10):
                start = leading[:self.random.randrange(len(leading) + 1)]
                parts = start + [self.part() for _ in range(self.pick(1, 1, 2) if not start else self.pick(0, 1))]
                lines += [self.need(parts), f"sorted(xs, key=lambda a: ({', '.join(parts)}))"]
            lines += ["xs.reverse()", f"groupby(xs, lambda a: ({', '.join(leading)}))  # passes"]
        return "\n".join(lines) + "\n"


class RandomRun(Watcher):
    """Runs a script once, with random items and coins, and with the code that it calls but doesn't show."""

    def __init__(self, seed):
        super().__init__()
        self.random, self.kept = random.Random(seed), []
        self.items = [self.item() for _ in range(6)]

    def item(self):
        return types.SimpleNamespace(**{field: self.random.randrange(3) for field in FIELDS})

    def load(self, shape="row"):
        pick = self.random.randrange
        rows = [[pick(3), pick(3), [pick(3) for _ in range(2 + pick(2))], []] for _ in range(6)]
        if shape == "row":
            return rows
        return [dict(zip(ITEM_FIELDS, row)) if shape == "dict" else shape(*row) for row in rows]

    def groupby(self, items, key):
        """These scripts seldom read their groups, so this looks at the items at once."""
        return [(label, list(group)) for label, group in self.checked_groups(items, key, caller())]

    def meddle(self):
        setattr(self.random.choice(self.items), self.random.choice(FIELDS), self.random.randrange(3))
        for kept in self.kept:
            self.random.shuffle(kept)
        if self.kept:
            self.office.waiting = self.groups[0] = self.random.choice(self.kept)

    def run(self, code, ending_errors):
        self.office, self.groups = types.SimpleNamespace(), {}
        names = dict(
            self.stand_ins(), suppress=suppress, attrgetter=operator.attrgetter, itemgetter=operator.itemgetter,
            coins=[self.random.randrange(2) for _ in range(150)], loaded=self.items,
            new=self.random.choice([*self.items, self.item()]), office=self.office, groups=self.groups,
            meddle=self.meddle, keep=self.kept.append, forgiving=suppress(ZeroDivisionError),
            load=self.load, Applicant=ImportedApplicant,
        )
        with suppress(*ending_errors):
            exec(code, names)


def watched(script):
    """The script without the imports that would hide the stand-ins."""
    return with_sorts_watched(re.sub(r"(?m)^from .*$", "", script))


def compare(writer, count=None, first_seed=0):
    count = count or writer.count
    writers = {f"{seed}.py": writer(seed) for seed in range(first_seed, first_seed + count)}
    scripts = {path: writer.script() for path, writer in writers.items()}
    for path, script in scripts.items():
        with open(path, "w") as file:
            file.write(script)

    needless_count = passed_count = 0
    for path, reports in reports_on(scripts).items():
        moved, unmet, code = set(), set(), compile(watched(scripts[path]), path, "exec")
        for seed in range(writer.runs):
            run = RandomRun(f"{path} {seed}")
            run.run(code, writers[path].ending_errors)
            moved.update(at for _, at in run.moved)
            unmet.update(at for _, at in run.unmet)

        # A report names only a line, so this leaves out the lines that have two sorts.
        lines = dict(enumerate(scripts[path].splitlines(), 1))
        needless = {at for at, label, _ in reports if label == "needless-sort" and lines[at].count("sort") == 1}
        needs = {at for at, line in lines.items() if re.search(r"(bisect|insort|groupby)\(", line)}
        passed = needs - {at for at, label, _ in reports if label != "needless-sort"}
        if writers[path].has_hidden_effects:
            passed = set()
        assert not needless & moved, f"needed sorts on lines {needless & moved} of {path}:\n{scripts[path]}"
        assert not passed & unmet, f"unmet needs on lines {passed & unmet} of {path}:\n{scripts[path]}"
        refused = {at for at, line in lines.items() if line.endswith("# passes")} - passed
        assert not refused, f"false reports on lines {refused} of {path}:\n{scripts[path]}"
        needless_count += len(needless)
        passed_count += len(passed)

    # A program that called nothing needless, or passed nothing, would meet the rules above.
    print(f"{needless_count} needless sorts and {passed_count} passed needs held")
    assert needless_count > count / 2 and passed_count > count / 2


for each_writer in (Writer, ItemWriter, ObjectWriter, PieceWriter):
    compare(each_writer, *map(int, sys.argv[1:]))
