#!/usr/bin/env python3
"""Writes random scripts whose every report can be foretold, and compares the program's with that.

against_python.py shows that the program never believes too much. This shows that it believes all
that it should: that no filter, branch or harmless change loses an order, and that a sort keeps its
tie-breakers. It also checks the lines that each report names.

The model has no list of keys, as the program does. To it an order is the set of ways in which a later
item may differ from an earlier one. (1, -1, 0) is a higher district, an earlier date and the same rank.

Give a number of scripts and a first seed to try more.
"""
import collections
import functools
import itertools
import random
import re
import sys
import typing

sys.dont_write_bytecode = True
from reporting import reports_on

FIELDS = ["district", "date", "rank"]
LISTS = ["xs", "ys", "zs"]
NOTE_KINDS = ["established here", "destroyed here", "ordered here", "never sorted"]
LOADING_LINE = 5
ANY_ORDER = frozenset(itertools.product([-1, 0, 1], repeat=len(FIELDS)))

# A key is a tuple of parts, and each of those is a field's number and 1, or -1 for descending.
ALL_KEYS = [
    tuple(zip(fields, signs))
    for size in (1, 2, 3)
    for fields in itertools.permutations(range(len(FIELDS)), size)
    for signs in itertools.product([1, -1], repeat=size)
]


def goes_up(way, key):
    return tuple(way[field] * sign for field, sign in key) >= (0,) * len(key)


def turned(way):
    return tuple(-sign for sign in way)


@functools.cache
def is_sorted(order, key):
    return all(goes_up(way, key) for way in order)


@functools.cache
def is_grouped(order, key):
    """Whether no item can leave a group by one way, and a later one come back to it by another."""
    steps = {tuple(way[field] for field, _ in key) for way in order}
    return not any(any(step) and turned(step) in steps for step in steps)


def after_sort(order, key):
    return frozenset(way if goes_up(way, key) else turned(way) for way in order)


def after_reversal(order):
    return frozenset(map(turned, order))


def after_keeping_one(order, field):
    return frozenset(way for way in order if way[field] == 0)


def after_edit(order, field):
    return frozenset((*way[:field], sign, *way[field + 1:]) for way in order for sign in (-1, 0, 1))


def after_insort(order, key):
    return after_sort(ANY_ORDER, key) if is_sorted(order, key) else ANY_ORDER


@functools.cache
def common(first, second):
    """All that follows from the keys that both are sorted by."""
    keys = [key for key in ALL_KEYS if is_sorted(first, key) and is_sorted(second, key)]
    return frozenset(way for way in ANY_ORDER if all(goes_up(way, key) for key in keys))


class Story(typing.NamedTuple):
    """What has happened to one need of a list, on all the paths that lead to a line."""

    established: frozenset = frozenset()  # If it's met, the lines that it's owed to.
    losses: frozenset = frozenset()  # If not, pairs of a line that had established it and one that destroyed it.
    is_unexplained: bool = True  # On some path it isn't met, and no line but a branch's destroyed it.

    def lost_at(self, line):
        return Story(losses=frozenset((source, line) for source in self.established), is_unexplained=False)

    def __or__(self, other):
        return Story(*(mine | theirs for mine, theirs in zip(self, other)))


class Known(typing.NamedTuple):
    """A list's order, and a Story for each need, which is `is_sorted` or `is_grouped` and a key."""

    order: frozenset
    stories: dict
    ordered: frozenset = frozenset()  # the lines that may be the last to have put it in some order

    def becomes(self, order, line, kind=None, may_be_credited=False):
        """A sort that moves items takes the credit for every need that's met after it."""
        stories = {}
        for (is_met, key), story in self.stories.items():
            if not is_met(order, key):
                story = story.lost_at(line) if story.established else story
            elif not story.established or (kind == "sort" and order != self.order):
                story = Story(frozenset([line]), is_unexplained=False)
            elif may_be_credited:
                story = story._replace(established=story.established | {line})
            stories[is_met, key] = story
        is_ordered = kind is not None and order != ANY_ORDER
        return Known(order, stories, self.ordered | {line} if is_ordered else self.ordered)

    def join(self, other, line):
        """Where paths meet is only to blame for a need that no line on them destroyed."""
        order, stories = common(self.order, other.order), {}
        for (is_met, key), mine in self.stories.items():
            both = mine | other.stories[is_met, key]
            if both.established and not is_met(order, key):
                is_blamed = both.is_unexplained or not both.losses
                losses = both.losses | both.lost_at(line).losses if is_blamed else both.losses
                both = Story(losses=losses, is_unexplained=is_blamed)
            stories[is_met, key] = both
        return Known(order, stories, self.ordered | other.ordered)


def in_turn(steps):
    return lambda lists: functools.reduce(lambda now, step: step(now), steps, lists)


class Script:
    """Writes a script. Each statement comes with a function from the lists' orders before it to after."""

    def __init__(self, seed):
        self.random = random.Random(seed)

        # After an edit or unseen code, a sort that moves nothing may not be called needless.
        self.is_quiet = seed % 2 == 0

        # With one such field, two branches can't each have filtered on what the other hasn't.
        self.filtered = self.random.randrange(len(FIELDS))

        # Most keys are parts of one, so that sorts build on each other and needs are often met.
        whole = self.pick(*ALL_KEYS[-48:])
        self.keys = [whole[:1], whole[:2], whole, whole[1:], whole[1:2], whole[2:]] * 2 + [self.pick(*ALL_KEYS)]
        self.keys += [tuple((field, -sign) for field, sign in whole[:2])]

        self.lines = [
            "from bisect import bisect, insort", "from itertools import filterfalse, groupby, islice",
            "from operator import attrgetter", "def active(items): return [a for a in items if a.active]",
            "people = list(load())", "xs, ys, zs = people[:], people[:], people[:]",
        ]
        self.needs, self.sorts = {}, {}  # by line, whether each has been met or needless every time
        self.stories, self.ordered = {}, {}  # by line, what its report may say
        start = [self.sort("", self.pick(*LISTS)) for _ in range(6)]
        loaded = Known(ANY_ORDER, dict.fromkeys(itertools.product([is_sorted, is_grouped], self.keys), Story()))
        in_turn([*start, self.block("", depth=2, size=12)])(dict.fromkeys(LISTS, loaded))

    def pick(self, *choices):
        return self.random.choice(choices)

    def write(self, indent, *lines):
        """Returns the number of the last line."""
        self.lines += [indent + line for line in lines]
        return len(self.lines)

    def key_text(self, key):
        if all(sign == 1 for _, sign in key) and self.pick(True, False):
            return f"attrgetter({', '.join(repr(FIELDS[field]) for field, _ in key)})"
        return f"lambda a: {self.parts_text(key)}"

    def parts_text(self, key):
        return "(" + ", ".join("-" * (sign < 0) + f"a.{FIELDS[field]}" for field, sign in key) + ")"

    def block(self, indent, depth, size):
        steps = []
        for _ in range(size):
            kinds = [self.sort] * 5 + [self.filter] * 3 + [self.harmless, self.reverse, self.add, self.insort]
            kinds += [self.insert]
            kinds += [self.edit] * (not self.is_quiet)
            name = self.pick(*LISTS)
            if depth > 0 and self.random.random() < 0.25:
                steps.append(self.pick(self.branch, self.branch, self.loop)(indent, depth - 1))
            else:
                steps.append(self.pick(*kinds)(indent, name))
            steps += [self.probe(indent, each) for each in (name, name, self.pick(*LISTS))]
        return in_turn(steps)

    def change(self, line, target, source, how, kind=None):
        def run(lists):
            may_be_credited = kind == "sort" and not self.is_quiet
            return {**lists, target: lists[source].becomes(how(lists[source].order), line, kind, may_be_credited)}
        return run

    def judge(self, verdicts, line, name, is_met, key, step=lambda lists: lists):
        def run(lists):
            known = lists[name]
            verdicts[line] = verdicts.get(line, True) and is_met(known.order, key)
            story = known.stories[is_met, key]
            self.stories[line] = self.stories.get(line, story) | story
            self.ordered[line] = self.ordered.get(line, set()) | known.ordered
            return step(lists)
        return run

    def probe(self, indent, name):
        key = self.pick(*self.keys)
        match self.random.randrange(7):
            case 0:
                line = self.write(indent, f"sorted({name}, key={self.key_text(key)})")
                return self.judge(self.sorts, line, name, is_sorted, key)
            case 1 | 2:
                line = self.write(indent, f"groupby({name}, {self.key_text(key)})")
                return self.judge(self.needs, line, name, is_grouped, key)
            case 3:
                line = self.write(indent, f"bisect([{self.parts_text(key)} for a in {name}], wanted)")
            case _:
                line = self.write(indent, f"bisect({name}, wanted, key={self.key_text(key)})")
        return self.judge(self.needs, line, name, is_sorted, key)

    def sort(self, indent, target):
        key, source = self.pick(*self.keys), self.pick(target, self.pick(*LISTS))
        options = self.pick(
            f"key={self.key_text(key)}", f"key={self.key_text(key)}",
            f"key={self.key_text([(field, -sign) for field, sign in key])}, reverse=True",
        )
        forms = [f"{target} = sorted({source}, {options})"] + [f"{target}.sort({options})"] * (source == target)
        line = self.write(indent, self.pick(*forms))
        step = self.change(line, target, source, lambda order: after_sort(order, key), "sort")
        return self.judge(self.sorts, line, source, is_sorted, key, step)

    def filter(self, indent, target):
        source, field = self.pick(*LISTS), FIELDS[self.filtered]
        keeps_one = self.pick(True, False)
        test = self.pick(f"a.{field} == wanted", f"a.active and 1 == a.{field}") if keeps_one else self.pick(
            "a.active", f"a.{field} != wanted", "a.date > wanted", f"a.{field} == 1 or a.active",
        )
        values = [
            f"[a for a in {source} if {test}]", f"list(a for a in {source} if {test})",
            f"list(filter(lambda a: {test}, {source}))", f"[a for n, a in enumerate({source}) if {test}]",
        ]
        if not keeps_one:
            values += [
                f"{source}[1:]", f"{source}[::2]", f"{source}.copy()", f"active({source})",
                f"list(islice({source}, 5))", f"list(filterfalse(lambda a: {test}, {source}))",
            ]
        forms = [[f"{target} = {value}"] for value in values]
        if source != target:
            head, tail = [f"{target} = []", f"for a in {source}:"], f"{target}.append(a)"
            forms += [[*head, f"    if {test}: {tail}"], [*head, f"    if not ({test}): continue", f"    {tail}"]]
        line = self.write(indent, *self.pick(*forms))
        how = functools.partial(after_keeping_one, field=self.filtered) if keeps_one else lambda order: order
        return self.change(line, target, source, how)

    def harmless(self, indent, name):
        quiet = [f"{name}.pop()", f"del {name}[:1]", f"{name}.remove(leaver)", f"print(len({name}))"]
        others = [f"{name}[0].contacted = True", f"for a in {name}: a.notes.append('sent')", "notify(wanted)"]
        self.write(indent, self.pick(*quiet, *others * 2 * (not self.is_quiet)))
        return lambda lists: lists

    def reverse(self, indent, name):
        forms = [f"{name}.reverse()", f"{name} = {name}[::-1]", f"{name} = list(reversed({name}))"]
        return self.change(self.write(indent, self.pick(*forms)), name, name, after_reversal, "reversal")

    def add(self, indent, name):
        forms = [f"{name}.append(new)", f"{name}.insert(0, new)", f"{name} += [new]", f"{name} = {name} + [new]"]
        return self.change(self.write(indent, self.pick(*forms)), name, name, lambda _: ANY_ORDER)

    def insort(self, indent, name):
        key = self.pick(*self.keys)
        line = self.write(indent, f"insort({name}, new, key={self.key_text(key)})")
        step = self.change(line, name, name, lambda order: after_insort(order, key), "insort")
        return self.judge(self.needs, line, name, is_sorted, key, step)

    def insert(self, indent, name):
        """Only the place that the search found, for that item, keeps the order."""
        key = self.pick(*self.keys)
        search = f"bisect({name}, {self.parts_text(key).replace('a.', 'new.')}, key={self.key_text(key)})"
        searched, place = len(self.lines) + 1, self.pick(search, "place")
        if place == "place":
            self.write(indent, f"place = {search}")
        rest = self.pick(", new", ", new", ", new", ", late", " + 1, new")
        line = self.write(indent, f"{name}.insert({place}{rest})")
        if rest == ", new":
            step = self.change(line, name, name, lambda order: after_insort(order, key), "insort")
        else:
            step = self.change(line, name, name, lambda _: ANY_ORDER)
        return self.judge(self.needs, searched, name, is_sorted, key, step)

    def edit(self, indent, name):
        """The lists have the same items, so it's made to them all."""
        field = self.random.randrange(len(FIELDS))
        line = self.write(indent, f"{name}[0].{FIELDS[field]} = wanted")
        return in_turn([self.change(line, each, each, lambda order: after_edit(order, field)) for each in LISTS])

    def join(self, first, second, line):
        return {name: first[name].join(second[name], line) for name in LISTS}

    def branch(self, indent, depth):
        line = self.write(indent, "if asked:")
        first, second = self.block(indent + "    ", depth, self.pick(1, 2)), lambda lists: lists
        if self.pick(True, False):
            self.write(indent, "else:")
            second = self.block(indent + "    ", depth, self.pick(1, 2))
        return lambda lists: self.join(first(lists), second(lists), line)

    def loop(self, indent, depth):
        line = self.write(indent, self.pick("while asked:", "for turn in range(wanted):"))
        body = self.block(indent + "    ", depth, self.pick(1, 2))

        def run(lists):
            while (wider := self.join(lists, body(lists), line)) != lists:
                lists = wider
            return lists
        return run

    def mistakes(self, reports):
        """Says what's wrong with the reports, which have a label and notes for each line."""
        for line in reports.keys() - self.needs.keys() - self.sorts.keys():
            yield f"line {line} has nothing to report"
        for line, is_met in self.needs.items():
            if is_met == (line in reports):
                yield f"line {line} should {'pass' if is_met else 'be reported'}"
        for line, is_needless in self.sorts.items():
            if is_needless != (line in reports) and (self.is_quiet or not is_needless):
                yield f"the sort on line {line} is {'needless' if is_needless else 'needed'}"
        for line in reports.keys() & self.stories.keys():
            if not self.names_the_right_lines(line, *reports[line]):
                yield f"line {line} has {reports[line]}, but {self.stories[line]}"

    def names_the_right_lines(self, line, label, notes):
        story = self.stories[line]
        established, destroyed, ordered, loaded = (notes[kind] for kind in NOTE_KINDS)
        if label == "needless-sort":
            return established and established <= story.established and not (destroyed or ordered or loaded)
        if not ordered <= self.ordered[line] | {line} or (label == "unknown-order") != bool(loaded):
            return False
        if destroyed or established:
            return established and destroyed and set(itertools.product(established, destroyed)) <= story.losses
        return story.is_unexplained and bool(ordered) != (loaded == {LOADING_LINE})


def lines_named(notes):
    return {kind: set(map(int, re.findall(rf":(\d+): {kind}", notes))) for kind in NOTE_KINDS}


def compare(count=400, first_seed=0):
    scripts = {f"{seed}.py": Script(seed) for seed in range(first_seed, first_seed + count)}
    for path, script in scripts.items():
        with open(path, "w") as file:
            print(*script.lines, sep="\n", file=file)

    seen = collections.Counter()
    for path, found in reports_on(scripts).items():
        script = scripts[path]
        reports = {line: (label, lines_named(notes)) for line, label, notes in found}
        listing = "\n".join(f"{at:3} {line}" for at, line in enumerate(script.lines, 1))
        mistakes = list(script.mistakes(reports))
        assert not mistakes, f"{path}:\n{listing}\n" + "\n".join(mistakes)
        for label, notes in reports.values():
            seen.update([label, *(kind for kind in NOTE_KINDS if notes[kind])])
        seen["passed"] += sum(script.needs.values())

    print(dict(seen))
    assert all(seen[kind] > count for kind in ["passed", "needless-sort", "unmet-order", "unknown-order", *NOTE_KINDS])


compare(*map(int, sys.argv[1:]))
