#!/usr/bin/env python3
"""Opens a list by each kind of `with … as`, changes it or doesn't, and has Python judge the reports.

Give a function's name to try just its programs.
"""
import itertools
import sys

sys.dont_write_bytecode = True
from judging import indented, judge_kinds, probes

UNSEEN = dict(
    load=lambda: [2, 3, 1], which="north", exercise=lambda line: eval(line, sys._getframe(1).f_globals),
)


def desk(closing):
    """`closing` is what each manager does to its list `@` as the block ends."""
    return f"""
import asyncio
from contextlib import *
class Desk:
    def __init__(self): self.xs, self.ys = sorted(load()), sorted(load())
    def __enter__(self): return self
    def __exit__(self, *error): {closing.replace("@", "self.xs")}
    async def __aenter__(self): return self.xs
    async def __aexit__(self, *error): {closing.replace("@", "self.xs")}
    @contextmanager
    def editing(self):
        yield self.xs
        {closing.replace("@", "self.xs")}
    @contextmanager
    def both(self):
        with self.editing() as rows:
            try:
                yield self, rows
            finally:
                pass
    @asynccontextmanager
    async def waiting(self):
        yield self.xs
        {closing.replace("@", "self.xs")}
    @contextmanager
    def handed_on(self):
        yield from [self.xs]
        {closing.replace("@", "self.xs")}
    def later(self): return self.editing()
class Drawer:
    def __init__(self, rows): self.rows = rows
    def __enter__(self): return self.rows
    def __exit__(self, kind, error, trace):
        if kind is None: {closing.replace("@", "self.rows")}
@contextmanager
def opened(rows):
    if which:
        yield rows
    else:
        yield rows
    {closing.replace("@", "rows")}
""".strip().splitlines()


# A block's first lines, what it calls `desk.xs`, and whether the manager is followed.
OPENINGS = [
    ("with desk as it:", "it.xs", True), ("with Drawer(desk.xs) as it:", "it", True),
    ("with desk.editing() as it:", "it", True), ("with opened(desk.xs) as it:", "it", True),
    ("with desk.both() as (it, _):", "it.xs", True), ("with desk.both() as (_, it):", "it", True),
    ("with opened(desk.xs) as it, opened(load()) as other:", "it", True),
    ("with opened(load()) as other, opened(desk.xs) as it:", "it", True),
    ("async with desk as it:", "it", True), ("async with desk.waiting() as it:", "it", True),
    ("with desk.later() as it:", "it", False), ("manager = opened(desk.xs)\nwith manager as it:", "it", False),
    ("with desk.handed_on() as it:", "it", False), ("with [desk][0] as it:", "it.xs", False), ("with nullcontext(desk.xs) as it:", "it", False),
    ("with ExitStack() as stack:\n    it = stack.enter_context(desk.editing())", "it", False),
    ("with ExitStack() as stack:\n    it = stack.enter_context(desk)", "it.xs", False),
]
HARMFUL = ["{}.append(0)", "{}.reverse()", "{}[0] = 9", "{}.sort(reverse=True)"]
HARMLESS = ["len({})", "{}.pop()", "insort({}, 2)", "{}.sort()"]


def block(opening, name, change):
    return [*opening.splitlines(), *indented(change.format(name).splitlines())]


def in_sight():
    """The object is seen to be made, and the block may be left in any way."""
    for (opening, name, is_followed), closing in itertools.product(OPENINGS, ["pass", "@.sort()", "@.reverse()"]):
        for change, leaving in [*((each, "") for each in HARMFUL + HARMLESS), *(
            (HARMFUL[0], "\nif which: " + each) for each in ["break", "continue", "raise KeyError"]
        )]:
            is_right = closing == "@.sort()" or (closing == "pass" and change in HARMLESS)
            lines = block(opening, name, change + leaving)
            if "raise" in leaving:
                lines = ["try:", *indented(lines), "except KeyError: pass"]
            elif leaving:
                lines = ["for _ in range(1):", *indented(lines)]
            passes = is_followed and is_right and "raise" not in leaving
            lines = ["desk = Desk()", *lines, *probes("desk.xs", passes), *probes("desk.ys", is_followed)]
            yield [*desk(closing), "async def main():", *indented(lines), "asyncio.run(main())"]


def early_returns():
    """A path that returns from the block doesn't spoil the one that goes on."""
    for opening, name, is_followed in OPENINGS:
        lines = block(opening, name, "if not which:\n    {}.append(0)\n    return")
        yield [
            *desk("pass"), "async def main():", *indented(["desk = Desk()", *lines, *probes("desk.xs", is_followed)]),
            "asyncio.run(main())",
        ]
        if "async" not in opening:
            lines = block(opening, name, "if which:\n    {}.append(0)\n    return")
            yield [*desk("pass"), "def act(desk):", *indented(lines), "desk = Desk()", "act(desk)", *probes("desk.xs")]


def out_of_sight():
    """The block is in a function or a method that's judged alone, or isn't followed."""
    for (opening, name, is_followed), change in itertools.product(OPENINGS, [*HARMFUL[:2], HARMLESS[0]]):
        lines = indented(block(opening, name, change))
        passes = change in HARMLESS and is_followed and "Drawer" not in opening
        find = ["def find(desk):", *indented(probes("desk.xs", passes))]
        start = [*desk("pass"), "async def act(desk):", *lines]
        yield [*start, *find, "exercise('asyncio.run(act(desk := Desk())), find(desk)')"]
        yield [*start, "    " + probes("desk.xs")[0], "exercise('asyncio.run(act(Desk()))')"]
        yield [*start, "desk = Desk()", "running = act(desk)", "desk.xs.sort()", "asyncio.run(running)", *probes("desk.xs")]
        yield [
            *desk("pass"), "class Branch(Desk):", *indented(["async def act(desk):", *lines, *find]),
            "exercise('asyncio.run((desk := Branch()).act()), desk.find()')",
        ]


judge_kinds([in_sight, early_returns, out_of_sight], **UNSEEN)
