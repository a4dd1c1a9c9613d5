#!/bin/sh
# Runs the built program on a long script, on the deepest nests that Python allows, on many items
# that hold themselves, on a long table of data, on functions that build a tree, and on many
# generators, callbacks, partials, objects, dicts, classes, inserts, shared items and imports.
set -eu

mkdir office
python3 - <<'END'
with open("long.py", "w") as file:
    print("from bisect import bisect", file=file)
    for n in range(1000):
        print(f"""\
xs{n} = sorted(load({n}), key=lambda a: a.date)
if wanted({n}):
    xs{n}.sort(key=lambda a: (a.date, a.rank))
ys{n} = []
for a in xs{n}:
    if a.active:
        ys{n}.append(a)
bisect(ys{n}, today, key=lambda a: a.date)
ys{n}.append(late)
bisect(ys{n}, today, key=lambda a: a.date)""", file=file)

with open("nested.py", "w") as file:
    for n in range(20):
        print(f"{' ' * n}xs{n} = sorted(xs)\n{' ' * n}for a{n} in xs{n}:", file=file)
        print(f"{' ' * n} xs{n}.reverse()", file=file)
    print(" " * 20 + "sorted(sorted(xs))", file=file)

with open("items.py", "w") as file:
    print("from bisect import bisect", file=file)
    print("rows = [", *(f"[{n % 7}, [{n}], []]," for n in range(1000)), "]", file=file)
    for n in range(50):
        print(f"""\
rows.sort(key=lambda r: len(r[1]))
for r in rows:
    r[2].append(r)
    while r.next{n}:
        r = r.left if wanted({n}) else r.right
bisect(rows, 1, key=lambda r: len(r[1]))
rows[{n}][1].append(baby)
bisect(rows, 1, key=lambda r: len(r[1]))""", file=file)

with open("data.py", "w") as file:
    print("from bisect import bisect", file=file)
    print("rows = [", *(f"{{'date': {n}, 'members': ['Ann']}}," for n in range(20000)), "]", file=file)
    print("rows.sort(key=lambda r: r['date'])", file=file)
    print("rows[0]['date'] = today", file=file)
    print("bisect(rows, today, key=lambda r: r['date'])", file=file)

with open("tree.py", "w") as file:
    print("from bisect import bisect", file=file)
    for n in range(40):
        print(f"""\
class Node{n}:
    def add(self, child):
        self.children.append(child)
        child.parent = self
        return self
def parse{n}(tokens, node):
    for token in tokens:
        if token.kind == {n}:
            node = node.add(parse{(n + 1) % 40}(token.inside, node))
        else:
            node.parent.add(parse{(n + 7) % 40}(tokens, Node{n}()))
    return node""", file=file)
    print("def find(xs): bisect(xs, 1)", file=file)

# The same functions, now called between a sort and a change that the search mustn't miss.
with open("tangled.py", "w") as file:
    print(open("tree.py").read(), file=file)
    print("""\
class Office:
    def promote(self, one): one[0] = 0
def main():
    for _ in load():
        rows = sorted(load())
        parse0(tokens, rows)
        parse1(tokens, Node1())
    rows.sort()
    office.promote(rows[0])
    bisect(rows, entry)""", file=file)

with open("later.py", "w") as file:
    print("from bisect import bisect\nfrom functools import partial", file=file)
    print("def active(xs):\n    for a in xs:\n        if a.active: yield a", file=file)
    print("class Office:", file=file)
    for n in range(150):
        print(f"    def step{n}(self, xs): self.step{n + 1}(xs)", file=file)
    print("    def step150(self, xs): last.append(late)", file=file)
    for n in range(300):
        print(f"""\
xs{n} = load({n})
made{n}, find{n} = active(xs{n}), partial(bisect, key=lambda a: a.date)
xs{n}.sort(key=lambda a: a.date)
ys{n} = list(made{n})
find{n}([ys{n}[i] for i in range(len(ys{n}))], today)
read_forms(lambda a: xs{n}.append(a))
find{n}(xs{n}, today)""", file=file)
    print("last = sorted(load())\nOffice().step0([])\nbisect(last, today)", file=file)

DESK = """\
class Desk{n}:
    def __init__(self, people): self.{queue} = sorted(people, key=lambda a: a.date)
    def add(self, one): insort(self.{queue}, one, key=lambda a: a.date)
    def push(self, one): {push}
    def find(self, day): return bisect(self.{queue}, day, key=lambda a: a.date)"""

with open("holders.py", "w") as file:
    print("from bisect import bisect, insort\ndef pair(xs): return xs, xs[:]", file=file)
    print(DESK.format(n="", queue="queue", push="self.queue.append(one)"), file=file)
    for n in range(200):
        print(f"""\
desk{n}, groups{n} = Desk(load({n})), {{}}
desk{n}.add(new)
for a in desk{n}.queue:
    groups{n}.setdefault(a.district, []).append(a)
same{n}, copied{n} = pair(groups{n}[place])
desk{n}.find(today), bisect(same{n}, today, key=lambda a: a.date)
groups{n}[place].append(late)
bisect(same{n}, today, key=lambda a: a.date), bisect(copied{n}, today, key=lambda a: a.date)""", file=file)

# Half of the classes have the same names, and every tenth spoils its list.
with open("classes.py", "w") as file:
    print("from bisect import bisect, insort", file=file)
    for n in range(100):
        queue = "queue" if n % 2 else f"queue{n}"
        print(DESK.format(n=n, queue=queue, push="pass" if n % 10 else f"self.{queue}.append(one)"), file=file)
        print(f"def admit{n}(desk, one): desk.add(one), bisect(desk.{queue}, 1, key=lambda a: a.date)", file=file)

# Many places are kept to the end, and every tenth is out of date by the time that it's used.
with open("inserts.py", "w") as file:
    print("from bisect import bisect\ndef date(a): return a.date", file=file)
    for n in range(300):
        print(f"""\
xs{n}, new{n} = sorted(load({n}), key=date), arrive()
place{n} = bisect(xs{n}, new{n}.date, key=date)
new{n}.place = place{n}
{"pass" if n % 10 else f"del xs{n}[0]"}
xs{n}.insert(place{n}, new{n})
last{n} = bisect(xs{n}, late.date, key=date)""", file=file)

# Of many objects, only the last has items of another's.
with open("sharers.py", "w") as file:
    print("from bisect import bisect, insort", file=file)
    redate = "one.date = today; self.queue.sort(key=lambda a: a.date)"
    print(DESK.format(n="", queue="queue", push=redate), file=file)
    for n in range(300):
        print(f"desk{n} = Desk(load({n}))\ndef admit{n}(one): desk{n}.add(one)", file=file)
    print("urgent = Desk([a for a in desk299.queue if a.urgent])", file=file)

# Each job imports a package of 50 scripts, and every tenth spoils the list that it searches.
with open("office/__init__.py", "w") as file:
    print(*(f"from .store{n} import *" for n in range(50)), sep="\n", file=file)
for n in range(50):
    with open(f"office/store{n}.py", "w") as file:
        print(f"xs{n} = sorted(load({n}))\ndef admit{n}(one): xs{n}.append(one)", file=file)
for n in range(200):
    with open(f"job{n}.py", "w") as file:
        print("from bisect import bisect\nimport office", file=file)
        print("pass" if n % 10 else f"office.admit{n % 50}(new)", file=file)
        print(f"bisect(office.xs{n % 50}, 1)", file=file)
END

test "$("$PROGRAM" long.py | grep -c unmet-order)" = 1000
test "$("$PROGRAM" nested.py | grep -c needless-sort)" = 1
test "$("$PROGRAM" items.py | grep -c unmet-order)" = 50
test "$(timeout 60 "$PROGRAM" data.py | grep -c unmet-order)" = 1
test "$(timeout 60 "$PROGRAM" tree.py | grep -c unknown-order)" = 1
test "$(timeout 60 "$PROGRAM" tangled.py | grep -c unmet-order)" = 1
test "$(timeout 60 "$PROGRAM" later.py | grep -c -- -order:)" = 301
test "$(timeout 60 "$PROGRAM" holders.py | grep -c -- -order:)" = 200
test "$(timeout 60 "$PROGRAM" classes.py | grep -c -- -order:)" = 30
test "$(timeout 60 "$PROGRAM" inserts.py | grep -c -- -order:)" = 30
test "$(timeout 60 "$PROGRAM" sharers.py | grep -c -- -order:)" = 2
test "$(timeout 60 "$PROGRAM" job*.py office/*.py | grep -c -- -order:)" = 20
