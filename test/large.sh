#!/bin/sh
# Runs the built program on a long script, on the deepest nests that Python allows, and on many
# items that hold themselves.
set -eu

python3 - <<'END'
with open("long.py", "w") as file:
    print("from bisect import bisect", file=file)
    for n in range(1000):
        print(f"""\
xs{n} = sorted(load({n}), key=lambda a: a.date)
if wanted({n}):
    xs{n}.sort(key=lambda a: (a.date, a.rank))
ys{n} = []
for a in xs{n}:
    if a.active:
        ys{n}.append(a)
bisect(ys{n}, today, key=lambda a: a.date)
ys{n}.append(late)
bisect(ys{n}, today, key=lambda a: a.date)""", file=file)

with open("nested.py", "w") as file:
    for n in range(20):
        print(f"{' ' * n}xs{n} = sorted(xs)\n{' ' * n}for a{n} in xs{n}:", file=file)
        print(f"{' ' * n} xs{n}.reverse()", file=file)
    print(" " * 20 + "sorted(sorted(xs))", file=file)

with open("items.py", "w") as file:
    print("from bisect import bisect", file=file)
    print("rows = [", *(f"[{n % 7}, [{n}], []]," for n in range(1000)), "]", file=file)
    for n in range(50):
        print(f"""\
rows.sort(key=lambda r: len(r[1]))
for r in rows:
    r[2].append(r)
    while r.next{n}:
        r = r.left if wanted({n}) else r.right
bisect(rows, 1, key=lambda r: len(r[1]))
rows[{n}][1].append(baby)
bisect(rows, 1, key=lambda r: len(r[1]))""", file=file)
END

test "$("$PROGRAM" long.py | grep -c unmet-order)" = 1000
test "$("$PROGRAM" nested.py | grep -c needless-sort)" = 1
test "$("$PROGRAM" items.py | grep -c unmet-order)" = 50
