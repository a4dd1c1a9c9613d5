# Only what both branches guarantee survives.
xs = load()
if by_age:  # A
    xs.sort(key=attrgetter("district", "date"))  # B
else:
    xs = sorted(xs, key=attrgetter("district", "rank"))  # C
groupby(xs, district)
xs.sort(key=district)  # needless B C
bisect(xs, wanted, key=attrgetter("district", "date"))  # unmet B A C

# A sort on one branch isn't enough, and makes no later sort needless.
xs = load()
if asked:  # A
    xs.sort(key=date)  # B
bisect(xs, day, key=date)  # unmet B A
xs.sort(key=date)

# The line in the branch is blamed.
xs = sorted(load(), key=date)  # A
if early:
    pass
elif late:
    xs.append(new)  # B
bisect(xs, day, key=date)  # unmet A B

# A branch that leaves doesn't count.
import sys
def find(xs):
    xs.sort(key=date)  # A
    if late:
        xs.append(new)
        return
    elif broken:
        xs.reverse()
        raise ValueError()
    elif done:
        xs.reverse()
        sys.exit(1)
    xs.sort(key=date)  # needless A

# Expressions branch too.
xs = sorted(load(), key=date)  # A
bisect(xs or [], day, key=date)
bisect(xs if ready else None, day, key=date)
ys = xs if ready else load()  # B
bisect(ys, day, key=date)  # unmet A B
if late and not xs.append(new):  # C
    pass
bisect(xs, day, key=date)  # unmet A C

# So does match.
xs = load()
match mode:
    case "a":
        xs.sort(key=date)
    case _:
        xs.sort(key=attrgetter("date", "rank"))
groupby(xs, date)

# A name that may be either list can spoil both, and sort neither.
xs = sorted(load(), key=date)  # A
ys = list(load())  # B
queue = xs if urgent else ys
queue.append(new)  # C
bisect(xs, day, key=date)  # unmet A C
queue.sort(key=date)  # D
bisect(queue, day, key=date)
bisect(ys, day, key=date)  # unknown B

# A list that only one branch makes is only used after that branch.
if wanted:
    xs = sorted(load(), key=date)
if wanted:
    bisect(xs, day, key=date)

# A loop's later turns see what its earlier ones did.
xs = sorted(load(), key=date)  # A
for new in [first, second]:
    bisect(xs, new.date, key=date)  # unmet A B
    xs.sort(key=date)
    xs.append(new)  # B

# A sort in a loop is needless only if it is every time.
xs = sorted(load(), key=date)  # A
while xs:
    xs.sort(key=date)  # needless A
    xs.pop()
ys = list(load())
for turn in range(3):
    ys.sort(key=date)

# A loop may not run, and may be left early.
xs = load()
for turn in turns:  # A
    xs.sort(key=date)  # B
groupby(xs, date)  # unmet B A
while True:
    xs.append(new)
    if more:
        continue
    xs.sort(key=rank)  # C
    break
xs.sort(key=rank)  # needless C
for turn in range(3):
    if full:
        xs.append(new)  # D
        break
else:
    groupby(xs, rank)
groupby(xs, rank)  # unmet C D

# insort keeps a list in order from the start.
xs = []
for new in load():
    insort(xs, new, key=date)
bisect(xs, day, key=date)

# A generator may change the items between turns.
xs = sorted(load(), key=date)
changes = pending()
xs.sort(key=date)
for change in changes:
    xs.sort(key=date)

# A switch that's off today may be on tomorrow.
DEBUG = False
xs = sorted(load(), key=date)
if DEBUG:
    xs.reverse()
xs.sort(key=date)

# A filter or an inner loop isn't blamed for what the outer loop did to the list.
xs = sorted(load(), key=date)  # A
while more():  # B
    active = [a for a in xs if a.active]
    bisect(active, day, key=date)  # unmet A B C
    for copy in range(2):
        print(copy)
    bisect(xs, day, key=date)  # unmet A B C
    xs = sorted(load(), key=rank)  # C
