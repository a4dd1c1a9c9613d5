# Two names for one list share its order.
xs = load()
ys = xs
ys.sort(key=date)  # A
xs.sort(key=date)  # needless A
xs.sort(key=rank)  # B
bisect(ys, day, key=date)  # unmet A B

# Names can be swapped.
xs = sorted(load(), key=date)
ys = sorted(xs, key=rank)
xs, ys = ys, xs
bisect(ys, day, key=date), bisect(xs, 1, key=rank)

# Unseen code may change any item, so the next sort is needed. A search still passes.
xs = sorted(load(), key=date)
log.info("sorted %s", xs)
bisect(xs, day, key=date)
xs.sort(key=date)  # A
print(len(xs), max(xs, key=rank), f"{xs[0].name.upper()}")
xs.sort(key=date)  # needless A

# A list that's given to unseen code loses its order.
xs = sorted(load(), key=date)  # A
tidy(xs)  # B
bisect(xs, day, key=date)  # unmet A B

# Two parameters may be one list.
def both(xs, ys):
    xs.sort(key=date)
    ys.sort(key=rank)
    xs.sort(key=date)

# Assigning a field cuts the order off at that key.
xs = sorted(load(), key=attrgetter("district", "rank", "date"))  # A
first.rank = 0  # B
groupby(xs, district)
groupby(xs, attrgetter("district", "rank"))  # unmet A B
xs.sort(key=district)

# So does assigning a subscript, unless it's of a dict that's in no list.
rows = sorted(load(), key=itemgetter("date"))  # A
totals = {}
totals["date"] = 1
rows.sort(key=itemgetter("date"))  # needless A
rows[0]["date"] = today  # B
groupby(rows, itemgetter("date"))  # unmet A B

# A key depends on the variables that it reads.
day = today()
xs = sorted(load(), key=lambda a: abs(a.date - day))  # A
xs.sort(key=lambda a: abs(a.date - day))  # needless A
day = day - 1  # B
groupby(xs, lambda a: abs(a.date - day))  # unmet A B
xs.sort(key=lambda a: abs(a.date - day))

# And on what's in them.
xs = sorted(load())
weights = {"urgent": 0}
same = weights
xs.sort(key=lambda a: weights[a.kind])
same["urgent"] = 9
xs.sort(key=lambda a: weights[a.kind])

# Attributes and subscripts hold lists too.
class Office:
    def tidy(self):
        self.waiting = sorted(self.waiting, key=date)  # A
        self.waiting.sort(key=date)  # needless A
        self.reload()  # B
        bisect(self.waiting, day, key=date)  # unmet A B
def by_district(groups, name):
    groups[name].sort(key=date)  # C
    bisect(groups[name], day, key=date)
    name = other  # D
    bisect(groups[name], day, key=date)  # unmet C D

# Unseen code may give an attribute another list.
def stale(office):
    xs = office.waiting
    reload()
    xs.sort(key=date)
    office.waiting.sort(key=date)

# A script's own sorted isn't Python's.
from tools import sorted
xs = sorted(sorted(load()))

# Python's own logging changes nothing.
import logging
log = logging.getLogger(__name__)
xs = sorted(load(), key=date)  # A
log.info("%s", xs)
logging.debug("sorted")
xs.sort(key=date)  # needless A

# A function can rely on a table of constants, if it's a tuple or its name is in capitals.
BANDS = [30, 90, 365]
sizes = (1, 2, 4)
limits = [30, 90, 365]
def band(days):
    for day in days:
        bisect(BANDS, day), bisect(sizes, day)
    bisect(limits, days)  # A; unknown A

# Not if any line changes it, under any name, since that may have run before.
BANDS = [30, 90, 365]  # B
LIMITS = [1, 2]  # D
def band(days):
    bisect(BANDS, days)  # unmet B C
    BANDS.append(7)  # C
    bisect(BANDS, days)  # unmet B C
    bisect(LIMITS, days)  # unmet D E
def add(table):
    table.append(0)  # E
def relax():
    add(LIMITS)

# Unless it puts the table back in order.
BANDS = [30, 90, 365]
def band(days):
    bisect(BANDS, days)
def add(days):
    BANDS.append(days)
    BANDS.sort()
def insert(days):
    insort(BANDS, days)

# A table that isn't of constants has whatever order it's shown to have.
OFFICES = [north, south]
def find(name):
    assert OFFICES == sorted(OFFICES, key=district)
    bisect(OFFICES, name, key=district)

# After a star import, a name may have a list that the script never gave it.
from data import *
if stale:
    xs = sorted(load(), key=date)
xs.sort(key=date)

# Python's own functions that only read a list leave it in order.
import collections, statistics
xs = sorted(load())
gaps = [b - a for a, b in pairwise(xs)]
statistics.stdev(xs), collections.deque(xs), separator.join(xs), type(xs)
bisect(xs, day)

# A name that's defined once may stand for something else until then.
NEWEST_FIRST = False
class Report:
    rows = sorted(load(), reverse=NEWEST_FIRST)
    NEWEST_FIRST = True
    rows.sort(reverse=NEWEST_FIRST)
if is_old:
    abs = lambda n: -n
xs = sorted(load(), key=lambda n: -n)
xs.sort(key=abs)
