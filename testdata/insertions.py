# An insert at the place that a search found keeps the order, wherever that place is written.
xs = sorted(load(), key=date)  # A
xs.insert(bisect(xs, new.date, key=date), new)
place = bisect_left(xs, date(late), key=date)
print("You are number", place + 1)
same = place
xs.insert(same, late)
xs.insert(at := bisect_right(a=xs, x=form.one.date, key=lambda a: a.date), form.one)
bisect(xs, day, key=date)
groupby(xs, date)
xs.sort(key=date)  # needless A

# With no key, it's the item itself that's searched for.
days = sorted(load())  # A
days.insert(bisect(days, day), day)
days.insert(bisect(days, 30, key=None), 30)
days.insert(bisect(days, new.date), new.date)
days.sort()  # needless A
rows = sorted(load())  # B
rows.insert(bisect(rows, (day, name)), (day, name))
rows.sort()  # needless B
rows.insert(bisect(rows, (day,)), (day, name))  # C
bisect(rows, row)  # unmet B C

# A search for a tuple keeps the places that the list is sorted by.
rows = sorted(load(), key=itemgetter(0, 1))  # A
rows.insert(bisect(rows, (day, name)), (day, name))
rows.sort(key=itemgetter(0, 1))  # needless A

# A key may have several parts, go down, or be a function of several lines.
def score(a):
    points = a.rank * 2
    return points
xs = sorted(load(), key=lambda a: (-a.rank, a.date))  # A
xs.insert(bisect(xs, (-new.rank, new.date), key=lambda a: (-a.rank, a.date)), new)
xs.sort(key=lambda a: (-a.rank, a.date))  # needless A
ys = sorted(load(), key=score)
ys.insert(bisect(ys, score(new), key=score), new)
bisect(ys, 3, key=score)
xs.insert(bisect(xs, new.rank, key=lambda a: -a.rank), new)  # B
groupby(xs, lambda a: -a.rank)  # unmet A B

# As with insort, the tie-breakers are lost, and so is what a filter had left the items agreeing on.
xs = sorted(load(), key=attrgetter("district", "date"))  # A
ys = [a for a in xs if a.district == "north"]
xs.insert(bisect(xs, new.district, key=district), new)  # B
bisect(xs, place, key=district)
bisect(xs, wanted, key=attrgetter("district", "date"))  # unmet A B
ys.insert(bisect(ys, new.date, key=date), new)  # C
bisect(ys, day, key=date)
groupby(ys, district)  # unmet A C

# It keeps a list in order from the start, and a list of keys as well as any other.
xs, days, beside = [], [], []
for new in load():
    xs.insert(bisect(xs, new.date, key=date), new)
    place = bisect(days, new.date)
    days.insert(place, new.date)
    beside.insert(place, new)  # A
bisect(xs, day, key=date)
bisect(days, day)
bisect(beside, day, key=date)  # unmet A

# Any other place destroys the order.
xs = sorted(load(), key=date)  # A
a, b, c, d, e = xs[:], xs[:], xs[:], xs[:], xs[:]
a.insert(bisect(a, new.date, key=date) - 1, new)  # B
place = bisect(b, new.date, key=date)
place += 1
b.insert(place, new)  # C
c.insert(bisect(c, new.date, 3, key=date), new)  # D
d.insert(bisect(d, new.date, hi=3, key=date), new)  # E
e.insert(0 if urgent else bisect(e, new.date, key=date), new)  # F
groupby(a, date)  # unmet A B
groupby(b, date)  # unmet A C
groupby(c, date)  # unmet A D
groupby(d, date)  # unmet A E
groupby(e, date)  # unmet A F

# So does a place for another item, for another value, or in another list.
xs = sorted(load(), key=date)  # A
a, b, c, d = xs[:], xs[:], xs[:], xs[:]
a.insert(bisect(a, new.date, key=date), late)  # B
b.insert(bisect(b, new.born, key=date), new)  # C
c.insert(bisect(xs, new.date, key=date), new)  # D
d.insert(bisect(d, next(forms).date, key=date), next(forms))  # E
groupby(a, date)  # unmet A B
groupby(b, date)  # unmet A C
groupby(c, date)  # unmet A D
groupby(d, date)  # unmet A E

# A search that's reported finds no place, even if the list is then sorted.
xs = load()  # A
place = bisect(xs, new.date, key=date)  # unknown A
xs.sort(key=date)  # B
xs.insert(place, new)  # C
groupby(xs, date)  # unmet B C

# Each list has its own place, and a later search takes nothing from an earlier one.
xs, ys = sorted(load(), key=date), sorted(load(), key=rank)
first, second = bisect_left(xs, new.date, key=date), bisect(ys, new.rank, key=rank)
if first == bisect_right(xs, new.date, key=date):
    xs.insert(first, new)
ys.insert(second, new)
groupby(xs, date), groupby(ys, rank)

# The branches of an `if` may each search, and the search may be chosen or have its key bound.
from functools import partial
xs = sorted(load(), key=date)
if urgent:
    place = bisect_left(xs, new.date, key=date)
else:
    place = bisect_right(xs, new.date, key=date)
xs.insert(place, new)
find = partial(bisect_left if urgent else bisect_right, xs, key=date)
xs.insert(find(late.date), late)
with lock:
    place = bisect(xs, new.date, key=date)
xs.insert(place, new)
groupby(xs, date)

# What partial has bound is no longer the item's key once the name has another item.
from functools import partial
rows = sorted(load())  # A
day = today()
find = partial(bisect, rows, (day, name))
day = tomorrow()
rows.insert(find(), (day, name))  # B
bisect(rows, row)  # unmet A B

# Other lines may come between the two steps. After unseen code, the next sort isn't needless.
new = load_one()
xs, letters = sorted(load(), key=date), []  # A
place = bisect(xs, new.date, key=date)
letters.append(place)
xs.insert(place, new)
xs.sort(key=date)  # needless A
place = bisect(xs, new.date, key=date)
send_letter(new, place)
new.place = place + 1
for a in xs[place:]:
    a.contacted = False
xs.insert(place, new)
groupby(xs, date)
xs.sort(key=date)

# A place is out of date once its list has changed, under any name.
xs = sorted(load(), key=date)  # A
first, second = bisect(xs, new.date, key=date), bisect(xs, late.date, key=date)
xs.insert(first, new)
xs.insert(second, late)  # B
groupby(xs, date)  # unmet A B
xs.sort(key=date)  # C
box = {"queue": [xs]}
place = bisect(xs, new.date, key=date)
box["queue"][0].pop(0)
bisect(xs, new.date, key=date)
xs.insert(place, new)  # D
groupby(xs, date)  # unmet C D

# So it is if that only happens in a later turn of a loop.
xs = sorted(load(), key=date)  # A
place = bisect(xs, new.date, key=date)
while waiting():
    if ready():
        xs.insert(place, new)  # B
        break
    del xs[0]
groupby(xs, date)  # unmet A B

# And once the item is another, or its key has changed.
def redate(row):
    row[0] = today
xs, rows = sorted(load(), key=date), sorted(load())  # A
new, row = load_one(), [day, name]
place = bisect(xs, new.date, key=date)
new = load_one()
xs.insert(place, new)  # B
groupby(xs, date)  # unmet A B
place = bisect(rows, row)
redate(row)
rows.insert(place, row)  # C
bisect(rows, row)  # unmet A C

# A list of one item stays in order when that item changes, but the place doesn't.
xs = [first]  # A
place = bisect(xs, new.date, key=date)
first.date = today
xs.insert(place, new)  # B
groupby(xs, date)  # unmet B

# On a path that's only taken if asserts are off, the place may be wrong, so the sort is needed.
xs = sorted(load(), key=date)
place = bisect(xs, new.date, key=date)
if wrong:
    place = 0
    assert False
xs.insert(place, new)
groupby(xs, date)
xs.sort(key=date)

# It's the same in a dict's lists, however they're reached.
from collections import defaultdict
groups = defaultdict(list)
for new in load():
    groups[new.district].insert(bisect(groups[new.district], new.date, key=date), new)
    queue = groups.setdefault(new.rank, [])
    place = bisect(queue, new.date, key=date)
    send_letter(new, place)
    queue.insert(place, new)
groups["north"].insert(bisect(groups["north"], new.date, key=date), new)
for queue in groups.values():
    queue.insert(bisect(queue, new.date, key=date), new)
bisect(groups[wanted], day, key=date)

# One list's place is no place in another of the dict's.
groups = {k: sorted(v, key=date) for k, v in load()}  # A
groups[late.district].insert(bisect(groups[new.district], new.date, key=date), new)  # B
bisect(groups[wanted], day, key=date)  # unmet A B

# It counts toward a class's kept order, from a method or from any other code.
class Desk:
    def __init__(self):
        self.queue, self.count = [], 0
    def insert(self, one):
        place = bisect(self.queue, one.date, key=date)
        self.count += 1
        self._write(one, place)
        self.queue.insert(place, one)
    def _write(self, one, place):
        self.mailer.send(one, place)
    def admit(self, one):
        queue = self.queue
        log(one)
        self.queue.insert(bisect(queue, one.date, key=date), one)
    def find(self, day):
        return bisect(self.queue, day, key=date)
def admit(desk, one):
    desk.queue.insert(bisect(desk.queue, one.date, key=date), one)
    desk.insert(one)
    bisect(desk.queue, day, key=date)

# A method that makes room after its search spoils its class.
class Desk:
    def __init__(self):
        self.queue = sorted(load(), key=date)  # A
    def add(self, one):  # B
        place = bisect(self.queue, one.date, key=date)  # unmet A C B
        self._trim()
        self.queue.insert(place, one)  # C
    def _trim(self):
        del self.queue[:1]

# A call that isn't followed is judged alike.
class Office:
    def admit(self, queue, one):
        queue.insert(bisect(queue, one.date, key=date), one)
    @logged
    def add(self, one):
        xs.insert(bisect(xs, one.date, key=date), one)  # C; unknown C
    @logged
    def swap(self, one):
        place = bisect(xs, one.date, key=date)  # D; unknown D
        xs.pop(0)
        xs.insert(place, one)
xs = sorted(load(), key=date)  # A
desk = Office()
desk.admit(xs, new)
desk.add(new)
groupby(xs, date)
desk.swap(new)  # B
groupby(xs, date)  # unmet A B

# While a method waits, another call may add to its list. Nothing else has a list of its own.
class Desk:
    def __init__(self):
        self.queue = sorted(load(), key=date)  # A
    async def add(self, one):  # B
        place = bisect(self.queue, one.date, key=date)  # unmet A C B
        await send_letter(one, place)
        self.queue.insert(place, one)  # C
async def admit(one):
    xs = sorted(load(), key=date)
    place = bisect(xs, one.date, key=date)
    await send_letter(one, place)
    xs.insert(place, one)
    groupby(xs, date)

# `async with` and `async for` wait too, but not between two steps that are both inside one.
async def admit(xs, one):
    xs.sort(key=date)  # A
    async with lock:
        place = bisect(xs, one.date, key=date)
        xs.insert(place, one)
        place = bisect(xs, one.date, key=date)
    xs.insert(place, one)  # B
    groupby(xs, date)  # unmet A B
    xs.sort(key=date)  # C
    place = bisect(xs, one.date, key=date)
    replies = [reply async for reply in ask(one)]
    xs.insert(place, one)  # D
    groupby(xs, date)  # unmet C D

# The same goes for a generator, whose reader runs at each yield.
def admit(xs, one):
    xs.sort(key=date)  # A
    ys = xs[:]
    first, second = bisect(xs, one.date, key=date), bisect(ys, one.date, key=date)
    yield first
    xs.insert(first, one)  # B
    ys.insert(second, one)
    groupby(xs, date)  # unmet A B
    groupby(ys, date)

# A call that isn't followed may put another list where the searched one was.
@logged
def admit(one, other):
    table = shelf[0]
    place = bisect(table["north"], one.date, key=date)  # C; unknown C
    shelf[0]["north"] = other
    table["north"].insert(place, one)
xs, shelf = sorted(load(), key=date), [{"north": []}]  # A
admit(new, xs)  # B
groupby(xs, date)  # unmet A B

# Either step may be left to a function or a method that's followed.
def place_in(queue, one):
    return bisect(queue, one.date, key=date)
def put(queue, at, one):
    queue.insert(at, one)
class Desk:
    def __init__(self):
        self.queue = sorted(load(), key=date)
    def place_of(self, applicant):
        return place_in(self.queue, applicant)
    def add(self, one):
        put(self.queue, self.place_of(one), one)
xs, ys = sorted(load(), key=date), sorted(load(), key=date)
first, second = place_in(xs, new), bisect(ys, late.date, key=date)
xs.insert(first, new)
put(ys, second, late)
groupby(xs, date), groupby(ys, date)

# It still has to be the same item, in the same list.
def place_in(queue, one):
    return bisect(queue, one.date, key=date)
def place_of_next(queue, one):
    one = one.next
    return bisect(queue, one.date, key=date)
xs = sorted(load(), key=date)  # A
a, b, c = xs[:], xs[:], xs[:]
a.insert(place_in(a, late), new)  # B
b.insert(place_of_next(b, new), new)  # C
place = place_in(xs, new)
place_in(c, new)
c.insert(place, new)  # D
groupby(a, date)  # unmet A B
groupby(b, date)  # unmet A C
groupby(c, date)  # unmet A D

# A function may give its caller's variable another item.
def place_in(queue, one):
    global new
    new = load_one()
    return bisect(queue, one.date, key=date)
xs, new = sorted(load(), key=date), load_one()  # A
place = place_in(xs, new)
xs.insert(place, new)  # B
groupby(xs, date)  # unmet A B

# Unseen code may change the attribute that picks a dict's list. A variable still has the same list.
groups = {k: sorted(v, key=date) for k, v in load()}  # A
queue = groups[new.district]
place = bisect(queue, new.date, key=date)
send_letter(new, place)
queue.insert(place, new)
bisect(groups[wanted], day, key=date)
place = bisect(groups[new.district], new.date, key=date)
send_letter(new, place)
groups[new.district].insert(place, new)  # B
bisect(groups[wanted], day, key=date)  # unmet A B
