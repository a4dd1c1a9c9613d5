# A key that holds the whole item is cut off there.
xs = sorted(load(), key=lambda a: (a.district, a))  # A
xs[0].rank = 9  # B
groupby(xs, district)
bisect(xs, entry, key=lambda a: (a.district, a))  # unmet A B

# An item is one thing, whichever list it's reached through.
people = load()
xs = sorted(people)  # A
by_name = {a.name: a for a in people}
names = sorted(by_name)
by_name["Ann"].notes.append("moved")  # B
bisect(xs, entry)  # unmet A B
bisect(names, "Ann")

# Or if it had a name before it was put in one.
ann = ["North", "Ann"]
rows = sorted([ann, ["South", "Bo"]])  # A
ann.reverse()  # B
groupby(rows, itemgetter(0))  # unmet A B

# A slice reads only its own places.
rows = sorted(load(), key=lambda r: r[:2])  # A
for row in rows:
    row[2] = "sent"
    row[3].append("letter")
groupby(rows, lambda r: r[:2])
del rows[0][0]  # B
groupby(rows, lambda r: r[:2])  # unmet A B

# A place isn't changed by the others, unless they move it.
rows = sorted(load(), key=itemgetter(0))  # A
rows[0][1] = "Ann"
rows[0].append("sent")
for row, n in zip(rows, numbers):
    row[2].sort()
groupby(rows, itemgetter(0))
rows[1].insert(0, "North")  # B
groupby(rows, itemgetter(0))  # unmet A B

# A place that's counted from the end is moved by an append.
rows = sorted(load(), key=itemgetter(-2))  # A
rows[0].append("sent")  # B
groupby(rows, itemgetter(-2))  # unmet A B

# The places of a row that's written out are told apart too.
rows = sorted([["North", [], []], ["South", ["Bo"], []]], key=lambda r: len(r[1]))  # A
rows[0][2].append("letter")
groupby(rows, lambda r: len(r[1]))
rows[0][1].append("baby")  # B
groupby(rows, lambda r: len(r[1]))  # unmet A B

# What was in one place may be in any, once they've moved.
rows = load()
members = rows[0][2]
for row in rows:
    del row[0]
rows.sort(key=lambda r: len(r[1]))  # A
members.append("baby")  # B
groupby(rows, lambda r: len(r[1]))  # unmet A B

# A size isn't changed by moving or changing what's counted.
size = lambda h: len(h.members)
homes = sorted(load(), key=size)  # A
homes[0].members.sort()
homes[0].members[0].age += 1
homes[0].notes.append("visited")
groupby(homes, size)
members = homes[0].members
members += newborns  # B
groupby(homes, size)  # unmet A B
homes.sort(key=size)  # C
homes[0].members.add("baby")  # D
groupby(homes, size)  # unmet C D

# Adding to a number makes a new one.
xs = sorted(load(), key=rank)
for a in xs:
    score = a.rank
    score += a.days * 2
bisect(xs, 1, key=rank)

# A field that's compared whole is changed by any of its own.
xs = sorted(load(), key=attrgetter("home"))  # A
ys = sorted(xs, key=attrgetter("home.city"))
xs[0].home.phone = number  # B
groupby(xs, attrgetter("home"))  # unmet A B
groupby(ys, attrgetter("home.city"))

# A thing from elsewhere is taken for no list's item, but its fields go by their names.
homes = sorted(load(), key=lambda h: len(h["members"]))  # A
xs = sorted(load())
find("Ann").rank = 1
report = {"members": []}
report["members"].append(1)
bisect(xs, entry), groupby(homes, lambda h: len(h["members"]))
find("Bo").get("members").append("baby")  # B
groupby(homes, lambda h: len(h["members"]))  # unmet A B

# A list of a field's values is disturbed only by changes inside those values.
homes = load()
dates = sorted(parse(h.date) for h in homes)
pairs = sorted((h.date, h) for h in homes)  # A
by_first = sorted(pairs, key=itemgetter(0))
families = sorted(h.members for h in homes)  # B
for h in homes:
    h.date = today  # C
bisect(dates, today), bisect(families, entry), groupby(by_first, itemgetter(0))
bisect(pairs, entry)  # unmet A C
homes[0].members.pop()  # D
bisect(families, entry)  # unmet B D

# What holds the items isn't one of them.
from collections import defaultdict
def tally(office):
    office.rows = sorted(load())
    office.others = sorted(load())
    by_district = defaultdict(list)
    for row in office.rows:
        by_district[row[0]].append(row)
        by_district[row[0]].sort()
        office.count += 1
    bisect(office.rows, entry), bisect(office.others, entry)

# Nor is a copy of one, or a new one that isn't in the list yet.
import copy
rows = sorted(load())  # A
for line in lines:
    row = line.split(",")
    row[0] = row[0].title()
    insort(rows, row)
draft = list(rows[0])
draft[0] = "North"
copy.deepcopy(rows)[0][2].append("baby")
bisect(rows, entry)
draft[2].append("baby")  # B
bisect(rows, entry)  # unmet A B

# A change reaches a list that a later line of the loop puts the item in.
last = make()
while more():
    rows = sorted(known)  # A
    last[0] = "North"  # B
    bisect(rows, entry)  # unmet A B
    known.append(last)

# Or that a name has only come to by then.
xs = sorted(load())  # A
current = following = first_of(others)
while more():
    current.rank = 0  # B
    current, following = following, xs[0]
bisect(xs, entry)  # unmet A B

# Going round a loop again for that changes no other report.
xs = load()  # A
while more():
    xs.sort(key=date)
bisect(xs, day, key=date)  # unknown A

# A change to a key's table counts, under any name.
urgent = set()
xs = sorted(load(), key=lambda a: a.kind in urgent)  # A
same = urgent
same.add("flooded")  # B
groupby(xs, lambda a: a.kind in urgent)  # unmet A B

# Items don't agree on what a filter tested, once that's changed.
homes = sorted(load(), key=lambda h: (len(h.members), h.date))  # A
pairs = []
for h in homes:
    if len(h.members) == 2:
        pairs.append(h)
        h.members.extend(h.newborns)  # B
groupby(pairs, lambda h: len(h.members))  # unmet A B

# A key reads what its functions do, however many calls away, and no more.
def size(h):
    count = len(h.members)
    return count
def need(h):
    if h.home.is_damp:
        return BONUS["damp"] + size(h)
    return size(h)
BONUS = {"damp": 2}
homes = sorted(load(), key=need)  # A
homes[0].contacted = True
homes[0].home.phone = number
homes[0].members.reverse()
groupby(homes, need)
homes[0].members = []  # B
groupby(homes, need)  # unmet A B
homes.sort(key=need)  # C
BONUS["damp"] = 3  # D
groupby(homes, need)  # unmet C D
homes.sort(key=need)  # E
BONUS = {}  # F
groupby(homes, need)  # unmet E F

# The same goes for its methods and properties.
class Home:
    @property
    def size(self):
        return self.adults() + len(self.children)
    def adults(self):
        return sum(1 for m in self.members if m.age >= 18)
homes = sorted(load(), key=attrgetter("size"))  # A
homes[0].notes.append("visited")
groupby(homes, attrgetter("size"))
homes[0].members[1].age += 1  # B
groupby(homes, attrgetter("size"))  # unmet A B

# A key function that isn't seen may read all of the item.
xs = sorted(load(), key=score)  # A
xs[0].contacted = True  # B
groupby(xs, score)  # unmet A B

# A method changes what it's seen to, in the thing that it's called on.
class Home:
    def welcome(self, baby):
        self.remember(self.members, baby)
    @staticmethod
    def remember(people, one):
        people.append(one)
    def visit(self):
        self.notes.append("visited")
class Office:
    def count(self, home):
        self.total += 1
    def first(self):
        return self.homes[0]
office = Office()
office.homes = load()
homes = sorted(office.homes, key=lambda h: len(h.members))  # A
whole = sorted(homes)  # B
for h in homes:
    office.count(h)
bisect(whole, entry)
office.first().visit()  # C
bisect(whole, entry)  # unmet B C
groupby(homes, lambda h: len(h.members))
homes[0].welcome("baby")  # D
groupby(homes, lambda h: len(h.members))  # unmet A D

# So does one that's named like a list's, a property, and a function that isn't followed.
class Applicant:
    def remove(self, points):
        self.rank -= points
    @property
    def level(self):
        return self.rank
    @level.setter
    def level(self, value):
        self.rank = value
    @property
    def family(self):
        return self.members
def demote(applicant, *reasons):
    applicant.members.clear()
xs = sorted(load(), key=lambda a: (len(a.members), a.rank))  # A
ys = xs[:]
xs[0].remove(1)  # B
groupby(xs, lambda a: (len(a.members), a.rank))  # unmet A B
xs.sort(key=rank)  # C
xs[0].level = 1  # D
groupby(xs, rank)  # unmet C D
xs[0].family.pop()  # E
groupby(ys, lambda a: len(a.members))  # unmet A E
xs.sort(key=lambda a: a.members)  # F
demote(xs[0], "late")  # G
groupby(xs, lambda a: a.members)  # unmet F G

# A class's own ordering reads only what it's seen to.
class Applicant:
    def __init__(self, rank, household):
        self.rank, self.members, self.notes = rank, household, []
    def __lt__(self, other):
        return isinstance(other, Applicant) and self.need() < other.need()
    def need(self):
        return (self.rank, len(self.members), BONUS["damp"])
    def contact(self):
        self.contacted = True
family = ["Ann"]
xs = sorted([Applicant(1, family), Applicant(2, [])])  # A
for a in xs:
    a.contact()
    a.notes.append("letter sent")
others = [Applicant(3, [])]
others[0].rank = 9
insort(xs, Applicant(4, []))
family.append("baby")  # B
bisect(xs, entry)  # unmet A B
xs.sort()  # C
BONUS["damp"] = 2  # D
bisect(xs, entry)  # unmet C D

# So does a dataclass's. A key that takes the whole object for something else reads it all.
@dataclass(order=True)
class Applicant:
    rank: int
    notes: list = field(compare=False)
xs = sorted(Applicant(rank, []) for rank in load())  # A
ys = sorted(xs, key=repr)  # B
xs[0].notes.append("letter sent")  # C
bisect(xs, entry)
bisect(ys, text, key=repr)  # unmet B C
find("Ann").rank = 9  # D
bisect(xs, entry)  # unmet A D

# Items from elsewhere may have any ordering, such as one of the scripts' own.
@dataclass(order=True)
class Applicant:
    date: int
xs = sorted(load())  # A
dates = sorted(a.date for a in xs)
find("Ann").date = today  # B
bisect(xs, entry), bisect(dates, today)  # unmet A B
xs.sort()  # C
xs[0].contacted = True  # D
bisect(xs, entry)  # unmet C D

# Making an object changes no other, unless its __init__ does.
class Person:
    def __init__(self, rank, name=None):
        self.rank = rank
class Adult(Person):
    def __init__(self):
        Person.__init__(self, 1)
class Baby(Person):
    def __init__(self, home):
        super().__init__(0)
        home.members.append(self)  # B
homes = sorted(load(), key=lambda h: (h.rank, len(h.members)))  # A
Adult()
Baby(homes[0])
groupby(homes, rank)
groupby(homes, lambda h: (h.rank, len(h.members)))  # unmet A B

# A change is seen through map, a generator, an object's dict and a keyword.
def promote(a):
    a.rank = 0
def urgent():
    yield from xs
xs = sorted(load())  # A
list(map(promote, xs))  # B
bisect(xs, entry)  # unmet A B
xs.sort()  # C
next(urgent()).rank = 1  # D
bisect(xs, entry)  # unmet C D
xs.sort()  # E
xs[0].__dict__.update(changes)  # F
bisect(xs, entry)  # unmet E F
family = []
homes = sorted([Home(members=family), Home(members=[])], key=lambda h: len(h.members))  # G
family.append("baby")  # H
groupby(homes, lambda h: len(h.members))  # unmet G H

# A list that's given to a class which isn't seen may be in any of the object's fields.
family = []
homes = sorted([Home("North", family), Home("South", [])], key=lambda h: len(h.members))  # A
homes[0].notes.append("visited")
groupby(homes, lambda h: len(h.members))
family.append("baby")  # B
groupby(homes, lambda h: len(h.members))  # unmet A B

# It isn't taken for an item of a list that such a call returns.
rows = list(load())
kept = dedupe(rows)
kept.sort()
rows.append(late)
bisect(kept, entry)

# A table of constants isn't as it was written once a row of it is changed.
BANDS = [[30, "low"], [90, "high"]]  # A
def widen():
    for band in BANDS:
        band[0] += extra  # B
    bisect(BANDS, [days])  # unmet A B
LIMITS = [30, 90]
def grace():
    limit = LIMITS[0]
    limit += extra
def band():
    bisect(LIMITS, days)

# A key can read a field that the class's own ordering ignores.
class Applicant:
    def __init__(self, priority, offers):
        self.priority = priority
        self.offers = offers
    def __lt__(self, other):
        return self.priority < other.priority
waiting = [Applicant(1, [10]), Applicant(1, [20]), Applicant(1, [30])]
by_priority = sorted(waiting)
waiting.sort(key=lambda a: a.offers[-1])  # A
by_offers = sorted(by_priority, key=lambda a: a.offers)  # B
offers = sorted(a.offers for a in by_priority)  # C
waiting[0].offers.append(40)  # D
bisect_left(by_priority, entry)
bisect_left(waiting, 20, key=lambda a: a.offers[-1])  # unmet A D
bisect_left(by_offers, [20], key=lambda a: a.offers)  # unmet B D
bisect_left(offers, [20])  # unmet C D

# Or one that a dataclass doesn't compare.
@dataclass(order=True)
class Applicant:
    rank: int
    info: dict = field(compare=False)
points = lambda a: a.info["points"]
xs = sorted([Applicant(1, {"points": 1}), Applicant(1, {"points": 2})], key=points)  # A
xs[0].info["seen"] = True
bisect(xs, 2, key=points)
xs[0].info.update(points=9)  # B
bisect(xs, 2, key=points)  # unmet A B

# The ordering of what holds a list, or a key's table, says nothing about those.
@dataclass(order=True)
class Office:
    number: int
    rows: list = field(compare=False)
    ranks: dict = field(compare=False)
office = Office(1, [[2], [1]], {"flooded": 1})
office.rows.sort()  # A
xs = sorted(load(), key=lambda a: office.ranks[a.kind])  # B
for row in office.rows:
    row.reverse()  # C
bisect(office.rows, entry)  # unmet A C
ranks = office.ranks
ranks[kind] = 9  # D
bisect(xs, 1, key=lambda a: office.ranks[a.kind])  # unmet B D

# A field that an object ignores is ignored by the tuples and dataclasses that compare the object.
# An ordering that's written by hand may still read it.
@dataclass(order=True)
class Home:
    city: str
    rooms: list = field(compare=False)
@dataclass(order=True)
class Tenant:
    home: Home
class Owner:
    def __init__(self, home):
        self.home = home
    def __lt__(self, other):
        return self.home.rooms < other.home.rooms
homes = [Home(city, []) for city in load()]
pairs = sorted((h, 0) for h in homes)
tenants = sorted(Tenant(h) for h in homes)
owners = sorted(Owner(h) for h in homes)  # A
by_home = sorted(owners, key=lambda a: a.home)
homes[0].phone = number
bisect(owners, entry)
homes[0].rooms.append("attic")  # B
bisect(pairs, entry), bisect(tenants, entry), bisect(by_home, entry, key=lambda a: a.home)
bisect(owners, entry)  # unmet A B

# One class's ordering doesn't hide a change from another's, in a list that has both.
class Plain:
    def __init__(self, offers): self.offers = offers
    def __lt__(self, other): return self.rank < other.rank
class Keen:
    def __init__(self, offers): self.offers = offers
    def __lt__(self, other): return self.offers < other.offers
shared = [10]
xs = sorted([Plain(shared), Keen(shared), Plain(shared)])  # A
shared.append(40)  # B
bisect(xs, entry)  # unmet A B

# What an ordering reads outside its object counts wherever the object is in an item.
class Home:
    def __init__(self, kind):
        self.kind = kind
    def __lt__(self, other):
        return BONUS[self.kind] < BONUS[other.kind]
@dataclass(order=True)
class Applicant:
    rank: int
    home: Home = field(compare=False)
BONUS = {"damp": 1}
people = [Applicant(rank, Home(kind)) for rank, kind in load()]
xs = sorted(people)
ys = sorted(people, key=lambda a: a.home)  # A
pairs = sorted((a.home, a.rank) for a in people)  # B
BONUS["damp"] = 9  # C
bisect(xs, entry)
bisect(ys, entry, key=lambda a: a.home)  # unmet A C
bisect(pairs, entry)  # unmet B C

# So does assigning a name that it reads.
class Applicant:
    def __lt__(self, other):
        return abs(self.date - today) < abs(other.date - today)
today = now()
xs = sorted(Applicant() for row in load())  # A
ys = sorted(load())  # B
dates = sorted(a.date for a in load())
today = now()  # C
bisect(xs, entry)  # unmet A C
bisect(ys, entry)  # unmet B C
bisect(dates, today)

# A method can assign a name that a key reads.
class Calendar:
    def advance(self):
        global today
        today += 1
    def show(self):
        today = now()
def distance(a):
    return abs(a.date - today)
xs = sorted(load(), key=distance)  # A
calendar.show()
bisect(xs, 1, key=distance)
calendar.advance()  # B
bisect(xs, 1, key=distance)  # unmet A B

# A dataclass's __post_init__ can give a list a second name, which its ordering reads.
@dataclass(order=True)
class Applicant:
    sort_index: list = field(init=False)
    offers: list = field(compare=False)
    def __post_init__(self):
        self.sort_index = self.offers
xs = sorted([Applicant([10]), Applicant([20])])  # A
insort(xs, Applicant([15]))
xs[0].offers.insert(0, 40)  # B
bisect(xs, entry)  # unmet A B

# A number can be a dict's new key.
homes = sorted(load(), key=lambda h: len(h.rent_by_year))  # A
homes[0].rent_by_year[2026] = 900  # B
groupby(homes, lambda h: len(h.rent_by_year))  # unmet A B

# A comparison that's assigned may read any field.
class Applicant:
    def __gt__(self, other):
        return self.date > other.date
    __lt__ = lambda self, other: self.rank < other.rank
xs = sorted(Applicant() for row in load())  # A
xs[0].rank = 9  # B
bisect(xs, entry)  # unmet A B
