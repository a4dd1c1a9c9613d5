# Sorted tuples are in the order of their first places.
pairs = sorted(load())  # A
groupby(pairs, itemgetter(0))
bisect(pairs, entry, key=itemgetter(0, 1))
bisect([day for day, name in pairs], today)
groupby(pairs, itemgetter(1))  # unmet A

# They may be of a class with an order of its own, so a sort by that place isn't needless.
pairs = sorted(load())
sorted([pair[0] for pair in pairs])
pairs.sort(key=itemgetter(0))

# A search for a short tuple needs only those places.
pairs = sorted(load(), key=itemgetter(0))  # A
bisect(pairs, (today,))
bisect(pairs, (today, name))  # unmet A

# Sorted dates are in the order of their years, but not of their months.
xs = sorted(load(), key=lambda a: (a.district, -a.date))  # A
groupby(xs, lambda a: (a.district, a.date.year, a.date.month))
groupby(xs, lambda a: (a.district, a.date[:7]))
groupby(xs, lambda a: (a.district, a.date.month))  # unmet A
groupby(xs, lambda a: a.date.year)  # unmet A

# A year's districts aren't together just because each day's are.
xs = sorted(load(), key=attrgetter("date", "district"))  # A
groupby(xs, lambda a: (a.district, a.date.year))  # unmet A
groupby(xs, lambda a: (a.date.year, a.district))  # unmet A

# An insertion by a piece keeps the order of that piece, and not of the value.
xs = sorted(load(), key=date)  # A
insort(xs, new, key=lambda a: a.date.year)  # B
bisect(xs, 2026, key=lambda a: a.date.year)
bisect(xs, today, key=date)  # unmet A B

# A class with its own ordering isn't a date, though it has a year.
@dataclass(order=True)
class Applicant:
    rank: int
    year: int
    date: str
xs = sorted(load())  # A
groupby(xs, lambda a: a.year)  # unmet A
xs.sort(key=date)
groupby(xs, lambda a: a.date.date())

# Nor is it a tuple, though it has places.
class Applicant:
    def __init__(self, year):
        self.year = year
    def __getitem__(self, at):
        return self.row[at]
    def date(self):
        return self.row[1]
    def __lt__(self, other):
        return self.rank < other.rank
xs = sorted(load())  # A
groupby(xs, itemgetter(0))  # unmet A
groupby(xs, lambda a: a.year)  # unmet A
groupby(xs, lambda a: a.date())  # unmet A

# A named tuple is in the order of its first field, whatever the others are called.
class Applicant(NamedTuple):
    name: str
    year: int
xs = sorted(load())  # A
groupby(xs, itemgetter(0))
groupby(xs, lambda a: a.year)  # unmet A

# So is one that a call makes, and a class may inherit its ordering.
Applicant = namedtuple("Applicant", "name, year")
class Tenant(Person):
    def date(self):
        return self.moved_in
xs = sorted(load())  # A
groupby(xs, lambda a: a.year)  # unmet A
groupby(xs, lambda a: a.date())  # unmet A

# A year that comes first does lead, and a class that can't be sorted has no say.
Period = namedtuple("Period", ["year", "month"])
@dataclass
class Report:
    title: str
    year: int
xs = sorted(load())
groupby(xs, lambda a: (a.year, a.month))
