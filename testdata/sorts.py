# A search needs its keys to come first.
xs = load()
xs.sort(key=date)  # A
bisect_left(xs, day, key=lambda a: a.date)
xs.sort(key=district)  # B
bisect(xs, place, key=attrgetter("district", "date"))
bisect_right(xs, day, key=date)  # unmet A B

# Nothing is known of a list that comes from elsewhere.
xs = load()  # A
groupby(xs, district)  # unknown A
def find(ys):  # B
    bisect(ys, day, key=date)  # unknown B

# A grouping takes its keys in any order and direction, but a search doesn't.
xs = sorted(load(), key=lambda a: (-a.rank, a.district, a.date))  # A
groupby(xs, key=lambda a: (a.district, a.rank))
groupby(xs, key=district)  # unmet A
bisect(xs, 3, key=rank)  # unmet A
bisect(xs, -3, key=lambda a: -a.rank)

# A sort by the keys that a list starts with does nothing.
xs = sorted(load(), key=date)
xs.sort(key=district)  # A
xs.sort(key=attrgetter("district", "date"))  # needless A
ys = sorted(xs, key=district)  # needless A
ys.sort(key=attrgetter("district", "rank"))

# A sort whose key survives as a tie-breaker is needed.
xs = load()
xs.sort(key=date)
xs.sort(key=district)
xs.sort(key=date)

# reverse=True turns the new keys around, and leaves the tie-breakers.
xs = sorted(load(), key=date)
xs.sort(key=rank, reverse=True)  # A
xs.sort(key=lambda a: (-a.rank, a.date))  # needless A
xs.sort(key=rank, reverse=0)

# A direction that isn't known gives no order.
xs = load()
xs.sort(key=date, reverse=newest_first)  # A
bisect(xs, day, key=date)  # unmet A
xs.sort(key=date, reverse=newest_first)

# sorted leaves its argument as it was.
xs = load()  # A
ys = sorted(xs)  # B
bisect(ys, 1)
bisect(xs, 1)  # unknown A
ys.sort()  # needless B

# A key that calls unknown code can be relied on, but may give other answers each time.
xs = load()
xs.sort(key=score)
groupby(xs, key=lambda a: score(a))
xs.sort(key=score)

# Arguments that can't be told apart make it an unknown call.
xs = sorted(load(), key=date)  # A
xs.sort(**options)  # B
bisect(xs, day, key=date)  # unmet A B

# A display of constants has the order that it's written in.
bisect([60, 70, 80], score)
limits = (3, 2, 1)  # A
bisect(limits, score)  # unmet A
one = [first]  # B
one.sort(key=date)  # needless B
two = [first, second]  # C
groupby(two, district)  # unmet C

# An assert can vouch for an order. It may be switched off, so it makes no sort needless.
xs = query("select * from applicants order by date")
assert xs == sorted(xs, key=date), "the query is out of order"
bisect(xs, day, key=date)
xs.sort(key=date)  # B
assert sorted(xs, key=date) == xs
xs.reverse()  # C
bisect(xs, day, key=date)  # unmet B C

# Calls that don't fit, and keys that have no formula, are taken in stride.
bisect(*arguments), sorted(), sorted(xs, xs, xs, xs), groupby(iterable=[], colour=1), reversed()
xs = sorted(load(), key=(f := keys[0]))  # A
groupby(xs, (f := keys[0]))  # unmet A
xs.sort(key=lambda a, limit=3: a.rank)
xs.sort(key=lambda a, limit=3: a.rank)

# A key is the same wherever it's written, whatever it's made of.
xs = sorted(load(), key=lambda a: f"{a.district}-{a.date:%Y}")  # A
groupby(xs, lambda b: f"{b.district}-{b.date:%Y}")
groupby(xs, lambda a: f"{a.district!r}-{a.date:%Y}")  # unmet A
xs.sort(key=lambda a: a.district in ["north", "south"])
groupby(xs, lambda a: a.district in ["north", "south"])
xs.sort(key=lambda a: sum(m.income for m in a.members))  # B
bisect(xs, limit, key=lambda home: sum(one.income for one in home.members))
xs[0].members[0].income = 0  # C
bisect(xs, limit, key=lambda a: sum(m.income for m in a.members))  # unmet B C

# Nor does such a part hide the others.
xs = sorted(load(), key=lambda a: (a.district, {"high": 0, "low": 1}[a.need], round(a.rent, ndigits=-2)))
groupby(xs, district)
xs.sort(key=lambda a: (a.date, *a.scores))
bisect(xs, day, key=date)
