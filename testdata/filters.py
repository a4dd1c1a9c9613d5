# No way of filtering loses an order.
xs = sorted(load(), key=attrgetter("district", "date"))  # A
wanted = attrgetter("district", "date")
sorted([a for a in xs if a.active], key=wanted)  # needless A
sorted((a for a in xs if a.active if a.size > 1), key=wanted)  # needless A
sorted(filter(lambda a: a.active, xs), key=wanted)  # needless A
sorted(filter(None, xs), key=wanted)  # needless A
sorted(islice(dropwhile(lambda a: a.size, xs), 2, 9), key=wanted)  # needless A
sorted([a for i, a in enumerate(xs, 1) if i % 2], key=wanted)  # needless A
sorted([a for a in xs for copy in range(2)], key=wanted)  # needless A
bisect([a for a in xs if is_eligible(a)], entry, key=wanted)
groupby(filter(is_eligible, xs), wanted)
groupby(compress(xs, flags), wanted)
groupby((a for a in xs if is_eligible(a)), wanted)

# Nor does a loop that appends.
xs = sorted(load(), key=date)  # A
large, small = [], []
for a in xs:
    if a.withdrawn:
        continue
    if a.size > 3:
        large.append(a)
    else:
        small.append(a)
large.sort(key=date)  # needless A
bisect(small, day, key=date)

# The blame goes back through a filter.
xs = sorted(load(), key=date)  # A
xs.append(new)  # B
ys = [a for a in xs if a.active]
bisect(ys, day, key=date)  # unmet A B
zs = load()  # C
groupby([a for a in zs if a.active], district)  # unknown C

# A list that already has items isn't a filter's, and nor is one that a loop fills twice.
xs = sorted(load(), key=date)  # A
out = []
for a in xs:
    out.append(a)
for a in xs:
    out.append(a)  # B
bisect(out, day, key=date)  # unmet A B
out.sort(key=date)
twice = [a for turn in range(2) for a in xs]
twice.sort(key=date)

# Nor is one that gets anything but the item.
xs = sorted(load(), key=date)
out = []
for a in xs:
    if a.partner:
        a = a.partner
    out.append(a)
out.sort(key=date)

# Nor one whose source is reordered meanwhile.
xs = sorted(load(), key=date)
out = []
for a in xs:
    out.append(a)
    insort(xs, new, key=date)
out.sort(key=date)

# The applicants of one district are in the order of the next key.
xs = sorted(load(), key=attrgetter("district", "date"))  # A
north = [a for a in xs if a.district == "north" and a.active]  # B
north.sort(key=date)  # needless B
bisect(north, entry, key=attrgetter("district", "date"))
bisect(list(filter(lambda a: place == a.district, xs)), day, key=date)
out = []
for a in xs:
    if a.district != place:
        continue
    out.append(a)
bisect(out, day, key=date)
bisect([a for a in xs if a.district != place], day, key=date)  # unmet A
bisect([a for a in xs if a.district == place or a.urgent], day, key=date)  # unmet A
bisect([a for a in xs if a.district == a.wish], day, key=date)  # unmet A

# Not if the district that's compared with changes.
xs = sorted(load(), key=attrgetter("district", "date"))
out = []
for a in xs:
    place = a.wish
    if a.district == place:
        out.append(a)
out.sort(key=date)

# A generator reads its list later.
xs = sorted(load(), key=date)  # A
active = (a for a in xs if a.active)
copies = (sorted(xs, key=date) for turn in range(2))
xs.reverse()  # B
bisect(list(active), day, key=date)  # unmet A B

# So does a generator function, but one that has started may have taken a copy.
def active(people):
    for a in people:
        if a.active:
            yield a
xs = load()  # A
early, started = active(xs), active(xs)
next(started)
xs.sort(key=date)
groupby(early, date)
groupby(started, date)  # unknown A

# One that only filters leaves both orders certain, if it's read at once.
def within(people, wanted):
    for a in people:
        if a.district == wanted:
            yield a  # N
xs = sorted(load(), key=attrgetter("district", "date"))  # A
north = list(within(xs, "north"))
north.sort(key=date)  # needless N
xs.sort(key=district)  # needless A

# Any other generator's items come from the call.
def twice(people):
    yield from people
    yield from people
xs = sorted(load(), key=date)
ys = list(twice(xs))  # A
bisect(ys, day, key=date)  # unknown A
bisect(xs, day, key=date)

# A set has no order.
xs = sorted(load(), key=date)
sorted({a for a in xs}, key=date)
sorted(set(xs), key=date)

# A filter in a loop can read the list that it made in the last turn.
xs = sorted(load(), key=date)
while more():
    xs = [a for a in xs if a.active]
for rule in rules:
    kept = []
    for a in xs:
        if rule(a):
            kept.append(a)
    xs = kept
bisect(xs, day, key=date)

# The lists of two earlier turns may still be one.
first = second = []
while more():
    xs = sorted(load(), key=date)
    first.append(new)
    if late:
        bisect(xs, day, key=date)
        first = xs
    if early:
        second = xs
first.sort(key=date)  # C
second.append(new)  # D
bisect(first, day, key=date)  # unmet C D

# These are filters too.
xs = sorted(load(), key=date)  # A
bisect([a for a, is_wanted in zip(xs, flags) if is_wanted], day, key=date)
bisect([a for n, a in zip(count(), xs) if n % 2], day, key=date)
bisect(list(dict.fromkeys(xs)), day, key=date)
first, *rest = xs
bisect(rest, day, key=date)
out = []
for a in xs:
    if a.active:
        out += [a]
    elif a.urgent:
        out.extend([a])
bisect(out, day, key=date)

# A loop over rising indexes is a filter, and one over falling indexes is a reversal too.
xs = sorted(load(), key=attrgetter("district", "date"))  # A
north = [xs[i] for i in range(len(xs)) if xs[i].district == "north"]  # N
north.sort(key=date)  # needless N
districts = [xs[i].district for i in range(first, last)]
bisect(districts, "north")
back = [xs[i] for i in range(len(xs) - 1, -1, -1)]  # B
bisect(back, "north", key=district)  # unmet A B

# A bound that isn't known may be negative, which is enough to need the sort.
xs = sorted(load(), key=date)
some = [xs[i] for i in range(len(xs) - 3, len(xs))]
some.sort(key=date)

# A generator of keys works them out as it's read, so a change to an item counts until then.
def dates_of(people):
    for a in people:
        yield a.date
xs = sorted(load(), key=date)  # A
late, lazy = dates_of(xs), (a.date for a in xs)
xs[0].date = today  # B
bisect(list(late), day)  # unmet A B
bisect(list(lazy), day)  # unmet A B
