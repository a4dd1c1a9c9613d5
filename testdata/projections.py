# A list of keys is sorted if its items were sorted by that key.
xs = sorted(load(), key=attrgetter("date", "rank"))  # A
dates = [a.date for a in xs if a.active]
dates.sort()  # needless A
bisect(list(map(date, xs)), day)
bisect([(a.date, a.rank) for a in xs], entry)
bisect([-a.date for a in reversed(xs)], day)
bisect([a.rank for a in xs], 1)  # unmet A
ranks = [-a.date for a in xs]  # B
bisect(ranks, 1)  # unmet B

# The blame goes back to the list that the keys came from.
xs = sorted(load(), key=date)  # A
xs.append(new)  # B
dates = []
for a in xs:
    dates.append(a.date)
bisect(dates, day)  # unmet A B

# A tuple's places keep their own keys.
xs = sorted(load(), key=attrgetter("district", "date"))  # A
rows = [(a.name, a.date, a.district) for a in xs]
rows.sort(key=itemgetter(2, 1))  # needless A
groupby([place for name, day, place in rows])
rows.sort(key=itemgetter(2, 0))

# Two kinds of value in one list have no order.
xs = sorted(load(), key=attrgetter("date", "rank"))
out = []
for a in xs:
    out.append(a.date)
    out.append(a.rank)
out.sort()
scaled = []
for a in [first]:
    for factor in (2, 1):
        scaled.append(a.date * 2)
        scaled.append(a.date * 2 * factor)
scaled.sort()

# A group is in the order of the next keys.
xs = sorted(load(), key=attrgetter("district", "date"))  # A
for place, group in groupby(xs, district):  # B
    members = sorted(group, key=date)  # needless B
for place, group in groupby(xs, district):
    for day, same_day in groupby(group, date):
        groupby(same_day, rank)  # unmet A

# The groups' labels are sorted too.
xs = sorted(load(), key=district)  # A
places = [place for place, group in groupby(xs, district)]
places.sort()  # needless A

# A starred part moves the places after it.
xs = sorted(load(), key=date)  # A
rows = [(*a.names[:], a.date) for a in xs]
groupby(rows, itemgetter(1))  # unmet A

# A group may not agree on a key that the loop changes.
xs = sorted(load(), key=district)
for place, group in groupby(xs, district):
    members = sorted(group, key=district)
    xs[-1].district = place

# A grouping reads its list when it's used, and not when it's made.
xs = sorted(load(), key=district)  # A
first = groupby(xs, district)
for place, group in first:
    print(place)
later = groupby(xs, district)  # unmet A B
xs.sort(key=date)  # B
for place, group in later:
    print(place)

# One item's values aren't in order, if it gives more than one.
dates = []
for a in [first]:
    dates.append(a.date)
    a.date = today
    dates.append(a.date)  # B
bisect(dates, day)  # unmet B
scores = []
for a in [first]:
    bonus = a.size * 2
    scores.append(a.rank + bonus)
bisect(scores, 1)

# A list's one item isn't one item long.
sorted(list(*[load()]))
