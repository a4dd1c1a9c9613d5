# A list that's in a dict is one list, however it's looked up.
groups = load()
north = groups["north"]
north.sort(key=date)  # A
groups["south"].append(new)
bisect(north, day, key=date)
groups[new.district].append(new)  # B
bisect(north, day, key=date)  # unmet A B
groups["north"].sort(key=date)  # C
for group in groups.values():
    group.append(new)  # D
bisect(groups["north"], day, key=date)  # unmet C D

# So is one that an object keeps.
class Office:
    def __init__(self, waiting):
        self.queue = waiting
xs = load()
office = Office(xs)
xs.sort(key=date)  # A
office.queue.pop()
office.queue.sort(key=date)
bisect(xs, day, key=date)
office.queue.append(new)  # B
bisect(xs, day, key=date)  # unmet A B

# And a parameter's default.
waiting = sorted(load(), key=date)  # A
def admit(one, to=waiting):
    to.append(one)  # B
admit(new)
bisect(waiting, day, key=date)  # unmet A B

# An entry may be another list once its dict is changed, under any name.
def put(table, name, value):
    table[name] = value  # B
groups = load()
groups[place].sort(key=date)  # A
put(groups, place, load())
bisect(groups[place], day, key=date)  # unmet A B

# A list that's new in this turn isn't one that an earlier turn put away.
done = []
while more():
    xs = sorted(load(), key=date)
    if done:
        done[-1].append(marker)
    bisect(xs, day, key=date)
    done.append(xs)

# Giving an iterator away doesn't give away its list.
def report(office):
    office.waiting.sort(key=district)
    for place, group in groupby(office.waiting, district):
        show(group)
    groupby(office.waiting, district)
