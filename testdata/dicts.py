# One pass that appends is a filter for each list, however the list is started.
from collections import defaultdict
xs = sorted(load(), key=attrgetter("district", "date"))
first, second, third, fourth = defaultdict(list), {}, dict(), {place: [] for place in places}
for a in xs:
    first[a.district].append(a)
    second.setdefault(a.district, []).append(a)
    if a.district not in third:
        third[a.district] = []
    third[a.district] += [a]
    if a.active:
        fourth[a.district].append(a)
bisect(first[place], day, key=date), bisect(second["North"], day, key=date)
bisect(third.get(place), day, key=date), bisect(fourth.get("North", []), day, key=date)

# The key and the list may have names, and the first item may start its list.
xs = sorted(load(), key=attrgetter("district", "rank", "date"))
first, second = {}, {}
for a in xs:
    key = (a.rank, a.district)
    group = first.setdefault(key, [])
    group.append(a)
    if key in second:
        second[key].append(a)
    else:
        second[key] = [a]
bisect(first[place], day, key=date), bisect(dict(second)[place], day, key=date)

# A list's items only agree on the key if every append is by it, and no list is under two keys.
xs = sorted(load(), key=attrgetter("district", "date"))  # A
mixed, shared, one = {}, {}, []
for a in xs:
    mixed.setdefault(a.district, []).append(a)
    mixed.setdefault(a.rank, []).append(a)
    shared.setdefault(a.district, one).append(a)
groupby(mixed[place], district), groupby(shared[place], district)
bisect(shared[place], day, key=date)  # unmet A

# A dict that's made of groups has their orders.
xs = sorted(load(), key=attrgetter("district", "date"))
first = dict((place, list(group)) for place, group in groupby(xs, district))
second = {}
for place, group in groupby(xs, district):
    second[place] = [a for a in group if a.active]
first["South"].append(new)
del first["West"]
bisect(first["North"], day, key=date), bisect(second.pop(place), day, key=date)
bisect(second[other], day, key=date)

# Spoiling one list counts for each reading that may be it, and sorting one says nothing of others.
groups = {place: sorted(load(place), key=date) for place in places}  # A
some, north = groups[place], groups["North"]
groups["South"].append(new)  # B
bisect(north, day, key=date), bisect(groups["West"], day, key=date)
bisect(some, day, key=date)  # unmet A B
groups[place].sort(key=date)
bisect(groups[place], day, key=date)
bisect(groups["South"], day, key=date)  # unmet A B
groups[other].reverse()  # C
bisect(north, day, key=date)  # unmet A C

# A list that's put in a dict is still the same list, and may be under several keys.
xs = sorted(load(), key=date)  # A
groups = {"North": xs, "South": xs, "West": xs[:]}
bisect(groups[place], day, key=date)
groups["North"].append(new)  # B
bisect(xs, day, key=date)  # unmet A B
bisect(groups["South"], day, key=date)  # unmet A B
bisect(groups["West"], day, key=date)

# Code that isn't followed may change the lists, or put others in their places.
@logged
def reset(place):
    third[place] = load()
first = {place: sorted(load(), key=date) for place in places}  # A
second = {place: sorted(load(), key=date) for place in places}  # B
third = {place: sorted(load(), key=date) for place in places}  # C
north = first["North"]
tidy(first)  # D
second.update(load())  # E
reset(place)  # F
bisect(north, day, key=date)  # unmet A D
bisect(second["North"], day, key=date)  # unmet B E
bisect(third["North"], day, key=date)  # unmet C F

# A dict that's cleared can be filled again, and a sort of one of its lists can be needless.
xs = sorted(load(), key=date)  # A
groups = {"North": [new]}
groups.clear()
for a in xs:
    groups.setdefault(a.district, []).append(a)
groups[place].sort(key=date)  # needless A

# A loop that sorts every list establishes the order for all, whatever the dict, and keeps the ties.
def by_values(groups):
    for people in groups.values():
        people.sort(key=date)
    for number, (place, people) in enumerate(sorted(groups.items())):
        people.sort(key=rank)
    bisect(groups["North"], 1, key=attrgetter("rank", "date"))
def by_keys(office):
    for place in office.groups:
        office.groups[place].sort(key=date)
    return [bisect(people, day, key=date) for people in office.groups.values()]
def by_copies(groups):
    for place, people in groups.items():
        groups[place] = sorted(people, key=date)
    for place in list(groups.keys()):
        groups[place] = [a for a in groups[place] if a.active]
    bisect(dict(sorted(groups.items()))[some], day, key=date)

# It counts for a list that has a name, and may add to each before it sorts it.
groups = {}
for a in load():
    groups.setdefault(a.district, []).append(a)
north = groups["North"]
for people in groups.values():
    people.append(new)
    people.sort(key=date)  # A
bisect(north, day, key=date)
for people in groups.values():
    bisect(people, day, key=date)
    people.sort(key=date)  # needless A

# It says nothing if it may skip a list, stop early, sort a copy or spoil another.
def skips(groups):
    for people in groups.values():
        if people:
            continue
        people.sort(key=date)
    bisect(groups[place], day, key=date)  # A; unknown A
def stops(groups):
    for people in groups.values():
        people.sort(key=date)
        if done():
            break
    bisect(groups[place], day, key=date)  # B; unknown B
def copies(groups):
    for people in groups.values():
        people = sorted(people, key=date)
    bisect(groups[place], day, key=date)  # C; unknown C
def spoils(groups):
    for people in groups.values():
        groups[other].append(new)
        people.sort(key=date)
    bisect(groups[place], day, key=date)  # D; unknown D
def replaces(groups):
    for people in groups.values():
        people.sort(key=date)
        groups["North"] = list(load())
    bisect(groups[place], day, key=date)  # E; unknown E

# A list is still the same list, however it gets into a dict, even an object's own.
class Desk:
    pass
xs, groups, desk = load(), {}, Desk()
groups.update(north=xs)
shared = dict.fromkeys(places, xs)
desk.__dict__["queue"] = xs
groups["north"].sort(key=date)  # A
shared[place].sort(key=date)  # B
desk.queue.sort(key=date)  # C
xs.append(new)  # D
bisect(groups["north"], day, key=date)  # unmet A D
bisect(shared[place], day, key=date)  # unmet B D
bisect(desk.queue, day, key=date)  # unmet C D
