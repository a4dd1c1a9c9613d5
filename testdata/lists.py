# Whatever adds items destroys the order.
xs = sorted(load(), key=date)  # A
xs.append(new)  # B
bisect(xs, day, key=date)  # unmet A B
xs.sort(key=date)  # C
ys = [new] + xs  # D
groupby(ys, date)  # unmet C D
xs += late  # E
groupby(xs, date)  # unmet C E
xs.sort(key=date)  # F
xs.insert(0, new)  # G
groupby(xs, date)  # unmet F G
xs.sort(key=date)  # H
xs[0] = new  # I
groupby(xs, date)  # unmet H I

# Unless there was nothing there before.
xs = sorted(load(), key=date)  # A
ys = []
ys.extend(xs)
ys.sort(key=date)  # needless A
zs = list() + xs
zs.sort(key=date)  # needless A
ys.clear()  # B
ys.append(new)
ys.sort(key=rank)  # needless B
ys.append(new)
ys.sort(key=rank)

# Unseen code may have filled a list that was empty.
def fill():
    waiting.append(first)
waiting = []
run(fill)
waiting.append(second)
waiting.sort(key=date)

# insort needs the order, and keeps it, but not the tie-breakers.
xs = sorted(load(), key=attrgetter("district", "date"))  # A
insort(xs, new, key=district)  # B
xs.sort(key=district)  # needless A
bisect(xs, wanted, key=attrgetter("district", "date"))  # unmet A B
insort_left(xs, new, key=rank)  # unmet B

# Removing items, copying and slicing keep the order.
import copy
xs = sorted(load(), key=date)  # A
xs.pop(0)
xs.remove(gone)
del xs[3], xs[5:]
ys = copy.copy(list(xs[1:100:2]).copy())
ys.sort(key=date)  # needless A
ys.append(new)
xs[:] = xs[:10]
xs.sort(key=date)  # needless A

# A reversal turns every key around.
xs = sorted(load(), key=attrgetter("district", "date"))  # A
xs.reverse()  # B
groupby(xs, district)
bisect(xs, place, key=district)  # unmet A B
bisect(xs[::-1], place, key=district)
ys = list(reversed(xs))  # C
ys.sort(key=attrgetter("district", "date"))  # needless C
zs = xs[::step]  # D
groupby(zs, district)  # unmet A D

# Reversing isn't the same as sorting in reverse, which leaves the ties as they were.
xs = sorted(load(), key=date)
xs.sort(key=rank)
xs.reverse()
xs.sort(key=lambda a: (-a.rank, a.date))

# An iterator only has the order until its list is changed.
xs = sorted(load(), key=date)  # A
backward = reversed(xs)
xs.sort(key=rank)  # B
groupby(backward, date)  # unmet A B

# A shuffle destroys the order.
import random
xs = list(range(10))  # A
bisect(xs, 3)
random.shuffle(xs)  # B
bisect(xs, 3)  # unmet A B

# A list that's in a container can be changed through it.
xs = sorted(load(), key=date)  # A
holder = [xs]
holder[0].append(new)  # B
bisect(xs, day, key=date)  # unmet A B
xs.sort(key=date)

# A change to a container moves the lists in it.
rows = list(load())
same = rows
rows[0].sort(key=date)
same.reverse()
rows[0].sort(key=date)

# A change to an item's own list can change its key.
xs = sorted(load(), key=lambda a: len(a.children))
xs[0].children.append(baby)
xs.sort(key=lambda a: len(a.children))

# Counting, and filling other containers, change no list.
xs = sorted(load(), key=date)  # A
count = 0
count += xs[0].size
seen = set()
seen.add(xs[0].name)
names = []
names.append(xs[0].name)
xs.sort(key=date)  # needless A

# update and setattr change fields.
rows = sorted(load(), key=itemgetter("date"))  # A
rows[0].update(date=today)  # B
groupby(rows, itemgetter("date"))  # unmet A B
xs = sorted(load(), key=date)  # C
setattr(xs[0], "rank", 1)
groupby(xs, date)
setattr(xs[0], field, 1)  # D
groupby(xs, date)  # unmet C D

# max may return one of its arguments, and a defaultdict any list.
from collections import defaultdict
xs, ys = [first, second], [third]
longer = max(xs, ys, key=len)
longer.sort(key=date)
xs.append(new)
longer.sort(key=date)
zs = [first, second]
found = defaultdict(lambda: zs)[0]
found.sort(key=date)
zs.append(new)
found.sort(key=date)
