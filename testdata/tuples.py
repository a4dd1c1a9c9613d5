# Lists that are returned together keep their own orders, however they're taken out.
def both(xs):
    return sorted(xs, key=date), len(xs), sorted(xs, key=rank)  # A
early, size, best = both(load())
bisect(early, day, key=date), bisect(best, 1, key=rank)
bisect(best, day, key=date)  # unmet A
pair = both(load())
bisect(pair[0], day, key=date), bisect(pair[-1], 1, key=rank)
first, *rest = pair
*others, last = pair
bisect(first, day, key=date), bisect(last, 1, key=rank)
bisect(pair[which], day, key=date)  # B; unknown B

# Each is a list of its own, and a change to one leaves the other's sort needless.
def split(xs):
    return [a for a in xs if a.active], [a for a in xs if not a.active]
active, lapsed = split(sorted(load(), key=date))  # A
lapsed.append(new)  # B
active.sort(key=date)  # needless A
groups[place].append(new)
bisect(active, day, key=date)
bisect(lapsed, day, key=date)  # unmet A B

# A list that's in a tuple is the same list.
def twice(xs):
    return xs, (xs, 0)
xs = load()
first, (second, _) = twice(xs)
first.sort(key=date)  # A
bisect(xs, day, key=date)
second.append(new)  # B
bisect(first, day, key=date)  # unmet A B
xs.sort(key=date)  # C
for each in twice(xs):
    each.reverse()  # D
bisect(xs, day, key=date)  # unmet C D

# Each return is a branch, and None takes nothing away.
def pick(xs):
    if not xs:
        return None
    if urgent:
        return sorted(xs, key=date), sorted(xs, key=date)  # A
    return sorted(xs, key=date), xs
early, late = pick(load())
bisect(early, day, key=date)
late.sort(key=date)

# Code that's given the tuple may change its lists.
def both(xs):
    return sorted(xs, key=date), []  # A
pair = both(load())
tidy(pair)  # B
bisect(pair[0], day, key=date)  # unmet A B

# A tuple that has grown has other places.
pair = (load(), sorted(load(), key=date))
pair += (load(),)
bisect(pair[-1], day, key=date)  # A; unknown A

# A loop that nests tuples ends.
xs = sorted(load(), key=date)
nest = None
while more():
    nest = (xs, nest, nest)
bisect(nest[0], day, key=date)
