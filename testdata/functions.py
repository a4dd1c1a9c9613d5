# A function can establish an order, or destroy one.
def by_date(items):
    return sorted(items, key=date)  # A
def add(items, new):
    items.append(new)  # B
ys = by_date(load())
xs = by_date(load())
xs.sort(key=date)  # needless A
add(xs, new)
bisect(xs, day, key=date)  # unmet A B
bisect(ys, day, key=date)

# A function that only reads a list leaves it as it was.
def show(items):
    for a in items:
        print(a.name)
xs = sorted(load(), key=date)  # A
show(xs)
xs.sort(key=date)  # needless A

# A search in a function is judged by its callers.
def find(items, day):
    return bisect(items, day, key=date)  # unmet A B
def main():
    xs = sorted(load(), key=date)
    find(xs, today)
    ys = sorted(load(), key=rank)  # A
    find(day=today, items=ys)  # B

# Unless it may have others.
def find(items):  # A
    return bisect(items, day, key=date)  # unknown A
find(sorted(load(), key=date))
register(find)

# A sort in a function is needed if any caller could need it.
def first(items):
    items.sort(key=date)
    return items[0]
first(sorted(load(), key=date))

# Keys and flags can be passed in.
def arrange(items, key, newest_first=False):
    items.sort(key=key, reverse=newest_first)  # A
def by_field(items, field, *, keep=False):
    if keep:
        return items
    return sorted(items, key=lambda a: a[field])
xs = load()
arrange(xs, date)
bisect(xs, day, key=date)
arrange(xs, lambda a: a.rank, newest_first=True)
bisect(xs, 1, key=rank)  # unmet A
bisect(by_field(load(), "date"), day, key=itemgetter("date"))

# Each return is a branch.
def pick(items):
    if urgent:
        return sorted(items, key=attrgetter("district", "rank"))  # A
    for a in items:
        if a.late:
            return None
    return sorted(items, key=attrgetter("district", "date"))  # B
groupby(pick(load()), district)
groupby(pick(load()), attrgetter("district", "date"))  # unmet B B A

# A function can change a global, or a variable around it.
def admit():
    waiting.append(new)  # B
def reload():
    global others
    others = sorted(load(), key=date)
waiting = sorted(load(), key=date)  # A
admit()
reload()
bisect(waiting, day, key=date)  # unmet A B
bisect(others, day, key=date)

# A recursive call or a generator isn't followed.
def walk(items):
    items.sort(key=date)
    if more:
        walk(items)
    items.sort(key=date)
def changes(items):
    yield 1
    items.reverse()
xs = load()
steps = changes(xs)
xs.sort(key=date)
list(steps)
xs.sort(key=date)

# A method that isn't followed still sets its fields.
class Applicant:
    def promote(self):
        self.rank += 1
xs = sorted(load(), key=attrgetter("district", "rank"))  # A
xs[0].promote()  # B
groupby(xs, district)
groupby(xs, attrgetter("district", "rank"))  # unmet A B

# An exception in a function reaches the caller's handler.
def flip(items):
    items.reverse()
    check()
    items.reverse()
xs = sorted(load(), key=date)
try:
    flip(xs)
except ValueError:
    xs.sort(key=date)

# A search is judged wherever it's written, and from every function that can lead to it.
def in_a_target(xs):  # A
    del xs[bisect(xs, day)]  # unknown A
def in_a_default(xs):  # B
    return lambda at=bisect(xs, day): at  # unknown B
def use(search, xs):
    search(xs, day)  # unknown C D
def passes_it(xs):  # C
    use(bisect, xs)  # D
def inner(xs):
    bisect(xs, day)  # unknown E F
def middle(xs):
    inner(xs)
def outer(xs):  # E
    return [middle(xs) for turn in turns]  # F

# A function with no search of its own can still change a table.
BANDS = [30, 90]  # A
def widen():
    BANDS.append(7)  # B
def band():
    bisect(BANDS, days)  # unmet A B

# A search that's looked up in a table or a field isn't checked.
searches = {"left": bisect_left}
searches[side](load(), day)
office.search = bisect_left
office.search(load(), day)
