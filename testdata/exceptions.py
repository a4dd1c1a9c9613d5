# A handler may start from the middle of its block.
xs = sorted(load(), key=date)  # A
try:
    xs.append(new)  # B
    check(new)
    xs.sort(key=date)
except ValueError:
    bisect(xs, day, key=date)  # unmet A B
else:
    bisect(xs, day, key=date)
xs.sort(key=date)

# Or from the middle of a statement.
xs = sorted(load(), key=date)
try:
    print(xs.reverse(), 1 / count, xs.reverse())
except ZeroDivisionError:
    xs.sort(key=date)

# A sort that fails leaves its list in any order.
xs = sorted(load(), key=date)
try:
    xs.sort(key=attrgetter("date", "rank"))
except TypeError:
    xs.sort(key=date)

# A handler can make up for the block.
try:
    xs = sorted(load(), key=date)  # A
except OSError:
    xs = []
xs.sort(key=date)  # needless A

# finally runs on every way out, and doesn't mix them up.
def find(xs):
    xs.sort(key=date)
    try:
        if late:
            xs.append(new)
            return
    finally:
        xs.sort(key=date)
def search(xs):
    try:
        xs.sort(key=date)  # A
    finally:
        print("done")
    xs.sort(key=date)  # needless A

# A break goes through finally.
xs = sorted(load(), key=date)  # A
while True:
    try:
        break
    finally:
        xs.reverse()  # B
bisect(xs, day, key=date)  # unmet A B

# An order outlasts a with block.
xs = load()
with open(path) as file:
    xs = sorted(read(file), key=date)
    office.waiting.sort(key=date)
bisect(xs, day, key=date)
bisect(office.waiting, day, key=date)

# Unless it suppresses exceptions.
from contextlib import suppress
xs = load()
with suppress(KeyError):  # A
    check()
    xs = sorted(xs, key=date)  # B
bisect(xs, day, key=date)  # unmet B A

# Another manager may swallow one too, so no sort is called needless on the strength of its block.
xs = list(load())
ys = list(load())
with forgiving():
    check()
    ys = xs
xs.sort(key=date)
ys.sort(key=date)
if ready:
    xs.sort(key=rank)
else:
    with forgiving():
        raise ValueError()
groupby(xs, rank)
xs.sort(key=rank)

# An assert's message is worked out when it fails.
xs = sorted(load(), key=date)
try:
    assert ready, xs.reverse()
except AssertionError:
    xs.sort(key=date)

# A path that needs a swallowed exception doesn't fail a search, whichever branch it's on.
xs = list(load())
if broken:
    with lock:
        raise ValueError()
else:
    xs.sort(key=date)
bisect(xs, day, key=date)
xs.sort(key=date)

# What unseen code makes for a with is none of the scripts' objects, but one that's kept may be.
class Desk:
    def __init__(self):
        self.queue = sorted(load())  # A
    def __enter__(self):
        return self.queue
    def find(self):
        bisect(self.queue, day)  # unmet A B C
def export():
    with database.cursor() as cursor, open(path) as file:
        copy_rows(cursor, file)
desk = load()
def admit():  # C
    with desk as rows:
        rows.append(new)  # B

# A search in a manager sees what the block has done.
from contextlib import contextmanager
@contextmanager
def checked(rows):
    rows.sort()  # A
    yield rows
    bisect(rows, day)  # unmet A B C
with checked(load()) as rows:  # C
    bisect(rows, day)
    rows.append(new)  # B
