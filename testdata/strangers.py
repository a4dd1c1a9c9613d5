# A list from such an object has the order that its class keeps, however the object is come by.
class Desk:
    def __init__(self, people):
        self.queue = sorted(people, key=date)
    def add(self, one):
        self.queue.append(one)
        self.queue.sort(key=date)
def find(desk, desks):
    bisect(desk.queue, day, key=date), bisect(load().queue, day, key=date)
    desk.add(new)
    bisect(desk.queue, day, key=date)
    for desk in desks:
        bisect([a for a in desk.queue if a.is_open], day, key=date)
    if busy:
        desks[0].queue.pop()
    bisect(desks[0].queue, day, key=date)
    desk.queue.sort(key=date)

# It has only what all the classes with that attribute keep.
class Desk:
    def __init__(self, people):
        self.queue = sorted(people, key=lambda a: (a.date, a.rank))
        self.done = sorted(people, key=date)
class Counter:
    def __init__(self, people):
        self.queue = sorted(people, key=date)
        self.done = sorted(people, key=date)  # A
    def finish(self, one):  # C
        self.done.append(one)  # B
def find(desk):
    bisect(desk.queue, day, key=date)
    bisect(desk.done, day, key=date)  # unmet A B C

# A class that's given its list knows nothing of it, and nor does one that hasn't the attribute.
class Desk:
    def __init__(self, people):
        self.queue = people
def find(desk):
    bisect(desk.queue, day, key=date)  # A; unknown A
    bisect(desk.other, day, key=date)  # B; unknown B

# A change that's seen counts at once, even if it's undone later.
class Desk:
    def __init__(self, people):
        self.queue = sorted(people, key=date)  # A
def admit(desk):
    desk.queue.append(new)  # B
    bisect(desk.queue, day, key=date)  # unmet A B
    desk.queue.sort(key=date)

# So does one under another name.
class Desk:
    def __init__(self, people):
        self.queue = sorted(people, key=date)  # A
def admit(desks):  # C
    desks[0].queue.append(new)  # B
    bisect(desks[n].queue, day, key=date)  # unmet A B C
    desks[0].queue.sort(key=date)

# One class may start from another's list.
class Index:
    def __init__(self, desk):
        self.open = [a for a in desk.queue if a.is_open]
        self.late = list(desk.done)
    def find(self):
        bisect(self.open, day, key=date)
        bisect(self.late, day, key=date)  # unmet A B C
class Desk:
    def __init__(self, people):
        self.queue = sorted(people, key=date)
        self.done = sorted(people, key=date)  # A
    def finish(self, one):  # C
        self.done.append(one)  # B

# An object that's kept in a list, or whose constructor can't be followed, has its class's order.
class Desk:
    def __init__(self, *people):
        self.queue = sorted(people, key=date)
class Counter:
    def __init__(self, people):
        self.queue = sorted(people, key=rank)
desk = Desk(ann, bob)
bisect(desk.queue, day, key=date)
for counter in [Counter(load()), Counter(load())]:
    bisect(counter.queue, 1, key=rank)

# A getter or a method gives the order that it has when it's run alone, in each class that has it.
class Book:
    def pending(self):
        raise NotImplementedError
class Desk(Book):
    def __init__(self, people):
        self._queue = sorted(people, key=date)
        self._done = sorted(people, key=date)  # D
    def pending(self):
        return self._queue
    def of(self, place):
        return [a for a in self._queue if a.district == place]
    def finish(self, one):  # F
        self._done.append(one)  # E
    def ranked(self):
        return sorted(self._done, key=rank)
    @property
    def queue(self):
        return self._queue
    @property
    def copied(self):
        return list(self._queue)
    @property
    def done(self):
        return self._done
def find(desk):
    bisect(desk.pending(), day, key=date), bisect(desk.of("north"), day, key=date)
    bisect(desk.queue, day, key=date), bisect(desk.copied, day, key=date)
    bisect(desk.ranked(), 1, key=rank)
    bisect(desk.done, day, key=date)  # unmet D E F

# What a method gave is still its object's list.
class Desk:
    def __init__(self, people):
        self._queue = sorted(people, key=date)  # A
    def pending(self):
        return self._queue
    def clear(self):
        self._queue.clear()
def admit(desk):  # C
    queue = desk.pending()
    desk._queue.append(new)  # B
    bisect(queue, day, key=date)  # unmet A B C
    desk._queue.sort(key=date)

# One class's getter says nothing of another's attribute, and an iterator has no order to keep.
class Desk:
    def __init__(self, people):
        self._queue = sorted(people, key=date)
    @property
    def queue(self):
        return self._queue
    def each(self):
        return iter(self._queue)
class Counter:
    def __init__(self, people):
        self.queue = people
def find(desk):
    bisect(desk.queue, day, key=date)  # A; unknown A
    for _ in groupby(desk.each(), key=date):  # B; unknown B
        pass
