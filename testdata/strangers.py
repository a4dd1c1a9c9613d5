# A list from such an object has the order that its class keeps, however the object is come by.
class Desk:
    def __init__(self, people):
        self.queue = sorted(people, key=date)
    def add(self, one):
        self.queue.append(one)
        self.queue.sort(key=date)
def find(desk, desks):
    bisect(desk.queue, day, key=date), bisect(load().queue, day, key=date)
    desk.add(new)
    bisect(desk.queue, day, key=date)
    for desk in desks:
        bisect([a for a in desk.queue if a.is_open], day, key=date)
    if busy:
        desks[0].queue.pop()
    bisect(desks[0].queue, day, key=date)
    desk.queue.sort(key=date)

# It has only what all the classes with that attribute keep.
class Desk:
    def __init__(self, people):
        self.queue = sorted(people, key=lambda a: (a.date, a.rank))
        self.done = sorted(people, key=date)
class Counter:
    def __init__(self, people):
        self.queue = sorted(people, key=date)
        self.done = sorted(people, key=date)  # A
    def finish(self, one):  # C
        self.done.append(one)  # B
def find(desk):
    bisect(desk.queue, day, key=date)
    bisect(desk.done, day, key=date)  # unmet A B C

# A class that's given its list knows nothing of it, and nor does one that hasn't the attribute.
class Desk:
    def __init__(self, people):
        self.queue = people
def find(desk):
    bisect(desk.queue, day, key=date)  # A; unknown A
    bisect(desk.other, day, key=date)  # B; unknown B

# A change that's seen counts at once, even if it's undone later.
class Desk:
    def __init__(self, people):
        self.queue = sorted(people, key=date)  # A
def admit(desk):
    desk.queue.append(new)  # B
    bisect(desk.queue, day, key=date)  # unmet A B
    desk.queue.sort(key=date)

# So does one under another name.
class Desk:
    def __init__(self, people):
        self.queue = sorted(people, key=date)  # A
def admit(desks):  # C
    desks[0].queue.append(new)  # B
    bisect(desks[n].queue, day, key=date)  # unmet A B C
    desks[0].queue.sort(key=date)

# One class may start from another's list.
class Index:
    def __init__(self, desk):
        self.open = [a for a in desk.queue if a.is_open]
        self.late = list(desk.done)
    def find(self):
        bisect(self.open, day, key=date)
        bisect(self.late, day, key=date)  # unmet A B C
class Desk:
    def __init__(self, people):
        self.queue = sorted(people, key=date)
        self.done = sorted(people, key=date)  # A
    def finish(self, one):  # C
        self.done.append(one)  # B

# An object that's kept in a list, or whose constructor can't be followed, has its class's order.
class Desk:
    def __init__(self, *people):
        self.queue = sorted(people, key=date)
class Counter:
    def __init__(self, people):
        self.queue = sorted(people, key=rank)
desk = Desk(ann, bob)
bisect(desk.queue, day, key=date)
for counter in [Counter(load()), Counter(load())]:
    bisect(counter.queue, 1, key=rank)
