# A method can establish an order, and each object has its own lists.
class Register:
    def __init__(self, people):
        self.entries = list(people)
    def add(self, one):
        self.entries.append(one)  # B
    def finish(self):
        self._sort()
    def _sort(self):
        self.entries.sort(key=date)  # A
north, south = Register(load()), Register(load())
south.finish()
north.finish()
north.entries.sort(key=date)  # needless A
south.add(new)
south.entries = load()
bisect(north.entries, day, key=date)
north.add(new)
bisect(north.entries, day, key=date)  # unmet A B

# A list that's stored without a copy is one list, even after unseen code, which makes sorts needed.
class Desk:
    def __init__(self, people):
        self.queue = people
    def add(self, one):
        self.queue.append(one)  # B
xs = load()
desk = Desk(xs)
notify()
xs.sort(key=date)  # A
bisect(desk.queue, day, key=date)
desk.queue.sort(key=date)
desk.add(new)
bisect(xs, day, key=date)  # unmet A B

# Handing a list to a class that only reads it costs nothing.
class Report:
    def __init__(self, people):
        self.people = people
        self.total = len(people)
    def show(self):
        print(self.people)
    @logged
    def first(self):
        return self.people[0]
xs = sorted(load(), key=date)  # A
report = Report(xs)
report.show()
xs.sort(key=date)  # needless A
report.first()
bisect(xs, day, key=date), bisect(report.people, day, key=date)

# Unseen code that's given the object may change its lists.
class Desk:
    def __init__(self, people):
        self.queue = people
xs = sorted(load(), key=date)  # A
desk = Desk(xs)
save(desk)  # B
bisect(desk.queue, day, key=date)  # unmet A B
bisect(xs, day, key=date)  # unmet A B

# An object that has been put somewhere may be one that's taken from elsewhere.
class Desk:
    def __init__(self, people):
        self.queue = sorted(people, key=date)  # A
kept, own = Desk(load()), Desk(load())
desks[place] = kept
find().queue.append(new)  # B
bisect(own.queue, day, key=date)
bisect(kept.queue, day, key=date)  # unmet A B
for each in [own]:
    each.queue = load()  # C
bisect(own.queue, day, key=date)  # unmet A C

# A name that may be either object can destroy an order, but only establishes its own.
class Desk:
    def __init__(self, people):
        self.queue = sorted(people, key=date)  # A
    def turn(self):
        self.queue = sorted(self.queue, key=rank)  # B
north, south = Desk(load()), Desk(load())
chosen = north if busy else south
chosen.turn()
bisect(chosen.queue, 1, key=rank)
bisect(north.queue, day, key=date)  # unmet A B

# Each turn of a loop makes another object.
class Desk:
    def __init__(self):
        self.queue = []
    def fill(self, people):
        for one in people:
            self.queue.append(one)
last = Desk()
for place in places:
    desk = Desk()
    desk.fill(sorted(load(), key=date))
    bisect(desk.queue, day, key=date)
    bisect(last.queue, day, key=date)
    last = desk

# Bases, super() and class methods are followed.
class Base:
    def __init__(self, people):
        self.queue = list(people)
        self.arrange()
    def arrange(self):
        self.queue.sort(key=date)
    @classmethod
    def loaded(cls):
        return cls(load())
class Urgent(Base):
    def arrange(self):
        super().arrange()
        self.queue.sort(key=rank)
bisect(Base.loaded().queue, day, key=date)
bisect(Urgent.loaded().queue, 1, key=attrgetter("rank", "date"))

# A call on self may be of any subclass's method.
class Base:
    def arrange(self):
        self.queue.sort(key=date)  # A
    def find(self):
        self.arrange()  # C
        bisect(self.queue, day, key=date)  # unmet A C B
class Urgent(Base):
    def arrange(self):
        self.queue.sort(key=rank)  # B

# A dataclass keeps what it's given, and makes what it isn't.
@dataclass
class Desk:
    queue: list
    done: list = field(default_factory=list)
    def __post_init__(self):
        self.queue.sort(key=date)
xs = load()
north, south = Desk(xs), Desk(queue=load())
south.done.extend(load())
bisect(xs, day, key=date), bisect(north.done, day, key=date)
import typing
class Halves(typing.NamedTuple):
    early: list
    late: list
early, late = halves = Halves(sorted(xs, key=rank), xs)
bisect(early, 1, key=rank), bisect(halves.late, day, key=date), bisect(halves[1], day, key=date)

# A key that an object has is the same in all its methods, but isn't another object's.
class Desk:
    def __init__(self, key):
        self.key, self.queue = key, load()
    def arrange(self):
        self.queue.sort(key=self.key)  # A
    def check(self, other):
        self.arrange()
        bisect(self.queue, 1, key=self.key)
        Desk(other).queue.sort(key=rank)
        self.key = other  # B
        bisect(self.queue, 1, key=self.key)  # unmet A B

# Python runs some methods by itself.
class Desk:
    def __init__(self, people):
        self.queue = people
    def __enter__(self):
        self.queue.reverse()
    def __call__(self, one):
        self.queue.append(one)
    def __iter__(self):
        self.queue.sort(key=rank)
xs = sorted(load(), key=date)  # A
desk = Desk(xs)
with desk:  # B
    bisect(xs, day, key=date)  # unmet A B
xs.sort(key=date)  # C
desk(new)  # D
bisect(xs, day, key=date)  # unmet C D
xs.sort(key=date)  # E
for one in desk:  # F
    bisect(xs, day, key=date)  # unmet E F
xs.sort(key=date)  # G
desk[0] = new  # H
bisect(xs, day, key=date)  # unmet G H

# A function that an object keeps isn't given the object.
class Desk:
    def __init__(self, people, notify):
        self.queue, self.notify = sorted(people, key=date), notify
desk = Desk(load(), mailer())
desk.notify(new)
bisect(desk.queue, day, key=date)

# A property is followed, whether it gives the list itself or a copy, and so is its setter.
class Desk:
    def __init__(self):
        self.waiting = load()
    @property
    def waiting(self):
        return self._queue
    @waiting.setter
    def waiting(self, people):
        self._queue = sorted(people, key=date)  # A
    @property
    def active(self):
        return [a for a in self._queue if a.active]
    @property
    def ahead(self):
        return bisect(self._queue, day, key=date)  # unmet A B C
desk = Desk()
desk.active.append(new)
bisect(desk.waiting, day, key=date), bisect(desk.active, day, key=date), desk.ahead
desk.waiting.append(new)  # B
print(desk.ahead)  # C
desk.waiting = load()
bisect(desk.waiting, day, key=date)

# A generator method goes through its object's list as that stands when it's read.
class Desk:
    def __init__(self, people):
        self.queue = sorted(people, key=date)  # A
    def active(self):
        for a in self.queue:
            if a.active:
                yield a
desk = Desk(load())
bisect(list(desk.active()), day, key=date)
later, last = desk.active(), desk.active()
desk.queue.reverse()  # B
bisect(list(later), day, key=date)  # unmet A B
desk.queue = sorted(load(), key=rank)  # C
bisect(list(last), day, key=date)  # unmet C
