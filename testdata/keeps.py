# A list that starts empty keeps the order that every method leaves it in.
class Desk:
    def __init__(self):
        self.queue = []
        self.names = set()
    def add(self, one):
        with self.lock:
            self.queue.append(one)
            self.names.add(one.name)
            self.queue.sort(key=date)
    def replace(self, people):
        def put(one):
            self.queue.append(one)
        self.queue = []
        try:
            for one in people:
                put(one)
                if one.is_late:
                    raise ValueError(one)
        finally:
            self.queue.sort(key=date)
    def redate(self, one, day):
        one.date = day
        self.queue.sort(key=date)
    def find(self):
        if busy:
            print(len(self.queue))
        bisect(self.queue, day, key=date)
        sorted(self.queue, key=date)

# The first method that's written is named, whether it leaves by a return or a raise.
class Desk:
    def __init__(self, people):
        self.queue = sorted(people, key=date)  # A
    def add(self, one):  # C
        self.queue.append(one)  # B
        if one.is_late:
            raise ValueError(one)
        self.queue.sort(key=date)
    def turn(self):
        self.queue.reverse()
    def find(self):
        bisect(self.queue, day, key=date)  # unmet A B C

# With no sort in the constructor, no line is said to establish the order.
class Desk:
    def __init__(self):
        self.queue, self.is_tidy = [], True
    def add(self, one):  # B
        if one:
            self.queue.append(one)  # A
        self.is_tidy = False
    def find(self):
        if not self.is_tidy:
            self.queue.sort(key=date)
        bisect(self.queue, day, key=date)  # unmet A B

# A private method counts by itself if it's passed around, or is called on anything but self.
class Desk:
    def __init__(self):
        self.queue, self.done = sorted(load(), key=date), sorted(load(), key=date)  # A
    def _take(self, one):  # C
        self.queue.append(one)  # B
    def _finish(self, one):  # E
        self.done.append(one)  # D
    def add(self, one):
        self._take(one), self._finish(one)
        self.queue.sort(key=date), self.done.sort(key=date)
        return self._finish
    def find(self):
        bisect(self.queue, day, key=date)  # unmet A B C
        bisect(self.done, day, key=date)  # unmet A D E
def rush(desk):
    desk._take(new)

# A search that's reached by a call on self is reported once, and the spoiler comes last.
class Desk:
    def __init__(self):
        self.queue = sorted(load(), key=attrgetter("district", "date"))  # A
    def reset(self, people):  # B
        self.queue = people
    def find(self):
        bisect([a for a in self.queue if a.district == place], day, key=date)  # unmet A B C B
    def check(self):
        self.find()  # C

# Nothing is said to spoil an order that the search wouldn't have had anyway.
class Desk:
    def __init__(self):
        self.queue = sorted(load(), key=date)  # A
        self.others = load()
    def turn(self):
        self.queue.reverse()
    def find(self):
        bisect(self.queue, 1, key=rank)  # unmet A
        bisect(self.others, day, key=date)  # B; unknown B
        self.queue.append(new)  # C
        bisect(self.queue, day, key=date)  # unmet A C

# A base's methods count for its subclasses, but one subclass's don't count for another.
class Base:
    def drop(self):
        self.queue = [a for a in self.queue if a.active]
    def find(self):
        bisect(self.queue, day, key=date)  # unmet B
class Early(Base):
    def __init__(self):
        self.queue = sorted(load(), key=date)
    def check(self):
        bisect(self.queue, day, key=date)
class Urgent(Base):
    def __init__(self):
        self.queue = sorted(load(), key=rank)  # B
    def add(self, one):
        insort(self.queue, one, key=rank)

# A key may be the object's own, and a dataclass's list may be one that it makes or sorts.
@dataclass
class Desk:
    queue: list
    given: list = field(default_factory=list)
    done: list = field(default_factory=list, init=False)
    def __post_init__(self):
        self.queue.sort(key=self.weight)
    def weight(self, one):
        return one.rank * self.scale
    def add(self, one):
        insort(self.queue, one, key=self.weight)
        insort(self.done, one, key=date)
        insort(self.given, one, key=date)  # A; unknown A

# A generator may be left at any yield.
class Desk:
    def __init__(self):
        self.queue = sorted(load(), key=date)  # A
    def admit(self, people):  # C
        for one in people:
            self.queue.append(one)  # B
            yield one
        self.queue.sort(key=date)
    def find(self):
        bisect(self.queue, day, key=date)  # unmet A B C
