# Other code that puts the list back in order, or has another list, spoils nothing.
class Desk:
    def __init__(self, people):
        self.queue = people
        people.sort(key=date)  # A
    def add(self, one):
        self._take(one)
        self.queue.sort(key=date)
    def _take(self, one):
        self.queue.append(one)
    def pending(self):
        return self.queue
    def redate(self, one):
        one.date = today
        self.queue.sort(key=date)
    def find(self):
        bisect(self.queue, day, key=date)
class Applicant:
    def __init__(self, date):
        super().__init__()
        self.date = date
class Other:
    def add(self, one):
        self.queue.append(one)
def admit(desks, people):
    for desk in desks:
        for one in people:
            desk.queue.append(one)
        desk.queue.sort(key=date)
def renew(desk):
    desk.queue = load()
    desk.queue.sort(key=date)
    desk.add(Applicant(today)), desk.redate(old)
    list(desk.pending()).reverse()
def postpone(desk, one):
    one.date = today
    desk.queue.sort(key=date)
desk = Desk(load())
desk.redate(old)
serve(desk)

# It's spoiled however the list is reached, even by the first of several turns.
class Desk:
    def __init__(self, people):
        self.queue = people
        people.sort(key=date)  # A
    def add(self, one):
        self._take(one)
        self.queue.sort(key=date)
    def _take(self, one):
        self.queue.append(one)
    def pending(self):
        return self.queue
    def redate(self, one):
        one.date = today
        self.queue.sort(key=date)
    def find(self):
        bisect(self.queue, day, key=date)  # unmet A B C
def admit(desks):  # C
    for desk in desks:
        getattr(desk, "queue").append(new)  # B
    desk.queue.sort(key=date)

# Or if another list is put in its place.
class Desk:
    def __init__(self, people):
        self.queue = people
        people.sort(key=date)  # A
    def add(self, one):
        self._take(one)
        self.queue.sort(key=date)
    def _take(self, one):
        self.queue.append(one)
    def pending(self):
        return self.queue
    def redate(self, one):
        one.date = today
        self.queue.sort(key=date)
    def find(self):
        bisect(self.queue, day, key=date)  # unmet A B C
def renew(desk):  # C
    desk.queue = sorted(load(), key=rank)  # B

# Or if it's searched before it's put back in order.
class Desk:
    def __init__(self, people):
        self.queue = people
        people.sort(key=date)  # A
    def add(self, one):
        self._take(one)
        self.queue.sort(key=date)
    def _take(self, one):
        self.queue.append(one)
    def pending(self):
        return self.queue
    def redate(self, one):
        one.date = today
        self.queue.sort(key=date)
    def find(self):
        bisect(self.queue, day, key=date)  # unmet A B C
def admit(desk):  # C
    desk.queue.append(new)  # B
    desk.find()
    desk.queue.sort(key=date)

# Or if it's changed under a name that it was given elsewhere.
class Desk:
    def __init__(self, people):
        self.queue = people
        people.sort(key=date)  # A
    def add(self, one):
        self._take(one)
        self.queue.sort(key=date)
    def _take(self, one):
        self.queue.append(one)
    def pending(self):
        return self.queue
    def redate(self, one):
        one.date = today
        self.queue.sort(key=date)
    def find(self):
        bisect(self.queue, day, key=date)  # unmet A B C
waiting = load()
desk = Desk(waiting)
def admit(one):  # C
    waiting.append(one)  # B

# Another object may have it too.
class Desk:
    def __init__(self, people):
        self.queue = people
        people.sort(key=date)  # A
    def add(self, one):
        self._take(one)
        self.queue.sort(key=date)
    def _take(self, one):
        self.queue.append(one)
    def pending(self):
        return self.queue
    def redate(self, one):
        one.date = today
        self.queue.sort(key=date)
    def find(self):
        bisect(self.queue, day, key=date)  # unmet A B C
class View:
    def __init__(self, desk):
        self.rows = desk.pending()
    def turn(self):  # C
        self.rows.reverse()  # B

# The top level gets no note of its own.
class Desk:
    def __init__(self, people):
        self.queue = people
        people.sort(key=date)  # A
    def add(self, one):
        self._take(one)
        self.queue.sort(key=date)
    def _take(self, one):
        self.queue.append(one)
    def pending(self):
        return self.queue
    def redate(self, one):
        one.date = today
        self.queue.sort(key=date)
    def find(self):
        bisect(self.queue, day, key=date)  # unmet A B
desk = Desk(load())
desk.queue.append(new)  # B

# A change to a key only counts as undone if that's on every path.
class Desk:
    def __init__(self, people):
        self.queue = people
        people.sort(key=date)  # A
    def add(self, one):
        self._take(one)
        self.queue.sort(key=date)
    def _take(self, one):
        self.queue.append(one)
    def pending(self):
        return self.queue
    def redate(self, one):
        one.date = today
        self.queue.sort(key=date)
    def find(self):
        bisect(self.queue, day, key=date)  # unmet A B C
def postpone(desk, one):  # C
    one.date = today  # B
    if busy:
        desk.queue.sort(key=date)

# A key may read a table, or be its object's own.
RANKS = {"urgent": 0}
class Desk:
    def __init__(self):
        self.queue = sorted(load(), key=lambda a: RANKS[a.kind])
        self.done = sorted(load(), key=self.weight)
        self.late = sorted(load(), key=lambda a: BONUS[a.kind])  # A
    def find(self):
        bisect(self.queue, 1, key=lambda a: RANKS[a.kind]), bisect(self.done, 1, key=self.weight)
        bisect(self.late, 1, key=lambda a: BONUS[a.kind])  # unmet A B C
desk = Desk()
def relax():  # C
    BONUS["damp"] = 0  # B

# A list is still its object's when a method gives it inside something else.
class Desk:
    def __init__(self, people):
        self.queue = sorted(people, key=date)  # A
    def parts(self):
        return self.queue, len(self.queue)
    def find(self):
        bisect(self.queue, day, key=date)  # unmet A B C
def turn(desk):  # C
    queue, _ = desk.parts()
    queue.reverse()  # B

# A setter or a getter counts once, as a method, and not again wherever it's run.
class Desk:
    def __init__(self, people):
        self.queue = people
    @property
    def queue(self):
        self._queue = [a for a in self._queue if a.is_open]
        return self._queue
    @queue.setter
    def queue(self, people):
        self._queue = sorted(people, key=date)
    def find(self):
        bisect(self._queue, day, key=date)
def renew(desk):
    desk.queue = load()
    bisect(desk.queue, day, key=date)

# Other tasks may run at an `await`.
class Desk:
    def __init__(self, people):
        self.queue = sorted(people, key=date)  # A
    async def add(self, one):  # C
        self.queue.append(one)  # B
        await save(one)
        self.queue.sort(key=date)
    def find(self):
        bisect(self.queue, day, key=date)  # unmet A B C
