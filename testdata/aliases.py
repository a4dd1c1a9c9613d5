# A list that's in a dict is one list, however it's looked up.
groups = load()
north = groups["north"]
north.sort(key=date)  # A
groups["south"].append(new)
bisect(north, day, key=date)
groups[new.district].append(new)  # B
bisect(north, day, key=date)  # unmet A B
groups["north"].sort(key=date)  # C
for group in groups.values():
    group.append(new)  # D
bisect(groups["north"], day, key=date)  # unmet C D

# So is one that an object keeps.
class Office:
    def __init__(self, waiting):
        self.queue = waiting
xs = load()
office = Office(xs)
xs.sort(key=date)  # A
office.queue.pop()
office.queue.sort(key=date)  # needless A
bisect(xs, day, key=date)
office.queue.append(new)  # B
bisect(xs, day, key=date)  # unmet A B

# And a parameter's default.
waiting = sorted(load(), key=date)  # A
def admit(one, to=waiting):
    to.append(one)  # B
admit(new)
bisect(waiting, day, key=date)  # unmet A B

# An entry may be another list once its dict is changed, under any name.
def put(table, name, value):
    table[name] = value  # B
groups = load()
groups[place].sort(key=date)  # A
put(groups, place, load())
bisect(groups[place], day, key=date)  # unmet A B

# A list that's new in this turn isn't one that an earlier turn put away.
done = []
while more():
    xs = sorted(load(), key=date)
    if done:
        done[-1].append(marker)
    bisect(xs, day, key=date)
    done.append(xs)

# Giving an iterator away doesn't give away its list.
def report(office):
    office.waiting.sort(key=district)
    for place, group in groupby(office.waiting, district):
        show(group)
    groupby(office.waiting, district)

# A method can change a list that it isn't given.
class Office:
    def admit(self, one):
        waiting.append(one)
    def withdraw(self, one):
        waiting.remove(one)
    def admit_in_order(self, one):
        insort(waiting, one, key=date)  # C; unknown C
    def admit_all(self, people):
        for one in people:
            waiting.append(one)
        waiting.sort(key=date)
waiting = sorted(load(), key=date)  # A
office.withdraw(old)
office.admit_in_order(new)
office.admit_all(others)
bisect(waiting, day, key=date)
office.admit(new)  # B
bisect(waiting, day, key=date)  # unmet A B

# So can a function that isn't followed, even if the list was empty.
waiting = []
@logged
def admit(one):
    waiting.append(one)
def admit_all(*people):
    waiting.extend(people)
admit(new)  # A
bisect(waiting, day, key=date)  # unmet A
waiting.sort(key=date)  # B
admit_all(new)  # C
bisect(waiting, day, key=date)  # unmet B C

# A decorated function changes items too.
@logged
def postpone(one):
    one.date += 1
xs = sorted(load(), key=date)  # A
postpone(xs[0])  # B
bisect(xs, day, key=date)  # unmet A B

# A method that's kept in a variable still belongs to its list, or its item.
class Applicant:
    def postpone(self):
        self.date += 1
xs = load()
admit, postpone = xs.append, xs[0].postpone
xs.sort(key=date)  # A
admit(new)  # B
bisect(xs, day, key=date)  # unmet A B
xs.sort(key=date)  # C
postpone()  # D
bisect(xs, day, key=date)  # unmet C D

# A property's setter may reorder what it's given, or keep something else.
class Office:
    @property
    def waiting(self):
        return self.queue
    @waiting.setter
    def waiting(self, people):
        people.sort(key=rank)
        self.queue = people[:]
xs = sorted(load(), key=date)
office.waiting = xs
xs.sort(key=date)

# An object's own method may have a list's name, but a list doesn't run it.
class Queue:
    def pop(self):
        self.shuffle()
def serve(office):
    office.waiting.sort(key=date)
    notify()
    office.waiting.pop()
    bisect(office.waiting, day, key=date)

# A subscript is another list once what it counts has grown.
groups[len(seen)].sort(key=date)  # A
bisect(groups[len(seen)], day, key=date)
seen.append(new)  # B
bisect(groups[len(seen)], day, key=date)  # unmet A B

# What an assert says of a property holds for each reading. Another object may keep its list.
class Register:
    @property
    def waiting(self):
        return self.rows[:]
def check(office):
    assert office.waiting == sorted(office.waiting, key=date)  # A
    bisect(office.waiting, day, key=date)
    office.waiting.append(new)  # B
    bisect(office.waiting, day, key=date)  # unmet A B
    assert office.waiting == sorted(office.waiting, key=date)  # C
    office.waiting.sort(key=rank)
    bisect(office.waiting, 1, key=rank)  # unmet C
