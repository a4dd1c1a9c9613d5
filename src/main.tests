import system { FakeDisk, FakeEnv, FakeLog, FakeStdout }

fn scripts() -> FakeDisk {
  var disk = FakeDisk.new()
  disk.files["fine.py"] = copy "import bisect\nbisect.bisect(sorted(load()), 1)\n".bytes
  disk.files["twice.py"] = copy "xs = sorted(load())\nxs.sort()\n".bytes
  disk.files["broken.py"] = copy "xs = []\nxs = (\n".bytes
  disk.files["empty.py"] = []
  disk
}

with Env = FakeEnv.new(),
  Fs, Disk = scripts(),
  Log = FakeLog.new(),
  Stdout, Console = FakeStdout.new()

const sorted_twice = """
  twice.py:2: needless-sort: sort does nothing to `xs`, which is already sorted by value
    twice.py:1: established here: sorted by value

  """

test "scripts with nothing wrong print nothing" {
  Env.arguments = ["fine.py", "empty.py"]
  expect main() == 0 and Stdout.out == ""
}

test "a finding is printed once, and gives exit code 1" {
  Env.arguments = ["fine.py", "twice.py", "twice.py"]
  expect main() == 1 and Stdout.out == sorted_twice
}

test "a script that can't be read gives exit code 2, and the rest are still checked" {
  (name, message) = each(
    ("broken.py", "sorted-order: broken.py:2: '(' was never closed"),
    ("missing.py", "sorted-order: missing.py: no such file or folder"),
  )

  Env.arguments = [name, "twice.py"]
  expect main() == 2 and Stdout.out == sorted_twice
  expect Log.lines == [message]
}

test "at least one script has to be named" { expect main() == 2 }

// The exit code and the report for these paths and texts.
fn outcome_of_all(files: [(Str, Str)]) -> (u8, Text) {
  for (path, text) in files { Fs.files[path] = copy text.bytes }
  Env.arguments = files.map(((path, _)) => "{path}")
  (main(), Stdout.out.utf8_lossy())
}

fn outcome_of(script: Str) -> (u8, Text) { outcome_of_all([("waitlist.py", script)]) }

test "a changed applicant is out of the order of whole items" {
  script = """
    from bisect import bisect_left
    from dataclasses import dataclass

    @dataclass(order=True)
    class Applicant:
        priority: int
        name: str

    waiting = sorted([Applicant(1, "Ann"), Applicant(2, "Bo"), Applicant(3, "Cy")])
    waiting[0].priority = 9
    print(bisect_left(waiting, Applicant(2, "Bo")))
    """

  report = """
    waitlist.py:11: unmet-order: bisect_left needs `waiting` sorted by value, but it's in no known order
      waitlist.py:9: established here: sorted by value
      waitlist.py:10: destroyed here: something that its key reads is changed

    """

  expect outcome_of(script) == (1, report)
}

test "a changed row is out of the order of whole rows" {
  script = """
    import csv
    from itertools import groupby

    rows = sorted(csv.reader(["North,Ann", "South,Bo", "north,Cy"]))
    for row in rows:
        row[0] = row[0].title()
    for district, people in groupby(rows, key=lambda r: r[0]):
        print(district, len(list(people)))
    """

  report = """
    waitlist.py:7: unmet-order: groupby needs `rows` grouped by item[0], but it's in no known order
      waitlist.py:4: established here: sorted by value
      waitlist.py:6: destroyed here: something that its key reads is changed

    """

  expect outcome_of(script) == (1, report)
}

test "a changed row is out of the order of its slice" {
  script = """
    import csv
    from itertools import groupby

    rows = sorted(csv.reader(["North,A,Ann", "South,A,Bo", "north,A,Cy"]), key=lambda r: r[:2])
    for row in rows:
        row[0] = row[0].title()
    for band, people in groupby(rows, key=lambda r: r[:2]):
        print(band, len(list(people)))
    """

  report = """
    waitlist.py:7: unmet-order: groupby needs `rows` grouped by item[:2], but it's in no known order
      waitlist.py:4: established here: sorted by item[:2]
      waitlist.py:6: destroyed here: something that its key reads is changed

    """

  expect outcome_of(script) == (1, report)
}

test "a change inside a field cuts the order off at the key that reads it" {
  script = """
    from itertools import groupby

    homes = sorted(load(), key=lambda h: (h.district, len(h.members)))
    homes[1].members.append("baby")
    groupby(homes, key=lambda h: h.district)
    groupby(homes, key=lambda h: (h.district, len(h.members)))
    """

  report = """
    waitlist.py:6: unmet-order: groupby needs `homes` grouped by district and len(item.members), but it's sorted by district
      waitlist.py:3: established here: sorted by district, then len(item.members)
      waitlist.py:4: destroyed here: something that its key reads is changed

    """

  expect outcome_of(script) == (1, report)
}

test "an applicant's own method can change it" {
  script = """
    from bisect import insort

    class Applicant:
        def __init__(self, priority):
            self.priority = priority

        def __lt__(self, other):
            return self.priority < other.priority

        def promote(self):
            self.priority -= 10

    newcomer = Applicant(0)
    waiting = sorted([Applicant(1), Applicant(2), Applicant(3)])
    waiting[1].promote()
    insort(waiting, newcomer)
    """

  report = """
    waitlist.py:16: unmet-order: insort needs `waiting` sorted by value, but it's in no known order
      waitlist.py:14: established here: sorted by value
      waitlist.py:15: destroyed here: something that its key reads is changed

    """

  expect outcome_of(script) == (1, report)
}

test "sorting again restores the order, and isn't needless" {
  script = """
    from bisect import bisect_left
    from dataclasses import dataclass

    @dataclass(order=True)
    class Applicant:
        priority: int
        name: str

    waiting = sorted([Applicant(1, "Ann"), Applicant(2, "Bo"), Applicant(3, "Cy")])
    waiting[0].priority = 9
    waiting.sort()
    print(bisect_left(waiting, Applicant(2, "Bo")))
    """

  expect outcome_of(script) == (0, "")
}

test "a field that no key reads can change, and a list of dates isn't disturbed" {
  script = """
    from bisect import bisect_left

    waiting = sorted(load(), key=lambda a: a.date)
    dates = [a.date for a in waiting]
    for a in waiting:
        a.contacted = True
        a.notes.append("letter sent")
    bisect_left(dates, today)
    bisect_left(waiting, today, key=lambda a: a.date)
    """

  expect outcome_of(script) == (0, "")
}

test "a row that pairwise hands over can be changed" {
  script = """
    import csv
    from itertools import groupby, pairwise

    rows = sorted(csv.reader(["North,Ann", "South,Bo", "north,Cy"]))
    for before, row in pairwise(rows):
        print(before, row)
    groupby(rows, key=lambda r: r[0])
    for before, row in pairwise(rows):
        row[0] = row[0].title()
    for district, people in groupby(rows, key=lambda r: r[0]):
        print(district, len(list(people)))
    """

  report = """
    waitlist.py:10: unmet-order: groupby needs `rows` grouped by item[0], but it's in no known order
      waitlist.py:4: established here: sorted by value
      waitlist.py:9: destroyed here: something that its key reads is changed

    """

  expect outcome_of(script) == (1, report)
}

test "a row that a match captures can be changed" {
  script = """
    from bisect import bisect_left

    waiting = sorted([[3, "Cy"], [1, "Ann"], [2, "Bo"]])
    match waiting:
        case [first, *_]:
            first[0] = 9
    print(bisect_left(waiting, [2, "Bo"]))
    """

  report = """
    waitlist.py:7: unmet-order: bisect_left needs `waiting` sorted by value, but it's in no known order
      waitlist.py:3: established here: sorted by value
      waitlist.py:6: destroyed here: something that its key reads is changed

    """

  expect outcome_of(script) == (1, report)
}

test "a change four methods deep counts" {
  script = """
    from bisect import bisect_left

    waiting = sorted(load(), key=lambda a: a.date)

    class Office:
        def nightly(self):
            self.read_post()

        def read_post(self):
            self.accept(next_form())

        def accept(self, a):
            self.enrol(a)

        def enrol(self, a):
            waiting.append(a)

    Office().nightly()
    bisect_left(waiting, today, key=lambda a: a.date)
    """

  report = """
    waitlist.py:19: unmet-order: bisect_left needs `waiting` sorted by date, but it's in no known order
      waitlist.py:3: established here: sorted by date
      waitlist.py:16: destroyed here: items are added

    """

  expect outcome_of(script) == (1, report)
}

test "a callback may be called where it's handed over" {
  script = """
    from bisect import bisect_left

    waiting = sorted(load(), key=lambda a: a.date)

    def greet(a):
        print(a.name)

    def admit(a):
        waiting.append(a)

    read_forms("new.csv", greet)
    bisect_left(waiting, today, key=lambda a: a.date)
    read_forms("new.csv", admit)
    bisect_left(waiting, today, key=lambda a: a.date)
    """

  report = """
    waitlist.py:14: unmet-order: bisect_left needs `waiting` sorted by date, but it's in no known order
      waitlist.py:3: established here: sorted by date
      waitlist.py:13: destroyed here: the call may change it

    """

  expect outcome_of(script) == (1, report)
}

test "a generator changes its list where it's read" {
  script = """
    from bisect import bisect_left

    def admitted(queue, forms):
        for a in forms:
            queue.append(a)
            yield a

    waiting = load()
    letters = admitted(waiting, arrivals())
    waiting.sort(key=lambda a: a.date)
    sent = list(letters)
    bisect_left(waiting, today, key=lambda a: a.date)
    """

  report = """
    waitlist.py:12: unmet-order: bisect_left needs `waiting` sorted by date, but it's in no known order
      waitlist.py:10: established here: sorted by date
      waitlist.py:11: destroyed here: the call may change it

    """

  expect outcome_of(script) == (1, report)
}

test "a generator function and a loop over indexes are filters" {
  script = """
    from bisect import bisect_left

    def active(applicants):
        for a in applicants:
            if a.active:
                yield a

    waiting = sorted(load(), key=lambda a: a.date)
    current = list(active(waiting))
    bisect_left(current, today, key=lambda a: a.date)
    bisect_left(waiting, today, key=lambda a: a.date)
    urgent = [current[i] for i in range(len(current)) if current[i].urgent]
    bisect_left(urgent, today, key=lambda a: a.date)
    bisect_left(urgent, 3, key=lambda a: a.priority)
    """

  report = """
    waitlist.py:14: unmet-order: bisect_left needs `urgent` sorted by priority, but it's sorted by date
      waitlist.py:8: ordered here: sorted by date

    """

  expect outcome_of(script) == (1, report)
}

test "sorting a property's copy says nothing of the next reading" {
  script = """
    from bisect import bisect_left

    class Register:
        def __init__(self, rows):
            self._rows = rows

        @property
        def waiting(self):
            return list(self._rows)

    register = Register(load())
    register.waiting.sort(key=lambda a: a.date)
    bisect_left(register.waiting, today, key=lambda a: a.date)
    """

  report = """
    waitlist.py:13: unknown-order: bisect_left needs `register.waiting` sorted by date, but it's in no known order
      waitlist.py:11: never sorted: it comes from here

    """

  expect outcome_of(script) == (1, report)
}

test "a search is checked through partial, and where it's chosen" {
  script = """
    from bisect import bisect_left, bisect_right
    from functools import partial

    place = partial(bisect_left, key=lambda a: a.date)
    search = bisect_right if inclusive else bisect_left
    waiting = sorted(load(), key=lambda a: a.district)
    search(waiting, "North", key=lambda a: a.district)
    search(waiting, today, key=lambda a: a.date)
    place(waiting, today)
    """

  report = """
    waitlist.py:8: unmet-order: bisect_right needs `waiting` sorted by date, but it's sorted by district
      waitlist.py:6: ordered here: sorted by district
    waitlist.py:9: unmet-order: bisect_left needs `waiting` sorted by date, but it's sorted by district
      waitlist.py:6: ordered here: sorted by district

    """

  expect outcome_of(script) == (1, report)
}

test "a list that doesn't suit several choices is reported for the first that's written" {
  (first, second) =
    each(("bisect_right", "bisect_left"), ("insort", "bisect_right"), ("by_date", "by_rank"))
  chosen = each(
    "search = {first} if early else {second}\n\n",
    "if early: search = {first}\nelse: search = {second}\n",
    "search = {first}\nif late: search = {second}\n",
  )

  script = """
    from bisect import bisect_left, bisect_right, insort
    from functools import partial
    by_rank = partial(bisect_left, key=lambda a: a.rank)
    by_date = partial(insort, key=lambda a: a.date)
    waiting = load()

    """

  need = if first == "by_date" {
    "insort needs `waiting` sorted by date"
  } else {
    "{first} needs `waiting` sorted by value"
  }

  report = """
    waitlist.py:8: unknown-order: {need}, but it's in no known order
      waitlist.py:5: never sorted: it comes from here

    """

  expect outcome_of("{script}{chosen}search(waiting, new)\n") == (1, report)
}

test "lists that are returned in a tuple keep their orders" {
  nightly = """
    from bisect import bisect_left

    def split(rows):
        active = [a for a in rows if a.active]
        lapsed = sorted([a for a in rows if not a.active], key=lambda a: a.priority)
        return active, lapsed

    waiting = sorted(load(), key=lambda a: a.date)
    active, lapsed = split(waiting)
    active.sort(key=lambda a: a.date)
    bisect_left(split(waiting)[0], today, key=lambda a: a.date)
    bisect_left(lapsed, today, key=lambda a: a.date)
    """

  report = """
    nightly.py:10: needless-sort: sort does nothing to `active`, which is already sorted by date
      nightly.py:8: established here: sorted by date
    nightly.py:12: unmet-order: bisect_left needs `lapsed` sorted by date, but it's sorted by priority, then date
      nightly.py:8: established here: sorted by date
      nightly.py:5: destroyed here: it's sorted again

    """

  expect outcome_of_all([("nightly.py", nightly)]) == (1, report)
}

test "a search in a method is judged at each call on an object that's seen to be made" {
  office = """
    from bisect import bisect_left

    class Register:
        def __init__(self):
            self.entries = []

        def add(self, applicant):
            self.entries.append(applicant)

        def finish(self):
            self.entries.sort(key=lambda a: a.date)

        def ahead_of(self, day):
            return bisect_left(self.entries, day, key=lambda a: a.date)

    north = Register()
    south = Register()
    for applicant in load():
        north.add(applicant)
    north.finish()
    south.add(newcomer)
    north.ahead_of(today)
    north.add(latecomer)
    north.ahead_of(today)
    """

  report = """
    office.py:14: unmet-order: bisect_left needs `self.entries` sorted by date, but it's in no known order
      office.py:11: established here: sorted by date
      office.py:8: destroyed here: items are added
      office.py:24: reached from this call

    """

  expect outcome_of_all([("office.py", office)]) == (1, report)
}

test "a pass that fills a dict's lists is a filter, and a second destroys their order" {
  nightly = """
    from bisect import bisect_left
    from collections import defaultdict

    def districts(applicants, day):
        waiting = sorted(applicants, key=lambda a: (a.district, a.date))
        by_district = defaultdict(list)
        for a in waiting:
            by_district[a.district].append(a)
        for district, people in by_district.items():
            print(district, bisect_left(people, day, key=lambda a: a.date))

    def bands(applicants, late, day):
        waiting = sorted(applicants, key=lambda a: a.date)
        by_band = \{}
        for a in waiting:
            by_band.setdefault(a.band, []).append(a)
        people = by_band["A"]
        print(bisect_left(people, day, key=lambda a: a.date))
        for a in late:
            by_band.setdefault(a.band, []).append(a)
        print(bisect_left(people, day, key=lambda a: a.date))
    """

  report = """
    nightly.py:21: unmet-order: bisect_left needs `people` sorted by date, but it's in no known order
      nightly.py:13: established here: sorted by date
      nightly.py:20: destroyed here: items are added

    """

  expect outcome_of_all([("nightly.py", nightly)]) == (1, report)
}

test "a dict is made from groups, or has all its lists sorted" {
  nightly = """
    from bisect import bisect_left
    from itertools import groupby

    def districts(applicants, day):
        waiting = sorted(applicants, key=lambda a: (a.district, a.date))
        by_district = \{d: list(g) for d, g in groupby(waiting, key=lambda a: a.district)}
        return bisect_left(by_district.get("North", []), day, key=lambda a: a.date)

    def bands(applicants, newcomer, day):
        by_band = \{}
        for a in applicants:
            by_band.setdefault(a.band, []).append(a)
        for people in by_band.values():
            people.sort(key=lambda a: a.date)
        print(bisect_left(by_band["A"], day, key=lambda a: a.date))
        by_band[newcomer.band].append(newcomer)
        for people in by_band.values():
            print(bisect_left(people, day, key=lambda a: a.date))
    """

  report = """
    nightly.py:18: unmet-order: bisect_left needs `people` sorted by date, but it's in no known order
      nightly.py:14: established here: sorted by date
      nightly.py:16: destroyed here: items are added

    """

  expect outcome_of_all([("nightly.py", nightly)]) == (1, report)
}

test "classes that keep their lists in order pass" {
  office = """
    from bisect import bisect_left, insort

    class WaitingList:
        def __init__(self, applicants):
            self.entries = sorted(applicants, key=lambda a: a.date)

        def add(self, applicant):
            insort(self.entries, applicant, key=lambda a: a.date)

        def add_all(self, applicants):
            self._take(applicants)
            self._resort()

        def _take(self, applicants):
            self.entries.extend(applicants)

        def _resort(self):
            self.entries.sort(key=lambda a: a.date)

        def drop_lapsed(self):
            self.entries = [a for a in self.entries if a.active]

        def tidy(self):
            self.entries.sort(key=lambda a: a.date)

        def ahead_of(self, day):
            return bisect_left(self.entries, day, key=lambda a: a.date)

    class Offers:
        def __init__(self):
            self.entries = []

        def add(self, offer):
            insort(self.entries, offer, key=lambda o: o.expires)

        def expired(self, day):
            return self.entries[:bisect_left(self.entries, day, key=lambda o: o.expires)]
    """

  expect outcome_of_all([("office.py", office)]) == (0, "")
}

test "a method that may return early spoils its own class's order" {
  office = """
    from bisect import bisect_left

    class Register:
        def __init__(self, applicants):
            self.entries = sorted(applicants, key=lambda a: a.date)

        def add(self, applicant, hurry):
            self.entries.append(applicant)
            if hurry:
                return
            self.entries.sort(key=lambda a: a.date)

        def ahead_of(self, day):
            return bisect_left(self.entries, day, key=lambda a: a.date)

    class Archive:
        def __init__(self, applicants):
            self.entries = sorted(applicants, key=lambda a: a.date)

        def ahead_of(self, day):
            return bisect_left(self.entries, day, key=lambda a: a.date)
    """

  report = """
    office.py:14: unmet-order: bisect_left needs `self.entries` sorted by date, but it's in no known order
      office.py:5: established here: sorted by date
      office.py:8: destroyed here: items are added
      office.py:7: left so by `Register.add`

    """

  expect outcome_of_all([("office.py", office)]) == (1, report)
}

test "a subclass's method spoils its base's tie-breaker" {
  office = """
    from bisect import bisect_left, insort
    from itertools import groupby

    class Queue:
        def __init__(self, applicants):
            self.entries = sorted(applicants, key=lambda a: (a.district, a.date))

        def districts(self):
            return [d for d, _ in groupby(self.entries, key=lambda a: a.district)]

        def place(self, district, day):
            return bisect_left(self.entries, (district, day), key=lambda a: (a.district, a.date))

    class OpenQueue(Queue):
        def add(self, applicant):
            insort(self.entries, applicant, key=lambda a: a.district)
    """

  report = """
    office.py:12: unmet-order: bisect_left needs `self.entries` sorted by district, then date, but it's sorted by district
      office.py:6: established here: sorted by district, then date
      office.py:16: destroyed here: an item is inserted without regard to it
      office.py:15: left so by `OpenQueue.add`

    """

  expect outcome_of_all([("office.py", office)]) == (1, report)
}

test "functions in another script spoil a class's order" {
  office = """
    from bisect import bisect_left

    class Applicant:
        def __init__(self, date):
            self.date = date
            self.contacted = False

    class WaitingList:
        def __init__(self, applicants):
            self.entries = sorted(applicants, key=lambda a: a.date)

        def ahead_of(self, day):
            return bisect_left(self.entries, day, key=lambda a: a.date)

    class Offers:
        def __init__(self, offers):
            self._offers = sorted(offers, key=lambda o: o.expires)

        def pending(self):
            return self._offers

        def expired(self, day):
            return bisect_left(self._offers, day, key=lambda o: o.expires)
    """

  desk = """
    def contact(applicant):
        applicant.contacted = True

    def redate(applicant, day):
        applicant.date = day

    def rush(book, offer):
        book.pending().append(offer)
    """

  report = """
    office.py:13: unmet-order: bisect_left needs `self.entries` sorted by date, but it's in no known order
      office.py:10: established here: sorted by date
      desk.py:5: destroyed here: something that its key reads is changed
      desk.py:4: left so by `redate`
    office.py:23: unmet-order: bisect_left needs `self._offers` sorted by expires, but it's in no known order
      office.py:17: established here: sorted by expires
      desk.py:8: destroyed here: items are added
      desk.py:7: left so by `rush`

    """

  expect outcome_of_all([("office.py", office), ("desk.py", desk)]) == (1, report)
}

test "an applicant is added in two steps, in a loop" {
  script = """
    from bisect import bisect_left, bisect_right
    from itertools import groupby

    waiting = sorted(load(), key=lambda a: a.date)
    for new in arrivals():
        place = bisect_right(waiting, new.date, key=lambda a: a.date)
        print("You are number", place + 1)
        waiting.insert(place, new)
    bisect_left(waiting, today, key=lambda a: a.date)
    groupby(waiting, key=lambda a: a.date)
    """

  expect outcome_of_all([("intake.py", script)]) == (0, "")
}

test "the place is written in the insert's call" {
  script = """
    import bisect

    def book(taken, day, today):
        days = sorted(taken)
        days.insert(bisect.bisect(days, day), day)
        return bisect.bisect_left(days, today)
    """

  expect outcome_of_all([("intake.py", script)]) == (0, "")
}

test "a sort after an insert at the found place is needless" {
  script = """
    from bisect import bisect_left

    def admit(applicants, new):
        waiting = sorted(applicants, key=lambda a: (a.district, a.date))
        place = bisect_left(waiting, (new.district, new.date), key=lambda a: (a.district, a.date))
        waiting.insert(place, new)
        waiting.sort(key=lambda a: (a.district, a.date))
        return waiting
    """

  report = """
    intake.py:7: needless-sort: sort does nothing to `waiting`, which is already sorted by district, then date
      intake.py:4: established here: sorted by district, then date

    """

  expect outcome_of_all([("intake.py", script)]) == (1, report)
}

test "a class that adds in two steps keeps its order, and one that adds at the front doesn't" {
  script = """
    from bisect import bisect_left, bisect_right

    def by_date(a):
        return a.date

    class WaitingList:
        def __init__(self, applicants):
            self.entries = sorted(applicants, key=by_date)

        def add(self, new):
            place = bisect_right(self.entries, by_date(new), key=by_date)
            self.entries.insert(place, new)
            return place + 1

        def ahead_of(self, day):
            return bisect_left(self.entries, day, key=by_date)

    class Register:
        def __init__(self, applicants):
            self.rows = sorted(applicants, key=by_date)

        def rush(self, new):
            self.rows.insert(0, new)

        def before(self, day):
            return bisect_left(self.rows, day, key=by_date)
    """

  report = """
    office.py:26: unmet-order: bisect_left needs `self.rows` sorted by date, but it's in no known order
      office.py:20: established here: sorted by date
      office.py:23: destroyed here: items are added
      office.py:22: left so by `Register.rush`

    """

  expect outcome_of_all([("office.py", script)]) == (1, report)
}

test "an insert at the found place keeps a dict's lists in order" {
  script = """
    from bisect import bisect_left, bisect_right
    from operator import attrgetter

    def admit(applicants, new, day):
        by_band = \{}
        for a in sorted(applicants, key=attrgetter("date")):
            by_band.setdefault(a.band, []).append(a)
        people = by_band[new.band]
        place = bisect_right(people, new.date, key=attrgetter("date"))
        people.insert(place, new)
        for band, queue in by_band.items():
            print(band, bisect_left(queue, day, key=attrgetter("date")))
    """

  expect outcome_of_all([("nightly.py", script)]) == (0, "")
}

test "an insert after a search that's reported destroys the order" {
  script = """
    from bisect import bisect_left, bisect_right

    waiting = sorted(load(), key=lambda a: a.priority)
    place = bisect_right(waiting, new.date, key=lambda a: a.date)
    waiting.insert(place, new)
    bisect_left(waiting, 3, key=lambda a: a.priority)
    """

  report = """
    intake.py:4: unmet-order: bisect_right needs `waiting` sorted by date, but it's sorted by priority
      intake.py:3: ordered here: sorted by priority
    intake.py:6: unmet-order: bisect_left needs `waiting` sorted by priority, but it's in no known order
      intake.py:3: established here: sorted by priority
      intake.py:5: destroyed here: items are added

    """

  expect outcome_of_all([("intake.py", script)]) == (1, report)
}

test "an insert beside the found place destroys the order" {
  script = """
    from bisect import bisect_left, bisect_right

    def admit(applicants, new, late, day):
        waiting = sorted(applicants, key=lambda a: a.date)
        place = bisect_right(waiting, new.date, key=lambda a: a.date)
        waiting.insert(place, new)
        print(bisect_left(waiting, day, key=lambda a: a.date))
        place = bisect_right(waiting, late.date, key=lambda a: a.date)
        waiting.insert(place + 1, late)
        print(bisect_left(waiting, day, key=lambda a: a.date))
    """

  report = """
    intake.py:10: unmet-order: bisect_left needs `waiting` sorted by date, but it's in no known order
      intake.py:4: established here: sorted by date
      intake.py:9: destroyed here: items are added

    """

  expect outcome_of_all([("intake.py", script)]) == (1, report)
}

test "scripts in a package are connected by its name" {
  nightly = """
    from bisect import bisect_left
    from office.store import waiting, admit

    waiting.sort()
    print(bisect_left(waiting, 5))
    admit(1)
    print(bisect_left(waiting, 1))
    """

  store = """
    waiting = [5, 3, 9]

    def admit(day):
        waiting.append(day)
    """

  report = """
    office/nightly.py:7: unmet-order: bisect_left needs `waiting` sorted by value, but it's in no known order
      office/nightly.py:4: established here: sorted by value
      office/store.py:4: destroyed here: items are added

    """

  expect outcome_of_all([
    ("office/__init__.py", ""),
    ("office/nightly.py", nightly),
    ("office/store.py", store),
  ]) == (1, report)
}

test "scripts are connected by two dots, by a star and through a package's own names" {
  desk = """
    from bisect import bisect_left
    from office import waiting, admit

    waiting.sort()
    print(bisect_left(waiting, 5))
    admit(1)
    print(bisect_left(waiting, 1))
    """

  nightly = """
    from bisect import bisect_left
    from ..store import waiting, admit

    waiting.sort()
    print(bisect_left(waiting, 5))
    admit(1)
    print(bisect_left(waiting, 1))
    """

  letters = """
    from bisect import bisect_left
    from .store import *

    waiting.sort()
    print(bisect_left(waiting, 5))
    admit(1)
    print(bisect_left(waiting, 1))
    """

  store = """
    waiting = [5, 3, 9]

    def admit(day):
        waiting.append(day)
    """

  report = """
    desk.py:7: unmet-order: bisect_left needs `waiting` sorted by value, but it's in no known order
      desk.py:4: established here: sorted by value
      office/store.py:4: destroyed here: items are added
    office/jobs/nightly.py:7: unmet-order: bisect_left needs `waiting` sorted by value, but it's in no known order
      office/jobs/nightly.py:4: established here: sorted by value
      office/store.py:4: destroyed here: items are added
    office/letters.py:7: unmet-order: bisect_left needs `waiting` sorted by value, but it's in no known order
      office/letters.py:4: established here: sorted by value
      office/store.py:4: destroyed here: items are added

    """

  expect outcome_of_all([
    ("desk.py", desk),
    ("office/__init__.py", "from .store import waiting, admit"),
    ("office/jobs/__init__.py", ""),
    ("office/jobs/nightly.py", nightly),
    ("office/letters.py", letters),
    ("office/store.py", store),
  ]) == (1, report)
}

test "scripts are connected however their paths are spelled" {
  Fs.files["office/store.py"] = copy "waiting = [5, 3]\ndef admit(day): waiting.append(day)".bytes
  Fs.files["office/job.py"] = copy "import bisect, store\nstore.waiting.sort()\nstore.admit(1)\nbisect.bisect(store.waiting, 1)".bytes
  store = each("/here/office/store.py", "./office//store.py", "office/../office/store.py")
  Env.arguments = ["office/job.py", store, "/here/office/job.py"]
  expect main() == 1
  expect Stdout.out.utf8_lossy() == """
    office/job.py:4: unmet-order: bisect needs `store.waiting` sorted by value, but it's in no known order
      office/job.py:2: established here: sorted by value
      {store}:2: destroyed here: items are added

    """
}

test "a class and its base each have their own private list" {
  script = """
    from bisect import bisect_left

    class Register:
        def __init__(self, days):
            self.__rows = list(days)

        def rows(self):
            return self.__rows

    class Office(Register):
        def __init__(self, days):
            super().__init__(days)
            self.__rows = sorted(days)

    rows = Office(load()).rows()
    print(bisect_left(rows, 3))
    rows.sort()
    print(bisect_left(rows, 3))
    """

  report = """
    office.py:16: unknown-order: bisect_left needs `rows` sorted by value, but it's in no known order
      office.py:15: never sorted: it comes from here

    """

  expect outcome_of_all([("office.py", script)]) == (1, report)
}

test "a report writes a private name as its line does" {
  script = """
    from bisect import bisect
    class Desk:
        def __init__(self): self.__rows = sorted(load(), key=lambda a: a.__day)
        def __add(self, one): self.__rows.append(one)
        def find(self): bisect(self.__rows, 1, key=lambda a: a.__day)
    def peek(desk): bisect(desk._Desk__rows, 1, key=lambda a: a._Desk__day)
    """

  report = """
    waitlist.py:5: unmet-order: bisect needs `self.__rows` sorted by __day, but it's in no known order
      waitlist.py:3: established here: sorted by __day
      waitlist.py:4: destroyed here: items are added
      waitlist.py:4: left so by `Desk.__add`
    waitlist.py:6: unmet-order: bisect needs `desk._Desk__rows` sorted by _Desk__day, but it's in no known order
      waitlist.py:3: established here: sorted by __day
      waitlist.py:4: destroyed here: items are added
      waitlist.py:4: left so by `Desk.__add`

    """

  expect outcome_of(script) == (1, report)
}

test "a changed rank counts if the key is kept in a variable, or made by a function" {
  script = """
    from bisect import bisect_left

    rank = \{"Ann": 1, "Bo": 2, "Cy": 3}
    phones = \{}
    by_rank = rank.get
    waiting = sorted(rank, key=by_rank)
    phones["Ann"] = "555 0101"
    print(bisect_left(waiting, 2, key=by_rank))
    rank["Ann"] = 9
    print(bisect_left(waiting, 9, key=by_rank))

    def key_for(table):
        return lambda name: table[name]

    points = \{"Di": 1, "Ed": 2, "Flo": 3}
    by_points = key_for(points)
    offers = sorted(points, key=by_points)
    points["Di"] = 9
    print(bisect_left(offers, 9, key=by_points))
    """

  report = """
    ranks.py:10: unmet-order: bisect_left needs `waiting` sorted by by_rank(item), but it's in no known order
      ranks.py:6: established here: sorted by by_rank(item)
      ranks.py:9: destroyed here: something that its key reads is changed
    ranks.py:19: unmet-order: bisect_left needs `offers` sorted by by_points(item), but it's in no known order
      ranks.py:17: established here: sorted by by_points(item)
      ranks.py:18: destroyed here: something that its key reads is changed

    """

  expect outcome_of_all([("ranks.py", script)]) == (1, report)
}

test "a change through the name that a with block gives counts" {
  script = """
    from bisect import bisect_left
    from contextlib import contextmanager

    class Register:
        def __init__(self, days):
            self.entries = sorted(days)

        def __enter__(self):
            return self

        def __exit__(self, *error):
            pass

        def add(self, day):
            self.entries.append(day)

    class Diary:
        def __init__(self, days):
            self.visits = sorted(days)

        @contextmanager
        def editing(self):
            yield self.visits

    register = Register([5, 3, 9])
    with register as opened:
        print(bisect_left(register.entries, 5))
        opened.add(1)
    print(bisect_left(register.entries, 1))

    diary = Diary([5, 3, 9])
    with diary.editing() as rows:
        rows.append(1)
    print(bisect_left(diary.visits, 1))
    """

  report = """
    office.py:29: unmet-order: bisect_left needs `register.entries` sorted by value, but it's in no known order
      office.py:6: established here: sorted by value
      office.py:15: destroyed here: items are added
    office.py:34: unmet-order: bisect_left needs `diary.visits` sorted by value, but it's in no known order
      office.py:19: established here: sorted by value
      office.py:33: destroyed here: items are added

    """

  expect outcome_of_all([("office.py", script)]) == (1, report)
}

test "an imported list starts in the order that its script leaves it in" {
  nightly = """
    from bisect import bisect_left
    from store import waiting, admit, ahead_of

    print(bisect_left(waiting, 5))
    print(ahead_of(5))
    admit(1)
    print(bisect_left(waiting, 1))
    """

  store = """
    from bisect import bisect_left

    waiting = sorted(load())

    def admit(day):
        waiting.append(day)

    def ahead_of(day):
        return bisect_left(waiting, day)
    """

  report = """
    nightly.py:7: unmet-order: bisect_left needs `waiting` sorted by value, but it's in no known order
      store.py:3: established here: sorted by value
      store.py:6: destroyed here: items are added

    """

  expect outcome_of_all([("nightly.py", nightly), ("store.py", store)]) == (1, report)
}

test "what a script does as it's imported counts, and an import makes no sort needless" {
  late = """
    from store import waiting

    waiting.append(1)
    """

  nightly = """
    from bisect import bisect_left
    import late
    import store

    print(bisect_left(store.offers, 8))
    print(bisect_left(store.waiting, 1))
    store.visits.sort()
    """

  store = """
    waiting = sorted([5, 3, 9])
    offers = sorted([8, 2])
    visits = sorted([7, 4])
    """

  report = """
    nightly.py:6: unmet-order: bisect_left needs `store.waiting` sorted by value, but it's in no known order
      store.py:1: established here: sorted by value
      late.py:3: destroyed here: items are added

    """

  expect outcome_of_all([("late.py", late), ("nightly.py", nightly), ("store.py", store)])
    == (1, report)
}

test "redating an applicant who is on two lists spoils the kept order" {
  script = """
    from bisect import bisect_left

    class WaitingList:
        def __init__(self, people):
            self.entries = sorted(people, key=lambda a: a.date)

        def redate(self, one, day):
            one.date = day
            self.entries.sort(key=lambda a: a.date)

        def ahead_of(self, day):
            return bisect_left(self.entries, day, key=lambda a: a.date)

    class Offers:
        def __init__(self, offers):
            self.pending = sorted(offers, key=lambda o: o.expires)

        def prolong(self, offer, day):
            offer.expires = day
            self.pending.sort(key=lambda o: o.expires)

        def expired(self, day):
            return bisect_left(self.pending, day, key=lambda o: o.expires)

    people = load()
    everyone = WaitingList(people)
    urgent = WaitingList([a for a in people if a.urgent])
    north = Offers(load_north())
    south = Offers(load_south())

    @app.route("/redate")
    def redate():
        everyone.redate(chosen(), today())

    @app.route("/urgent")
    def urgent_ahead():
        return urgent.ahead_of(today())

    @app.route("/prolong")
    def prolong():
        north.prolong(chosen(), today())

    @app.route("/expired")
    def expired():
        return south.expired(today())
    """

  report = """
    desk.py:12: unmet-order: bisect_left needs `self.entries` sorted by date, but it's in no known order
      desk.py:5: established here: sorted by date
      desk.py:8: destroyed here: something that its key reads is changed
      desk.py:7: left so by `WaitingList.redate`

    """

  expect outcome_of_all([("desk.py", script)]) == (1, report)
}
