// Lists in objects, and the orders that their classes keep.
import ../main { outcome_of, outcome_of_all }

test "a search in a method is judged at each call on an object that's seen to be made" {
  office = """
    from bisect import bisect_left

    class Register:
        def __init__(self):
            self.entries = []

        def add(self, applicant):
            self.entries.append(applicant)

        def finish(self):
            self.entries.sort(key=lambda a: a.date)

        def ahead_of(self, day):
            return bisect_left(self.entries, day, key=lambda a: a.date)

    north = Register()
    south = Register()
    for applicant in load():
        north.add(applicant)
    north.finish()
    south.add(newcomer)
    north.ahead_of(today)
    north.add(latecomer)
    north.ahead_of(today)
    """

  report = """
    office.py:14: unmet-order: bisect_left needs `self.entries` sorted by date, but it's in no known order
      office.py:11: established here: sorted by date
      office.py:8: destroyed here: items are added
      office.py:24: reached from this call

    """

  expect outcome_of_all([("office.py", office)]) == (1, report)
}

test "sorting a property's copy says nothing of the next reading" {
  script = """
    from bisect import bisect_left

    class Register:
        def __init__(self, rows):
            self._rows = rows

        @property
        def waiting(self):
            return list(self._rows)

    register = Register(load())
    register.waiting.sort(key=lambda a: a.date)
    bisect_left(register.waiting, today, key=lambda a: a.date)
    """

  report = """
    waitlist.py:13: unknown-order: bisect_left needs `register.waiting` sorted by date, but it's in no known order
      waitlist.py:11: never sorted: it comes from here

    """

  expect outcome_of(script) == (1, report)
}

test "classes that keep their lists in order pass" {
  office = """
    from bisect import bisect_left, insort

    class WaitingList:
        def __init__(self, applicants):
            self.entries = sorted(applicants, key=lambda a: a.date)

        def add(self, applicant):
            insort(self.entries, applicant, key=lambda a: a.date)

        def add_all(self, applicants):
            self._take(applicants)
            self._resort()

        def _take(self, applicants):
            self.entries.extend(applicants)

        def _resort(self):
            self.entries.sort(key=lambda a: a.date)

        def drop_lapsed(self):
            self.entries = [a for a in self.entries if a.active]

        def tidy(self):
            self.entries.sort(key=lambda a: a.date)

        def ahead_of(self, day):
            return bisect_left(self.entries, day, key=lambda a: a.date)

    class Offers:
        def __init__(self):
            self.entries = []

        def add(self, offer):
            insort(self.entries, offer, key=lambda o: o.expires)

        def expired(self, day):
            return self.entries[:bisect_left(self.entries, day, key=lambda o: o.expires)]
    """

  expect outcome_of_all([("office.py", office)]) == (0, "")
}

test "a method that may return early spoils its own class's order" {
  office = """
    from bisect import bisect_left

    class Register:
        def __init__(self, applicants):
            self.entries = sorted(applicants, key=lambda a: a.date)

        def add(self, applicant, hurry):
            self.entries.append(applicant)
            if hurry:
                return
            self.entries.sort(key=lambda a: a.date)

        def ahead_of(self, day):
            return bisect_left(self.entries, day, key=lambda a: a.date)

    class Archive:
        def __init__(self, applicants):
            self.entries = sorted(applicants, key=lambda a: a.date)

        def ahead_of(self, day):
            return bisect_left(self.entries, day, key=lambda a: a.date)
    """

  report = """
    office.py:14: unmet-order: bisect_left needs `self.entries` sorted by date, but it's in no known order
      office.py:5: established here: sorted by date
      office.py:8: destroyed here: items are added
      office.py:7: left so by `Register.add`

    """

  expect outcome_of_all([("office.py", office)]) == (1, report)
}

test "a subclass's method spoils its base's tie-breaker" {
  office = """
    from bisect import bisect_left, insort
    from itertools import groupby

    class Queue:
        def __init__(self, applicants):
            self.entries = sorted(applicants, key=lambda a: (a.district, a.date))

        def districts(self):
            return [d for d, _ in groupby(self.entries, key=lambda a: a.district)]

        def place(self, district, day):
            return bisect_left(self.entries, (district, day), key=lambda a: (a.district, a.date))

    class OpenQueue(Queue):
        def add(self, applicant):
            insort(self.entries, applicant, key=lambda a: a.district)
    """

  report = """
    office.py:12: unmet-order: bisect_left needs `self.entries` sorted by district, then date, but it's sorted by district
      office.py:6: established here: sorted by district, then date
      office.py:16: destroyed here: an item is inserted without regard to it
      office.py:15: left so by `OpenQueue.add`

    """

  expect outcome_of_all([("office.py", office)]) == (1, report)
}

test "functions in another script spoil a class's order" {
  office = """
    from bisect import bisect_left

    class Applicant:
        def __init__(self, date):
            self.date = date
            self.contacted = False

    class WaitingList:
        def __init__(self, applicants):
            self.entries = sorted(applicants, key=lambda a: a.date)

        def ahead_of(self, day):
            return bisect_left(self.entries, day, key=lambda a: a.date)

    class Offers:
        def __init__(self, offers):
            self._offers = sorted(offers, key=lambda o: o.expires)

        def pending(self):
            return self._offers

        def expired(self, day):
            return bisect_left(self._offers, day, key=lambda o: o.expires)
    """

  desk = """
    def contact(applicant):
        applicant.contacted = True

    def redate(applicant, day):
        applicant.date = day

    def rush(book, offer):
        book.pending().append(offer)
    """

  report = """
    office.py:13: unmet-order: bisect_left needs `self.entries` sorted by date, but it's in no known order
      office.py:10: established here: sorted by date
      desk.py:5: destroyed here: something that its key reads is changed
      desk.py:4: left so by `redate`
    office.py:23: unmet-order: bisect_left needs `self._offers` sorted by expires, but it's in no known order
      office.py:17: established here: sorted by expires
      desk.py:8: destroyed here: items are added
      desk.py:7: left so by `rush`

    """

  expect outcome_of_all([("office.py", office), ("desk.py", desk)]) == (1, report)
}

test "redating an applicant who is on two lists spoils the kept order" {
  script = """
    from bisect import bisect_left

    class WaitingList:
        def __init__(self, people):
            self.entries = sorted(people, key=lambda a: a.date)

        def redate(self, one, day):
            one.date = day
            self.entries.sort(key=lambda a: a.date)

        def ahead_of(self, day):
            return bisect_left(self.entries, day, key=lambda a: a.date)

    class Offers:
        def __init__(self, offers):
            self.pending = sorted(offers, key=lambda o: o.expires)

        def prolong(self, offer, day):
            offer.expires = day
            self.pending.sort(key=lambda o: o.expires)

        def expired(self, day):
            return bisect_left(self.pending, day, key=lambda o: o.expires)

    people = load()
    everyone = WaitingList(people)
    urgent = WaitingList([a for a in people if a.urgent])
    north = Offers(load_north())
    south = Offers(load_south())

    @app.route("/redate")
    def redate():
        everyone.redate(chosen(), today())

    @app.route("/urgent")
    def urgent_ahead():
        return urgent.ahead_of(today())

    @app.route("/prolong")
    def prolong():
        north.prolong(chosen(), today())

    @app.route("/expired")
    def expired():
        return south.expired(today())
    """

  report = """
    desk.py:12: unmet-order: bisect_left needs `self.entries` sorted by date, but it's in no known order
      desk.py:5: established here: sorted by date
      desk.py:8: destroyed here: something that its key reads is changed
      desk.py:7: left so by `WaitingList.redate`

    """

  expect outcome_of_all([("desk.py", script)]) == (1, report)
}

test "a class and its base each have their own private list" {
  script = """
    from bisect import bisect_left

    class Register:
        def __init__(self, days):
            self.__rows = list(days)

        def rows(self):
            return self.__rows

    class Office(Register):
        def __init__(self, days):
            super().__init__(days)
            self.__rows = sorted(days)

    rows = Office(load()).rows()
    print(bisect_left(rows, 3))
    rows.sort()
    print(bisect_left(rows, 3))
    """

  report = """
    office.py:16: unknown-order: bisect_left needs `rows` sorted by value, but it's in no known order
      office.py:15: never sorted: it comes from here

    """

  expect outcome_of_all([("office.py", script)]) == (1, report)
}

test "a report writes a private name as its line does" {
  script = """
    from bisect import bisect
    class Desk:
        def __init__(self): self.__rows = sorted(load(), key=lambda a: a.__day)
        def __add(self, one): self.__rows.append(one)
        def find(self): bisect(self.__rows, 1, key=lambda a: a.__day)
    def peek(desk): bisect(desk._Desk__rows, 1, key=lambda a: a._Desk__day)
    """

  report = """
    waitlist.py:5: unmet-order: bisect needs `self.__rows` sorted by __day, but it's in no known order
      waitlist.py:3: established here: sorted by __day
      waitlist.py:4: destroyed here: items are added
      waitlist.py:4: left so by `Desk.__add`
    waitlist.py:6: unmet-order: bisect needs `desk._Desk__rows` sorted by _Desk__day, but it's in no known order
      waitlist.py:3: established here: sorted by __day
      waitlist.py:4: destroyed here: items are added
      waitlist.py:4: left so by `Desk.__add`

    """

  expect outcome_of(script) == (1, report)
}

test "a method that sorts a shared applicant's list again may also make an object" {
  script = """
    from bisect import bisect
    class Note: pass
    class Desk:
        def __init__(self, people): self.rows = sorted(people, key=lambda a: a.date)
        def tidy(self):
            self.note = Note()
            self.rows.sort(key=lambda a: a.date)
        def find(self): bisect(self.rows, today, key=lambda a: a.date)
    people = load()
    first, second = Desk(people), Desk(people)
    def redate():
        chosen().date = today
        first.tidy()
        second.tidy()
    """

  expect outcome_of(script) == (0, "")
}
