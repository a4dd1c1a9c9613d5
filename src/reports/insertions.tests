// Adding an item by a search and an `insert`.
import ../main { outcome_of_all }

test "an applicant is added in two steps, in a loop" {
  script = """
    from bisect import bisect_left, bisect_right
    from itertools import groupby

    waiting = sorted(load(), key=lambda a: a.date)
    for new in arrivals():
        place = bisect_right(waiting, new.date, key=lambda a: a.date)
        print("You are number", place + 1)
        waiting.insert(place, new)
    bisect_left(waiting, today, key=lambda a: a.date)
    groupby(waiting, key=lambda a: a.date)
    """

  expect outcome_of_all([("intake.py", script)]) == (0, "")
}

test "the place is written in the insert's call" {
  script = """
    import bisect

    def book(taken, day, today):
        days = sorted(taken)
        days.insert(bisect.bisect(days, day), day)
        return bisect.bisect_left(days, today)
    """

  expect outcome_of_all([("intake.py", script)]) == (0, "")
}

test "a sort after an insert at the found place is needless" {
  script = """
    from bisect import bisect_left

    def admit(applicants, new):
        waiting = sorted(applicants, key=lambda a: (a.district, a.date))
        place = bisect_left(waiting, (new.district, new.date), key=lambda a: (a.district, a.date))
        waiting.insert(place, new)
        waiting.sort(key=lambda a: (a.district, a.date))
        return waiting
    """

  report = """
    intake.py:7: needless-sort: sort does nothing to `waiting`, which is already sorted by district, then date
      intake.py:4: established here: sorted by district, then date

    """

  expect outcome_of_all([("intake.py", script)]) == (1, report)
}

test "a class that adds in two steps keeps its order, and one that adds at the front doesn't" {
  script = """
    from bisect import bisect_left, bisect_right

    def by_date(a):
        return a.date

    class WaitingList:
        def __init__(self, applicants):
            self.entries = sorted(applicants, key=by_date)

        def add(self, new):
            place = bisect_right(self.entries, by_date(new), key=by_date)
            self.entries.insert(place, new)
            return place + 1

        def ahead_of(self, day):
            return bisect_left(self.entries, day, key=by_date)

    class Register:
        def __init__(self, applicants):
            self.rows = sorted(applicants, key=by_date)

        def rush(self, new):
            self.rows.insert(0, new)

        def before(self, day):
            return bisect_left(self.rows, day, key=by_date)
    """

  report = """
    office.py:26: unmet-order: bisect_left needs `self.rows` sorted by date, but it's in no known order
      office.py:20: established here: sorted by date
      office.py:23: destroyed here: items are added
      office.py:22: left so by `Register.rush`

    """

  expect outcome_of_all([("office.py", script)]) == (1, report)
}

test "an insert at the found place keeps a dict's lists in order" {
  script = """
    from bisect import bisect_left, bisect_right
    from operator import attrgetter

    def admit(applicants, new, day):
        by_band = \{}
        for a in sorted(applicants, key=attrgetter("date")):
            by_band.setdefault(a.band, []).append(a)
        people = by_band[new.band]
        place = bisect_right(people, new.date, key=attrgetter("date"))
        people.insert(place, new)
        for band, queue in by_band.items():
            print(band, bisect_left(queue, day, key=attrgetter("date")))
    """

  expect outcome_of_all([("nightly.py", script)]) == (0, "")
}

test "an insert after a search that's reported destroys the order" {
  script = """
    from bisect import bisect_left, bisect_right

    waiting = sorted(load(), key=lambda a: a.priority)
    place = bisect_right(waiting, new.date, key=lambda a: a.date)
    waiting.insert(place, new)
    bisect_left(waiting, 3, key=lambda a: a.priority)
    """

  report = """
    intake.py:4: unmet-order: bisect_right needs `waiting` sorted by date, but it's sorted by priority
      intake.py:3: ordered here: sorted by priority
    intake.py:6: unmet-order: bisect_left needs `waiting` sorted by priority, but it's in no known order
      intake.py:3: established here: sorted by priority
      intake.py:5: destroyed here: items are added

    """

  expect outcome_of_all([("intake.py", script)]) == (1, report)
}

test "an insert beside the found place destroys the order" {
  script = """
    from bisect import bisect_left, bisect_right

    def admit(applicants, new, late, day):
        waiting = sorted(applicants, key=lambda a: a.date)
        place = bisect_right(waiting, new.date, key=lambda a: a.date)
        waiting.insert(place, new)
        print(bisect_left(waiting, day, key=lambda a: a.date))
        place = bisect_right(waiting, late.date, key=lambda a: a.date)
        waiting.insert(place + 1, late)
        print(bisect_left(waiting, day, key=lambda a: a.date))
    """

  report = """
    intake.py:10: unmet-order: bisect_left needs `waiting` sorted by date, but it's in no known order
      intake.py:4: established here: sorted by date
      intake.py:9: destroyed here: items are added

    """

  expect outcome_of_all([("intake.py", script)]) == (1, report)
}
