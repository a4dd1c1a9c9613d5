// Changes that are made deep down, later, or in a `with` block.
import ../main { outcome_of, outcome_of_all }

test "a change four methods deep counts" {
  script = """
    from bisect import bisect_left

    waiting = sorted(load(), key=lambda a: a.date)

    class Office:
        def nightly(self):
            self.read_post()

        def read_post(self):
            self.accept(next_form())

        def accept(self, a):
            self.enrol(a)

        def enrol(self, a):
            waiting.append(a)

    Office().nightly()
    bisect_left(waiting, today, key=lambda a: a.date)
    """

  report = """
    waitlist.py:19: unmet-order: bisect_left needs `waiting` sorted by date, but it's in no known order
      waitlist.py:3: established here: sorted by date
      waitlist.py:16: destroyed here: items are added

    """

  expect outcome_of(script) == (1, report)
}

test "a callback may be called where it's handed over" {
  script = """
    from bisect import bisect_left

    waiting = sorted(load(), key=lambda a: a.date)

    def greet(a):
        print(a.name)

    def admit(a):
        waiting.append(a)

    read_forms("new.csv", greet)
    bisect_left(waiting, today, key=lambda a: a.date)
    read_forms("new.csv", admit)
    bisect_left(waiting, today, key=lambda a: a.date)
    """

  report = """
    waitlist.py:14: unmet-order: bisect_left needs `waiting` sorted by date, but it's in no known order
      waitlist.py:3: established here: sorted by date
      waitlist.py:13: destroyed here: the call may change it

    """

  expect outcome_of(script) == (1, report)
}

test "a generator changes its list where it's read" {
  script = """
    from bisect import bisect_left

    def admitted(queue, forms):
        for a in forms:
            queue.append(a)
            yield a

    waiting = load()
    letters = admitted(waiting, arrivals())
    waiting.sort(key=lambda a: a.date)
    sent = list(letters)
    bisect_left(waiting, today, key=lambda a: a.date)
    """

  report = """
    waitlist.py:12: unmet-order: bisect_left needs `waiting` sorted by date, but it's in no known order
      waitlist.py:10: established here: sorted by date
      waitlist.py:11: destroyed here: the call may change it

    """

  expect outcome_of(script) == (1, report)
}

test "a change through the name that a with block gives counts" {
  script = """
    from bisect import bisect_left
    from contextlib import contextmanager

    class Register:
        def __init__(self, days):
            self.entries = sorted(days)

        def __enter__(self):
            return self

        def __exit__(self, *error):
            pass

        def add(self, day):
            self.entries.append(day)

    class Diary:
        def __init__(self, days):
            self.visits = sorted(days)

        @contextmanager
        def editing(self):
            yield self.visits

    register = Register([5, 3, 9])
    with register as opened:
        print(bisect_left(register.entries, 5))
        opened.add(1)
    print(bisect_left(register.entries, 1))

    diary = Diary([5, 3, 9])
    with diary.editing() as rows:
        rows.append(1)
    print(bisect_left(diary.visits, 1))
    """

  report = """
    office.py:29: unmet-order: bisect_left needs `register.entries` sorted by value, but it's in no known order
      office.py:6: established here: sorted by value
      office.py:15: destroyed here: items are added
    office.py:34: unmet-order: bisect_left needs `diary.visits` sorted by value, but it's in no known order
      office.py:19: established here: sorted by value
      office.py:33: destroyed here: items are added

    """

  expect outcome_of_all([("office.py", script)]) == (1, report)
}

test "a manager that sorts in its finally restores the order" {
  script = """
    from bisect import bisect_left
    from contextlib import contextmanager
    from itertools import groupby

    @contextmanager
    def editing(rows):
        try:
            yield rows
        finally:
            rows.sort(key=lambda a: a.date)

    waiting = sorted(load(), key=lambda a: a.date)
    with editing(waiting) as rows:
        rows.append(newcomer)
    bisect_left(waiting, today, key=lambda a: a.date)
    groupby(waiting, key=lambda a: a.date.year)
    """

  expect outcome_of_all([("office.py", script)]) == (0, "")
}
