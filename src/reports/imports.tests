// Scripts that import each other.
import ../main { outcome_of_all }

test "scripts in a package are connected by its name" {
  nightly = """
    from bisect import bisect_left
    from office.store import waiting, admit

    waiting.sort()
    print(bisect_left(waiting, 5))
    admit(1)
    print(bisect_left(waiting, 1))
    """

  store = """
    waiting = [5, 3, 9]

    def admit(day):
        waiting.append(day)
    """

  report = """
    office/nightly.py:7: unmet-order: bisect_left needs `waiting` sorted by value, but it's in no known order
      office/nightly.py:4: established here: sorted by value
      office/store.py:4: destroyed here: items are added

    """

  expect outcome_of_all([
    ("office/__init__.py", ""),
    ("office/nightly.py", nightly),
    ("office/store.py", store),
  ]) == (1, report)
}

test "scripts are connected by two dots, by a star and through a package's own names" {
  desk = """
    from bisect import bisect_left
    from office import waiting, admit

    waiting.sort()
    print(bisect_left(waiting, 5))
    admit(1)
    print(bisect_left(waiting, 1))
    """

  nightly = """
    from bisect import bisect_left
    from ..store import waiting, admit

    waiting.sort()
    print(bisect_left(waiting, 5))
    admit(1)
    print(bisect_left(waiting, 1))
    """

  letters = """
    from bisect import bisect_left
    from .store import *

    waiting.sort()
    print(bisect_left(waiting, 5))
    admit(1)
    print(bisect_left(waiting, 1))
    """

  store = """
    waiting = [5, 3, 9]

    def admit(day):
        waiting.append(day)
    """

  report = """
    desk.py:7: unmet-order: bisect_left needs `waiting` sorted by value, but it's in no known order
      desk.py:4: established here: sorted by value
      office/store.py:4: destroyed here: items are added
    office/jobs/nightly.py:7: unmet-order: bisect_left needs `waiting` sorted by value, but it's in no known order
      office/jobs/nightly.py:4: established here: sorted by value
      office/store.py:4: destroyed here: items are added
    office/letters.py:7: unmet-order: bisect_left needs `waiting` sorted by value, but it's in no known order
      office/letters.py:4: established here: sorted by value
      office/store.py:4: destroyed here: items are added

    """

  expect outcome_of_all([
    ("desk.py", desk),
    ("office/__init__.py", "from .store import waiting, admit"),
    ("office/jobs/__init__.py", ""),
    ("office/jobs/nightly.py", nightly),
    ("office/letters.py", letters),
    ("office/store.py", store),
  ]) == (1, report)
}

test "an imported list starts in the order that its script leaves it in" {
  nightly = """
    from bisect import bisect_left
    from store import waiting, admit, ahead_of

    print(bisect_left(waiting, 5))
    print(ahead_of(5))
    admit(1)
    print(bisect_left(waiting, 1))
    """

  store = """
    from bisect import bisect_left

    waiting = sorted(load())

    def admit(day):
        waiting.append(day)

    def ahead_of(day):
        return bisect_left(waiting, day)
    """

  report = """
    nightly.py:7: unmet-order: bisect_left needs `waiting` sorted by value, but it's in no known order
      store.py:3: established here: sorted by value
      store.py:6: destroyed here: items are added

    """

  expect outcome_of_all([("nightly.py", nightly), ("store.py", store)]) == (1, report)
}

test "what a script does as it's imported counts, and an import makes no sort needless" {
  late = """
    from store import waiting

    waiting.append(1)
    """

  nightly = """
    from bisect import bisect_left
    import late
    import store

    print(bisect_left(store.offers, 8))
    print(bisect_left(store.waiting, 1))
    store.visits.sort()
    """

  store = """
    waiting = sorted([5, 3, 9])
    offers = sorted([8, 2])
    visits = sorted([7, 4])
    """

  report = """
    nightly.py:6: unmet-order: bisect_left needs `store.waiting` sorted by value, but it's in no known order
      store.py:1: established here: sorted by value
      late.py:3: destroyed here: items are added

    """

  expect outcome_of_all([("late.py", late), ("nightly.py", nightly), ("store.py", store)])
    == (1, report)
}

test "an import means the nearest script, whose main block isn't run" {
  job = """
    from bisect import bisect_left
    from store import waiting

    bisect_left(waiting, today)
    """

  south_store = """
    waiting = load()

    if __name__ == "__main__":
        waiting.sort()
    """

  report = """
    south/job.py:4: unknown-order: bisect_left needs `waiting` sorted by value, but it's in no known order
      south/job.py:2: never sorted: it comes from here

    """

  expect outcome_of_all([
    ("store.py", "waiting = sorted(load())\n"),
    ("north/job.py", job),
    ("south/job.py", job),
    ("south/store.py", south_store),
  ]) == (1, report)
}
