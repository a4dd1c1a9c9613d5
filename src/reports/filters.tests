// Filters, and the lists that they fill.
import ../main { outcome_of, outcome_of_all }

test "a generator function and a loop over indexes are filters" {
  script = """
    from bisect import bisect_left

    def active(applicants):
        for a in applicants:
            if a.active:
                yield a

    waiting = sorted(load(), key=lambda a: a.date)
    current = list(active(waiting))
    bisect_left(current, today, key=lambda a: a.date)
    bisect_left(waiting, today, key=lambda a: a.date)
    urgent = [current[i] for i in range(len(current)) if current[i].urgent]
    bisect_left(urgent, today, key=lambda a: a.date)
    bisect_left(urgent, 3, key=lambda a: a.priority)
    """

  report = """
    waitlist.py:14: unmet-order: bisect_left needs `urgent` sorted by priority, but it's sorted by date
      waitlist.py:8: ordered here: sorted by date

    """

  expect outcome_of(script) == (1, report)
}

test "keeping one district leaves a list sorted by its tie-breaker" {
  script = """
    from bisect import bisect_left

    waiting = sorted(load(), key=lambda a: a.date)
    waiting.sort(key=lambda a: a.district)
    north = [a for a in waiting if a.district == "North"]
    letters = sorted(north, key=lambda a: a.date)
    bisect_left(north, today, key=lambda a: a.date)
    bisect_left(north, 3, key=lambda a: a.priority)
    """

  report = """
    north.py:6: needless-sort: sorted only copies `north`, which is already sorted by date
      north.py:5: established here: all of one district and sorted by date
    north.py:8: unmet-order: bisect_left needs `north` sorted by priority, but it's all of one district and sorted by date
      north.py:4: ordered here: sorted by district, then date

    """

  expect outcome_of_all([("north.py", script)]) == (1, report)
}
