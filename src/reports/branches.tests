// Paths that part and meet again.
import ../main { outcome_of_all }

test "only the order that both branches give survives" {
  script = """
    from bisect import bisect_left
    from itertools import groupby

    waiting = load()
    if by_priority:
        waiting.sort(key=lambda a: (a.district, a.priority))
    else:
        waiting.sort(key=lambda a: (a.district, a.date))
    groupby(waiting, key=lambda a: a.district)
    bisect_left(waiting, ("North", today), key=lambda a: (a.district, a.date))
    """

  report = """
    report.py:10: unmet-order: bisect_left needs `waiting` sorted by district, then date, but it's sorted by district
      report.py:8: established here: sorted by district, then date
      report.py:5: destroyed here: paths that order it differently meet
      report.py:6: ordered here: sorted by district, then priority

    """

  expect outcome_of_all([("report.py", script)]) == (1, report)
}

test "a handler may find a list as it was at any line of the try" {
  script = """
    from bisect import bisect_left

    waiting = sorted(load(), key=lambda a: a.date)
    try:
        waiting.append(newcomer)
        check_papers()
        waiting = sorted(waiting, key=lambda a: a.date)
    except ValueError:
        bisect_left(waiting, today, key=lambda a: a.date)
    else:
        bisect_left(waiting, today, key=lambda a: a.date)
    """

  report = """
    intake.py:9: unmet-order: bisect_left needs `waiting` sorted by date, but it's in no known order
      intake.py:3: established here: sorted by date
      intake.py:5: destroyed here: items are added

    """

  expect outcome_of_all([("intake.py", script)]) == (1, report)
}
