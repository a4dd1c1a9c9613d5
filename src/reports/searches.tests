// Searches that are bound by `partial`, are chosen as the script runs, or rely on an `assert`.
import ../main { outcome_of, outcome_of_all }

test "a search is checked through partial, and where it's chosen" {
  script = """
    from bisect import bisect_left, bisect_right
    from functools import partial

    place = partial(bisect_left, key=lambda a: a.date)
    search = bisect_right if inclusive else bisect_left
    waiting = sorted(load(), key=lambda a: a.district)
    search(waiting, "North", key=lambda a: a.district)
    search(waiting, today, key=lambda a: a.date)
    place(waiting, today)
    """

  report = """
    waitlist.py:8: unmet-order: bisect_right needs `waiting` sorted by date, but it's sorted by district
      waitlist.py:6: ordered here: sorted by district
    waitlist.py:9: unmet-order: bisect_left needs `waiting` sorted by date, but it's sorted by district
      waitlist.py:6: ordered here: sorted by district

    """

  expect outcome_of(script) == (1, report)
}

test "a list that doesn't suit several choices is reported for the first that's written" {
  (first, second) =
    each(("bisect_right", "bisect_left"), ("insort", "bisect_right"), ("by_date", "by_rank"))
  chosen = each(
    "search = {first} if early else {second}\n\n",
    "if early: search = {first}\nelse: search = {second}\n",
    "search = {first}\nif late: search = {second}\n",
  )

  script = """
    from bisect import bisect_left, bisect_right, insort
    from functools import partial
    by_rank = partial(bisect_left, key=lambda a: a.rank)
    by_date = partial(insort, key=lambda a: a.date)
    waiting = load()

    """

  need = if first == "by_date" {
    "insort needs `waiting` sorted by date"
  } else {
    "{first} needs `waiting` sorted by value"
  }

  report = """
    waitlist.py:8: unknown-order: {need}, but it's in no known order
      waitlist.py:5: never sorted: it comes from here

    """

  expect outcome_of("{script}{chosen}search(waiting, new)\n") == (1, report)
}

test "an assert tells of an order, until the list is reversed or handed over" {
  script = """
    from bisect import bisect_left

    rows = query("select * from applicants order by date")
    assert rows == sorted(rows, key=lambda a: a.date)
    bisect_left(rows, today, key=lambda a: a.date)
    newest = rows[::-1]
    bisect_left(newest, today, key=lambda a: a.date)
    archive(rows)
    bisect_left(rows, today, key=lambda a: a.date)
    """

  report = """
    query.py:7: unmet-order: bisect_left needs `newest` sorted by date, but it's sorted by date descending
      query.py:4: established here: sorted by date
      query.py:6: destroyed here: it's reversed
    query.py:9: unmet-order: bisect_left needs `rows` sorted by date, but it's in no known order
      query.py:4: established here: sorted by date
      query.py:8: destroyed here: it's passed to code that may change it

    """

  expect outcome_of_all([("query.py", script)]) == (1, report)
}
