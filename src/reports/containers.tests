// Lists in tuples and in dicts.
import ../main { outcome_of_all }

test "lists that are returned in a tuple keep their orders" {
  nightly = """
    from bisect import bisect_left

    def split(rows):
        active = [a for a in rows if a.active]
        lapsed = sorted([a for a in rows if not a.active], key=lambda a: a.priority)
        return active, lapsed

    waiting = sorted(load(), key=lambda a: a.date)
    active, lapsed = split(waiting)
    active.sort(key=lambda a: a.date)
    bisect_left(split(waiting)[0], today, key=lambda a: a.date)
    bisect_left(lapsed, today, key=lambda a: a.date)
    """

  report = """
    nightly.py:10: needless-sort: sort does nothing to `active`, which is already sorted by date
      nightly.py:8: established here: sorted by date
    nightly.py:12: unmet-order: bisect_left needs `lapsed` sorted by date, but it's sorted by priority, then date
      nightly.py:8: established here: sorted by date
      nightly.py:5: destroyed here: it's sorted again

    """

  expect outcome_of_all([("nightly.py", nightly)]) == (1, report)
}

test "a pass that fills a dict's lists is a filter, and a second destroys their order" {
  nightly = """
    from bisect import bisect_left
    from collections import defaultdict

    def districts(applicants, day):
        waiting = sorted(applicants, key=lambda a: (a.district, a.date))
        by_district = defaultdict(list)
        for a in waiting:
            by_district[a.district].append(a)
        for district, people in by_district.items():
            print(district, bisect_left(people, day, key=lambda a: a.date))

    def bands(applicants, late, day):
        waiting = sorted(applicants, key=lambda a: a.date)
        by_band = \{}
        for a in waiting:
            by_band.setdefault(a.band, []).append(a)
        people = by_band["A"]
        print(bisect_left(people, day, key=lambda a: a.date))
        for a in late:
            by_band.setdefault(a.band, []).append(a)
        print(bisect_left(people, day, key=lambda a: a.date))
    """

  report = """
    nightly.py:21: unmet-order: bisect_left needs `people` sorted by date, but it's in no known order
      nightly.py:13: established here: sorted by date
      nightly.py:20: destroyed here: items are added

    """

  expect outcome_of_all([("nightly.py", nightly)]) == (1, report)
}

test "a dict is made from groups, or has all its lists sorted" {
  nightly = """
    from bisect import bisect_left
    from itertools import groupby

    def districts(applicants, day):
        waiting = sorted(applicants, key=lambda a: (a.district, a.date))
        by_district = \{d: list(g) for d, g in groupby(waiting, key=lambda a: a.district)}
        return bisect_left(by_district.get("North", []), day, key=lambda a: a.date)

    def bands(applicants, newcomer, day):
        by_band = \{}
        for a in applicants:
            by_band.setdefault(a.band, []).append(a)
        for people in by_band.values():
            people.sort(key=lambda a: a.date)
        print(bisect_left(by_band["A"], day, key=lambda a: a.date))
        by_band[newcomer.band].append(newcomer)
        for people in by_band.values():
            print(bisect_left(people, day, key=lambda a: a.date))
    """

  report = """
    nightly.py:18: unmet-order: bisect_left needs `people` sorted by date, but it's in no known order
      nightly.py:14: established here: sorted by date
      nightly.py:16: destroyed here: items are added

    """

  expect outcome_of_all([("nightly.py", nightly)]) == (1, report)
}
