// Changes to the items of a list, and to what its key reads.
import ../main { outcome_of, outcome_of_all }

test "a changed applicant is out of the order of whole items" {
  script = """
    from bisect import bisect_left
    from dataclasses import dataclass

    @dataclass(order=True)
    class Applicant:
        priority: int
        name: str

    waiting = sorted([Applicant(1, "Ann"), Applicant(2, "Bo"), Applicant(3, "Cy")])
    waiting[0].priority = 9
    print(bisect_left(waiting, Applicant(2, "Bo")))
    """

  report = """
    waitlist.py:11: unmet-order: bisect_left needs `waiting` sorted by value, but it's in no known order
      waitlist.py:9: established here: sorted by value
      waitlist.py:10: destroyed here: something that its key reads is changed

    """

  expect outcome_of(script) == (1, report)
}

test "a changed row is out of the order of whole rows" {
  script = """
    import csv
    from itertools import groupby

    rows = sorted(csv.reader(["North,Ann", "South,Bo", "north,Cy"]))
    for row in rows:
        row[0] = row[0].title()
    for district, people in groupby(rows, key=lambda r: r[0]):
        print(district, len(list(people)))
    """

  report = """
    waitlist.py:7: unmet-order: groupby needs `rows` grouped by item[0], but it's in no known order
      waitlist.py:4: established here: sorted by value
      waitlist.py:6: destroyed here: something that its key reads is changed

    """

  expect outcome_of(script) == (1, report)
}

test "a changed row is out of the order of its slice" {
  script = """
    import csv
    from itertools import groupby

    rows = sorted(csv.reader(["North,A,Ann", "South,A,Bo", "north,A,Cy"]), key=lambda r: r[:2])
    for row in rows:
        row[0] = row[0].title()
    for band, people in groupby(rows, key=lambda r: r[:2]):
        print(band, len(list(people)))
    """

  report = """
    waitlist.py:7: unmet-order: groupby needs `rows` grouped by item[:2], but it's in no known order
      waitlist.py:4: established here: sorted by item[:2]
      waitlist.py:6: destroyed here: something that its key reads is changed

    """

  expect outcome_of(script) == (1, report)
}

test "a change inside a field cuts the order off at the key that reads it" {
  script = """
    from itertools import groupby

    homes = sorted(load(), key=lambda h: (h.district, len(h.members)))
    homes[1].members.append("baby")
    groupby(homes, key=lambda h: h.district)
    groupby(homes, key=lambda h: (h.district, len(h.members)))
    """

  report = """
    waitlist.py:6: unmet-order: groupby needs `homes` grouped by district and len(item.members), but it's sorted by district
      waitlist.py:3: established here: sorted by district, then len(item.members)
      waitlist.py:4: destroyed here: something that its key reads is changed

    """

  expect outcome_of(script) == (1, report)
}

test "an applicant's own method can change it" {
  script = """
    from bisect import insort

    class Applicant:
        def __init__(self, priority):
            self.priority = priority

        def __lt__(self, other):
            return self.priority < other.priority

        def promote(self):
            self.priority -= 10

    newcomer = Applicant(0)
    waiting = sorted([Applicant(1), Applicant(2), Applicant(3)])
    waiting[1].promote()
    insort(waiting, newcomer)
    """

  report = """
    waitlist.py:16: unmet-order: insort needs `waiting` sorted by value, but it's in no known order
      waitlist.py:14: established here: sorted by value
      waitlist.py:15: destroyed here: something that its key reads is changed

    """

  expect outcome_of(script) == (1, report)
}

test "sorting again restores the order, and isn't needless" {
  script = """
    from bisect import bisect_left
    from dataclasses import dataclass

    @dataclass(order=True)
    class Applicant:
        priority: int
        name: str

    waiting = sorted([Applicant(1, "Ann"), Applicant(2, "Bo"), Applicant(3, "Cy")])
    waiting[0].priority = 9
    waiting.sort()
    print(bisect_left(waiting, Applicant(2, "Bo")))
    """

  expect outcome_of(script) == (0, "")
}

test "a field that no key reads can change, and a list of dates isn't disturbed" {
  script = """
    from bisect import bisect_left

    waiting = sorted(load(), key=lambda a: a.date)
    dates = [a.date for a in waiting]
    for a in waiting:
        a.contacted = True
        a.notes.append("letter sent")
    bisect_left(dates, today)
    bisect_left(waiting, today, key=lambda a: a.date)
    """

  expect outcome_of(script) == (0, "")
}

test "a row that pairwise hands over can be changed" {
  script = """
    import csv
    from itertools import groupby, pairwise

    rows = sorted(csv.reader(["North,Ann", "South,Bo", "north,Cy"]))
    for before, row in pairwise(rows):
        print(before, row)
    groupby(rows, key=lambda r: r[0])
    for before, row in pairwise(rows):
        row[0] = row[0].title()
    for district, people in groupby(rows, key=lambda r: r[0]):
        print(district, len(list(people)))
    """

  report = """
    waitlist.py:10: unmet-order: groupby needs `rows` grouped by item[0], but it's in no known order
      waitlist.py:4: established here: sorted by value
      waitlist.py:9: destroyed here: something that its key reads is changed

    """

  expect outcome_of(script) == (1, report)
}

test "a row that a match captures can be changed" {
  script = """
    from bisect import bisect_left

    waiting = sorted([[3, "Cy"], [1, "Ann"], [2, "Bo"]])
    match waiting:
        case [first, *_]:
            first[0] = 9
    print(bisect_left(waiting, [2, "Bo"]))
    """

  report = """
    waitlist.py:7: unmet-order: bisect_left needs `waiting` sorted by value, but it's in no known order
      waitlist.py:3: established here: sorted by value
      waitlist.py:6: destroyed here: something that its key reads is changed

    """

  expect outcome_of(script) == (1, report)
}

test "a changed rank counts if the key is kept in a variable, or made by a function" {
  script = """
    from bisect import bisect_left

    rank = \{"Ann": 1, "Bo": 2, "Cy": 3}
    phones = \{}
    by_rank = rank.get
    waiting = sorted(rank, key=by_rank)
    phones["Ann"] = "555 0101"
    print(bisect_left(waiting, 2, key=by_rank))
    rank["Ann"] = 9
    print(bisect_left(waiting, 9, key=by_rank))

    def key_for(table):
        return lambda name: table[name]

    points = \{"Di": 1, "Ed": 2, "Flo": 3}
    by_points = key_for(points)
    offers = sorted(points, key=by_points)
    points["Di"] = 9
    print(bisect_left(offers, 9, key=by_points))
    """

  report = """
    ranks.py:10: unmet-order: bisect_left needs `waiting` sorted by by_rank(item), but it's in no known order
      ranks.py:6: established here: sorted by by_rank(item)
      ranks.py:9: destroyed here: something that its key reads is changed
    ranks.py:19: unmet-order: bisect_left needs `offers` sorted by by_points(item), but it's in no known order
      ranks.py:17: established here: sorted by by_points(item)
      ranks.py:18: destroyed here: something that its key reads is changed

    """

  expect outcome_of_all([("ranks.py", script)]) == (1, report)
}
