"""Stand-ins for Python's sorts, searches and groupings, which note what really happens at each line."""
import bisect
import itertools
import re
import sys


def with_sorts_watched(text):
    """A list's own method can't be replaced, so each `.sort` is made to go through `sorted`."""
    return re.sub(r"(?m)^( *)(\S+)\.sort\(", r"\1\2[:] = sorted(\2, ", text)


def caller():
    frame = sys._getframe(2)
    return frame.f_code.co_filename, frame.f_lineno


class Watcher:
    """Notes the path and the line of each sort that moves something, and of each need that isn't met."""

    def __init__(self):
        self.moved, self.unmet = set(), set()

    def stand_ins(self):
        return dict(sorted=self.sorted, bisect=self.bisect, insort=self.insort, groupby=self.groupby)

    def sorted(self, items, **options):
        before = list(items)
        after = sorted(before, **options)
        if any(a is not b for a, b in zip(before, after)):
            self.moved.add(caller())
        return after

    def bisect(self, items, _, key=None):
        self.check_search(items, key, caller())

    def insort(self, items, item, key=None):
        self.check_search(items, key, caller())
        bisect.insort(items, item, key=key)

    def groupby(self, items, key=None):
        """Like the real one, this doesn't look at the items until it's read."""
        return self.checked_groups(items, key, caller())

    def check_search(self, items, key, line):
        keys = list(map(key, items)) if key else list(items)
        if keys != sorted(keys):
            self.unmet.add(line)

    def checked_groups(self, items, key, line):
        seen = []
        for label, group in itertools.groupby(items, key):
            if label in seen:
                self.unmet.add(line)
            seen.append(label)
            yield label, group
