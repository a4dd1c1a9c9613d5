# Reviews
Bugs that have been mended since are left out.

## 2027-01-09, of 23e27c4
I ran about 400 small scripts through the built program and through Python, which watched each search,
grouping and sort. They had two-step inserts, filters, keys, classes, dicts and second names for a list.
I also tried packages, odd files (empty, cut short, linked, named twice, Latin-1, a BOM), long generated
scripts, and Python's own packages and tests. Nothing panicked. I couldn't reproduce the missed change
through a decorated function that the last closing note mentions.

### Bugs, worst first
**1. A removal from "this list or that" hides a change to a key.**
```python
import sys
from bisect import bisect_left
vip, waiting = [3, 9], [5, 3, 9, 1]
def rank(n): return (n not in vip, n)
waiting.sort(key=rank)
chosen = waiting if sys.argv[1:] else vip
chosen.remove(3)
print(waiting, bisect_left(waiting, rank(9), key=rank))
```
Line 8 should be reported (rules 5 and 8). With no arguments, Python takes 3 out of `vip`, and the search gives
0 for an item that's at 1. It prints nothing, though with `chosen = vip` it reports the search. It also passes
a search by `len(h.members)` after `(homes if … else homes[-1].members)` is put in a variable and popped.

**2. A decorated method's result is taken to be sorted, whatever the decorator does.**
```python
from bisect import bisect_left
def newest_first(method): return lambda self: method(self)[::-1]
class Register:
    def __init__(self, days): self.entries = sorted(days)
    @newest_first
    def rows(self): return self.entries
for r in [Register([5, 3, 9])]:
    print(r.rows(), bisect_left(r.rows(), 9))
```
Line 8 searches `[9, 5, 3]`, and should be reported (rule 2). Decorated methods aren't followed, so nothing
shows the order. It prints nothing.

**3. A method that's replaced on one object is still taken for the class's.**
```python
from bisect import bisect_left, insort
class Register:
    def __init__(self, days): self.entries = sorted(days)
    def add(self, day): insort(self.entries, day)
r = Register([5, 3, 9])
r.add = r.entries.append
r.add(1)
print(r.entries, bisect_left(r.entries, 1))
```
Line 8 searches `[3, 5, 9, 1]`, and should be reported (rules 2 and 8). It prints nothing.

**4. Two ordinary filters lose the order.** Both should pass, since SPEC.md says that filtering never does.
```python
from bisect import bisect_left
waiting = sorted([5, 3, 8, 1])
odd, even = [], []
for n in waiting:
    (odd if n % 2 else even).append(n)
print(odd, bisect_left(odd, 3))
```
Line 6 gets `unmet-order`, and line 5 is named as both establishing and destroying the order.
```python
from itertools import groupby
pairs = sorted({"Ann": "south", "Bo": "North"}.items(), key=lambda p: p[1].lower())
named = [(name, district) for name, district in pairs if name]
print(list(groupby(named, key=lambda p: p[1].lower())))
```
Line 4 gets `unmet-order: … but it's in no known order`. So it does with a key such as `p[1].district`, though
a key of just `p[1]` passes. These filters are falsely reported too: a `while` loop over rising indexes or
`pop(0)`, `kept = kept + [a]` in a loop, `xs[:i] + xs[i + 1:]`, and `xs[2:4] = []`.

**5. A place that's returned in a tuple isn't known at the insert.**
```python
from bisect import bisect_right
def look(xs, day): return bisect_right(xs, day), len(xs)
waiting, day = sorted([5, 3, 9]), int("4")
place, total = look(waiting, day)
waiting.insert(place, day)
print(waiting, bisect_right(waiting, 3))
```
Line 6 should pass, since README.md says that a place may be passed from a function that's followed. It gets
`unmet-order`, destroyed at line 5. It passes if `look` returns the place alone.

**6. Some small projects take over a minute.** Python 3.11's `unittest/*.py` has 6,700 lines and no search or
grouping. It takes 71 s, but under 1 s if `loader.py`, `main.py` or `mock.py` is left out. And subclasses of
one base, which each have these methods, take 4 s for 100, 24 s for 200 and 84 s for 300 (1,200 lines):
```python
from bisect import bisect_left, insort
class Base:
    def __init__(self, people): self.entries = sorted(people, key=lambda a: a.date)
    def find(self, day): return bisect_left(self.entries, day, key=lambda a: a.date)
class Office0(Base):
    def add(self, one): insort(self.entries, one, key=lambda a: a.date)
    def drop(self, one): self.entries = [a for a in self.entries if a is not one]
    def move(self, one, other): other.add(one); self.drop(one)
```

**7. A method's first parameter has to be called `self`.** Sort `this.e` with `key=this.key` in `__init__`,
and search it with `key=this.key` in another method. That should pass, as it does with `self`. The report is
"needs `this.e` sorted by this.key(item), but it's sorted by this.key(item)".

### Gaps for the owner to decide
README.md or NOTES.md allows for each of these. In the first six, Python searched a list that was out of
order, and the program printed nothing.
- `[xs[j] for j in range(i - 2, i + 1)]` counts as a filter, though it wraps around when `i` is 0.
- A `@cache` function returns one list each time. After `rows = waiting()` and `rows.sort()`,
  `waiting().append(1)` isn't seen to change `rows`. Nor is an append to a list that comes back from a `Queue`.
- `admit(**{"rows": xs, "one": 1})` isn't seen to change `xs`, though `admit` is in the script and appends.
- A callback that's given to a scheduler before a sort, and appends after it, is missed. So are a search
  that's called from a dict, and a change that's over 8 subscripts deep in an item.
- `row += more` isn't seen to change a key such as `sum`, if `more` came from a call.
- A property that gives a new form at each reading, such as `post.next_form`, counts as one item in a search
  and its insert.
- False report: tuples `(district, date)` that are sorted with no key, and then filtered or grouped by
  district, don't count as sorted by date. Rows from a CSV file are often handled so.
- False report: with `KEY = attrgetter("date")` in a class, an insert at
  `bisect_right(self.e, new.date, key=self.KEY)` destroys the order. With a static method as the key it does
  too, unless the search is for `self.key(new)`.

## 2027-01-09, of 070f262
The code was as at the review above, whose bugs aren't repeated. I ran about 190 small
scripts through the built program and through Python, on what that review left out: keys that are kept in
variables, default arguments, `with`, imports that run code, indirect calls, filters on a changing value,
and the lines that a report names. No needed sort was called needless. Nothing panicked on 2,000 random
scripts of odd syntax, though 33 of those, which are tangled nonsense, took from 5 to 45 s. Fourteen large
or deep inputs, such as 1,000 scripts that share a list or a table of 10,000 rows, took under 6 s each.

### Bugs, worst first
In 1 and 2, Python searches a list that's out of order, and the program prints nothing and exits with 0.

**1. The scripts' own code appends to a list, but some ways of calling it hide that.**
```python
from bisect import bisect_left
days = sorted([5, 3, 9])
class Applicant:
    def __init__(self, day): days.append(day)
people = list(map(Applicant, [1]))
print(days, bisect_left(days, 1))
```
Line 6 searches `[3, 5, 9, 1]`, and should be reported (rule 2), as it is with `[Applicant(n) for n in [1]]`.
These changes are missed too:
- A constructor's, if its class is chosen first, as in `kind = Applicant if … else Visitor` and `kind(1)`.
- `type(self).everyone.append(day)` in a constructor, for a search of `Applicant.everyone`.
- An append in the wrapper that one of the script's own decorators returns, when its function is called.
- `getattr(self, "do_" + command)(day)`, where `do_add` appends to `self.entries`, on an object that's seen
  to be made. So is `getattr(register, command)(day)`, and `getattr(store, "admit")(day)` on a named script.
- `list(map(list.reverse, [north, south]))`, and the same with `random.shuffle`.

**2. A list that a function gets by a default argument is changed unseen.**
```python
from bisect import bisect_left
from types import SimpleNamespace
office = SimpleNamespace(waiting=[5, 3, 9])
def admit(day, queue=office.waiting): queue.append(day)
office.waiting.sort()
admit(1)
print(office.waiting, bisect_left(office.waiting, 1))
```
Line 7 searches `[3, 5, 9, 1]`, and should be reported (rules 2 and 8). It's the same with `queue=store.waiting`
from another named script, and with `push=waiting.append`.

**3. A key that's chosen at run time isn't the same key once it's passed to a function.**
```python
import sys
from itertools import groupby
from operator import itemgetter
def ordered(rows, key): return sorted(rows, key=key)
key = itemgetter(1) if sys.argv[1:] else itemgetter(0)
rows = ordered([("south", 5), ("north", 3), ("south", 1)], key)
print([label for label, _ in groupby(rows, key)])
```
Line 7 should pass, since the script's own function has just sorted by that very key. The report is "needs
`rows` grouped by key(item), but it's sorted by key(item)". It's the same if the function does the search, or
two functions each use `itemgetter(field)` for a field that isn't a constant. Likewise, after a function sorts
by `rank[a.district]` with `RANK` for its `rank`, a search by `RANK[a.district]` is reported.

### Gaps for the owner to decide
README.md or NOTES.md allows for each of these, or an owner might. In the first four, Python searched a list
that was out of order, and the program printed nothing.
- `bisect(xs, day, **options)` and `groupby(xs, **options)` aren't checked. README.md only names `*args`.
- `def mark(seen, more): seen |= more` isn't seen to change a key such as `n in seen`.
- `rows = typing.cast(list, xs)` counts as another list, so an append to it after `xs.sort()` is missed.
- `heapq.heappush(BANDS, 50)` doesn't spoil `BANDS = [30, 90]` for a function that's judged alone.
- False report: in a list that's sorted by district and date, a search by date between one district's `lo`
  and `hi`. So is `bisect(range(len(xs)), day, key=lambda i: xs[i].date)`, where `xs` is sorted by date.
- False report: `[next(g) for _, g in groupby(xs, key)]`, the first of each group, isn't a filter.
- False report: `for xs in (north, south): xs.sort()` leaves both "never sorted".
