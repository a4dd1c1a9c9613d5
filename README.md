# sorted-order

A binary search or a `groupby` quietly gives wrong answers if its list isn't in the order that it expects. This
command reads Python scripts, such as those behind a rental waiting list, and works out what each list is sorted by
at each line. It reports the searches and groupings that rely on an order which their list doesn't have, and the
sorts that do nothing. It only reads the scripts, in a sandbox, and never runs them.

## Running it
Build it with `stet release -o out/sorted-order`, which needs Python 3.11 or later and a C compiler. Keep the `out`
folder together. Then save this as `waitlist.py`, and check it:

```python
from bisect import bisect_left
from itertools import groupby

waiting = load()
bisect_left(waiting, today, key=lambda a: a.date)
waiting.sort(key=lambda a: a.date)
waiting.sort(key=lambda a: a.district)
active = [a for a in waiting if a.active]
active.sort(key=lambda a: (a.district, a.date))
active.append(newcomer)
groupby(active, key=lambda a: a.district)
```

```
$ out/sorted-order waitlist.py
waitlist.py:5: unknown-order: bisect_left needs `waiting` sorted by date, but it's in no known order
  waitlist.py:4: never sorted: it comes from here
waitlist.py:9: needless-sort: sort does nothing to `active`, which is already sorted by district, then date
  waitlist.py:7: established here: sorted by district, then date
waitlist.py:11: unmet-order: groupby needs `active` grouped by district, but it's in no known order
  waitlist.py:7: established here: sorted by district, then date
  waitlist.py:10: destroyed here: items are added
```

Name all of a project's scripts at once, so that it can follow the functions and lists that they share. The exit code
is 0 if there's nothing to report, 1 if there is, and 2 if a script can't be read.

## What to do about a report
**`unmet-order`** means that a `bisect`, an `insort` or a `groupby` gets a list that has lost the order it needs, or
has another. The indented lines say where that happened. Sort the list again after the line that destroyed its
order, add items with `insort` in place of `append`, or correct the key. If a note says "reached from this call", the
fault is in what that call passes. If one says "left so by", mend that method or function, which leaves an object's
list out of order for the others.

**`unknown-order`** means that the list comes from elsewhere, and nothing in the scripts sorts it. Sort it before
you search it. If it's in order already, as a query's rows may be, say so with `assert xs == sorted(xs, key=…)`.
That also settles most reports which you know to be wrong.

**`needless-sort`** means that the list is in that order already. Delete the `.sort()`, or change `sorted(xs, …)`
to `list(xs)`.

## What it follows
It follows a list through sorts, filters, appends, reversals, copies, branches, loops and exceptions. It follows it
into the scripts' own functions, objects, dicts, tuples, imports and `with` blocks, under any of its names. It also
notices a change to something that a key reads, such as an applicant's date or a table of ranks.

A method may be called at any time. So a list in an object only counts as sorted there if the constructor sorts it,
or leaves it empty, and all other code leaves it in order. NOTES.md has the exact rules.

## What's proved
The proofs are about single steps, such as one sort or one filter, and **not about whole reports**. Each supposes
that what was known of the list before the step is true. They hold for lists of any length, if any two values of a
key can be compared.

No step claims an order that the list lacks:
- A search that passes has a sorted list, and a grouping that passes splits no group. One that goes by the first part
  of a sorted value, such as a date's year, relies on that part rising and falling with the value.
- Sorting a list by keys that it's known to be sorted by moves nothing.
- After a sort, the list is in the order of the new keys, with the earlier ones as tie-breakers.
- Where branches meet, the order that survives is true of either branch's list.
- After a change to items, the order that's left is true, if every key that the change affects was found.
- After an `insort` or an insert, the order that's left is true, if the item goes between the right neighbors.
- The order of a list of keys, such as `[a.date for a in xs]`, is true, if each item gives one value and the values
  compare as those keys do.

No step gives up an order without cause, if different keys are taken to be unrelated:
- A search or a grouping is refused only if some list with the known order would break it.
- A filter keeps the whole order, and a reversal turns all of it around.
- Where branches meet, a search that both would pass still passes, unless each has filtered on a key that the other
  hasn't.
- A list stays sorted or grouped by keys that a change doesn't affect.
- An `insort` that passes keeps the order of its key, unless it's given `lo` or `hi`.
- A list of keys counts as sorted if its items were sorted by that key.

A change is rightly matched with the keys that it affects, if all that a key reads was found, and each way from the
item to the changed thing:
- If a change is judged not to affect a key, the key reads the same object as before, and the same length if it takes
  one. For a `+=` that may be of numbers, only the length is covered.
- Apart from that `+=`, a change anywhere inside something that a key reads whole is judged to affect the key. So is
  one inside an object that it compares, unless that object's ordering was found to ignore the change.
- A change in one attribute is judged not to affect a key that reads another, unless the two go through fields of the
  same name.

## What's only tested
Everything else is only tested. That includes reading the Python, deciding which step each line is and which lists it
touches, finding what a key reads, following calls, objects and imports, and choosing the lines that a report names.
So a broken search can still pass, and a sort can be wrongly called needless. That a script is never run is only
tested too. Nothing is checked at run time in place of a proof.

Run the proofs with `stet prove`, and the tests with `stet test --scripts`.
- The tests in src/reports/ compare whole reports, and the samples in testdata/ say what each line should get.
- Most scripts in test/ write hundreds of small programs and run them in Python. No sort that was called needless may
  move an item, and no search or grouping that passed may get a list that's out of order.
- test/against_model.py compares the reports on random scripts with those of a separate, simple model.
- test/large.sh and test/real_code.sh check that long scripts and Python's own modules are read in time.

To read the code, start with src/checker.stet and src/checker/runs.stet.

## Limits
Below, "outside code" is any code that isn't in the scripts that you named.

### Broken searches that can pass
Some searches aren't checked at all. Those are the ones that are written by hand, are given `*args` or `**options`,
or are called from a dict, from a field or as a callback. If the scripts call a function or a method and never pass it
around, its searches may only be checked for those calls, even if outside code calls it too.

These changes to a list are missed:
- A function changes a list that it got by a default argument, such as `queue=store.waiting` or `push=waiting.append`,
  or by `**{"rows": xs}`.
- The change is made through `getattr(register, command)(day)`, `map(list.reverse, lists)`, `type(self).everyone`, the
  wrapper that one of the scripts' decorators returns, or a method that was replaced on one object.
- A constructor makes the change, and its class is passed to `map` or chosen at run time.
- A decorator reorders what a method returns.
- The list comes back under another name from `typing.cast`, a `@cache` function or a `Queue`.
- A callback, a generator or a task runs later than the scripts show, as when a scheduler calls it after a sort.
- An `assert` or outside code raises an exception in a method while the object's list is out of order.
- `heapq.heappush` adds to a table of constants that a function searches.
- The change is deep inside methods that aren't followed, past a few hundred calls or in a recursive one.

These changes to a key are missed:
- Something that the key reads is removed through a name that may be either the sorted list or another list.
- A function does `seen |= more` to a set that the key reads, or `row += more` adds what a call gave.
- The change is more than 8 fields or subscripts deep in an item.
- An item that outside code found is changed, as in `find("Ann").priority = 9`, and no key or ordering in the scripts
  names that field.
- Two objects share items, but the scripts don't show it, as with `WaitingList(pick(people))`. A key is then changed
  and just one of them is sorted again. The same goes for a table or a variable that both objects' keys read.

Two things are misread. `[xs[j] for j in range(i - 2, i + 1)]` counts as a filter, though it wraps around when `i` is
0. A property that gives a new item at each reading counts as one item in a search and its insert.

The checker also assumes the following. If a script breaks one of the last three, a sort may be wrongly called
needless too.
- Outside code changes only the lists that it's given and the attributes of what it's given, and changes no item's
  key. An object whose class isn't known is of one of the scripts' classes, if any has the name that it's read by.
- Lists that come from different parameters or calls are different lists, with different items.
- A key function always gives the same answer, and times that are sorted together are in one time zone.
- Any two values of a key can be compared, so there's no NaN, and reading a field twice gives the same value.
- Operators, subscripts, unpacking in a `for`, formatting, `print` and logging change nothing. A method that's named
  like one of a list, a dict or a text does what that does, unless the scripts define one of that name.
- No other thread changes a list, and no name is rebound by `exec`, `globals()` or a script that wasn't named.

### Right searches that are reported
Some filters aren't recognized, and so lose the order:
- A loop appends to a list that it chooses, as in `(odd if n % 2 else even).append(n)`, or leaves the appending to a
  function, or does `kept = kept + [a]`.
- A `while` loop goes over indexes or uses `pop(0)`.
- The filter is written like `xs[:i] + xs[i + 1:]`, `xs[2:4] = []` or `[next(g) for _, g in groupby(xs, key)]`.
- A comprehension takes pairs apart and builds them again, and the key looks inside one, as `p[1].lower()` does.

Some keys and orders aren't recognized:
- A key that's chosen at run time, or a table that it reads, is passed to a function. It then counts as another key.
- The key is `this.key`, in methods whose first parameter isn't called `self`. Or a constructor sorts by its `key`,
  and a method searches by `self.key`.
- Tuples, named tuples or dataclasses are sorted with no key. Tuples such as `(district, date)` then don't count as
  sorted by date within one district, and the other two don't count as sorted by their first field.
- A search goes by date between one district's `lo` and `hi`, or searches `range(len(xs))` by `xs[i].date`.
- The lists are sorted by `for xs in (north, south): xs.sort()`, or by a `with` manager that isn't followed.
- Two branches sort the list differently, such as up and down, and a grouping follows.
- The list is in a dict of dicts that a loop fills, at a place in a tuple that isn't a constant, in a tuple or a dict
  that's written with more than 16 entries, or nested more than 4 deep where branches meet.

A search and then an `insert` at its place keep the order, as `insort` does. But they lose it in these cases:
- The place is returned in a tuple, or the search is given `lo` or `hi`.
- The key is a class's `KEY = attrgetter("date")`, or is a static method and the search isn't for `self.key(new)`.
- The search is for a variable, as after `day = new.date`, or the insert spells the item differently or makes it.
- Outside code is given something that leads to the list between the two steps, as `send_letter(new)` is for
  `by_band[new.band]`. Put the list in a variable first.

A search of an object's list can be reported in these cases:
- A function sets an item's date and then sorts the object's list from outside its class, as with
  `desk.entries.sort(key=…)`. It passes if a method does the sort, and the item wasn't read from that list.
- Any function appends to some `.entries`, or sets any `date`, and doesn't sort again. That counts even if it's never
  called.
- The class only sorts when a flag is set, or takes an item out, changes its key and puts it back.
- The class is given the list and doesn't sort it, keeps it on the class itself or in a dict, or hands it or `self`
  to outside code without sorting afterward.
- The class defines `__new__`, `__setattr__` or `__getattribute__`.
- Two objects only seem to share items, as with filters of one list that have none in common.

A harmless change can destroy an order too. After `waiting = sorted(load())`, nothing says what the ordering reads, so
`waiting[0].contacted = True` counts. So does a change to an item that was just taken out, or to another object's
field of the same name. Sort by a key that names its fields, or assert the order.

Tracing one line stops after about 10,000 method calls. For the rest of that script or function, any change or method
call destroys every order.

### What's slow
Most projects take seconds, but these take longer:
- Many subclasses of one base that each change its list take about 4 s for 100, 24 s for 200 and 84 s for 300.
- Some small projects take over a minute, even with no search. Python's `unittest` package takes about 70 s.
- Each script that searches at its top level has all of its imports followed for it. So 200 such scripts that all
  import each other take about half a minute.
- A short script of very tangled code can take up to 45 s.
