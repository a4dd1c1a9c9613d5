# sorted-order

Tracks what each list in a Python script is sorted by. It reports the binary searches and groupings
that rely on an order which their list doesn't have, and the sorts that do nothing. The scripts are
read with Python's `ast`, in a sandbox, and are never run.

Build it with `stet release -o out/sorted-order`, which needs Python 3.11 or later and a C compiler.
Keep the `out` folder together. Then, given this `waitlist.py`:

```python
from bisect import bisect_left
from itertools import groupby

waiting = load()
waiting.sort(key=lambda a: a.date)
waiting.sort(key=lambda a: a.district)
active = [a for a in waiting if a.active]
active.sort(key=lambda a: (a.district, a.date))
active.append(newcomer)
groupby(active, key=lambda a: a.district)
bisect_left(waiting, today, key=lambda a: a.date)
```

```
$ out/sorted-order waitlist.py
waitlist.py:8: needless-sort: sort does nothing to `active`, which is already sorted by district, then date
  waitlist.py:6: established here: sorted by district, then date
waitlist.py:10: unmet-order: groupby needs `active` grouped by district, but it's in no known order
  waitlist.py:6: established here: sorted by district, then date
  waitlist.py:9: destroyed here: items are added
waitlist.py:11: unmet-order: bisect_left needs `waiting` sorted by date, but it's sorted by district, then date
  waitlist.py:5: established here: sorted by date
  waitlist.py:6: destroyed here: it's sorted again
```

Name all the scripts at once, so that the functions and lists they share are followed. The exit code is 0 if
there's nothing to report, 1 if there is, and 2 if a script can't be read.

| Label | It means |
|-|-|
| `unmet-order` | A `bisect`, `insort` or `groupby` gets a list that has lost its order, or has another. |
| `unknown-order` | It gets a list from elsewhere, which nothing is seen to sort. |
| `needless-sort` | A `.sort()` can be deleted, or a `sorted(xs, …)` can become `list(xs)`. |

To tell it of an order that it can't see, such as a query's, write `assert xs == sorted(xs, key=…)`.

## What it follows
- Sorts, with keys that are lambdas, functions, `attrgetter` or `itemgetter`.
- Filters: comprehensions, loops that append, `filter`, slices, `*rest`, removals and itertools' filters.
  Keeping one district of a list that's sorted by district and date leaves it sorted by date.
- A generator that yields some of a list's items, which has that list's order as it stands when it's read.
- Taking `xs[i]` over a rising `range`, which is a filter, or over a falling one, which is a reversal.
- Appends, insertions, reversals, copies, lists of keys such as `[a.date for a in xs]`, and groups.
- Changes to what a key reads: an item, its fields and what's inside them, or a table of ranks. They may
  be made under any name, in a loop, or by the scripts' own functions and methods. The item may come from
  a `match`, or from one of Python's helpers, such as `pairwise` or `tee`.
- Several names for one list, such as a variable, an entry of a dict and a field of an object.
- Paths that give another list each time, such as a property that returns a copy, or `groups[len(seen)]`.
- Searches and groupings that are called through `functools.partial`, or chosen by a conditional
  expression or an `if`. The list has to suit every choice, and the report names the first that it doesn't.
- Branches, loops, exceptions, and calls of the scripts' own functions.
- Lists in objects, dicts and tuples, and an insert at the place that a search found, as below.

It doesn't check a search that's written by hand, is given `*args`, or is called in any other indirect way,
such as from a dict, a field or a callback's place. NOTES.md lists what it assumes of a script.

## Imports
Named scripts are connected by every kind of import, including `..store`, `import *` and the names that a
package's `__init__.py` passes on. It doesn't matter how their paths are spelled, or in which order they come.

If an import could mean several of them, **the nearest wins.** It's looked for in the importing script's own
folder, and then in each folder above that. A package that isn't found so may be anywhere, and then the first by
its full path wins. Apart from the script's own, a folder whose `__init__.py` is named is never a place to start.

A script's first import of another runs that one's top level, apart from `if __name__ == "__main__":`. So an
imported list starts in the order that its own script leaves it in, and what the imported scripts do to it counts.

- An order that's only known from an import never makes a sort needless.
- A function that's judged alone knows no order of a script's variable, imported or not.
- A named script that isn't imported doesn't count, and nor does what unnamed ones do.
- Each script that searches at its top level has all of its imports run for it. So 200 such scripts, which all
  import each other, take about half a minute.

## Adding an item in two steps
```python
place = bisect_right(waiting, new.date, key=lambda a: a.date)
send_letter(new, place + 1)
waiting.insert(place, new)
```

This keeps the order of the search's key, as `insort` does, and counts toward a class's kept order. The
place may be written in the call, kept in a variable, or passed to or from a function that's followed.
What's searched for has to be the item's key, spelled out or got from the key's function, or with no key
the item itself. Any other insert destroys the order, and so does one at a place that's out of date,
because the list or the item's key may have changed since the search.

These destroy it too, though they may be right:
- A search for a variable that holds the key, as after `day = new.date`, or one that's given `lo` or `hi`.
- An item that's spelled in another way in the insert, or is only made there, as `Applicant(day)` is.
- A list that's reached through something which unseen code gets between the steps, as `by_band[new.band]`
  is after `send_letter(new)`. Calling a method of an object whose class isn't known counts so for that
  object's lists. Put the list in a variable first.

## Objects
If the scripts are seen to make an object, its constructor, methods and properties are followed like
functions, and it has its own lists. A search in a method is judged at each such call.

A method that's never called, is passed around, or may be called on any other object is also judged alone.
Each list then starts in its class's **kept order**: what the constructor, every method and all other code
leave it in. A list that's read from an object of unknown class, by an attribute, a property or a method,
has the order that all the classes with that name keep. So this `register.py` gets one report:

```python
from bisect import bisect_left

class Register:
    def __init__(self, people):
        self.entries = sorted(people, key=lambda a: a.date)

    def add(self, one):
        self.entries.append(one)

    def ahead_of(self, day):
        return bisect_left(self.entries, day, key=lambda a: a.date)
```

```
register.py:11: unmet-order: bisect_left needs `self.entries` sorted by date, but it's in no known order
  register.py:5: established here: sorted by date
  register.py:8: destroyed here: items are added
  register.py:7: left so by `Register.add`
```

These are reported, though they may be right:
- A class that only sorts when a flag is set, or that takes an item out, changes its key and puts it back.
- A list that the class is given and doesn't sort, as a dataclass's argument is, or one of the class itself.
- A dict of lists in an attribute. It's followed in an object that's seen to be made, but has no kept order.
- A list that's sorted by a constructor's `key` and searched by `self.key`. Sort it by `self.key` too.
- A class whose list, or whose `self`, is handed to unseen code and isn't sorted afterward.
- A function that appends to `anything.entries`, or sets any `date`, without sorting that list again. It
  counts whether or not it's called, and whatever it's called with.
- An object that's taken out of a list, or out of a dict by a key that isn't constant, only has its
  class's kept order. A class with `__new__`, `__setattr__` or `__getattribute__` has none, and its
  objects aren't followed.

And these can be missed:
- A method counts as left at each `return`, `raise`, `yield` and `await`, but not at an exception that
  something else raises, such as an `assert` or unseen code.
- A change to an item that's also in another object's list, if the scripts don't show that: see below.
- An object of unknown class may really be of one that isn't in the scripts.

## Objects that share items
Code that changes an item's key and sorts one object's list spoils the class's kept order, if the scripts are seen
to build two objects from the same items. They are in `WaitingList(people)` and
`WaitingList([a for a in people if a.urgent])`, in a loop that makes several from one list, and where one item is
added to two named objects. A function that then sorts each of those objects by its name spoils nothing.

**The limit is that the sharing has to be seen.** Objects from separate loads, from unseen code such as
`WaitingList(pick(people))`, or from outside the scripts are taken to share no items. If they really do, a search
that the change has broken passes. So does one whose key reads a table or a variable that has changed, if just one
of the objects is sorted again.

These count as sharing, though they may not be: filters and slices of one list that have no item in common, an item
that's moved from one object to another, and the items that one line adds to several objects in turn.

## Dicts and tuples
One pass that appends a list's items to the lists of an empty dict is a filter for each of them, and so is a
dict of `groupby`'s groups. Split by district, a list that's sorted by district and date gives lists that
are sorted by date. A second pass destroys that, and a loop that sorts every list establishes it for all.
Lists in a tuple each keep their own order and identity.

- Spoiling one list counts for every reading that may be that list, and sorting one says nothing of the
  others. So after `groups[k].append(a)` and `groups[k].sort()`, only `groups[k]` is in order. Use `insort`.
- The pass has to do its own appending, one item at a time, and not leave that to a function.
- These aren't followed: a dict of dicts that a loop fills, a tuple's place that isn't a constant, a tuple
  or a dict that's written with more than 16 entries, and, once paths meet, what's nested over 4 deep.

## Code that runs later, or deep down
- **Callbacks.** The scripts can't show when one runs. So a function, a lambda or a bound method, such as
  `waiting.append`, that's handed to unseen code counts as possibly called at that line, and only there.
  It can destroy an order, but never establish one, and one that changes nothing costs nothing. If it's
  really called after a later sort, that's missed. A decorator isn't taken to call its function.
- **Generators and coroutines.** Their changes count where they're made, and at each line that's seen to
  read or await them. One that unseen code keeps and reads later is missed, as is a task that runs while
  something else is awaited.
- **Methods that aren't followed,** such as decorated ones and those of an object of unknown class. A change
  counts at any depth, as it does in functions, within these limits on work:
  - Beneath one method call, it looks into 200 calls in the first three levels, and 200 more below those
    or in callbacks and generators. A call past that, or a recursive one, counts as unseen code. It may
    change the lists that it's given, and **any other change that it makes is missed.**
  - While no list has an order to lose, it looks into 8 calls. A second name that a list gets after
    those is missed.
  - Tracing one line, with all that it calls, stops after about 10,000 method calls or as much other work.
    For the rest of that script or function, any change or method call destroys every order, and calls
    within calls aren't followed. So correct searches can be reported there, and it can spoil kept orders.

## With blocks
A change through the name that `with … as` gives counts as it would without the block. The `__enter__` and
`__exit__` of an object that's seen to be made are followed, and so is a `@contextmanager` that's called in the
`with` itself. So one that sorts on the way out restores the order.

Any other manager may give itself, what it yields, or what any of the scripts' `__enter__` methods returns,
unless unseen code makes it in the `with` itself, as `open` does. A sort on its way out doesn't count, so a change
in its block is reported, though it may be right.

## Keys that are kept
A key rests on all that it reads, wherever it's kept: in a variable, a dict or an attribute, or inside another
function as a closure, a default or a `partial`. So after `by_rank = rank.get`, a change to `rank` destroys an
order by `by_rank`, and a change to another table doesn't.

- A key that may be one of several reads what any of them does.
- Code that doesn't see the key made, as a method doesn't see its constructor, has to allow for every key that
  the scripts are seen to put in that place. A key that comes from outside the scripts reads only its item, and
  what was given to the call that made it.

## When an item changes
A change cuts the order off at the first key that it can affect, and the keys before that survive. A
field that no key reads can change freely. A list with no key is in its items' own ordering. For
objects that the script is seen to make, of a class with no bases, that reads only what `__lt__` or
`@dataclass(order=True)` does. A key that reads another field rests on that field all the same.

Where a script doesn't show enough, one rule applies: **an order rests on all that the script reaches
through the list's items, and on any field with a name that its key or the scripts' orderings read.**
Its limit goes both ways:
- A harmless change can be reported. After `waiting = sorted(load())`, nothing says what the ordering
  reads, so `waiting[0].contacted = True` destroys it. So does a change to an item that was just taken
  out, or to another object's field of the same name. Sort by a key that names its fields, or assert
  the order.
- A harmful one can be missed. `find("Ann").priority = 9` isn't traced to `waiting`, if `find` and
  `load` aren't in the scripts. It only counts if a key or an ordering in them reads `priority`.

## What's proved
The proofs are about single steps, such as one sort, filter or search, and **not about whole reports**. Each
starts from what the checker knows of the list, and supposes that this is true. Working out which step a line
of Python is, and which lists it touches, is only tested. So a bad search can still pass, and a sort can be
wrongly called needless. REVIEWS.md has examples.

The rules hold for lists of any length, if the keys' values have a total order.

**No step claims an order that the list lacks** (src/order_rules.stet, src/need_rules.stet,
src/projection.stet).
- A search that passes has a sorted list, and a grouping that passes splits no group. One that uses the first
  part of a sorted value, such as a date's year, relies on that part rising and falling with the value.
- Sorting a list by keys that it's known to be sorted by moves nothing.
- After a sort, the list is in the order of the new keys, with the earlier ones as tie-breakers.
- Where branches meet, the order that's kept is true of either branch's list.
- After a change to items, the order that's kept is true whatever the new values are, provided that every
  key which the change affects was found.
- After `insort`, or an insert at the place that a search found, the order that's kept is true, provided that
  the item goes between the right neighbors. That a found place is still right is only tested.
- The order given to a list of keys, such as `[a.date for a in xs]`, is true, provided that each item gives
  one value, and that the values compare as those keys do.

**No step gives up an order without cause** (src/order_exactness.stet, and the same files). These rules treat
different keys as unrelated, even a whole row and one of its columns. The checker does give up an order where
it can't tell what a line does, or meets one of the limits here or in NOTES.md.
- A search or a grouping is refused only if some list with the known order would break it.
- A filter keeps the whole order, and a reversal turns all of it around. Recognizing a filter is only tested,
  and some aren't recognized.
- Where branches meet, a search by keys that both are sorted by still passes, unless each branch has
  filtered on a key that the other hasn't. A grouping that both would pass may be refused: see NOTES.md.
- If a list was sorted or grouped by some keys, and a change affects none of them, it still counts so.
- An `insort` that passes keeps the order of its key, unless it's given `lo` or `hi`.
- A list of keys counts as sorted if its items were sorted by that key.

**Which keys a change affects** (src/edit_rules.stet). These rules cover lists, dicts and objects that may
share their parts. They suppose that the checker has found all that the key reads, and each way to get from
the item to what was changed. Finding those, and then cutting off the right lists' orders, is only tested.
A change that's over 8 fields or subscripts deep is missed.
- If a change is judged not to affect a key, the key reads the same object as before, and the same length if
  it takes one. For a `+=` that may be of numbers, only the length is covered.
- Apart from that `+=`, a change anywhere inside something that a key reads whole is judged to affect the key.
  So is one inside an object that it compares, unless that object's ordering was found to ignore the change.
- A change in one of an item's attributes is judged not to affect a key that reads another, unless the two
  go through fields of the same name.

## What's only tested
Everything else: reading Python, choosing which functions to walk, telling keys apart, choosing which
step each line is, knowing which names share a list, what a method, a callback or a generator does to a
list, which generators and loops over indexes are filters, which properties make new lists, which search a
name stands for, finding what a key reads and the ways to a changed thing, matching changes by a field's
name, what a class's ordering ignores, which pieces lead a value, following objects, dicts and tuples,
finding what a class keeps, which objects share items, which script an import means and what it does, what a
`with` gives, what a kept key reads, which inserts are at the place that a search found, and the lines that a
report names. So is that a script is never run.
Nothing is checked at run time in place of a proof.

- The scripts in testdata/ say in comments what each line should get.
- test/against_python.py runs random scripts in Python itself. No sort that was called needless may move
  an item, and no search or grouping that passed may get a list out of order. The scripts change lists,
  change items, use classes whose orderings ignore some fields, and ask for pieces of values.
- test/every_way.py has Python judge combinations that those don't write: the ways to hold a list, to run
  a line now or later, to get at an item, to share a variable between scripts, and to write a key, a
  filter, a property or a search.
- test/packages.py has Python judge each way to write an import. It checks that no verdict depends on how the
  scripts' paths are spelled.
- test/import_orders.py has Python judge the order of an imported list, and what scripts do as they're imported.
- test/kept_keys.py has Python judge each way to keep a key, and to change what it reads or something else.
- test/with_blocks.py has Python judge each way to open a list by `with … as`, and to leave the block.
- test/shared_items.py has Python judge each way to build two objects from the same items or from others, and to
  change a key through one of them.
- test/holders.py has Python judge random programs that put lists in objects, dicts and tuples. Where a
  search passes on a kept order, it runs random sequences of the methods and functions.
- test/insertions.py has Python judge random lines between a search and an insert, and checks that they get
  one verdict in a script, a function, a class and a dict of lists.
- test/against_model.py compares random scripts of sorts, filters, inserts, changes, branches and loops with
  a model. Every search and grouping must get the model's verdict, and so must every sort in the half
  that has no change to an item or unseen call. Each line that a report names must be one that
  established or destroyed the order, on some path. It has no exceptions, and no list with two names.
- test/large.sh and test/real_code.sh check that long scripts and Python's own modules are read in time.
