# Notes

## Open questions
None.

## Rules that must always hold
README.md's limits list what rules 1 and 2 assume of a script, and where the program still falls short of 2 and 4.

1. A sort is called needless only if removing it leaves every list the same.
2. A search or a grouping passes only if its list has the order that it relies on.
   - So it never passes after a line is seen to change the list, or what its order was worked out from, until the
     list is sorted again. That's so however the line reaches the list or its items, as through an object, a dict,
     a tuple, an import or a `with`, and wherever the key is kept.
   - It passes on a class's kept order only if no sequence of the scripts' methods and functions can leave that
     list out of order.
3. A later sort keeps the earlier keys as tie-breakers.
4. Filtering never loses an order, whether it's by a comprehension, a loop, a generator or indexes.
5. Where branches meet, only the ordering that both guarantee survives.
6. Every report names the line that established or destroyed the order.
7. A script is only read, and never run.
8. Adding an item by a search and an `insert` is judged alike in a script, a function, a class and a dict of
   lists, as long as both steps are known to have the same list. Any other `insert` to a list that has items
   destroys its order.
9. The verdicts don't depend on how an import or a script's path is spelled, or on the order of the paths.

## Other rules
A call is *followed* if its function is checked with that call's arguments, and is *unseen code* otherwise. A function
is *judged alone* if it's checked with nothing known of its caller. A class's *kept order* is what its constructor
and all other code leave one of its lists in.

### Sorts and keys
- A sort that the next sort overrides isn't reported. Only one that moves nothing is needless.
- After unseen code or any assignment to an attribute, the next sort is never needless. Nor is one whose key calls
  anything but simple built-ins, or whose list's order is only known from its class or an import. One in a function has
  to be needless for any caller.
- A sort whose `reverse=` isn't known gives no order. A grouping takes its keys in any order and direction.
- Two keys are the same if they're written alike, apart from their own variables' names, as lambdas, functions,
  `attrgetter` or `itemgetter`. A function of several lines, or one that uses `:=`, is only the same as itself.
- A list that's sorted by a value meets a need for its leading pieces: `[0]`, `[:n]`, `.year`, `.date()`. If a class
  of the scripts that may be ordered, as one with a base may, has its own `year`, `month`, `day`, `date()` or
  `__getitem__`, that is no value's piece. A named tuple that begins with `year` is exempt.
- A key rests on all that it reads, even if it's kept in a variable, a dict, an attribute, a closure, a default or a
  `partial`. One that may be any of several reads what any of them does.
- Code that doesn't see a key made allows for every key that the scripts put in that place. A key from outside the
  scripts reads only its item, and what was given to the call that made it.
- A key that reads over 1,000 things reads all that its functions are given.
- A table of constants is as it was written if it's a tuple or its name is in capitals, unless some function or script
  is seen to leave it in another order.

### Searches and inserts
- A search that's chosen by a condition has to suit every choice, and the report names the first that it doesn't. Code
  that doesn't see the variable assigned goes by all that's ever assigned to it. A choice that's no search is unseen
  code. A search through `partial` is judged at the final call.
- A `groupby` that's kept in a variable is judged where it's made, and again wherever that's used.
- An append to a list that has items destroys its order. `insort` keeps the order of its key, and loses the
  tie-breakers. So does an `insert` at the place that a search of that list found for that item's key. The place may
  be written in the call, kept in a variable, or passed to or from a function that's followed.
- A search that's reported finds no such place, and nor does one whose sought value was bound by `partial`.
- A place is out of date once its list, its item or anything that the key reads may have changed, even by a removal
  or a sort. So is one in a list that other code can reach, after an `await`, an `async with` or `for`, or a `yield`,
  and one in an object of unknown class, after a call of any of its methods.

### Filters and branches
- `filter`, slices, `*rest`, removals and itertools' filters are filters too. Keeping one district of a list that's
  sorted by district and date leaves it sorted by date.
- Taking `xs[i]` for rising indexes is a filter, and for falling ones a reversal. They have to be a `range`'s or
  `enumerate`'s, or be filtered or reversed from a `range`. `xs[i + 1]` gives no order, and nor does a range from
  negative to positive. A bound is only taken to be negative if it's written like `-3` or `-n`.
- A generator that yields some of a list's items has that list's order as it stands when it's read. One that has
  started, or is inside a helper such as `islice`, loses its order if its list changes.
- A generator that's decorated or takes `*args` isn't a filter, and nor is a method unless its object is `self` or is
  seen to be made, and no other method has its name.
- If two branches have each filtered on a key that the other hasn't, they may keep just one of those keys.
- `if DEBUG:` is a real branch, even if DEBUG is always false.

### Changes to items
- A change cuts the order off at the first key that it can affect. Assigning a field does that in every list whose
  key reads a field of that name.
- Where the scripts don't show what an ordering reads, it rests on all that they reach through the list's items. For
  objects that are seen to be made, of a class with no bases, it reads only what `__lt__` or `@dataclass(order=True)`
  does. A field that this ignores is also ignored by a list, a tuple or a dataclass that compares the object, but
  another `__lt__` that compares it reads all of it.
- An item that's compared whole is one key, so a change to a row's last place loses its first too.
- The places of a row aren't told apart once they have moved, nor those of a display or a slice that has more than
  16. A change is traced by the 16 shortest ways.
- `x += y` changes a list in place if `y` is written as a list, a set or the like. Otherwise it only counts for a key
  that takes the `len` of `x`, as an assignment to `x[3]` does too.
- Handing a table to unseen code only costs an order if its key names that table where it's written.

### Calls
- A search in a function is judged at each call, and also alone if the function is passed around or never called. One
  in a method is also judged alone if it may be called on an object that isn't seen to be made, or is special. It's
  reported once, as is one that fails on a kept order, and a seen call comes first.
- Calls are followed about 16 deep, and 200 beneath any one call. Recursive and decorated functions, coroutines, and
  those with `*args` or `**kwargs` aren't followed, except as the manager of a `with … as`. A generator is followed
  only for the order of what it yields, so a search in it is judged alone.
- What the scripts' own code changes counts at the calling line, even if that call isn't followed. Beneath one such
  call, 200 calls are looked into in the first three levels, and 200 more below those or in callbacks and generators.
  While no list has an order to lose, 8 are, and a second name that a list gets after those is missed.
- Once a line has been too much to trace, calls within calls aren't followed in the rest of its script or function.
- Where an object's class isn't known, any of the scripts' methods with the call's name may be the one. If that
  appends to a list that the caller has, it has to sort the list itself, and in a generator before the next `yield`.
- A function, a lambda or a bound method that's handed to unseen code may be called at that line, and only there. It
  can destroy an order but not establish one. Any of its parameters may get any other argument of that call, or what
  that holds. A key or a test counts so too, unless an order already rests on it. A decorator that the scripts don't
  show isn't taken to call its function.
- The changes of a generator or a coroutine count where it's made, and wherever it's seen to be read or awaited. A
  coroutine destroys the order of any list that it's given, and a generator that of any which it may change.
- Handing an object, a dict or a tuple to unseen code counts for the lists in it, unless it's written out in the call,
  or is an object of unknown class.
- `__enter__` and `__exit__` are followed for an object that's seen to be made, and so is a `@contextmanager` that's
  called in the `with` itself. Any other manager may give itself, what it yields, or what any of the scripts'
  `__enter__` methods returns, unless unseen code makes it in the `with` itself, as `open` does.
- For a search, only `contextlib.suppress` swallows an exception, or a `@contextmanager` that's seen to.

### Objects, dicts and tuples
- An object that's seen to be made has its own lists, and its methods and properties are followed. One that's taken
  out of a list, or out of a dict by a key that isn't constant, only has its class's kept order.
- A method that's judged alone starts from the kept order. A list that's read from an object of unknown class has the
  order that all the classes with that name keep.
- A method has to leave the list in order at each `return`, `raise`, `yield` and `await`. A private method that's only
  called on `self`, or an inner function that's only called, counts just as part of its callers. One that's never called
  counts like any other.
- A base's methods count for its subclasses' kept orders, even overridden ones, but one subclass's don't count for
  another's. An attribute that's None, or isn't there yet, suits every order.
- A constructor gets no "left so by" note for its own list, and nor does anything else if the search would have failed
  on the constructor's order too.
- Changing an item's key and sorting one object's list spoils the whole class's kept order if two objects are seen to
  share items, unless each is then sorted by its name, and not in a loop. They share if they're built from one list,
  if one item is added to both or moved between them, or if one line adds items to each in turn. Two that are only
  ever put in one variable count as one.
- A property makes a new list at each reading if any of its paths does. Where an object's class isn't known, any
  class's property of that name may be the one, until the attribute is assigned. A path such as `groups[len(seen)]`
  may give another list each time too.
- A private name such as `__rows` is `_Desk__rows` inside `class Desk`, as in Python. Reports keep it as written.
- One pass that appends a list's items to the lists of an empty dict is a filter for each, and so is a dict of
  `groupby`'s groups. A second pass destroys their order, and a loop that sorts every list establishes one for all.
- Spoiling one list of a dict counts for every reading that may be it, and sorting one says nothing of the others. So
  after `groups[k].append(a)` and `groups[k].sort()`, only `groups[k]` is in order.
- Each list in a tuple keeps its own order and identity.

### Files and imports
- A file that's named twice, by any paths, is read once, and reports use the first. A script that Python would refuse,
  or that nests more than about 40 deep, is refused, and the others are still checked.
- Every kind of import connects the named scripts, and so does `importlib.import_module` of a constant.
- If an import could mean several scripts, the nearest wins: the importer's own folder, and then each one above it,
  whatever `sys.path` has. A package that isn't found so may be anywhere, and then the first by its full path wins.
  Apart from the importer's own, a folder whose `__init__.py` is named is never a place to start.
- A script's first import of another counts as running that one's top level, apart from `if __name__ == "__main__":`.
  So an imported list starts in the order that its script leaves it in. A script that isn't imported doesn't count.
- An import that may or may not have run before counts both ways. So does one in a function that's judged alone,
  unless its script imports the same at its top level. Such a function knows no order of a script's variable.
- An imported list that its own script never puts in any order is reported as coming from the importer's line. One
  that's imported empty is in every order, until it's sorted or added to.
