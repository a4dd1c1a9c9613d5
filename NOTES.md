# Notes

## Open questions
None.

## Rules that must always hold
1. A sort is called needless only if removing it leaves every list the same.
2. A search or a grouping passes only if its list has the order that it relies on.
   - So it never passes after a line is seen to change the list, or what its order was worked out from, until the
     list is sorted again. That's so however the line reaches the list or its items, as through an object, a dict,
     a tuple, an import or a `with`, and wherever the key is kept.
   - It passes on a class's kept order only if no sequence of the scripts' methods and functions can leave that
     list out of order.
3. A later sort keeps the earlier keys as tie-breakers.
4. Filtering never loses an order, whether it's by a comprehension, a loop, a generator or indexes.
5. Where branches meet, only the ordering that both guarantee survives.
6. Every report names the line that established or destroyed the order.
7. A script is only read, and never run.
8. Adding an item by a search and an `insert` is judged alike in a script, a function, a class and a dict of
   lists, as long as both steps are known to have the same list. Any other `insert` to a list that has items
   destroys its order.
9. The verdicts don't depend on how an import or a script's path is spelled.

## What's assumed of a script
Rules 1 and 2 rest on these.
- A key's values have a total order, so there's no NaN, and reading a field twice gives the same value.
- Operators, subscripts, unpacking in a `for`, formatting, `print` and logging change nothing.
- A method that's named like a list's, a dict's or a text's, such as `sort` or `get`, does what that
  does, unless one of the scripts defines a method of that name.
- No other thread changes a list, and no name is rebound by `exec`, `globals()` or an unnamed script.

Rule 2 also assumes these, since every search would be reported otherwise. Rule 1 doesn't.
- Code that isn't followed changes only the lists that it's given, and the attributes of what it's
  given, and changes no item's key. What the scripts' own methods and functions are seen to change counts
  too, at the line that calls them. A callback is only called where it's handed over.
- Lists that come from different parameters or calls are different lists, and their items are
  different items. So a caller that isn't followed passes different lists for different parameters.
  README.md has the rule for a change that can't be traced.
- Objects share no items unless the scripts are seen to give them the same ones. So code that changes an
  item's key and then sorts one object's list doesn't otherwise spoil the class's kept order.
- A bound of a `range` isn't negative, unless it's written like `-3` or `-n`.
- Only `contextlib.suppress` swallows an exception, or a `@contextmanager` that's followed and is seen to.
  A key function always gives the same answer.
- A value's `.year`, `.date()`, `[0]` and `[:n]` lead its order, as a date's or a tuple's do. So times that
  are sorted together are in one time zone.
- A table of constants is as it was written, if it's a tuple or its name is in capitals, unless some
  function or script is seen to leave it in another order.

## Other rules
- A sort that the next sort overrides isn't reported. Only one that moves nothing is needless.
- After code that isn't followed, or any assignment to an attribute, the next sort is never needless.
- Two keys are the same if they're written alike, apart from their own variables' names. One that's a
  function of several lines, or that uses `:=`, is only the same as itself.
- A sort whose key calls anything but simple built-ins is never needless.
- A sort in a function is needless only if it would be for any caller.
- A search in a function is judged at each call, and also alone if the function is passed around, or is
  never called. So is one in a method, which is also judged alone if it may be called on an object that
  isn't seen to be made. It then starts from its class's kept order.
- A search in a method is reported once, and so is one that fails on a kept order. A seen call comes first.
- Objects that share items spoil the kept order for their whole class, even for one from a separate load. Two that
  are only ever put in one variable, as by the arms of an `if`, count as one. A loop over them that sorts each
  doesn't count as sorting them by name.
- A kept order alone never makes a sort needless.
- A base's methods count for its subclasses' kept orders, even overridden ones, but one subclass's don't
  count for another's. A private method that's never called counts like a public one. An inner function
  that's only called counts just as part of its callers. Special methods are always judged alone.
- An attribute that's None, or isn't there yet, suits every order, like an empty list.
- A constructor that leaves its own list out of order gets no "left so by" note, and nor does anything
  else, if the search would have failed on the constructor's order too.
- Handing an object, a dict or a tuple to unseen code counts for the lists in it. A dict or a tuple that's
  written out in the call doesn't count. So an object that's seen to be made loses its kept order by
  `save(register)`, and a method that calls `notify(self)` spoils its class. An object of unknown class
  keeps it.
- Calls are followed about 16 deep, and 200 beneath any one call. Recursive and decorated functions,
  coroutines, and those with `*args` or `**kwargs` aren't followed, except as the manager of a `with … as`.
  A generator is followed only for the order of what it yields, so a search in it is judged alone.
- Where an object's class isn't known, any of the scripts' methods with a call's name may be the one. If
  that appends to a list that the caller already has, it keeps its order only if it then sorts it, and
  doesn't leave that to another method. In a generator, the sort has to come before the next `yield`.
- A decorator that the scripts don't show, as in `@on_arrival` above `def admit`, doesn't count as a call
  of its function, though `on_arrival(admit)` does.
- A search whose `partial` is kept in a field, as in `self.find(day)`, isn't checked.
- A callback counts wherever the call isn't followed, so also where it's given to such a method or class
  of the scripts. Any of its parameters may get any other argument of that call, or what that holds. A key
  or a test is a callback too, unless an order already rests on it.
- A generator that's decorated or takes `*args` isn't a filter, and nor is a method unless its object is
  `self` or is seen to be made, and no other method has its name. One that may change a list that it's
  given destroys that list's order where it's made, as a coroutine does with any that it's given.
- A generator that has started, or is inside a helper such as `islice`, loses its order if its list changes.
- Indexes count as rising or falling if they're a `range`'s or `enumerate`'s, or are filtered or reversed
  from a `range`. The subscript has to be just the variable, so `xs[i + 1]` gives no order. Nor does a
  range that goes from negative to positive.
- A property makes a new list if any of its paths does. Where an object's class isn't known, any class's
  property of that name may be the one, until the attribute is assigned.
- Code that doesn't see a variable assigned, as a method doesn't see a script's, has to suit each search
  that's ever assigned to it. A choice that's no search counts as unseen code.
- Handing a table to unseen code only costs an order if its key names that table where it's written.
- A key that reads over 1,000 things reads all that its functions are given.
- An append to a list that has items destroys its order. `insort` keeps the order of its key, and loses the
  tie-breakers. So does an `insert` at the place that a search found in that list for that item.
- A key that's first put in a variable, as by `day = new.date`, doesn't count as the item's. So an insert at the
  place that a search for `day` found destroys the order.
- Unseen code may change the attributes of what it's given. So if `send_letter(new)` comes between a search of
  `by_band[new.band]` and an insert there, those may be two lists, and the order is destroyed. Rule 2 outranks
  rule 8 there.
- A search that's reported, or is given `lo` or `hi`, finds no such place. Nor does one whose sought value
  was bound by `partial`.
- A place is out of date once its list, its item or anything that the key reads may have changed, even by
  a removal or a sort. So is one in a list that other code can reach, after an `await`, an `async with`
  or `for`, or a `yield`.
- Assigning a field cuts off the order of every list at the first key that reads a field of that name.
- An item that's compared whole is one key, so a change to a row's last place loses its first too.
- The places of a row aren't told apart once they have moved, nor those of a display or a slice that
  has more than 16. A change is traced through 8 fields or subscripts, by the 16 shortest ways.
- `x += y` changes a list in place if `y` is written as a list, a set or the like. Otherwise it may be
  of numbers, and only counts for a key that takes the `len` of what `x` names.
- A `groupby` that's kept in a variable is judged where it's made, and again wherever that's used.
- A grouping takes its keys in any order and direction. A sort whose `reverse=` isn't known gives no
  order, even for a grouping.
- A list that's sorted by a value meets a need for its leading pieces: `[0]`, `[:n]`, `.year`, `.date()`.
  If a class of the scripts that may be ordered, as one with a base may, has its own `year`, `month`,
  `day`, `date()` or `__getitem__`, that is no value's piece. A named tuple that begins with `year` is
  exempt.
- Two branches that are grouped alike but sorted differently, such as up and down, meet in no order. If
  each has filtered on a key that the other hasn't, they may keep just one of those keys, and a search
  by the other is reported.
- An assignment to `x[3]` counts for a key that takes the `len` of `x`, which may be a dict.
- A field that an object's ordering ignores is also ignored by a list, a tuple or a dataclass that
  compares the object. A `__lt__` that compares the object is taken to read all of it.
- Named tuples and dataclasses that are sorted with no key don't count as sorted by their first field,
  so a grouping by that field is reported.
- A file that's named twice, by any paths, is read once, and reports use the first.
- A script that isn't in a package is only found from its own folder or one below that, whatever `sys.path` has.
- A private name such as `__rows` is `_Desk__rows` inside `class Desk`, as in Python. Reports keep it as written.
- An imported list that its own script never puts in any order is reported as coming from the importer's line.
  One that's imported empty is in every order, until it's sorted or added to.
- An import that may or may not have run before, as after `if ready: import late`, counts both ways. So does one
  in a function that's judged alone, unless its script imports the same at its top level.
- `importlib.import_module` counts as an import if it's given a constant.
- `if DEBUG:` is a real branch, even if DEBUG is always false.
- A script that Python would refuse, or that nests more than about 40 deep, is refused.
