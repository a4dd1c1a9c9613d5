# Notes

## Open questions
Each of these was tried. The first four let a search of an unsorted list pass with no report.
1. Should a function that's handed to unseen code, as in `on_arrival(admit)`, count as called? It doesn't,
   and a generator's or a coroutine's changes count only where it's made. Counting them would report
   searches after a callback is merely registered.
2. Should a change that's more than 3 methods deep count? It doesn't. Giving up every order there would
   report most searches in scripts with many layers.
3. Should these rarer misses be cured? An item that a `match` captures is changed. A property gives a new
   copy each time, and that's sorted. `groups[len(seen)]` is searched after `seen` has grown. A caller
   that isn't followed passes one list for two parameters.
4. Should a search be found where the function is chosen at run time, as in
   `search = bisect_left if first else bisect_right`? It isn't checked at all, nor is one by `partial`.

The rest are reports on correct code.

5. Rule 4 isn't met for a filter that's a generator function, or that goes by index, as in
   `[xs[i] for i in range(len(xs)) if …]`. Are those common in the scripts?
6. Should `xs.insert(bisect(xs, x), x)` keep the order, as `insort` does? It destroys it.
7. Should a grouping pass after `sort(key=district, reverse=flag)`? It's reported, since an order has to
   have a direction. So is one of two searches that both branches allow, if each filtered on another key.
8. Should named tuples or dataclasses that are sorted with no key count as sorted by their first field?
   A grouping by that field is reported.

## Rules that must always hold
1. A sort is called needless only if removing it leaves every list the same.
2. A search or a grouping passes only if its list has the order that it relies on.
3. A later sort keeps the earlier keys as tie-breakers.
4. Filtering never loses an order.
5. Where branches meet, only the ordering that both guarantee survives.
6. Every report names the line that established or destroyed the order.
7. A script is only read, and never run.
8. A search or a grouping never passes after a line is seen to change what the order that it relies on
   was worked out from, until the list is sorted again.

## What's assumed of a script
Rules 1, 2 and 8 rest on these.
- A key's values have a total order, so there's no NaN, and reading a field twice gives the same value.
- Operators, subscripts, unpacking in a `for`, formatting, `print` and logging change nothing.
- A method that's named like a list's, a dict's or a text's, such as `sort` or `get`, does what that
  does, unless one of the scripts defines a method of that name.
- No other thread changes a list, and no name is rebound by `exec`, `globals()` or an unnamed script.

Rules 2 and 8 also assume these, since every search would be reported otherwise. Rule 1 doesn't.
- Code that isn't followed changes only the lists that it's given, and the attributes of what it's
  given, and changes no item's key. What the scripts' own methods and functions are seen to change counts
  too, at the line that calls them. A callback that's given to unseen code isn't taken to be called.
- Lists that come from different parameters or calls are different lists, and their items are
  different items. README.md has the rule for a change that can't be traced.
- Only `contextlib.suppress` swallows an exception, and a key function always gives the same answer.
- A value's `.year`, `.date()`, `[0]` and `[:n]` lead its order, as a date's or a tuple's do. So times that
  are sorted together are in one time zone.
- A table of constants is as it was written, if it's a tuple or its name is in capitals, unless some
  function or script is seen to leave it in another order.

## Other rules
- A sort that the next sort overrides isn't reported. Only one that moves nothing is needless.
- After code that isn't followed, or any assignment to an attribute, the next sort is never needless.
- Two keys are the same if they're written alike, apart from their own variables' names. One that's a
  function of several lines, or that uses `:=`, is only the same as itself.
- A sort whose key calls anything but simple built-ins is never needless.
- A sort in a function is needless only if it would be for any caller.
- A search in a function is judged at each call, and also alone if the function is a method, is passed
  around, or is never called.
- Calls are followed about 16 deep, and 200 beneath any one call. Recursive and decorated functions,
  generators, and those with `*args` or `**kwargs` aren't followed.
- What a method changes is seen 3 methods deep. Any of the scripts' methods with its name may be the
  one. While no list has an order to lose, only its own lines are looked at. A method that appends to a
  list keeps its order only if it then sorts it, and doesn't leave that to another method.
- Tracing the changes of one line, with all that it calls, stops after about 10,000 method calls or as
  much other work. For the rest of that script or function, any change or method call destroys every
  order, and calls within calls aren't followed.
- A key that reads over 1,000 things reads all that its functions are given.
- An append or `insert` to a list that has items destroys its order, even at a place that `bisect` found.
  `insort` keeps the order of its key, and loses the tie-breakers.
- Assigning a field cuts off the order of every list at the first key that reads a field of that name.
- An item that's compared whole is one key, so a change to a row's last place loses its first too.
- The places of a row aren't told apart once they have moved, nor those of a display or a slice that
  has more than 16. A change is traced through 8 fields or subscripts, by the 16 shortest ways.
- `x += y` changes a list in place if `y` is written as a list, a set or the like. Otherwise it may be
  of numbers, and only counts for a key that takes the `len` of what `x` names.
- A `groupby` that's kept in a variable is judged where it's made, and again wherever that's used.
- A grouping takes its keys in any order and direction. A sort whose `reverse=` isn't known gives no
  order, even for a grouping.
- A list that's sorted by a value meets a need for its leading pieces: `[0]`, `[:n]`, `.year`, `.date()`.
  If a class of the scripts that may be ordered, as one with a base may, has its own `year`, `month`,
  `day`, `date()` or `__getitem__`, that is no value's piece. A named tuple that begins with `year` is
  exempt.
- Two branches that are grouped alike but sorted differently, such as up and down, meet in no order. If
  each has filtered on a key that the other hasn't, they may keep just one of those keys.
- An assignment to `x[3]` counts for a key that takes the `len` of `x`, which may be a dict.
- A field that an object's ordering ignores is also ignored by a list, a tuple or a dataclass that
  compares the object. A `__lt__` that compares the object is taken to read all of it.
- `if DEBUG:` is a real branch, even if DEBUG is always false.
- A script that Python would refuse, or that nests more than about 40 deep, is refused.
