// What is known about Python's own functions and methods. Anything else is unseen code.
import ./edits { Edit }

// Whether a function only works out a value, and leaves its arguments alone.
pub fn is_pure_function(full_name: Str) -> Bool {
  full_name is "len" | "abs" | "int" | "float" | "str" | "bool" | "round" | "repr" | "format"
    | "ord" | "chr" | "divmod" | "isinstance" | "operator.attrgetter" | "operator.itemgetter"
}

// The same, for the methods of texts, dates, dicts and lists.
pub fn is_pure_method(title: Str) -> Bool {
  title is "lower" | "upper" | "casefold" | "title" | "strip" | "lstrip" | "rstrip" | "zfill"
    | "split" | "startswith" | "endswith" | "format" | "date" | "weekday" | "isoformat" | "strftime"
    | "timestamp" | "toordinal" | "get" | "keys" | "values" | "items" | "index" | "count"
}

// Whether it's a method that looks a value up in a dict or a list, as a key may.
pub fn is_lookup(title: Str) -> Bool {
  title is "get" | "index" | "count" | "__getitem__" | "__contains__"
}

pub type Role =
  | sorted
  | search
  | insort
  | group
  | list      // the same items in a new list
  | distinct  // a dict that has the same items as its keys, in that order
  | copy
  | container  // a new dict or set
  | reversed
  | select(keeps_true: Bool)  // takes a test and an iterable
  | iterator                  // gives some of its first argument's items
  | map
  | partial
  | range
  | shuffle
  | setattr
  | exit
  | summary  // reads all of an iterable, and changes nothing
  | reader   // may run other code, but doesn't change the lists that it's given

pub table role_of(full_name: Str) -> Role? {
  "sorted"                                  => :sorted
  "bisect.bisect" or "bisect.bisect_left" or "bisect.bisect_right" => :search
  "bisect.insort" or "bisect.insort_left" or "bisect.insort_right" => :insort
  "list" or "tuple"                         => :list
  "dict.fromkeys"                           => :distinct
  "copy.copy" or "copy.deepcopy"            => :copy
  "set" or "frozenset" or "dict" or "collections.Counter" or "collections.defaultdict" => :container
  "reversed"                                => :reversed
  "filter" or "itertools.takewhile"         => :select(true)
  "itertools.filterfalse" or "itertools.dropwhile" => :select(false)
  "iter" or "itertools.islice" or "itertools.compress" => :iterator
  "map"                                     => :map
  "functools.partial"                       => :partial
  "range"                                   => :range
  "random.shuffle"                          => :shuffle
  "setattr"                                 => :setattr
  "sys.exit" or "exit" or "quit"            => :exit
  "itertools.groupby"                       => :group
  "sum" or "any" or "all" or "min" or "max" => :summary
  "next" or "zip" or "enumerate" or "json.dump" or "json.dumps" => :reader
  "heapq.merge" or "heapq.nsmallest" or "heapq.nlargest" or "pprint.pprint" => :reader
  "random.choice" or "random.choices" or "random.sample" => :reader
  "collections.deque" or "type" or "id" or "hasattr" => :reader
  else                                      => none
}

// Whether it's from a module that never changes a list that it's given.
pub fn only_reads(full_name: Str) -> Bool {
  full_name.cut('.').0 is "itertools" | "statistics" | "math"
}

// Whether it gives an iterator or a task, which runs its operands when it's read or awaited. A
// method's name has a dot before it.
pub fn is_lazy(name: Str) -> Bool {
  if name.strip_prefix("itertools.") is some(title) {
    return title is not "product" | "permutations" | "combinations"
      | "combinations_with_replacement"
  }

  name is "enumerate" | "zip" | "map" | "aiter" | "heapq.merge" | "contextlib.closing"
      | "contextlib.aclosing" | ".create_task" | "asyncio.create_task" | "asyncio.ensure_future"
      | "asyncio.gather" | "asyncio.shield" | "asyncio.wait_for"
    or reads_members(name)
}

// Whether it's the members of its operand that it runs.
pub fn reads_members(name: Str) -> Bool {
  name is "itertools.chain.from_iterable" | "asyncio.wait" | "asyncio.as_completed"
}

// What a call's result has of its first operand. A method's name has a dot before it.
pub type Gives =
  | list  // the same items in the same places
  | copy
  | dict
  | empty_dict
  | members  // those of all its operands, in any order
  | keys     // the first operand's members, which all have the second for their value
  | values
  | entries
  | numbered
  | zipped
  | groups
  | tuples     // each of which has members of any operand
  | flattened  // the members of its members
  | operands   // themselves
  | results    // of calling the first operand with members of the others
  | wrapper    // a function that calls the first operand with the others
  | pair       // a key and its value
  | member
  | entry      // the one that the second operand names
  | attribute  // likewise
  | parts      // any members of its operands, put together in some way

pub table result_of(name: Str) -> Gives? {
  "list" or "tuple"                           => :list
  "copy.copy" or ".copy"                      => :copy
  "dict" or "collections.OrderedDict"         => :dict
  "collections.Counter" or "collections.defaultdict" => :empty_dict
  "sorted" or "set" or "frozenset" or "collections.deque" or "itertools.chain" or ".keys" => :members
  "heapq.merge" or "heapq.nsmallest" or "heapq.nlargest" => :members
  "random.choices" or "random.sample" or "statistics.multimode" => :members
  "dict.fromkeys"                             => :keys
  "itertools.cycle" or "itertools.accumulate" => :members
  ".values"                                   => :values
  ".items"                                    => :entries
  "enumerate"                                 => :numbered
  "zip" or "itertools.zip_longest" or "itertools.product" => :zipped
  "itertools.pairwise" or "itertools.tee" or "itertools.batched" => :tuples
  "itertools.permutations"                    => :tuples
  "itertools.combinations" or "itertools.combinations_with_replacement" => :tuples
  "itertools.groupby"                         => :groups
  "itertools.chain.from_iterable" or "sum"    => :flattened
  "itertools.repeat" or "statistics.LinearRegression" => :operands
  "contextlib.nullcontext" or "contextlib.closing" or "contextlib.aclosing" => :operands
  "map" or "itertools.starmap"                => :results
  "functools.partial"                         => :wrapper
  ".popitem"                                  => :pair
  "min" or "max" or "next" or "random.choice" or "heapq.heappop" or ".popleft" => :member
  "heapq.heappushpop" or "heapq.heapreplace" or ".__next__" or "anext" => :member
  "statistics.median" or "statistics.median_low" or "statistics.median_high" => :member
  "statistics.mode"                           => :member
  ".get" or ".pop" or ".setdefault" or "operator.getitem" or ".__getitem__" => :entry
  "getattr"                                   => :attribute
  else                                        => if is_rearranger(name) { :parts } else { none }
}

// Whether it's from a module whose functions give back what they're given. So one that the table
// lacks still can't hide an item.
fn is_rearranger(full_name: Str) -> Bool {
  full_name.cut('.').0 is "itertools" | "collections" | "functools" | "operator"
    and role_of(full_name) is none
    and not is_pure_function(full_name)
}

// What a call does to its first operand. Methods are named as above.
pub type Update =
  | adds(Edit, operand: Size)
  | adds_all(Edit)
  | sets_entry
  | sets_attribute
  | removes_entry
  | only(Edit)

pub table update_by(name: Str) -> Update? {
  ".append" or ".add"                         => :adds(:grown, 1)
  ".insert"                                   => :adds(:shifted, 2)
  "bisect.insort" or "bisect.insort_left" or "bisect.insort_right" => :adds(:shifted, 1)
  ".appendleft" or "heapq.heappush" or "heapq.heappushpop" or "heapq.heapreplace" => :adds(:shifted, 1)
  ".extend"                                   => :adds_all(:grown)
  ".extendleft"                               => :adds_all(:shifted)
  ".update" or ".symmetric_difference_update" => :adds_all(:replaced)
  ".setdefault" or "operator.setitem"         => :sets_entry
  "setattr" or "delattr" or "object.__setattr__" => :sets_attribute
  ".pop" or "operator.delitem"                => :removes_entry
  ".remove" or ".discard" or ".popleft" or "heapq.heappop" => :only(:shifted)
  ".difference_update" or ".intersection_update" => :only(:shifted)
  ".sort" or ".reverse" or ".rotate" or "random.shuffle" or "heapq.heapify" => :only(:moved)
  ".clear" or ".popitem" or ".subtract"       => :only(:replaced)
  else                                        => none
}

// The methods of an `ExitStack` that give what a `with` would.
pub fn is_opener(title: Str) -> Bool { title is "enter_context" | "enter_async_context" }

pub fn is_log_method(title: Str) -> Bool {
  title is "debug" | "info" | "warning" | "error" | "exception" | "critical"
}

// The methods of files, CSV writers and loggers.
pub fn is_reader_method(title: Str) -> Bool {
  title is "write" | "writelines" | "writerow" | "writerows" or is_log_method(title)
}
