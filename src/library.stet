// What is known about Python's own functions and methods. Anything else is unseen code.

// Whether a function only works out a value, and leaves its arguments alone.
pub fn is_pure_function(full_name: Str) -> Bool {
  full_name is "len" | "abs" | "int" | "float" | "str" | "bool" | "round" | "repr" | "format"
    | "ord" | "chr" | "divmod" | "isinstance" | "operator.attrgetter" | "operator.itemgetter"
}

// The same, for the methods of texts, dates, dicts and lists.
pub fn is_pure_method(title: Str) -> Bool {
  title is "lower" | "upper" | "casefold" | "title" | "strip" | "lstrip" | "rstrip" | "zfill"
    | "split" | "startswith" | "endswith" | "format" | "date" | "weekday" | "isoformat" | "strftime"
    | "timestamp" | "toordinal" | "get" | "keys" | "values" | "items" | "index" | "count"
}

pub type Role =
  | sorted
  | search
  | insort
  | group
  | list  // the same items in a new list
  | copy
  | container  // a new dict or set
  | reversed
  | select(keeps_true: Bool)  // takes a test and an iterable
  | iterator                  // gives some of its first argument's items
  | map
  | range
  | shuffle
  | setattr
  | exit
  | summary  // reads all of an iterable, and changes nothing
  | reader   // may run other code, but doesn't change the lists that it's given

pub table role_of(full_name: Str) -> Role? {
  "sorted"                                  => :sorted
  "bisect.bisect" or "bisect.bisect_left" or "bisect.bisect_right" => :search
  "bisect.insort" or "bisect.insort_left" or "bisect.insort_right" => :insort
  "list" or "tuple"                         => :list
  "copy.copy" or "copy.deepcopy"            => :copy
  "set" or "frozenset" or "dict" or "collections.Counter" or "collections.defaultdict" => :container
  "reversed"                                => :reversed
  "filter" or "itertools.takewhile"         => :select(true)
  "itertools.filterfalse" or "itertools.dropwhile" => :select(false)
  "iter" or "itertools.islice" or "itertools.compress" => :iterator
  "map"                                     => :map
  "range"                                   => :range
  "random.shuffle"                          => :shuffle
  "setattr"                                 => :setattr
  "sys.exit" or "exit" or "quit"            => :exit
  "itertools.groupby"                       => :group
  "sum" or "any" or "all" or "min" or "max" => :summary
  "next" or "zip" or "enumerate" or "itertools.chain" or "json.dump" or "json.dumps" => :reader
  "heapq.merge" or "heapq.nsmallest" or "heapq.nlargest" or "pprint.pprint" => :reader
  "random.choice" or "random.choices" or "random.sample" => :reader
  "statistics.mean" or "statistics.median"  => :reader
  else                                      => none
}

pub fn is_log_method(title: Str) -> Bool {
  title is "debug" | "info" | "warning" | "error" | "exception" | "critical"
}

// The methods of files, CSV writers and loggers.
pub fn is_reader_method(title: Str) -> Bool {
  title is "write" | "writelines" | "writerow" | "writerows" or is_log_method(title)
}
