// What is known about Python's own functions and methods. Anything else is unseen code.

// Whether a function only works out a value, and leaves its arguments alone.
pub fn is_pure_function(full_name: Str) -> Bool {
  full_name is "len" | "abs" | "int" | "float" | "str" | "bool" | "round" | "repr" | "format"
    | "ord" | "chr" | "divmod" | "isinstance" | "operator.attrgetter" | "operator.itemgetter"
}

// The same, for the methods of texts, dates, dicts and lists.
pub fn is_pure_method(title: Str) -> Bool {
  title is "lower" | "upper" | "casefold" | "title" | "strip" | "lstrip" | "rstrip" | "zfill"
    | "split" | "startswith" | "endswith" | "format" | "date" | "weekday" | "isoformat" | "strftime"
    | "timestamp" | "toordinal" | "get" | "keys" | "values" | "items" | "index" | "count"
}
