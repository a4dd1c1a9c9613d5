// Sorts, their keys, and the `assert` that stands in for one.
part of checker

// What a `key=` argument stands for.
data Sorting { keys: List<Key>, is_pure: Bool }

fn Checker.by_value(edit self) -> Key { Key { term: @shared.table.term(formulas.item) } }

fn Checker.sorting(edit self, key: read Expr?) -> Sorting {
  function = key else return Sorting { keys: [@by_value()], is_pure: true }
  @glance(function)
  parts = @writer().apply(function, formulas.item)
  for part in parts { @depend_on(part.formula) }
  keys = @shared.table.keys(parts)
  if parts.any(part => not part.formula.variables.is_empty()) {
    for at, part in @as_written().apply(function, formulas.item) {
      @shared.table.spell(keys[at].term, part.formula)
    }
  }

  Sorting { keys, is_pure: parts.all(part => part.formula.is_pure) }
}

// The `key=` of a sort, a search or a grouping, which is called with the list's items.
fn Checker.key_for(edit self, list: Temp, arguments: Arguments, site: Site) -> Sorting {
  sorting = @sorting(arguments.get("key"))
  @call_key(arguments.get("key"), sorting, @items_of(list), site)
  sorting
}

fn Checker.use_of(self, function: Str, list: Expr, need: Need, site: Site) -> Use {
  name = if @path_of(list) is none { none } else { @as_written().formula(list)?.text }
  Use { site, function, list: if name == "" { none } else { name }, need }
}

fn Checker.sorted(edit self, arguments: Arguments, site: Site) -> Temp {
  name = arguments["iterable"]
  source = @evaluate(name, is_consumed: true)
  sort = @read_sort(source, arguments, site)
  @read_through(source, site)
  list = @copy_of(source, site)
  @judge_sort("sorted", name, source, sort, site)
  @learn(list, sort.apply(@before_sort(list)), site, sort.event())
  if not sort.is_pure { @unseen(site) }
  list
}

fn Checker.sort_in_place(edit self, name: Expr, list: Temp, arguments: Arguments, site: Site) {
  sort = @read_sort(list, arguments, site)
  @judge_sort("sort", name, list, sort, site)
  if @flow.catchers > 0 {
    var failed = copy @state
    failed.change(list, Known {}, Cause { site, event: :broke_off }, edit @history)
    @set_aside(:raised, failed, site)
  }

  @change(name, list, sort.apply(@before_sort(list)), Cause { site, event: sort.event() })
  @state.value(list).kind = :container
  if not sort.is_pure { @unseen(site) }
}

// `keys` already has `reverse=` in it, unless that isn't known.
data Sort { keys: List<Key>, is_pure: Bool, has_direction: Bool }

fn Checker.read_sort(edit self, list: Temp, arguments: Arguments, site: Site) -> Sort {
  Sorting { keys, is_pure } = @key_for(list, arguments, site)
  flag = arguments.get("reverse") else return Sort { keys, is_pure, has_direction: true }
  @glance(flag)
  is_reversed = @truth_of(flag)
  Sort {
    keys: if is_reversed == true { flipped(keys) } else { keys },
    is_pure,
    has_direction: is_reversed is not none,
  }
}

fn flipped(keys: [Key]) -> List<Key> { keys.map(key => key.flipped()) }

fn Sort.apply(self, known: Known) -> Known {
  known.map(order => {
    sorted = order.after_sort(@keys)
    if @has_direction { sorted } else { sorted.common(order.after_sort(flipped(@keys))) }
  })
}

fn Sort.event(self) -> Event {
  if @has_direction { :sorted } else { :either_way }
}

// A sort is reached many times in a loop, and is only needless if it is every time.
fn Checker.judge_sort(edit self, function: Str, name: Expr, list: Temp, sort: Sort, site: Site) {
  if not @judges_sorts() or @state.reach is :unreachable { return }
  value = @state.value(list)
  is_needless = sort.is_pure
    and sort.has_direction
    and value.kind is not :plain
    and value.known.certain.is_sorted_by(sort.keys)
    and value.known.likely.is_sorted_by(sort.keys)
  if not is_needless or @verdicts().sorts.get(site) is some(none) {
    @verdicts().sorts[site] = none
  } else {
    use = @use_of(function, name, Need { keys: sort.keys }, site)
    @verdicts().sorts[site] = findings.needless(use, value, @history, @shared.table)
  }
}

// `assert xs == sorted(xs, key=…)` is how a script tells of an order that can't be seen, such as a
// query's. Returns false, having done nothing, if the two sides aren't of that form.
fn Checker.vouch(edit self, name: Expr, other: Expr, site: Site) -> Bool {
  :call(call) = other.form else return false
  if @names.meaning(call.callee) != :library("sorted") { return false }
  arguments = arrange(call, ["iterable", "key", "reverse"], 1) else return false
  path = @path_of(name) else return false
  if @path_of(arguments["iterable"]) != path { return false }

  list = @evaluate(name)
  sort = @read_sort(list, arguments, site)
  @learn(list, Known { ..@known(list), likely: sort.apply(@known(list)).likely }, site, :checked)
  @state.tell_twins(list)
  @tell_of_copies(name, list)
  if not sort.is_pure { @unseen(site) }
  true
}
