// The calls that are reported on: sorts, searches and groupings.
part of checker

// What a `key=` argument stands for.
data Sorting { keys: List<Key>, is_pure: Bool }

fn Checker.by_value(edit self) -> Key { Key { term: @shared.table.term(formulas.item) } }

fn Checker.sorting(edit self, key: read Expr?) -> Sorting {
  function = key else return Sorting { keys: [@by_value()], is_pure: true }
  @glance(function)
  parts = @writer().apply(function, formulas.item)
  for part in parts { @depend_on(part.formula) }
  keys = @shared.table.keys(parts)
  if parts.any(part => not part.formula.variables.is_empty()) {
    for at, part in @as_written().apply(function, formulas.item) {
      @shared.table.spell(keys[at].term, part.formula)
    }
  }

  Sorting { keys, is_pure: parts.all(part => part.formula.is_pure) }
}

// The `key=` of a sort, a search or a grouping, which is called with the list's items.
fn Checker.key_for(edit self, list: Temp, arguments: Arguments, site: Site) -> Sorting {
  sorting = @sorting(arguments.get("key"))
  @call_key(arguments.get("key"), sorting, @items_of(list), site)
  sorting
}

fn Checker.use_of(self, function: Str, list: Expr, need: Need, site: Site) -> Use {
  name = if @path_of(list) is none { none } else { @as_written().formula(list)?.text }
  Use { site, function, list: if name == "" { none } else { name }, need }
}

fn Checker.sorted(edit self, arguments: Arguments, site: Site) -> Temp {
  name = arguments["iterable"]
  source = @evaluate(name, is_consumed: true)
  sort = @read_sort(source, arguments, site)
  @read_through(source, site)
  list = @copy_of(source, site)
  @judge_sort("sorted", name, source, sort, site)
  @learn(list, sort.apply(@before_sort(list)), site, sort.event())
  if not sort.is_pure { @unseen(site) }
  list
}

fn Checker.sort_in_place(edit self, name: Expr, list: Temp, arguments: Arguments, site: Site) {
  sort = @read_sort(list, arguments, site)
  @judge_sort("sort", name, list, sort, site)
  if @flow.catchers > 0 {
    var failed = copy @state
    failed.change(list, Known {}, Cause { site, event: :broke_off }, edit @history)
    @set_aside(:raised, failed, site)
  }

  @change(name, list, sort.apply(@before_sort(list)), Cause { site, event: sort.event() })
  @state.value(list).kind = :container
  if not sort.is_pure { @unseen(site) }
}

// `keys` already has `reverse=` in it, unless that isn't known.
data Sort { keys: List<Key>, is_pure: Bool, has_direction: Bool }

fn Checker.read_sort(edit self, list: Temp, arguments: Arguments, site: Site) -> Sort {
  Sorting { keys, is_pure } = @key_for(list, arguments, site)
  flag = arguments.get("reverse") else return Sort { keys, is_pure, has_direction: true }
  @glance(flag)
  is_reversed = @truth_of(flag)
  Sort {
    keys: if is_reversed == true { flipped(keys) } else { keys },
    is_pure,
    has_direction: is_reversed is not none,
  }
}

fn flipped(keys: [Key]) -> List<Key> { keys.map(key => key.flipped()) }

fn Sort.apply(self, known: Known) -> Known {
  known.map(order => {
    sorted = order.after_sort(@keys)
    if @has_direction { sorted } else { sorted.common(order.after_sort(flipped(@keys))) }
  })
}

fn Sort.event(self) -> Event {
  if @has_direction { :sorted } else { :either_way }
}

// A sort is reached many times in a loop, and is only needless if it is every time.
fn Checker.judge_sort(edit self, function: Str, name: Expr, list: Temp, sort: Sort, site: Site) {
  if not @judges_sorts() or @state.reach is :unreachable { return }
  value = @state.value(list)
  is_needless = sort.is_pure
    and sort.has_direction
    and value.kind is not :plain
    and value.known.certain.is_sorted_by(sort.keys)
    and value.known.likely.is_sorted_by(sort.keys)
  if not is_needless or @verdicts().sorts.get(site) is some(none) {
    @verdicts().sorts[site] = none
  } else {
    use = @use_of(function, name, Need { keys: sort.keys }, site)
    @verdicts().sorts[site] = findings.needless(use, value, @history, @shared.table)
  }
}

fn Checker.search(edit self, function: Str, arguments: Arguments, site: Site) -> Temp {
  list = @evaluate(arguments["a"])
  for label, argument in arguments {
    if label is not "a" | "key" { @glance(argument) }
  }

  Sorting { keys, is_pure } = @key_for(list, arguments, site)
  need = Need { keys: @places_searched(arguments) else keys }
  @rely_on(@use_of(function, arguments["a"], need, site), list)
  if not is_pure { @unseen(site) }
  result = @fresh(site, :plain)
  @note_found(result, list, arguments, keys, need)
  result
}

// A search of tuples for one such as `(day,)` only compares as many places as that has.
fn Checker.places_searched(edit self, arguments: Arguments) -> List<Key>? {
  :tuple(places, _) = arguments["x"].form else return none
  if arguments.has("key") or places.any(place => place.form is :starred(_)) { return none }
  List.filled_by(places.size, at => Key { term: @shared.table.term(formulas.item.at(at)) })
}

fn Checker.insort(edit self, function: Str, arguments: Arguments, site: Site) -> Temp {
  name = arguments["a"]
  list = @evaluate(name)
  for label, argument in arguments {
    if label is not "a" | "key" { @store(argument) }
  }

  Sorting { keys, is_pure } = @key_for(list, arguments, site)
  @rely_on(@use_of(function, name, Need { keys }, site), list)
  is_partial = arguments.has("lo") or arguments.has("hi")
  known = if is_partial { Known {} } else { @after_insertion(list, keys) }
  @change(name, list, known, Cause { site, event: :inserted })
  if not is_pure { @unseen(site) }
  @fresh(site, :plain)
}

// What's true of the list once an item is put where a search of all of it by `keys` says.
fn Checker.after_insertion(self, list: Temp, keys: [Key]) -> Known {
  Known {
    likely: @shared.table.after_insertion(@order_for_insertion(list), keys),
    certain: @known(list).certain.after_insertion(keys),
  }
}

// A preview doesn't know the list's order, and its caller keeps no more than it had.
fn Checker.order_for_insertion(self, list: Temp) -> Order {
  if not @is_preview() { @known(list).likely } else { order.trivial }
}

fn Checker.group(edit self, arguments: Arguments, site: Site) -> (Temp, Sorting, Use) {
  list = @evaluate(arguments["iterable"])
  sorting = @key_for(list, arguments, site)
  use = @use_of(
    "groupby",
    arguments["iterable"],
    Need { is_grouping: true, keys: sorting.keys },
    site,
  )
  @rely_on(use, list)
  (list, sorting, use)
}

// A grouping that isn't looped over at once only reads its list later, so it's judged again then.
fn Checker.delayed_grouping(edit self, arguments: Arguments, site: Site) -> Temp {
  (list, _, use) = @group(arguments, site)
  @state.bind(made_up_slot(:delayed_argument(@context, site, "iterable")), list)
  @evaluated.groupings[(@context, site)] = use
  @arrival(site)
}

// A name that has this value is being used.
fn Checker.read_groupings(edit self, value: Temp) {
  for origin in copy @state.value(value).origins {
    :made(context, site) = origin else continue
    use = copy @evaluated.groupings.get((context, site)) else continue
    if @state.load(made_up_slot(:delayed_argument(context, site, "iterable"))) is some(list) {
      @rely_on(use, list)
    }
  }
}

fn Checker.rely_on(edit self, use: Use, list: Temp) {
  if not @judges_searches() or @state.reach is not :reachable { return }
  Value { known, step, .. } = copy @state.value(list)
  if @shared.table.meets(known.likely, use.need)
      or @verdicts().unmet.has((@root, @context, use.site)) {
    return
  }

  (blame, spoiler) = @blame(step, use.need)
  is_in_method =
    @calls.frames.last() is some(frame) and @names.program.functions[frame.function].is_method
  @verdicts().unmet[(@root, @context, use.site)] = Unmet {
    finding: findings.unmet(use, known.likely, blame, @shared.table),
    search: use.site,
    step,
    spoiler,
    root: @root,
    call: @outermost_call(),
    is_on_self: @own is not none,
    is_once: is_in_method or @history.is_from_kept(step),
    is_imported: @is_importing(),
  }
}

// `assert xs == sorted(xs, key=…)` is how a script tells of an order that can't be seen, such as a
// query's. Returns false, having done nothing, if the two sides aren't of that form.
fn Checker.vouch(edit self, name: Expr, other: Expr, site: Site) -> Bool {
  :call(call) = other.form else return false
  if @names.meaning(call.callee) != :library("sorted") { return false }
  arguments = arrange(call, ["iterable", "key", "reverse"], 1) else return false
  path = @path_of(name) else return false
  if @path_of(arguments["iterable"]) != path { return false }

  list = @evaluate(name)
  sort = @read_sort(list, arguments, site)
  @learn(list, Known { ..@known(list), likely: sort.apply(@known(list)).likely }, site, :checked)
  @state.tell_twins(list)
  @tell_of_copies(name, list)
  if not sort.is_pure { @unseen(site) }
  true
}
