// The calls that rely on an order: searches, `insort` and groupings.
part of checker

fn Checker.search(edit self, function: Str, arguments: Arguments, site: Site) -> Temp {
  list = @evaluate(arguments["a"])
  for label, argument in arguments {
    if label is not "a" | "key" { @glance(argument) }
  }

  Sorting { keys, is_pure } = @key_for(list, arguments, site)
  need = Need { keys: @places_searched(arguments) else keys }
  @rely_on(@use_of(function, arguments["a"], need, site), list)
  if not is_pure { @unseen(site) }
  result = @fresh(site, :plain)
  @note_found(result, list, arguments, keys, need)
  result
}

// A search of tuples for one such as `(day,)` only compares as many places as that has.
fn Checker.places_searched(edit self, arguments: Arguments) -> List<Key>? {
  :tuple(places, _) = arguments["x"].form else return none
  if arguments.has("key") or places.any(place => place.form is :starred(_)) { return none }
  List.filled_by(places.size, at => Key { term: @shared.table.term(formulas.item.at(at)) })
}

fn Checker.insort(edit self, function: Str, arguments: Arguments, site: Site) -> Temp {
  name = arguments["a"]
  list = @evaluate(name)
  for label, argument in arguments {
    if label is not "a" | "key" { @store(argument) }
  }

  Sorting { keys, is_pure } = @key_for(list, arguments, site)
  @rely_on(@use_of(function, name, Need { keys }, site), list)
  is_partial = arguments.has("lo") or arguments.has("hi")
  known = if is_partial { Known {} } else { @after_insertion(list, keys) }
  @change(name, list, known, Cause { site, event: :inserted })
  if not is_pure { @unseen(site) }
  @fresh(site, :plain)
}

// What's true of the list once an item is put where a search of all of it by `keys` says.
fn Checker.after_insertion(self, list: Temp, keys: [Key]) -> Known {
  Known {
    likely: @shared.table.after_insertion(@order_for_insertion(list), keys),
    certain: @known(list).certain.after_insertion(keys),
  }
}

// A preview doesn't know the list's order, and its caller keeps no more than it had.
fn Checker.order_for_insertion(self, list: Temp) -> Order {
  if not @is_preview() { @known(list).likely } else { order.trivial }
}

fn Checker.group(edit self, arguments: Arguments, site: Site) -> (Temp, Sorting, Use) {
  list = @evaluate(arguments["iterable"])
  sorting = @key_for(list, arguments, site)
  use = @use_of(
    "groupby",
    arguments["iterable"],
    Need { is_grouping: true, keys: sorting.keys },
    site,
  )
  @rely_on(use, list)
  (list, sorting, use)
}

// A grouping that isn't looped over at once only reads its list later, so it's judged again then.
fn Checker.delayed_grouping(edit self, arguments: Arguments, site: Site) -> Temp {
  (list, _, use) = @group(arguments, site)
  @state.bind(made_up_slot(:delayed_argument(@context, site, "iterable")), list)
  @evaluated.groupings[(@context, site)] = use
  @arrival(site)
}

// A name that has this value is being used.
fn Checker.read_groupings(edit self, value: Temp) {
  for origin in copy @state.value(value).origins {
    :made(context, site) = origin else continue
    use = copy @evaluated.groupings.get((context, site)) else continue
    if @state.load(made_up_slot(:delayed_argument(context, site, "iterable"))) is some(list) {
      @rely_on(use, list)
    }
  }
}

fn Checker.rely_on(edit self, use: Use, list: Temp) {
  if not @judges_searches() or @state.reach is not :reachable { return }
  Value { known, step, .. } = copy @state.value(list)
  if @shared.table.meets(known.likely, use.need)
      or @verdicts().unmet.has((@root, @context, use.site)) {
    return
  }

  (blame, spoiler) = @blame(step, use.need)
  is_in_method =
    @calls.frames.last() is some(frame) and @names.program.functions[frame.function].is_method
  @verdicts().unmet[(@root, @context, use.site)] = Unmet {
    finding: findings.unmet(use, known.likely, blame, @shared.table),
    search: use.site,
    step,
    spoiler,
    root: @root,
    call: @outermost_call(),
    is_on_self: @own is not none,
    is_once: is_in_method or @history.is_from_kept(step),
    is_imported: @is_importing(),
  }
}
