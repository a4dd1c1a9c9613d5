// The ways to take some of a list's items: comprehensions, loops that append, filter and its kin.
part of checker

fn Checker.comprehension(
  edit self,
  found: syntax.Comprehension,
  is_consumed: Bool,
  site: Site,
) -> Temp {
  // A generator's loops are followed here, but they run later, when anything may have changed.
  is_lazy = found.kind is :generator(_) and not is_consumed
  if is_lazy { @unseen(site) }
  result = match found.kind {
    :set => @fresh(site, :container)
    :dict => @new_dict(site)
    :list | :generator(_) => @display([], :mixed, site)
  }

  if is_lazy { @state.value(result).kind = :unknown }

  scope = found.result.scope
  @calls.running.add(scope)
  @state.leave(scope, @shared.table)
  @state.bind(:local(found.result), result)
  started = copy @shared.later.started
  @block(found.loops)
  @state.leave(scope, @shared.table)
  if is_lazy and found.kind is :generator(function) {
    @shared.later.started = started
    :iterate(first) = found.loops[0].action else panic("a comprehension begins with a loop")
    @delay_generator(copy @names.program.functions[function], first.source, result, site)
  }

  result
}

// `source` is what a generator expression's first loop goes through.
fn Checker.delay_generator(edit self, function: Function, source: Expr, result: Temp, site: Site) {
  @may_give(result, [@pause(@visit(function.site, [@thing_of(source)], site))])
  list = @find(source) else return
  label = copy function.parameters[0].variable.name
  @delay_call(
    @pending(function, Map.of_pairs([(label, source)]), site),
    Map.of_pairs([(label, list)]),
  )
}

fn Checker.collect(edit self, result: Variable, item: Expr, site: Site) {
  list = @state.load(:local(result)) else panic("a comprehension binds its result first")
  if @state.value(list).refs is [Ref { root: :dict(_, _), .. }]
      and item.form is :tuple([key, value], _) {
    return @collect_entry(list, key, value, site)
  }

  @append(Expr { site, form: :variable(result) }, list, item, site)
  @put(copy @state.value(list).refs, [:element], item)
  if @state.value(list).kind is :unknown and @state.value(list).fill is some(fill) {
    iterated = copy @state.value(@state.passes[fill.depth].items).iterated
    @state.value(list).iterated.add_all(iterated)
  }
}

fn Checker.append(edit self, name: Expr, list: Temp, item: Expr, site: Site) {
  @store(item)
  @note_appended(name, list, item, site)
}

fn Checker.note_appended(edit self, name: Expr, list: Temp, item: Expr, site: Site) {
  fill = @fill_after(list, item) else return @add_one(name, list, site)
  items = copy @state.passes[fill.depth].items
  fixed = fill.pins.map(pin => pin.term)

  // Two values from one item may differ, and that there's just one item says nothing about them.
  is_second = fill.projection is not none and @state.value(list).fill?.has_current == true
  picked = @known(items).map(order => {
    if is_second and order.is_trivial { Order {} } else { order.after_filter(fixed) }
  })

  known = @known(list).common(projected(picked, fill.projection))
  signs = @state.value(list).signs_so_far().wider(@state.value(items).signs.in_a_list())
  entries = @state.entries_being_filled(list)
  @change(name, list, known, Cause { site, event: :added })
  if fill.projection is some(projection) {
    // The history needs the items' order, and then the values'.
    source = @state.value(items).step
    filtered =
      @history.add(Step { site, event: :filtered, order: picked.likely, earlier: [source] })
    @note_mapping(list, filtered, projection, site)
  } else {
    @continue_from(list, items, site, :filtered)
    @state.value(list).signs = signs
  }

  @state.value(list).fill = fill
  @state.tell_twins(list)

  // Each list of its dict is either this one, or as it was.
  for (entry, before) in entries {
    either = before.either(copy @state.value(list), Cause { site, event: :joined }, edit @history)
    @state.value(entry).step = either.step
    @state.value(entry).fill = either.fill
  }
}

fn projected(known: Known, projection: Projection?) -> Known {
  mapping = projection else return known

  // One item can give several values, which its order says nothing about.
  certain = if known.certain.is_trivial {
    Order {}
  } else {
    Projection { ..mapping, finer: none }.apply(known.certain)
  }

  Known { likely: mapping.apply(known.likely), certain }
}

fn Checker.note_mapping(
  edit self,
  list: Temp,
  source: history.StepId,
  projection: Projection,
  site: Site,
) {
  order = copy @known(list).likely
  step = @history.add(Step { site, event: :mapped, order, earlier: [source], projection })
  @state.value(list).step = step
}

// How the list is filled once the item is in it, if that comes from a loop and so does all the
// rest.
fn Checker.fill_after(edit self, list: Temp, item: Expr) -> Fill? {
  value = @state.value(list)
  if not value.is_empty and value.fill is none { return none }
  var added = try @fill_by(item)
  added.pins = passes.pins_for(added.pins, if value.is_own_entry() { value.tags } else { Set() })
  if value.is_empty { added } else { (try value.fill).common(added) }
}

// The innermost loop whose item this is, or is worked out from.
fn Checker.fill_by(edit self, item: Expr) -> Fill? {
  for depth, pass in reverse copy @state.passes {
    writer = @writer_in(pass)
    if writer.formula(item) == formulas.item {
      return Fill { depth, projection: none, pins: pass.pins }
    }

    whole = writer.parts(item)
    places = places_of(item).map(place => writer.parts(place))
    used = ([whole] + places).flat_map(parts => parts else []).map(part => part.formula)

    // What's worked out from the index itself goes by the pass through the indexes.
    if pass.indexed is some(indexed) and used.any(formula => formula.variables.has(indexed.by)) {
      continue
    }

    if used.any(formula => formula.uses_item()) {
      return Fill { depth, projection: @projection(whole, places), pins: pass.pins }
    }
  }

  none
}

// The places of a tuple, as far as their positions are known.
fn places_of(item: Expr) -> [Expr] {
  :tuple(parts, _) = item.form else return []
  before_star(parts)
}

fn before_star(parts: [Expr]) -> [Expr] {
  parts[..parts.find_where(part => part.form is :starred(_)) else parts.size]
}

fn Checker.projection(edit self, whole: List<Part>?, places: [List<Part>?]) -> Projection {
  var columns = List<Column>()
  for at, place in places {
    parts = place else continue
    columns.push(Column {
      term: @shared.table.term(formulas.item.at(at)),
      keys: @shared.table.keys(parts),
    })
  }

  parts = whole else return Projection { whole: none, places: columns }
  Projection { ..@projection_to(@shared.table.keys(parts)), places: columns }
}

fn Checker.projection_to(edit self, keys: [Key]) -> Projection {
  term = @by_value().term
  finer = @shared.table.finer(keys).map(each_one => Column { term, keys: each_one })
  Projection { whole: Column { term, keys }, finer }
}

fn Checker.map(edit self, function: Expr, source: Expr, is_consumed: Bool, site: Site) -> Temp {
  Sorting { keys, is_pure } = @sorting(function)
  projection = @projection_to(keys)
  view = @view_of(@evaluate(source, is_consumed), site)
  Value { known, step, refs, .. } = copy @state.value(view)
  @state.value(view).known = projected(known, projection)
  mapped = [Ref { root: :built(@context, site) }]
  @state.value(view).refs = mapped
  @state.value(view).signs = :mixed
  for key in keys {
    if @shared.table.formula(key.term).chain is some(chain) and chain.start is :item {
      @shared.graph.put(mapped, [:element], links.inside(refs, [Link.member] + chain.path))
    }
  }

  @note_mapping(view, step, projection, site)

  @put_results(mapped, function, links.inside(refs, [:member]), site)

  // A value isn't worked out until it's read, and its item may have changed by then.
  if not is_pure or not is_consumed { @state.value(view).kind = :unknown }
  view
}

fn Checker.writer_in(self, pass: Pass) -> Writer {
  Writer { names: @names, items: pass.names, indexed: pass.indexed }
}

// For each loop, what it shows of the item if the two sides are equal.
fn Checker.pins_of(edit self, left: Expr, right: Expr) -> List<(Size, Pin)> {
  var pins = List<(Size, Pin)>()
  for depth, pass in copy @state.passes {
    (term, value) = @writer_in(pass).pinned(left, right) else continue
    @depend_on(term)
    @depend_on(value)
    pins.push((depth, Pin { term: @shared.table.term(term), value: @shared.table.term(value) }))
  }

  pins
}

// `test` picks the items, and is true of them all if `keeps_true`.
fn Checker.select(
  edit self,
  test: Expr,
  source: Expr,
  keeps_true: Bool,
  is_consumed: Bool,
  site: Site,
) -> Temp {
  sorting = @sorting(test)
  view = @view_of(@evaluate(source, is_consumed), site)
  @call_key(test, sorting, @items_of(view), site)
  if not sorting.is_pure { @state.value(view).kind = :unknown }
  if not keeps_true { return view }

  // What the test compares with may change while an iterator waits to be read.
  fixed = @writer().fixed_by(test).map(formula => @shared.table.term(formula))
  known = @known(view).map(order => order.after_filter(fixed))
  certain = if is_consumed { known.certain } else { @known(view).certain }
  @learn(view, Known { likely: known.likely, certain }, site, :filtered)
  view
}
