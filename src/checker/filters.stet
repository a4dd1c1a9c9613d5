// The ways to take some of a list's items: comprehensions, loops that append, filter and its kin.
part of checker

fn Checker.comprehension(
  edit self,
  found: syntax.Comprehension,
  is_consumed: Bool,
  site: Site,
) -> Temp {
  // A generator's loops are followed here, but they run later, when anything may have changed.
  is_lazy = found.kind is :generator and not is_consumed
  if is_lazy { @unseen(site) }
  result = if found.kind is :collection {
    @fresh(site, :container)
  } else {
    @display([], :mixed, site)
  }

  if is_lazy { @state.value(result).kind = :unknown }

  scope = found.result.scope
  @running.add(scope)
  @state.leave(scope)
  @state.bind(:local(found.result), result)
  @block(found.loops)
  @state.leave(scope)
  result
}

fn Checker.collect(edit self, result: Variable, item: Expr, site: Site) {
  list = @state.load(:local(result)) else panic("a comprehension binds its result first")
  @append(Expr { site, form: :variable(result) }, list, item, site)
  if @state.value(list).kind is :unknown and @state.passes.last() is some(pass) {
    watched = copy @state.value(pass.items).watched
    @state.value(list).watched.add_all(watched)
  }
}

fn Checker.append(edit self, name: Expr, list: Temp, item: Expr, site: Site) {
  @store(item)
  fill = @fill_after(list, item) else return @add_one(name, list, site)
  items = copy @state.passes[fill.depth].items
  fixed = fill.pins.map(pin => pin.term)
  known = @known(list).common(@known(items).map(order => order.after_filter(fixed)))
  @change(name, list, known, Cause { site, event: :added })
  @continue_from(list, items, site, :filtered)
  @state.value(list).fill = fill
}

// How the list is filled once the item is in it, if that's a loop's item and it has only that
// loop's.
fn Checker.fill_after(self, list: Temp, item: Expr) -> Fill? {
  depth = try @state.passes.find_last_where(pass => @writer_in(pass).formula(item) == formulas.item)
  added = Fill { depth, pins: @state.passes[depth].pins }
  value = @state.value(list)
  if value.is_empty { added } else { (try value.fill).common(added) }
}

fn Checker.writer_in(self, pass: Pass) -> Writer { Writer { names: @names, items: pass.names } }

// For each loop, what it shows of the item if the two sides are equal.
fn Checker.pins_of(edit self, left: Expr, right: Expr) -> List<(Size, Pin)> {
  var pins = List<(Size, Pin)>()
  for depth, pass in copy @state.passes {
    (term, value) = @writer_in(pass).pinned(left, right) else continue
    @share_variables(term)
    @share_variables(value)
    pins.push((depth, Pin { term: @table.term(term), value: @table.term(value) }))
  }

  pins
}

// `test` picks the items, and is true of them all if `keeps_true`.
fn Checker.select(
  edit self,
  test: Expr,
  source: Expr,
  keeps_true: Bool,
  is_consumed: Bool,
  site: Site,
) -> Temp {
  is_pure = @sorting(test).is_pure
  view = @view_of(@evaluate(source, is_consumed), site)
  if not is_pure { @state.value(view).kind = :unknown }
  if not keeps_true { return view }

  // What the test compares with may change while an iterator waits to be read.
  fixed = @writer().fixed_by(test).map(formula => @table.term(formula))
  known = @known(view).map(order => order.after_filter(fixed))
  certain = if is_consumed { known.certain } else { @known(view).certain }
  @learn(view, Known { likely: known.likely, certain }, site, :filtered)
  view
}
