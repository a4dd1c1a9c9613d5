// A loop that takes `xs[i]` for indexes that rise goes through `xs`, and one whose indexes fall
// goes through it backward.
part of checker

fn Checker.range(edit self, call: Call, site: Site) -> Temp {
  for argument in all_arguments(call) { @glance(argument) }
  zero = Expr { site, form: :constant(Constant { text: "0", kind: :number }) }
  bounds = if call.arguments.size == 1 { [zero] + call.arguments } else { copy call.arguments }
  if before_star(bounds).size < bounds.size { return @fresh(site, :container) }
  [start, stop, ..] = bounds else return @fresh(site, :container)

  // From 0 to a length, a negative step gives nothing.
  step = if bounds.get(2) is some(given) { @number(given) } else { 1 }
  is_rising = step.map(by => by > 0)
    else if @number(start) == 0 and @is_natural(stop) {
      true
    } else {
      return @fresh(site, :container)
    }

  key = if is_rising { @by_value() } else { @by_value().flipped() }
  range = @fresh(site, :container, Order { keys: [key] })
  signs = if is_rising { @rising_signs(start, stop) } else { @falling_signs(start, stop) }
  @state.value(range).signs = signs
  range
}

// A bound that isn't seen to be negative is taken not to be.
fn Checker.rising_signs(self, start: Expr, stop: Expr) -> Signs {
  if @is_natural(start) or (@number(stop) is some(end) and end <= 0) { return :alike }
  if @is_negative(start) and not @is_negative(stop) { :mixed } else { :likely_alike }
}

fn Checker.falling_signs(self, start: Expr, stop: Expr) -> Signs {
  is_below = @number(start) is some(first) and first < 0
  if @is_natural(stop) or @number(stop) == -1 or is_below { return :alike }
  if @is_negative(stop) and not @is_negative(start) { :mixed } else { :likely_alike }
}

fn Checker.number(self, expr: Expr) -> Int? {
  :constant(Constant { text, kind: :number }) = @names.meaning(expr) else return none
  text.to_int()
}

fn Checker.is_natural(self, expr: Expr) -> Bool {
  (@number(expr) is some(number) and number >= 0)
    or (expr.form is :call(call) and @names.meaning(call.callee) == :library("len"))
}

fn Checker.is_negative(self, expr: Expr) -> Bool {
  (@number(expr) is some(number) and number < 0)
    or (@names.definition(expr) else expr).form is :negative(_)
}

// A pass through each list that the loop takes an item from, at the index that it has come to.
fn Checker.indexed_passes(edit self, iteration: syntax.Iteration, stream: Stream) -> List<Pass> {
  var passes = List<Pass>()
  for subscript in iteration.subscripts {
    :index(owner, Expr { form: :variable(by), .. }) = subscript.form else continue
    indexes = stream.indexes_in(by) else continue
    if @state.value(indexes).signs is :mixed { continue }
    places = copy @known(indexes).likely
    key = [@by_value(), @by_value().flipped()].first_where(one => places.is_sorted_by([one]))
      else continue
    indexed = Indexed { list: @path_of(owner) else continue, by }
    if passes.any(pass => pass.indexed == indexed) { continue }

    // A variable that has no value yet gets one in the loop.
    if @slot_of(owner) is some(slot) and slot is :local(_) and @state.peek(slot) is none {
      continue
    }

    list = @find_part(owner) else @load(owner)
    items = @view_at(indexes, key, list, iteration.source.site)
    name = Origin.named(@shared.table.term(indexed.list))
    @state.value(items).iterated.add(name)
    passes.push(Pass { items, indexed })
  }

  passes
}

// An iterator over the list's items at these indexes, which are sorted by `key`.
fn Checker.view_at(edit self, indexes: Temp, key: Key, list: Temp, site: Site) -> Temp {
  Value { known: places, signs, iterated, .. } = copy @state.value(indexes)
  view = @view_of(list, site)
  @state.value(view).iterated.add_all(iterated)
  if key.is_descending {
    @learn(view, @known(view).map(order => order.reversed()), site, :reversed)
  }

  if signs is not :alike or not places.certain.is_sorted_by([key]) {
    @state.value(view).known.certain = Order {}
  }

  view
}

// After `a = xs[i]`, that name stands for the item too.
fn Checker.name_item(edit self, target: Expr, expr: Expr) {
  for depth, pass in copy @state.passes {
    if pass.indexed is not none and @writer_in(pass).formula(expr) == formulas.item {
      @state.passes[depth].names.append(names_in(target, formulas.item))
    }
  }
}
