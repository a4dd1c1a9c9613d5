// An `insert` at the place that a search found for its item is as good as an `insort`.
part of checker

// A search of the list has just given `result`. It went by `keys`, and relied on `need`.
fn Checker.note_found(
  edit self,
  result: Temp,
  list: Temp,
  arguments: Arguments,
  keys: List<Key>,
  need: Need,
) {
  if not @shared.has_inserts or arguments.has("lo") or arguments.has("hi") { return }
  order = @order_for_insertion(list)
  if not @shared.table.meets(order, need) { return }
  parts = @writer().parts(arguments["x"]) else return
  item =
    @item_term(@item_sought(arguments["x"], parts, arguments.get("key")) else return) else return
  sought = parts.map(part => @shared.table.term(part.formula))
  for term in sought { @shared.table.study(term, Names { program: @names.program }) }

  // A search for a tuple can pass on a list that's only sorted by that many places.
  spot = Spot {
    item,
    keys: if @shared.table.meets(order, Need { keys }) { keys } else { need.keys },
    sought,
  }

  path = @path_of(arguments["a"]).map(formula => @shared.table.term(formula))
  own = @state.mark_searched(list, Edition { context: @context, path })
  @state.value(result).bookmark = Frozen.of(Bookmark { ..own, spot })
}

// The part of `expr` whose key is `parts`, as `new` is in `(new.district, new.date)`.
fn Checker.item_sought(self, expr: Expr, parts: List<Part>, key: read Expr?) -> Expr? {
  function = key else return expr
  writer = @writer()
  if @names.meaning(function) is :constant(_)
      or (writer.formula(expr) is some(item) and writer.apply(function, item) == parts) {
    return expr
  }

  for operand in expr.form.operands() {
    if @item_sought(operand, parts, key) is some(item) { return item }
  }

  none
}

// Returns none for an expression that may give another item unnoticed, as `next(rows)` may, or
// `len(rows)` after unseen code.
fn Checker.item_term(edit self, item: Expr) -> Term? {
  formula = try Writer { names: @names, items: @calls.passed }.formula(item)
  if not formula.is_pure or formula.used.any(read => read.depth is :size) { return none }
  @shared.table.term(formula)
}

// A parameter that gets a variable stands for it, as long as neither can be assigned during the
// call. So one function can search for an item, and another insert it.
fn Checker.note_passed(edit self, function: Function, arguments: Arguments) {
  if not @shared.has_inserts { return }
  for name, argument in arguments {
    :variable(variable) = argument.form else continue
    parameter = Variable { scope: function.scope, name }
    if @names.program.binding(parameter) == :parameter
        and @names.program.binding(variable) != :remote
        and @item_term(argument) is some(term) {
      @calls.passed.push((parameter, @shared.table.formula(term)))
    }
  }
}

// For `name.insert(position, item)`, where `name` gave `list`.
fn Checker.insert(edit self, name: Expr, list: Temp, position: Expr, item: Expr, site: Site) {
  place = @look(position)
  @store(item)
  found = if place is some(value) {
    copy @state.value(value).bookmark
  } else if @names.variable_of(position) is some(variable) {
    copy @state.peek(@slot_of_variable(variable))?.bookmark
  } else {
    none
  }

  (some(mark), some(own)) =
    (found, copy @state.value(list).bookmark) else return @add_one(name, list, site)
  if mark.spot is some(spot)
      and mark.edition == own.edition
      and @item_term(item) == spot.item
      and not @state.value(list).is_empty {
    var known = @after_insertion(list, spot.keys)
    if not (mark.is_sure and own.is_sure) { known.certain = Order {} }
    @change(name, list, known, Cause { site, event: :inserted })
  } else {
    @add_one(name, list, site)
  }
}

// The same value, but not as a search's result.
fn Checker.without_spot(edit self, value: Temp) -> Temp {
  if @state.value(value).bookmark?.spot is none { return value }
  @state.hold(Value { ..@state.value(value), bookmark: none })
}

// Any other code may run from here, and can add to a list without losing its order. In a preview,
// that includes the caller, whose lists aren't told from the function's own.
fn Checker.note_suspended(edit self) {
  is_preview = @is_preview()
  reachable = @state.searched_lists().filter(list => {
    is_preview or @shared.graph.sources(list).any(source => @is_held_outside(source, []))
  })

  @state.end_editions(list => reachable.has(list.refs))
}

// The edit may be to a list that was searched, or to what a search compared.
fn Checker.outdate_bookmarks(edit self, edited: Edited, site: Site) {
  if not @state.has_bookmarks() { return }

  // A preview otherwise leaves its paths to the caller.
  if @is_preview() { @outdate_places(edited, site) }
  Edited { thing, how } = edited
  if how is not :set(:attribute(_)) {
    ways = @ways_to(thing)
    @state.end_editions(list => list.refs.any(ref => ways.any(way => way.may_be(ref))))
  }

  // A `+=` that may be of numbers may also make a row longer.
  change = @trace_edit(Edited { thing, how: if how is :resized { :grown } else { how } })
  @state.outdate_spots((list, term) => {
    @shared.graph.is_tangled() or @shared.table.reads_any(term, read => change.affects(list, read))
  })
}
