// A thing that's changed in place takes the order from each list whose keys can read it.
part of checker

// What an expression gave, as in a Value.
data Thing { refs: List<Ref>, is_new: Bool }
data Edited { thing: Thing, how: Edit }

fn Checker.thing_of(edit self, expr: Expr) -> Thing {
  is_new =
    expr.form is :variable(variable) and @state.peek(@slot_of_variable(variable))?.is_new == true
  Thing { refs: @refs_of(expr), is_new }
}

fn Checker.edit(edit self, target: Expr, take how: Edit, site: Site) {
  if @owner_of_dict(target) is some(owner) {
    (entry, field): (Link, Link) = if how is :set(:key(name)) {
      (:key(name), :attribute(name))
    } else {
      (:element, :some_attribute)
    }

    @shared.graph.put(@refs_of(owner), [field], @inside(target, [entry]))
    return @edit(owner, if field is :attribute(_) { :set(field) } else { :replaced }, site)
  }

  thing = @thing_of(target)

  // What was in one of its places may now be in any.
  if how is :moved | :shifted {
    @shared.graph.put(thing.refs, [:element], links.inside(thing.refs, [:element]))
  }

  dict = if @state.has_holders() { @find(target) } else { none }
  @apply(Edited { thing, how }, site, if dict is some(own) and @is_dict(own) { own } else { none })
}

// The object whose attributes these are, for `a.__dict__` and `vars(a)`.
fn Checker.owner_of_dict(self, expr: Expr) -> Expr? {
  match expr.form {
    :attribute(owner, "__dict__") => owner
    :call(call) if @names.meaning(call.callee) == :library("vars") => try only_argument(call)
    else => none
  }
}

// Finds the ways to the edited thing. That's slow, so it's left until there's something to ask.
// It's also not saved for the next step, since finding what a key reads can add more ways.
fn Checker.trace_edit(edit self, edited: Edited) -> Change {
  Edited { thing, how } = edited
  Change.new(edit @shared.graph, @orderings, thing.refs, how, thing.is_new)
}

// `direct` is the thing's own Value, if the caller sees to what that holds.
fn Checker.apply(edit self, edited: Edited, site: Site, direct: Temp? = none) {
  @outdate_bookmarks(edited, site)
  if edit @purpose is :preview(preview) {
    preview.edits.add(edited)
    return
  }

  Edited { thing, how } = edited
  if how is not :resized {
    @alter_tables(thing.refs, Order {}, Cause { site, event: :edited })
  }

  @watch_edit(edited, site)
  @outdate_places(edited, site)
  @outdate_parts(edited, direct, site)
  @outdate_keys_by_edit(edited, site)
  if not @has_order_to_lose() and not @affects_kept_orders() { return }
  change = @trace_edit(edited)
  @note_rekeyed_by_edit(edited, change, site)
  if not @has_order_to_lose() { return }
  reordering = @compared.reads.filter(read => change.affects([], read))
  is_traced = reordering.all(read => read.start is not :variable(_))
    and @shared.graph.sources(thing.refs).all(ref => not ref.root.is_foreign())

  // What it does to the order of the thing itself is up to the caller.
  @state.invalidate_where(site, edit @history, (list, term) => {
    is_reordered = not reordering.is_empty()
      and @shared.table.compares_item(term)
      and may_hold_objects(edit @shared.graph, list)
    (is_reordered
        or @shared.graph.is_tangled()
        or @shared.table.reads_any(term, read => change.affects(list, read)))
      and not list.any(ref => thing.refs.has(ref))
  })

  if not is_traced {
    @reorder_objects(read => reordering.has(read), thing.refs, site)
  }
}

// A path such as `office.groups[len(seen)]` leads to another list once something on its way is
// replaced, or what its subscript is worked out from is changed.
fn Checker.outdate_places(edit self, edited: Edited, site: Site) {
  places = @state.ordered_places().filter(term => @shared.table.formula(term).chain?.path != [])
  if places.is_empty() { return }
  change = @trace_edit(edited)
  stale = places.filter(term => {
    Formula { chain, used, .. } = @shared.table.formula(term)

    // An object is the same key of a dict, whatever happens to its fields.
    reads = used.filter(read => read.depth is :size or edited.how is not :resized)
    (chain is some(way) and change.redirects(way))
      or reads.any(read => change.affects([], Read { ..read, depth: :size }))
  })

  @invalidate(stale, site)
}

// The same, for a thing that code which isn't followed may have resized.
fn Checker.outdate_counts(edit self, thing: [Ref], site: Site) {
  places = @state.ordered_places()
    .filter(term => @shared.table.formula(term).used.any(read => read.depth is :size))
  if places.is_empty() { return }
  change = @trace_edit(Edited { thing: Thing { refs: copy thing, is_new: false }, how: :resized })
  stale = places.filter(term => {
    @shared.table.formula(term).used.any(read => read.depth is :size and change.affects([], read))
  })

  @invalidate(stale, site)
}

fn Checker.has_order_to_lose(self) -> Bool {
  @state.relies_on_items(list => list.any(ref => @shared.graph.may_hold_things(ref)))
    or not @state.reliances(term => @shared.table.reads_outside(term)).is_empty()
}

fn removal(link: Link) -> Edit {
  if link is :place(_) | :member { :shifted } else { :set(link) }
}

// For a call that has just been made, if it's one of Python's own that change their first operand.
fn Checker.edit_by_call(edit self, call: Call, site: Site) {
  (update, operands) = @builtin(call, library.update_by) else return
  target = operands.first() else return
  (thing, last) = (@refs_of(target), operands[operands.size - 1])
  how: Edit = match update {
    :adds(how, at) => {
      if operands.get(at) is some(item) { @put(thing, [:member], item) }
      how
    }
    :adds_all(how) => {
      for items in operands[1..] {
        @shared.graph.put(thing, [:element], @inside(items, [:element]))
      }

      @put_keywords(thing, call, is_dict: true)
      how
    }
    :sets_entry | :sets_attribute => {
      link = if update is :sets_entry { @entry_at(operands) } else { @attribute_at(operands) }
      if operands.size == 3 { @put(thing, [link], last) }
      :set(link)
    }
    :removes_entry => removal(@entry_at(operands))
    :only(how) => how
  }

  @edit(target, how, site)
}

// `+=` makes a new number or text, and those can't be told from a list until one is seen.
fn Checker.edit_by_operator(edit self, target: Expr, is_sum: Bool, operand: Expr) {
  @shared.graph.put(@refs_of(target), [:element], @inside(operand, [:element]))
  is_in_place = match (@names.definition(operand) else operand).form {
    :list(_, _) | :tuple(_, _) | :collection(_) | :dict(_) | :comprehension(_) => true
    :call(call) => @builtin(call, library.result_of)?.0 is some(:list | :members)
    else => false
  }

  how: Edit = if not is_in_place { :resized } else if is_sum { :grown } else { :replaced }
  @edit(target, how, target.site)
}
