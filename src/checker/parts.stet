// Finds the values that other values hold, however the script names their holder.
part of checker

// The value that a path has, if it has been loaded. Nothing is run.
fn Checker.find(edit self, path: Expr) -> Temp? {
  @find_part(path) else @state.load(try @slot_of(path))
}

// The same, if it's one that another value holds.
fn Checker.find_part(edit self, path: Expr) -> Temp? {
  match path.form {
    :index(owner, position) => @subscript_of(try @find(owner), position, path)
    :attribute(owner, field) => {
      holder = try @find(owner)
      if @is_field(holder, field) { @field_of(holder, field, path.site) } else { none }
    }
    else => none
  }
}

fn Checker.as_holder(self, value: Temp) -> Temp? {
  if @state.value(value).shape is none { none } else { value }
}

// Works out an expression whose value isn't kept, and returns that if it holds others.
fn Checker.look_at_holder(edit self, expr: Expr) -> Temp? {
  if @look(expr) is some(value) { return @as_holder(value) }
  if not @state.has_holders() { return none }
  @as_holder(try @state.load(try @slot_of(expr)))
}

fn Checker.subscript_of(edit self, holder: Temp, position: Expr, path: Expr) -> Temp? {
  if @is_dict(holder) {
    @entry_of(holder, position, path)
  } else {
    @part_at(holder, @link_at(position))
  }
}

fn Checker.part_at(edit self, holder: Temp, link: Link) -> Temp? {
  part = try @state.part(holder, :at(link))
  if @state.value(holder).is_unsure { @state.value(part).make_unsure() }
  @note_part_loaded(part)
  part
}

// The path has given just this value.
fn Checker.settle(edit self, path: Expr, value: Temp) -> Temp {
  @evaluated.settled.add((@context, path.site))
  @evaluated.given[(@context, path.site)] = @state.value(value).refs
  if @is_trying_out() and @path_of(path) is some(formula) {
    name = Origin.named(@shared.table.term(formula))
    if edit @trial is some(trial) { trial.parts.add(name) }
  }

  value
}

fn Checker.is_settled(self, expr: Expr) -> Bool { @evaluated.settled.has((@context, expr.site)) }

// A thing has been edited, so a holder that may be it may have other parts. `direct` is the holder
// that it's known to be, whose parts are up to the caller.
fn Checker.outdate_parts(edit self, edited: Edited, direct: Temp?, site: Site) {
  Edited { thing, how } = edited
  if how is :moved | :resized { return }
  if direct is some(own) and @state.value(own).object()?.is_unfinished == true { return }
  holders = @state.holders_where(value => {
    value.parts.any((piece, _) => replaces(how, if piece is :at(link) { link } else { :element }))
      and value.shape != :tuple
  })

  for holder in @holders_among(holders, thing, direct) {
    if @is_dict(holder) {
      @lose_entries(holder, site, link => replaces(how, link))
    } else {
      @state.rebind_parts(holder, site, edit @history, link => replaces(how, link))
    }
  }
}

// Those of the holders that may be the thing, other than the one that it's known to be.
fn Checker.holders_among(edit self, holders: [Temp], thing: Thing, direct: Temp?) -> List<Temp> {
  others = holders.filter(holder => not (direct is some(own) and @state.is_same(holder, own)))
  if others.is_empty() { return [] }
  ways = @ways_to(thing)
  is_direct = thing.refs.all(ref => ref.is_direct())
  others.filter(holder => {
    value = @state.value(holder)

    // Origins also tell apart those that one line makes in each turn of a loop.
    if direct is some(own) and is_direct and value.refs.all(ref => ref.is_direct()) {
      return value.origins.has_any(@state.value(own).kin())
    }

    @shared.graph.is_tangled() or value.refs.any(ref => ways.any(way => way.may_be(ref)))
  })
}

fn replaces(how: Edit, link: Link) -> Bool {
  if how is :set(assigned) {
    assigned.may_be(link)
  } else {
    how is :replaced or not link.is_attribute()
  }
}
