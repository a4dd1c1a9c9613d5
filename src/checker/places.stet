// Names, attributes and subscripts: what they hold, and what a change to one of them affects.
part of checker

fn made_up_slot(made: MadeUp) -> Slot { :local(made.variable()) }

fn Checker.slot_of_variable(edit self, name: Variable) -> Slot {
  variable = @names.program.original(name)
  is_own = @names.program.binding(variable) is some(binding) and binding is not :remote
  if (is_own and @calls.running.has(variable.scope)) or is_made_up(variable) {
    return :local(variable)
  }

  :place(@shared.table.term(formulas.of_variable(variable)))
}

// The formula of a chain such as `self.groups[district]`.
fn Checker.path_of(self, expr: Expr) -> Formula? {
  if not is_path(expr) { return none }
  path = try @writer().formula(expr)
  if path.is_pure and not path.variables.is_empty() { path } else { none }
}

fn is_path(expr: Expr) -> Bool {
  match expr.form {
    :variable(_) => true
    :attribute(owner, _) | :index(owner, _) => is_path(owner)
    else => false
  }
}

fn Checker.slot_of(edit self, expr: Expr) -> Slot? {
  if @names.variable_of(expr) is some(variable) { return @slot_of_variable(variable) }
  path = try @path_of(expr)
  if path.text.has('[') {
    :element(@shared.table.term(path))
  } else {
    :place(@shared.table.term(path))
  }
}

// Two paths that end in one name may lead to one list, as self.waiting and office.waiting may.
fn Checker.last_name(self, path: Expr) -> Text {
  if @names.variable_of(path) is some(variable) { return made_up.shown(variable) }
  match path.form {
    :attribute(_, field) => field
    :index(owner, position) => @field_at(position) else @last_name(owner) + "[]"
    else => panic("only a path has a slot")
  }
}

fn Checker.field_at(self, position: Expr) -> Text? {
  if @names.meaning(position) is :constant(constant) { formulas.field_name(constant) } else { none }
}

// Reads a variable, an attribute or a subscript.
fn Checker.load(edit self, expr: Expr) -> Temp {
  slot = @slot_of(expr) else {
    temp = @taken(expr.site)
    if expr.form is :attribute(_, field) { @state.value(temp).origins.add(:read_as(field)) }
    _ = @read_kept(expr, temp)
    return temp
  }

  if @copying_at(expr, slot) is some(copying) { return @read_copy(expr, slot, copying) }
  is_first = @state.peek(slot) is none
  temp = @state.load(slot) else @load_first(expr, slot)
  if slot is not :local(_) { @recall_table(expr, temp, is_first) }
  @note_loaded(slot)
  @reread(temp)
  temp
}

// A value that was kept is being used.
fn Checker.reread(edit self, value: Temp) {
  @read_groupings(value)
  @refresh(value)
}

// Gives a slot that hasn't been assigned the value that it had all along.
fn Checker.load_first(edit self, expr: Expr, slot: Slot) -> Temp {
  temp = @arrival(expr.site)
  @state.value(temp).origins = named(@last_name(expr))
  @state.value(temp).is_taken = expr.form is :index(_, _)
  refs = @refs_of(expr)
  @state.value(temp).refs = refs
  @state.value(temp).choices = @shared.assigned.of(expr, @names)
  @state.bind(slot, temp)
  keeps = @read_kept(expr, temp)
  if not keeps.is_empty() {
    @state.note_kept(slot, keeps.map(keep => made_up_slot(:any_list(keep))))
  }

  temp
}

// The origins of a list that's reached by this name.
fn named(name: Str) -> Set<Origin> { Set.of([Origin.field(name), :read_as(name)]) }

// The variable has a new value, so nothing that was worked out from it still holds.
fn Checker.outdate(edit self, variable: Variable, site: Site) {
  // No kept order can rest on a script's variable before the only line that assigns it.
  is_first = @is_setting_up()
    and @flow.loop_depth == 0
    and @names.program.binding(variable) is some(:once(_))
  if is_first { return }
  @invalidate(@shared.table.using_variable(variable), site)
  @outdate_keys_by_name(variable, site)
  @note_rekeyed_by_name(variable, site)
  @reorder_by(variable, site)
  if edit @purpose is :preview(preview) and @names.program.binding(variable) is some(:remote) {
    preview.assigned.add(variable)
  }
}

fn Checker.bind_variable(edit self, variable: Variable, value: Temp, site: Site) {
  @outdate(variable, site)
  for edit pass in @state.passes { pass.forget(variable) }
  @bind_slot(@slot_of_variable(variable), value, variable.name)
  @shared.graph.put([Ref { root: :named(variable) }], [], @state.value(value).refs)
  @note_captured(variable, copy @state.value(value).refs)
  @may_raise(site)
}

fn Checker.bind_slot(edit self, slot: Slot, value: Temp, name: Str) {
  if slot is not :local(_) {
    @state.share(value)
    @state.value(value).origins.add_all(named(name))
  }

  @state.bind(slot, value)
}

fn Checker.assign(edit self, target: Expr, value: Temp) {
  refs = copy @state.value(value).refs
  match target.form {
    :variable(variable) => return @bind_variable(variable, value, target.site)
    :attribute(owner, field) => {
      if @look_at_holder(owner) is some(holder) {
        if @is_field(holder, field) { return @set_field(holder, field, value, target.site) }
        if @accessors(holder, field, is_setter: true) is some(setters) {
          _ = @run_accessors(setters, [holder, value], target.site)
          return @invalidate(@shared.table.using_field(field), target.site)
        }
      }

      watches = @release_watches(target, owner, field)
      has_setter = not @methods_taking(field, 2).is_empty()

      // A property may be worked out from this field.
      @state.doubt(spared: if has_setter { none } else { value })
      @invalidate(@shared.table.using_field(field), target.site)
      @outdate_fields(field, target.site, _ => true)
      @set(owner, :attribute(field), refs, target.site)
      @move_watches(watches, value)
      if @names.member(target) is some(variable) {
        return @bind_variable(variable, value, target.site)
      }

      @preview_setters(target, owner, field, refs)
      if has_setter { return @may_raise(target.site) }  // It may keep something else.
    }
    :index(owner, position) => {
      container = @evaluate(owner)
      @glance(position)
      if @is_dict(container) {
        @set_entry(target, container, @without_spot(value))
        return @may_raise(target.site)
      }

      @state.share(value, is_stored: true)
      @set_item(owner, container, position)
      @set(owner, @link_at(position), refs, target.site)
    }
    :slice(owner, bounds) => {
      list = @evaluate(owner)
      @glance_at_bounds(bounds)
      @read_through(value, target.site)
      is_whole = bounds.start is none and bounds.stop is none and bounds.step is none
      known = if is_whole { @known(value) } else { Known {} }
      @shared.graph.put(@refs_of(owner), [:element], links.inside(refs, [:member]))
      @edit(owner, :shifted, target.site)
      return @change(owner, list, known, Cause { site: target.site, event: :replaced })
    }
    :tuple(parts, _) | :list(parts, _) => {
      places = before_star(parts).size
      for at, part in parts {
        if part.form is :starred(name) {
          rest = @copy_of(value, part.site)
          @shared.graph.put(@state.value(rest).refs, [:element], links.inside(refs, [:member]))
          @assign(name, rest)
        } else {
          @assign(part, @unpacked(value, if at < places { at } else { at - parts.size }, part.site))
        }
      }
    }
    else => panic("Python only assigns to these")
  }

  // A path whose value has no order isn't checked for changes under its holder's other names.
  if @slot_of(target) is some(slot) { @bind_slot(slot, @without_spot(value), @last_name(target)) }
  @may_raise(target.site)
}

fn Checker.set(edit self, owner: Expr, link: Link, value: [Ref], site: Site) {
  @put_refs(@refs_of(owner), [link], value)
  @edit(owner, :set(link), site)
}

fn Checker.set_item(edit self, owner: Expr, container: Temp, position: Expr) {
  @change(owner, container, Known {}, Cause { site: owner.site, event: :replaced })
  @edit_item(container, @field_at(position), owner.site)
}

// Sets a field of something that may be in a list. It may be any field, if none is named.
fn Checker.edit_item(edit self, item: Temp, field: Str?, site: Site) {
  value = @state.value(item)
  may_be_in_a_list =
    value.is_stored or value.is_taken or (value.kind is :unknown and field is not none)
  if may_be_in_a_list { @invalidate(@shared.table.using_field(field), site) }
}

// Changes the list in place. `name` is the expression that gave it.
fn Checker.change(edit self, name: Expr, list: Temp, known: Known, cause: Cause) {
  @watch_sources(copy @state.value(list).refs)
  @state.change(list, known, cause, edit @history)
  if cause.event is not :handed {
    @alter_tables(copy @state.value(list).refs, known.likely, cause)
  }

  @change_aliases(list, known, cause)
  @outdate_contents(name, list, cause.site)
  if @is_dict(list) { @change_dict(list, cause) } else { @lose_fields(list, cause.site) }
  @may_raise(cause.site)
}

fn Checker.invalidate(edit self, changed: [Term], site: Site) {
  @state.invalidate(changed, site, edit @history)
}

// For a formula that an order is to rest on. A change to something that it reads, such as a table
// of ranks, then puts all orders in doubt.
fn Checker.depend_on(edit self, formula: Formula) {
  term = @shared.table.term(formula)
  @shared.table.study(term, Names { program: @names.program })
  for variable in formula.variables {
    if @state.load(@slot_of_variable(variable)) is some(value) { @state.share(value) }
  }
}
