// Notes which thing each expression gives, and what's put in it.
part of checker

// The things that an expression gave, once it has been worked out.
fn Checker.refs_of(edit self, expr: Expr) -> List<Ref> {
  if @function_named(expr) is some(function) { return [@function_ref(function)] }
  if @getter_named(expr) is some(getter) { return [getter] }
  if @names.variable_of(expr) is some(variable) {
    return @state.peek(@slot_of_variable(variable))?.refs else @all_held(variable)
  }

  match expr.form {
    :attribute(_, _) | :index(_, _) if @is_settled(expr) => @evaluated.given[(@context, expr.site)]
    :attribute(owner, field) => {
      computed = copy (@evaluated.given.get((@context, expr.site)) else [])
      if not computed.is_empty() and @copying(expr)?.is_sure == true { return computed }
      @inside(owner, [:attribute(field)]) + computed
    }
    :index(owner, position) => @inside(owner, [@link_at(position)])
    :starred(inner) => @inside(inner, [:member])
    else => @evaluated.given.get((@context, expr.site)) else []
  }
}

fn Checker.inside(edit self, expr: Expr, path: [Link]) -> List<Ref> {
  links.inside(@refs_of(expr), path)
}

fn Checker.all_refs(edit self, call: Call) -> List<Ref> {
  all_arguments(call).flat_map(argument => @refs_of(argument))
}

fn Checker.items_of(self, list: Temp) -> List<Ref> {
  links.inside(@state.value(list).refs, [:member])
}

fn Checker.link_at(self, position: Expr) -> Link {
  if @names.meaning(position) is :constant(constant) { links.subscript(constant) } else { :element }
}

// For a variable whose last assignment wasn't followed.
fn Checker.all_held(edit self, variable: Variable) -> List<Ref> {
  named = Ref { root: :named(variable) }
  @shared.graph.put([named], [], [Ref { root: :given(variable) }])
  home = @names.home(variable)
  if home != variable {
    @shared.graph.put([named], [], [Ref { root: :named(home) }])
    @shared.graph.put([Ref { root: :named(home) }], [], [Ref { root: :given(home) }])
  }

  [named]
}

// Puts what `expr` gave in the holder.
fn Checker.put(edit self, holder: [Ref], path: [Link], expr: Expr) {
  @put_refs(holder, path, @refs_of(expr))
}

fn Checker.put_refs(edit self, holder: [Ref], path: [Link], thing: [Ref]) {
  @shared.graph.put(holder, path, thing)
  @note_put(thing)
}

fn Checker.note_put(edit self, thing: [Ref]) {
  @state.note_put(thing)
  if edit @purpose is :preview(preview) { preview.put.extend(thing) }
}

// An item of some container, which is one of these.
fn Checker.taken_from(edit self, take refs: List<Ref>, site: Site) -> Temp {
  temp = @taken(site)
  @state.value(temp).refs = refs
  temp
}

fn Checker.may_give(edit self, result: Temp, refs: [Ref]) {
  if not refs.is_empty() { @state.value(result).may_be(refs) }
}

// `result` has just been worked out from `expr`.
fn Checker.note_holdings(edit self, expr: Expr, result: Temp) {
  if edit @shared.turns is some(turns) and not turns.open.is_empty() {
    turns.around[(@context, expr.site)] = turns.open
  }

  if expr.form is :function | :unseen(_) and @function_named(expr) is some(function) {
    @state.value(result).refs = [@function_ref(function)]
    return
  }

  if expr.form is :call(_) and @getter_named(expr) is some(getter) {
    @state.value(result).refs = [getter]
    return
  }

  if @state.value(result).kind is :plain { return }
  refs = copy @state.value(result).refs
  match expr.form {
    :variable(_) => return
    :attribute(_, _) | :index(_, _) if @is_settled(expr) => return
    :attribute(_, _) | :index(_, _) => return @may_give(result, @refs_of(expr))
    :list(items, _) | :tuple(items, _) => {
      places = if items.size > links.max_places { 0 } else { before_star(items).size }
      for at, item in items {
        @put(refs, [if at < places { :place(at) } else { :element }], item)
      }
    }
    :collection(items) => for item in items { @put(refs, [:element], item) }
    :dict(entries) => {
      dict = @make_dict(result, expr.site)
      for entry in entries {
        @put_entry(dict, entry, is_short: entries.size <= links.max_places)
      }
    }
    :slice(owner, _) => @shared.graph.put(refs, [:element], @inside(owner, [:member]))
    :sum(parts) | :operation(_, parts) => for part in parts {
      @shared.graph.put(refs, [:element], @inside(part, [:element]))
    }
    :call(call) => if not @is_settled(call.callee) { @note_result(call, result, expr.site) }
    else => {}
  }

  @evaluated.given[(@context, expr.site)] = @state.value(result).refs
}

fn Checker.make_dict(edit self, result: Temp, site: Site) -> List<Ref> {
  @state.value(result).refs = [Ref { root: :dict(@context, site) }]
  @state.value(result).refs
}

fn Checker.put_entry(edit self, dict: [Ref], entry: syntax.Entry, is_short: Bool) {
  key = entry.key else return @shared.graph.put_copy(dict, @refs_of(entry.value))
  @put(dict, [:member], key)
  @put(dict, [if is_short { @link_at(key) } else { :element }], entry.value)
}
