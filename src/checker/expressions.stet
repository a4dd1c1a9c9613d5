part of checker

// What's remembered of the expressions that have been worked out, by their contexts and sites.
data Evaluated {
  given: Map<(Int, Site), List<Ref>> = Map(),  // what each last gave
  // the calls and paths that were last followed, so that their names needn't be gone by
  settled: Set<(Int, Site)> = Set(),
  viewed: Map<(Int, Site), Temp> = Map(),    // the dict of each call such as `groups.values()`
  groupings: Map<(Int, Site), Use> = Map(),  // those that are read later
}

// `is_consumed` says that an iterator will be read to its end before anything else happens.
fn Checker.evaluate(edit self, expr: Expr, is_consumed: Bool = false) -> Temp {
  result = @evaluate_form(expr, is_consumed)
  if expr.form is :call(call) and not @is_settled(call.callee) { @edit_by_call(call, expr.site) }
  @note_holdings(expr, result)
  @watch(result)

  if expr.form is :variable(_) | :attribute(_, _) | :index(_, _) | :imported(_) {
    @receive(result, expr.site)
  }

  if expr.form is :variable(_) | :attribute(_, _) | :imported(_) {
    @with_choices(expr, result)
  } else {
    result
  }
}

fn Checker.evaluate_form(edit self, expr: Expr, is_consumed: Bool) -> Temp {
  site = expr.site
  match expr.form {
    :constant(constant) => @constant(constant, site)
    :variable(_) | :attribute(_, _) | :index(_, _) => {
      match @names.meaning(expr) {
        :constant(constant) => return @constant(constant, site)
        :class(class) => @escape_constructor(class.scope)
        else => {}
      }

      part = @look(expr) else return @load(expr)
      @reread(part)
      part
    }
    :imported(_) => if @names.member(expr) is none { @arrival(site) } else { @load(expr) }
    :function => {
      for parameter in @names.program.functions[site].parameters {
        if parameter.fallback is some(fallback) { @store(fallback) }
      }

      @fresh(site, :plain)
    }
    :slice(owner, bounds) => @slice(owner, bounds, site)
    :field(owner) => {
      @glance(owner)
      @taken_from(@inside(owner, [:some_attribute]), site)
    }
    :sum(parts) => @sum(parts, site)
    :logical(_, parts) => @any_of(parts, site)
    :conditional(test, first, second) => @conditional(test, first, second, site)
    :call(call) => @call(call, is_consumed, site)
    :comprehension(found) => @comprehension(found, is_consumed, site)
    :list(items, run) => @display(items, run, site)
    :tuple(items, run) => @tuple(items, run, site)
    :collection(parts) => {
      for part in parts { @store(part) }
      @fresh(site, :container)
    }
    :dict(entries) => @dict_display(entries, site)
    :starred(inner) => @consume(inner)
    :negative(_) | :negation(_) | :comparison(_, _, _) | :formatted(_) => {
      @glance(expr)
      @fresh(site, :plain)
    }
    :operation(_, _) => {
      @glance(expr)
      @fresh(site, :container)  // It may be a list, as [0] * n is.
    }
    :named(variable, inner) => {
      value = @evaluate(inner)
      @bind_variable(variable, value, site)
      @name_item(Expr { site, form: :variable(variable) }, inner)
      value
    }
    :unseen(parts) => {
      // A class's bases are among them, and that passes no constructor around.
      for part in parts {
        if @names.meaning(part) is not :class(_) { @store(part) }
      }

      @unseen(site)
      @arrival(site)
    }
    :imports(modules) => {
      @import_modules(modules, site)
      @fresh(site, :plain)
    }
    :yields(value, is_all) => @yield(value, is_all, site)
    :awaits(value) => {
      @store(value)
      @note_left()
      @note_suspended()
      @resume(@refs_of(value), site)
      @unseen(site)
      @arrival(site)
    }
    :class(_) => {
      @unseen(site)
      @arrival(site)
    }
    :unknown => @taken(site)
  }
}

// Works out an expression whose value isn't kept.
fn Checker.glance(edit self, expr: Expr) { _ = @look(expr) }

// The same. It returns the value if it came by that anyway, as it does by a tuple's part.
fn Checker.look(edit self, expr: Expr) -> Temp? {
  match expr.form {
    :constant(_) => {}
    :variable(_) => @note_mention(expr)
    :attribute(owner, field) => {
      @note_mention(expr)
      @evaluated.settled.swap_remove((@context, expr.site))
      if @look_at_holder(owner) is some(holder) {
        if @is_field(holder, field) { return @settle(expr, @field_of(holder, field, expr.site)) }
        if @read_property(expr, holder, field) is some(value) { return @settle(expr, value) }
      }

      // It may be a property.
      program = @names.program
      if not program.methods_named(field).is_empty()
          or not program.getters_named(field).is_empty() {
        @open_methods(@refs_of(owner), field)
        @unseen(expr.site)
        values = @property_values(expr, owner, field)
        @evaluated.given[(@context, expr.site)] = values
      }
    }
    :index(owner, position) => {
      @evaluated.settled.swap_remove((@context, expr.site))
      holder = @look_at_holder(owner)
      @glance(position)
      return @settle(expr, try @subscript_of(try holder, position, expr))
    }
    :comparison(left, _, right) => {
      @glance(left)
      @glance(right)
    }
    :negative(inner) | :negation(inner) => @glance(inner)
    :formatted(parts) => for part in parts { @glance(part) }
    :operation(symbols, parts) => for at, part in parts {
      @glance(part)
      if symbols[at] is "in" | "not in" { @resume(@refs_of(part), expr.site) }
    }
    else => return @evaluate(expr)
  }

  none
}

fn Checker.glance_at_bounds(edit self, bounds: syntax.Bounds) {
  for bound in [bounds.start, bounds.stop, bounds.step] {
    if bound is some(value) { @glance(value) }
  }
}

// Works out a value that's put in a container.
fn Checker.store(edit self, expr: Expr) {
  mark = @state.mark()
  value = @evaluate(expr)
  if expr.form is not :starred(_) { @state.share(value, is_stored: true) }
  @state.unwind(mark)  // Otherwise each item of a long display would look at all the earlier ones.
}

// Works out an iterable that's read to its end at once.
fn Checker.consume(edit self, expr: Expr) -> Temp {
  value = @evaluate(expr, is_consumed: true)
  @read_through(value, expr.site)
  value
}

// Anything but Python's own containers may be a generator, which runs code as it's read.
fn Checker.read_through(edit self, iterable: Temp, site: Site) {
  if @state.value(iterable).kind is not :unknown { return }
  @unseen(site)
  @resume(copy @state.value(iterable).refs, site)
  @run_special(iterable, ["__iter__", "__next__"], [], site)
}

fn Checker.display(edit self, items: [Expr], run: syntax.Run, site: Site) -> Temp {
  if items is [Expr { form: :starred(inner), .. }] { return @copy_of(@consume(inner), site) }
  for item in items { @store(item) }
  @displayed(items.size, run, site)
}

fn Checker.displayed(edit self, size: Size, run: syntax.Run, site: Site) -> Temp {
  keys = @keys_of(run)
  list = @fresh(site, :container, if size <= 1 { order.trivial } else { Order { keys } })
  @state.value(list).is_empty = size == 0
  list
}

fn Checker.keys_of(edit self, run: syntax.Run) -> List<Key> {
  match run {
    :ascending => [@by_value()]
    :descending => [@by_value().flipped()]
    :mixed => []
  }
}

fn Checker.constant(edit self, constant: Constant, site: Site) -> Temp {
  if constant.kind is not :nothing { return @fresh(site, :plain) }

  // A list that may be None instead is used only where it isn't, so None takes no order away.
  nothing = @fresh(site, :plain, order.trivial)
  @state.value(nothing).is_empty = true
  nothing
}

// Whether the expression is always true, or always false.
fn Checker.truth_of(self, expr: Expr) -> Bool? {
  :constant(constant) = @names.meaning(expr) else return none
  match constant.kind {
    :truth(is_true) => is_true
    :nothing => false
    :number => constant.text is not "0" | "0.0" | "-0.0"
    :string(text) => not text.is_empty()
    :other => none
  }
}
