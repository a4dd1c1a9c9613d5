part of checker

fn Checker.block(edit self, statements: [Statement]) {
  for statement in statements {
    if @state.reach is :unreachable { return }
    if @context == 0 { @shared.graph.rest() }  // A long script isn't a tangled one.
    mark = @state.mark()
    @statement(statement)
    @may_raise(statement.site)
    @state.unwind(mark)
  }
}

fn Checker.statement(edit self, statement: Statement) {
  match statement.action {
    :evaluate(expr) => @glance(expr)
    :assign(targets, expr) => @assign_all(targets, expr)
    :augment(target, is_sum, expr) => @augment(target, is_sum, expr)
    :delete(targets) => for target in targets { @delete(target) }
    :branch(arms, otherwise) => @branch(arms, otherwise, statement.site)
    :repeat(arm, otherwise) => @repeat(arm, otherwise, statement.site)
    :iterate(iteration) => @iterate(iteration, statement.site)
    :attempt(attempt) => @attempt(attempt, statement.site)
    :manage(manager, target, body, is_async) =>
      @manage(manager, target, body, is_async, statement.site)
    :leave(:returned, value) => @give_back(value, statement.site)
    :leave(exit, value) => {
      if value is some(expr) { @glance(expr) }
      if exit is :raised and @is_survey() { @set_aside(:thrown, copy @state, statement.site) }

      @leave(exit, statement.site)
    }
    :collect(result, item) => @collect(result, item, statement.site)
    :check(test) => @check(test, statement.site)
  }
}

fn Checker.assign_all(edit self, targets: [Expr], expr: Expr) {
  if targets is [target] {
    // A name that always stands for one thing is never looked up in the state.
    if target.form is :variable(_) and @names.meaning(target) is not :unknown | :library(_) {
      return @glance(expr)
    }

    // A script may import hundreds of others, which each import the same libraries.
    if @is_importing() and expr.form is :imported(_) and @names.meaning(target) is :library(_) {
      return
    }

    if target.form is :tuple(names, _)
        and expr.form is :tuple(parts, _)
        and names.size == parts.size
        and not (names + parts).any(part => part.form is :starred(_)) {
      values = parts.map(part => @evaluate(part))
      for at, name in names { @assign(name, values[at]) }
      return
    }
  }

  is_unpacked = targets.any(target => target.form is :tuple(_, _) | :list(_, _))
  value = if is_unpacked { @consume(expr) } else { @evaluate(expr) }
  for target in targets {
    @note_split(target, expr, value)
    @assign(target, value)
    @name_item(target, expr)
    @name_key(target, expr)
  }
}

// `+=` and the like change a list in place, but make a new number.
fn Checker.augment(edit self, target: Expr, is_sum: Bool, expr: Expr) {
  current = @evaluate(target)
  operand = @evaluate(expr, is_consumed: true)
  kinds = [@state.value(current).kind, @state.value(operand).kind]
  if kinds[0] is :plain or (kinds[0] is :unknown and is_sum and is_number(expr)) {
    return @assign(target, @fresh(target.site, if is_sum { :plain } else { :container }))
  }

  if kinds[0] is :container or kinds[1] is :container {
    @extend(target, current, expr, operand, is_sum, target.site)
  } else {
    @read_through(operand, expr.site)
    @change(target, current, Known {}, Cause { site: target.site, event: :replaced })
  }

  @edit_by_operator(target, is_sum, expr)
  @state.value(current).forget_shape()
  @assign(target, @without_spot(current))
}

fn is_number(expr: Expr) -> Bool { expr.form is :constant(Constant { kind: :number, .. }) }

fn Checker.delete(edit self, target: Expr) {
  match target.form {
    :index(owner, position) => {
      list = @evaluate(owner)
      @glance(position)
      @remove_from(owner, list, target.site)
      @edit(owner, removal(@link_at(position)), target.site)
    }
    :slice(owner, bounds) => {
      list = @evaluate(owner)
      @glance_at_bounds(bounds)
      @remove_from(owner, list, target.site)
      @edit(owner, :shifted, target.site)
    }
    :tuple(parts, _) | :list(parts, _) => for part in parts { @delete(part) }
    else => @assign(target, @arrival(target.site))  // What's left is an error, or a class's value.
  }
}

// Python can be told to skip an assert, so what it does may not happen.
fn Checker.check(edit self, test: Expr, site: Site) {
  if test.form is :comparison(left, true, right)
      and (@vouch(left, right, site) or @vouch(right, left, site)) {
    return
  }

  skipped = copy @state
  @glance(test)
  @merge(skipped, site)
  if @settled_truth(test) == false { @state.make_unlikely() }
}
