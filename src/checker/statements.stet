part of checker

fn Checker.block(edit self, statements: [Statement]) {
  for statement in statements {
    mark = @state.mark()
    @statement(statement)
    @state.unwind(mark)
  }
}

fn Checker.statement(edit self, statement: Statement) {
  match statement.action {
    :evaluate(expr) => @glance(expr)
    :assign(targets, expr) => @assign_all(targets, expr)
    :leave(_, value) => if value is some(expr) { @glance(expr) }
    else => panic("this statement isn't checked yet")
  }
}

fn Checker.assign_all(edit self, targets: [Expr], expr: Expr) {
  if targets is [target] {
    // A name that always stands for one thing is never looked up in the state.
    if target.form is :variable(_) and @names.meaning(target) is not :unknown | :library(_) {
      return @glance(expr)
    }

    if target.form is :tuple(names, _)
        and expr.form is :tuple(parts, _)
        and names.size == parts.size
        and not (names + parts).any(part => part.form is :starred(_)) {
      values = parts.map(part => @evaluate(part))
      for at, name in names { @assign(name, values[at]) }
      return
    }
  }

  is_unpacked = targets.any(target => target.form is :tuple(_, _) | :list(_, _))
  value = if is_unpacked { @consume(expr) } else { @evaluate(expr) }
  for target in targets { @assign(target, value) }
}
