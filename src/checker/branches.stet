// Where paths part, and where they meet again.
part of checker

// The paths that have been set aside, and the blocks that are open to take them up.
data Flow {
  exits: Map<Exit, State> = Map(),  // the states in which a return, a break and so on were reached
  heads: Map<(Int, Site), State> = Map(),  // what's true at the top of each loop in this nest
  loop_depth: Size = 0,
  catchers: Size = 0,  // how many try and with blocks are open
}

fn Checker.merge(edit self, take other: State, site: Site) {
  _ = @state.merge(other, site, edit @history)
}

// A state to gather paths in. If none comes, it still has the values that the statement holds.
fn Checker.no_path(self) -> State {
  var state = copy @state
  state.reach = :unreachable
  state
}

// Goes on where the test is true, and returns the state in which it's false.
fn Checker.split(edit self, test: Expr) -> State {
  match test.form {
    :negation(inner) => replace(edit @state, @split(inner))
    :logical(is_and, parts) => {
      // `and` is settled by the first part that's false, and `or` by the first that's true.
      var settled = @no_path()
      for part in parts {
        var other = @split(part)
        if not is_and { swap(edit other, edit @state) }
        _ = settled.merge(other, test.site, edit @history)
      }

      if is_and { settled } else { replace(edit @state, settled) }
    }
    else => {
      @glance(test)
      pins = if test.form is :comparison(left, _, right) { @pins_of(left, right) } else { [] }
      var other = copy @state
      edit equal = if test.form is :comparison(_, false, _) { other } else { @state }
      for (depth, pin) in pins { _ = equal.passes[depth].pins.push_unique(pin) }
      match @settled_truth(test) {
        some(true) => other.reach = :unreachable
        some(false) => @state.reach = :unreachable
        none => {}
      }

      other
    }
  }
}

// A constant such as DEBUG doesn't count, since it's there to be changed.
fn Checker.settled_truth(self, test: Expr) -> Bool? {
  if test.form is :operation([_, symbol], [left, right])
      and symbol is "is" | "is not"
      and @is_no_error(left) {
    return if @names.meaning(left) == @names.meaning(right) { symbol == "is" } else { none }
  }

  if @is_importing() and @names.main_test(test) is some(is_true) { return not is_true }

  is_argument = test.form is :variable(variable) and @names.arguments.has(variable)
  if is_argument or test.form is :constant(_) { @truth_of(test) } else { none }
}

fn Checker.branch(edit self, arms: [Arm], otherwise: [Statement], site: Site) {
  var done = @no_path()
  for arm in arms {
    rest = @split(arm.test)
    @block(arm.body)
    _ = done.merge(replace(edit @state, rest), site, edit @history)
  }

  @block(otherwise)
  @merge(replace(edit @state, done), site)
}

fn Checker.conditional(edit self, test: Expr, first: Expr, second: Expr, site: Site) -> Temp {
  result = @fresh(site, :plain)
  rest = @split(test)
  @state.move(result, @evaluate(first))
  done = replace(edit @state, rest)
  @state.move(result, @evaluate(second))
  @merge(done, site)
  result
}

// The value of `and` or `or`, which may stop at any part.
fn Checker.any_of(edit self, parts: [Expr], site: Site) -> Temp {
  result = @fresh(site, :plain)
  var done = @no_path()
  for part in parts {
    @state.move(result, @evaluate(part))
    _ = done.merge(copy @state, site, edit @history)
  }

  @state = done
  result
}

// Each of the ways is a path of its own from here. Returns what any of them may give.
fn Checker.each_way<T>(edit self, ways: [T], site: Site, run: fn(edit Checker, T) -> Temp) -> Temp {
  result = @fresh(site, :plain)
  start = copy @state
  var done = @no_path()
  for way in ways {
    @state = start
    value = run(edit self, way)
    @state.move(result, value)
    _ = done.merge(replace(edit @state, State.new()), site, edit @history)
  }

  @state = done
  result
}

// Sets the path aside for whatever catches this exit.
fn Checker.leave(edit self, exit: Exit, site: Site) {
  if exit is not :raised or @flow.catchers > 0 { @set_aside(exit, copy @state, site) }
  @state.reach = :unreachable
}

fn Checker.set_aside(edit self, exit: Exit, take path: State, site: Site) {
  _ = @flow.exits.get_or_insert(exit, State.unreachable()).merge(path, site, edit @history)
}

fn Checker.take_exit(edit self, exit: Exit) -> State {
  @flow.exits.swap_remove(exit) else State.unreachable()
}
