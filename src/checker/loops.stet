part of checker

// What a loop does at its top: a `while`'s test, or taking a `for`'s next item.
type Turn = test(read Expr) | next(target: read Expr, item: read Expr)

fn Checker.repeat(edit self, arm: Arm, otherwise: [Statement], site: Site) {
  @run_loop(:test(arm.test), arm.body, otherwise, site)
}

fn Checker.iterate(edit self, iteration: syntax.Iteration, site: Site) {
  target = iteration.target
  (source, item) = @numbered(iteration) else (iteration.source, target)
  items = @view_of(@evaluate(source), site)
  @state.passes.push(Pass { items })
  @run_loop(:next(target, item), iteration.body, iteration.otherwise, site)
}

// The `xs` and the `a` of `for i, a in enumerate(xs)`.
fn Checker.numbered(self, iteration: syntax.Iteration) -> (Expr, Expr)? {
  :call(call) = iteration.source.form else return none
  :tuple([_, item], _) = iteration.target.form else return none
  if @names.meaning(call.callee) != :library("enumerate") { return none }
  arguments = try arrange(call, ["iterable", "start"], 1)
  if arguments.get("start") is some(start) and @writer().formula(start)?.is_pure != true {
    return none
  }

  (arguments["iterable"], item)
}

// The variables of a loop's target, and the piece of `whole` that each one gets.
fn names_in(target: Expr, whole: Formula) -> List<(Variable, Formula)> {
  var names = List<(Variable, Formula)>()
  match target.form {
    :variable(variable) => names.push((variable, whole))
    :tuple(parts, _) | :list(parts, _) => for at, part in parts {
      if part.form is :starred(_) { break }
      names.append(names_in(part, whole.at(at)))
    }
    else => {}
  }

  // A name that has two pieces, as in `for _, _, date in rows`, stands for neither.
  names.filter(((variable, _)) => names.count(((other, _)) => other == variable) == 1)
}

// Starts a turn of the loop, and returns the state in which the loop ends instead.
fn Checker.begin_turn(edit self, turn: Turn) -> State {
  match turn {
    :test(test) => @split(test)
    :next(target, item) => {
      depth = @state.passes.size - 1
      items = copy @state.passes[depth].items
      @read_through(items, target.site)
      ended = copy @state
      @assign(target, @taken(target.site))
      @state.passes[depth] = Pass { items, names: names_in(item, formulas.item) }
      ended
    }
  }
}

// Runs the body until what's known at its top stops shrinking.
fn Checker.run_loop(edit self, turn: Turn, body: [Statement], otherwise: [Statement], site: Site) {
  if @state.reach is :unreachable { return }
  outer_exits = [@take_exit(:broke), @take_exit(:continued)]
  mark = @state.mark()

  // Going on from the last visit's answer keeps nested loops from taking exponential time.
  if @heads.swap_remove(site) is some(earlier) and earlier.mark() == mark { @merge(earlier, site) }
  @loop_depth += 1
  var head = copy @state, ended = State.unreachable()
  loop {
    ended = @begin_turn(turn)
    @block(body)
    @merge(@take_exit(:continued), site)
    @state.unwind(mark)
    if not head.merge(@state, site, edit @history) { break }
    @state = head
  }

  @loop_depth -= 1
  if @loop_depth == 0 { @heads.clear() } else { @heads[site] = head }
  broke = @take_exit(:broke)
  @exits[:broke] = outer_exits[0]
  @exits[:continued] = outer_exits[1]
  @state = ended
  @block(otherwise)
  @merge(broke, site)
}
