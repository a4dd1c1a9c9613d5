part of checker

// What a loop does at its top: a `while`'s test, or taking a `for`'s next item.
type Turn = test(read Expr) | next(read syntax.Iteration, Stream)

fn Checker.repeat(edit self, arm: Arm, otherwise: [Statement], site: Site) {
  @run_loop(:test(arm.test), arm.body, otherwise, site)
}

fn Checker.iterate(edit self, iteration: syntax.Iteration, site: Site) {
  var stream = @stream(iteration, site)
  if stream.turns is some(turns) {
    @evaluated.given[(@context, iteration.source.site)] = [turns]
    @wrap(turns.root, @state.value(stream.items).refs + stream.others)
  }

  stream.sweep = @sweep_of(iteration, site)
  if stream.sweep is some(sweep) { @begin_sweep(sweep) }
  stream.indexed = @indexed_passes(iteration, stream)
  @state.passes.append(stream.passes().map(pass => Pass { items: pass.items }))
  @run_loop(:next(iteration, stream), iteration.body, iteration.otherwise, site)
}

// Starts a turn of the loop, and returns the state in which the loop ends instead.
fn Checker.begin_turn(edit self, turn: Turn) -> State {
  match turn {
    :test(test) => @split(test)
    :next(syntax.Iteration { target, is_async, .. }, stream) => {
      if is_async { @note_suspended() }
      @read_through(stream.items, target.site)
      @resume(stream.others, target.site)
      if stream.sweep is some(sweep) { @end_turn(sweep) }
      going_on = copy @state
      if stream.sweep is some(sweep) { @finish_sweep(sweep) }
      ended = replace(edit @state, going_on)
      @take_next(target, stream)
      @note_turn(target)
      ended
    }
  }
}

// Runs the body until what's known at its top stops shrinking, and nothing new is put anywhere.
fn Checker.run_loop(edit self, turn: Turn, body: [Statement], otherwise: [Statement], site: Site) {
  if @state.reach is :unreachable { return }
  outer_exits = [@take_exit(:broke), @take_exit(:continued)]
  mark = @state.mark()

  // Going on from the last visit's answer keeps nested loops from taking exponential time.
  if @flow.heads.swap_remove((@context, site)) is some(earlier) and earlier.mark() == mark {
    _ = @state.merge(earlier, site, edit @history, :revisited)
  }

  @flow.loop_depth += 1
  if edit @shared.turns is some(turns) { turns.open.push((@context, site)) }
  var head = copy @state, ended = State.unreachable()
  loop {
    links_before = @shared.graph.size()
    ended = @begin_turn(turn)
    @block(body)
    @merge(@take_exit(:continued), site)
    @state.unwind(mark)
    has_grown = head.add_things_of(@state) or @shared.graph.size() > links_before
    start: State? = if has_grown { copy head } else { none }
    if not head.merge(replace(edit @state, State.new()), site, edit @history) {
      // A turn that's only to trace changes further starts from the same history.
      head = start else break
    }

    @state = head
  }

  @flow.loop_depth -= 1
  if edit @shared.turns is some(turns) { _ = turns.open.pop() }
  if @flow.loop_depth == 0 { @flow.heads.clear() } else { @flow.heads[(@context, site)] = head }
  broke = @take_exit(:broke)
  @flow.exits[:broke] = outer_exits[0]
  @flow.exits[:continued] = outer_exits[1]
  @state = ended
  @block(otherwise)
  @merge(broke, site)
}
