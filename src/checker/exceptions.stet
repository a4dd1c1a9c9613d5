// try and with. An exception may come between any two changes, so a handler starts from what's true
// all through the block.
part of checker

// Notes the state, if anything is there to see an exception from here.
fn Checker.may_raise(edit self, site: Site) {
  if @catchers > 0 { @set_aside(:raised, copy @state, site) }
}

fn Checker.attempt(edit self, attempt: syntax.Attempt, site: Site) {
  mark = @state.mark()
  outer = @begin_catching(site)
  @block(attempt.body)
  var raised = @exits.get(:raised) else State.unreachable()  // No handler may match, so it stays.
  raised.unwind(mark)
  @block(attempt.otherwise)
  for handler in attempt.handlers {
    done = replace(edit @state, raised)
    @block(handler)
    @merge(replace(edit @state, done), site)
  }

  @close(outer, mark, :finally(attempt.closing), site)
}

fn Checker.manage(
  edit self,
  manager: Expr,
  target: Expr?,
  body: [Statement],
  is_async: Bool,
  site: Site,
) {
  value = @evaluate(manager)
  @state.share(value, is_stored: true)
  mark = @state.mark()
  closing = Closing.manager(value, @refs_of(manager), is_async)
  @run_closing(closing, site)  // The same code runs on the way in.
  if target is some(name) { @assign(name, @taken(site)) }
  outer = @begin_catching(site)
  @block(body)

  // Any manager may swallow an exception, but few do.
  var swallowed = @exits.get(:raised) else State.unreachable()
  is_suppress =
    manager.form is :call(call) and @names.meaning(call.callee) == :library("contextlib.suppress")
  if not is_suppress { swallowed.make_unlikely() }
  swallowed.unwind(mark)
  @merge(swallowed, site)
  @close(outer, mark, closing, site)
}

// Returns the exits that were reached before the block.
fn Checker.begin_catching(edit self, site: Site) -> Map<Exit, State> {
  outer = replace(edit @exits, Map())
  @catchers += 1
  @may_raise(site)
  outer
}

type Closing = finally(read List<Statement>) | manager(Temp, List<Ref>, is_async: Bool)

// Runs the closing code on each way out of the block, and then lets that go on.
fn Checker.close(
  edit self,
  take outer: Map<Exit, State>,
  mark: state.Mark,
  closing: Closing,
  site: Site,
) {
  @catchers -= 1
  inner = replace(edit @exits, outer)
  done = copy @state
  for exit, path in inner {
    if path.reach is :unreachable { continue }
    @state = path
    @state.unwind(mark)
    @run_closing(closing, site)
    @leave(exit, site)
  }

  @state = done
  @run_closing(closing, site)
}

fn Checker.run_closing(edit self, closing: Closing, site: Site) {
  match closing {
    :finally(statements) => {
      // What a loop in it learned on one way out says nothing about another.
      heads = replace(edit @heads, Map())
      @block(statements)
      @heads = heads
    }
    :manager(value, things, is_async) => {
      if is_async { @note_suspended() }
      @unseen(site)
      @run_special(value, ["__enter__", "__exit__", "__aenter__", "__aexit__"], [], site)
      @resume(things, site)
    }
  }
}
