// try and with. An exception may come between any two changes, so a handler starts from what's true
// all through the block.
part of checker

// Notes the state, if anything is there to see an exception from here.
fn Checker.may_raise(edit self, site: Site) {
  if @flow.catchers > 0 { @set_aside(:raised, copy @state, site) }
}

fn Checker.attempt(edit self, attempt: syntax.Attempt, site: Site) {
  mark = @state.mark()
  outer = @begin_catching(site)
  @block(attempt.body)

  // No handler may match, so it stays.
  var raised = @flow.exits.get(:raised) else State.unreachable()
  raised.unwind(mark)
  @block(attempt.otherwise)
  for handler in attempt.handlers {
    done = replace(edit @state, raised)
    @block(handler)
    @merge(replace(edit @state, done), site)
  }

  @close(outer, mark, :finally(attempt.closing), site)
}

fn Checker.manage(
  edit self,
  manager: Expr,
  target: Expr?,
  body: [Statement],
  is_async: Bool,
  site: Site,
) {
  if is_async { @note_suspended() }
  if target is some(name) and @manage_by_generator(manager, name, body, site) {
    if is_async { @note_suspended() }
    return
  }

  value = @evaluate(manager)
  @state.share(value, is_stored: true)
  mark = @state.mark()
  things = @refs_of(manager)
  title = if is_async { "__aenter__" } else { "__enter__" }
  var handling = Handling.by_object
  if target is some(name) and @follow_special(value, title, site) is some(given) {
    handling = :followed
    @assign(name, given)
  } else {
    // The same code runs on the way in.
    @run_closing(:manager(value, things, is_async, handling), site)
    if target is some(name) {
      is_foreign = is_foreign_manager(manager, things)
      if not is_foreign and @state.value(value).shape is none { handling = :by_name }
      refs = if is_foreign {
        things + links.inside(things, [:element])
      } else {
        @entered(things, site)
      }

      @assign(name, @taken_from(refs, site))
    }
  }

  is_suppress =
    manager.form is :call(call) and @names.meaning(call.callee) == :library("contextlib.suppress")
  outer = @guard_block(body, mark, is_suppress, site)
  @close(outer, mark, :manager(value, things, is_async, handling), site)
}

// Runs the block of a `with`, and returns the exits that were reached before it.
fn Checker.guard_block(
  edit self,
  body: [Statement],
  mark: state.Mark,
  is_suppress: Bool,
  site: Site,
) -> Map<Exit, State> {
  outer = @begin_catching(site)
  @block(body)

  // Any manager may swallow an exception, but few do.
  var swallowed = @flow.exits.get(:raised) else State.unreachable()
  if not is_suppress { swallowed.make_unlikely() }
  swallowed.unwind(mark)
  @merge(swallowed, site)
  outer
}

// Returns the exits that were reached before the block.
fn Checker.begin_catching(edit self, site: Site) -> Map<Exit, State> {
  outer = replace(edit @flow.exits, Map())
  @flow.catchers += 1
  @may_raise(site)
  outer
}

type Closing = finally(read List<Statement>) | manager(Temp, List<Ref>, is_async: Bool, Handling)

// How a manager's own methods are found and run. They're only previewed unless they're `followed`.
type Handling = followed | by_object | by_name

// Runs the closing code on each way out of the block, and then lets that go on.
fn Checker.close(
  edit self,
  take outer: Map<Exit, State>,
  mark: state.Mark,
  closing: Closing,
  site: Site,
) {
  @flow.catchers -= 1
  inner = replace(edit @flow.exits, outer)
  done = copy @state
  for exit, path in inner {
    if path.reach is :unreachable { continue }
    @state = path
    @state.unwind(mark)
    @run_closing(closing, site, is_raised: exit is :raised | :thrown)
    @leave(exit, site)
  }

  @state = done
  @run_closing(closing, site)
}

fn Checker.run_closing(edit self, closing: Closing, site: Site, is_raised: Bool = false) {
  match closing {
    :finally(statements) => {
      // What a loop in it learned on one way out says nothing about another.
      heads = replace(edit @flow.heads, Map())
      @block(statements)
      @flow.heads = heads
    }
    :manager(value, things, is_async, handling) => {
      if is_async { @note_suspended() }
      @unseen(site)
      title = if is_async { "__aexit__" } else { "__exit__" }
      if handling is :followed and @follow_special(value, title, site, not is_raised) is not none {
        return
      }

      if handling is :by_name { _ = @preview_specials(things, [title], site) }
      @run_special(value, ["__enter__", "__exit__", "__aenter__", "__aexit__"], [], site)
      @resume(things, site)
    }
  }
}
