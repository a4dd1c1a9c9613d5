// What `with … as` gives a name to. The scripts' own managers are followed, so that a change
// through that name counts as it would without the block, and so does a sort on the way out.
part of checker

// A `with` whose manager is a generator that's running. Its block is run at the `yield`.
data Managed {
  function: Site,
  context: Int,  // the one that the `with` is in
  frames: Size,  // how many there are around it
  target: Expr,
  body: List<Statement>,
  is_sure: Bool,  // Otherwise the method may be that of a class which isn't in the scripts.
  site: Site,
  jumps: Map<Exit, Map<Site, State>> = Map(),  // the block's returns and so on, by their `yield`
  jump: Exit? = none,                          // the one that the generator is going on from
}

// Runs a method such as `__enter__`, and returns what that gives. Returns none, having done
// nothing, if it can't be followed.
fn Checker.follow_special(
  edit self,
  manager: Temp,
  title: Str,
  site: Site,
  is_normal_exit: Bool = false,
) -> Temp? {
  [:method(method)] = @members_of(manager, title) else return none
  function = copy @names.program.functions[method]
  first = try function.own_object()
  if function.role is not :bound or function.kind is :generator or not @has_room_for(function) {
    return none
  }

  var values = Map.of_pairs([(copy first.name, manager)]), meanings = Map<Text, Meaning>()
  for parameter in function.parameters[1..] {
    if is_normal_exit and parameter.is_positional {
      meanings[parameter.variable.name] = @names.meaning(nothing_at(site))
    }
  }

  // What a loop in it learned on one way out says nothing about another.
  heads = replace(edit @flow.heads, Map())
  result = @run_call(function, values, meanings, site)
  @flow.heads = heads
  @unseen(site)
  result
}

// Whether it's a parameter by which a running `__exit__` is told that there was no exception.
fn Checker.is_no_error(self, expr: Expr) -> Bool {
  :variable(variable) = expr.form else return false
  @names.meaning(expr) is :constant(Constant { kind: :nothing, .. })
    and @names.program.function_with(variable.scope)?.title is some("__exit__" | "__aexit__")
}

// What a manager that may be any of these things gives, if it isn't followed. That's often itself.
fn Checker.entered(edit self, manager: [Ref], site: Site) -> List<Ref> {
  links.union(
    manager + links.inside(manager, [:element]),
    @preview_specials(manager, ["__enter__", "__aenter__"], site),
  )
}

// Returns what the methods may give.
fn Checker.preview_specials(edit self, manager: [Ref], titles: [Str], site: Site) -> List<Ref> {
  methods = titles.flat_map(title => @methods_for(manager, title))
  shield = @shield(methods, is_followed: false)
  results = methods.flat_map(method => {
    @apply_preview(@visit(method, @things_for(method, manager, []), site))
  })

  @unshield(shield)
  results
}

// A file or a lock that a call of unseen code has just made has none of the scripts' methods.
fn is_foreign_manager(manager: Expr, things: [Ref]) -> Bool {
  manager.form is :call(_)
    and things.all(ref => ref.root is :returned(_, _) and ref.path.is_empty())
}

// Returns false, having done nothing, unless the manager is a call of a `@contextmanager` that can
// be followed.
fn Checker.manage_by_generator(
  edit self,
  manager: Expr,
  target: Expr,
  body: [Statement],
  site: Site,
) -> Bool {
  :call(call) = manager.form else return false
  program = @names.program
  function = program.functions[@manager_named(call.callee) else return false]
  if not function.is_manager or not @has_room_for(function) { return false }
  var bound = copy call
  if function.is_method and call.callee.form is :attribute(owner, _) {
    bound.arguments.insert(0, owner)
  }

  arguments = fit(function, bound) else return false

  values = @values_of(arguments)
  receiver = if bound == call { none } else { copy @state.value(values[arguments.key_at(0)]) }
  is_sure = not (receiver is some(object) and (object.shape is none or object.is_unsure))
  if receiver is some(object) and object.shape is none {
    @open_methods(object.refs, function.title)
  }

  @note_followed(function.site)
  @unseen(site)
  @calls.managers.push(Managed {
    function: function.site,
    context: @context,
    frames: @calls.frames.size,
    target: copy target,
    body: copy body,
    is_sure,
    site,
  })

  // It goes on after its `yield` however the block is left, unless that's by an exception.
  meanings = @meanings_of(arguments)
  start = copy @state
  @run_manager(function, values, meanings, site)
  done = copy @state
  for jump in @calls.managers[@calls.managers.size - 1].jumps.keys() {
    @calls.managers[@calls.managers.size - 1].jump = jump
    @state = start
    @run_manager(function, values, meanings, site)
    @leave(jump, site)
  }

  _ = @calls.managers.pop()
  @state = done
  true
}

fn Checker.manager_named(edit self, callee: Expr) -> Site? {
  if @names.meaning(callee) is :decorated(function) { return function }
  :attribute(owner, title) = callee.form else return none
  if @names.meaning(owner) is not :unknown or @behind_super(owner) != owner { return none }
  methods = @names.program.methods_named(title)
  if not methods.any(method => @names.program.functions[method].is_manager) { return none }
  if @find(owner) is some(object) and @state.value(object).object() is not none {
    return if @members_of(object, title) is [:method(method)] { method } else { none }
  }

  if methods is [method] { method } else { none }
}

fn Checker.run_manager(
  edit self,
  function: Function,
  values: Map<Text, Temp>,
  meanings: Map<Text, Meaning>,
  site: Site,
) {
  heads = replace(edit @flow.heads, Map())
  @enter(function, values, meanings, site)
  _ = @run_and_leave(function, site)
  @flow.heads = heads
  @unseen(site)
}

// For a `yield` of this value. Returns false, having done nothing, unless it opens a block.
fn Checker.open_block(edit self, given: Temp, site: Site) -> Bool {
  is_opening = @calls.managers.last() is some(last)
    and @calls.frames.size == last.frames + 1
    and @calls.frames[last.frames].function == last.function
  if not is_opening { return false }
  var managed = @calls.managers.pop() else panic("there's a last one")

  // The block may call the same function, which has just one set of variables.
  frame = @calls.frames.pop() else panic("the generator is running")
  locals = @state.hold_locals(frame.scope)
  if managed.jump is some(jump) {
    @state = managed.jumps[jump].get(site) else @no_path()
  } else {
    (context, names) = (replace(edit @context, managed.context), copy @names)
    exits = @run_block(managed, given)
    @context = context
    for variable, meaning in names.arguments { @names.arguments[variable] = meaning }
    for variable, name in names.objects { @names.objects[variable] = name }
    @calls.running.add(frame.scope)
    @state.bind_all(locals)
    for exit, path in take exits {
      var left = path
      left.bind_all(locals)
      if exit is :raised | :thrown {
        @set_aside(exit, left, site)
      } else {
        edit earlier =
          managed.jumps.get_or_insert(exit, Map()).get_or_insert(site, State.unreachable())
        _ = earlier.merge(left, site, edit @history)
      }
    }
  }

  @calls.frames.push(frame)
  @calls.managers.push(managed)
  true
}

// Returns the ways out that were reached, other than its end.
fn Checker.run_block(edit self, managed: Managed, given: Temp) -> Map<Exit, State> {
  mark = @state.mark()
  @unseen(managed.site)
  if not managed.is_sure { @state.tag(given, :stored(@context, managed.site, :member)) }
  @assign(
    managed.target,
    if managed.is_sure { given } else { @state.hold(copy @state.value(given)) },
  )
  outer = @guard_block(managed.body, mark, is_suppress: false, managed.site)
  @flow.catchers -= 1
  @state.unwind(mark)
  var exits = replace(edit @flow.exits, outer)
  exits.retain((_, path) => path.reach is not :unreachable)
  for _, edit path in exits { path.unwind(mark) }
  exits
}
