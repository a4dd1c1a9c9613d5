// A generator that yields some of a list's items is a filter. Its body is tried out on a copy of
// the state, with each `yield` as an append, to learn the order of what it would give if it were
// read now.
part of checker

// A call of a generator function, whose arguments are kept in slots until it's read.
data Pending {
  function: Site,
  context: Int,
  site: Site,
  arguments: Arguments,
  meanings: Map<Text, Meaning>,
}

// What has been found of the generator that's being tried out.
data Trial {
  loaded: Set<Slot> = Set(),
  parts: Set<Origin> = Set(),    // of those that it has read from tuples and the like
  sources: Set<Origin> = Set(),  // of the lists that it yields from
  is_filter: Bool = true,
}

// The arguments have been worked out already, and these are their values.
fn Checker.generate(
  edit self,
  function: Function,
  call: Call,
  arguments: Arguments,
  values: Map<Text, Temp>,
  is_consumed: Bool,
  site: Site,
) -> Temp {
  // The generators that it's given only run when it's read.
  inner = @paused_among(@all_refs(call))
  held_back = inner.filter(root => @shared.later.reading.add(root))
  effects = @preview(@visit(function.site, @things_given(function.site, call), site))
  for root in held_back { @shared.later.reading.swap_remove(root) }

  for label, argument in arguments { @lend_argument(argument, values[label], effects, site) }
  @skip(function.site, site)
  @take_effects(effects, site)

  if @flow.loop_depth > 0 { @state.make_way(@context, site) }
  result = @arrival(site)
  @may_give(result, effects.results)
  pending = @pending(function, arguments, site)
  is_quiet = is_consumed and effects.is_whole and not effects.has_changes() and inner.is_empty()
  if @try_out(pending, values, result, is_quiet) and is_quiet {
    @state.value(result).kind = :container
  } else {
    @unseen(site)
  }

  if not is_consumed { @delay_call(pending, values) }
  result
}

// A generator's argument is only handed over if the generator may change it.
fn Checker.lend_argument(edit self, name: Expr, value: Temp, effects: Effects, site: Site) {
  refs = copy @state.value(value).refs
  @note_put(refs)
  changed = effects.reordered.flat_map(((lists, _)) => lists) + effects.own
  if not effects.is_whole or changed.any(ref => refs.has(ref)) {
    return @hand_over(name, value, site)
  }

  parts = changed.filter(ref => refs.any(own => own.root == ref.root))
  @outdate_places(Edited { thing: Thing { refs: parts, is_new: false }, how: :replaced }, site)
}

// For a method's call. Returns none, having done nothing, unless it's known to be of a generator.
fn Checker.generate_by_method(
  edit self,
  owner: Expr,
  receiver: Temp,
  title: Str,
  call: Call,
  is_consumed: Bool,
  site: Site,
) -> Temp? {
  program = @names.program
  [method] = program.methods_named(title) else return none
  function = program.functions[method]
  if function.kind is not :generator or function.is_decorated { return none }
  if @class_of(owner) != function.outer_scopes[0] { return none }

  bound = Call { ..call, arguments: [owner] + call.arguments }
  arguments = try fit(function, bound)
  var values = Map<Text, Temp>()
  for label, argument in arguments {
    values[label] = if values.is_empty() { receiver } else { @evaluate(argument) }
  }

  @generate(function, bound, arguments, values, is_consumed, site)
}

fn Checker.pending(self, function: Function, arguments: Arguments, site: Site) -> Pending {
  Pending {
    function: function.site,
    context: @context,
    site,
    arguments,
    meanings: @meanings_of(arguments),
  }
}

fn Checker.delay_call(edit self, pending: Pending, values: Map<Text, Temp>) {
  if @is_preview() { return }
  for label, value in values {
    @state.bind(made_up_slot(:delayed_argument(pending.context, pending.site, label)), value)
  }

  @shared.later.pending[Origin.made(pending.context, pending.site)] = pending
  @shared.later.started.swap_remove(@root_of(pending))
}

fn Checker.root_of(edit self, pending: Pending) -> Root {
  paused(@context_of(pending.context, pending.site), pending.function).root
}

// A name that has this value is being used. A generator that hasn't started goes by its list as
// that stands now, so one that has lost its order, or had none, may have one again.
fn Checker.refresh(edit self, value: Temp) {
  if @shared.later.pending.is_empty() or @state.value(value).has_order() { return }
  [origin] = @state.value(value).origins.keys() else return
  pending = copy @shared.later.pending.get(origin) else return
  if @shared.later.started.has(@root_of(pending)) { return }

  var values = Map<Text, Temp>()
  for label, _ in pending.arguments {
    values[label] =
      @state.load(made_up_slot(:delayed_argument(pending.context, pending.site, label))) else return
  }

  // An argument may be a generator too. This one is marked, in case that leads back to it.
  root = @root_of(pending)
  @shared.later.started.add(root)
  for _, argument in values { @refresh(argument) }
  _ = @try_out(pending, values, value, is_quiet: false)
  @shared.later.started.swap_remove(root)
}

// Gives `result` the order of what's yielded, and returns whether the body could be followed. One
// that `is_quiet` changes nothing and is read at once, so it only puts in doubt what its lines do.
fn Checker.try_out(
  edit self,
  pending: Pending,
  values: Map<Text, Temp>,
  result: Temp,
  is_quiet: Bool,
) -> Bool {
  function = copy @names.program.functions[pending.function]
  if @is_preview() or not @has_room_for(function) { return false }

  before = copy @state
  (exits, catchers, heads) = (
    replace(edit @flow.exits, Map()),
    replace(edit @flow.catchers, 0),
    replace(edit @flow.heads, Map()),
  )
  (context, started) = (replace(edit @context, pending.context), copy @shared.later.started)
  outer = replace(edit @trial, Trial {})

  list = @display([], :mixed, function.site)
  linked = @fields_of(function, pending, values)
  @enter(function, values, pending.meanings, pending.site)
  @state.bind(made_up_slot(:yielded(function.scope)), list)
  for (slot, value) in linked { @state.bind(slot, value) }
  _ = @run_and_leave(function, pending.site)

  trial = replace(edit @trial, outer) else panic("it was set above")
  @flow.exits = exits
  @flow.catchers = catchers
  @flow.heads = heads
  @context = context
  @shared.later.started = started
  var after = replace(edit @state, before)
  if after.reach is :unreachable { return false }
  @take_order(result, after.value(list), trial, values.values())
  if is_quiet {
    after.make_unlikely()
    after.move(result, list)
    @merge(after, pending.site)
  }

  true
}

// The lists such as `self.rows` that the generator reads, which its caller knows by other names.
fn Checker.fields_of(
  edit self,
  function: Function,
  pending: Pending,
  values: Map<Text, Temp>,
) -> List<(Slot, Temp)> {
  var linked = List<(Slot, Temp)>()
  for label, expr in pending.arguments {
    if not @still_gives(expr, values[label]) { continue }
    parameter = Expr { ..expr, form: :variable(Variable { scope: function.scope, name: label }) }
    for field in function.fields_read {
      theirs = @slot_of(Expr { ..expr, form: :attribute(copy expr, field) }) else continue
      value = @state.load(theirs) else continue
      @note_loaded(theirs)
      own = @slot_of(Expr { ..expr, form: :attribute(copy parameter, field) }) else continue
      linked.push((own, value))
    }
  }

  linked
}

// Whether it's a name that has this value.
fn Checker.still_gives(edit self, name: Expr, value: Temp) -> Bool {
  @find(name) is some(now) and @state.value(now).origins == @state.value(value).origins
}

fn Checker.note_loaded(edit self, slot: Slot) {
  if edit @trial is some(trial) { trial.loaded.add(slot) }
}

fn Checker.note_part_loaded(edit self, part: Temp) {
  value = @state.value(part)
  if edit @trial is some(trial) { trial.parts.add_all(value.origins.union(value.iterated)) }
}

// The generator only has the order that was found until one of the lists that it reads is changed.
fn Checker.take_order(edit self, result: Temp, found: Value, trial: Trial, arguments: [Temp]) {
  var read = arguments.map(argument => @state.value(argument)), iterated = copy trial.parts
  if edit @trial is some(outer) { outer.parts.add_all(trial.parts) }
  for slot in trial.loaded {
    value = copy @state.peek(slot) else continue
    @note_loaded(slot)
    if value.has_order() { iterated.add(:named(@term_of(slot))) }
    read.push(value)
  }

  var is_filter = trial.is_filter and trial.parts.has_any(trial.sources)
  for value in read {
    is_source = value.origins.union(value.iterated).has_any(trial.sources)
    is_filter = is_filter or (is_source and trial.is_filter)
    if is_source or value.has_order() { iterated.add_all(value.origins.union(value.iterated)) }
  }

  // Any other generator is just a source of items in no known order.
  if not is_filter and not found.has_order() { return }
  edit value = @state.value(result)
  value.known = found.known
  value.step = found.step
  value.iterated = iterated
}

fn Checker.term_of(edit self, slot: Slot) -> Term {
  match slot {
    :local(variable) => @shared.table.term(formulas.of_variable(variable))
    :place(term) | :element(term) => term
  }
}

// `yield value`, or with `is_all`, `yield from value`.
fn Checker.yield(edit self, value: Expr, is_all: Bool, site: Site) -> Temp {
  frame = copy @calls.frames.last() else panic("Python refuses a yield outside a function")
  given = if is_all { @consume(value) } else { @evaluate(value) }
  if not is_all and @open_block(given, site) { return @arrival(site) }
  if not is_all { @state.share(given, is_stored: true) }
  path: List<Link> = if is_all { [:member] } else { [] }
  @put_refs([paused(@context, frame.function)], [:element], @inside(value, path))

  if @state.load(made_up_slot(:yielded(frame.scope))) is some(list) {
    name = Expr { site, form: :variable(MadeUp.yielded(frame.scope).variable()) }
    @note_yielded(name, list, value, given, is_all)
    @set_aside(:returned, copy @state, site)  // It may never be read any further.
  } else {
    @note_pause(frame.scope)
    @note_left()
    @note_suspended()
    @unseen(site)
  }

  @arrival(site)
}

fn Checker.note_yielded(edit self, name: Expr, list: Temp, value: Expr, given: Temp, is_all: Bool) {
  var source: Temp? = none
  if is_all {
    if @state.value(list).is_empty { source = given }
    @extend(name, list, value, given, true, name.site)
  } else {
    @note_appended(name, list, value, name.site)
    if @state.value(list).fill is some(fill) and fill.projection is none {
      source = @state.passes[fill.depth].items
    }
  }

  edit trial = @trial else panic("only a trial binds what's yielded")
  if source is some(items) {
    trial.sources.add_all(@state.value(items).origins.union(@state.value(items).iterated))
  } else {
    trial.is_filter = false
  }
}
