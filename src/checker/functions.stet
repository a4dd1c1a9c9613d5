// A call of one of the scripts' own functions is followed into its body, with what's known of its
// arguments.
part of checker

// These bound the time that one call can take. A call beyond them counts as unseen code.
const max_call_depth = 16
const max_calls_beneath = 200

// A function that's running, and the call that it came from, unless it's being run alone.
data Frame { function: Site, scope: Scope, call: Site? }

// The calls that are being followed.
data Calls {
  frames: List<Frame> = [],
  running: Set<Scope> = Set(),  // the scopes that have been followed from their first line
  managers: List<Managed> = [],
  passed: List<(Variable, Formula)> = [],  // the callers' variables that parameters stand for
  beneath: Size = 0,                       // how many have been followed since the outermost began
}

fn Checker.outermost_call(self) -> Site? {
  @calls.frames.first_where(frame => frame.call is not none)?.call
}

fn Checker.has_room_for(edit self, function: Function) -> Bool {
  if @outermost_call() is none { @calls.beneath = 0 }

  // Each scope has one set of variables, so a function can't be followed from inside itself.
  is_running = @calls.frames.any(frame => {
    frame.scope == function.scope
      or @names.program.functions[frame.function].outer_scopes.has(function.scope)
  })

  not is_running
    and @calls.frames.size < max_call_depth
    and @calls.beneath < max_calls_beneath
    and (@context == 0 or not @shared.graph.is_tangled())
}

// Returns none unless the call plainly fits.
fn fit(function: Function, call: Call) -> Arguments? {
  parameters = function.parameters
  if parameters.any(parameter => parameter.is_packed) { return none }
  if call.arguments.size > parameters.count(parameter => parameter.is_positional) { return none }
  arrange(call, parameters.map(parameter => parameter.variable.name[..]), 0)
}

fn Checker.can_follow(edit self, function: Function) -> Bool {
  function.is_plain and @has_room_for(function)
}

// Returns none, having done nothing, if the call can't be followed. A method's `receiver` is its
// first argument, which has been worked out already.
fn Checker.follow(
  edit self,
  function: Function,
  call: Call,
  is_consumed: Bool,
  site: Site,
  receiver: Temp? = none,
) -> Temp? {
  if function.kind is not :generator and not @can_follow(function) { return none }
  arguments = try fit(function, call)
  var values = @values_of(arguments, skipped: if receiver is none { 0 } else { 1 })
  if receiver is some(first) { values[arguments.key_at(0)] = first }
  if function.kind is :generator {
    return @generate(function, call, arguments, values, is_consumed, site)
  }

  outer = copy @calls.passed.size
  @note_passed(function, arguments)
  result = @run_call(function, values, @meanings_of(arguments), site)
  @calls.passed.truncate(outer)
  result
}

// Works out the arguments, apart from the first few.
fn Checker.values_of(edit self, arguments: Arguments, skipped: Size = 0) -> Map<Text, Temp> {
  var values = Map<Text, Temp>()
  for label in arguments.keys()[skipped..] { values[label] = @evaluate(arguments[label]) }
  values
}

fn Checker.meanings_of(self, arguments: Arguments, skipped: Size = 0) -> Map<Text, Meaning> {
  Map.of(arguments.keys()[skipped..], label => (copy label, @names.meaning(arguments[label])))
}

fn Checker.run_call(
  edit self,
  function: Function,
  values: Map<Text, Temp>,
  meanings: Map<Text, Meaning>,
  site: Site,
) -> Temp {
  @note_followed(function.site)
  shield = @shield([function.site], is_followed: true)
  @enter(function, values, meanings, site)
  result = @run_and_leave(function, site)
  @unshield(shield)
  result
}

// Gives the parameters their values.
fn Checker.enter(
  edit self,
  function: Function,
  values: Map<Text, Temp>,
  meanings: Map<Text, Meaning>,
  site: Site,
) {
  @calls.beneath += 1
  @state.leave(function.scope, @shared.table)
  @calls.running.add(function.scope)
  for parameter in function.parameters {
    name = parameter.variable.name
    if meanings.get(name) is some(meaning) {
      @names.arguments[parameter.variable] = meaning
    } else if parameter.fallback is some(fallback) {
      @names.arguments[parameter.variable] = @names.meaning(fallback)
    }

    value = values.get(name) else @unknown_argument(function, parameter)
    @bind_parameter(parameter.variable, value, site)
  }
}

fn Checker.bind_parameter(edit self, variable: Variable, value: Temp, site: Site) {
  @bind_variable(variable, value, site)
  if variable.name == "self"
      and @names.program.binding(variable) == :parameter
      and @state.value(value).object()?.name is some(name) {
    @names.objects[variable] = name
  }
}

fn Checker.run_and_leave(edit self, function: Function, site: Site) -> Temp {
  result = @run_body(function, site)
  @names.arguments.retain((variable, _) => variable.scope != function.scope)
  @names.objects.retain((variable, _) => variable.scope != function.scope)
  @calls.running.swap_remove(function.scope)
  if edit @flow.exits.get(:raised) is some(raised) { raised.leave(function.scope, @shared.table) }
  @state.leave(function.scope, @shared.table)
  result
}

fn Checker.run_body(edit self, function: Function, call: Site) -> Temp {
  result = @constant(Constant { text: "None", kind: :nothing }, call)
  mark = @state.mark()
  @state.bind(made_up_slot(:result(function.scope)), result)
  outer_context = copy @context
  @context = @context_of(outer_context, call)
  outer_returns = @take_exit(:returned)
  @calls.frames.push(Frame { function: function.site, scope: function.scope, call })
  for parameter in function.parameters {
    @note_captured(parameter.variable, copy @state.peek(:local(parameter.variable))?.refs else [])
  }

  @block(function.body)
  @merge(@take_exit(:returned), function.site)
  @state.unwind(mark)

  _ = @calls.frames.pop()
  @flow.exits[:returned] = outer_returns
  @context = outer_context
  @state.load(made_up_slot(:result(function.scope))) else panic("it was bound before the body")
}

fn Checker.context_of(edit self, outer: Int, call: Site) -> Int {
  @shared.contexts.get_or_insert((outer, call), @shared.contexts.size + 1)
}

fn Checker.give_back(edit self, value: read Expr?, site: Site) {
  if value is some(expr) {
    frame = copy @calls.frames.last() else panic("Python refuses a return outside a function")
    @state.bind(made_up_slot(:result(frame.scope)), @evaluate(expr))
  }

  @leave(:returned, site)
}

// A call that isn't followed still sets the fields that its function assigns.
fn Checker.skip(edit self, function: Site, site: Site) {
  for field in copy @names.program.functions[function].fields_written {
    @invalidate(@shared.table.using_field(field), site)
    @outdate_fields(field, site, object => not object.is_foreign)
  }

  @may_raise(site)
}
