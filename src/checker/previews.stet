// A call that isn't followed, such as a method's, still changes things. Its function is previewed:
// a helper runs it with no orders known, only to learn what it changes and returns.
part of checker

// A preview takes about as long as looking at this many of the graph's edges.
const preview_effort = 300

data Preview {
  functions: List<Site>,  // those that are being previewed
  is_idle: Bool = false,
  budget: Budget = Budget {},
  edits: Set<Edited> = Set(),
  // the lists from outside that it has changed, and the orders that it has left them in
  reordered: Map<List<Ref>, Order?> = Map(),
  put: Set<Ref> = Set(),            // the things that it has put somewhere
  assigned: Set<Variable> = Set(),  // by `global` or `nonlocal`
  imported: Set<Size> = Set(),      // the scripts
  kept: Set<Text> = Set(),          // the attributes whose kept orders are being found
  read: Set<Ref> = Set(),           // the lists of those that it has used
}

// A call that's made at `site` in `context`. `things` are what the parameters get, in order.
data Visit {
  function: Site,
  things: List<Thing?>,
  context: Int,
  site: Site,
  is_indirect: Bool = false,  // It's other code that makes the call, or that goes on with it.
}

// What a preview found.
data Effects {
  is_whole: Bool = false,  // It's false if the function couldn't be previewed.
  results: List<Ref> = [],
  is_container: Bool = false,  // The result is sure to be one of Python's own containers.
  reordered: List<(List<Ref>, Order)> = [],
  own: List<Ref> = [],  // a method's object, if that's reordered too, which is up to the caller
  edits: Set<Edited> = Set(),
  assigned: Set<Variable> = Set(),
  imported: Set<Size> = Set(),
  read: List<Ref> = [],
}

fn Effects.has_changes(self) -> Bool {
  not (@reordered.is_empty() and @own.is_empty() and @edits.is_empty() and @assigned.is_empty())
}

// Previews each method of the name, and returns the things that they may return.
fn Checker.preview_methods(
  edit self,
  owner: Expr,
  title: Str,
  call: Call,
  site: Site,
) -> List<Ref> {
  bound = Call { ..call, arguments: [@behind_super(owner)] + call.arguments }
  var results = List<Ref>()
  for method in @methods_of(owner, title) {
    is_bound = @is_bound(@names.program.functions[method], owner, call)
    results = links.union(results, @preview_call(method, if is_bound { bound } else { call }, site))
  }

  results
}

// Those that `owner.title` may be.
fn Checker.methods_of(self, owner: Expr, title: Str) -> List<Site> {
  if @names.meaning(owner) is :class(class)
      and @names.program.method_of(class, title) is some(own) {
    return [own]
  }

  // One that's called by a class's name, as in `Exception.__init__(self)`, isn't another class's.
  if title == "__init__" and owner.form is not :call(_) { return [] }
  @names.program.methods_named(title)
}

// Whether the first parameter gets the owner. It doesn't in `Applicant.promote(ann)`, and there's
// no room for it in a static method.
fn Checker.is_bound(self, method: Function, owner: Expr, call: Call) -> Bool {
  first = method.parameters.first()?.variable.name
  if @names.meaning(owner) is :class(_) { return first == "cls" }
  first == "self"
    or not method.is_plain
    or call.arguments.size < method.parameters.count(parameter => parameter.is_positional)
}

// The call's arguments have been worked out already.
fn Checker.preview_call(edit self, function: Site, call: Call, site: Site) -> List<Ref> {
  @apply_preview(@visit(function, @things_given(function, call), site))
}

fn Checker.things_given(edit self, function: Site, call: Call) -> List<Thing?> {
  parameters = copy @names.program.functions[function].parameters
  List.filled_by(parameters.size, number => {
    if parameters[number].is_packed { return @packed(function, parameters, call) }
    argument_for(parameters[number], number, call).map(given => @thing_of(given))
  })
}

// What `*args` or `**kwargs` gets, which holds the arguments that no other parameter is sure to.
fn Checker.packed(edit self, function: Site, parameters: [syntax.Parameter], call: Call) -> Thing {
  taken =
    min(parameters.count(parameter => parameter.is_positional), before_star(call.arguments).size)
  named = call.keywords.filter(
    keyword => parameters.all(each_one => keyword.label != each_one.variable.name)
  )
  refs: List<Ref> = [Ref { root: :returned(@context, function) }]
  for extra in call.arguments[taken..] + named.map(keyword => keyword.value) {
    @shared.graph.put(refs, [:element], @refs_of(extra))
  }

  Thing { refs, is_new: false }
}

// Previews the call and takes its effects. Returns the things that it may give.
fn Checker.apply_preview(edit self, visit: Visit) -> List<Ref> {
  effects = @preview(visit)
  @take_effects(effects, visit.site)
  effects.results
}

fn Checker.visit(self, function: Site, take things: List<Thing?>, site: Site) -> Visit {
  Visit { function, things, context: @context, site }
}

// The line at `site` has these effects.
fn Checker.take_effects(edit self, effects: Effects, site: Site) {
  for script in effects.imported { @import_script(script, site, is_sure: false) }
  @note_kept_read(effects.read)
  for variable in effects.assigned { @outdate(variable, site) }
  for (refs, order) in effects.reordered { @change_by_call(refs, order, site) }
  if @shared.graph.is_tangled() {
    @state.invalidate_where(site, edit @history, (_, _) => true)
    @state.change_some(
      @state.ordered_where(_ => true),
      Known {},
      Cause { site, event: :called },
      edit @history,
      _ => true,
    )
  }

  for edited in effects.edits { @apply(edited, site) }
}

// Taking the effects is up to the caller.
fn Checker.preview(edit self, visit: Visit) -> Effects {
  outer = copy (@previewing()?.functions else [])
  if @shared.graph.is_tangled() { return Effects {} }
  @shared.graph.spend(preview_effort)
  if outer.has(visit.function) { return Effects {} }

  if @names.program.functions[visit.function].kind is :direct { return @run_preview(visit, outer) }

  // Making one generator doesn't start the others that it's going to read.
  started = copy @shared.later.started
  var effects = @run_preview(visit, outer)
  if not @shared.later.reading.has(
    paused(@context_of(visit.context, visit.site), visit.function).root
  ) {
    @shared.later.started = started
  }

  effects.results.push(@pause(visit))
  effects
}

// `outer` are the functions that are being previewed already.
fn Checker.run_preview(edit self, visit: Visit, outer: [Site]) -> Effects {
  is_idle = @is_idle()
  (calls, budget) = @budget_for(visit, is_idle) else return Effects {}
  kept = @previewing()?.kept else if @is_survey() { @keeps.wanted } else { Set() }
  start = Preview { functions: outer + [visit.function], is_idle, budget, kept }

  program = @names.program
  function = program.functions[visit.function]
  var previewer = Checker(program, @plan, copy @orderings, :preview(start))
  previewer.calls.beneath = calls
  result = @with_helper(edit previewer, (edit helper) => helper.run_visit(function, visit))

  :preview(found) = take previewer.purpose else panic("it was made with one")
  @charge(previewer.calls.beneath, found.budget)
  @note_put(found.put.keys())
  own = if function.is_method and visit.things.first() is some(some(first)) {
    first.refs
  } else {
    []
  }

  found.effects(previewer.state.value(result), own)
}

// The function has given `result`. `own` is its object, if it's a method.
fn Preview.effects(take self, result: Value, own: List<Ref>) -> Effects {
  Effects {
    is_whole: true,
    is_container: result.kind is :container,
    results: result.refs,
    reordered: @reordered.filter_map((refs, order) => {
      if refs == own { none } else { (refs, order else Order {}) }
    }),
    own: if @reordered.has(own) { own } else { [] },
    edits: @edits,
    assigned: @assigned,
    imported: @imported,
    read: @read.into_list(),
  }
}

// Returns what the function gives.
fn Checker.run_visit(edit self, function: Function, visit: Visit) -> Temp {
  @context = visit.context
  @calls.running.add(function.scope)
  for number, parameter in function.parameters {
    value = @unknown_argument(function, parameter)
    if visit.things.get(number) is some(some(thing)) {
      @state.value(value).refs = thing.refs
      @state.value(value).is_new = thing.is_new
    }

    @bind_variable(parameter.variable, value, visit.site)
  }

  result = @run_body(function, visit.site)
  @note_pause(function.scope)
  result
}

// The caller may go on from here, so it can only rely on what's true of each list now.
fn Checker.note_pause(edit self, scope: Scope) {
  :preview(preview) = edit @purpose else return
  var number = 0
  for _, edit left in preview.reordered {
    if @state.peek(made_up_slot(:left_order(scope, number))) is some(now) {
      left = (left else order.trivial).common(now.known.likely)
    }

    number += 1
  }
}

// Whether no list has an order to lose. In a preview, that goes by the line that it's made for.
fn Checker.is_idle(self) -> Bool {
  if @purpose is :preview(preview) { return preview.is_idle }
  not @has_order_to_lose() and @state.ordered_where(_ => true).is_empty()
}

// For the caller, if this is a preview. Only a sort makes up for an earlier change.
// Where paths meet, one that left the list alone has no say.
fn Checker.note_reordered(edit self, refs: [Ref], order: Order, event: Event) {
  :preview(preview) = edit @purpose else return
  _ = preview.reordered.get_or_insert(copy refs, none)
  number = preview.reordered.position(copy refs) else panic("it was just added")
  function = @names.program.functions[preview.functions[preview.functions.size - 1]]
  slot = made_up_slot(:left_order(function.scope, number))

  is_one_list = refs.all(ref => ref.path.all(link => link.name() is not none))
  earlier = if event is :sorted and is_one_list { none } else { @state.peek(slot)?.known.likely }
  left = if earlier is some(before) { before.common(order) } else { copy order }
  @state.bind(slot, @fresh(function.site, :plain, left))
}

fn argument_for(parameter: syntax.Parameter, number: Int, call: Call) -> Expr? {
  if call.keywords.first_where(keyword => keyword.label == parameter.variable.name) is some(named) {
    return named.value
  }

  if not parameter.is_positional { return none }

  // A starred argument may fill any place from its own on.
  try call.arguments.get(min(number, before_star(call.arguments).size))
}

fn Checker.methods_taking(self, title: Str, count: Size) -> List<Site> {
  program = @names.program
  program.methods_named(title).filter(method => program.functions[method].parameters.size == count)
}
