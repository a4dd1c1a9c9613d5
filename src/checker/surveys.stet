// Finds the kept orders. Each function is run from the orders that have been found so far, and
// they're cut down to what it leaves, until nothing cuts them down any more.
part of checker

data Survey {
  helpers: Set<Scope>,             // the functions that only count as parts of their callers
  function: Site? = none,          // the one that's being run
  is_constructing: Bool = false,   // It's only run to see what its object starts with.
  left: Map<Keep, Order> = Map(),  // what this round has left of each kept order so far
}

fn Checker.find_kept_orders(edit self, plan: Plan) {
  program = @names.program
  var surveyor = Checker {
    names: Names { program },
    survey: Survey { helpers: plan.helpers(program) },
  }

  @lend_findings(edit surveyor)

  // What one class starts with may come from another's list.
  loop {
    surveyor.survey_all(plan)
    firsts = surveyor.keeps.kept.map((_, kept) => kept.first)
    if not surveyor.want(firsts) { break }
  }

  @lend_findings(edit surveyor)
}

// The second call takes it all back.
fn Checker.lend_findings(edit self, edit other: Checker) {
  @lend_to(edit other)
  swap(edit @history, edit other.history)
  swap(edit @keeps, edit other.keeps)
  swap(edit @ordering_reads, edit other.ordering_reads)
  swap(edit @ordering_variables, edit other.ordering_variables)
}

fn Checker.survey_all(edit self, plan: Plan) {
  program = @names.program
  keeps = @keeps.wanted.keys().flat_map(name => @keeps_of(program.classes.keys(), name))
  @keeps.kept.clear()
  for class in Set.of(keeps.map(keep => keep.class)) { @survey_constructor(class, keeps) }
  while @survey_round(plan, keeps) {}
  @keeps.kept.retain((_, kept) => says_anything(kept.first, @history))
}

// Whether a list's history has more to tell than that it comes from elsewhere.
fn says_anything(last: StepId, history: History) -> Bool {
  history.ancestors([last]).any(step => history.step(step).order != Order {})
}

// Returns whether any kept order has been cut down.
fn Checker.survey_round(edit self, plan: Plan, keeps: [Keep]) -> Bool {
  program = @names.program
  @surveying().left = Map.of_pairs(@keeps.kept.map((keep, kept) => (copy keep, kept.order)))
  for class in Set.of(keeps.map(keep => keep.class)) { @survey_constructor(class, keeps) }
  spoilers = Map.of_pairs(@keeps.kept.map((keep, _) => (copy keep, @possible_spoilers(keep, plan))))
  for site in program.functions.keys().sorted_by(site => writing_order(site)) {
    function = program.functions[site]
    if function.kind is not :expression
        and not @surveying().helpers.has(function.scope)
        and @may_spoil(function.scope, spoilers) {
      @survey_function(function)
    }
  }

  var is_cut = false
  for keep, order in copy @surveying().left {
    if order == @keeps.kept[keep].order { continue }
    @keep(keep, order)
    is_cut = true
  }

  is_cut
}

fn Checker.surveying(self) -> edit Survey { @survey else panic("it's a surveyor") }

// The scopes that are worth running for this one.
fn Checker.possible_spoilers(self, keep: Keep, _plan: Plan) -> Set<Scope> {
  program = @names.program
  bases = program.lineage(keep.class)
  Set.of(program.functions.filter_map((_, function) => {
    if function.is_method and bases.has(function.outer_scopes[0]) { function.scope } else { none }
  }))
}

fn Checker.may_spoil(self, scope: Scope, spoilers: Map<Keep, Set<Scope>>) -> Bool {
  spoilers.any((keep, scopes) => scopes.has(scope) and @surveying().left.get(keep) != Order {})
}

// Gives it a step of its own, by which a search that fails can find what spoiled it.
fn Checker.keep(edit self, keep: Keep, order: Order) {
  edit kept = @keeps.kept[keep]

  // A list that starts empty gets its order from the first line that fills it.
  is_empty = @history.step(kept.first).order.is_trivial
  source = if is_empty and kept.leavings.first() is some(leaving) {
    leaving.step
  } else {
    kept.first
  }

  site = copy @history.step(source).site
  kept.order = order
  kept.step = @history.add(Step { site, event: :kept, order, earlier: [kept.first] })
  @keeps.steps[kept.step] = keep
}

// Finds what a new object of the class has in each of its attributes that's among `keeps`.
fn Checker.survey_constructor(edit self, class: Scope, keeps: [Keep]) {
  program = @names.program
  if not is_trackable(class, program) { return }
  names = keeps.filter(keep => keep.class == class).map(keep => keep.name)
  constructor = program.constructor(class)
  method = constructors(class, program).first().map(site => program.functions[site])
  @surveying().is_constructing = true
  site = method?.site else Site { script: class.script, line: 0, id: class.id }
  if method is some(function) {
    @start_alone(function, [class])
  } else {
    @start(class)
    @shape_self(Variable { scope: class, name: "self" }, @arrival(site), [class], true, site)
  }

  own = @state.load(:local(@own_name())) else return
  given = if constructor is :missing { program.fields_of(class) } else { [] }

  // An attribute that isn't there yet can't be searched, so it's as good as empty.
  for name in names {
    is_absent = not program.has_unseen_base(class)
      and not given.has(name)
      and program.lineage(class)
        .all(base => program.binding(Variable { scope: base, name }) is none)
    if is_absent { @keep_field(own, name, @constant_none(site), site) }
  }

  if constructor is :missing {
    @make_defaults(own, class, field => not given.has(field), site)
  }

  @run_to_exits(method?.body else [], site)
  if @state.reach is :unreachable { return }
  for name in names {
    object = @state.load(:local(@own_name())) else panic("it was bound above")
    @note_first(Keep { class, name }, @field_of(object, name, site), site)
  }
}

fn Checker.note_first(edit self, keep: Keep, list: Temp, site: Site) {
  (order, first) = @lasting(list, site)
  if edit @keeps.kept.get(keep) is some(kept) {
    kept.first = first
    @surveying().left[keep] = @surveying().left[keep].common(order)
  } else {
    @keeps.kept[keep] = Kept { order, step: first, first }
    @keep(keep, order)
  }
}

// The list's order and its last step, apart from what rests on a function's own variables.
fn Checker.lasting(edit self, list: Temp, site: Site) -> (Order, StepId) {
  var value = copy @state.value(list)
  own = @own_name()
  sources = @names.program.sources
  passing = value.known.terms_where(term => @table.formula(term).variables.any(variable => {
    variable != own and variable.scope != sources[variable.scope.script].script.scope
  }))

  _ = value.cut(passing, site, edit @history)
  (value.known.likely, value.step)
}

// Goes on where the body has ended, by any return or `raise`.
fn Checker.run_to_exits(edit self, body: [Statement], site: Site) {
  @block(body)
  @merge(@take_exit(:returned), site)
  @merge(@take_exit(:thrown), site)
}

// A method is run for each class that it may be of, since `self` then has that class's methods.
fn Checker.survey_function(edit self, function: Function) {
  @surveying().is_constructing = false
  @surveying().function = function.site
  heirs = if function.is_method { @names.program.heirs(function.outer_scopes[0]) } else { [] }
  keeping = heirs.filter(class => @keeps.kept.any((keep, _) => keep.class == class))
  others = heirs.filter(class => not keeping.has(class))
  var choices: List<List<Scope>> = keeping.map(class => [class])
  if choices.is_empty() or not others.is_empty() { choices.push(others) }
  for classes in choices {
    @start_alone(function, classes)
    @run_to_exits(function.body, function.site)
    @note_left()
  }
}

// Any other code may run from here, and finds the lists as they are now.
fn Checker.note_left(edit self) {
  if @survey?.is_constructing != false or @state.reach is :unreachable { return }
  if @state.load(:local(@own_name())) is some(own) { @note_object_left(own) }
}

fn Checker.note_object_left(edit self, holder: Temp) {
  object = @state.value(holder).object() else return
  if object.is_unfinished { return }
  for keep in @keeps.kept.keys() {
    if object.classes.has(keep.class)
        and @state.part(holder, :at(:attribute(keep.name))) is some(list) {
      @note_list_left(keep, list)
    }
  }
}

fn Checker.note_list_left(edit self, keep: Keep, list: Temp) {
  (order, step) = @lasting(list, copy @history.step(@state.value(list).step).site)
  before = copy @keeps.kept[keep].order
  if before.common(order) == before { return }
  @keeps.kept[keep].leavings.push(Leaving { function: @surveying().function, before, step })
  @surveying().left[keep] = @surveying().left[keep].common(order)
}
