// Finds the kept orders. Each function is run from the orders that have been found so far, and
// they're cut down to what it leaves, until nothing cuts them down any more.
part of checker

data Survey {
  function: Site? = none,          // the one that's being run
  is_constructing: Bool = false,   // It's only run to see what its object starts with.
  is_hoping: Bool = false,         // No round has begun.
  left: Map<Keep, Order> = Map(),  // what this round has left of each kept order so far
  aliases: Map<Alias, Set<Keep>> = Map(),
  made: Map<Root, Variable> = Map(),  // the objects that this run has made, and what holds each
  watches: Map<Ref, Set<Keep>> = Map(),
  rekeyed: Map<Keep, Set<Overlap>> = Map(),  // those whose keys this run may have changed
  put_off: List<Ref>? = none,  // the lists that a call has read, until its shield is taken away
}

// The variables that hold this run's objects.
fn Survey.objects(self) -> List<Variable> { [made_up.own_object] + @made.values() }

fn Checker.find_kept_orders(edit self) {
  judging = replace(edit @purpose, :survey(Survey {}))
  @keeps.helpers = @plan.helpers(@names.program)

  // What one class starts with may come from another's list.
  loop {
    @survey_all()
    if not @want(@keeps.kept.map((_, kept) => kept.first)) { break }
  }

  @keeps.kept.retain((_, kept) => says_anything(kept.first, @history))
  @purpose = judging
}

fn Checker.survey_all(edit self) {
  program = @names.program
  var keeps = List<Keep>()
  for name in @keeps.wanted {
    for class, _ in program.classes {
      keeps.extend([false, true].filter_map(is_called => @keep_read(class, name, is_called)))
    }
  }

  @keeps.kept.clear()
  for keep in keeps.filter(keep => keep.access is :field) {
    @survey().aliases.get_or_insert(own_alias(keep), Set()).add(keep)
  }

  // Each may start from the others. The rounds will cut down whatever this hopes for.
  @survey().is_hoping = true
  for _ in keeps {
    before = @kept_orders()
    @survey_starts(keeps)
    if @kept_orders() == before { break }
  }

  @survey().is_hoping = false
  while @survey_round(keeps) {}
}

fn Checker.kept_orders(self) -> Map<Keep, Order> {
  Map.of_pairs(@keeps.kept.map((keep, kept) => (copy keep, kept.order)))
}

fn Checker.survey_starts(edit self, keeps: [Keep]) {
  fields = keeps.filter(keep => keep.access is :field)
  for class in Set.of(fields.map(keep => keep.class)) { @survey_constructor(class, fields) }
  for keep in keeps { @survey_result(keep) }
}

// Whether a list's history has more to tell than that it comes from elsewhere.
fn says_anything(last: StepId, history: History) -> Bool {
  history.ancestors([last]).any(step => history.step(step).order != Order {})
}

// Returns whether any kept order has been cut down, or any list has been found under a new name.
fn Checker.survey_round(edit self, keeps: [Keep]) -> Bool {
  program = @names.program
  aliases = copy @survey().aliases
  @survey().left = @kept_orders()
  @survey_starts(keeps)
  spoilers = Map.of_pairs(@kept_fields().map(keep => (copy keep, @possible_spoilers(keep))))
  for site in program.functions.keys().sorted_by(site => writing_order(site)) {
    function = program.functions[site]
    if function.kind is not :expression
        and not @keeps.helpers.has(function.scope)
        and @may_spoil(function.scope, spoilers) {
      @survey_function(function)
    }
  }

  for source in program.sources {
    if @may_spoil(source.script.scope, spoilers) { @survey_script(source.script) }
  }

  var is_cut = @survey().aliases != aliases
  for keep, order in copy @survey().left {
    if order == @keeps.kept[keep].order { continue }
    @set_kept_order(keep, order)
    is_cut = true
  }

  is_cut
}

// The scopes that may get at the list, or at what its keys read.
fn Checker.possible_spoilers(edit self, keep: Keep) -> Set<Scope> {
  order = copy @keeps.kept[keep].order
  if order == Order {} { return Set() }
  @start(keep.class)
  var words = Set<Text>(), variables = Set<Variable>()
  for alias, keeps in @survey().aliases {
    if not keeps.has(keep) { continue }
    if alias.variable is some(variable) { variables.add(variable) }
    words.extend(alias.path.filter_map(link => link.name()))
  }

  for term in order.terms_where(_ => true) {
    (fields, named) = @shared.table.names_read(term)
    words.extend(fields)
    variables.extend(named.map(variable => @names.home(variable)))
    if not @shared.table.formula(term).is_pure {
      for read in @hidden_reads([any_list_ref(keep)], term) {
        words.extend(read.path.filter_map(link => link.name()))
        if read.variable() is some(variable) { variables.add(@names.home(variable)) }
      }
    }

    if @shared.table.compares_item(term) {
      words.extend(
        @compared.reads.keys().flat_map(read => read.path.filter_map(link => link.name()))
      )
      variables.add_all(@compared.variables)
    }
  }

  program = @names.program
  bases = program.lineage(keep.class)
  methods = program.functions.filter_map((_, function) => {
    if function.is_method and bases.has(function.outer_scopes[0]) { function.scope } else { none }
  })

  @plan.reaching(words, variables).union(Set.of(methods))
}

fn Checker.may_spoil(self, scope: Scope, spoilers: Map<Keep, Set<Scope>>) -> Bool {
  spoilers.any((keep, scopes) => scopes.has(scope) and @survey().left.get(keep) != Order {})
}

// Gives it a step of its own, by which a search that fails can find what spoiled it.
fn Checker.set_kept_order(edit self, keep: Keep, order: Order) {
  edit kept = @keeps.kept[keep]

  // A list that starts empty gets its order from the first line that fills it.
  is_empty = @history.step(kept.first).order.is_trivial
  source = if is_empty and kept.leavings.first() is some(leaving) {
    leaving.step
  } else {
    kept.first
  }

  site = copy @history.step(source).site
  kept.order = order
  kept.step = @history.add(Step { site, event: :kept, order, earlier: [kept.first] })
  @keeps.steps[kept.step] = keep
}

// Finds what a new object of the class has in each of its attributes that's among `keeps`.
fn Checker.survey_constructor(edit self, class: Scope, keeps: [Keep]) {
  program = @names.program
  if not is_trackable(class, program) { return }
  names = keeps.filter(keep => keep.class == class).map(keep => keep.name)
  constructor = program.constructor(class)
  method = constructors(class, program).first().map(site => program.functions[site])
  @survey().is_constructing = true
  site = method?.site else Site { script: class.script, line: 0, id: class.id }
  if method is some(function) {
    @start_alone(function, [class])
  } else {
    @start(class)
    @shape_self(Variable { scope: class, name: "self" }, @arrival(site), [class], true, site)
  }

  own = @state.load(made_up_slot(:own_object)) else return
  given = if constructor is :missing { program.fields_of(class) } else { [] }

  // An attribute that isn't there yet can't be searched, so it's as good as empty.
  for name in names {
    is_absent = not program.has_unseen_base(class)
      and not given.has(name)
      and program.lineage(class)
        .all(base => program.binding(Variable { scope: base, name }) is none)
    if is_absent { @put_field(own, name, @constant_none(site), site) }
  }

  if constructor is :missing {
    @make_defaults(own, class, field => not given.has(field), site)
  }

  @run_to_exits(method?.body else [], site)
  if @state.reach is :unreachable { return }
  for name in names {
    object = @state.load(made_up_slot(:own_object)) else panic("it was bound above")
    if @is_field(object, name) {
      @note_first(Keep { class, name }, @field_of(object, name, site), site)
    }
  }
}

fn Checker.note_first(edit self, keep: Keep, list: Temp, site: Site) {
  (order, first) = @lasting(list, site)
  if not @survey().is_hoping and edit @keeps.kept.get(keep) is some(kept) {
    kept.first = first
    @survey().left[keep] = @survey().left[keep].common(order)
  } else {
    @keeps.kept[keep] = Kept { order, step: first, first }
    @set_kept_order(keep, order)
  }
}

// The list's order and its last step, apart from what rests on a function's own variables.
fn Checker.lasting(edit self, list: Temp, site: Site) -> (Order, StepId) {
  var value = copy @state.value(list)
  sources = @names.program.sources
  passing = value.known.terms_where(term => @shared.table.formula(term).variables.any(variable => {
    variable != made_up.own_object and variable.scope != sources[variable.scope.script].script.scope
  }))

  _ = value.cut(passing, site, edit @history)
  (value.known.likely, value.step)
}

// A method is run for each class that it may be of, since `self` then has that class's methods.
fn Checker.survey_function(edit self, function: Function) {
  @survey().is_constructing = false
  @survey().function = function.site
  heirs = if function.is_method { @names.program.heirs(function.outer_scopes[0]) } else { [] }
  keeping = heirs.filter(class => @kept_fields().any(keep => keep.class == class))
  others = heirs.filter(class => not keeping.has(class))
  var choices: List<List<Scope>> = keeping.map(class => [class])
  if choices.is_empty() or not others.is_empty() { choices.push(others) }
  for classes in choices {
    @start_alone(function, classes)
    @run_to_exits(function.body, function.site)
    @note_left()
  }
}

fn Checker.survey_script(edit self, script: syntax.Script) {
  @survey().is_constructing = false
  @survey().function = none
  @start_script(script)
  @run_to_exits(script.body, Site { script: script.scope.script, line: 1, id: script.scope.id })
  @note_left()
}

// Whether what this run does to the kept orders counts.
fn Checker.affects_kept_orders(self) -> Bool {
  @purpose is :survey(survey) and not survey.is_constructing and @state.reach is not :unreachable
}

// Any other code may run from here, and finds the lists as they are now.
fn Checker.note_left(edit self) {
  if not @affects_kept_orders() { return }
  for name in @survey().objects() {
    if @state.load(:local(name)) is some(object) { @note_object_left(object) }
  }

  for list in @survey().watches.keys() { @note_watch_left(list) }

  // A change to an item is taken to be to the list that the code has at hand, if it has one, and
  // to those that are seen to share its items.
  for keep in @kept_fields() {
    is_at_hand = (@own is some((_, classes)) and classes.has(keep.class))
      or @survey().watches.any((_, keeps) => keeps.has(keep))
    lists = @state.load(made_up_slot(:any_list(keep))) else continue
    if not is_at_hand or @has_missed_sharer(keep) { @note_list_left(keep, lists) }
  }
}

fn Checker.note_object_left(edit self, holder: Temp) {
  object = @state.value(holder).object() else return
  if not @affects_kept_orders() { return }
  for keep in @kept_fields() {
    if not object.classes.has(keep.class) { continue }
    list = @state.part(holder, :at(:attribute(keep.name))) else continue
    @note_aliases(keep, copy @state.value(list).refs)
    if not object.is_unfinished { @note_list_left(keep, @as_own(list, object.name)) }
  }
}

// The list of an object that has this name, as the object's own methods would see it alone.
fn Checker.as_own(edit self, list: Temp, name: Variable?) -> Temp {
  var value = @state.value(list).one()
  value.known.likely = @shared.table.renamed(
    value.known.likely,
    name else return list,
    made_up.own_object,
    Names { program: @names.program },
  )

  @state.hold(value)
}

fn Checker.note_list_left(edit self, keep: Keep, list: Temp) {
  (order, step) = @lasting(list, copy @history.step(@state.value(list).step).site)
  before = copy @keeps.kept[keep].order
  if before.common(order) == before { return }
  @keeps.kept[keep].leavings.push(Leaving { function: @survey().function, before, step })
  @survey().left[keep] = @survey().left[keep].common(order)
}
