// A key such as `by_rank` or `self.key` doesn't show what it reads. That's found from the functions
// which it may be, and from what those have been given to keep.
part of checker

data Closures {
  // what each variable that an inner function uses has held, in each context
  captured: Map<(Int, Variable), List<Ref>> = Map(),
  wrapped: Map<Root, List<Ref>> = Map(),  // all that went into the call of unseen code that made it
  getters: Map<Site, Set<Read>> = Map(),
}

// Where a key is kept: in a variable, or else in an object of one of the classes.
data Home { variable: Variable?, classes: List<Scope>, path: List<Link>, depth: Depth }

// `own` are the reads that start from that object.
data HomeReads { own: Set<Read> = Set(), others: Set<Read> = Set() }

data Inquiry { reads: Set<Read> = Set(), seen: Set<(Ref, Depth)> = Set() }

// An inner function is told from those that other calls of the outer one make.
fn Checker.function_ref(self, site: Site) -> Ref {
  function = @names.program.functions[site]
  is_inner = function.outer_scopes.size > 1 and not function.is_method
  Ref { root: :function(if is_inner { @context } else { 0 }, site) }
}

fn Checker.getter_named(edit self, expr: Expr) -> Ref? {
  if @names.meaning(expr) is not :attribute_getter(_) | :item_getter(_) { return none }
  reads = @writer().apply(expr, formulas.item).flat_map(part => part.formula.reads_as_key())
  @shared.closures.getters.get_or_insert(expr.site, Set()).extend(reads)
  Ref { root: :getter(expr.site) }
}

fn Checker.note_captured(edit self, variable: Variable, refs: [Ref]) {
  program = @names.program
  if program.is_global(variable) or not program.is_captured(variable) { return }
  edit held = @shared.closures.captured.get_or_insert((@context, variable), [])
  held = links.union(held, refs)
}

fn Checker.note_wrapped(edit self, made: Root, call: Call) {
  parts = @all_refs(call) + if call.callee.form is :call(_) { @refs_of(call.callee) } else { [] }
  if parts.is_empty() { return }
  edit held = @shared.closures.wrapped.get_or_insert(made, [])
  held = links.union(held, parts)
}

// The lists' keys that call something, each with a list that rests on it.
fn Checker.calling_keys(self) -> List<(List<Ref>, Term)> {
  if not @is_survey() and not @may_judge_a_search() { return [] }
  @state.reliances(term => not @shared.table.formula(term).is_pure)
}

fn Checker.outdate_keys_by_edit(edit self, edited: Edited, site: Site) {
  keys = @calling_keys().filter(((list, _)) => not list.any(ref => edited.thing.refs.has(ref)))
  reads = keys.map(((list, term)) => @hidden_reads(list, term))
  if reads.all(own => own.is_empty()) { return }
  change = @trace_edit(edited)
  is_tangled = @shared.graph.is_tangled()
  @outdate_keys(keys, reads, site, (list, read) => is_tangled or change.affects(list, read))
}

fn Checker.outdate_keys_by_name(edit self, variable: Variable, site: Site) {
  program = @names.program
  if not program.is_captured(variable) and program.binding(variable) != :remote { return }
  keys = @calling_keys()
  reads = keys.map(((list, term)) => @hidden_reads(list, term))
  @outdate_keys(keys, reads, site, (_, read) => read.start == :variable(variable))
}

// `reads` has the hidden ones of each of the `keys`.
fn Checker.outdate_keys(
  edit self,
  keys: [(List<Ref>, Term)],
  reads: [List<Read>],
  site: Site,
  is_changed: fn([Ref], Read) -> Bool,
) {
  var stale = Set<(List<Ref>, Term)>()
  for at, key in keys {
    if reads[at].any(read => is_changed(key.0, read)) { stale.add(key) }
  }

  if stale.is_empty() { return }
  @state.invalidate_where(site, edit @history, (list, term) => stale.has((copy list, term)))
}

// What the term reads for this list, beyond what its formula shows.
fn Checker.hidden_reads(edit self, list: [Ref], term: Term) -> List<Read> {
  shown = @shared.table.reads(term)
  var inquiry = Inquiry {}
  classes = @keepers_of(list)
  own = made_up.own_object
  for read in shown {
    if not classes.is_empty() and read.start == :variable(own) {
      @recall_field(Ref { root: :given(own) }, classes, read.path, read.depth, edit inquiry)
    } else {
      @trace_read(read, edit inquiry)
    }
  }

  // The objects that this script's own variables can matter to are those that it's seen to make.
  inquiry.reads.keys().filter(read => {
    variable = read.variable() else return not shown.has(read)
    not shown.has(read) and (classes.is_empty() or variable.scope != @root)
  })
}

// The classes whose kept lists this stands for, if it's no one object's.
fn Checker.keepers_of(self, list: [Ref]) -> List<Scope> {
  [ref] = list else return []
  if @purpose is :survey(survey) and survey.watches.get(ref) is some(keeps) {
    return keeps.map(keep => keep.class)
  }

  :given(variable) = ref.root else return []
  @keeps.kept.filter_map((keep, _) => {
    if keep.class == variable.scope and MadeUp.any_list(keep).variable() == variable {
      keep.class
    } else {
      none
    }
  })
}

// A function that's in something which is read whole may be called.
fn Checker.trace_read(edit self, read: Read, edit inquiry: Inquiry) {
  if not inquiry.reads.add(read) or read.depth is not :whole | :called { return }
  starts = match read.start {
    :variable(variable) => @refs_named(variable)
    :held(:named(variable)) => @refs_named(variable)
    :held(root) => [Ref { root }]
    :item | :elsewhere => return
  }

  things = links.inside(starts, read.path)
  inner = if read.depth is :whole { links.inside(things, [:element]) } else { [] }
  for thing in @shared.graph.sources(things + inner) {
    @trace_callable(thing, read.depth, edit inquiry, covered: read.path.last()?.name())
  }
}

fn Checker.refs_named(edit self, variable: Variable) -> List<Ref> {
  if is_made_up(variable) and @state.peek(:local(variable)) is none {
    return [Ref { root: :named(variable) }]
  }

  @refs_of(Expr {
    site: Site { script: variable.scope.script, line: 0, id: 0 },
    form: :variable(variable),
  })
}

// Notes what a call of the thing would read. The methods whose name is `covered` have been counted.
fn Checker.trace_callable(
  edit self,
  thing: Ref,
  depth: Depth,
  edit inquiry: Inquiry,
  covered: Text? = none,
) {
  if not inquiry.seen.add((copy thing, depth)) { return }
  match (thing.root, thing.path) {
    (:function(context, site), []) => @trace_function(site, context, edit inquiry)
    (:getter(site), []) => inquiry.reads.add_all(@shared.closures.getters[site])
    (:instance(_, _, _, _), []) => @trace_method(thing, "__call__", edit inquiry)
    (:returned(_, _), []) => {
      for part in @shared.graph.sources(copy @shared.closures.wrapped.get(thing.root) else []) {
        if depth is :called { inquiry.reads.add(read_of(part, [], :whole)) }
        @trace_callable(part, depth, edit inquiry)
      }
    }
    (_, [.., :attribute(title)]) => {
      owner = Ref { ..thing, path: thing.path[..thing.path.size - 1] }
      if title != covered { @trace_method(owner, title, edit inquiry) }
      if library.is_lookup(title) {
        inquiry.reads.extend([read_of(owner, [:element], :whole), read_of(owner, [], :size)])
      }
    }
    else => {}
  }

  @recall_key(thing, depth, edit inquiry)
}

fn read_of(thing: Ref, path: [Link], depth: Depth) -> Read {
  Read { start: :held(thing.root), path: thing.path + path, depth }
}

fn Checker.reads_of(edit self, function: Site) -> List<Read> {
  names = Names { program: @names.program }
  if not @scenes.calls.has(function) {
    @scenes.calls[function] = readings.of_function(function, names, edit @shared.table.bodies)
  }

  @scenes.calls[function]
}

// `context` is the one that the function was made in.
fn Checker.trace_function(edit self, function: Site, context: Int, edit inquiry: Inquiry) {
  for read in @reads_of(function) {
    variable = read.variable()
    captured = if variable is some(name) and @names.program.binding(name) != :remote {
      copy @shared.closures.captured.get((context, name))
    } else {
      none
    }

    // The variable can only be assigned again by the call that made the function.
    is_open = context == @context
      and read.start is :variable(name)
      and @names.program.binding(name) != :parameter
    if captured is none or is_open { @trace_read(read, edit inquiry) }
    for thing in captured else [] {
      @trace_read(read_of(thing, read.path, read.depth), edit inquiry)
    }
  }
}

fn Checker.trace_method(edit self, owner: Ref, title: Str, edit inquiry: Inquiry) {
  for method in @methods_for([owner], title) {
    for read in @reads_of(method) {
      @trace_read(read, edit inquiry)
      if read.start is :item {
        @trace_read(read_of(owner, read.path, read.depth), edit inquiry)
      }
    }
  }
}

// For a thing that may have been put in its place before this run began.
fn Checker.recall_key(edit self, thing: Ref, depth: Depth, edit inquiry: Inquiry) {
  program = @names.program
  last = thing.path.find_last_where(link => link is :attribute(_))
  if thing.root is :given(variable)
      and not is_made_up(variable)
      and not (variable.scope == @root and program.binding(variable) == :parameter)
      and (last is none or depth is :called) {
    found = @reads_at(Home { variable, classes: [], path: thing.path, depth })
    inquiry.reads.add_all(found.others)
  }

  at = last else return
  if not thing.root.is_foreign() and not thing.root.is_instance() { return }
  owner = Ref { ..thing, path: thing.path[..at] }
  classes = @classes_among([owner]) else program.classes.keys()
  @recall_field(owner, classes, thing.path[at..], depth, edit inquiry)
}

// The same, for what's at `path` in an object of one of these classes.
fn Checker.recall_field(
  edit self,
  owner: Ref,
  classes: [Scope],
  path: [Link],
  depth: Depth,
  edit inquiry: Inquiry,
) {
  [:attribute(title), ..] = path else return
  if depth is not :called { return }
  program = @names.program
  for base in Set.of(classes.flat_map(class => program.lineage(class))) {
    variable = Variable { scope: base, name: title }
    if program.binding(variable) is none or program.member(base, title) is not :attribute {
      continue
    }

    found = @reads_at(Home { variable, classes: [], path: copy path[1..], depth })
    inquiry.reads.add_all(found.others)
  }

  keepers = classes.filter(class => program.has_attribute(class, title))
  if keepers.is_empty() { return }
  found = @reads_at(Home { variable: none, classes: keepers, path: copy path, depth })
  inquiry.reads.add_all(found.others)
  inquiry.reads.extend(found.own.map(read => read_of(owner, read.path, read.depth)))
}

// What's read by any key that the scripts are seen to keep there.
fn Checker.reads_at(edit self, home: Home) -> HomeReads {
  if @scenes.keys.get(home) is some(found) { return found }
  @scenes.keys[home] = HomeReads {}  // A key may be made from the one that was there before.
  scopes = if home.variable is some(variable) {
    @plan.using(Set.of([variable]))
  } else {
    @plan.handling(home.classes, home.path[0].name(), @names.program)
  }

  var found = HomeReads {}
  for scope in scopes {
    var viewer = @revisit(scope) else continue
    @with_helper(edit viewer, (edit helper) => helper.add_reads_at(home, edit found))
  }

  @scenes.keys[home] = found
  found
}

fn Checker.add_reads_at(edit self, home: Home, edit found: HomeReads) {
  owners = if home.variable is some(variable) {
    [Root.named(variable)]
  } else {
    @objects_of(home.classes)
  }

  for owner in owners {
    var inquiry = Inquiry {}
    for thing in @shared.graph.sources(links.inside([Ref { root: owner }], home.path)) {
      @trace_callable(thing, home.depth, edit inquiry)
      if home.depth is :called and thing.root.is_instance() and thing.path.is_empty() {
        inquiry.reads.add(read_of(thing, [], :whole))
      }
    }

    for read in inquiry.reads { @add_lasting(read, owner, home, edit found) }
  }
}

// The objects of these classes that this run has had.
fn Checker.objects_of(edit self, classes: [Scope]) -> List<Root> {
  var objects = @shared.graph.objects().filter_map(object => {
    if object.root is :instance(_, _, class, _) and classes.has(class) { object.root } else { none }
  })

  if @own is some((variable, own)) and own.any(class => classes.has(class)) {
    objects.push(:given(variable))
  }

  objects
}

// Another run can only get at what's read through the key's owner, or a variable that outlasts
// this.
fn Checker.add_lasting(edit self, read: Read, owner: Root, home: Home, edit found: HomeReads) {
  :held(root) = read.start else {
    found.others.add(read)
    return
  }

  end = read.path.find_where(link => link is :element | :member | :some_attribute)
    else read.path.size
  for way in @ways_to(Thing { refs: [Ref { root, path: read.path[..end] }], is_new: false }) {
    lasting = read_of(way, read.path[end..], read.depth)
    if way.root is :named(variable)
        and (@names.program.is_global(variable) or variable.scope == home.variable?.scope) {
      found.others.add(lasting)
    } else if way.root == owner {
      found.own.add(Read { ..lasting, start: :elsewhere })
    }
  }
}
