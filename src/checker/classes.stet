// The objects of the scripts' own classes, and their own orderings.
part of checker

// All that any of the orderings reads, and the variables among that.
data Compared { reads: Set<Read> = Set(), variables: Set<Variable> = Set() }

fn Checker.study_classes(edit self) {
  program = @names.program
  classes = program.sources.flat_map(source => source.script.classes)
  var orderings = Orderings()
  for class in classes {
    reads = readings.ordering_of(class, Names { program }, edit @shared.table.bodies)
    for read in reads {
      @compared.reads.add(read)
      if read.start is :variable(variable) { @compared.variables.add(variable) }
    }

    orderings[class.scope] = reads
  }

  @orderings = Frozen.of(orderings)

  // Bases aren't looked up, so a class may get its ordering from any other, or give it its fields.
  ordered = classes.filter(class => not @orderings[class.scope].is_empty())
  may_be_a_base = ordered.any(class => class.has_bases)
  for class in classes {
    is_compared = not @orderings[class.scope].is_empty()
      or (not class.is_record and (may_be_a_base or (class.has_bases and not ordered.is_empty())))
    if is_compared or class.has_bases {
      @shared.table.note_ordered_class(class, is_compared, program)
    }
  }
}

fn Checker.instance_refs(self, class: syntax.Class, site: Site) -> List<Ref> {
  is_seen = not class.has_bases and readings.names_its_fields(@orderings[class.scope])
  [Ref { root: :instance(@context, site, class.scope, is_seen) }]
}

// For a constructor that isn't followed. `result` is what the call of the class gave.
fn Checker.construct(edit self, class: syntax.Class, call: Call, result: Temp, site: Site) {
  refs = @instance_refs(class, site)
  @state.value(result).refs = refs
  object = Thing { refs, is_new: true }
  program = @names.program
  inherited = if program.constructor(class.scope) is :method(found) { found } else { none }
  if (program.method_of(class, "__init__") else inherited) is some(initializer) {
    var things =
      @things_given(initializer, Call { ..call, arguments: [call.callee] + call.arguments })
    if edit things.first() is some(first) { first = object }
    return @initialize(object, initializer, things, site)
  }

  for at, argument in before_star(call.arguments) {
    if class.fields.get(at) is some(field) { @put(refs, [:attribute(field)], argument) }
    if class.is_record { @put(refs, [:place(at)], argument) }
  }

  @put_keywords(refs, call, is_dict: false)
  if @names.program.method_of(class, "__post_init__") is some(initializer) {
    @initialize(object, initializer, [object], site)
  }
}

// Filling in a new object changes no order, but the method may change other things too.
fn Checker.initialize(edit self, object: Thing, method: Site, things: [Thing?], site: Site) {
  var effects = @preview(@visit(method, copy things, site))
  effects.edits.retain(edited => not edited.thing.refs.all(ref => ref.root == object.refs[0].root))
  @take_effects(effects, site)
}

// The class of what an expression gave, if it's seen to be made, or is a method's own object.
fn Checker.class_of(edit self, expr: Expr) -> Scope? {
  refs = @refs_of(expr)
  if @calls.frames.first() is some(Frame { function, call: none, .. }) {
    method = @names.program.functions[function]
    own = Ref { root: :given(Variable { scope: method.scope, name: "self" }) }
    if method.is_method and refs == [own] { return method.outer_scopes[0] }
  }

  classes: List<Scope?> = @shared.graph.sources(refs).map(ref => {
    if ref.root is :instance(_, _, class, _) and ref.path.is_empty() { class } else { none }
  })

  first = try classes.first()
  if classes.all(class => class == first) { first } else { none }
}

// `super()` stands for the running method's first parameter.
fn Checker.behind_super(self, owner: Expr) -> Expr {
  :call(call) = owner.form else return owner
  if @names.meaning(call.callee) != :library("super") { return owner }
  frame = @calls.frames.last() else return owner
  first = @names.program.functions[frame.function].parameters.first() else return owner
  Expr { ..owner, form: :variable(first.variable) }
}

// An ordering that reads a variable changes when that's assigned.
fn Checker.reorder_by(edit self, variable: Variable, site: Site) {
  if not @compared.variables.has(variable) { return }
  @reorder_objects(read => read.start == :variable(variable), [], site)
  @state.invalidate_where(site, edit @history, (list, term) => {
    @shared.table.compares_item(term) and may_hold_objects(edit @shared.graph, list)
  })
}

// Something that an ordering reads has changed, and it isn't in any one object. That's as if each
// object of the class had been given another `__lt__`, wherever it is in an item. The list in
// `spared` keeps its order.
fn Checker.reorder_objects(edit self, is_changed: fn(Read) -> Bool, spared: [Ref], site: Site) {
  if not @compared.reads.any(is_changed) { return }
  objects = @shared.graph.objects().filter(object => {
    not (object.root is :instance(_, _, class, true) and not @orderings[class].any(is_changed))
  })

  change =
    @trace_edit(Edited { thing: Thing { refs: objects, is_new: false }, how: edits.new_ordering })
  @state.invalidate_where(site, edit @history, (list, term) => {
    (@shared.graph.is_tangled()
        or @shared.table.reads_any(term, read => change.affects(list, read)))
      and not list.any(ref => spared.has(ref))
  })
}

// Whether the list's items come from elsewhere, and so may have one of the scripts' orderings.
// Objects that are seen to be made are only in the lists that they're seen to be put in.
fn may_hold_objects(edit graph: Graph, list: [Ref]) -> Bool {
  items = graph.sources(links.inside(list, [:member]))
  graph.is_tangled() or items.any(item => {
    item.path is [.., :member | :element] and (item.root.is_foreign() or item.root.is_instance())
  })
}
