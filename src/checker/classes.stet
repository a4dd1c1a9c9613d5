// The objects of the scripts' own classes, and their own orderings.
part of checker

// `result` is what a call of the class gave.
fn Checker.construct(edit self, class: syntax.Class, call: Call, result: Temp, site: Site) {
  is_seen = not class.has_bases and readings.names_its_fields(@orderings[class.scope])
  scope: Scope? = if is_seen { class.scope } else { none }
  refs: List<Ref> = [Ref { root: :instance(@context, site, scope) }]
  @state.value(result).refs = refs
  if @names.program.method_of(class, "__init__") is some(initializer) {
    var things =
      @things_given(initializer, Call { ..call, arguments: [call.callee] + call.arguments })
    if edit things.first() is some(first) { first = Thing { refs, is_new: true } }
    for edited in @walk_aside(initializer, things, site).1 {
      if not edited.thing.refs.all(ref => ref.root == refs[0].root) { @apply(edited, site) }
    }

    return
  }

  for at, argument in before_star(call.arguments) {
    if class.fields.get(at) is some(field) { @put(refs, [:attribute(field)], argument) }
  }

  @put_keywords(refs, call, is_dict: false)
}

// `super()` stands for the running method's first parameter.
fn Checker.behind_super(self, owner: Expr) -> Expr {
  :call(call) = owner.form else return owner
  if @names.meaning(call.callee) != :library("super") { return owner }
  frame = @frames.last() else return owner
  first = @names.program.functions[frame.function].parameters.first() else return owner
  Expr { ..owner, form: :variable(first.variable) }
}

// Whether the list's items may have one of the scripts' orderings, if nothing traces the change to
// them. Objects that are seen to be made are only in the lists that they're seen to be put in.
fn may_hold_objects(edit graph: Graph, list: [Ref], is_traced: Bool) -> Bool {
  graph.sources(links.inside(list, [:member])).any(item => match item.path {
    [] => item.root.is_instance() and not is_traced
    [.., :member | :element] => item.root.is_foreign() or item.root.is_instance()
    else => false
  })
}
