// A method of an object whose class is known is followed like a function.
part of checker

// Returns none, having done nothing, unless the receiver is an object that's known to have the
// name. For `super()`, `start` is the running method's class.
fn Checker.call_member(
  edit self,
  owner: Expr,
  receiver: Temp,
  call: Call,
  is_consumed: Bool,
  site: Site,
  start: Scope? = none,
) -> Temp? {
  :attribute(_, title) = call.callee.form else panic("it's a method's call")
  object = try @state.value(receiver).object()
  is_stored = start is none
    and (@state.value(receiver).parts.has(:at(:attribute(title)))
      or object.classes.all(class => @names.program.has_attribute(class, title)))
  members = @members_of(receiver, title, start)
  if is_stored and members.all(member => member is :attribute | :missing) {
    @evaluated.settled.add((@context, call.callee.site))
    result = @unseen_call(call, site)
    @call_held(links.inside(@state.value(receiver).refs, [:attribute(title)]), call, result, site)
    return result
  }

  methods = members.filter_map(member => if member is :method(method) { method } else { none })
  if is_stored or methods.size < members.size { return none }
  result = @each_method(methods, site, (edit checker, method) => {
    checker.call_method(
      checker.names.program.functions[method],
      owner,
      receiver,
      call,
      is_consumed,
      site,
    )
  })

  // Unseen code may have put an object of another class in its place.
  if @state.value(receiver).is_unsure { @state.doubt() }
  @evaluated.settled.add((@context, call.callee.site))
  result
}

// There's usually just one, and then the state needn't be copied.
fn Checker.each_method(
  edit self,
  methods: [Site],
  site: Site,
  run: fn(edit Checker, Site) -> Temp,
) -> Temp {
  if methods is [method] { run(edit self, method) } else { @each_way(methods, site, run) }
}

fn Checker.call_method(
  edit self,
  method: Function,
  owner: Expr,
  receiver: Temp,
  call: Call,
  is_consumed: Bool,
  site: Site,
) -> Temp {
  bound = Call { ..call, arguments: [owner] + call.arguments }
  found = match method.role {
    :bound => @follow(method, bound, is_consumed, site, receiver)
    :static => @follow(method, call, is_consumed, site)
    :class_bound => @follow(method, bound, is_consumed, site, @arrival(site))
    :setter | :wrapped => none
  }

  if found is some(result) { return result }
  @note_escaped(method.site)
  result = @unseen_call(call, site)
  given = if @is_bound(method, owner, call) { bound } else { call }
  @may_give(result, @preview_own(method, receiver, @things_given(method.site, given), site))
  result
}

// For a method of the object that can't be followed. Returns the things that it may give.
fn Checker.preview_own(
  edit self,
  method: Function,
  receiver: Temp,
  things: [Thing?],
  site: Site,
) -> List<Ref> {
  refs = copy @state.value(receiver).refs
  var effects = @preview(@visit(method.site, copy things, site))
  if @state.value(receiver).object()?.is_unfinished == true {
    effects.edits.retain(edited => edited.thing.refs != refs)
    @state.rebind_parts(receiver, site, edit @history, _ => true)
  } else {
    @skip(method.site, site)
  }

  // The preview doesn't follow the object into the code that it's handed on to.
  if not effects.is_whole {
    @lose_fields(receiver, site)
  } else if not effects.own.is_empty() {
    @state.rebind_parts(receiver, site, edit @history, _ => true)
  }

  @take_effects(effects, site)
  effects.results
}

// For a call such as `super().add(x)`. Returns none, having done nothing, if it isn't one, or its
// object isn't tracked.
fn Checker.call_super(
  edit self,
  owner: Expr,
  title: Str,
  call: Call,
  is_consumed: Bool,
  site: Site,
) -> Temp? {
  own = @behind_super(owner)
  :call(Call { arguments, .. }) = owner.form else return none
  if own.form is not :variable(_) { return none }
  method = copy @names.program.functions[(try @calls.frames.last()).function]
  receiver = try @find(own)
  if not method.is_method or @state.value(receiver).object() is none { return none }
  start = match arguments {
    [] => method.outer_scopes[0]
    [first, _] if @names.meaning(first) is :class(class) => class.scope
    else => return none
  }

  if @call_member(own, receiver, call, is_consumed, site, start) is some(result) { return result }
  if title != "__init__"
      or @members_of(receiver, title, start).any(member => member is :method(_)) {
    @hand_over(own, receiver, site)
    return none
  }

  // It's that of a base which isn't in the scripts, and knows nothing of their fields.
  if call.arguments.is_empty() and @members_of(receiver, title, start) == [:missing] {
    @fresh(site, :plain)
  } else {
    @unseen_call(call, site)
  }
}

// For a call such as `Register.empty()` or `Base.add(self, x)`. Returns none, having done nothing,
// if it can't be followed.
fn Checker.call_by_class(
  edit self,
  owner: Expr,
  title: Str,
  call: Call,
  is_consumed: Bool,
  site: Site,
) -> Temp? {
  :class(class) = @names.meaning(owner) else return none
  program = @names.program
  :method(found) = program.member(class.scope, title) else return none
  if @is_preview() { return none }
  method = program.functions[found]
  result = try match method.role {
    :static => @follow(method, call, is_consumed, site)
    :class_bound => {
      bound = Call { ..call, arguments: [owner] + call.arguments }
      @follow(method, bound, is_consumed, site, @arrival(site))
    }
    :bound if @starts_with_object(call) => @follow(method, call, is_consumed, site)
    :bound | :setter | :wrapped => none
  }

  @evaluated.settled.add((@context, call.callee.site))
  result
}

// Whether its first argument names an object that's tracked.
fn Checker.starts_with_object(edit self, call: Call) -> Bool {
  first = call.arguments.first() else return false
  @find(first) is some(value) and @state.value(value).object() is not none
}

// Python runs these methods of an object by itself, as a `with` does `__enter__`.
fn Checker.run_special(edit self, value: Temp, titles: [Str], arguments: [Ref], site: Site) {
  refs = copy @state.value(value).refs
  for title in titles {
    for member in @members_of(value, title) {
      :method(method) = member else continue
      things = @things_for(method, refs, arguments)
      _ = @preview_own(copy @names.program.functions[method], value, things, site)
    }
  }
}
