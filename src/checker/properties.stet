// A property is followed if its object's class is known. It may make a new list each time, and then
// one reading of it says nothing of the next.
part of checker

// The getters or the setters that the object may have by this name, if they can all be followed.
fn Checker.accessors(edit self, holder: Temp, title: Str, is_setter: Bool) -> List<Site>? {
  var found = List<Site>()
  for member in @members_of(holder, title) {
    :property(getter, setter) = member else return none
    site = try if is_setter { setter } else { getter }
    function = copy @names.program.functions[site]
    if function.parameters.size != (if is_setter { 2 } else { 1 }) or not @can_follow(function) {
      return none
    }

    _ = found.push_unique(site)
  }

  if found.is_empty() { none } else { found }
}

// `operands` are the object, and the value that a setter is given.
fn Checker.run_accessors(edit self, methods: [Site], operands: [Temp], site: Site) -> Temp {
  result = @each_method(methods, site, (edit checker, method) => {
    function = copy checker.names.program.functions[method]
    var values = Map<Text, Temp>()
    for at, operand in operands { values[function.parameters[at].variable.name] = operand }
    checker.run_call(function, values, Map(), site)
  })

  if @state.value(operands[0]).is_unsure { @state.doubt() }
  result
}

// Returns none, having done nothing, unless the path ends in a property that can be followed.
fn Checker.read_property(edit self, path: Expr, holder: Temp, title: Str) -> Temp? {
  slot = @slot_of(path)
  if slot is some(own) and @state.peek(own)?.is_told == true { return none }
  getters = try @accessors(holder, title, is_setter: false)
  place = if @copying(path) is none { slot } else { none }
  earlier = if place is some(own) { @state.load(own) } else { none }
  var result = @run_accessors(getters, [holder], path.site)

  // One that picks among lists, as it does if it fills a cache, is taken to pick the same again.
  if earlier is some(last) and @is_same_pick(last, result) {
    @state.value(last).known.certain = Order {}
    result = last
  }

  if place is some(own) and @state.value(result).kind is not :plain { @state.bind(own, result) }
  result
}

fn Checker.is_same_pick(self, earlier: Temp, result: Temp) -> Bool {
  (last, now) = (@state.value(earlier), @state.value(result))
  last.has_order()
    and not now.has_order()
    and @history.step(now.step).event is :joined
    and now.origins.has_any(last.kin())
}

// A path that goes through such a property. It `is_sure` if the object's class is known to have it.
data Copying { is_sure: Bool }

// Returns none if the path leads to a list that's kept. `rest` are the links that follow it.
fn Checker.copying(edit self, path: Expr, rest: [Link] = []) -> Copying? {
  if @is_preview() { return none }
  match path.form {
    :index(owner, position) => @copying(owner, [@link_at(position)] + rest)
    :attribute(owner, title) => {
      getters = @names.program.getters_named(title)
      if getters.any(getter => @makes_anew(getter, rest)) {
        class = @class_of(owner) else return Copying { is_sure: false }
        own = getters.filter(getter => getter.class == class)
        if own.any(getter => @makes_anew(getter, rest)) { return Copying { is_sure: true } }
        if own.is_empty() and @names.program.has_bases(class) { return Copying { is_sure: false } }
      }

      @copying(owner, [Link.attribute(title)] + rest)
    }
    else => none
  }
}

// Whether a list that's at `path` in what the getter returns may be made afresh each time.
fn Checker.makes_anew(edit self, getter: syntax.Getter, path: [Link]) -> Bool {
  function = @function_named(getter.function) else return false
  if @scenes.anew.get((function, copy path)) is some(known) { return known }

  // It's previewed with nothing known, so each list that's seen to be built is one that it builds.
  program = @names.program
  var previewer =
    Checker(@names.program, @plan, copy @orderings, :preview(Preview { functions: [] }))
  effects = previewer.preview(previewer.visit(function, [], function))
  renewed = renewed_fields(program.functions[function])
  is_anew = previewer.shared.graph.sources(links.inside(effects.results, path)).any(list => {
    // One that's empty, as in `self.rows or []`, is in every order.
    list.root is :built(_, _)
      and list.path.is_empty()
      and (effects.is_container or previewer.shared.graph.may_hold_things(list))
      and not previewer.is_held_outside(list, renewed)
  })

  @scenes.anew[(function, copy path)] = is_anew
  is_anew
}

// Whether something that outlasts this run holds the list, other than the `renewed` fields.
fn Checker.is_held_outside(edit self, list: Ref, renewed: [Link]) -> Bool {
  @shared.graph.routes([list], _ => true).any(route => match route.root {
    :given(_) => not (route.path.first() is some(field) and renewed.has(field))
    :named(variable) => @names.program.binding(variable) == :remote
    else => false
  })
}

// The fields that it assigns at every call, before any choice is made.
fn renewed_fields(function: Function) -> List<Link> {
  var fields = List<Link>()
  for statement in function.body {
    if statement.action is :evaluate(_) { continue }
    :assign(targets, value) = statement.action else break
    if value.form is :logical(_, _) | :conditional(_, _, _) { break }
    for target in targets {
      if target.form is :attribute(_, field) { fields.push(:attribute(field)) }
    }
  }

  fields
}

// One that has been assigned is a plain attribute, whatever another class has by that name.
fn Checker.copying_at(edit self, path: Expr, slot: Slot) -> Copying? {
  copying = try @copying(path)
  if copying.is_sure or @state.peek(slot)?.is_told != false { copying } else { none }
}

// What an `assert` has told of this reading of the path goes for the later ones too.
fn Checker.tell_of_copies(edit self, path: Expr, reading: Temp) {
  slot = @slot_of(path) else return
  if @copying_at(path, slot) is none { return }
  @state.bind(slot, @state.hold(Value { ..@state.value(reading), is_told: true }))
}

// One reading of the path. It only has an order if an `assert` has told of one.
fn Checker.read_copy(edit self, path: Expr, slot: Slot, copying: Copying) -> Temp {
  told = @state.load(slot)
  temp = if told is some(list) { @copy_of(list, path.site) } else { @arrival(path.site) }
  if told is none { _ = @read_kept(path, temp) }
  if not copying.is_sure {
    origins = named(@last_name(path))
    @state.value(temp).origins.add_all(origins)
  }

  temp
}

// What a property of this name may give.
fn Checker.property_values(edit self, expr: Expr, owner: Expr, title: Str) -> List<Ref> {
  things: List<Thing?> = [@thing_of(owner)]
  program = @names.program
  var getters = Set.of(@methods_taking(title, 1)), values = List<Ref>()
  getters.extend(
    program.getters_named(title).filter_map(getter => @function_named(getter.function))
  )
  shield = @shield(getters.keys(), is_followed: false)
  for getter in getters {
    // It may fill a cache that a key reads, so its edits only count for where a path leads.
    var effects = @preview(@visit(getter, copy things, expr.site))
    for edited in replace(edit effects.edits, Set()) { @outdate_places(edited, expr.site) }
    @take_effects(effects, expr.site)
    values.append(effects.results)
  }

  @unshield(shield)
  values
}

// An assignment to a property runs its setter.
fn Checker.preview_setters(edit self, target: Expr, owner: Expr, title: Str, value: [Ref]) {
  @open_methods(@refs_of(owner), title)
  setters = @methods_taking(title, 2)
  shield = @shield(setters, is_followed: false)
  for setter in setters {
    things: List<Thing?> = [@thing_of(owner), Thing { refs: copy value, is_new: false }]
    _ = @apply_preview(@visit(setter, things, target.site))
  }

  @unshield(shield)
}
