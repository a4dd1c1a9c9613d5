// An object that the scripts are seen to make holds its own values, which are found through it.
part of checker

// Returns none, having done nothing, if the object can't be tracked.
fn Checker.make_object(edit self, class: syntax.Class, call: Call, site: Site) -> Temp? {
  program = @names.program
  if @is_preview() or not is_trackable(class.scope, program) { return none }
  @evaluated.settled.add((@context, call.callee.site))
  constructor = program.constructor(class.scope)
  bound = Call { ..call, arguments: [call.callee] + call.arguments }
  if constructor is :method(method)
      and program.functions[method].role is :bound
      and @can_follow(program.functions[method])
      and fit(program.functions[method], bound) is some(arguments) {
    function = program.functions[method]
    var values = @values_of(arguments, skipped: 1)
    object = @new_object(class, site)
    values[function.parameters[0].variable.name] = object
    _ = @run_call(function, values, @meanings_of(arguments, skipped: 1), site)
    return @finished(object)
  }

  if constructor is :missing and @fill_fields(class, call, site) is some(object) { return object }

  // Its methods can be followed all the same.
  made = @unseen_call(call, site)
  @construct(class, call, made, site)
  @escape_constructor(class.scope)
  @shape_object(made, class.scope, site)
  @finished(made)
}

fn is_trackable(class: Scope, program: Program) -> Bool {
  ["__new__", "__setattr__", "__getattribute__"].all(
    title => program.member(class, title) is not :method(_)
  )
}

fn Checker.new_object(edit self, class: syntax.Class, site: Site) -> Temp {
  object = @fresh(site, :unknown)
  refs = @instance_refs(class, site)
  step = @history.add(Step { site, event: :arrived, order: Order {} })
  @state.value(object) = Value { ..@state.value(object), refs, step }
  @shape_object(object, class.scope, site)
  object
}

fn Checker.shape_object(edit self, object: Temp, class: Scope, site: Site) {
  name = MadeUp.object(@context, site).variable()

  // The line may have made another in an earlier turn.
  @watch_object(object, class, name)
  if @flow.loop_depth > 0 {
    for older in @state.holders_where(value => value.object()?.name == name) {
      if edit @state.value(older).shape is some(:object(found)) { found.name = none }
    }
  }

  @give_shape(object, Object { classes: [class], name, is_unfinished: true }, site)
}

fn Checker.give_shape(edit self, temp: Temp, object: Object, site: Site) {
  @state.value(temp).shape = :object(object)
  name = object.name else return
  @outdate(name, site)
  @shared.graph.put([Ref { root: :named(name) }], [], @state.value(temp).refs)
}

fn Checker.finished(edit self, object: Temp) -> Temp {
  if edit @state.value(object).shape is some(:object(found)) { found.is_unfinished = false }
  object
}

// For a class that has no `__init__`, such as a dataclass. Returns none, having done nothing,
// unless the arguments plainly fit its fields.
fn Checker.fill_fields(edit self, class: syntax.Class, call: Call, site: Site) -> Temp? {
  program = @names.program
  fields = program.fields_of(class.scope)
  arguments = try arrange(call, fields.map(field => field[..]), 0)
  closing = program.member(class.scope, "__post_init__")
  if closing is :method(method) and not @can_finish_by(program.functions[method]) { return none }

  values = @values_of(arguments)
  object = @new_object(class, site)
  @make_defaults(object, class.scope, field => not values.has(field), site)
  for field, value in values {
    @set_field(object, field, value, site)
    if class.is_record {
      @put_refs(
        copy @state.value(object).refs,
        [:place(fields.find(field) else continue)],
        copy @state.value(value).refs,
      )
    }
  }

  if class.is_record and values.size == fields.size {
    @put_places(object, fields.map(field => values[field]))
  }

  if closing is :method(method) { @finish_by(program.functions[method], object, site) }
  @finished(object)
}

fn Checker.can_finish_by(edit self, method: Function) -> Bool {
  method.role is :bound and method.parameters.size == 1 and @can_follow(method)
}

fn Checker.finish_by(edit self, method: Function, object: Temp, site: Site) {
  values = Map.of_pairs([(copy method.parameters[0].variable.name, object)])
  _ = @run_call(method, values, Map(), site)
}

// Gives each field that `is_wanted` what its `default_factory` makes.
fn Checker.make_defaults(
  edit self,
  object: Temp,
  class: Scope,
  is_wanted: fn(Text) -> Bool,
  site: Site,
) {
  program = @names.program
  for base in program.lineage(class).reversed() {
    for name in program.classes[base].attributes {
      some(:once(Expr { form: :call(call), .. })) =
        program.binding(Variable { scope: base, name }) else continue
      factory =
        call.keywords.first_where(keyword => keyword.label == "default_factory") else continue
      if not is_wanted(name) { continue }

      // Each object gets a list of its own.
      outer = copy @context
      @context = @context_of(outer, site)
      making = Call { callee: factory.value, arguments: [], keywords: [] }
      value = @evaluate(Expr { site: call.callee.site, form: :call(making) })
      @context = outer
      @set_field(object, name, value, site)
    }
  }
}

// What the name stands for in each class that the value may be of. It's empty if that's no object.
fn Checker.members_of(self, holder: Temp, title: Str, start: Scope? = none) -> List<Member> {
  object = @state.value(holder).object() else return []
  members = Set.of(object.classes.map(class => @names.program.member(class, title, start)))

  // A base may leave it to its subclasses.
  found = members.keys().filter(member => member is not :missing)
  if found.is_empty() { [:missing] } else { found }
}

// Whether the object keeps a value under this name, and runs none of the scripts' code to get it.
fn Checker.is_field(self, holder: Temp, title: Str) -> Bool {
  program = @names.program
  members = @members_of(holder, title)
  is_defined =
    not (program.methods_named(title).is_empty() and program.getters_named(title).is_empty())
  not members.is_empty()
    and members.all(
      member => member is :attribute | :missing or (member is :unsettled and not is_defined)
    )
}

fn Checker.field_of(edit self, holder: Temp, field: Text, site: Site) -> Temp {
  @part_at(holder, :attribute(field)) else @load_field_first(holder, field, site)
}

// Gives a field that hasn't been assigned the value that it had all along.
fn Checker.load_field_first(edit self, holder: Temp, field: Text, site: Site) -> Temp {
  Value { refs, shape, .. } = copy @state.value(holder)
  part = @arrival(site)
  @state.value(part).refs = links.inside(refs, [:attribute(field)])

  // That of an object which is seen to be made may be its class's, and so any other's too.
  is_own = shape is some(:object(object)) and object.is_foreign
  @state.value(part).origins = if is_own { Set.of([Origin.own(field)]) } else { named(field) }
  @seek(part, field)
  if shape is some(:object(object))
      and not object.is_unfinished
      and @kept_now(@keeps_of(object.classes, field)) is some(kept) {
    @give_kept(part, kept, object.name)
  }

  @put_field(holder, field, part, site)
  @part_at(holder, :attribute(field)) else panic("it was just put there")
}

fn Checker.put_field(edit self, holder: Temp, field: Text, value: Temp, site: Site) {
  if @state.value(holder).is_shared { @state.share(value) }
  @state.tag(value, :stored(@context, site, :attribute(field)))
  @state.put_part(holder, :at(:attribute(field)), value)
}

// Filling in a new object changes no key of any item.
fn Checker.set_field(edit self, holder: Temp, field: Text, value: Temp, site: Site) {
  Value { refs, is_new, .. } = copy @state.value(holder)
  object = @state.value(holder).object() else panic("only an object has fields")
  if not (object.is_unfinished and is_new) { @state.doubt(spared: value) }
  changed = @shared.table.using_field(field).filter(term => {
    not object.is_unfinished
      or @shared.table.formula(term).variables.any(name => name == object.name)
  })

  @invalidate(changed, site)
  @put_refs(refs, [:attribute(field)], copy @state.value(value).refs)
  thing = Thing { refs, is_new: is_new or object.is_unfinished }
  @apply(Edited { thing, how: :set(:attribute(field)) }, site, holder)
  @put_field(holder, field, value, site)
  @may_raise(site)
}

// A field of an object from elsewhere is assigned, or any field if none is named. That object may
// be any that has been put somewhere.
fn Checker.outdate_fields(edit self, field: Str?, site: Site, is_wanted: fn(Object) -> Bool) {
  holders = @state.holders_where(value => {
    not value.is_new and value.object() is some(object) and is_wanted(object)
  })

  for holder in holders {
    @state.rebind_parts(holder, site, edit @history, link => field is none or link.name() == field)
  }
}

// Code that isn't followed has been given the object, so its fields may be other lists now, and
// those may have been changed.
fn Checker.lose_fields(edit self, holder: Temp, site: Site) {
  object = @state.value(holder).object() else return
  fields = @state.value(holder).parts.keys().filter_map(piece => @state.part(holder, piece))
  if object.is_foreign {
    return @state.rebind_parts(holder, site, edit @history, _ => true)
  }

  @note_object_left(holder)
  @state.rebind_parts(holder, site, edit @history, _ => true)
  for field in fields { @hand_over(Expr { site, form: :unknown }, field, site) }

  // That code isn't seen to spoil what the class keeps.
  if @is_survey() { @restore_kept(holder) }
}

// The first parameter of a method that's run alone is an object of one of these classes.
fn Checker.shape_self(
  edit self,
  variable: Variable,
  temp: Temp,
  classes: List<Scope>,
  is_unfinished: Bool,
  site: Site,
) {
  if not classes.all(class => is_trackable(class, @names.program)) { return }
  @own = (variable, classes)
  name = made_up.own_object
  @give_shape(temp, Object { classes, name, is_unfinished, is_foreign: true }, site)
  @state.bind(:local(name), temp)
}
