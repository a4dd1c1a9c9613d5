// A search that's chosen by a condition, or called through `partial`, is checked at the final call.
part of checker

// `value` is what a name gave. Each use of one gets a value of its own, which says where it's
// written.
fn Checker.with_choices(edit self, name: Expr, value: Temp) -> Temp {
  own = choices.of_library(name, @names)
  found = if own.is_empty() {
    choices.named_at(@state.value(value).choices, name.site)
  } else {
    own
  }

  if found.is_empty() { return value }
  @state.hold(Value { ..@state.value(value), choices: found })
}

// Works out what's called, and returns the searches that it may be.
fn Checker.choices_for(edit self, callee: Expr) -> Choices {
  if @names.variable_of(callee) is some(variable) {
    @glance(callee)
    return @state.peek(@slot_of_variable(variable))?.choices
      else @shared.assigned.of(callee, @names)
  }

  if callee.form is :index(_, _) {
    @glance(callee)
    return []
  }

  @state.value(@evaluate(callee)).choices
}

fn Checker.partial(edit self, call: Call, site: Site) -> Temp {
  arguments = all_arguments(call)
  values = arguments.map(argument => @evaluate(argument))
  found = if call.arguments.is_empty() {
    []
  } else {
    choices.bound(@state.value(values[0]).choices, call, @context)
  }

  is_search = not found.is_empty() and not found.has(none)
  result = if is_search { @arrival(site) } else { @hand_values(arguments, values, site) }
  if found.is_empty() { return result }

  for at in 1..arguments.size {
    bound = @bound_variable(arguments[at], @context)
    @names.arguments[bound] = @names.meaning(arguments[at])
    @state.bind(:local(bound), values[at])
  }

  @state.value(result).choices = found
  result
}

// Holds an argument that `partial` has bound, and is shown as that's written if it's a path.
fn Checker.bound_variable(self, argument: Expr, context: Int) -> Variable {
  writer = Writer { names: Names { program: @names.program }, is_as_written: true }
  written = if is_path(argument) { writer.formula(argument)?.text else "" } else { "" }
  MadeUp.bound_argument(context, argument.site, written).variable()
}

// Where a call of it isn't checked, a `partial` of `insort` is as good as the list's own `insert`.
fn Checker.note_inserter(edit self, result: Temp) {
  for choice in copy @state.value(result).choices {
    Choice { call, .. } = choice else continue
    :library(full_name) = @names.meaning(call.callee) else continue
    if library.role_of(full_name) is not some(:insort) { continue }
    list = call.arguments.first()
      else call.keywords.first_where(keyword => keyword.label == "a")?.value
      else continue
    @may_give(result, @inside(list, [:attribute("insert")]))
  }
}

// A list that suits none of them is only reported for the first.
fn Checker.call_chosen(
  edit self,
  found: Choices,
  call: Call,
  is_consumed: Bool,
  site: Site,
) -> Temp {
  @each_way(found, site, (edit checker, choice) => {
    search = choice else return checker.unknown_call(call, site)
    whole = checker.whole_call(search, call)
    value = checker.evaluate(Expr { site, form: :call(whole) }, is_consumed)

    // What `partial` has bound may no longer be what it's written as.
    is_bound = search.call.arguments.size > 1 or search.call.keywords.any(own => own.label == "x")
    if is_bound { checker.without_spot(value) } else { value }
  })
}

// The call of the library's function that's made in the end.
fn Checker.whole_call(edit self, choice: Choice, last: Call) -> Call {
  arguments = choice.call.arguments.map(argument => @recall(argument, choice, is_key: false))
  keywords = choice.call.keywords.map(keyword => syntax.Keyword {
    label: keyword.label,
    value: @recall(keyword.value, choice, is_key: keyword.label == "key"),
  })

  choices.joined(Call { callee: choice.call.callee, arguments, keywords }, last)
}

// An expression for the value that an argument had when it was bound. That's the argument as it's
// written, where it can be, so that a key is still the same as its other spellings.
fn Checker.recall(edit self, argument: Expr, choice: Choice, is_key: Bool) -> Expr {
  is_as_written = argument.form is :tuple(_, _) | :starred(_) or (is_key and not is_path(argument))
  if is_as_written { return argument }
  context = choice.contexts.get(argument.site) else {
    // Nothing says what a name held then, unless it never holds anything else.
    is_settled = @path_of(argument) is some(path)
      and path.variables.all(variable => @names.program.binding(variable) is none | some(:once(_)))
    return if is_settled or is_key or @is_preview() {
      argument
    } else {
      Expr { ..argument, form: :unknown }
    }
  }

  bound = @bound_variable(argument, context)
  meaning = copy @names.arguments.get(bound) else :unknown
  is_same = if meaning is :unknown {
    @state.load(:local(bound)) is some(value) and @still_gives(argument, value)
  } else {
    @names.meaning(argument) == meaning
  }

  if is_same { argument } else { Expr { ..argument, form: :variable(bound) } }
}
