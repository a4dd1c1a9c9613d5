// An object whose class isn't known may be of any class that has the name that it's read by. A list
// that it gives has the order that all of those keep.
part of checker

// `list` has just been read by this path, for the first time since anything on its way changed.
fn Checker.read_kept(edit self, path: Expr, list: Temp) -> List<Keep> {
  :attribute(owner, name) = path.form else return []
  if @names.variable_of(path) is not none { return [] }
  if @keeps.wanted.has(name) { @note_kept_read(@refs_of(path)) }
  @take_kept(list, owner, name, is_called: false)
}

// Returns the kept orders that the list has been given what's common to.
fn Checker.take_kept(edit self, list: Temp, owner: Expr, name: Str, is_called: Bool) -> List<Keep> {
  if @is_preview() or @names.meaning(owner) is not :unknown { return [] }
  @seek(list, name)
  if not @keeps.wanted.has(name) { return [] }
  classes = @classes_among(@refs_of(owner)) else @names.program.classes.keys()
  keeps = classes.filter_map(class => @keep_read(class, name, is_called))
  @give_kept(list, @kept_now(keeps) else return [], none)
  keeps
}

// What the name reads in an object of the class. Returns none if that can't be a list.
fn Checker.keep_read(self, class: Scope, name: Str, is_called: Bool) -> Keep? {
  program = @names.program
  member = program.member(class, name)
  is_absent = match member {
    :method(method) => not is_called or not program.functions[method].gives_a_value()
    :property(some(getter), _) => not program.functions[getter].gives_a_value()
    :property(none, _) | :attribute => false
    :unsettled => not program.has_attribute(class, name)
      and program.lineage(class)
        .all(base => program.binding(Variable { scope: base, name }) is none)
    :missing => true
  }

  if is_absent { return none }
  access: Access = if is_called {
    :call
  } else if member is :property(_, _) {
    :getter
  } else {
    :field
  }

  Keep { class, name, access }
}

// Finds the order of what a getter or a method returns, when it's run alone.
fn Checker.survey_result(edit self, keep: Keep) {
  program = @names.program
  function = match (keep.access, program.member(keep.class, keep.name)) {
    (:call, :method(site)) | (:getter, :property(some(site), _)) => program.functions[site]
    else => return
  }

  if function.kind is not :direct or not function.is_plain { return }
  @survey().is_constructing = true
  @start_alone(function, [keep.class])
  result = @run_body(function, function.site)

  // An iterator's order would rest on a list that the caller doesn't know of.
  if not @state.value(result).iterated.is_empty() { @state.move(result, @arrival(function.site)) }
  if @state.reach is not :unreachable { @note_first(keep, result, function.site) }
}
