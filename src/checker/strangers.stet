// An object whose class isn't known may be of any class that has the name that it's read by. A list
// that it gives has the order that all of those keep.
part of checker

// `list` has just been read by this path, for the first time since anything on its way changed.
fn Checker.read_kept(edit self, path: Expr, list: Temp) -> List<Keep> {
  :attribute(owner, name) = path.form else return []
  if @names.variable_of(path) is not none { return [] }
  if @keeps.wanted.has(name) { @note_kept_read(@refs_of(path)) }
  @take_kept(list, owner, name)
}

// Returns the kept orders that the list has been given what's common to.
fn Checker.take_kept(edit self, list: Temp, owner: Expr, name: Str) -> List<Keep> {
  if @side is not none or @names.meaning(owner) is not :unknown { return [] }
  @seek(list, name)
  if not @keeps.wanted.has(name) { return [] }
  keeps = @keeps_of(@classes_among(@refs_of(owner)) else @names.program.classes.keys(), name)
  @give_kept(list, @kept_now(keeps) else return [], none)
  keeps
}
