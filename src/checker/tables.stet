// A table such as `BANDS = [30, 90, 365]` is taken to be as it was written, though a function that
// uses it doesn't see that line run. That ends if any line is seen to leave it in another order.
part of checker

// `is_first` says that the code that's being followed hasn't used it before.
fn Checker.recall_table(edit self, name: Expr, value: Temp, is_first: Bool) {
  table = @names.constants(name) else return
  change = copy @shared.altered.get(table.variable)
  if change is none or is_first {
    @learn(value, Known { likely: Order { keys: @keys_of(table.run) } }, table.site, :built)
  }

  if change is some(cause) and is_first { @learn(value, Known {}, cause.site, cause.event) }
}

// The thing has been changed in place, and has this order. Its items are as they were, unless the
// event is `:edited`.
fn Checker.alter_tables(edit self, thing: [Ref], order: Order, cause: Cause) {
  if @shared.tables.is_empty() { return }
  for ref in thing + @shared.graph.sources(thing) {
    if ref.path.is_empty() == (cause.event is :edited) { continue }
    table =
      copy @shared.tables.first_where(each_one => is_root_of(each_one, ref.root)) else continue
    if not order.is_sorted_by(@keys_of(table.run)) and not @shared.altered.has(table.variable) {
      @shared.altered[table.variable] = cause
    }
  }
}

fn is_root_of(table: Constants, root: links.Root) -> Bool {
  match root {
    :named(variable) | :given(variable) => variable == table.variable
    :built(_, site) => site == table.site
    else => false
  }
}

// A script's or a function's lines have all been run. A table that it has added to and then sorted
// is as good as it was, unless it's among those that were `altered_before`.
fn Checker.restore_tables(edit self, altered_before: Set<Variable>) {
  for table in copy @shared.tables {
    if altered_before.has(table.variable) or not @shared.altered.has(table.variable) { continue }
    @merge(@take_exit(:returned), table.site)
    keys = @keys_of(table.run)
    slot = @slot_of_variable(table.variable)
    if @state.peek(slot) is some(value) and value.known.likely.is_sorted_by(keys) {
      _ = @shared.altered.swap_remove(table.variable)
    }
  }
}
