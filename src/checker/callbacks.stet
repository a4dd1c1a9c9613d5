// The scripts can't show when a callback runs. So a function, a lambda or a bound method that's
// handed to unseen code counts as possibly called at that line, and only there.
part of checker

// Where a `partial` keeps each argument that it has bound.
const bound_argument = Link.attribute("args")

// The function of the scripts that an expression always stands for.
fn Checker.function_named(self, expr: Expr) -> Site? {
  if @names.meaning(expr) is :function(site) | :decorated(site) { return site }
  :attribute(owner, title) = expr.form else return none
  :class(class) = @names.meaning(owner) else return none
  @names.program.method_of(class, title)
}

// Unseen code may read any of its arguments or what they hold, or call it with any of the others.
fn Checker.hand_callbacks(edit self, arguments: [Expr], site: Site) {
  if @is_idle() and @shared.later.pending.is_empty() { return }
  things = arguments.flat_map(argument => @refs_of(argument))
  reached = things + links.inside(things, [:element])
  if not @is_idle() { _ = @call_back(reached, reached, site) }
  @resume(reached, site)
}

// The same for one of Python's helpers, which only calls a function with the others' members.
fn Checker.lend_callbacks(edit self, arguments: [Expr], site: Site) {
  if @is_idle() { return }
  things = arguments.flat_map(argument => @refs_of(argument))
  _ = @call_back(things, links.inside(things, [:member]), site)
}

// A key or a test is called with these items. One that an order rests on is taken to give the
// same answers again, even if it has just put them in a cache.
fn Checker.call_key(edit self, key: read Expr?, sorting: Sorting, items: [Ref], site: Site) {
  function = key else return
  terms = sorting.keys
    .map(each_one => each_one.term)
    .filter(term => not @shared.table.formula(term).is_pure)
  if terms.is_empty() or @state.relies_on(terms) or @is_idle() { return }
  _ = @call_back(@refs_of(function), items, site)
}

// Previews each function or bound method among the things, and returns what those may give. Any
// parameter may get one of the `arguments`, or one that a `partial` among the things has bound. It
// `is_indirect` if it's other code that would call them.
fn Checker.call_back(
  edit self,
  things: [Ref],
  arguments: [Ref],
  site: Site,
  is_indirect: Bool = true,
) -> List<Ref> {
  found = links.union(things, @shared.graph.sources(things))
  partials = found.filter(ref => ref.root is :returned(_, _) and ref.path.is_empty())
  given = links.union(arguments, links.inside(partials, [bound_argument]))
  var results = List<Ref>()
  for ref in found {
    (functions, owner) = @callees_at(ref, site)
    for function in functions {
      visit = @visit(function, @things_for(function, owner, given), site)
      effects = @preview(Visit { ..visit, is_indirect })
      @take_effects(effects, site)
      if not effects.own.is_empty() { @change_by_call(copy effects.own, Order {}, site) }
      results = links.union(results, effects.results)
    }
  }

  results
}

// The scripts' functions that the thing may be, and the object that they're bound to. If it may be
// a method of a list or a dict, this makes that change.
fn Checker.callees_at(edit self, ref: Ref, site: Site) -> (List<Site>, List<Ref>) {
  if ref.root is :function(_, function) and ref.path.is_empty() { return ([function], []) }
  some(:attribute(title)) = ref.path.last() else return ([], [])
  owner: List<Ref> = [Ref { ..ref, path: ref.path[..ref.path.size - 1] }]
  if library.update_by(".{title}") is not none {
    if title is not "pop" | "remove" { @change_by_call(copy owner, Order {}, site) }
    @apply(Edited { thing: Thing { refs: copy owner, is_new: false }, how: :replaced }, site)
  }

  // A property was called when it was read.
  program = @names.program
  (program.methods_named(title).filter(method => not program.functions[method].is_property), owner)
}

fn Checker.things_for(edit self, function: Site, owner: [Ref], given: [Ref]) -> List<Thing?> {
  parameters = @names.program.functions[function].parameters
  List.filled_by(parameters.size, number => {
    // One that has no room for an argument may not be bound, as in `map(Applicant.promote, xs)`.
    is_owner = number == 0 and not owner.is_empty()
    refs = if is_owner and parameters.size > 1 and parameters[0].variable.name is "self" | "cls" {
      copy owner
    } else {
      (if is_owner { copy owner } else { @unknown_refs(parameters[number]) }) + given
    }

    Thing { refs, is_new: false }
  })
}
