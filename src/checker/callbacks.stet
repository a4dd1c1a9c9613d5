// The scripts can't show when a callback runs. So a function, a lambda or a bound method that's
// handed to unseen code counts as possibly called at that line, and only there.
part of checker

// Where a `partial` keeps each argument that it has bound.
const bound_argument = Link.attribute("args")

// The function of the scripts that an expression always stands for.
fn Checker.function_named(self, expr: Expr) -> Site? {
  if @names.meaning(expr) is :function(site) | :decorated(site) { return site }
  :attribute(owner, title) = expr.form else return none
  :class(class) = @names.meaning(owner) else return none
  @names.program.method_of(class, title)
}

// Unseen code may read any of its arguments or what they hold, or call it with any of the others.
fn Checker.hand_callbacks(edit self, arguments: [Expr], site: Site) {
  if @is_idle() { return }
  things = arguments.flat_map(argument => @refs_of(argument))
  reached = things + links.inside(things, [:element])
  _ = @call_back(reached, reached, site)
  @resume(reached, site)
}

// The same for one of Python's helpers, which only calls a function with the others' members.
fn Checker.lend_callbacks(edit self, arguments: [Expr], site: Site) {
  if @is_idle() { return }
  things = arguments.flat_map(argument => @refs_of(argument))
  _ = @call_back(things, links.inside(things, [:member]), site)
}

// A key or a test is called with these items. One that an order rests on is taken to give the
// same answers again, even if it has just put them in a cache.
fn Checker.call_key(edit self, key: read Expr?, sorting: Sorting, items: [Ref], site: Site) {
  function = key else return
  terms =
    sorting.keys.map(each_one => each_one.term).filter(term => not @table.formula(term).is_pure)
  if terms.is_empty() or @state.relies_on(terms) or @is_idle() { return }
  _ = @call_back(@refs_of(function), items, site)
}

// Previews each function or bound method among the things, and returns what those may give. Any
// parameter may get one of the `arguments`, or one that a `partial` among the things has bound.
fn Checker.call_back(edit self, things: [Ref], arguments: [Ref], site: Site) -> List<Ref> {
  found = links.union(things, @graph.sources(things))
  partials = found.filter(ref => ref.root is :returned(_, _) and ref.path.is_empty())
  given = links.union(arguments, links.inside(partials, [bound_argument]))
  var results = List<Ref>()
  for ref in found {
    if ref.root is :function(function) and ref.path.is_empty() {
      results = links.union(results, @preview_callback(function, none, given, site))
    }

    some(:attribute(title)) = ref.path.last() else continue
    owner = Thing { refs: [Ref { ..ref, path: ref.path[..ref.path.size - 1] }], is_new: false }
    if library.update_by(".{title}") is not none {
      if title is not "pop" | "remove" { @change_by_call(owner.refs, Order {}, site) }
      @apply(Edited { thing: owner, how: :replaced }, site)
    }

    for method in @names.program.methods_named(title) {
      // It was called when it was read.
      if @names.program.functions[method].is_property { continue }
      results = links.union(results, @preview_callback(method, owner, given, site))
    }
  }

  results
}

fn Checker.preview_callback(
  edit self,
  at: Site,
  owner: Thing?,
  given: [Ref],
  site: Site,
) -> List<Ref> {
  function = @names.program.functions[at]
  var things: List<Thing?> = function.parameters.map(parameter => {
    Thing { refs: @unknown_refs(parameter) + given, is_new: false }
  })

  if owner is not none and edit things.first() is some(first) { first = owner }
  @preview(Visit { ..@visit(at, things, site), is_indirect: true })
}
