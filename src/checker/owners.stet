// The objects that the scripts are seen to build, and where the things in them come from.
part of checker

// A thing, as the run of one scope knows it.
data Source { scope: Scope, ref: Ref }

// What an object has at the paths of an Overlap. `tables` is none if that asks for none.
data Holdings { items: Set<Source> = Set(), tables: Set<Source>? = none }

// An object, or all that one line makes in a loop. Each of those has what's `common`.
data Owner {
  scope: Scope,
  root: Root,
  calls: List<Site>,  // those that made it, from the outermost to its class's
  names: Set<Alias>,
  is_replaceable: Bool,  // It's only ever put in a variable, so the next one there takes its place.
  holds: Holdings,
  common: Holdings,
}

// A line, in one chain of calls.
type Visited = (Int, Site)

// Which loops each line of a run is in, and what their variables get.
data Turns {
  open: List<Visited> = [],
  around: Map<Visited, List<Visited>> = Map(),
  taken: Map<Visited, Set<Ref>> = Map(),
}

fn Holdings.meets(self, other: Holdings) -> Bool {
  has_both(@items, other.items)
    and has_both(@tables else return true, other.tables else return true)
}

fn has_both(some_things: Set<Source>, others: Set<Source>) -> Bool {
  some_things.any(
    one => others.any(other => one.scope == other.scope and one.ref.may_be(other.ref))
  )
}

fn Owner.is_just(self, other: Owner) -> Bool { @scope == other.scope and @root == other.root }

// Two runs may see one object made, or one may be made to take the other's place.
fn Owner.is_like(self, other: Owner) -> Bool {
  if @scope == other.scope {
    return @root == other.root
      or (@is_replaceable and other.is_replaceable and @names == other.names)
  }

  count = min(@calls.size, other.calls.size)
  @calls[@calls.size - count..] == other.calls[other.calls.size - count..]
    or @names.has_any(other.names)
}

fn Owner.shares_with(self, other: Owner) -> Bool {
  if @is_just(other) { return @common.meets(other.common) }
  not @is_like(other) and @holds.meets(other.holds)
}

// The objects that have such a list. A method's own object has no `calls`, so it's only told from
// those that the method makes.
fn Checker.owners(edit self, keep: Keep, overlap: Overlap) -> List<Owner> {
  question = (copy keep, copy overlap)
  if @scenes.owners.get(question) is some(found) { return found }
  list: List<Link> = [:attribute(keep.name), :member]
  paths = Overlap { ..overlap, items: overlap.items.map(path => list + path) }
  var found = List<Owner>()
  for scope in @plan.handling([keep.class], none, @names.program) {
    var viewer = @revisit(scope) else continue
    var made = viewer.objects_of([keep.class]).map(root => viewer.owner_at(root, paths))
    var counts = Map<Alias, Int>()
    for name in made.flat_map(owner => owner.names.keys()) { counts.get_or_insert(name, 0) += 1 }
    for edit owner in made {
      for name in owner.names.filter(name => counts[name] == 1) {
        owner.holds.items.extend(@added_under(name, paths.items))
      }

      owner.holds.items = @with_origins(owner.holds.items)
      owner.holds.tables = owner.holds.tables.map(tables => @with_origins(tables))
    }

    found.append(made)
  }

  @scenes.owners[question] = found
  found
}

fn Checker.owner_at(edit self, root: Root, paths: Overlap) -> Owner {
  object = Ref { root }
  items = @sources_at([object], paths.items)
  tables = if paths.tables.is_empty() { none } else { @sources_at([object], paths.tables) }
  common = if @loops_around(root).last() is some(turn) {
    Holdings { items: items.filter(item => not @is_of_one_turn(item.ref, turn)), tables }
  } else {
    Holdings {}
  }

  names = @names_of(object)
  ways = @ways_to(Thing { refs: [object], is_new: false })
  Owner {
    scope: @root,
    root,
    calls: if root is :instance(context, site, _, _) { @calls_to(context) + [site] } else { [] },
    names,
    is_replaceable: names.size == 1 and ways.all(way => way.path.is_empty()),
    holds: Holdings { items, tables },
    common,
  }
}

fn Checker.sources_at(edit self, holders: [Ref], paths: [List<Link>]) -> Set<Source> {
  refs = paths.flat_map(path => @shared.graph.sources(links.inside(holders, path)))
  Set.of(refs.filter(ref => not @is_default(ref)).map(ref => Source { scope: @root, ref }))
}

// What a call's parameter has if it's given nothing, as `people=()` does.
fn Checker.is_default(self, thing: Ref) -> Bool {
  thing.root is :given(variable)
    and variable.scope != @root
    and @names.program.binding(variable) == :parameter
    and not @is_around(variable.scope)
}

// Whether the function that's being run alone is inside this scope.
fn Checker.is_around(self, scope: Scope) -> Bool {
  @names.program.function_with(@root)?.outer_scopes.has(scope) == true
}

fn Checker.calls_to(self, context: Int) -> List<Site> {
  if context == 0 { return [] }
  (outer, call) = @shared.contexts.key_at(context - 1)
  @calls_to(outer) + [call]
}

// The ways to the object that other runs can take too. One with no variable starts at an object.
fn Checker.names_of(edit self, object: Ref) -> Set<Alias> {
  ways = @ways_to(Thing { refs: [object], is_new: false })
    .filter(way => way.path.all(link => link is :attribute(_) | :key(_) | :place(_)))
  Set.of(ways.filter_map(way => {
    if way.root is :named(variable) and @names.program.is_global(variable) {
      return Alias { variable: @names.home(variable), class: none, path: way.path }
    }

    is_in_object = way.root.is_instance() or (@own is some((own, _)) and way.root == :given(own))
    if way.path.is_empty() or not is_in_object { return none }
    Alias { variable: none, class: none, path: way.path }
  }))
}

// What any code is seen to put at these paths in the object of this name.
fn Checker.added_under(edit self, name: Alias, paths: [List<Link>]) -> List<Source> {
  scopes = if name.variable is some(variable) {
    @plan.using(Set.of([variable]))
  } else {
    @plan.reaching(Set.of(name.path.filter_map(link => link.name())), Set())
  }

  var found = List<Source>()
  for scope in scopes {
    var viewer = @revisit(scope) else continue
    start = Root.given(name.variable else (viewer.own else continue).0)
    added = viewer.sources_at([Ref { root: start, path: copy name.path }], paths)
    found.extend(added.keys().filter(item => {
      item.ref.root != start or links.after(item.ref.path, name.path) is none
    }))
  }

  found
}

// What a run has found in a script's variable was put there by another run.
fn Checker.with_origins(edit self, things: Set<Source>) -> Set<Source> {
  program = @names.program
  var found = copy things, at = 0
  while at < found.size {
    ref = copy found.key_at(at).ref
    at += 1
    :given(variable) = ref.root else continue
    if not program.is_global(variable) { continue }
    home = @names.home(variable)
    found.add(Source { scope: home.scope, ref: Ref { ..ref, root: :given(home) } })
    is_remote = program.binding(home) == :remote
    for other in if is_remote { @plan.using(Set.of([home])) } else { Set.of([home.scope]) } {
      var viewer = @revisit(other) else continue
      found.add_all(viewer.sources_at([Ref { root: :named(home) }], [copy ref.path]))
    }
  }

  found
}

fn Checker.note_turn(edit self, target: Expr) {
  if @shared.turns is none { return }
  parts = if target.form is :tuple(_, _) | :list(_, _) { target.form.operands() } else { [target] }
  refs = parts.flat_map(part => @refs_of(part))
  if edit @shared.turns is some(turns) and turns.open.last() is some(turn) {
    turns.taken.get_or_insert(turn, Set()).extend(refs)
  }
}

fn Checker.loops_around(self, root: Root) -> List<Visited> {
  line = match root {
    :built(context, site) | :dict(context, site) | :returned(context, site) => (context, site)
    :instance(context, site, _, _) => (context, site)
    else => return []
  }

  @shared.turns?.around.get(line) else []
}

// Whether each turn of the loop makes its own, or finds it in a list of its own.
fn Checker.is_of_one_turn(edit self, item: Ref, turn: Visited) -> Bool {
  loops = @loops_around(item.root)
  if loops.has(turn) { return true }
  taken = @shared.graph.sources(@shared.turns?.taken.get(turn)?.keys() else [])
  holders = taken.filter(list => {
    (item.root == list.root and item.path.starts_with(list.path))
      or @shared.graph.sources(links.inside([list], [:member])).has(item)
  })

  match holders {
    [] => item.path.count(link => link is :element | :member) > 1
    [list] => @loops_around(list.root).all(each_one => loops.has(each_one))
    else => false
  }
}
