// Code that's run alone doesn't see what other code has set up, such as the key that a constructor
// keeps. So that code is run once by itself, and what it has put where is looked at afterward.
part of checker

// What a script or a function has left. `own` is as in a Checker.
data Scene {
  graph: Graph,
  closures: Closures,
  own: (Variable, List<Scope>)?,
  contexts: Map<(Int, Site), Int>,
  turns: Turns?,
}

data Scenes {
  by_scope: Map<Scope, Scene> = Map(),
  keys: Map<Home, HomeReads> = Map(),
  calls: Map<Site, List<Read>> = Map(),  // what each function reads, if it's called with an item
  owners: Map<(Keep, Overlap), List<Owner>> = Map(),
  sharers: Map<(Keep, Keep, Overlap), List<Owner>> = Map(),
}

// A checker that has just run the scope. Returns none if that has no lines of its own.
fn Checker.revisit(edit self, scope: Scope) -> Checker? {
  if not @scenes.by_scope.has(scope) {
    var runner = Checker(@names.program, @plan, copy @orderings, :record)
    runner.turns = Turns {}
    swap(edit @table.bodies, edit runner.table.bodies)
    has_lines = runner.run_alone(scope)
    swap(edit @table.bodies, edit runner.table.bodies)
    if not has_lines { return none }
    runner.graph.rest()
    _ = runner.graph.sources([])  // Each copy would otherwise work out the edges again.
    @scenes.by_scope[scope] = Scene {
      graph: runner.graph,
      closures: runner.closures,
      own: runner.own,
      contexts: runner.contexts,
      turns: runner.turns,
    }
  }

  Scene { graph, closures, own, contexts, turns } = copy @scenes.by_scope[scope]
  Checker {
    ..Checker(@names.program, @plan, copy @orderings, :review),
    root: scope,
    graph,
    closures,
    own,
    contexts,
    turns,
  }
}
