// Code that's run alone doesn't see what other code has set up, such as the key that a constructor
// keeps. So that code is run once by itself, and what it has put where is looked at afterward.
part of checker

// What a script or a function has left. `own` is as in a Checker.
data Scene {
  graph: Graph,
  closures: Closures,
  own: (Variable, List<Scope>)?,
  contexts: Map<(Int, Site), Int>,
  turns: Turns?,
}

// The scenes, and the answers that helpers have given, so that no question is asked twice.
data Scenes {
  by_scope: Map<Scope, Scene> = Map(),
  keys: Map<Home, HomeReads> = Map(),
  calls: Map<Site, List<Read>> = Map(),  // what each function reads, if it's called with an item
  anew: Map<(Site, List<Link>), Bool> = Map(),  // what `makes_anew` has found
  owners: Map<(Keep, Overlap), List<Owner>> = Map(),
  sharers: Map<(Keep, Keep, Overlap), List<Owner>> = Map(),
}

// A checker that has just run the scope. Returns none if that has no lines of its own.
fn Checker.revisit(edit self, scope: Scope) -> Checker? {
  if not @scenes.by_scope.has(scope) {
    var runner = Checker(@names.program, @plan, copy @orderings, :record)
    runner.shared.turns = Turns {}
    has_lines = @with_helper(edit runner, (edit helper) => helper.run_alone(scope))
    if not has_lines { return none }
    runner.shared.graph.rest()
    _ = runner.shared.graph.sources([])  // Each copy would otherwise work out the edges again.
    Shared { graph, closures, contexts, turns, .. } = take runner.shared
    @scenes.by_scope[scope] = Scene { graph, closures, own: runner.own, contexts, turns }
  }

  Scene { graph, closures, own, contexts, turns } = copy @scenes.by_scope[scope]
  var viewer = Checker(@names.program, @plan, copy @orderings, :review)
  viewer.root = scope
  viewer.own = own
  viewer.shared = Shared { graph, closures, contexts, turns }
  viewer
}
