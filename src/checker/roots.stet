// A root is a script or a function that's run from its first line, with nothing known.
part of checker

// Finding what a class keeps takes a walk of all that may spoil it, so that's only done once a
// search has failed for want of it.
fn Checker.run_all(edit self) {
  @study_classes()
  @run_each(copy @plan.scopes)
  while @want(@real_unmet().map(unmet => unmet.step)) {
    @find_kept_orders()
    again = @readers_of_kept()
    @verdicts().unmet.retain((_, unmet) => not again.has(unmet.root))
    @run_each(again)
  }
}

fn Checker.run_each(edit self, wanted: Set<Scope>) {
  program = @names.program
  scripts = program.sources.map(source => source.script.scope)
  for scope in scripts + program.functions.map((_, function) => function.scope) {
    if wanted.has(scope) { _ = @run_alone(scope) }
  }
}

// Runs a script or a function from its first line. Returns false if the scope is neither.
fn Checker.run_alone(edit self, scope: Scope) -> Bool {
  program = @names.program
  script = program.sources[scope.script].script
  if scope == script.scope {
    @start_script(script)
    @run_to_end(script.body)
    return true
  }

  function = program.function_with(scope) else return false
  if function.kind is :expression { return false }
  @start_alone(
    function,
    if function.is_method { program.heirs(function.outer_scopes[0]) } else { [] },
  )
  @run_to_end(function.body)
  true
}

fn Checker.run_to_end(edit self, body: [Statement]) {
  altered_before = Set.of(@shared.altered.keys())
  @block(body)
  @restore_tables(altered_before)
}

// Goes on where the body has ended, by any return or `raise`.
fn Checker.run_to_exits(edit self, body: [Statement], site: Site) {
  @block(body)
  @merge(@take_exit(:returned), site)
  @merge(@take_exit(:thrown), site)
}

fn Checker.start(edit self, root: Scope, is_running: Bool = true) {
  @root = root
  @own = none
  @state = State.new()
  @shared.graph = Graph.new()
  @evaluated = Evaluated {}
  if edit @purpose is :survey(survey) {
    survey.made.clear()
    survey.watches.clear()
    survey.rekeyed.clear()
  }

  @names.objects.clear()
  @shared.later = Later {}
  @imports = Imports {}
  @shared.closures = Closures {}
  @flow.exits.clear()
  @calls.frames.clear()
  @calls.running = if is_running { Set.of([root]) } else { Set() }
}

fn Checker.start_script(edit self, script: syntax.Script) {
  @start(script.scope, is_running: not script.has_unknown_names)
  @start_keeping()
}

// Gets ready to run a function as any caller might, with nothing known of its arguments. A
// method's object is of one of the `classes`.
fn Checker.start_alone(edit self, function: Function, classes: List<Scope>) {
  @start(function.scope)
  @calls.frames.push(Frame { function: function.site, scope: function.scope, call: none })
  for parameter in function.parameters {
    value = @unknown_argument(function, parameter)
    if function.own_object() == parameter.variable {
      @shape_self(parameter.variable, value, classes, function.is_constructor(), function.site)
    }

    @bind_parameter(parameter.variable, value, function.site)
  }

  @start_keeping()
}
