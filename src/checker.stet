// Walks through the scripts as Python would run them, carrying what's known of each list's order.
part checker/aliases
part checker/branches
part checker/callbacks
part checker/callers
part checker/calls
part checker/changes
part checker/classes
part checker/dicts
part checker/exceptions
part checker/expressions
part checker/filters
part checker/functions
part checker/generators
part checker/holdings
part checker/imports
part checker/indexes
part checker/insertions
part checker/keeps
part checker/keys
part checker/lists
part checker/loops
part checker/managers
part checker/methods
part checker/objects
part checker/owners
part checker/parts
part checker/places
part checker/previews
part checker/properties
part checker/runs
part checker/scenes
part checker/searches
part checker/sharers
part checker/sorts
part checker/statements
part checker/strangers
part checker/streams
part checker/surveys
part checker/sweeps
part checker/tables
part checker/tuples
part checker/watches
part checker/yields

import ./bookmarks { Bookmark, Edition, Spot }
import ./choices { Assigned, Choice, Choices }
import ./edits { Change, Depth, Edit, Orderings, Read }
import ./findings { Finding, Use }
import ./formulas { Formula, Indexed, Part, Writer }
import ./history { Blame, Event, History, Step, StepId }
import ./library
import ./links { Graph, Link, Ref, Root }
import ./names { Constants, Meaning, Member, Names, Program }
import ./order { Key, Order, Term }
import ./passes { Fill, Pass, Pin, Split }
import ./projection { Column, Projection }
import ./readings
import ./relevance { Plan }
import ./state { Slot, State, Temp }
import ./syntax { Arm, Call, Constant, Exit, Expr, Function, Scope, Site, Statement, Variable }
import ./terms { Need, Table }
import ./values { Cause, Kind, Known, Maker, Object, Origin, Piece, Signs, Tag, Value }

type Checker {
  names: Names,
  plan: read Plan,
  purpose: Purpose,
  shared: Shared = Shared {},
  history: History = History.new(),
  state: State = State.new(),
  given: Map<(Int, Site), List<Ref>> = Map(),  // what each expression last gave, in each context
  // the calls and paths that were last followed, so that their names needn't be gone by
  settled: Set<(Int, Site)> = Set(),
  viewed: Map<(Int, Site), Temp> = Map(),  // the dict of each call such as `groups.values()`
  imports: Imports = Imports {},
  scenes: Scenes = Scenes {},
  orderings: Frozen<Orderings>,
  ordering_reads: Set<Read> = Set(),  // all that any of them reads
  ordering_variables: Set<Variable> = Set(),  // the variables among those
  running: Set<Scope> = Set(),  // the scopes that have been followed from their first line
  exits: Map<Exit, State> = Map(),  // the states in which a return, a break and so on were reached
  // what's true at the top of each loop in the current nest
  heads: Map<(Int, Site), State> = Map(),
  loop_depth: Size = 0,
  catchers: Size = 0,  // how many try and with blocks are open
  frames: List<Frame> = [],
  managers: List<Managed> = [],
  passed: List<(Variable, Formula)> = [],  // the callers' variables that parameters stand for
  context: Int = 0,  // numbers the chain of calls that led here
  calls_beneath: Size = 0,  // how many calls have been followed since the outermost began
  trial: Trial? = none,  // It's none unless a generator is being tried out.
  root: Scope = Scope { script: 0, id: 0 },  // the script or the function that's being run alone
  own: (Variable, List<Scope>)? = none,  // its `self`, and the classes that this may be of
  keeps: Keeps = Keeps {},
  anew: Map<(Site, List<Link>), Bool> = Map(),  // what `makes_anew` has found
  groupings: Map<(Int, Site), Use> = Map(),     // those that have been kept for later
}

// What a preview works on together with the run that it's made for.
data Shared {
  table: Table = Table.new(),
  contexts: Map<(Int, Site), Int> = Map(),  // the number of each call, by the context that it's in
  graph: Graph = Graph.new(),
  later: Later = Later {},
  closures: Closures = Closures {},
  turns: Turns? = none,  // Only a record, and the previews that it makes, note these.

  // These are found from all the scripts. A record and a probe do without them.
  assigned: Assigned = Assigned.empty(),
  has_inserts: Bool = false,  // Searches leave no bookmarks otherwise.
  tables: List<Constants> = [],
  altered: Map<Variable, Cause> = Map(),  // the tables that a line leaves in another order
}

// It knows nothing yet but what the classes' orderings read.
fn Checker.new(
  program: Program,
  plan: Plan,
  take orderings: Frozen<Orderings>,
  take purpose: Purpose,
) -> Checker {
  Checker { names: Names { program }, plan, orderings, purpose }
}

pub fn check(program: Program) -> List<Finding> {
  assigned = Assigned.new(program)
  plan = relevance.plan(program, assigned)
  var altered = Map<Variable, Cause>()

  // A line that changes a table may be walked after a search that trusted it.
  loop {
    var checker = Checker(program, plan, Frozen.of(Map()), :judge(Verdicts {}))
    checker.shared = Shared {
      assigned: copy assigned,
      has_inserts: plan.has_inserts,
      tables: plan.tables,
      altered,
    }

    checker.run_all()
    if checker.shared.altered.size == altered.size { return checker.findings() }

    altered = checker.shared.altered
  }
}

// Finding what a class keeps takes a walk of all that may spoil it, so that's only done once a
// search has failed for want of it.
fn Checker.run_all(edit self) {
  @study_classes()
  @run_each(copy @plan.scopes)
  while @want(@real_unmet().map(unmet => unmet.step)) {
    @find_kept_orders()
    again = @readers_of_kept()
    @verdicts().unmet.retain((_, unmet) => not again.has(unmet.root))
    @run_each(again)
  }
}

fn Checker.run_each(edit self, wanted: Set<Scope>) {
  program = @names.program
  scripts = program.sources.map(source => source.script.scope)
  for scope in scripts + program.functions.map((_, function) => function.scope) {
    if wanted.has(scope) { _ = @run_alone(scope) }
  }
}

// Runs a script or a function from its first line. Returns false if the scope is neither.
fn Checker.run_alone(edit self, scope: Scope) -> Bool {
  program = @names.program
  script = program.sources[scope.script].script
  if scope == script.scope {
    @start_script(script)
    @run_to_end(script.body)
    return true
  }

  function = program.function_with(scope) else return false
  if function.kind is :expression { return false }
  @start_alone(
    function,
    if function.is_method { program.heirs(function.outer_scopes[0]) } else { [] },
  )
  @run_to_end(function.body)
  true
}

fn Checker.start(edit self, root: Scope, is_running: Bool = true) {
  @root = root
  @own = none
  @state = State.new()
  @shared.graph = Graph.new()
  @given.clear()
  @settled.clear()
  @viewed.clear()
  if edit @purpose is :survey(survey) {
    survey.made.clear()
    survey.watches.clear()
    survey.rekeyed.clear()
  }

  @names.objects.clear()
  @shared.later = Later {}
  @imports = Imports {}
  @shared.closures = Closures {}
  @groupings.clear()
  @exits.clear()
  @frames.clear()
  @running = if is_running { Set.of([root]) } else { Set() }
}

fn Checker.start_script(edit self, script: syntax.Script) {
  @start(script.scope, is_running: not script.has_unknown_names)
  @start_keeping()
}

// Gets ready to run a function as any caller might, with nothing known of its arguments. A
// method's object is of one of the `classes`.
fn Checker.start_alone(edit self, function: Function, classes: List<Scope>) {
  @start(function.scope)
  @frames.push(Frame { function: function.site, scope: function.scope, call: none })
  for parameter in function.parameters {
    value = @unknown_argument(function, parameter)
    if function.own_object() == parameter.variable {
      @shape_self(parameter.variable, value, classes, function.is_constructor(), function.site)
    }

    @bind_parameter(parameter.variable, value, function.site)
  }

  @start_keeping()
}

fn Checker.unknown_argument(edit self, function: Function, parameter: syntax.Parameter) -> Temp {
  temp = @arrival(function.site, parameter.variable.name)
  refs = @unknown_refs(parameter)
  @state.value(temp).refs = refs
  temp
}

fn Checker.unknown_refs(edit self, parameter: syntax.Parameter) -> List<Ref> {
  var refs: List<Ref> = [Ref { root: :given(parameter.variable) }]
  if parameter.fallback?.form is some(:variable(variable)) { refs.append(@all_held(variable)) }
  if parameter.fallback is some(fallback) and @function_named(fallback) is some(function) {
    refs.push(@function_ref(function))
  }

  refs
}

// A value that's new, and that nothing else refers to.
fn Checker.fresh(edit self, site: Site, kind: Kind, order: Order = Order {}) -> Temp {
  step = @history.add(Step { site, event: :built, order })
  @hold_new(Value { kind, known: Known.exactly(order), step, origins: @origins(site) }, site)
}

fn Checker.hold_new(edit self, take value: Value, site: Site) -> Temp {
  if value.kind is not :plain { value.refs = [Ref { root: :built(@context, site) }] }
  if value.kind is not :plain and @loop_depth > 0 { @state.make_way(@context, site) }
  value.is_new = true
  @state.hold(value)
}

// A value from elsewhere. It's taken to be none of the other lists, unless they have its `name`.
fn Checker.arrival(edit self, site: Site, name: Str? = none) -> Temp {
  step = @history.add(Step { site, event: :arrived, order: Order {} })
  origins = if name is some(field) { Set.of([Origin.field(field)]) } else { @origins(site) }
  refs: List<Ref> = [Ref { root: :returned(@context, site) }]
  @state.hold(Value { kind: :unknown, step, origins, refs, is_shared: true })
}

// An item of some container.
fn Checker.taken(edit self, site: Site) -> Temp {
  temp = @arrival(site)
  @state.value(temp).is_taken = true
  temp
}

// A new list with the same items, and so with the same order and history.
fn Checker.copy_of(edit self, source: Temp, site: Site) -> Temp {
  Value { known, step, is_empty, signs, .. } = copy @state.value(source)
  list = Value { kind: :container, known, step, origins: @origins(site), is_empty }
  @hold_new(Value { ..list, signs: signs.in_a_list() }, site)
}

// An iterator over the list, which only has the list's order until that's changed.
fn Checker.view_of(edit self, source: Temp, site: Site) -> Temp {
  Value { kind, known, step, origins, watched, refs, signs, .. } = copy @state.value(source)
  @state.hold(Value {
    kind,
    known,
    step,
    origins: @origins(site),
    watched: watched.union(origins),
    refs,
    signs,
  })
}

fn Checker.known(self, list: Temp) -> Known { @state.value(list).known }

fn Checker.origins(self, site: Site) -> Set<Origin> { Set.of([Origin.made(@context, site)]) }

// Gives a list that was just made its order.
fn Checker.learn(edit self, list: Temp, known: Known, site: Site, event: Event) {
  @state.value(list).learn(known, Cause { site, event }, edit @history)
}

// Code that isn't followed runs here.
fn Checker.unseen(edit self, site: Site) {
  @state.doubt()
  @may_raise(site)
}

fn Checker.writer(self) -> Writer { Writer { names: @names } }

fn Checker.as_written(self) -> Writer { Writer { names: @names, is_as_written: true } }
