// Walks through the scripts as Python would run them, carrying what's known of each list's order.
part checker/aliases
part checker/branches
part checker/budgets
part checker/callbacks
part checker/callers
part checker/calls
part checker/changes
part checker/classes
part checker/dicts
part checker/exceptions
part checker/expressions
part checker/filters
part checker/functions
part checker/generators
part checker/holdings
part checker/imports
part checker/indexes
part checker/insertions
part checker/keeps
part checker/keys
part checker/lists
part checker/loops
part checker/managers
part checker/methods
part checker/objects
part checker/owners
part checker/partials
part checker/parts
part checker/places
part checker/previews
part checker/properties
part checker/results
part checker/roots
part checker/runs
part checker/scenes
part checker/searches
part checker/sharers
part checker/sorts
part checker/statements
part checker/strangers
part checker/streams
part checker/surveys
part checker/sweeps
part checker/tables
part checker/tuples
part checker/watches
part checker/yields

import ./bookmarks { Bookmark, Edition, Spot }
import ./choices { Assigned, Choice, Choices }
import ./edits { Change, Depth, Edit, Orderings, Read }
import ./findings { Finding, Use }
import ./formulas { Formula, Indexed, Part, Writer }
import ./history { Blame, Event, History, Step, StepId }
import ./library { Gives }
import ./links { Graph, Link, Ref, Root }
import ./made_up { MadeUp, is_made_up }
import ./names { Constants, Meaning, Member, Names, Program }
import ./order { Key, Order, Term }
import ./passes { Fill, Pass, Pin, Split }
import ./projection { Column, Projection }
import ./readings
import ./relevance { Plan }
import ./state { Slot, State, Temp }
import ./syntax { Arm, Call, Constant, Exit, Expr, Function, Scope, Site, Statement, Variable }
import ./terms { Need, Table }
import ./values {
  Access, Cause, Keep, Kind, Known, Maker, Object, Origin, Piece, Signs, Tag, Value,
}

type Checker {
  // What the run is for, and whether it's on a detour. runs.stet explains these.
  purpose: Purpose,
  imports: Imports = Imports {},
  trial: Trial? = none,

  // What it reads.
  names: Names,
  plan: read Plan,
  orderings: Frozen<Orderings>,

  // Where it has come to.
  root: Scope = Scope { script: 0, id: 0 },  // the script or the function that's being run alone
  own: (Variable, List<Scope>)? = none,      // its `self`, and the classes that this may be of
  context: Int = 0,                          // numbers the chain of calls that led here
  calls: Calls = Calls {},
  flow: Flow = Flow {},

  // What it knows there.
  state: State = State.new(),
  history: History = History.new(),
  evaluated: Evaluated = Evaluated {},
  shared: Shared = Shared {},

  // What it has found out about all the scripts. A helper starts with none of this.
  compared: Compared = Compared {},
  keeps: Keeps = Keeps {},
  scenes: Scenes = Scenes {},
}

// What a preview works on together with the run that it's made for.
data Shared {
  table: Table = Table.new(),
  contexts: Map<(Int, Site), Int> = Map(),  // the number of each call, by the context that it's in
  graph: Graph = Graph.new(),
  later: Later = Later {},
  closures: Closures = Closures {},
  turns: Turns? = none,  // Only a record, and the previews that it makes, note these.

  // These are found from all the scripts. A record and a probe do without them.
  assigned: Assigned = Assigned.empty(),
  has_inserts: Bool = false,  // Searches leave no bookmarks otherwise.
  tables: List<Constants> = [],
  altered: Map<Variable, Cause> = Map(),  // the tables that a line leaves in another order
}

// It knows nothing yet but what the classes' orderings read.
fn Checker.new(
  program: Program,
  plan: Plan,
  take orderings: Frozen<Orderings>,
  take purpose: Purpose,
) -> Checker {
  Checker { names: Names { program }, plan, orderings, purpose }
}

pub fn check(program: Program) -> List<Finding> {
  assigned = Assigned.new(program)
  plan = relevance.plan(program, assigned)
  var altered = Map<Variable, Cause>()

  // A line that changes a table may be walked after a search that trusted it.
  loop {
    var checker = Checker(program, plan, Frozen.of(Map()), :judge(Verdicts {}))
    checker.shared = Shared {
      assigned: copy assigned,
      has_inserts: plan.has_inserts,
      tables: plan.tables,
      altered,
    }

    checker.run_all()
    if checker.shared.altered.size == altered.size { return checker.findings() }

    altered = checker.shared.altered
  }
}

fn Checker.unknown_argument(edit self, function: Function, parameter: syntax.Parameter) -> Temp {
  temp = @arrival(function.site, parameter.variable.name)
  refs = @unknown_refs(parameter)
  @state.value(temp).refs = refs
  temp
}

fn Checker.unknown_refs(edit self, parameter: syntax.Parameter) -> List<Ref> {
  var refs: List<Ref> = [Ref { root: :given(parameter.variable) }]
  if parameter.fallback?.form is some(:variable(variable)) { refs.append(@all_held(variable)) }
  if parameter.fallback is some(fallback) and @function_named(fallback) is some(function) {
    refs.push(@function_ref(function))
  }

  refs
}

// A value that's new, and that nothing else refers to.
fn Checker.fresh(edit self, site: Site, kind: Kind, order: Order = Order {}) -> Temp {
  step = @history.add(Step { site, event: :built, order })
  @hold_new(Value { kind, known: Known.exactly(order), step, origins: @origins(site) }, site)
}

fn Checker.hold_new(edit self, take value: Value, site: Site) -> Temp {
  if value.kind is not :plain { value.refs = [Ref { root: :built(@context, site) }] }
  if value.kind is not :plain and @flow.loop_depth > 0 { @state.make_way(@context, site) }
  value.is_new = true
  @state.hold(value)
}

// A value from elsewhere. It's taken to be none of the other lists, unless they have its `name`.
fn Checker.arrival(edit self, site: Site, name: Str? = none) -> Temp {
  step = @history.add(Step { site, event: :arrived, order: Order {} })
  origins = if name is some(field) { Set.of([Origin.field(field)]) } else { @origins(site) }
  refs: List<Ref> = [Ref { root: :returned(@context, site) }]
  @state.hold(Value { kind: :unknown, step, origins, refs, is_shared: true })
}

// An item of some container.
fn Checker.taken(edit self, site: Site) -> Temp {
  temp = @arrival(site)
  @state.value(temp).is_taken = true
  temp
}

// A new list with the same items, and so with the same order and history.
fn Checker.copy_of(edit self, source: Temp, site: Site) -> Temp {
  Value { known, step, is_empty, signs, .. } = copy @state.value(source)
  list = Value { kind: :container, known, step, origins: @origins(site), is_empty }
  @hold_new(Value { ..list, signs: signs.in_a_list() }, site)
}

// An iterator over the list, which only has the list's order until that's changed.
fn Checker.view_of(edit self, source: Temp, site: Site) -> Temp {
  Value { kind, known, step, origins, iterated, refs, signs, .. } = copy @state.value(source)
  @state.hold(Value {
    kind,
    known,
    step,
    origins: @origins(site),
    iterated: iterated.union(origins),
    refs,
    signs,
  })
}

fn Checker.known(self, list: Temp) -> Known { @state.value(list).known }

fn Checker.origins(self, site: Site) -> Set<Origin> { Set.of([Origin.made(@context, site)]) }

// Gives a list that was just made its order.
fn Checker.learn(edit self, list: Temp, known: Known, site: Site, event: Event) {
  @state.value(list).learn(known, Cause { site, event }, edit @history)
}

// Code that isn't followed runs here.
fn Checker.unseen(edit self, site: Site) {
  @state.doubt()
  @may_raise(site)
}

fn Checker.writer(self) -> Writer { Writer { names: @names } }

fn Checker.as_written(self) -> Writer { Writer { names: @names, is_as_written: true } }
