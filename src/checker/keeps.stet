// A class's kept order: what its constructor and all other code leave one of its lists in. A method
// that's run alone starts from that.
part of checker

// An attribute of the objects that are of exactly this class.
data Keep { class: Scope, name: Text }

data Kept {
  order: Order,
  step: StepId,
  first: StepId,  // the constructor's last
  leavings: List<Leaving> = [],
}

// Code that started from one order has left the list in less. It's the top level if it has no
// `function`.
data Leaving { function: Site?, before: Order, step: StepId }

data Keeps {
  wanted: Set<Text> = Set(),
  kept: Map<Keep, Kept> = Map(),           // It leaves out those that the scripts say nothing of.
  steps: Map<StepId, Keep> = Map(),        // the `step` that each has had
  sought: Map<StepId, Text> = Map(),       // where a list arrived for want of a kept order
  readers: Map<Scope, Set<Text>> = Map(),  // the names that each root has sought
}

// The value has just been read from an object by this name.
fn Checker.seek(edit self, value: Temp, name: Str) {
  if @side is not none { return }
  @keeps.sought[@state.value(value).step] = name
  @keeps.readers.get_or_insert(@root, Set()).add(name)
}

// Returns whether the lists with these histories came from any name that wasn't wanted yet.
fn Checker.want(edit self, lasts: [StepId]) -> Bool {
  before = copy @keeps.wanted.size
  @keeps.wanted.extend(@history.ancestors(lasts).filter_map(step => @keeps.sought.get(step)))
  @keeps.wanted.size > before
}

fn Checker.readers_of_kept(self) -> Set<Scope> {
  names = Set.of(@keeps.kept.map((keep, _) => keep.name))
  Set.of(@keeps.readers.filter_map((root, read) => if read.has_any(names) { root } else { none }))
}

// Holds what's true now of that list in any object that hasn't been met. No script can use this
// name.
fn unmet_lists(keep: Keep) -> Variable { Variable { scope: keep.class, name: "any {keep.name}" } }

// A script or a function is about to be run from its first line.
fn Checker.start_keeping(edit self) {
  for keep, kept in @keeps.kept {
    if @survey is none and @keeps.readers.get(@root)?.has(keep.name) != true { continue }
    lists = unmet_lists(keep)
    @state.bind(
      :local(lists),
      @state.hold(Value {
        kind: :container,
        known: Known { likely: kept.order },
        step: kept.step,
        origins: Set.of([Origin.field(lists.name)]),
        refs: [Ref { root: :given(lists) }],
      }),
    )
  }

  if @state.load(:local(@own_name())) is some(own)
      and @state.value(own).object()?.is_unfinished == false {
    for name in copy @keeps.wanted { @restore_kept(own, name) }
  }
}

// Gives the object's field its kept order, if it has one.
fn Checker.restore_kept(edit self, holder: Temp, name: Text) {
  object = @state.value(holder).object() else return
  kept = @kept_now(@keeps_of(object.classes, name)) else return
  part = @field_of(holder, name, @history.step(kept.step).site)
  @state.value(part).known = kept.known
  @state.value(part).step = kept.step
}

// Those of the classes that have the attribute.
fn Checker.keeps_of(self, classes: [Scope], name: Str) -> List<Keep> {
  classes
    .filter(class => @names.program.has_attribute(class, name))
    .map(class => Keep { class, name })
}

// What's true of a list that's any of these, if they all have kept orders.
fn Checker.kept_now(edit self, keeps: [Keep]) -> Value? {
  @state.either_of(keeps.map(keep => :local(unmet_lists(keep))), edit @history)
}

// Why a list doesn't meet the need, and the function that spoils its kept order, if that's why.
fn Checker.blame(edit self, last: StepId, need: Need) -> (Blame, Site?) {
  trail = if @history.is_from_kept(last) {
    @history.trail(last, order => @table.meets(order, need))
  } else {
    [last]
  }

  if not @keeps.steps.has(trail[0]) {
    return (@history.blame(last, order => @table.meets(order, need)), none)
  }

  // The list may be of several classes, and have been filtered or sorted since it was read.
  since = trail[1..]
  own = copy @keeps.steps[trail[0]]
  var spoilers = List<(StepId, Leaving)>()
  for step in @history.ancestors([last]) {
    keep = @keeps.steps.get(step) else continue
    kept = @keeps.kept.get(keep) else continue
    if keep.name != own.name or not @suits(@history.step(kept.first).order, since, need) {
      continue
    }

    for leaving in kept.leavings {
      if @suits(leaving.before, since, need)
          and not @suits(@history.step(leaving.step).order, since, need) {
        spoilers.push((kept.first, leaving))
      }
    }
  }

  (first, leaving) = spoilers.min_by(((_, each_one)) => writing_order(each_one.function)) else {
    // It would have failed anyway.
    unspoiled = @history.add_replay(since, @history.step(trail[0]).earlier[0])
    return (@history.blame(unspoiled, order => @table.meets(order, need)), none)
  }

  var blame = @history.blame(leaving.step, order => @suits(order, since, need))
  cause = @history.step(@history.trail(leaving.step, order => @suits(order, since, need))[0])
  blame.destroyed = if cause.earlier.is_empty() { none } else { cause }
  blame.established = @history
    .established(first, order => @suits(order, since, need))
    .filter(step => not step.order.is_trivial)
  (blame, leaving.function)
}

// Whether a list in this order would meet the need after these steps.
fn Checker.suits(self, order: Order, steps: [StepId], need: Need) -> Bool {
  @table.meets(@history.replay(steps, order), need)
}

// The top level comes last, since it gets no note.
fn writing_order(function: Site?) -> (Bool, Int, Int, Int) {
  site = function else return (true, 0, 0, 0)
  (false, site.script, site.line, site.id)
}
