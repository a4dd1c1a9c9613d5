// A class's kept order: what its constructor and all other code leave one of its lists in. A method
// that's run alone starts from that.
part of checker

data Kept {
  order: Order,
  step: StepId,
  first: StepId,  // the constructor's last
  leavings: List<Leaving> = [],
}

// Code that started from one order has left the list in less. It's the top level if it has no
// `function`.
data Leaving { function: Site?, before: Order, step: StepId }

data Keeps {
  wanted: Set<Text> = Set(),
  kept: Map<Keep, Kept> = Map(),  // It leaves out those that the scripts say nothing of.
  steps: Map<StepId, Keep> = Map(),  // the `step` that each has had
  sought: Map<StepId, Text> = Map(),  // where a list arrived for want of a kept order
  helpers: Set<Scope> = Set(),  // the functions that only count as parts of their callers
  readers: Map<Scope, Set<Text>> = Map(),  // the names that each root has sought
}

// The value has just been read from an object by this name.
fn Checker.seek(edit self, value: Temp, name: Str) {
  if @is_preview() { return }
  @keeps.sought[@state.value(value).step] = name
  @keeps.readers.get_or_insert(@root, Set()).add(name)
}

// Returns whether the lists with these histories came from any name that wasn't wanted yet.
fn Checker.want(edit self, lasts: [StepId]) -> Bool {
  before = copy @keeps.wanted.size
  @keeps.wanted.extend(@history.ancestors(lasts).filter_map(step => @keeps.sought.get(step)))
  @keeps.wanted.size > before
}

fn Checker.readers_of_kept(self) -> Set<Scope> {
  names = Set.of(@keeps.kept.map((keep, _) => keep.name))
  Set.of(@keeps.readers.filter_map((root, read) => if read.has_any(names) { root } else { none }))
}

// Stands for that list in each object that the run hasn't come to.
fn any_list_ref(keep: Keep) -> Ref { Ref { root: :given(MadeUp.any_list(keep).variable()) } }

// A script or a function is about to be run from its first line.
fn Checker.start_keeping(edit self) {
  for keep, kept in @keeps.kept {
    if not @is_survey() and @keeps.readers.get(@root)?.has(keep.name) != true { continue }
    lists = MadeUp.any_list(keep).variable()
    @state.bind(
      :local(lists),
      @state.hold(Value {
        kind: :container,
        known: Known { likely: kept.order },
        step: kept.step,
        origins: Set.of([Origin.field(lists.name)]),
        refs: [any_list_ref(keep)],
      }),
    )
  }

  if @state.load(made_up_slot(:own_object)) is some(own) { @restore_kept(own) }
}

// Gives each of the object's fields its kept order, if it has one.
fn Checker.restore_kept(edit self, holder: Temp) {
  object = @state.value(holder).object() else return
  if object.is_unfinished { return }
  for name in copy @keeps.wanted {
    kept = @kept_now(@keeps_of(object.classes, name)) else continue
    part = @field_of(holder, name, @history.step(kept.step).site)
    @give_kept(part, kept, object.name)
  }
}

// The list has this kept order. `owner` is what keys call its object, if they can.
fn Checker.give_kept(edit self, list: Temp, kept: Value, owner: Variable?) {
  own = made_up.own_object
  @state.value(list).known = kept.known
  @state.value(list).step = kept.step
  if owner is some(name) {
    order = @shared.table.renamed(kept.known.likely, own, name, Names { program: @names.program })
    @state.value(list).known.likely = order
  } else {
    site = copy @history.step(kept.step).site
    _ = @state.value(list).cut(@shared.table.using_variable(own), site, edit @history)
  }
}

fn Checker.kept_fields(self) -> List<Keep> {
  @keeps.kept.keys().filter(keep => keep.access is :field)
}

// Those of the classes that have the attribute.
fn Checker.keeps_of(self, classes: [Scope], name: Str) -> List<Keep> {
  classes
    .filter(class => @names.program.has_attribute(class, name))
    .map(class => Keep { class, name })
}

// What's true of a list that's any of these, if they all have kept orders.
fn Checker.kept_now(edit self, keeps: [Keep]) -> Value? {
  @state.either_of(keeps.map(keep => made_up_slot(:any_list(keep))), edit @history)
}

// What was known before a call of the lists that its methods' classes keep. If it isn't followed,
// that goes for the watched lists of `keeps` too.
data Shield { saved: Map<Slot, Value> = Map(), keeps: List<Keep> = [] }

// What a call of these methods does to their own classes' lists has been counted where they were
// run alone. So that's undone after the call, by `unshield`.
fn Checker.shield(edit self, methods: [Site], is_followed: Bool) -> Shield {
  if @keeps.kept.is_empty() { return Shield {} }
  program = @names.program
  functions = methods.map(method => program.functions[method])
  if functions.any(function => not function.is_method or @keeps.helpers.has(function.scope)) {
    return Shield {}
  }

  own = @keeps.kept.keys().filter(keep => {
    bases = program.lineage(keep.class)
    functions.any(function => bases.has(function.outer_scopes[0]))
  })

  keeps = if is_followed { [] } else { own }
  if not keeps.is_empty() and edit @purpose is :survey(survey) { survey.put_off = [] }
  slots = own.map(keep => made_up_slot(:any_list(keep))) + @watches_of(keeps)
  Shield { saved: Map.of_pairs(slots.filter_map(slot => (slot, try @state.peek(slot)))), keeps }
}

fn Checker.unshield(edit self, shield: Shield) {
  for slot in @watches_of(shield.keeps) {
    if not shield.saved.has(slot) { @state.forget(slot) }
  }

  for slot, value in shield.saved {
    list = @state.load(slot) else continue
    @state.value(list).known = value.known
    @state.value(list).step = value.step
  }

  if not shield.keeps.is_empty() and edit @purpose is :survey(survey) {
    @note_kept_read(replace(edit survey.put_off, none) else [])
  }
}

// Why a list doesn't meet the need, and the function that spoils its kept order, if that's why.
fn Checker.blame(edit self, last: StepId, need: Need) -> (Blame, Site?) {
  trail = if @history.is_from_kept(last) {
    @history.trail(last, order => @shared.table.meets(order, need))
  } else {
    [last]
  }

  if not @keeps.steps.has(trail[0]) {
    return (@history.blame(last, order => @shared.table.meets(order, need)), none)
  }

  // The list may be of several classes, and have been filtered or sorted since it was read.
  since = trail[1..]
  own = copy @keeps.steps[trail[0]]
  var spoilers = List<(StepId, Leaving)>()
  for step in @history.ancestors([last]) {
    keep = @keeps.steps.get(step) else continue
    kept = @keeps.kept.get(keep) else continue
    if keep.name != own.name or not @suits(@history.step(kept.first).order, since, need) {
      continue
    }

    for leaving in kept.leavings {
      if @suits(leaving.before, since, need)
          and not @suits(@history.step(leaving.step).order, since, need) {
        spoilers.push((kept.first, leaving))
      }
    }
  }

  (first, leaving) = spoilers.min_by(((_, each_one)) => writing_order(each_one.function)) else {
    // It would have failed anyway.
    unspoiled = @history.add_replay(since, @history.step(trail[0]).earlier[0])
    return @blame(unspoiled, need)
  }

  var blame = @history.blame(leaving.step, order => @suits(order, since, need))
  cause = @history.step(@history.trail(leaving.step, order => @suits(order, since, need))[0])
  blame.destroyed = if cause.earlier.is_empty() { none } else { cause }
  blame.established = @history
    .established(first, order => @suits(order, since, need))
    .filter(step => not step.order.is_trivial)
  (blame, leaving.function)
}

// Whether a list in this order would meet the need after these steps.
fn Checker.suits(self, order: Order, steps: [StepId], need: Need) -> Bool {
  @shared.table.meets(@history.replay(steps, order), need)
}

// The top level comes last, since it gets no note.
fn writing_order(function: Site?) -> (Bool, Int, Int, Int) {
  site = function else return (true, 0, 0, 0)
  (false, site.script, site.line, site.id)
}
