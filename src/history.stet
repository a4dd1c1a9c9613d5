// Remembers how each list came by its order, to find the line that established or destroyed it.
import ./order { Order }
import ./projection { Projection }
import ./syntax { Site }

// `words` goes on from a line's number, in a report.
pub table Event | words: Str {
  arrived       | "it comes from here"
  built         | "it's built here"
  sorted        | "it's sorted again"
  either_way    | "it's sorted in a direction that isn't known"
  reversed      | "it's reversed"
  filtered      | "it's filtered"
  mapped        | "its items are turned into other values"
  added         | "items are added"
  inserted      | "an item is inserted without regard to it"
  replaced      | "items are replaced"
  shuffled      | "it's shuffled"
  sliced        | "it's sliced by a step that may be negative"
  edited        | "something that its key reads is changed"
  rebound       | "the name may now stand for another list"
  handed        | "it's passed to code that may change it"
  called        | "the call may change it"
  aliased       | "it may be changed under another name"
  checked       | "it's checked"
  broke_off     | "a sort may fail halfway"
  joined        | "paths that order it differently meet"
  revisited     | "the loop's turns order it differently"
  kept          | "its class doesn't keep it"
}

pub type StepId = Size

// `order` is what's known after the step. A step has two earlier ones where paths meet. For a
// loop that's `:revisited`, the second is from the last time that it was walked.
pub data Step {
  site: Site,
  event: Event,
  order: Order,
  earlier: List<StepId> = [],
  projection: Projection? = none,
}

pub type History {
  steps: List<Step> = [],
  from_kept: Set<StepId> = Set(),  // those that go back to a class's kept order
}

pub fn History.new() -> History { History {} }

pub fn History.add(edit self, take step: Step) -> StepId {
  require step.earlier.all(id => id < @steps.size)

  if step.event is :kept or step.earlier.any(id => @from_kept.has(id)) {
    @from_kept.add(@steps.size)
  }

  @steps.push(step)
  @steps.size - 1
}

// The next step gets this number.
pub fn History.size(self) -> Size { @steps.size }

pub fn History.step(self, id: StepId) -> read Step { @steps[id] }

pub fn History.is_from_kept(self, id: StepId) -> Bool { @from_kept.has(id) }

// These steps, and all that led to them.
pub fn History.ancestors(self, lasts: [StepId]) -> List<StepId> {
  var found = Set.of(lasts), at = 0
  while at < found.size {
    found.extend(@steps[found.key_at(at)].earlier)
    at += 1
  }

  found.into_list()
}

// Why a list doesn't meet a need.
pub data Blame {
  established: List<Step> = [],  // where it had met the need
  destroyed: Step? = none,       // where it stopped, which may be where paths meet
  latest: Step? = none,          // where it got the order that it has instead, if that's later
  start: Step? = none,           // where it began, if nothing else is to blame
}

// A step, and the projections that lead from its list to the one that's asked about.
data Cursor { id: StepId, projections: List<Projection> = [] }

fn History.earlier(self, cursor: Cursor) -> List<Cursor> {
  step = @steps[cursor.id]
  var projections = copy cursor.projections
  if step.projection is some(projection) { projections.insert(0, projection) }
  step.earlier.map(id => Cursor { id, projections })
}

// A loop's last walk is no path of the script, so it's only a cause if it saw the order lost.
fn History.causes(self, cursor: Cursor, is_met: fn(Order) -> Bool) -> List<Cursor> {
  earlier = @earlier(cursor)
  if @steps[cursor.id].event is not :revisited { return earlier }
  [this_walk, last_walk] = earlier else panic("a loop is revisited with one earlier walk")
  is_lost = is_met(@order_at(this_walk)) and not is_met(@order_at(last_walk))
  [if is_lost { last_walk } else { this_walk }]
}

// Whether a loop is about to fill the list again, so that its order is only the last walk's.
fn History.is_refilled(self, cursor: Cursor) -> Bool {
  step = @steps[cursor.id]
  step.event is :revisited and @steps[step.earlier[0]].order.is_trivial
}

// The order that the list in question would have had, if it had been made right after this step.
fn History.order_at(self, cursor: Cursor) -> Order {
  var order = copy @steps[cursor.id].order
  for projection in cursor.projections { order = projection.apply(order) }
  order
}

// Follows one path back from `last`, on which the need isn't met.
pub fn History.blame(self, last: StepId, is_met: fn(Order) -> Bool) -> Blame {
  var blame = Blame {}, cursor = Cursor { id: last }
  loop {
    step = @steps[cursor.id]
    earlier = @causes(cursor, is_met)
    met = earlier.filter(each_one => is_met(@order_at(each_one)))
    unmet = earlier.first_where(each_one => not met.has(each_one))
    is_open = blame.destroyed is none and blame.latest is none

    // A line that destroys the order says more than the end of the branch that it's in.
    if not met.is_empty() and (unmet is none or blame.destroyed is none) {
      held = met.filter(each_one => not @is_refilled(each_one))
      sources = @sources(held, is_met).filter(source => not source.order.is_trivial)
      if not sources.is_empty() or (unmet is none and is_open) {
        blame.established = sources
        blame.destroyed = step
      }
    }

    if met.is_empty() and sets_order(step) {
      is_on_other_path = blame.latest is none and blame.destroyed?.event == :joined
      if is_open or is_on_other_path { blame.latest = step }
    } else if is_open and earlier.is_empty() {
      blame.start = step
    }

    cursor = unmet else return blame
  }
}

// The steps of that path, from the earliest on. It starts at a class's kept order, if it has one.
pub fn History.trail(self, last: StepId, is_met: fn(Order) -> Bool) -> List<StepId> {
  var trail: List<StepId> = [last], cursor = Cursor { id: last }
  while @steps[cursor.id].event is not :kept {
    earlier = @causes(cursor, is_met)
    cursor = earlier.first_where(each_one => not is_met(@order_at(each_one))) else break
    trail.push(cursor.id)
  }

  trail.reversed()
}

// The order that these steps would have left a list in, if it had had this one. It's only for
// choosing whom to blame.
pub fn History.replay(self, steps: [StepId], start: Order) -> Order {
  var order = copy start
  for id in steps { order = @steps[id].applied_to(order) }
  order
}

// Adds those steps again, for the list that `start` is a step of, and returns the last.
pub fn History.add_replay(edit self, steps: [StepId], start: StepId) -> StepId {
  var last = start
  for id in steps {
    step = copy @steps[id]
    if step.event is :joined | :revisited { continue }
    last = @add(Step { ..step, order: step.applied_to(copy @steps[last].order), earlier: [last] })
  }

  last
}

fn Step.applied_to(self, take order: Order) -> Order {
  match @event {
    :filtered => order.after_filter(@order.fixed)
    :sorted | :checked => Order { ..order, is_trivial: false }.after_sort(@order.keys)
    :reversed => order.reversed()
    :mapped if @projection is some(projection) => projection.apply(order)
    :built | :joined | :revisited => order
    else => @order
  }
}

fn sets_order(step: Step) -> Bool {
  if step.event is :either_way { return true }
  not step.order.keys.is_empty()
    and step.event is :built | :sorted | :reversed | :inserted | :mapped | :checked
}

// On each path to `last`, the last sort, or else the step since which the need has been met.
pub fn History.established(self, last: StepId, is_met: fn(Order) -> Bool) -> List<Step> {
  @sources([Cursor { id: last }], is_met)
}

fn History.sources(self, lasts: [Cursor], is_met: fn(Order) -> Bool) -> List<Step> {
  var seen = Set.of(lasts.map(cursor => cursor.id)), waiting = copy lasts, found = List<StepId>()
  while waiting.pop() is some(cursor) {
    step = @steps[cursor.id]
    earlier = @earlier(cursor)

    // An empty list is in every order, but what fills it decides which one it keeps.
    was_met = earlier.all(each_one => {
      before = @order_at(each_one)
      is_met(before)
        and (step.event is :joined | :revisited or step.order.is_trivial or not before.is_trivial)
    })

    if earlier.is_empty() or step.event is :sorted or not was_met {
      found.push(cursor.id)
    } else {
      waiting.extend(earlier.filter(each_one => seen.add(each_one.id)))
    }
  }

  // That a list is empty on some paths is only worth saying if there's nothing else to say.
  steps = found.sorted().map(id => @steps[id])
  ordered = steps.filter(step => not step.order.is_trivial)
  if ordered.is_empty() { steps } else { ordered }
}
