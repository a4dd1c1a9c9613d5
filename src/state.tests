import ./order { Key }

const site = Site { script: 0, line: 1, id: 0 }
const by_date = Order { keys: [Key { term: 0 }] }
const appended = Cause { site, event: :added }

fn local(name: Str) -> Slot { :local(Variable { scope: Scope { script: 0, id: 0 }, name }) }

// A state in which `a` and `b` are two lists, each sorted by date.
fn two_lists(edit history: History) -> State {
  var state = State.new()
  for name in ["a", "b"] {
    step = history.add(Step { site, event: :sorted, order: by_date })
    origins = Set.of([values.Origin.field(name)])
    temp = state.hold(Value { kind: :container, known: Known.exactly(by_date), step, origins })
    state.bind(local(name), temp)
  }

  state.unwind(Mark { temps: 0, passes: 0 })
  state
}

fn State.get(edit self, slot: Slot) -> Temp { @load(slot) else panic("it isn't bound") }

fn State.known(edit self, slot: Slot) -> Known {
  temp = @get(slot)
  @value(temp).known
}

fn State.alias(edit self, slot: Slot, source: Slot) {
  temp = @get(source)
  @bind(slot, temp)
}

fn State.append(edit self, slot: Slot, edit history: History) {
  temp = @get(slot)
  @change(temp, Known {}, appended, edit history)
}

test "a change reaches every name of a list, and no other list" {
  var history = History.new(), state = two_lists(edit history)
  state.alias(local("c"), local("a"))
  state.append(local("c"), edit history)
  expect state.known(local("a")) == Known {}
  expect state.known(local("b")) == Known.exactly(by_date)
}

test "a name that may be either list can destroy an order, but can't establish one" {
  var history = History.new(), state = two_lists(edit history), other = copy state
  state.alias(local("c"), local("a"))
  other.alias(local("c"), local("b"))
  expect state.merge(other, site, edit history)
  expect state.known(local("c")) == Known.exactly(by_date)

  temp = state.get(local("c"))
  state.change(temp, Known.exactly(by_date.reversed()), appended, edit history)
  expect state.known(local("c")).certain == by_date.reversed()
  expect state.known(local("a")) == Known {} and state.known(local("b")) == Known {}
}

test "merging a state with itself changes nothing" {
  var history = History.new(), state = two_lists(edit history)
  state.alias(:place(7), local("a"))
  expect not state.merge(copy state, site, edit history)
}

test "unseen code leaves orders likely but not certain, and may reassign a place" {
  var history = History.new(), state = two_lists(edit history)
  state.alias(:place(7), local("a"))
  state.doubt()
  expect state.known(local("b")) == Known { likely: by_date }

  temp = state.get(local("a"))
  state.change(temp, Known.exactly(by_date), appended, edit history)
  expect state.known(:place(7)) == Known { likely: by_date }
}

test "a change to a shared list makes every other list uncertain" {
  var history = History.new(), state = two_lists(edit history)
  temp = state.get(local("a"))
  state.share(temp)
  state.append(local("a"), edit history)
  expect state.known(local("b")) == Known { likely: by_date }
}

test "a place that only one branch has sorted isn't sorted" {
  var history = History.new(), state = two_lists(edit history), other = copy state
  state.alias(:place(7), local("a"))
  _ = state.merge(other, site, edit history)
  expect state.known(:place(7)) == Known {}
}
