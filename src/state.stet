// Which value each name has at one point of a script. Names that surely stand for one list share a
// Value, so a change reaches them all. Those that only may are told by their origins, and keep just
// what's true whether or not the change was to them.
part state/entries
part state/merging
part state/parts
part state/searched

import ./bookmarks { Bookmark, Edition }
import ./history { Event, History, Step, StepId }
import ./links { Link, Ref }
import ./order { Order, Term }
import ./passes { Pass }
import ./syntax { Scope, Site, Variable }
import ./terms { Table }
import ./values { Cause, Known, Origin, Piece, Tag, Value, ValueId }

pub type Slot =
  | local(Variable)  // Only the code that's being followed can assign it.
  | place(Term)      // Other code can assign it too, as with self.waiting.
  | element(Term)    // A change to a container can also move it, as with groups[0].

// Holds a value while the rest of its statement is worked out, which may change that value.
pub type Temp = Size

// A path is unlikely if it needs a `with` to swallow an exception. That can make a sort needed, but
// doesn't make a search fail.
pub type Reach = unreachable | unlikely | reachable

pub type State {
  pub reach: Reach = :reachable,
  pub passes: List<Pass> = [],            // those of each running `for`, from the outermost in
  pub imported: Map<Size, Bool> = Map(),  // whether each script that may have been run surely has
  slots: Map<Slot, ValueId> = Map(),
  temps: List<ValueId> = [],
  values: List<Value> = [],
  // For a place that has a kept order, the slots that say what that is on a path which hasn't
  // loaded it.
  kept: Map<Slot, List<Slot>> = Map(),
  part_count: Size = 0,  // how many values only other values held, when they were last counted
}

pub fn State.new() -> State { State {} }

// It holds nothing, so it's only for merging other states into.
pub fn State.unreachable() -> State { State { reach: :unreachable } }

pub fn State.make_unlikely(edit self) {
  if @reach is :reachable { @reach = :unlikely }
}

pub fn State.value(self, temp: Temp) -> edit Value { @values[@temps[temp]] }

pub fn State.hold(edit self, take value: Value) -> Temp { @hold_id(@add(value)) }

pub fn State.load(edit self, slot: Slot) -> Temp? { @hold_id(try @slots.get(slot)) }

pub fn State.peek(self, slot: Slot) -> read Value? { @values[try @slots.get(slot)] }

fn State.add(edit self, take value: Value) -> ValueId {
  @values.push(value)
  @values.size - 1
}

fn State.hold_id(edit self, take id: ValueId) -> Temp {
  @temps.push(id)
  @temps.size - 1
}

pub fn State.steps(self) -> List<StepId> { @values.map(value => value.step) }

pub fn State.bind(edit self, slot: Slot, temp: Temp) { @slots[slot] = @temps[temp] }

pub fn State.forget(edit self, slot: Slot) { _ = @slots.swap_remove(slot) }

// Until it's loaded, the place has what's true of any of the `others`.
pub fn State.note_kept(edit self, place: Slot, take others: List<Slot>) { @kept[place] = others }

// Makes `temp` hold what `source` does.
pub fn State.move(edit self, temp: Temp, source: Temp) { @temps[temp] = @temps[source] }

// Forgets a scope's variables, and the places that are reached from them.
pub fn State.leave(edit self, scope: Scope, table: Table) {
  @slots.retain((slot, _) => match slot {
    :local(variable) => variable.scope != scope
    :place(term) | :element(term) =>
      table.formula(term).variables.all(each_one => each_one.scope != scope)
  })
}

// The scope's variables, with what they hold now.
pub fn State.hold_locals(edit self, scope: Scope) -> List<(Slot, Temp)> {
  own = @slots.filter_map((slot, id) => {
    if slot is :local(variable) and variable.scope == scope { (copy slot, id) } else { none }
  })

  own.map(((slot, id)) => (slot, @hold_id(id)))
}

pub fn State.bind_all(edit self, held: [(Slot, Temp)]) {
  for (slot, temp) in held { @bind(slot, temp) }
}

pub data Mark { temps: Size, passes: Size }

pub fn State.mark(self) -> Mark { Mark { temps: @temps.size, passes: @passes.size } }

// Lets go of all that has been held since the mark.
pub fn State.unwind(edit self, mark: Mark) {
  @temps.truncate(mark.temps)
  @end_passes(mark.passes)
  if @values.size > 2 * (@slots.size + @temps.size + @part_count) { @drop_unused() }
}

// The innermost loop, whose passes these are, has come to another item.
pub fn State.begin_passes(edit self, take passes: List<Pass>) {
  depth = @passes.size - passes.size
  @passes.truncate(depth)
  @passes.append(passes)
  for edit value in @values {
    if edit value.fill is some(fill) and fill.depth >= depth { fill.has_current = false }
  }
}

// Keeps only the outermost `count` loops.
fn State.end_passes(edit self, count: Size) {
  if @passes.size <= count { return }
  @passes.truncate(count)
  for edit value in @values {
    if value.fill is some(fill) and fill.depth >= count { value.fill = none }
  }
}

fn State.drop_unused(edit self) {
  var new_ids = Map<ValueId, ValueId>()
  for _, edit id in @slots { id = new_ids.get_or_insert(id, new_ids.size) }
  for edit id in @temps { id = new_ids.get_or_insert(id, new_ids.size) }
  var values = List<Value>(), named = copy new_ids.size
  while values.size < new_ids.size {
    var value = copy @values[new_ids.key_at(values.size)]
    for _, edit id in value.parts { id = new_ids.get_or_insert(id, new_ids.size) }
    values.push(value)
  }

  @part_count = values.size - named
  @values = values
}

// The value can now be reached in ways that aren't tracked, and so can what it holds.
pub fn State.share(edit self, temp: Temp, is_stored: Bool = false) {
  @share_id(copy @temps[temp], is_stored)
}

fn State.share_id(edit self, id: ValueId, is_stored: Bool) {
  target = copy @values[id]
  if target.kind is :plain or target.is_stored or (target.is_shared and not is_stored) { return }
  kin = target.kin()
  for each_id, edit value in @values {
    if each_id == id or value.origins.has_any(kin) {
      value.is_shared = true
      value.is_stored = value.is_stored or is_stored
    }
  }

  for _, part in target.parts { @share_id(part, is_stored and target.shape == :tuple) }
}

// The line is about to make another list, which is none of those that it made in a loop's earlier
// turns.
pub fn State.make_way(edit self, context: Int, site: Site) {
  (last, earlier) = (Origin.made(context, site), Origin.made_earlier(context, site))
  for edit value in @values {
    if value.origins.swap_remove(last) { value.origins.add(earlier) }
    if value.iterated.swap_remove(last) { value.iterated.add(earlier) }
  }
}

// Something now holds these things.
pub fn State.note_put(edit self, thing: [Ref]) {
  if not thing.any(ref => ref.path.is_empty()) { return }
  for id in 0..@values.size {
    if @values[id].is_new and @values[id].refs.any(ref => thing.has(ref)) {
      @values[id].is_new = false
      @expose_fields(id)
    }
  }
}

// The list is changed in place, and `known` is true of it afterward.
pub fn State.change(edit self, temp: Temp, known: Known, cause: Cause, edit history: History) {
  target = copy @value(temp)
  reaches_stored = target.is_taken and cause.event is not :handed | :replaced
  kin = target.kin()
  for id, edit value in @values {
    if id == @temps[temp] {
      value.learn(known, cause, edit history)
    } else if value.apart.has_any(target.tags) {
      continue
    } else if value.iterated.has_any(kin) {
      value.learn(Known {}, cause, edit history)
    } else if value.tags.has_any(target.tags) {
      value.learn(Known { ..value.known.common(known), likely: known.likely }, cause, edit history)
    } else if value.origins.has_any(kin) or (reaches_stored and value.is_stored) {
      is_direct = value.origins == target.origins or value.is_beside(target)
      event = if is_direct { cause.event } else { :aliased }
      value.learn(value.known.common(known), Cause { ..cause, event }, edit history)
    } else {
      continue
    }

    value.forget_items()
  }

  @disturb(temp)
}

// The values that have an order to lose, and are wanted.
pub fn State.ordered_where(self, is_wanted: fn(Value) -> Bool) -> List<ValueId> {
  var ids = List<ValueId>()
  for id, value in @values {
    if value.has_order() and is_wanted(value) { ids.push(id) }
  }

  ids
}

// The paths of the places and elements that have an order or a bookmark to lose.
pub fn State.ordered_places(self) -> List<Term> {
  @slots.filter_map((slot, id) => match slot {
    :place(term) | :element(term) if @values[id].has_order() or @values[id].is_searched() => term
    else => none
  })
}

// Those of the values whose things `may_be_it` may be a list that was changed, and that `known` is
// true of. An iterator over one loses its order.
pub fn State.change_some(
  edit self,
  ids: [ValueId],
  known: Known,
  cause: Cause,
  edit history: History,
  may_be_it: fn([Ref]) -> Bool,
) {
  changed = Set.of(ids.filter(id => may_be_it(@values[id].refs)))
  if changed.is_empty() { return }
  origins = @list_origins(changed)
  for id, edit value in @values {
    if not changed.has(id) and not value.iterated.has_any(origins) { continue }
    value.learn(
      if value.iterated.is_empty() { value.known.common(known) } else { Known {} },
      cause,
      edit history,
    )
    value.forget_items()
  }
}

// The slots that may hold this value.
pub fn State.slots_of(self, temp: Temp) -> List<Slot> {
  kin = @value(temp).kin()
  @slots.filter_map((slot, id) => if @values[id].origins.has_any(kin) { slot } else { none })
}

// Items are taken out of the list, or moved. Other lists may have it in their keys, or as an item.
pub fn State.disturb(edit self, temp: Temp) {
  target = copy @value(temp)
  target_id = copy @temps[temp]
  kin = target.kin()
  for id, edit value in @values {
    is_affected =
      (target.is_shared and not value.apart.has_any(target.tags)) or value.iterated.has_any(kin)
    if is_affected and id != target_id { value.known.certain = Order {} }
  }

  var uses = @uses()
  @loosen(edit uses, (slot, id) => slot is :element(_) and id != target_id)
}

// Code that can't be seen has run. It's known to have left the list in `spared` alone.
pub fn State.doubt(edit self, spared: Temp? = none) {
  for id, edit value in @values {
    if not (spared is some(temp) and @temps[temp] == id) { value.known.certain = Order {} }
    value.is_shared = true
  }

  var uses = @uses()
  @loosen(edit uses, (slot, _) => slot is not :local(_))
  for holder in 0..@values.size {
    if @values[holder].shape is none | some(:tuple) { continue }
    for piece, id in copy @values[holder].parts {
      if piece is not :at(_) and @values[id].is_none() { continue }  // It stands for no list yet.
      @values[holder].parts[piece] = loosened(edit @values, edit uses, id)
    }
  }
}

// How many slots, temps and other values hold each value.
fn State.uses(self) -> List<Int> {
  var uses = List.filled(@values.size, 0)
  for _, id in @slots { uses[id] += 1 }
  for id in @temps { uses[id] += 1 }
  for value in @values {
    for _, id in value.parts { uses[id] += 1 }
  }

  uses
}

// These slots may have been given other lists.
fn State.loosen(edit self, edit uses: List<Int>, is_loose: fn(Slot, ValueId) -> Bool) {
  for slot, edit id in @slots {
    if is_loose(slot, id) { id = loosened(edit @values, edit uses, id) }
  }
}

// A Value of its own for one holder of this one. One with parts stays whole, so that they do.
fn loosened(edit values: List<Value>, edit uses: List<Int>, shared: ValueId) -> ValueId {
  if values[shared].shape is not none {
    values[shared].make_unsure()
    return shared
  }

  var id = shared
  if uses[id] > 1 {
    uses[id] -= 1
    values.push(values[id])
    id = values.size - 1
  }

  values[id].known.certain = Order {}
  values[id].kind = :unknown
  id
}

// These terms may have new values, as when a field is assigned.
pub fn State.invalidate(edit self, changed: [Term], site: Site, edit history: History) {
  if changed.is_empty() { return }
  for edit pass in @passes { pass.pins = passes.unaffected(pass.pins, changed) }
  var cut = Set<ValueId>()
  for id, edit value in @values {
    if edit value.fill is some(fill) { fill.pins = passes.unaffected(fill.pins, changed) }
    if value.bookmark?.spot is some(spot) and spot.rests_on(changed) { value.bookmark = none }
    if value.known == Known {} { continue }
    if value.iterated.any(origin => origin is :named(path) and changed.has(path)) {
      value.learn(Known {}, Cause { site, event: :rebound }, edit history)
    } else if value.cut(changed, site, edit history) {
      cut.add(id)
    }
  }

  @outdate_readers(cut, site, edit history)

  for term in changed {
    for slot in [Slot.place(term), :element(term)] {
      id = @slots.swap_remove(slot) else continue
      if @kept.swap_remove(slot) is not none or @values[id].known.likely == Order {} { continue }

      // It's only kept to say where the order went.
      var value = stranger(@values[id])
      value.learn(Known {}, Cause { site, event: :rebound }, edit history)
      @slots[slot] = @add(value)
    }
  }
}

// Whether anything is known of a loop's items, or of those of a list that `is_wanted`.
pub fn State.relies_on_items(self, is_wanted: fn([Ref]) -> Bool) -> Bool {
  @passes.any(pass => not pass.pins.is_empty())
    or @values.any(value => value.relies_on_items() and is_wanted(value.refs))
}

// Each wanted term that a search may rely on, with the things that its list may be.
pub fn State.reliances(self, is_wanted: fn(Term) -> Bool) -> List<(List<Ref>, Term)> {
  var found = Set<(List<Ref>, Term)>()
  for value in @values {
    for term in value.known.likely.terms_where(is_wanted) { found.add((copy value.refs, term)) }
  }

  found.into_list()
}

// Whether any list's order rests on one of these terms.
pub fn State.relies_on(self, wanted: [Term]) -> Bool {
  @values.any(value => not value.known.terms_where(term => wanted.has(term)).is_empty())
}

// Like `invalidate`, for terms that change in some lists only. `is_changed` is given a list's
// things and a term.
pub fn State.invalidate_where(
  edit self,
  site: Site,
  edit history: History,
  is_changed: fn([Ref], Term) -> Bool,
) {
  @outdate_spots(is_changed)
  sources = @passes.map(pass => @values[@temps[pass.items]].refs)
  for depth, edit pass in @passes {
    pass.pins.retain(pin => pin.holds(term => is_changed(sources[depth], term)))
  }

  var cut = Set<ValueId>()
  for id, edit value in @values {
    if edit value.fill is some(fill) {
      fill.pins.retain(pin => pin.holds(term => is_changed(sources[fill.depth], term)))
    }

    changed = value.known.terms_where(term => is_changed(value.refs, term))
    if not changed.is_empty() and value.cut(changed, site, edit history) { cut.add(id) }
  }

  @outdate_readers(cut, site, edit history)
}

// These values' orders have been cut. An iterator over one whose own order wasn't cut with it gives
// something else than the items, such as their keys, and has yet to work that out.
fn State.outdate_readers(edit self, cut: Set<ValueId>, site: Site, edit history: History) {
  if cut.is_empty() { return }
  origins = @list_origins(cut)
  for id, edit value in @values {
    if value.iterated.has_any(origins) and not cut.has(id) {
      value.learn(Known {}, Cause { site, event: :edited }, edit history)
    }
  }
}

// The origins of those values that aren't iterators.
fn State.list_origins(self, ids: Set<ValueId>) -> Set<Origin> {
  lists = ids.keys().filter(id => @values[id].iterated.is_empty())
  Set.of(lists.flat_map(id => @values[id].kin().keys()))
}

// A value that may be this one, or any other.
fn stranger(value: Value) -> Value {
  var other = Value { ..value.one(), is_new: value.is_new, kind: :unknown, is_shared: true }
  other.forget_items()
  other
}
