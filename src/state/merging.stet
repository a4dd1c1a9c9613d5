// Where paths meet, their states become one.
part of state

// A value's numbers in two states that meet.
type Pair = (ValueId?, ValueId?)

// Keeps only what's true of both states, and returns whether that's less than this one knew.
pub fn State.merge(
  edit self,
  take other: State,
  site: Site,
  edit history: History,
  event: Event = :joined,
) -> Bool {
  if other.reach is :unreachable { return false }
  if @reach is :unreachable {
    self = other
    return true
  }

  if @reach is :unlikely and other.reach is :reachable {
    _ = other.merge(self, site, edit history)
    self = other
    return true
  }

  has_new_places = @merge_places(edit other, site, edit history)
  has_other_imports = @imported != other.imported and @merge_imported(other.imported)
  has_other_passes = @merge_passes(edit other)
  pairs = @pair_up(other)
  has_other_values = @merge_values(other, pairs, Cause { site, event }, edit history)
  has_new_places or has_other_imports or has_other_passes or has_other_values
}

// Gives each side the places that only the other has loaded. Returns whether this one lacked any.
fn State.merge_places(edit self, edit other: State, site: Site, edit history: History) -> Bool {
  has_new = @add_places_of(other, site, edit history)
  _ = other.add_places_of(self, site, edit history)
  for place, others in other.kept { @kept[place] = others }
  has_new
}

// Only the loops that both are in go on. Returns whether less is known of any of those.
fn State.merge_passes(edit self, edit other: State) -> Bool {
  @end_passes(other.passes.size)
  other.end_passes(@passes.size)
  var is_changed = false
  for at, edit pass in @passes {
    common = pass.common(other.passes[at])
    is_changed = is_changed or common != pass
    pass = common
  }

  is_changed
}

// Numbers each pair of values that a slot or a temp has on the two sides, and gives it that number.
// So two names stay one value only if they are on both sides. A local that one side lacks hasn't
// been assigned there, so a script that goes on to use it came by the other.
fn State.pair_up(edit self, other: State) -> Map<Pair, ValueId> {
  var pairs = Map<Pair, ValueId>()
  for slot, edit id in @slots {
    id = pairs.get_or_insert((id, other.slots.get(slot)), pairs.size)
  }

  for slot, id in other.slots {
    if not @slots.has(slot) { @slots[slot] = pairs.get_or_insert((none, id), pairs.size) }
  }

  @temps.truncate(other.temps.size)
  for at, edit id in @temps { id = pairs.get_or_insert((id, other.temps[at]), pairs.size) }
  pairs
}

// Makes one value of each pair, and of each pair of their parts. Returns whether any says less than
// this side's did.
fn State.merge_values(
  edit self,
  take other: State,
  take pairs: Map<Pair, ValueId>,
  cause: Cause,
  edit history: History,
) -> Bool {
  var values = List<Value>(), is_used = Set<ValueId>(), is_changed = false
  values.reserve(pairs.size)
  uses = if other.has_holders() { [] } else { other.uses() }
  var depths = List.filled(pairs.size, 0)
  @part_count = 0
  while values.size < pairs.size {
    (pair, depth) = (copy pairs.key_at(values.size), copy depths[values.size])

    // Most values are the same on both sides, and needn't be copied if only this pair reads them.
    if pair is (some(mine), some(theirs)) and @is_alike(mine, other, theirs) {
      is_changed = not is_used.add(mine) or is_changed
      values.push(if uses.get(theirs) == 1 { other.take_value(theirs) } else { @values[mine] })
      continue
    }

    var value = @either_in(other, pair, cause, edit history)
    if depth == max_depth { value.shape = none }
    value.parts.clear()
    if value.shape is not none {
      for (piece, inner) in @paired_parts(edit other, pair, cause.site, edit history) {
        value.parts[piece] = pairs.get_or_insert(inner, pairs.size)
      }

      @part_count += pairs.size - depths.size
      depths.grow_to(pairs.size, depth + 1)
    }

    is_same = pair.0 is some(mine) and is_used.add(mine) and value.is_like(@values[mine])
    is_changed = is_changed or not is_same
    values.push(value)
  }

  @values = values
  is_changed
}

fn State.is_alike(self, mine: ValueId, other: State, theirs: ValueId) -> Bool {
  other.reach == @reach and @values[mine].shape is none and @values[mine] == other.values[theirs]
}

fn State.take_value(edit self, id: ValueId) -> Value {
  replace(edit @values[id], Value { kind: :plain, step: 0, origins: Set() })
}

// What's true of both values of the pair. Its parts are up to the caller.
fn State.either_in(self, other: State, pair: Pair, cause: Cause, edit history: History) -> Value {
  match pair {
    (some(mine), some(theirs)) if other.reach != @reach =>
      @values[mine].or_rarely(other.values[theirs])
    (some(mine), some(theirs)) => @values[mine].either(other.values[theirs], cause, edit history)
    (some(mine), none) => @values[mine]
    (none, some(theirs)) => other.values[theirs]
    (none, none) => panic("each slot is on one side at least")
  }
}

// Returns whether that changed any.
fn State.merge_imported(edit self, theirs: Map<Size, Bool>) -> Bool {
  before = copy @imported
  for script, edit is_sure in @imported { is_sure = is_sure and theirs.get(script) == true }
  for script, _ in theirs { _ = @imported.get_or_insert(script, false) }
  @imported != before
}

// Lets each slot and its parts be the things that it is in `other` too, and keep only the bookmark
// that it has there. Returns whether that changed any.
pub fn State.add_things_of(edit self, other: State) -> Bool {
  var has_grown = false, seen = Set<(ValueId, ValueId)>()
  var waiting = @slots.filter_map((slot, id) => (id, try other.slots.get(slot)))
  while waiting.pop() is some((id, other_id)) {
    theirs = other.values[other_id]
    edit mine = @values[id]
    for piece, part in mine.parts {
      inner = (part, theirs.parts.get(piece) else continue)
      if seen.add(inner) { waiting.push(inner) }
    }

    if mine.bookmark is not none and mine.common_bookmark(theirs) != mine.bookmark {
      mine.bookmark = mine.common_bookmark(theirs)
      has_grown = true
    }

    if theirs.refs.all(ref => mine.refs.has(ref)) and (theirs.is_new or not mine.is_new) {
      continue
    }

    mine.refs = links.union(mine.refs, theirs.refs)
    mine.is_new = mine.is_new and theirs.is_new
    has_grown = true
  }

  has_grown
}

// A place that this side hasn't loaded has a value all the same. Returns whether there were any.
fn State.add_places_of(edit self, other: State, site: Site, edit history: History) -> Bool {
  before = @slots.size
  for slot, id in other.slots {
    if slot is :local(_) or @slots.has(slot) { continue }
    theirs = other.values[id]
    kept = if other.kept.get(slot) is some(others) {
      @either_of(others, edit history)
    } else {
      none
    }

    own = if kept is some(list) and theirs.shape is none {
      @add(Value { ..stranger(theirs), known: list.known, step: list.step })
    } else {
      @add_unloaded(theirs, site, edit history)
    }

    @values[own].tags = theirs.tags.filter(tag => tag is :watched(_))
    @slots[slot] = own
  }

  @slots.size > before
}

// For a place or a field that has this value on another path.
fn State.add_unloaded(edit self, theirs: Value, site: Site, edit history: History) -> ValueId {
  var value = stranger(theirs)
  if value.known.likely != Order {} {
    value.step = history.add(Step { site, event: :arrived, order: Order {} })
  }

  value.known = Known {}
  @add(value)
}
