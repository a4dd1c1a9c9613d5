// The values that other values hold. One that's held is like any other, so a list that has a name
// too is one Value under both.
part of state

// Where paths meet, what's held deeper than this is forgotten. That ends a loop which nests one
// thing in another.
const max_depth = 4

pub fn State.part(edit self, holder: Temp, piece: Piece) -> Temp? {
  @hold_id(try @value(holder).parts.get(piece))
}

pub fn State.put_part(edit self, holder: Temp, piece: Piece, part: Temp) {
  require @value(holder).shape is not none

  id = copy @temps[part]
  @value(holder).parts[piece] = id
  if not @value(holder).is_new { @expose_fields(copy @temps[holder]) }
}

// An object that has been put somewhere may be any that the script takes from elsewhere.
fn State.expose_fields(edit self, holder: ValueId) {
  for piece, id in copy @values[holder].parts {
    :at(:attribute(name)) = piece else continue
    @values[id].origins.add(:tracked_as(name))
    @share_id(id, false)
  }
}

// Ties the value to the copies that are made of it from now on, and to those that it has.
pub fn State.tag(edit self, temp: Temp, tag: Tag) {
  if @value(temp).kind is :plain { return }
  tags = copy @value(temp).tags
  for id, edit value in @values {
    if id == @temps[temp] or value.tags.has_any(tags) {
      value.tags.add(tag)
    } else {
      value.tags.swap_remove(tag)
    }
  }
}

// The list's order has just been worked out in a way that only went into this one of its Values.
pub fn State.tell_twins(edit self, temp: Temp) {
  Value { tags, known, step, fill, is_empty, .. } = copy @value(temp)
  if tags.is_empty() { return }
  for edit value in @values {
    if value.tags.has_any(tags) {
      value.known.likely = known.likely
      value.step = step
      value.fill = fill
      value.is_empty = is_empty
    }
  }
}

// The values that hold others, and are wanted.
pub fn State.holders_where(edit self, is_wanted: fn(Value) -> Bool) -> List<Temp> {
  var found = List<Temp>()
  for id in 0..@values.size {
    if @values[id].shape is not none and is_wanted(@values[id]) { found.push(@hold_id(id)) }
  }

  found
}

pub fn State.is_same(self, first: Temp, second: Temp) -> Bool { @temps[first] == @temps[second] }

// The objects that may have this value in a field, each with the field's name.
pub fn State.fields_holding(edit self, temp: Temp) -> List<(Temp, Text)> {
  kin = @value(temp).kin()
  var found = List<(ValueId, Text)>()
  for holder, value in @values {
    for piece, id in value.parts {
      if piece is :at(:attribute(name)) and @values[id].origins.has_any(kin) {
        found.push((holder, name))
      }
    }
  }

  found.map(((holder, name)) => (@hold_id(holder), name))
}

// The holder may have other values at the links that are `is_replaced`.
pub fn State.rebind_parts(
  edit self,
  holder: Temp,
  site: Site,
  edit history: History,
  is_replaced: fn(Link) -> Bool,
) {
  Value { parts, refs, .. } = copy @value(holder)
  for piece, id in parts {
    link = if piece is :at(own) { own } else { Link.element }
    if not is_replaced(link) { continue }

    // It's kept to say where the order went.
    var value = stranger(@values[id])
    value.learn(Known {}, Cause { site, event: :rebound }, edit history)
    value.may_be(links.inside(refs, [link]))
    new_id = @add(value)
    @value(holder).parts[piece] = new_id
  }
}

// What the two hold in the same places. None has no say, since it's only used where it isn't None.
fn State.paired_parts(
  edit self,
  edit other: State,
  pair: Pair,
  site: Site,
  edit history: History,
) -> List<(Piece, Pair)> {
  (mine, theirs) = match (@holder(pair.0), other.holder(pair.1)) {
    (some(mine), some(theirs)) => (copy mine, copy theirs)
    (some(mine), none) => return mine.parts.map((piece, id) => (piece, (id, none)))
    (none, some(theirs)) => return theirs.parts.map((piece, id) => (piece, (none, id)))
    (none, none) => panic("one of them has the shape")
  }

  var paired = List<(Piece, Pair)>()
  for piece in Set.of(mine.parts.keys() + theirs.parts.keys()) {
    inner: Pair = match (mine.parts.get(piece), theirs.parts.get(piece)) {
      (some(own), some(id)) => (own, id)
      (some(own), none) =>
        (own, other.stand_in(theirs, piece, @values[own], site, edit history) else continue)
      (none, some(id)) =>
        (@stand_in(mine, piece, other.values[id], site, edit history) else continue, id)
      (none, none) => panic("the piece is from one of them")
    }

    paired.push((piece, inner))
  }

  paired
}

// What the holder has at a piece that has only been loaded on another path, where it's `theirs`.
fn State.stand_in(
  edit self,
  holder: Value,
  piece: Piece,
  theirs: Value,
  site: Site,
  edit history: History,
) -> ValueId? {
  :at(link) = piece else return none
  if not link.is_attribute() { return @add(try @new_entry(holder, link)) }
  id = @add_unloaded(theirs, site, edit history)
  @values[id].may_be(links.inside(holder.refs, [link]))
  id
}

fn State.holder(self, id: ValueId?) -> read Value? {
  value = @values[try id]
  if value.shape is none { none } else { value }
}

pub fn State.has_holders(self) -> Bool { @values.any(value => value.shape is not none) }

// What's true of a value that's any of these, if they all have one.
pub fn State.either_of(self, slots: [Slot], edit history: History) -> Value? {
  var found = copy try @peek(try slots.first())
  for slot in slots[1..] {
    next = try @peek(slot)
    found =
      next.either(found, Cause { site: history.step(next.step).site, event: :joined }, edit history)
  }

  found
}
