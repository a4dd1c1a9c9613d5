// The values that other values hold. One that's held is like any other, so a list that has a name
// too is one Value under both.
part of state

// Where paths meet, what's held deeper than this is forgotten. That ends a loop which nests one
// thing in another.
const max_depth = 4

pub fn State.part(edit self, holder: Temp, piece: Piece) -> Temp? {
  @hold_id(try @value(holder).parts.get(piece))
}

pub fn State.put_part(edit self, holder: Temp, piece: Piece, part: Temp) {
  require @value(holder).shape is not none

  id = copy @temps[part]
  @value(holder).parts[piece] = id
}

// What the value holds at any depth, each once.
pub fn State.all_parts(edit self, holder: Temp) -> List<Temp> {
  var found = Set.of([@temps[holder]]), at = 0
  while at < found.size {
    found.extend(@values[found.key_at(at)].parts.values())
    at += 1
  }

  found.keys()[1..].map(id => @hold_id(id))
}

// A value's numbers in two states that meet.
type Pair = (ValueId?, ValueId?)

// What the two hold in the same places. None has no say, since it's only used where it isn't None.
fn State.paired_parts(self, other: State, pair: Pair) -> List<(Piece, Pair)> {
  match (@holder(pair.0), other.holder(pair.1)) {
    (some(mine), some(theirs)) =>
      mine.parts.filter_map((piece, id) => (piece, (id, some(try theirs.parts.get(piece)))))
    (some(mine), none) => mine.parts.map((piece, id) => (piece, (id, none)))
    (none, some(theirs)) => theirs.parts.map((piece, id) => (piece, (none, id)))
    (none, none) => panic("one of them has the shape")
  }
}

fn State.holder(self, id: ValueId?) -> read Value? {
  value = @values[try id]
  if value.shape is none { none } else { value }
}

pub fn State.has_holders(self) -> Bool { @values.any(value => value.shape is not none) }
