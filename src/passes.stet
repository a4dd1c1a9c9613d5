// A loop that appends the items of a list to an empty one, all of them or some, is a filter. So is
// a comprehension. These types keep track of such a loop.
import ./formulas { Formula, Indexed }
import ./order { Term }
import ./projection { Projection }
import ./syntax { Variable }
import ./values { Tag }

// A test has shown that the item's `term` equals `value`, which is the same for every item.
pub data Pin { term: Term, value: Term, split: Split? = none }

// For a `term` that's a piece of a dict's key, which is `value`. Only the items in one of the
// dict's lists agree on it.
pub type Split =
  | list(Tag)       // the one that the item's key gives
  | name(Variable)  // It has the key.

// Those that hold for the items of a list with these tags.
pub fn pins_for(pins: [Pin], tags: Set<Tag>) -> List<Pin> {
  found = pins.filter(pin => pin.split is none or (pin.split is some(:list(tag)) and tags.has(tag)))
  Set.of(found.map(pin => Pin { ..pin, split: none })).into_list()
}

pub fn Pin.holds(self, is_changed: fn(Term) -> Bool) -> Bool {
  not is_changed(@term) and not is_changed(@value)
}

pub fn unaffected(pins: [Pin], changed: [Term]) -> List<Pin> {
  pins.filter(pin => pin.holds(term => changed.has(term)))
}

// The item that a `for` has come to.
pub data Pass {
  items: Size,  // the Temp that holds the iterator
  // the variables that still stand for it, or for its pieces
  names: List<(Variable, Formula)> = [],
  pins: List<Pin> = [],
  indexed: Indexed? = none,  // what else stands for it, if the loop goes by index
}

// The variable has been assigned.
pub fn Pass.forget(edit self, variable: Variable) {
  @names.retain(((name, _)) => name != variable)
  @pins.retain(pin => pin.split != :name(variable))
  if @indexed?.by == variable { @indexed = none }
}

pub fn Pass.common(self, other: Pass) -> Pass {
  Pass {
    items: @items,
    names: @names.filter(name => other.names.has(name)),
    pins: @pins.filter(pin => other.pins.has(pin)),
    indexed: if @indexed == other.indexed { @indexed } else { none },
  }
}

// A list has only items that a loop has come to, in that order, and they all met `pins`. With a
// projection, it has values that were worked out from them instead.
pub data Fill {
  depth: Size,
  projection: Projection?,
  pins: List<Pin>,
  has_current: Bool = true,  // It may have something from the item that the loop is at.
}

pub fn Fill.common(self, other: Fill) -> Fill? {
  if @depth != other.depth or @projection != other.projection { return none }
  Fill {
    ..self,
    pins: @pins.filter(pin => other.pins.has(pin)),
    has_current: @has_current or other.has_current,
  }
}
