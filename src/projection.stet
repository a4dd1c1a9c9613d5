// The order of values that are worked out from a list's items, such as `[a.date for a in xs]`.
import ./order { Key, Order, Term }

// A value, or one place of a tuple. `term` is what it's called in the new list, and `keys` are what
// sorting by it would mean in the old one.
pub data Column { term: Term, keys: List<Key> }

pub data Projection {
  whole: Column?,  // It's none if some of the value has no formula.
  places: List<Column> = [],
  finer: Column? = none,  // keys that put `whole` in order too, if its type is the usual one
}

pub fn Projection.apply(self, order: Order) -> Order {
  if order.is_trivial { return order }
  for column in [@whole, @finer] {
    if column is some(whole) and follows(order, [], whole) is some((key, _)) {
      return Order { keys: [key] }
    }
  }

  // A tuple's places may be sorted in another order than they're written in.
  var keys = List<Key>(), used = List<Key>(), left = copy @places
  while left.find_where(place => follows(order, used, place) is not none) is some(at) {
    (key, more) = follows(order, used, left.remove(at)) else panic("it was just found to follow")
    keys.push(key)
    used.append(more)
  }

  Order { keys }
}

// If items that tie on `used` are sorted by the column, returns its key in each list.
fn follows(order: Order, used: [Key], column: Column) -> (Key, List<Key>)? {
  if order.is_sorted_by(used + column.keys) { return (Key { term: column.term }, column.keys) }
  flipped = column.keys.map(key => key.flipped())
  if order.is_sorted_by(used + flipped) {
    (Key { term: column.term }.flipped(), flipped)
  } else {
    none
  }
}
