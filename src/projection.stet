// The order of values that are worked out from a list's items, such as `[a.date for a in xs]`.
import ./order { Item, Key, Order, Term, in_order, one_more_key, tie, value }

// A value, or one place of a tuple. `term` is what it's called in the new list, and `keys` are what
// sorting by it would mean in the old one.
pub data Column { term: Term, keys: List<Key> }

pub data Projection {
  whole: Column?,  // It's none if some of the value has no formula.
  places: List<Column> = [],
  finer: Column? = none,  // keys that put `whole` in order too, if its type is the usual one
}

// Whether `x` and `y`, which were worked out from `a` and `b`, compare as the column's keys do.
pub spec fn Column.mirrors(self, a: Item, b: Item, x: Item, y: Item) -> Bool {
  (value(x, @term) <= value(y, @term)) == in_order(@keys, a, b)
    and (value(y, @term) <= value(x, @term)) == in_order(@keys, b, a)
}

// The same, but `x` and `y` may also tie where the keys don't, as the years of two dates may.
pub spec fn Column.follows(self, a: Item, b: Item, x: Item, y: Item) -> Bool {
  (not in_order(@keys, a, b) or value(x, @term) <= value(y, @term))
    and (not in_order(@keys, b, a) or value(y, @term) <= value(x, @term))
}

pub spec fn Projection.turns(self, a: Item, b: Item, x: Item, y: Item) -> Bool {
  (if @whole is some(column) { column.mirrors(a, b, x, y) } else { true })
    and (if @finer is some(column) { column.follows(a, b, x, y) } else { true })
    and every place in @places { place.mirrors(a, b, x, y) }
}

pub fn Projection.apply(self, order: Order) -> Order {
  // **The order that's carried to the values is true of them.**
  claim every a: Item, b: Item, x: Item, y: Item {
    if order.allows(a, b) and @turns(a, b, x, y) { result.allows(x, y) }
  }

  // **The values are in order if the items were sorted by them.**
  claim if @whole is some(whole) and order.is_sorted_by(whole.keys) {
    result.is_sorted_by([Key { term: whole.term }])
  }

  if order.is_trivial { return order }
  for column in [@whole, @finer] {
    if column is some(whole) and follows(order, [], whole) is some((key, _)) {
      return Order { keys: [key] }
    }
  }

  // A tuple's places may be sorted in another order than they're written in.
  var keys = List<Key>(), used = List<Key>(), left = copy @places
  while left.find_where(place => follows(order, used, place) is not none) is some(at) {
    invariant every place in left { @places.has(place) }
    invariant every a: Item, b: Item, x: Item, y: Item {
      if order.allows(a, b) and @turns(a, b, x, y) {
        in_order(keys, x, y) and (not tie(keys, x, y) or tie(used, a, b))
      }
    }

    (key, more) = follows(order, used, left.remove(at)) else panic("it was just found to follow")
    prove every a: Item, b: Item, x: Item, y: Item {
      if order.allows(a, b) and @turns(a, b, x, y) {
        in_order(keys + [key], x, y) and (not tie(keys + [key], x, y) or tie(used + more, a, b))
      }
    } by {
      one_more_key(keys, key, x, y)
    }

    keys.push(key)
    used.append(more)
  }

  Order { keys }
}

// If items that tie on `used` are sorted by the column, returns its key in each list.
fn follows(order: Order, used: [Key], column: Column) -> (Key, List<Key>)? {
  claim if order.is_sorted_by(used + column.keys) { result?.0 == Key { term: column.term } }
  claim if result is some((key, more)) {
    every a: Item, b: Item, x: Item, y: Item {
      if order.allows(a, b) and tie(used, a, b) {
        (not column.follows(a, b, x, y) or key.allows(x, y))
          and (not column.mirrors(a, b, x, y) or not tie([key], x, y) or tie(more, a, b))
      }
    }
  }

  forward = used + column.keys
  if order.is_sorted_by(forward) {
    prove every a: Item, b: Item { decides(order, used, column.keys, a, b) } by {
      later_keys_decide(order, forward, copy used, column.keys, a, b)
    }

    return (Key { term: column.term }, column.keys)
  }

  flipped = column.keys.map(key => key.flipped())
  backward = used + flipped
  if not order.is_sorted_by(backward) { return none }
  prove every a: Item, b: Item {
    decides(order, used, flipped, a, b)
      and in_order(flipped, a, b) == in_order(column.keys, b, a)
      and in_order(flipped, b, a) == in_order(column.keys, a, b)
  } by {
    later_keys_decide(order, backward, copy used, flipped, a, b)
  }

  (Key { term: column.term }.flipped(), flipped)
}

// Whether `keys` put two items in order if they tie on `used`, and tie on them if that's both ways.
spec fn decides(known: Order, used: [Key], keys: [Key], a: Item, b: Item) -> Bool {
  not known.allows(a, b)
    or not tie(used, a, b)
    or (in_order(keys, a, b) and tie(keys, a, b) == in_order(keys, b, a))
}

proof fn later_keys_decide(
  known: Order,
  all: List<Key>,
  used: List<Key>,
  keys: List<Key>,
  a: Item,
  b: Item,
) {
  require all == used + keys, known.is_sorted_by(all)
  claim decides(known, used, keys, a, b)

  if known.allows(a, b) { order.passed_pair_is_in_order(known, all, a, b) }
  order.split_keys(all, used.size, a, b)
  order.ties_go_both_ways(keys, a, b)
}
