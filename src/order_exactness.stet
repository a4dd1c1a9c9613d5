// The other direction from order_rules.stet, whose claims code that kept no order would also meet.
part of order

// The value that comes `steps` after 0 in the key's direction.
spec fn Key.ahead(self, steps: Int) -> Int {
  if @is_descending { -steps } else { steps }
}

proof fn pair_values(first: Term, x: Int, second: Term, y: Int, item: Item) {
  require item == [(first, x), (second, y)]
  claim every term: Term {
    value(item, term) == if term == first { x } else if term == second { y } else { 0 }
  }
}

// Two items that tie on the first `at` keys are put in order by the next one, if they differ on it.
proof fn first_difference_decides(keys: List<Key>, at: Int, a: Item, b: Item) {
  require 0 <= at <= keys.size, tie(keys[..at], a, b)
  claim if at == keys.size { in_order(keys, a, b) }
  claim if at < keys.size and value(a, keys[at].term) != value(b, keys[at].term) {
    in_order(keys, a, b) == keys[at].allows(a, b)
  }

  split_keys(keys, at, a, b)
  ties_go_both_ways(keys[..at], a, b)
}

// **A search is refused only if a list with that order can be out of the order that it needs.**
pub proof fn refused_search_can_fail(order: Order, wanted: List<Key>) {
  require not order.is_sorted_by(wanted)
  claim any a: Item, b: Item { order.allows(a, b) and not in_order(wanted, a, b) }

  prove every at in 0..wanted.size {
    order.guarantees(wanted[..at], wanted[at])
      or any a: Item, b: Item { order.allows(a, b) and not in_order(wanted, a, b) }
  } by {
    if not order.guarantees(wanted[..at], wanted[at]) {
      unguaranteed_key_can_fail(order, wanted, at)
    }
  }
}

// The second item is ahead on the order's next key, and behind on the one that's wanted.
proof fn unguaranteed_key_can_fail(order: Order, wanted: List<Key>, at: Int) {
  require 0 <= at < wanted.size, not order.guarantees(wanted[..at], wanted[at])
  claim any a: Item, b: Item { order.allows(a, b) and not in_order(wanted, a, b) }

  spec key = wanted[at]
  spec next_at = order.keys.find_where(each_one => not order.ties(wanted[..at], each_one.term))
    else order.keys.size
  spec next = order.keys.get(next_at) else key
  spec a: Item = []
  spec b: Item = [(key.term, key.ahead(-1)), (next.term, next.ahead(1))]
  pair_values(key.term, key.ahead(-1), next.term, next.ahead(1), b)
  first_difference_decides(order.keys, next_at, a, b)
  first_difference_decides(wanted, at, a, b)
  prove order.allows(a, b) and not in_order(wanted, a, b)
}

// **A grouping is refused only if a list with that order can split a group.**
pub proof fn refused_grouping_can_fail(order: Order, wanted: List<Key>) {
  require not order.is_grouped_by(wanted)
  claim any a: Item, b: Item, c: Item {
    order.allows(a, b)
      and order.allows(b, c)
      and order.allows(a, c)
      and tie(wanted, a, c)
      and not tie(wanted, a, b)
  }

  spec leading = order.leading_keys(wanted)
  if wanted.first_where(key => not order.ties(leading, key.term)) is some(key) {
    // The order's next key isn't wanted, so it can put another group's item between two of one.
    spec next = order.keys.get(leading.size)
    spec term = next?.term else key.term
    spec a: Item = []
    spec b: Item = [(key.term, 1), (term, next?.ahead(1) else 0)]
    spec c: Item = [(key.term, 0), (term, next?.ahead(2) else 0)]
    pair_values(key.term, 1, term, next?.ahead(1) else 0, b)
    pair_values(key.term, 0, term, next?.ahead(2) else 0, c)
    first_difference_decides(order.keys, leading.size, a, b)
    first_difference_decides(order.keys, leading.size, b, c)
    first_difference_decides(order.keys, leading.size, a, c)
    prove order.allows(a, b)
      and order.allows(b, c)
      and order.allows(a, c)
      and tie(wanted, a, c)
      and not tie(wanted, a, b)
  }
}
