// What an Order means for a real list, and the proofs that each rule keeps it true.
part of order

// An item is the value that it has for each term, which is 0 for those that it doesn't list. Any
// values with a total order behave as Ints do.
pub type Item = List<(Term, Int)>

pub spec fn value(item: Item, term: Term) -> Int {
  pair = item.first() else return 0
  if pair.0 == term { pair.1 } else { value(item[1..], term) }
}

pub spec fn Key.allows(self, a: Item, b: Item) -> Bool {
  if @is_descending {
    value(a, @term) >= value(b, @term)
  } else {
    value(a, @term) <= value(b, @term)
  }
}

pub spec fn tie(keys: [Key], a: Item, b: Item) -> Bool {
  every key in keys { value(a, key.term) == value(b, key.term) }
}

// Whether `a` may come before `b`, as Python compares tuples: the first key that differs decides.
pub spec fn in_order(keys: [Key], a: Item, b: Item) -> Bool {
  keys.size == 0
    or (keys[0].allows(a, b)
      and (value(a, keys[0].term) != value(b, keys[0].term) or in_order(keys[1..], a, b)))
}

pub spec fn Order.agrees(self, a: Item, b: Item) -> Bool {
  not @is_trivial and every term in @fixed { value(a, term) == value(b, term) }
}

// Whether a list with this order may have `a` somewhere before `b`.
pub spec fn Order.allows(self, a: Item, b: Item) -> Bool { @agrees(a, b) and in_order(@keys, a, b) }

pub spec fn Order.describes(self, items: [Item]) -> Bool {
  every j in 0..items.size {
    every i in 0..j { @allows(items[i], items[j]) }
  }
}

pub proof fn one_more_key(keys: [Key], key: Key, a: Item, b: Item) {
  claim in_order(keys + [key], a, b)
    == (in_order(keys, a, b) and (not tie(keys, a, b) or key.allows(a, b)))
}

pub proof fn split_keys(keys: [Key], at: Int, a: Item, b: Item) {
  require 0 <= at <= keys.size
  claim in_order(keys, a, b)
    == (in_order(keys[..at], a, b) and (not tie(keys[..at], a, b) or in_order(keys[at..], a, b)))
}

proof fn guarantee_holds(order: Order, tied: List<Key>, key: Key, a: Item, b: Item) {
  claim if order.guarantees(tied, key) and order.allows(a, b) and tie(tied, a, b) {
    key.allows(a, b)
  }
}

proof fn sorted_pair(order: Order, wanted: List<Key>, count: Int, a: Item, b: Item) {
  require order.is_sorted_by(wanted), order.allows(a, b), 0 <= count <= wanted.size
  claim in_order(wanted[..count], a, b)

  if count > 0 {
    sorted_pair(order, wanted, count - 1, a, b)
    guarantee_holds(order, wanted[..count - 1], wanted[count - 1], a, b)
    one_more_key(wanted[..count - 1], wanted[count - 1], a, b)
  }
}

// **A search that passes has a sorted list.**
pub proof fn search_is_safe(order: Order, wanted: List<Key>, items: List<Item>) {
  require order.describes(items), order.is_sorted_by(wanted)
  claim every j in 0..items.size {
    every i in 0..j { in_order(wanted, items[i], items[j]) }
  }

  prove every j in 0..items.size {
    every i in 0..j { in_order(wanted, items[i], items[j]) }
  } by {
    sorted_pair(order, wanted, wanted.size, items[i], items[j])
  }
}

// The same, for any two of its items.
pub proof fn passed_pair_is_in_order(order: Order, wanted: List<Key>, a: Item, b: Item) {
  require order.is_sorted_by(wanted), order.allows(a, b)
  claim in_order(wanted, a, b)

  sorted_pair(order, wanted, wanted.size, a, b)
}

// Whether `after` is what a stable sort by `keys` makes of `before`.
pub spec fn is_stable_sort(after: [Item], before: [Item], keys: [Key]) -> Bool {
  after.sorted((a, b) => not in_order(keys, b, a))
    and keeps_ties(after, before, (a, b) => not in_order(keys, b, a))
}

// **A needless sort moves nothing.**
pub proof fn needless_sort_moves_nothing(
  order: Order,
  keys: List<Key>,
  before: List<Item>,
  after: List<Item>,
) {
  require order.describes(before), order.is_sorted_by(keys), is_stable_sort(after, before, keys)
  claim after == before

  search_is_safe(order, keys, before)
}

pub proof fn ties_go_both_ways(keys: [Key], a: Item, b: Item) {
  claim tie(keys, a, b) == (in_order(keys, a, b) and in_order(keys, b, a))

  if keys.size > 0 { ties_go_both_ways(keys[1..], a, b) }
}

// **A later sort keeps the earlier keys as tie-breakers.** The new order is exactly the new keys
// followed by the old ones.
pub proof fn sort_keeps_tie_breakers(order: Order, keys: List<Key>, a: Item, b: Item) {
  claim order.after_sort(keys).allows(a, b)
    == (order.agrees(a, b) and in_order(keys, a, b) and (not tie(keys, a, b) or order.allows(a, b)))
}

// **That order is true of the sorted list.**
pub proof fn sort_is_described(
  order: Order,
  keys: List<Key>,
  before: List<Item>,
  after: List<Item>,
) {
  require order.describes(before), is_stable_sort(after, before, keys)
  claim order.after_sort(keys).describes(after)

  spec sorted = order.after_sort(keys)
  prove every j in 0..after.size {
    every i in 0..j { sorted.allows(after[i], after[j]) }
  } by {
    sort_keeps_tie_breakers(order, keys, after[i], after[j])
    ties_go_both_ways(keys, after[i], after[j])
  }
}

// **Filtering never loses an order,** and adds only that the items agree on `terms`.
pub proof fn filter_loses_nothing(order: Order, terms: List<Term>, a: Item, b: Item) {
  claim order.after_filter(terms).allows(a, b)
    == (order.allows(a, b) and every term in terms { value(a, term) == value(b, term) })
}

proof fn flipped_keys(keys: [Key], flipped: [Key], a: Item, b: Item) {
  require flipped.size == keys.size, every i in 0..keys.size { flipped[i] == keys[i].flipped() }
  claim in_order(flipped, b, a) == in_order(keys, a, b)

  if keys.size > 0 { flipped_keys(keys[1..], flipped[1..], a, b) }
}

// **A reversal turns the whole order around.**
pub proof fn reversal_is_exact(order: Order, a: Item, b: Item) {
  claim order.reversed().allows(b, a) == order.allows(a, b)

  flipped_keys(order.keys, order.reversed().keys, a, b)
}

// **Where branches meet, only what both guarantee survives.**
pub proof fn branches_keep_what_both_guarantee(first: Order, second: Order, items: List<Item>) {
  require first.describes(items) or second.describes(items)
  claim first.common(second).describes(items)
}

pub proof fn nothing_between_ties(keys: [Key], a: Item, b: Item, c: Item) {
  require in_order(keys, a, b), in_order(keys, b, c), tie(keys, a, c)
  claim tie(keys, a, b)

  if keys.size > 0 { nothing_between_ties(keys[1..], a, b, c) }
}

// **A grouping that passes splits no group.** Whatever lies between two of a group is in it too.
pub proof fn grouping_is_safe(order: Order, wanted: List<Key>, a: Item, b: Item, c: Item) {
  require order.is_grouped_by(wanted), order.allows(a, b), order.allows(b, c), tie(wanted, a, c)
  claim tie(wanted, a, b)

  spec leading = order.leading_keys(wanted)
  split_keys(order.keys, leading.size, a, b)
  nothing_between_ties(leading, a, b, c)
}

// Whether `edited` has the same values as `item`, apart from those for `changed`.
pub spec fn is_edit_of(edited: Item, item: Item, changed: [Term]) -> Bool {
  every term: Term {
    changed.has(term) or value(edited, term) == value(item, term)
  }
}

// **What's kept after an edit is still true,** whatever the new values are.
pub proof fn edit_is_described(
  order: Order,
  changed: List<Term>,
  a: Item,
  b: Item,
  new_a: Item,
  new_b: Item,
) {
  require order.allows(a, b), is_edit_of(new_a, a, changed), is_edit_of(new_b, b, changed)
  claim order.after_edit(changed).allows(new_a, new_b)

  spec kept = order.after_edit(changed).keys
  split_keys(order.keys, kept.size, a, b)
}

// Whether a binary search may end at `at`. In a sorted list, it has compared `item` with the two
// on either side, and no more is supposed.
pub spec fn is_place_for(item: Item, at: Int, items: [Item], keys: [Key]) -> Bool {
  0 <= at <= items.size
    and (at == 0 or in_order(keys, items[at - 1], item))
    and (at == items.size or in_order(keys, item, items[at]))
}

proof fn order_is_transitive(keys: [Key], a: Item, b: Item, c: Item) {
  require in_order(keys, a, b), in_order(keys, b, c)
  claim in_order(keys, a, c)
}

pub proof fn insertion_stays_sorted(keys: List<Key>, items: List<Item>, item: Item, at: Int) {
  require Order { keys }.describes(items), is_place_for(item, at, items, keys)
  claim Order {}.after_sort(keys).describes(items[..at] + [item] + items[at..])

  prove every i in 0..at { in_order(keys, items[i], item) } by {
    if i < at - 1 { order_is_transitive(keys, items[i], items[at - 1], item) }
  }

  prove every j in at..items.size { in_order(keys, item, items[j]) } by {
    if j > at { order_is_transitive(keys, item, items[at], items[j]) }
  }

  prove Order { keys }.describes(items[..at] + [item] + items[at..])
}

// **What's kept after an `insort` is true,** and is all of its key if the list was sorted by that.
pub proof fn insertion_is_described(
  order: Order,
  keys: List<Key>,
  items: List<Item>,
  item: Item,
  at: Int,
) {
  require order.describes(items), 0 <= at <= items.size
  require not order.is_sorted_by(keys) or is_place_for(item, at, items, keys)
  claim order.after_insertion(keys).describes(items[..at] + [item] + items[at..])
  claim if order.is_sorted_by(keys) {
    every a: Item, b: Item {
      order.after_insertion(keys).allows(a, b) == in_order(keys, a, b)
    }
  }

  if order.is_sorted_by(keys) {
    search_is_safe(order, keys, items)
    insertion_stays_sorted(keys, items, item, at)
  }
}
