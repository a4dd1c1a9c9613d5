// The proofs that a need which `Table.meets` is met by the real list, leading pieces and all.
part of terms

// Whether, for these two items, what `finer` takes for a value's leading pieces go up and down with
// that value, as years do with dates. That's all that the proofs suppose of the formulas' texts.
pub spec fn Table.pieces_follow(self, keys: [Key], a: Item, b: Item) -> Bool {
  finer = @finer(keys) else return true
  whole = finer[finer.size - 1]
  pieces = keys[finer.size - 1..]
  (not whole.allows(a, b) or in_order(pieces, a, b))
    and (not whole.allows(b, a) or in_order(pieces, b, a))
}

// **A search that the checker passes has a sorted list.**
pub proof fn passed_search_is_safe(table: Table, known: Order, keys: List<Key>, a: Item, b: Item) {
  require table.meets(known, Need { keys }), known.allows(a, b), table.pieces_follow(keys, a, b)
  claim in_order(keys, a, b)

  if known.is_sorted_by(keys) {
    order.passed_pair_is_in_order(known, keys, a, b)
  } else if table.finer(keys) is some(finer) {
    // The list is sorted by the same first keys, and then by the value that the rest are pieces of.
    order.passed_pair_is_in_order(known, finer, a, b)
    order.split_keys(finer, finer.size - 1, a, b)
    order.split_keys(keys, finer.size - 1, a, b)
  }
}

// **A grouping that the checker passes splits no group.**
pub proof fn passed_grouping_is_safe(
  table: Table,
  known: Order,
  keys: List<Key>,
  a: Item,
  b: Item,
  c: Item,
) {
  require table.meets(known, Need { is_grouping: true, keys })
  require known.allows(a, b), known.allows(b, c), tie(keys, a, c)
  require table.pieces_follow(keys, a, b), table.pieces_follow(keys, b, c)
  claim tie(keys, a, b)

  if known.is_grouped_by(keys) {
    // It passes with no pieces.
    order.grouping_is_safe(known, keys, a, b, c)
  } else if table.finer(keys) is some(finer) {
    // All three are in one outer group, where the value goes one way, and so its pieces do.
    spec outer = finer[..finer.size - 1]
    spec whole = finer[finer.size - 1]
    spec pieces = keys[finer.size - 1..]
    spec terms = outer.map(key => key.term)
    spec within = known.after_filter(terms)
    order.grouping_is_safe(known, outer, a, b, c)
    order.filter_loses_nothing(known, terms, a, b)
    order.filter_loses_nothing(known, terms, b, c)
    if within.is_sorted_by([whole]) {
      order.passed_pair_is_in_order(within, [whole], a, b)
      order.passed_pair_is_in_order(within, [whole], b, c)
      order.nothing_between_ties(pieces, a, b, c)
    } else {
      order.passed_pair_is_in_order(within, [whole.flipped()], a, b)
      order.passed_pair_is_in_order(within, [whole.flipped()], b, c)
      order.nothing_between_ties(pieces, c, b, a)
    }
  }
}

// **It refuses no need that the order alone meets,** nor a search by the pieces of a sorted value.
pub proof fn met_need_passes(table: Table, known: Order, keys: List<Key>) {
  claim if known.is_sorted_by(keys) { table.meets(known, Need { keys }) }
  claim if known.is_grouped_by(keys) { table.meets(known, Need { is_grouping: true, keys }) }
  claim if table.finer(keys) is some(finer) and known.is_sorted_by(finer) {
    table.meets(known, Need { keys })
  }
}

// **What's kept after an `insort` by leading pieces is true too.**
pub proof fn passed_insertion_is_described(
  table: Table,
  known: Order,
  keys: List<Key>,
  items: List<Item>,
  item: Item,
  at: Int,
) {
  require table.meets(known, Need { keys }),
    known.describes(items),
    order.is_place_for(item, at, items, keys)
  require every j in 0..items.size {
    every i in 0..j { table.pieces_follow(keys, items[i], items[j]) }
  }

  claim table.after_insertion(known, keys).describes(items[..at] + [item] + items[at..])

  prove every j in 0..items.size {
    every i in 0..j { in_order(keys, items[i], items[j]) }
  } by {
    passed_search_is_safe(table, known, keys, items[i], items[j])
  }

  order.insertion_stays_sorted(keys, items, item, at)
}
