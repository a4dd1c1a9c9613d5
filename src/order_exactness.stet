// The other direction from order_rules.stet, whose claims code that kept no order would also meet.
part of order

// The value that comes `steps` after 0 in the key's direction.
spec fn Key.ahead(self, steps: Int) -> Int {
  if @is_descending { -steps } else { steps }
}

proof fn pair_values(first: Term, x: Int, second: Term, y: Int, item: Item) {
  require item == [(first, x), (second, y)]
  claim every term: Term {
    value(item, term) == if term == first { x } else if term == second { y } else { 0 }
  }
}

// Two items that tie on the first `at` keys are put in order by the next one, if they differ on it.
proof fn first_difference_decides(keys: List<Key>, at: Int, a: Item, b: Item) {
  require 0 <= at <= keys.size, tie(keys[..at], a, b)
  claim if at == keys.size { in_order(keys, a, b) }
  claim if at < keys.size and value(a, keys[at].term) != value(b, keys[at].term) {
    in_order(keys, a, b) == keys[at].allows(a, b)
  }
}

// **A search is refused only if a list with that order can be out of the order that it needs.**
pub proof fn refused_search_can_fail(order: Order, wanted: List<Key>) {
  require not order.is_sorted_by(wanted)
  claim any a: Item, b: Item { order.allows(a, b) and not in_order(wanted, a, b) }

  prove every at in 0..wanted.size {
    order.guarantees(wanted[..at], wanted[at])
      or any a: Item, b: Item { order.allows(a, b) and not in_order(wanted, a, b) }
  } by {
    if not order.guarantees(wanted[..at], wanted[at]) {
      unguaranteed_key_can_fail(order, wanted, at)
    }
  }
}

// The second item is ahead on the order's next key, and behind on the one that's wanted.
proof fn unguaranteed_key_can_fail(order: Order, wanted: List<Key>, at: Int) {
  require 0 <= at < wanted.size, not order.guarantees(wanted[..at], wanted[at])
  claim any a: Item, b: Item { order.allows(a, b) and not in_order(wanted, a, b) }

  spec key = wanted[at]
  spec next_at = order.keys.find_where(each_one => not order.ties(wanted[..at], each_one.term))
    else order.keys.size
  spec next = order.keys.get(next_at) else key
  spec a: Item = []
  spec b: Item = [(key.term, key.ahead(-1)), (next.term, next.ahead(1))]
  first_difference_decides(order.keys, next_at, a, b)
  first_difference_decides(wanted, at, a, b)
  prove order.allows(a, b) and not in_order(wanted, a, b)
}

// **A grouping is refused only if a list with that order can split a group.**
pub proof fn refused_grouping_can_fail(order: Order, wanted: List<Key>) {
  require not order.is_grouped_by(wanted)
  claim any a: Item, b: Item, c: Item {
    order.allows(a, b)
      and order.allows(b, c)
      and order.allows(a, c)
      and tie(wanted, a, c)
      and not tie(wanted, a, b)
  }

  spec leading = order.leading_keys(wanted)
  if wanted.first_where(key => not order.ties(leading, key.term)) is some(key) {
    // The order's next key isn't wanted, so it can put another group's item between two of one.
    spec next = order.keys.get(leading.size)
    spec term = next?.term else key.term
    spec a: Item = []
    spec b: Item = [(key.term, 1), (term, next?.ahead(1) else 0)]
    spec c: Item = [(key.term, 0), (term, next?.ahead(2) else 0)]
    pair_values(key.term, 0, term, next?.ahead(2) else 0, c)
    first_difference_decides(order.keys, leading.size, a, b)
    first_difference_decides(order.keys, leading.size, b, c)
    first_difference_decides(order.keys, leading.size, a, c)
    prove order.allows(a, b)
      and order.allows(b, c)
      and order.allows(a, c)
      and tie(wanted, a, c)
      and not tie(wanted, a, b)
  }
}

// Whether this has the terms that both fix, and then their common keys until there are no more.
spec fn Order.has_all_common_keys(self, first: Order, second: Order) -> Bool {
  not @is_trivial
    and (every term: Term {
      @fixed.has(term) == (first.fixed.has(term) and second.fixed.has(term))
    })
    and (every at in 0..@keys.size { first.next_common_key(second, @keys[..at]) == @keys[at] })
    and first.next_common_key(second, @keys) is none
}

// Whether all that this order's items agree on, the other's do too.
pub spec fn Order.fixes_no_more_than(self, other: Order) -> Bool {
  every term in @fixed { other.fixed.has(term) }
}

// **Where branches meet, a search that both would pass still does.** The exception is where each
// branch has filtered on a term that the other hasn't. Both may then be sorted by either of those
// terms, and an Order can only begin with one.
pub proof fn branches_lose_no_search(first: Order, second: Order, wanted: List<Key>) {
  require first.is_sorted_by(wanted), second.is_sorted_by(wanted)
  require first.fixes_no_more_than(second) or second.fixes_no_more_than(first)
  claim first.common(second).is_sorted_by(wanted)

  if not first.is_trivial and not second.is_trivial {
    common_keys_suffice(first, second, first.common(second), wanted, wanted.size)
  }
}

proof fn common_keys_suffice(
  first: Order,
  second: Order,
  common: Order,
  wanted: List<Key>,
  count: Int,
) {
  require not first.is_trivial, not second.is_trivial, common.has_all_common_keys(first, second)
  require first.is_sorted_by(wanted), second.is_sorted_by(wanted), 0 <= count <= wanted.size
  require first.fixes_no_more_than(second) or second.fixes_no_more_than(first)
  claim every at in 0..count { common.guarantees(wanted[..at], wanted[at]) }
  claim every at in 0..count { common.ties(common.keys, wanted[at].term) }

  if count > 0 {
    common_keys_suffice(first, second, common, wanted, count - 1)
    common_key_follows(first, second, common, wanted[..count - 1], wanted[count - 1])
  }
}

proof fn common_key_follows(first: Order, second: Order, common: Order, tied: List<Key>, key: Key) {
  require not first.is_trivial, not second.is_trivial, common.has_all_common_keys(first, second)
  require first.guarantees(tied, key), second.guarantees(tied, key)
  require first.fixes_no_more_than(second) or second.fixes_no_more_than(first)
  require every earlier in tied { common.ties(common.keys, earlier.term) }
  claim common.guarantees(tied, key) and common.ties(common.keys, key.term)

  spec wider = if first.fixes_no_more_than(second) { first } else { second }
  if common.keys.find_where(each_one => not common.ties(tied, each_one.term)) is some(at) {
    prove wider.next_key(common.keys[..at]) == common.keys[at]
    next_key_stays(wider, common.keys[..at], tied, common.keys[at])
  } else {
    same_next_key(first, common.keys, tied)
    same_next_key(second, common.keys, tied)
  }
}

// Tying on more terms changes the next key only if it's one of them.
proof fn next_key_stays(order: Order, fewer: List<Key>, more: List<Key>, key: Key) {
  require every each_one in fewer { order.ties(more, each_one.term) }
  require order.next_key(fewer) == key, not order.ties(more, key.term)
  claim order.next_key(more) == key
}

proof fn same_next_key(order: Order, first: List<Key>, second: List<Key>) {
  require every key in first { order.ties(second, key.term) }
  require every key in second { order.ties(first, key.term) }
  claim order.next_key(first) == order.next_key(second)
}

// Whether it has no key for a term that all its items agree on.
pub spec fn Order.is_tidy(self) -> Bool {
  every key in @keys { not @fixed.has(key.term) }
}

// **Every step leaves an order tidy,** so the next claim covers all that a check can come to.
pub proof fn orders_stay_tidy(order: Order, other: Order, keys: List<Key>, terms: List<Term>) {
  require order.is_tidy(), other.is_tidy()
  claim order.after_sort(keys).is_tidy() and order.after_insertion(keys).is_tidy()
  claim order.after_filter(terms).is_tidy() and order.after_edit(terms).is_tidy()
  claim order.reversed().is_tidy() and order.common(other).is_tidy()
}

// **After an edit, a search or a grouping that reads none of the changed terms still passes.**
pub proof fn edit_loses_no_other_need(order: Order, changed: List<Term>, wanted: List<Key>) {
  require order.is_tidy(), every key in wanted { not changed.has(key.term) }
  claim if order.is_sorted_by(wanted) { order.after_edit(changed).is_sorted_by(wanted) }
  claim if order.is_grouped_by(wanted) { order.after_edit(changed).is_grouped_by(wanted) }
}
