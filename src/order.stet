// What is known about the order of a list, and what each thing that a script does to the list makes
// of that. Nothing here knows about Python. order_rules.stet proves it against real lists,
// and order_exactness.stet proves that it gives up no order without cause.
part order_rules
part order_exactness

// Something that can be worked out from an item, such as its date. A `terms.Table` numbers them.
pub type Term = Int

pub data Key { term: Term, is_descending: Bool = false }

pub fn Key.flipped(self) -> Key { Key { term: @term, is_descending: not @is_descending } }

// `Order {}` says nothing, so it's true of every list.
pub data Order {
  is_trivial: Bool = false,  // There's at most one item, so the list is in every order.
  fixed: List<Term> = [],    // All the items agree on these, as after a filter on one district.
  keys: List<Key> = [],      // Each key decides between items that tie on the keys before it.
}

pub const trivial = Order { is_trivial: true }

fn has_term(keys: [Key], term: Term) -> Bool { keys.any(key => key.term == term) }

// Whether items that tie on `tied` are known to tie on `term` too.
fn Order.ties(self, tied: [Key], term: Term) -> Bool {
  @is_trivial or @fixed.has(term) or has_term(tied, term)
}

// The key that decides between items that tie on `tied`.
fn Order.next_key(self, tied: [Key]) -> Key? {
  @keys[try @keys.find_where(key => not @ties(tied, key.term))]
}

// Whether items that tie on `tied` are in the order of `key`.
fn Order.guarantees(self, tied: [Key], key: Key) -> Bool {
  @ties(tied, key.term) or @next_key(tied) == key
}

// Whether a binary search by these keys works, and so whether a sort by them would move nothing.
pub fn Order.is_sorted_by(self, wanted: [Key]) -> Bool {
  every at in 0..wanted.size { @guarantees(wanted[..at], wanted[at]) }
}

// The keys at the front that are all among `wanted`.
fn Order.leading_keys(self, wanted: [Key]) -> [Key] {
  @keys[..@keys.find_where(key => not @ties(wanted, key.term)) else @keys.size]
}

// Whether items that tie on these keys are neighbors. The keys' own order and directions don't
// matter.
pub fn Order.is_grouped_by(self, wanted: [Key]) -> Bool {
  leading = @leading_keys(wanted)
  wanted.all(key => @ties(leading, key.term))
}

// The order after a stable sort, in which the earlier keys break the ties.
pub fn Order.after_sort(self, keys: [Key]) -> Order {
  Order { ..self, keys: keys + @keys }.simplified()
}

pub fn Order.reversed(self) -> Order { Order { ..self, keys: @keys.map(key => key.flipped()) } }

// The order after a filter that only keeps items which agree on `terms`.
pub fn Order.after_filter(self, terms: [Term]) -> Order {
  Order { ..self, fixed: @fixed + terms.filter(term => not @fixed.has(term)) }.simplified()
}

// The order after an item is put where a binary search by `keys` says. The search doesn't look at
// the tie-breakers, so they're lost.
pub fn Order.after_insertion(self, keys: [Key]) -> Order {
  if @is_sorted_by(keys) { Order {}.after_sort(keys) } else { Order {} }
}

// The order after some items were given new values for `changed`.
pub fn Order.after_edit(self, changed: [Term]) -> Order {
  end = @keys.find_where(key => changed.has(key.term)) else @keys.size
  Order { ..self, fixed: @fixed.filter(term => not changed.has(term)), keys: @keys[..end] }
}

pub fn Order.terms_where(self, is_wanted: fn(Term) -> Bool) -> List<Term> {
  @fixed.filter(is_wanted)
    + @keys.filter_map(key => if is_wanted(key.term) { key.term } else { none })
}

// The order that both guarantee.
pub fn Order.common(self, other: Order) -> Order {
  claim every a: Item, b: Item {
    if @allows(a, b) or other.allows(a, b) { result.allows(a, b) }
  }

  claim if @is_trivial {
    result == other
  } else if other.is_trivial {
    result == self
  } else {
    result.has_all_common_keys(self, other)
  }

  if @is_trivial { return other }
  if other.is_trivial { return self }

  var keys = List<Key>()
  while @next_common_key(other, keys) is some(key) {
    invariant every a: Item, b: Item {
      if @allows(a, b) or other.allows(a, b) { in_order(keys, a, b) }
    }

    invariant every at in 0..keys.size { @next_common_key(other, keys[..at]) == keys[at] }

    prove every a: Item, b: Item {
      if @allows(a, b) or other.allows(a, b) { in_order(keys + [key], a, b) }
    } by {
      guarantee_holds(self, keys, key, a, b)
      guarantee_holds(other, keys, key, a, b)
      one_more_key(keys, key, a, b)
    }

    keys.push(key)
  }

  Order { fixed: @fixed.filter(term => other.fixed.has(term)), keys }
}

// Both sides are asked, since one may have no key for a term that all its items agree on.
fn Order.next_common_key(self, other: Order, tied: [Key]) -> Key? {
  if @next_key(tied) is some(key) and other.guarantees(tied, key) { return key }
  if other.next_key(tied) is some(key) and @guarantees(tied, key) { return key }
  none
}

// Drops the keys that can never decide anything.
fn Order.simplified(self) -> Order {
  claim result.is_trivial == @is_trivial and result.fixed == @fixed and result.is_tidy()
  claim every a: Item, b: Item { result.allows(a, b) == @allows(a, b) }

  var keys = List<Key>()
  for at, key in @keys {
    invariant every a: Item, b: Item {
      if @agrees(a, b) {
        in_order(keys, a, b) == in_order(@keys[..at], a, b)
          and tie(keys, a, b) == tie(@keys[..at], a, b)
      }
    }

    prove every a: Item, b: Item {
      in_order(keys + [key], a, b)
          == (in_order(keys, a, b) and (not tie(keys, a, b) or key.allows(a, b)))
        and in_order(@keys[..at + 1], a, b)
          == (in_order(@keys[..at], a, b) and (not tie(@keys[..at], a, b) or key.allows(a, b)))
    } by {
      one_more_key(@keys[..at], key, a, b)
    }

    if not @ties(keys, key.term) { keys.push(key) }
  }

  Order { ..self, keys }
}
