const district = Key { term: 0 }
const date = Key { term: 1 }
const priority = Key { term: 2 }

test "a later sort keeps the earlier keys as tie-breakers" {
  order = Order {}.after_sort([priority]).after_sort([date]).after_sort([district])
  expect order.keys == [district, date, priority]
  expect order.after_sort([date.flipped()]).keys == [date.flipped(), district, priority]
}

test "a search needs the leading keys, in their directions" {
  order = Order { keys: [district, date] }
  expect order.is_sorted_by([district]) and order.is_sorted_by([district, date])
  expect not order.is_sorted_by([date]) and not order.is_sorted_by([district.flipped()])
  expect not order.is_sorted_by([district, date, priority])
}

test "a grouping needs the leading keys, in any order and direction" {
  order = Order { keys: [district, date.flipped(), priority] }
  expect order.is_grouped_by([date, district])
  expect not order.is_grouped_by([date]) and not order.is_grouped_by([district, priority])
}

test "one district's applicants are sorted by date, and still by district" {
  whole = Order { keys: [district, date] }
  part = whole.after_filter([district.term])
  expect part.is_sorted_by([date]) and part.is_sorted_by([district, date])
  expect part.common(whole) == whole and whole.common(part) == whole
}

test "branches keep the keys that they begin with" {
  first = Order { keys: [district, date] }
  expect first.common(Order { keys: [district, priority, date] }).keys == [district]
  expect first.common(first.reversed()) == Order {}
  expect first.common(trivial) == first and trivial.common(first) == first
}

test "an edit or an insertion keeps only the keys that it can't disturb" {
  order = Order { keys: [district, date, priority] }
  expect order.after_edit([date.term]).keys == [district]
  expect order.after_insertion([district]).keys == [district]
  expect order.after_insertion([date]) == Order {}
  expect trivial.after_insertion([date]) == Order { keys: [date] }
}

// The rest compares orders with real items. There are three terms, with values from 0 to 2.
type Column = Int where 0 <= it <= 2
type Columns = List<(Column, Bool)> where it.size <= 4

fn keys_of(columns: Columns) -> List<Key> {
  columns.map(((term, is_descending)) => Key { term, is_descending })
}

fn every_item() -> List<List<Int>> { List.filled_by(27, n => [n % 3, n / 3 % 3, n / 9]) }

fn sort_key(item: [Int], keys: [Key]) -> List<Int> {
  keys.map(key => if key.is_descending { -item[key.term] } else { item[key.term] })
}

// The fullest list that has this order.
fn items_in(order: Order) -> List<List<Int>> {
  every_item()
    .filter(item => order.fixed.all(term => item[term] == 0))
    .sorted_by(item => sort_key(item, order.keys))
}

// Whether the items are sorted by `wanted`, whichever way the order's own ties fall.
fn is_always_sorted(order: Order, wanted: [Key]) -> Bool {
  items = items_in(order)
  items.all(a => items.all(b => {
    sort_key(a, order.keys) > sort_key(b, order.keys) or sort_key(a, wanted) <= sort_key(b, wanted)
  }))
}

test "a search is refused only if some list would break it" (
  fixed: Column?,
  keys: Columns,
  wanted: Columns,
) {
  order = Order { fixed: if fixed is some(term) { [term] } else { [] }, keys: keys_of(keys) }
  expect order.is_sorted_by(keys_of(wanted)) == is_always_sorted(order, keys_of(wanted))
}

test "branches lose nothing that both were sorted by" (start: Columns, a: Columns, b: Columns) {
  first = Order {}.after_sort(keys_of(start) + keys_of(a))
  second = Order {}.after_sort(keys_of(start) + keys_of(b))
  expect first.common(second).is_sorted_by(keys_of(start))
  expect first.common(first) == first
}
