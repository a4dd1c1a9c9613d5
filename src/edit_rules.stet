// What edits and links mean for real Python things, and the proofs that a change which isn't said
// to affect a key leaves it as it was.
part of edits

// One place that can hold a thing: `x.name`, `d["name"]`, `d[2026]` or a list's position.
pub type Slot = field(Text) | entry(Text) | numbered(Int) | position(Int)

// An object, a dict or a list. What it holds are places in a Heap, so things can be shared.
pub spec data Thing { fields: SpecMap<Text, Int>, entries: SpecMap<Slot, Int>, items: List<Int> }
pub spec data Heap { things: List<Thing> }

const nothing = -1

pub spec fn Heap.at(self, id: Int) -> Thing {
  @things.get(id)
    else Thing { fields: SpecMap<Text, Int>(), entries: SpecMap<Slot, Int>(), items: [] }
}

pub spec fn Thing.get(self, slot: Slot) -> Int {
  match slot {
    :field(name) => @fields.get(name) else nothing
    :entry(_) | :numbered(_) => @entries.get(slot) else nothing
    :position(at) => @items.get(at) else nothing
  }
}

pub spec fn Thing.len(self) -> Int { @entries.size() + @items.size }

// Whether the link can stand for this slot. A negative place counts from a list's end.
pub spec fn Thing.has_at(self, link: Link, slot: Slot) -> Bool {
  match slot {
    :field(name) => link == :attribute(name) or link is :some_attribute
    :entry(name) => link == :key(name) or link is :element
    :numbered(number) => link == :place(number) or link is :element
    :position(at) => 0 <= at < @items.size
      and (link is :element | :member
        or (link is :place(place) and (place == at or place == at - @items.size)))
  }
}

// Whether Python can make `now` of this thing by the edit. `slot` is the one that a `:set` is of.
pub spec fn Thing.becomes(self, now: Thing, how: Edit, slot: Slot) -> Bool {
  has_fields = identical(now.fields, @fields)
  has_entries = identical(now.entries, @entries)
  match how {
    :set(:element) => has_fields  // It may be `del xs[i]`, which moves the rest.
    :set(link) => @has_at(link, slot)
      and (every other: Slot { other == slot or now.get(other) == @get(other) })
      and now.items.size == @items.size
      and (has_entries or slot is :entry(_) | :numbered(_))
    :grown => has_fields and has_entries and @items.is_prefix_of(now.items)
    :moved => has_fields and has_entries and now.items.size == @items.size
    :shifted => has_fields and every name: Text { now.get(:entry(name)) == @get(:entry(name)) }
    :resized | :replaced => true
  }
}

// Whether the edit was made to the thing `edited`, and nothing else happened.
pub spec fn Heap.becomes(self, now: Heap, edited: Int, how: Edit, slot: Slot) -> Bool {
  0 <= edited < @things.size
    and @at(edited).becomes(now.at(edited), how, slot)
    and identical(now.things, @things.with_item_at(edited, now.at(edited)))
}

// The thing that the slots lead to.
pub spec fn Heap.reach(self, from: Int, slots: [Slot]) -> Int {
  last = slots.last() else return from
  @at(@reach(from, slots[..slots.size - 1])).get(last)
}

// Whether `path` is a way to write these slots.
pub spec fn Heap.spells(self, from: Int, path: [Link], slots: [Slot]) -> Bool {
  path.size == slots.size
    and every at in 0..slots.size { @at(@reach(from, slots[..at])).has_at(path[at], slots[at]) }
}

// Whether one of the change's routes goes through `start`, which is the thing `from`, and on by
// these slots. If `is_compared`, the thing that's `height` above the edit mustn't be blind on it.
pub spec fn Change.traces(
  self,
  start: Ref,
  heap: Heap,
  from: Int,
  slots: [Slot],
  height: Int?,
) -> Bool {
  @routes.get(start.root) is some(routes) and any route in routes {
    after(route.path, start.path) is some(rest)
      and heap.spells(from, rest, slots)
      and not (height is some(blind) and route.blind.has(blind))
  }
}

// A path is seen to begin with any other that spells its first slots.
proof fn paths_overlap(
  heap: Heap,
  from: Int,
  long: List<Link>,
  slots: List<Slot>,
  short: List<Link>,
) {
  require short.size <= slots.size
  require heap.spells(from, long, slots), heap.spells(from, short, slots[..short.size])
  claim after(long, short) == long[short.size..]
}

// What a change that doesn't affect a read says of each of its routes.
proof fn no_route_shows(change: Change, list: List<Ref>, read: Read, start: Ref) {
  require read.starts(list).has(start), not change.affects(list, read)
  claim if change.routes.get(start.root) is some(routes) {
    every route in routes {
      if after(route.path, start.path) is some(rest) {
        not change.edit.shows(rest, route.blind, read)
      }
    }
  }
}

// The edit was made to a thing that the key goes through, `count` slots from its start.
proof fn next_link_is_kept(
  change: Change,
  list: List<Ref>,
  read: Read,
  start: Ref,
  heap: Heap,
  from: Int,
  slots: List<Slot>,
  count: Int,
) {
  require read.starts(list).has(start), not change.affects(list, read)
  require heap.spells(from, read.path, slots), 0 <= count < slots.size
  require change.traces(start, heap, from, slots[..count], none)
  claim not change.edit.replaces(read.path[count])

  no_route_shows(change, list, read, start)
  routes = change.routes[start.root]
  prove every route in routes {
    if after(route.path, start.path) is some(rest) and heap.spells(from, rest, slots[..count]) {
      not change.edit.replaces(read.path[count])
    }
  } by {
    if after(route.path, start.path) is some(rest) and heap.spells(from, rest, slots[..count]) {
      paths_overlap(heap, from, read.path, slots, rest)
    }
  }
}

// **After a change that isn't said to affect a key, the key finds the same thing.** The change has
// to have a route for each way by which the key goes through the edited thing.
pub proof fn key_finds_the_same_thing(
  change: Change,
  list: List<Ref>,
  read: Read,
  start: Ref,
  heap: Heap,
  now: Heap,
  edited: Int,
  set: Slot,
  from: Int,
  slots: List<Slot>,
) {
  require read.starts(list).has(start), not change.affects(list, read)
  require heap.becomes(now, edited, change.edit, set), change.edit is not :resized
  require heap.spells(from, read.path, slots)
  require every count in 0..slots.size {
    if heap.reach(from, slots[..count]) == edited {
      change.traces(start, heap, from, slots[..count], none)
    }
  }

  claim now.spells(from, read.path, slots) and now.reach(from, slots) == heap.reach(from, slots)

  prove every count in 0..slots.size {
    if heap.reach(from, slots[..count]) == edited { not change.edit.replaces(read.path[count]) }
  } by {
    if heap.reach(from, slots[..count]) == edited {
      next_link_is_kept(change, list, read, start, heap, from, slots, count)
    }
  }

  way_is_kept(change.edit, heap, now, edited, set, from, read.path, slots, slots.size)
}

proof fn way_is_kept(
  how: Edit,
  heap: Heap,
  now: Heap,
  edited: Int,
  set: Slot,
  from: Int,
  path: List<Link>,
  slots: List<Slot>,
  count: Int,
) {
  require heap.becomes(now, edited, how, set), how is not :resized
  require heap.spells(from, path, slots), 0 <= count <= slots.size
  require every at in 0..slots.size {
    if heap.reach(from, slots[..at]) == edited { not how.replaces(path[at]) }
  }

  claim now.reach(from, slots[..count]) == heap.reach(from, slots[..count])
  claim every at in 0..count {
    now.at(now.reach(from, slots[..at])).has_at(path[at], slots[at])
  }

  if count > 0 {
    way_is_kept(how, heap, now, edited, set, from, path, slots, count - 1)
  }
}

// **If the key takes that thing's size, the size is the same,** even if it's what was edited.
pub proof fn key_finds_the_same_size(
  change: Change,
  list: List<Ref>,
  read: Read,
  start: Ref,
  heap: Heap,
  now: Heap,
  set: Slot,
  from: Int,
  slots: List<Slot>,
) {
  spec edited = heap.reach(from, slots)

  require read.starts(list).has(start), not change.affects(list, read)
  require heap.becomes(now, edited, change.edit, set)
  require heap.spells(from, read.path, slots), change.traces(start, heap, from, slots, none)

  claim if read.depth is :size { now.at(edited).len() == heap.at(edited).len() }
  claim if read.depth is :length { now.at(edited).items.size == heap.at(edited).items.size }

  no_route_shows(change, list, read, start)
  prove every route in change.routes[start.root] {
    if after(route.path, start.path) is some(rest) and heap.spells(from, rest, slots) {
      after(rest, read.path) is some(beneath) and beneath.size == 0
    }
  }
}

// **If the key reads all of a thing, an edit at any depth in it affects the key.** So does one in a
// thing that it compares, unless that thing's ordering is blind to the edit.
pub proof fn edit_inside_is_seen(
  change: Change,
  list: List<Ref>,
  read: Read,
  start: Ref,
  heap: Heap,
  from: Int,
  slots: List<Slot>,
) {
  require read.starts(list).has(start),
    read.depth is not :size | :length,
    change.edit is not :resized
  require read.path.size <= slots.size, heap.spells(from, read.path, slots[..read.path.size])
  require change.traces(
    start,
    heap,
    from,
    slots,
    if read.depth is :compared { slots.size - read.path.size } else { none },
  )
  claim change.affects(list, read)

  prove every route in change.routes[start.root] {
    if after(route.path, start.path) is some(rest) and heap.spells(from, rest, slots) {
      after(rest, read.path) is not none
    }
  }
}

// Whether the change assigns a field of this name, or is made inside one.
pub spec fn Change.mentions(self, name: Text) -> Bool {
  (@edit is :set(link) and link.name() == name) or any path in @named_paths {
    any link in path { link.name() == name }
  }
}

// **A change in one field doesn't affect a key that reads another,** and nor does assigning it,
// unless the key reads a field with a name that the change mentions.
pub proof fn other_field_is_harmless(change: Change, list: List<Ref>, read: Read, field: Text) {
  require read.path.first() is some(:attribute(name)) and name != field
  require every link in read.path { not (link.name() is some(name) and change.mentions(name)) }
  require every start in read.starts(list) {
    every route in change.routes.get(start.root) else [] {
      if after(route.path, start.path) is some(rest) {
        rest.first() == Link.attribute(field)
          or (rest.size == 0 and change.edit == :set(:attribute(field)))
      }
    }
  }

  claim not change.affects(list, read)
}
