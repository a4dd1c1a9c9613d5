// Code that changes an item's key and sorts one object's list leaves the item out of place in any
// other list that has it. That counts where the scripts are seen to share items between objects.
part of checker

// What two objects must both have for a change to one's list to matter to the other's: something
// at one of the `items` paths from an item, and at one of the `tables` paths from the object, if
// there are any.
data Overlap { items: List<List<Link>>, tables: List<List<Link>> }

// What an object's own field is set to matters to no other object.
fn Checker.note_rekeyed_by_edit(edit self, edited: Edited, change: Change, site: Site) {
  if not @affects_kept_orders() { return }
  Edited { thing, how } = edited
  if @own is some((own, _)) and thing.refs == [Ref { root: :given(own) }] { return }

  // A place in a row from elsewhere is taken for that place in any row.
  is_unnamed = how is :set(:place(_) | :some_attribute)
    and @shared.graph.sources(thing.refs).any(ref => ref.root.is_foreign())
  @note_rekeyed(site, (list, read) => {
    if how is :set(link) {
      if read.start == :variable(made_up.own_object) and read.path.first() == link { return false }
      if is_unnamed and read.path.any(step => step.may_be(link)) { return true }
    }

    change.affects(list, read)
  })
}

fn Checker.note_rekeyed_by_name(edit self, variable: Variable, site: Site) {
  if not @affects_kept_orders() or @names.program.binding(variable) != :remote { return }
  @note_rekeyed(site, (_, read) => read.start == :variable(variable))
}

// A change that's known by its name has been counted for every list. One that's traced to a list
// at hand has yet to be for those that share its items.
fn Checker.note_rekeyed(edit self, site: Site, is_changed: fn([Ref], Read) -> Bool) {
  var readers = Map<Read, List<(Keep, Term)>>()
  for keep in @kept_fields() {
    for term in @keeps.kept[keep].order.terms_where(_ => true) {
      for read in @all_reads([any_list_ref(keep)], term) {
        readers.get_or_insert(read, []).push((copy keep, term))
      }
    }
  }

  at_hand = @lists_at_hand()
  for read, keys in readers {
    is_named = is_changed([], read)
    traced = at_hand.filter_map((source, lists) => {
      if not is_named and is_changed(lists, read) { source } else { none }
    })

    if not is_named and traced.is_empty() { continue }
    overlap = @overlap_for(read)
    for (keep, term) in keys {
      @survey().rekeyed.get_or_insert(keep, Set()).add(overlap)
      if not traced.any(source => @shares_items(keep, source, overlap)) { continue }
      lists = (at_hand.get(keep) else []) + [any_list_ref(keep)]
      @state.invalidate_where(site, edit @history, (list, other) => {
        other == term and list.any(ref => lists.has(ref))
      })
    }
  }
}

fn Checker.all_reads(edit self, list: [Ref], term: Term) -> List<Read> {
  hidden = if @shared.table.formula(term).is_pure { [] } else { @hidden_reads(list, term) }
  @shared.table.reads(term)
    + hidden
    + if @shared.table.compares_item(term) { @compared.reads.keys() } else { [] }
}

fn Checker.lists_at_hand(edit self) -> Map<Keep, List<Ref>> {
  var lists = Map<Keep, List<Ref>>()
  for list, keeps in @survey().watches {
    for keep in keeps { lists.get_or_insert(keep, []).push(list) }
  }

  fields = @kept_fields()
  for name in @survey().objects() {
    object = @state.load(:local(name)) else continue
    classes = @state.value(object).object()?.classes else continue
    for keep in fields.filter(keep => classes.has(keep.class)) {
      list = @state.part(object, :at(:attribute(keep.name))) else continue
      lists.get_or_insert(keep, []).extend(@state.value(list).refs)
    }
  }

  lists
}

// Two rows that each hold one person share what a key reads of that person.
fn Checker.overlap_for(edit self, read: Read) -> Overlap {
  starts = List.filled_by(read.path.size, last => copy read.path[..last + 1])
  if read.start is :item {
    inner = starts.filter(path => path.size < read.path.size or read.depth is :size)
    return Overlap { items: inner + [[]], tables: [] }
  }

  is_own = read.start == :variable(made_up.own_object)
    or read.start is :held(:given(variable)) and not @names.program.is_global(variable)
  Overlap { items: [[]], tables: if is_own { starts } else { [] } }
}

// Whether a list of the first kind is seen to share items with another list, of the second.
fn Checker.shares_items(edit self, keep: Keep, source: Keep, overlap: Overlap) -> Bool {
  if not @sharers(keep, source, overlap).is_empty() { return true }
  if keep == source { return false }
  others = @owners(source, overlap)
  @owners(keep, overlap).any(owner => {
    others.any(other => owner.is_just(other) and owner.holds.meets(other.holds))
  })
}

// The objects whose lists of the first kind share items with another object's, of the second.
fn Checker.sharers(edit self, keep: Keep, source: Keep, overlap: Overlap) -> List<Owner> {
  question = (copy keep, copy source, copy overlap)
  if @scenes.sharers.get(question) is some(found) { return found }
  others = @owners(source, overlap)
  found = @owners(keep, overlap).filter(owner => others.any(other => owner.shares_with(other)))
  @scenes.sharers[question] = found
  found
}

// The objects with such a list that may have an item whose key this run has changed.
fn Checker.rekeyed_sharers(edit self, keep: Keep) -> List<Owner> {
  overlaps = copy @survey().rekeyed.get(keep) else return []
  var found = List<Owner>()
  for source in @lists_at_hand().keys() {
    for overlap in overlaps { found.append(@sharers(keep, source, overlap)) }
  }

  found
}

// Whether this run doesn't follow the list of each of those.
fn Checker.has_missed_sharer(edit self, keep: Keep) -> Bool {
  sharers = @rekeyed_sharers(keep)
  if sharers.is_empty() { return false }
  var followed = Set<Alias>()
  for (list, object) in @watched_objects(keep) {
    if @state.peek(@watch_slot(list)) is not none { followed.add_all(@names_of(object)) }
  }

  // A name only stands for an object if it's no other's.
  sharers.any(owner => not owner.names.any(name => {
    followed.has(name) and sharers.all(other => not other.names.has(name) or owner.is_like(other))
  }))
}

// The watched lists of this kind that are known to be just one object's, and those objects.
fn Checker.watched_objects(edit self, keep: Keep) -> List<(Ref, Ref)> {
  (copy @survey().watches).filter_map((list, keeps) => {
    if not keeps.has(keep) or list.path.last() != :attribute(keep.name) { return none }
    holder = Ref { ..list, path: list.path[..list.path.size - 1] }
    if @shared.graph.sources([holder]) is [object] { (copy list, object) } else { none }
  })
}

// A method that isn't followed has been called. If it always sorts the object's list, that's in its
// kept order again.
fn Checker.note_sorted_again(edit self, owner: Expr, title: Str) {
  if not @affects_kept_orders() or @survey().rekeyed.is_empty() { return }
  [receiver] = @shared.graph.sources(@refs_of(owner)) else return
  for keep in @survey().rekeyed.keys() {
    :method(method) = @names.program.member(keep.class, title) else continue
    lists = @watched_objects(keep).filter(((_, object)) => object == receiver)
    if lists.is_empty()
        or @rekeyed_sharers(keep).is_empty()
        or @names_of(receiver).is_empty()
        or not @always_sorts(@names.program.functions[method], keep) {
      continue
    }

    Kept { order, step, .. } = copy @keeps.kept[keep]
    for (list, _) in lists {
      watch = @watch_list(list, Set.of([keep])) else continue
      @state.value(watch).known = Known { likely: order }
      @state.value(watch).step = step
    }
  }
}

// Whether the method leaves its object's list in the kept order, whatever that was in before.
fn Checker.always_sorts(edit self, method: Function, keep: Keep) -> Bool {
  if method.kind is not :direct or method.role is not :bound { return false }
  var runner = Checker(@names.program, @plan, copy @orderings, :probe)
  own = @with_helper(edit runner, (edit helper) => {
    helper.start_alone(method, [keep.class])
    helper.run_to_exits(method.body, method.site)
    helper.state.load(made_up_slot(:own_object))
  })

  list = runner.state.part(own else return false, :at(:attribute(keep.name))) else return false
  kept = @keeps.kept[keep].order
  kept.common(runner.known(list).likely) == kept
}
