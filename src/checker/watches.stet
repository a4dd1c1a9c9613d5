// While kept orders are being found, any list that may be one of those is watched. A Value of its
// own follows what happens to it, and is still there when the code has let go of the list.
part of checker

// A way to get at a kept list. It starts at the variable, or else at an object of the class, or at
// any object.
data Alias { variable: Variable?, class: Scope?, path: List<Link> }

fn own_alias(keep: Keep) -> Alias {
  Alias { variable: none, class: keep.class, path: [:attribute(keep.name)] }
}

// The list that has these refs is a kept one, and may have other names that outlast this run.
fn Checker.note_aliases(edit self, keep: Keep, refs: [Ref]) {
  for way in @ways_to(Thing { refs: copy refs, is_new: false }) {
    alias = if way.path.find_last_where(link => link is :attribute(_)) is some(at) {
      owner: List<Ref> = [Ref { root: way.root, path: copy way.path[..at] }]
      class = if @classes_among(owner) is some([only]) { only } else { none }

      // A route to the attribute itself says nothing new.
      if way.path[at] == :attribute(keep.name) and (class else keep.class) == keep.class {
        continue
      }

      Alias { variable: none, class, path: copy way.path[at..] }
    } else if way.root is :named(variable) and not is_made_up(variable) {
      Alias { variable: @names.home(variable), class: none, path: way.path }
    } else {
      continue
    }

    @survey().aliases.get_or_insert(alias, Set()).add(keep)
  }
}

// An object has just been made, which keys call `name`.
fn Checker.watch_object(edit self, object: Temp, class: Scope, name: Variable) {
  if not @affects_kept_orders() or not @keeps.kept.any((keep, _) => keep.class == class) { return }
  if @state.load(:local(name)) is some(earlier) { @note_object_left(earlier) }
  @state.bind(:local(name), object)
  for ref in copy @state.value(object).refs { @survey().made[ref.root] = name }
}

// The lists on the way to these things that may be kept ones, and aren't in an object that's held.
fn Checker.kept_lists_on(edit self, refs: [Ref]) -> Map<Ref, Set<Keep>> {
  var found = Map<Ref, Set<Keep>>()
  for ref in refs {
    for at in 0..=ref.path.size {
      fitting = @survey().aliases.filter_map((alias, keeps) => {
        if links.after(ref.path[at..], alias.path) is none {
          none
        } else {
          (copy alias, copy keeps)
        }
      })

      if fitting.is_empty() { continue }
      owner = Ref { root: ref.root, path: copy ref.path[..at] }
      (classes, is_held) = (@classes_among([owner]), @is_held(owner))
      for (alias, keeps) in fitting {
        if not @starts_at(alias, owner, classes) { continue }
        list = Ref { root: ref.root, path: copy ref.path[..at + alias.path.size] }
        for keep in keeps {
          if @keeps.kept.has(keep) and not (is_held and alias == own_alias(keep)) {
            found.get_or_insert(list, Set()).add(keep)
          }
        }
      }
    }
  }

  found
}

// The owner is of one of the `classes`, if they're known.
fn Checker.starts_at(self, alias: Alias, owner: Ref, classes: List<Scope>?) -> Bool {
  if alias.variable is some(variable) {
    return owner is Ref { root: :named(own), path: [] } and @names.home(own) == variable
  }

  (classes else return true).has(alias.class else return true)
}

// Whether it's `self`, or an object that this run has made.
fn Checker.is_held(edit self, object: Ref) -> Bool {
  @shared.graph.sources([object]).all(ref => {
    is_own = @own is some((variable, _)) and ref.root == :given(variable)
    ref.path.is_empty() and (is_own or @survey().made.has(ref.root))
  })
}

// It's a place and not a local, since a path that hasn't watched the list has it all the same.
fn Checker.watch_slot(edit self, list: Ref) -> Slot {
  number = @survey().watches.position(list) else panic("it's watched")
  :place(@shared.table.term(Formula { text: MadeUp.watch(number).variable().name }))
}

fn Checker.watches_of(edit self, keeps: [Keep]) -> List<Slot> {
  if not @is_survey() { return [] }
  (copy @survey().watches).filter_map((list, own) => {
    if own.any(keep => keeps.has(keep)) { @watch_slot(list) } else { none }
  })
}

// Returns the Value that follows the list.
fn Checker.watch_list(edit self, list: Ref, keeps: Set<Keep>) -> Temp? {
  @survey().watches.get_or_insert(list, Set()).add_all(keeps)
  slot = @watch_slot(list)
  if @state.load(slot) is some(watch) { return watch }

  // Each class's order goes by its own keys, and the list is only held to those once it changes.
  kept = try @kept_now(keeps.keys())
  watch = @state.hold(Value { ..kept, origins: Set(), refs: [list] })
  @state.bind(slot, watch)
  @state.note_kept(slot, keeps.map(keep => made_up_slot(:any_list(keep))))
  watch
}

// These things are about to be changed, however the code has come by them.
fn Checker.watch_sources(edit self, refs: [Ref]) {
  if not @affects_kept_orders() { return }
  for list, keeps in @kept_lists_on(links.union(refs, @shared.graph.sources(refs))) {
    _ = @watch_list(list, keeps)
  }
}

// An expression has given this value.
fn Checker.watch(edit self, value: Temp) {
  if edit @purpose is :preview(preview) and not preview.kept.is_empty() {
    preview.read.extend(@state.value(value).refs.filter(ref => {
      ref.path.any(link => link is :attribute(name) and preview.kept.has(name))
    }))
  }

  if not @affects_kept_orders() { return }
  refs = copy @state.value(value).refs
  for list, keeps in @kept_lists_on(refs) {
    is_first = not @survey().watches.has(list)
    watch = @watch_list(list, keeps) else continue
    found = @state.value(value)
    if not refs.has(list) or not found.iterated.is_empty() or found.tags.has(:watched(list)) {
      continue
    }

    // It may be another object's than the last, which is then left as it is.
    if not is_first { @note_watch_left(list) }
    @tie(value, watch, list)
  }
}

fn Checker.tie(edit self, value: Temp, watch: Temp, list: Ref) {
  @state.tag(value, :watched(list))
  @state.value(watch).tags = Set.of([Tag.watched(list)])
}

fn Checker.note_watch_left(edit self, list: Ref) {
  watch = @state.load(@watch_slot(list)) else return
  for keep in copy @survey().watches[list] {
    @note_aliases(keep, copy @state.value(watch).refs)
    if @is_changed(copy @state.value(watch).step) { @note_list_left(keep, watch) }
  }
}

// Whether a watched list's history has more in it than the kept orders that it started from.
fn Checker.is_changed(self, last: StepId) -> Bool {
  var seen = Set.of([last]), at = 0
  while at < seen.size {
    step = @history.step(seen.key_at(at))
    if step.event is not :kept | :joined | :revisited { return true }
    if step.event is not :kept { seen.extend(step.earlier) }
    at += 1
  }

  false
}

// A search may rely on the kept order of these lists from here, so they count as left as they are.
fn Checker.note_kept_read(edit self, lists: [Ref]) {
  if edit @purpose is :preview(preview) { preview.read.extend(lists) }
  if lists.is_empty() or not @affects_kept_orders() { return }
  if edit @survey().put_off is some(later) { return later.extend(lists) }
  ways = @ways_to(Thing { refs: copy lists, is_new: false })
  for list in @survey().watches.keys() {
    if ways.any(way => links.after(way.path, list.path) is not none and way.root == list.root) {
      @note_watch_left(list)
    }
  }

  for name in @survey().objects() {
    object = @state.load(:local(name)) else continue
    roots = @state.value(object).refs.map(ref => ref.root)
    is_read = ways.any(way => {
      roots.has(way.root) and way.path is [:attribute(field), ..] and @keeps.wanted.has(field)
    })

    if is_read { @note_object_left(object) }
  }
}

// An edit may be to an item of a kept list, or give an object another list.
fn Checker.watch_edit(edit self, edited: Edited, site: Site) {
  if not @affects_kept_orders() { return }
  @watch_sources(edited.thing.refs)
  :set(link) = edited.how else return
  for (_, watch) in @watches_at(edited.thing.refs, link) {
    @state.value(watch).learn(Known {}, Cause { site, event: :rebound }, edit @history)
  }
}

// The kept lists that are this attribute of the objects, and the Values that follow them.
fn Checker.watches_at(edit self, objects: [Ref], link: Link) -> List<(Ref, Temp)> {
  fields = links.inside(objects, [link])
  @kept_lists_on(fields).filter_map((list, keeps) => {
    own = keeps.filter(keep => link.may_be(:attribute(keep.name)))
    if fields.has(list) and not own.is_empty() { (list, try @watch_list(list, own)) } else { none }
  })
}

// The attribute that `target` names is about to be assigned. Returns the kept lists that it is.
fn Checker.release_watches(edit self, target: Expr, owner: Expr, field: Text) -> List<(Ref, Temp)> {
  if not @affects_kept_orders() { return [] }
  found = @watches_at(@refs_of(owner), :attribute(field))
  tags = @slot_of(target).map(slot => @state.peek(slot)?.tags else Set()) else Set()
  for (list, _) in found {
    if not tags.has(:watched(list)) { @note_watch_left(list) }
  }

  found
}

// Those lists are this one now.
fn Checker.move_watches(edit self, watches: [(Ref, Temp)], value: Temp) {
  for (list, _) in watches {
    found = copy @state.value(value)
    watch =
      @state.hold(Value { ..found.one(), origins: Set(), refs: links.union(found.refs, [list]) })
    @state.bind(@watch_slot(list), watch)
    @tie(value, watch, list)
  }
}
