// A generator or a coroutine runs when it's read or awaited, so its changes count there too.
part of checker

// The generators and coroutines that have been made, by their roots.
data Later {
  calls: Map<Root, Visit> = Map(),
  inner: Map<Root, List<Ref>> = Map(),    // what may be read whenever this thing is
  reading: Set<Root> = Set(),             // those that the current line is reading already
  pending: Map<Origin, Pending> = Map(),  // the generators that may be filters, and are read later
  started: Set<Root> = Set(),
}

// It also holds what the generator yields. `context` is the one that its body runs in.
fn paused(context: Int, function: Site) -> Ref { Ref { root: :paused(context, function) } }

// Notes a call whose body has yet to run, and returns what stands for it.
fn Checker.pause(edit self, visit: Visit) -> Ref {
  made = paused(@context_of(visit.context, visit.site), visit.function)
  edit call = @shared.later.calls.get_or_insert(made.root, Visit { ..visit, is_indirect: true })

  // A line in a loop may give it other things in each turn.
  for number, edit thing in call.things {
    if edit thing is some(earlier) and visit.things[number] is some(now) {
      earlier = Thing { refs: links.union(earlier.refs, now.refs), is_new: false }
    }
  }

  @wrap(made.root, visit.things.flat_map(thing => thing?.refs else []))
  made
}

fn Checker.wrap(edit self, outer: Root, inner: [Ref]) {
  edit known = @shared.later.inner.get_or_insert(outer, [])
  known = links.union(known, inner)
}

// A helper such as `enumerate` reads its operands only as its own result is read.
fn Checker.wrap_operands(edit self, full_name: Str, call: Call, result: Temp, site: Site) {
  var operands = @all_refs(call)
  if library.reads_members(full_name) { operands.append(links.inside(operands, [:member])) }
  for ref in copy @state.value(result).refs {
    if ref.root == :returned(@context, site) or ref.root == :built(@context, site) {
      @wrap(ref.root, operands)
    }
  }
}

// These things are read or awaited here.
fn Checker.resume(edit self, things: [Ref], site: Site) {
  if @shared.later.pending.is_empty() and @is_idle() { return }
  found = @paused_among(things)
  @shared.later.started.extend(found)
  if found.is_empty() or @is_idle() { return }
  roots = found.filter(root => @shared.later.reading.add(root))
  for root in roots {
    @take_effects(@preview(copy @shared.later.calls[root]), site)
  }

  for root in roots { @shared.later.reading.swap_remove(root) }
  @unseen(site)
}

fn Checker.paused_among(edit self, things: [Ref]) -> List<Root> {
  if @shared.later.calls.is_empty() { return [] }
  var found = Set<Root>(), waiting = copy things
  while not waiting.is_empty() {
    waiting = (waiting + @shared.graph.sources(waiting))
      .filter(ref => ref.path.is_empty() and found.add(ref.root))
      .flat_map(ref => @shared.later.inner.get(ref.root) else [])
  }

  found.keys().filter(root => @shared.later.calls.has(root))
}
