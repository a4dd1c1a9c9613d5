// A list's origins tie it to the variables that were given it. This finds its other names, such as
// a dict's entry or an object's field, by what has been put where.
part of checker

// The list has just been changed in place, and `known` is true of it.
fn Checker.change_aliases(edit self, list: Temp, known: Known, cause: Cause) {
  Value { refs, is_new, origins, iterated, .. } = copy @state.value(list)
  if not iterated.is_empty() { return }  // It's an iterator, which can't change its list.

  // Origins also tell apart the lists that one line makes in each turn of a loop.
  is_direct = refs.all(ref => ref.is_direct())
  if not is_direct or origins.any(origin => origin is :field(_)) {
    @note_reordered(refs, known.likely, cause.event)
  }

  target = copy @state.value(list)
  kin = target.kin()
  @change_thing(Thing { refs, is_new }, known, Cause { ..cause, event: :aliased }, value => {
    not value.origins.has_any(kin)
      and not value.is_beside(target)
      and not value.apart.has_any(target.tags)
      and not (is_direct and value.refs.all(ref => ref.is_direct()))
  })
}

// A call may have changed this thing, which then has this order.
fn Checker.change_by_call(edit self, take refs: List<Ref>, take order: Order, site: Site) {
  @note_reordered(refs, order, :called)
  @watch_sources(refs)
  @outdate_counts(refs, site)
  @change_thing(
    Thing { refs, is_new: false },
    Known { likely: order },
    Cause { site, event: :called },
    _ => true,
  )
}

// Each list that `is_wanted`, and may be this thing, keeps only what's true if it is.
fn Checker.change_thing(
  edit self,
  thing: Thing,
  known: Known,
  cause: Cause,
  is_wanted: fn(Value) -> Bool,
) {
  is_held = thing.refs.all(ref => not ref.path.is_empty())
  ids = @state.ordered_where(value => is_wanted(value) and not (is_held and value.is_new))
  if ids.is_empty() { return }
  ways = @ways_to(thing)
  @state.change_some(ids, known, cause, edit @history, refs => {
    @shared.graph.is_tangled() or refs.any(ref => ways.any(way => way.may_be(ref)))
  })
}

fn Checker.ways_to(edit self, thing: Thing) -> List<Ref> {
  sources = @shared.graph.sources(thing.refs)
  @shared.graph.routes(sources, ref => not thing.is_new or ref.path.is_empty())
}

// Its entries or its fields may be other things now, under each of its names.
fn Checker.outdate_contents(edit self, name: Expr, holder: Temp, site: Site) {
  var paths = @paths_to(holder)
  for (object, field) in @state.fields_holding(holder) {
    paths.extend(@paths_to(object).map(path => Formula { ..path, text: "{path.text}.{field}" }))
  }

  if @path_of(name) is some(path) { paths.push(path) }
  @invalidate(Set.of(paths.flat_map(path => @shared.table.inside(path))).keys(), site)
}

fn Checker.paths_to(self, value: Temp) -> List<Formula> {
  var paths = @state.slots_of(value).map(slot => match slot {
    :local(variable) => formulas.of_variable(variable)
    :place(term) | :element(term) => @shared.table.formula(term)
  })

  if @state.value(value).object()?.name is some(name) { paths.push(formulas.of_variable(name)) }
  paths
}
