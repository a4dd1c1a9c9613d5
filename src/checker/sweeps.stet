// A loop through all the lists of a dict. What it leaves each of them in is true of them all once
// it has run to its end.
part of checker

// `key` and `list` are what its target calls those.
data Sweep { dict: Temp, owner: Expr, site: Site, key: Expr?, list: Expr? }

// A call such as `groups.items()`, which gives all of a dict.
data View { dict: Temp, owner: Expr, title: Text }

// For a method's call, in case a loop is to go through its result.
fn Checker.note_view(edit self, receiver: Temp, title: Str, call: Call) {
  if title is not "keys" | "values" | "items" or @is_preview() { return }
  value = @state.value(receiver)
  is_dict = @is_dict(receiver)
    or (value.shape is none
      and value.kind is not :plain
      and @names.program.methods_named(title).is_empty())
  if is_dict and all_arguments(call).is_empty() {
    @evaluated.viewed[(@context, call.callee.site)] = receiver
  } else {
    @evaluated.viewed.swap_remove((@context, call.callee.site))
  }
}

// What the expression has all the items of, in some order.
fn Checker.unwrapped(self, expr: Expr) -> Expr {
  :call(call) = expr.form else return expr
  :library("sorted" | "list" | "tuple" | "reversed" | "iter") =
    @names.meaning(call.callee) else return expr
  [inner] = call.arguments else return expr
  @unwrapped(inner)
}

// For an expression that has just been worked out.
fn Checker.view_in(edit self, expr: Expr) -> View? {
  :call(call) = @unwrapped(expr).form else return none
  :attribute(owner, title) = call.callee.form else return none
  View { dict: try @evaluated.viewed.swap_remove((@context, call.callee.site)), owner, title }
}

// Returns none unless the loop goes through a dict. Its source has just been worked out.
fn Checker.sweep_of(edit self, iteration: syntax.Iteration, site: Site) -> Sweep? {
  var target = copy iteration.target, source = copy iteration.source
  if iteration.source.form is :call(call)
      and @names.meaning(call.callee) == :library("enumerate")
      and iteration.target.form is :tuple([_, second], _) {
    target = second
    source = try call.arguments.first()
  }

  view = try (@view_in(source) else @keys_in(@unwrapped(source), iteration))
  (key, list): (Expr?, Expr?) = match (view.title, target.form) {
    ("keys", :variable(_)) => (target, none)
    ("values", :variable(_)) => (none, target)
    ("items", :tuple([first, second], _)) if second.form is :variable(_) => (first, second)
    else => return none
  }

  Sweep { dict: view.dict, owner: view.owner, site, key, list }
}

// What a loop goes through is taken for a dict if the loop looks its items up in it.
fn Checker.keys_in(edit self, source: Expr, iteration: syntax.Iteration) -> View? {
  if @is_preview() or iteration.subscripts.is_empty() { return none }
  path = try @path_of(source)
  is_dict = iteration.subscripts.any(
    subscript => subscript.form is :index(owner, _) and @path_of(owner) == path
  )

  dict = if is_dict { try @find(source) } else { return none }
  if @is_dict(dict) or @state.value(dict).shape is none {
    View { dict, owner: source, title: "keys" }
  } else {
    none
  }
}

// The list that the loop has come to has this.
fn Checker.turn_tag(self, site: Site) -> Tag { :stored(@context, site, :member) }

fn Checker.begin_sweep(edit self, sweep: Sweep) {
  Sweep { dict, site, .. } = sweep
  if not @is_dict(dict) {
    @state.value(dict).shape = :dict([Maker { context: @context, site }])
  }

  apart = Set.of([@turn_tag(site)])
  if @state.any_entry(dict, site, edit @history) is some(any) {
    waiting =
      @state.hold(Value { ..any, apart: if any.is_own_entry() { copy apart } else { Set() } })
    @state.put_part(dict, :sweep(site, :waiting), waiting)
  }

  // A list that's under two keys ends as its later turn leaves it.
  visited = @no_entry(dict, site)
  @state.value(visited).apart = apart
  @state.put_part(dict, :sweep(site, :visited), visited)
  @state.put_part(dict, :sweep(site, :current), @constant_none(site))
}

fn Checker.constant_none(edit self, site: Site) -> Temp { @evaluate(nothing_at(site)) }

// The loop's variables have been given the next item.
fn Checker.take_next_list(edit self, sweep: Sweep) {
  Sweep { dict, site, .. } = sweep
  if not @state.value(dict).parts.has(:sweep(site, :visited)) {
    any = @state.any_entry(dict, site, edit @history) else return
    if sweep.list is some(name) { @assign(name, @one_entry(dict, any)) }
    return
  }

  path = sweep.key.map(key => Expr { site, form: :index(copy sweep.owner, key) })
  list = if @state.part(dict, :sweep(site, :waiting)) is some(waiting) {
    @one_entry(dict, @state.value(waiting).one())
  } else {
    @find(sweep.list else path else panic("a sweep names its keys or its lists"))
      else @taken_from(links.inside(@state.value(dict).refs, [:element]), site)
  }

  @state.tag(list, @turn_tag(site))
  @state.put_part(dict, :sweep(site, :current), list)
  if sweep.list is some(name) { @assign(name, list) }
  if path is some(entry) and @slot_of(entry) is some(slot) { @state.bind(slot, list) }
}

// The list of the turn that has just ended is one of those that were visited.
fn Checker.end_turn(edit self, sweep: Sweep) {
  Sweep { dict, site, .. } = sweep
  visited = @state.part(dict, :sweep(site, :visited)) else return
  current =
    @state.part(dict, :sweep(site, :current)) else return @end_sweeps(dict, own => own == site)
  (before, list) = (copy @state.value(visited), copy @state.value(current))
  if list.is_none() { return }
  Value { known, step, kind, .. } =
    before.either(list, Cause { site, event: :joined }, edit @history)
  after = @state.hold(Value { ..before, known, step, kind, is_empty: false })
  @state.put_part(dict, :sweep(site, :visited), after)
  @state.put_part(dict, :sweep(site, :current), @constant_none(site))
}

// The loop has come to its end.
fn Checker.finish_sweep(edit self, sweep: Sweep) {
  Sweep { dict, site, .. } = sweep
  visited = @state.part(dict, :sweep(site, :visited)).map(part => copy @state.value(part))
  @end_sweeps(dict, own => own == site)
  if visited is some(all) and not all.known.likely.keys.is_empty() {
    @establish(dict, all, site)
    @outdate_contents(sweep.owner, dict, site)
  } else if @is_dict(dict) and @state.value(dict).parts.is_empty() {
    @state.value(dict).forget_shape()
  }
}

// What's known of `all` is true of each of the dict's lists.
fn Checker.establish(edit self, dict: Temp, all: Value, site: Site) {
  if not @state.value(dict).parts.has(:rest) {
    // Its lists are taken to be different ones, unless they're seen to come from somewhere.
    var rest = Value { ..all.one(), known: Known {} }
    if @shared.graph.sources(all.refs).any(ref => ref.path.is_empty()) {
      rest.origins.add_all(@origins(site))
    }

    @state.put_part(dict, :rest, @state.hold(rest))
  }

  for piece in @state.value(dict).parts.keys() {
    if piece is :sweep(_, _) { continue }
    part = @state.part(dict, piece) else panic("it's one of its pieces")
    edit list = @state.value(part)
    if list.known.likely != all.known.likely {
      if list.known.likely.is_sorted_by(all.known.likely.keys) { continue }
      list.step = all.step
    }

    list.known = all.known
    if list.is_unsure { list.make_unsure() }
    @state.tell_twins(part)
  }
}

// A list is about to be put under a key that gives `old`. Only a loop whose turn that is can go on
// to say something of all the lists.
fn Checker.replace_in_sweeps(edit self, dict: Temp, old: Temp?) -> List<Site> {
  tags = if old is some(list) { copy @state.value(list).tags } else { Set() }
  own = @state.value(dict).parts.keys().filter_map(piece => {
    if piece is :sweep(site, :current) and tags.has(@turn_tag(site)) { site } else { none }
  })

  @end_sweeps(dict, site => not own.has(site))
  own
}

fn Checker.end_sweeps(edit self, dict: Temp, is_ended: fn(Site) -> Bool) {
  @state.value(dict).parts.retain((piece, _) => not (piece is :sweep(site, _) and is_ended(site)))
}
