// What the methods and operators of a list do to its order.
part of checker

// Returns none, having done nothing, if a list has no such method.
fn Checker.list_method(
  edit self,
  name: Expr,
  list: Temp,
  title: Str,
  call: Call,
  site: Site,
) -> Temp? {
  arguments = call.arguments
  if not call.keywords.is_empty() or arguments.any(each_one => each_one.form is :starred(_)) {
    return none
  }

  match (title, arguments) {
    ("copy", []) => return @duplicate(list, site)
    ("append", [item]) => @append(name, list, item, site)
    ("insert", [position, item]) => @insert(name, list, position, item, site)
    ("extend", [items]) =>
      @extend(name, list, items, @evaluate(items, is_consumed: true), true, site)
    ("reverse", []) => {
      @change(name, list, @known(list).map(order => order.reversed()), Cause {
        site,
        event: :reversed,
      })
    }
    ("clear", []) => {
      @change(name, list, Known.exactly(order.trivial), Cause { site, event: :built })
      @state.value(list).is_empty = true
      @state.tell_twins(list)
      if @is_dict(list) { @start_dict(list, makes_lists: false, site) }
    }
    ("pop" | "popleft" | "remove", _) => {
      for argument in arguments { @store(argument) }
      @remove_from(name, list, site)
      return @taken(site)
    }
    else => return none
  }

  @fresh(site, :plain)
}

// Nothing says where the item belongs, so only a list that was empty is still in order.
fn Checker.add_one(edit self, name: Expr, list: Temp, site: Site) {
  known = if @state.value(list).is_empty { @known(list) } else { Known {} }
  @change(name, list, known, Cause { site, event: :added })
}

// `items` is what `operand` gave. `is_sum` is false for `*=` and the like, which keep no order.
fn Checker.extend(
  edit self,
  name: Expr,
  list: Temp,
  operand: Expr,
  items: Temp,
  is_sum: Bool,
  site: Site,
) {
  if is_sum
      and operand.form is :list([item], _) | :tuple([item], _)
      and item.form is not :starred(_) {
    return @note_appended(name, list, item, site)
  }

  @read_through(items, site)
  is_one_part = @state.value(list).is_empty or @state.value(items).is_empty
  known = if is_sum and is_one_part { @known(list).common(@known(items)) } else { Known {} }
  takes_history = is_sum and @state.value(list).is_empty
  @change(name, list, known, Cause { site, event: :added })
  if takes_history {
    @continue_from(list, items, site, :built)
    @state.tell_twins(list)
  }
}

// Has the list's history go on from the source's, whose items it now has.
fn Checker.continue_from(edit self, list: Temp, source: Temp, site: Site, event: Event) {
  earlier: List<history.StepId> = [@state.value(source).step]
  step = @history.add(Step { site, event, order: @known(list).likely, earlier })
  @state.value(list).step = step
}

// The items that are left keep their order.
fn Checker.remove_from(edit self, name: Expr, list: Temp, site: Site) {
  @state.disturb(list)
  @state.note_removal(list)
  @outdate_contents(name, list, site)
  if @is_dict(list) { @state.detach_entries(list) } else { @lose_fields(list, site) }
}

// A copy that's of the same type as the original, which may not be a list.
fn Checker.duplicate(edit self, source: Temp, site: Site) -> Temp {
  kind = copy @state.value(source).kind
  duplicate = @copy_of(source, site)
  @state.value(duplicate).kind = kind
  @copy_entries(source, duplicate)
  duplicate
}

fn Checker.slice(edit self, owner: Expr, bounds: syntax.Bounds, site: Site) -> Temp {
  source = @evaluate(owner)
  @glance_at_bounds(bounds)
  part = @duplicate(source, site)
  step = bounds.step else return part
  :constant(Constant { text, kind: :number | :nothing }) = @names.meaning(step) else {
    @learn(part, @known(part).map(order => order.common(order.reversed())), site, :sliced)
    return part
  }

  if text.starts_with("-") {
    @learn(part, @known(part).map(order => order.reversed()), site, :reversed)
  }

  part
}

fn Checker.sum(edit self, parts: [Expr], site: Site) -> Temp {
  // Each is copied at once, since the next may change it.
  values = parts.map(part => @duplicate(@evaluate(part), site))
  if values.any(value => @state.value(value).kind is :plain) { return @fresh(site, :plain) }

  // The history goes on from a part that had an order to lose.
  filled = values.filter(value => not @state.value(value).is_empty)
  source = filled.first_where(value => not @known(value).likely.keys.is_empty())
    else filled.first()
    else values[0]
  var known = if filled.size <= 1 { @known(source) } else { Known {} }
  for value in values { known = known.common(@known(value)) }
  whole = @copy_of(source, site)
  @learn(whole, known, site, :added)
  @state.value(whole).signs = :mixed
  whole
}

fn Checker.new_container(edit self, maker: Str, call: Call, site: Site) -> Temp {
  if @dict_of_pairs(call) is some(dict) { return dict }

  // A defaultdict's first argument makes its missing values, and isn't read through.
  has_factory = maker == "collections.defaultdict"
  for at, argument in call.arguments {
    if not has_factory or at > 0 {
      _ = @consume(argument)
    } else if @names.meaning(argument) is not :library(_) and not @makes_empty_lists(argument) {
      @glance(argument)
      @unseen(site)  // What it makes may be any list.
      @lend_callbacks([argument], site)
    }
  }

  for keyword in call.keywords { @store(keyword.value) }
  @fresh(site, :container)
}

// The methods that put things in a dict or a set.
fn Checker.container_method(
  edit self,
  name: Expr,
  container: Temp,
  title: Str,
  call: Call,
  site: Site,
) -> Temp? {
  is_known = title is "update" | "setdefault" or @state.value(container).kind is :container
  if not is_known { return none }
  for argument in all_arguments(call) { @store(argument) }
  @change(name, container, Known {}, Cause { site, event: :replaced })
  if title is not "add" | "setdefault" | "discard" { @unseen(site) }
  if library.update_by(".{title}") is none { @hand_callbacks(all_arguments(call), site) }
  if library.update_by(".{title}") is some(:adds_all(_)) { @resume(@all_refs(call), site) }
  if title == "update" { @edit_item(container, none, site) }
  @taken(site)
}
