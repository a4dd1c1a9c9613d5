// A dict of lists. A loop that appends a list's items to them is a filter for each.
part of checker

// The dict has nothing in it. It `makes_lists` if a key that it lacks gets an empty one.
fn Checker.start_dict(edit self, dict: Temp, makes_lists: Bool, site: Site) {
  if @is_preview() { return }
  makers = @state.value(dict).makers() else [Maker { context: @context, site }]
  @state.value(dict).forget_shape()
  @state.value(dict).shape = :dict(makers)
  rest = @no_entry(dict, site)
  if makes_lists { @state.value(rest).kind = :container }
  @state.put_part(dict, :rest, rest)
}

// It stands for some of the dict's lists, but has none yet. Like None, it takes no order away.
fn Checker.no_entry(edit self, dict: Temp, site: Site) -> Temp {
  makers = @state.value(dict).makers() else panic("it's a dict")
  @state.hold(Value {
    kind: :plain,
    known: Known.exactly(order.trivial),
    step: @history.add(Step { site, event: :built, order: order.trivial }),
    origins: values.entry_origins(makers, :element),
    refs: links.inside(@state.value(dict).refs, [:element]),
    is_empty: true,
  })
}

fn Checker.new_dict(edit self, site: Site) -> Temp {
  dict = @fresh(site, :container)
  _ = @make_dict(dict, site)
  @start_dict(dict, makes_lists: false, site)
  dict
}

fn Checker.is_dict(self, value: Temp) -> Bool { @state.value(value).shape is some(:dict(_)) }

fn Checker.dict_display(edit self, entries: [syntax.Entry], site: Site) -> Temp {
  dict = @new_dict(site)
  for entry in entries {
    mark = @state.mark()
    if entry.key is some(key) { @store(key) }
    value = @evaluate(entry.value)
    if entry.key is some(key) and entries.size <= links.max_places {
      @put_list(dict, @link_at(key), value, site, is_same: false)
    } else {
      @state.share(value, is_stored: true)
      @state.value(dict).forget_shape()
    }

    @state.unwind(mark)
  }

  dict
}

// `result` is what a call such as `defaultdict(list)` or `dict(groups)` has made.
fn Checker.shape_made_dict(edit self, call: Call, result: Temp, site: Site) {
  if not call.keywords.is_empty() { return }
  [argument] = call.arguments else {
    if call.arguments.is_empty() { @start_dict(result, makes_lists: false, site) }
    return
  }

  if @names.meaning(call.callee) == :library("collections.defaultdict") {
    if @makes_empty_lists(argument) { @start_dict(result, makes_lists: true, site) }
  } else if @find(argument) is some(original) {
    @copy_entries(original, result)
  } else if @view_in(argument) is some(view) and view.title == "items" {
    @copy_entries(view.dict, result)
  }
}

fn Checker.makes_empty_lists(self, factory: Expr) -> Bool {
  match @names.meaning(factory) {
    :library("list") => true
    :function(site) => @names.program.functions[site].body
      is [Statement { action: :leave(:returned, some(Expr { form: :list([], _), .. })), .. }]
    else => false
  }
}

// A copy of a dict has the same lists.
fn Checker.copy_entries(edit self, original: Temp, duplicate: Temp) {
  if not @is_dict(original) { return }
  Value { shape, parts, is_unsure, .. } = copy @state.value(original)
  @state.value(duplicate).shape = shape
  @state.value(duplicate).is_unsure = is_unsure
  for piece, _ in parts {
    if piece is :sweep(_, _) { continue }
    part = @state.part(original, piece) else panic("it's one of its pieces")
    @state.put_part(duplicate, piece, @state.hold(@state.value(part).one()))
  }
}

// Returns none, having done nothing, unless the call is like `dict((k, v) for …)`.
fn Checker.dict_of_pairs(edit self, call: Call) -> Temp? {
  if @names.meaning(call.callee) != :library("dict") { return none }
  argument = try only_argument(call)
  :comprehension(found) = argument.form else return none
  var inner = copy found.loops[0].action
  while inner.parts().1 is [[first], ..] { inner = first.action }
  if found.kind is :dict | :set or inner is not :collect(_, Expr { form: :tuple([_, _], _), .. }) {
    return none
  }

  @evaluated.settled.add((@context, call.callee.site))
  @evaluate(Expr {
    ..argument,
    form: :comprehension(syntax.Comprehension { ..found, kind: :dict }),
  })
}

// For a dict comprehension's item.
fn Checker.collect_entry(edit self, dict: Temp, key: Expr, value: Expr, site: Site) {
  @store(key)
  @put_list(dict, :element, @evaluate(value), site, is_same: false)
  refs = copy @state.value(dict).refs
  @put(refs, [:member], key)
  @put(refs, [:element], value)
}

// Puts the value in what may be a dict. Under a constant key, it `is_same` if a sort of it under
// one name is to count for the other. `old` is the list that it replaces.
fn Checker.put_list(
  edit self,
  dict: Temp,
  link: Link,
  value: Temp,
  site: Site,
  is_same: Bool,
  old: Temp? = none,
) {
  list = copy @state.value(value)
  is_list = list.shape is none
    and list.iterated.is_empty()
    and (list.kind is :container or list.has_order() or list.is_none())
  makers = @state.value(dict).makers() else return @state.share(value, is_stored: true)
  is_own = list.is_none() or (is_list and @state.is_nameless(value))
  if not is_own or @state.value(dict).is_shared { @state.share(value, is_stored: not is_own) }
  if not is_list {
    @state.value(dict).parts
      .retain((piece, _) => link is not :element and piece is :at(other) and other != link)
    if link is not :element and list.shape is not none { @state.put_part(dict, :at(link), value) }
    return
  }

  // One that has another name, or is under another key too, gets an origin that says so.
  entry = if is_own or (is_same and link is not :element) {
    value
  } else {
    @state.hold(@state.value(value).one())
  }

  origins = values.entry_origins(makers, link)
  @state.value(entry).origins = if is_own {
    origins
  } else {
    origins.union(list.origins).union(@origins(site))
  }

  @state.value(entry).is_new = false
  for turn in @replace_in_sweeps(dict, old) {
    @state.tag(entry, @turn_tag(turn))
    @state.put_part(dict, :sweep(turn, :current), entry)
  }

  if link is :element {
    @state.add_entry(dict, copy @state.value(entry), site, edit @history)
  } else {
    @state.put_part(dict, :at(link), entry)
  }
}

// For `dict[position] = value`, where that's `target`.
fn Checker.set_entry(edit self, target: Expr, dict: Temp, value: Temp) {
  :index(owner, position) = target.form else panic("it's a subscript")
  (link, refs) = (@link_at(position), copy @state.value(value).refs)

  // After `+=`, it's given back the list that it has.
  old = @find(target)
  if not (old is some(list) and @state.is_same(list, value)) {
    @put_list(dict, link, value, target.site, is_same: true, old)
  }

  @state.disturb(dict)
  @outdate_contents(owner, dict, owner.site)
  @edit_item(dict, @field_at(position), owner.site)
  @set(owner, link, refs, target.site)
  slot = @slot_of(target) else return
  if @state.value(dict).parts.any((piece, _) => piece is not :at(_)) {
    if link is :element { @bind_reading(slot, value, target.site) }
  } else if not @state.value(dict).parts.has(:at(link)) {
    @bind_slot(slot, value, @last_name(target))
  }
}

// The path gives this list until its key or its dict changes.
fn Checker.bind_reading(edit self, slot: Slot, list: Temp, site: Site) {
  @state.tag(list, :stored(@context, site, :element))
  @state.bind(slot, list)
}

// Returns none unless it's a dict whose list under that key is tracked. `path` names that list.
fn Checker.entry_of(edit self, dict: Temp, position: Expr, path: Expr) -> Temp? {
  if not @is_dict(dict) { return none }
  (link, site) = (@link_at(position), path.site)
  slot = @slot_of(path)
  earlier = if slot is some(own) { @state.load(own) } else { none }
  var entry = if earlier is some(list) and @is_current(list, link) {
    list
  } else if link is :element {
    @state.hold(try @state.any_entry(dict, site, edit @history))
  } else {
    try @state.entry(dict, link, :stored(@context, site, link))
  }

  if @state.value(entry).is_none() { entry = @one_entry(dict, @state.value(entry).one()) }
  if @state.value(dict).is_unsure { @state.value(entry).make_unsure() }
  if link is :element {
    @state.tag(entry, :stored(@context, site, link))
    if slot is some(own) { @state.bind(own, entry) }
    @pin_key(position, :list(:stored(@context, site, link)))
  }

  @note_part_loaded(entry)
  entry
}

// Holds one of the dict's lists. If it's seen to have none, that may be anything.
fn Checker.one_entry(edit self, dict: Temp, take entry: Value) -> Temp {
  if entry.is_none() { entry = Value { ..entry, kind: :unknown, is_taken: true } }
  if @state.value(dict).is_unsure { entry.make_unsure() }
  @state.hold(entry)
}

// Whether what a path gave before says more than its dict does.
fn Checker.is_current(self, list: Temp, link: Link) -> Bool {
  value = @state.value(list)
  value.has_order() or (link is :element and not value.tags.is_empty())
}

// The items that a loop puts under this key agree on what it's worked out from.
fn Checker.pin_key(edit self, key: Expr, split: Split) {
  for depth, pass in copy @state.passes {
    for pin in @key_pins(key, pass) {
      _ = @state.passes[depth].pins.push_unique(Pin { ..pin, split })
    }
  }
}

fn Checker.key_pins(edit self, key: Expr, pass: Pass) -> List<Pin> {
  if key.form is :variable(variable) and pass.pins.any(pin => pin.split == :name(variable)) {
    return pass.pins.filter(pin => pin.split == :name(variable))
  }

  writer = @writer_in(pass)
  (some(whole), some(parts)) = (writer.formula(key), writer.parts(key)) else return []
  if not parts.all(part => part.formula.is_pure) { return [] }

  // That's only worth saying of what the items are sorted by.
  keys = copy @known(pass.items).likely.keys
  pinned = parts.filter(
    part => part.formula.uses_item()
      and keys.any(each_one => @shared.table.formula(each_one.term) == part.formula)
  )
  if pinned.is_empty() { return [] }
  @depend_on(whole)
  pinned.map(part => {
    @depend_on(part.formula)
    Pin { term: @shared.table.term(part.formula), value: @shared.table.term(whole) }
  })
}

// The assignment may start a dict's list with its first item, as `groups[key] = [a]` does.
fn Checker.note_split(edit self, target: Expr, expr: Expr, value: Temp) {
  if @state.passes.is_empty() or not @state.has_dicts() { return }
  :index(_, key) = target.form else return
  :list([item], _) = expr.form else return
  fill = @fill_by(item) else return
  pins = fill.pins
    + @key_pins(key, copy @state.passes[fill.depth]).map(pin => Pin { ..pin, split: none })
  if fill.projection is none {
    @state.value(value).fill = Fill { ..fill, pins: passes.pins_for(pins, Set()) }
  }
}

// After `key = a.district`, that name can split the items too.
fn Checker.name_key(edit self, target: Expr, expr: Expr) {
  if target.form is :variable(variable)
      and @state.has_dicts()
      and @names.program.binding(variable) != :remote
      and @writer().formula(expr)?.variables.has(variable) == false {
    @pin_key(expr, :name(variable))
  }
}

// Returns none, having done nothing, unless it's a method that gets one list of a dict whose lists
// are tracked.
fn Checker.dict_method(
  edit self,
  owner: Expr,
  dict: Temp,
  title: Str,
  call: Call,
  site: Site,
) -> Temp? {
  if title is not "get" | "setdefault" | "pop" or not @is_dict(dict) { return none }
  arguments = try arrange(call, ["key", "default"], 1)
  key = arguments["key"]
  parts = @state.value(dict).parts
  if not parts.has(:rest) and not parts.has(:at(@link_at(key))) { return none }

  @store(key)
  fallback = @evaluate(arguments.get("default") else nothing_at(call.callee.site))
  if title == "setdefault" { @offer_list(dict, fallback, site) }
  found = @entry_of(dict, key, Expr { site, form: :index(copy owner, key) }) else {
    @state.share(fallback, is_stored: true)
    return @taken(site)
  }

  if title == "pop" { @remove_from(owner, dict, site) }
  if title == "setdefault" or @state.value(fallback).is_none() { return found }
  (entry, other) = (copy @state.value(found), copy @state.value(fallback))
  @state.hold(entry.either(other, Cause { site, event: :joined }, edit @history).one())
}

fn nothing_at(site: Site) -> Expr {
  Expr { site, form: :constant(Constant { text: "None", kind: :nothing }) }
}

// The list is put in the dict, but in the place of no other.
fn Checker.offer_list(edit self, dict: Temp, list: Temp, site: Site) {
  if @state.value(list).kind is :container
      and @state.value(list).is_empty
      and @state.is_nameless(list)
      and @state.part(dict, :rest) is some(rest) {
    if @state.value(rest).is_none() { @state.value(rest).kind = :container }
  } else {
    @put_list(dict, :element, list, site, is_same: false)
  }
}

// Any list may now be under the keys that are `is_replaced`.
fn Checker.lose_entries(edit self, dict: Temp, site: Site, is_replaced: fn(Link) -> Bool) {
  @rebind_entries(dict, site, is_replaced)
  for piece in @state.value(dict).parts.keys() {
    if piece is :at(link) and not is_replaced(link) { continue }
    part = @state.part(dict, piece) else continue
    origins = @origins(site)
    @state.value(part).origins.add_all(origins)
  }
}

// Those that had an order are kept, to say where it went.
fn Checker.rebind_entries(edit self, dict: Temp, site: Site, is_replaced: fn(Link) -> Bool) {
  @end_sweeps(dict, _ => true)
  for piece in @state.value(dict).parts.keys() {
    if piece is :at(link) and not is_replaced(link) { continue }
    part = @state.part(dict, piece) else continue
    value = @state.value(part)
    if value.is_empty
        or not (value.has_order() or @history.step(value.step).event is :handed | :rebound) {
      @state.value(dict).parts.retain((other, _) => other is :at(_) and other != piece)
    }
  }

  @state.rebind_parts(dict, site, edit @history, is_replaced)
}

// The dict has been changed in a way that isn't followed. Code that's handed it may change its own
// lists too.
fn Checker.change_dict(edit self, dict: Temp, cause: Cause) {
  if cause.event is not :handed { return @lose_entries(dict, cause.site, _ => true) }
  lists = @state.value(dict).parts.keys().filter_map(piece => @state.part(dict, piece))
  @rebind_entries(dict, cause.site, _ => true)
  for list in lists {
    if @state.value(list).is_own_entry() or @state.value(list).shape is not none {
      @hand_over(Expr { site: cause.site, form: :unknown }, list, cause.site)
    }
  }
}
