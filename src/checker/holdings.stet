// Notes which thing each expression gives, and what's put in it.
part of checker

// The things that an expression gave, once it has been worked out.
fn Checker.refs_of(edit self, expr: Expr) -> List<Ref> {
  if @function_named(expr) is some(function) { return [@function_ref(function)] }
  if @getter_named(expr) is some(getter) { return [getter] }
  if @names.variable_of(expr) is some(variable) {
    return @state.peek(@slot_of_variable(variable))?.refs else @all_held(variable)
  }

  match expr.form {
    :attribute(_, _) | :index(_, _) if @is_settled(expr) => @evaluated.given[(@context, expr.site)]
    :attribute(owner, field) => {
      computed = copy (@evaluated.given.get((@context, expr.site)) else [])
      if not computed.is_empty() and @copying(expr)?.is_sure == true { return computed }
      @inside(owner, [:attribute(field)]) + computed
    }
    :index(owner, position) => @inside(owner, [@link_at(position)])
    :starred(inner) => @inside(inner, [:member])
    else => @evaluated.given.get((@context, expr.site)) else []
  }
}

fn Checker.inside(edit self, expr: Expr, path: [Link]) -> List<Ref> {
  links.inside(@refs_of(expr), path)
}

fn Checker.all_refs(edit self, call: Call) -> List<Ref> {
  all_arguments(call).flat_map(argument => @refs_of(argument))
}

fn Checker.items_of(self, list: Temp) -> List<Ref> {
  links.inside(@state.value(list).refs, [:member])
}

fn Checker.link_at(self, position: Expr) -> Link {
  if @names.meaning(position) is :constant(constant) { links.subscript(constant) } else { :element }
}

// For a variable whose last assignment wasn't followed.
fn Checker.all_held(edit self, variable: Variable) -> List<Ref> {
  named = Ref { root: :named(variable) }
  @shared.graph.put([named], [], [Ref { root: :given(variable) }])
  home = @names.home(variable)
  if home != variable {
    @shared.graph.put([named], [], [Ref { root: :named(home) }])
    @shared.graph.put([Ref { root: :named(home) }], [], [Ref { root: :given(home) }])
  }

  [named]
}

// Puts what `expr` gave in the holder.
fn Checker.put(edit self, holder: [Ref], path: [Link], expr: Expr) {
  @put_refs(holder, path, @refs_of(expr))
}

fn Checker.put_refs(edit self, holder: [Ref], path: [Link], thing: [Ref]) {
  @shared.graph.put(holder, path, thing)
  @note_put(thing)
}

fn Checker.note_put(edit self, thing: [Ref]) {
  @state.note_put(thing)
  if edit @purpose is :preview(preview) { preview.put.extend(thing) }
}

// An item of some container, which is one of these.
fn Checker.taken_from(edit self, take refs: List<Ref>, site: Site) -> Temp {
  temp = @taken(site)
  @state.value(temp).refs = refs
  temp
}

fn Checker.may_give(edit self, result: Temp, refs: [Ref]) {
  if not refs.is_empty() { @state.value(result).may_be(refs) }
}

// `result` has just been worked out from `expr`.
fn Checker.note_holdings(edit self, expr: Expr, result: Temp) {
  if edit @shared.turns is some(turns) and not turns.open.is_empty() {
    turns.around[(@context, expr.site)] = turns.open
  }

  if expr.form is :function | :unseen(_) and @function_named(expr) is some(function) {
    @state.value(result).refs = [@function_ref(function)]
    return
  }

  if expr.form is :call(_) and @getter_named(expr) is some(getter) {
    @state.value(result).refs = [getter]
    return
  }

  if @state.value(result).kind is :plain { return }
  refs = copy @state.value(result).refs
  match expr.form {
    :variable(_) => return
    :attribute(_, _) | :index(_, _) if @is_settled(expr) => return
    :attribute(_, _) | :index(_, _) => return @may_give(result, @refs_of(expr))
    :list(items, _) | :tuple(items, _) => {
      places = if items.size > links.max_places { 0 } else { before_star(items).size }
      for at, item in items {
        @put(refs, [if at < places { :place(at) } else { :element }], item)
      }
    }
    :collection(items) => for item in items { @put(refs, [:element], item) }
    :dict(entries) => {
      dict = @make_dict(result, expr.site)
      for entry in entries {
        @put_entry(dict, entry, is_short: entries.size <= links.max_places)
      }
    }
    :slice(owner, _) => @shared.graph.put(refs, [:element], @inside(owner, [:member]))
    :sum(parts) | :operation(_, parts) => for part in parts {
      @shared.graph.put(refs, [:element], @inside(part, [:element]))
    }
    :call(call) => if not @is_settled(call.callee) { @note_result(call, result, expr.site) }
    else => {}
  }

  @evaluated.given[(@context, expr.site)] = @state.value(result).refs
}

fn Checker.make_dict(edit self, result: Temp, site: Site) -> List<Ref> {
  @state.value(result).refs = [Ref { root: :dict(@context, site) }]
  @state.value(result).refs
}

fn Checker.put_entry(edit self, dict: [Ref], entry: syntax.Entry, is_short: Bool) {
  key = entry.key else return @shared.graph.put_copy(dict, @refs_of(entry.value))
  @put(dict, [:member], key)
  @put(dict, [if is_short { @link_at(key) } else { :element }], entry.value)
}

fn Checker.put_pairs(edit self, dict: [Ref], pairs: [Ref]) {
  @shared.graph.put(dict, [:member], links.inside(pairs, [:member, :place(0)]))
  @shared.graph.put(dict, [:element], links.inside(pairs, [:member, :place(1)]))
}

// What `lookup` has for one of Python's own functions or methods, and the call's operands. A
// method's owner is the first.
fn Checker.builtin<T: Owned>(self, call: Call, lookup: fn(Str) -> T?) -> (T, List<Expr>)? {
  meaning = @names.meaning(call.callee)
  if meaning is :function(_) { return none }
  if meaning is :library(full_name) and lookup(full_name) is some(found) {
    return (found, if call.arguments.is_empty() { all_arguments(call) } else { call.arguments })
  }

  :attribute(owner, title) = call.callee.form else return none
  (try lookup(".{title}"), [owner] + call.arguments)
}

fn Checker.note_result(edit self, call: Call, result: Temp, site: Site) {
  match @names.meaning(call.callee) {
    :class(class) => return @construct(class, call, result, site)
    :attribute_getter(_) | :item_getter(_) if only_argument(call) is some(thing) =>
      return @note_gotten(call.callee, @refs_of(thing), result)
    else => {}
  }

  if @builtin(call, name => if library.is_lazy(name) { "{name}" } else { none })
      is some((name, _)) {
    @wrap_operands(name, call, result, site)
  }

  if call.callee.form is :attribute(_, title) and library.is_opener(title) {
    @may_give(result, @entered(@all_refs(call), site))
  }

  found = @builtin(call, library.result_of)
  is_dict = found?.0 is some(:dict | :empty_dict)
  refs = if is_dict { @make_dict(result, site) } else { copy @state.value(result).refs }
  if is_dict {
    @put_keywords(refs, call, is_dict)
    @shape_made_dict(call, result, site)
  }

  if found?.0 is none | some(:parts) and refs == [Ref { root: :returned(@context, site) }] {
    @put_arguments(refs, call)
  }

  if found?.0 is none | some(:parts | :wrapper)
      and refs == [Ref { root: :returned(@context, site) }] {
    @note_wrapped(refs[0].root, call)
  }

  some((gives, operands)) = found else return
  first = operands.first() else return
  whole = @refs_of(first)
  (members, elements) = (links.inside(whole, [:member]), links.inside(whole, [:element]))
  spares = @spare_values(call)
  all_members = operands.flat_map(operand => @inside(operand, [:member])) + spares
  match gives {
    :list if whole.any(ref => ref.root is :dict(_, _)) =>
      @shared.graph.put(refs, [:element], members)
    :list | :copy => @shared.graph.put_copy(refs, whole)
    :dict if first.form is :variable(_) | :attribute(_, _) | :index(_, _) =>
      @shared.graph.put_copy(refs, whole)
    :dict => @put_pairs(refs, whole)
    :empty_dict => {}
    :members => @shared.graph.put(refs, [:element], all_members)
    :keys =>
      @shared.graph.put(refs, [:element], members + operands[1..].flat_map(one => @refs_of(one)))
    :values => @shared.graph.put(refs, [:element], elements)
    :entries => {
      @shared.graph.put(refs, [:element, :place(0)], members)
      @shared.graph.put(refs, [:element, :place(1)], elements)
    }
    :numbered => @shared.graph.put(refs, [:element, :place(1)], members)
    :zipped if has_fixed_places(call) => for at, each_one in operands {
      @shared.graph.put(refs, [:element, :place(at)], @inside(each_one, [:member]))
      @shared.graph.put(refs, [:element, :place(at)], spares)
    }
    :zipped | :tuples => @shared.graph.put(refs, [:element, :element], all_members)
    :groups => {
      @shared.graph.put(refs, [:element, :place(1), :element], members)
      if all_arguments(call).size == 1 { @shared.graph.put(refs, [:element, :place(0)], members) }
    }
    :flattened => {
      starts = operands[1..].flat_map(start => @inside(start, [:member]))
      @shared.graph.put(refs, [:element], links.inside(members, [:member]) + starts)
    }
    :operands => for each_one in operands { @put(refs, [:element], each_one) }
    :results if refs == [Ref { root: :returned(@context, site) }] => {
      is_starred = @names.meaning(call.callee) == :library("itertools.starmap")
      path: List<Link> = if is_starred { [:member, :member] } else { [:member] }
      @put_results(refs, first, operands[1..].flat_map(each_one => @inside(each_one, path)), site)
    }
    :wrapper => {
      for each_one in all_arguments(call)[1..] { @put(refs, [bound_argument], each_one) }
      @may_give(result, whole)
      @note_inserter(result)
    }
    :results => {}  // A `map` of one list has seen to it.
    :pair => @shared.graph.put(refs, [:element], members + elements)
    :member => {
      others = if operands.size > 1 { operands.flat_map(one => @refs_of(one)) } else { [] }
      @may_give(result, members + others + spares)
    }
    :entry | :attribute => {
      link = if gives is :entry { @entry_at(operands) } else { @attribute_at(operands) }
      fallback = if operands.get(2) is some(value) { @refs_of(value) } else { [] }
      @may_give(result, links.inside(whole, [link]) + fallback)
    }
    :parts => {
      parts = all_members + elements + links.inside(all_members, [:member])
      @shared.graph.put(refs, [:element], parts)
      @may_give(result, parts)
    }
  }
}

// `made` holds what the function gives, when it's called with some of these things.
fn Checker.put_results(edit self, made: [Ref], function: Expr, things: [Ref], site: Site) {
  @shared.graph.put(
    made,
    [:element],
    @call_back(@refs_of(function), things, site, is_indirect: false),
  )
  :library(full_name) = @names.meaning(function) else return
  gives = library.result_of(full_name) else return

  // It picks one of them or of their members, or else makes something new of their members.
  members = links.inside(things, [:member])
  if gives is :member | :entry | :parts {
    @shared.graph.put(made, [:element], things + members)
  } else {
    @shared.graph.put(made, [:element, :element], members)
  }
}

// What a helper is to give where its operands have nothing, as in `max(rows, default=blank)`.
fn Checker.spare_values(edit self, call: Call) -> List<Ref> {
  call.keywords.flat_map(keyword => {
    if keyword.label is some("default" | "initial" | "fillvalue") {
      @refs_of(keyword.value)
    } else {
      []
    }
  })
}

// Whether each operand of a `zip` or a `product` fills one place of its tuples.
fn has_fixed_places(call: Call) -> Bool {
  before_star(call.arguments).size == call.arguments.size
    and call.keywords.all(keyword => keyword.label is some("strict" | "fillvalue"))
}

// What `attrgetter` or `itemgetter` takes from this thing.
fn Checker.note_gotten(edit self, getter: Expr, thing: [Ref], result: Temp) {
  parts = @writer().apply(getter, formulas.item)
  made = copy @state.value(result).refs
  for at, part in parts {
    found = links.inside(thing, part.formula.chain?.path else continue)
    if parts.size == 1 {
      @may_give(result, found)
    } else {
      @shared.graph.put(made, [:place(at)], found)
    }
  }
}

// What an unseen call makes may keep the lists and dicts that the script built for it.
fn Checker.put_arguments(edit self, made: [Ref], call: Call) {
  @put_keywords(made, call, is_dict: false)
  for argument in call.arguments {
    built = @refs_of(argument)
      .filter(ref => ref.root is :built(_, _) | :dict(_, _) and ref.path.is_empty())
    @shared.graph.put(made, [:some_attribute], built)
  }
}

// What a call makes is taken to keep each keyword's value under that name.
fn Checker.put_keywords(edit self, made: [Ref], call: Call, is_dict: Bool) {
  for keyword in call.keywords {
    label = keyword.label else continue
    @put(made, [if is_dict { :key(label) } else { :attribute(label) }], keyword.value)
  }
}

// What the second operand names in the first, as in `row.get("date")` or `xs.pop()`.
fn Checker.entry_at(self, operands: [Expr]) -> Link {
  @link_at(operands.get(1) else return :member)
}

// The same, as in `getattr(a, "date")`.
fn Checker.attribute_at(self, operands: [Expr]) -> Link {
  if @entry_at(operands) is :key(name) { :attribute(name) } else { :some_attribute }
}
