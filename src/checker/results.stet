// What the result of a call holds, or which thing it is, if the call isn't followed.
part of checker

fn Checker.put_pairs(edit self, dict: [Ref], pairs: [Ref]) {
  @shared.graph.put(dict, [:member], links.inside(pairs, [:member, :place(0)]))
  @shared.graph.put(dict, [:element], links.inside(pairs, [:member, :place(1)]))
}

// What `lookup` has for one of Python's own functions or methods, and the call's operands. A
// method's owner is the first.
fn Checker.builtin<T: Owned>(self, call: Call, lookup: fn(Str) -> T?) -> (T, List<Expr>)? {
  meaning = @names.meaning(call.callee)
  if meaning is :function(_) { return none }
  if meaning is :library(full_name) and lookup(full_name) is some(found) {
    return (found, if call.arguments.is_empty() { all_arguments(call) } else { call.arguments })
  }

  :attribute(owner, title) = call.callee.form else return none
  (try lookup(".{title}"), [owner] + call.arguments)
}

// What a call of one of Python's own is given. `whole` is what the first operand may be, and
// `members` and `elements` are what's in that.
data Operands {
  all: List<Expr>,
  whole: List<Ref>,
  members: List<Ref>,
  elements: List<Ref>,
  spares: List<Ref>,
  all_members: List<Ref>,  // those of each operand, and the spares
}

// `result` is what the call has just given.
fn Checker.note_result(edit self, call: Call, result: Temp, site: Site) {
  match @names.meaning(call.callee) {
    :class(class) => return @construct(class, call, result, site)
    :attribute_getter(_) | :item_getter(_) if only_argument(call) is some(thing) =>
      return @note_gotten(call.callee, @refs_of(thing), result)
    else => {}
  }

  if @builtin(call, name => if library.is_lazy(name) { "{name}" } else { none })
      is some((name, _)) {
    @wrap_operands(name, call, result, site)
  }

  if call.callee.form is :attribute(_, title) and library.is_opener(title) {
    @may_give(result, @entered(@all_refs(call), site))
  }

  found = @builtin(call, library.result_of)
  @note_made(found?.0, call, result, site)
  some((gives, exprs)) = found else return
  @note_contents(gives, call, @operands(call, exprs) else return, result, site)
}

// A new dict has the call's keywords as its entries. What unseen code makes may hold any of its
// arguments, or call them.
fn Checker.note_made(edit self, gives: Gives?, call: Call, result: Temp, site: Site) {
  if gives is some(:dict | :empty_dict) {
    @put_keywords(@make_dict(result, site), call, is_dict: true)
    return @shape_made_dict(call, result, site)
  }

  made = Ref { root: :returned(@context, site) }
  if @state.value(result).refs != [made] { return }
  if gives is none | some(:parts) { @put_arguments([made], call) }
  if gives is none | some(:parts | :wrapper) { @note_wrapped(made.root, call) }
}

// Returns none if there are none.
fn Checker.operands(edit self, call: Call, all: [Expr]) -> Operands? {
  whole = @refs_of(try all.first())
  spares = @spare_values(call)
  Operands {
    all,
    whole,
    members: links.inside(whole, [:member]),
    elements: links.inside(whole, [:element]),
    spares,
    all_members: @inside_each(all, [:member]) + spares,
  }
}

// Notes what the result has of the operands, or which part of them it is.
fn Checker.note_contents(
  edit self,
  gives: Gives,
  call: Call,
  operands: Operands,
  result: Temp,
  site: Site,
) {
  Operands { all, whole, members, elements, all_members, .. } = operands
  made = copy @state.value(result).refs
  match gives {
    :list if whole.any(ref => ref.root is :dict(_, _)) => @put_items(made, members)
    :list | :copy => @shared.graph.put_copy(made, whole)
    :dict if all[0].form is :variable(_) | :attribute(_, _) | :index(_, _) =>
      @shared.graph.put_copy(made, whole)
    :dict => @put_pairs(made, whole)
    :empty_dict => {}
    :members => @put_items(made, all_members)
    :keys => @put_items(made, members + all[1..].flat_map(value => @refs_of(value)))
    :values => @put_items(made, elements)
    :pair => @put_items(made, members + elements)
    :flattened =>
      @put_items(made, links.inside(members, [:member]) + @inside_each(all[1..], [:member]))
    :operands => for each_one in all { @put(made, [:element], each_one) }
    :entries => {
      @put_column(made, 0, members)
      @put_column(made, 1, elements)
    }
    :numbered => @put_column(made, 1, members)
    :zipped if has_fixed_places(call) => @put_zipped(made, operands)
    :zipped | :tuples => @shared.graph.put(made, [:element, :element], all_members)
    :groups => @put_groups(made, members, has_key: all_arguments(call).size != 1)
    :results => @put_mapped(made, call, all, site)
    :wrapper => @note_wrapper(result, call, whole)
    :member => @may_give(result, @candidates(operands))
    :entry => @may_give(result, @looked_up(operands, @entry_at(all)))
    :attribute => @may_give(result, @looked_up(operands, @attribute_at(all)))
    :parts => {
      parts = all_members + elements + links.inside(all_members, [:member])
      @put_items(made, parts)
      @may_give(result, parts)
    }
  }
}

fn Checker.inside_each(edit self, exprs: [Expr], path: [Link]) -> List<Ref> {
  exprs.flat_map(expr => @inside(expr, path))
}

fn Checker.put_items(edit self, made: [Ref], items: [Ref]) {
  @shared.graph.put(made, [:element], items)
}

// `made` gives tuples, which have these things at one place.
fn Checker.put_column(edit self, made: [Ref], at: Int, things: [Ref]) {
  @shared.graph.put(made, [:element, :place(at)], things)
}

fn Checker.put_zipped(edit self, made: [Ref], operands: Operands) {
  for at, operand in operands.all {
    @put_column(made, at, @inside(operand, [:member]))
    @put_column(made, at, operands.spares)
  }
}

// With no key, each group's label is one of its items.
fn Checker.put_groups(edit self, made: [Ref], items: [Ref], has_key: Bool) {
  @shared.graph.put(made, [:element, :place(1), :element], items)
  if not has_key { @put_column(made, 0, items) }
}

fn Checker.put_mapped(edit self, made: [Ref], call: Call, operands: [Expr], site: Site) {
  // A `map` of one list has seen to it.
  if made != [Ref { root: :returned(@context, site) }] { return }
  is_starred = @names.meaning(call.callee) == :library("itertools.starmap")
  path: List<Link> = if is_starred { [:member, :member] } else { [:member] }
  @put_results(made, operands[0], @inside_each(operands[1..], path), site)
}

// A call of the result calls the function, with the other arguments of this call.
fn Checker.note_wrapper(edit self, result: Temp, call: Call, function: [Ref]) {
  made = copy @state.value(result).refs
  for argument in all_arguments(call)[1..] { @put(made, [bound_argument], argument) }
  @may_give(result, function)
  @note_inserter(result)
}

// What a call such as `max(rows)` or `max(first, second)` picks among.
fn Checker.candidates(edit self, operands: Operands) -> List<Ref> {
  Operands { all, members, spares, .. } = operands
  members + (if all.size > 1 { all.flat_map(operand => @refs_of(operand)) } else { [] }) + spares
}

// What a call such as `row.get("date", fallback)` may find.
fn Checker.looked_up(edit self, operands: Operands, link: Link) -> List<Ref> {
  fallback = if operands.all.get(2) is some(value) { @refs_of(value) } else { [] }
  links.inside(operands.whole, [link]) + fallback
}

// `made` holds what the function gives, when it's called with some of these things.
fn Checker.put_results(edit self, made: [Ref], function: Expr, things: [Ref], site: Site) {
  @shared.graph.put(
    made,
    [:element],
    @call_back(@refs_of(function), things, site, is_indirect: false),
  )
  :library(full_name) = @names.meaning(function) else return
  gives = library.result_of(full_name) else return

  // It picks one of them or of their members, or else makes something new of their members.
  members = links.inside(things, [:member])
  if gives is :member | :entry | :parts {
    @shared.graph.put(made, [:element], things + members)
  } else {
    @shared.graph.put(made, [:element, :element], members)
  }
}

// What a helper is to give where its operands have nothing, as in `max(rows, default=blank)`.
fn Checker.spare_values(edit self, call: Call) -> List<Ref> {
  call.keywords.flat_map(keyword => {
    if keyword.label is some("default" | "initial" | "fillvalue") {
      @refs_of(keyword.value)
    } else {
      []
    }
  })
}

// Whether each operand of a `zip` or a `product` fills one place of its tuples.
fn has_fixed_places(call: Call) -> Bool {
  before_star(call.arguments).size == call.arguments.size
    and call.keywords.all(keyword => keyword.label is some("strict" | "fillvalue"))
}

// What `attrgetter` or `itemgetter` takes from this thing.
fn Checker.note_gotten(edit self, getter: Expr, thing: [Ref], result: Temp) {
  parts = @writer().apply(getter, formulas.item)
  made = copy @state.value(result).refs
  for at, part in parts {
    found = links.inside(thing, part.formula.chain?.path else continue)
    if parts.size == 1 {
      @may_give(result, found)
    } else {
      @shared.graph.put(made, [:place(at)], found)
    }
  }
}

// What an unseen call makes may keep the lists and dicts that the script built for it.
fn Checker.put_arguments(edit self, made: [Ref], call: Call) {
  @put_keywords(made, call, is_dict: false)
  for argument in call.arguments {
    built = @refs_of(argument)
      .filter(ref => ref.root is :built(_, _) | :dict(_, _) and ref.path.is_empty())
    @shared.graph.put(made, [:some_attribute], built)
  }
}

// What a call makes is taken to keep each keyword's value under that name.
fn Checker.put_keywords(edit self, made: [Ref], call: Call, is_dict: Bool) {
  for keyword in call.keywords {
    label = keyword.label else continue
    @put(made, [if is_dict { :key(label) } else { :attribute(label) }], keyword.value)
  }
}

// What the second operand names in the first, as in `row.get("date")` or `xs.pop()`.
fn Checker.entry_at(self, operands: [Expr]) -> Link {
  @link_at(operands.get(1) else return :member)
}

// The same, as in `getattr(a, "date")`.
fn Checker.attribute_at(self, operands: [Expr]) -> Link {
  if @entry_at(operands) is :key(name) { :attribute(name) } else { :some_attribute }
}
