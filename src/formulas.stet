// Writes keys in one spelling, so that `lambda a: a.date`, `lambda row: row.date` and
// `attrgetter("date")` are seen to be the same.
import ./edits { Depth, Read }
import ./library
import ./links { Link }
import ./made_up
import ./names { Meaning, Names }
import ./syntax {
  Arm, Call, Comprehension, Constant, Entry, Expr, Function, Iteration, Site, Statement, Variable,
}

// Stands for the item in a formula's text. Python escapes it in a constant, so nothing else has it.
const item_mark = "\u{1}"

// A key function may be written in terms of others, and may even call itself.
const max_expansions = 4

// A Python expression, and all that its value depends on. Equal formulas have equal values.
pub data Formula {
  text: Text,
  variables: List<Variable> = [],
  fields: List<Text> = [],  // the attributes and constant subscripts that it reads
  sites: List<Site> = [],   // the code that it stands for, where the text is only a name
  is_pure: Bool = true,     // It calls nothing that might have effects or other answers.
  chain: Read? = none,      // the thing that it is, if it's just attributes and subscripts
  used: List<Read> = [],    // the other things that it's worked out from
}

pub const item = Formula { text: item_mark, chain: Read { start: :item } }

pub fn of_variable(name: Variable) -> Formula {
  Formula { text: made_up.shown(name), variables: [name], chain: Read { start: :variable(name) } }
}

// The things whose changes in place can affect its value.
pub fn Formula.reads(self) -> List<Read> { @looked_at(:whole).used }

// The same, where its value is only compared, as a key's is.
pub fn Formula.reads_as_key(self) -> List<Read> { @looked_at(:compared).used }

// The same formula, for use in one that looks this far into its value.
fn Formula.looked_at(self, depth: Depth) -> Formula {
  chain = @chain else return self
  Formula { ..self, chain: none, used: with_all(@used, [Read { ..chain, depth }]) }
}

fn Formula.chain_to(self, link: Link) -> Read? {
  @chain.map(chain => Read { ..chain, path: chain.path + [link] })
}

// The same formula, about another variable that's spelled alike.
pub fn Formula.renamed(self, from: Variable, to: Variable) -> Formula {
  Formula {
    ..self,
    variables: @variables.map(variable => if variable == from { to } else { variable }),
    chain: @chain.map(read => renamed(read, from, to)),
    used: @used.map(read => renamed(read, from, to)),
  }
}

fn renamed(read: Read, from: Variable, to: Variable) -> Read {
  if read.start == :variable(from) { Read { ..read, start: :variable(to) } } else { read }
}

pub fn Formula.uses_item(self) -> Bool { @text.contains(item_mark) }

// As a user would write it, such as `date` or `item['date']`.
pub fn Formula.shown(self) -> Text {
  if @text == item_mark { return "value" }
  if @text.strip_prefix(item_mark + ".") is some(path) and not path.contains(item_mark) {
    return path
  }

  @text.replace(item_mark, "item")
}

pub fn Formula.at(self, position: Int) -> Formula {
  @subscript(Constant { text: "{position}", kind: :number })
}

fn Formula.subscript(self, constant: Constant) -> Formula {
  fields = with_all(@fields, [field_name(constant)])
  chain = @chain_to(links.subscript(constant))
  Formula { ..self, text: "{@text}[{constant.text}]", fields, chain }
}

// The same formula, for use in a slice. One with short, constant bounds reads just its places, and
// whether there are that many.
fn Formula.sliced(self, range: Str) -> Formula {
  (first, some(last)) = range.cut(':') else panic("a slice has a colon")
  start = if first.is_empty() { 0 } else { first.to_int() else return self }
  stop = last.to_int() else return self
  if not 0 <= start <= stop <= links.max_places { return self }
  places = List.filled_by(stop - start, at => @at(start + at)).flat_map(place => place.reads())
  Formula { ..self, chain: none, used: with_all(@looked_at(:length).used, places) }
}

pub fn field_name(constant: Constant) -> Text {
  if constant.kind is :string(field) { field } else { constant.text }
}

fn with_all<T: Equal + Copy>(first: [T], second: [T]) -> List<T> {
  var all = copy first
  for each_one in second { _ = all.push_unique(each_one) }
  all
}

// A formula with this text, which depends on all that the parts do.
fn combined(text: Str, parts: [Formula]) -> Formula {
  Formula {
    text,
    variables: with_all([], parts.flat_map(part => part.variables)),
    fields: with_all([], parts.flat_map(part => part.fields)),
    sites: with_all([], parts.flat_map(part => part.sites)),
    is_pure: parts.all(part => part.is_pure),
    used: with_all([], parts.flat_map(part => part.reads())),
  }
}

fn texts(parts: [Formula]) -> List<Text> { parts.map(part => part.text) }

// One part of a key. A tuple has several, and a minus sign turns one around.
pub data Part { formula: Formula, is_descending: Bool = false }

// A subscript such as `xs[i]`.
pub data Indexed { list: Formula, by: Variable }

// `items` has the variables that stand for the item, or for a piece of it. `indexed` is the item
// too.
pub data Writer {
  names: read Names,
  items: List<(Variable, Formula)> = [],
  indexed: Indexed? = none,
  expansions: Int = 0,
  bound: Int = 0,  // how many of them belong to comprehensions and lambdas inside the key
  is_as_written: Bool = false,  // Otherwise what's imported is called what its own script calls it.
}

// The parts of the key that `function` gives for `argument`.
pub fn Writer.apply(self, function: Expr, argument: Formula) -> List<Part> {
  meaning = @names.meaning(function)
  match meaning {
    :constant(Constant { kind: :nothing, .. }) => [Part { formula: argument }]
    :item_getter(positions) =>
      positions.map(each_one => Part { formula: argument.subscript(each_one) })
    :attribute_getter(paths) => paths.map(path => Part { formula: @path(argument, path) })
    else => @expand(meaning, argument) else [Part { formula: @called(function, [argument]) }]
  }
}

// Looks inside a function that only returns an expression of its one parameter.
fn Writer.enter(self, meaning: Meaning, argument: Formula) -> (Writer, Expr)? {
  :function(site) = meaning else return none
  function = @names.program.functions[site]
  [parameter] = function.parameters else return none
  if not function.is_plain or @expansions == max_expansions { return none }
  items = [(parameter.variable, argument)] + @items
  (Writer { ..self, items, expansions: @expansions + 1 }, try only_result(function))
}

fn Writer.expand(self, meaning: Meaning, argument: Formula) -> List<Part>? {
  (inside, result) = try @enter(meaning, argument)
  inside.parts(result)
}

// If one side is about the item and the other isn't, returns them in that order.
pub fn Writer.pinned(self, left: Expr, right: Expr) -> (Formula, Formula)? {
  (first, second) = (try @formula(left), try @formula(right))
  if not first.is_pure or not second.is_pure or first.uses_item() == second.uses_item() {
    return none
  }

  if first.uses_item() { (first, second) } else { (second, first) }
}

// What all the items agree on, if they pass a test such as `lambda a: a.district == "north"`.
pub fn Writer.fixed_by(self, test: Expr) -> List<Formula> {
  (inside, result) = @enter(@names.meaning(test), item) else return []
  conditions = if result.form is :logical(true, parts) { parts } else { [result] }
  conditions.filter_map(condition => {
    :comparison(left, true, right) = condition.form else return none
    (try inside.pinned(left, right)).0
  })
}

fn only_result(function: Function) -> read Expr? {
  for statement in function.body {
    match statement.action {
      :leave(:returned, some(value)) => return value
      :evaluate(Expr { form: :constant(_), .. }) => {}  // a docstring
      else => return none
    }
  }

  none
}

pub fn Writer.parts(self, expr: Expr) -> List<Part>? {
  match expr.form {
    :tuple(values, _) | :list(values, _) => {
      // A starred value moves the places after it, so all those are one part.
      end = values.find_where(value => value.form is :starred(_)) else values.size
      var parts = List<Part>()
      for value in values[..end] { parts.append(try @parts(value)) }
      if end < values.size {
        parts.push(Part { formula: try @enclosed("[", values[end..], "]") })
      }

      parts
    }
    :negative(value) => {
      (try @parts(value)).map(part => Part { ..part, is_descending: not part.is_descending })
    }
    :call(Call { callee, arguments: [argument], keywords: [] })
        if @names.meaning(callee) is :function(_) | :item_getter(_) | :attribute_getter(_) => {
      @apply(callee, try @formula(argument))
    }
    else => [Part { formula: try @formula(expr) }]
  }
}

// Returns none for an expression that has no formula, such as one that assigns a name.
pub fn Writer.formula(self, expr: Expr) -> Formula? {
  if expr.form is :variable(variable)
      and @items.first_where(((name, _)) => name == variable) is some((_, formula)) {
    return formula
  }

  if @names.meaning(expr) is :constant(constant) { return Formula { text: constant.text } }

  match expr.form {
    :variable(name) if @is_as_written => of_variable(@names.objects.get(name) else name)
    :variable(name) => of_variable(@names.objects.get(name) else @names.program.original(name))
    :attribute(_, _) if not @is_as_written and @names.variable_of(expr) is some(member) =>
      of_variable(member)
    :attribute(owner, field) => @path(try @formula(owner), field)
    :index(owner, position) => @index(try @formula(owner), position)
    :slice(owner, bounds) => {
      var parts: List<Formula> = [try @formula(owner)]
      for bound in [bounds.start, bounds.stop, bounds.step] {
        parts.push(if bound is some(value) { try @formula(value) } else { Formula { text: "" } })
      }

      range = texts(parts[1..]).join(":").trim_suffix(":")
      combined("{parts[0].text}[{range}]", [parts[0].sliced(range)] + parts[1..])
    }
    :call(call) => @call(call)
    :list(values, _) => @enclosed("[", values, "]")
    :collection(values) => @enclosed("\{", values, "}")
    :formatted(values) => @enclosed("{(try @formula(values[0])).text}.format(", values[1..], ")")
    :dict(entries) => @dict(entries)
    :starred(value) => Formula { ..try @enclosed("*", [value], ""), is_pure: false }
    :comprehension(found) => @comprehension(found)
    :function => @lambda(@names.program.functions[expr.site])
    :tuple(values, _) => {
      parts = try @formulas(values)
      combined("({texts(parts).join(", ")}{if parts.size == 1 { "," } else { "" }})", parts)
    }
    :negative(value) => @operation(["-"], [value])
    :negation(value) => @operation(["not"], [value])
    :sum(values) => @infix("+", values)
    :logical(is_and, values) => @infix(if is_and { "and" } else { "or" }, values)
    :comparison(left, is_equal, right) => @infix(if is_equal { "==" } else { "!=" }, [left, right])
    :operation(symbols, values) => @operation(symbols, values)
    :conditional(test, first, second) => @operation(["", "if", "else"], [first, test, second])
    else => none
  }
}

fn Writer.formulas(self, exprs: [Expr]) -> List<Formula>? {
  var parts = List<Formula>()
  for expr in exprs { parts.push(try @formula(expr)) }
  parts
}

fn Writer.enclosed(self, start: Str, values: [Expr], end: Str) -> Formula? {
  parts = try @formulas(values)
  combined("{start}{texts(parts).join(", ")}{end}", parts)
}

fn Writer.dict(self, entries: [Entry]) -> Formula? {
  var parts = List<Formula>()
  for Entry { key, value } in entries {
    parts.push(
      try if key is some(name) { @infix(":", [name, value]) } else { @enclosed("**", [value], "") }
    )
  }

  combined("dict({texts(parts).join(", ")})", parts)
}

// Names a variable by its turn, so that the script's name for it doesn't matter. What it holds has
// been read already.
fn Writer.bind(edit self, variable: Variable) -> Formula {
  @bound += 1
  formula = Formula { text: "x{@bound}", chain: Read { start: :elsewhere } }
  @items.insert(0, (variable, formula))
  formula
}

fn Writer.lambda(self, function: Function) -> Formula? {
  [parameter] = function.parameters else return none
  if not function.is_plain or parameter.fallback is not none { return none }
  var inside = copy self
  name = inside.bind(parameter.variable)
  result = try inside.formula(try only_result(function))
  combined("(lambda {name.text}: {result.text})", [result])
}

// What it goes through may be an iterator, so it isn't pure.
fn Writer.comprehension(self, found: Comprehension) -> Formula? {
  parts = try @clauses(found.loops[0])
  words = texts(parts[parts.size - 1..] + parts[..parts.size - 1]).join(" ")
  text = match found.kind {
    :generator(_) => "({words})"
    :list => "list({words})"
    :set => "set({words})"
    :dict => "dict({words})"
  }

  Formula { ..combined(text, parts), is_pure: false }
}

// Each `for` and `if` from this one inward, and then the item.
fn Writer.clauses(self, statement: Statement) -> List<Formula>? {
  match statement.action {
    :iterate(Iteration { target, source, body, .. }) => {
      var inside = copy self
      inside.bind_all(target)
      start = "for {(try inside.formula(target)).text} in "
      [try @enclosed(start, [source], "")] + try inside.clauses(body[0])
    }
    :branch([Arm { test, body }], _) => [try @enclosed("if ", [test], "")] + try @clauses(body[0])
    :collect(_, value) => [try @formula(value)]
    else => panic("a comprehension has only loops and tests around its item")
  }
}

fn Writer.bind_all(edit self, target: Expr) {
  if target.form is :variable(variable) { _ = @bind(variable) }
  if target.form is :tuple(_, _) | :list(_, _) | :starred(_) {
    for part in target.form.operands() { @bind_all(part) }
  }
}

fn Writer.infix(self, symbol: Str, operands: [Expr]) -> Formula? {
  @operation(List.filled_by(operands.size, at => if at == 0 { "" } else { "{symbol}" }), operands)
}

fn Writer.operation(self, symbols: [Text], operands: [Expr]) -> Formula? {
  parts = try @formulas(operands)
  var words = List<Text>()
  for at, part in parts { words.push("{symbols[at]} {part.text}".trim_start()) }
  combined("({words.join(" ")})", parts)
}

// An attribute may be a property or a method, and then it reads what that does.
fn Writer.path(self, owner: Formula, path: Str) -> Formula {
  var fields = copy owner.fields, chain = copy owner.chain
  for field in path.split('.') {
    if edit chain is some(found) { found.path.push(:attribute(field)) }
    _ = fields.push_unique(field)
    for site in @names.program.methods_named(field) {
      fields = with_all(fields, @names.program.functions[site].fields_read)
    }
  }

  Formula { ..owner, text: "{owner.text}.{path}", fields, chain }
}

fn Writer.index(self, owner: Formula, position: Expr) -> Formula? {
  if @names.meaning(position) is :constant(constant) { return owner.subscript(constant) }
  if position.form is :variable(by) and @indexed == Indexed { list: owner, by } { return item }
  inside = try @formula(position)
  formula = combined("{owner.text}[{inside.text}]", [Formula { ..owner, chain: none }, inside])
  Formula { ..formula, chain: owner.chain_to(:element) }
}

fn Writer.call(self, call: Call) -> Formula? {
  var arguments = try @formulas(call.arguments)
  for keyword in call.keywords {
    value = try @formula(keyword.value)
    label = if keyword.label is some(name) { "{name}=" } else { "**" }
    arguments.push(Formula { ..value, text: label + value.text })
  }

  formula = @called(call.callee, arguments)
  (owner, constant, link) = @lookup(call) else return formula
  holder = try @formula(owner)
  Formula {
    ..formula,
    fields: with_all(formula.fields, [field_name(constant)]),
    chain: holder.chain_to(link),
    used: with_all(holder.used, arguments[1..].flat_map(argument => argument.reads())),
  }
}

// What's looked in and what for, if the call is like `row.get("date")` or `getattr(a, "date")`.
pub fn Writer.lookup(self, call: Call) -> (Expr, Constant, Link)? {
  if call.callee.form is :attribute(owner, "get") {
    :constant(constant) = @names.meaning(try call.arguments.first()) else return none
    return (owner, constant, links.subscript(constant))
  }

  if @names.meaning(call.callee) != :library("getattr") { return none }
  :constant(constant) = @names.meaning(try call.arguments.get(1)) else return none
  (call.arguments[0], constant, :attribute(field_name(constant)))
}

pub fn Writer.called(self, function: Expr, arguments: [Formula]) -> Formula {
  if @names.meaning(function) is :library(full_name)
      and arguments is [text]
      and full_name.strip_prefix("str.") is some(method) {
    called = @path(text, method)
    is_pure = text.is_pure and library.is_pure_method(method)
    return Formula { ..called, text: "{called.text}()", is_pure, chain: none, used: text.reads() }
  }

  callee = @callee(function).looked_at(:called)
  parts = match @names.meaning(function) {
    :library("len") => arguments.map(argument => argument.looked_at(:size))
    :library("isinstance") => arguments.map(argument => Formula { ..argument, chain: none })
    :function(site) => arguments.map(argument => argument.looked_at(:passed(site)))
    else => arguments.map(argument => @passed_to_method(function, argument))
  }

  combined("{callee.text}({texts(arguments).join(", ")})", [callee] + parts)
}

fn Writer.passed_to_method(self, function: Expr, argument: Formula) -> Formula {
  :attribute(_, title) = function.form else return argument
  methods = @names.program.methods_named(title)
  if methods.is_empty() or library.is_pure_method(title) { return argument }
  used = methods.flat_map(method => argument.looked_at(:passed(method)).used)
  Formula { ..argument, chain: none, used: with_all([], used) }
}

fn Writer.callee(self, function: Expr) -> Formula {
  match @names.meaning(function) {
    :library(full_name) if library.is_pure_function(full_name) => return Formula { text: full_name }
    :function(site) => {
      found = @names.program.functions[site]
      return Formula {
        text: found.title,
        fields: found.fields_read,
        sites: [site],
        is_pure: false,
        used: [Read { start: :elsewhere, depth: :passed(site) }],
      }
    }
    else => {}
  }

  // Code that has no formula is only the same as itself.
  var formula = @formula(function) else Formula { text: "key", sites: [function.site] }
  :attribute(_, method) = function.form else return Formula { ..formula, is_pure: false }
  if @names.member(function) is not none { return Formula { ..formula, is_pure: false } }
  is_own = not @names.program.methods_named(method).is_empty()

  // A method that isn't seen may read all of its owner, but `self.key` is more likely a function.
  if formula.chain is some(chain)
      and (library.is_pure_method(method) or (chain.start is :item and not is_own)) {
    formula.used.push(Read { ..chain, path: chain.path[..chain.path.size - 1] })
    if not is_own { formula.chain = none }
  }

  Formula { ..formula, is_pure: formula.is_pure and library.is_pure_method(method) and not is_own }
}
