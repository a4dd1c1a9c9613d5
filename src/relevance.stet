// Finds the code that a report can come from. Most of a large program never sorts or searches, and
// walking it would take minutes to learn nothing.
import ./choices { Assigned }
import ./formulas
import ./library
import ./names { Constants, Names, Program }
import ./syntax { Expr, Function, Scope, Statement, Variable }

// What the lines of one function, or of a script's top level, name anywhere in them.
data Mentions {
  own: (Variable, Scope)? = none,  // a method's `self`, and its class
  has_sort: Bool = false,
  has_search: Bool = false,       // or a grouping
  has_insert: Bool = false,       // at a place that isn't a constant
  functions: Set<Scope> = Set(),  // and classes, and the methods that it names on `self`
  lenders: Set<Scope> = Set(),    // the other scripts whose lists and objects it names
  run: ScriptRun? = none,
  imports: Set<Scope> = Set(),
  attributes: Set<Text> = Set(),  // those that it names on anything else
  words: Set<Text> = Set(),       // all its attributes, constants and keywords
  gives: Text? = none,            // its name, if it's a method that returns or yields something
  // For each method and function, how often it's named other than to call or to define it.
  passed: Map<Scope, Int> = Map(),
  variables: Set<Variable> = Set(),
  tables: Set<Constants> = Set(),
}

type ScriptRun = started | imported

pub type Plan {
  // of the scripts and functions that have to be run from their first line
  pub readonly scopes: Set<Scope>,
  pub readonly searching: Set<Scope>,    // those among them whose runs may come to a search
  pub readonly tables: List<Constants>,  // those that a search may rely on
  pub readonly has_inserts: Bool,        // that may be at a place which a search found
  all: Map<Scope, Mentions>,
}

// The functions and methods that a scope may call or pass around.
pub fn Plan.named_by(self, scope: Scope, program: Program) -> List<Scope> {
  mentions = @all.get(scope) else return []
  methods = mentions.attributes.keys().flat_map(title => program.methods_named(title))
  mentions.functions.keys() + methods.map(method => program.functions[method].scope)
}

// The scopes that may get at something by one of these names, however many calls away. A method
// that may be of any class only matters to its callers if it gives them something.
pub fn Plan.reaching(self, words: Set<Text>, variables: Set<Variable>) -> Set<Scope> {
  var names = words.union(Set.of([any_field]))
  loop {
    found = leading_to(
      @all,
      mentions => mentions.words.has_any(names) or mentions.variables.has_any(variables),
    )
    before = copy names.size
    names.extend(found.keys().filter_map(scope => @all[scope].gives))
    if names.size == before { return found }
  }
}

// The scopes that name one of the variables, however many calls away.
pub fn Plan.using(self, variables: Set<Variable>) -> Set<Scope> {
  leading_to(@all, mentions => mentions.variables.has_any(variables))
}

// Those that may make or have an object of one of the classes, or that name the attribute.
pub fn Plan.handling(self, classes: [Scope], title: Text?, program: Program) -> Set<Scope> {
  bases = Set.of(classes.flat_map(class => program.lineage(class)))
  leading_to(@all, mentions => {
    classes.any(class => mentions.functions.has(class))
      or (mentions.own is some((_, class)) and bases.has(class))
      or (title is some(name) and mentions.attributes.has(name))
  })
}

// The methods that give a `with` its value.
const openers: List<Text> = ["__enter__", "__aenter__"]

// It's among the words of code that may set a field without naming it.
const any_field = "__dict__"

// The private methods that are only called on `self`, and the inner functions that are only
// called. What they leave a list in is up to their callers.
pub fn Plan.helpers(self, program: Program) -> Set<Scope> {
  var called = Set<Scope>(), passed = Set<Scope>(), attributes = Set<Text>()
  for _, mentions in @all {
    attributes.add_all(mentions.attributes)
    for scope, count in mentions.passed {
      if count == 0 { called.add(scope) } else { passed.add(scope) }
    }
  }

  Set.of(program.functions.filter_map((_, function) => {
    is_private = if function.is_method {
      function.title.starts_with("_")
        and not function.is_special()
        and not attributes.has(function.title)
    } else {
      function.outer_scopes.size > 1
    }

    scope = function.scope
    if is_private and called.has(scope) and not passed.has(scope) { scope } else { none }
  }))
}

// A sort is only judged in its own scope, but a search is also judged in each that can lead to it.
// Any line that names a table of constants may change what a search takes that to be.
pub fn plan(program: Program, assigned: Assigned) -> Plan {
  names = Names { program }
  var all = Map<Scope, Mentions>()
  for source in program.sources {
    all.get_or_insert(source.script.scope, Mentions {}).add_block(source.script.body, names)
  }

  for _, function in program.functions {
    if function.kind is :expression { continue }  // It's among the lines of the scope around it.
    all.get_or_insert(function.scope, Mentions {}).add_function(function, names)
  }

  // Code that names a class may make an object, and go on to call any of its methods.
  for scope, _ in program.classes {
    all[scope] = Mentions { functions: Set.of(program.lineage(scope)[1..]) }
  }

  for _, function in program.functions {
    if function.is_method { all[function.outer_scopes[0]].functions.add(function.scope) }
  }

  naming = leading_to(all, mentions => mentions.may_search(assigned))
  searching = searching_runs(all, names, assigned)
  tables = Set.of(naming.keys().flat_map(scope => all[scope].tables.keys()))
  scopes = naming
    .union(searching)
    .union(scopes_where(all, mentions => mentions.has_sort))
    .union(leading_to(all, mentions => mentions.tables.has_any(tables)))
  has_inserts = all.any((_, mentions) => mentions.has_insert)
  Plan { scopes, searching, tables: tables.keys(), has_inserts, all }
}

fn Mentions.may_search(self, assigned: Assigned) -> Bool {
  @has_search or @variables.any(variable => assigned.has(variable))
}

// The scopes whose runs may come to a search, which may be in a script that they import. Such a
// search only matters if it uses a third script's variables, or is in a method of an object there.
fn searching_runs(all: Map<Scope, Mentions>, names: Names, assigned: Assigned) -> Set<Scope> {
  var loads = as_run(all, :imported, names)
  searchers = leading_to(loads, mentions => mentions.may_search(assigned))
  exposed = searchers.intersection(leading_to(loads, mentions => not mentions.lenders.is_empty()))
  for scope, edit mentions in loads {
    mentions = Mentions { functions: mentions.imports, has_search: exposed.has(scope) }
  }

  importers = leading_to(loads, mentions => mentions.has_search)
  leading_to(as_run(all, :started, names), mentions => {
    mentions.may_search(assigned)
      or mentions.imports.has_any(importers)
      or mentions.lenders.has_any(searchers)
  })
}

// The same, with only those lines of each script's top level that can run anything.
fn as_run(take all: Map<Scope, Mentions>, run: ScriptRun, names: Names) -> Map<Scope, Mentions> {
  for source in names.program.sources {
    var mentions = Mentions { run }
    mentions.add_block(source.script.body, names)
    all[source.script.scope] = mentions
  }

  all
}

fn scopes_where(all: Map<Scope, Mentions>, is_wanted: fn(Mentions) -> Bool) -> Set<Scope> {
  Set.of(all.filter_map((scope, mentions) => if is_wanted(mentions) { scope } else { none }))
}

// Those that are wanted, and those that name one of them, however many functions away.
fn leading_to(all: Map<Scope, Mentions>, is_wanted: fn(Mentions) -> Bool) -> Set<Scope> {
  var users = Map<Scope, List<Scope>>()
  for scope, mentions in all {
    for function in mentions.functions { users.get_or_insert(function, []).push(scope) }
  }

  var found = scopes_where(all, is_wanted)
  var waiting = found.keys()
  while waiting.pop() is some(scope) {
    waiting.extend((users.get(scope) else []).filter(user => found.add(user)))
  }

  found
}

fn Mentions.add_function(edit self, function: Function, names: Names) {
  @own = function.own_object().map(variable => (variable, function.outer_scopes[0]))
  for parameter in function.parameters {
    if parameter.fallback is some(fallback) { @add(fallback, names) }
  }

  @add_block(function.body, names)
  if function.is_method and function.gives_a_value() { @gives = function.title }
}

fn Mentions.add_block(edit self, body: [Statement], names: Names) {
  for statement in body {
    if @run is not none and is_definition(statement, names) { continue }
    if @run == :imported
        and statement.action is :branch([arm], otherwise)
        and names.main_test(arm.test) == true {
      @add_block(otherwise, names)
      continue
    }

    (exprs, blocks) = statement.action.parts()
    for expr in exprs + statement.action.targets() { @add(expr, names) }
    for block in blocks { @add_block(block, names) }
    if statement.action is :manage(_, some(_), _, _) { @words.extend(openers) }
  }
}

fn is_definition(statement: Statement, names: Names) -> Bool {
  :assign([target], value) = statement.action else return false
  target.form is :variable(_)
    and (value.form is :imported(_)
      or names.meaning(value) is :function(_) | :decorated(_) | :class(_))
}

fn Mentions.add(edit self, expr: Expr, names: Names) {
  match names.meaning(expr) {
    :constant(constant) => @words.add(formulas.field_name(constant))
    :library("setattr" | "vars") => @words.add(any_field)
    :library(full_name) => match library.role_of(full_name) {
      some(:sorted) => @has_sort = true
      some(:search | :insort | :group) => @has_search = true
      else => {}
    }
    :function(site) | :decorated(site) => @functions.add(names.program.functions[site].scope)
    :class(class) if expr.form is not :class(_) => @functions.add(class.scope)
    else => {}
  }

  if expr.form is :attribute(owner, title) { @add_attribute(owner, title, names) }
  @count_passed(expr, if expr.form is :function { -1 } else { 1 }, names)
  if expr.form is :call(call) {
    @count_passed(call.callee, -1, names)
    @words.extend(call.keywords.filter_map(keyword => keyword.label))
    if call.callee.form is :attribute(_, "insert") and call.arguments is [position, _] {
      @has_insert = @has_insert or position.form is not :constant(_)
    }
  }

  if names.variable_of(expr) is some(variable) {
    home = names.home(variable)
    @variables.add(home)
    if home.scope.script != expr.site.script and names.meaning(expr) is :unknown {
      @lenders.add(home.scope)
    }
  }

  if names.constants(expr) is some(table) { @tables.add(table) }
  match expr.form {
    :attribute(_, "sort") => @has_sort = true
    :imports(modules) => @add_imports(modules, expr, names)
    :call(call) if names.meaning(expr) is :module(_) and names.module_in(call) is some(module) =>
      @add_imports([module], expr, names)
    :comprehension(found) => @add_block(found.loops, names)
    :function => for parameter in names.program.functions[expr.site].parameters {
      if parameter.fallback is some(fallback) { @add(fallback, names) }
    }
    else => {}
  }

  for operand in expr.form.operands() { @add(operand, names) }
}

fn Mentions.add_imports(edit self, modules: [Text], line: Expr, names: Names) {
  program = names.program
  scripts = modules.flat_map(module => program.run_by(line.site.script, module))
  @imports.extend(scripts.map(script => program.sources[script].script.scope))
}

fn Mentions.add_attribute(edit self, owner: Expr, title: Text, names: Names) {
  @words.add(title)
  if library.is_opener(title) { @words.extend(openers) }
  if @own is some((object, class)) and is_own(owner, object, names) {
    methods = names.program.own_methods(class, title)
    @functions.extend(methods.map(method => names.program.functions[method].scope))
  } else {
    @attributes.add(title)
  }
}

// Whether it's this `self`, or `super()`.
fn is_own(owner: Expr, object: Variable, names: Names) -> Bool {
  match owner.form {
    :variable(variable) => variable == object and names.program.binding(object) == :parameter
    :call(call) => names.meaning(call.callee) == :library("super")
    else => false
  }
}

fn Mentions.count_passed(edit self, expr: Expr, change: Int, names: Names) {
  program = names.program
  if names.meaning(expr) is :function(site) and not program.functions[site].is_method {
    @passed.get_or_insert(program.functions[site].scope, 0) += change
  }

  if expr.form is :attribute(owner, title)
      and @own is some((object, class))
      and is_own(owner, object, names) {
    for site in program.own_methods(class, title) {
      method = program.functions[site]
      @passed.get_or_insert(method.scope, 0) += if method.is_property { 0 } else { change }
    }
  }
}
