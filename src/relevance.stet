// Finds the code that a report can come from. Most of a large program never sorts or searches, and
// walking it would take minutes to learn nothing.
import ./choices { Assigned }
import ./library
import ./names { Constants, Names, Program }
import ./syntax { Expr, Function, Scope, Statement, Variable }

// What the lines of one function, or of a script's top level, name anywhere in them.
data Mentions {
  has_sort: Bool = false,
  has_search: Bool = false,  // or a grouping
  functions: Set<Scope> = Set(),
  variables: Set<Variable> = Set(),
  tables: Set<Constants> = Set(),
}

pub data Plan {
  scopes: Set<Scope>,  // of the scripts and functions that have to be run from their first line
  tables: List<Constants>,  // those that a search may rely on
}

// A sort is only judged in its own scope, but a search is also judged in each that can lead to it.
// Any line that names a table of constants may change what a search takes that to be.
pub fn plan(program: Program, assigned: Assigned) -> Plan {
  names = Names { program }
  var all = Map<Scope, Mentions>()
  for source in program.sources {
    all.get_or_insert(source.script.scope, Mentions {}).add_block(source.script.body, names)
  }

  for _, function in program.functions {
    if function.kind is :expression { continue }  // It's among the lines of the scope around it.
    all.get_or_insert(function.scope, Mentions {}).add_function(function, names)
  }

  searching = leading_to(all, mentions => {
    mentions.has_search or mentions.variables.any(variable => assigned.has(variable))
  })

  tables = Set.of(searching.keys().flat_map(scope => all[scope].tables.keys()))
  scopes = searching
    .union(scopes_where(all, mentions => mentions.has_sort))
    .union(leading_to(all, mentions => mentions.tables.has_any(tables)))
  Plan { scopes, tables: tables.keys() }
}

fn scopes_where(all: Map<Scope, Mentions>, is_wanted: fn(Mentions) -> Bool) -> Set<Scope> {
  Set.of(all.filter_map((scope, mentions) => if is_wanted(mentions) { scope } else { none }))
}

// Those that are wanted, and those that name one of them, however many functions away.
fn leading_to(all: Map<Scope, Mentions>, is_wanted: fn(Mentions) -> Bool) -> Set<Scope> {
  var users = Map<Scope, List<Scope>>()
  for scope, mentions in all {
    for function in mentions.functions { users.get_or_insert(function, []).push(scope) }
  }

  var found = scopes_where(all, is_wanted)
  var waiting = found.keys()
  while waiting.pop() is some(scope) {
    waiting.extend((users.get(scope) else []).filter(user => found.add(user)))
  }

  found
}

fn Mentions.add_function(edit self, function: Function, names: Names) {
  for parameter in function.parameters {
    if parameter.fallback is some(fallback) { @add(fallback, names) }
  }

  @add_block(function.body, names)
}

fn Mentions.add_block(edit self, body: [Statement], names: Names) {
  for statement in body {
    (exprs, blocks) = statement.action.parts()
    for expr in exprs + statement.action.targets() { @add(expr, names) }
    for block in blocks { @add_block(block, names) }
  }
}

fn Mentions.add(edit self, expr: Expr, names: Names) {
  match names.meaning(expr) {
    :library(full_name) => match library.role_of(full_name) {
      some(:sorted) => @has_sort = true
      some(:search | :insort | :group) => @has_search = true
      else => {}
    }
    :function(site) | :decorated(site) => @functions.add(names.program.functions[site].scope)
    else => {}
  }

  if names.variable_of(expr) is some(variable) { @variables.add(names.home(variable)) }
  if names.constants(expr) is some(table) { @tables.add(table) }
  match expr.form {
    :attribute(_, "sort") => @has_sort = true
    :comprehension(found) => @add_block(found.loops, names)
    :function => for parameter in names.program.functions[expr.site].parameters {
      if parameter.fallback is some(fallback) { @add(fallback, names) }
    }
    else => {}
  }

  for operand in expr.form.operands() { @add(operand, names) }
}
