// The searches and groupings that a name may stand for, where a condition chooses one or
// `functools.partial` has bound some of its arguments.
import ./library
import ./names { Names, Program }
import ./syntax { Call, Expr, Site, Statement, Variable }

// No search takes more, so this also ends a loop that binds one more in each turn.
const max_arguments = 5

// A call of the library's function, as far as it's written. `site` is where it was last named.
pub data Choice {
  site: Site,
  call: Call,
  contexts: Map<Site, Int> = Map(),  // for each argument that was seen to be worked out
}

// In the order that they're written. It's empty for a value that's no search, and has a none for
// one that may be a search or something else.
pub type Choices = List<Choice?>

pub fn either(first: Choices, second: Choices) -> Choices {
  if first.is_empty() and second.is_empty() { return [] }
  var all = Choices()
  for side in [first[..], second[..]] {
    if side.is_empty() { _ = all.push_unique(none) }
    for choice in side { _ = all.push_unique(choice) }
  }

  all.sorted_by(choice => (choice is none, choice?.site.line else 0, choice?.site.id else 0))
}

pub fn named_at(choices: Choices, site: Site) -> Choices {
  var all = Choices()
  for choice in choices {
    _ = all.push_unique(choice.map(found => Choice { ..found, site }))
  }

  all
}

// For an expression that always stands for the library's function.
pub fn of_library(expr: Expr, names: Names) -> Choices {
  :library(full_name) = names.meaning(expr) else return []
  if library.role_of(full_name) is not some(:search | :insort | :group) { return [] }
  callee = Expr { site: expr.site, form: :imported(full_name) }
  [Choice { site: expr.site, call: Call { callee, arguments: [], keywords: [] } }]
}

// The first call with the second's arguments too, whose keywords override its own.
pub fn joined(take first: Call, second: Call) -> Call {
  kept = first.keywords.filter(
    own => own.label is none or second.keywords.all(new => new.label != own.label)
  )
  var keywords = kept
  for keyword in second.keywords { _ = keywords.push_unique(keyword) }
  Call { ..first, arguments: first.arguments + second.arguments, keywords }
}

// What a call of `partial` makes of its first argument's choices. It's made in `context`, if that's
// known.
pub fn bound(choices: Choices, partial: Call, context: Int?) -> Choices {
  rest = Call { ..partial, arguments: partial.arguments[1..] }
  sites =
    rest.arguments.map(argument => argument.site) + rest.keywords.map(keyword => keyword.value.site)
  choices.map(choice => {
    var longer = try choice
    longer.call = joined(longer.call, rest)
    if longer.call.arguments.size > max_arguments { return none }
    if context is some(number) {
      for site in sites { longer.contexts[site] = number }
    }

    longer
  })
}

// What each variable may stand for, by all of its assignments. This is for code that doesn't see
// them run, such as a method that uses a script's variable.
pub type Assigned { by_variable: Map<Variable, Choices> = Map() }

pub fn Assigned.empty() -> Assigned { Assigned {} }

pub fn Assigned.new(program: Program) -> Assigned {
  var values = Map<Variable, List<Expr>>()
  for source in program.sources { add_assignments(edit values, source.script.body) }
  for _, function in program.functions { add_assignments(edit values, function.body) }

  // A script may be named before one that it imports from, so they're all gone through twice.
  var assigned = Assigned {}
  names = Names { program }
  for _ in 0..2 {
    for variable, exprs in values {
      _ = assigned.by_variable.swap_remove(variable)
      var found: Choices? = none
      for expr in exprs {
        next = assigned.find(expr, names)
        choices = if found is some(earlier) { either(earlier, next) } else { next }
        if not choices.is_empty() { assigned.by_variable[variable] = choices }
        found = choices
      }
    }
  }

  assigned
}

fn add_assignments(edit values: Map<Variable, List<Expr>>, body: [Statement]) {
  for statement in body {
    :assign(targets, value) = statement.action else {
      for block in statement.action.parts().1 { add_assignments(edit values, block) }
      continue
    }

    // A variable that's None isn't called.
    if value.form is :constant(_) { continue }
    for target in targets {
      if target.form is :variable(variable) { values.get_or_insert(variable, []).push(value) }
    }
  }
}

pub fn Assigned.has(self, variable: Variable) -> Bool { @by_variable.has(variable) }

pub fn Assigned.of(self, name: Expr, names: Names) -> Choices {
  if @by_variable.is_empty() { return [] }
  variable = names.variable_of(name) else return []
  named_at(@by_variable.get(names.home(variable)) else return [], name.site)
}

fn Assigned.find(self, expr: Expr, names: Names) -> Choices {
  match expr.form {
    :conditional(_, first, second) => either(@find(first, names), @find(second, names))
    :call(call) => {
      if names.meaning(call.callee) != :library("functools.partial") { return [] }
      bound(@find(call.arguments.first() else return [], names), call, none)
    }
    else => {
      own = of_library(expr, names)
      if own.is_empty() { @of(expr, names) } else { own }
    }
  }
}
