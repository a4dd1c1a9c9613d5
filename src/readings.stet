// Finds all that a key reads, through the scripts' own functions, methods and properties.
import ./edits { Read }
import ./formulas { Writer }
import ./names { Names }
import ./syntax { Class, Expr, Function, Parameter, Site, Statement, Variable }

// Functions that pass each other pieces of their arguments could go on for ever.
const max_path_size = 4

// Any method of a name may be the one that's called, so reads can multiply at each link.
const max_exact_reads = 1000

const comparisons: List<Text> = ["__lt__", "__gt__", "__le__", "__ge__"]

// What the lines of each function have been found to read.
pub type Bodies = Map<Site, List<Read>>

pub fn in_full(reads: [Read], names: Names, edit bodies: Bodies) -> List<Read> {
  var found = Set<Read>(), waiting = copy reads
  var taken_whole = Set<Site>()
  while waiting.pop() is some(next) {
    if not found.add(next) { continue }
    for (function, argument) in calls_in(next, names) {
      body = bodies.get_or_insert_by(function, () => reads_in(function, names))
      if found.size <= max_exact_reads {
        waiting.append(body.map(each_one => on_argument(each_one, argument)))
        continue
      }

      // It may read all that it's given, and any field that it names.
      waiting.push(Read { ..argument, depth: :whole })
      if taken_whole.add(function) {
        waiting.append(body.map(each_one => on_argument(each_one, Read { start: :elsewhere })))
      }
    }
  }

  found.filter(each_one => each_one.depth is not :passed(_)).into_list()
}

// What a call of the function with an item reads. A decorator may have put another in its place.
pub fn of_function(site: Site, names: Names, edit bodies: Bodies) -> List<Read> {
  function = names.program.functions[site]
  var reads: List<Read> = [Read { start: :item, depth: :passed(site) }]
  name = Variable { scope: function.outer_scopes[0], name: function.title }
  if names.program.binding(name) is some(:once(Expr { form: :unseen(parts), .. })) {
    for decorator in parts[..parts.size - 1] {
      if names.meaning(decorator) is :function(wrapper) {
        reads.push(Read { start: :elsewhere, depth: :passed(wrapper) })
      }

      if decorator.form is :call(_) { reads.append(reads_in_expr(decorator, Writer { names })) }
    }
  }

  in_full(reads, names, edit bodies)
}

// What the class's own ordering reads of an object. It's empty if the class shows none.
pub fn ordering_of(class: Class, names: Names, edit bodies: Bodies) -> List<Read> {
  // One that's assigned, as by `__lt__ = lambda …`, may read anything.
  is_assigned = comparisons.any(name => {
    names.program.binding(Variable { scope: class.scope, name }) is not none
      and names.program.method_of(class, name) is none
  })

  var methods = comparisons.filter_map(title => names.program.method_of(class, title))
  if methods.is_empty() and class.compared.is_empty() { return [] }
  if names.program.method_of(class, "__eq__") is some(method) { methods.push(method) }
  fields =
    class.compared.map(field => Read { start: :item, path: [:attribute(field)], depth: :compared })
  unseen: List<Read> = if is_assigned { [Read { start: :item }] } else { [] }
  in_full(
    unseen + fields + methods.map(method => Read { start: :item, depth: :passed(method) }),
    names,
    edit bodies,
  )
}

// Whether an ordering only gets into its object by the names of fields.
pub fn names_its_fields(ordering: [Read]) -> Bool {
  not ordering.is_empty() and ordering.all(each_one => {
    each_one.start is not :item or (each_one.path is [:attribute(name), ..] and name != "__dict__")
  })
}

// The functions that a read may run, each with what it's given. An attribute may be a property.
fn calls_in(read: Read, names: Names) -> List<(Site, Read)> {
  var calls = List<(Site, Read)>()
  if read.depth is :passed(function) { calls.push((function, read)) }
  for at, link in read.path {
    :attribute(title) = link else continue
    owner = Read { start: read.start, path: copy read.path[..at] }
    calls.append(names.program.methods_named(title).map(method => (method, owner)))
  }

  calls
}

fn on_argument(read: Read, argument: Read) -> Read {
  if read.start is not :item { return read }
  path = argument.path + read.path
  if path.size <= max_path_size {
    return Read { start: argument.start, path, depth: read.depth }
  }

  Read { start: argument.start, path: path[..max_path_size] }
}

// Each parameter counts as the item. The function's own variables only hold what was read already.
fn reads_in(site: Site, names: Names) -> List<Read> {
  function = names.program.functions[site]
  items = function.parameters.map(parameter => (parameter.variable, formulas.item))
  defaults = function.parameters.flat_map(parameter => reads_of_default(function, parameter, names))
  (reads_in_block(function.body, Writer { names, items }) + defaults).map(each_one => {
    is_local = each_one.start is :variable(variable)
      and not function.outer_scopes.has(variable.scope)
      and not names.program.is_global(variable)
    if is_local { Read { ..each_one, start: :elsewhere } } else { each_one }
  })
}

// A default is worked out just once, so the function holds on to it.
fn reads_of_default(function: Function, parameter: Parameter, names: Names) -> List<Read> {
  fallback = parameter.fallback else return []
  if names.meaning(fallback) is :constant(_) { return [] }
  writer = Writer { names }
  found = if writer.formula(fallback)?.chain is some(chain) {
    reads_in_block(function.body, Writer { names, items: [(parameter.variable, formulas.item)] })
      .filter(each_one => each_one.start is :item)
      .map(each_one => on_argument(each_one, chain))
  } else {
    reads_in_expr(fallback, writer)
  }

  found.map(each_one => {
    :variable(variable) = each_one.start else return each_one
    Read { ..each_one, start: :held(:named(variable)) }
  })
}

fn reads_in_block(body: [Statement], writer: Writer) -> List<Read> {
  body.flat_map(statement => {
    (exprs, blocks) = statement.action.parts()
    exprs.flat_map(expr => reads_in_expr(expr, writer))
      + blocks.flat_map(block => reads_in_block(block, writer))
  })
}

fn reads_in_expr(expr: Expr, writer: Writer) -> List<Read> {
  if writer.formula(expr) is some(formula) { return formula.reads() }
  own = match expr.form {
    :function => reads_in_block(writer.names.program.functions[expr.site].body, writer)
    :comprehension(found) => reads_in_block(found.loops, writer)
    :call(call) => writer.called(call.callee, []).reads()
    else => []
  }

  own + expr.form.operands().flat_map(operand => reads_in_expr(operand, writer))
}
