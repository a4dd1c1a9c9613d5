// A script as Python's ast reads it, cut down to what can matter to a list's order, and with each
// name resolved to its scope. syntax.py answers the port, and never runs the script.

// A place in a script. `id` tells apart the places on one line.
pub data Site { script: Size, line: Int, id: Int }

// Each function, class and comprehension has a scope of its own.
pub data Scope { script: Size, id: Int }
pub data Variable { scope: Scope, name: Text }

pub data Constant { text: Text, kind: ConstantKind }
pub type ConstantKind = number | string(Text) | truth(Bool) | nothing | other

pub data Expr { site: Site, form: Form }

pub type Form =
  | variable(Variable)
  | constant(Constant)
  | imports(List<Text>)  // runs these modules, if they haven't been
  | imported(Text)       // what an import gives, such as bisect.insort
  | function             // the Function that has this site
  | class(Class)
  | attribute(owner: Expr, field: Text)
  | index(owner: Expr, position: Expr)
  | slice(owner: Expr, Bounds)
  | field(owner: Expr)  // an attribute that isn't named, as the pattern `Box(x)` takes
  | call(Call)
  | list(List<Expr>, Run)
  | tuple(List<Expr>, Run)
  | collection(List<Expr>)  // a set, or anything else that only holds its parts
  | dict(List<Entry>)
  | starred(Expr)
  | comprehension(Comprehension)
  | negative(Expr)
  | negation(Expr)
  | sum(List<Expr>)
  | comparison(Expr, is_equal: Bool, Expr)                // == or !=
  | operation(symbols: List<Text>, operands: List<Expr>)  // a symbol stands before each operand
  | formatted(List<Expr>)                                 // an f-string's template, and its values
  | logical(is_and: Bool, List<Expr>)
  | conditional(test: Expr, Expr, Expr)
  | named(Variable, Expr)       // x := e
  | yields(Expr, is_all: Bool)  // `yield from` gives all the items
  | awaits(Expr)
  | unseen(List<Expr>)  // lets other code run, as a decorator does
  | unknown             // a value from elsewhere, such as a caught exception

// The expressions that it's made of, leaving out those of a function or a comprehension.
pub fn Form.operands(self) -> List<Expr> {
  match self {
    :variable(_) | :constant(_) | :imported(_) | :function | :comprehension(_) | :unknown => []
    :class(_) | :imports(_) => []
    :attribute(inner, _) | :starred(inner) | :negative(inner) | :negation(inner) => [inner]
    :named(_, inner) | :field(inner) | :yields(inner, _) | :awaits(inner) => [inner]
    :index(left, right) | :comparison(left, _, right) => [left, right]
    :slice(owner, Bounds { start, stop, step }) => [owner] + present([start, stop, step])
    :call(call) => [call.callee] + call.arguments + call.keywords.map(keyword => keyword.value)
    :list(parts, _) | :tuple(parts, _) | :operation(_, parts) | :logical(_, parts) => parts
    :collection(parts) | :sum(parts) | :formatted(parts) | :unseen(parts) => parts
    :dict(entries) => entries.flat_map(entry => present([entry.key, entry.value]))
    :conditional(test, first, second) => [test, first, second]
  }
}

fn present(exprs: [Expr?]) -> List<Expr> { exprs.filter_map(expr => expr) }

pub data Entry { key: Expr?, value: Expr }  // `**others` has no key.
pub data Bounds { start: Expr?, stop: Expr?, step: Expr? }

// The direction of a display that has only constants.
pub type Run = ascending | descending | mixed

pub data Call { callee: Expr, arguments: List<Expr>, keywords: List<Keyword> }
pub data Keyword { label: Text?, value: Expr }  // `**options` has no label.

// A comprehension is spelled out as the loops that fill its `result`.
pub data Comprehension { kind: ComprehensionKind, result: Variable, loops: List<Statement> }

// A generator is also a Function, which is given what its first loop goes through.
pub type ComprehensionKind = list | generator(Site) | set | dict

pub data Statement { site: Site, action: Action }

pub type Action =
  | evaluate(Expr)
  | assign(targets: List<Expr>, Expr)  // as def, class and import do too
  | augment(target: Expr, is_sum: Bool, Expr)
  | delete(List<Expr>)
  | collect(Variable, Expr)  // adds an item to a comprehension's result
  | check(Expr)              // assert
  | branch(List<Arm>, otherwise: List<Statement>)
  | repeat(Arm, otherwise: List<Statement>)
  | iterate(Iteration)
  | attempt(Attempt)
  | manage(manager: Expr, target: Expr?, body: List<Statement>, is_async: Bool)
  | leave(Exit, Expr?)

// The expressions whose values it uses, and the blocks that it has.
pub fn Action.parts(self) -> (List<Expr>, List<List<Statement>>) {
  match self {
    :evaluate(value) | :assign(_, value) | :collect(_, value) | :check(value) => ([value], [])
    :augment(target, _, value) => ([target, value], [])
    :delete(_) => ([], [])
    :branch(arms, otherwise) => (arms.map(arm => arm.test), arms.map(arm => arm.body) + [otherwise])
    :repeat(arm, otherwise) => ([arm.test], [arm.body, otherwise])
    :iterate(Iteration { source, body, otherwise, .. }) => ([source], [body, otherwise])
    :attempt(Attempt { body, handlers, otherwise, closing }) =>
      ([], handlers + [body, otherwise, closing])
    :manage(manager, _, body, _) => ([manager], [body])
    :leave(_, value) => (present([value]), [])
  }
}

// What it assigns or deletes. An augmented assignment's target is among its parts.
pub fn Action.targets(self) -> List<Expr> {
  match self {
    :assign(targets, _) | :delete(targets) => targets
    :iterate(iteration) => [iteration.target]
    :manage(_, target, _, _) => present([target])
    else => []
  }
}

// A path that's `thrown` is also `raised`, and comes from a `raise` that's written.
pub type Exit = returned | raised | thrown | broke | continued

pub data Arm { test: Expr, body: List<Statement> }

pub data Iteration {
  target: Expr,
  source: Expr,
  body: List<Statement>,
  otherwise: List<Statement>,
  subscripts: List<Expr>,  // those such as `xs[i]` that its body reads, where the target has `i`
  is_async: Bool,
}

pub data Attempt {
  body: List<Statement>,
  handlers: List<List<Statement>>,
  otherwise: List<Statement>,
  closing: List<Statement>,
}

// A def or a lambda.
pub data Function {
  site: Site,
  title: Text,
  scope: Scope,
  outer_scopes: List<Scope>,
  parameters: List<Parameter>,
  body: List<Statement>,
  kind: FunctionKind,
  is_plain: Bool,  // It isn't async or a generator, and has no *args or **kwargs.
  is_method: Bool,
  role: Role,
  is_decorated: Bool,
  is_manager: Bool,  // It's a `@contextmanager` that has no other decorator, and no `yield from`.
  is_property: Bool,  // or a cached one, or a property's setter
  fields_read: List<Text>,  // the attributes and constant subscripts that it mentions
  fields_written: List<Text>,
}

// A call only runs the body at once if it's `direct`. An `expression` is a generator expression.
pub type FunctionKind = direct | generator | coroutine | expression

// Whether it's a method that Python may call by itself, such as `__len__`.
pub fn Function.is_special(self) -> Bool {
  @is_method and @title.starts_with("__") and @title.ends_with("__")
}

pub fn Function.gives_a_value(self) -> Bool { @kind is :generator or returns_a_value(@body) }

fn returns_a_value(body: [Statement]) -> Bool {
  body.any(statement => {
    statement.action is :leave(:returned, some(_))
      or statement.action.parts().1.any(block => returns_a_value(block))
  })
}

pub fn Function.is_constructor(self) -> Bool {
  @is_method and @title is "__init__" | "__post_init__"
}

// The parameter that gets an object of its class, if it's such a method.
pub fn Function.own_object(self) -> Variable? {
  first = try @parameters.first()
  is_bound = @role is :bound or (first.variable.name == "self" and @role is not :static)
  if @is_method and first.is_positional and is_bound { first.variable } else { none }
}

// What its class makes of a method. One that's `wrapped` has another decorator, or isn't the only
// thing that its name is given.
pub type Role = bound | static | class_bound | setter | wrapped

// `fields` are the annotated ones, which a dataclass's arguments fill in order.
pub data Class {
  scope: Scope,
  title: Text,
  has_bases: Bool,
  bases: List<Expr>,
  is_dataclass: Bool,
  is_record: Bool,  // It's a named tuple or the like, which is ordered by its fields in turn.
  fields: List<Text>,
  compared: List<Text>,    // those that it's ordered by, if it has `order=True`
  attributes: List<Text>,  // all that it annotates, and that its methods assign to their object
}

// A property that runs its function each time that it's read.
pub data Getter { class: Scope, title: Text, function: Expr }

// One that `is_packed` is `*args` or `**kwargs`.
pub data Parameter { variable: Variable, is_positional: Bool, is_packed: Bool, fallback: Expr? }

pub data Script {
  scope: Scope,
  body: List<Statement>,
  functions: List<Function>,
  classes: List<Class>,
  getters: List<Getter>,
  bindings: Map<Variable, Binding>,  // A built-in name has none.
  has_unknown_names: Bool,           // It imports * from a module whose names aren't known.
  patches: List<Text>,               // the names that it assigns in other modules
  class_patches: List<Text>,         // those that it may assign in a class, from outside its body
  imports: List<Text>,               // the modules that it imports outside its functions
  stars: List<Text>,                 // those that it imports * from
  exports: Exports,
  captured: Set<Variable>,         // those that are used from a scope inside their own
  private_names: Map<Text, Text>,  // how each is written, as `_Desk__rows` is `__rows`
  spelled_out: List<(Int, Text)>,  // the calls' lines that write such a name in full
}

// The names that a star takes from a script. Unless it `is_exact`, there may be more or fewer.
pub data Exports { names: List<Text>, is_exact: Bool }

pub type Binding =
  | once(Expr)            // It's only ever given this.
  | imported(List<Expr>)  // by several imports, until a Program has seen whether they agree
  | parameter             // It keeps what the caller passed.
  | varying
  | remote  // Another scope assigns it, by `global` or `nonlocal`.

pub data BadScript { line: Int?, message: Text }

pub port Python {
  // `number` becomes the `script` of each Site and Scope. `stars` has the other scripts that it
  // imports * from.
  parse(source: [u8], number: Size, stars: Map<Text, Exports>) readonly -> Script fails BadScript
}
