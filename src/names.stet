// Says what a name stands for, wherever that's the same for the whole run: a library's function,
// one of the scripts' own, a constant, or a key such as attrgetter("date").
part names/imports
part names/lineage

import ./modules { Modules }
import ./syntax {
  Binding, Call, Class, Constant, Expr, Function, Getter, Run, Scope, Script, Site, Variable,
}

// A name that takes more aliases than this to reach is unknown, which also ends a cycle of them.
const max_hops = 32

pub data Source { path: Text, script: Script }

// All the scripts that are checked together. A script's number is its place in `sources`.
pub type Program {
  pub readonly sources: List<Source>,
  pub readonly functions: Map<Site, Function>,
  pub readonly classes: Map<Scope, Class>,
  family: Family = Family {},
  by_scope: Map<Scope, Site>,
  methods: Map<Text, List<Site>>,
  getters: Map<Text, List<Getter>>,
  modules: Modules,
  imports: List<List<Size>>,  // the scripts that each one imports, outside its functions
  homes: Map<Variable, Variable> = Map(),
}

pub fn Program.new(take sources: List<Source>, take modules: Modules) -> Program {
  patches = Set.of(sources.flat_map(source => source.script.patches))
  for edit source in sources {
    for name in patches {
      variable = Variable { scope: source.script.scope, name }
      if edit source.script.bindings.get(variable) is some(binding) { binding = :remote }
    }
  }

  var functions = Map<Site, Function>(), methods = Map<Text, List<Site>>()
  var getters = Map<Text, List<Getter>>(), imports = List<List<Size>>()
  for number, source in sources {
    imports.push(source.script.imports.filter_map(module => modules.find(number, module)))
    for getter in source.script.getters { getters.get_or_insert(getter.title, []).push(getter) }
    for function in source.script.functions {
      functions[function.site] = function
      if function.is_method {
        methods.get_or_insert(function.title, []).push(function.site)
      }
    }
  }

  classes = Map.of(sources.flat_map(source => source.script.classes), class => (class.scope, class))
  by_scope = Map.of_pairs(functions.map((site, function) => (function.scope, site)))
  var program = Program {
    sources,
    functions,
    classes,
    by_scope,
    methods,
    getters,
    modules,
    imports,
  }

  program.settle_imports()
  family = Family.new(program)
  program.family = family
  program
}

pub fn Program.binding(self, variable: Variable) -> read Binding? {
  @sources[variable.scope.script].script.bindings.get(variable)
}

pub fn Program.is_global(self, variable: Variable) -> Bool {
  variable.scope == @sources[variable.scope.script].script.scope
}

// Whether a function that's inside the variable's scope uses it.
pub fn Program.is_captured(self, variable: Variable) -> Bool {
  @sources[variable.scope.script].script.captured.has(variable)
}

pub fn Program.function_with(self, scope: Scope) -> read Function? {
  @functions[try @by_scope.get(scope)]
}

// A name without the class's name that Python puts before a private one.
pub fn Program.as_written(self, name: Str) -> Text {
  if not name.contains("__") { return name }
  @sources.filter_map(source => source.script.private_names.get(name)).first() else name
}

// The methods with this name, in any class.
pub fn Program.methods_named(self, title: Str) -> List<Site> { @methods.get(title) else [] }

pub fn Program.getters_named(self, title: Str) -> [Getter] { @getters.get(title) else return [] }

pub fn Program.has_bases(self, class: Scope) -> Bool { @classes[class].has_bases }

// The one that the class defines itself.
pub fn Program.method_of(self, class: Class, title: Str) -> Site? {
  @methods_named(title).last_where(method => @functions[method].outer_scopes[0] == class.scope)
}

pub type Meaning =
  | unknown
  | library(Text)  // a built-in name, or a full one such as bisect.insort
  | module(Size)
  | folder(Text)  // a package whose `__init__.py` isn't among the scripts
  | function(Site)
  | decorated(Site)  // what a decorator made of the function, which is taken to call it
  | class(Class)
  | constant(Constant)
  | attribute_getter(List<Text>)
  | item_getter(List<Constant>)

// `arguments` has what was passed to the calls that are being followed, and what `partial` has
// bound. `objects` has what keys call each running method's `self`.
pub data Names {
  program: read Program,
  arguments: Map<Variable, Meaning> = Map(),
  objects: Map<Variable, Variable> = Map(),
}

pub fn Names.meaning(self, expr: Expr) -> Meaning { @resolve(expr, 0) }

// The expression that a variable is given, if it's only ever given that one.
pub fn Names.definition(self, expr: Expr) -> read Expr? {
  :variable(variable) = expr.form else return none
  some(:once(value)) = @program.binding(variable) else return none
  value
}

// The variable of one of the scripts that `store.waiting` is, or that an import of `waiting` gives.
pub fn Names.member(self, expr: Expr) -> Variable? {
  target = match expr.form {
    :attribute(owner, field) if @meaning(owner) is :module(number) =>
      @program.target_in(number, field)
    :imported(full_name) => @program.target(expr.site.script, full_name)
    else => return none
  }

  if target is :variable(variable) { variable } else { none }
}

pub fn Names.variable_of(self, expr: Expr) -> Variable? {
  @program.original(if expr.form is :variable(variable) { variable } else { try @member(expr) })
}

// The variable that this one is imported from, through any number of scripts, or else itself.
pub fn Names.home(self, variable: Variable) -> Variable {
  var found = copy variable
  for _ in 0..max_hops {
    some(:once(value)) = @program.binding(found) else break
    if value.form is not :imported(_) { break }
    found = @member(value) else break
  }

  found
}

// A display of constants in order, such as `BANDS = [30, 90, 365]`, and the line that it's on.
pub data Constants { variable: Variable, run: Run, site: Site }

// The table that a name stands for, if it's a tuple or its name is in capitals.
pub fn Names.constants(self, name: Expr) -> Constants? {
  variable = @home(try @variable_of(name))
  some(:once(definition)) = @program.binding(variable) else return none
  run = match definition.form {
    :tuple(_, run) => run
    :list([_, ..], run) if variable.name == variable.name.upper_ascii() => run
    else => return none
  }

  if run is :mixed { none } else { Constants { variable, run, site: definition.site } }
}

// For a test such as `__name__ == "__main__"`, returns what it gives in the script that's started.
pub fn Names.main_test(self, test: Expr) -> Bool? {
  :comparison(left, is_equal, right) = test.form else return none
  is_test = [left, right].any(side => side.form is :variable(Variable { name: "__name__", .. }))
    and [left, right].any(
      side => @meaning(side) is :constant(Constant { kind: :string("__main__"), .. })
    )
  if is_test { is_equal } else { none }
}

// Whether it's the logging module, or one of its loggers.
pub fn Names.is_logger(self, expr: Expr) -> Bool {
  if @meaning(expr) == :library("logging") { return true }
  @definition(expr) is some(value)
    and value.form is :call(call)
    and @meaning(call.callee) == :library("logging.getLogger")
}

fn Names.resolve(self, expr: Expr, hops: Int) -> Meaning {
  match expr.form {
    :constant(constant) => :constant(constant)
    :function => :function(expr.site)
    :unseen([_, .., Expr { form: :function, site }]) => :decorated(site)
    :class(found) => :class(found)
    :variable(variable) => @resolve_variable(variable, hops)
    :imported(full_name) => @resolve_import(expr.site.script, full_name, hops)
    :call(call) => @resolve_call(call, expr.site.script, hops) else :unknown
    :attribute(owner, field) => match @resolve(owner, hops) {
      :library(module) => @resolve_import(expr.site.script, "{module}.{field}", hops)
      :module(number) => @resolve_target(@program.target_in(number, field), hops)
      :folder(folder) => @program.module_in(folder, field) else :unknown
      else => :unknown
    }
    else => :unknown
  }
}

fn Names.resolve_variable(self, variable: Variable, hops: Int) -> Meaning {
  binding =
    @program.binding(variable) else return @arguments.get(variable) else :library(variable.name)
  match binding {
    :once(value) => if hops < max_hops { @resolve(value, hops + 1) } else { :unknown }
    :parameter => @arguments.get(variable) else :unknown
    :imported(_) | :varying | :remote => :unknown
  }
}

fn Names.resolve_import(self, importer: Size, full_name: Str, hops: Int) -> Meaning {
  @resolve_target(@program.target(importer, full_name), hops)
}

fn Names.resolve_target(self, target: Target, hops: Int) -> Meaning {
  match target {
    :whole(meaning) => meaning
    :variable(variable) => if @program.binding(variable) is none {
      :unknown
    } else {
      @resolve_variable(variable, hops)
    }
  }
}

// The module that a call of `import_module` names.
pub fn Names.module_in(self, call: Call, hops: Int = 0) -> Text? {
  [name] = call.arguments else return none
  if @resolve(name, hops) is :constant(Constant { kind: :string(module), .. }) {
    module
  } else {
    none
  }
}

fn Names.resolve_call(self, call: Call, script: Size, hops: Int) -> Meaning? {
  if call.arguments.is_empty() or not call.keywords.is_empty() { return none }
  :library(maker) = @resolve(call.callee, hops) else return none
  if maker == "importlib.import_module" and @module_in(call, hops) is some(module) {
    return :module(try @program.modules.find(script, module))
  }

  if maker is not "operator.attrgetter" | "operator.itemgetter" { return none }

  var constants = List<Constant>(), fields = List<Text>()
  for argument in call.arguments {
    :constant(constant) = @resolve(argument, hops) else return none
    constants.push(constant)
    if constant.kind is :string(field) { fields.push(field) }
  }

  if maker == "operator.itemgetter" { return :item_getter(constants) }
  if fields.size == constants.size { :attribute_getter(fields) } else { none }
}
