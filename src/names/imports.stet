// What the imports among the scripts give.
part of names

// What a full name such as `office.store.waiting` leads to.
type Target = variable(Variable) | whole(Meaning)

// A package's own name for something hides its module of that name, except from itself.
fn Program.target(self, importer: Size, full_name: Str) -> Target {
  own = @modules.find(importer, full_name)
  if modules.split(full_name) is some((module, name))
      and @modules.find(importer, module) is some(number) {
    return if own is some(script) and number == importer {
      :whole(:module(script))
    } else {
      @target_in(number, name)
    }
  }

  :whole(
    if own is some(script) { :module(script) } else { :library(full_name.trim_prefix("builtins.")) }
  )
}

fn Program.target_in(self, script: Size, name: Str) -> Target {
  variable = Variable { scope: @sources[script].script.scope, name }
  if @binding(variable) is none
      and @modules.folder_for(script) is some(folder)
      and @module_in(folder, name) is some(module) {
    return :whole(module)
  }

  :variable(variable)
}

fn Program.module_in(self, folder: Str, name: Str) -> Meaning? {
  stem = "{folder}/{name}"
  if @modules.at(stem) is some(script) { return :module(script) }
  if @modules.has_folder(stem) { :folder(stem) } else { none }
}

// Several imports of one thing are as good as one, and a name that's imported is as good as the
// other script's, unless that may be assigned again later.
fn Program.settle_imports(edit self) {
  var unsettled = @variables_where(binding => binding is :imported(_))
  loop {
    before = copy unsettled.size
    unsettled = unsettled.filter(variable => not @settle(variable))
    if unsettled.size == before { break }
  }

  for variable in unsettled { @rebind(variable, :varying) }
  for variable in @variables_where(binding => binding is :once(Expr { form: :imported(_), .. })) {
    home = Names { program: self }.home(variable)
    is_fixed = match @binding(home) {
      some(:once(_)) => true
      some(:varying) => not @imported_by(home.scope.script).has(variable.scope.script)
      else => false
    }

    if is_fixed and home != variable { @homes[variable] = home }
  }
}

// Returns whether all of the variable's imports are known to give one thing.
fn Program.settle(edit self, variable: Variable) -> Bool {
  some(:imported(values)) = copy @binding(variable) else panic("it's unsettled")
  names = Names { program: self }
  targets = values.map(value => match names.meaning(value) {
    :unknown if names.member(value) is some(member) => Target.variable(names.home(member))
    meaning => :whole(meaning)
  })

  is_one = targets.all(target => target == targets[0])
  if is_one { @rebind(variable, :once(values[0])) }
  is_one
}

fn Program.rebind(edit self, variable: Variable, binding: Binding) {
  @sources[variable.scope.script].script.bindings[variable] = binding
}

fn Program.variables_where(self, is_wanted: fn(Binding) -> Bool) -> List<Variable> {
  @sources.flat_map(source => {
    source.script.bindings.filter_map((variable, binding) => if is_wanted(binding) {
      variable
    } else {
      none
    })
  })
}

// The script, and those that its imports name, however many scripts away. So `import office.store`
// only leads to store.py.
fn Program.imported_by(self, script: Size) -> Set<Size> {
  reached_from(script, importer => copy @imports[importer])
}

// The same, but with the packages on the way too, which Python runs first. So that import also
// leads to office/__init__.py. These have all been run once the script has.
pub fn Program.loaded_with(self, script: Size) -> Set<Size> {
  reached_from(script, importer => {
    @sources[importer].script.imports.flat_map(module => @run_by(importer, module))
  })
}

fn reached_from(script: Size, imports_of: fn(Size) -> List<Size>) -> Set<Size> {
  var found = Set.of([script]), at = 0
  while at < found.size {
    found.extend(imports_of(copy found.key_at(at)))
    at += 1
  }

  found
}

pub fn Program.run_by(self, importer: Size, module: Str) -> List<Size> {
  @modules.run_by(importer, module)
}

// The variable that surely has this one's value, in the script that it's imported from.
pub fn Program.original(self, variable: Variable) -> Variable {
  if @homes.is_empty() { variable } else { @homes.get(variable) else variable }
}
